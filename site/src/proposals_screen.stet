// The open proposals, for their departments to answer, and then the closed ones.
import calls
import icons { Icon }
import widgets/dialog
import widgets/relative_time { RelativeTime }
import widgets/toasts
import ../../src/course { Course }
import ../../src/proposal_list { ClosedProposal, OpenProposal, Request }
import ../../src/proposals { Terms }
import ./labels { DepartmentBadge }
import ./layout { Shell }
import ./proposal_parts { JointEffects }

view ProposalsScreen() at "/proposals" in Shell {
  live sent = await Server.course.get()
  live listed = await Server.proposal_list.get()

  <title>"Proposals"</title>
  <header>
    <hgroup>
      <h1>"Proposals"</h1>
      <p>"Moves that are made together, once each of their departments has agreed."</p>
    </hgroup>
    if @sent.rights.may_propose {
      <a class="button" href="/proposals/new"><Icon name={icons.plus}/>"New proposal"</a>
    }
  </header>
  <div class="stack proposals">
    if @listed.open.is_empty() { <p class="empty">"No proposal is open."</p> }
    for proposal in @listed.open { <OpenCard sent={@sent} proposal={proposal}/> }
    if not @listed.closed.is_empty() { <h2>"Closed"</h2> }
    for proposal in @listed.closed { <ClosedCard sent={@sent} proposal={proposal}/> }
  </div>
}

view OpenCard(sent: Course, proposal: OpenProposal) {
  live limit = sent.settings.limit

  <article class="card stack proposal is-open">
    <div class="row">
      <h2>"From {proposal.request.sender}"</h2>
      <small class="muted"><RelativeTime at={proposal.request.sent_at} is_past={true}/></small>
    </div>
    <Requested sent={sent} request={proposal.request}/>
    <JointEffects forecast={proposal.outlook} words={proposal.words} limit={@limit}/>
    if not proposal.outlook.fits() {
      <p class="alert danger">
        "{proposal_parts.misfit(proposal.outlook, @limit)} Nobody can agree until it fits again."
      </p>
    }
    <ul class="answers" aria-label="Departments">
      for answer in proposal.answers {
        <li>
          <Owner sent={sent} department_id={answer.department_id}/>
          if answer.head is some(name) {
            <span class="status success">"{name} has agreed"</span>
          } else {
            <span class="status warning">"Still to agree"</span>
          }
        </li>
      }
    </ul>
    if proposal.may_decline or proposal.may_withdraw { <Buttons proposal={proposal}/> }
  </article>
}

view Buttons(proposal: OpenProposal) {
  live decision =
    calls.deciding_on(Terms { proposal_id: proposal.id, shifts: proposal.outlook.shifts })

  <div class="row">
    if proposal.is_awaited {
      <button
        class="primary"
        disabled={not proposal.outlook.fits()}
        on.click={
          receipt = await Server.proposals.agree(@decision.seen)
          toasts.show(
            if receipt.is_made { "Agreed, and the moves are made." } else { "Agreed." },
            kind: :success,
          )
        }
      >
        "Agree"
      </button>
    }
    if proposal.may_decline {
      <button
        on.click={if await is_sure("Decline") { await Server.proposals.decline(proposal.id) }}
      >
        "Decline"
      </button>
    }
    if proposal.may_withdraw {
      <button
        on.click={if await is_sure("Withdraw") { await Server.proposals.withdraw(proposal.id) }}
      >
        "Withdraw"
      </button>
    }
  </div>
}

fn is_sure(verb: Str) -> Bool {
  await dialog.confirm(
    "{verb} this proposal?",
    detail: "None of its moves will be made, and it can't be reopened.",
    accept: "{verb} it",
    is_destructive: true,
  )
}

view ClosedCard(sent: Course, proposal: ClosedProposal) {
  <article class="card stack proposal is-closed">
    <div class="row">
      <h3>"From {proposal.request.sender}"</h3>
      <small class="muted">"Closed " <RelativeTime at={proposal.closed_at} is_past={true}/></small>
    </div>
    <p class="ending">{proposal.ending}</p>
    <Requested sent={sent} request={proposal.request}/>
  </article>
}

view Requested(sent: Course, request: Request) {
  if not request.reason.is_blank() { <p class="reason">"“{request.reason}”"</p> }
  <ul class="phrases" aria-label="Moves">
    for move in request.moves {
      <li>
        <div class="phrase">
          // A closed proposal's phrase may since have been deleted, or become another.
          if sent.phrases.first_where(it => it.id == move.phrase_id) is some(phrase)
              and phrase.wording.russian == move.russian {
            <a lang="ru" href="/phrases/{phrase.id}">{move.russian}</a>
            <small>{phrase.wording.meaning}</small>
          } else {
            <span lang="ru">{move.russian}</span>
          }
        </div>
        <Owner sent={sent} department_id={move.department_id}/>
        <b class="route">{proposal_parts.route(move.from, move.to)}</b>
      </li>
    }
  </ul>
}

// This draws nothing for a department that has been removed.
view Owner(sent: Course, department_id: Str) {
  department = sent.departments.first_where(it => it.id == department_id) else return

  <DepartmentBadge department={department}/>
}
