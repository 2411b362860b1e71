// Where a head or the tutor puts a proposal together, and sees what it would do before sending it.
import calls
import icons { Icon }
import locale
import router
import widgets/combobox
import widgets/toasts
import ../../share/proposing { max_moves }
import ../../src/course { Phrase }
import ../../src/proposals { Offer }
import ./drafting { Draft }
import ./labels { DepartmentBadge, PhraseLink }
import ./layout { Shell }
import ./plan { Plan, Step }
import ./proposal_parts { JointEffects }
import ./search

view DraftScreen(edit moves: Text = "") at "/proposals/new" in Shell {
  live sent = await Server.course.get()
  live plan = Plan(@sent)
  live steps = drafting.from_text(@moves)
  live sound_steps = @steps.filter(step => drafting.fault(@plan, step) is none)
  live draft = Draft(@plan, @sound_steps)
  live limit = @sent.settings.limit

  fn set_steps(changed: [Step]) { @moves = drafting.to_text(changed) }

  <title>"New proposal"</title>
  if not @sent.rights.may_propose {
    <h1>"Only a head or the tutor can send a proposal."</h1>
    <a href="/proposals">"See the proposals"</a>
    return
  }
  <header>
    <hgroup>
      <h1>"New proposal"</h1>
      <p>"Up to {max_moves} moves, of any department's phrases, to be made together."</p>
    </hgroup>
  </header>
  <div class="stack proposals">
    <ul class="phrases steps" aria-label="Moves">
      for step in @steps {
        <StepRow
          plan={@plan}
          step={step}
          on.change={set_steps(@steps.map(it => if it.phrase_id == step.phrase_id {
            value
          } else {
            it
          }))}
          on.remove={set_steps(@steps.filter(it => it.phrase_id != step.phrase_id))}
        />
      }
    </ul>
    if @steps.size < max_moves {
      <PhrasePicker plan={@plan} steps={@steps} on.pick={set_steps(@steps + [value])}/>
    }
    if not @sound_steps.is_empty() {
      <h2>"What would change"</h2>
      <JointEffects
        forecast={@draft.outlook}
        words={@draft.outlook.shifts.map(shift => @plan.word(shift.word))}
        limit={@limit}
      />
    }
    if not @draft.outlook.fits() {
      <p class="alert danger">
        "{proposal_parts.misfit(@draft.outlook, @limit)} It can't be sent until it fits."
      </p>
    }
    <SendForm
      plan={@plan}
      offer={@draft.offer}
      is_ready={not @steps.is_empty() and @sound_steps == @steps and @draft.outlook.fits()}
    />
  </div>
}

view StepRow(plan: Plan, step: Step, on.change: Step, on.remove) {
  live found = plan.phrase(step.phrase_id)
  live russian = @found?.wording.russian else "the deleted phrase"

  <li>
    if @found is some(phrase) {
      <PhraseLink plan={plan} phrase={phrase}/>
      <DepartmentBadge department={plan.department(phrase.department_id)}/>
      <select
        aria-label="Where {@russian} goes"
        value={step.to else 0}
        on.change={on.change(drafting.step_to(step.phrase_id, value))}
      >
        for week in destinations(plan, step) key week else 0 {
          <option value={week else 0}>{destination_label(phrase, week)}</option>
        }
      </select>
    }
    <button class="ghost icon end" aria-label="Take out {@russian}" on.click={on.remove()}>
      <Icon name={icons.x}/>
    </button>
    if drafting.fault(plan, step) is some(why) { <small class="warning fault">{why}</small> }
  </li>
}

// The open weeks and the waiting list, after the step's own week if that's no longer one of them.
fn destinations(plan: Plan, step: Step) -> List<Int?> {
  var weeks = List<Int?>()
  for week in plan.next_week()..=plan.course.settings.week_count { weeks.push(week) }
  weeks.push(none)
  if not weeks.has(step.to) { weeks.insert(0, step.to) }
  weeks
}

fn destination_label(phrase: Phrase, to: Int?) -> Text {
  if to == phrase.week { "Choose a week…" } else { proposal_parts.route(phrase.week, to) }
}

// A phrase that's picked begins where it is, until its week is chosen.
view PhrasePicker(plan: Plan, steps: [Step], on.pick: Step) {
  var typed = ""
  live wanted = search.key(@typed)
  live options = plan.course.phrases.filter(phrase => {
    department = plan.department(phrase.department_id).name
    drafting.can_be_proposed(plan, phrase)
      and steps.all(it => it.phrase_id != phrase.id)
      and search.key("{phrase.wording.russian} {phrase.wording.meaning} {department}")
        .contains(@wanted)
  })

  <combobox.Combobox
    aria-label="Add a phrase to move"
    placeholder="Add a phrase, by its Russian, meaning or department"
    text={@typed}
    options={@options}
    mode={:auto_highlight}
    no_options="No linked, untaught phrase matches."
    on.input={@typed = value}
    on.pick={
      @typed = ""
      on.pick(Step { phrase_id: value.id, to: value.week })
    }
  >
    view row(phrase) {
      place = if phrase.week is some(week) { "week {week}" } else { "waiting" }
      <div class="phrase">
        <span lang="ru">{phrase.wording.russian}</span>
        <small>
          "{phrase.wording.meaning} · {plan.department(phrase.department_id).name}, {place}"
        </small>
      </div>
    }
  </combobox.Combobox>
}

// The server takes the proposal only if it would still change just the words that are shown.
view SendForm(plan: Plan, offer: Offer, is_ready: Bool) {
  live decision = calls.deciding_on(offer)
  live asked = plan.course.departments.filter(it => {
    it.id != plan.course.rights.department_id
      and offer.moves.any(move => move.department_id == it.id)
  })

  <form
    on.submit={
      receipt = await Server.proposals.send(@decision.seen, form)
      toasts.show(if receipt.is_made { "The moves are made." } else { "Sent." }, kind: :success)
      router.replace("/proposals")
    }
  >
    <label>"Reason (optional)" <textarea name="reason"></textarea></label>
    if not @asked.is_empty() {
      <p class="muted asked">
        "{locale.list(@asked.map(it => Text(it.name)))} will be asked to agree."
      </p>
    } else if not offer.moves.is_empty() {
      <p class="muted asked">"These are your department's phrases, so they'll move at once."</p>
    }
    <footer>
      <button class="primary" disabled={not is_ready}>"Send"</button>
      <button type="button" on.click={router.push("/proposals")}>"Cancel"</button>
    </footer>
  </form>
}
