// Where a head chooses a phrase's week, and sees what that would do before they move it.
import calls
import widgets/dialog
import widgets/toasts
import ../../src/course { Phrase }
import ../../src/moves
import ./consequences { Consequences }
import ./plan { Plan }
import ./preview { Destination, Preview }

// This draws nothing for someone who can't move the phrase. The screen draws the dialog itself,
// since other people's changes can take a phrase's row away while that's open.
pub view MoveButton(phrase: Phrase, on.open: Text) {
  if phrase.may_change and not phrase.links.is_empty() {
    verb = if phrase.week is none { "Place" } else { "Move" }
    <button
      class="small end"
      aria-label="{verb} {phrase.wording.russian}"
      on.click={on.open(phrase.id)}
    >
      {verb}
    </button>
  }
}

pub view MoveDialog(plan: Plan, phrase: Phrase, on.close) {
  live choices = preview.destinations(plan, phrase)
  var to = suggested_week(plan, phrase, @choices)
  var is_chosen = @to is not none  // Once it is, a `to` of none is the waiting list.
  live fits = @choices.all(it => it.fits or it.week != @to)

  fn choose(week: Int?) {
    @to = week
    @is_chosen = true
  }

  <dialog.Dialog class="move" aria-label="Choose a week" on.close={on.close()}>
    <div class="stack">
      <hgroup><h2 lang="ru">{phrase.wording.russian}</h2><p>{phrase.wording.meaning}</p></hgroup>
      <div class="destinations" role="group" aria-label="Week">
        for choice in @choices {
          is_current = choice.week == phrase.week
          <button
            class="plain"
            class.is-free={choice.is_free() and not is_current}
            class.is-over={not choice.fits}
            disabled={is_current}
            aria-pressed={@to == choice.week}
            autofocus={@to == choice.week}
            on.click={choose(choice.week)}
          >
            <b>"Week {choice.week}"</b>
            if is_current { <small>"It's here now"</small> } else { <Cost choice={choice}/> }
          </button>
        }
        if phrase.week is not none {
          <button class="plain" aria-pressed={@is_chosen and @to is none} on.click={choose(none)}>
            <b>"Later"</b><small>"Waiting list"</small>
            <OverfillWarning weeks={preview.overfilled_without(plan, phrase)}/>
          </button>
        }
      </div>
      if @choices.any(it => not it.fits) and @fits {
        <small class="muted">"To make room in a week that has none, choose it."</small>
      }
      if not @is_chosen or @to == phrase.week {
        <p class="alert">{advice(phrase, @choices, @is_chosen)}</p>
        <button on.click={on.close()}>"Close"</button>
      } else {
        <Decision
          key={@to else 0}
          plan={plan}
          outcome={Preview(plan, phrase, @to)}
          fits={@fits}
          on.close={on.close()}
        />
      }
    </div>
  </dialog.Dialog>
}

// The week where a waiting phrase comes free, or else the next one that has room for it and
// overfills no other.
fn suggested_week(plan: Plan, phrase: Phrase, choices: [Destination]) -> Int? {
  earliest = if plan.standing(phrase) is :free(some(week)) {
    week
  } else {
    (phrase.week else 0) + 1
  }

  choices.first_where(it => it.fits and it.overfilled.is_empty() and it.week >= earliest)?.week
}

view Cost(choice: Destination) {
  if not choice.fits {
    <small>"No room"</small>
  } else if choice.is_free() {
    <small>"Free"</small>
  } else {
    if choice.added > 0 { <small>"+{choice.added.with_noun("word", "words")}"</small> }
    <OverfillWarning weeks={choice.overfilled}/>
  }
}

// A button has room for this many. Choosing it shows them all.
const max_named_weeks = 3

view OverfillWarning(weeks: [Int]) {
  if weeks.size > max_named_weeks {
    <small class="warning">"Overfills {weeks.size} weeks"</small>
  } else if not weeks.is_empty() {
    noun = if weeks.size == 1 { "week" } else { "weeks" }
    <small class="warning">"Overfills {noun} {weeks.map(week => "{week}").join(", ")}"</small>
  }
}

fn advice(phrase: Phrase, choices: [Destination], is_chosen: Bool) -> Text {
  if phrase.week is some(week) {
    return if is_chosen { "This phrase is now in week {week}." } else { "Choose a week, or Later." }
  }

  if choices.any(choice => choice.fits) { return "Choose a week." }
  "No week has room for this phrase. The tutor can add weeks, or raise the limit."
}

// The server makes the move only if it would still do just what's shown here.
view Decision(plan: Plan, outcome: Preview, fits: Bool, on.close) {
  live decision = calls.deciding_on(outcome.move)

  <form
    on.submit={
      to = outcome.move.to
      await Server.moves.make(@decision.seen)
      toasts.show(
        if to is some(week) { "It's now in week {week}." } else { "It's now waiting." },
        kind: :success,
      )
      await on.close()
    }
  >
    <Consequences plan={plan} outcome={outcome}/>
    if not fits {
      <p class="danger">"That week hasn't room for this phrase. Choose another, or make room."</p>
    } else if not outcome.move.effects.overflows.is_empty() {
      <p class="danger">
        "You can still move it, but a week can't be marked as taught while it's over the limit."
      </p>
    }
    <footer>
      <button class="primary" disabled={not fits}>
        {button_label(outcome.move.from, outcome.move.to)}
      </button>
      if not fits and outcome.move.to is some(week) {
        <a class="button" href="/weeks/{week}/room?for_phrase={outcome.move.phrase_id}">
          "Make room"
        </a>
      }
      <button type="button" on.click={on.close()}>"Cancel"</button>
    </footer>
  </form>
}

fn button_label(from: Int?, to: Int?) -> Text {
  week = to else return "Postpone until later"
  current = from else return "Place in week {week}"
  if week > current { "Postpone to week {week}" } else { "Bring forward to week {week}" }
}
