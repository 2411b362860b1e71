// A proposal before it's sent. Its moves are kept in the address, so that a link can open one.
import ../../share/outlook { Outlook }
import ../../share/proposing
import ../../src/course { Phrase }
import ../../src/proposals { Offer }
import ../../src/rows { ProposedMove }
import ./plan { Plan, Step }

// As in "ID-3.ID-0", where week 0 is the waiting list.
pub fn to_text(steps: [Step]) -> Text { steps.map(it => "{it.phrase_id}-{it.to else 0}").join(".") }

// Anyone can type an address, so this leaves out what it can't read, and a phrase's second move.
pub fn from_text(text: Str) -> List<Step> {
  var steps = List<Step>()
  for part in text.split('.') {
    (phrase_id, some(number)) = part.cut('-') else continue
    week = number.to_int() else continue
    if steps.all(it => it.phrase_id != phrase_id) { steps.push(step_to(phrase_id, week)) }
  }

  steps
}

// Week 0 is the waiting list.
pub fn step_to(phrase_id: Str, week: Int) -> Step {
  Step { phrase_id, to: if week == 0 { none } else { week } }
}

pub fn address(steps: [Step]) -> Href { "/proposals/new?moves={to_text(steps)}" }

pub fn can_be_proposed(plan: Plan, phrase: Phrase) -> Bool {
  not phrase.links.is_empty() and not plan.is_taught(phrase.week)
}

// Returns why a proposal can't have this move, or none if it can.
pub fn fault(plan: Plan, step: Step) -> Text? {
  phrase = plan.phrase(step.phrase_id) else return "That phrase has been deleted."
  proposing.fault(not phrase.links.is_empty(), phrase.week, step.to, plan.calendar())
}

// What a draft shows, and what's sent for it.
pub data Draft { outlook: Outlook, offer: Offer }

// This leaves out any step whose phrase has been deleted.
pub fn Draft.new(plan: Plan, steps: [Step]) -> Draft {
  claim result.outlook.describes(plan.firsts, plan.firsts_after(steps), plan.course.settings.limit)
  claim result.offer.shifts == result.outlook.shifts

  forecast = Outlook(plan.firsts, plan.firsts_after(steps), plan.course.settings.limit)
  moves = steps.filter_map(step => {
    phrase = try plan.phrase(step.phrase_id)
    ProposedMove {
      phrase_id: phrase.id,
      department_id: phrase.department_id,
      russian: phrase.wording.russian,
      from: phrase.week,
      to: step.to,
    }
  })

  Draft { outlook: forecast, offer: Offer { moves, shifts: forecast.shifts } }
}
