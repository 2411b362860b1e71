// The parts of a week that both the course and the week's own screen show.
import icons { Icon }
import locale
import ./plan { Plan }
import ./weeks { Week }

pub view WeekStatus(week: Week) {
  if week.marked_at is some(moment) {
    <span class="badge">
      <Icon name={icons.lock}/>"Marked as taught on {locale.moment_date(moment, :month_and_day)}"
    </span>
  } else {
    if week.day is some(day) {
      <span class="muted">{locale.date(day, :month_and_day)}</span>
    }
    if week.is_next { <span class="badge primary">"Next lesson"</span> }
    if week.excess() > 0 {
      <span class="badge danger">"{week.excess()} over the limit"</span>
    }
  }
}

// This draws nothing unless the week is overfilled, and the viewer may propose moves.
pub view MakeRoomLink(plan: Plan, week: Week) {
  if week.excess() > 0 and plan.course.rights.may_propose {
    <a
      class="button small screen-only"
      href="/weeks/{week.number}/room"
      aria-label="Make room in week {week.number}"
    >
      "Make room"
    </a>
  }
}

// A block for each new word, in its department's color, and an empty one for each that would fit.
pub view Slots(week: Week) {
  for index, new in week.new_words key new.word.id {
    <span class="slot filled color-{new.department.color}" class.over={index >= week.limit}></span>
  }
  for index in week.new_words.size..max(week.limit, week.new_words.size) key index {
    <span class="slot"></span>
  }
}

pub view Meter(week: Week) {
  <div class="meter end">
    <span class="slots" aria-hidden="true"><Slots week={week}/></span>
    <span class="tally" class.danger={week.excess() > 0}>{week.tally()}</span>
  </div>
}
