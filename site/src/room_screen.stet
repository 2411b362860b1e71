// Lists the moves that would make room in a week, each of which opens as a draft.
import ../../share/syllabus
import ../../src/course
import ./drafting
import ./labels { DepartmentBadge, PhraseLink }
import ./layout { Shell }
import ./plan { Plan, Step }
import ./room

// `for_phrase` is the id of the one that's wanted in the week, if any is.
view RoomScreen(number: Int, for_phrase: Text? = none) at "/weeks/{number}/room" in Shell {
  live sent = await Server.course.get()
  live plan = Plan(@sent)
  live wanted: List<Step> = if for_phrase is some(phrase_id) {
    [Step { phrase_id, to: number }]
  } else {
    []
  }

  <title>"Make room in week {number}"</title>
  if obstacle(@plan, number, @wanted) is some(why) {
    <h1>{why}</h1>
    <a href="/">"Go to the course"</a>
  } else {
    <Ways plan={@plan} number={number} wanted={@wanted}/>
  }
}

// Returns why there's no room to be made, as on a screen that has been open for a while.
fn obstacle(plan: Plan, number: Int, wanted: [Step]) -> Text? {
  if not plan.course.rights.may_propose { return "Only a head or the tutor can send a proposal." }
  if plan.calendar().why_closed(number) is some(why) { return why }
  step = try wanted.first()
  if plan.phrase(step.phrase_id)?.week == number { return "That phrase is now in week {number}." }
  drafting.fault(plan, step)
}

view Ways(plan: Plan, number: Int, wanted: [Step]) {
  live ways = room.ways(plan, number, wanted)
  live count = syllabus.count_in(plan.firsts_after(wanted), number)
  live tally = "{labels.new_word_count(@count)}, and the limit is {plan.course.settings.limit}."

  <header>
    <hgroup>
      <h1>"Make room in week {number}"</h1>
      <p class="summary">
        if wanted.first() is some(step) and plan.phrase(step.phrase_id) is some(phrase) {
          "With " <span lang="ru">"«{phrase.wording.russian}»"</span> " it would have {@tally}"
        } else {
          "It has {@tally}"
        }
      </p>
    </hgroup>
  </header>
  <div class="stack proposals">
    if @ways.is_empty() {
      <p class="empty">"No one phrase's move would make room. Several together might."</p>
    } else {
      <p>"Any one of these moves would make room. Choose one to see it as a draft."</p>
      <ul class="phrases ways">
        for way in @ways {
          phrase = plan.phrase(way.phrase_id) else continue
          label = if way.to is some(week) { "To week {week}" } else { "To the waiting list" }
          <li>
            <PhraseLink plan={plan} phrase={phrase}/>
            <DepartmentBadge department={plan.department(phrase.department_id)}/>
            <a
              class="button end"
              href={drafting.address(wanted + [way])}
              aria-label="{label}: {phrase.wording.russian}"
            >
              {label}
            </a>
          </li>
        }
      </ul>
    }
    <p><a class="button" href={drafting.address(wanted)}>"Draft your own proposal"</a></p>
  </div>
}
