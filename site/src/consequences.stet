// Says what a move would do to each week.
import ./labels { DepartmentBadge, WordChips }
import ./plan { Plan }
import ./preview { Preview, WeekChange }

pub view Consequences(plan: Plan, outcome: Preview) {
  <ul class="consequences" aria-label="What would change" aria-live="polite">
    if outcome.changes.is_empty() {
      <li class="no-change">"No week's new words would change."</li>
    }
    for change in outcome.changes {
      <ChangeRow plan={plan} change={change} is_destination={change.week == outcome.move.to}/>
    }
    if not outcome.dropped.is_empty() {
      <li><b>"No week would teach"</b><WordChips words={outcome.dropped}/></li>
    }
  </ul>
}

view ChangeRow(plan: Plan, change: WeekChange, is_destination: Bool) {
  live gains = change.count_after > change.count_before
  live excess = change.count_after - plan.course.settings.limit

  <li class.knock-on={@gains and not is_destination} class.is-over={@gains and @excess > 0}>
    <div class="row">
      <b>"Week {change.week} {verb(@gains, is_destination)}"</b>
      <span class="end tally">
        "{change.count_before} → {labels.new_word_count(change.count_after)}"
      </span>
      if @excess > 0 { <b class="danger">"{@excess} over the limit"</b> }
    </div>
    <WordChips words={change.words}/>
    for phrase in change.needed_by {
      <div class="row">
        <span>
          <span class="muted">"for "</span><span lang="ru">{phrase.wording.russian}</span>
        </span>
        <DepartmentBadge department={plan.department(phrase.department_id)}/>
      </div>
    }
  </li>
}

table verb(gains: Bool, is_destination: Bool) -> Str {
  false | _     => "would no longer teach"
  true  | true  => "would teach"
  true  | false => "would have to teach"
}
