// The phrases that aren't in a week yet, cheapest first.
import ../../src/course { Phrase }
import ./labels { DepartmentBadge, PhraseLink, StandingBadge }
import ./move_dialog { MoveButton }
import ./plan { Plan, Standing }

pub view WaitingList(plan: Plan, on.move: Text) {
  var only_mine = false
  live waiting = plan.course.phrases
    .filter(phrase => phrase.week is none and (phrase.may_change or not @only_mine))
    .sorted_by(phrase => order(plan.standing(phrase)))
  live free = @waiting.filter(phrase => plan.standing(phrase) is :free(_))
  live others = @waiting.filter(phrase => plan.standing(phrase) is not :free(_))

  <aside id="waiting" class="stack waiting" aria-label="Waiting phrases">
    <div class="row">
      <h2>"Waiting for a week"</h2>
      if plan.course.rights.department_id is not none {
        <label class="end">
          <input type="checkbox" role="switch" checked={edit @only_mine}/>"Only mine"
        </label>
      }
    </div>
    if @waiting.is_empty() { <p class="empty">"No phrases are waiting."</p> }
    if not @free.is_empty() {
      <div class="free-phrases">
        <h3>"These come free"</h3>
        <p class="muted">"The course already has all their words."</p>
        <WaitingRows plan={plan} phrases={@free} on.move={on.move(value)}/>
      </div>
    }
    if not @others.is_empty() {
      <WaitingRows plan={plan} phrases={@others} on.move={on.move(value)}/>
    }
  </aside>
}

fn order(standing: Standing) -> (Int, Int) {
  match standing {
    :free(week) => (0, week else 0)
    :costs(word_count) => (1, word_count)
    else => (2, 0)
  }
}

view WaitingRows(plan: Plan, phrases: [Phrase], on.move: Text) {
  <ul class="phrases">
    for phrase in phrases {
      <li>
        <PhraseLink plan={plan} phrase={phrase}/>
        <div class="row details">
          <DepartmentBadge department={plan.department(phrase.department_id)}/>
          <StandingBadge standing={plan.standing(phrase)}/>
          <MoveButton phrase={phrase} on.open={on.move(value)}/>
        </div>
      </li>
    }
  </ul>
}
