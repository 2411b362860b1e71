// The first screen: every week of the course, beside the phrases that are waiting for one.
import ../../src/course
import ../../src/moves
import ./labels { DepartmentBadge, PhraseLink }
import ./layout { Shell }
import ./move_dialog { MoveButton, MoveDialog }
import ./phrase_forms { AddPhraseButton }
import ./plan { Plan }
import ./recent_moves { RecentMoves }
import ./settings_dialog { SettingsButton }
import ./waiting_list { WaitingList }
import ./week_parts { MakeRoomLink, Meter, Slots, WeekStatus }
import ./weeks { Week }

view CourseScreen() at "/" in Shell {
  live sent = await Server.course.get()
  live latest = await Server.moves.recent()
  live plan = Plan(@sent)
  live all_weeks = weeks.all(@plan)
  live taught = @all_weeks.filter(week => week.is_taught())
  var moving_id: Text? = none

  <header>
    <hgroup><h1>"The course"</h1><p class="summary">{summary(@plan)}</p></hgroup>
    <div class="row">
      <a class="button to-waiting" href="#waiting">"Waiting phrases"</a>
      if @sent.rights.is_tutor { <SettingsButton settings={@sent.settings}/> }
      <AddPhraseButton plan={@plan}/>
    </div>
  </header>
  if @sent.departments.is_empty() and @sent.rights.is_admin { <FirstSteps/> }
  <Overview plan={@plan} all_weeks={@all_weeks}/>
  <div class="board">
    <div class="stack">
      if not @taught.is_empty() {
        <details class="taught-weeks">
          <summary>{@taught.size.with_noun("taught week", "taught weeks")}</summary>
          <div class="stack">
            for week in @taught {
              <WeekCard plan={@plan} week={week} on.move={@moving_id = value}/>
            }
          </div>
        </details>
      }
      for week in @all_weeks if not week.is_taught() {
        <WeekCard plan={@plan} week={week} on.move={@moving_id = value}/>
      }
      if @taught.size == @all_weeks.size {
        <p class="empty">"Every week has been taught. The tutor can add more in the settings."</p>
      }
    </div>
    <div class="stack">
      <WaitingList plan={@plan} on.move={@moving_id = value}/>
      <RecentMoves latest={@latest}/>
    </div>
  </div>
  if @sent.phrases.first_where(it => it.id == @moving_id) is some(phrase) {
    <MoveDialog key={phrase.id} plan={@plan} phrase={phrase} on.close={@moving_id = none}/>
  }
}

fn summary(plan: Plan) -> Text {
  placed = plan.course.phrases.count(phrase => phrase.week is not none)
  "{placed.with_noun("phrase", "phrases")} from {plan.firsts.size.with_noun("word", "words")}, "
    + "with up to {labels.new_word_count(plan.course.settings.limit)} a week."
}

view FirstSteps() {
  <p class="alert primary">
    <span>
      "To begin, " <a href="/departments">"add the hotel's departments"</a> ", and then "
      <a href="/people">"invite their heads and the tutor"</a> "."
    </span>
  </p>
}

const columns_in_view = 12

// A column of blocks for each week, all on one scale. A long course leaves off its oldest taught
// weeks, so that the next lesson stays in view.
view Overview(plan: Plan, all_weeks: [Week]) {
  live tallest = all_weeks.map(week => week.limit + week.excess()).max() else 1
  live first = min(plan.next_week() - 1, all_weeks.size - columns_in_view + 1)

  <figure class="overview">
    <ol>
      for week in all_weeks if week.number >= @first {
        <li class.is-taught={week.is_taught()} class.is-next={week.is_next}>
          <a href="/weeks/{week.number}" aria-label="Week {week.number}: {week.tally()}">
            <b class.danger={week.excess() > 0}>"{week.new_words.size}"</b>
            <span class="tower">
              <span style.height="{100 * (week.limit + week.excess()) / @tallest}%">
                <Slots week={week}/>
              </span>
            </span>
            <small>"Week {week.number}"</small>
          </a>
        </li>
      }
    </ol>
    <figcaption class="row">
      <span class="muted">
        "Each block is a new word, in the color of the department that brings it."
      </span>
      for department in plan.course.departments { <DepartmentBadge department={department}/> }
    </figcaption>
  </figure>
}

view WeekCard(plan: Plan, week: Week, on.move: Text) {
  <article
    id="week-{week.number}"
    class="card stack week"
    class.is-next={week.is_next}
    class.is-over={week.excess() > 0}
  >
    <div class="row">
      <h2><a href="/weeks/{week.number}">"Week {week.number}"</a></h2>
      <WeekStatus week={week}/>
      <MakeRoomLink plan={plan} week={week}/>
      <Meter week={week}/>
    </div>
    if not week.new_words.is_empty() {
      <ul class="words" aria-label="New words">
        for new in week.new_words key new.word.id {
          <li lang="ru" class="tinted color-{new.department.color}" data-tip={new.word.meaning}>
            {new.word.spelling}
          </li>
        }
      </ul>
    }
    if not week.phrases.is_empty() {
      <ul class="phrases">
        for phrase in week.phrases {
          <li>
            <PhraseLink plan={plan} phrase={phrase}/>
            if plan.new_word_ids(phrase).is_empty() { <span class="status success">"Free"</span> }
            <DepartmentBadge department={plan.department(phrase.department_id)}/>
            <MoveButton phrase={phrase} on.open={on.move(value)}/>
          </li>
        }
      </ul>
    }
  </article>
}
