// Where the tutor picks two words that are really one, and sees what merging them would do.
import calls
import widgets/combobox
import widgets/dialog
import widgets/toasts
import ../../src/course { Word }
import ../../src/merging { Merge }
import ./dictionary { Dictionary }
import ./labels { DepartmentBadge }
import ./layout { FormButtons }
import ./plan { Plan }

pub view MergeDialog(plan: Plan, on.close) {
  live known = plan.dictionary()
  var first: Word? = none
  var second: Word? = none

  <dialog.Dialog class="merge" aria-label="Merge" on.close={on.close()}>
    <div class="stack">
      <h2>"Merge two words"</h2>
      <WordPicker id="first-word" label="First word" known={@known} picked={edit @first}/>
      <WordPicker id="second-word" label="Second word" known={@known} picked={edit @second}/>
      if @first is some(first) and @second is some(second) and first.id != second.id {
        <Pair
          key="{first.id} {second.id}"
          plan={plan}
          picked={[first, second]}
          on.close={on.close()}
        />
      } else {
        if @first is not none and @second is not none {
          <p class="alert danger">"A word can't be merged with itself."</p>
        }
        <IdleButtons on.close={on.close()}/>
      }
    </div>
  </dialog.Dialog>
}

// The combobox draws every option that it's given.
const max_options = 100

// Typing a whole word picks it too, and any other typing undoes the pick.
view WordPicker(id: HtmlName, label: Str, known: Dictionary, edit picked: Word?) {
  var typed = ""

  <div class="picker">
    <label for={id}>{label}</label>
    <combobox.Combobox
      id={id}
      lang="ru"
      placeholder="Its spelling or meaning"
      text={@typed}
      options={known.look_up(@typed, max_options)}
      mode={:auto_highlight}
      no_options="No word matches."
      on.input={
        @typed = value
        @picked = known.find(value)
      }
      on.pick={
        @typed = value.spelling
        @picked = value
      }
    >
      view row(word) { <WordLabel word={word}/> }
    </combobox.Combobox>
  </div>
}

view WordLabel(word: Word) {
  <span><span lang="ru">{word.spelling}</span> <small class="muted">" {word.meaning}"</small></span>
}

// Either word may have been corrected since it was picked, or have left the vocabulary.
view Pair(plan: Plan, picked: [Word; 2], on.close) {
  live words = picked.map(word => plan.course.words.first_where(it => it.id == word.id) else word)
  var kept_id: Text? = none

  <fieldset>
    <legend>"Which one to keep"</legend>
    for word in @words {
      <label>
        <input
          type="radio"
          name="kept"
          aria-label="Keep {word.spelling}"
          checked={@kept_id == word.id}
          on.change={@kept_id = word.id}
        />
        <WordLabel word={word}/>
      </label>
    }
  </fieldset>
  if @kept_id is some(kept_id) {
    other = if picked[0].id == kept_id { picked[1] } else { picked[0] }
    <Preview key={kept_id} plan={plan} kept_id={kept_id} other_id={other.id} on.close={on.close()}/>
  } else {
    <IdleButtons on.close={on.close()}/>
  }
}

view Preview(plan: Plan, kept_id: Text, other_id: Text, on.close) {
  live shown = Server.merging.preview(kept_id, other_id)

  if @shown.failure is some(refusal) {
    <p class="alert danger" role="alert">{refusal.message}</p>
    <IdleButtons on.close={on.close()}/>
  } else if @shown is some(merge) {
    <Confirmation plan={plan} merge={merge} on.close={on.close()}/>
  } else {
    <IdleButtons on.close={on.close()}/>
  }
}

// The server makes the merge only if it would still do just what's shown here.
view Confirmation(plan: Plan, merge: Merge, on.close) {
  live decision = calls.deciding_on(merge)

  <form
    on.submit={
      done = "«{merge.other.spelling}» is merged into «{merge.kept.spelling}»."
      await Server.merging.confirm(@decision.seen)
      toasts.show(done, kind: :success)
      await on.close()
    }
  >
    <RelinkedPhrases plan={plan} merge={merge}/>
    <ul class="consequences" aria-label="Weeks that would change">
      if merge.tallies.is_empty() { <li class="no-change">"No week's count would change."</li> }
      for it in merge.tallies {
        <li>
          <div class="row">
            <b>"Week {it.week}"</b>
            <span class="tally">"{it.count_before} → {labels.new_word_count(it.count_after)}"</span>
          </div>
        </li>
      }
    </ul>
    <p class="alert warning">
      <span>
        <span lang="ru">"«{merge.other.spelling}»"</span>
        " will leave the vocabulary, and "
        <span lang="ru">"«{merge.kept.spelling}»"</span>
        " will stay as it is. "
        <b>"There's no undo."</b>
      </span>
    </p>
    <FormButtons label="Merge" on.cancel={on.close()}/>
  </form>
}

view RelinkedPhrases(plan: Plan, merge: Merge) {
  if merge.phrases.is_empty() {
    <h3>"No phrase would be relinked"</h3>
    return
  }
  <h3>"{merge.phrases.size.with_noun("phrase", "phrases")} would be relinked"</h3>
  <ul class="phrases">
    for phrase in merge.phrases {
      <li>
        <div class="phrase">
          <span lang="ru">{phrase.russian}</span><small>{phrase.meaning}</small>
        </div>
        <div class="row">
          // The preview and the course come in separate replies, so one may be the newer.
          if plan.course.departments.first_where(it => it.id == phrase.department_id)
              is some(owner) {
            <DepartmentBadge department={owner}/>
          }
          <b>
            if phrase.week is some(week) { "Week {week}" } else { "Waiting" }
          </b>
        </div>
      </li>
    }
  </ul>
}

// These stand in for the confirmation's, while there's no merge to confirm.
view IdleButtons(on.close) {
  <form>
    <footer>
      <button class="primary" disabled>"Merge"</button>
      <button type="button" on.click={on.close()}>"Cancel"</button>
    </footer>
  </form>
}
