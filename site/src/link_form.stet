// The form in which the tutor links a phrase, with a row for each of its words.
import calls { CallError, Seen }
import widgets/combobox
import widgets/dialog
import ../../share/refusals
import ../../share/russian
import ../../share/syllabus { Tally }
import ../../src/course { Phrase }
import ../../src/linking { Choice, Subject }
import ./dictionary { Dictionary }
import ./plan { Plan }

// `children` go beside the button that saves.
pub view LinkForm(plan: Plan, known: Dictionary, phrase: Phrase, on.save, children: view()) {
  live decision = calls.deciding_on(Subject {
    id: phrase.id,
    russian: phrase.wording.russian,
    links: phrase.links,
  })

  live forms = russian.forms(phrase.wording.russian)

  // The form whose word has another meaning, if the last save was refused for that.
  var refused_form: Text? = none

  fn note_refusal(refusal: CallError) {
    if refusal.code != refusals.other_meaning { return }
    for row, word_form in @forms {
      if refusal.field == "choices[{row}].spelling" { @refused_form = word_form }
    }
  }

  <form
    class="link-form"
    on.submit={
      @refused_form = none
      is_saved = await save_links(@decision.seen, form) catch refusal {
        note_refusal(refusal)
        fail refusal
      }

      if is_saved { await on.save() }
    }
  >
    <div class="choice captions" aria-hidden="true">
      <span>"In the phrase"</span><span>"Vocabulary word"</span><span>"Meaning"</span>
    </div>
    for row, word_form in @forms key word_form {
      <ChoiceRow
        known={known}
        field="choices[{row}]"
        word_form={word_form}
        initial={initial_spelling(plan, known, phrase, word_form)}
        is_told={@refused_form == word_form}
      />
    }
    <footer>
      <button class="primary" aria-label="Save the links of {phrase.wording.russian}">
        "Save links"
      </button>
      children()
    </footer>
  </form>
}

// Returns false if the tutor cancels, on seeing the weeks that the links would overfill.
fn save_links(seen: Seen<Subject>, choices: List<Choice>) -> Bool {
  var agreed = List<Tally>()
  loop {
    :unsaved(overfills) = await Server.linking.link(seen, choices, agreed) else return true
    if not await agrees_to(overfills, not agreed.is_empty()) { return false }
    agreed = overfills
  }
}

fn agrees_to(overfills: [Tally], has_changed: Bool) -> Bool {
  news = if has_changed { "The course has just changed. " } else { "" }
  if overfills.is_empty() {
    return await dialog.confirm("{news}These links would now overfill no week.", accept: "Save")
  }

  weeks = overfills.map(
    it => "Week {it.week} would go from {it.count_before} to {it.count_after} new words."
  )
  await dialog.confirm(
    "{news}These links would take {overfills.size.with_noun("week", "weeks")} over the limit.",
    detail: weeks.join("\n"),
    accept: "Save anyway",
    is_destructive: true,
  )
}

// Once a phrase is linked, a form without a link is one that the tutor chose to leave out.
fn initial_spelling(plan: Plan, known: Dictionary, phrase: Phrase, word_form: Str) -> Text {
  if phrase.links.is_empty() {
    return known.guess(word_form, own: plan.course.former_links.get(phrase.id) else [])
  }

  link = phrase.links.first_where(it => it.form == russian.form_key(word_form)) else return ""
  plan.word(link.word_id).spelling
}

// `is_told` is whether the last save told the tutor that this row's word has another meaning.
view ChoiceRow(known: Dictionary, field: HtmlName, word_form: Str, initial: Text, is_told: Bool) {
  // Until the tutor types, the row follows what their other links have taught the dictionary.
  var typed: Text? = none
  var meaning = ""
  live spelling = @typed else initial
  live found = known.find(@spelling)

  // A typed meaning is sent until the tutor has been told of the other one, even if someone has
  // added that word meanwhile. This is the row's own var, since typing only comes back after a
  // reload if its handler changes no list or record (`stet doc WEB.typing`).
  var is_meant_as_new = false
  live sends_meaning = @found is none or (@is_meant_as_new and not @meaning.is_blank())

  task stop_sending_meaning {
    run while is_told

    @is_meant_as_new = false
  }

  fn choose(chosen: Text) {
    @typed = chosen
    @is_meant_as_new = known.find(chosen) is none
  }

  <div class="choice">
    <span lang="ru">{word_form}</span>
    <input type="hidden" name="{field}.form" value={word_form}/>
    <div>
      <combobox.Combobox
        name="{field}.spelling"
        aria-label="Word for {word_form}"
        lang="ru"
        text={@spelling}
        options={known.search(@spelling)}
        no_options=""
        on.input={choose(value)}
        on.pick={choose(value.spelling)}
      >
        view row(word) {
          <span lang="ru">{word.spelling}</span> <small class="muted">" {word.meaning}"</small>
        }
      </combobox.Combobox>
    </div>
    <div class="verdict">
      if @spelling.is_blank() {
        <p class="muted">"Not counted"</p>
      } else {
        if @sends_meaning {
          <input
            name="{field}.meaning"
            aria-label="Meaning of {word_form}"
            placeholder="What does this new word mean?"
            autocomplete="off"
            value={edit @meaning}
            on.input={
              @typed = @spelling
              @is_meant_as_new = true
            }
          />
        }
        if @found is some(word) {
          <p>"{word.meaning} " <span class="badge success">"In the vocabulary"</span></p>
        } else {
          for word in known.similar(@spelling) {
            <button type="button" class="link small" on.click={choose(word.spelling)}>
              "A form of {word.spelling}?"
            </button>
          }
        }
      }
    </div>
  </div>
}
