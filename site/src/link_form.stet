// The form in which the tutor links a phrase, with a row for each of its words.
import calls { Seen }
import widgets/combobox
import widgets/dialog
import ../../share/russian
import ../../share/syllabus { Overfill }
import ../../src/course { Phrase }
import ../../src/linking { Choice, Subject }
import ./dictionary { Dictionary }
import ./plan { Plan }

// `children` go beside the button that saves.
pub view LinkForm(plan: Plan, known: Dictionary, phrase: Phrase, on.save, children: view()) {
  live decision = calls.deciding_on(Subject {
    id: phrase.id,
    russian: phrase.wording.russian,
    links: phrase.links,
  })

  <form class="link-form" on.submit={if await save_links(@decision.seen, form) { await on.save() }}>
    <div class="choice captions" aria-hidden="true">
      <span>"In the phrase"</span><span>"Vocabulary word"</span><span>"Meaning"</span>
    </div>
    for row, word_form in russian.forms(phrase.wording.russian) key word_form {
      <ChoiceRow
        known={known}
        field="choices[{row}]"
        word_form={word_form}
        initial={initial_spelling(plan, known, phrase, word_form)}
      />
    }
    <footer>
      <button class="primary" aria-label="Save the links of {phrase.wording.russian}">
        "Save links"
      </button>
      children()
    </footer>
  </form>
}

// Returns false if the tutor cancels, on seeing the weeks that the links would overfill.
fn save_links(seen: Seen<Subject>, choices: List<Choice>) -> Bool {
  var agreed = List<Overfill>()
  loop {
    :unsaved(overfills) = await Server.linking.link(seen, choices, agreed) else return true
    if not await agrees_to(overfills, not agreed.is_empty()) { return false }
    agreed = overfills
  }
}

fn agrees_to(overfills: [Overfill], has_changed: Bool) -> Bool {
  news = if has_changed { "The course has just changed. " } else { "" }
  if overfills.is_empty() {
    return await dialog.confirm("{news}These links would now overfill no week.", accept: "Save")
  }

  weeks = overfills.map(
    it => "Week {it.week} would go from {it.count_before} to {it.count_after} new words."
  )
  await dialog.confirm(
    "{news}These links would take {overfills.size.with_noun("week", "weeks")} over the limit.",
    detail: weeks.join("\n"),
    accept: "Save anyway",
    is_destructive: true,
  )
}

// Once a phrase is linked, a form without a link is one that the tutor chose to leave out.
fn initial_spelling(plan: Plan, known: Dictionary, phrase: Phrase, word_form: Str) -> Text {
  if phrase.links.is_empty() {
    return known.guess(word_form, own: plan.course.former_links.get(phrase.id) else [])
  }

  link = phrase.links.first_where(it => it.form == russian.form_key(word_form)) else return ""
  plan.word(link.word_id).spelling
}

view ChoiceRow(known: Dictionary, field: HtmlName, word_form: Str, initial: Text) {
  // Until the tutor types, the row follows what their other links have taught the dictionary.
  var typed: Text? = none
  live spelling = @typed else initial

  <div class="choice">
    <span lang="ru">{word_form}</span>
    <input type="hidden" name="{field}.form" value={word_form}/>
    <div>
      <combobox.Combobox
        name="{field}.spelling"
        aria-label="Word for {word_form}"
        lang="ru"
        text={@spelling}
        options={known.search(@spelling)}
        no_options=""
        on.input={@typed = value}
        on.pick={@typed = value.spelling}
      >
        view row(word) {
          <span lang="ru">{word.spelling}</span> <small class="muted">" {word.meaning}"</small>
        }
      </combobox.Combobox>
    </div>
    <div class="verdict">
      if @spelling.is_blank() {
        <p class="muted">"Not counted"</p>
      } else if known.find(@spelling) is some(word) {
        <p>"{word.meaning} " <span class="badge success">"In the vocabulary"</span></p>
      } else {
        <input
          name="{field}.meaning"
          aria-label="Meaning of {word_form}"
          placeholder="What does this new word mean?"
          autocomplete="off"
        />
        for word in known.similar(@spelling) {
          <button type="button" class="link small" on.click={@typed = word.spelling}>
            "A form of {word.spelling}?"
          </button>
        }
      }
    </div>
  </div>
}
