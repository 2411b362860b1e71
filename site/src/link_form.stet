// The form in which the tutor links a phrase, with a row for each of its words.
import calls { CallError, Seen }
import widgets/combobox
import widgets/dialog
import ../../share/refusals
import ../../share/russian
import ../../share/syllabus { Tally }
import ../../src/course { Phrase }
import ../../src/linking { Choice, Subject }
import ./dictionary { Dictionary }
import ./plan { Plan }

// `children` go beside the button that saves.
pub view LinkForm(plan: Plan, known: Dictionary, phrase: Phrase, on.save, children: view()) {
  live decision = calls.deciding_on(Subject {
    id: phrase.id,
    russian: phrase.wording.russian,
    links: phrase.links,
  })

  live forms = russian.forms(phrase.wording.russian)

  // A form is added each time that the server says its word already has another meaning.
  var refused = List<Text>()

  fn note_refusal(refusal: CallError) {
    if refusal.code != refusals.other_meaning { return }
    for row, word_form in @forms {
      if refusal.field == "choices[{row}].spelling" { @refused.push(word_form) }
    }
  }

  <form
    class="link-form"
    on.submit={
      is_saved = await save_links(@decision.seen, form) catch refusal {
        note_refusal(refusal)
        fail refusal
      }

      if is_saved { await on.save() }
    }
  >
    <div class="choice captions" aria-hidden="true">
      <span>"In the phrase"</span><span>"Vocabulary word"</span><span>"Meaning"</span>
    </div>
    for row, word_form in @forms key word_form {
      <ChoiceRow
        known={known}
        field="choices[{row}]"
        word_form={word_form}
        initial={initial_spelling(plan, known, phrase, word_form)}
        refusal_count={@refused.count(it => it == word_form)}
      />
    }
    <footer>
      <button class="primary" aria-label="Save the links of {phrase.wording.russian}">
        "Save links"
      </button>
      children()
    </footer>
  </form>
}

// Returns false if the tutor cancels, on seeing the weeks that the links would overfill.
fn save_links(seen: Seen<Subject>, choices: List<Choice>) -> Bool {
  var agreed = List<Tally>()
  loop {
    :unsaved(overfills) = await Server.linking.link(seen, choices, agreed) else return true
    if not await agrees_to(overfills, not agreed.is_empty()) { return false }
    agreed = overfills
  }
}

fn agrees_to(overfills: [Tally], has_changed: Bool) -> Bool {
  news = if has_changed { "The course has just changed. " } else { "" }
  if overfills.is_empty() {
    return await dialog.confirm("{news}These links would now overfill no week.", accept: "Save")
  }

  weeks = overfills.map(
    it => "Week {it.week} would go from {it.count_before} to {it.count_after} new words."
  )
  await dialog.confirm(
    "{news}These links would take {overfills.size.with_noun("week", "weeks")} over the limit.",
    detail: weeks.join("\n"),
    accept: "Save anyway",
    is_destructive: true,
  )
}

// Once a phrase is linked, a form without a link is one that the tutor chose to leave out.
fn initial_spelling(plan: Plan, known: Dictionary, phrase: Phrase, word_form: Str) -> Text {
  if phrase.links.is_empty() {
    return known.guess(word_form, own: plan.course.former_links.get(phrase.id) else [])
  }

  link = phrase.links.first_where(it => it.form == russian.form_key(word_form)) else return ""
  plan.word(link.word_id).spelling
}

view ChoiceRow(
  known: Dictionary,
  field: HtmlName,
  word_form: Str,
  initial: Text,
  refusal_count: Int,
) {
  // Until the tutor types, the row follows what their other links have taught the dictionary.
  var typed: Text? = none
  var meaning = ""
  live spelling = @typed else initial
  live found = known.find(@spelling)

  // If someone else adds the word that the tutor is entering as new, the row goes on sending its
  // meaning until it's next refused. `new_since` is the count of refusals when they entered it.
  var new_since: Int? = none
  live insists = @new_since == refusal_count and not @meaning.is_blank()

  fn choose(chosen: Text) {
    @typed = chosen
    @new_since = if known.find(chosen) is none { refusal_count } else { none }
  }

  <div class="choice">
    <span lang="ru">{word_form}</span>
    <input type="hidden" name="{field}.form" value={word_form}/>
    <div>
      <combobox.Combobox
        name="{field}.spelling"
        aria-label="Word for {word_form}"
        lang="ru"
        text={@spelling}
        options={known.search(@spelling)}
        no_options=""
        on.input={choose(value)}
        on.pick={choose(value.spelling)}
      >
        view row(word) {
          <span lang="ru">{word.spelling}</span> <small class="muted">" {word.meaning}"</small>
        }
      </combobox.Combobox>
    </div>
    <div class="verdict">
      if @spelling.is_blank() {
        <p class="muted">"Not counted"</p>
      } else {
        if @found is none or @insists {
          <input
            name="{field}.meaning"
            aria-label="Meaning of {word_form}"
            placeholder="What does this new word mean?"
            autocomplete="off"
            value={edit @meaning}
            on.input={
              @typed = @spelling
              @new_since = refusal_count
            }
          />
        }
        if @found is some(word) {
          <p>"{word.meaning} " <span class="badge success">"In the vocabulary"</span></p>
        } else {
          for word in known.similar(@spelling) {
            <button type="button" class="link small" on.click={choose(word.spelling)}>
              "A form of {word.spelling}?"
            </button>
          }
        }
      }
    </div>
  </div>
}
