// Takes random steps on both the server and the model in model.tests, and compares what follows.
import test_tabs { BrowserTab, css }
import server/scenarios
import ../share/syllabus { Tally }
import ./hotel { Hotel, charted, link_call, merge_call }
import ./main { play }
import ./merge_dialog { confirm, open_merge, shown_phrases, shown_weeks }
import ./model { FormNumber, Model, ModelLimit, ModelWeek, Position, Step, forms, texts }
import ./rows { Settings }

// `was` and `now` are the model before the step and after it.
fn perform(team: Hotel, ids: [Text], step: Step, was: Model, now: Model) {
  heads = [team.ann, team.bo]
  overfills = was.overfilled_in(now)
    .map(week => Tally { week, count_before: was.new_in(week), count_after: now.new_in(week) })

  match step {
    :teach => team.teach(team.saved().lessons.size + 1)
    :set_limit(limit) => team.set(Settings { limit, week_count: 4 })
    :move(at, week) => heads[at % 2].move(ids[at], if week > 0 { week } else { none })
    :move_anothers(at, week) => heads[1 - at % 2].move(ids[at], if week > 0 { week } else { none })
    :relink(at) => {
      var typed = texts[at].words().list().map(form => (Text(form), was.word_for(form)))
      if was.uncounted[at] == 0 { typed[0].1 = "" }
      shown = team.saved()
      outcome = team.tutor.send(link_call(shown, ids[at], typed))
      expect outcome == if overfills.is_empty() { :saved } else { :unsaved(overfills) }
      if outcome is :saved { return }
      expect team.tutor.send(link_call(shown, ids[at], typed, agreed: overfills)) is :saved
    }
    :merge(first, second) => {
      (kept, other) = (was.word_for(forms[first]), was.word_for(forms[second]))
      shown = team.preview_merge(kept, other)
      expect shown.phrases.map(it => it.russian) == was.texts_with(other)
      expect shown.tallies.map(it => (it.week, it.count_before, it.count_after))
        == was.recounted_in(now)
      team.tutor.send(merge_call(shown))
    }
  }
}

// Opens a phrase's dialog, and reads its buttons.
fn expect_offers(tab: BrowserTab, model: Model, at: Int) {
  from = model.weeks[at]
  tab.click("{if from == 0 { "Place" } else { "Move" }} {texts[at]}")
  var weeks = List.filled_by(4 - model.taught, index => model.taught + 1 + index)
  if from > 0 { weeks.push(0) }
  offers = weeks.map(week => model.offer(at, week))
  expect tab.texts(css(".destinations button")) == offers
  expect tab.texts(css(".destinations .is-free")) == offers.filter(it => it.ends_with("Free"))
  expect tab.texts(css(".destinations button:has(.warning)"))
    == offers.filter(it => it.contains("Overfills"))

  if from == 0 { return }
  harmless =
    weeks.first_where(week => week > from and model.overfilled_in(model.moved(at, week)).is_empty())
  expect tab.texts(css(".destinations [aria-pressed=true]")).first()
    == harmless.map(week => model.offer(at, week))
}

// Reads the course as the head of phrase `opened` sees it, and then that phrase's dialog.
fn expect_page(team: Hotel, model: Model, opened: Position) {
  tab = [team.ann, team.bo][opened % 2].client.open_tab("/")
  expect charted(tab) == [1, 2, 3, 4].map(week => model.new_in(week))
  if model.taught > 0 { tab.click(css(".taught-weeks summary")) }
  for week in 1..=4 {
    expect tab.texts(css("#week-{week} .words li")).sorted() == model.new_words(week)
  }

  (waiting, statuses) = (tab.texts(css(".waiting .phrase a")), tab.texts(css(".waiting .status")))
  for at, text in texts {
    expected = if model.weeks[at] == 0 { some(model.status(at)) } else { none }
    expect waiting.find(text).map(row => statuses[row]) == expected
  }

  if 1 <= model.weeks[opened] <= model.taught { return }
  expect_offers(tab, model, opened)
  for to in model.taught + 1..=4 {
    if to == model.weeks[opened] { continue }
    tab.click(css(".destinations button", showing: "Week {to}"))
    moved = model.moved(opened, to)
    changed = [1, 2, 3, 4].filter(week => moved.new_words(week) != model.new_words(week))
    expect tab.texts(css(".consequences .tally")) == changed.map(week => {
      "{model.new_in(week)} → {moved.new_in(week).with_noun("new word", "new words")}"
    })
  }
}

pub fn take_step(team: Hotel, ids: [Text], edit model: Model, step: Step) {
  was = copy model
  is_allowed = model.apply(step)
  expect is_allowed != (perform(team, ids, step, was, model) fails _)
}

// Takes the steps on both the server and the model, after placing each phrase as `opening` says.
pub fn follow(team: Hotel, opening: [ModelWeek; 6], steps: [Step]) -> Model {
  team.set(Settings { limit: 3, week_count: 4 })
  ids = List.filled_by(texts.size, at => team.linked([team.ann, team.bo][at % 2], texts[at]))
  var model = Model {}
  for step in List.filled_by(texts.size, at => Step.move(at, opening[at])) + steps {
    take_step(team, ids, edit model, step)
  }

  expect team.saved().phrases.map(phrase => phrase.week else 0) == model.weeks
  model
}

test "whatever people do, the server allows what the model does, and the page shows its figures" (
  opening: [ModelWeek; 6],
  steps: List<Step>,
  opened: Position,
) with scenarios, test_tabs {
  set_time_limit(10m)
  play(() => {
    team = Hotel()
    expect_page(team, follow(team, opening, steps), opened)
  })
}

test "links overfill a week only once the tutor has agreed to just that, and others take one step" (
  opening: [ModelWeek; 6],
  limit: ModelLimit,
  at: Position,
) with scenarios, test_tabs {
  set_time_limit(10m)
  play(() => {
    team = Hotel()

    // Each phrase loses its first word and gets it back, and one then does so through the page.
    relinkings = List.filled_by(2 * texts.size, turn => Step.relink(turn % texts.size))
    var model = follow(team, opening, [Step.set_limit(limit)] + relinkings)
    if not texts[at].has(' ') { return }
    tab = team.tutor.open_tab("/")
    for _ in 0..2 {
      (was, saved, first) = (copy model, team.saved(), texts[at].cut(' ').0)
      expect model.apply(:relink(at))
      tab.click(texts[at])
      tab.click("Change the links")
      tab.type("Word for {first}", if model.uncounted[at] == 1 { "" } else { first })
      tab.press("tab")  // This closes the field's suggestions.
      tab.click("Save the links of {texts[at]}")

      warnings = was.overfilled_in(model).map(week => {
        "Week {week} would go from {was.new_in(week)} to {model.new_in(week)} new words."
      })

      if not warnings.is_empty() {
        expect team.saved() == saved
        expect tab.texts(css("dialog p")) == [warnings.join(" ")]
        tab.click("Save anyway")
      }

      expect tab.is_visible("Change the links")
      tab.click("Course")
      expect charted(tab) == [1, 2, 3, 4].map(week => model.new_in(week))
    }
  })
}

test "a merge's dialog shows just the phrases and the counts that it then changes" (
  opening: [ModelWeek; 6],
  earlier: [Step; 3],
  first: FormNumber,
  second: FormNumber,
  opened: Position,
) with scenarios, test_tabs {
  set_time_limit(10m)
  play(() => {
    team = Hotel()
    var model = follow(team, opening, earlier)
    was = copy model
    (kept, other) = (was.word_for(forms[first]), was.word_for(forms[second]))
    if not model.apply(:merge(first, second)) { return }
    tab = open_merge(team.tutor, kept, other)
    weeks = was.recounted_in(model).map(((week, before, after)) => {
      "Week {week} {before} → {after.with_noun("new word", "new words")}"
    })

    expect shown_phrases(tab) == was.texts_with(other)
    expect shown_weeks(tab)
      == if weeks.is_empty() { ["No week's count would change."] } else { weeks }
    confirm(tab)
    expect_page(team, model, opened)
  })
}

test "a move's dialog warns of just the choices that overfill a week, and opens on none of them" (
  opening: [ModelWeek; 6],
  limit: ModelLimit,
) with scenarios, test_tabs {
  set_time_limit(10m)
  play(() => {
    team = Hotel()
    model = follow(team, opening, [:set_limit(limit)])
    tabs = [team.ann, team.bo].map(head => head.client.open_tab("/"))
    for at in 0..texts.size {
      expect_offers(tabs[at % 2], model, at)
      tabs[at % 2].press("escape")
    }
  })
}
