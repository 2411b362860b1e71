// Scenes run the real main on a simulated network, disk and clock. hotel.tests has their cast.
import test_tabs { BrowserTab, css }
import server/scenarios { TestClient, anonymous, checkpoint, kill, start }
import ../share/syllabus { Overfill }
import ./account { mailed_code, signed_in }
import ./hotel { Hotel, link_call, move_call, seen_by }
import ./merge_dialog { confirm, open_merge, shown_phrases, shown_weeks }
import ./merging
import ./moves
import ./reset
import ./rows { Settings }
import ./two_towels { confirm_call }

// Starts the server and runs a scene.
pub fn play(scene: fn()) { play_from([], scene) }

// The same, with these files already in the data folder.
fn play_from(data_files: [(Str, [u8])], scene: fn()) {
  settings: [Str] = [
    "ADMIN_EMAIL=admin@example.com",
    "ADMIN_PASSWORD=a-password",
    "SMTP={scenarios.mail_relay_address("smtp")}",
    "MAIL_FROM=app@example.com",
    "SITE_URL=https://app.example",
  ]

  scenarios.run(main, autostart: false, settings: settings, () => {
    for (name, bytes) in data_files { scenarios.write_file("data/{name}", bytes) }
    start([])
    scene()
  })
}

test "the course outlasts a restart, and a taught week is still locked" with scenarios {
  play(() => {
    team = Hotel.with_plan()
    team.teach(1)
    before = team.saved()
    kill()
    start([])
    expect team.saved() == before
    expect team.ann.move(before.phrases[0].id, 2) fails e and e.kind is :forbidden

    // The vocabulary's index has come back too.
    _ = team.linked(team.bo, "КЛЮЧ")
    expect team.saved().words == before.words
  })
}

test "a move is made once, even if the server crashes or its disk fails" with scenarios {
  set_time_limit(2m)
  play(() => {
    team = Hotel()
    id = team.linked(team.ann, "Ваш ключ")
    (ann, call) =
      (team.ann.client.with_header("idempotency-key", "move"), move_call(team.saved(), id, 2))
    _ = simulate(() => ann.post_call(call))
    ann.send(call)
    expect seen_by(team.admin, id).week == 2 and team.admin.send(Server.moves.recent()).size == 1
  })
}

// ## A course that an older build saved
// Its phrases are at version 1, so don't make these files again. The admin heads its one
// department, and it has these phrases.
//
//     Week 1   Вот ваш счёт.   Все знают, что всё включено.
//     Waiting  Пожа´луйста

const old_course = embed "old_course/"

pub fn play_old_course(scene: fn(TestClient)) { play_as_admin(old_course, scene) }

// A scene can't match a real password's hash, so the admin has to choose theirs again.
pub fn play_as_admin(data_files: [(Str, [u8])], scene: fn(TestClient)) {
  play_from(data_files, () => {
    since = checkpoint()
    anonymous().send(Server.reset.send_link("admin@example.com"))
    anonymous().send(Server.reset.set_password(mailed_code("admin", since), "a-password"))
    scene(signed_in("admin"))
  })
}

test "an old course keeps its words, even if its forms are opened and saved untouched"
    with scenarios, test_tabs {
  play_old_course(admin => {
    tab = admin.open_tab("/")
    expect tab.texts(css("#week-1 .tally")) == ["7 of 10 new words"]
    expect tab.texts(css("#week-1 mark"))
      == ["Вот", "ваш", "счёт", "Все", "знают", "что", "всё", "включено"]

    both = "Все знают, что всё включено."
    rows = [("Вот ваш счёт.", "счёт", "счёт"), (both, "всё", "все"), (both, "все", "все")]
    for (text, form, word) in rows {
      tab.click(text)
      tab.click("Change the links")
      expect tab.value("Word for {form}") == word
      tab.click("Save the links of {text}")
      expect tab.is_visible("Change the links")
      tab.click("Course")
      expect tab.texts(css("#week-1 .tally")) == ["7 of 10 new words"]
    }
  })
}

// ## Against a plain model
// The model shares no code with the app. It has four weeks, and begins with a limit of three.

// Ann has the first phrase, the third and the fifth, and Bo has the rest.
pub const texts: [Str] = [
  "ваш ключ", "ваш номер", "номер готов", "вот ваш халат", "ключ", "вот счёт",
]

const forms: [Str] = ["ваш", "ключ", "номер", "готов", "вот", "халат", "счёт"]

pub type FormNumber = Int where 0 <= it <= 6
pub type Position = Int where 0 <= it <= 5
pub type ModelWeek = Int where 0 <= it <= 4  // 0 is the waiting list.
pub type ModelLimit = Int where 1 <= it <= 4

pub type Step =
  | move(Position, ModelWeek)
  | move_anothers(Position, ModelWeek)
  | relink(Position)  // The tutor stops counting the phrase's first word, or counts it again.
  | merge(kept: FormNumber, other: FormNumber)  // Each stands for the word that the form has now.
  | set_limit(ModelLimit)
  | teach

pub data Model {
  weeks: List<Int> = [0, 0, 0, 0, 0, 0],
  uncounted: List<Int> = [0, 0, 0, 0, 0, 0],
  spellings: Map<Text, Text> = Map.of(forms, form => (Text(form), Text(form))),  // each form's word
  limit: Int = 3,
  taught: Int = 0,
}

fn Model.words(self, at: Int) -> List<Text> {
  Set.of(texts[at].words().list()[@uncounted[at]..].map(form => @word_for(form))).keys()
}

fn Model.word_for(self, form: Str) -> Text { @spellings.get(form) else panic("it isn't a form") }

fn Model.known_by(self, week: Int) -> Set<Text> {
  var known = Set<Text>()
  for at in 0..texts.size {
    if not (1 <= @weeks[at] <= week) { continue }
    for word in @words(at) { _ = known.add(word) }
  }

  known
}

pub fn Model.new_words(self, week: Int) -> List<Text> {
  @known_by(week).keys().filter(word => not @known_by(week - 1).has(word)).sorted()
}

pub fn Model.new_in(self, week: Int) -> Int { @known_by(week).size - @known_by(week - 1).size }

pub fn Model.moved(self, at: Int, week: Int) -> Model {
  var moved = copy self
  moved.weeks[at] = week
  moved
}

pub fn Model.fits(self, at: Int, week: Int) -> Bool {
  @moved(at, week).new_in(week) <= max(@limit, @new_in(week))
}

// The weeks that a change takes over the limit, or further over it.
pub fn Model.overfilled_in(self, after: Model) -> List<Int> {
  [1, 2, 3, 4].filter(week => after.new_in(week) > @limit and after.new_in(week) > @new_in(week))
}

// Returns whether the step is allowed.
pub fn Model.apply(edit self, step: Step) -> Bool {
  match step {
    :move_anothers(_, _) => return false
    :set_limit(limit) => @limit = limit
    :teach => {
      if @taught == 4 or @new_in(@taught + 1) > @limit { return false }
      @taught += 1
    }
    :move(at, week) => {
      if 1 <= @weeks[at] <= @taught or 1 <= week <= @taught or not @fits(at, week) { return false }
      @weeks[at] = week
    }
    :relink(at) => {
      if 1 <= @weeks[at] <= @taught or not texts[at].has(' ') { return false }
      @uncounted[at] = 1 - @uncounted[at]
    }
    :merge(first, second) => {
      (kept, other) = (@word_for(forms[first]), @word_for(forms[second]))
      if kept == other or @known_by(@taught).has(other) { return false }
      for form in forms {
        if @word_for(form) == other { @spellings[form] = kept }
      }
    }
  }

  true
}

// What the waiting list should say of a phrase.
fn Model.status(self, at: Int) -> Text {
  missing = @words(at).count(word => not @known_by(4).has(word))
  if missing > 0 { return "Needs {missing.with_noun("new word", "new words")}" }
  var week = @taught + 1
  while not @words(at).all(word => @known_by(week).has(word)) { week += 1 }
  if week > 4 { "Free once a week is added" } else { "Free from week {week}" }
}

// What a phrase's dialog should say on a week's button.
fn Model.offer(self, at: Int, week: Int) -> Text {
  (moved, name) = (@moved(at, week), if week == 0 { "Later Waiting list" } else { "Week {week}" })
  if week == @weeks[at] { return "{name} It's here now" }
  if not @fits(at, week) { return "{name} No room" }
  (added, harmed) = (moved.new_in(week) - @new_in(week), @overfilled_in(moved))
  var parts: List<Text> = [name]
  if added > 0 { parts.push("+{added.with_noun("word", "words")}") }
  if added == 0 and week > 0 and harmed.is_empty() { parts.push("Free") }
  if not harmed.is_empty() {
    noun = if harmed.size == 1 { "week" } else { "weeks" }
    parts.push("Overfills {noun} {harmed.map(it => "{it}").join(", ")}")
  }

  parts.join(" ")
}

// The phrases that have a word.
fn Model.texts_with(self, word: Str) -> List<Text> {
  [0, 1, 2, 3, 4, 5].filter(at => @words(at).has(word)).map(at => Text(texts[at]))
}

// Each week whose count a change alters, with its counts before and after.
fn Model.recounted_in(self, after: Model) -> List<(Int, Int, Int)> {
  [1, 2, 3, 4].map(week => (week, @new_in(week), after.new_in(week))).filter(it => it.1 != it.2)
}

fn word_id(team: Hotel, spelling: Str) -> Text {
  team.saved().words.first_where(it => it.spelling == spelling)?.id else panic("it has gone")
}

// `was` and `now` are the model before the step and after it.
fn perform(team: Hotel, ids: [Text], step: Step, was: Model, now: Model) {
  heads = [team.ann, team.bo]
  overfills = was.overfilled_in(now)
    .map(week => Overfill { week, count_before: was.new_in(week), count_after: now.new_in(week) })

  match step {
    :teach => team.teach(team.saved().lessons.size + 1)
    :set_limit(limit) => team.set(Settings { limit, week_count: 4 })
    :move(at, week) => heads[at % 2].move(ids[at], if week > 0 { week } else { none })
    :move_anothers(at, week) => heads[1 - at % 2].move(ids[at], if week > 0 { week } else { none })
    :relink(at) => {
      phrase = seen_by(team.tutor, ids[at])
      counts_all = phrase.links.size == texts[at].words().list().size
      outcome =
        team.tutor.send(link_call(phrase, skips_first: counts_all, spellings: was.spellings))
      expect outcome == if overfills.is_empty() { :saved } else { :unsaved(overfills) }
      if outcome is :saved { return }
      expect team.tutor.send(
        link_call(phrase, skips_first: counts_all, agreed: overfills, spellings: was.spellings)
      ) is :saved
    }
    :merge(first, second) => {
      (kept, other) = (was.word_for(forms[first]), was.word_for(forms[second]))
      shown = team.tutor.send(Server.merging.preview(word_id(team, kept), word_id(team, other)))
      expect shown.phrases.map(it => it.russian) == was.texts_with(other)
      expect shown.tallies.map(it => (it.week, it.count_before, it.count_after))
        == was.recounted_in(now)
      team.tutor.send(confirm_call(shown))
    }
  }
}

// Opens a phrase's dialog, and reads its buttons.
fn expect_offers(tab: BrowserTab, model: Model, at: Int) {
  from = model.weeks[at]
  tab.click("{if from == 0 { "Place" } else { "Move" }} {texts[at]}")
  var weeks = List.filled_by(4 - model.taught, index => model.taught + 1 + index)
  if from > 0 { weeks.push(0) }
  offers = weeks.map(week => model.offer(at, week))
  expect tab.texts(css(".destinations button")) == offers
  expect tab.texts(css(".destinations .is-free")) == offers.filter(it => it.ends_with("Free"))
  expect tab.texts(css(".destinations button:has(.warning)"))
    == offers.filter(it => it.contains("Overfills"))

  if from == 0 { return }
  harmless =
    weeks.first_where(week => week > from and model.overfilled_in(model.moved(at, week)).is_empty())
  expect tab.texts(css(".destinations [aria-pressed=true]")).first()
    == harmless.map(week => model.offer(at, week))
}

// Reads the course as the head of phrase `opened` sees it, and then that phrase's dialog.
fn expect_page(team: Hotel, model: Model, opened: Position) {
  tab = [team.ann, team.bo][opened % 2].client.open_tab("/")
  expect tab.texts(css(".overview b")) == [1, 2, 3, 4].map(week => "{model.new_in(week)}")
  if model.taught > 0 { tab.click(css(".taught-weeks summary")) }
  for week in 1..=4 {
    expect tab.texts(css("#week-{week} .words li")).sorted() == model.new_words(week)
  }

  (waiting, statuses) = (tab.texts(css(".waiting .phrase a")), tab.texts(css(".waiting .status")))
  for at, text in texts {
    expected = if model.weeks[at] == 0 { some(model.status(at)) } else { none }
    expect waiting.find(text).map(row => statuses[row]) == expected
  }

  if 1 <= model.weeks[opened] <= model.taught { return }
  expect_offers(tab, model, opened)
  for to in model.taught + 1..=4 {
    if to == model.weeks[opened] { continue }
    tab.click(css(".destinations button", showing: "Week {to}"))
    moved = model.moved(opened, to)
    changed = [1, 2, 3, 4].filter(week => moved.new_words(week) != model.new_words(week))
    expect tab.texts(css(".consequences .tally")) == changed.map(week => {
      "{model.new_in(week)} → {moved.new_in(week).with_noun("new word", "new words")}"
    })
  }
}

pub fn take_step(team: Hotel, ids: [Text], edit model: Model, step: Step) {
  was = copy model
  is_allowed = model.apply(step)
  expect is_allowed != (perform(team, ids, step, was, model) fails _)
}

// Takes the steps on both the server and the model, after placing each phrase as `opening` says.
pub fn follow(team: Hotel, opening: [ModelWeek; 6], steps: [Step]) -> Model {
  team.set(Settings { limit: 3, week_count: 4 })
  ids = List.filled_by(texts.size, at => team.linked([team.ann, team.bo][at % 2], texts[at]))
  var model = Model {}
  for step in List.filled_by(texts.size, at => Step.move(at, opening[at])) + steps {
    take_step(team, ids, edit model, step)
  }

  expect team.saved().phrases.map(phrase => phrase.week else 0) == model.weeks
  model
}

test "whatever people do, the server allows what the model does, and the page shows its figures" (
  opening: [ModelWeek; 6],
  steps: List<Step>,
  opened: Position,
) with scenarios, test_tabs {
  set_time_limit(10m)
  play(() => {
    team = Hotel()
    expect_page(team, follow(team, opening, steps), opened)
  })
}

test "links overfill a week only once the tutor has agreed to just that, and others take one step" (
  opening: [ModelWeek; 6],
  limit: ModelLimit,
  at: Position,
) with scenarios, test_tabs {
  set_time_limit(10m)
  play(() => {
    team = Hotel()

    // Each phrase loses its first word and gets it back, and one then does so through the page.
    relinkings = List.filled_by(2 * texts.size, turn => Step.relink(turn % texts.size))
    var model = follow(team, opening, [Step.set_limit(limit)] + relinkings)
    if not texts[at].has(' ') { return }
    tab = team.tutor.open_tab("/")
    for _ in 0..2 {
      (was, saved, first) = (copy model, team.saved(), texts[at].cut(' ').0)
      expect model.apply(:relink(at))
      tab.click(texts[at])
      tab.click("Change the links")
      tab.type("Word for {first}", if model.uncounted[at] == 1 { "" } else { first })
      tab.press("tab")  // This closes the field's suggestions.
      tab.click("Save the links of {texts[at]}")

      warnings = was.overfilled_in(model).map(week => {
        "Week {week} would go from {was.new_in(week)} to {model.new_in(week)} new words."
      })

      if not warnings.is_empty() {
        expect team.saved() == saved
        expect tab.texts(css("dialog p")) == [warnings.join(" ")]
        tab.click("Save anyway")
      }

      expect tab.is_visible("Change the links")
      tab.click("Course")
      expect tab.texts(css(".overview b")) == [1, 2, 3, 4].map(week => "{model.new_in(week)}")
    }
  })
}

test "a merge's dialog shows just the phrases and the counts that it then changes" (
  opening: [ModelWeek; 6],
  earlier: [Step; 3],
  first: FormNumber,
  second: FormNumber,
  opened: Position,
) with scenarios, test_tabs {
  set_time_limit(10m)
  play(() => {
    team = Hotel()
    var model = follow(team, opening, earlier)
    was = copy model
    (kept, other) = (was.word_for(forms[first]), was.word_for(forms[second]))
    if not model.apply(:merge(first, second)) { return }
    tab = open_merge(team.tutor, kept, other)
    weeks = was.recounted_in(model).map(((week, before, after)) => {
      "Week {week} {before} → {after.with_noun("new word", "new words")}"
    })

    expect shown_phrases(tab) == was.texts_with(other)
    expect shown_weeks(tab)
      == if weeks.is_empty() { ["No week's count would change."] } else { weeks }
    confirm(tab)
    expect_page(team, model, opened)
  })
}

test "a move's dialog warns of just the choices that overfill a week, and opens on none of them" (
  opening: [ModelWeek; 6],
  limit: ModelLimit,
) with scenarios, test_tabs {
  set_time_limit(10m)
  play(() => {
    team = Hotel()
    model = follow(team, opening, [:set_limit(limit)])
    tabs = [team.ann, team.bo].map(head => head.client.open_tab("/"))
    for at in 0..texts.size {
      expect_offers(tabs[at % 2], model, at)
      tabs[at % 2].press("escape")
    }
  })
}
