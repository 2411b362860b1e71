// A plain model of the course, which shares no code with the app. It has four weeks, and begins
// with a limit of three. against_model.tests compares the server and the page with it.

// Ann has the first phrase, the third and the fifth, and Bo has the rest.
pub const texts: [Str] = [
  "ваш ключ", "ваш номер", "номер готов", "вот ваш халат", "ключ", "вот счёт",
]

pub const forms: [Str] = ["ваш", "ключ", "номер", "готов", "вот", "халат", "счёт"]

pub type FormNumber = Int where 0 <= it <= 6
pub type Position = Int where 0 <= it <= 5
pub type ModelWeek = Int where 0 <= it <= 4  // 0 is the waiting list.
pub type ModelLimit = Int where 1 <= it <= 4

pub type Step =
  | move(Position, ModelWeek)
  | move_anothers(Position, ModelWeek)
  | relink(Position)  // The tutor stops counting the phrase's first word, or counts it again.
  | merge(kept: FormNumber, other: FormNumber)  // Each stands for the word that the form has now.
  | set_limit(ModelLimit)
  | teach

pub data Model {
  weeks: List<Int> = [0, 0, 0, 0, 0, 0],
  uncounted: List<Int> = [0, 0, 0, 0, 0, 0],
  spellings: Map<Text, Text> = Map.of(forms, form => (Text(form), Text(form))),  // each form's word
  limit: Int = 3,
  taught: Int = 0,
}

fn Model.words(self, at: Int) -> List<Text> {
  Set.of(texts[at].words().list()[@uncounted[at]..].map(form => @word_for(form))).keys()
}

pub fn Model.word_for(self, form: Str) -> Text {
  @spellings.get(form) else panic("it isn't a form")
}

fn Model.known_by(self, week: Int) -> Set<Text> {
  var known = Set<Text>()
  for at in 0..texts.size {
    if not (1 <= @weeks[at] <= week) { continue }
    for word in @words(at) { _ = known.add(word) }
  }

  known
}

pub fn Model.new_words(self, week: Int) -> List<Text> {
  @known_by(week).keys().filter(word => not @known_by(week - 1).has(word)).sorted()
}

pub fn Model.new_in(self, week: Int) -> Int { @known_by(week).size - @known_by(week - 1).size }

pub fn Model.moved(self, at: Int, week: Int) -> Model {
  var moved = copy self
  moved.weeks[at] = week
  moved
}

pub fn Model.fits(self, at: Int, week: Int) -> Bool {
  @moved(at, week).new_in(week) <= max(@limit, @new_in(week))
}

// The weeks that a change takes over the limit, or further over it.
pub fn Model.overfilled_in(self, after: Model) -> List<Int> {
  [1, 2, 3, 4].filter(week => after.new_in(week) > @limit and after.new_in(week) > @new_in(week))
}

// Returns whether the step is allowed.
pub fn Model.apply(edit self, step: Step) -> Bool {
  match step {
    :move_anothers(_, _) => return false
    :set_limit(limit) => @limit = limit
    :teach => {
      if @taught == 4 or @new_in(@taught + 1) > @limit { return false }
      @taught += 1
    }
    :move(at, week) => {
      if 1 <= @weeks[at] <= @taught or 1 <= week <= @taught or not @fits(at, week) { return false }
      @weeks[at] = week
    }
    :relink(at) => {
      if 1 <= @weeks[at] <= @taught or not texts[at].has(' ') { return false }
      @uncounted[at] = 1 - @uncounted[at]
    }
    :merge(first, second) => {
      (kept, other) = (@word_for(forms[first]), @word_for(forms[second]))
      if kept == other or @known_by(@taught).has(other) { return false }
      for form in forms {
        if @word_for(form) == other { @spellings[form] = kept }
      }
    }
  }

  true
}

// What the waiting list should say of a phrase.
pub fn Model.status(self, at: Int) -> Text {
  missing = @words(at).count(word => not @known_by(4).has(word))
  if missing > 0 { return "Needs {missing.with_noun("new word", "new words")}" }
  var week = @taught + 1
  while not @words(at).all(word => @known_by(week).has(word)) { week += 1 }
  if week > 4 { "Free once a week is added" } else { "Free from week {week}" }
}

// What a phrase's dialog should say on a week's button.
pub fn Model.offer(self, at: Int, week: Int) -> Text {
  (moved, name) = (@moved(at, week), if week == 0 { "Later Waiting list" } else { "Week {week}" })
  if week == @weeks[at] { return "{name} It's here now" }
  if not @fits(at, week) { return "{name} No room" }
  (added, harmed) = (moved.new_in(week) - @new_in(week), @overfilled_in(moved))
  var parts: List<Text> = [name]
  if added > 0 { parts.push("+{added.with_noun("word", "words")}") }
  if added == 0 and week > 0 and harmed.is_empty() { parts.push("Free") }
  if not harmed.is_empty() {
    noun = if harmed.size == 1 { "week" } else { "weeks" }
    parts.push("Overfills {noun} {harmed.map(it => "{it}").join(", ")}")
  }

  parts.join(" ")
}

// The phrases that have a word.
pub fn Model.texts_with(self, word: Str) -> List<Text> {
  [0, 1, 2, 3, 4, 5].filter(at => @words(at).has(word)).map(at => Text(texts[at]))
}

// Each week whose count a change alters, with its counts before and after.
pub fn Model.recounted_in(self, after: Model) -> List<(Int, Int, Int)> {
  [1, 2, 3, 4].map(week => (week, @new_in(week), after.new_in(week))).filter(it => it.1 != it.2)
}
