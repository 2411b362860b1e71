// These tests break each rule in rules.stet on purpose. The mutations never do, so nothing else
// would notice if a rule were weakened or removed.
import ./rows { Agreement, Closing, ProposedMove, WeekNumber, Wording }

// Ann heads the spa, and Bo the bar. The limit is 2. Week 1 is taught, and week 2 is full.
fn sample_state() -> State {
  var sample = State { settings: Settings { limit: 2 }, lessons: [lesson()] }
  for (id, head) in [("spa", "ann"), ("bar", "bo")] {
    sample.departments.insert(id, Department { name: "Some name", color: 1 })
    sample.heads.insert(head, id)
  }

  for spelling in ["да", "нет", "чай", "сок"] {
    sample.words.insert(spelling, Word { spelling, meaning: "Some meaning" })
  }

  sample.phrases.insert("taught", spa_phrase(["да"], 1))
  sample.phrases.insert("planned", spa_phrase(["нет", "чай"], 2))
  sample.phrases.insert("free", spa_phrase(["да", "чай"], none))
  sample.phrases.insert("costly", spa_phrase(["сок"], none))
  sample
}

fn lesson() -> Lesson { Lesson { marked_at: Moment.epoch(), limit: 2 } }

fn spa_phrase(words: [Str], week: WeekNumber?) -> Phrase {
  links = words.map(word => Link { form: word, word_id: word })
  Phrase { department_id: "spa", wording: Wording { russian: "Да", meaning: "Yes" }, links, week }
}

fn change(edit db: State, id: Str, make_edit: fn(edit Phrase)) {
  expect db.phrases.update(id, make_edit)
}

table role_of(user_id: Str) -> Role {
  "admin" => :admin
  "tutor" => :tutor
  else    => :member
}

// Returns the name of the rule that stops `user_id` from making this edit, or none if none does.
fn broken_rule(user_id: Str, make_edit: fn(edit State)) -> Text? {
  broken_from(sample_state(), user_id, make_edit)
}

fn broken_from(before: State, user_id: Str, make_edit: fn(edit State)) -> Text? {
  var after = copy before, tx = saved_state.fake_tx(user_id, Moment.epoch(), role_of(user_id).rank)
  make_edit(edit after)
  saved_state.run_rules(before, after, edit tx)
  tx.broken_rule.map(rule => "{rule.text()}")
}

test "only an admin sets someone else's name" {
  expect broken_rule(each("ann", "admin"), db => db.names.put("ann", "Ann")) is none
  expect broken_rule(each("bo", "tutor"), db => db.names.put("ann", "Ann"))
    == "only an admin sets someone else's name"
}

test "only an admin changes the departments and their heads" {
  pool = Department { name: "Pool", color: 2 }
  expect broken_rule("admin", db => db.departments.put("pool", pool)) is none
  expect broken_rule(each("ann", "tutor"), db => db.departments.put("pool", pool))
    == "only an admin changes the departments and their heads"
  expect broken_rule(each("ann", "tutor"), db => db.heads.put("cy", "spa"))
    == "only an admin changes the departments and their heads"
}

test "only a department's heads change its phrases" {
  (user, step) = (each("ann", "bo", "cy", "tutor", "admin"), each(0..4))
  broken = broken_rule(user, db => match step {
    0 => db.phrases.put("new", spa_phrase([], none))
    1 => change(edit db, "planned", it => { it.week = 3 })
    2 => change(edit db, "planned", it => { it.wording.meaning = "No" })
    else => db.phrases.remove("planned")
  })

  if user == "ann" {
    expect broken is none
  } else {
    expect broken == "only a department's heads change its phrases"
  }
}

test "a phrase can't be given to another department, or taken from one" {
  expect broken_rule(each("ann", "bo", "admin"), db => change(edit db, "free", it => {
    it.department_id = "bar"
  })) == "only a department's heads change its phrases"
}

test "only the tutor does the tutor's work" {
  (user, step) = (each("ann", "tutor", "admin"), each(0..4))
  broken = broken_rule(user, db => match step {
    0 => db.phrases.put("free", spa_phrase(["да"], none))
    1 => db.words.put("сок", Word { spelling: "сок", meaning: "juice" })
    2 => db.settings.limit = 20
    else => db.lessons.push(lesson())
  })

  if user == "ann" {
    expect broken == "only the tutor does the tutor's work"
  } else {
    expect broken is none
  }
}

test "only the tutor chooses the word that's suggested" {
  (user, word) = (each("ann", "tutor", "admin"), each("чай", "сок"))
  expect broken_rule(user, db => db.former_links.put(("free", "чай"), word))
    == unless(user != "ann" or word == "чай", "only the tutor chooses the word that's suggested")
}

test "a taught week stays taught" {
  expect broken_rule("admin", db => db.lessons.clear()) == "a taught week stays taught"
  expect broken_rule("admin", db => { db.lessons[0].limit = 9 }) == "a taught week stays taught"
}

test "a taught week's phrases never change" {
  rule = "a taught week's phrases never change"
  expect broken_rule("ann", db => change(edit db, "free", it => { it.week = 1 })) == rule
  expect broken_rule("ann", db => change(edit db, "taught", it => { it.week = 3 })) == rule
  expect broken_rule("ann", db => change(edit db, "taught", it => { it.wording.note = "!" }))
    == rule
  expect broken_rule("ann", db => db.phrases.remove("taught")) == rule
  expect broken_rule("tutor", db => db.phrases.put("taught", spa_phrase(["сок"], 1))) == rule
}

test "a taught word never changes" {
  expect broken_rule("tutor", db => db.words.put("да", Word { spelling: "да", meaning: "no" }))
    == "a taught word never changes"
}

test "a phrase loses its links when its words change" {
  expect broken_rule("ann", db => change(edit db, "planned", it => { it.wording.russian = "ДА!" }))
    is none
  expect broken_rule("ann", db => change(edit db, "planned", it => {
    it.wording.russian = "Да, чай"
  })) == "a phrase loses its links when its words change"

  unlinked = Phrase { department_id: "spa", wording: Wording { russian: "Нет", meaning: "No" } }
  expect broken_rule("ann", db => db.phrases.put("free", unlinked)) is none
}

test "no word is given foreign letters" {
  expect broken_rule("tutor", db => db.words.put(each("сок", "new"), Word {
    spelling: each("с\u{f3}к", "с\u{3cc}к"),
    meaning: "juice",
  })) == "no word is given foreign letters"
}

test "no word is given a stray sign at either end, but one that has it may keep it" {
  rule = "no word is given a stray sign at either end"
  stray = Word { spelling: "суп.", meaning: "soup" }
  expect broken_rule("tutor", db => db.words.put(each("сок", "new"), stray)) == rule

  var older = sample_state()
  older.words.put("old", stray)
  spelling = each("суп.", "суп", "суп,")
  expect broken_from(older, "tutor", db => db.words.put("old", Word { spelling, meaning: "broth" }))
    == unless(spelling != "суп,", rule)
}

test "no phrase is given a separate stress sign, but one that has it may keep it" {
  wording = Wording { russian: "Да\u{b4}", meaning: "Yes" }
  phrase = Phrase { department_id: "spa", wording }
  expect broken_rule("ann", db => db.phrases.put(each("free", "new"), phrase))
    == "no phrase is given a separate stress sign"

  var older = sample_state()
  older.phrases.put("old", phrase)
  expect broken_from(older, "ann", db => change(edit db, "old", it => { it.wording.note = "!" }))
    is none
}

test "a full week takes a free phrase, but no other" {
  expect broken_rule("ann", db => change(edit db, "free", it => { it.week = 2 })) is none
  expect broken_rule("ann", db => change(edit db, "costly", it => { it.week = 2 }))
    == "a phrase isn't moved to a week that it overfills"
}

test "weeks are taught one by one, and within the limit" {
  rule = "weeks are taught one by one, and within the limit"
  expect broken_rule("tutor", db => db.lessons.extend([lesson(), lesson()])) == rule
  expect rule == broken_rule("tutor", db => {
    db.settings.limit = 1
    db.lessons.push(Lesson { ..lesson(), limit: 1 })
  })

  // The page goes on showing a taught week against the limit that's saved with it.
  expect broken_rule("tutor", db => db.lessons.push(Lesson { ..lesson(), limit: 1 })) == rule
}

test "nothing that a phrase depends on disappears" {
  expect broken_rule("admin", db => db.departments.remove("spa")) == "a phrase's department exists"
  expect broken_rule("tutor", db => db.words.remove("сок")) == "a phrase's words exist"
  expect broken_rule("tutor", db => db.phrases.put("free", spa_phrase(["кофе"], none)))
    == "a phrase's words exist"

  rule = "every week that's used or taught is in the course"
  expect broken_rule("tutor", db => { db.settings.week_count = 1 }) == rule
  expect broken_rule("ann", db => change(edit db, "free", it => { it.week = 9 })) == rule
}

test "a taught week is in the course, even if it has no phrases" {
  rule = "every week that's used or taught is in the course"
  finished = State { settings: Settings { limit: 2, week_count: 2 }, lessons: [lesson(), lesson()] }
  expect broken_from(finished, "tutor", db => db.lessons.push(lesson())) == rule
  expect broken_from(finished, "tutor", db => { db.settings.week_count = 1 }) == rule
  expect broken_from(finished, "tutor", db => { db.settings.week_count = 3 }) is none
}

test "the history is only added to, and in the mover's own name" {
  rule = "the history is only added to, and in the mover's own name"
  past = PastMove {
    at: Moment.epoch(),
    user_id: "ann",
    russian: "Да",
    from: 2,
    to: 3,
    handed_to: [],
  }

  expect broken_rule("ann", db => db.history.put("1", past)) is none
  expect broken_rule("bo", db => db.history.put("1", past)) == rule

  var recorded = sample_state()
  recorded.history.put("1", past)
  expect broken_from(recorded, "ann", db => db.history.put("1", PastMove { ..past, to: 4 })) == rule
  expect broken_from(recorded, "ann", db => db.history.remove("1")) == rule
}

// ## Proposals
// Bo has asked the spa to give up week 2, for a phrase of his own.

fn proposed(phrase_id: Str, department_id: Str, from: Int?, to: Int?) -> ProposedMove {
  ProposedMove { phrase_id, department_id, russian: "Да", from, to }
}

fn agreement(user_id: Str, department_id: Str) -> Agreement {
  shifts = [Shift { word: "нет", from: 2, to: 3 }, Shift { word: "сок", from: none, to: 2 }]
  Agreement { department_id, user_id, shifts }
}

fn swap() -> Proposal {
  Proposal {
    sender_id: "bo",
    sent_at: Moment.epoch(),
    reason: "",
    moves: [proposed("planned", "spa", 2, 3), proposed("drinks", "bar", none, 2)],
    agreements: [agreement("bo", "bar")],
  }
}

fn with_swap() -> State {
  var before = sample_state()
  before.phrases.insert("drinks", Phrase {
    ..spa_phrase(["чай", "сок"], none),
    department_id: "bar",
  })

  before.proposals.insert("swap", swap())
  before
}

fn broken_with_swap(user_id: Str, make_edit: fn(edit State)) -> Text? {
  broken_from(with_swap(), user_id, make_edit)
}

fn amend(edit db: State, make_edit: fn(edit Proposal)) {
  expect db.proposals.update("swap", make_edit)
}

fn unless(is_allowed: Bool, rule: Str) -> Text? {
  if is_allowed { none } else { rule }
}

test "a proposal stays as it was sent" {
  step = each(0..6)
  expect "a proposal stays as it was sent" == broken_with_swap("bo", db => match step {
    0 => amend(edit db, it => { it.reason = "Please" })
    1 => amend(edit db, it => { it.moves[0].to = 4 })
    2 => amend(edit db, it => it.moves.truncate(1))
    3 => amend(edit db, it => { it.sender_id = "ann" })
    4 => amend(edit db, it => { it.sent_at += 1h })
    else => db.proposals.remove("swap")
  })
}

test "nobody sends or answers a proposal for someone else" {
  rule = "nobody sends or answers a proposal for someone else"
  user = each("ann", "bo", "cy", "tutor", "admin")
  expect broken_with_swap(user, db => db.proposals.put("again", swap()))
    == unless(user == "bo", rule)
  expect broken_with_swap(
    user,
    db => amend(edit db, it => it.agreements.push(agreement("ann", "spa"))),
  ) == unless(user == "ann", rule)

  // While it stayed open, the agreement of someone who isn't a head would be ended at once.
  expect unless(user == "ann", rule) == broken_with_swap(user, db => {
    make_swap(edit db)
    amend(edit db, it => { it.agreements[1].user_id = user })
  })

  own = Proposal { ..swap(), sender_id: user, agreements: [] }
  expect broken_with_swap(user, db => db.proposals.put("again", own)) == unless(user != "cy", rule)
}

fn close(edit db: State, ending: Ending) {
  amend(edit db, it => { it.closing = Closing { at: Moment.epoch(), ending } })
}

test "only its sender withdraws a proposal, and only a head of one of its departments declines it" {
  rule = "nobody sends or answers a proposal for someone else"
  user = each("ann", "bo", "cy", "tutor", "admin")
  expect broken_with_swap(user, db => close(edit db, :withdrawn)) == unless(user == "bo", rule)
  expect broken_with_swap(user, db => close(edit db, :declined(user, "spa")))
    == unless(user == "ann", rule)
  expect broken_with_swap(user, db => close(edit db, :declined("bo", "bar")))
    == unless(user == "bo", rule)

  var spa_only = sample_state()
  spa_only.proposals.insert("swap", Proposal { ..swap(), moves: swap().moves[..1] })
  expect broken_from(spa_only, "bo", db => close(edit db, :declined("bo", "bar"))) == rule
}

test "a closed proposal never changes" {
  var before = sample_state()
  before.proposals.insert("swap", swap().closed(Moment.epoch(), :week_removed(3)))
  rule = "a closed proposal never changes"
  expect broken_from(before, "bo", db => db.proposals.put("swap", swap())) == rule
  expect broken_from(before, "bo", db => close(edit db, :withdrawn)) == rule
}

// Ann agrees, and both moves are made.
fn make_swap(edit db: State) {
  amend(edit db, it => it.agreements.push(agreement("ann", "spa")))
  close(edit db, :made)
  change(edit db, "planned", it => { it.week = 3 })
  change(edit db, "drinks", it => { it.week = 2 })
}

test "a proposal is made whole, as agreed, and overfills no week" {
  expect broken_with_swap("ann", db => make_swap(edit db)) is none
  step = each(0..5)
  expect "a proposal is made whole, as agreed, and overfills no week"
    == broken_with_swap("ann", db => {
      make_swap(edit db)
      match step {
        0 => change(edit db, "drinks", it => { it.week = none })
        1 => amend(edit db, it => it.agreements.truncate(1))
        2 => amend(edit db, it => { _ = it.agreements.remove(0) })
        3 => amend(edit db, it => it.agreements[1].shifts.truncate(1))
        else => change(edit db, "planned", it => { it.week = 4 })
      }
    })
}

test "a proposal isn't made with a former head's agreement, or if it no longer fits" {
  var before = with_swap()
  if each(true, false) {
    before.heads.remove("bo")
  } else {
    before.words.insert("кофе", Word { spelling: "кофе", meaning: "coffee" })
    before.words.insert("суп", Word { spelling: "суп", meaning: "soup" })
    before.phrases.insert("soup", spa_phrase(["кофе", "суп"], 3))
  }

  expect broken_from(before, "ann", db => make_swap(edit db))
    == "a proposal is made whole, as agreed, and overfills no week"
}

test "a proposal lets nobody do more to another department's phrase than its move, once it's made" {
  step = each(0..4)
  expect "only a department's heads change its phrases" == broken_with_swap("ann", db => {
    make_swap(edit db)
    match step {
      0 => amend(edit db, it => { it.closing = none })
      1 => change(edit db, "drinks", it => { it.week = 4 })
      2 => change(edit db, "drinks", it => { it.wording.note = "!" })
      else => db.phrases.remove("drinks")
    }
  })
}

test "the history of a proposal's move is in the name of the head who agreed to it" {
  (mover, to) = (each("bo", "cy"), each(2, 3))
  past = PastMove {
    at: Moment.epoch(),
    user_id: mover,
    russian: "Да",
    from: none,
    to,
    handed_to: [],
    proposal_id: "swap",
  }

  rule = "the history is only added to, and in the mover's own name"
  expect broken_with_swap("ann", db => db.history.put("1", past)) == rule
  expect unless(mover == "bo" and to == 2, rule) == broken_with_swap("ann", db => {
    make_swap(edit db)
    db.history.put("1", past)
  })
}

test "a proposal that was made earlier lets nobody make its moves again" {
  var before = with_swap()
  amend(edit before, it => it.agreements.push(agreement("ann", "spa")))
  close(edit before, :made)
  expect broken_from(before, "ann", db => change(edit db, "drinks", it => { it.week = 2 }))
    == "only a department's heads change its phrases"
}
