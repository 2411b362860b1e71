// The rules in NOTES.md that are about saved data. They run after every change, whichever mutation
// made it, and if one is broken nothing is saved. Those that say `keeps_rule` are also proved for
// every mutation.
part of state

pub State is saved_state.Stored {
  keeps_members = true
  keeps_jobs = true
  staff_role = Role.admin.rank  // The lowest rank for an export that takes `Staff`.

  fn add_to_change(_before: State, edit after: State, edit tx: saved_state.Tx) {
    changed = copy after
    end_lapsed(edit after.proposals, changed, tx.now)
  }

  fn rules(before: State, after: State, edit tx: saved_state.Tx) {
    // A new table won't compile until it's listed here, so give it its rules then.
    State {
      names: _,
      departments: _,
      heads: _,
      phrases: _,
      words: _,
      former_links: _,
      history: _,
      proposals: _,
      settings: _,
      lessons: _,
    } = after

    rules_on_admins(before, after, edit tx)
    rules_on_heads(before, after, edit tx)
    rules_on_the_tutor(before, after, edit tx)
    rules_on_the_history(before, after, edit tx)
    rules_on_proposals(before, after, edit tx)
    rules_on_taught_weeks(before, after, edit tx)
    rules_on_words(before, after, edit tx)
    rules_on_the_limit(before, after, edit tx)

    // These are what the rules on heads, proposals and taught weeks are for. They follow from
    // those, so they needn't be run too. Keep them in this function: it passes the groups' proofs
    // on to each mutation only while it has a `proved require` of its own.
    if not tx.skips_proof {
      proved require moves_only_by_consent(before, after, tx.user_id)
      proof later_changes_teach_the_same(before.phrases, after.phrases, before.lessons.size)
      proved require teaches_the_same(before.phrases, after.phrases, before.lessons.size)
    }
  }

  fn invariants(before: State, after: State, edit checks: saved_state.Checks) {
    kept_departments =
      checks.keeps_rule("a phrase's department exists", departments_exist(before, after))
    proved require kept_departments

    kept_words = checks.keeps_rule("a phrase's words exist", words_exist(before, after))
    proved require kept_words

    kept_weeks = checks.keeps_rule(
      "every week that's used or taught is in the course",
      weeks_exist(before, after),
    )
    proved require kept_weeks
  }
}

// ## Who may change what

fn rules_on_admins(before: State, after: State, edit tx: saved_state.Tx) {
  State { names, departments, heads, .. } = after
  is_admin = tx.role >= Role.admin.rank

  only_own_name = names.all_changes(before.names, (user_id, _, _) => user_id == tx.user_id)
  tx.guard_rule("only an admin sets someone else's name", is_admin or only_own_name)

  same_departments = departments.all_changes(before.departments, (_, _, _) => false)
    and heads.all_changes(before.heads, (_, _, _) => false)
  kept_departments = tx.keeps_rule(
    "only an admin changes the departments and their heads",
    is_admin or same_departments,
  )
  proved require kept_departments
}

fn rules_on_heads(before: State, after: State, edit tx: saved_state.Tx) {
  State { phrases, .. } = after
  (is_tutor, headed) = (tx.role >= Role.tutor.rank, before.heads.get(tx.user_id))

  // `rules_on_proposals` sees to it that a proposal is made only with its heads' agreement.
  only_own = phrases.all_changes(before.phrases, (id, was, now) => {
    (belongs_to(was, headed) and belongs_to(now, headed))
      or (is_tutor and differ_only_in_links(was, now))
      or is_a_proposals_move(before, after, id)
  })

  kept_only_own = tx.keeps_rule("only a department's heads change its phrases", only_own)
  proved require kept_only_own
}

fn rules_on_the_tutor(before: State, after: State, edit tx: saved_state.Tx) {
  State { phrases, words, former_links, settings, lessons, .. } = after
  is_tutor = tx.role >= Role.tutor.rank

  leaves_tutors_work = settings == before.settings
    and lessons == before.lessons
    and words.all_changes(before.words, (_, _, _) => false)
    and phrases.all_new_values(before.phrases, phrase => phrase.links, links => links.is_empty())
  kept_tutors_work =
    tx.keeps_rule("only the tutor does the tutor's work", is_tutor or leaves_tutors_work)
  proved require kept_tutors_work

  // The tutor's form suggests the word in a former link, so to write one is to choose that word. A
  // head writes them by rewording a phrase, and may then only remember the links that it had.
  remembers_only_own_links = former_links.all_changes(before.former_links, ((id, form), _, now) => {
    word_id = now else return true
    before.phrases.get(id) is some(was) and was.links.has(Link { form, word_id })
  })

  tx.guard_rule(
    "only the tutor chooses the word that's suggested",
    is_tutor or remembers_only_own_links,
  )
}

fn rules_on_the_history(before: State, after: State, edit tx: saved_state.Tx) {
  State { history, .. } = after

  // The mover of a proposal's phrase is the head who agreed for its department.
  is_honest = history.all_changes(before.history, (_, was, now) => {
    was is none
      and now is some(past)
      and (past.user_id == tx.user_id or is_agreed_to(before, after, past))
  })

  tx.guard_rule("the history is only added to, and in the mover's own name", is_honest)
}

// A phrase is none before it's added, and after it's deleted.
fn belongs_to(phrase: Phrase?, department_id: Text?) -> Bool {
  phrase is none or phrase?.department_id == department_id
}

fn differ_only_in_links(was: Phrase?, now: Phrase?) -> Bool {
  was is some(first)
    and now is some(second)
    and first.department_id == second.department_id
    and first.wording == second.wording
    and first.week == second.week
}

// ## Proposals
// proposal_rules.stet has the tests that these apply.

fn rules_on_proposals(before: State, after: State, edit tx: saved_state.Tx) {
  State { proposals, .. } = after
  (is_tutor, headed) = (tx.role >= Role.tutor.rank, before.heads.get(tx.user_id))

  stand_as_sent = proposals.all_changes(before.proposals, (_, was, now) => is_as_sent(was, now))
  kept_as_sent = tx.keeps_rule("a proposal stays as it was sent", stand_as_sent)
  proved require kept_as_sent

  stay_closed = proposals.all_old_rows(before.proposals, proposal => proposal.closing is none)
  kept_closed = tx.keeps_rule("a closed proposal never changes", stay_closed)
  proved require kept_closed

  are_own_acts = proposals.all_changes(before.proposals, (_, was, now) => {
    is_own_act(was, now, tx.user_id, headed) and (was is not none or is_tutor or headed is not none)
  })

  kept_own_acts = tx.keeps_rule("nobody sends or answers a proposal for someone else", are_own_acts)
  proved require kept_own_acts

  are_as_agreed = proposals.all_changes(before.proposals, (_, _, now) => {
    if now is some(it) and it.is_made() { is_made_as_agreed(it, before, after) } else { true }
  })

  kept_as_agreed =
    tx.keeps_rule("a proposal is made whole, as agreed, and overfills no week", are_as_agreed)
  proved require kept_as_agreed
}

// ## Taught weeks

fn rules_on_taught_weeks(before: State, after: State, edit tx: saved_state.Tx) {
  State { phrases, words, lessons, .. } = after

  stays_taught =
    lessons.size >= before.lessons.size and lessons[..before.lessons.size] == before.lessons
  kept_taught = tx.keeps_rule("a taught week stays taught", stays_taught)
  proved require kept_taught

  same_phrases = phrases.all_changes(before.phrases, (_, was, now) => {
    not before.is_taught(was?.week) and not before.is_taught(now?.week)
  })

  kept_phrases = tx.keeps_rule("a taught week's phrases never change", same_phrases)
  proved require kept_phrases

  same_words =
    words.all_changes(before.words, (id, was, _) => was is none or not before.has_taught_word(id))
  kept_words = tx.keeps_rule("a taught word never changes", same_words)
  proved require kept_words
}

spec fn teaches_the_same(before: Phrases, after: Phrases, last_week: Int) -> Bool {
  every word: Text {
    every week in 1..=last_week {
      is_new_in(after, word, week) == is_new_in(before, word, week)
    }
  }
}

proof fn later_changes_teach_the_same(before: Phrases, after: Phrases, last_week: Int) {
  spec are_later = every id: Text {
    before.row(id) == after.row(id)
      or not (syllabus.is_by(before.row(id)?.week, last_week)
        or syllabus.is_by(after.row(id)?.week, last_week))
  }

  claim if are_later { teaches_the_same(before, after, last_week) }
}

// ## Counting the right words, once each

fn rules_on_words(before: State, after: State, edit tx: saved_state.Tx) {
  State { phrases, words, .. } = after

  // Otherwise a week would be counted by the words that a phrase used to have.
  links_fit = phrases.all_changes(before.phrases, (_, was, now) => not has_stale_links(was, now))
  kept_links_fit = tx.keeps_rule("a phrase loses its links when its words change", links_fit)
  proved require kept_links_fit

  // Otherwise a word could be new twice, under two spellings that look the same.
  are_russian = words.all_new_values(before.words, it => it.spelling, it => russian.is_typeable(it))
  kept_russian = tx.keeps_rule("no word is given foreign letters", are_russian)
  proved require kept_russian

  // Otherwise "ключ." would be new, though ключ had been taught.
  are_clean = words.all_changes(before.words, (_, was, now) => not gains_stray_sign(was, now))
  kept_clean = tx.keeps_rule("no word is given a stray sign at either end", are_clean)
  proved require kept_clean

  // Otherwise a word would be counted as its two halves.
  are_whole = phrases.all_new_values(
    before.phrases,
    it => it.wording.russian,
    it => not russian.has_separate_stress(it),
  )
  kept_whole = tx.keeps_rule("no phrase is given a separate stress sign", are_whole)
  proved require kept_whole
}

fn has_stale_links(was: Phrase?, now: Phrase?) -> Bool {
  was is some(first)
    and now is some(second)
    and not second.links.is_empty()
    and first.wording.russian != second.wording.russian
    and russian.phrase_key(first.wording.russian) != russian.phrase_key(second.wording.russian)
}

// A word that was saved with one may keep its spelling.
fn gains_stray_sign(was: Word?, now: Word?) -> Bool {
  second = now else return false
  is_kept = was is some(first) and unicode.trim(first.spelling) == unicode.trim(second.spelling)
  not is_kept and not russian.has_clean_ends(second.spelling)
}

// ## The limit

fn rules_on_the_limit(before: State, after: State, edit tx: saved_state.Tx) {
  State { phrases, settings, lessons, .. } = after

  moves_fit =
    phrases.all_new_values(before.phrases, it => it.week, week => has_room(before, after, week))
  kept_moves_fit = tx.keeps_rule("a phrase isn't moved to a week that it overfills", moves_fit)
  proved require kept_moves_fit

  lesson_fits = lessons.size <= before.lessons.size
    or (lessons.size == before.lessons.size + 1
      and lessons.last()?.limit == settings.limit
      and after.new_word_count(lessons.size) <= settings.limit)
  kept_lesson_fits = tx.keeps_rule("weeks are taught one by one, and within the limit", lesson_fits)
  proved require kept_lesson_fits
}

// The week that a phrase went to is within the limit, or at least no fuller than it was.
fn has_room(before: State, after: State, destination: Int?) -> Bool {
  week = destination else return true
  after.new_word_count(week) <= max(after.settings.limit, before.new_word_count(week))
}

// ## Nothing that a phrase depends on disappears

// A reference takes two tests, since it can be broken from either end.
fn departments_exist(before: State, after: State) -> Bool {
  State { departments, phrases, .. } = after
  are_found =
    phrases.all_new_values(before.phrases, it => it.department_id, id => departments.has(id))
  are_kept = departments.all_changes(before.departments, (id, _, now) => {
    now is not none or phrases.count_by(it => it.department, id) == 0
  })

  are_found and are_kept
}

fn words_exist(before: State, after: State) -> Bool {
  State { words, phrases, .. } = after
  are_found = phrases.all_new_values(
    before.phrases,
    it => it.links,
    links => links.all(link => words.has(link.word_id)),
  )
  are_kept = words.all_changes(before.words, (id, _, now) => {
    now is not none or phrases.count_by(it => it.word, id) == 0
  })

  are_found and are_kept
}

fn weeks_exist(before: State, after: State) -> Bool {
  (last, taught) = (after.settings.week_count, after.lessons.size)
  are_found = (taught == before.lessons.size or taught <= last)
    and after.phrases.all_new_values(before.phrases, it => it.week, week => (week else 1) <= last)
  are_kept = last >= before.settings.week_count or max(taught, after.last_used_week()) <= last
  are_found and are_kept
}
