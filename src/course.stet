// The whole course in one reply. The page works out its figures from that, with the same functions
// as the server, so that it can show what a move would do before anyone makes it.
import server/backend { User }
import ./access { Rights }
import ./departments { Department }
import ./former_links
import ./rows { Lesson, Link, Meaning, Settings, Spelling, Wording }
import ./state { State }

pub data Course {
  settings: Settings,
  lessons: List<Lesson>,
  departments: List<Department>,
  phrases: List<Phrase>,
  words: List<Word>,
  former_links: Map<Text, List<Link>>,  // by phrase id
  rights: Rights,
}

pub data Phrase {
  key id: Text,
  department_id: Text,
  wording: Wording,
  links: List<Link>,
  word_ids: List<Text>,
  week: Int?,
  may_change: Bool,
  may_link: Bool,
}

pub data Word { key id: Text, spelling: Spelling, meaning: Meaning }

export query get(user: User, db: State) -> Course {
  // The page's figures are right only if it's sent each saved phrase once, and no other.
  claim if succeeds { lists_the_rows(result.phrases, db.phrases) }
  claim if succeeds {
    result.settings == db.settings and result.lessons == db.lessons
  }

  Course {
    settings: db.settings,
    lessons: db.lessons,
    departments: departments.all(db),
    phrases: db.phrases.all().to_list().map(((id, saved)) => shown_phrase(db, user, id, saved)),
    words: db.words.all().map(row => shown_word(row.key(), row.value())),
    former_links: former_links.by_phrase(db.former_links),
    rights: access.rights(db, user),
  }
}

spec fn lists_the_rows(listed: [Phrase], phrases: state.Phrases) -> Bool {
  are_saved = every sent in listed {
    phrases.row(sent.id) is some(saved) and stands_for(sent, saved)
  }

  are_all = every id: Text {
    phrases.row(id) is none or any sent in listed { sent.id == id }
  }

  are_saved and are_all and listed.all_distinct(sent => sent.id)
}

spec fn stands_for(sent: Phrase, saved: rows.Phrase) -> Bool {
  sent.week == saved.week
    and sent.word_ids.all_distinct(id => id)
    and every id: Text { sent.word_ids.has(id) == saved.has_word(id) }
}

pub fn shown_phrase(db: State, user: User, id: Str, saved: rows.Phrase) -> Phrase {
  claim result.id == id and stands_for(result, saved)
  claim result.may_change == access.may(db, user, saved, :change)
  claim result.may_link == access.may(db, user, saved, :link)

  Phrase {
    id,
    department_id: saved.department_id,
    wording: saved.wording,
    links: saved.links,
    word_ids: saved.word_ids(),
    week: saved.week,
    may_change: access.phrase_refusal(db, user, saved, :change) is none,
    may_link: access.phrase_refusal(db, user, saved, :link) is none,
  }
}

pub fn shown_word(id: Str, saved: rows.Word) -> Word {
  Word { id, spelling: saved.spelling, meaning: saved.meaning }
}
