// How a spelling has to begin and end.
import test_tabs { css }
import server/scenarios
import ./course
import ./hotel { Hotel, charted, correct_call, seen_by }
import ./main { play }
import ./merge_dialog { confirm, open_merge }
import ./old_courses { play_stray_stop_course }

with scenarios, test_tabs

const refusal = "A word has to begin with a letter or a digit, and end with one or with a hint, as in «замок (дверной)»."

// The vocabulary has ключ and халат, and the id is that of «Ключи», which is unlinked.
fn with_keys() -> (Hotel, Text) {
  team = Hotel()
  _ = team.linked(team.bo, "Ключ, халат")
  (team, team.ann.add("Ключи"))
}

test "a spelling with a stray sign at either end is refused, whether it's added or corrected" {
  play(() => {
    (team, id) = with_keys()
    (before, robe) = (team.saved(), team.word("халат"))
    for spelling in ["ключ.", "ключ,", "ключ?", `"ключ"`, "-ключ", "ключ)", "халат."] {
      expect team.link(id, [("ключи", spelling)]) fails e
        and (e.message, e.field) == (refusal, "choices[0].spelling")
      expect team.tutor.send(correct_call(robe, it => { it.spelling = spelling })) fails e
        and (e.message, e.field) == (refusal, "spelling")
    }

    expect team.saved() == before
  })
}

test "a foreign letter is refused before a stray sign, and square brackets aren't a hint" {
  play(() => {
    (team, id) = with_keys()
    foreign = "That has a foreign letter or sign in it. Type it again in Russian."
    for (spelling, message) in [("сч\u{eb}т.", foreign), ("счёт [общий]", refusal)] {
      expect team.link(id, [("ключи", spelling)]) fails e and e.message == message
      correcting = correct_call(team.word("халат"), it => { it.spelling = spelling })
      expect team.tutor.send(correcting) fails e and e.message == message
    }
  })
}

test "a hint, an inner hyphen, a digit and a last stress mark are all accepted" {
  play(() => {
    (team, id) = with_keys()
    for spelling in ["ключ (гаечный)", "по-русски", "5-й", "плачу\u{301}"] {
      team.link(id, [("ключи", spelling)])
      expect seen_by(team.tutor, id).word_ids == [team.word(spelling).id]
    }
  })
}

test "the tutor's form says why a full stop is refused, and ignores a space" {
  play(() => {
    (team, id) = with_keys()
    tab = team.tutor.open_tab("/linking")
    tab.type("Word for ключи", "ключ.")
    tab.type("Meaning of ключи", "key")
    tab.click("Save the links of Ключи")
    expect tab.texts(css(".field-error")) == [refusal]
    tab.type("Word for ключи", "ключ ")
    tab.press("tab")
    tab.click("Save the links of Ключи")
    expect seen_by(team.tutor, id).word_ids == [team.word("ключ").id]
  })
}

test "a word that was saved with a full stop can be linked to, given another meaning and merged" {
  play_stray_stop_course(admin => {
    (before, tab) = (admin.send(Server.course.get()), admin.open_tab("/"))
    expect charted(tab) == [2, 1, 0, 0, 0, 0, 0, 0]
    tab.click("Ключи")
    tab.click("Change the links")
    expect tab.value("Word for ключи") == "ключ."
    tab.click("Save the links of Ключи")
    expect tab.is_visible("Change the links") and admin.send(Server.course.get()) == before

    tab.click("Words")
    tab.click("Correct ключ.")
    tab.type("Spelling", each("ключ.", "ключ. "))
    tab.type("What it means", "several keys")
    tab.click("Save")
    expect tab.count(css("dialog")) == 0 and tab.has_text(css("tbody"), "several keys")

    merging = open_merge(admin, "ключ", "ключ.")
    confirm(merging)
    merging.click("Course")
    expect charted(merging) == [2, 0, 0, 0, 0, 0, 0, 0]
  })
}
