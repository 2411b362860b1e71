// How a spelling has to begin and end.
import calls { Edit }
import test_tabs { css }
import server/scenarios
import ./course { Word }
import ./main { play_as_admin }
import ./merge_dialog { confirm, counts, open_merge }
import ./vocabulary

with scenarios, test_tabs

// A build that took any punctuation saved this, so don't make these files again. The admin heads
// its one department, which has «Вот ключ» in week 1, and in week 2 «Ключи», linked to "ключ.".
const stray_stop_course = embed "stray_stop_course/"

test "a word that was saved with a full stop can be linked to, given another meaning and merged" {
  play_as_admin(stray_stop_course, admin => {
    (before, tab) = (admin.send(Server.course.get()), admin.open_tab("/"))
    expect counts(tab) == "2 1 0 0 0 0 0 0"
    tab.click("Ключи")
    tab.click("Change the links")
    expect tab.value("Word for ключи") == "ключ."
    tab.click("Save the links of Ключи")
    expect tab.is_visible("Change the links") and admin.send(Server.course.get()) == before

    tab.click("Words")
    tab.click("Correct ключ.")
    tab.type("Spelling", each("ключ.", "ключ. "))
    tab.type("What it means", "several keys")
    tab.click("Save")
    expect tab.count(css("dialog")) == 0 and tab.has_text(css("tbody"), "several keys")

    merging = open_merge(admin, "ключ", "ключ.")
    confirm(merging)
    expect counts(merging) == "2 0 0 0 0 0 0 0"
  })
}
