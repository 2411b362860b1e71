// Courses that older builds saved. This build would write them differently, so don't make their
// files again. In each, the admin heads the one department.
import test_tabs { css }
import server/scenarios { TestClient, anonymous, checkpoint }
import ./account { mailed_code, signed_in }
import ./main { play_from }
import ./reset

const old_course = embed "old_course/"
const stray_stop_course = embed "stray_stop_course/"

// Its phrases are at version 1.
//
//     Week 1   Вот ваш счёт.   Все знают, что всё включено.
//     Waiting  Пожа´луйста
pub fn play_old_course(scene: fn(TestClient)) { play_as_admin(old_course, scene) }

// A build that took any punctuation saved this. It has «Вот ключ» in week 1, and in week 2 «Ключи»,
// linked to "ключ.".
pub fn play_stray_stop_course(scene: fn(TestClient)) { play_as_admin(stray_stop_course, scene) }

// A scene can't match a real password's hash, so the admin has to choose theirs again.
fn play_as_admin(data_files: [(Str, [u8])], scene: fn(TestClient)) {
  play_from(data_files, () => {
    since = checkpoint()
    anonymous().send(Server.reset.send_link("admin@example.com"))
    anonymous().send(Server.reset.set_password(mailed_code("admin", since), "a-password"))
    scene(signed_in("admin"))
  })
}

test "an old course keeps its words, even if its forms are opened and saved untouched"
    with scenarios, test_tabs {
  play_old_course(admin => {
    tab = admin.open_tab("/")
    expect tab.texts(css("#week-1 .tally")) == ["7 of 10 new words"]
    expect tab.texts(css("#week-1 mark"))
      == ["Вот", "ваш", "счёт", "Все", "знают", "что", "всё", "включено"]

    both = "Все знают, что всё включено."
    rows = [("Вот ваш счёт.", "счёт", "счёт"), (both, "всё", "все"), (both, "все", "все")]
    for (text, form, word) in rows {
      tab.click(text)
      tab.click("Change the links")
      expect tab.value("Word for {form}") == word
      tab.click("Save the links of {text}")
      expect tab.is_visible("Change the links")
      tab.click("Course")
      expect tab.texts(css("#week-1 .tally")) == ["7 of 10 new words"]
    }
  })
}
