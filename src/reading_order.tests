// Nobody reaches a button that makes a move without passing all of its effects. These scenes need
// layout, so they run in Chromium.
import test_tabs { BrowserTab, css }
import server/scenarios
import ./full_weeks { FullWeeks }
import ./hotel { Hotel }
import ./main { play }
import ./rows { Settings }

with scenarios, test_tabs

const windows: [(Int, Int)] = [(390, 664), (390, 844), (664, 320), (1280, 900)]

// In each window, this scrolls `scroller` from top to bottom, where the button has to be in view.
// At every stop, all of the effects have to be above the button.
fn expect_effects_first(tab: BrowserTab, scroller: Str, effects: Str, button: Str) {
  for (width, height) in windows {
    tab.resize(width, height)
    tab.scroll_by(scroller, 0.0, -100_000.0)
    var last_top: F64? = none
    loop {
      (listed, pressed) = (tab.bounding_boxes(effects), tab.bounding_box(button))
      expect listed.all(it => it.y + it.height <= pressed.y)
      if last_top == listed[0].y {
        expect 0.0 <= pressed.y and pressed.y + pressed.height <= F64(height)
        break
      }

      last_top = listed[0].y
      tab.scroll_by(scroller, 0.0, F64(height / 2))
    }
  }
}

test "a move's button comes after all its effects, in any window and any length of course" {
  set_time_limit(5m)
  play(() => {
    team = Hotel()
    team.set(Settings { week_count: each(8, 12, 20, 104) })
    id = team.placed(team.ann, "Вот ваш ключ, пожалуйста", 1)
    _ = team.placed(team.bo, "Вот халат", 2)
    _ = team.placed(team.bo, "Ваш ключ, пожалуйста", 3)
    tab = team.ann.client.open_tab("/phrases/{id}")
    tab.click("Move or postpone")
    for (choice, button) in [("Week 4", "Postpone to week 4"), ("Later", "Postpone until later")] {
      tab.click(css(".destinations b", text: choice))
      expect tab.texts(css(".consequences .tally"))
        == ["4 → 0 new words", "1 → 2 new words", "0 → 3 new words"]
      expect_effects_first(tab, css("dialog"), css(".consequences > li"), button)
    }
  })
}

test "the buttons that send a proposal and agree to one come after all its effects" {
  set_time_limit(2m)
  play(() => {
    course = FullWeeks()
    tab = course.desk.client.open_tab("/proposals/new?moves={course.room_key}-2.{course.coffee}-1")
    expect_effects_first(tab, css("main"), css(".joint-effects"), "Send")
    tab.click("Send")
    heads = course.restaurant.client.open_tab("/proposals")
    expect_effects_first(heads, css("main"), css(".joint-effects"), "Agree")
  })
}
