// Making room through the page. The answers were worked out by hand from full_weeks.tests.
import test_tabs { BrowserTab, css }
import server/scenarios { becomes_true }
import ./against_model { follow }
import ./full_weeks { FullWeeks }
import ./hotel { Hotel, charted }
import ./main { play }
import ./model { Model, ModelLimit, ModelWeek, Step, texts }
import ./people { invited_member }
import ./rows { Settings }

with scenarios, test_tabs

// As in "Вот халат: To week 3".
fn listed_ways(tab: BrowserTab) -> List<Text> {
  (phrases, places) = (tab.texts(css(".ways .phrase a")), tab.texts(css(".ways .button")))
  List.filled_by(phrases.size, at => "{phrases[at]}: {places[at]}")
}

fn room_for_passport(course: FullWeeks) -> BrowserTab {
  tab = course.desk.client.open_tab("/")
  tab.click("Place Ваш паспорт")
  expect not tab.has_text(css("dialog"), "Make room")
  tab.click(css(".destinations button", text: "Week 1 No room"))
  tab.click("Make room")
  tab
}

test "a head is offered their own phrase first, and sending that makes both moves at once" {
  play(() => {
    course = FullWeeks()
    tab = room_for_passport(course)
    expect tab.is_visible("With «Ваш паспорт» it would have 5 new words, and the limit is 4.")
    expect listed_ways(tab) == ["Вот ваш ключ: To week 3", "Вот халат: To week 3"]
    tab.click("To week 3: Вот ваш ключ")
    tab.click("Send")
    tab.click("Course")
    expect charted(tab) == [4, 4, 1, 0] and course.places() == [1, 3, 2, 2, 1]
  })
}

test "sending another department's phrase moves nothing, and asks that department" {
  play(() => {
    course = FullWeeks()
    tab = room_for_passport(course)
    tab.click("To week 3: Вот халат")
    expect tab.texts(css(".shifts > li")) == ["Into week 1 паспорт", "From week 1 to week 3 халат"]
    tab.click("Send")
    expect tab.texts(css(".answers > li")) == ["Front Office Ann has agreed", "Spa Still to agree"]
    expect course.places() == [1, 1, 2, 2, 0]
  })
}

test "the tutor mends an overfilled week, from the course or from the week's own screen" {
  play(() => {
    course = FullWeeks()
    ann = course.desk.client.open_tab("/")
    expect not ann.has_text(css("main"), "Make room")
    ann.click("Move Вот ваш ключ")
    ann.click(css(".destinations button", showing: "Week 3"))
    ann.click("Postpone to week 3")
    expect charted(ann) == [2, 5, 1, 0] and ann.is_visible("Make room in week 2")

    address = each("/", "/weeks/2")
    expect not invited_member("cy").open_tab(address).has_text(css("main"), "Make room")
    tab = course.team.tutor.open_tab(address)
    tab.click("Make room in week 2")
    expect tab.is_visible("It has 5 new words, and the limit is 4.")
    expect listed_ways(tab) == ["Ваш стол готов: To week 3", "Ещё кофе: To week 1"]
    tab.click("To week 1: Ещё кофе")
    tab.click("Send")
    expect course.agree(course.restaurant, course.listed().open[0].id)
    expect course.team.counts() == [4, 3, 1, 0]
  })
}

test "a phrase that no week would take is offered the waiting list" {
  play(() => {
    course = FullWeeks()
    course.team.set(Settings { limit: 4, week_count: 2 })
    tab = room_for_passport(course)
    expect listed_ways(tab)
      == ["Вот ваш ключ: To the waiting list", "Вот халат: To the waiting list"]
    tab.click("To the waiting list: Вот ваш ключ")
    tab.click("Send")
    expect course.places() == [1, 0, 2, 2, 1]
  })
}

test "if no one move would make room, it says so and offers a draft of the wanted move" {
  play(() => {
    course = FullWeeks()
    course.team.set(Settings { limit: 3, week_count: 4 })
    tab = room_for_passport(course)
    expect tab.is_visible("No one phrase's move would make room. Several together might.")
    tab.click("Draft your own proposal")
    expect tab.count(css(".steps > li")) == 1 and tab.value("Where Ваш паспорт goes") == "1"
    expect tab.is_disabled("Send")
  })
}

test "a screen that has been overtaken says why it has nothing to offer" {
  play(() => {
    course = FullWeeks()
    tab = room_for_passport(course)
    _ = course.propose(course.desk.client, [(course.passport, 1), (course.room_key, 3)])
    expect becomes_true(15s, () => tab.is_visible("That phrase is now in week 1."))
    course.team.teach(1)
    expect becomes_true(
      15s,
      () => tab.is_visible("Week 1 has been taught, so it can't be changed."),
    )
    tab.visit("/weeks/5/room")
    expect tab.is_visible("The course has no week 5.")
    tab.visit("/weeks/2/room?for_phrase=gone")
    expect tab.is_visible("That phrase has been deleted.")
  })
}

// ## Against the model in model.tests

// Tries every move of every phrase in the week. `wanted` has the move that it's to make room for.
fn expected_ways(model: Model, wanted: Model, week: Int, viewer: Int) -> List<Text> {
  places = [1, 2, 3, 4].filter(it => it > model.taught and it != week) + [0]
  own_first = [0, 1, 2, 3, 4, 5].sorted_by(at => at % 2 != viewer)
  own_first.filter(at => model.weeks[at] == week).filter_map(at => {
    to = try places.first_where(place => {
      after = wanted.moved(at, place)
      after.new_in(week) <= model.limit and model.overfilled_in(after).is_empty()
    })

    "{texts[at]}: To {if to == 0 { "the waiting list" } else { "week {to}" }}"
  })
}

test "the ways to make room are just those that trying every move finds" (
  opening: [ModelWeek; 6],
  limit: ModelLimit,
  is_one_taught: Bool,
  is_bo_viewing: Bool,
) {
  set_time_limit(10m)
  play(() => {
    team = Hotel()
    lessons: List<Step> = if is_one_taught { [:teach] } else { [] }
    model = follow(team, opening, lessons + [Step.set_limit(limit)])
    (ids, viewer) = (team.saved().phrases.map(it => it.id), if is_bo_viewing { 1 } else { 0 })
    tab = [team.ann, team.bo][viewer].client.open_tab("/")
    for week in model.taught + 1..=4 {
      if model.new_in(week) > limit {
        tab.visit("/weeks/{week}/room")
        expect listed_ways(tab) == expected_ways(model, model, week, viewer)
      }

      for at in 0..texts.size {
        if 1 <= model.weeks[at] <= model.taught or model.fits(at, week) { continue }
        tab.visit("/weeks/{week}/room?for_phrase={ids[at]}")
        expect listed_ways(tab) == expected_ways(model, model.moved(at, week), week, viewer)
      }
    }
  })
}
