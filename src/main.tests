// Scenes run the real main on a simulated network, disk and clock. hotel.tests has their cast.
import test_tabs { css }
import server/scenarios { kill, start }
import ./hotel { Hotel, move_call, seen_by }
import ./moves
import ./rows { Settings }

// Starts the server and runs a scene.
pub fn play(scene: fn()) {
  settings: [Str] = [
    "ADMIN_EMAIL=admin@example.com",
    "ADMIN_PASSWORD=a-password",
    "SMTP={scenarios.mail_relay_address("smtp")}",
    "MAIL_FROM=app@example.com",
    "SITE_URL=https://app.example",
  ]

  scenarios.run(main, settings: settings, scene)
}

test "the course outlasts a restart, and a taught week is still locked" with scenarios {
  play(() => {
    team = Hotel.with_plan()
    team.teach(1)
    before = team.saved()
    kill()
    start([])
    expect team.saved() == before
    expect team.ann.move(before.phrases[0].id, 2) fails e and e.kind is :forbidden

    // The vocabulary's index has come back too.
    _ = team.linked(team.bo, "КЛЮЧ")
    expect team.saved().words == before.words
  })
}

test "a move is made once, even if the server crashes or its disk fails" with scenarios {
  set_time_limit(2m)
  play(() => {
    team = Hotel()
    id = team.linked(team.ann, "Ваш ключ")
    (ann, call) =
      (team.ann.client.with_header("idempotency-key", "move"), move_call(team.saved(), id, 2))
    _ = simulate(() => ann.post_call(call))
    ann.send(call)
    expect seen_by(team.admin, id).week == 2 and team.admin.send(Server.moves.recent()).size == 1
  })
}

// ## Against a plain model
// The model shares no code with the app. It has a limit of three, and four weeks.

// Ann has the first phrase, the third and the fifth, and Bo has the rest.
const texts: [Str] = ["ваш ключ", "ваш номер", "номер готов", "вот ваш халат", "ключ", "вот счёт"]

type Position = Int where 0 <= it <= 5
type ModelWeek = Int where 0 <= it <= 4  // 0 is the waiting list.
type Step = move(Position, ModelWeek) | move_anothers(Position, ModelWeek) | teach

data Model { weeks: List<Int> = [0, 0, 0, 0, 0, 0], taught: Int = 0 }

fn Model.known_by(self, week: Int) -> Int {
  var known = Set<Text>()
  for at, text in texts {
    if not (1 <= @weeks[at] <= week) { continue }
    for word in text.words() { _ = known.add(word) }
  }

  known.size
}

fn Model.new_in(self, week: Int) -> Int { @known_by(week) - @known_by(week - 1) }

// Returns whether the step is allowed.
fn Model.apply(edit self, step: Step) -> Bool {
  match step {
    :move_anothers(_, _) => return false
    :teach => {
      if @taught == 4 or @new_in(@taught + 1) > 3 { return false }
      @taught += 1
    }
    :move(at, week) => {
      if 1 <= @weeks[at] <= @taught or 1 <= week <= @taught { return false }
      var moved = copy self
      moved.weeks[at] = week
      if moved.new_in(week) > 3 and moved.new_in(week) > @new_in(week) { return false }
      @weeks[at] = week
    }
  }

  true
}

fn perform(team: Hotel, ids: [Text], step: Step) {
  heads = [team.ann, team.bo]
  match step {
    :teach => team.teach(team.saved().lessons.size + 1)
    :move(at, week) => heads[at % 2].move(ids[at], if week > 0 { week } else { none })
    :move_anothers(at, week) => heads[1 - at % 2].move(ids[at], if week > 0 { week } else { none })
  }
}

test "whatever people do, the server allows what the model does, and the page shows its counts" (
  opening: [ModelWeek; 6],
  steps: List<Step>,
) with scenarios, test_tabs {
  set_time_limit(10m)
  play(() => {
    team = Hotel()
    team.set(Settings { limit: 3, week_count: 4 })
    ids = List.filled_by(texts.size, at => team.linked([team.ann, team.bo][at % 2], texts[at]))
    var model = Model {}
    for step in List.filled_by(texts.size, at => Step.move(at, opening[at])) + steps {
      is_allowed = model.apply(step)
      expect is_allowed != (perform(team, ids, step) fails _)
    }

    expect team.saved().phrases.map(phrase => phrase.week else 0) == model.weeks
    expect team.tutor.open_tab("/").texts(css(".overview b"))
      == [1, 2, 3, 4].map(week => "{model.new_in(week)}")
  })
}
