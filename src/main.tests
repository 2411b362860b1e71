// Scenes run the real main on a simulated network, disk and clock. hotel.tests has their cast.
import server/scenarios { kill, start }
import ./hotel { Hotel, move_call, seen_by }
import ./moves

// Starts the server and runs a scene.
pub fn play(scene: fn()) { play_from([], scene) }

// The same, with these files already in the data folder.
pub fn play_from(data_files: [(Str, [u8])], scene: fn()) {
  settings: [Str] = [
    "ADMIN_EMAIL=admin@example.com",
    "ADMIN_PASSWORD=a-password",
    "SMTP={scenarios.mail_relay_address("smtp")}",
    "MAIL_FROM=app@example.com",
    "SITE_URL=https://app.example",
  ]

  scenarios.run(main, autostart: false, settings: settings, () => {
    for (name, bytes) in data_files { scenarios.write_file("data/{name}", bytes) }
    start([])
    scene()
  })
}

test "the course outlasts a restart, and a taught week is still locked" with scenarios {
  play(() => {
    team = Hotel.with_plan()
    team.teach(1)
    before = team.saved()
    kill()
    start([])
    expect team.saved() == before
    expect team.ann.move(before.phrases[0].id, 2) fails e and e.kind is :forbidden

    // The vocabulary's index has come back too.
    _ = team.linked(team.bo, "КЛЮЧ")
    expect team.saved().words == before.words
  })
}

test "a move is made once, even if the server crashes or its disk fails" with scenarios {
  set_time_limit(2m)
  play(() => {
    team = Hotel()
    id = team.linked(team.ann, "Ваш ключ")
    (ann, call) =
      (team.ann.client.with_header("idempotency-key", "move"), move_call(team.saved(), id, 2))
    _ = simulate(() => ann.post_call(call))
    ann.send(call)
    expect seen_by(team.admin, id).week == 2 and team.admin.send(Server.moves.recent()).size == 1
  })
}
