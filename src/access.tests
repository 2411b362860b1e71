import calls { Edit, Seen }
import time
import server/access_test { Customer }
import server/scenarios { TestClient, anonymous }
import server/two_worlds
import ./account { signed_in }
import ./hotel {
  Head, agree_call, correct_call, course_for, link_call, mark_call, merge_call, new_head, seen_by,
  send_call,
}
import ./main { play }
import ./merging
import ./people { invited, invited_member }
import ./phrases
import ./rows { Settings }
import ./teaching
import ./vocabulary
import ./proposal_list
import ./proposals

// Everyone works on the one course, so all of it is shared. This finds each export by itself, and
// fails if someone can use one that their role may not.
test "each route refuses those who may not use it" with scenarios {
  set_time_limit(5m)
  access_test.run(play, set_up_users, [:shared("/*")])
}

// This plays a scene twice, changing only the secret, and fails if any route then sends an outsider
// something different.
test "only an admin can tell what someone's email address is" with scenarios {
  set_time_limit(20m)
  two_worlds.run(play, worlds => {
    admin = signed_in("admin")
    (bo, cy) = (head_and_tutor(admin, "bo"), new_head(admin, "cy", "Bar"))
    _ = worlds.secretly_either(
      owner: admin,
      outsiders: [bo.client, anonymous()],
      () => admin.post_call(Server.people.invite("Ann", "ann@example.com", :member)),
      () => admin.post_call(Server.people.invite("Ann", "amy@example.com", :member)),
    )

    do_everything(bo, cy, "Ваш ключ", "Чай, чаю")
  })
}

// What a role may use is listed after `except`, so that a route that's added later is refused too.
const not_for_visitors = """
  /_calls/* except /_calls/account/join /_calls/account/sign_in /_calls/reset/* /_calls/session
  /_calls/sign_out
  """

const not_for_staff = """
  /_calls/* except /_calls/account/* /_calls/reset/* /_calls/session /_calls/sign_out /_calls/live
  /_calls/course/get /_calls/departments/list /_calls/moves/recent /_calls/proposal_list/*
  """

const not_for_heads = "/_calls/linking/* /_calls/merging/* /_calls/teaching/* /_calls/vocabulary/*"

// This is called for each of two users, on one server.
fn set_up_users(name: Str) -> Customer {
  (user, signed_out, admin) =
    (invited_member(name), invited_member("old-{name}"), signed_in("admin"))
  expect signed_out.post("/_calls/sign_out", "").status() == 204
  head = new_head(admin, "head-{name}", "Bar {name}")

  // Both have to send the same requests, so neither's words are in the vocabulary already.
  (text, two_forms) = if name == access_test.names[0] {
    ("Ваш ключ", "Чай, чаю")
  } else {
    ("Вот номер", "Сок, соку")
  }

  do_everything(head_and_tutor(admin, "tutor-{name}"), head, text, two_forms)
  Customer {
    people: [user],
    staff: [admin],
    staff_only: [
      "/_calls/people/*", "/_calls/departments/add", "/_calls/departments/rename",
      "/_calls/departments/remove",
    ],
    refused: [(signed_out, not_for_visitors), (user, not_for_staff), (head.client, not_for_heads)],
  }
}

// This is the most that someone can be without being an admin.
fn head_and_tutor(admin: TestClient, name: Str) -> Head {
  head = new_head(admin, name, "Spa {name}")
  admin.send(Server.people.set_role(head.user_id, :tutor))
  head
}

// Sends each call whose arguments have to agree with one another, which the tests can't make up.
fn do_everything(head: Head, others: Head, text: Str, two_forms: Str) {
  client = head.client
  (kept, deleted) = (head.add(text), head.add("Счёт"))
  for id in [kept, deleted] {
    expect client.send(link_call(course_for(client), id)) is :saved
  }

  head.reword(kept, it => { it.note = "At the desk" })
  client.send(Server.phrases.delete(Seen.of(seen_by(client, deleted))))
  head.move(kept, 5)
  theirs = others.add(text)
  expect client.send(link_call(course_for(client), theirs)) is :saved
  proposal = send_call(course_for(client), [(kept, 6), (theirs, 6)])
  client.send(Server.proposals.withdraw(client.send(proposal).proposal_id))
  client.send(Server.proposals.decline(client.send(proposal).proposal_id))
  _ = others.client.send(proposal)
  expect client.send(agree_call(client.send(Server.proposal_list.get()).open[0])).is_made

  spare = head.add(two_forms)
  expect client.send(link_call(course_for(client), spare)) is :saved
  ids = seen_by(client, spare).word_ids
  client.send(merge_call(client.send(Server.merging.preview(ids[0], ids[1]))))

  shown = course_for(client)
  word = shown.words.first_where(it => it.spelling == "счёт") else panic("linking adds words")
  corrected = client.send(correct_call(word, it => { it.meaning = "bill" }))
  client.send(Server.vocabulary.delete(Seen.of(corrected)))
  dated = Settings { starts_on: time.Date.of(2027, 3, 1) }
  _ = client.send(Server.teaching.change_settings(Edit.of(shown.settings, dated)))
  client.send(mark_call(shown, shown.lessons.size + 1))
}
