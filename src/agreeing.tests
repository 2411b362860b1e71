// Proposals against a plain model, which adds them to the one in model.tests. Head 0 is Ann, and
// head 1 is Bo.
import calls { ExportCall }
import tasks
import server/scenarios { TestClient, kill, start }
import ./against_model { follow, take_step }
import ./full_weeks { FullWeeks }
import ./hotel { Hotel, agree_call, move_call, send_call }
import ./main { play }
import ./model { Model, ModelLimit, ModelWeek, Position, Step, texts }
import ./moves
import ./people
import ./proposal_list
import ./proposals

with scenarios

type HeadNumber = Int where 0 <= it <= 1
type Person = Int where 0 <= it <= 2  // 2 is the tutor.

data Wish { at: Position, to: ModelWeek }

// A turn that's about a proposal has a number, which picks one of those that are open.
type Turn =
  | change(Step)
  | propose(Person, Wish, Wish?, Wish?)
  | agree(Position, HeadNumber)
  | all_agree(Position)
  | answer_as_tutor(Position)
  | decline(Position, HeadNumber)
  | withdraw(Position, Person)
  | reappoint(HeadNumber)  // They stop heading their department, and then head it again.

// `shown` has the changes of words that each head agreed to.
data Pending {
  id: Text,
  sender: Int,
  wishes: List<Wish>,
  from: List<Int>,
  shown: List<List<Text>?>,
}

data Talks { course: Model, open: List<Pending> = [] }

fn Talks.after(self, wishes: [Wish]) -> Model {
  var after = copy @course
  for wish in wishes { after = after.moved(wish.at, wish.to) }
  after
}

// As in "ключ 1 3", where 0 is no week.
fn Talks.changes(self, wishes: [Wish]) -> List<Text> {
  words = Set.of(texts.flat_map(text => text.words().list().map(word => Text(word)))).keys()
  words.sorted().filter_map(word => {
    (from, to) = (first_week(@course, word), first_week(@after(wishes), word))
    if from == to { none } else { "{word} {from} {to}" }
  })
}

fn first_week(course: Model, word: Str) -> Int {
  [1, 2, 3, 4].first_where(week => course.new_words(week).has(word)) else 0
}

fn Talks.fits(self, wishes: [Wish]) -> Bool { @course.overfilled_in(@after(wishes)).is_empty() }

fn Talks.names_a_taught_week(self, wishes: [Wish]) -> Bool {
  wishes.any(it => 1 <= it.to <= @course.taught or 1 <= @course.weeks[it.at] <= @course.taught)
}

fn Pending.needs(self, head: Int) -> Bool { @wishes.any(it => it.at % 2 == head) }

fn Talks.awaited(self, pending: Pending) -> List<Int> {
  [0, 1].filter(head => pending.needs(head) and pending.shown[head] != @changes(pending.wishes))
}

fn Talks.agree(edit self, index: Int, head: Int) {
  @open[index].shown[head] = @changes(@open[index].wishes)
  if @awaited(@open[index]).is_empty() { @course = @after(@open[index].wishes) }
}

fn Talks.close_overtaken(edit self) {
  @open = @open.filter(it => {
    it.wishes.map(wish => @course.weeks[wish.at]) == it.from and not @names_a_taught_week(it.wishes)
  })
}

fn client_of(team: Hotel, person: Int) -> TestClient {
  [team.ann.client, team.bo.client, team.tutor][person]
}

fn agreement(team: Hotel, id: Str) -> ExportCall<proposals.Receipt> {
  open = team.admin.send(Server.proposal_list.get()).open
  agree_call(open.first_where(it => it.id == id) else panic("it isn't open"))
}

fn propose(team: Hotel, ids: [Text], edit talks: Talks, sender: Person, wishes: [Wish]) {
  is_allowed = Set.of(wishes.map(it => it.at)).size == wishes.size
    and wishes.all(it => it.to != talks.course.weeks[it.at])
    and not talks.names_a_taught_week(wishes)
    and talks.fits(wishes)
  steps = wishes.map(it => (ids[it.at][..], if it.to == 0 { none } else { some(Int(it.to)) }))
  receipt = client_of(team, sender).send(send_call(team.saved(), steps)) catch _ {
    expect not is_allowed
    return
  }

  expect is_allowed
  from = wishes.map(it => talks.course.weeks[it.at])
  talks.open.push(Pending { id: receipt.proposal_id, sender, wishes, from, shown: [none, none] })
  if sender < 2 { talks.agree(talks.open.size - 1, sender) }
}

fn agree(team: Hotel, edit talks: Talks, index: Int, head: Int) {
  pending = copy talks.open[index]
  is_allowed = talks.awaited(pending).has(head) and talks.fits(pending.wishes)
  expect is_allowed != (client_of(team, head).send(agreement(team, pending.id)) fails _)
  if is_allowed { talks.agree(index, head) }
}

fn take_turn(team: Hotel, ids: [Text], edit talks: Talks, turn: Turn) {
  count = talks.open.size
  match turn {
    :change(step) => take_step(team, ids, edit talks.course, step)
    :propose(sender, first, second, third) => {
      propose(team, ids, edit talks, sender, [some(first), second, third].filter_map(it => it))
    }
    :reappoint(head) => {
      person = [team.ann, team.bo][head]
      team.admin.send(Server.people.set_department(person.user_id, none))
      team.admin.send(Server.people.set_department(person.user_id, person.department_id))
      for edit pending in talks.open { pending.shown[head] = none }
    }
    :agree(pick, head) if count > 0 => agree(team, edit talks, pick % count, head)
    :all_agree(pick) if count > 0 => {
      for head in talks.awaited(talks.open[pick % count]) {
        agree(team, edit talks, pick % count, head)
      }
    }
    :answer_as_tutor(pick) if count > 0 => {
      id = talks.open[pick % count].id
      expect team.tutor.send(agreement(team, id)) fails e and e.kind is :forbidden
      expect team.tutor.send(Server.proposals.decline(id)) fails e and e.kind is :forbidden
    }
    :decline(pick, head) if count > 0 => {
      pending = copy talks.open[pick % count]
      expect pending.needs(head)
        != (client_of(team, head).send(Server.proposals.decline(pending.id)) fails _)
      if pending.needs(head) { _ = talks.open.remove(pick % count) }
    }
    :withdraw(pick, person) if count > 0 => {
      pending = copy talks.open[pick % count]
      is_theirs = pending.sender == person
      expect is_theirs
        != (client_of(team, person).send(Server.proposals.withdraw(pending.id)) fails _)
      if is_theirs { _ = talks.open.remove(pick % count) }
    }
    else => {}
  }

  talks.close_overtaken()
}

fn expect_listed(team: Hotel, talks: Talks) {
  expect team.saved().phrases.map(it => it.week else 0) == talks.course.weeks
  listed = team.admin.send(Server.proposal_list.get()).open.reversed()
  expect listed.map(it => it.id) == talks.open.map(it => it.id)
  for index, shown in listed {
    pending = talks.open[index]
    after = talks.after(pending.wishes)
    changes = List.filled_by(shown.words.size, at => {
      shift = shown.outlook.shifts[at]
      "{shown.words[at].spelling} {shift.from else 0} {shift.to else 0}"
    })

    expect changes.sorted() == talks.changes(pending.wishes)
    expect shown.outlook.tallies.map(it => (it.week, it.count_before, it.count_after))
      == [1, 2, 3, 4]
        .filter(week => talks.course.new_words(week) != after.new_words(week))
        .map(week => (week, talks.course.new_in(week), after.new_in(week)))
    expect shown.outlook.overfills.map(it => it.week) == talks.course.overfilled_in(after)
    waiting = shown.answers.filter(it => it.head is none)
    expect waiting
        .map(it => if it.department_id == team.ann.department_id { 0 } else { 1 })
        .sorted()
      == talks.awaited(pending)
  }

  for head in 0..2 {
    expect client_of(team, head).send(Server.proposal_list.awaited_count())
      == talks.open.count(it => talks.awaited(it).has(head))
  }
}

// Random turns seldom leave a proposal open, so each run begins with some that need both heads.
test "whatever people propose and answer, the server does what the model does" (
  opening: [ModelWeek; 6],
  limit: ModelLimit,
  first_sent: [(Person, ModelWeek, ModelWeek); 3],
  first_turns: [Turn; 6],
  turns: List<Turn>,
) {
  set_time_limit(10m)
  play(() => {
    team = Hotel()
    var talks = Talks { course: follow(team, opening, [:set_limit(limit)]) }
    ids = team.saved().phrases.map(it => it.id)
    for pair, (sender, anns, bos) in first_sent {
      wishes = [Wish { at: 2 * pair, to: anns }, Wish { at: 2 * pair + 1, to: bos }]
      propose(team, ids, edit talks, sender, wishes)
    }

    for turn in first_turns[..] + turns + [Turn.all_agree(0), Turn.all_agree(0)] {
      take_turn(team, ids, edit talks, turn)
      expect_listed(team, talks)
    }
  })
}

// ## At the same time

test "of two departments that agree at once, both count and the moves are made once" {
  play(() => {
    course = FullWeeks()
    (call, heads) =
      (agree_call(course.open(course.propose_swap())), [course.desk, course.restaurant])
    replies = simulate(only: [], () => tasks.map_index(2, i => heads[i].client.post_call(call)))
    expect replies.all(it => it.status() == 200)
    expect replies.count(it => call.result_in(it.body)?.is_made == true) == 1
    expect course.places() == [1, 2, 2, 1, 0]
    expect course.team.admin.send(Server.moves.recent()).count(it => it.is_proposed) == 2
  })
}

test "if the last agreement races with a withdrawal, a move or a rival for the room, just one wins" {
  play(() => {
    course = FullWeeks()
    FullWeeks { team, desk, spa, restaurant, .. } = course
    (id, tea) = (course.ask_spa(), team.linked(restaurant, "Чай с лимоном, пожалуйста"))
    (rival, rival_call) = match each(0..3) {
      0 => (desk.client, Server.proposals.withdraw(id))
      1 => (desk.client, move_call(team.saved(), course.passport, 4))
      else => (restaurant.client, move_call(team.saved(), tea, 3))
    }

    call = agree_call(course.open(id))
    replies = simulate(only: [], () => tasks.map_index(2, i => {
      if i == 0 { spa.client.post_call(call) } else { rival.post_call(rival_call) }
    }))

    expect replies.count(it => it.status() < 300) == 1
    if replies[0].status() == 200 {
      expect course.places() == [3, 1, 2, 2, 1, 0]
    } else {
      expect course.places()[0] == 1 and course.places()[4] != 1
    }
  })
}

test "a proposal's moves are made all together or not at all, even if the server or its disk fails" {
  set_time_limit(2m)
  play(() => {
    course = FullWeeks()
    id = course.ask_spa()
    (sema, call) =
      (course.spa.client.with_header("idempotency-key", "agree"), agree_call(course.open(id)))
    _ = simulate(() => sema.post_call(call))
    expect course.places()
      == if course.ending(id) is none { [1, 1, 2, 2, 0] } else { [3, 1, 2, 2, 1] }
    expect sema.send(call).is_made and course.places() == [3, 1, 2, 2, 1]
    expect course.team.admin.send(Server.moves.recent()).count(it => it.is_proposed) == 2
  })
}

test "proposals and their agreements outlast a restart" {
  play(() => {
    course = FullWeeks()
    course.spa.client.send(Server.proposals.decline(course.ask_spa()))
    id = course.ask_spa()
    before = course.listed()
    kill()
    start([])
    expect course.listed() == before and course.agree(course.spa, id)
  })
}
