// The course that the scenes about proposals start from. It has four weeks and a limit of four, and
// a star marks each word in the week where it's new.
//
//     Week 1   Spa: Вот* халат*                Front Office: Вот ваш* ключ*
//     Week 2   Restaurant: Ваш стол* готов*    Restaurant: Ещё* кофе*
//     Waiting  Front Office: Ваш паспорт
//
// Ann heads the Front Office, Sema the Spa and Remzi the Restaurant. Bo's department has no
// phrases.
import server/scenarios { TestClient }
import ./hotel { Head, Hotel, agree_call, new_head, send_call }
import ./proposal_list { OpenProposal, Proposals }
import ./rows { Settings }

// The texts are the phrases' ids.
pub data FullWeeks {
  team: Hotel,
  desk: Head,
  spa: Head,
  restaurant: Head,
  robe: Text,
  room_key: Text,
  seat: Text,
  coffee: Text,
  passport: Text,
}

pub fn FullWeeks.new() -> FullWeeks {
  team = Hotel()
  team.set(Settings { limit: 4, week_count: 4 })
  (spa, restaurant) =
    (new_head(team.admin, "Sema", "Spa"), new_head(team.admin, "Remzi", "Restaurant"))
  robe = team.placed(spa, "Вот халат", 1)
  room_key = team.placed(team.ann, "Вот ваш ключ", 1)
  seat = team.placed(restaurant, "Ваш стол готов", 2)
  coffee = team.placed(restaurant, "Ещё кофе", 2)
  passport = team.linked(team.ann, "Ваш паспорт")
  FullWeeks { team, desk: team.ann, spa, restaurant, robe, room_key, seat, coffee, passport }
}

// Returns the proposal's id.
pub fn FullWeeks.propose(self, sender: TestClient, moves: [(Str, Int?)], reason: Str = "") -> Text {
  sender.send(send_call(@team.saved(), moves, reason)).proposal_id
}

// The Front Office asks the Spa to make room in week 1.
pub fn FullWeeks.ask_spa(self) -> Text {
  @propose(@desk.client, [(@passport, 1), (@robe, 3)], "Check-in needs it")
}

// The tutor proposes two moves, of which neither has room alone.
pub fn FullWeeks.propose_swap(self) -> Text {
  @propose(@team.tutor, [(@room_key, 2), (@coffee, 1)])
}

// Returns whether that made the moves.
pub fn FullWeeks.agree(self, head: Head, id: Str) -> Bool {
  head.client.send(agree_call(@open(id))).is_made
}

pub fn FullWeeks.listed(self) -> Proposals { @team.admin.send(Server.proposal_list.get()) }

pub fn FullWeeks.open(self, id: Str) -> OpenProposal {
  @listed().open.first_where(it => it.id == id) else panic("that proposal isn't open")
}

// How it ended, or none if it's open.
pub fn FullWeeks.ending(self, id: Str) -> Text? {
  @listed().closed.first_where(it => it.id == id)?.ending
}

// The names of the departments that have still to agree.
pub fn FullWeeks.awaited(self, id: Str) -> List<Text> {
  ids = @open(id).answers.filter(it => it.head is none).map(it => it.department_id)
  @team.saved().departments.filter(it => ids.has(it.id)).map(it => Text(it.name))
}

// Each phrase's week, oldest first, with 0 for the waiting list.
pub fn FullWeeks.places(self) -> List<Int> { @team.saved().phrases.map(it => it.week else 0) }
