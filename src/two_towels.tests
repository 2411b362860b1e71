// The course that the scenes about merging start from. It has four weeks and a limit of four, and a
// star marks each word in the week where it's new.
//
//     Week 1   Spa: Вот* полотенце*                    Front Office: Вот ваш* ключ*
//     Week 2   Housekeeping: Вам* нужны* полотенца*
//     Week 3   Housekeeping: Вам нужна* вода*
//     Waiting  Housekeeping: Вот полотенца             Front Office: Ваш ключ, ваше полотенце
import calls { ExportCall, Seen }
import ./course { Word }
import ./hotel { Head, Hotel, new_head }
import ./merging { Merge }
import ./rows { Settings }

// `towels` is the id of the phrase in week 2.
pub data TwoTowels { team: Hotel, spa: Head, towels: Text }

pub fn TwoTowels.new() -> TwoTowels {
  team = Hotel()
  team.set(Settings { limit: 4, week_count: 4 })
  spa = new_head(team.admin, "Sema", "Spa")
  _ = team.placed(spa, "Вот полотенце", 1)
  _ = team.placed(team.ann, "Вот ваш ключ", 1)
  towels = team.placed(team.bo, "Вам нужны полотенца", 2)
  _ = team.placed(team.bo, "Вам нужна вода", 3)
  _ = team.linked(team.bo, "Вот полотенца")
  _ = team.linked(team.ann, "Ваш ключ, ваше полотенце")
  TwoTowels { team, spa, towels }
}

pub fn TwoTowels.word(self, spelling: Str) -> Word { @team.word(spelling) }

pub fn TwoTowels.preview(self, kept: Str, other: Str) -> Merge {
  @team.tutor.send(Server.merging.preview(@word(kept).id, @word(other).id))
}

// The confirmation that a page would send if it were showing this merge.
pub fn confirm_call(shown: Merge) -> ExportCall<()> { Server.merging.confirm(Seen.of(shown)) }

pub fn TwoTowels.merge(self, kept: Str, other: Str) {
  @team.tutor.send(confirm_call(@preview(kept, other)))
}
