// The course that the scenes about merging start from. It has four weeks and a limit of four, and a
// star marks each word in the week where it's new.
//
//     Week 1   Spa: Вот* полотенце*                    Front Office: Вот ваш* ключ*
//     Week 2   Housekeeping: Вам* нужны* полотенца*
//     Week 3   Housekeeping: Вам нужна* вода*
//     Waiting  Housekeeping: Вот полотенца             Front Office: Ваш ключ, ваше полотенце
import ./hotel { Head, Hotel, new_head }
import ./rows { Settings }

// `towels` is the id of the phrase in week 2.
pub data TwoTowels { team: Hotel, spa: Head, towels: Text }

pub fn TwoTowels.new() -> TwoTowels {
  team = Hotel()
  team.set(Settings { limit: 4, week_count: 4 })
  spa = new_head(team.admin, "Sema", "Spa")
  _ = team.placed(spa, "Вот полотенце", 1)
  _ = team.placed(team.ann, "Вот ваш ключ", 1)
  towels = team.placed(team.bo, "Вам нужны полотенца", 2)
  _ = team.placed(team.bo, "Вам нужна вода", 3)
  _ = team.linked(team.bo, "Вот полотенца")
  _ = team.linked(team.ann, "Ваш ключ, ваше полотенце")
  TwoTowels { team, spa, towels }
}
