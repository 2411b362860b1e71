type Space = plain | no_break | tab

fn gap(spaces: [Space]) -> Text {
  spaces
    .map(space => match space {
      :plain => " "
      :no_break => "\u{a0}"
      :tab => "\t"
    })
    .join("")
}

test "a key has no space at its ends, and one between its words" (
  before: List<Space>,
  first: Space,
  more: List<Space>,
  after: List<Space>,
) {
  expect key("{gap(before)}El{gap([first] + more)}havlusu{gap(after)}") == "el havlusu"
  expect key(gap(before)) == ""
}
