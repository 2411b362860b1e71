test "a draft's moves go into an address and come back" {
  steps = [Step { phrase_id: "0a1", to: 3 }, Step { phrase_id: "0b2", to: none }]
  expect to_text(steps) == "0a1-3.0b2-0" and from_text(to_text(steps)) == steps
}

test "an address that was typed gives only the moves that can be read, and each phrase once" {
  expect from_text(each("", ".", "0a1", "0a1-", "0a1-x")).is_empty()
  expect from_text("0a1-3.what.0a1-4") == [Step { phrase_id: "0a1", to: 3 }]
}
