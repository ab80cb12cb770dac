// The mode after these moves from play, followed by those that are remembered, latest first.
fn trail(moves: [Move]) -> Text {
  var position = Position { mode: "play" }
  for move in moves { position = position.after(move) }

  var modes: List<Text> = [position.mode]
  while position.opener is not none {
    position = position.after(:back)
    modes.push(position.mode)
  }

  modes.join(" ")
}

test "open remembers the mode, and back returns to it and forgets it" {
  expect trail([:open("pause"), :open("help")]) == "help pause play"
  expect trail([:open("pause"), :open("help"), :back]) == "pause play"
}

test "opening the current mode remembers nothing" { expect trail([:open("play")]) == "play" }

test "with nothing remembered, back stays put" { expect trail([:to("car"), :back]) == "car" }

test "to leaves what's remembered alone" {
  expect trail([:open("video"), :to("audio")]) == "audio play"
  expect trail([:open("video"), :to("audio"), :back]) == "play"
}

test "a mode may be remembered more than once" {
  expect trail([:open("map"), :open("play"), :open("map")]) == "map play map play"
  expect trail([:open("map"), :to("play"), :open("map")]) == "map play play"
}
