import ./samples { layered, lite, pro }

fn switches_of(lines: [Text], model: Model) -> List<Text> {
  all_switches(Controls.new(layered(lines), model))
    .map(switch => "{switch.from}, {switch.press.describe()}, {switch.move.target() else "back"}")
    .sorted()
}

const defaults: List<Text> = ["play, tap home, system", "system, tap b, play"]

test "a switch needs a model that has all of its buttons" {
  lines: List<Text> = ["mode=car", "in=play,hold=a+paddle,to=car"]
  expect switches_of(lines, lite()) == defaults
  expect switches_of(lines, pro()) == ["play, hold a+paddle 500ms, car"] + defaults
}

test "a masked binding switches nothing" {
  expect switches_of(["mode=car", "tap=a,do=jump", "tap=l1+a,to=car"], pro()) == defaults
}

test "a replaced default switches nothing" {
  expect switches_of(["tap=home,do=map"], pro()) == ["system, tap b, play"]
}

test "of two presses that make the same move, only the first is kept" {
  lines: List<Text> = ["mode=car", "in=play,tap=b,to=car", "in=play,tap=a,to=car"]
  expect switches_of(lines, pro()) == ["play, tap b, car"] + defaults
}
