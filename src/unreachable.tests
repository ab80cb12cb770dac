import ./samples { layered, lite, pro }

fn lost_actions(lines: [Text], model: Model) -> List<Text> {
  find_lost_actions(Exploration.new(layered(lines), model)).map(lost => lost.action)
}

test "an action is lost only on a model without its buttons" {
  expect lost_actions(["tap=paddle,do=boost"], lite()) == ["boost"]
  expect lost_actions(["tap=paddle,do=boost"], pro()).is_empty()
}

test "one binding that works is enough" {
  expect lost_actions(["tap=paddle,do=boost", "in=system,hold=a,do=boost"], lite()).is_empty()
}

test "an action is lost once it's replaced in every mode where it applies" {
  lines: List<Text> = ["mode=car", "tap=l1,to=car", "tap=a,do=jump"]
  expect lost_actions(lines + ["in=play,tap=a,do=roll"], pro()).is_empty()
  expect lost_actions(lines + ["in=play+car,tap=a,do=roll"], pro()) == ["jump"]
}

test "a mode that only a lost mode leads to is lost too" {
  keymap = layered(["mode=car", "mode=boat", "in=car,tap=a,to=boat"])
  expect find_lost_modes(Exploration.new(keymap, pro())) == ["car", "boat"]
}

fn obstacles(lines: [Text], action: Text) -> List<Text> {
  find_lost_actions(Exploration.new(layered(lines), pro()))
    .filter(lost => lost.action == action)
    .map(lost => match lost.obstacle {
      :missing_buttons(_) => "buttons"
      :mode_unreachable => "no mode"
      :press_taken(winner) => winner.place.describe()
    })
}

test "a plain binding is in no reachable mode if the player never leaves the menu" {
  lines: List<Text> = ["mode=system,start", "in=system,tap=b,do=duck", "tap=a,do=jump"]
  expect obstacles(lines, "jump") == ["no mode"]
}

test "from a start in the menu, a plain binding's taker is the one in the nearest other mode" {
  lines: List<Text> = [
    "mode=system,start",
    "mode=car",
    "in=system,tap=a,do=choose",
    "in=play,tap=a,do=roll",
    "in=car,tap=a,do=horn",
    "tap=a,do=jump",
  ]
  expect obstacles(lines + ["in=play,tap=l1,to=car"], "jump") == ["game:4"]
  expect obstacles(lines + ["in=system,tap=b,to=car", "in=car,tap=b,to=play"], "jump") == ["game:5"]
}

test "a plain binding's taker is in the nearest mode that isn't exclusive" {
  lines: List<Text> = [
    "mode=title,start,exclusive",
    "mode=intro,exclusive",
    "mode=car",
    "in=title,tap=a,to=intro",
    "in=intro,tap=a,to=car",
    "in=car,tap=a,to=play",
    "in=play,tap=a,do=roll",
    "tap=a,do=jump",
  ]
  expect obstacles(lines, "jump") == ["game:6"]
}
