import ./samples { layered, lite, pro }

fn lost_actions(lines: [Text], model: Model) -> List<Text> {
  find_lost_actions(Exploration.new(layered(lines), model)).map(lost => lost.action)
}

test "an action is lost only on a model without its buttons" {
  expect lost_actions(["tap=paddle,do=boost"], lite()) == ["boost"]
  expect lost_actions(["tap=paddle,do=boost"], pro()).is_empty()
}

test "one binding that works is enough" {
  expect lost_actions(["tap=paddle,do=boost", "in=system,hold=a,do=boost"], lite()).is_empty()
}

test "an action is lost once it's replaced in every mode" {
  expect lost_actions(["tap=a,do=jump", "in=play,tap=a,do=roll"], pro()).is_empty()
  expect lost_actions(["tap=a,do=jump", "in=play+system,tap=a,do=roll"], pro()) == ["jump"]
}

test "a mode that only a lost mode leads to is lost too" {
  keymap = layered(["mode=car", "mode=boat", "in=car,tap=a,to=boat"])
  expect find_lost_modes(Exploration.new(keymap, pro())) == ["car", "boat"]
}
