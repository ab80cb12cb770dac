import ./samples { layered, lite, pro }

const vehicles: List<Text> = [
  "mode=car",
  "mode=boat",
  "in=play,tap=a,to=car",
  "in=car,hold=b,to=boat",
  "in=play,tap=paddle,to=boat",
  "in=boat,tap=paddle,to=play",
]

fn route(model: Model, mode: Text) -> List<Text> {
  Exploration.new(layered(vehicles), model).route_to(Spot { mode }).map(press => press.describe())
}

test "a route is the shortest that the model's buttons allow" {
  expect route(lite(), "boat") == ["tap a", "hold b 500ms"]
  expect route(pro(), "boat") == ["tap paddle"]
  expect route(pro(), "play").is_empty()
}

test "a mode behind a missing button isn't reached" {
  keymap = layered(["mode=car", "tap=paddle,to=car"])
  expect Exploration.new(keymap, lite()).reachable_modes() == ["play", "system"]
  expect Exploration.new(keymap, pro()).reaches("car")
}

test "the way to the menu may go through other modes" {
  expect Exploration.new(layered(vehicles), pro()).has_way(Spot { mode: "car" })
  expect not Exploration.new(layered(vehicles), lite()).has_way(Spot { mode: "car" })
}
