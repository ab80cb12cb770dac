import ./samples { layered, lite, pro }

fn traps(lines: [Text], model: Model) -> List<Text> {
  find_traps(Exploration.new(layered(lines), model))
    .map(route => "{route.mode}: {route.presses.map(press => press.describe()).join(", ")}")
}

test "the defaults have no trap" { expect traps([], each(lite(), pro())).is_empty() }

test "a mode whose exit needs a paddle is a trap without one" {
  lines: List<Text> = ["mode=car", "in=play,tap=a,to=car", "in=car,tap=paddle,to=play"]
  expect traps(lines, lite()) == ["car: tap a"]
  expect traps(lines, pro()).is_empty()
}

test "two modes that lead only to each other are both traps" {
  lines: List<Text> = ["mode=car", "mode=boat", "tap=a,to=car", "in=car,tap=b,to=boat"]
  expect traps(lines, pro()) == ["car: tap a", "boat: tap a, tap b"]
}

test "a masked exit is no exit" {
  expect traps(["mode=car", "tap=a,to=car", "tap=l1+a,to=system"], pro()) == ["car: tap a"]
}

test "a game can start in a trap" { expect traps(["tap=home,do=map"], pro()) == ["play: "] }

test "a trap may lie beyond the menu" {
  expect traps(["mode=car", "in=system,tap=a,to=car"], pro()) == ["car: tap home, tap a"]
}

test "a mode that nobody can enter isn't a trap" { expect traps(["mode=car"], pro()).is_empty() }

test "a mode that's opened can be a trap, and the menu can be opened too" {
  lines: List<Text> = ["mode=car", "in=play,tap=a,open=car", "in=car,tap=paddle,open=system"]
  expect traps(lines, lite()) == ["car: tap a"]
  expect traps(lines, pro()).is_empty()
}

test "going back is a way to the menu only if the opener has one" {
  lines: List<Text> = ["mode=car", "mode=help", "in=play+car,tap=a,open=help", "in=help,tap=b,back"]
  expect traps(lines, pro()).is_empty()
  expect traps(lines + ["in=play,tap=l1,to=car"], pro()) == ["car: tap l1", "help: tap l1, tap a"]
}

test "with nothing remembered, going back is no way out" {
  expect traps(["mode=help", "tap=a,to=help", "tap=b,back"], pro()) == ["help: tap a"]
}

test "going back from a mode that was opened doesn't close its opener" {
  lines: List<Text> = [
    "mode=car", "mode=help", "in=play,tap=a,open=car", "tap=a,open=help", "in=help,tap=b,back",
  ]
  expect traps(lines, pro()) == ["car: tap a", "help: tap a, tap a"]
}

test "a mode that's a trap with any opener is listed once, by its shortest route" {
  lines: List<Text> = ["mode=car", "tap=a,open=car", "tap=b,to=car"]
  expect traps(lines, pro()) == ["car: tap a"]
}

// The menu's only exit goes back.
fn closed_menu(lines: [Text]) -> (Int, Bool)? {
  keymap = layered(["mode=car", "in=system,tap=b,back"] + lines)
  find_closed_menu(Exploration.new(keymap, pro()))
    .map(route => (route.presses.size, route.depends_on_way_in))
}

test "the menu can be left by going back if any mode was opened on the way" {
  expect closed_menu(["tap=home,open=system"]) is none
  expect closed_menu(["in=play,tap=home,open=car", "in=car,tap=a,to=system"]) is none
  expect closed_menu([]) == (1, false)
  expect closed_menu(["tap=a,open=car", "tap=b,to=system"]) == (1, true)
}

test "opening the menu from the menu is no way out, but opening another mode is" {
  expect closed_menu(["mode=system,start", "in=system,tap=a,open=system"]) == (0, false)
  expect closed_menu(["mode=system,start", "in=system,tap=a,open=car"]) is none
}
