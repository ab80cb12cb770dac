const place = Place { file: "game", line: 7 }

fn binding(line: Str) -> Binding { Binding.parse(Options.parse(line), place) }

test "a binding's options come in any order" {
  expect binding("to=map,in=play+car,do=pause,ms=800,hold=l1+y") == Binding {
    press: Press { buttons: ["l1", "y"], gesture: :hold(800) },
    modes: ["play", "car"],
    action: "pause",
    move: :to("map"),
    place,
  }

  expect binding("reserved,tap=home,to=menu").is_reserved
  expect binding("open=map,tap=y").move == :open("map")
  expect binding("hold=b,back,reserved").move == :back
  expect binding("tap=a,do=jump").describe() == "tap a (game:7)"
}

test "a binding applies in the modes that it names, or else in all" {
  expect binding("tap=a,do=jump").applies_in("car")
  expect binding("in=play+car,tap=a,do=jump").applies_in("car")
  expect not binding("in=play,tap=a,do=jump").applies_in("car")
}

test "a binding that makes no sense is refused" {
  (line, message) = each(
    ("tap=a", `a binding needs "do", "to", "open" or "back"`),
    ("tap=a,open=map,to=car", `"open" doesn't go with "to"`),
    ("tap=a,back,to=car", `"back" doesn't go with "to"`),
    ("tap=a,back,open=map", `"back" doesn't go with "open"`),
    ("tap=a,back,open=map,to=car", `"open" doesn't go with "to"`),
    ("tap=a,back,to=car,start", `"start" doesn't go with "tap"`),
    ("in=car,hold=a,ms=1,back,open=?,reserved", `"back" doesn't go with "open"`),
    ("tap=a,hold=b,do=jump", `"hold" doesn't go with "tap"`),
    ("tap=a,ms=9,do=jump", `"ms" doesn't go with "tap"`),
    ("hold=a,to=car,start", `"start" doesn't go with "hold"`),
    ("in=car,tap=a,do=off,reserved", `"in" doesn't go with "reserved", which covers every mode`),
  )

  expect (binding(line).describe() catch e { e.message }) == message
}
