import ./samples { device, device_with, game, game_on }

fn overridden(press: Str) -> List<Text> {
  find_overrides(device(), game(["{press},do=horn"])).map(found => found.reserved.describe())
}

test "a reserved combination can't be bound, even with more buttons or a longer hold" {
  press = each("hold=power,ms=2000", "in=play,hold=a+power,ms=2000", "hold=power,ms=2001")
  expect overridden(press) == ["hold power 2000ms (device:5)"]
}

test "each attempt is paired with the reserved binding that its press fires" {
  strict = device_with([
    "tap=l1+b,do=mute,reserved", "tap=l1+a,do=shot,reserved", "tap=a,do=wake,reserved",
  ])
  profile = game_on(strict, ["tap=a+l1,do=roll", "tap=b,do=duck", "tap=a+b,do=jump"])
  expect find_overrides(strict, profile)
      .map(found => (found.attempt.place.line, found.reserved.place.line))
    == [(1, 9), (3, 10)]
}

test "a tap, a shorter hold and an ordinary default are free" {
  expect overridden(each("tap=power", "hold=power,ms=1999", "tap=home")).is_empty()
}

test "a plain binding is an attempt even if the menu is the only mode" {
  text = "model=mini,buttons=a\nmode=system,start,menu\ntap=a,do=wake,reserved"
  strict = Device.parse("device", text)
  expect find_overrides(strict, game_on(strict, ["tap=a,do=jump"])).size == 1
}
