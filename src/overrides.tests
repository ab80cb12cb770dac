import ./samples { device, game }

fn overridden(press: Str) -> List<Text> {
  find_overrides(device(), game(["{press},do=horn"])).map(found => found.reserved.describe())
}

test "a reserved combination can't be bound, even with more buttons or a longer hold" {
  press = each("hold=power,ms=2000", "in=play,hold=a+power,ms=2000", "hold=power,ms=2001")
  expect overridden(press) == ["hold power 2000ms (device:5)"]
}

test "a tap, a shorter hold and an ordinary default are free" {
  expect overridden(each("tap=power", "hold=power,ms=1999", "tap=home")).is_empty()
}
