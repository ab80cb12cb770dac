import ./samples { device_with, layered, layered_on, lite, place_of, pro }

fn masks(keymap: Keymap, model: Model) -> List<Text> {
  find_masks(Exploration.new(keymap, model))
    .map(mask => "{place_of(keymap, mask.masked)} by {place_of(keymap, mask.by)} in {mask.mode}")
}

test "part of a combination, a shorter hold or the same press masks a later line" {
  (first, second) = each(("tap=a", "tap=l1+a"), ("hold=a", "hold=a,ms=900"), ("tap=a+b", "tap=b+a"))
  keymap = layered(["in=play,{first},do=jump", "in=play,{second},do=roll"])
  expect masks(keymap, pro()) == ["game:2 by game:1 in play"]
}

test "putting the larger combination first masks nothing" {
  expect masks(layered(["tap=l1+a,do=roll", "tap=a,do=jump", "hold=a,do=run"]), pro()).is_empty()
}

test "replacing the same press from a higher layer isn't reported" {
  expect masks(layered(["tap=b,do=duck", "in=play,tap=b,do=roll"]), pro()).is_empty()
  expect masks(layered(["tap=home,to=system"]), pro()).is_empty()
}

test "a game masks a default, and a reserved combination does too" {
  device = device_with(["in=play,tap=l1+a,do=shot", "in=play,hold=power,ms=2000,do=nap"])
  keymap = layered_on(device, ["tap=a,do=jump"])
  expect masks(keymap, pro()) == ["device:8 by game:1 in play", "device:9 by device:5 in play"]
}

test "only what a player of this model could try is reported" {
  keymap = layered(["mode=car", "in=play+car,tap=a,do=jump", "tap=a+paddle,do=roll"])
  expect masks(keymap, pro()) == ["game:3 by game:2 in play"]
  expect masks(keymap, lite()).is_empty()
}
