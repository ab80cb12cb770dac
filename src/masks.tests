import ./profiles { Device, Game }
import ./samples { device_text, layered, lite, pro }

fn masks(keymap: Keymap, model: Model) -> List<Text> {
  places = keymap.entries.map(entry => entry.binding.place.describe())
  find_masks(Exploration.new(keymap, model))
    .map(mask => "{places[mask.masked]} by {places[mask.by]} in {mask.mode}")
}

test "part of a combination, a shorter hold or the same press masks a later line" {
  (first, second) = each(("tap=a", "tap=l1+a"), ("hold=a", "hold=a,ms=900"), ("tap=a+b", "tap=b+a"))
  keymap = layered(["in=play,{first},do=jump", "in=play,{second},do=roll"])
  expect masks(keymap, pro()) == ["game:2 by game:1 in play"]
}

test "putting the larger combination first masks nothing" {
  expect masks(layered(["tap=l1+a,do=roll", "tap=a,do=jump", "hold=a,do=run"]), pro()).is_empty()
}

test "replacing the same press from a higher layer isn't reported" {
  expect masks(layered(["tap=b,do=duck", "in=play,tap=b,do=roll"]), pro()).is_empty()
  expect masks(layered(["tap=home,to=system"]), pro()).is_empty()
}

test "a game masks a default, and a reserved combination does too" {
  device = Device.parse(
    "device",
    "{device_text}\nin=play,tap=l1+a,do=shot\nin=play,hold=power,ms=2000,do=nap",
  )
  keymap = Keymap.new(device, Game.parse("game", "tap=a,do=jump", device))
  expect masks(keymap, pro()) == ["device:8 by game:1 in play", "device:9 by device:5 in play"]
}

test "only what a player of this model could try is reported" {
  keymap = layered(["mode=car", "in=play+car,tap=a,do=jump", "tap=a+paddle,do=roll"])
  expect masks(keymap, pro()) == ["game:3 by game:2 in play"]
  expect masks(keymap, lite()).is_empty()
}
