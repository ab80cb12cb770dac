import ./profiles { Device, Game }
import ./samples { device_text, layered, lite }

test "a press goes to the first binding that takes it, with or without an \"in\"" {
  keymap = layered([
    "in=play,tap=l1,do=aim",
    "tap=a,do=jump",
    "tap=l1+a,do=roll",
    "tap=paddle,do=boost",
    "mode=car",
  ])
  places = keymap.entries.map(entry => entry.binding.place.describe())
  (mode, winner) = each(("play", "game:1"), ("car", "game:2"))
  lost = Controls.new(keymap, lite()).trials(mode).filter(trial => trial.fired != trial.tried)
  expect lost.map(trial => (places[trial.tried], places[trial.fired])) == [("game:3", winner)]
}

test "in the menu, a press passes over a game's plain bindings to the default that takes it" {
  device = Device.parse("device", "{device_text}\ntap=l1,do=mute\ntap=l1+a,do=shot")
  keymap = Keymap.new(device, Game.parse("game", "tap=a,do=jump", device))
  places = keymap.entries.map(entry => entry.binding.place.describe())
  (mode, winner) = each(("play", "game:1"), ("system", "device:8"))
  lost = Controls.new(keymap, lite()).trials(mode).filter(trial => trial.fired != trial.tried)
  expect lost.map(trial => (places[trial.tried], places[trial.fired])) == [("device:9", winner)]
}

test "a binding that names many modes loses in each to the first that takes its press there" {
  keymap = layered([
    "in=car,tap=l1,do=aim",
    "in=play+car,tap=a,do=jump",
    "in=play+car+boat+map+system,tap=l1+a,do=roll",
    "in=boat,tap=a,do=row",
    "mode=car\nmode=boat\nmode=map",
  ])
  places = keymap.entries.map(entry => entry.binding.place.describe())
  (mode, winner) = each(("car", "game:1"), ("play", "game:2"), ("boat", "game:3"))
  trials = Controls.new(keymap, lite()).trials(mode)
  expect trials.map(trial => (places[trial.tried], places[trial.fired])).has(("game:3", winner))
}

test "in an exclusive mode, a press passes over both files' plain bindings, but not a reserved one" {
  lines = [
    "mode=keys,exclusive",
    "tap=l1,do=mute",
    "in=keys,tap=l1+a,do=shift",
    "in=keys,hold=power,ms=3000,do=nap",
  ].join("\n")
  device = Device.parse("device", "{device_text}\n{lines}")
  keymap = Keymap.new(device, Game.parse("game", "tap=a,do=jump\ntap=a+b,do=roll", device))
  places = keymap.entries.map(entry => entry.binding.place.describe())
  trials = Controls.new(keymap, lite()).trials("keys")
  expect trials.map(trial => (places[trial.tried], places[trial.fired]))
    == [("device:5", "device:5"), ("device:10", "device:10"), ("device:11", "device:5")]
}
