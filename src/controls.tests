import ./samples { device_with, layered, layered_on, lite, place_of }

// Each binding that a player of the lite could try in this mode, and the one that its press fires.
fn tried_in(keymap: Keymap, mode: Text) -> List<(Text, Text)> {
  trials = Controls.new(keymap, lite()).trials(mode)
  trials.map(trial => (place_of(keymap, trial.tried), place_of(keymap, trial.fired)))
}

fn lost_in(keymap: Keymap, mode: Text) -> List<(Text, Text)> {
  tried_in(keymap, mode).filter(((tried, fired)) => fired != tried)
}

test "a press goes to the first binding that takes it, with or without an \"in\"" {
  keymap = layered([
    "in=play,tap=l1,do=aim",
    "tap=a,do=jump",
    "tap=l1+a,do=roll",
    "tap=paddle,do=boost",
    "mode=car",
  ])
  (mode, winner) = each(("play", "game:1"), ("car", "game:2"))
  expect lost_in(keymap, mode) == [("game:3", winner)]
}

test "in the menu, a press passes over a game's plain bindings to the default that takes it" {
  keymap = layered_on(device_with(["tap=l1,do=mute", "tap=l1+a,do=shot"]), ["tap=a,do=jump"])
  (mode, winner) = each(("play", "game:1"), ("system", "device:8"))
  expect lost_in(keymap, mode) == [("device:9", winner)]
}

test "a binding that names many modes loses in each to the first that takes its press there" {
  keymap = layered([
    "in=car,tap=l1,do=aim",
    "in=play+car,tap=a,do=jump",
    "in=play+car+boat+map+system,tap=l1+a,do=roll",
    "in=boat,tap=a,do=row",
    "mode=car\nmode=boat\nmode=map",
  ])
  (mode, winner) = each(("car", "game:1"), ("play", "game:2"), ("boat", "game:3"))
  expect tried_in(keymap, mode).has(("game:3", winner))
}

test "in an exclusive mode, a press passes over both files' plain bindings, but not a reserved one" {
  device = device_with([
    "mode=keys,exclusive",
    "tap=l1,do=mute",
    "in=keys,tap=l1+a,do=shift",
    "in=keys,hold=power,ms=3000,do=nap",
  ])
  keymap = layered_on(device, ["tap=a,do=jump", "tap=a+b,do=roll"])
  expect tried_in(keymap, "keys")
    == [("device:5", "device:5"), ("device:10", "device:10"), ("device:11", "device:5")]
}
