import ./samples { layered, lite }

test "a press goes to the first binding that takes it, with or without an \"in\"" {
  keymap = layered([
    "in=play,tap=l1,do=aim",
    "tap=a,do=jump",
    "tap=l1+a,do=roll",
    "tap=paddle,do=boost",
  ])
  places = keymap.entries.map(entry => entry.binding.place.describe())
  (mode, winner) = each(("play", "game:1"), ("system", "game:2"))
  lost = Controls.new(keymap, lite()).trials(mode).filter(trial => trial.fired != trial.tried)
  expect lost.map(trial => (places[trial.tried], places[trial.fired])) == [("game:3", winner)]
}
