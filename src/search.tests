// "ab" is a step from mode a to mode b.
fn distances(pairs: [Text], roots: Text) -> Text {
  press = Frozen.of(Press { buttons: [] })
  steps =
    pairs.map(pair => Step { from: Spot { mode: pair[..1] }, press, to: Spot { mode: pair[1..] } })
  search(steps, roots.words().map(mode => Spot { mode }))
    .map((spot, visit) => "{spot.mode}{visit.distance}")
    .join(" ")
}

test "modes are visited nearest first" {
  expect distances(["ab", "bc", "cd", "ad", "de"], "a") == "a0 b1 d1 c2 e2"
}

test "a cycle is visited once" { expect distances(["aa", "ab", "ba", "ab"], "a") == "a0 b1" }

test "a step goes only one way" { expect distances(["ab", "cd"], "b") == "b0" }

test "a distance is from the nearest root" {
  expect distances(["ab", "bc", "cd", "ed"], "a e a") == "a0 e0 b1 d1 c2"
}
