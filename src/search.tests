// "ab" is a switch from mode a to mode b.
fn distances(pairs: [Text], root: Text) -> Text {
  switches =
    pairs.map(pair => Switch { from: pair[..1], press: Press { buttons: [] }, to: pair[1..] })
  search(switches, root).map((mode, visit) => "{mode}{visit.distance}").join(" ")
}

test "modes are visited nearest first" {
  expect distances(["ab", "bc", "cd", "ad", "de"], "a") == "a0 b1 d1 c2 e2"
}

test "a cycle is visited once" { expect distances(["aa", "ab", "ba", "ab"], "a") == "a0 b1" }

test "a switch goes only one way" { expect distances(["ab", "cd"], "b") == "b0" }
