import ./samples { press }

test "a combination includes its parts, in any order" {
  expect press("tap=a+b").includes(press(each("tap=a", "tap=b", "tap=b+a")))
  expect not press("tap=a").includes(press("tap=a+b"))
}

test "a hold includes one that's no longer" {
  expect press("hold=a").includes(press(each("hold=a,ms=499", "hold=a,ms=500")))
  expect not press("hold=a").includes(press("hold=a,ms=501"))
}

test "taps and holds are separate" {
  expect not press("hold=a").includes(press("tap=a"))
  expect not press("tap=a").includes(press("hold=a,ms=200"))
}

test "a press is described as a player would make it" {
  expect press("tap=l1+a").describe() == "tap l1+a"
  expect press("hold=b,ms=800").describe() == "hold b 800ms"
}

test "a hold's time is refused unless it's a whole number within the limits" {
  expect press("hold=a,ms={each("0", "-1", "1.5", "1s", "9223372036854775808")}") fails _
}

test "a hold lasts from 200 to 10000 milliseconds, and both ends are allowed" {
  for ms in 0..=11_000 {
    outcome = press("hold=a,ms={ms}").describe() catch e { e.message }
    if 200 <= ms <= 10_000 {
      expect outcome == "hold a {ms}ms"
    } else {
      expect outcome == "\"ms\" needs a whole number from 200 to 10000, but has \"{ms}\""
    }
  }
}
