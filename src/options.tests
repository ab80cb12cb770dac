fn complaint(line: Str) -> Text? {
  _ = (Options.parse(line).names(:tap)) catch e { return e.message }
  none
}

test "values and flags are read" {
  options = Options.parse("tap=l1+D-pad_up,to=menu,reserved")
  expect options.names(:tap) == ["l1", "D-pad_up"] and options.name(:to) == "menu"
  expect options.has(:reserved) and not options.has(:start)

  options.allow_only(:tap, [:to, :reserved])
  expect options.allow_only(:tap, [:to]) fails Mistake {
    message: `"reserved" doesn't go with "tap"`,
  }
}

test "an unknown key is refused" {
  expect complaint("tap=a,turbo=9") == `unknown key "turbo"`
  expect complaint("tap=a, to=menu") == `unknown key " to"`
  expect complaint("tap=a,,to=menu") == `unknown key ""`
}

test "every key has a value, unless it's a flag" {
  key = each(Keyword.all)
  message = if key.needs_value { "needs a value" } else { "takes no value" }
  ending = if key.needs_value { each("", "=") } else { each("=no", "=") }
  expect complaint("{key.word}{ending}") == "\"{key.word}\" {message}"
}

test "a key is given exactly once" {
  expect complaint("tap=a,tap=b") == `"tap" is given twice`
  expect complaint("to=menu") == `"tap" is missing`
}

test "bad names are refused" {
  expect complaint("tap=a+b+a") == `"tap" names a twice`
  expect complaint("tap=a+") == `"tap" needs a name of letters, digits, _ and -, but has ""`
  expect complaint("tap=a b") == `"tap" needs a name of letters, digits, _ and -, but has "a b"`
}

test "a zero byte can't hide the rest of a line" {
  expect complaint("tap=a\0,turbo") == "the line has a zero byte"
}

test "a message has no control characters" {
  expect complaint("\u{1b}[31m") == "unknown key \"\u{fffd}[31m\""
}
