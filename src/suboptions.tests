// These tests call the real getsubopt, in its sandbox.

const keys: List<Text> = ["tap", "to"]

fn split(line: Str) -> List<(Size?, Text?)> {
  Suboptions.split(line, keys).map(option => (option.key, option.value))
}

test "options come back in order" {
  expect split("to=menu,tap=l1+é") == [(1, "menu"), (0, "l1+é")]
  expect split("").is_empty()
}

test "a value may be absent or empty, or have an equals sign" {
  expect split("tap,tap=,tap=a=b") == [(0, none), (0, ""), (0, "a=b")]
}

test "only a whole key matches, and an unknown option comes back whole" {
  expect split("ta=a,taps,TAP=a, tap")
    == [(none, "ta=a"), (none, "taps"), (none, "TAP=a"), (none, " tap")]
}

test "an empty option is unknown, but a last comma is ignored" {
  expect split(",to,") == [(none, ""), (1, none)]
}

test "any line splits at its commas" (parts: List<Text>) {
  pieces = parts.map(part => "x" + part.replace(",", "").replace("\0", ""))
  expect split(pieces.join(",")).filter_map(option => option.1) == pieces
}
