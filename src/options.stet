// One line of a profile, as keys and values.
import printf
import ./suboptions { Suboptions }

// Something that a profile's author has to mend.
pub data Mistake { message: Text }

pub table Keyword | word: Text  | needs_value: Bool {
  model           | "model"     | true
  buttons         | "buttons"   | true
  mode            | "mode"      | true
  start           | "start"     | false
  menu            | "menu"      | false
  exclusive       | "exclusive" | false
  tap             | "tap"       | true
  hold            | "hold"      | true
  ms              | "ms"        | true
  in_modes        | "in"        | true
  action          | "do"        | true
  to              | "to"        | true
  open            | "open"      | true
  back            | "back"      | false
  reserved        | "reserved"  | false
}

// A flag's value is empty.
pub type Options { values: Map<Keyword, Text> }

// Quotes a piece of a profile for a message. It may hold anything, even a terminal's escapes.
pub fn quoted(text: Str) -> Text { "\"{printf.replace_control_chars(text)}\"" }

pub fn Options.parse(line: Str) -> Options {
  if line.has(0) { fail Mistake { message: "the line has a zero byte" } }

  var values = Map<Keyword, Text>()
  for option in Suboptions.split(line, Keyword.all.map(key => key.word)) {
    value = option.value else ""
    index = option.key else fail Mistake { message: "unknown key {quoted(value.cut('=').0)}" }
    key = Keyword.all[index]
    if key.needs_value and value.is_empty() { fail mistake(key, "needs a value") }
    if not key.needs_value and option.value is not none { fail mistake(key, "takes no value") }
    if values.has(key) { fail mistake(key, "is given twice") }
    values[key] = value
  }

  Options { values }
}

pub fn mistake(key: Keyword, complaint: Str) -> Mistake {
  Mistake { message: "\"{key.word}\" {complaint}" }
}

pub fn Options.has(self, key: Keyword) -> Bool { @values.has(key) }

// Fails if the line has a key other than `kind` and those that go with it.
pub fn Options.allow_only(self, kind: Keyword, others: [Keyword]) {
  for key, _ in @values {
    if key != kind and not others.has(key) { fail mistake(key, "doesn't go with \"{kind.word}\"") }
  }
}

pub fn Options.value(self, key: Keyword) -> Text {
  @values.get(key) else fail mistake(key, "is missing")
}

pub fn Options.name(self, key: Keyword) -> Text { checked_name(key, @value(key)) }

// Reads names that are joined by "+".
pub fn Options.names(self, key: Keyword) -> List<Text> {
  value = @value(key)
  var names = Set<Text>()
  for name in value.split('+') {
    if not names.put(checked_name(key, name)) { fail mistake(key, "names {name} twice") }
  }

  names.into_list()
}

fn checked_name(key: Keyword, name: Str) -> Text {
  if name.is_empty() or not name.bytes.all(c => c.is_letter() or c.is_digit() or c is '_' | '-') {
    fail mistake(key, "needs a name of letters, digits, _ and -, but has {quoted(name)}")
  }

  name
}
