// Draws a valid device file and a game's profile for it, along with what they mean.
import random { Rng }

pub type Owner = reserved | game | device

pub type Jump = to(Int) | open(Int) | back

// One binding. Buttons are indexes in `button_names`, a time of 0 is a tap, and mode n is named
// mN.
pub data Line {
  owner: Owner,
  number: Int = 0,  // In its own file. `File.write` sets it.
  buttons: List<Int>,
  ms: Int = 0,
  only_in: List<Int>,  // Empty if it has no "in".
  jump: Jump? = none,
  action: Int? = none,
}

// A line of a file, which may have no options. Its end may have a comma, spaces and a comment.
pub data Row { indent: Text, options: List<Text>, end: Text }

pub data File { name: Text, line_break: Text, rows: List<Row> = [] }

pub data Drawn {
  device: File,
  game: File,
  models: List<List<Int>>,  // The buttons of model0, model1 and so on.
  start: Int,
  menu: Int,
  lines: List<Line>,
  device_exclusive: List<Int> = [],  // The modes that each file marks.
  game_exclusive: List<Int> = [],
}

pub const modes: List<Int> = [0, 1, 2, 3]
pub const button_names: List<Text> = ["a", "b", "c"]
const all_buttons: List<Int> = [0, 1, 2]

// A tap, holds on either side of the default, which is 500, and one that's 199 to 201 ms longer.
const times: List<Int> = [0, 0, 499, 500, 501, 700]

pub fn File.text(self) -> Text {
  @rows.map(row => "{row.indent}{row.options.join(",")}{row.end}").join(@line_break)
}

pub fn joined(buttons: [Int]) -> Text { buttons.map(button => button_names[button]).join("+") }

pub fn one_of<T: Copy>(edit rng: Rng, choices: [T]) -> T { choices[rng.below(choices.size)] }

// At least one, in any order.
fn some_of(edit rng: Rng, choices: [Int]) -> List<Int> {
  count = 1 + min(rng.below(choices.size), rng.below(choices.size))
  var shuffled = copy choices
  rng.shuffle(edit shuffled)
  shuffled.truncate(count)
  shuffled
}

pub fn is_among(buttons: [Int], others: [Int]) -> Bool { buttons.all(button => others.has(button)) }

pub fn Line.answers(self, buttons: [Int], ms: Int) -> Bool {
  is_among(@buttons, buttons) and (ms == 0) == (@ms == 0) and ms >= @ms
}

// The first reserved line that answers this line's own press.
pub fn Drawn.reserved_for(self, own: Line) -> Line? {
  @lines.first_where(other => other.owner is :reserved and other.answers(own.buttons, own.ms))
}

pub fn draw(edit rng: Rng) -> Drawn {
  loop {
    files = draw_well_formed(edit rng)
    reserved = files.lines.filter(line => line.owner is :reserved)
    if reserved.all(own => files.reserved_for(own) == own) { return files }
  }
}

fn draw_well_formed(edit rng: Rng) -> Drawn {
  var device = File { name: "device", line_break: one_of(edit rng, ["\n", "\r\n"]) }
  var game = File { name: "game", line_break: one_of(edit rng, ["\n", "\r\n"]) }

  var models = List.filled_by(1 + rng.below(2), _ => some_of(edit rng, all_buttons))
  models.insert(rng.below(models.size + 1), all_buttons)
  for at, buttons in models {
    device.add(edit rng, ["model=model{at}", "buttons={joined(buttons)}"])
  }

  // The device declares the first modes, and the game declares the rest.
  device_modes = modes[..1 + rng.below(modes.size)]
  device_start = one_of(edit rng, device_modes)
  menu = one_of(edit rng, device_modes)
  game_start: Int? = if rng.below(2) == 0 { one_of(edit rng, modes) } else { none }
  for mode in modes {
    if device_modes.has(mode) { device.declare(edit rng, mode, device_start, menu) }
    if not device_modes.has(mode) or game_start == mode {
      game.declare(edit rng, mode, game_start, none)
    }
  }

  lines = List.filled_by(rng.below(16), _ => match rng.below(12) {
    0 => device.bind(edit rng, :reserved, device_modes)
    1..=6 => game.bind(edit rng, :game, modes)
    else => device.bind(edit rng, :device, device_modes)
  })

  Drawn { device, game, models, start: game_start else device_start, menu, lines }
}

fn File.add(edit self, edit rng: Rng, take options: List<Text>) {
  if rng.below(8) == 0 {
    @rows.push(Row { indent: "", options: [], end: one_of(edit rng, ["", " # tap=a,turbo"]) })
  }

  rng.shuffle(edit options)
  indent = one_of(edit rng, ["", "", "  ", "\t"])
  @rows.push(Row { indent, options, end: one_of(edit rng, ["", "", ",", " ", "  # to=,ms"]) })
}

fn File.declare(edit self, edit rng: Rng, mode: Int, start: Int?, menu: Int?) {
  var options: List<Text> = ["mode=m{mode}"]
  if start == mode { options.push("start") }
  if menu == mode { options.push("menu") }
  @add(edit rng, options)
}

// Adds a binding to the file, and returns it with its line's number.
fn File.write(edit self, edit rng: Rng, line: Line) -> Line {
  var options: List<Text> = ["{if line.ms == 0 { "tap" } else { "hold" }}={joined(line.buttons)}"]
  if line.ms != 0 and (line.ms != 500 or rng.below(3) == 0) { options.push("ms={line.ms}") }
  if line.owner is :reserved { options.push("reserved") }
  if not line.only_in.is_empty() { options.push(in_option(line.only_in)) }
  if line.jump is some(jump) { options.push(jump.option()) }
  if line.action is some(action) { options.push("do=act{action}") }

  @add(edit rng, options)
  Line { ..line, number: @rows.size }
}

fn in_option(named: [Int]) -> Text { "in={named.map(mode => "m{mode}").join("+")}" }

fn File.bind(edit self, edit rng: Rng, owner: Owner, known_modes: [Int]) -> Line {
  buttons = some_of(edit rng, all_buttons)
  ms = one_of(edit rng, times)
  is_plain = owner is :reserved or rng.below(4) == 0
  only_in = if is_plain { [] } else { some_of(edit rng, known_modes) }
  jump: Jump? = if rng.below(4) == 0 { none } else { any_jump(edit rng, known_modes) }

  // There are few enough actions that lines often share one.
  action: Int? = if jump is not none and rng.below(4) == 0 { none } else { rng.below(10) }
  @write(edit rng, Line { owner, buttons, ms, only_in, jump, action })
}

fn any_jump(edit rng: Rng, known_modes: [Int]) -> Jump {
  mode = one_of(edit rng, known_modes)
  one_of(edit rng, [Jump.to(mode), :to(mode), :open(mode), :open(mode), :back])
}

fn Jump.option(self) -> Text {
  match self {
    :to(mode) => "to=m{mode}"
    :open(mode) => "open=m{mode}"
    :back => "back"
  }
}

// Draws a game in which no binding masks another and each makes a jump, so routes are longer.
pub fn draw_maze(edit rng: Rng) -> Drawn {
  var device = File { name: "device", line_break: "\n" }
  var game = File { name: "game", line_break: "\n" }
  (start, menu) = (one_of(edit rng, modes), one_of(edit rng, modes))
  models: List<List<Int>> = [all_buttons, [0, 1]]
  for at, buttons in models {
    device.add(edit rng, ["model=model{at}", "buttons={joined(buttons)}"])
  }

  var lines = List<Line>()
  for mode in modes {
    device.declare(edit rng, mode, start, menu)
    for button in some_of(edit rng, all_buttons) {
      jump = if button == 0 and rng.below(2) == 0 { :back } else { any_jump(edit rng, modes) }
      line = Line { owner: :game, buttons: [button], only_in: [mode], jump }
      lines.push(game.write(edit rng, line))
    }
  }

  Drawn { device, game, models, start, menu, lines }
}

// Adds holds to the game, the longest first so that most of them fire. They often share a jump.
pub fn Drawn.add_holds(edit self, edit rng: Rng) {
  shared = any_jump(edit rng, modes)
  for ms in times.filter(time => time > 0).reversed() {
    buttons = some_of(edit rng, all_buttons)
    only_in = some_of(edit rng, modes)
    jump = if rng.below(2) == 0 { shared } else { any_jump(edit rng, modes) }
    @lines.push(@game.write(edit rng, Line { owner: :game, buttons, ms, only_in, jump }))
  }
}

// Adds taps to both files, for the menu and for the start, with only a few actions among them.
pub fn Drawn.crowd_menu(edit self, edit rng: Rng) {
  for _ in 0..3 {
    @lines.push(@device.add_tap(edit rng, :device, @menu))
    @lines.push(@game.add_tap(edit rng, :game, @menu))
    @lines.push(@game.add_tap(edit rng, :game, @start))
  }
}

fn File.add_tap(edit self, edit rng: Rng, owner: Owner, mode: Int) -> Line {
  (buttons, action) = (some_of(edit rng, all_buttons), rng.below(3))
  @write(edit rng, Line { owner, buttons, only_in: [mode], action })
}

// Adds a reserved binding at the end of the device's file, which may make that invalid.
pub fn Drawn.reserve(edit self, edit rng: Rng) {
  @lines.push(@device.bind(edit rng, :reserved, [@menu]))
}

// Adds "exclusive" to about half of the lines that may have it.
pub fn Drawn.mark_exclusive(edit self, edit rng: Rng) {
  @device_exclusive = @device.mark_exclusive(edit rng, modes)
  @game_exclusive = @game.mark_exclusive(edit rng, modes.filter(mode => mode != @menu))
}

fn File.mark_exclusive(edit self, edit rng: Rng, allowed: [Int]) -> List<Int> {
  var marked = List<Int>()
  for edit row in @rows {
    mode = allowed.first_where(own => row.options.has("mode=m{own}")) else continue
    if rng.below(2) == 0 { continue }
    row.options.insert(rng.below(row.options.size + 1), "exclusive")
    marked.push(mode)
  }

  marked
}

pub type Damage = unknown_key_added | key_misspelled | bare_key_added | value_removed

// From README.md, and not from the parser's own table.
const keys_with_values: List<Text> = [
  "model", "buttons", "mode", "tap", "hold", "ms", "in", "do", "to", "open",
]

// Spoils one line of the file, at any of its options, and returns the message that this should get.
// Returns none if there's no place for this damage, as in an empty profile.
pub fn File.spoil(edit self, edit rng: Rng, damage: Damage) -> Text? {
  is_added = damage is :unknown_key_added | :bare_key_added
  var places = List<(Int, Int)>()
  for index, row in @rows {
    for at, option in row.options {
      if damage is not :value_removed or option.has('=') { places.push((index, at)) }
    }

    // An option can also go after the last one, or on a line that has none.
    if is_added { places.push((index, row.options.size)) }
  }

  (index, at) = try rng.choice(places)
  edit options = @rows[index].options
  if is_added {
    options.insert(at, "{one_of(edit rng, keys_with_values)}{one_of(edit rng, ["", "=", "=a"])}")
  }

  key = Text(options[at].cut('=').0)
  if damage is :bare_key_added | :value_removed {
    options[at] = "{key}{one_of(edit rng, ["", "="])}"
    return "{@name}:{index + 1}: \"{key}\" needs a value"
  }

  near_misses: List<Text> = [key[..1], key[1..], "{key}s", "_{key}", key.upper_ascii(), "turbo"]
  wrong = one_of(edit rng, near_misses)
  options[at] = "{wrong}{options[at][key.size..]}"
  "{@name}:{index + 1}: unknown key \"{wrong}\""
}
