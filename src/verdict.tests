// Compares the checker, from the files' text to the report, with a slow player that follows
// README.md and tries every possible press in every mode.
import random
import ./report

type Owner = reserved | game | device

// Buttons are bits, a time of 0 is a tap, and mode n is named mN. Each line has its own action.
data Line { owner: Owner, buttons: Int, ms: Int, only_in: Int?, to: Int?, id: Int }

const modes: List<Int> = [0, 1, 2, 3]
const start = 0
const menu = 1
const button_names: List<Text> = ["a", "b", "c"]
const model_buttons: List<Int> = [0b011, 0b111]

const declarations = """
  model=small,buttons=a+b
  model=large,buttons=a+b+c
  mode=m0,start
  mode=m1,menu
  mode=m2
  mode=m3
  """

fn random_lines(seed: u64) -> List<Line> {
  var rng = random.new(seed)
  count = rng.below(16)
  List.filled_by(count, id => {
    owner: Owner = match rng.below(12) {
      0 => :reserved
      1..=6 => :game
      else => :device
    }

    Line {
      owner,
      buttons: 1 + rng.below(7),
      ms: rng.below(3),
      only_in: if owner is :reserved or rng.below(4) == 0 { none } else { rng.below(4) },
      to: if rng.below(4) == 0 { none } else { rng.below(4) },
      id,
    }
  })
}

fn Line.written(self) -> Text {
  names = [0, 1, 2].filter(bit => ((@buttons >> bit) & 1) == 1).map(bit => button_names[bit])
  var text = if @ms == 0 { "tap={names.join("+")}" } else { "hold={names.join("+")},ms={@ms}" }
  if @only_in is some(mode) { text += ",in=m{mode}" }
  if @to is some(mode) { text += ",to=m{mode}" }
  if @owner is :reserved { text += ",reserved" }
  "\n{text},do={@id}"
}

fn Line.answers(self, buttons: Int, ms: Int) -> Bool {
  (buttons & @buttons) == @buttons and (ms == 0) == (@ms == 0) and ms >= @ms
}

fn Line.is_in(self, mode: Int) -> Bool { @only_in is none or @only_in == mode }

fn Line.layer(self) -> Int {
  2 * Int(@owner) + if @only_in is none { 1 } else { 0 }
}

data Player { lines: List<Line>, buttons: Int }

fn Player.press(self, mode: Int, buttons: Int, ms: Int) -> Line? {
  @lines
    .filter(line => line.is_in(mode) and line.answers(buttons, ms))
    .min_by(line => (line.layer(), line.id))
}

fn Player.try_everything(self, mode: Int) -> List<Line> {
  var fired = List<Line>()
  for buttons in 1..=@buttons {
    for ms in 0..=3 {
      if @press(mode, buttons, ms) is some(line) { fired.push(line) }
    }
  }

  fired
}

// The modes that at most this many presses lead to.
fn Player.wander(self, from: Int, presses: Int = 4) -> List<Int> {
  var seen: List<Int> = [from]
  for _ in 0..presses {
    fired = seen.flat_map(mode => @try_everything(mode))
    for to in fired.filter_map(line => line.to) { seen.push_unique(to) }
  }

  seen.sorted()
}

// Follows a report's line of directions, and returns the mode that they lead to.
fn Player.obey(self, directions: Str) -> Int {
  if directions == "the player starts there" { return start }
  steps = directions.trim_prefix("to get there: ").split_text(", ").list()
  var mode = start
  for step in steps {
    words = step.words().list()
    buttons = words[1].split('+').list().sum(name => 1 << Int(name[0] - 'a'))
    expect (buttons & @buttons) == buttons
    time = if words[0] == "tap" { "0" } else { words[2].trim_suffix("ms") }
    mode = @press(mode, buttons, time.to_int() else panic("a bad time"))?.to else mode
  }

  expect not @wander(start, steps.size - 1).has(mode)  // There's no shorter way.
  mode
}

fn Player.masks(self, mode: Int) -> List<Text> {
  fired = @try_everything(mode)
  @lines.filter_map(line => {
    if not line.is_in(mode) or line.buttons > @buttons or fired.has(line) { return none }
    winner = try @press(mode, line.buttons, line.ms)
    is_same_press = winner.buttons == line.buttons and winner.ms == line.ms
    is_replaced = is_same_press and winner.layer() < line.layer()
    is_quiet = if winner.owner is :reserved { line.owner is :game } else { is_replaced }
    if is_quiet { none } else { "m{mode} {line.id} {winner.id}" }
  })
}

// Returns whether the player can be trapped.
fn Player.compare(self, verdict: Verdict, findings: Findings) -> Bool {
  reached = @wander(start)
  traps = reached.filter(mode => not @wander(mode).has(menu))
  expect findings.traps.map(route => route.mode).sorted() == traps.map(mode => "m{mode}")
  expect findings.lost_modes == modes.filter(mode => not reached.has(mode)).map(mode => "m{mode}")
  expect (findings.closed_menu is not none) == (reached.has(menu) and @wander(menu) == [menu])

  fired = reached.flat_map(mode => @try_everything(mode))
  expect findings.lost_actions.map(lost => lost.action).sorted()
    == @lines.filter(line => not fired.has(line)).map(line => "{line.id}").sorted()

  ids = verdict.keymap.entries.filter_map(entry => entry.binding.action)
  expect findings.masks.map(mask => "{mask.mode} {ids[mask.masked]} {ids[mask.by]}").sorted()
    == reached.flat_map(mode => @masks(mode)).sorted()

  text = report.describe("game", Verdict { ..verdict, models: [findings] })
  printed = text.lines()
  for at, line in printed {
    if not line.contains("is a trap") and not line.contains("can't be left") { continue }
    expect line.contains("mode m{@obey(printed[at + 1].trim())}")
  }

  not traps.is_empty()
}

test "the checker agrees with a player who tries everything" (seed: u64) {
  lines = random_lines(seed)
  defaults = lines.filter(line => line.owner is not :game).map(line => line.written()).join("")
  profile = lines.filter(line => line.owner is :game).map(line => line.written()).join("")
  device = Device.parse("device", declarations + defaults)
  verdict = check_game(device, Game.parse("game", profile, device))

  var should_pass = not lines.any(own => {
    own.owner is :game
      and lines.any(other => other.owner is :reserved and other.answers(own.buttons, own.ms))
  })

  for at, buttons in model_buttons {
    player = Player { lines, buttons }
    if player.compare(verdict, verdict.models[at]) { should_pass = false }
  }

  expect verdict.passes() == should_pass
}
