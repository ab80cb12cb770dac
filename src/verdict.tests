// Compares the checker, from the files' text to the report, with a slow player that follows
// README.md and tries every possible press in every mode.
import random
import ./drawn { Drawn, Line, button_names, draw, is_among, joined, modes }
import ./report

const combinations: List<List<Int>> = [[0], [1], [2], [0, 1], [0, 2], [1, 2], [0, 1, 2]]
const press_times: List<Int> = [0, 498, 499, 500, 501, 502]

fn Line.layer(self) -> Int {
  2 * Int(@owner) + if @only_in.is_empty() { 1 } else { 0 }
}

fn Line.press(self) -> Text {
  if @ms == 0 { "tap {joined(@buttons)}" } else { "hold {joined(@buttons)} {@ms}ms" }
}

fn Line.shown(self) -> Text {
  "{@press()} ({if @owner is :game { "game" } else { "device" }}:{@number})"
}

data Player { files: Drawn, buttons: List<Int> }

fn Player.has(self, line: Line, mode: Int) -> Bool {
  if not line.only_in.is_empty() { return line.only_in.has(mode) }
  line.owner is not :game or mode != @files.menu
}

fn Player.press(self, mode: Int, buttons: [Int], ms: Int) -> Line? {
  @files.lines
    .filter(line => @has(line, mode) and line.answers(buttons, ms))
    .min_by(line => (line.layer(), line.number))
}

fn Player.try_everything(self, mode: Int) -> List<Line> {
  combinations
    .filter(buttons => is_among(buttons, @buttons))
    .flat_map(buttons => press_times.filter_map(ms => @press(mode, buttons, ms)))
}

// The modes that at most this many presses lead to.
fn Player.wander(self, from: Int, presses: Int = 4) -> List<Int> {
  var seen: List<Int> = [from]
  for _ in 0..presses {
    fired = seen.flat_map(mode => @try_everything(mode))
    for to in fired.filter_map(line => line.to) { seen.push_unique(to) }
  }

  seen.sorted()
}

// Follows a report's line of directions, and returns the mode that they lead to.
fn Player.obey(self, directions: Str) -> Int {
  if directions == "the player starts there" { return @files.start }
  steps = directions.trim_prefix("to get there: ").split_text(", ").list()
  var mode = @files.start
  for step in steps {
    words = step.words().list()
    buttons = words[1].split('+').map(name => button_names.find(name) else panic("a bad button"))
    expect is_among(buttons, @buttons)
    time = if words[0] == "tap" { "0" } else { words[2].trim_suffix("ms") }
    mode = @press(mode, buttons, time.to_int() else panic("a bad time"))?.to else mode
  }

  expect not @wander(@files.start, steps.size - 1).has(mode)  // There's no shorter way.
  mode
}

// Returns a warning for each line that's masked in this mode.
fn Player.masks(self, mode: Int) -> List<Text> {
  fired = @try_everything(mode)
  @files.lines.filter_map(line => {
    if not @has(line, mode) or not is_among(line.buttons, @buttons) or fired.has(line) {
      return none
    }

    winner = try @press(mode, line.buttons, line.ms)
    is_same_press = winner.buttons.sorted() == line.buttons.sorted() and winner.ms == line.ms
    is_replaced = is_same_press and winner.layer() < line.layer()
    is_quiet = if winner.owner is :reserved { line.owner is :game } else { is_replaced }
    if is_quiet { return none }
    "warning: {line.shown()} is masked by {winner.shown()} in m{mode}"
  })
}

// The nearest mode that has a line with no "in". If that's not the start, it's one press from the
// menu, and the first binding that leaves the menu settles a tie.
fn Player.nearest_mode(self, line: Line) -> Int {
  if @has(line, @files.start) { return @files.start }
  exits = @try_everything(@files.menu).filter(exit => exit.to is some(to) and to != @files.menu)
  exits.min_by(exit => (exit.layer(), exit.number))?.to else panic("another mode was reached")
}

// Why a line never fires.
fn Player.reason(self, line: Line, reached: [Int]) -> Text {
  missing = line.buttons.filter(button => not @buttons.has(button))
  if not missing.is_empty() { return "needs {joined(missing)}, which this model lacks" }
  if not reached.any(mode => @has(line, mode)) { return "is in no reachable mode" }

  mode = line.only_in.first_where(named => reached.has(named)) else @nearest_mode(line)
  winner = @press(mode, line.buttons, line.ms) else panic("a line answers its own press")
  "loses to {winner.shown()}"
}

// The errors and warnings that this model should get, in any order.
fn Player.findings(self) -> List<Text> {
  menu = @files.menu
  reached = @wander(@files.start)
  var findings = reached.flat_map(mode => @masks(mode))
  for mode in modes {
    if not reached.has(mode) {
      findings.push("warning: mode m{mode} is unreachable")
    } else if not @wander(mode).has(menu) {
      findings.push("error: mode m{mode} is a trap, with no way to the system menu")
    } else if mode == menu and @wander(menu) == [menu] {
      findings.push("warning: mode m{mode}, the system menu, can't be left")
    }
  }

  done = reached.flat_map(mode => @try_everything(mode)).filter_map(line => line.action)
  for line in @files.lines {
    if line.action is some(action) and not done.has(action) {
      findings.push(
        "warning: action act{action} is unreachable: {line.shown()} {@reason(line, reached)}"
      )
    }
  }

  findings
}

// Reads one model's part of a report, and follows its directions. Returns its errors and warnings,
// with one for each mode of a mask.
fn Player.read(self, printed: [Text]) -> List<Text> {
  var findings = List<Text>(), trap_distances = List<Int>()
  for at, line in printed {
    if line.contains("is a trap") or line.contains("can't be left") {
      directions = printed[at + 1]
      expect line.replace(",", "").contains("mode m{@obey(directions)} ")
      if line.contains("is a trap") {
        trap_distances.push(directions.count("tap ") + directions.count("hold "))
      }
    }

    if line.contains("is masked by") and line.cut_text(" in ") is (warning, some(names)) {
      for name in names.split_text(", ") { findings.push("{warning} in {name}") }
    } else if not line.starts_with("to get there: ") and line != "the player starts there" {
      findings.push(line)
    }
  }

  expect trap_distances.is_sorted()
  findings
}

fn override_errors(files: Drawn) -> List<Text> {
  files.lines.filter(line => line.owner is :game).filter_map(own => {
    reserved = try files.reserved_for(own)
    "error: {own.shown()} can't override the reserved {reserved.shown()}"
  })
}

fn report_on(files: Drawn) -> Text {
  device = Device.parse("device", files.device.text())
  report.describe("game", check_game(device, Game.parse("game", files.game.text(), device)))
}

test "the checker agrees with a player who tries everything" (seed: u64) {
  var rng = random.new(seed)
  files = draw(edit rng)
  parts = report_on(files)
    .split_text("\n  model ")
    .map(part => part.lines().map(line => Text(line.trim())))
  expect parts.size == 1 + files.models.size

  errors = override_errors(files)
  var should_pass = errors.is_empty()
  for at, buttons in files.models {
    player = Player { files, buttons }
    findings = player.findings()
    printed = parts[1 + at]
    expect printed[0] == "model{at}:{if findings.is_empty() { " ok" } else { "" }}"
    expect player.read(printed[1..]).sorted() == findings.sorted()
    if findings.any(finding => finding.starts_with("error")) { should_pass = false }
  }

  expect parts[0] == [if should_pass { "game: PASS" } else { "game: FAIL" }] + errors
}

// Otherwise the test above could go on passing after the drawn files had stopped trying something.
test "the drawn files get every kind of verdict and finding" {
  var rng = random.new(1)
  reports = List.filled_by(100, _ => report_on(draw(edit rng)))
  words = each(
    "PASS",
    "FAIL",
    "can't override",
    "starts there",
    ", hold",
    "can't be left",
    "is masked by",
    "is unreachable\n",
    "lacks",
    "no reachable mode",
    "loses to",
  )
  expect reports.count(text => text.contains(words)) >= 3
}

test "a device is refused just when a player can't fire one of its reserved lines" (seed: u64) {
  var rng = random.new(seed), files = draw(edit rng)
  for _ in 0..rng.below(6) { files.reserve(edit rng) }

  player = Player { files, buttons: [0, 1, 2] }
  fired = player.try_everything(files.start)
  dead = files.lines.filter(line => line.owner is :reserved and not fired.has(line))
  messages = dead.map(line => {
    taker = player.press(files.start, line.buttons, line.ms) else panic("a line answers itself")
    reason = "the reserved {taker.shown()} takes its press"
    "device:{line.number}: {line.press()} can never fire, since {reason}"
  })

  if dead.is_empty() {
    expect report_on(files).starts_with("game: ")
  } else {
    expect (report_on(files) catch e { e.messages.join("\n") }) == messages.join("\n")
  }
}
