// Compares the checker, from the files' text to the report, with a slow player that follows
// README.md and tries every possible press in every mode.
import random { Rng }
import ./drawn { Drawn, Jump, Line, button_names, draw, draw_maze, is_among, joined, modes }
import ./report

const combinations: List<List<Int>> = [[0], [1], [2], [0, 1], [0, 2], [1, 2], [0, 1, 2]]
const press_times: List<Int> = [0, 498, 499, 500, 501, 502, 699, 700, 701]

fn Line.layer(self) -> Int {
  2 * Int(@owner) + if @only_in.is_empty() { 1 } else { 0 }
}

fn Line.order(self) -> (Int, Int) { (@layer(), @number) }

fn Line.press(self) -> Text {
  if @ms == 0 { "tap {joined(@buttons)}" } else { "hold {joined(@buttons)} {@ms}ms" }
}

fn Line.shown(self) -> Text {
  "{@press()} ({if @owner is :game { "game" } else { "device" }}:{@number})"
}

data Player { files: Drawn, buttons: List<Int> }

fn Player.has(self, line: Line, mode: Int) -> Bool {
  if not line.only_in.is_empty() { return line.only_in.has(mode) }
  if line.owner is :reserved { return true }
  not @is_exclusive(mode) and (line.owner is :device or mode != @files.menu)
}

fn Player.is_exclusive(self, mode: Int) -> Bool {
  @files.device_exclusive.has(mode) or @files.game_exclusive.has(mode)
}

fn Player.press(self, mode: Int, buttons: [Int], ms: Int) -> Line? {
  @files.lines
    .filter(line => @has(line, mode) and line.answers(buttons, ms))
    .min_by(line => line.order())
}

fn Player.try_everything(self, mode: Int) -> List<Line> {
  combinations
    .filter(buttons => is_among(buttons, @buttons))
    .flat_map(buttons => press_times.filter_map(ms => @press(mode, buttons, ms)))
}

fn Player.actions_in(self, among: [Int]) -> List<Int> {
  among.flat_map(mode => @try_everything(mode)).filter_map(line => line.action)
}

fn Player.fired_in_order(self, mode: Int) -> List<Line> {
  @try_everything(mode).sorted_by(line => line.order())
}

// The latest of the remembered modes comes last.
data State { mode: Int, remembered: List<Int> = [] }

fn State.after(self, jump: Jump) -> State {
  match jump {
    :to(mode) => State { mode, remembered: @remembered }
    :open(mode) if mode == @mode => self
    :open(mode) => State { mode, remembered: @remembered + [@mode] }
    :back => {
      mode = @remembered.last() else return self
      State { mode, remembered: @remembered[..@remembered.size - 1] }
    }
  }
}

// Enough presses to pass through every mode twice.
const longest_route = 8

// A player's jumps in each mode, and the states that they lead to from the start, nearest first,
// each with its fewest presses.
data Tour { menu: Int, jumps: List<List<Jump>>, distances: Map<State, Int> }

fn Player.tour(self) -> Tour {
  jumps = modes.map(mode => Set.of(@fired_in_order(mode).filter_map(line => line.jump)).keys())
  var distances = Map.of_pairs([(State { mode: @files.start }, 0)])
  for presses in 1..=longest_route {
    for state in distances.keys().filter(state => distances[state] == presses - 1) {
      for jump in jumps[state.mode] { _ = distances.get_or_insert(state.after(jump), presses) }
    }
  }

  Tour { menu: @files.menu, jumps, distances }
}

// Whether no presses lead to the menu, or in the menu, out of it.
fn Tour.is_stuck(self, from: State) -> Bool {
  @never_gets(from, mode => (mode == @menu) != (from.mode == @menu))
}

// The player may go all the way back, but gives up after opening as many more modes as there are.
fn Tour.never_gets(self, from: State, is_goal: fn(Int) -> Bool) -> Bool {
  var seen = Set.of([from]), untried: List<State> = [from]
  while untried.pop() is some(state) {
    for jump in @jumps[state.mode] {
      next = state.after(jump)
      if is_goal(next.mode) { return false }
      is_too_deep = next.remembered.size >= from.remembered.size + modes.size
      if not is_too_deep and seen.add(next) { untried.push(next) }
    }
  }

  true
}

// Nearest first.
fn Tour.reached(self) -> List<Int> { Set.of(@distances.keys().map(state => state.mode)).keys() }

fn Tour.states_in(self, mode: Int) -> List<State> {
  @distances.keys().filter(state => state.mode == mode)
}

// Follows a report's line of directions, and returns the mode in which they leave the player stuck.
fn Player.obey(self, tour: Tour, directions: Str) -> Int {
  steps: List<Str> = if directions == "the player starts there" {
    []
  } else {
    directions.trim_prefix("to get there: ").split_text(", ").list()
  }

  var state = State { mode: @files.start }
  for step in steps {
    words = step.words().list()
    buttons = words[1].split('+').map(name => button_names.find(name) else panic("a bad button"))
    expect is_among(buttons, @buttons)
    time = if words[0] == "tap" { "0" } else { words[2].trim_suffix("ms") }
    line = @press(state.mode, buttons, time.to_int() else panic("a bad time"))
    if line?.jump is some(jump) { state = state.after(jump) }
  }

  // No shorter way leaves the player stuck there, and a tie goes to the bindings that come first.
  expect tour.states_in(state.mode).first_where(other => tour.is_stuck(other)) == state
  expect tour.distances[state] == steps.size
  state.mode
}

// Returns a warning for each line that's masked in this mode.
fn Player.masks(self, mode: Int) -> List<Text> {
  fired = @try_everything(mode)
  @files.lines.filter_map(line => {
    if not @has(line, mode) or not is_among(line.buttons, @buttons) or fired.has(line) {
      return none
    }

    winner = try @press(mode, line.buttons, line.ms)
    is_same_press = winner.buttons.sorted() == line.buttons.sorted() and winner.ms == line.ms
    is_replaced = is_same_press and winner.layer() < line.layer()
    is_quiet = if winner.owner is :reserved { line.owner is :game } else { is_replaced }
    if is_quiet { return none }
    "warning: {line.shown()} is masked by {winner.shown()} in m{mode}"
  })
}

// Why a line never fires. The modes that were reached come nearest first.
fn Player.reason(self, line: Line, reached: [Int]) -> Text {
  missing = line.buttons.filter(button => not @buttons.has(button))
  if not missing.is_empty() { return "needs {joined(missing)}, which this model lacks" }
  nearest = reached.first_where(mode => @has(line, mode)) else return "is in no reachable mode"

  mode = line.only_in.first_where(named => reached.has(named)) else nearest
  winner = @press(mode, line.buttons, line.ms) else panic("a line answers its own press")
  "loses to {winner.shown()}"
}

// What this model should be told of traps, masks and what's unreachable, in any order.
fn Player.findings(self, tour: Tour) -> List<Text> {
  reached = tour.reached()
  var findings = reached.flat_map(mode => @masks(mode))
  for mode in modes {
    states = tour.states_in(mode)
    stuck = states.count(state => tour.is_stuck(state))
    when = if stuck < states.size { " when entered this way" } else { "" }
    if states.is_empty() {
      findings.push("warning: mode m{mode} is unreachable")
    } else if stuck > 0 and mode != @files.menu {
      findings.push("error: mode m{mode} is a trap{when}, with no way to the system menu")
    } else if stuck > 0 {
      findings.push("warning: mode m{mode}, the system menu, can't be left{when}")
    }
  }

  done = @actions_in(reached)
  for line in @files.lines {
    if line.action is some(action) and not done.has(action) {
      findings.push(
        "warning: action act{action} is unreachable: {line.shown()} {@reason(line, reached)}"
      )
    }
  }

  findings
}

// A line of a report, up to the mode that ends it, and the bindings that it names.
data Remark { text: Text, named: List<Line>, mode: Int }

fn as_lines(remarks: [Remark]) -> List<Text> {
  remarks
    .sorted_by(remark => remark.named.map(line => line.order()))
    .group_by(remark => remark.text)
    .map((text, group) => "{text} {group.map(remark => "m{remark.mode}").join(", ")}")
}

// Holds on to each hold that fires, for a millisecond longer at a time.
fn Player.tight_holds(self, mode: Int) -> List<Remark> {
  fired = @try_everything(mode)
  @files.lines.filter(line => line.ms > 0 and fired.has(line)).filter_map(line => {
    for extra in 1..=199 {
      other = try @press(mode, line.buttons, line.ms + extra)
      if other == line { continue }
      kind = if line.jump is not none and other.jump != line.jump { "error" } else { "warning" }
      text = "{kind}: {line.shown()} leaves only {extra}ms to let go before {other.shown()} in"
      return Remark { text, named: [line, other], mode }
    }

    none
  })
}

// Fires each "open" in this mode, and looks for a way back.
fn Player.one_way_opens(self, tour: Tour, mode: Int) -> List<Remark> {
  fired = @try_everything(mode)
  states = tour.states_in(mode)
  @files.lines.filter(line => fired.has(line)).filter_map(line => {
    some(:open(opened)) = line.jump else return none
    if opened == mode or opened == @files.menu { return none }
    are_due = states.first_items(10).map(state => {
      next = state.after(:open(opened))
      tour.never_gets(next, other => other == mode) and not tour.is_stuck(next)
    })

    // The warning names no way in, so it has to hold for all of them or for none.
    expect are_due.all(is_due => is_due == are_due[0])
    if not are_due[0] { return none }
    text = "warning: {line.shown()} opens m{opened}, with no way back to"
    Remark { text, named: [line], mode }
  })
}

// Tries each of the device's actions in the menu.
fn Player.menu_losses(self, reached: [Int]) -> List<Text> {
  menu = @files.menu
  if not reached.has(menu) { return [] }
  (in_menu, anywhere) = (@actions_in([menu]), @actions_in(reached))
  @files.lines.sorted_by(line => line.order()).filter_map(line => {
    action = try line.action
    if line.owner is :game or not @has(line, menu) or not is_among(line.buttons, @buttons) {
      return none
    }

    winner = try @press(menu, line.buttons, line.ms)
    if winner.owner is not :game or in_menu.has(action) or not anywhere.has(action) { return none }
    reason = "{line.shown()} loses to {winner.shown()}"
    "warning: action act{action} can't be done in the system menu: {reason}"
  })
}

// The rest of this model's errors and warnings, in the order that they should be printed.
fn Player.ordered_findings(self, tour: Tour) -> List<Text> {
  holds = as_lines(tour.reached().flat_map(mode => @tight_holds(mode)))
  opens = as_lines(tour.reached().flat_map(mode => @one_way_opens(tour, mode)))
  holds.sorted_by(line => line.starts_with("warning")) + opens + @menu_losses(tour.reached())
}

// Reads one model's part of a report, and follows its directions. Returns its errors and warnings,
// with one for each mode of a mask.
fn Player.read(self, tour: Tour, printed: [Text]) -> List<Text> {
  var findings = List<Text>(), trap_distances = List<Int>()
  for at, line in printed {
    if line.contains("is a trap") or line.contains("can't be left") {
      directions = printed[at + 1]
      expect line.replace(",", "").contains("mode m{@obey(tour, directions)} ")
      if line.contains("is a trap") {
        trap_distances.push(directions.count("tap ") + directions.count("hold "))
      }
    }

    if line.contains("is masked by") and line.cut_text(" in ") is (warning, some(names)) {
      for name in names.split_text(", ") { findings.push("{warning} in {name}") }
    } else if not line.starts_with("to get there: ") and line != "the player starts there" {
      findings.push(line)
    }
  }

  expect trap_distances.is_sorted()
  findings
}

fn override_errors(files: Drawn) -> List<Text> {
  files.lines.filter(line => line.owner is :game).filter_map(own => {
    reserved = try files.reserved_for(own)
    "error: {own.shown()} can't override the reserved {reserved.shown()}"
  })
}

fn report_on(files: Drawn) -> Text {
  device = Device.parse("device", files.device.text())
  report.describe("game", check_game(device, Game.parse("game", files.game.text(), device)))
}

fn expect_agreement(files: Drawn) {
  parts = report_on(files)
    .split_text("\n  model ")
    .map(part => part.lines().map(line => Text(line.trim())))
  expect parts.size == 1 + files.models.size

  errors = override_errors(files)
  var should_pass = errors.is_empty()
  for at, buttons in files.models {
    player = Player { files, buttons }
    tour = player.tour()
    ordered = player.ordered_findings(tour)
    findings = player.findings(tour) + ordered
    printed = parts[1 + at]
    expect printed[0] == "model{at}:{if findings.is_empty() { " ok" } else { "" }}"
    expect player.read(tour, printed[1..]).sorted() == findings.sorted()
    expect printed.filter(line => ordered.has(line)) == ordered
    if findings.any(finding => finding.starts_with("error")) { should_pass = false }
  }

  expect parts[0] == [if should_pass { "game: PASS" } else { "game: FAIL" }] + errors
}

test "the checker agrees with a player who tries everything" (seed: u64) {
  var rng = random.new(seed)
  expect_agreement(draw(edit rng))
}

test "they agree on modes that open one another too" (seed: u64) {
  var rng = random.new(seed)
  expect_agreement(draw_maze(edit rng))
}

test "they agree on exclusive modes too" (seed: u64) {
  var rng = random.new(seed), files = draw(edit rng)
  files.mark_exclusive(edit rng)
  expect_agreement(files)
}

fn draw_with_holds(edit rng: Rng) -> Drawn {
  var files = if rng.below(2) == 0 { draw(edit rng) } else { draw_maze(edit rng) }
  files.add_holds(edit rng)
  files
}

test "they agree on holds of nearly the same length too" (seed: u64) {
  var rng = random.new(seed)
  expect_agreement(draw_with_holds(edit rng))
}

fn draw_with_busy_menu(edit rng: Rng) -> Drawn {
  var files = draw(edit rng)
  files.crowd_menu(edit rng)
  files
}

test "they agree on a menu that both files bind too" (seed: u64) {
  var rng = random.new(seed)
  expect_agreement(draw_with_busy_menu(edit rng))
}

// Otherwise the tests above could go on passing after the drawn files had stopped trying something.
test "the drawn files get every kind of verdict and finding" {
  var rng = random.new(1)
  reports = List.filled_by(100, _ => report_on(draw(edit rng)))
  words = each(
    "PASS",
    "FAIL",
    "can't override",
    "starts there",
    ", hold",
    "can't be left",
    "is masked by",
    "is unreachable\n",
    "lacks",
    "no reachable mode",
    "loses to",
  )
  expect reports.count(text => text.contains(words)) >= 3
}

test "the drawn mazes get findings that depend on the way in" {
  var rng = random.new(1)
  reports = List.filled_by(300, _ => report_on(draw_maze(edit rng)))
  words = each(
    "PASS",
    "is a trap,",
    "is a trap when",
    "can't be left\n",
    "can't be left when",
    "no way back",
  )
  expect reports.count(text => text.contains(words)) >= 3
}

test "the drawn holds get errors and warnings, at both ends of the range" {
  var rng = random.new(1)
  lines = List.filled_by(200, _ => report_on(draw_with_holds(edit rng))).join("").lines()
  (kind, words) = (each("error: ", "warning: "), each("only 1ms", "only 199ms"))
  expect lines.count(line => line.contains(kind) and line.contains(words)) >= 3
}

test "the drawn menus often lose an action" {
  var rng = random.new(1)
  reports = List.filled_by(100, _ => report_on(draw_with_busy_menu(edit rng)))
  expect reports.count(text => text.contains("can't be done in the system menu")) >= 5
}

test "either file's exclusive modes often change a drawn report" {
  var rng = random.new(1), by_device = 0, by_game = 0
  for _ in 0..100 {
    plain = draw(edit rng)
    var marked = copy plain
    marked.mark_exclusive(edit rng)
    before = report_on(plain)
    if report_on(Drawn { ..plain, device: marked.device }) != before { by_device += 1 }
    if report_on(Drawn { ..plain, game: marked.game }) != before { by_game += 1 }
  }

  expect by_device >= 10 and by_game >= 10
}

test "a device is refused just when a player can't fire one of its reserved lines" (seed: u64) {
  var rng = random.new(seed), files = draw(edit rng)
  for _ in 0..rng.below(6) { files.reserve(edit rng) }

  player = Player { files, buttons: [0, 1, 2] }
  fired = player.try_everything(files.start)
  dead = files.lines.filter(line => line.owner is :reserved and not fired.has(line))
  messages = dead.map(line => {
    taker = player.press(files.start, line.buttons, line.ms) else panic("a line answers itself")
    reason = "the reserved {taker.shown()} takes its press"
    "device:{line.number}: {line.press()} can never fire, since {reason}"
  })

  if dead.is_empty() {
    expect report_on(files).starts_with("game: ")
  } else {
    expect (report_on(files) catch e { e.messages.join("\n") }) == messages.join("\n")
  }
}
