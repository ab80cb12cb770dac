// Compares the checker, from the files' text to the report, with a slow player that follows
// README.md and tries every possible press in every mode.
import random
import ./drawn { Drawn, Line, button_names, draw, modes }
import ./report

const combinations: List<List<Int>> = [[0], [1], [2], [0, 1], [0, 2], [1, 2], [0, 1, 2]]
const press_times: List<Int> = [0, 498, 499, 500, 501, 502]

fn is_among(buttons: [Int], others: [Int]) -> Bool { buttons.all(button => others.has(button)) }

fn Line.answers(self, buttons: [Int], ms: Int) -> Bool {
  is_among(@buttons, buttons) and (ms == 0) == (@ms == 0) and ms >= @ms
}

fn Line.is_in(self, mode: Int) -> Bool { @only_in.is_empty() or @only_in.has(mode) }

fn Line.layer(self) -> Int {
  2 * Int(@owner) + if @only_in.is_empty() { 1 } else { 0 }
}

fn Line.place(self) -> Text {
  "{if @owner is :game { "game" } else { "device" }}:{@number}"
}

data Player { files: Drawn, buttons: List<Int> }

fn Player.press(self, mode: Int, buttons: [Int], ms: Int) -> Line? {
  @files.lines
    .filter(line => line.is_in(mode) and line.answers(buttons, ms))
    .min_by(line => (line.layer(), line.number))
}

fn Player.try_everything(self, mode: Int) -> List<Line> {
  combinations
    .filter(buttons => is_among(buttons, @buttons))
    .flat_map(buttons => press_times.filter_map(ms => @press(mode, buttons, ms)))
}

// The modes that at most this many presses lead to.
fn Player.wander(self, from: Int, presses: Int = 4) -> List<Int> {
  var seen: List<Int> = [from]
  for _ in 0..presses {
    fired = seen.flat_map(mode => @try_everything(mode))
    for to in fired.filter_map(line => line.to) { seen.push_unique(to) }
  }

  seen.sorted()
}

// Follows a report's line of directions, and returns the mode that they lead to.
fn Player.obey(self, directions: Str) -> Int {
  if directions == "the player starts there" { return @files.start }
  steps = directions.trim_prefix("to get there: ").split_text(", ").list()
  var mode = @files.start
  for step in steps {
    words = step.words().list()
    buttons = words[1].split('+').map(name => button_names.find(name) else panic("a bad button"))
    expect is_among(buttons, @buttons)
    time = if words[0] == "tap" { "0" } else { words[2].trim_suffix("ms") }
    mode = @press(mode, buttons, time.to_int() else panic("a bad time"))?.to else mode
  }

  expect not @wander(@files.start, steps.size - 1).has(mode)  // There's no shorter way.
  mode
}

fn Player.masks(self, mode: Int) -> List<Text> {
  fired = @try_everything(mode)
  @files.lines.filter_map(line => {
    if not line.is_in(mode) or not is_among(line.buttons, @buttons) or fired.has(line) {
      return none
    }

    winner = try @press(mode, line.buttons, line.ms)
    is_same_press = winner.buttons.sorted() == line.buttons.sorted() and winner.ms == line.ms
    is_replaced = is_same_press and winner.layer() < line.layer()
    is_quiet = if winner.owner is :reserved { line.owner is :game } else { is_replaced }
    if is_quiet { none } else { "m{mode} {line.place()} {winner.place()}" }
  })
}

// Returns whether the player can be trapped.
fn Player.compare(self, verdict: Verdict, findings: Findings) -> Bool {
  menu = @files.menu
  reached = @wander(@files.start)
  traps = reached.filter(mode => not @wander(mode).has(menu))
  expect findings.traps.map(route => route.mode).sorted() == traps.map(mode => "m{mode}")
  expect findings.lost_modes == modes.filter(mode => not reached.has(mode)).map(mode => "m{mode}")
  expect (findings.closed_menu is not none) == (reached.has(menu) and @wander(menu) == [menu])

  done = reached.flat_map(mode => @try_everything(mode)).filter_map(line => line.action)
  expect findings.lost_actions.map(lost => "{lost.action} {lost.binding.place.describe()}").sorted()
    == @files.lines
      .filter_map(line => {
        action = try line.action
        if done.has(action) { none } else { "act{action} {line.place()}" }
      })
      .sorted()

  places = verdict.keymap.entries.map(entry => entry.binding.place.describe())
  expect findings.masks.map(mask => "{mask.mode} {places[mask.masked]} {places[mask.by]}").sorted()
    == reached.flat_map(mode => @masks(mode)).sorted()

  text = report.describe("game", Verdict { ..verdict, models: [findings] })
  printed = text.lines()
  for at, line in printed {
    if not line.contains("is a trap") and not line.contains("can't be left") { continue }
    expect line.contains("mode m{@obey(printed[at + 1].trim())}")
  }

  not traps.is_empty()
}

test "the checker agrees with a player who tries everything" (seed: u64) {
  var rng = random.new(seed)
  files = draw(edit rng)
  device = Device.parse("device", files.device.text())
  verdict = check_game(device, Game.parse("game", files.game.text(), device))

  var should_pass = not files.lines.any(own => {
    own.owner is :game
      and files.lines.any(other => other.owner is :reserved and other.answers(own.buttons, own.ms))
  })

  for at, buttons in files.models {
    player = Player { files, buttons }
    if player.compare(verdict, verdict.models[at]) { should_pass = false }
  }

  expect verdict.passes() == should_pass
}
