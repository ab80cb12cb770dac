// Puts a verdict into words.
import ./holds { TightHold }
import ./keymap { Keymap }
import ./masks { Mask }
import ./menu_losses { MenuLoss }
import ./one_way { OneWayOpen }
import ./traps { Route }
import ./unreachable { LostAction }
import ./verdict { Findings, Verdict }

pub fn describe(file: Str, verdict: Verdict) -> Text {
  var report = "{file}: {if verdict.passes() { "PASS" } else { "FAIL" }}\n"
  for override in verdict.overrides {
    attempt = override.attempt.describe()
    report.add("  error: {attempt} can't override the reserved {override.reserved.describe()}\n")
  }

  for findings in verdict.models {
    lines = finding_lines(verdict.keymap, findings)
    report.add("  model {findings.model.name}:{if lines.is_empty() { " ok" } else { "" }}\n")
    for line in lines { report.add("    {line}\n") }
  }

  report
}

fn finding_lines(keymap: Keymap, findings: Findings) -> List<Text> {
  var lines = List<Text>()
  for trap in findings.traps {
    lines.push("error: mode {trap.mode} is a trap{way_in(trap)}, with no way to the system menu")
    lines.push(directions(trap))
  }

  lines += tight_hold_lines(keymap, findings.tight_holds, are_errors: true)
  if findings.closed_menu is some(route) {
    lines.push("warning: mode {route.mode}, the system menu, can't be left{way_in(route)}")
    lines.push(directions(route))
  }

  lines
    + mask_lines(keymap, findings.masks)
    + findings.lost_modes.map(mode => "warning: mode {mode} is unreachable")
    + findings.lost_actions.map(lost_action_line)
    + tight_hold_lines(keymap, findings.tight_holds, are_errors: false)
    + one_way_lines(keymap, findings.one_way_opens)
    + findings.menu_losses.map(loss => menu_loss_line(keymap, loss))
}

fn lost_action_line(lost: LostAction) -> Text {
  reason = match lost.obstacle {
    :missing_buttons(buttons) => "needs {buttons.join("+")}, which this model lacks"
    :mode_unreachable => "is in no reachable mode"
    :press_taken(winner) => "loses to {winner.describe()}"
  }

  "warning: action {lost.action} is unreachable: {lost.entry.binding.describe()} {reason}"
}

fn menu_loss_line(keymap: Keymap, loss: MenuLoss) -> Text {
  loser = describe_entry(keymap, loss.trial.tried)
  winner = describe_entry(keymap, loss.trial.fired)
  "warning: action {loss.action} can't be done in the system menu: {loser} loses to {winner}"
}

// These lines aren't sorted, as the next two kinds are. They go by their nearest mode.
fn mask_lines(keymap: Keymap, masks: [Mask]) -> List<Text> {
  gather_modes(masks, mask => (mask.masked, mask.by), mask => mask.mode[..]).map(((key, modes)) => {
    (masked, by) = key
    "warning: {describe_entry(keymap, masked)} is masked by {describe_entry(keymap, by)} in {modes}"
  })
}

// These lines go by the order of firing.
fn tight_hold_lines(keymap: Keymap, holds: [TightHold], are_errors: Bool) -> List<Text> {
  kind = if are_errors { "error" } else { "warning" }
  gathered = gather_modes(
    holds,
    tight => if tight.loses_move == are_errors {
      (tight.hold, tight.by, tight.spare_ms)
    } else {
      none
    },
    tight => tight.mode[..],
  )

  gathered.sorted().map(((key, modes)) => {
    (hold, by, spare_ms) = key
    (shorter, longer) = (describe_entry(keymap, hold), describe_entry(keymap, by))
    "{kind}: {shorter} leaves only {spare_ms}ms to let go before {longer} in {modes}"
  })
}

// These lines go by the order of firing.
fn one_way_lines(keymap: Keymap, opens: [OneWayOpen]) -> List<Text> {
  gathered = gather_modes(opens, open => (open.entry, open.opened[..]), open => open.mode[..])
  gathered.sorted().map(((key, modes)) => {
    (entry, opened) = key
    "warning: {describe_entry(keymap, entry)} opens {opened}, with no way back to {modes}"
  })
}

// Findings with the same key share a line, and one with no key gets none. Returns each key with
// its modes, as in "play, car", in the order that the keys first appear.
fn gather_modes<T, K: Key + Copy>(
  findings: [T],
  key_of: fn(T) -> K?,
  mode_of: fn(T) -> Str,
) -> List<(K, Text)> {
  var gathered = Map<K, Text>()
  for finding in findings {
    key = key_of(finding) else continue
    edit modes = gathered.get_or_insert(key, "")
    if not modes.is_empty() { modes.add(", ") }
    modes.add(mode_of(finding))
  }

  gathered.into_list()
}

fn describe_entry(keymap: Keymap, at: Int) -> Text { keymap.entries[at].binding.describe() }

fn way_in(route: Route) -> Str {
  if route.depends_on_way_in { " when entered this way" } else { "" }
}

fn directions(route: Route) -> Text {
  if route.presses.is_empty() { return "  the player starts there" }
  "  to get there: {route.presses.map(press => press.describe()).join(", ")}"
}
