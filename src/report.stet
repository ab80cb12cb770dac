// Puts a verdict into words.
import ./holds { TightHold }
import ./keymap { Keymap }
import ./masks { Mask }
import ./menu_losses { MenuLoss }
import ./one_way { OneWayOpen }
import ./traps { Route }
import ./unreachable { LostAction }
import ./verdict { Findings, Verdict }

pub fn describe(file: Str, verdict: Verdict) -> Text {
  var report = "{file}: {if verdict.passes() { "PASS" } else { "FAIL" }}\n"
  for override in verdict.overrides {
    attempt = override.attempt.describe()
    report.add("  error: {attempt} can't override the reserved {override.reserved.describe()}\n")
  }

  for findings in verdict.models {
    lines = finding_lines(verdict.keymap, findings)
    report.add("  model {findings.model.name}:{if lines.is_empty() { " ok" } else { "" }}\n")
    for line in lines { report.add("    {line}\n") }
  }

  report
}

fn finding_lines(keymap: Keymap, findings: Findings) -> List<Text> {
  var lines = List<Text>()
  for trap in findings.traps {
    lines.push("error: mode {trap.mode} is a trap{way_in(trap)}, with no way to the system menu")
    lines.push(directions(trap))
  }

  lines += tight_hold_lines(keymap, findings.tight_holds, are_errors: true)
  if findings.closed_menu is some(route) {
    lines.push("warning: mode {route.mode}, the system menu, can't be left{way_in(route)}")
    lines.push(directions(route))
  }

  lines
    + mask_lines(keymap, findings.masks)
    + findings.lost_modes.map(mode => "warning: mode {mode} is unreachable")
    + findings.lost_actions.map(lost_action_line)
    + tight_hold_lines(keymap, findings.tight_holds, are_errors: false)
    + one_way_lines(keymap, findings.one_way_opens)
    + findings.menu_losses.map(loss => menu_loss_line(keymap, loss))
}

fn lost_action_line(lost: LostAction) -> Text {
  reason = match lost.obstacle {
    :missing_buttons(buttons) => "needs {buttons.join("+")}, which this model lacks"
    :mode_unreachable => "is in no reachable mode"
    :press_taken(winner) => "loses to {winner.describe()}"
  }

  "warning: action {lost.action} is unreachable: {lost.entry.binding.describe()} {reason}"
}

fn menu_loss_line(keymap: Keymap, loss: MenuLoss) -> Text {
  loser = keymap.entries[loss.trial.tried].binding.describe()
  winner = keymap.entries[loss.trial.fired].binding.describe()
  "warning: action {loss.action} can't be done in the system menu: {loser} loses to {winner}"
}

fn mask_lines(keymap: Keymap, masks: [Mask]) -> List<Text> {
  masks.group_by(mask => (mask.masked, mask.by)).map(((masked, by), group) => {
    loser = keymap.entries[masked].binding.describe()
    winner = keymap.entries[by].binding.describe()
    "warning: {loser} is masked by {winner} in {group.map(mask => mask.mode).join(", ")}"
  })
}

fn tight_hold_lines(keymap: Keymap, holds: [TightHold], are_errors: Bool) -> List<Text> {
  kind = if are_errors { "error" } else { "warning" }
  var modes = Map<(Int, Int, Int), Text>()
  for tight in holds {
    if tight.loses_move != are_errors { continue }
    add_mode(edit modes.get_or_insert((tight.hold, tight.by, tight.spare_ms), ""), tight.mode)
  }

  modes.keys().sorted().map(key => {
    (hold, by, spare_ms) = key
    shorter = keymap.entries[hold].binding.describe()
    longer = keymap.entries[by].binding.describe()
    "{kind}: {shorter} leaves only {spare_ms}ms to let go before {longer} in {modes[key]}"
  })
}

fn one_way_lines(keymap: Keymap, opens: [OneWayOpen]) -> List<Text> {
  var modes = Map<(Int, Text), Text>()
  for open in opens {
    add_mode(edit modes.get_or_insert((open.entry, open.opened), ""), open.mode)
  }

  modes.keys().sorted().map(key => {
    (entry, opened) = key
    binding = keymap.entries[entry].binding.describe()
    "warning: {binding} opens {opened}, with no way back to {modes[key]}"
  })
}

fn add_mode(edit listed: Text, mode: Str) {
  if not listed.is_empty() { listed.add(", ") }
  listed.add(mode)
}

fn way_in(route: Route) -> Str {
  if route.depends_on_way_in { " when entered this way" } else { "" }
}

fn directions(route: Route) -> Text {
  if route.presses.is_empty() { return "  the player starts there" }
  "  to get there: {route.presses.map(press => press.describe()).join(", ")}"
}
