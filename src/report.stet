// Puts a verdict into words.
import ./traps { Route }
import ./verdict { Findings, Verdict }

pub fn describe(file: Str, verdict: Verdict) -> Text {
  var report = "{file}: {if verdict.passes() { "PASS" } else { "FAIL" }}\n"
  for override in verdict.overrides {
    attempt = override.attempt.describe()
    report.add("  error: {attempt} can't override the reserved {override.reserved.describe()}\n")
  }

  for findings in verdict.models {
    lines = finding_lines(findings)
    report.add("  model {findings.model.name}:{if lines.is_empty() { " ok" } else { "" }}\n")
    for line in lines { report.add("    {line}\n") }
  }

  report
}

fn finding_lines(findings: Findings) -> List<Text> {
  var lines = List<Text>()
  for trap in findings.traps {
    lines.push("error: mode {trap.mode} is a trap, with no way to the system menu")
    lines.push(directions(trap))
  }

  lines
}

fn directions(route: Route) -> Text {
  if route.presses.is_empty() { return "  the player starts there" }
  "  to get there: {route.presses.map(press => press.describe()).join(", ")}"
}
