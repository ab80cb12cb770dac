// The examples in README.md have to run as shown.
import server/scenarios { run_command, write_file }
import ./harness { with_tool }

const examples = embed "../../examples/"
const readme: [u8] = embed "../../README.md"

fn as_block(text: Str) -> Text {
  text.lines().map(line => if line.is_empty() { "\n" } else { "    {line}\n" }).join("")
}

test "README.md shows the examples' files as they are" {
  for (name, bytes) in examples {
    if name == "puzzle.profile" { continue }  // Only its report is shown.
    expect readme.contains("\n\n{as_block(bytes.utf8_lossy())}\n")
  }
}

test "README.md shows what the examples print" with scenarios {
  (games, exit_code) = each(
    ("puzzle.profile racer.profile", 1),
    ("safari.profile", 1),
    ("climber.profile", 0),
    ("diver.profile", 1),
  )
  command = "handheld.device {games}"
  with_tool(() => {
    for (name, bytes) in examples { write_file(name, bytes) }
    outcome = run_command(command)
    expect outcome.exit_code == exit_code
    expect readme.contains("{command}\n{as_block(outcome.stdout)}\n")
  })
}
