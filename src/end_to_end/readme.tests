// The examples in README.md have to run as shown.
import server/scenarios { run_command, write_file }
import ./harness { with_tool }

const examples = embed "../../examples/"
const readme: [u8] = embed "../../README.md"

test "README.md shows what the examples print" with scenarios {
  (games, exit_code) = each(
    ("puzzle.profile racer.profile", 1),
    ("safari.profile", 1),
    ("climber.profile", 0),
    ("diver.profile", 1),
  )
  command = "handheld.device {games}"
  with_tool(() => {
    for (name, bytes) in examples { write_file(name, bytes) }
    outcome = run_command(command)
    expect outcome.exit_code == exit_code
    shown = outcome.stdout.lines().map(line => "    {line}\n").join("")
    expect readme.contains("{command}\n{shown}\n")
  })
}
