// Runs the real main on a simulated machine.
import server/scenarios { CommandResult, run_command, write_file }
import ../main

pub fn with_tool(scene: fn()) { scenarios.run(main.main, autostart: false, scene) }

// Checks one game on one device. Their files are named "game" and "dev".
pub fn check_with(device: Str, game: [Text]) -> CommandResult {
  write_file("dev", device)
  write_file("game", game.join("\n"))
  run_command("dev game")
}

// The report on a file that gets no error or warning.
pub fn all_ok(file: Str, models: [Text]) -> Text {
  "{file}: PASS\n" + models.map(model => "  model {model}: ok\n").join("")
}

pub fn refusal(message: Str) -> CommandResult {
  CommandResult { exit_code: 2, stderr: "{message}\n" }
}
