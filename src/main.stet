// buttoncheck DEVICE [GAME...]
import cli
import io
import printf
import ./profiles { Device, Game, Invalid }
import ./report
import ./verdict { check_game }

// Checks games' button profiles, each laid over a device's defaults, on every model of the device.
data Arguments {
  device: cli.File,       // the device's models and default bindings
  games: List<cli.File>,  // a game's profile. With none, the defaults are checked alone
}

Arguments is cli.Cli { device as "DEVICE", games as "GAME" }

// Exit codes. A run ends with the highest that any file earned.
const passed: u8 = 0
const failed: u8 = 1
const bad_input: u8 = 2
const output_lost: u8 = 3

fn main() -> u8 {
  arguments = cli.read<Arguments>("buttoncheck") catch e { return cli.report(e) }
  run(arguments) catch e {
    io.report(output_lost, "buttoncheck: the report is incomplete: {e}")
  }
}

fn run(arguments: Arguments) -> u8 {
  device_name = name_of(arguments.device)
  device = Device.parse(device_name, read_file(arguments.device)) catch e { return refuse(e) }
  if arguments.games.is_empty() { return check_and_print(device_name, device, Game {}) }

  var exit_code = passed
  for file in arguments.games { exit_code = max(exit_code, check_file(device, file)) }
  exit_code
}

fn check_file(device: Device, file: cli.File) -> u8 {
  name = name_of(file)
  game = Game.parse(name, read_file(file), device) catch e { return refuse(e) }
  check_and_print(name, device, game)
}

fn check_and_print(name: Str, device: Device, game: Game) -> u8 {
  verdict = check_game(device, game)
  io.write_stdout(report.describe(name, verdict))
  if verdict.passes() { passed } else { failed }
}

fn name_of(file: cli.File) -> Text { printf.replace_control_chars(file.text()) }

fn read_file(file: cli.File) -> Text {
  io.read_text(file.path()) catch e { fail Invalid { messages: ["{e.unquoted()}"] } }
}

fn refuse(invalid: Invalid) -> u8 {
  io.print_error(invalid.messages.join("\n"))
  bad_input
}
