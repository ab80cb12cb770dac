// A small device that the tests share. The lite model has no paddle.
import ./keymap { Keymap }
import ./options { Options }
import ./presses { Press }
import ./profiles { Device, Game, Model }

pub const device_text = """
  model=lite,buttons=a+b+l1+home+power
  model=pro,buttons=a+b+l1+home+power+paddle
  mode=play,start
  mode=system,menu
  hold=power,ms=2000,do=power_off,reserved
  in=play,tap=home,to=system
  in=system,tap=b,to=play
  """

pub fn device() -> Device { Device.parse("device", device_text) }

pub fn game(lines: [Text]) -> Game { Game.parse("game", lines.join("\n"), device()) }

pub fn press(line: Str) -> Press { Press.parse(Options.parse(line)) }

pub fn layered(lines: [Text]) -> Keymap { Keymap.new(device(), game(lines)) }

pub fn lite() -> Model { device().models[0] }

pub fn pro() -> Model { device().models[1] }
