// A small device that the tests share. The lite model has no paddle.
import ./keymap { Keymap }
import ./options { Options }
import ./presses { Press }
import ./profiles { Device, Game, Model }

pub const device_text = """
  model=lite,buttons=a+b+l1+home+power
  model=pro,buttons=a+b+l1+home+power+paddle
  mode=play,start
  mode=system,menu
  hold=power,ms=2000,do=power_off,reserved
  in=play,tap=home,to=system
  in=system,tap=b,to=play
  """

// The added lines are numbered from 8.
pub fn device_text_with(lines: [Text]) -> Text { "{device_text}\n{lines.join("\n")}" }

pub fn device() -> Device { Device.parse("device", device_text) }

pub fn device_with(lines: [Text]) -> Device { Device.parse("device", device_text_with(lines)) }

pub fn game(lines: [Text]) -> Game { game_on(device(), lines) }

pub fn game_on(base: Device, lines: [Text]) -> Game { Game.parse("game", lines.join("\n"), base) }

pub fn layered(lines: [Text]) -> Keymap { layered_on(device(), lines) }

pub fn layered_on(base: Device, lines: [Text]) -> Keymap { Keymap.new(base, game_on(base, lines)) }

// The file and the line of the entry at this index.
pub fn place_of(keymap: Keymap, at: Int) -> Text { keymap.entries[at].binding.place.describe() }

pub fn press(line: Str) -> Press { Press.parse(Options.parse(line)) }

pub fn lite() -> Model { device().models[0] }

pub fn pro() -> Model { device().models[1] }
