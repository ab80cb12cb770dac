import unicode
import ./samples { device, device_text, device_text_with, game, press }

fn game_errors(lines: [Text]) -> List<Text> {
  _ = game(lines) catch e { return e.messages }
  []
}

fn device_errors(text: Str) -> List<Text> {
  _ = Device.parse("device", text) catch e { return e.messages }
  []
}

fn added_line_errors(lines: [Text]) -> List<Text> { device_errors(device_text_with(lines)) }

test "a device has models, modes and defaults" {
  sample = device()
  expect sample.modes == ["play", "system"] and sample.start == "play" and sample.menu == "system"
  expect sample.bindings.map(binding => binding.place.line) == [5, 6, 7]
  expect sample.models.map(model => model.can_make(press("tap=a+paddle"))) == [false, true]
}

test "a game adds modes, which it may use before it declares them" {
  sample = game(["tap=a,to=car", "mode=car,start"])
  expect sample.modes == ["car"] and sample.start == "car" and sample.bindings.size == 1
  expect game(["mode=system,start"]) == Game { start: "system" }
}

test "comments, blank lines, CR LF and a byte-order mark are skipped" {
  sample = game(["\u{feff}# Racing\r", "\r", "  tap=a,do=jump  # high\r"])
  expect sample.bindings.map(binding => binding.describe()) == ["tap a (game:3)"]
  expect game(["tap=a,do=jump\t# high"]) == game(["tap=a,do=jump"])
}

test "a comment can't hide options by accident" {
  expect game_errors(["# Racing\rtap=a,turbo\r"]) == ["game:1: lines have to end with LF or CR LF"]
  expect game_errors(["tap=a,do=note_c#,turbo"]) == [`game:1: unknown key "turbo"`]
}

test "a comment may have any character that's text within one line, and no other" {
  sample = device()
  for code in 0..=0x10ffff {
    character = Char.of(u32(code)) else continue
    is_text = character == '\t'
      or unicode.category(character) is not :control | :line_separator | :paragraph_separator
    text = "# Racing{character}turbo"
    if is_text {
      expect Game.parse("game", text, sample) == Game {}
    } else {
      expect Game.parse("game", text, sample) fails _
    }
  }
}

test "every bad line is reported" {
  expect game_errors(["mode=car,turbo", "tap=a,to=car", "tap=,do=jump", "do=jump"]) == [
    `game:1: unknown key "turbo"`,
    `game:3: "tap" needs a value`,
    `game:4: a line needs "tap", "hold", "mode" or "model"`,
  ]
}

test "buttons and modes have to be declared" {
  expect game_errors(["in=car,tap=z,to=boat"]) == [
    "game:1: no model has the button z",
    "game:1: mode car isn't declared",
    "game:1: mode boat isn't declared",
  ]
}

test "a misspelled name is found in either file, wherever it is in a list" {
  (options, message) = each(
    ("tap=z+a,do=jump", "no model has the button z"),
    ("hold=a+z,do=jump", "no model has the button z"),
    ("tap=a,in=car+play,do=jump", "mode car isn't declared"),
    ("tap=a,in=play+car,do=jump", "mode car isn't declared"),
    ("tap=a,to=car", "mode car isn't declared"),
    ("tap=a,open=car", "mode car isn't declared"),
  )

  expect game_errors(["tap=b,do=duck", options]) == ["game:2: {message}"]
  expect added_line_errors([options]) == ["device:8: {message}"]
}

test "a model or a mode can't have another kind of line's keys" {
  (kind, line) = each(("model", "model=mini,buttons=a"), ("mode", "mode=car"))
  option = each("ms=9", "in=play", "do=jump", "to=play", "open=play", "back", "reserved")
  expect added_line_errors(["{line},{option}"])
    == ["device:8: \"{option.cut('=').0}\" doesn't go with \"{kind}\""]
}

test "a game can't invent buttons, move the menu or reserve a combination" {
  expect game_errors(["model=x,buttons=z", "mode=car,menu", "tap=a,do=x,reserved", "mode=system"])
    == [
      `game:1: "model" belongs in the device's file`,
      `game:2: "menu" belongs in the device's file`,
      `game:3: "reserved" belongs in the device's file`,
      "game:4: mode system is already declared",
    ]
}

test "a device needs a model, a start and a menu" {
  expect device_errors("") == ["device: no model is declared"]
  flag = each("start", "menu")
  expect device_errors(device_text.replace(",{flag}", ""))
    == ["device: no mode is marked \"{flag}\""]
}

test "nothing is declared twice" {
  (line, message) = each(
    ("model=pro,buttons=a", "model pro is already declared"),
    ("mode=play", "mode play is already declared"),
    ("mode=car,start", `"start" is already on mode play`),
    ("mode=car,menu", `"menu" is already on mode system`),
  )

  expect added_line_errors([line]) == ["device:8: {message}"]
}

test "a press that's out of a player's reach is a bad line in either file" {
  (options, message) = each(
    ("hold=a,ms=199", `"ms" needs a whole number from 200 to 10000, but has "199"`),
    ("hold=a,ms=10001", `"ms" needs a whole number from 200 to 10000, but has "10001"`),
    ("tap=a+b+l1+home+power", `"tap" names 5 buttons, but a binding has at most 4`),
    ("hold=a+b+l1+home+power+paddle", `"hold" names 6 buttons, but a binding has at most 4`),
    ("ms=1,hold=a+b+l1+home+power", `"hold" names 5 buttons, but a binding has at most 4`),
  )

  expect game_errors(["{options},do=jump"]) == ["game:1: {message}"]
  line = "{options},do=jump{each("", ",reserved")}"
  expect added_line_errors([line]) == ["device:8: {message}"]
}

test "a binding may have four buttons, and a model or an \"in\" any number of names" {
  expect game_errors(["{each("tap", "hold")}=a+b+l1+home,do=jump"]).is_empty()
  expect game_errors(["mode=x", "mode=y", "mode=z", "in=play+system+x+y+z,tap=a,to=x"]).is_empty()
  expect device().models.map(model => model.buttons.size) == [5, 6]
}

test "each reserved binding that can never fire is listed, with the first that takes its press" {
  lines: List<Text> = [
    "tap=l1,do=aim",
    "tap=a+b,do=mute,reserved",
    "tap=b,do=back,reserved",
    "tap=b+a,do=mute,reserved",
    "tap=l1+b,do=shot,reserved",
    "hold=a+b,do=reset,reserved",
    "hold=power+a,ms=2000,do=reboot,reserved",
  ]
  expect added_line_errors(lines) == [
    "device:11: tap b+a can never fire, since the reserved tap a+b (device:9) takes its press",
    "device:12: tap l1+b can never fire, since the reserved tap b (device:10) takes its press",
    "device:14: hold power+a 2000ms can never fire, since the reserved hold power 2000ms (device:5) takes its press",
  ]
}

test "reserved bindings that can never fire are listed only if nothing else is wrong" {
  masked = device_text_with(["hold=power,ms=2000,do=sleep,reserved"])
  (text, message) = each(
    ("{masked}\ntap=a,turbo", `device:9: unknown key "turbo"`),
    ("{masked}\ntap=z,do=jump", "device:9: no model has the button z"),
    (masked.replace(",start", ""), `device: no mode is marked "start"`),
    (masked.replace(",menu", ""), `device: no mode is marked "menu"`),
  )

  expect device_errors(text) == [message]
}

test "\"exclusive\" is a flag, and only for a mode's line" {
  (line, message) = each(
    ("mode=pause,exclusive=yes", `"exclusive" takes no value`),
    ("mode=pause,exclusive,exclusive", `"exclusive" is given twice`),
    ("tap=a,do=jump,exclusive", `"exclusive" doesn't go with "tap"`),
    ("exclusive,hold=a,do=run", `"exclusive" doesn't go with "hold"`),
    ("exclusive", `a line needs "tap", "hold", "mode" or "model"`),
  )

  expect game_errors([line]) == ["game:1: {message}"]
  expect added_line_errors([line]) == ["device:8: {message}"]
  expect added_line_errors(["model=mini,buttons=a,exclusive"])
    == [`device:8: "exclusive" doesn't go with "model"`]
}

test "a game's \"exclusive\" on the menu is refused, even if the device's menu is exclusive" {
  base = Device.parse("device", device_text.replace(",menu", each(",menu", ",menu,exclusive")))
  text = "exclusive,mode=system,start\nin={each("play", "system", "play+system")},tap=a,do=jump"
  expect Game.parse("game", text, base) fails Invalid {
    messages: [`game:1: "exclusive" on the system menu belongs in the device's file`],
  }
}

test "any other mistake on its line comes before \"exclusive\" on the menu" {
  (first, flags, message) = each(
    ("", "", "mode system is already declared"),
    ("mode=system,start", ",start", "mode system is already declared"),
    ("mode=car,start", ",start", `"start" is already on mode car`),
    ("", ",start,menu", `"menu" belongs in the device's file`),
    ("", ",start,back", `"back" doesn't go with "mode"`),
    ("", ",start,turbo", `unknown key "turbo"`),
  )

  expect game_errors([first, "mode=system,exclusive{flags}"]) == ["game:2: {message}"]
}
