import ./samples { device_text, device_with, layered, layered_on, press }

fn Keymap.action(self, mode: Text, line: Str) -> Text? {
  @entries[try @fired(mode, press(line))].binding.action
}

test "a game keeps the defaults that it doesn't replace" {
  keymap = layered(["in=play,tap=home,do=map"])
  expect keymap.action("play", "tap=home") == "map"
  expect keymap.after(Position { mode: "play" }, press("tap=home")) == Position { mode: "play" }
  expect keymap.after(Position { mode: "system" }, press("tap=b")) == Position { mode: "play" }
  expect keymap.fired("play", press("tap=b")) is none
}

test "a game's plain binding beats a default for one mode" {
  expect layered(["tap=home,do=map"]).action("play", "tap=home") == "map"
}

test "a game's plain binding stays out of the menu, even if the player starts there" {
  start = each("", "mode=system,start")
  keymap = layered([start, "tap=a,do=jump", "tap=b,do=duck"])
  expect keymap.action("play", "tap=a") == "jump" and keymap.action("play", "tap=b") == "duck"
  expect keymap.fired("system", press("tap=a")) is none
  expect keymap.after(Position { mode: "system" }, press("tap=b")) == Position { mode: "play" }
}

test "the menu still has the device's plain bindings, and a game's that name it" {
  plain = device_with(["tap=a,do=wake"])
  keymap = layered_on(plain, ["tap=a,do=jump", "in=system,tap=b,do=duck"])
  expect keymap.action("system", "tap=a") == "wake" and keymap.action("system", "tap=b") == "duck"
}

test "within a file, a binding for one mode beats one for every mode" {
  lines: List<Text> = ["mode=car", "tap=a,do=jump", "in=car,tap=a,do=horn"]
  keymap = each(layered(lines), layered_on(device_with(lines), []))
  expect keymap.action("play", "tap=a") == "jump" and keymap.action("car", "tap=a") == "horn"
}

test "within a layer, the earlier line wins" {
  keymap = layered(["tap=l1+a,do=vault", "tap=a,do=jump", "tap=a+b,do=roll"])
  expect keymap.action("play", "tap=a+l1") == "vault"
  expect keymap.action("play", "tap=a+b") == "jump"
}

test "a press that makes two reserved combinations fires the earlier one" {
  device = device_with(["tap=home+a,do=screenshot,reserved", "tap=home,do=quit,reserved"])
  keymap = layered_on(device, [])
  mode = each("play", "system")
  expect keymap.action(mode, "tap=home+a") == "screenshot"
  expect keymap.action(mode, "tap=home") == "quit"
}

test "a reserved combination beats whatever a game binds" {
  attempt = each("hold=power,ms=2000", "hold=power,ms=200", "hold=power+a,ms=3000")
  keymap = layered(["mode=car", "in=car,{attempt},do=horn"])
  expect keymap.action("car", each("hold=power,ms=2000", "hold=power+a,ms=3000")) == "power_off"
}

test "an exclusive mode has the bindings that name it, and neither file's plain ones" {
  typing = device_with([
    "mode=keys,exclusive", "tap=l1,do=mute", "in=keys,tap=a,do=type", "in=keys,tap=b,do=erase",
  ])
  keymap = layered_on(typing, ["tap=a,do=jump", "tap=home,do=map", "in=keys,tap=b,do=undo"])
  expect keymap.action("keys", "tap=a") == "type" and keymap.action("keys", "tap=b") == "undo"
  expect keymap.fired("keys", press(each("tap=l1", "tap=home"))) is none
  expect keymap.action("play", "tap=a") == "jump" and keymap.action("play", "tap=l1") == "mute"
}

test "a reserved combination still fires in an exclusive mode, even the start or the menu" {
  mode = each("play", "system")
  strict = Device.parse("device", device_text.replace("mode={mode}", "mode={mode},exclusive"))
  expect Keymap.new(strict, Game {}).action(mode, "hold=power,ms=2000") == "power_off"
}

test "the device's exclusive menu stays so, whatever a game says" {
  text = device_text.replace(",menu", ",menu,exclusive")
  strict = Device.parse("device", "{text}\ntap=l1,do=mute")
  keymap = layered_on(strict, [each("", "mode=system,start")])
  expect keymap.fired("system", press("tap=l1")) is none
}
