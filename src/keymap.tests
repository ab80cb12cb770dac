import ./samples { device, device_text, game, press }

fn Keymap.action(self, mode: Text, line: Str) -> Text? {
  @entries[try @fired(mode, press(line))].binding.action
}

test "a game keeps the defaults that it doesn't replace" {
  keymap = Keymap.new(device(), game(["in=play,tap=home,do=map"]))
  expect keymap.action("play", "tap=home") == "map"
  expect keymap.after("play", press("tap=home")) == "play"
  expect keymap.after("system", press("tap=b")) == "play"
  expect keymap.fired("play", press("tap=b")) is none
}

test "a game's binding for every mode beats a default for one" {
  expect Keymap.new(device(), game(["tap=b,do=duck"])).action("system", "tap=b") == "duck"
}

test "within a file, a binding for one mode beats one for every mode" {
  lines = "tap=a,do=jump\nin=system,tap=a,do=choose"
  keymap = each(
    Keymap.new(device(), game([lines])),
    Keymap.new(Device.parse("device", "{device_text}\n{lines}"), Game {}),
  )
  expect keymap.action("play", "tap=a") == "jump" and keymap.action("system", "tap=a") == "choose"
}

test "within a layer, the earlier line wins" {
  keymap = Keymap.new(device(), game(["tap=l1+a,do=vault", "tap=a,do=jump", "tap=a+b,do=roll"]))
  expect keymap.action("play", "tap=a+l1") == "vault"
  expect keymap.action("play", "tap=a+b") == "jump"
}

test "a press that makes two reserved combinations fires the earlier one" {
  lines = "tap=home+a,do=screenshot,reserved\ntap=home,do=quit,reserved"
  keymap = Keymap.new(Device.parse("device", "{device_text}\n{lines}"), Game {})
  mode = each("play", "system")
  expect keymap.action(mode, "tap=home+a") == "screenshot"
  expect keymap.action(mode, "tap=home") == "quit"
}

test "a reserved combination beats whatever a game binds" {
  attempt = each("hold=power,ms=2000", "hold=power,ms=200", "hold=power+a,ms=3000")
  keymap = Keymap.new(device(), game(["mode=car", "in=car,{attempt},do=horn"]))
  expect keymap.action("car", each("hold=power,ms=2000", "hold=power+a,ms=3000")) == "power_off"
}
