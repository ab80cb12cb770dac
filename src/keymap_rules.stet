// What a game can and can't change: proofs of the rules for reserved combinations, defaults, the
// system menu and exclusive modes. No code depends on this module.
import ./bindings { Binding }
import ./keymap { Keymap, is_exclusive, reserved_for }
import ./positions { Position }
import ./presses { Press }
import ./profiles { Device, Game }
import ./reserved { no_reserved_is_masked }

// A press that makes a reserved combination fires the first such binding in the device's file,
// whatever the game and the mode.
pub proof fn no_game_overrides_reserved(device: Device, game: Game, mode: Text, press: Press) {
  spec keymap = Keymap.new(device, game)
  claim if reserved_for(device, press) is some(reserved) {
    keymap.fired(mode, press) is some(at) and keymap.entries[at].binding == reserved
  }
}

// On any device that `Device.parse` accepts, a reserved binding's own press fires that very
// binding, whatever the game and the mode.
pub proof fn reserved_bindings_fire(device: Device, game: Game, mode: Text, own: Binding) {
  require no_reserved_is_masked(device.bindings), device.bindings.has(own), own.is_reserved

  spec keymap = Keymap.new(device, game)
  claim keymap.fired(mode, own.press) is some(at) and keymap.entries[at].binding == own

  no_game_overrides_reserved(device, game, mode, own.press)
}

// One of the game's bindings is for this press. In the system menu or an exclusive mode, only one
// with "in" counts.
spec fn game_binds(device: Device, game: Game, mode: Text, press: Press) -> Bool {
  is_ordinary = mode != device.menu and not is_exclusive(device, game, mode)
  any own in game.bindings {
    own.answers(mode, press) and (is_ordinary or own.modes is not none)
  }
}

// A game's binding never loses to a default that isn't reserved.
pub proof fn game_beats_defaults(device: Device, game: Game, mode: Text, press: Press) {
  spec keymap = Keymap.new(device, game)
  claim if game_binds(device, game, mode, press) {
    keymap.fired(mode, press) is some(at)
      and (game.bindings.has(keymap.entries[at].binding) or keymap.entries[at].binding.is_reserved)
  }
}

// A default still works wherever the game doesn't bind the press. In an exclusive mode, it has to
// name that mode or be reserved.
pub proof fn defaults_are_kept(device: Device, game: Game, mode: Text, press: Press) {
  spec keymap = Keymap.new(device, game)
  spec device_binds = any default in device.bindings {
    default.answers(mode, press)
      and (default.names(mode) or default.is_reserved or not is_exclusive(device, game, mode))
  }

  claim if device_binds and not game_binds(device, game, mode, press) {
    keymap.fired(mode, press) is some(at) and device.bindings.has(keymap.entries[at].binding)
  }
}

// In any game that `Game.parse` accepts, a press in the system menu does what it does with no game,
// unless it matches one of the game's bindings that names the menu in "in".
pub proof fn menu_is_left_alone(device: Device, game: Game, press: Press) {
  require not game.exclusive.has(device.menu)
  require every own in game.bindings { not (own.names(device.menu) and press.makes(own.press)) }

  spec layered = Keymap.new(device, game)
  spec bare = Keymap.new(device, Game {})
  claim layered.binding_for(device.menu, press) == bare.binding_for(device.menu, press)
  claim every position: Position {
    if position.mode == device.menu {
      layered.after(position, press) == bare.after(position, press)
    }
  }
}

// In an exclusive mode, a press fires only a binding that names the mode, or a reserved one.
pub proof fn exclusive_mode_has_the_buttons(device: Device, game: Game, mode: Text, press: Press) {
  require is_exclusive(device, game, mode)
  claim if Keymap.new(device, game).binding_for(mode, press) is some(binding) {
    binding.names(mode) or (binding.is_reserved and device.bindings.has(binding))
  }
}

// Whichever other modes the two files mark as exclusive, a press in this one fires the same
// binding.
pub proof fn other_modes_are_left_alone(
  device: Device,
  game: Game,
  by_device: Set<Text>,
  by_game: Set<Text>,
  mode: Text,
  press: Press,
) {
  require by_device.has(mode) == device.exclusive.has(mode)
  require by_game.has(mode) == game.exclusive.has(mode)

  spec before = Keymap.new(device, game)
  spec after =
    Keymap.new(Device { ..device, exclusive: by_device }, Game { ..game, exclusive: by_game })
  claim after.binding_for(mode, press) == before.binding_for(mode, press)
}
