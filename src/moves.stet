// What a player can do with the buttons of one model.
//
// There are endless presses, but a binding that any press fires is also fired by its own press. So
// trying each binding's own press covers them all.
import ./controls { Controls, Trial }
import ./keymap { Keymap }
import ./positions { Move }
import ./presses { Press }
import ./profiles { Model }

// In this mode, this press makes this move.
pub data Switch { from: Text, press: Frozen<Press>, move: Move }

// The entry at this index is fired by its own press, which the model can make.
pub spec fn is_live(keymap: Keymap, model: Model, mode: Text, at: Int) -> Bool {
  0 <= at < keymap.entries.size
    and model.can_make(keymap.entries[at].binding.press)
    and keymap.fired(mode, keymap.entries[at].binding.press) == at
}

pub proof fn only_live_entries_fire(keymap: Keymap, model: Model, mode: Text, press: Press) {
  claim if model.can_make(press) and keymap.fired(mode, press) is some(at) {
    is_live(keymap, model, mode, at)
  }
}

// Returns the indexes of the entries that can fire in a mode, in order.
pub fn live_entries(controls: Controls, mode: Text) -> List<Int> {
  claim every at in result { is_live(controls.keymap, controls.model, mode, at) }
  claim every at in 0..controls.keymap.entries.size {
    if is_live(controls.keymap, controls.model, mode, at) { result.has(at) }
  }

  trials = controls.trials(mode)
  prove every at in 0..controls.keymap.entries.size {
    if is_live(controls.keymap, controls.model, mode, at) {
      trials.has(Trial { tried: at, fired: at })
    }
  }

  trials.filter(trial => trial.fired == trial.tried).map(trial => trial.tried)
}

// A player can only be in the first mode, or in one that a binding switches to.
pub spec fn is_entered(keymap: Keymap, mode: Text) -> Bool {
  mode == keymap.start or any entry in keymap.entries { entry.binding.move?.target() == mode }
}

pub fn entered_modes(keymap: Keymap) -> List<Text> {
  claim every mode: Text {
    if is_entered(keymap, mode) { result.has(mode) }
  }

  var modes = Set.of(keymap.entries.filter_map(entry => entry.binding.move?.target()))
  modes.add(keymap.start)
  modes.into_list()
}

// Each switch is one that a player can make.
pub spec fn are_real(switches: [Switch], keymap: Keymap, model: Model) -> Bool {
  every switch in switches {
    model.can_make(switch.press.value)
      and keymap.move_for(switch.from, switch.press.value) == switch.move
  }
}

// There's a switch for each live entry that switches from this mode.
pub spec fn cover(switches: [Switch], keymap: Keymap, model: Model, mode: Text) -> Bool {
  every at, entry in keymap.entries {
    if is_live(keymap, model, mode, at) and entry.binding.move is some(move) {
      any switch in switches { switch.from == mode and switch.move == move }
    }
  }
}

pub spec fn are_the_switches(switches: [Switch], keymap: Keymap, model: Model) -> Bool {
  are_real(switches, keymap, model) and every mode: Text {
    if is_entered(keymap, mode) { cover(switches, keymap, model, mode) }
  }
}

pub fn all_switches(controls: Controls) -> List<Switch> {
  claim are_the_switches(result, controls.keymap, controls.model)

  modes = entered_modes(controls.keymap)
  switches = modes.flat_map(mode => switches_from(controls, mode))

  // Without this step, the proof needs the longer search.
  prove every mode in modes { cover(switches, controls.keymap, controls.model, mode) }
  switches
}

// If several presses make the same move, the first entry's stands for them all.
pub fn switches_from(controls: Controls, mode: Text) -> List<Switch> {
  claim are_real(result, controls.keymap, controls.model)
  claim cover(result, controls.keymap, controls.model, mode)
  claim every switch in result { switch.from == mode }

  var switches = List<Switch>(), made = Set<Move>()
  for at in live_entries(controls, mode) {
    binding = controls.keymap.entries[at].binding
    move = binding.move else continue
    if made.add(move) {
      switches.push(Switch { from: mode, press: Frozen.of(binding.press), move })
    }
  }

  switches
}
