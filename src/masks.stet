// Bindings that never fire, because another one takes every press that would fire them.
import ./controls { Controls, Trial }
import ./exactness { searches_are_exact }
import ./exploration { Exploration }
import ./keymap { Entry, Keymap }
import ./moves { only_live_entries_fire }
import ./plays { can_enter }
import ./presses { Press }
import ./profiles { Model }

// `masked` and `by` are indexes in the keymap's entries.
pub data Mask { mode: Text, masked: Int, by: Int }

// A player could try the masked entry in this mode, but its own press fires an earlier one.
spec fn Mask.is_clash(self, keymap: Keymap, model: Model) -> Bool {
  0 <= @by < @masked < keymap.entries.size
    and keymap.covers(keymap.entries[@masked], @mode)
    and model.can_make(keymap.entries[@masked].binding.press)
    and keymap.fired(@mode, keymap.entries[@masked].binding.press) == @by
}

// The two clashes that get no warning: a game's attempt on a reserved combination, which is an
// error, and the very same press bound again in a higher layer that isn't the reserved one.
spec fn is_excused(loser: Entry, winner: Entry) -> Bool {
  match winner.layer {
    :reserved => loser.layer is :game_mode | :game_plain
    else => winner.layer != loser.layer and winner.binding.press.makes(loser.binding.press)
  }
}

spec fn Mask.is_due(self, keymap: Keymap, model: Model) -> Bool {
  @is_clash(keymap, model) and not is_excused(keymap.entries[@masked], keymap.entries[@by])
}

// No press at all fires the masked entry.
spec fn Mask.is_true(self, keymap: Keymap, model: Model) -> Bool {
  @is_due(keymap, model) and every press: Press {
    if model.can_make(press) { keymap.fired(@mode, press) != @masked }
  }
}

// The list has just the masks that are due in the modes that a player can get to.
pub spec fn are_the_masks(masks: [Mask], keymap: Keymap, model: Model) -> Bool {
  every mask in masks {
    mask.is_true(keymap, model) and can_enter(keymap, model, mask.mode)
  }
    and every mask: Mask {
      if mask.is_due(keymap, model) and can_enter(keymap, model, mask.mode) { masks.has(mask) }
    }
}

pub fn find_masks(found: Exploration) -> List<Mask> {
  claim are_the_masks(result, found.keymap, found.model)

  proof searches_are_exact(found)
  modes = found.reachable_modes()

  // Without this step, the proof needs the longer search.
  prove every mode: Text {
    modes.has(mode) == can_enter(found.keymap, found.model, mode)
  }

  modes.flat_map(mode => masks_in(found.controls, mode))
}

fn masks_in(controls: Controls, mode: Text) -> List<Mask> {
  spec keymap = controls.keymap
  spec model = controls.model
  claim every mask in result { mask.is_true(keymap, model) and mask.mode == mode }
  claim every mask: Mask {
    if mask.mode == mode and mask.is_due(keymap, model) { result.has(mask) }
  }

  trials = controls.trials(mode)
  prove every mask: Mask {
    if mask.mode == mode and mask.is_due(keymap, model) {
      mask.is_true(keymap, model) and trials.has(Trial { tried: mask.masked, fired: mask.by })
    }
  } by {
    // Trying a binding's own press is enough to tell that no press fires it.
    due_mask_is_true(mask, keymap, model)
  }

  entries = controls.keymap.entries
  trials
    .filter(
      trial => trial.fired != trial.tried
        and deserves_warning(entries[trial.tried], entries[trial.fired])
    )
    .map(trial => Mask { mode, masked: trial.tried, by: trial.fired })
}

proof fn due_mask_is_true(mask: Mask, keymap: Keymap, model: Model) {
  require mask.is_due(keymap, model)
  claim mask.is_true(keymap, model)

  prove every press: Press {
    if model.can_make(press) { keymap.fired(mask.mode, press) != mask.masked }
  } by {
    // An entry that loses its own press loses every other one too.
    only_live_entries_fire(keymap, model, mask.mode, press)
  }
}

fn deserves_warning(loser: Entry, winner: Entry) -> Bool {
  // A game that loses to a reserved combination already gets an error for that.
  if winner.layer is :reserved { return not loser.is_from_game() }

  // Binding the very same press in a higher layer is what layers are for.
  winner.layer == loser.layer or not winner.binding.press.includes(loser.binding.press)
}
