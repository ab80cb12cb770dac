// Bindings that never fire, because another one takes every press that would fire them.
import ./exploration { Exploration }
import ./keymap { Entry, Keymap }
import ./moves { is_live, is_offered, live_entries, only_live_entries_fire }
import ./presses { Press }
import ./profiles { Model }

// `masked` and `by` are positions in the keymap's entries.
pub data Mask { mode: Text, masked: Int, by: Int }

// The masked entry's own press fires the other one, and no press at all fires the masked one.
pub spec fn Mask.is_true(self, keymap: Keymap, model: Model) -> Bool {
  0 <= @masked < keymap.entries.size
    and keymap.fired(@mode, keymap.entries[@masked].binding.press) == @by
    and every press: Press {
      if model.can_make(press) { keymap.fired(@mode, press) != @masked }
    }
}

pub fn find_masks(found: Exploration) -> List<Mask> {
  claim every mask in result { mask.is_true(found.keymap, found.model) }

  found.reachable_modes().flat_map(mode => masks_in(found.keymap, found.model, mode))
}

fn masks_in(keymap: Keymap, model: Model, mode: Text) -> List<Mask> {
  claim every mask in result { mask.is_true(keymap, model) }

  live = live_entries(keymap, model, mode)
  var masks = List<Mask>()
  for masked, entry in keymap.entries {
    if not is_offered(entry, model, mode) or live.has(masked) { continue }
    by = keymap.fired(mode, entry.binding.press) else panic("an entry matches its own press")
    prove every press: Press {
      if model.can_make(press) { keymap.fired(mode, press) != masked }
    } by {
      only_live_entries_fire(keymap, model, mode, press)
    }

    if deserves_warning(entry, keymap.entries[by]) { masks.push(Mask { mode, masked, by }) }
  }

  masks
}

fn deserves_warning(loser: Entry, winner: Entry) -> Bool {
  // A game that loses to a reserved combination already gets an error for that.
  if winner.layer is :reserved { return loser.layer is not :game_mode | :game_everywhere }

  // Binding the very same press in a higher layer is what layers are for.
  winner.layer == loser.layer or not winner.binding.press.includes(loser.binding.press)
}
