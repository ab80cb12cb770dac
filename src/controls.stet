// What happens when a player of one model tries each binding's own press.
//
// `Keymap.fired` has the answer, but asking it would compare every pair of bindings again in every
// mode. So each entry gets one of two shortcuts, which do most of that work just once.
import ./all_takers { AllTakers }
import ./keymap { Entry, Keymap }
import ./layer_takers { LayerTakers, Layers }
import ./profiles { Model }

// The press of the entry at `tried` fires the one at `fired`. Both are indexes in the keymap's
// entries.
pub data Trial { tried: Int, fired: Int }

// A player of this model could make the trial in this mode, and the keymap agrees with it.
pub spec fn Trial.is_true(self, keymap: Keymap, model: Model, mode: Text) -> Bool {
  0 <= @tried < keymap.entries.size
    and keymap.covers(keymap.entries[@tried], mode)
    and model.can_make(keymap.entries[@tried].binding.press)
    and keymap.fired(mode, keymap.entries[@tried].binding.press) == @fired
}

// How to find what an entry's press fires.
type Shortcut = many_modes(AllTakers) | few_modes(LayerTakers)

// Beyond this many modes in its "in", it's quicker to compare a binding once with all the others.
const max_few_modes = 4

pub type Controls {
  pub readonly keymap: Keymap,
  pub readonly model: Model,
  shortcuts: List<Shortcut?>,  // One for each entry, which is none if the model lacks its buttons.
}
  claim @shortcuts.size == @keymap.entries.size
  claim every at, shortcut in @shortcuts { is_shortcut_for(shortcut, @keymap.entries, @model, at) }

spec fn is_shortcut_for(shortcut: Shortcut?, entries: [Entry], model: Model, at: Int) -> Bool {
  require 0 <= at < entries.size

  can_make = model.can_make(entries[at].binding.press)
  match shortcut {
    none => not can_make
    some(:many_modes(takers)) => can_make and takers.are_right(entries, at)
    some(:few_modes(takers)) => can_make and takers.are_right(entries, at)
  }
}

pub fn Controls.new(keymap: Keymap, model: Model) -> Controls {
  claim identical(result.keymap, keymap) and result.model == model

  entries = keymap.entries
  layers = Layers.find(entries)
  shortcuts = List.filled_by(entries.size, at => find_shortcut(entries, layers, model, at))
  Controls { keymap, model, shortcuts }
}

fn find_shortcut(entries: [Entry], layers: Layers, model: Model, at: Int) -> Shortcut? {
  require 0 <= at < entries.size
  proved require layers.are_right(entries)
  claim is_shortcut_for(result, entries, model, at)

  binding = entries[at].binding
  if not model.can_make(binding.press) { return none }
  if (binding.modes else []).size > max_few_modes {
    :many_modes(AllTakers.find(entries, at))
  } else {
    :few_modes(LayerTakers.find(entries, layers, at))
  }
}

// Returns every trial that a player could make in this mode, in the keymap's order.
pub fn Controls.trials(self, mode: Text) -> List<Trial> {
  claim every trial in result { trial.is_true(@keymap, @model, mode) }
  claim every trial: Trial {
    if trial.is_true(@keymap, @model, mode) { result.has(trial) }
  }

  entries = @keymap.entries
  kind = @keymap.kind_of(mode)

  // What the shortcuts need to know of the entries so far: which apply here, and which of those
  // name this mode in their "in".
  var applies = List.filled(entries.size, false)
  var local = List<Int>(), trials = List<Trial>()
  trials.reserve(entries.size)
  for at, entry in entries {
    invariant every i, flag in applies { flag == (i < at and @keymap.covers(entries[i], mode)) }
    invariant every i in local { 0 <= i < at and @keymap.covers(entries[i], mode) }
    invariant every i in 0..at {
      if @keymap.covers(entries[i], mode) { entries[i].binding.modes is none or local.has(i) }
    }

    invariant every trial: Trial {
      if trial.tried < at and trial.is_true(@keymap, @model, mode) { trials.has(trial) }
    }

    if not entry.applies_in(mode, kind) { continue }
    applies[at] = true
    if @shortcuts[at] is some(shortcut) {
      fired = match shortcut {
        :many_modes(takers) => takers.fired(at, applies)
        :few_modes(takers) => takers.fired(entries, at, kind, local)
      }

      prove @keymap.fired(mode, entry.binding.press) == fired
      trials.push(Trial { tried: at, fired })
    }

    if entry.binding.modes is not none { local.push(at) }
  }

  trials
}
