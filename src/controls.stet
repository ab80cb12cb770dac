// What happens when a player of one model tries each binding's own press.
//
// Asking the keymap would compare every pair of bindings again in every mode. But those with no
// "in" are the same in all modes of a kind, so they're compared with each other just once.
// So is a binding whose "in" names many modes.
import ./keymap { Entry, Keymap, ModeKind, lets_in }
import ./presses { Press }
import ./profiles { Model }

// The press of the entry at `tried` fires the one at `fired`. Both are positions in the keymap.
pub data Trial { tried: Int, fired: Int }

// A player of this model could make the trial in this mode, and the keymap agrees with it.
pub spec fn Trial.is_true(self, keymap: Keymap, model: Model, mode: Text) -> Bool {
  0 <= @tried < keymap.entries.size
    and keymap.covers(keymap.entries[@tried], mode)
    and model.can_make(keymap.entries[@tried].binding.press)
    and keymap.fired(mode, keymap.entries[@tried].binding.press) == @fired
}

// The first earlier entry with no "in" that takes an entry's press, or else that entry itself.
data Fallback { in_exclusive: Int, in_menu: Int, elsewhere: Int }

pub type Controls {
  pub readonly keymap: Keymap,
  pub readonly model: Model,
  fallbacks: List<Fallback?>,  // One for each entry, which is none if the model lacks its buttons.
  takers: List<List<Int>?>,    // One for each entry, which is none unless it names many modes.
}
  claim @fallbacks.size == @keymap.entries.size
  claim every at, fallback in @fallbacks { is_fallback(fallback, @keymap.entries, @model, at) }
  claim @takers.size == @keymap.entries.size
  claim every at, takers in @takers {
    if takers is some(list) { are_the_takers(list, @keymap.entries, at) }
  }

// Beyond this many modes in its "in", it's quicker to compare a binding once with all the others.
const few_modes = 4

// The list has, in order, just the earlier entries whose combination this one's press makes.
spec fn are_the_takers(takers: [Int], entries: [Entry], at: Int) -> Bool {
  require 0 <= at < entries.size

  press = entries[at].binding.press
  takers.is_sorted()
    and every taker in takers {
      0 <= taker < at and press.makes(entries[taker].binding.press)
    }
    and every earlier in 0..at {
      if press.makes(entries[earlier].binding.press) { takers.has(earlier) }
    }
}

spec fn is_fallback(fallback: Fallback?, entries: [Entry], model: Model, at: Int) -> Bool {
  require 0 <= at < entries.size

  press = entries[at].binding.press
  first = fallback else return not model.can_make(press)
  model.can_make(press)
    and is_first_rival(first.in_exclusive, entries, at, :exclusive)
    and is_first_rival(first.in_menu, entries, at, :menu)
    and is_first_rival(first.elsewhere, entries, at, :ordinary)
}

spec fn is_first_rival(first: Int, entries: [Entry], at: Int, kind: ModeKind) -> Bool {
  require 0 <= at < entries.size

  press = entries[at].binding.press
  0 <= first <= at
    and (first == at or is_rival(entries[first], kind))
    and press.makes(entries[first].binding.press)
    and every earlier in 0..first {
      not is_rival(entries[earlier], kind) or not press.makes(entries[earlier].binding.press)
    }
}

// The entry has no "in", and applies in this kind of mode.
spec fn is_rival(entry: Entry, kind: ModeKind) -> Bool {
  entry.binding.modes is none and lets_in(kind, entry.layer)
}

pub fn Controls.new(keymap: Keymap, model: Model) -> Controls {
  claim identical(result.keymap, keymap) and result.model == model

  entries = keymap.entries
  var everywhere = List<Int>(), device_plain = List<Int>(), game_plain = List<Int>()
  var fallbacks = List<Fallback?>()
  for at, entry in entries {
    invariant every i in everywhere { 0 <= i < at and is_rival(entries[i], :exclusive) }
    invariant every i in device_plain { 0 <= i < at and is_rival(entries[i], :menu) }
    invariant every i in game_plain { 0 <= i < at and is_rival(entries[i], :ordinary) }
    invariant every i in 0..at { not is_rival(entries[i], :exclusive) or everywhere.has(i) }
    invariant every i in 0..at {
      not is_rival(entries[i], :menu) or everywhere.has(i) or device_plain.has(i)
    }

    invariant every i in 0..at {
      not is_rival(entries[i], :ordinary)
        or everywhere.has(i)
        or device_plain.has(i)
        or game_plain.has(i)
    }

    press = entry.binding.press
    if model.can_make(press) {
      in_exclusive = first_taker(entries, everywhere, press, at)
      in_menu = first_taker(entries, device_plain, press, in_exclusive)
      elsewhere = first_taker(entries, game_plain, press, in_menu)
      fallbacks.push(Fallback { in_exclusive, in_menu, elsewhere })
    } else {
      fallbacks.push(none)
    }

    if entry.binding.modes is not none { continue }
    match entry.layer {
      :game_plain => game_plain.push(at)
      :device_plain => device_plain.push(at)
      else => everywhere.push(at)
    }
  }

  takers = List.filled_by(entries.size, at => find_takers(entries, at))
  Controls { keymap, model, fallbacks, takers }
}

fn find_takers(entries: [Entry], at: Int) -> List<Int>? {
  require 0 <= at < entries.size
  claim if result is some(takers) { are_the_takers(takers, entries, at) }

  binding = entries[at].binding
  if (binding.modes else []).size <= few_modes { return none }
  var takers = List<Int>()
  for earlier in 0..at {
    if binding.press.includes(entries[earlier].binding.press) { takers.push(earlier) }
  }

  takers
}

// Returns every trial that a player could make in this mode, in the keymap's order.
pub fn Controls.trials(self, mode: Text) -> List<Trial> {
  claim every trial in result { trial.is_true(@keymap, @model, mode) }
  claim every trial: Trial {
    if trial.is_true(@keymap, @model, mode) { result.has(trial) }
  }

  entries = @keymap.entries
  kind = @keymap.kind_of(mode)
  applies = entries.map(entry => entry.applies_in(mode, kind))
  var local = List<Int>(), trials = List<Trial>()
  for at, entry in entries {
    invariant every i in local { 0 <= i < at and @keymap.covers(entries[i], mode) }
    invariant every i in 0..at {
      if @keymap.covers(entries[i], mode) { entries[i].binding.modes is none or local.has(i) }
    }

    invariant every trial: Trial {
      if trial.tried < at and trial.is_true(@keymap, @model, mode) { trials.has(trial) }
    }

    if not applies[at] { continue }
    if @fallbacks[at] is some(fallback) {
      fired = if @takers[at] is some(takers) {
        takers.first_where(taker => applies[taker]) else at
      } else {
        limit = match kind {
          :exclusive => fallback.in_exclusive
          :menu => fallback.in_menu
          :ordinary => fallback.elsewhere
        }

        prove is_first_rival(limit, entries, at, kind)
        first_taker(entries, local, entry.binding.press, limit)
      }

      prove @keymap.fired(mode, entry.binding.press) == fired
      trials.push(Trial { tried: at, fired })
    }

    if entry.binding.modes is not none { local.push(at) }
  }

  trials
}

// Returns the first of the rivals before `limit` whose combination the press makes, or else
// `limit`.
fn first_taker(entries: [Entry], rivals: [Int], press: Press, limit: Int) -> Int {
  proved require rivals.is_sorted() and every rival in rivals { 0 <= rival < entries.size }
  claim result == limit
    or (result < limit and rivals.has(result) and press.makes(entries[result].binding.press))
  claim every rival in rivals {
    result <= rival or not press.makes(entries[rival].binding.press)
  }

  for rival in rivals {
    if rival >= limit { break }
    if press.includes(entries[rival].binding.press) { return rival }
  }

  limit
}
