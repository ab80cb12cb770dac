// Holds that leave a player too little time to let go, before another binding takes over.
import ./controls { Controls }
import ./exactness { searches_are_exact }
import ./exploration { Exploration }
import ./keymap { Entry, Keymap }
import ./moves { is_live, live_entries, only_live_entries_fire }
import ./plays { can_enter }
import ./presses { Press }
import ./profiles { Model }

const time_to_let_go_ms = 200

// `hold` and `by` are indexes in the keymap's entries.
pub data TightHold {
  mode: Text,
  hold: Int,
  by: Int,           // The entry that takes over soonest.
  spare_ms: Int,     // How soon that is.
  loses_move: Bool,  // The hold has a move, and the other lacks that same move.
}

// The press is the hold that was meant, with the same buttons, let go this many milliseconds late.
pub spec fn is_late(press: Press, meant: Press, by_ms: Int) -> Bool {
  press.buttons == meant.buttons
    and press.gesture is :hold(held)
    and meant.gesture is :hold(needed)
    and held == needed + by_ms
}

// The hold fires until it's `spare_ms` late, and then the other entry does. The 199 is kept apart
// from the code's limit, so that a slip in either fails the proof.
pub spec fn TightHold.is_true(self, keymap: Keymap, model: Model) -> Bool {
  if not (is_live(keymap, model, @mode, @hold) and 0 <= @by < @hold) { return false }
  own = keymap.entries[@hold].binding
  own.press.gesture is :hold(_)
    and 1 <= @spare_ms <= 199
    and @loses_move == (own.move is some(move) and keymap.entries[@by].binding.move != move)
    and every late: Press, by_ms: Int {
      if is_late(late, own.press, by_ms) and 0 <= by_ms <= @spare_ms {
        keymap.fired(@mode, late) == if by_ms < @spare_ms { @hold } else { @by }
      }
    }
}

// The press is a tap, or a hold that fires the same binding if it's let go up to 199 ms late.
pub spec fn leaves_time(keymap: Keymap, mode: Text, press: Press) -> Bool {
  every late: Press, by_ms: Int {
    if is_late(late, press, by_ms) and 1 <= by_ms <= 199 {
      keymap.fired(mode, late) == keymap.fired(mode, press)
    }
  }
}

// Each entry that can fire in this mode leaves time, or is in the list.
pub spec fn has_tight_holds_of(
  list: [TightHold],
  keymap: Keymap,
  model: Model,
  mode: Text,
) -> Bool {
  every at, entry in keymap.entries {
    if is_live(keymap, model, mode, at) and not leaves_time(keymap, mode, entry.binding.press) {
      any tight in list { tight.mode == mode and tight.hold == at }
    }
  }
}

// The list has just the tight holds of the modes that a player can get to.
pub spec fn are_the_tight_holds(list: [TightHold], keymap: Keymap, model: Model) -> Bool {
  every tight in list {
    tight.is_true(keymap, model) and can_enter(keymap, model, tight.mode)
  }
    and every mode: Text {
      if can_enter(keymap, model, mode) { has_tight_holds_of(list, keymap, model, mode) }
    }
}

pub fn find_tight_holds(found: Exploration) -> List<TightHold> {
  claim are_the_tight_holds(result, found.keymap, found.model)

  proof searches_are_exact(found)
  tight_holds_among(found.controls, found.reachable_modes())
}

fn tight_holds_among(controls: Controls, modes: [Text]) -> List<TightHold> {
  spec keymap = controls.keymap
  spec model = controls.model
  claim every tight in result { tight.is_true(keymap, model) and modes.has(tight.mode) }
  claim every mode in modes { has_tight_holds_of(result, keymap, model, mode) }

  entries = controls.keymap.entries
  times = entries.map(entry => entry.binding.press.held_ms())
  rivals = List.filled_by(entries.size, at => find_rivals(entries, times, at))

  // Most files have no two holds that close, which saves trying every mode again.
  if rivals.all(list => list.is_empty()) {
    prove every mode: Text, at: Int {
      if is_live(keymap, model, mode, at) { leaves_time(keymap, mode, entries[at].binding.press) }
    } by {
      prove rivals[at].is_empty() and are_the_rivals(rivals[at], entries, at)
    }

    return []
  }

  modes.flat_map(mode => tight_holds_in(controls, rivals, mode))
}

// An earlier entry that this one's press matches only if it's let go late.
spec fn is_rival(entries: [Entry], rival: Int, at: Int) -> Bool {
  if not (0 <= rival < at < entries.size) { return false }
  own = entries[at].binding.press
  other = entries[rival].binding.press
  own.gesture is :hold(ms)
    and ms < other.held_ms() < ms + time_to_let_go_ms
    and every button in other.buttons { own.buttons.has(button) }
}

// The first entry needs a shorter hold than the second, or the same and doesn't come after it.
spec fn is_as_soon(entries: [Entry], first: Int, second: Int) -> Bool {
  if not (0 <= first < entries.size and 0 <= second < entries.size) { return false }
  one = entries[first].binding.press.held_ms()
  other = entries[second].binding.press.held_ms()
  one < other or (one == other and first <= second)
}

spec fn are_the_rivals(list: [Int], entries: [Entry], at: Int) -> Bool {
  every rival in list { is_rival(entries, rival, at) }
    and every rival in 0..at {
      if is_rival(entries, rival, at) { list.has(rival) }
    }
    and every later in 0..list.size {
      every sooner in 0..=later { is_as_soon(entries, list[sooner], list[later]) }
    }
}

// Returns an entry's rivals, soonest first. They're the same in every mode, so they're found once.
fn find_rivals(entries: [Entry], times: [Int], at: Int) -> List<Int> {
  require 0 <= at < entries.size
  proved require times == entries.map(entry => entry.binding.press.held_ms())
  claim are_the_rivals(result, entries, at)

  press = entries[at].binding.press
  :hold(ms) = press.gesture else return []
  latest = Press { ..press, gesture: :hold(ms + time_to_let_go_ms - 1) }

  var rivals = List<Int>()
  for earlier in 0..at {
    invariant every rival in rivals { is_rival(entries, rival, at) }
    invariant every rival in 0..earlier {
      if is_rival(entries, rival, at) { rivals.has(rival) }
    }

    if times[earlier] > ms and latest.includes(entries[earlier].binding.press) {
      rivals.push(earlier)
    }
  }

  rivals.sorted_by(rival => (times[rival], rival))
}

fn tight_holds_in(controls: Controls, rivals: [List<Int>], mode: Text) -> List<TightHold> {
  spec keymap = controls.keymap
  spec model = controls.model
  proved require rivals.size == keymap.entries.size
  proved require every at, list in rivals { are_the_rivals(list, keymap.entries, at) }
  claim every tight in result { tight.is_true(keymap, model) and tight.mode == mode }
  claim has_tight_holds_of(result, keymap, model, mode)

  live = live_entries(controls, mode)
  var can_fire = List.filled(rivals.size, false)
  for done, at in live {
    invariant every i, flag in can_fire { flag == live[..done].has(i) }

    can_fire[at] = true
  }

  var holds = List<TightHold>()
  for done, hold in live {
    invariant every at in live[..done] {
      leaves_time(keymap, mode, keymap.entries[at].binding.press)
        or any tight in holds { tight.hold == at }
    }

    if try_late(controls, mode, can_fire, hold, rivals[hold]) is some(tight) { holds.push(tight) }
  }

  holds
}

// Returns what happens if a player lets go of this entry late, or none if it leaves time.
fn try_late(
  controls: Controls,
  mode: Text,
  can_fire: [Bool],
  hold: Int,
  rivals: [Int],
) -> TightHold? {
  spec keymap = controls.keymap
  spec model = controls.model
  proved require can_fire.size == keymap.entries.size
  proved require every at, flag in can_fire { flag == is_live(keymap, model, mode, at) }
  proved require is_live(keymap, model, mode, hold) and are_the_rivals(rivals, keymap.entries, hold)
  claim if result is some(tight) {
    tight.is_true(keymap, model) and tight.mode == mode and tight.hold == hold
  } else {
    leaves_time(keymap, mode, keymap.entries[hold].binding.press)
  }

  by = rivals.first_where(rival => can_fire[rival]) else return none

  proof soonest_rival_takes_over(keymap, model, mode, hold, by)
  shorter = controls.keymap.entries[hold].binding
  longer = controls.keymap.entries[by].binding
  TightHold {
    mode,
    hold,
    by,
    spare_ms: longer.press.held_ms() - shorter.press.held_ms(),
    loses_move: shorter.move is not none and longer.move != shorter.move,
  }
}

spec fn is_live_rival(keymap: Keymap, model: Model, mode: Text, rival: Int, at: Int) -> Bool {
  is_rival(keymap.entries, rival, at) and is_live(keymap, model, mode, rival)
}

proof fn only_rivals_take_over(
  keymap: Keymap,
  model: Model,
  mode: Text,
  at: Int,
  late: Press,
  by_ms: Int,
) {
  require is_live(keymap, model, mode, at)
  require is_late(late, keymap.entries[at].binding.press, by_ms), 0 <= by_ms <= 199
  claim keymap.fired(mode, late) is some(fired)
    and (fired == at or is_live_rival(keymap, model, mode, fired, at))

  only_live_entries_fire(keymap, model, mode, late)
}

proof fn soonest_rival_takes_over(keymap: Keymap, model: Model, mode: Text, at: Int, soonest: Int) {
  require is_live(keymap, model, mode, at), is_live_rival(keymap, model, mode, soonest, at)
  require every rival in 0..at {
    if is_live_rival(keymap, model, mode, rival, at) { is_as_soon(keymap.entries, soonest, rival) }
  }

  spec press = keymap.entries[at].binding.press
  spec spare_ms = keymap.entries[soonest].binding.press.held_ms() - press.held_ms()
  claim every late: Press, by_ms: Int {
    if is_late(late, press, by_ms) and 0 <= by_ms <= spare_ms {
      keymap.fired(mode, late) == if by_ms < spare_ms { at } else { soonest }
    }
  } by {
    only_rivals_take_over(keymap, model, mode, at, late, by_ms)
  }
}

// A player can get to a mode where letting go of a hold a little late loses its move.
pub spec fn can_lose_move(keymap: Keymap, model: Model) -> Bool {
  any tight: TightHold {
    tight.loses_move and tight.is_true(keymap, model) and can_enter(keymap, model, tight.mode)
  }
}

pub proof fn lost_moves_are_listed(list: [TightHold], keymap: Keymap, model: Model) {
  require are_the_tight_holds(list, keymap, model)
  claim can_lose_move(keymap, model) == any tight in list { tight.loses_move }

  prove every tight: TightHold {
    if tight.is_true(keymap, model) and can_enter(keymap, model, tight.mode) { list.has(tight) }
  } by {
    true_hold_is_listed(tight, list, keymap, model)
  }
}

proof fn true_hold_is_listed(tight: TightHold, list: [TightHold], keymap: Keymap, model: Model) {
  require tight.is_true(keymap, model), has_tight_holds_of(list, keymap, model, tight.mode)
  require every other in list { other.is_true(keymap, model) }
  claim list.has(tight)

  press = keymap.entries[tight.hold].binding.press
  prove is_late(tight.late_press(keymap, model), press, tight.spare_ms)
  if list.first_where(own => own.mode == tight.mode and own.hold == tight.hold) is some(other) {
    prove is_late(other.late_press(keymap, model), press, other.spare_ms)
  }
}

// The shortest press that fires the other entry.
pub spec fn TightHold.late_press(self, keymap: Keymap, model: Model) -> Press {
  require @is_true(keymap, model)
  claim is_late(result, keymap.entries[@hold].binding.press, @spare_ms)
  claim model.can_make(result) and keymap.fired(@mode, result) == @by

  press = keymap.entries[@hold].binding.press
  Press { ..press, gesture: :hold(press.held_ms() + @spare_ms) }
}
