// Holds that leave a player too little time to let go, before another binding takes over.
import ./controls { Controls }
import ./exploration { Exploration }
import ./keymap { Entry, Keymap }
import ./moves { live_entries }
import ./positions { Position }
import ./presses { Press }
import ./profiles { Model }
import ./traps { Play, can_get, is_way }

const time_to_let_go_ms = 200

// `hold` and `by` are positions in the keymap's entries.
pub data TightHold {
  mode: Text,
  hold: Int,
  by: Int,           // The entry that takes over soonest.
  spare_ms: Int,     // How soon that is.
  loses_move: Bool,  // The hold has a move, and the other lacks that same move.
}

pub fn find_tight_holds(found: Exploration) -> List<TightHold> {
  entries = found.keymap.entries
  times = entries.map(entry => entry.binding.press.held_ms())
  rivals = List.filled_by(entries.size, at => find_rivals(entries, times, at))

  // Most files have no two holds that close, which saves trying every mode again.
  if rivals.all(list => list.is_empty()) { return [] }
  found.reachable_modes().flat_map(mode => tight_holds_in(found.controls, rivals, mode))
}

// Returns the earlier entries that this one's press matches only if it's let go late, soonest
// first.
fn find_rivals(entries: [Entry], times: [Int], at: Int) -> List<Int> {
  press = entries[at].binding.press
  :hold(ms) = press.gesture else return []
  latest = Press { ..press, gesture: :hold(ms + time_to_let_go_ms - 1) }

  var rivals = List<Int>()
  for earlier in 0..at {
    if times[earlier] > ms and latest.includes(entries[earlier].binding.press) {
      rivals.push(earlier)
    }
  }

  rivals.sorted_by(rival => (times[rival], rival))
}

fn tight_holds_in(controls: Controls, rivals: [List<Int>], mode: Text) -> List<TightHold> {
  entries = controls.keymap.entries
  live = live_entries(controls, mode)
  var can_fire = List.filled(entries.size, false)
  for at in live { can_fire[at] = true }

  live.filter_map(hold => {
    by = try rivals[hold].first_where(rival => can_fire[rival])
    shorter = entries[hold].binding
    longer = entries[by].binding
    TightHold {
      mode,
      hold,
      by,
      spare_ms: longer.press.held_ms() - shorter.press.held_ms(),
      loses_move: shorter.move is not none and longer.move != shorter.move,
    }
  })
}

// The press is the hold that was meant, let go from 1 to 199 ms late. Its number is kept apart from
// the code's limit, so that a slip in either fails the proof.
spec fn is_late(press: Press, meant: Press) -> Bool {
  press.buttons == meant.buttons
    and press.gesture is :hold(held)
    and meant.gesture is :hold(needed)
    and needed < held < needed + 200
}

// The press is a tap, or a hold that fires the same binding if it's let go late.
spec fn leaves_time(keymap: Keymap, mode: Text, press: Press) -> Bool {
  every late: Press {
    if is_late(late, press) { keymap.fired(mode, late) == keymap.fired(mode, press) }
  }
}

// Each press is easy, and leaves time to let go in the mode where it's made.
spec fn are_unhurried(keymap: Keymap, from: Position, presses: [Press]) -> Bool {
  last = presses.last() else return true
  earlier = presses[..presses.size - 1]
  are_unhurried(keymap, from, earlier)
    and last.is_easy()
    and leaves_time(keymap, keymap.follow(from, earlier).mode, last)
}

spec fn has_unhurried_way(keymap: Keymap, model: Model, from: Position) -> Bool {
  any play: Play {
    is_way(keymap, model, from, play.presses, :menu) and are_unhurried(keymap, from, play.presses)
  }
}

// Whatever a player has pressed, unhurried presses lead on to the system menu.
pub spec fn is_safe_unhurried(keymap: Keymap, model: Model) -> Bool {
  every position: Position {
    if can_get(keymap, model, position) { has_unhurried_way(keymap, model, position) }
  }
}
