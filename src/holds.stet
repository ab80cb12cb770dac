// Holds that leave a player too little time to let go, before another binding takes over.
import ./keymap { Keymap }
import ./positions { Position }
import ./presses { Press }
import ./profiles { Model }
import ./traps { Play, can_get, is_way }

// The press is the hold that was meant, let go from 1 to 199 ms late. Its number is kept apart from
// the code's limit, so that a slip in either fails the proof.
spec fn is_late(press: Press, meant: Press) -> Bool {
  press.buttons == meant.buttons
    and press.gesture is :hold(held)
    and meant.gesture is :hold(needed)
    and needed < held < needed + 200
}

// The press is a tap, or a hold that fires the same binding if it's let go late.
spec fn leaves_time(keymap: Keymap, mode: Text, press: Press) -> Bool {
  every late: Press {
    if is_late(late, press) { keymap.fired(mode, late) == keymap.fired(mode, press) }
  }
}

// Each press is easy, and leaves time to let go in the mode where it's made.
spec fn are_unhurried(keymap: Keymap, from: Position, presses: [Press]) -> Bool {
  last = presses.last() else return true
  earlier = presses[..presses.size - 1]
  are_unhurried(keymap, from, earlier)
    and last.is_easy()
    and leaves_time(keymap, keymap.follow(from, earlier).mode, last)
}

spec fn has_unhurried_way(keymap: Keymap, model: Model, from: Position) -> Bool {
  any play: Play {
    is_way(keymap, model, from, play.presses, :menu) and are_unhurried(keymap, from, play.presses)
  }
}

// Whatever a player has pressed, unhurried presses lead on to the system menu.
pub spec fn is_safe_unhurried(keymap: Keymap, model: Model) -> Bool {
  every position: Position {
    if can_get(keymap, model, position) { has_unhurried_way(keymap, model, position) }
  }
}
