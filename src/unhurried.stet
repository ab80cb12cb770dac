// If no tight hold loses its move, any way to the system menu can be made without one: the player
// uses the binding that takes over, which makes the same move.
import ./holds { TightHold, are_the_tight_holds, has_tight_holds_of, leaves_time }
import ./keymap { Keymap }
import ./moves { is_live, only_live_entries_fire }
import ./plays { Play, can_enter, can_get, can_go_on, is_safe, is_way }
import ./positions { Position }
import ./presses { Press }
import ./profiles { Model }

// Each press is easy, and leaves time to let go in the mode where it's made.
spec fn are_unhurried(keymap: Keymap, from: Position, presses: [Press]) -> Bool {
  last = presses.last() else return true
  earlier = presses[..presses.size - 1]
  are_unhurried(keymap, from, earlier)
    and last.is_easy()
    and leaves_time(keymap, keymap.follow(from, earlier).mode, last)
}

spec fn has_unhurried_way(keymap: Keymap, model: Model, from: Position) -> Bool {
  any play: Play {
    is_way(keymap, model, from, play.presses, :menu) and are_unhurried(keymap, from, play.presses)
  }
}

// Whatever a player has pressed, unhurried presses lead on to the system menu.
pub spec fn is_safe_unhurried(keymap: Keymap, model: Model) -> Bool {
  every position: Position {
    if can_get(keymap, model, position) { has_unhurried_way(keymap, model, position) }
  }
}

spec fn keep_their_moves(list: [TightHold], keymap: Keymap, model: Model) -> Bool {
  are_the_tight_holds(list, keymap, model) and every tight in list { not tight.loses_move }
}

pub proof fn safe_is_safe_unhurried(list: [TightHold], keymap: Keymap, model: Model) {
  claim if keep_their_moves(list, keymap, model) and is_safe(keymap, model, :menu) {
    is_safe_unhurried(keymap, model)
  }

  if not keep_their_moves(list, keymap, model) { return }
  prove every from: Position, play: Play {
    if can_get(keymap, model, from) and is_way(keymap, model, from, play.presses, :menu) {
      has_unhurried_way(keymap, model, from)
    }
  } by {
    shown_by(keymap, model, from, Play {
      presses: unhurried(list, keymap, model, from, play.presses),
    })
  }
}

proof fn shown_by(keymap: Keymap, model: Model, from: Position, play: Play) {
  require is_way(keymap, model, from, play.presses, :menu),
    are_unhurried(keymap, from, play.presses)
  claim has_unhurried_way(keymap, model, from)
}

// Unhurried presses that lead to the same position as these.
spec fn unhurried(
  list: [TightHold],
  keymap: Keymap,
  model: Model,
  from: Position,
  presses: [Press],
) -> [Press] {
  require keep_their_moves(list, keymap, model), can_get(keymap, model, from)
  require every press in presses { model.can_make(press) }
  claim every press in result { model.can_make(press) }
  claim keymap.follow(from, result) == keymap.follow(from, presses)
  claim are_unhurried(keymap, from, result)

  last = presses.last() else return []
  earlier = unhurried(list, keymap, model, from, presses[..presses.size - 1])
  mode = keymap.follow(from, earlier).mode
  at = keymap.fired(mode, last) else return earlier
  if keymap.entries[at].binding.move is none { return earlier }

  proof can_go_on(keymap, model, from, earlier)
  proof only_live_entries_fire(keymap, model, mode, last)
  press = stand_in(list, keymap, model, mode, at)
  prove (earlier + [press])[..earlier.size] == earlier
  earlier + [press]
}

// An unhurried press that makes this entry's move.
spec fn stand_in(list: [TightHold], keymap: Keymap, model: Model, mode: Text, at: Int) -> Press {
  require keep_their_moves(list, keymap, model), can_enter(keymap, model, mode)
  require is_live(keymap, model, mode, at), keymap.entries[at].binding.move is not none
  claim model.can_make(result) and result.is_easy() and leaves_time(keymap, mode, result)
  claim keymap.move_for(mode, result) == keymap.entries[at].binding.move
  decreases at

  prove has_tight_holds_of(list, keymap, model, mode)

  tight = list.first_where(own => own.mode == mode and own.hold == at)
    else return keymap.entries[at].binding.press
  prove list.has(tight) and tight.is_true(keymap, model)
  proof only_live_entries_fire(keymap, model, mode, tight.late_press(keymap, model))
  stand_in(list, keymap, model, mode, tight.by)
}
