// Where presses can take a player of one model. Every finding's claims are written in these terms,
// which don't depend on how the checker searches.
import ./keymap { Keymap }
import ./positions { Position }
import ./presses { Press }
import ./profiles { Model }

// Any number of presses, even more than a list in the code could hold.
pub spec data Play { presses: List<Press> }

// The model can make these presses, and they take a player from one position to the other.
pub spec fn leads(
  keymap: Keymap,
  model: Model,
  from: Position,
  presses: [Press],
  to: Position,
) -> Bool {
  every press in presses { model.can_make(press) } and keymap.follow(from, presses) == to
}

// Some presses lead from the start to this position.
pub spec fn can_get(keymap: Keymap, model: Model, position: Position) -> Bool {
  any play: Play {
    leads(keymap, model, keymap.beginning(), play.presses, position)
  }
}

// Some presses lead from the start to this mode.
pub spec fn can_enter(keymap: Keymap, model: Model, mode: Text) -> Bool {
  any position: Position { position.mode == mode and can_get(keymap, model, position) }
}

// Where a player wants to get: to the system menu, or to any mode but that.
pub type Goal = menu | other_mode

pub spec fn Goal.is_met(self, keymap: Keymap, mode: Text) -> Bool {
  match self {
    :menu => mode == keymap.menu
    :other_mode => mode != keymap.menu
  }
}

// The model can make these presses, and they lead from this position to the goal.
pub spec fn is_way(
  keymap: Keymap,
  model: Model,
  from: Position,
  presses: [Press],
  goal: Goal,
) -> Bool {
  every press in presses { model.can_make(press) }
    and goal.is_met(keymap, keymap.follow(from, presses).mode)
}

pub spec fn has_way(keymap: Keymap, model: Model, from: Position, goal: Goal) -> Bool {
  any play: Play { is_way(keymap, model, from, play.presses, goal) }
}

// Whatever a player has pressed, there's a way to the goal.
pub spec fn is_safe(keymap: Keymap, model: Model, goal: Goal) -> Bool {
  every position: Position {
    if can_get(keymap, model, position) { has_way(keymap, model, position, goal) }
  }
}

pub proof fn can_go_on(keymap: Keymap, model: Model, from: Position, presses: [Press]) {
  require can_get(keymap, model, from), every press in presses { model.can_make(press) }
  claim can_get(keymap, model, keymap.follow(from, presses))

  prove every play: Play {
    if leads(keymap, model, keymap.beginning(), play.presses, from) {
      can_get(keymap, model, keymap.follow(from, presses))
    }
  } by {
    follow_both(keymap, keymap.beginning(), play.presses, presses)
  }
}

pub proof fn follow_both(keymap: Keymap, from: Position, first: [Press], rest: [Press]) {
  claim keymap.follow(from, first + rest) == keymap.follow(keymap.follow(from, first), rest)

  if rest.size > 0 { follow_both(keymap, from, first, rest[..rest.size - 1]) }
}

pub proof fn shown_by(keymap: Keymap, model: Model, play: Play) {
  require every press in play.presses { model.can_make(press) }
  claim can_get(keymap, model, keymap.follow(keymap.beginning(), play.presses))
}

pub proof fn way_shown_by(keymap: Keymap, model: Model, from: Position, play: Play, goal: Goal) {
  require is_way(keymap, model, from, play.presses, goal)
  claim has_way(keymap, model, from, goal)
}
