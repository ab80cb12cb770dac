// Modes that a player can get into, and not get out of to the system menu. The menu
// that can't be left is a trap too, for a player whose goal is any other mode.
import ./exploration {
  Exploration, Goal, beginning_is_seen, goal_has_way, leads, nothing_is_missed,
}
import ./keymap { Keymap }
import ./moves { switches_from }
import ./positions { Position }
import ./presses { Press }
import ./profiles { Model }
import ./spots { Spot, spots_in }

// The presses that lead from the start to a mode, and leave the player stuck there.
pub data Route {
  presses: List<Press>,
  mode: Text,
  depends_on_way_in: Bool = false,  // Other presses lead to this mode, and don't.
}

// Any number of presses, even more than a list in the code could hold.
pub spec data Play { presses: List<Press> }

// Some presses lead from the start to this position.
pub spec fn can_get(keymap: Keymap, model: Model, position: Position) -> Bool {
  any play: Play {
    leads(keymap, model, keymap.beginning(), play.presses, position)
  }
}

// Some presses lead from the start to this mode.
pub spec fn can_enter(keymap: Keymap, model: Model, mode: Text) -> Bool {
  any position: Position { position.mode == mode and can_get(keymap, model, position) }
}

// The model can make these presses, and they lead from this position to the goal.
pub spec fn is_way(
  keymap: Keymap,
  model: Model,
  from: Position,
  presses: [Press],
  goal: Goal,
) -> Bool {
  every press in presses { model.can_make(press) }
    and goal.is_met(keymap, keymap.follow(from, presses).mode)
}

spec fn has_way(keymap: Keymap, model: Model, from: Position, goal: Goal) -> Bool {
  any play: Play { is_way(keymap, model, from, play.presses, goal) }
}

// Whatever a player has pressed, there's a way to the goal.
pub spec fn is_safe(keymap: Keymap, model: Model, goal: Goal) -> Bool {
  every position: Position {
    if can_get(keymap, model, position) { has_way(keymap, model, position, goal) }
  }
}

// Some presses put the player in this mode with a way to the goal.
spec fn has_good_way_in(keymap: Keymap, model: Model, mode: Text, goal: Goal) -> Bool {
  any position: Position {
    position.mode == mode
      and can_get(keymap, model, position)
      and has_way(keymap, model, position, goal)
  }
}

// The route leads exactly to the mode that it names, and no presses lead on to the goal.
pub spec fn is_trap(keymap: Keymap, model: Model, route: Route, goal: Goal) -> Bool {
  position = keymap.follow(keymap.beginning(), route.presses)
  every press in route.presses { model.can_make(press) }
    and position.mode == route.mode
    and not has_way(keymap, model, position, goal)
    and route.depends_on_way_in == has_good_way_in(keymap, model, route.mode, goal)
}

// There's a route to each mode that a player can be in with no way to the goal.
pub spec fn has_every_trap(routes: [Route], keymap: Keymap, model: Model, goal: Goal) -> Bool {
  every position: Position {
    if can_get(keymap, model, position) and not has_way(keymap, model, position, goal) {
      any route in routes { route.mode == position.mode }
    }
  }
}

pub fn find_traps(found: Exploration) -> List<Route> {
  claim result.is_empty() == is_safe(found.keymap, found.model, found.goal)
  claim every route in result { is_trap(found.keymap, found.model, route, found.goal) }
  claim has_every_trap(result, found.keymap, found.model, found.goal)

  spec keymap = found.keymap
  spec model = found.model
  spots = found.visited_spots()
  var traps = List<Route>(), listed = Set<Text>()
  for at, spot in spots {
    invariant every route in traps { is_trap(keymap, model, route, found.goal) }
    invariant every mode in listed {
      any route in traps { route.mode == mode }
    }

    invariant every earlier in spots[..at] { found.has_way(earlier) or listed.has(earlier.mode) }

    if not found.has_way(spot) and listed.add(spot.mode) { traps.push(trap_at(found, spot)) }
  }

  prove every position: Position {
    if can_get(keymap, model, position) and not has_way(keymap, model, position, found.goal) {
      listed.has(position.mode)
    }
  } by {
    position_is_judged(found, position)
    prove spots.has(found.spot_of(position))
  }

  if traps.first() is some(trap) {
    proof shown_by(keymap, model, Play { presses: trap.presses })
  }

  traps
}

fn trap_at(found: Exploration, spot: Spot) -> Route {
  proved require found.visits(spot) and not found.has_way(spot)
  claim result.mode == spot.mode and is_trap(found.keymap, found.model, result, found.goal)

  presses = found.route_to(spot)
  proof position_is_judged(found, found.keymap.follow(found.keymap.beginning(), presses))
  Route { presses, mode: spot.mode, depends_on_way_in: can_enter_safely(found, spot.mode) }
}

fn can_enter_safely(found: Exploration, mode: Text) -> Bool {
  spec keymap = found.keymap
  spec model = found.model
  claim result == has_good_way_in(keymap, model, mode, found.goal)

  prove every position: Position {
    if can_get(keymap, model, position) {
      found.visits(found.spot_of(position))
        and found.has_way(found.spot_of(position)) == has_way(keymap, model, position, found.goal)
    }
  } by {
    position_is_judged(found, position)
  }

  spots = spots_in(mode)
  good = spots.first_where(spot => found.visits(spot) and found.has_way(spot)) else return false
  proof visit_is_real(found, good)
  true
}

// There's a route just when a player can be in the menu with no way to another mode.
pub spec fn is_the_closed_menu(finding: Route?, keymap: Keymap, model: Model) -> Bool {
  route = finding else return is_safe(keymap, model, :other_mode)
  route.mode == keymap.menu and is_trap(keymap, model, route, :other_mode)
}

// Returns a route to the system menu after which the player can't leave it, if there is one.
pub fn find_closed_menu(found: Exploration) -> Route? {
  claim is_the_closed_menu(result, found.keymap, found.model)

  // Only in the menu is there any need of a way to another mode.
  prove every position: Position {
    position.mode == found.keymap.menu or has_way(found.keymap, found.model, position, :other_mode)
  } by {
    way_shown_by(found.keymap, found.model, position, Play { presses: [] }, :other_mode)
  }

  // An exit that works whatever is remembered saves another search.
  menu = found.keymap.menu
  exits = switches_from(found.controls, menu)
  if exits.first_where(own => own.move.target() is some(to) and to != menu) is some(exit) {
    prove exits.has(exit) and exit.from == menu
    prove found.keymap.move_for(menu, exit.press.value) == exit.move
    proof exit_is_a_way(found.keymap, found.model, exit.press.value)
    return none
  }

  find_traps(found.toward(:other_mode)).first()
}

proof fn exit_is_a_way(keymap: Keymap, model: Model, exit: Press) {
  require model.can_make(exit)
  require keymap.move_for(keymap.menu, exit)?.target() is some(to) and to != keymap.menu
  claim every position: Position {
    if position.mode == keymap.menu { has_way(keymap, model, position, :other_mode) }
  } by {
    prove keymap.follow(position, [exit]) == keymap.after(position, exit)
    way_shown_by(keymap, model, position, Play { presses: [exit] }, :other_mode)
  }
}

pub proof fn searches_are_exact(found: Exploration) {
  claim every mode: Text {
    found.reaches(mode) == can_enter(found.keymap, found.model, mode)
  }

  prove every position: Position {
    if can_get(found.keymap, found.model, position) { found.reaches(position.mode) }
  } by {
    position_is_judged(found, position)
  }

  prove every spot: Spot {
    if found.visits(spot) { can_enter(found.keymap, found.model, spot.mode) }
  } by {
    visit_is_real(found, spot)
  }
}

// Wherever a player gets to, its spot was visited, and says rightly whether there's a way on.
proof fn position_is_judged(found: Exploration, position: Position) {
  require can_get(found.keymap, found.model, position)

  spec keymap = found.keymap
  spec model = found.model
  spec spot = found.spot_of(position)
  claim found.visits(spot)
  claim found.has_way(spot) == has_way(keymap, model, position, found.goal)

  prove every play: Play {
    if leads(keymap, model, keymap.beginning(), play.presses, position) { found.has_seen(position) }
  } by {
    beginning_is_seen(found)
    nothing_is_missed(found, keymap.beginning(), play.presses)
  }

  prove found.has_seen(position)
  prove every play: Play {
    if is_way(keymap, model, position, play.presses, found.goal) { found.has_way(spot) }
  } by {
    nothing_is_missed(found, position, play.presses)
    goal_has_way(found, found.spot_of(keymap.follow(position, play.presses)))
  }

  if found.has_way(spot) {
    way_shown_by(
      keymap,
      model,
      position,
      Play { presses: found.way_on(position, spot) },
      found.goal,
    )
  }
}

proof fn visit_is_real(found: Exploration, spot: Spot) {
  require found.visits(spot)
  claim any position: Position {
    can_get(found.keymap, found.model, position) and found.spot_of(position) == spot
  }

  shown_by(found.keymap, found.model, Play { presses: found.way_from_start(spot) })
}

pub proof fn can_go_on(keymap: Keymap, model: Model, from: Position, presses: [Press]) {
  require can_get(keymap, model, from), every press in presses { model.can_make(press) }
  claim can_get(keymap, model, keymap.follow(from, presses))

  prove every play: Play {
    if leads(keymap, model, keymap.beginning(), play.presses, from) {
      can_get(keymap, model, keymap.follow(from, presses))
    }
  } by {
    follow_both(keymap, keymap.beginning(), play.presses, presses)
  }
}

proof fn follow_both(keymap: Keymap, from: Position, first: [Press], rest: [Press]) {
  claim keymap.follow(from, first + rest) == keymap.follow(keymap.follow(from, first), rest)

  if rest.size > 0 { follow_both(keymap, from, first, rest[..rest.size - 1]) }
}

proof fn shown_by(keymap: Keymap, model: Model, play: Play) {
  require every press in play.presses { model.can_make(press) }
  claim can_get(keymap, model, keymap.follow(keymap.beginning(), play.presses))
}

proof fn way_shown_by(keymap: Keymap, model: Model, from: Position, play: Play, goal: Goal) {
  require is_way(keymap, model, from, play.presses, goal)
  claim has_way(keymap, model, from, goal)
}
