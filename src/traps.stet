// Modes that a player can get into, and not get out of to the system menu. The menu
// that can't be left is a trap too, for a player whose goal is any other mode.
import ./exactness { position_is_judged, visit_is_real }
import ./exploration { Exploration }
import ./keymap { Keymap }
import ./moves { switches_from }
import ./plays { Goal, Play, can_get, has_way, is_safe, shown_by, way_shown_by }
import ./positions { Position }
import ./presses { Press }
import ./profiles { Model }
import ./spots { Spot, spots_in }

// The presses that lead from the start to a mode, and leave the player stuck there.
pub data Route {
  presses: List<Press>,
  mode: Text,
  depends_on_way_in: Bool = false,  // Other presses lead to this mode, and don't.
}

// Some presses put the player in this mode with a way to the goal.
spec fn has_good_way_in(keymap: Keymap, model: Model, mode: Text, goal: Goal) -> Bool {
  any position: Position {
    position.mode == mode
      and can_get(keymap, model, position)
      and has_way(keymap, model, position, goal)
  }
}

// The route leads exactly to the mode that it names, and no presses lead on to the goal.
pub spec fn is_trap(keymap: Keymap, model: Model, route: Route, goal: Goal) -> Bool {
  position = keymap.follow(keymap.beginning(), route.presses)
  every press in route.presses { model.can_make(press) }
    and position.mode == route.mode
    and not has_way(keymap, model, position, goal)
    and route.depends_on_way_in == has_good_way_in(keymap, model, route.mode, goal)
}

// There's a route to each mode that a player can be in with no way to the goal.
pub spec fn has_every_trap(routes: [Route], keymap: Keymap, model: Model, goal: Goal) -> Bool {
  every position: Position {
    if can_get(keymap, model, position) and not has_way(keymap, model, position, goal) {
      any route in routes { route.mode == position.mode }
    }
  }
}

pub fn find_traps(found: Exploration) -> List<Route> {
  claim result.is_empty() == is_safe(found.keymap, found.model, found.goal)
  claim every route in result { is_trap(found.keymap, found.model, route, found.goal) }
  claim has_every_trap(result, found.keymap, found.model, found.goal)

  spec keymap = found.keymap
  spec model = found.model
  spots = found.visited_spots()
  var traps = List<Route>(), listed = Set<Text>()
  for at, spot in spots {
    invariant every route in traps { is_trap(keymap, model, route, found.goal) }
    invariant every mode in listed {
      any route in traps { route.mode == mode }
    }

    invariant every earlier in spots[..at] { found.has_way(earlier) or listed.has(earlier.mode) }

    if not found.has_way(spot) and listed.add(spot.mode) { traps.push(trap_at(found, spot)) }
  }

  prove every position: Position {
    if can_get(keymap, model, position) and not has_way(keymap, model, position, found.goal) {
      listed.has(position.mode)
    }
  } by {
    position_is_judged(found, position)
    prove spots.has(found.spot_of(position))
  }

  if traps.first() is some(trap) {
    proof shown_by(keymap, model, Play { presses: trap.presses })
  }

  traps
}

fn trap_at(found: Exploration, spot: Spot) -> Route {
  proved require found.visits(spot) and not found.has_way(spot)
  claim result.mode == spot.mode and is_trap(found.keymap, found.model, result, found.goal)

  presses = found.route_to(spot)
  proof position_is_judged(found, found.keymap.follow(found.keymap.beginning(), presses))
  Route { presses, mode: spot.mode, depends_on_way_in: can_enter_safely(found, spot.mode) }
}

fn can_enter_safely(found: Exploration, mode: Text) -> Bool {
  spec keymap = found.keymap
  spec model = found.model
  claim result == has_good_way_in(keymap, model, mode, found.goal)

  prove every position: Position {
    if can_get(keymap, model, position) {
      found.visits(found.spot_of(position))
        and found.has_way(found.spot_of(position)) == has_way(keymap, model, position, found.goal)
    }
  } by {
    position_is_judged(found, position)
  }

  spots = spots_in(mode)
  good = spots.first_where(spot => found.visits(spot) and found.has_way(spot)) else return false
  proof visit_is_real(found, good)
  true
}

// There's a route just when a player can be in the menu with no way to another mode.
pub spec fn is_the_closed_menu(finding: Route?, keymap: Keymap, model: Model) -> Bool {
  route = finding else return is_safe(keymap, model, :other_mode)
  route.mode == keymap.menu and is_trap(keymap, model, route, :other_mode)
}

// Returns a route to the system menu after which the player can't leave it, if there is one.
pub fn find_closed_menu(found: Exploration) -> Route? {
  claim is_the_closed_menu(result, found.keymap, found.model)

  // Only in the menu is there any need of a way to another mode.
  prove every position: Position {
    position.mode == found.keymap.menu or has_way(found.keymap, found.model, position, :other_mode)
  } by {
    way_shown_by(found.keymap, found.model, position, Play { presses: [] }, :other_mode)
  }

  // An exit that works whatever is remembered saves another search.
  menu = found.keymap.menu
  exits = switches_from(found.controls, menu)
  if exits.first_where(own => own.move.target() is some(to) and to != menu) is some(exit) {
    prove exits.has(exit) and exit.from == menu
    prove found.keymap.move_for(menu, exit.press.value) == exit.move
    proof exit_is_a_way(found.keymap, found.model, exit.press.value)
    return none
  }

  find_traps(found.toward(:other_mode)).first()
}

proof fn exit_is_a_way(keymap: Keymap, model: Model, exit: Press) {
  require model.can_make(exit)
  require keymap.move_for(keymap.menu, exit)?.target() is some(to) and to != keymap.menu
  claim every position: Position {
    if position.mode == keymap.menu { has_way(keymap, model, position, :other_mode) }
  } by {
    prove keymap.follow(position, [exit]) == keymap.after(position, exit)
    way_shown_by(keymap, model, position, Play { presses: [exit] }, :other_mode)
  }
}
