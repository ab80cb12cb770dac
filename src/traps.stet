// Modes that a player can get into, and not get out of to the system menu. The menu
// that can't be left is a trap too, for a player whose goal is any other mode.
import ./exploration { Exploration, Goal, leads }
import ./keymap { Keymap }
import ./moves { switches_from }
import ./positions { Position }
import ./presses { Press }
import ./profiles { Model }
import ./spots { Spot, spots_in }

// The presses that lead from the start to a mode, and leave the player stuck there.
pub data Route {
  presses: List<Press>,
  mode: Text,
  depends_on_way_in: Bool = false,  // Other presses lead to this mode, and don't.
}

// Any number of presses, even more than a list in the code could hold.
pub spec data Play { presses: List<Press> }

// Some presses lead from the start to this position.
pub spec fn can_get(keymap: Keymap, model: Model, position: Position) -> Bool {
  any play: Play {
    leads(keymap, model, keymap.beginning(), play.presses, position)
  }
}

// Some presses lead from the start to this mode.
pub spec fn can_enter(keymap: Keymap, model: Model, mode: Text) -> Bool {
  any position: Position { position.mode == mode and can_get(keymap, model, position) }
}

// The model can make these presses, and they lead from this position to the goal.
spec fn is_way(keymap: Keymap, model: Model, from: Position, presses: [Press], goal: Goal) -> Bool {
  every press in presses { model.can_make(press) }
    and goal.is_met(keymap, keymap.follow(from, presses).mode)
}

spec fn has_way(keymap: Keymap, model: Model, from: Position, goal: Goal) -> Bool {
  any play: Play { is_way(keymap, model, from, play.presses, goal) }
}

// Whatever a player has pressed, there's a way to the goal.
pub spec fn is_safe(keymap: Keymap, model: Model, goal: Goal) -> Bool {
  every position: Position {
    if can_get(keymap, model, position) { has_way(keymap, model, position, goal) }
  }
}

spec fn has_easy_way(keymap: Keymap, model: Model, from: Position, goal: Goal) -> Bool {
  any play: Play {
    is_way(keymap, model, from, play.presses, goal)
      and every press in play.presses { press.is_easy() }
  }
}

// Whatever a player has pressed, easy presses lead on to the system menu.
pub spec fn is_easily_safe(keymap: Keymap, model: Model) -> Bool {
  every position: Position {
    if can_get(keymap, model, position) { has_easy_way(keymap, model, position, :menu) }
  }
}

// Some presses put the player in this mode with a way to the goal.
spec fn has_good_way_in(keymap: Keymap, model: Model, mode: Text, goal: Goal) -> Bool {
  any position: Position {
    position.mode == mode
      and can_get(keymap, model, position)
      and has_way(keymap, model, position, goal)
  }
}

// The route leads exactly to the mode that it names, and no presses lead on to the goal.
pub spec fn is_trap(keymap: Keymap, model: Model, route: Route, goal: Goal) -> Bool {
  position = keymap.follow(keymap.beginning(), route.presses)
  every press in route.presses { model.can_make(press) }
    and position.mode == route.mode
    and not has_way(keymap, model, position, goal)
    and route.depends_on_way_in == has_good_way_in(keymap, model, route.mode, goal)
}

// There's a route to each mode that a player can be in with no way to the goal.
pub spec fn has_every_trap(routes: [Route], keymap: Keymap, model: Model, goal: Goal) -> Bool {
  every position: Position {
    if can_get(keymap, model, position) and not has_way(keymap, model, position, goal) {
      any route in routes { route.mode == position.mode }
    }
  }
}

pub fn find_traps(found: Exploration) -> List<Route> {
  claim result.is_empty() == is_safe(found.keymap, found.model, found.goal)
  claim every route in result { is_trap(found.keymap, found.model, route, found.goal) }
  claim has_every_trap(result, found.keymap, found.model, found.goal)

  proof searches_are_exact(found)
  var traps = List<Route>(), listed = Set<Text>()
  for spot in found.visited_spots() {
    if found.has_way(spot) or not listed.add(spot.mode) { continue }
    depends_on_way_in =
      spots_in(spot.mode).any(other => found.visits(other) and found.has_way(other))
    traps.push(Route { presses: found.route_to(spot), mode: spot.mode, depends_on_way_in })
  }

  traps
}

// There's a route just when a player can be in the menu with no way to another mode.
pub spec fn is_the_closed_menu(finding: Route?, keymap: Keymap, model: Model) -> Bool {
  route = finding else return is_safe(keymap, model, :other_mode)
  route.mode == keymap.menu and is_trap(keymap, model, route, :other_mode)
}

// Returns a route to the system menu after which the player can't leave it, if there is one.
pub fn find_closed_menu(found: Exploration) -> Route? {
  claim is_the_closed_menu(result, found.keymap, found.model)

  // An exit that works whatever is remembered saves another search.
  menu = found.keymap.menu
  exits = switches_from(found.controls, menu)
  if exits.any(exit => exit.move.target() is some(to) and to != menu) { return none }

  find_traps(found.toward(:other_mode)).first()
}

pub proof fn searches_are_exact(found: Exploration) {
  spec keymap = found.keymap
  spec model = found.model
  spec goal = found.goal
  claim every mode: Text { found.reaches(mode) == can_enter(keymap, model, mode) }
  claim every spot: Spot {
    found.visits(spot) == any position: Position {
      can_get(keymap, model, position) and found.spot_of(position) == spot
    }
  }

  claim every position: Position {
    if can_get(keymap, model, position) {
      found.has_way(found.spot_of(position)) == has_way(keymap, model, position, goal)
    }
  }
}

pub proof fn safe_is_easily_safe(found: Exploration) {
  require found.goal is :menu
  claim if is_safe(found.keymap, found.model, :menu) { is_easily_safe(found.keymap, found.model) }

  searches_are_exact(found)
}
