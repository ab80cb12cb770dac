// Modes that a player can get into, and not get out of to the system menu.
import ./exploration { Exploration, leads, nothing_is_missed }
import ./keymap { Keymap }
import ./moves { is_live, only_live_entries_fire, switches_from }
import ./presses { Press }
import ./profiles { Model }

// The presses that lead from the start to a mode.
pub data Route { presses: List<Press>, mode: Text }

// Any number of presses, even more than a list in the code could hold.
pub spec data Play { presses: List<Press> }

pub spec fn can_get(keymap: Keymap, model: Model, from: Text, to: Text) -> Bool {
  any play: Play { leads(keymap, model, from, play.presses, to) }
}

// The system menu can be reached from every mode that can be reached.
pub spec fn is_safe(keymap: Keymap, model: Model) -> Bool {
  every mode: Text {
    if can_get(keymap, model, keymap.start, mode) { can_get(keymap, model, mode, keymap.menu) }
  }
}

// Easy presses lead from this mode to the system menu.
spec fn has_easy_way(keymap: Keymap, model: Model, mode: Text) -> Bool {
  any play: Play {
    leads(keymap, model, mode, play.presses, keymap.menu)
      and every press in play.presses { press.is_easy() }
  }
}

// Whatever a player has pressed, easy presses lead on to the system menu.
pub spec fn is_easily_safe(keymap: Keymap, model: Model) -> Bool {
  every mode: Text {
    if can_get(keymap, model, keymap.start, mode) { has_easy_way(keymap, model, mode) }
  }
}

// The route leads exactly to the mode that it names, and no presses lead from there to the menu.
pub spec fn is_trap(keymap: Keymap, model: Model, route: Route) -> Bool {
  leads(keymap, model, keymap.start, route.presses, route.mode)
    and not can_get(keymap, model, route.mode, keymap.menu)
}

// There's a route to each mode that a player can get into, and not out of to the menu.
pub spec fn has_every_trap(routes: [Route], keymap: Keymap, model: Model) -> Bool {
  every mode: Text {
    if can_get(keymap, model, keymap.start, mode)
        and not can_get(keymap, model, mode, keymap.menu) {
      any route in routes { route.mode == mode }
    }
  }
}

pub fn find_traps(found: Exploration) -> List<Route> {
  claim result.is_empty() == is_safe(found.keymap, found.model)
  claim every route in result { is_trap(found.keymap, found.model, route) }
  claim has_every_trap(result, found.keymap, found.model)

  proof searches_are_exact(found)
  found.reachable_modes()
    .filter(mode => not found.has_way_to_menu(mode))
    .map(mode => Route { presses: found.route_to(mode), mode })
}

// A player can get to the system menu, and then no press leaves it.
spec fn is_menu_closed(keymap: Keymap, model: Model) -> Bool {
  can_get(keymap, model, keymap.start, keymap.menu) and every press: Press {
    if model.can_make(press) { keymap.after(keymap.menu, press) == keymap.menu }
  }
}

// There's a route just when the menu is closed, and it leads there.
pub spec fn is_the_closed_menu(finding: Route?, keymap: Keymap, model: Model) -> Bool {
  route = finding else return not is_menu_closed(keymap, model)
  is_menu_closed(keymap, model)
    and route.mode == keymap.menu
    and leads(keymap, model, keymap.start, route.presses, route.mode)
}

// Returns the route to the system menu, if a player can get there and then can't leave it.
pub fn find_closed_menu(found: Exploration) -> Route? {
  claim is_the_closed_menu(result, found.keymap, found.model)

  menu = found.keymap.menu
  proof searches_are_exact(found)

  // The live entries stand for every press, so their switches are the only ways out.
  prove every press: Press {
    if found.model.can_make(press) and found.keymap.fired(menu, press) is some(at) {
      is_live(found.keymap, found.model, menu, at)
    }
  }

  if not found.reaches(menu) { return none }
  if switches_from(found.controls, menu).any(switch => switch.to != menu) { return none }
  Route { presses: found.route_to(menu), mode: menu }
}

pub proof fn searches_are_exact(found: Exploration) {
  spec keymap = found.keymap
  spec model = found.model
  claim every mode: Text {
    found.reaches(mode) == can_get(keymap, model, keymap.start, mode)
  }

  claim every mode: Text {
    if found.reaches(mode) {
      found.has_way_to_menu(mode) == can_get(keymap, model, mode, keymap.menu)
    }
  }

  prove every from: Text, play: Play, to: Text {
    if found.reaches(from) and leads(keymap, model, from, play.presses, to) {
      found.reaches(to) and (to != keymap.menu or found.has_way_to_menu(from))
    }
  } by {
    nothing_is_missed(found, from, play.presses, to)
  }

  prove every mode: Text {
    if found.has_way_to_menu(mode) { can_get(keymap, model, mode, keymap.menu) }
  } by {
    way_to_menu_is_real(found, mode)
  }

  prove every mode: Text {
    if found.reaches(mode) { can_get(keymap, model, keymap.start, mode) }
  } by {
    shown_by(keymap, model, keymap.start, Play { presses: found.way_from_start(mode) }, mode)
  }
}

pub proof fn safe_is_easily_safe(found: Exploration) {
  spec keymap = found.keymap
  spec model = found.model
  claim if is_safe(keymap, model) { is_easily_safe(keymap, model) }

  searches_are_exact(found)
  prove every mode: Text {
    if found.has_way_to_menu(mode) { has_easy_way(keymap, model, mode) }
  } by {
    way_to_menu_is_real(found, mode)
  }
}

proof fn way_to_menu_is_real(found: Exploration, mode: Text) {
  require found.has_way_to_menu(mode)
  claim can_get(found.keymap, found.model, mode, found.keymap.menu)
  claim has_easy_way(found.keymap, found.model, mode)

  shown_by(
    found.keymap,
    found.model,
    mode,
    Play { presses: found.way_to_menu(mode) },
    found.keymap.menu,
  )
}

proof fn shown_by(keymap: Keymap, model: Model, from: Text, play: Play, to: Text) {
  require leads(keymap, model, from, play.presses, to)
  claim can_get(keymap, model, from, to)
}
