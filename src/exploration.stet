// The modes that a player can reach on one model, and which of them lead on to the system menu.
import ./controls { Controls }
import ./keymap { Keymap }
import ./moves { all_switches, are_real, cover, is_entered, only_live_entries_fire }
import ./presses { Press }
import ./profiles { Model }
import ./search { Switch, Visit, is_closed, is_tree, search }

// The model can make these presses, and they take a player from one mode to the other.
pub spec fn leads(keymap: Keymap, model: Model, from: Text, presses: [Press], to: Text) -> Bool {
  every press in presses { model.can_make(press) } and keymap.follow(from, presses) == to
}

pub type Exploration {
  pub readonly keymap: Keymap,
  pub readonly model: Model,
  pub readonly controls: Controls,
  switches: List<Switch>,
  from_start: Map<Text, Visit>,
  to_menu: Map<Text, Visit>,  // A search from the menu, with each switch reversed.
}
  claim @controls.keymap == @keymap and @controls.model == @model
  claim are_real(@switches, @keymap, @model)
  claim every mode: Text {
    if is_entered(@keymap, mode) { cover(@switches, @keymap, @model, mode) }
  }
  claim is_tree(@from_start, @switches, @keymap.start) and is_closed(@from_start, @switches)
  claim is_tree(@to_menu, @switches.map(switch => switch.reversed()), @keymap.menu)
  claim is_closed(@to_menu, @switches.map(switch => switch.reversed()))

pub fn Exploration.new(keymap: Keymap, model: Model) -> Exploration {
  claim result.keymap == keymap and result.model == model

  controls = Controls.new(keymap, model)
  switches = all_switches(controls)
  from_start = search(switches, keymap.start)
  to_menu = search(switches.map(switch => switch.reversed()), keymap.menu)
  Exploration { keymap, model, controls, switches, from_start, to_menu }
}

pub fn Exploration.reaches(self, mode: Text) -> Bool { @from_start.has(mode) }

// Nearest first.
pub fn Exploration.reachable_modes(self) -> List<Text> {
  claim every mode: Text { result.has(mode) == @reaches(mode) }

  @from_start.keys()
}

pub fn Exploration.has_way_to_menu(self, mode: Text) -> Bool { @to_menu.has(mode) }

// Returns the fewest presses that take a player from the start to this mode.
pub fn Exploration.route_to(self, mode: Text) -> List<Press> {
  require @reaches(mode)
  claim leads(@keymap, @model, @keymap.start, result, mode)

  var backward = List<Press>(), current = mode
  while @from_start[current].by is some(switch) {
    invariant @reaches(current) and leads(@keymap, @model, current, backward.reversed(), mode)

    proof follow_first(@keymap, switch.from, switch.press, backward.reversed())
    prove (backward + [switch.press]).reversed() == [switch.press] + backward.reversed()
    backward.push(switch.press)
    current = switch.from
  }

  backward.reversed()
}

proof fn follow_first(keymap: Keymap, mode: Text, first: Press, rest: [Press]) {
  claim keymap.follow(mode, [first] + rest) == keymap.follow(keymap.after(mode, first), rest)

  if rest.size > 0 { follow_first(keymap, mode, first, rest[..rest.size - 1]) }
}

// The searches miss nothing: presses from a mode that was reached only lead to others that were,
// and they can't open a way to the menu where none was found.
pub proof fn nothing_is_missed(found: Exploration, from: Text, presses: [Press], to: Text) {
  require found.reaches(from), leads(found.keymap, found.model, from, presses, to)
  claim found.reaches(to)
  claim if to == found.keymap.menu or found.has_way_to_menu(to) { found.has_way_to_menu(from) }

  if presses.last() is some(last) {
    earlier = presses[..presses.size - 1]
    before = found.keymap.follow(from, earlier)
    nothing_is_missed(found, from, earlier, before)
    only_live_entries_fire(found.keymap, found.model, before, last)
    prove to == before or any switch in found.switches { switch.from == before and switch.to == to }
  }
}

// The presses that show that a way to the menu is real.
pub spec fn Exploration.way_to_menu(self, mode: Text) -> [Press] {
  require @has_way_to_menu(mode)
  claim leads(@keymap, @model, mode, result, @keymap.menu)
  claim every press in result { press.is_easy() }
  decreases @to_menu[mode].distance

  reversed = @to_menu[mode].by else return []
  rest = @way_to_menu(reversed.from)
  proof follow_first(@keymap, mode, reversed.press, rest)
  [reversed.press] + rest
}

// The presses that show that a mode which was reached really can be.
pub spec fn Exploration.way_from_start(self, mode: Text) -> [Press] {
  require @reaches(mode)
  claim leads(@keymap, @model, @keymap.start, result, mode)
  decreases @from_start[mode].distance

  switch = @from_start[mode].by else return []
  @way_from_start(switch.from) + [switch.press]
}
