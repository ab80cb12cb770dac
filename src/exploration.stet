// The spots that a player can reach on one model, and which of them have a way on to a goal.
import ./controls { Controls }
import ./keymap { Keymap }
import ./moves { Switch, all_switches, are_the_switches, entered_modes, is_entered }
import ./positions { Position }
import ./presses { Press }
import ./profiles { Model }
import ./search { Visit, is_closed, is_tree, search }
import ./spots { Spot, Step, all_steps, are_the_steps, spots_in }

// The model can make these presses, and they take a player from one position to the other.
pub spec fn leads(
  keymap: Keymap,
  model: Model,
  from: Position,
  presses: [Press],
  to: Position,
) -> Bool {
  every press in presses { model.can_make(press) } and keymap.follow(from, presses) == to
}

// Where a player wants to get: to the system menu, or to any mode but that.
pub type Goal = menu | other_mode

pub spec fn Goal.is_met(self, keymap: Keymap, mode: Text) -> Bool {
  match self {
    :menu => mode == keymap.menu
    :other_mode => mode != keymap.menu
  }
}

pub type Exploration {
  pub readonly keymap: Keymap,
  pub readonly model: Model,
  pub readonly controls: Controls,
  pub readonly goal: Goal,
  switches: List<Switch>,
  with_way: Set<Spot>,
  from_start: Map<Spot, Visit>,

  // What the two searches were given, and what the one from the ends found.
  forward: ProofOnly<List<Step>>,
  backward: ProofOnly<List<Step>>,
  ends: ProofOnly<List<Spot>>,
  to_ends: ProofOnly<Map<Spot, Visit>>,
}
  claim @controls.keymap == @keymap and @controls.model == @model
  claim are_the_switches(@switches, @keymap, @model)
  claim are_the_ends(@ends, @keymap, @switches, @goal)
  claim are_the_steps(@backward.map(step => step.reversed()), @switches, Set())
  claim is_tree(@to_ends, @backward, @ends) and is_closed(@to_ends, @backward)
  claim every spot: Spot { @with_way.has(spot) == @to_ends.has(spot) }
  claim are_the_steps(@forward, @switches, @with_way)
  claim is_tree(@from_start, @forward, [Spot { mode: @keymap.start }])
  claim is_closed(@from_start, @forward)

pub fn Exploration.new(keymap: Keymap, model: Model) -> Exploration {
  claim result.keymap == keymap and result.model == model and result.goal is :menu

  controls = Controls.new(keymap, model)
  explore(controls, all_switches(controls), :menu)
}

pub fn Exploration.toward(self, goal: Goal) -> Exploration {
  claim result.keymap == @keymap and result.model == @model and result.goal == goal

  explore(@controls, @switches, goal)
}

fn explore(take controls: Controls, take switches: List<Switch>, goal: Goal) -> Exploration {
  proved require are_the_switches(switches, controls.keymap, controls.model)
  claim result.keymap == controls.keymap and result.model == controls.model and result.goal == goal

  keymap = controls.keymap

  // A way on needn't come back from a mode that it opens, so this search can do without knowing
  // which openers have one.
  backward = all_steps(switches, Set()).map(step => step.reversed())
  ends = find_ends(keymap, switches, goal)
  to_ends = search(backward, ends)
  with_way = Set.of(to_ends.keys())

  forward = all_steps(switches, with_way)
  from_start = search(forward, [Spot { mode: keymap.start }])
  Exploration {
    keymap,
    model: controls.model,
    controls,
    goal,
    switches,
    with_way,
    from_start,
    forward: proof_only(forward),
    backward: proof_only(backward),
    ends: proof_only(ends),
    to_ends: proof_only(to_ends),
  }
}

// A search for a way on can stop at the goal, or where a press goes back to an opener that has one.
spec fn are_the_ends(ends: [Spot], keymap: Keymap, switches: [Switch], goal: Goal) -> Bool {
  every end in ends { is_end(end, keymap, switches, goal) } and every spot: Spot {
    if is_entered(keymap, spot.mode) and is_end(spot, keymap, switches, goal) { ends.has(spot) }
  }
}

spec fn is_end(spot: Spot, keymap: Keymap, switches: [Switch], goal: Goal) -> Bool {
  goal.is_met(keymap, spot.mode)
    or (spot.opener_has_way
      and any switch in switches { switch.from == spot.mode and switch.move is :back })
}

fn find_ends(keymap: Keymap, switches: [Switch], goal: Goal) -> List<Spot> {
  claim are_the_ends(result, keymap, switches, goal)

  modes = entered_modes(keymap).filter(mode => (mode == keymap.menu) == (goal is :menu))
  backs = switches.filter(switch => switch.move is :back)
  modes.flat_map(spots_in) + backs.map(switch => Spot { mode: switch.from, opener_has_way: true })
}

pub fn Exploration.visits(self, spot: Spot) -> Bool { @from_start.has(spot) }

pub fn Exploration.has_way(self, spot: Spot) -> Bool { @with_way.has(spot) }

pub fn Exploration.reaches(self, mode: Text) -> Bool { spots_in(mode).any(spot => @visits(spot)) }

// Nearest first.
pub fn Exploration.visited_spots(self) -> List<Spot> {
  claim every spot: Spot { result.has(spot) == @visits(spot) }

  @from_start.keys()
}

// Nearest first.
pub fn Exploration.reachable_modes(self) -> List<Text> {
  claim every mode: Text { result.has(mode) == @reaches(mode) }

  Set.of(@visited_spots().map(spot => spot.mode)).into_list()
}

// The spot that stands for a position.
pub spec fn Exploration.spot_of(self, position: Position) -> Spot {
  claim result.mode == position.mode

  opener = position.opener else return Spot { mode: position.mode }
  Spot { mode: position.mode, opener_has_way: @has_way(@spot_of(opener.value)) }
}

// Returns the fewest presses that take a player from the start to this spot.
pub fn Exploration.route_to(self, spot: Spot) -> List<Press> {
  require @visits(spot)
  claim every press in result { @model.can_make(press) }
  claim @spot_of(@keymap.follow(@keymap.beginning(), result)) == spot

  var backward = List<Press>(), current = spot
  while @from_start[current].by is some(step) {
    backward.push(step.press.value)
    current = step.from
  }

  backward.reversed()
}
