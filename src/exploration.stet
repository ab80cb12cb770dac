// The spots that a player can reach on one model, and which of them have a way on to a goal.
import ./controls { Controls }
import ./keymap { Keymap }
import ./moves {
  Switch, all_switches, are_the_switches, entered_modes, is_entered, only_live_entries_fire,
}
import ./plays { Goal, follow_both }
import ./positions { Position }
import ./presses { Press }
import ./profiles { Model }
import ./search { Visit, is_closed, is_tree, search }
import ./spots { Spot, Step, all_steps, are_the_steps, spots_in }

pub type Exploration {
  pub readonly keymap: Keymap,
  pub readonly model: Model,
  pub readonly controls: Controls,
  pub readonly goal: Goal,
  pub readonly switches: List<Switch>,
  with_way: Set<Spot>,
  from_start: Map<Spot, Visit>,

  // What the two searches were given, and what the one from the ends found.
  forward: ProofOnly<List<Step>>,
  backward: ProofOnly<List<Step>>,
  ends: ProofOnly<List<Spot>>,
  to_ends: ProofOnly<Map<Spot, Visit>>,
}
  claim identical(@controls.keymap, @keymap) and @controls.model == @model
  claim are_the_switches(@switches, @keymap, @model)
  claim are_the_ends(@ends, @keymap, @switches, @goal)
  claim are_the_steps(@backward.map(step => step.reversed()), @switches, Set())
  claim is_tree(@to_ends, @backward, @ends) and is_closed(@to_ends, @backward)
  claim every spot: Spot { @with_way.has(spot) == @to_ends.has(spot) }
  claim are_the_steps(@forward, @switches, @with_way)
  claim is_tree(@from_start, @forward, [Spot { mode: @keymap.start }])
  claim is_closed(@from_start, @forward)

pub fn Exploration.new(keymap: Keymap, model: Model) -> Exploration {
  claim identical(result.keymap, keymap) and result.model == model and result.goal is :menu

  controls = Controls.new(keymap, model)
  explore(controls, all_switches(controls), :menu)
}

pub fn Exploration.toward(self, goal: Goal) -> Exploration {
  claim identical(result.keymap, @keymap) and result.model == @model and result.goal == goal

  explore(@controls, @switches, goal)
}

fn explore(take controls: Controls, take switches: List<Switch>, goal: Goal) -> Exploration {
  proved require are_the_switches(switches, controls.keymap, controls.model)
  claim identical(result.keymap, controls.keymap)
    and result.model == controls.model
    and result.goal == goal

  keymap = controls.keymap

  // A way on needn't come back from a mode that it opens, so this search can do without knowing
  // which openers have one.
  backward = all_steps(switches, Set()).map(step => step.reversed())
  ends = find_ends(keymap, switches, goal)
  to_ends = search(backward, ends)
  with_way = Set.of(to_ends.keys())

  forward = all_steps(switches, with_way)
  from_start = search(forward, [Spot { mode: keymap.start }])
  Exploration {
    keymap,
    model: controls.model,
    controls,
    goal,
    switches,
    with_way,
    from_start,
    forward: proof_only(forward),
    backward: proof_only(backward),
    ends: proof_only(ends),
    to_ends: proof_only(to_ends),
  }
}

// A search for a way on can stop at the goal, or where a press goes back to an opener that has one.
spec fn are_the_ends(ends: [Spot], keymap: Keymap, switches: [Switch], goal: Goal) -> Bool {
  every end in ends { is_end(end, keymap, switches, goal) } and every spot: Spot {
    if is_entered(keymap, spot.mode) and is_end(spot, keymap, switches, goal) { ends.has(spot) }
  }
}

spec fn is_end(spot: Spot, keymap: Keymap, switches: [Switch], goal: Goal) -> Bool {
  goal.is_met(keymap, spot.mode)
    or (spot.opener_has_way
      and any switch in switches { switch.from == spot.mode and switch.move is :back })
}

fn find_ends(keymap: Keymap, switches: [Switch], goal: Goal) -> List<Spot> {
  claim are_the_ends(result, keymap, switches, goal)

  modes = entered_modes(keymap).filter(mode => (mode == keymap.menu) == (goal is :menu))
  backs = switches.filter(switch => switch.move is :back)
  at_goal = modes.flat_map(mode => spots_in(mode))
  prove every spot: Spot { at_goal.has(spot) == modes.has(spot.mode) }
  going_back = backs.map(switch => Spot { mode: switch.from, opener_has_way: true })
  at_goal + going_back
}

pub fn Exploration.visits(self, spot: Spot) -> Bool { @from_start.has(spot) }

pub fn Exploration.has_way(self, spot: Spot) -> Bool { @with_way.has(spot) }

pub fn Exploration.reaches(self, mode: Text) -> Bool { spots_in(mode).any(spot => @visits(spot)) }

// Nearest first.
pub fn Exploration.visited_spots(self) -> List<Spot> {
  claim every spot: Spot { result.has(spot) == @visits(spot) }

  @from_start.keys()
}

// Nearest first.
pub fn Exploration.reachable_modes(self) -> List<Text> {
  claim every mode: Text { result.has(mode) == @reaches(mode) }

  Set.of(@visited_spots().map(spot => spot.mode)).into_list()
}

// The spot that stands for a position.
pub spec fn Exploration.spot_of(self, position: Position) -> Spot {
  claim result.mode == position.mode

  opener = position.opener else return Spot { mode: position.mode }
  Spot { mode: position.mode, opener_has_way: @has_way(@spot_of(opener.value)) }
}

// Returns the fewest presses that take a player from the start to this spot.
pub fn Exploration.route_to(self, spot: Spot) -> List<Press> {
  require @visits(spot)
  claim every press in result { @model.can_make(press) }
  claim @spot_of(@keymap.follow(@keymap.beginning(), result)) == spot

  var backward = List<Press>(), current = spot
  while @from_start[current].by is some(step) {
    invariant @visits(current)
    invariant @way_from_start(current) + backward.reversed() == @way_from_start(spot)

    prove (backward + [step.press.value]).reversed() == [step.press.value] + backward.reversed()
    backward.push(step.press.value)
    current = step.from
  }

  backward.reversed()
}

// The presses that show that a spot which was visited really can be.
pub spec fn Exploration.way_from_start(self, spot: Spot) -> [Press] {
  require @visits(spot)
  claim every press in result { @model.can_make(press) }
  claim @spot_of(@keymap.follow(@keymap.beginning(), result)) == spot
  decreases @from_start[spot].distance

  step = @from_start[spot].by else return []
  earlier = @way_from_start(step.from)
  proof step_is_real(self, @keymap.follow(@keymap.beginning(), earlier), step)
  earlier + [step.press.value]
}

proof fn step_is_real(found: Exploration, position: Position, step: Step) {
  require found.forward.has(step), found.spot_of(position) == step.from
  claim found.model.can_make(step.press.value)
  claim found.spot_of(found.keymap.after(position, step.press.value)) == step.to
}

// The spot is the position's own, or one that does without its opener.
spec fn Exploration.fits(self, spot: Spot, position: Position) -> Bool {
  spot.mode == position.mode and (not spot.opener_has_way or spot == @spot_of(position))
}

// The presses that show that a way on is real.
pub spec fn Exploration.way_on(self, position: Position, spot: Spot) -> [Press] {
  require @has_way(spot), @fits(spot, position)
  claim every press in result { @model.can_make(press) }
  claim @goal.is_met(@keymap, @keymap.follow(position, result).mode)
  decreases (if spot.opener_has_way { 1 + position.depth() } else { 0 }, @to_ends[spot].distance)

  if @goal.is_met(@keymap, spot.mode) { return [] }
  if @to_ends[spot].by is some(reversed) {
    press = reversed.press.value
    proof reversed_step_is_real(self, position, reversed)
    rest = @way_on(@keymap.after(position, press), reversed.from)
    proof follow_both(@keymap, position, [press], rest)
    return [press] + rest
  }

  // An end that isn't the goal has a press that goes back, to an opener that has a way on.
  back = @switches.first_where(own => own.from == spot.mode and own.move is :back) else return []
  opener = position.after(:back)
  prove @keymap.after(position, back.press.value) == opener and opener.depth() < position.depth()
  rest = @way_on(opener, @spot_of(opener))
  proof follow_both(@keymap, position, [back.press.value], rest)
  [back.press.value] + rest
}

proof fn reversed_step_is_real(found: Exploration, position: Position, reversed: Step) {
  require found.backward.has(reversed), found.fits(reversed.to, position)

  spec next = found.keymap.after(position, reversed.press.value)
  claim found.model.can_make(reversed.press.value)
  claim found.fits(reversed.from, next)
  claim if reversed.from.opener_has_way {
    reversed.to.opener_has_way and next.depth() == position.depth()
  }

  prove found.backward.map(step => step.reversed()).has(reversed.reversed())
}

// The search visited the position's spot, and that of each one that it can go back to.
pub spec fn Exploration.has_seen(self, position: Position) -> Bool {
  claim if result { @visits(@spot_of(position)) }

  @visits(@spot_of(position)) and match position.opener {
    none => true
    some(opener) => @has_seen(opener.value)
  }
}

// The searches miss nothing: presses from a position that was seen only lead to others that were,
// and they can't open a way on where none was found.
pub proof fn nothing_is_missed(found: Exploration, from: Position, presses: [Press]) {
  require found.has_seen(from), every press in presses { found.model.can_make(press) }

  spec to = found.keymap.follow(from, presses)
  claim found.has_seen(to)
  claim if found.has_way(found.spot_of(to)) { found.has_way(found.spot_of(from)) }

  if presses.last() is some(last) {
    earlier = presses[..presses.size - 1]
    nothing_is_missed(found, from, earlier)
    no_press_is_missed(found, found.keymap.follow(from, earlier), last)
  }
}

proof fn no_press_is_missed(found: Exploration, from: Position, press: Press) {
  require found.has_seen(from), found.model.can_make(press)

  spec to = found.keymap.after(from, press)
  claim found.has_seen(to)
  claim if found.has_way(found.spot_of(to)) { found.has_way(found.spot_of(from)) }

  visited_is_entered(found, found.spot_of(from))
  only_live_entries_fire(found.keymap, found.model, from.mode, press)
  if found.keymap.move_for(from.mode, press) is some(move) {
    prove any switch in found.switches { switch.from == from.mode and switch.move == move }
    if found.switches.first_where(own => own.from == from.mode and own.move == move)
        is some(switch) {
      no_switch_is_missed(found, found.spot_of(from), switch)
    }
  }
}

proof fn no_switch_is_missed(found: Exploration, spot: Spot, switch: Switch) {
  require found.visits(spot), found.switches.has(switch), switch.from == spot.mode
  claim if spot.after(switch.move, found.has_way(spot)) is some(next) { found.visits(next) }
  claim if spot.after(switch.move, false) is some(next) and found.has_way(next) {
    found.has_way(spot)
  }

  claim if switch.move is :back and spot.opener_has_way { found.has_way(spot) }

  visited_is_entered(found, spot)
  if spot.after(switch.move, false) is some(to) {
    step = Step { from: spot, press: switch.press, to }
    prove found.backward.has(step.reversed())
  }
}

pub proof fn goal_has_way(found: Exploration, spot: Spot) {
  require found.visits(spot), found.goal.is_met(found.keymap, spot.mode)
  claim found.has_way(spot)

  visited_is_entered(found, spot)
}

pub proof fn beginning_is_seen(found: Exploration) {
  claim found.has_seen(found.keymap.beginning())
}

proof fn visited_is_entered(found: Exploration, spot: Spot) {
  require found.visits(spot)
  claim is_entered(found.keymap, spot.mode)
  decreases found.from_start[spot].distance

  if found.from_start[spot].by is some(step) { visited_is_entered(found, step.from) }
}
