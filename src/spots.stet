// A player may have any number of modes remembered, so there are endless positions. But "back"
// only ever undoes an "open", so all that matters about what's remembered is whether the position
// that it returns to has a way on. That leaves two spots to search for each mode.
import ./moves { Switch }
import ./positions { Move }
import ./presses { Press }

pub data Spot { mode: Text, opener_has_way: Bool = false }

// `has_way` is whether this spot has a way on. A search doesn't follow "back", which only leads
// to where the player has already been.
pub fn Spot.after(self, move: Move, has_way: Bool) -> Spot? {
  match move {
    :to(mode) => Spot { ..self, mode }
    :open(mode) => if mode == @mode { self } else { Spot { mode, opener_has_way: has_way } }
    :back => none
  }
}

pub data Step { from: Spot, press: Frozen<Press>, to: Spot }

pub fn Step.reversed(self) -> Step { Step { from: @to, press: @press, to: @from } }

// The steps are just those that the switches make, if the spots in `with_way` have a way on.
pub spec fn are_the_steps(steps: [Step], switches: [Switch], with_way: Set<Spot>) -> Bool {
  every step in steps {
    any switch in switches {
      switch.from == step.from.mode
        and switch.press == step.press
        and step.from.after(switch.move, with_way.has(step.from)) == step.to
    }
  }
    and every switch in switches {
      every from: Spot {
        if from.mode == switch.from and from.after(switch.move, with_way.has(from)) is some(to) {
          steps.has(Step { from, press: switch.press, to })
        }
      }
    }
}

pub fn all_steps(switches: [Switch], with_way: Set<Spot>) -> List<Step> {
  claim are_the_steps(result, switches, with_way)

  switches.flat_map(switch => spots_in(switch.from).filter_map(from => {
    to = try from.after(switch.move, with_way.has(from))
    Step { from, press: switch.press, to }
  }))
}

pub fn spots_in(mode: Text) -> List<Spot> {
  claim every spot: Spot { result.has(spot) == (spot.mode == mode) }

  [Spot { mode }, Spot { mode, opener_has_way: true }]
}
