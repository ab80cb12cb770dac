// A breadth-first search over the steps between spots.
import ./presses { Press }
import ./spots { Spot, Step }

// How the search first came to a spot. Only a root has no step.
pub data Visit { distance: Size, by: Step? }

// Every visited spot but the roots was entered by a step from one that's nearer to them.
pub spec fn is_tree(visits: Map<Spot, Visit>, steps: [Step], roots: [Spot]) -> Bool {
  every root in roots { visits.has(root) } and every spot, visit in visits {
    match visit.by {
      none => roots.has(spot)
      some(step) => steps.has(step)
        and step.to == spot
        and visits.get(step.from) is some(earlier)
        and earlier.distance < visit.distance
    }
  }
}

// No step leads from a visited spot to one that wasn't.
pub spec fn is_closed(visits: Map<Spot, Visit>, steps: [Step]) -> Bool {
  every step in steps {
    if visits.has(step.from) { visits.has(step.to) }
  }
}

// Returns the spots that the steps lead to from `roots`, nearest first.
pub fn search(steps: [Step], roots: [Spot]) -> Map<Spot, Visit> {
  claim is_tree(result, steps, roots)
  claim is_closed(result, steps)

  exits = by_origin(steps)
  var visits = Map.of(roots, root => (root, Visit { distance: 0, by: none }))
  var queue = visits.keys(), done = 0
  while done < queue.size {
    // The tree grows, and only a spot that's still queued may have a step that leaves it.
    invariant is_tree(visits, steps, roots)
    invariant every step in steps {
      if visits.has(step.from) { visits.has(step.to) or queue[done..].has(step.from) }
    }

    spot = copy queue[done]
    distance = visits[spot].distance + 1
    leaving = exits.get(spot) else []
    for at, step in leaving {
      invariant is_tree(visits, steps, roots)
      invariant visits.get(spot) is some(visit) and visit.distance < distance
      invariant every other in steps {
        if visits.has(other.from) { visits.has(other.to) or queue[done..].has(other.from) }
      }

      invariant every followed in leaving[..at] { visits.has(followed.to) }

      if visits.has(step.to) { continue }
      visits[step.to] = Visit { distance, by: step }
      queue.push(step.to)
    }

    done += 1
  }

  visits
}

fn by_origin(steps: [Step]) -> Map<Spot, List<Step>> {
  claim every step in steps { result.get(step.from) is some(group) and group.has(step) }
  claim every spot, group in result {
    every step in group { step.from == spot and steps.has(step) }
  }

  steps.group_by(step => step.from)
}
