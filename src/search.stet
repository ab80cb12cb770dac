// A breadth-first search over mode switches.
import ./presses { Press }

pub data Switch { from: Text, press: Press, to: Text }

pub fn Switch.reversed(self) -> Switch { Switch { from: @to, press: @press, to: @from } }

// How the search first came to a mode. Only the root has no switch.
pub data Visit { distance: Size, by: Switch? }

// Every visited mode but the root was entered by a switch from one that's nearer to the root.
pub spec fn is_tree(visits: Map<Text, Visit>, switches: [Switch], root: Text) -> Bool {
  visits.has(root) and every mode, visit in visits {
    match visit.by {
      none => mode == root
      some(switch) => switches.has(switch)
        and switch.to == mode
        and visits.get(switch.from) is some(earlier)
        and earlier.distance < visit.distance
    }
  }
}

// No switch leads from a visited mode to one that wasn't.
pub spec fn is_closed(visits: Map<Text, Visit>, switches: [Switch]) -> Bool {
  every switch in switches {
    if visits.has(switch.from) { visits.has(switch.to) }
  }
}

// Returns the modes that the switches lead to from `root`, nearest first.
pub fn search(switches: [Switch], root: Text) -> Map<Text, Visit> {
  claim is_tree(result, switches, root)
  claim is_closed(result, switches)

  exits = by_origin(switches)
  var visits = Map<Text, Visit>(), queue: List<Text> = [root], done = 0
  visits[root] = Visit { distance: 0, by: none }
  while done < queue.size {
    invariant is_tree(visits, switches, root)
    invariant every queued in queue { visits.has(queued) }
    invariant every switch in switches {
      if visits.has(switch.from) { visits.has(switch.to) or queue[done..].has(switch.from) }
    }

    mode = copy queue[done]
    distance = visits[mode].distance + 1
    leaving = exits.get(mode) else []
    for at, switch in leaving {
      invariant is_tree(visits, switches, root)
      invariant visits.get(mode) is some(visit) and visit.distance < distance
      invariant done < queue.size and queue[done] == mode
      invariant every queued in queue { visits.has(queued) }
      invariant every other in switches {
        if visits.has(other.from) { visits.has(other.to) or queue[done..].has(other.from) }
      }

      invariant every followed in leaving[..at] { visits.has(followed.to) }

      if visits.has(switch.to) { continue }
      visits[switch.to] = Visit { distance, by: switch }
      queue.push(switch.to)
    }

    done += 1
  }

  visits
}

fn by_origin(switches: [Switch]) -> Map<Text, List<Switch>> {
  claim every switch in switches { result.get(switch.from) is some(group) and group.has(switch) }
  claim every mode, group in result {
    every switch in group { switch.from == mode and switches.has(switch) }
  }

  switches.group_by(switch => switch.from)
}
