// An "open" after which no presses lead back to the mode where it fired.
//
// There are two kinds of way back: switch to a mode that has a "back", or go around by any "to" and
// "open". Neither depends on what was remembered before the "open", so modes are all that matters.
import graph
import ./exploration { Exploration }
import ./moves { Switch, entered_modes, live_entries }
import ./spots { Spot }

// `entry` is a position in the keymap's entries.
pub data OneWayOpen { mode: Text, entry: Int, opened: Text }

data WaysBack {
  closable: Set<Text>,    // The modes from which switching leads to a "back".
  ranks: Map<Text, Int>,  // No "to" or "open" leads to a higher rank.
}

pub fn find_one_way_opens(found: Exploration) -> List<OneWayOpen> {
  ways = WaysBack {
    closable: closable_modes(found.switches),
    ranks: rank_modes(entered_modes(found.keymap), found.switches),
  }

  // A switch stands for every entry that makes its move, so the other modes needn't be tried again.
  suspects = Set.of(found.switches.filter_map(switch => {
    :open(opened) = switch.move else return none
    if is_one_way(found, ways, switch.from, opened) { switch.from } else { none }
  }))

  modes = found.reachable_modes().filter(mode => suspects.has(mode))
  modes.flat_map(mode => one_way_opens_in(found, ways, mode))
}

fn one_way_opens_in(found: Exploration, ways: WaysBack, mode: Text) -> List<OneWayOpen> {
  live_entries(found.controls, mode).filter_map(entry => {
    some(:open(opened)) = found.keymap.entries[entry].binding.move else return none
    if is_one_way(found, ways, mode, opened) { OneWayOpen { mode, entry, opened } } else { none }
  })
}

fn is_one_way(found: Exploration, ways: WaysBack, mode: Text, opened: Text) -> Bool {
  not ways.closable.has(opened)
    and ways.ranks[opened] < ways.ranks[mode]
    and opened != found.keymap.menu
    and found.has_way(Spot { mode: opened })
}

fn closable_modes(switches: [Switch]) -> Set<Text> {
  backs = switches.filter(switch => switch.move is :back).map(switch => switch.from)
  arrivals = switches.filter(switch => switch.move is :to(_)).group_by(switch => switch.move)
  graph.reachable(backs, mode => (arrivals.get(:to(mode)) else []).map(switch => switch.from))
}

// Two modes have the same rank just if each leads to the other.
fn rank_modes(modes: [Text], switches: [Switch]) -> Map<Text, Int> {
  edges = switches.filter_map(switch => (switch.from, try switch.move.target()))
  var ranks = Map<Text, Int>()
  for rank, group in graph.strongly_connected_components(modes, edges) {
    for mode in group { ranks[mode] = rank }
  }

  ranks
}
