// An "open" after which no presses lead back to the mode where it fired.
//
// There are two kinds of way back: switch to a mode that has a "back", or go around by any "to" and
// "open". Neither depends on what was remembered before the "open", so modes are all that matters.
import graph
import ./exactness { searches_are_exact }
import ./exploration { Exploration }
import ./keymap { Keymap }
import ./moves { Switch, entered_modes, is_entered, is_live, live_entries, only_live_entries_fire }
import ./plays { Play, can_enter }
import ./positions { Position }
import ./presses { Press }
import ./profiles { Model }
import ./spots { Spot }

// `entry` is an index in the keymap's entries.
pub data OneWayOpen { mode: Text, entry: Int, opened: Text }

// The entry fires in this mode and opens the other, and then no presses lead to this mode again,
// whatever was remembered.
pub spec fn OneWayOpen.is_true(self, keymap: Keymap, model: Model) -> Bool {
  is_live(keymap, model, @mode, @entry)
    and keymap.entries[@entry].binding.move == :open(@opened)
    and never_returns(keymap, model, @mode, @opened)
}

spec fn never_returns(keymap: Keymap, model: Model, mode: Text, opened: Text) -> Bool {
  every from: Position, play: Play {
    if from.mode == mode and every press in play.presses { model.can_make(press) } {
      keymap.follow(from.after(:open(opened)), play.presses).mode != mode
    }
  }
}

data WaysBack {
  closable: Set<Text>,    // The modes from which switching leads to a "back".
  ranks: Map<Text, Int>,  // No "to" or "open" leads to a higher rank.
}

spec fn WaysBack.fit(self, switches: [Switch]) -> Bool {
  has_every_closable(@closable, switches) and never_rise(@ranks, switches)
}

pub fn find_one_way_opens(found: Exploration) -> List<OneWayOpen> {
  claim every open in result {
    open.is_true(found.keymap, found.model) and can_enter(found.keymap, found.model, open.mode)
  }

  proof searches_are_exact(found)
  ways = WaysBack {
    closable: closable_modes(found.switches),
    ranks: rank_modes(entered_modes(found.keymap), found.switches),
  }

  // A switch stands for every entry that makes its move, so the other modes needn't be tried again.
  suspects = Set.of(found.switches.filter_map(switch => {
    :open(opened) = switch.move else return none
    if is_one_way(found, ways, switch.from, opened) { switch.from } else { none }
  }))

  modes = found.reachable_modes().filter(mode => suspects.has(mode))
  modes.flat_map(mode => one_way_opens_in(found, ways, mode))
}

fn one_way_opens_in(found: Exploration, ways: WaysBack, mode: Text) -> List<OneWayOpen> {
  proved require ways.fit(found.switches)
  claim every open in result {
    open.is_true(found.keymap, found.model) and open.mode == mode
  }

  live_entries(found.controls, mode).filter_map(entry => {
    some(:open(opened)) = found.keymap.entries[entry].binding.move else return none
    if is_one_way(found, ways, mode, opened) { OneWayOpen { mode, entry, opened } } else { none }
  })
}

// Whether opening this mode gets a warning. If it can't be closed, nothing that's remembered can
// help, so the spot that does without its opener says whether the player is trapped instead.
fn is_one_way(found: Exploration, ways: WaysBack, mode: Text, opened: Text) -> Bool {
  proved require ways.fit(found.switches) and is_entered(found.keymap, opened)
  claim if result { never_returns(found.keymap, found.model, mode, opened) }

  proof cut_off_never_returns(found, ways, mode, opened)
  not ways.closable.has(opened)
    and ways.ranks[opened] < ways.ranks[mode]
    and opened != found.keymap.menu
    and found.has_way(Spot { mode: opened })
}

spec fn has_every_closable(closable: Set<Text>, switches: [Switch]) -> Bool {
  every switch in switches {
    if switch.move is :back or (switch.move is :to(mode) and closable.has(mode)) {
      closable.has(switch.from)
    }
  }
}

fn closable_modes(switches: [Switch]) -> Set<Text> {
  claim has_every_closable(result, switches)

  backs = switches.filter(switch => switch.move is :back).map(switch => switch.from)
  sources = sources_by_mode(switches)
  graph.reachable(backs, mode => sources.get(mode) else [])
}

// For each mode, those that have a "to" for it.
fn sources_by_mode(switches: [Switch]) -> Map<Text, List<Text>> {
  claim every switch in switches {
    if switch.move is :to(mode) { result.get(mode) is some(group) and group.has(switch.from) }
  }

  var sources = Map<Text, List<Text>>()
  for switch in switches {
    if switch.move is :to(mode) { sources.get_or_insert(mode, []).push(switch.from) }
  }

  sources
}

fn never_rise(ranks: Map<Text, Int>, switches: [Switch]) -> Bool {
  switches.all(switch => {
    target = switch.move.target() else return true
    ranks.get(switch.from) is some(from) and ranks.get(target) is some(to) and to <= from
  })
}

// Two modes have the same rank just if each leads to the other.
fn rank_modes(modes: [Text], switches: [Switch]) -> Map<Text, Int> {
  claim never_rise(result, switches)

  edges = switches.filter_map(switch => (switch.from, try switch.move.target()))
  var ranks = Map<Text, Int>()
  for rank, group in graph.strongly_connected_components(modes, edges) {
    for mode in group { ranks[mode] = rank }
  }

  // The library's answer isn't proved, so what the proof needs of it is checked.
  if not never_rise(ranks, switches) { panic("each group comes after those that it leads to") }
  ranks
}

// The player is in a mode of a lower rank than this, and can only go back to another such position.
spec fn WaysBack.is_below(self, keymap: Keymap, position: Position, rank: Int) -> Bool {
  is_entered(keymap, position.mode)
    and @ranks.get(position.mode) is some(own)
    and own < rank
    and (not @closable.has(position.mode)
      or (position.opener is some(opener) and @is_below(keymap, opener.value, rank)))
}

proof fn cut_off_never_returns(found: Exploration, ways: WaysBack, mode: Text, opened: Text) {
  require ways.fit(found.switches)

  spec keymap = found.keymap
  claim if ways.ranks.get(mode) is some(rank)
      and ways.is_below(keymap, Position { mode: opened }, rank) {
    never_returns(keymap, found.model, mode, opened)
  }

  rank = ways.ranks.get(mode) else return
  if not ways.is_below(keymap, Position { mode: opened }, rank) { return }
  prove every from: Position, play: Play {
    if from.mode == mode and every press in play.presses { found.model.can_make(press) } {
      keymap.follow(from.after(:open(opened)), play.presses).mode != mode
    }
  } by {
    presses_stay_below(found, ways, from.after(:open(opened)), play.presses, rank)
  }
}

proof fn presses_stay_below(
  found: Exploration,
  ways: WaysBack,
  from: Position,
  presses: [Press],
  rank: Int,
) {
  require ways.fit(found.switches), ways.is_below(found.keymap, from, rank)
  require every press in presses { found.model.can_make(press) }
  claim ways.is_below(found.keymap, found.keymap.follow(from, presses), rank)

  if presses.last() is some(last) {
    earlier = presses[..presses.size - 1]
    presses_stay_below(found, ways, from, earlier, rank)
    press_stays_below(found, ways, found.keymap.follow(from, earlier), last, rank)
  }
}

proof fn press_stays_below(
  found: Exploration,
  ways: WaysBack,
  from: Position,
  press: Press,
  rank: Int,
) {
  require ways.fit(found.switches), ways.is_below(found.keymap, from, rank)
  require found.model.can_make(press)
  claim ways.is_below(found.keymap, found.keymap.after(from, press), rank)

  only_live_entries_fire(found.keymap, found.model, from.mode, press)
}
