// The shortcut for an entry whose "in" names few modes, or that has no "in". An entry's takers are
// the earlier ones whose combination its press makes.
//
// Within a layer, the entries with no "in" all apply in the same modes. So only the first taker
// among them could ever fire, and it's found once. The entries that have an "in" are left to be
// compared in each mode that they name.
import ./keymap { Entry, Layer, ModeKind, lets_in }
import ./presses { Press }

// For each layer, the indexes of its entries that have no "in".
pub type Layers { indexes: List<List<Int>> }

pub spec fn Layers.are_right(self, entries: [Entry]) -> Bool {
  @indexes.size == Layer.all.size
    and every number, list in @indexes { is_layer(list, entries, Layer.all[number]) }
}

spec fn is_layer(list: [Int], entries: [Entry], layer: Layer) -> Bool {
  list.is_sorted()
    and every at in list {
      0 <= at < entries.size and entries[at].binding.modes is none and entries[at].layer == layer
    }
    and every at, entry in entries {
      if entry.binding.modes is none and entry.layer == layer { list.has(at) }
    }
}

pub fn Layers.find(entries: [Entry]) -> Layers {
  claim result.are_right(entries)

  Layers { indexes: Layer.all.map(layer => find_layer(entries, layer)) }
}

fn find_layer(entries: [Entry], layer: Layer) -> List<Int> {
  claim is_layer(result, entries, layer)

  var list = List<Int>()
  for at, entry in entries {
    if entry.layer == layer and entry.binding.modes is none { list.push(at) }
  }

  list
}

// Indexes in the keymap's entries, with at most one from each layer.
pub type LayerTakers { indexes: List<Int> }

// The first entry has no "in", and is a taker of the second.
spec fn is_taker(entries: [Entry], taker: Int, at: Int) -> Bool {
  0 <= taker < at < entries.size
    and entries[taker].binding.modes is none
    and entries[at].binding.press.makes(entries[taker].binding.press)
}

// The list has this taker, or an earlier one that applies wherever this one does.
spec fn accounts_for(list: [Int], entries: [Entry], taker: Int) -> Bool {
  any listed in list {
    0 <= listed <= taker < entries.size
      and (entries[listed].layer is :reserved or entries[listed].layer == entries[taker].layer)
  }
}

pub spec fn LayerTakers.are_right(self, entries: [Entry], at: Int) -> Bool {
  every taker in @indexes { is_taker(entries, taker, at) } and every taker in 0..at {
    if is_taker(entries, taker, at) { accounts_for(@indexes, entries, taker) }
  }
}

pub fn LayerTakers.find(entries: [Entry], layers: Layers, at: Int) -> LayerTakers {
  require 0 <= at < entries.size
  proved require layers.are_right(entries)
  claim result.are_right(entries, at)

  var indexes = List<Int>(), limit = at
  for done, candidates in layers.indexes {
    invariant limit == at or (indexes.has(limit) and entries[limit].layer is :reserved)
    invariant every taker in 0..at {
      if is_taker(entries, taker, at) and Int(entries[taker].layer) < done {
        accounts_for(indexes, entries, taker)
      }
    }

    taker = first_taker(entries, candidates, entries[at].binding.press, limit) else continue
    indexes.push(taker)

    // A reserved taker applies in every mode, so nothing after it could ever fire.
    if entries[taker].layer is :reserved { limit = taker }
  }

  LayerTakers { indexes }
}

// Returns the index of the entry that the press of the one at `at` fires in a mode of this kind.
// `local` has the earlier entries that name that mode in their "in".
pub fn LayerTakers.fired(self, entries: [Entry], at: Int, kind: ModeKind, local: [Int]) -> Int {
  proved require 0 <= at < entries.size and @are_right(entries, at)
  proved require local.is_sorted() and every index in local { 0 <= index < at }
  claim result == at or (result < at and could_fire(entries, result, at, kind, local))
  claim every earlier in 0..result { not could_fire(entries, earlier, at, kind, local) }

  var first = at
  for done, taker in @indexes {
    invariant every seen in @indexes[..done] {
      if lets_in(kind, entries[seen].layer) { first <= seen }
    }

    if lets_in(kind, entries[taker].layer) { first = min(first, taker) }
  }

  // Only the first match fires, so a local entry matters only if it comes before that one.
  first_taker(entries, local, entries[at].binding.press, first) else first
}

// The first entry matches the second's press, and applies in the mode that `local` is for.
spec fn could_fire(entries: [Entry], other: Int, at: Int, kind: ModeKind, local: [Int]) -> Bool {
  0 <= other < at < entries.size
    and entries[at].binding.press.makes(entries[other].binding.press)
    and (local.has(other)
      or (entries[other].binding.modes is none and lets_in(kind, entries[other].layer)))
}

// Returns the first of the candidates before `limit` whose combination the press makes.
fn first_taker(entries: [Entry], candidates: [Int], press: Press, limit: Int) -> Int? {
  proved require candidates.is_sorted() and every at in candidates { 0 <= at < entries.size }
  claim if result is some(taker) {
    taker < limit and candidates.has(taker) and press.makes(entries[taker].binding.press)
  }

  claim every at in candidates {
    if at < (result else limit) { not press.makes(entries[at].binding.press) }
  }

  for at in candidates {
    if at >= limit { break }
    if press.includes(entries[at].binding.press) { return at }
  }

  none
}
