// The shortcut for an entry whose "in" names many modes. An entry's takers are the earlier ones
// whose combination its press makes. They're all listed once, so in each mode it only remains to
// find the first that applies there.
import ./keymap { Entry }

// Indexes in the keymap's entries.
pub type AllTakers { indexes: List<Int> }

// These are just the takers of the entry at this index, in order.
pub spec fn AllTakers.are_right(self, entries: [Entry], at: Int) -> Bool {
  require 0 <= at < entries.size

  press = entries[at].binding.press
  @indexes.is_sorted()
    and every taker in @indexes {
      0 <= taker < at and press.makes(entries[taker].binding.press)
    }
    and every earlier in 0..at {
      if press.makes(entries[earlier].binding.press) { @indexes.has(earlier) }
    }
}

pub fn AllTakers.find(entries: [Entry], at: Int) -> AllTakers {
  require 0 <= at < entries.size
  claim result.are_right(entries, at)

  press = entries[at].binding.press
  var indexes = List<Int>()
  for earlier, entry in entries[..at] {
    if press.includes(entry.binding.press) { indexes.push(earlier) }
  }

  AllTakers { indexes }
}

// Returns the index of the entry that the press of the one at `at` fires in a mode. `applies` says
// which of the earlier entries apply there.
pub fn AllTakers.fired(self, at: Int, applies: [Bool]) -> Int {
  @indexes.first_where(taker => applies[taker]) else at
}
