// Whatever a player does inside a mode that they've opened, the matching "back" undoes the "open".
import ./keymap { Keymap }
import ./positions { Position }
import ./presses { Press }

// How many of these presses open another mode, less how many go back. It counts the bindings that
// fire, and doesn't look at what's remembered.
spec fn left_open(keymap: Keymap, from: Position, presses: [Press]) -> Int {
  last = presses.last() else return 0
  earlier = presses[..presses.size - 1]
  mode = keymap.follow(from, earlier).mode
  left_open(keymap, from, earlier) + match keymap.move_for(mode, last) {
    some(:open(other)) => if other == mode { 0 } else { 1 }
    some(:back) => -1
    some(:to(_)) | none => 0
  }
}

// At no point have the presses gone back more often than they've opened a mode.
spec fn stay_inside(keymap: Keymap, from: Position, presses: [Press]) -> Bool {
  every count in 0..=presses.size { left_open(keymap, from, presses[..count]) >= 0 }
}

// A position includes all that's remembered, so that's restored too.
pub proof fn back_undoes_open(
  keymap: Keymap,
  from: Position,
  opening: Press,
  inside: [Press],
  closing: Press,
) {
  require keymap.move_for(from.mode, opening) is some(:open(mode)) and mode != from.mode

  spec opened = keymap.after(from, opening)

  require stay_inside(keymap, opened, inside), left_open(keymap, opened, inside) == 0

  spec last = keymap.follow(opened, inside)

  require keymap.move_for(last.mode, closing) is some(:back)

  claim keymap.after(last, closing) == from

  opener_is_kept(keymap, opened, inside, from)
}

// The position that's remembered below this many others.
spec fn opener_below(position: Position, below: Int) -> Position? {
  opener = try position.opener
  if below == 0 { opener.value } else { opener_below(opener.value, below - 1) }
}

proof fn opener_is_kept(keymap: Keymap, from: Position, presses: [Press], opener: Position) {
  require opener_below(from, 0) == opener, stay_inside(keymap, from, presses)
  claim opener_below(keymap.follow(from, presses), left_open(keymap, from, presses)) == opener

  if presses.size > 0 {
    earlier = presses[..presses.size - 1]
    opener_is_kept(keymap, from, earlier, opener)
  }
}
