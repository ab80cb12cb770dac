// Where a player is, and where they can go back to. This module defines what a move does.

pub type Move = to(Text) | open(Text) | back

// The mode that the move names.
pub fn Move.target(self) -> Text? {
  match self {
    :to(mode) | :open(mode) => mode
    :back => none
  }
}

// The opener has the most recently remembered mode, its opener has the one before, and so on.
pub data Position { mode: Text, opener: Frozen<Position>? = none }

pub fn Position.after(self, move: Move) -> Position {
  spec modes = @remembered()
  claim (result.mode, result.remembered()) == match move {
    :to(mode) => (mode, modes)
    :open(mode) => (mode, if mode == @mode { modes } else { modes + [@mode] })
    :back => (modes.last() else @mode, modes[..max(modes.size - 1, 0)])
  }

  match move {
    :to(mode) => Position { ..self, mode }
    :open(mode) => if mode == @mode { self } else { Position { mode, opener: Frozen.of(self) } }
    :back => if @opener is some(opener) { opener.value } else { self }
  }
}

// The remembered modes, with the most recent last.
pub spec fn Position.remembered(self) -> [Text] {
  if @opener is some(opener) { opener.remembered() + [opener.mode] } else { [] }
}

pub spec fn Position.depth(self) -> Int { @remembered().size }
