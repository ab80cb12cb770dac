// Where a player is, and where they can go back to. This module defines what a move does.

pub type Move = to(Text) | open(Text) | back

// The mode that the move names.
pub fn Move.target(self) -> Text? {
  match self {
    :to(mode) | :open(mode) => mode
    :back => none
  }
}

// The opener has the most recently remembered mode, its opener has the one before, and so on.
pub data Position { mode: Text, opener: Frozen<Position>? = none }

pub fn Position.after(self, move: Move) -> Position {
  match move {
    :to(mode) => Position { ..self, mode }
    :open(mode) => if mode == @mode { self } else { Position { mode, opener: Frozen.of(self) } }
    :back => if @opener is some(opener) { opener.value } else { self }
  }
}

// How many modes are remembered.
pub spec fn Position.depth(self) -> Int {
  claim result >= 0

  if @opener is some(opener) { opener.depth() + 1 } else { 0 }
}
