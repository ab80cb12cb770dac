// A game's profile laid over the device's defaults. This module defines what a press does.
// The rules that follow from it are proved in keymap_rules.stet.
import ./bindings { Binding }
import ./positions { Move, Position }
import ./presses { Press }
import ./profiles { Device, Game }
import ./reserved { reserved_among }

// From the top down. Plain bindings are those that have no "in", and aren't reserved.
pub type Layer = reserved | game_mode | game_plain | device_mode | device_plain

// A system menu that's exclusive counts as exclusive.
pub type ModeKind = ordinary | menu | exclusive

// Reserved bindings have no "in", but no kind of mode may shut them out.
pub table lets_in(kind: ModeKind, layer: Layer) -> Bool {
  :menu      | :game_plain                  => false
  :exclusive | :game_plain or :device_plain => false
  _          | _                            => true
}

pub data Entry { layer: Layer, binding: Binding }

pub fn Entry.is_from_game(self) -> Bool { @layer is :game_mode | :game_plain }

pub fn Entry.applies_in(self, mode: Text, kind: ModeKind) -> Bool {
  @binding.applies_in(mode) and lets_in(kind, @layer)
}

pub data Keymap {
  modes: List<Text>,
  exclusive: Set<Text>,
  start: Text,
  menu: Text,
  entries: List<Entry>,  // By layer, and then by line.
}

pub fn Keymap.new(device: Device, game: Game) -> Keymap {
  claim result.menu == device.menu and result.start == (game.start else device.start)
  claim result.modes == device.modes + game.modes
  claim every mode: Text {
    result.exclusive.has(mode) == is_exclusive(device, game, mode)
  }

  spec reserved = reserved_among(device.bindings)
  claim result.entries.size >= reserved.size
  claim every at, binding in reserved { result.entries[at] == Entry { layer: :reserved, binding } }

  // No binding is dropped, added or moved, and each is marked with its own layer.
  claim result.entries
    == entries_of(:reserved, device, game)
      + entries_of(:game_mode, device, game)
      + entries_of(:game_plain, device, game)
      + entries_of(:device_mode, device, game)
      + entries_of(:device_plain, device, game)

  Keymap {
    modes: device.modes + game.modes,
    exclusive: device.exclusive.union(game.exclusive),
    start: game.start else device.start,
    menu: device.menu,
    entries: reserved_layer(device) + ordinary_layers(device, game),
  }
}

// Either file can make a mode exclusive.
pub spec fn is_exclusive(device: Device, game: Game, mode: Text) -> Bool {
  device.exclusive.has(mode) or game.exclusive.has(mode)
}

// The first reserved binding in the device's file whose combination this press makes.
pub spec fn reserved_for(device: Device, press: Press) -> Binding? {
  reserved = reserved_among(device.bindings)
  reserved[try reserved.find_where(binding => press.makes(binding.press))]
}

// The lines of the two files that belong in a layer.
spec fn written_in(layer: Layer, device: Device, game: Game) -> [Binding] {
  match layer {
    :reserved => reserved_among(device.bindings)
    :game_mode => game.bindings.filter(own => own.modes is not none)
    :game_plain => game.bindings.filter(own => own.modes is none)
    :device_mode => device.bindings.filter(own => not own.is_reserved and own.modes is not none)
    :device_plain => device.bindings.filter(own => not own.is_reserved and own.modes is none)
  }
}

spec fn entries_of(layer: Layer, device: Device, game: Game) -> [Entry] {
  written_in(layer, device, game).map(binding => Entry { layer, binding })
}

fn reserved_layer(device: Device) -> List<Entry> {
  as_layer(:reserved, device.bindings.filter(binding => binding.is_reserved))
}

fn ordinary_layers(device: Device, game: Game) -> List<Entry> {
  claim result
    == entries_of(:game_mode, device, game)
      + entries_of(:game_plain, device, game)
      + entries_of(:device_mode, device, game)
      + entries_of(:device_plain, device, game)

  defaults = device.bindings.filter(binding => not binding.is_reserved)
  prove defaults.filter(binding => binding.modes is not none)
    == written_in(:device_mode, device, game)
  prove defaults.filter(binding => binding.modes is none) == written_in(:device_plain, device, game)
  as_layer(:game_mode, game.bindings.filter(binding => binding.modes is not none))
    + as_layer(:game_plain, game.bindings.filter(binding => binding.modes is none))
    + as_layer(:device_mode, defaults.filter(binding => binding.modes is not none))
    + as_layer(:device_plain, defaults.filter(binding => binding.modes is none))
}

fn as_layer(layer: Layer, bindings: [Binding]) -> List<Entry> {
  claim result == bindings.map(binding => Entry { layer, binding })

  bindings.map(binding => Entry { layer, binding })
}

// An entry applies where its binding says, but a game's plain bindings stay out of the system menu,
// and both files' stay out of an exclusive mode.
pub spec fn Keymap.covers(self, entry: Entry, mode: Text) -> Bool {
  entry.binding.covers(mode)
    and not (entry.layer is :game_plain and mode == @menu)
    and not (entry.layer is :game_plain | :device_plain and @exclusive.has(mode))
}

// The entry fires on this press, unless another comes before it.
spec fn Keymap.answers(self, entry: Entry, mode: Text, press: Press) -> Bool {
  @covers(entry, mode) and press.makes(entry.binding.press)
}

pub fn Keymap.kind_of(self, mode: Text) -> ModeKind {
  if @exclusive.has(mode) { :exclusive } else if mode == @menu { :menu } else { :ordinary }
}

pub fn Keymap.applies(self, entry: Entry, mode: Text) -> Bool {
  claim result == @covers(entry, mode)

  entry.applies_in(mode, @kind_of(mode))
}

// A press fires the first entry that matches it, and no other. Returns that entry's index.
pub fn Keymap.fired(self, mode: Text, press: Press) -> Int? {
  claim if result is some(at) {
    0 <= at < @entries.size and @answers(@entries[at], mode, press)
  }

  claim every earlier in 0..(result else @entries.size) {
    not @answers(@entries[earlier], mode, press)
  }

  @entries.find_where(entry => @applies(entry, mode) and press.includes(entry.binding.press))
}

// The binding that a press fires.
pub spec fn Keymap.binding_for(self, mode: Text, press: Press) -> Binding? {
  @entries[try @fired(mode, press)].binding
}

// The move of the binding that a press fires.
pub fn Keymap.move_for(self, mode: Text, press: Press) -> Move? {
  @entries[try @fired(mode, press)].binding.move
}

// Where a player is after one press.
pub fn Keymap.after(self, position: Position, press: Press) -> Position {
  claim if @fired(position.mode, press) is some(at) and @entries[at].binding.move is some(move) {
    result == position.after(move)
  } else {
    result == position
  }

  move = @move_for(position.mode, press) else return position
  position.after(move)
}

// Where a player is after a sequence of presses.
pub spec fn Keymap.follow(self, position: Position, presses: [Press]) -> Position {
  last = presses.last() else return position
  @after(@follow(position, presses[..presses.size - 1]), last)
}

// The player starts with nothing remembered.
pub spec fn Keymap.beginning(self) -> Position { Position { mode: @start } }
