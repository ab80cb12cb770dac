// A binding says what a press does.
import ./options { Keyword, Mistake, Options, mistake }
import ./positions { Move }
import ./presses { Press }

pub data Place { file: Text, line: Int }

pub fn Place.describe(self) -> Text { "{@file}:{@line}" }

pub data Binding {
  press: Press,
  modes: List<Text>? = none,  // Its "in". The keymap says where one without it applies.
  action: Text? = none,
  move: Move? = none,
  is_reserved: Bool = false,
  place: Place,
} where press.is_bindable() and (not is_reserved or modes is none)

// The binding has no "in", or names this mode there.
pub spec fn Binding.covers(self, mode: Text) -> Bool {
  @modes is none or any named in (@modes else []) { named == mode }
}

// The binding has an "in", and names this mode there.
pub spec fn Binding.names(self, mode: Text) -> Bool {
  any named in (@modes else []) { named == mode }
}

// The binding is for this press, in this mode.
pub spec fn Binding.answers(self, mode: Text, press: Press) -> Bool {
  @covers(mode) and press.makes(@press)
}

pub fn Binding.applies_in(self, mode: Text) -> Bool {
  claim result == @covers(mode)

  if @modes is some(modes) { modes.has(mode) } else { true }
}

pub fn Binding.describe(self) -> Text { "{@press.describe()} ({@place.describe()})" }

const move_keys: List<Keyword> = [:to, :open, :back]

// Reads a line that has "tap" or "hold".
pub fn Binding.parse(options: Options, place: Place) -> Binding {
  if options.has(:tap) {
    options.allow_only(:tap, [:in_modes, :action, :to, :open, :back, :reserved])
  } else {
    options.allow_only(:hold, [:ms, :in_modes, :action, :to, :open, :back, :reserved])
  }

  moves = move_keys.filter(key => options.has(key))
  if moves is [first, second, ..] { fail mistake(second, "doesn't go with \"{first.word}\"") }
  if moves.is_empty() and not options.has(:action) {
    fail Mistake { message: `a binding needs "do", "to", "open" or "back"` }
  }

  // Otherwise a game could get around it by switching to another mode.
  if options.has(:reserved) and options.has(:in_modes) {
    fail mistake(:in_modes, `doesn't go with "reserved", which covers every mode`)
  }

  Binding {
    press: Press.parse(options),
    modes: if options.has(:in_modes) { options.names(:in_modes) } else { none },
    action: if options.has(:action) { options.name(:action) } else { none },
    move: parse_move(options),
    is_reserved: options.has(:reserved),
    place,
  }
}

fn parse_move(options: Options) -> Move? {
  if options.has(:to) { return :to(options.name(:to)) }
  if options.has(:open) { return :open(options.name(:open)) }
  if options.has(:back) { :back } else { none }
}
