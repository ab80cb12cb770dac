// What a player does with the buttons.
import ./options { Keyword, Options, mistake, quoted }

const max_buttons = 4    // For a binding. A player may press more.
const min_hold_ms = 200  // A shorter press is a tap.
const default_hold_ms = 500
const max_hold_ms = 10_000  // For a binding. A player may hold on for longer.

pub type Milliseconds = Int where it >= min_hold_ms
pub type Gesture = tap | hold(Milliseconds)

// The buttons go down together, so their order means nothing.
pub data Press { buttons: List<Text>, gesture: Gesture = :tap }

// What the claims mean by making a combination: all of its buttons are down, and either both are
// taps, or both are holds and the press lasts long enough. It's kept apart from `includes`, so that
// a slip in either fails the proof.
pub spec fn Press.makes(self, combination: Press) -> Bool {
  every button in combination.buttons { @buttons.has(button) }
    and match (@gesture, combination.gesture) {
      (:tap, :tap) => true
      (:hold(held), :hold(needed)) => needed <= held
      (:tap, :hold(_)) | (:hold(_), :tap) => false
    }
}

// Whether making this press also makes `other`.
pub fn Press.includes(self, other: Press) -> Bool {
  claim result == @makes(other)

  is_long_enough = match other.gesture {
    :tap => @gesture is :tap
    :hold(needed) => @gesture is :hold(held) and held >= needed
  }

  is_long_enough and other.buttons.all(button => @buttons.has(button))
}

// What the claims mean by a press that any player can make. Its numbers are kept apart from the
// code's limits, so that a slip in either fails the proof.
pub spec fn Press.is_easy(self) -> Bool {
  @buttons.size <= 4 and match @gesture {
    :tap => true
    :hold(ms) => 200 <= ms <= 10_000
  }
}

// Whether a binding may ask for this press.
pub fn Press.is_bindable(self) -> Bool {
  claim result == @is_easy()

  @buttons.size <= max_buttons and not (@gesture is :hold(ms) and ms > max_hold_ms)
}

pub proof fn includes_itself(press: Press) { claim press.includes(press) }

pub proof fn includes_is_transitive(large: Press, middle: Press, small: Press) {
  claim if large.includes(middle) and middle.includes(small) { large.includes(small) }
}

// It's 0 for a tap.
pub fn Press.held_ms(self) -> Int {
  if @gesture is :hold(ms) { ms } else { 0 }
}

pub fn Press.describe(self) -> Text {
  buttons = @buttons.join("+")
  match @gesture {
    :tap => "tap {buttons}"
    :hold(ms) => "hold {buttons} {ms}ms"
  }
}

// Reads the press of a line that has "tap" or "hold".
pub fn Press.parse(options: Options) -> Press {
  claim if succeeds { result.is_easy() }

  if options.has(:tap) { return Press { buttons: combination(options, :tap) } }
  Press { buttons: combination(options, :hold), gesture: :hold(hold_time(options)) }
}

fn combination(options: Options, key: Keyword) -> List<Text> {
  buttons = options.names(key)
  if buttons.size > max_buttons {
    fail mistake(key, "names {buttons.size} buttons, but a binding has at most {max_buttons}")
  }

  buttons
}

fn hold_time(options: Options) -> Milliseconds {
  if not options.has(:ms) { return default_hold_ms }
  digits = options.value(:ms)
  if digits.parse_digits(10) is some(ms) and min_hold_ms <= ms <= max_hold_ms { return ms }
  range = "from {min_hold_ms} to {max_hold_ms}"
  fail mistake(:ms, "needs a whole number {range}, but has {quoted(digits)}")
}
