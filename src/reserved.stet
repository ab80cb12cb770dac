// A device's reserved bindings have to be able to fire. Only an earlier one can take their press.
import ./bindings { Binding }

pub spec fn reserved_among(bindings: [Binding]) -> [Binding] {
  bindings.filter(binding => binding.is_reserved)
}

// No reserved binding's own press makes the combination of one on an earlier line.
pub spec fn no_reserved_is_masked(bindings: [Binding]) -> Bool {
  reserved = reserved_among(bindings)
  every at, own in reserved {
    every earlier in 0..at { not own.press.makes(reserved[earlier].press) }
  }
}

// Returns a message for each reserved binding that can never fire, in line order.
pub fn masked_reserved(bindings: [Binding]) -> List<Text> {
  claim result.is_empty() == no_reserved_is_masked(bindings)

  reserved = bindings.filter(binding => binding.is_reserved)
  var messages = List<Text>()
  for at, own in reserved {
    taker = reserved[..at].first_where(earlier => own.press.includes(earlier.press)) else continue
    reason = "the reserved {taker.describe()} takes its press"
    messages.push("{own.place.describe()}: {own.press.describe()} can never fire, since {reason}")
  }

  messages
}
