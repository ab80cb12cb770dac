// A game's attempts to bind a reserved combination. The keymap never lets one fire, but its author
// has to be told.
import ./bindings { Binding }
import ./keymap { reserved_for }
import ./profiles { Device, Game }

pub data Override { attempt: Binding, reserved: Binding }

// None of the game's bindings asks for a press that makes a reserved combination.
pub spec fn respects_reserved(device: Device, game: Game) -> Bool {
  every own in game.bindings {
    every other in device.bindings { not (other.is_reserved and own.press.makes(other.press)) }
  }
}

// The attempt is the game's, and the other binding is the reserved one that its press fires.
pub spec fn Override.is_true(self, device: Device, game: Game) -> Bool {
  game.bindings.has(@attempt) and reserved_for(device, @attempt.press) == @reserved
}

// Each override is true, and each of the game's attempts has one.
pub spec fn are_the_overrides(overrides: [Override], device: Device, game: Game) -> Bool {
  every override in overrides { override.is_true(device, game) } and every own in game.bindings {
    if reserved_for(device, own.press) is some(reserved) {
      overrides.has(Override { attempt: own, reserved })
    }
  }
}

pub fn find_overrides(device: Device, game: Game) -> List<Override> {
  claim result.is_empty() == respects_reserved(device, game)
  claim are_the_overrides(result, device, game)

  all_reserved = device.bindings.filter(binding => binding.is_reserved)
  game.bindings.filter_map(attempt => {
    at = try all_reserved.find_where(reserved => attempt.press.includes(reserved.press))
    Override { attempt, reserved: all_reserved[at] }
  })
}
