// A game's attempts to bind a reserved combination. The keymap never lets one fire, but its author
// has to be told.
import ./bindings { Binding }
import ./profiles { Device, Game }

pub data Override { attempt: Binding, reserved: Binding }

// None of the game's bindings asks for a press that makes a reserved combination.
pub spec fn respects_reserved(device: Device, game: Game) -> Bool {
  every own in game.bindings {
    every other in device.bindings { not (other.is_reserved and own.press.makes(other.press)) }
  }
}

pub fn find_overrides(device: Device, game: Game) -> List<Override> {
  claim result.is_empty() == respects_reserved(device, game)

  all_reserved = device.bindings.filter(binding => binding.is_reserved)
  game.bindings.filter_map(attempt => {
    at = try all_reserved.find_where(reserved => attempt.press.includes(reserved.press))
    Override { attempt, reserved: all_reserved[at] }
  })
}
