// Bindings that never fire, because another one takes their press.
import server/scenarios { CommandResult }
import ../samples { device_text }
import ./harness { check_with, with_tool }

test "a masked binding gets one warning for all of its modes" with scenarios {
  game: List<Text> = [
    "tap=a,do=jump", "tap=paddle+a,do=jump", "mode=car", "tap=l1,to=car", "tap=b,to=play",
  ]
  with_tool(() => {
    expect check_with(device_text, game) == CommandResult {
      stdout: """
        game: PASS
          model lite: ok
          model pro:
            warning: tap paddle+a (game:2) is masked by tap a (game:1) in play, car

        """,
    }
  })
}
