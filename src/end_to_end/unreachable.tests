// Actions and modes that a player can't get to.
import server/scenarios { CommandResult }
import ../samples { device_text }
import ./harness { check_with, with_tool }

test "an unreachable action comes with its reason" with scenarios {
  game: List<Text> = ["mode=car", "in=car,tap=a,do=horn", "tap=l1+paddle,do=boost"]
  with_tool(() => {
    expect check_with(device_text, game) == CommandResult {
      stdout: """
        game: PASS
          model lite:
            warning: mode car is unreachable
            warning: action horn is unreachable: tap a (game:2) is in no reachable mode
            warning: action boost is unreachable: tap l1+paddle (game:3) needs paddle, which this model lacks
          model pro:
            warning: mode car is unreachable
            warning: action horn is unreachable: tap a (game:2) is in no reachable mode

        """,
    }
  })
}
