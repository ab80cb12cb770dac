// The order of a report's lines.
import server/scenarios { CommandResult }
import ./devices { holding_home_opens_menu }
import ./harness { check_with, with_tool }

test "each kind of error and warning has its place in the report" with scenarios {
  game: List<Text> = [
    "mode=pause",
    "mode=photo,exclusive",
    "mode=spare",
    "in=system,tap=power,do=buy",
    "in=play,tap=x,open=pause",
    "in=play,tap=y,to=photo",
    "tap=b,do=duck",
    "hold=a,ms=600,do=throw",
    "hold=a,do=aim",
    "in=pause,hold=home,ms=650,do=map",
  ]

  with_tool(() => {
    expect check_with("{holding_home_opens_menu}\ntap=power,do=mute", game) == CommandResult {
      exit_code: 1,
      stdout: """
        game: FAIL
          model lite:
            error: mode photo is a trap, with no way to the system menu
              to get there: tap y
            error: hold home 500ms (dev:4) leaves only 150ms to let go before hold home 650ms (game:10) in pause
            warning: mode spare is unreachable
            warning: hold a 500ms (game:9) leaves only 100ms to let go before hold a 600ms (game:8) in play, pause
            warning: tap x (game:5) opens pause, with no way back to play
            warning: action mute can't be done in the system menu: tap power (dev:7) loses to tap power (game:4)

        """,
    }
  })
}
