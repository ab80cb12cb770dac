// The order of a report's lines.
import server/scenarios { CommandResult }
import ./devices { holding_home_opens_menu, power_is_reserved }
import ./harness { check_with, with_tool }

test "each kind of error and warning has its place in the report" with scenarios {
  game: List<Text> = [
    "mode=pause",
    "mode=photo,exclusive",
    "mode=spare",
    "in=system,tap=power,do=buy",
    "in=play,tap=x,open=pause",
    "in=play,tap=y,to=photo",
    "tap=b,do=duck",
    "hold=a,ms=600,do=throw",
    "hold=a,do=aim",
    "in=pause,hold=home,ms=650,do=map",
  ]

  with_tool(() => {
    expect check_with("{holding_home_opens_menu}\ntap=power,do=mute", game) == CommandResult {
      exit_code: 1,
      stdout: """
        game: FAIL
          model lite:
            error: mode photo is a trap, with no way to the system menu
              to get there: tap y
            error: hold home 500ms (dev:4) leaves only 150ms to let go before hold home 650ms (game:10) in pause
            warning: mode spare is unreachable
            warning: hold a 500ms (game:9) leaves only 100ms to let go before hold a 600ms (game:8) in play, pause
            warning: tap x (game:5) opens pause, with no way back to play
            warning: action mute can't be done in the system menu: tap power (dev:7) loses to tap power (game:4)

        """,
    }
  })
}

test "masks go by the nearest mode, but tight holds by the order of firing" with scenarios {
  game: List<Text> = [
    "mode=bag",
    "in=bag,tap=a,do=use",
    "in=bag,tap=a+x,do=use",
    "in=play,tap=b,do=duck",
    "in=play,tap=b+x,do=duck",
    "in=bag,hold=a,ms=600,do=drop",
    "in=bag,hold=a,do=look",
    "in=play,hold=b,ms=650,do=slide",
    "in=play,hold=b,do=crawl",
    "in=play,tap=y,open=bag",
    "in=bag,tap=y,back",
  ]

  with_tool(() => {
    expect check_with(power_is_reserved, game) == CommandResult {
      stdout: """
        game: PASS
          model lite:
            warning: tap b+x (game:5) is masked by tap b (game:4) in play
            warning: tap a+x (game:3) is masked by tap a (game:2) in bag
            warning: hold a 500ms (game:7) leaves only 100ms to let go before hold a 600ms (game:6) in bag
            warning: hold b 500ms (game:9) leaves only 150ms to let go before hold b 650ms (game:8) in play

        """,
    }
  })
}

test "opens with no way back go by the order of firing, and not by the nearest mode"
    with scenarios {
  game: List<Text> = [
    "mode=hall",
    "mode=pause",
    "in=hall,tap=x,open=pause",
    "in=play,tap=y,open=pause",
    "in=play,tap=a,to=hall",
  ]

  with_tool(() => {
    expect check_with(power_is_reserved, game) == CommandResult {
      stdout: """
        game: PASS
          model lite:
            warning: tap x (game:3) opens pause, with no way back to hall
            warning: tap y (game:4) opens pause, with no way back to play

        """,
    }
  })
}
