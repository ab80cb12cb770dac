// Holds that leave too little time to let go.
import server/scenarios { CommandResult }
import ./devices { holding_home_opens_menu, power_off, with_l4_model }
import ./harness { all_ok, check_with, with_tool }

test "the hold that opens the menu has to leave 200 ms to let go" with scenarios {
  spare = each(1, 199)
  with_tool(() => {
    expect check_with(holding_home_opens_menu, ["hold=home,ms={500 + spare},do=map"])
      == CommandResult {
        exit_code: 1,
        stdout: """
          game: FAIL
            model lite:
              error: hold home 500ms (dev:4) leaves only {spare}ms to let go before hold home {500 + spare}ms (game:1) in play

          """,
      }

    expect check_with(holding_home_opens_menu, [
      "hold=home+x,ms=501,do=zoom", "hold=home,ms=700,do=map",
    ]) == CommandResult { stdout: all_ok("game", ["lite"]) }
  })
}

test "a tight hold is only a warning if a late release loses no move" with scenarios {
  game: List<Text> = [
    "mode=bag",
    "tap=y,open=bag",
    "hold=home,ms=600,open=system",
    "hold=a,ms=450,do=throw",
    "hold=x,ms=400,do=kick",
    "hold=a+x,ms=300,do=aim",
  ]

  with_tool(() => {
    expect check_with(holding_home_opens_menu, game) == CommandResult {
      stdout: """
        game: PASS
          model lite:
            warning: hold a+x 300ms (game:6) leaves only 100ms to let go before hold x 400ms (game:5) in play, bag
            warning: hold home 500ms (dev:4) leaves only 100ms to let go before hold home 600ms (game:3) in play, bag

        """,
    }
  })
}

test "a reserved hold may take over, and a hold is tight only on a model that has its buttons"
    with scenarios {
  game: List<Text> = [
    "mode=title,start",
    "in=title,hold=power,ms=1999,to=play",
    "hold=l4,ms=550,do=sprint",
    "hold=l4,do=jog",
  ]

  device = with_l4_model("{holding_home_opens_menu}\n{power_off}")
  with_tool(() => {
    expect check_with(device, game) == CommandResult {
      exit_code: 1,
      stdout: """
        game: FAIL
          model lite:
            error: hold power 1999ms (game:2) leaves only 1ms to let go before hold power 2000ms (dev:7) in title
            warning: action sprint is unreachable: hold l4 550ms (game:3) needs l4, which this model lacks
            warning: action jog is unreachable: hold l4 500ms (game:4) needs l4, which this model lacks
          model pro:
            error: hold power 1999ms (game:2) leaves only 1ms to let go before hold power 2000ms (dev:7) in title
            warning: hold l4 500ms (game:4) leaves only 50ms to let go before hold l4 550ms (game:3) in title, play

        """,
    }
  })
}

test "a lost move is an error even with another way out, and comes before a menu that can't be left"
    with scenarios {
  with_tool(() => {
    expect check_with(holding_home_opens_menu, ["hold=home,ms=600,to=system", "tap=x,open=system"])
      == CommandResult {
        exit_code: 1,
        stdout: """
          game: FAIL
            model lite:
              error: hold home 500ms (dev:4) leaves only 100ms to let go before hold home 600ms (game:1) in play
              warning: mode system, the system menu, can't be left when entered this way
                to get there: hold home 600ms

          """,
      }
  })
}
