// An "open" with no way back.
import server/scenarios { CommandResult }
import ./devices { holding_home_opens_menu, power_off, with_l4_model }
import ./harness { all_ok, check_with, with_tool }

test "a pause screen that never returns to the game gets a warning" with scenarios {
  with_tool(() => {
    expect check_with(holding_home_opens_menu, ["mode=pause", "tap=x,open=pause", "tap=b,do=duck"])
      == CommandResult {
        stdout: """
          game: PASS
            model lite:
              warning: tap x (game:2) opens pause, with no way back to play

          """,
      }
  })
}

test "any move may be the way back, a \"to\" may be one-way, and a trap is only an error"
    with scenarios {
  game: List<Text> = [
    "mode=title,start",
    "mode=pause",
    "in=title,tap=a,to=play",
    "in=play,tap=x,open=pause",
    "in=pause,tap=b,to=play",
  ]

  with_tool(() => {
    expect check_with(holding_home_opens_menu, game)
      == CommandResult { stdout: all_ok("game", ["lite"]) }
    expect check_with(holding_home_opens_menu, ["mode=pause,exclusive", "tap=x,open=pause"])
      == CommandResult {
        exit_code: 1,
        stdout: """
          game: FAIL
            model lite:
              error: mode pause is a trap, with no way to the system menu
                to get there: tap x

          """,
      }
  })
}

test "an \"open\" gets one warning for all of its modes, on a model that lacks the way back"
    with scenarios {
  game: List<Text> = [
    "mode=title,start",
    "mode=pause,exclusive",
    "mode=options",
    "in=title,tap=a,to=play",
    "in=play+title,tap=x,open=pause",
    "in=pause,tap=y,open=options",
    "in=pause,tap=l4,to=play",
  ]

  device = with_l4_model("{holding_home_opens_menu}\n{power_off}")
  with_tool(() => {
    expect check_with(device, game) == CommandResult {
      stdout: """
        game: PASS
          model lite:
            warning: tap x (game:5) opens pause, with no way back to title, play
          model pro: ok

        """,
    }
  })
}
