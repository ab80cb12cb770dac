// Traps, and the presses that lead into them.
import server/scenarios { CommandResult }
import ../samples { device_text }
import ./devices { home_opens_menu_in_play, power_is_reserved, with_l4_model }
import ./harness { all_ok, check_with, with_tool }

test "a game may start in its trap" with scenarios {
  with_tool(() => {
    findings = [
      "    error: mode title is a trap, with no way to the system menu\n",
      "      the player starts there\n",
      "    warning: mode play is unreachable\n",
      "    warning: mode system is unreachable\n",
    ].join("")
    expect check_with(device_text, ["mode=title,start"]).stdout
      == "game: FAIL\n  model lite:\n{findings}  model pro:\n{findings}"
  })
}

test "back returns to where a mode was opened, even after a switch" with scenarios {
  game: List<Text> = [
    "mode=pause",
    "mode=video",
    "mode=audio",
    "in=play,tap=select,open=pause",
    "in=pause,tap=a,open=video",
    "in=video,tap=x,to=audio",
    "in=pause+audio,tap=b,back",
  ]

  with_tool(() => {
    expect check_with(with_l4_model(home_opens_menu_in_play), game)
      == CommandResult { stdout: all_ok("game", ["lite", "pro"]) }
  })
}

test "help is a trap if it closes to one" with scenarios {
  game: List<Text> = [
    "mode=photo",
    "mode=help",
    "in=play,tap=select,to=photo",
    "in=photo,tap=l4,to=play",
    "in=play+photo,tap=y,open=help",
    "in=help,tap=b,back",
  ]

  with_tool(() => {
    expect check_with(with_l4_model(home_opens_menu_in_play), game) == CommandResult {
      exit_code: 1,
      stdout: """
        game: FAIL
          model lite:
            error: mode photo is a trap, with no way to the system menu
              to get there: tap select
            error: mode help is a trap when entered this way, with no way to the system menu
              to get there: tap select, tap y
          model pro: ok

        """,
    }
  })
}

test "a mode is a trap if it's entered with nothing remembered" with scenarios {
  game: List<Text> = [
    "mode=shop",
    "mode=stock",
    "mode=hall",
    "in=play,tap=x,open=shop",
    "in=shop,tap=y,to=stock",
    "in=stock,tap=b,back",
    "in=play,tap=a,to=hall",
    "in=hall,tap=home,open=system",
    "in=hall,hold=x,ms=800,to=shop",
  ]

  with_tool(() => {
    expect check_with(home_opens_menu_in_play, game) == CommandResult {
      exit_code: 1,
      stdout: """
        game: FAIL
          model lite:
            error: mode shop is a trap when entered this way, with no way to the system menu
              to get there: tap a, hold x 800ms
            error: mode stock is a trap when entered this way, with no way to the system menu
              to get there: tap a, hold x 800ms, tap y

        """,
    }
  })
}

test "modes that open one another in a circle are traps at any depth" with scenarios {
  game: List<Text> = [
    "mode=title,start",
    "mode=map",
    "mode=bag",
    "in=title+bag,tap=x,open=map",
    "in=map,tap=y,open=bag",
    "tap=b,do=cancel,back",
    "in=title,tap=l4,to=play",
  ]

  with_tool(() => {
    expect check_with(with_l4_model(home_opens_menu_in_play), game) == CommandResult {
      exit_code: 1,
      stdout: """
        game: FAIL
          model lite:
            error: mode title is a trap, with no way to the system menu
              the player starts there
            error: mode map is a trap, with no way to the system menu
              to get there: tap x
            error: mode bag is a trap, with no way to the system menu
              to get there: tap x, tap y
            warning: mode play is unreachable
            warning: mode system is unreachable
          model pro: ok

        """,
    }
  })
}

test "opening the current mode gives no way back, and back still takes its press" with scenarios {
  game: List<Text> = [
    "mode=lobby,start",
    "in=lobby,tap=x,open=lobby",
    "in=lobby,tap=b,do=cancel,back",
    "in=lobby,tap=a+b,to=play",
  ]

  with_tool(() => {
    expect check_with(home_opens_menu_in_play, game) == CommandResult {
      exit_code: 1,
      stdout: """
        game: FAIL
          model lite:
            error: mode lobby is a trap, with no way to the system menu
              the player starts there
            warning: tap a+b (game:4) is masked by tap b (game:3) in lobby
            warning: mode play is unreachable
            warning: mode system is unreachable

        """,
    }
  })
}

test "a trap's route may open the same mode twice" with scenarios {
  game: List<Text> = [
    "mode=pause",
    "mode=vault",
    "mode=help",
    "in=play+vault,tap=select,open=pause",
    "in=pause,tap=y,open=help",
    "in=pause+help,tap=b,back",
    "in=help,hold=a+x,open=vault",
  ]

  with_tool(() => {
    expect check_with(home_opens_menu_in_play, game) == CommandResult {
      exit_code: 1,
      stdout: """
        game: FAIL
          model lite:
            error: mode vault is a trap, with no way to the system menu
              to get there: tap select, tap y, hold a+x 500ms
            error: mode pause is a trap when entered this way, with no way to the system menu
              to get there: tap select, tap y, hold a+x 500ms, tap select
            error: mode help is a trap when entered this way, with no way to the system menu
              to get there: tap select, tap y, hold a+x 500ms, tap select, tap y

        """,
    }
  })
}

test "a trap is found in a file with a byte-order mark, CR LF and comments" with scenarios {
  game: List<Text> = [
    "\u{feff}# Racing\r",
    "\r",
    "  tap=a,to=car,  # Declared below.\r",
    "mode=car,exclusive\r",
    "tap=a+b,to=play",
  ]

  with_tool(() => {
    expect check_with(power_is_reserved, game) == CommandResult {
      exit_code: 1,
      stdout: """
        game: FAIL
          model lite:
            error: mode car is a trap, with no way to the system menu
              to get there: tap a
            warning: tap a+b (game:5) is masked by tap a (game:3) in play

        """,
    }
  })
}
