// The system menu: what a game can change there, and the warnings for what it breaks.
import server/scenarios { CommandResult, run_command, write_file }
import ../samples { device_text }
import ./devices { holding_home_opens_menu, home_opens_menu_in_play, home_switches_to_menu }
import ./harness { all_ok, check_with, with_tool }

test "a game's plain bindings leave the menu its buttons" with scenarios {
  with_tool(() => {
    expect check_with(home_switches_to_menu, ["tap=a,do=jump", "tap=b,do=duck"])
      == CommandResult { stdout: all_ok("game", ["lite"]) }
  })
}

test "a game may name the menu, where its plain bindings neither mask nor are masked"
    with scenarios {
  game: List<Text> = ["in=play+system,tap=b,do=duck", "tap=a,do=jump", "tap=a+x,do=dash"]
  with_tool(() => {
    expect check_with(home_switches_to_menu, game) == CommandResult {
      stdout: """
        game: PASS
          model lite:
            warning: mode system, the system menu, can't be left
              to get there: tap home
            warning: tap a+x (game:3) is masked by tap a (game:2) in play
            warning: action dash is unreachable: tap a+x (game:3) loses to tap a (game:2)

        """,
    }
  })
}

test "a plain binding is no way from the menu into a trap" with scenarios {
  game: List<Text> = ["mode=photo", "tap=y,to=photo", "in=play,tap=y,do=reload"]
  with_tool(() => {
    expect check_with(home_switches_to_menu, game) == CommandResult {
      stdout: "game: PASS\n  model lite:\n    warning: mode photo is unreachable\n",
    }
  })
}

test "a game can't make the system menu exclusive, though it may start there" with scenarios {
  complaint = `"exclusive" on the system menu belongs in the device's file`
  with_tool(() => {
    write_file("dev", holding_home_opens_menu)
    write_file("game", "mode=system,start,exclusive\nin=system,tap=x,to=play")
    write_file("bare", "mode=system,start,exclusive")
    write_file("fine", "mode=system,start\nin=system,tap=x,to=play")
    expect run_command("dev game bare fine") == CommandResult {
      exit_code: 2,
      stdout: all_ok("fine", ["lite"]),
      stderr: "game:1: {complaint}\nbare:1: {complaint}\n",
    }
  })
}

test "a menu that can't be left gets a warning" with scenarios {
  game: List<Text> = [
    "in=system,tap=b,do=duck", "in=system,tap=a,to=system", "in=system,tap=paddle,to=play",
  ]
  with_tool(() => {
    expect check_with(device_text, game) == CommandResult {
      stdout: """
        game: PASS
          model lite:
            warning: mode system, the system menu, can't be left
              to get there: tap home
          model pro: ok

        """,
    }
  })
}

test "a menu that only goes back can't be left if nothing is remembered" with scenarios {
  game: List<Text> = [
    "mode=over",
    "in=play,tap=select,to=over",
    "in=over,tap=a,to=system",
  ]

  with_tool(() => {
    expect check_with(home_opens_menu_in_play, game) == CommandResult {
      stdout: """
        game: PASS
          model lite:
            warning: mode system, the system menu, can't be left when entered this way
              to get there: tap select, tap a

        """,
    }
  })
}

test "the menu's loss of an action gets one warning, unless another press does it there"
    with scenarios {
  buy: Text = "in=system,tap=a,do=buy"
  with_tool(() => {
    expect check_with(holding_home_opens_menu, [buy, "tap=x,do=choose"]) == CommandResult {
      stdout: """
        game: PASS
          model lite:
            warning: action choose can't be done in the system menu: tap a (dev:5) loses to tap a (game:1)

        """,
    }

    expect check_with(holding_home_opens_menu, [buy, "in=system,tap=x,do=choose"])
      == CommandResult { stdout: all_ok("game", ["lite"]) }
    expect check_with(holding_home_opens_menu, [buy]) == CommandResult {
      stdout: """
        game: PASS
          model lite:
            warning: action choose is unreachable: tap a (dev:5) loses to tap a (game:1)

        """,
    }
  })
}
