// Modes that have the buttons to themselves.
import server/scenarios { CommandResult, run_command, write_file }
import ./devices { home_opens_menu, with_l4_model }
import ./harness { check_with, refusal, with_tool }

test "a plain binding neither masks nor is masked in an exclusive mode" with scenarios {
  game: List<Text> = [
    "mode=pause,exclusive",
    "tap=a,do=jump",
    "tap=a+x,do=dash",
    "tap=select,open=pause",
    "in=pause,tap=b,back",
  ]

  with_tool(() => {
    expect check_with(home_opens_menu, game) == CommandResult {
      stdout: """
        game: PASS
          model lite:
            warning: tap a+x (game:3) is masked by tap a (game:2) in play
            warning: action dash is unreachable: tap a+x (game:3) loses to tap a (game:2)

        """,
    }
  })
}

test "a plain binding is no way out of an exclusive mode" with scenarios {
  game: List<Text> = [
    "mode=photo,exclusive",
    "tap=select,open=photo",
    "tap=b,back",
    "in=photo,tap=l4,back",
  ]

  with_tool(() => {
    expect check_with(with_l4_model(home_opens_menu), game) == CommandResult {
      exit_code: 1,
      stdout: """
        game: FAIL
          model lite:
            error: mode photo is a trap, with no way to the system menu
              to get there: tap select
          model pro: ok

        """,
    }
  })
}

test "a plain binding is in no reachable mode if the player can't get past the exclusive ones"
    with scenarios {
  game: List<Text> = [
    "exclusive,mode=title,start",
    "in=title,tap=home,open=system",
    "in=title,tap=l4,to=play",
    "tap=a,do=jump",
    "hold=l4,do=sprint",
  ]

  with_tool(() => {
    expect check_with(with_l4_model(home_opens_menu), game) == CommandResult {
      stdout: """
        game: PASS
          model lite:
            warning: mode play is unreachable
            warning: action jump is unreachable: tap a (game:4) is in no reachable mode
            warning: action sprint is unreachable: hold l4 500ms (game:5) needs l4, which this model lacks
          model pro: ok

        """,
    }
  })
}

test "an exclusive mode may be a trap by only one way in" with scenarios {
  game: List<Text> = [
    "mode=title,start,exclusive",
    "mode=help,exclusive",
    "in=title,tap=a,to=play",
    "in=title,tap=y,to=help",
    "in=help,tap=b,back",
    "tap=y,open=help",
    "tap=a,do=jump",
    "tap=a+x,do=dash",
  ]

  with_tool(() => {
    expect check_with(home_opens_menu, game) == CommandResult {
      exit_code: 1,
      stdout: """
        game: FAIL
          model lite:
            error: mode help is a trap when entered this way, with no way to the system menu
              to get there: tap y
            warning: tap a+x (game:8) is masked by tap a (game:7) in play
            warning: action dash is unreachable: tap a+x (game:8) loses to tap a (game:7)

        """,
    }
  })
}

test "a game that starts in the device's exclusive mode doesn't undo that" with scenarios {
  device = """
    {home_opens_menu}
    mode=keyboard,exclusive
    in=play,hold=select,open=keyboard
    in=keyboard,tap=a,do=type
    in=keyboard,tap=b,back
    """

  with_tool(() => {
    write_file("dev", device)
    write_file("game", "tap=a,do=jump\ntap=b,do=duck")
    write_file("quiz", "mode=keyboard,start\ntap=x,to=play")
    expect run_command("dev game quiz") == CommandResult {
      exit_code: 1,
      stdout: """
        game: PASS
          model lite: ok
        quiz: FAIL
          model lite:
            error: mode keyboard is a trap, with no way to the system menu
              the player starts there
            warning: mode play is unreachable
            warning: mode system is unreachable

        """,
    }
  })
}

test "a game makes the device's mode exclusive for itself alone" with scenarios {
  with_tool(() => {
    write_file("dev", home_opens_menu)
    write_file("game", "mode=play,start,exclusive\nin=play,tap=a,do=jump")
    write_file("other", "tap=a,do=jump")
    expect run_command("dev game other") == CommandResult {
      exit_code: 1,
      stdout: """
        game: FAIL
          model lite:
            error: mode play is a trap, with no way to the system menu
              the player starts there
            warning: mode system is unreachable
        other: PASS
          model lite: ok

        """,
    }
  })
}

test "a game can't make the device's mode exclusive without starting there" with scenarios {
  with_tool(() => {
    expect check_with(home_opens_menu, ["mode=play,exclusive"])
      == refusal("game:1: mode play is already declared")
  })
}
