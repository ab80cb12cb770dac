// Reserved combinations, which no game or mode can take away.
import server/scenarios { CommandResult, run_command, write_file }
import ../samples { device_text, device_text_with }
import ./devices {
  home_opens_menu, home_opens_menu_in_play, home_switches_to_menu, power_is_reserved, power_off,
}
import ./harness { all_ok, check_with, refusal, with_tool }

const sleep = "hold=power,do=sleep,reserved"

test "binding a reserved combination fails a game" with scenarios {
  with_tool(() => {
    expect check_with(device_text, ["hold=power+a,ms=3000,do=horn"]) == CommandResult {
      exit_code: 1,
      stdout: """
        game: FAIL
          error: hold power+a 3000ms (game:1) can't override the reserved hold power 2000ms (dev:5)
          model lite:
            warning: action horn is unreachable: hold power+a 3000ms (game:1) loses to hold power 2000ms (dev:5)
          model pro:
            warning: action horn is unreachable: hold power+a 3000ms (game:1) loses to hold power 2000ms (dev:5)

        """,
    }
  })
}

test "a device is refused if an earlier reserved combination masks another" with scenarios {
  with_tool(() => {
    write_file("device", device_text_with(["tap=l1,do=mute,reserved", "tap=l1+a,do=shot,reserved"]))
    expect run_command("device") == refusal(
      "device:9: tap l1+a can never fire, since the reserved tap l1 (device:8) takes its press"
    )
  })
}

test "a short reserved hold can't come above a long one" with scenarios {
  device = "{home_switches_to_menu}\n# Power\n{sleep}\n{power_off}"
  with_tool(() => {
    expect check_with(device, ["tap=x,do=jump"]) == refusal(
      "dev:10: hold power 2000ms can never fire, since the reserved hold power 500ms (dev:9) takes its press"
    )
  })
}

test "presses at the limits are allowed, and so is a long reserved hold above a short one"
    with scenarios {
  game: List<Text> = [
    "mode=photo",
    "mode=map",
    "in=play,hold=a+b+x+y,ms=10000,to=photo",
    "in=photo,hold=power,ms=200,to=map",
  ]

  with_tool(() => {
    expect check_with("{home_switches_to_menu}\n{power_off}\n{sleep}", game) == CommandResult {
      exit_code: 1,
      stdout: """
        game: FAIL
          model lite:
            error: mode photo is a trap, with no way to the system menu
              to get there: hold a+b+x+y 10000ms
            error: mode map is a trap, with no way to the system menu
              to get there: hold a+b+x+y 10000ms, hold power 200ms

        """,
    }
  })
}

test "a reserved binding may open the menu, and a bad line is refused as usual" with scenarios {
  with_tool(() => {
    write_file(
      "dev",
      home_opens_menu_in_play.replace(
        "in=play,tap=home,open=system",
        "tap=home,open=system,reserved",
      ),
    )
    write_file("bad", "tap=a,back,to=play")
    write_file("game", "mode=movie\nin=play,tap=a,to=movie")
    expect run_command("dev bad game") == CommandResult {
      exit_code: 2,
      stdout: all_ok("game", ["lite"]),
      stderr: "bad:1: \"back\" doesn't go with \"to\"\n",
    }
  })
}

test "a reserved combination is a way out of an exclusive mode, and can't be bound there"
    with scenarios {
  device = home_opens_menu.replace("open=system", "open=system,reserved")
  game: List<Text> = ["mode=movie,exclusive", "tap=a,to=movie"]
  with_tool(() => {
    expect check_with(device, game) == CommandResult { stdout: all_ok("game", ["lite"]) }
    expect check_with(device, game + ["in=movie,tap=home,to=play"]) == CommandResult {
      exit_code: 1,
      stdout: """
        game: FAIL
          error: tap home (game:3) can't override the reserved tap home (dev:4)
          model lite: ok

        """,
    }
  })
}

test "each attempt on a reserved combination is an error, in line order" with scenarios {
  game: List<Text> = [
    "hold=power+a,ms=3000,do=horn",
    "tap=power,do=horn",
    "in=play,hold=power,ms=2000,to=system",
  ]

  with_tool(() => {
    expect check_with(power_is_reserved, game) == CommandResult {
      exit_code: 1,
      stdout: """
        game: FAIL
          error: hold power+a 3000ms (game:1) can't override the reserved hold power 2000ms (dev:4)
          error: hold power 2000ms (game:3) can't override the reserved hold power 2000ms (dev:4)
          model lite: ok

        """,
    }
  })
}
