// These tests run the real main on a simulated machine.
import random
import server/scenarios { CommandResult, run_command, write_file }
import ./drawn { Damage, draw }
import ./end_to_end/devices {
  holding_home_opens_menu, home_opens_menu, home_opens_menu_in_play, home_switches_to_menu,
  power_off, with_l4_model,
}
import ./end_to_end/harness { all_ok, check_with, refusal, with_tool }
import ./samples { device_text }

const racer = """
  mode=car
  mode=photo
  in=play,tap=a,to=car
  in=car,tap=b,to=play
  in=car,hold=l1+a,ms=800,to=photo
  in=photo,tap=paddle,to=car
  """

const racer_report = """
  racer: FAIL
    model lite:
      error: mode photo is a trap, with no way to the system menu
        to get there: tap a, hold l1+a 800ms
    model pro: ok

  """

fn with_sample_files(scene: fn()) {
  with_tool(() => {
    write_file("device", device_text)
    write_file("racer", racer)
    write_file("empty", "")
    write_file("typo", "tap=a,too=b\ntap")
    scene()
  })
}

test "with no game, the defaults are checked" with scenarios {
  with_sample_files(() => {
    expect run_command("device") == CommandResult { stdout: all_ok("device", ["lite", "pro"]) }
  })
}

test "a trap on one model fails the game, and no other game" with scenarios {
  with_sample_files(() => {
    expect run_command("device racer empty")
      == CommandResult { exit_code: 1, stdout: racer_report + all_ok("empty", ["lite", "pro"]) }
  })
}

test "a game may start in its trap" with scenarios {
  with_tool(() => {
    findings = [
      "    error: mode title is a trap, with no way to the system menu\n",
      "      the player starts there\n",
      "    warning: mode play is unreachable\n",
      "    warning: mode system is unreachable\n",
    ].join("")
    expect check_with(device_text, ["mode=title,start"]).stdout
      == "game: FAIL\n  model lite:\n{findings}  model pro:\n{findings}"
  })
}

test "a bad game is refused, and the rest are still checked" with scenarios {
  with_sample_files(() => {
    expect run_command("device typo racer") == CommandResult {
      exit_code: 2,
      stdout: racer_report,
      stderr: "typo:1: unknown key \"too\"\ntypo:2: \"tap\" needs a value\n",
    }
  })
}

test "the highest exit code wins, in any order" with scenarios {
  games: List<Text> = ["empty", "racer", "typo"]  // By their own exit codes.
  (first, second) = (each(0..3), each(0..3))
  with_sample_files(() => {
    expect run_command("device {games[first]} {games[second]}").exit_code == max(first, second)
  })
}

test "a file's name can't send control characters to the terminal" with scenarios {
  with_sample_files(() => {
    write_file("game\u{1b}c", "")
    expect run_command("device game\u{1b}c")
      == CommandResult { stdout: all_ok("game\u{fffd}c", ["lite", "pro"]) }
  })
}

test "an unknown key or a missing value, anywhere in a valid file, gets no verdict" (seed: u64)
    with scenarios {
  var rng = random.new(seed)
  valid = draw(edit rng)
  with_tool(() => {
    write_file("device", valid.device.text())
    write_file("game", valid.game.text())
    expect run_command("device game").stdout.starts_with("game: ")

    for damage in Damage.all {
      for file in [valid.device, valid.game] {
        var spoiled = copy file
        message = spoiled.spoil(edit rng, damage) else continue
        write_file(file.name, spoiled.text())
        expect run_command("device game") == CommandResult { exit_code: 2, stderr: "{message}\n" }
        write_file(file.name, file.text())
      }
    }
  })
}

test "a profile that a comment would swallow gets no verdict" with scenarios {
  (text, code) = each(
    ("# Racing\n{racer}".replace("\n", "\u{2028}"), "U+2028"),
    ("# Racing\u{85}tap=a,turbo", "U+0085"),
    ("# Rac" + "\0".repeat(racer.size), "U+0000"),
  )

  with_sample_files(() => {
    write_file("game", text)
    expect run_command("device game") == CommandResult {
      exit_code: 2,
      stderr: "game:1: the comment has a control character or a line break, {code}\n",
    }
  })
}

test "nothing is checked against a bad device" with scenarios {
  with_sample_files(() => {
    expect run_command("empty racer")
      == CommandResult { exit_code: 2, stderr: "empty: no model is declared\n" }
  })
}

test "a file that can't be read is refused" with scenarios {
  with_sample_files(() => {
    expect run_command("device lost")
      == CommandResult { exit_code: 2, stderr: "lost: no such file or folder\n" }
    expect run_command("").exit_code == 2
  })
}

test "binding a reserved combination fails a game" with scenarios {
  with_tool(() => {
    expect check_with(device_text, ["hold=power+a,ms=3000,do=horn"]) == CommandResult {
      exit_code: 1,
      stdout: """
        game: FAIL
          error: hold power+a 3000ms (game:1) can't override the reserved hold power 2000ms (dev:5)
          model lite:
            warning: action horn is unreachable: hold power+a 3000ms (game:1) loses to hold power 2000ms (dev:5)
          model pro:
            warning: action horn is unreachable: hold power+a 3000ms (game:1) loses to hold power 2000ms (dev:5)

        """,
    }
  })
}

test "a device is refused if an earlier reserved combination masks another" with scenarios {
  with_tool(() => {
    write_file("device", "{device_text}\ntap=l1,do=mute,reserved\ntap=l1+a,do=shot,reserved")
    expect run_command("device") == refusal(
      "device:9: tap l1+a can never fire, since the reserved tap l1 (device:8) takes its press"
    )
  })
}

test "a masked binding gets one warning for all of its modes" with scenarios {
  game: List<Text> = [
    "tap=a,do=jump", "tap=paddle+a,do=jump", "mode=car", "tap=l1,to=car", "tap=b,to=play",
  ]
  with_tool(() => {
    expect check_with(device_text, game) == CommandResult {
      stdout: """
        game: PASS
          model lite: ok
          model pro:
            warning: tap paddle+a (game:2) is masked by tap a (game:1) in play, car

        """,
    }
  })
}

test "an unreachable action comes with its reason" with scenarios {
  game: List<Text> = ["mode=car", "in=car,tap=a,do=horn", "tap=l1+paddle,do=boost"]
  with_tool(() => {
    expect check_with(device_text, game) == CommandResult {
      stdout: """
        game: PASS
          model lite:
            warning: mode car is unreachable
            warning: action horn is unreachable: tap a (game:2) is in no reachable mode
            warning: action boost is unreachable: tap l1+paddle (game:3) needs paddle, which this model lacks
          model pro:
            warning: mode car is unreachable
            warning: action horn is unreachable: tap a (game:2) is in no reachable mode

        """,
    }
  })
}

test "a menu that can't be left gets a warning" with scenarios {
  game: List<Text> = [
    "in=system,tap=b,do=duck", "in=system,tap=a,to=system", "in=system,tap=paddle,to=play",
  ]
  with_tool(() => {
    expect check_with(device_text, game) == CommandResult {
      stdout: """
        game: PASS
          model lite:
            warning: mode system, the system menu, can't be left
              to get there: tap home
          model pro: ok

        """,
    }
  })
}

test "a hold can't be as quick as a reserved tap, nor an exit too long to hold" with scenarios {
  with_tool(() => {
    expect check_with(home_switches_to_menu, ["hold=home+r1,ms=199,do=cheat"])
      == refusal(`game:1: "ms" needs a whole number from 200 to 10000, but has "199"`)
    expect check_with(home_switches_to_menu, [
      "mode=photo", "in=play,tap=x,to=photo", "in=photo,hold=b,ms=10001,to=play",
    ]) == refusal(`game:3: "ms" needs a whole number from 200 to 10000, but has "10001"`)
  })
}

test "an exit can't take five buttons" with scenarios {
  with_tool(() => {
    game: List<Text> = ["mode=photo", "in=play,tap=x,to=photo", "in=photo,tap=a+b+x+y+r1,to=play"]
    expect check_with(home_switches_to_menu, game)
      == refusal(`game:3: "tap" names 5 buttons, but a binding has at most 4`)
  })
}

const sleep = "hold=power,do=sleep,reserved"

test "a short reserved hold can't come above a long one" with scenarios {
  device = "{home_switches_to_menu}\n# Power\n{sleep}\n{power_off}"
  with_tool(() => {
    expect check_with(device, ["tap=x,do=jump"]) == refusal(
      "dev:10: hold power 2000ms can never fire, since the reserved hold power 500ms (dev:9) takes its press"
    )
  })
}

test "presses at the limits are allowed, and so is a long reserved hold above a short one"
    with scenarios {
  game: List<Text> = [
    "mode=photo",
    "mode=map",
    "in=play,hold=a+b+x+y,ms=10000,to=photo",
    "in=photo,hold=power,ms=200,to=map",
  ]

  with_tool(() => {
    expect check_with("{home_switches_to_menu}\n{power_off}\n{sleep}", game) == CommandResult {
      exit_code: 1,
      stdout: """
        game: FAIL
          model lite:
            error: mode photo is a trap, with no way to the system menu
              to get there: hold a+b+x+y 10000ms
            error: mode map is a trap, with no way to the system menu
              to get there: hold a+b+x+y 10000ms, hold power 200ms

        """,
    }
  })
}

test "a game's plain bindings leave the menu its buttons" with scenarios {
  with_tool(() => {
    expect check_with(home_switches_to_menu, ["tap=a,do=jump", "tap=b,do=duck"])
      == CommandResult { stdout: all_ok("game", ["lite"]) }
  })
}

test "a game may name the menu, where its plain bindings neither mask nor are masked"
    with scenarios {
  game: List<Text> = ["in=play+system,tap=b,do=duck", "tap=a,do=jump", "tap=a+x,do=dash"]
  with_tool(() => {
    expect check_with(home_switches_to_menu, game) == CommandResult {
      stdout: """
        game: PASS
          model lite:
            warning: mode system, the system menu, can't be left
              to get there: tap home
            warning: tap a+x (game:3) is masked by tap a (game:2) in play
            warning: action dash is unreachable: tap a+x (game:3) loses to tap a (game:2)

        """,
    }
  })
}

test "a plain binding is no way from the menu into a trap" with scenarios {
  game: List<Text> = ["mode=photo", "tap=y,to=photo", "in=play,tap=y,do=reload"]
  with_tool(() => {
    expect check_with(home_switches_to_menu, game) == CommandResult {
      stdout: "game: PASS\n  model lite:\n    warning: mode photo is unreachable\n",
    }
  })
}

test "back returns to where a mode was opened, even after a switch" with scenarios {
  game: List<Text> = [
    "mode=pause",
    "mode=video",
    "mode=audio",
    "in=play,tap=select,open=pause",
    "in=pause,tap=a,open=video",
    "in=video,tap=x,to=audio",
    "in=pause+audio,tap=b,back",
  ]

  with_tool(() => {
    expect check_with(with_l4_model(home_opens_menu_in_play), game)
      == CommandResult { stdout: all_ok("game", ["lite", "pro"]) }
  })
}

test "help is a trap if it closes to one" with scenarios {
  game: List<Text> = [
    "mode=photo",
    "mode=help",
    "in=play,tap=select,to=photo",
    "in=photo,tap=l4,to=play",
    "in=play+photo,tap=y,open=help",
    "in=help,tap=b,back",
  ]

  with_tool(() => {
    expect check_with(with_l4_model(home_opens_menu_in_play), game) == CommandResult {
      exit_code: 1,
      stdout: """
        game: FAIL
          model lite:
            error: mode photo is a trap, with no way to the system menu
              to get there: tap select
            error: mode help is a trap when entered this way, with no way to the system menu
              to get there: tap select, tap y
          model pro: ok

        """,
    }
  })
}

test "a mode is a trap if it's entered with nothing remembered" with scenarios {
  game: List<Text> = [
    "mode=shop",
    "mode=stock",
    "mode=hall",
    "in=play,tap=x,open=shop",
    "in=shop,tap=y,to=stock",
    "in=stock,tap=b,back",
    "in=play,tap=a,to=hall",
    "in=hall,tap=home,open=system",
    "in=hall,hold=x,ms=800,to=shop",
  ]

  with_tool(() => {
    expect check_with(home_opens_menu_in_play, game) == CommandResult {
      exit_code: 1,
      stdout: """
        game: FAIL
          model lite:
            error: mode shop is a trap when entered this way, with no way to the system menu
              to get there: tap a, hold x 800ms
            error: mode stock is a trap when entered this way, with no way to the system menu
              to get there: tap a, hold x 800ms, tap y

        """,
    }
  })
}

test "modes that open one another in a circle are traps at any depth" with scenarios {
  game: List<Text> = [
    "mode=title,start",
    "mode=map",
    "mode=bag",
    "in=title+bag,tap=x,open=map",
    "in=map,tap=y,open=bag",
    "tap=b,do=cancel,back",
    "in=title,tap=l4,to=play",
  ]

  with_tool(() => {
    expect check_with(with_l4_model(home_opens_menu_in_play), game) == CommandResult {
      exit_code: 1,
      stdout: """
        game: FAIL
          model lite:
            error: mode title is a trap, with no way to the system menu
              the player starts there
            error: mode map is a trap, with no way to the system menu
              to get there: tap x
            error: mode bag is a trap, with no way to the system menu
              to get there: tap x, tap y
            warning: mode play is unreachable
            warning: mode system is unreachable
          model pro: ok

        """,
    }
  })
}

test "opening the current mode gives no way back, and back still takes its press" with scenarios {
  game: List<Text> = [
    "mode=lobby,start",
    "in=lobby,tap=x,open=lobby",
    "in=lobby,tap=b,do=cancel,back",
    "in=lobby,tap=a+b,to=play",
  ]

  with_tool(() => {
    expect check_with(home_opens_menu_in_play, game) == CommandResult {
      exit_code: 1,
      stdout: """
        game: FAIL
          model lite:
            error: mode lobby is a trap, with no way to the system menu
              the player starts there
            warning: tap a+b (game:4) is masked by tap b (game:3) in lobby
            warning: mode play is unreachable
            warning: mode system is unreachable

        """,
    }
  })
}

test "a trap's route may open the same mode twice" with scenarios {
  game: List<Text> = [
    "mode=pause",
    "mode=vault",
    "mode=help",
    "in=play+vault,tap=select,open=pause",
    "in=pause,tap=y,open=help",
    "in=pause+help,tap=b,back",
    "in=help,hold=a+x,open=vault",
  ]

  with_tool(() => {
    expect check_with(home_opens_menu_in_play, game) == CommandResult {
      exit_code: 1,
      stdout: """
        game: FAIL
          model lite:
            error: mode vault is a trap, with no way to the system menu
              to get there: tap select, tap y, hold a+x 500ms
            error: mode pause is a trap when entered this way, with no way to the system menu
              to get there: tap select, tap y, hold a+x 500ms, tap select
            error: mode help is a trap when entered this way, with no way to the system menu
              to get there: tap select, tap y, hold a+x 500ms, tap select, tap y

        """,
    }
  })
}

test "a menu that only goes back can't be left if nothing is remembered" with scenarios {
  game: List<Text> = [
    "mode=over",
    "in=play,tap=select,to=over",
    "in=over,tap=a,to=system",
  ]

  with_tool(() => {
    expect check_with(home_opens_menu_in_play, game) == CommandResult {
      stdout: """
        game: PASS
          model lite:
            warning: mode system, the system menu, can't be left when entered this way
              to get there: tap select, tap a

        """,
    }
  })
}

test "a reserved binding may open the menu, and a bad line is refused as usual" with scenarios {
  with_tool(() => {
    write_file(
      "dev",
      home_opens_menu_in_play.replace(
        "in=play,tap=home,open=system",
        "tap=home,open=system,reserved",
      ),
    )
    write_file("bad", "tap=a,back,to=play")
    write_file("game", "mode=movie\nin=play,tap=a,to=movie")
    expect run_command("dev bad game") == CommandResult {
      exit_code: 2,
      stdout: all_ok("game", ["lite"]),
      stderr: "bad:1: \"back\" doesn't go with \"to\"\n",
    }
  })
}

test "a plain binding neither masks nor is masked in an exclusive mode" with scenarios {
  game: List<Text> = [
    "mode=pause,exclusive",
    "tap=a,do=jump",
    "tap=a+x,do=dash",
    "tap=select,open=pause",
    "in=pause,tap=b,back",
  ]

  with_tool(() => {
    expect check_with(home_opens_menu, game) == CommandResult {
      stdout: """
        game: PASS
          model lite:
            warning: tap a+x (game:3) is masked by tap a (game:2) in play
            warning: action dash is unreachable: tap a+x (game:3) loses to tap a (game:2)

        """,
    }
  })
}

test "a plain binding is no way out of an exclusive mode" with scenarios {
  game: List<Text> = [
    "mode=photo,exclusive",
    "tap=select,open=photo",
    "tap=b,back",
    "in=photo,tap=l4,back",
  ]

  with_tool(() => {
    expect check_with(with_l4_model(home_opens_menu), game) == CommandResult {
      exit_code: 1,
      stdout: """
        game: FAIL
          model lite:
            error: mode photo is a trap, with no way to the system menu
              to get there: tap select
          model pro: ok

        """,
    }
  })
}

test "a plain binding is in no reachable mode if the player can't get past the exclusive ones"
    with scenarios {
  game: List<Text> = [
    "exclusive,mode=title,start",
    "in=title,tap=home,open=system",
    "in=title,tap=l4,to=play",
    "tap=a,do=jump",
    "hold=l4,do=sprint",
  ]

  with_tool(() => {
    expect check_with(with_l4_model(home_opens_menu), game) == CommandResult {
      stdout: """
        game: PASS
          model lite:
            warning: mode play is unreachable
            warning: action jump is unreachable: tap a (game:4) is in no reachable mode
            warning: action sprint is unreachable: hold l4 500ms (game:5) needs l4, which this model lacks
          model pro: ok

        """,
    }
  })
}

test "a game that starts in the device's exclusive mode doesn't undo that" with scenarios {
  device = """
    {home_opens_menu}
    mode=keyboard,exclusive
    in=play,hold=select,open=keyboard
    in=keyboard,tap=a,do=type
    in=keyboard,tap=b,back
    """

  with_tool(() => {
    write_file("dev", device)
    write_file("game", "tap=a,do=jump\ntap=b,do=duck")
    write_file("quiz", "mode=keyboard,start\ntap=x,to=play")
    expect run_command("dev game quiz") == CommandResult {
      exit_code: 1,
      stdout: """
        game: PASS
          model lite: ok
        quiz: FAIL
          model lite:
            error: mode keyboard is a trap, with no way to the system menu
              the player starts there
            warning: mode play is unreachable
            warning: mode system is unreachable

        """,
    }
  })
}

test "a game makes the device's mode exclusive for itself alone" with scenarios {
  with_tool(() => {
    write_file("dev", home_opens_menu)
    write_file("game", "mode=play,start,exclusive\nin=play,tap=a,do=jump")
    write_file("other", "tap=a,do=jump")
    expect run_command("dev game other") == CommandResult {
      exit_code: 1,
      stdout: """
        game: FAIL
          model lite:
            error: mode play is a trap, with no way to the system menu
              the player starts there
            warning: mode system is unreachable
        other: PASS
          model lite: ok

        """,
    }
  })
}

test "an exclusive mode may be a trap by only one way in" with scenarios {
  game: List<Text> = [
    "mode=title,start,exclusive",
    "mode=help,exclusive",
    "in=title,tap=a,to=play",
    "in=title,tap=y,to=help",
    "in=help,tap=b,back",
    "tap=y,open=help",
    "tap=a,do=jump",
    "tap=a+x,do=dash",
  ]

  with_tool(() => {
    expect check_with(home_opens_menu, game) == CommandResult {
      exit_code: 1,
      stdout: """
        game: FAIL
          model lite:
            error: mode help is a trap when entered this way, with no way to the system menu
              to get there: tap y
            warning: tap a+x (game:8) is masked by tap a (game:7) in play
            warning: action dash is unreachable: tap a+x (game:8) loses to tap a (game:7)

        """,
    }
  })
}

test "a misused \"exclusive\" gets no verdict" with scenarios {
  with_tool(() => {
    write_file("dev", home_opens_menu)
    write_file("game", "mode=pause,exclusive=yes")
    write_file("other", "tap=a,do=jump,exclusive")
    expect run_command("dev game other") == refusal(
      "game:1: \"exclusive\" takes no value\nother:1: \"exclusive\" doesn't go with \"tap\""
    )
  })
}

test "a game can't make the device's mode exclusive without starting there" with scenarios {
  with_tool(() => {
    expect check_with(home_opens_menu, ["mode=play,exclusive"])
      == refusal("game:1: mode play is already declared")
  })
}

test "a reserved combination is a way out of an exclusive mode, and can't be bound there"
    with scenarios {
  device = home_opens_menu.replace("open=system", "open=system,reserved")
  game: List<Text> = ["mode=movie,exclusive", "tap=a,to=movie"]
  with_tool(() => {
    expect check_with(device, game) == CommandResult { stdout: all_ok("game", ["lite"]) }
    expect check_with(device, game + ["in=movie,tap=home,to=play"]) == CommandResult {
      exit_code: 1,
      stdout: """
        game: FAIL
          error: tap home (game:3) can't override the reserved tap home (dev:4)
          model lite: ok

        """,
    }
  })
}

test "the hold that opens the menu has to leave 200 ms to let go" with scenarios {
  spare = each(1, 199)
  with_tool(() => {
    expect check_with(holding_home_opens_menu, ["hold=home,ms={500 + spare},do=map"])
      == CommandResult {
        exit_code: 1,
        stdout: """
          game: FAIL
            model lite:
              error: hold home 500ms (dev:4) leaves only {spare}ms to let go before hold home {500 + spare}ms (game:1) in play

          """,
      }

    expect check_with(holding_home_opens_menu, [
      "hold=home+x,ms=501,do=zoom", "hold=home,ms=700,do=map",
    ]) == CommandResult { stdout: all_ok("game", ["lite"]) }
  })
}

test "a tight hold is only a warning if a late release loses no move" with scenarios {
  game: List<Text> = [
    "mode=bag",
    "tap=y,open=bag",
    "hold=home,ms=600,open=system",
    "hold=a,ms=450,do=throw",
    "hold=x,ms=400,do=kick",
    "hold=a+x,ms=300,do=aim",
  ]

  with_tool(() => {
    expect check_with(holding_home_opens_menu, game) == CommandResult {
      stdout: """
        game: PASS
          model lite:
            warning: hold a+x 300ms (game:6) leaves only 100ms to let go before hold x 400ms (game:5) in play, bag
            warning: hold home 500ms (dev:4) leaves only 100ms to let go before hold home 600ms (game:3) in play, bag

        """,
    }
  })
}

test "a reserved hold may take over, and a hold is tight only on a model that has its buttons"
    with scenarios {
  game: List<Text> = [
    "mode=title,start",
    "in=title,hold=power,ms=1999,to=play",
    "hold=l4,ms=550,do=sprint",
    "hold=l4,do=jog",
  ]

  device = with_l4_model("{holding_home_opens_menu}\n{power_off}")
  with_tool(() => {
    expect check_with(device, game) == CommandResult {
      exit_code: 1,
      stdout: """
        game: FAIL
          model lite:
            error: hold power 1999ms (game:2) leaves only 1ms to let go before hold power 2000ms (dev:7) in title
            warning: action sprint is unreachable: hold l4 550ms (game:3) needs l4, which this model lacks
            warning: action jog is unreachable: hold l4 500ms (game:4) needs l4, which this model lacks
          model pro:
            error: hold power 1999ms (game:2) leaves only 1ms to let go before hold power 2000ms (dev:7) in title
            warning: hold l4 500ms (game:4) leaves only 50ms to let go before hold l4 550ms (game:3) in title, play

        """,
    }
  })
}

test "a pause screen that never returns to the game gets a warning" with scenarios {
  with_tool(() => {
    expect check_with(holding_home_opens_menu, ["mode=pause", "tap=x,open=pause", "tap=b,do=duck"])
      == CommandResult {
        stdout: """
          game: PASS
            model lite:
              warning: tap x (game:2) opens pause, with no way back to play

          """,
      }
  })
}

test "any move may be the way back, a \"to\" may be one-way, and a trap is only an error"
    with scenarios {
  game: List<Text> = [
    "mode=title,start",
    "mode=pause",
    "in=title,tap=a,to=play",
    "in=play,tap=x,open=pause",
    "in=pause,tap=b,to=play",
  ]

  with_tool(() => {
    expect check_with(holding_home_opens_menu, game)
      == CommandResult { stdout: all_ok("game", ["lite"]) }
    expect check_with(holding_home_opens_menu, ["mode=pause,exclusive", "tap=x,open=pause"])
      == CommandResult {
        exit_code: 1,
        stdout: """
          game: FAIL
            model lite:
              error: mode pause is a trap, with no way to the system menu
                to get there: tap x

          """,
      }
  })
}

test "an \"open\" gets one warning for all of its modes, on a model that lacks the way back"
    with scenarios {
  game: List<Text> = [
    "mode=title,start",
    "mode=pause,exclusive",
    "mode=options",
    "in=title,tap=a,to=play",
    "in=play+title,tap=x,open=pause",
    "in=pause,tap=y,open=options",
    "in=pause,tap=l4,to=play",
  ]

  device = with_l4_model("{holding_home_opens_menu}\n{power_off}")
  with_tool(() => {
    expect check_with(device, game) == CommandResult {
      stdout: """
        game: PASS
          model lite:
            warning: tap x (game:5) opens pause, with no way back to title, play
          model pro: ok

        """,
    }
  })
}

test "a game can't make the system menu exclusive, though it may start there" with scenarios {
  complaint = `"exclusive" on the system menu belongs in the device's file`
  with_tool(() => {
    write_file("dev", holding_home_opens_menu)
    write_file("game", "mode=system,start,exclusive\nin=system,tap=x,to=play")
    write_file("bare", "mode=system,start,exclusive")
    write_file("fine", "mode=system,start\nin=system,tap=x,to=play")
    expect run_command("dev game bare fine") == CommandResult {
      exit_code: 2,
      stdout: all_ok("fine", ["lite"]),
      stderr: "game:1: {complaint}\nbare:1: {complaint}\n",
    }
  })
}

test "the menu's loss of an action gets one warning, unless another press does it there"
    with scenarios {
  buy: Text = "in=system,tap=a,do=buy"
  with_tool(() => {
    expect check_with(holding_home_opens_menu, [buy, "tap=x,do=choose"]) == CommandResult {
      stdout: """
        game: PASS
          model lite:
            warning: action choose can't be done in the system menu: tap a (dev:5) loses to tap a (game:1)

        """,
    }

    expect check_with(holding_home_opens_menu, [buy, "in=system,tap=x,do=choose"])
      == CommandResult { stdout: all_ok("game", ["lite"]) }
    expect check_with(holding_home_opens_menu, [buy]) == CommandResult {
      stdout: """
        game: PASS
          model lite:
            warning: action choose is unreachable: tap a (dev:5) loses to tap a (game:1)

        """,
    }
  })
}

test "each kind of error and warning has its place in the report" with scenarios {
  game: List<Text> = [
    "mode=pause",
    "mode=photo,exclusive",
    "mode=spare",
    "in=system,tap=power,do=buy",
    "in=play,tap=x,open=pause",
    "in=play,tap=y,to=photo",
    "tap=b,do=duck",
    "hold=a,ms=600,do=throw",
    "hold=a,do=aim",
    "in=pause,hold=home,ms=650,do=map",
  ]

  with_tool(() => {
    expect check_with("{holding_home_opens_menu}\ntap=power,do=mute", game) == CommandResult {
      exit_code: 1,
      stdout: """
        game: FAIL
          model lite:
            error: mode photo is a trap, with no way to the system menu
              to get there: tap y
            error: hold home 500ms (dev:4) leaves only 150ms to let go before hold home 650ms (game:10) in pause
            warning: mode spare is unreachable
            warning: hold a 500ms (game:9) leaves only 100ms to let go before hold a 600ms (game:8) in play, pause
            warning: tap x (game:5) opens pause, with no way back to play
            warning: action mute can't be done in the system menu: tap power (dev:7) loses to tap power (game:4)

        """,
    }
  })
}

test "a lost move is an error even with another way out, and comes before a menu that can't be left"
    with scenarios {
  with_tool(() => {
    expect check_with(holding_home_opens_menu, ["hold=home,ms=600,to=system", "tap=x,open=system"])
      == CommandResult {
        exit_code: 1,
        stdout: """
          game: FAIL
            model lite:
              error: hold home 500ms (dev:4) leaves only 100ms to let go before hold home 600ms (game:1) in play
              warning: mode system, the system menu, can't be left when entered this way
                to get there: hold home 600ms

          """,
      }
  })
}

const examples = embed "../examples/"
const readme: [u8] = embed "../README.md"

test "README.md shows what the examples print" with scenarios {
  (games, exit_code) = each(
    ("puzzle.profile racer.profile", 1),
    ("safari.profile", 1),
    ("climber.profile", 0),
    ("diver.profile", 1),
  )
  command = "handheld.device {games}"
  with_tool(() => {
    for (name, bytes) in examples { write_file(name, bytes) }
    outcome = run_command(command)
    expect outcome.exit_code == exit_code
    shown = outcome.stdout.lines().map(line => "    {line}\n").join("")
    expect readme.contains("{command}\n{shown}\n")
  })
}
