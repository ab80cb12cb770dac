// Bindings that never fire, because another one takes their press.
import server/scenarios { CommandResult, run_command, write_file }
import ../samples { device_text }
import ./devices { power_is_reserved }
import ./harness { check_with, with_tool }

test "a masked binding gets one warning for all of its modes" with scenarios {
  game: List<Text> = [
    "tap=a,do=jump", "tap=paddle+a,do=jump", "mode=car", "tap=l1,to=car", "tap=b,to=play",
  ]
  with_tool(() => {
    expect check_with(device_text, game) == CommandResult {
      stdout: """
        game: PASS
          model lite: ok
          model pro:
            warning: tap paddle+a (game:2) is masked by tap a (game:1) in play, car

        """,
    }
  })
}

test "with no game, a reserved binding masks a default for the same press" with scenarios {
  nap = "in=play,hold=power,ms=2000,do=nap"
  with_tool(() => {
    write_file("dev", "{power_is_reserved}\n{nap}\nmodel=mini,buttons=a+home+power")
    expect run_command("dev") == CommandResult {
      stdout: """
        dev: PASS
          model lite:
            warning: hold power 2000ms (dev:7) is masked by hold power 2000ms (dev:4) in play
            warning: action nap is unreachable: hold power 2000ms (dev:7) loses to hold power 2000ms (dev:4)
          model mini:
            warning: mode system, the system menu, can't be left
              to get there: tap home
            warning: hold power 2000ms (dev:7) is masked by hold power 2000ms (dev:4) in play
            warning: action nap is unreachable: hold power 2000ms (dev:7) loses to hold power 2000ms (dev:4)

        """,
    }
  })
}

test "a binding that names several modes gets a warning for each binding that masks it"
    with scenarios {
  game: List<Text> = [
    "mode=car",
    "mode=boat",
    "mode=map,exclusive",
    "mode=bag",
    "in=play,tap=y,to=car",
    "in=car,tap=y,to=boat",
    "in=boat,tap=y,to=map",
    "in=map,tap=y,to=bag",
    "in=map+car,tap=x,do=roll",
    "in=play+car,tap=a,do=roll",
    "in=play+car+boat+map+bag,tap=a+x,do=roll",
    "in=play+car+boat+map,tap=a+b+x,do=roll",
  ]

  with_tool(() => {
    expect check_with(power_is_reserved, game) == CommandResult {
      stdout: """
        game: PASS
          model lite:
            warning: tap a+x (game:11) is masked by tap a (game:10) in play
            warning: tap a+b+x (game:12) is masked by tap a (game:10) in play
            warning: tap a+x (game:11) is masked by tap x (game:9) in car, map
            warning: tap a+b+x (game:12) is masked by tap x (game:9) in car, map
            warning: tap a+b+x (game:12) is masked by tap a+x (game:11) in boat

        """,
    }
  })
}

test "what masks a plain default depends on the kind of mode" with scenarios {
  device = "{power_is_reserved}\ntap=x,do=mute\ntap=x+a,do=shot"
  game: List<Text> = [
    "mode=pause,exclusive",
    "tap=a,do=jump",
    "tap=y,open=pause",
    "in=pause,tap=a+x,back",
  ]

  with_tool(() => {
    expect check_with(device, game) == CommandResult {
      stdout: """
        game: PASS
          model lite:
            warning: tap x+a (dev:8) is masked by tap a (game:2) in play
            warning: tap x+a (dev:8) is masked by tap x (dev:7) in system
            warning: action shot is unreachable: tap x+a (dev:8) loses to tap a (game:2)

        """,
    }
  })
}
