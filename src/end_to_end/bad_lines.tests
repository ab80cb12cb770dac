// Lines that make a file invalid, so that it gets no verdict.
import random
import server/scenarios { CommandResult, run_command, write_file }
import ../drawn { Damage, draw }
import ./devices { home_opens_menu, home_switches_to_menu }
import ./harness { check_with, refusal, with_tool }

test "an unknown key or a missing value, anywhere in a valid file, gets no verdict" (seed: u64)
    with scenarios {
  var rng = random.new(seed)
  valid = draw(edit rng)
  with_tool(() => {
    write_file("device", valid.device.text())
    write_file("game", valid.game.text())
    expect run_command("device game").stdout.starts_with("game: ")

    for damage in Damage.all {
      for file in [valid.device, valid.game] {
        var spoiled = copy file
        message = spoiled.spoil(edit rng, damage) else continue
        write_file(file.name, spoiled.text())
        expect run_command("device game") == CommandResult { exit_code: 2, stderr: "{message}\n" }
        write_file(file.name, file.text())
      }
    }
  })
}

test "a hold can't be as quick as a reserved tap, nor an exit too long to hold" with scenarios {
  with_tool(() => {
    expect check_with(home_switches_to_menu, ["hold=home+r1,ms=199,do=cheat"])
      == refusal(`game:1: "ms" needs a whole number from 200 to 10000, but has "199"`)
    expect check_with(home_switches_to_menu, [
      "mode=photo", "in=play,tap=x,to=photo", "in=photo,hold=b,ms=10001,to=play",
    ]) == refusal(`game:3: "ms" needs a whole number from 200 to 10000, but has "10001"`)
  })
}

test "an exit can't take five buttons" with scenarios {
  with_tool(() => {
    game: List<Text> = ["mode=photo", "in=play,tap=x,to=photo", "in=photo,tap=a+b+x+y+r1,to=play"]
    expect check_with(home_switches_to_menu, game)
      == refusal(`game:3: "tap" names 5 buttons, but a binding has at most 4`)
  })
}

test "a misused \"exclusive\" gets no verdict" with scenarios {
  with_tool(() => {
    write_file("dev", home_opens_menu)
    write_file("game", "mode=pause,exclusive=yes")
    write_file("other", "tap=a,do=jump,exclusive")
    expect run_command("dev game other") == refusal(
      "game:1: \"exclusive\" takes no value\nother:1: \"exclusive\" doesn't go with \"tap\""
    )
  })
}
