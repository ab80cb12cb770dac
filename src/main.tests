// The command itself: the files that it's given, and its exit codes. The tests of each rule are in
// end_to_end/, by subject.
import server/scenarios { CommandResult, run_command, write_file }
import ./end_to_end/devices { power_is_reserved }
import ./end_to_end/harness { all_ok, with_tool }
import ./samples { device_text }

const racer = """
  mode=car
  mode=photo
  in=play,tap=a,to=car
  in=car,tap=b,to=play
  in=car,hold=l1+a,ms=800,to=photo
  in=photo,tap=paddle,to=car
  """

const racer_report = """
  racer: FAIL
    model lite:
      error: mode photo is a trap, with no way to the system menu
        to get there: tap a, hold l1+a 800ms
    model pro: ok

  """

fn with_sample_files(scene: fn()) {
  with_tool(() => {
    write_file("device", device_text)
    write_file("racer", racer)
    write_file("empty", "")
    write_file("typo", "tap=a,too=b\ntap")
    scene()
  })
}

test "with no game, the defaults are checked" with scenarios {
  with_sample_files(() => {
    expect run_command("device") == CommandResult { stdout: all_ok("device", ["lite", "pro"]) }
  })
}

test "a trap on one model fails the game, and no other game" with scenarios {
  with_sample_files(() => {
    expect run_command("device racer empty")
      == CommandResult { exit_code: 1, stdout: racer_report + all_ok("empty", ["lite", "pro"]) }
  })
}

test "a bad game is refused, and the rest are still checked" with scenarios {
  with_sample_files(() => {
    expect run_command("device typo racer") == CommandResult {
      exit_code: 2,
      stdout: racer_report,
      stderr: "typo:1: unknown key \"too\"\ntypo:2: \"tap\" needs a value\n",
    }
  })
}

test "a game is still checked after an undeclared mode and a missing file" with scenarios {
  with_tool(() => {
    write_file("dev", power_is_reserved)
    write_file("typo", "mode=pause\ntap=x,open=Pause")
    write_file("empty", "")
    expect run_command("dev typo lost empty") == CommandResult {
      exit_code: 2,
      stdout: all_ok("empty", ["lite"]),
      stderr: "typo:2: mode Pause isn't declared\nlost: no such file or folder\n",
    }
  })
}

test "the highest exit code wins, in any order" with scenarios {
  games: List<Text> = ["empty", "racer", "typo"]  // By their own exit codes.
  (first, second) = (each(0..3), each(0..3))
  with_sample_files(() => {
    expect run_command("device {games[first]} {games[second]}").exit_code == max(first, second)
  })
}

test "a file's name can't send control characters to the terminal" with scenarios {
  with_sample_files(() => {
    write_file("game\u{1b}c", "")
    expect run_command("device game\u{1b}c")
      == CommandResult { stdout: all_ok("game\u{fffd}c", ["lite", "pro"]) }
  })
}

test "a profile that a comment would swallow gets no verdict" with scenarios {
  (text, code) = each(
    ("# Racing\n{racer}".replace("\n", "\u{2028}"), "U+2028"),
    ("# Racing\u{85}tap=a,turbo", "U+0085"),
    ("# Rac" + "\0".repeat(racer.size), "U+0000"),
  )

  with_sample_files(() => {
    write_file("game", text)
    expect run_command("device game") == CommandResult {
      exit_code: 2,
      stderr: "game:1: the comment has a control character or a line break, {code}\n",
    }
  })
}

test "nothing is checked against a bad device" with scenarios {
  with_sample_files(() => {
    expect run_command("empty racer")
      == CommandResult { exit_code: 2, stderr: "empty: no model is declared\n" }
  })
}

test "a file that can't be read is refused" with scenarios {
  with_sample_files(() => {
    expect run_command("device lost")
      == CommandResult { exit_code: 2, stderr: "lost: no such file or folder\n" }
    expect run_command("").exit_code == 2
  })
}
