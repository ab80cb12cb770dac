# Reviews

## 2027-01-08, after exclusive modes (dcdbe44)
No bug found.

### Tried, on the built program
- 19,350 random games on about 3,900 random devices, against a separate model that isn't committed.
  They had up to eight modes, with `exclusive` in either file, reserved bindings, every move, holds
  at their limits, shuffled options, comments and mixed line endings. Each report and exit code was
  the same, including the routes and the order of the lines.
- About 40 odd lines: misspelled, repeated and empty options, flags with values, keys used as names,
  a huge `ms`, `#` inside a word, zero bytes, escapes, odd line breaks and broken UTF-8.
- A profile cut at every byte, one named twice, links, pipes, a folder, odd file names, bad games
  among good ones, a device given as a game, and a report piped back in.
- 5,000 games in one run, a 20 MB line, and 200,000 bad lines. Each took under a second.
- 30 profiles of 200 modes and 3,000 bindings. With long names, and all 200 modes in each `in`, they
  took 2.6 to 3.7 s, where README.md says two. With no `in`, or up to five modes in it, they took
  under 0.5 s. 1,000 modes with 9,000 moves took 3.1 s and 912 MB.

### For the owner to decide
Each of these follows README.md or NOTES.md, but could hurt a user. The first three use this device:

    model=lite,buttons=a+b+x+home
    mode=play,start
    mode=system,menu
    tap=home,open=system,reserved
    tap=a,do=choose
    tap=b,to=play

1. **A game can turn off the system menu's buttons, and pass.** With `mode=system,start,exclusive`
   and `in=system,tap=x,to=play`, A and B do nothing in the menu. The report is PASS with no warning,
   since `choose` can still be done in play. With `do=help` in place of `to=play`, the menu can't be
   left at all, and it's PASS with warnings. Should a game be able to make the menu exclusive?
2. **`exclusive` on the menu can be ignored without a word.** `mode=system,start,exclusive` alone is
   PASS with no warning, and B still leaves the menu. Adding any `in=system` binding later turns the
   flag on, as in 1. This is an open question in NOTES.md.
3. **Reserved bindings still fire in an exclusive mode,** though the ticket says that no binding
   without `in` does. `mode=pause,exclusive` with `tap=x,open=pause` passes only for that reason.
   SPEC.md supports this, but if the firmware follows the ticket to the letter, pause is a trap.
   This is the other open question in NOTES.md.
4. **A pause screen that never returns to the game gets no warning.** On examples/handheld.device,
   `mode=p,exclusive`, `tap=select,open=p` and `in=p,tap=home,open=system` is PASS and ok. After
   Select, the player can only go between p and the menu.
5. **A profile that's cut short can pass.** examples/safari.profile fails, but 13 of its 146 shorter
   beginnings pass. Twelve get only warnings of unreachable modes, and the empty one gets none.
6. **A game may bind a shorter hold of a reserved one's buttons.** On examples/handheld.device,
   `hold=power,ms=200,do=erase_save` is PASS and ok. It fires if a player who means to power off lets
   go before two seconds.
7. **A reserved combination that no model can press is accepted.** If one model has only `a+home`,
   and the other only `l4+home`, `tap=a+l4,open=system,reserved` gets no warning, since it has no
   `do`. It isn't counted as a way to the menu.

## 2027-01-08, a second look at the same code (4a628bb)
No bug found. This review looked where the one above didn't.

### Tried, on the built program
- 100,000 games and 10,000 devices, made by damaging the examples at random, against a separate
  parser that isn't committed. Both accepted the same 20,228 files, and refused the rest at the same
  lines. The messages' wording wasn't compared.
- The build from before exclusive modes (0699195), on 15 large profiles that don't use the flag. The
  reports were the same, and the times were within a quarter of each other, in single runs.
- 3,000 buttons took under a second, 5,000 models 1.2 s, and 40,000 games in one run 3.6 s. The
  slowest was 20,000 bindings that all name the same four modes, at 32 s. The most memory was 2 GB,
  for 50 models with 3,000 bindings masked in 200 modes.
- A file replaced, removed or created during a run, and a folder or a link swapped. Each verdict was
  about the file as it stood when its turn came.
- A run stopped for 12 s, and 32 runs at once. Killing the C code's process ends the run with a
  message, no verdict for that file, and exit code 101.
- Odd command lines, closed standard streams, a full standard error, no environment, one processor,
  few file descriptors, a link to the program on the PATH, and a missing main.foreign.
- UTF-16, two profiles joined, a byte order mark in mid-file, and a line of 50 million commas.
  A form feed or an extra CR at the very end of a comment is accepted as white space. NOTES.md reads
  more strictly, but nothing can hide there.

### For the owner to decide
These follow README.md and NOTES.md too. The owner has already accepted 6 and 7 above, in the tickets
at 6099add and 694775e.

8. **The only way to the menu can need a release timed to the millisecond.** On the device below,
   the game `hold=home,ms=501,do=map` is PASS and ok. Home now opens the menu only if it's let go at
   exactly 500 ms, so a real player is trapped. With `ms=500` the game fails. Likewise, on
   examples/handheld.device, `mode=p,start` with `hold=power,ms=1999,to=play` is PASS and ok, though
   one more millisecond powers off. Should a hold count only if it leaves some time to let go?

       model=lite,buttons=a+b+home
       mode=play,start
       mode=system,menu
       hold=home,open=system
       in=system,tap=b,back

9. **A game's action can hide the loss of the device's action of the same name.** On
   examples/handheld.device, `in=system,tap=a,do=buy` gets a warning that `choose` is unreachable.
   Adding `tap=x,do=choose` makes it ok, though nothing can be chosen in the menu. This is the
   silence in 1, without `exclusive`.
10. **A move that `exclusive` turns off gets no warning, if there's another way out.** On
    examples/handheld.device, `mode=pause,exclusive`, `tap=select,open=pause`,
    `in=pause,tap=a,to=play` and `tap=b,back` is PASS and ok, though B doesn't close the pause screen.
11. **Exit code 0 doesn't show that any game was checked.** A script whose list of games comes out
    empty checks just the defaults. With `*` for the games, a file named `-h` prints the help and
    exits with 0, even beside a failing profile. Putting `--` before the files avoids that.
