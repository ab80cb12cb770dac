# Reviews

## 2027-01-08, after exclusive modes (dcdbe44)
No bug found.

### Tried, on the built program
- 19,350 random games on about 3,900 random devices, against a separate model that isn't committed.
  They had up to eight modes, with `exclusive` in either file, reserved bindings, every move, holds
  at their limits, shuffled options, comments and mixed line endings. Each report and exit code was
  the same, including the routes and the order of the lines.
- About 40 odd lines: misspelled, repeated and empty options, flags with values, keys used as names,
  a huge `ms`, `#` inside a word, zero bytes, escapes, odd line breaks and broken UTF-8.
- A profile cut at every byte, one named twice, links, pipes, a folder, odd file names, bad games
  among good ones, a device given as a game, and a report piped back in.
- 5,000 games in one run, a 20 MB line, and 200,000 bad lines. Each took under a second.
- 30 profiles of 200 modes and 3,000 bindings. With long names, and all 200 modes in each `in`, they
  took 2.6 to 3.7 s, where README.md says two. With no `in`, or up to five modes in it, they took
  under 0.5 s. 1,000 modes with 9,000 moves took 3.1 s and 912 MB.

### For the owner to decide
Each of these follows README.md or NOTES.md, but could hurt a user. The first three use this device:

    model=lite,buttons=a+b+x+home
    mode=play,start
    mode=system,menu
    tap=home,open=system,reserved
    tap=a,do=choose
    tap=b,to=play

1. **A game can turn off the system menu's buttons, and pass.** With `mode=system,start,exclusive`
   and `in=system,tap=x,to=play`, A and B do nothing in the menu. The report is PASS with no warning,
   since `choose` can still be done in play. With `do=help` in place of `to=play`, the menu can't be
   left at all, and it's PASS with warnings. Should a game be able to make the menu exclusive?
2. **`exclusive` on the menu can be ignored without a word.** `mode=system,start,exclusive` alone is
   PASS with no warning, and B still leaves the menu. Adding any `in=system` binding later turns the
   flag on, as in 1. This is an open question in NOTES.md.
3. **Reserved bindings still fire in an exclusive mode,** though the ticket says that no binding
   without `in` does. `mode=pause,exclusive` with `tap=x,open=pause` passes only for that reason.
   SPEC.md supports this, but if the firmware follows the ticket to the letter, pause is a trap.
   This is the other open question in NOTES.md.
4. **A pause screen that never returns to the game gets no warning.** On examples/handheld.device,
   `mode=p,exclusive`, `tap=select,open=p` and `in=p,tap=home,open=system` is PASS and ok. After
   Select, the player can only go between p and the menu.
5. **A profile that's cut short can pass.** examples/safari.profile fails, but 13 of its 146 shorter
   beginnings pass. Twelve get only warnings of unreachable modes, and the empty one gets none.
6. **A game may bind a shorter hold of a reserved one's buttons.** On examples/handheld.device,
   `hold=power,ms=200,do=erase_save` is PASS and ok. It fires if a player who means to power off lets
   go before two seconds.
7. **A reserved combination that no model can press is accepted.** If one model has only `a+home`,
   and the other only `l4+home`, `tap=a+l4,open=system,reserved` gets no warning, since it has no
   `do`. It isn't counted as a way to the menu.
