# buttoncheck

Checks button profiles for a handheld gaming computer. It lays each game's profile over the device's
defaults, and explores the modes that a player can reach with each model's buttons. It reports
masked bindings, unreachable actions, and the presses that lead into a trap: a mode where the player
is left with no way to the system menu. It also reports holds that leave too little time to let go,
modes that are opened with no way back, and actions that the menu has lost.

`stet build` writes tmp/main, which needs the folder main.foreign beside it. Building takes a C
compiler and glibc, whose `getsubopt` splits the lines, in a sandbox.

    $ cd examples
    $ ../tmp/main handheld.device puzzle.profile racer.profile
    puzzle.profile: PASS
      model lite: ok
      model pro: ok
    racer.profile: FAIL
      model lite:
        error: mode photo is a trap, with no way to the system menu
          to get there: tap select, hold l1+r1 800ms
        warning: tap l1+a (racer.profile:5) is masked by tap a (racer.profile:4) in play
        warning: action boost is unreachable: tap l1+a (racer.profile:5) loses to tap a (racer.profile:4)
      model pro:
        warning: tap l1+a (racer.profile:5) is masked by tap a (racer.profile:4) in play
        warning: action boost is unreachable: tap l1+a (racer.profile:5) loses to tap a (racer.profile:4)

With no game, it checks the defaults alone. It exits with 0 if every profile passes, 1 if one fails,
2 for a bad command line or a file that's unreadable or invalid, and 3 if the report can't be written.
A profile fails if it binds a reserved combination, or on any model has a trap or a tight hold that
loses its move. Warnings don't fail it.

## Files
Each line is a list of options in any order, with commas and no spaces between them. A `#` at the
start of a line or after a space begins a comment.

| Line | Meaning |
|-|-|
| `model=lite,buttons=a+b+home` | A model and its buttons, however many. Device only. |
| `mode=play` | A mode. Add `start` if the player begins there, `menu` (device only) if it's the system menu, and `exclusive` if it has the buttons to itself. A game's `start` replaces the device's. |
| `tap=l1+a,…` | A binding for a tap of a button or a combination. |
| `hold=y,ms=800,…` | A binding for a hold of 200 to 10000 milliseconds. Without `ms`, it's 500. |

A binding has four buttons at most, and `do=ACTION`, a move or both. Its action happens whenever it
fires. The device may mark one `reserved`. With `in=MODE+MODE…`, it applies in just those modes.
Without, a device's binding applies in every mode, and a game's in every mode but the system menu,
even if the player starts there. So a game changes the menu only by naming it in `in`.
Neither applies in an exclusive mode, unless it's reserved.

## Giving a mode the buttons to itself
Either file may mark a mode `exclusive`. Only the bindings that name it in `in` apply there, and the
reserved ones, which nothing can turn off. Any other press does nothing. In climber.profile, A
doesn't jump while the game is paused:

    mode=pause,exclusive

    tap=a,do=jump
    tap=select,open=pause
    in=pause,tap=b,back

The way out has to apply there too. Without its `in=pause`, pause would be a trap.

    $ ../tmp/main handheld.device climber.profile
    climber.profile: PASS
      model lite: ok
      model pro: ok

A game that starts in one of the device's modes may make it exclusive, for that game alone, as in
`mode=play,start,exclusive`. Leaving the flag off doesn't undo the device's own. Only the device may
make the system menu exclusive. In a game that's a bad line, even if the menu is already exclusive.

## Opening a mode, and going back
A binding has at most one of these moves.

| Move | Meaning |
|-|-|
| `to=MODE` | Goes to MODE, and leaves what's remembered alone. |
| `open=MODE` | Remembers the mode that the player is in, and goes to MODE. Opening the mode that they're already in remembers nothing. |
| `back` | Goes to the most recently remembered mode, and forgets that one. With nothing remembered, the player stays put, but the binding still takes the press. |

The player starts with nothing remembered. Any number of modes may be remembered, the same one more
than once, and the system menu too. The example device opens its menu with `open=system`, and closes
it with `back`. In safari.profile, help closes to whichever mode opened it:

    mode=photo
    mode=help

    in=play,tap=select,to=photo
    in=photo,tap=l4,to=play  # The lite has no l4.
    in=play+photo,tap=y,open=help
    in=help,tap=b,back

So whether a mode is a trap can depend on the way in:

    $ ../tmp/main handheld.device safari.profile
    safari.profile: FAIL
      model lite:
        error: mode photo is a trap, with no way to the system menu
          to get there: tap select
        error: mode help is a trap when entered this way, with no way to the system menu
          to get there: tap select, tap y
      model pro: ok

Each trap is listed once, with the fewest presses that leave the player stuck in it. It says "when
entered this way" if other presses put them in the same mode with a way to the menu. The warning that
the system menu can't be left works in the same way. A game can cause that with `to=system`, if the
menu's only exit is `back` and nothing is remembered.

## What a press does
A press of under 200 ms is a tap, and any other is a hold.
In a mode where it applies, a binding matches a press if its buttons are among those pressed, and
both are taps, or both are holds and the press lasts long enough. Only the first match fires, in
this order, and then by line:

1. reserved bindings
2. the game's bindings with `in`, and then those without
3. the device's bindings with `in`, and then those without

So write `tap=l1+a` above `tap=a`, and a long hold above a short one. A device's file is invalid if a
reserved binding's own press matches a reserved binding on an earlier line, since it could never fire.

## Tight holds, no way back, and the menu's actions
diver.profile has one of each:

    mode=map

    in=play,hold=y,ms=600,do=dive
    in=play,hold=y,open=map
    in=map,tap=home,open=system
    in=system,tap=a,do=buy
    tap=x,do=choose

Both models get the same lines:

    $ ../tmp/main handheld.device diver.profile
    diver.profile: FAIL
      model lite:
        error: hold y 500ms (diver.profile:4) leaves only 100ms to let go before hold y 600ms (diver.profile:3) in play
        warning: hold y 500ms (diver.profile:4) opens map, with no way back to play
        warning: action choose can't be done in the system menu: tap a (handheld.device:12) loses to tap a (diver.profile:6)
      model pro:
        error: hold y 500ms (diver.profile:4) leaves only 100ms to let go before hold y 600ms (diver.profile:3) in play
        warning: hold y 500ms (diver.profile:4) opens map, with no way back to play
        warning: action choose can't be done in the system menu: tap a (handheld.device:12) loses to tap a (diver.profile:6)

**A hold is tight** if it fires in a reachable mode, and holding just its buttons for 1 to 199 ms beyond
its `ms` fires another binding there. The report names the one that takes over soonest. If the hold has
a move, and the other lacks that same move, it's an error, even with another way out. Otherwise it's a
warning. A tight hold still counts for routes, traps and what's reachable, so a report's directions may
use one. Letting go early, making a tap too slowly and touching another button aren't checked.

**An `open` has no way back** if it fires in a reachable mode, and no presses can then lead to that mode
again, by any moves. There's no warning if it opens the system menu, or leaves the player trapped, which
is already an error. A `to` may be one-way. Any way back will do, however long it is, and whatever it
leaves remembered.

**The menu has lost an action** if the press of a device's binding with `do` fires a game's binding
there. The menu has to be reachable, the device's binding has to apply there, and the model has to have
its buttons. There's no warning if some press in the menu still does the action, or if it's already
reported as unreachable. Actions are compared only by name, and this doesn't cover a move that the menu
has lost.

Within a model, the errors for tight holds follow the traps, and these three kinds of warning come last,
in the order above. Lines of one kind go by the firing order of the first binding that they name, and
then the second. Lines that would differ only in the final mode become one, with the nearest mode first.

## What's proved
The proofs start from the bindings that the parser has read. They stop at the verdict, which is what
the checker has found, before it's put into words. They're about the rules above for moves and
presses, and can't show that the firmware follows those.

They hold for every device and game, and for any presses that a model can make, whether or not a file
mentions them. That's any number of its buttons at once, held for any time, and with any number of
modes remembered.

What a press does:

- A press fires the first binding that applies in the mode and matches it, in the order above. No
  binding from either file is dropped or added.
- The binding's move changes the mode, and what's remembered, as the table above says.
- If a press opens another mode, then whatever is opened and closed inside it, the matching `back`
  puts the player exactly where they were, with the same modes remembered.
- A press that makes a reserved combination fires the first reserved binding that it matches, in any
  game and mode.
- If a device's file is accepted, each reserved binding's own press fires that very binding, in any
  game and mode. That doesn't mean that any one model has all of its buttons.
- If a game's file is accepted, a press in the system menu does just what it does with no game, unless
  it matches one of the game's bindings that names the menu in `in`.
- In an exclusive mode, a press fires only a binding that names the mode in `in`, or one of the
  device's reserved ones. So none of a game's bindings fires there unless it names the mode.
- Making a mode exclusive, in either file, never changes which binding a press fires in another mode.

When a profile passes:

- A profile passes exactly when the game binds no reserved combination and, on every model, the
  system menu can still be reached after any presses, and no tight hold loses its move. That doesn't
  mean that the menu's usual buttons still work, or that the player can get back to the game.
- If a profile passes, the menu can always be reached by taps, and holds that each leave at least 200 ms
  to let go. None of those has more than four buttons, or needs holding for over ten seconds.

What a verdict lists:

- It has findings for each of the device's models, in order, and for no others.
- It lists exactly the game's attempts to bind a reserved combination, each with the reserved binding
  that fires instead.
- It lists exactly the traps. It says that the menu can't be left exactly when some presses leave a
  player there with no way out.
- For each of those traps, and a menu that can't be left, it gives presses that the model can make.
  They lead exactly to the mode that's named, and leave the player stuck. It adds "when entered this
  way" exactly when other presses lead to the same mode and don't leave them stuck.
- It lists as unreachable exactly the modes and actions that no presses get to. The reason that it
  gives for an unreachable action is true.
- A binding that it lists as masked never fires in that mode, and its press fires the binding that's
  named.
- It lists every masked binding that a player could try, with two exceptions. One is a game's attempt
  on a reserved combination, which is an error instead. The other is a binding that's replaced: it
  loses to one for the very same press, which isn't reserved, and which comes first in the order
  above, not merely by line.
- It lists exactly the tight holds, each with the binding that takes over soonest, how soon that is,
  and whether it's an error.
- If it says that there's no way back to a mode, the player can fire that `open` there, and then no
  presses lead back. This relies on one fact about a library's ordering of the modes, which is checked
  on every run. If that check failed, the run would end with a panic.
- It lists exactly the device's bindings whose action the menu has lost, each with the game's binding
  that fires instead.

## What's only tested
- Reading the files, including the C code, and refusing unknown keys and missing values. Random valid
  files are spoiled at random places, and each has to be refused with the right message.
- That a press within the limits is accepted, and the messages for one that isn't, for a binding with
  no move or action or with two moves, or for a reserved binding that can never fire.
- That every `open` with no way back gets its warning, unless it opens the menu or traps the player.
- That the printed report says what the verdict does, in the right order, and the exit codes.
- That the sequences are the shortest, that traps come nearest first, that nothing is listed twice,
  and which reason an unreachable action gets if several are true.
- That a check finishes, and doesn't panic. 200 modes with 3,000 bindings, each for one mode or for
  all of them, take under a second for each model, even if the modes all open one another. If each
  binding lists all 200 in its `in`, it can be two seconds. Time and memory can grow with the
  square of the files' size.

On random files, the printed errors and warnings are compared with those of a slow player that tries
every press, on routes of up to eight presses, and that follows the report's directions.
