# buttoncheck

buttoncheck checks the button profiles of a handheld gaming computer before they ship. The device has
default bindings, each game lays its own profile over them, and what a button does depends on the
mode that the player is in. The main job is to find *traps*: modes where the player is left with no
way to the system menu. It checks each model of the device with the buttons that it really has, and
gives the presses that lead into each trap. It also warns of smaller faults, such as a binding that
can never fire.

## Checking a game
You need a file for the device, and a profile for each game. examples/handheld.device declares two
models, two modes and five default bindings:

    # Only the pro has paddles on its back.
    model=lite,buttons=a+b+x+y+l1+r1+select+home+power
    model=pro,buttons=a+b+x+y+l1+r1+select+home+power+l4+r4

    mode=play,start
    mode=system,menu

    hold=power,ms=2000,do=power_off,reserved
    tap=home+r1,do=screenshot,reserved

    in=play,tap=home,open=system
    in=system,tap=a,do=choose
    in=system,tap=b,back

A binding says what a press does. The last line means that in the mode `system`, a tap of B goes back.
A game's profile adds its own modes and bindings. This is examples/racer.profile, which has two faults:

    mode=garage
    mode=photo

    in=play,tap=a,do=accelerate
    in=play,tap=l1+a,do=boost  # The line above takes this press.
    in=play,tap=select,to=garage
    in=garage,tap=b,to=play
    in=garage,hold=l1+r1,ms=800,to=photo
    in=photo,tap=l4,to=garage  # The lite has no l4.

Run `stet build`, which writes the program to tmp/main. The program needs the folder main.foreign
beside it. Building takes a C compiler and glibc, whose `getsubopt` splits the lines, in a sandbox.
Then give it the device's file and any number of profiles:

    $ cd examples
    $ ../tmp/main handheld.device puzzle.profile racer.profile
    puzzle.profile: PASS
      model lite: ok
      model pro: ok
    racer.profile: FAIL
      model lite:
        error: mode photo is a trap, with no way to the system menu
          to get there: tap select, hold l1+r1 800ms
        warning: tap l1+a (racer.profile:5) is masked by tap a (racer.profile:4) in play
        warning: action boost is unreachable: tap l1+a (racer.profile:5) loses to tap a (racer.profile:4)
      model pro:
        warning: tap l1+a (racer.profile:5) is masked by tap a (racer.profile:4) in play
        warning: action boost is unreachable: tap l1+a (racer.profile:5) loses to tap a (racer.profile:4)

The puzzle game is fine. The racer fails, because a player of the lite who taps Select and then holds
L1 and R1 is stuck in photo mode. With no profile, the program checks the device's defaults alone.

| Exit code | Meaning |
|-|-|
| 0 | Every profile passes, with or without warnings. |
| 1 | A profile fails. |
| 2 | The command line is bad, or a file is unreadable or invalid. |
| 3 | The report can't be written. |

## Writing the files
Each line is a list of options in any order, with commas and no spaces between them. A `#` at the
start of a line or after a space begins a comment.

| Line | Meaning |
|-|-|
| `model=lite,buttons=a+b+home` | A model and its buttons, however many. Device only. |
| `mode=play` | A mode. Add `start` if the player begins there, `menu` (device only) if it's the system menu, and `exclusive` if it has the buttons to itself. A game's `start` replaces the device's. |
| `tap=l1+a,…` | A binding for a tap of a button or a combination. |
| `hold=y,ms=800,…` | A binding for a hold of 200 to 10000 milliseconds. Without `ms`, it's 500. |

A binding has four buttons at most, and `do=ACTION`, a move or both. Its action happens whenever it
fires. The device may mark a binding `reserved`, and then no game can override it.

With `in=MODE+MODE…`, a binding applies in just those modes. Without `in`, a device's binding applies
in every mode, and a game's in every mode but the system menu, even if the player starts there. So a
game changes the menu only by naming it in `in`. Exclusive modes, below, are the one exception.

### What a press does
A press of under 200 ms is a tap, and any other is a hold.
In a mode where it applies, a binding matches a press if its buttons are among those pressed, and
both are taps, or both are holds and the press lasts long enough. Only the first match fires, in
this order, and then by line:

1. reserved bindings
2. the game's bindings with `in`, and then those without
3. the device's bindings with `in`, and then those without

So write `tap=l1+a` above `tap=a`, and a long hold above a short one. A device's file is invalid if a
reserved binding's own press matches a reserved binding on an earlier line, since it could never fire.

### Moving between modes
A binding has at most one of these moves.

| Move | Meaning |
|-|-|
| `to=MODE` | Goes to MODE, and leaves what's remembered alone. |
| `open=MODE` | Remembers the mode that the player is in, and goes to MODE. Opening the mode that they're already in remembers nothing. |
| `back` | Goes to the most recently remembered mode, and forgets that one. With nothing remembered, the player stays put, but the binding still takes the press. |

The player starts with nothing remembered. Any number of modes may be remembered, the same one more
than once, and the system menu too. The example device opens its menu with `open=system`, and closes
it with `back`. In safari.profile, help closes to whichever mode opened it:

    mode=photo
    mode=help

    in=play,tap=select,to=photo
    in=photo,tap=l4,to=play  # The lite has no l4.
    in=play+photo,tap=y,open=help
    in=help,tap=b,back

So whether a mode is a trap can depend on the way in:

    $ ../tmp/main handheld.device safari.profile
    safari.profile: FAIL
      model lite:
        error: mode photo is a trap, with no way to the system menu
          to get there: tap select
        error: mode help is a trap when entered this way, with no way to the system menu
          to get there: tap select, tap y
      model pro: ok

### Giving a mode the buttons to itself
Either file may mark a mode `exclusive`. Only the bindings that name it in `in` apply there, and the
reserved ones, which nothing can turn off. Any other press does nothing. In climber.profile, A
doesn't jump while the game is paused:

    mode=pause,exclusive

    tap=a,do=jump
    tap=select,open=pause
    in=pause,tap=b,back

The way out has to apply there too. Without its `in=pause`, pause would be a trap.

    $ ../tmp/main handheld.device climber.profile
    climber.profile: PASS
      model lite: ok
      model pro: ok

A game that starts in one of the device's modes may make it exclusive, for that game alone, as in
`mode=play,start,exclusive`. Leaving the flag off doesn't undo the device's own. Only the device may
make the system menu exclusive. In a game that's a bad line, even if the menu is already exclusive.

## Errors and warnings
An error fails a profile, and a warning doesn't. A report gives them in this order. The first is about
the whole profile, and the rest are listed under each model.

| Kind | The report says | Meaning |
|-|-|-|
| error | `can't override the reserved` | The game binds a reserved combination. |
| error | `is a trap` | Some presses leave the player in this mode with no way to the system menu. |
| error | `leaves only …ms to let go` | A hold is tight, and letting go late loses its move. |
| warning | `the system menu, can't be left` | Some presses leave the player in the menu with no way out. |
| warning | `is masked by` | A binding never fires in a mode, because another takes its press. |
| warning | `mode … is unreachable` | No presses lead to the mode. |
| warning | `action … is unreachable` | No presses do the action. The line says why. |
| warning | `leaves only …ms to let go` | A hold is tight, but letting go late loses no move. |
| warning | `with no way back` | After an `open`, the player can't return to the mode where it fired. |
| warning | `can't be done in the system menu` | The menu has lost one of the device's actions to the game. |

**Each trap is listed once,** with the fewest presses that leave the player stuck in it. It says "when
entered this way" if other presses put them in the same mode with a way to the menu. The warning that
the system menu can't be left works in the same way. A game can cause that with `to=system`, if the
menu's only exit is `back` and nothing is remembered.

**A hold is tight** if it fires in a reachable mode, and holding just its buttons for 1 to 199 ms beyond
its `ms` fires another binding there. The report names the one that takes over soonest. If the hold has
a move, and the other lacks that same move, it's an error, even with another way out. Otherwise it's a
warning. A tight hold still counts for routes, traps and what's reachable, so a report's directions may
use one. Letting go early, making a tap too slowly and touching another button aren't checked.

**An `open` has no way back** if it fires in a reachable mode, and no presses can then lead to that mode
again, by any moves. There's no warning if it opens the system menu, or leaves the player trapped, which
is already an error. A `to` may be one-way. Any way back will do, however long it is, and whatever it
leaves remembered.

**The menu has lost an action** if the press of a device's binding with `do` fires a game's binding
there. The menu has to be reachable, the device's binding has to apply there, and the model has to have
its buttons. There's no warning if some press in the menu still does the action, or if it's already
reported as unreachable. Actions are compared only by name, and this doesn't cover a move that the menu
has lost.

For these last three, lines of one kind go by the firing order of the first binding that they name, and
then the second. Lines that would differ only in the final mode become one, with the nearest mode first.
diver.profile has one of each:

    mode=map

    in=play,hold=y,ms=600,do=dive
    in=play,hold=y,open=map
    in=map,tap=home,open=system
    in=system,tap=a,do=buy
    tap=x,do=choose

Both models get the same lines:

    $ ../tmp/main handheld.device diver.profile
    diver.profile: FAIL
      model lite:
        error: hold y 500ms (diver.profile:4) leaves only 100ms to let go before hold y 600ms (diver.profile:3) in play
        warning: hold y 500ms (diver.profile:4) opens map, with no way back to play
        warning: action choose can't be done in the system menu: tap a (handheld.device:12) loses to tap a (diver.profile:6)
      model pro:
        error: hold y 500ms (diver.profile:4) leaves only 100ms to let go before hold y 600ms (diver.profile:3) in play
        warning: hold y 500ms (diver.profile:4) opens map, with no way back to play
        warning: action choose can't be done in the system menu: tap a (handheld.device:12) loses to tap a (diver.profile:6)

## What's proved
**If a profile passes, then on every model, whatever the player has pressed, they can still reach the
system menu.** They can do it by taps, and by holds that each leave at least 200 ms to let go. None of
those presses has more than four buttons, or needs holding for over ten seconds.

A profile passes exactly when the game binds no reserved combination and, on every model, the system
menu can still be reached after any presses, and no tight hold loses its move. A pass doesn't mean that
the menu's usual buttons still work, or that the player can get back to the game.

The proofs start from the bindings that the parser has read. They stop at the verdict, which is what
the checker has found, before it's put into words. They're about the rules above for moves and
presses, and can't show that the firmware follows those.

They hold for every device and game, and for any presses that a model can make, whether or not a file
mentions them. That's any number of its buttons at once, held for any time, and with any number of
modes remembered.

### Proved about presses
- A press fires the first binding that applies in the mode and matches it, in the order above. No
  binding from either file is dropped or added.
- The binding's move changes the mode, and what's remembered, as the table above says.
- If a press opens another mode, then whatever is opened and closed inside it, the matching `back`
  puts the player exactly where they were, with the same modes remembered.
- A press that makes a reserved combination fires the first reserved binding that it matches, in any
  game and mode.
- If a device's file is accepted, each reserved binding's own press fires that very binding, in any
  game and mode. That doesn't mean that any one model has all of its buttons.
- If a game's file is accepted, a press in the system menu does just what it does with no game, unless
  it matches one of the game's bindings that names the menu in `in`.
- In an exclusive mode, a press fires only a binding that names the mode in `in`, or one of the
  device's reserved ones. So none of a game's bindings fires there unless it names the mode.
- Making a mode exclusive, in either file, never changes which binding a press fires in another mode.

### Proved about a verdict
- A verdict has findings for each of the device's models, in order, and for no others.
- It lists exactly the game's attempts to bind a reserved combination, each with the reserved binding
  that fires instead.
- It lists exactly the traps. It says that the menu can't be left exactly when some presses leave a
  player there with no way out.
- For each of those traps, and a menu that can't be left, it gives presses that the model can make.
  They lead exactly to the mode that's named, and leave the player stuck. It adds "when entered this
  way" exactly when other presses lead to the same mode and don't leave them stuck.
- It lists as unreachable exactly the modes and actions that no presses get to. The reason that it
  gives for an unreachable action is true.
- A binding that it lists as masked never fires in that mode, and its press fires the binding that's
  named.
- It lists every masked binding that a player could try, with two exceptions. One is a game's attempt
  on a reserved combination, which is an error instead. The other is a binding that's replaced: it
  loses to one for the very same press, which isn't reserved, and which comes first in the order
  above, not merely by line.
- It lists exactly the tight holds, each with the binding that takes over soonest, how soon that is,
  and whether it's an error.
- If it says that there's no way back to a mode, the player can fire that `open` there, and then no
  presses lead back. This relies on one fact about a library's ordering of the modes, which is checked
  on every run. If that check failed, the run would end with a panic.
- It lists exactly the device's bindings whose action the menu has lost, each with the game's binding
  that fires instead.

## What's only tested
Tests cover the following, and no proof does.

- The files are read correctly, including by the C code, and unknown keys and missing values are
  refused. Random valid files are spoiled at random places, and each has to get the right message.
- A press within the limits is accepted. The right message is given for one that isn't, for a binding
  with no move or action or with two moves, and for a reserved binding that can never fire.
- Every `open` with no way back gets its warning, unless it opens the menu or traps the player.
- The printed report says what the verdict does, in the right order, and the exit code is right.
- The sequences of presses are the shortest, traps come nearest first, and nothing is listed twice. An
  unreachable action gets the right reason if several are true.
- A check finishes, and doesn't panic.

On random files, the printed errors and warnings are compared with those of a slow player that tries
every press, on routes of up to eight presses, and that follows the report's directions.
The tests that run the whole command are in src/main.tests and, by subject, in src/end_to_end/.

## How long it takes
A profile with 200 modes and 3,000 bindings takes under a second for each model, if each binding names
one mode or has no `in`. That holds even if the modes all open one another. If each binding lists all
200 modes in its `in`, it has been measured at 2.0 to 3.7 seconds for each model. Time and memory can
grow with the square of the files' size.
