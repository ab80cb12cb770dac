# buttoncheck

Checks button profiles for a handheld gaming computer. It lays each game's profile over the device's
defaults, and explores the modes that a player can reach with each model's buttons. It reports
masked bindings, unreachable actions, and the presses that lead into a trap: a mode with no way to
the system menu.

`stet build` writes tmp/main, which needs the folder main.foreign beside it. Building takes a C
compiler and glibc, whose `getsubopt` splits the lines, in a sandbox.

    $ cd examples
    $ ../tmp/main handheld.device puzzle.profile racer.profile
    puzzle.profile: PASS
      model lite: ok
      model pro: ok
    racer.profile: FAIL
      model lite:
        error: mode photo is a trap, with no way to the system menu
          to get there: tap select, hold l1+r1 800ms
        warning: tap l1+a (racer.profile:5) is masked by tap a (racer.profile:4) in play
        warning: action boost is unreachable: tap l1+a (racer.profile:5) loses to tap a (racer.profile:4)
      model pro:
        warning: tap l1+a (racer.profile:5) is masked by tap a (racer.profile:4) in play
        warning: action boost is unreachable: tap l1+a (racer.profile:5) loses to tap a (racer.profile:4)

With no game, it checks the defaults alone. It exits with 0 if every profile passes, 1 if one fails,
2 for a bad command line or a file that's unreadable or invalid, and 3 if the report can't be written.
A profile fails if it has a trap on any model, or binds a reserved combination. Warnings don't fail it.

## Files
Each line is a list of options in any order, with commas and no spaces between them. A `#` at the
start of a line or after a space begins a comment.

| Line | Meaning |
|-|-|
| `model=lite,buttons=a+b+home` | A model and its buttons. Device only. |
| `mode=play` | A mode. Add `start` if the player begins there, and `menu` (device only) if it's the system menu. A game's `start` replaces the device's. |
| `tap=l1+a,…` | A binding for a tap of a button or a combination. |
| `hold=y,ms=800,…` | A binding for a hold. Without `ms`, it's 500 milliseconds. |

A binding has `do=ACTION`, `to=MODE` or both. It applies in every mode, unless it has
`in=MODE+MODE…`. The device may mark one `reserved`.

## What a press does
A binding matches a press if its buttons are among those pressed, and both are taps, or both are
holds and the press lasts long enough. Only the first match fires, in this order, and then by line:

1. reserved bindings
2. the game's bindings with `in`, and then those without
3. the device's bindings with `in`, and then those without

So write `tap=l1+a` above `tap=a`, and a long hold above a short one.

## What's proved
These hold for every device and game as they were read, and for any presses that a model can make,
whether or not a file mentions them.

- If a profile passes, then on every model the system menu can be reached from every reachable mode,
  and the game binds no reserved combination.
- A press that makes a reserved combination fires the first reserved binding that it matches, in any
  game and mode. That may not be the one you meant: a reserved `tap=home` masks a reserved
  `tap=home+a` below it.
- Each sequence of presses in a verdict can be made on its model, and leads exactly to the mode that it names.
- No presses lead from a reported trap to the system menu.
- A binding that's reported as masked never fires in that mode. No presses get to an action or a
  mode that's reported as unreachable.

## What's only tested
- Reading the files, including the C code, and refusing unknown keys and missing values.
- That matching, and the order of the layers below the reserved one, are as described above. The
  proofs take src/keymap.stet as the definition of what a press does, and `Model.can_make` as that
  of which presses a model allows.
- That every trap and warning is listed, that the sequences are the shortest, the reasons given for
  unreachable actions, and the warning about a menu that can't be left.
- The report's wording, the exit codes, and that a check finishes. 1,000 modes with 10,000 bindings
  take well under a second.

Most of these are compared, on random profiles, with a slow player that tries every press.
