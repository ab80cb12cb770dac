# Notes

## Open questions
SPEC.md gives no file format, and doesn't say how the device reads a press. These are our answers.

- **Which binding wins when several match a press?** The first, by layer and then by line. A binding
  matches when its buttons are among those pressed, so `a` masks a later `l1+a`. If the firmware
  prefers the largest combination, the order in src/keymap.stet has to change.
- **When is a press judged?** On release, with all its buttons counted as down together. So a tap
  never masks a hold, and a game's short hold can't cut off a longer reserved one.
- **How long can a tap last?** No press counts as both a tap and a hold. So a game passes with
  `hold=home+r1,ms=1`, though `tap=home+r1` is reserved. If the firmware would take a quick press for
  that hold, the game has overridden it, and we need a least `ms`.
- **Does reserving a combination reserve its buttons for every gesture?** No. Beside a reserved
  `hold=power,ms=2000`, a game may bind `tap=power` or `hold=power,ms=1999`.
- **Can a press be too hard to count as a way out?** No. A mode passes if its only exit is an hour's
  hold, or all the buttons at once. To fail it, we need a limit on each.
- **Is the system menu a mode or an action?** A mode, which the device file marks.
- **What fails a profile, apart from a trap?** Only a game's attempt to bind a reserved combination.
  Masked bindings, unreachable actions and modes, and a menu with no way out are warnings.
- **Should a device fail if one reserved binding masks another?** It doesn't. With a reserved
  `tap=home` above a reserved `tap=home+a`, the second never fires, and gets the usual warning.
- **Should a game's bindings apply in the system menu?** They do, if they have no `in` or name it. So
  a game with a plain `tap=a` and `tap=b` takes all the example menu's buttons, and passes with
  warnings. The alternative is to keep games out of the menu, or to fail one that closes it.
- **Does every trap need its whole route?** Each gets one, so the report on a chain of traps grows
  with the square of its length: 0.1 MB for 100, and for 4,000, 160 MB and ten times that in memory.
  The alternative is to give a route from the trap before, or to list only the first trap on each.

## Rules that must always hold
1. If a profile passes, then on every model, whatever I've pressed, I can still get to the system menu.
2. If my press makes a reserved combination, no game or mode changes what it does. It fires the first
   reserved binding in the device's file that it matches.
3. If I make the presses in a report, on the model that it names, I end up in exactly the mode that it names.
4. A mode that's reported as a trap really has no way to the system menu.
5. A binding that's reported as masked never fires there, and an action that's reported as unreachable can't be done.
6. A file with an unknown key or a missing value never passes.

## Other rules
- A game binds a reserved combination if its press would fire one, even with more buttons or a longer hold.
- A reserved binding covers every mode, so it can't have `in`.
- An empty profile is valid, and keeps all the defaults.
- Binding the very same press in a higher layer replaces the lower binding, with no warning that it's masked, unless the higher one is reserved.
- Masks are reported only in reachable modes, on models that have the masked binding's buttons.
- An action is unreachable on a model if none of its bindings can fire there. Each of them gets a line, even a default that the game replaced.
- That line's reason is the first that applies: missing buttons, no reachable mode, or the binding that takes its press. That's the one in the first reachable mode of its `in`, or else in the start mode.
- Every trapped mode is reported, nearest first, with the fewest presses from the start.
- Names have ASCII letters, digits, `_` and `-`, and case matters. Files are UTF-8, with LF or CR LF.
- A comment may have any text, but no other kind of line break, and no control character but a tab.
- A device needs a model, one `start` and one `menu`. A button has to be on some model, and a mode has to be declared, anywhere in the game's file or the device's.
- A key, a name in a list, a model or a mode that's given twice is refused, but a game may name one of the device's modes again to `start` there.
- A flag with a value, and an empty option, are refused. A comma at the end of a line is ignored, as getsubopt does.
- An invalid file gets a message for each bad line on standard error, and no verdict. Undeclared buttons and modes are listed only once every line is well formed. Other games are still checked, and the highest exit code wins.
