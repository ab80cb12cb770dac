# Notes

## Open questions
SPEC.md gives no file format, and doesn't say how the device reads a press. These are our answers.

- **Which binding wins when several match a press?** The first, by layer and then by line. A binding
  matches when its buttons are among those pressed, so `a` masks a later `l1+a`. If the firmware
  prefers the largest combination, the order in src/keymap.stet has to change.
- **When is a press judged?** On release, with all its buttons counted as down together. So a tap
  never masks a hold, and a game's short hold can't cut off a longer reserved one.
- **Is the system menu a mode or an action?** A mode, which the device file marks.
- **What fails a profile, apart from a trap?** Only a game's attempt to bind a reserved combination.
  Masked bindings, unreachable actions and modes, and a menu with no way out are warnings.

## Rules that must always hold
1. If a profile passes, then on every model, whatever I've pressed, I can still get to the system menu.
2. A reserved combination does what the maker said, in every mode of every game.
3. If I make the presses in a report, on the model that it names, I end up in exactly the mode that it names.
4. A mode that's reported as a trap really has no way to the system menu.
5. A binding that's reported as masked never fires there, and an action that's reported as unreachable can't be done.
6. A file with an unknown key or a missing value never passes.
