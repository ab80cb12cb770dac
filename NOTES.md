# Notes

## Rules that must always hold
1. If a profile passes, then on every model, whatever I've pressed and however deep I've gone, I can still
   get to the system menu, by taps and by holds that each leave me at least 200 ms to let go. None of those
   presses has more than four buttons, or is held for over ten seconds.
2. If my press makes a reserved combination, no game or mode changes what it does. It fires the first
   reserved binding in the device's file that it matches. If that file is accepted, each reserved binding's
   own press fires that very binding.
3. If I make the presses in a report, on the model that it names, I end up in exactly the mode that it names.
   If it calls that a trap, no presses then lead on to the system menu.
4. A binding that's reported as masked never fires there, and an action that's reported as unreachable can't be done.
5. If a report says that there's no way back to a mode, no presses lead back to it once I've fired that
   binding there.
6. A file with an unknown key or a missing value never passes.
7. A press in the system menu does just what it does with no game, unless it matches a game's binding that
   names the menu in `in`.
8. If I open another mode, then whatever I open and close inside it, the matching `back` puts me exactly
   where I was, with the same modes remembered.
9. In an exclusive mode, none of my game's bindings fires unless it names that mode in `in`.
10. Making one mode exclusive never changes which binding a press fires in any other mode.

## Other rules

### Presses and reserved combinations
- A press is judged on release, with all its buttons counted as down together. So a tap never masks a hold, and a game's short hold can't cut off a longer reserved one.
- A game binds a reserved combination if its binding's press would fire one, even with more buttons or a longer hold, and even if the binding applies in no mode. Beside a reserved hold, it may bind a tap or a shorter hold of the same buttons.
- A reserved binding covers every mode, so it can't have `in`.

### Valid files
- Files are UTF-8, with LF or CR LF. Names have ASCII letters, digits, `_` and `-`, and case matters.
- A comment may have any text, but no other kind of line break, and no control character but a tab.
- An empty profile is valid, and keeps all the defaults. A device needs a model, one `start` and one `menu`.
- A mode has to be declared, anywhere in the game's file or the device's.
- Each of a binding's buttons has to be on some model, but no single model needs them all, even if it's reserved. Its action then gets the usual warning on each model.
- A key, a name in a list, a model or a mode that's given twice is refused, but a game may name one of the device's modes again to `start` there.
- The device may make any of its modes exclusive, even the start. A game that starts in one may say `exclusive` again, unless it's the menu.
- A flag with a value, and an empty option, are refused. A comma at the end of a line is ignored, as getsubopt does.

### Invalid files
- An invalid file gets a message for each bad line on standard error, and no verdict. Other games are still checked, and the highest exit code wins.
- A line gets one message, for its first mistake. A binding's mistakes come in this order: a key that no such binding has, then two moves, and then `reserved` with `in`, a bad press or a bad name. For two moves, the message is the first that applies of `"open" doesn't go with "to"`, `"back" doesn't go with "to"` and `"back" doesn't go with "open"`. In a press, too many buttons comes before a bad `ms`. On a mode's line, a game's `exclusive` on the menu comes last.
- Undeclared buttons and modes are listed only once every line is well formed, and reserved bindings that can never fire only once the device's file is otherwise valid. Each of those bindings gets one message, in line order, which names the first reserved binding that takes its press.

### Reports
- Masks are reported only in reachable modes where both bindings apply, on models that have the masked binding's buttons.
- A mask gets one line for all of its modes. These lines go by their nearest mode, and then by the masked binding's place in the order of firing.
- An action is unreachable on a model if none of its bindings can fire there. Each of them gets a line, even a default that the game replaced.
- That line's reason is the first that applies: missing buttons, no reachable mode, or the binding that takes its press. Only the modes where the binding applies count. The taker is the one in the first reachable mode of its `in`, or else in the nearest mode where it applies.
- Traps are listed in order of the number of presses that lead into them.
- Of two routes with as many presses, the one that's shown, listed first or counted as nearer is the one whose binding comes first in the order of firing, at the first press where they differ.
- A hold that's taken over keeps its move only if the other binding's is the very same. So `to=system` in place of `open=system` is an error.
- A way back may go through the system menu, or use a hold that leaves little time to let go. Opening the mode that the player is already in needs no way back.
