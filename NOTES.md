# Notes

## Open questions
None.

## Rules that must always hold
1. If a profile passes, then on every model, whatever I've pressed and however deep I've gone, I can still
   get to the system menu, with presses of four buttons at most, none held for over ten seconds.
2. If my press makes a reserved combination, no game or mode changes what it does. It fires the first
   reserved binding in the device's file that it matches.
3. If I make the presses in a report, on the model that it names, I end up in exactly the mode that it names.
4. If I make a reported trap's presses, no presses lead on to the system menu.
5. A binding that's reported as masked never fires there, and an action that's reported as unreachable can't be done.
6. A file with an unknown key or a missing value never passes.
7. A press in the system menu does just what it does with no game, unless it matches a game's binding that
   names the menu in `in`.
8. If a device file is accepted, each reserved binding's own press fires that very binding, in every game and mode.
9. If I open another mode, then whatever I open and close inside it, the matching `back` puts me exactly
   where I was, with the same modes remembered.
10. In an exclusive mode, none of my game's bindings fires unless it names that mode in `in`.
11. Making one mode exclusive never changes which binding a press fires in any other mode.
12. If a profile passes, I can always get to the system menu by taps, and holds that each leave me at least
    200 ms to let go.
13. If a report says that there's no way back to a mode, no presses lead back to it once I've fired that
    binding there.

## Other rules
- A press is judged on release, with all its buttons counted as down together. So a tap never masks a hold, and a game's short hold can't cut off a longer reserved one.
- Beside a reserved hold, a game may bind a tap or a shorter hold of the same buttons.
- A game's binding without `in` neither masks nor is masked in the system menu. Binding a reserved combination with it is still an error, even if it applies in no mode, because each is the menu or exclusive.
- A game binds a reserved combination if its press would fire one, even with more buttons or a longer hold.
- A reserved binding covers every mode, so it can't have `in`.
- A reserved binding whose buttons no single model has is accepted, so long as each is on some model. Its action gets the usual warning on each model.
- An empty profile is valid, and keeps all the defaults.
- Binding the very same press in a higher layer replaces the lower binding, with no warning that it's masked, unless the higher one is reserved.
- Masks are reported only in reachable modes, on models that have the masked binding's buttons.
- An action is unreachable on a model if none of its bindings can fire there. Each of them gets a line, even a default that the game replaced.
- That line's reason is the first that applies: missing buttons, no reachable mode, or the binding that takes its press. Only the modes where the binding applies count. The taker is the one in the first reachable mode of its `in`, or else in the nearest mode where it applies. Of two as near, it's the one whose route comes first.
- Each mode that a player can be stuck in is reported once for each model, with the fewest presses that leave them stuck there, and the traps are in order of that number.
- A menu that can't be left is reported in the same way, but as a warning.
- Of two routes with as many presses, the one that's shown, or listed first, is the one whose binding comes first in the order of firing, at the first press where they differ.
- A hold that's taken over keeps its move only if the other binding's is the very same. So `to=system` in place of `open=system` is an error.
- A way back may go through the system menu, or use a hold that leaves little time to let go. Opening the mode that the player is already in needs no way back.
- Names have ASCII letters, digits, `_` and `-`, and case matters. Files are UTF-8, with LF or CR LF.
- A comment may have any text, but no other kind of line break, and no control character but a tab.
- A device needs a model, one `start` and one `menu`. A button has to be on some model, and a mode has to be declared, anywhere in the game's file or the device's.
- A key, a name in a list, a model or a mode that's given twice is refused, but a game may name one of the device's modes again to `start` there.
- The device may make any of its modes exclusive, even the start or the menu. A game that starts in one may say `exclusive` again, unless it's the menu. Any other mistake on that line comes first.
- A line gets one message, for its first mistake. Too many buttons comes before a bad `ms`.
- A binding has at most one of `to`, `open` and `back`. The message is the first that applies of `"open" doesn't go with "to"`, `"back" doesn't go with "to"` and `"back" doesn't go with "open"`. It comes after one for a key that no such binding has, and before those for `reserved` with `in`, a bad press or a bad name.
- A flag with a value, and an empty option, are refused. A comma at the end of a line is ignored, as getsubopt does.
- An invalid file gets a message for each bad line on standard error, and no verdict. Undeclared buttons and modes are listed only once every line is well formed. Other games are still checked, and the highest exit code wins.
- Reserved bindings that can never fire are listed only when the device's file is otherwise valid. Each gets one message, in line order, which names the first reserved binding that takes its press.
