// The device's actions that can't be done in the system menu, because a game has taken their press.
import ./controls { Controls, Trial }
import ./exactness { searches_are_exact }
import ./exploration { Exploration }
import ./keymap { Keymap }
import ./moves { is_live, only_live_entries_fire }
import ./plays { can_enter }
import ./presses { Press }
import ./profiles { Model }
import ./unreachable { LostAction, has_every_lost_action, is_never_done, possible_actions }

// In the system menu, the press of the device's binding for an action fires a game's binding.
pub data MenuLoss { action: Text, trial: Trial }

spec fn MenuLoss.is_taken(self, keymap: Keymap, model: Model) -> Bool {
  @trial.is_true(keymap, model, keymap.menu)
    and keymap.entries[@trial.tried].binding.action == @action
    and keymap.entries[@trial.tried].layer is :reserved | :device_mode | :device_plain
    and keymap.entries[@trial.fired].layer is :game_mode | :game_plain
}

// A player can get to the menu, and no press does the action there, though one does elsewhere.
spec fn MenuLoss.is_due(self, keymap: Keymap, model: Model) -> Bool {
  @is_taken(keymap, model)
    and can_enter(keymap, model, keymap.menu)
    and not is_done_in_menu(keymap, model, @action)
    and not is_never_done(keymap, model, @action)
}

spec fn is_done_in_menu(keymap: Keymap, model: Model, action: Text) -> Bool {
  any press: Press {
    model.can_make(press)
      and keymap.fired(keymap.menu, press) is some(at)
      and keymap.entries[at].binding.action == action
  }
}

pub spec fn are_the_menu_losses(list: [MenuLoss], keymap: Keymap, model: Model) -> Bool {
  every loss in list { loss.is_due(keymap, model) } and every loss: MenuLoss {
    if loss.is_due(keymap, model) { list.has(loss) }
  }
}

pub fn find_menu_losses(found: Exploration, lost_actions: [LostAction]) -> List<MenuLoss> {
  spec keymap = found.keymap
  spec model = found.model
  proved require every lost in lost_actions { lost.is_true(keymap, model) }
  proved require has_every_lost_action(lost_actions, keymap, model)
  claim are_the_menu_losses(result, keymap, model)

  proof searches_are_exact(found)
  menu = found.keymap.menu
  if not found.reaches(menu) { return [] }

  kept = possible_actions(found.controls, [menu])
  prove every press: Press {
    if model.can_make(press) and keymap.fired(menu, press) is some(at) {
      is_live(keymap, model, menu, at)
    }
  } by {
    only_live_entries_fire(keymap, model, menu, press)
  }

  prove every action: Text { kept.has(action) == is_done_in_menu(keymap, model, action) }
  reported = Set.of(lost_actions.map(lost => lost.action))
  prove every entry in keymap.entries {
    if entry.binding.action is some(action) {
      reported.has(action) == is_never_done(keymap, model, action)
    }
  }

  taken = taken_defaults(found.controls)
  taken.filter(loss => not kept.has(loss.action) and not reported.has(loss.action))
}

fn taken_defaults(controls: Controls) -> List<MenuLoss> {
  claim every loss in result { loss.is_taken(controls.keymap, controls.model) }
  claim every loss: MenuLoss {
    if loss.is_taken(controls.keymap, controls.model) { result.has(loss) }
  }

  entries = controls.keymap.entries
  controls.trials(controls.keymap.menu).filter_map(trial => {
    action = try entries[trial.tried].binding.action
    is_taken = not entries[trial.tried].is_from_game() and entries[trial.fired].is_from_game()
    if is_taken { MenuLoss { action, trial } } else { none }
  })
}
