// Actions and modes that a player of one model can never get to.
import ./bindings { Binding }
import ./exploration { Exploration }
import ./keymap { Keymap }
import ./moves { is_live, live_entries, only_live_entries_fire }
import ./presses { Press }
import ./profiles { Model }
import ./traps { can_get, searches_are_exact }

pub type Obstacle = missing_buttons(List<Text>) | mode_unreachable | press_taken(Binding)

// A binding for an action that can't be done by it, or by any other.
pub data LostAction { action: Text, binding: Binding, obstacle: Obstacle }

// No press does the action, in any mode that a player can get to.
pub spec fn is_never_done(keymap: Keymap, model: Model, action: Text) -> Bool {
  every mode: Text, press: Press {
    if can_get(keymap, model, keymap.start, mode)
        and model.can_make(press)
        and keymap.fired(mode, press) is some(at) {
      keymap.entries[at].binding.action != action
    }
  }
}

pub fn find_lost_actions(found: Exploration) -> List<LostAction> {
  claim every lost in result { is_never_done(found.keymap, found.model, lost.action) }

  possible = possible_actions(found.keymap, found.model, found.reachable_modes())
  proof searches_are_exact(found)
  prove every mode: Text, press: Press {
    if found.model.can_make(press) and found.keymap.fired(mode, press) is some(at) {
      is_live(found.keymap, found.model, mode, at)
    }
  } by {
    only_live_entries_fire(found.keymap, found.model, mode, press)
  }

  found.keymap.entries.filter_map(entry => {
    action = try entry.binding.action
    if possible.has(action) { return none }
    LostAction { action, binding: entry.binding, obstacle: obstacle_to(found, entry.binding) }
  })
}

// The action of each entry that can fire in this mode is among `actions`.
spec fn has_actions_of(actions: Set<Text>, keymap: Keymap, model: Model, mode: Text) -> Bool {
  every at, entry in keymap.entries {
    if is_live(keymap, model, mode, at) and entry.binding.action is some(action) {
      actions.has(action)
    }
  }
}

fn possible_actions(keymap: Keymap, model: Model, modes: [Text]) -> Set<Text> {
  claim every mode in modes { has_actions_of(result, keymap, model, mode) }

  var actions = Set<Text>()
  for done, mode in modes {
    invariant every earlier in modes[..done] { has_actions_of(actions, keymap, model, earlier) }

    live = live_entries(keymap, model, mode)
    actions.extend(live.filter_map(at => keymap.entries[at].binding.action))
  }

  actions
}

// Explains a binding that never fires.
fn obstacle_to(found: Exploration, binding: Binding) -> Obstacle {
  missing = binding.press.buttons.filter(button => not found.model.buttons.has(button))
  if not missing.is_empty() { return :missing_buttons(missing) }

  mode = match binding.modes {
    none => found.keymap.start
    some(modes) => modes.first_where(named => found.reaches(named)) else return :mode_unreachable
  }

  winner = found.keymap.fired(mode, binding.press) else panic("an entry matches its own press")
  :press_taken(found.keymap.entries[winner].binding)
}

pub fn find_lost_modes(found: Exploration) -> List<Text> {
  claim every mode in result {
    not can_get(found.keymap, found.model, found.keymap.start, mode)
  }

  proof searches_are_exact(found)
  found.keymap.modes.filter(mode => not found.reaches(mode))
}
