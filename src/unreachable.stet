// Actions and modes that a player of one model can never get to.
import ./bindings { Binding }
import ./controls { Controls }
import ./exactness { searches_are_exact }
import ./exploration { Exploration }
import ./keymap { Entry, Keymap }
import ./moves { is_live, live_entries }
import ./plays { can_enter }
import ./presses { Press }
import ./profiles { Model }

pub type Obstacle = missing_buttons(List<Text>) | mode_unreachable | press_taken(Binding)

// A binding for an action that can't be done by it, or by any other.
pub data LostAction { action: Text, entry: Entry, obstacle: Obstacle }

// No press does the action, in any mode that a player can get to.
pub spec fn is_never_done(keymap: Keymap, model: Model, action: Text) -> Bool {
  every mode: Text, press: Press {
    if can_enter(keymap, model, mode)
        and model.can_make(press)
        and keymap.fired(mode, press) is some(at) {
      keymap.entries[at].binding.action != action
    }
  }
}

// The obstacle really stands in this entry's way.
spec fn Obstacle.is_true(self, keymap: Keymap, model: Model, entry: Entry) -> Bool {
  binding = entry.binding
  match self {
    :missing_buttons(missing) => missing.size > 0 and every button in missing {
      binding.press.buttons.has(button) and not model.buttons.has(button)
    }
    :mode_unreachable => every mode: Text {
      if keymap.covers(entry, mode) { not can_enter(keymap, model, mode) }
    }
    :press_taken(winner) => model.can_make(binding.press) and any mode: Text {
      keymap.covers(entry, mode)
        and can_enter(keymap, model, mode)
        and keymap.fired(mode, binding.press) is some(at)
        and keymap.entries[at].binding == winner
    }
  }
}

pub spec fn LostAction.is_true(self, keymap: Keymap, model: Model) -> Bool {
  is_never_done(keymap, model, @action)
    and @entry.binding.action == @action
    and keymap.entries.has(@entry)
    and @obstacle.is_true(keymap, model, @entry)
}

// Each binding of an action that can't be done is in the list.
pub spec fn has_every_lost_action(list: [LostAction], keymap: Keymap, model: Model) -> Bool {
  every entry in keymap.entries {
    if entry.binding.action is some(action) and is_never_done(keymap, model, action) {
      any lost in list { lost.entry == entry }
    }
  }
}

pub fn find_lost_actions(found: Exploration) -> List<LostAction> {
  claim every lost in result { lost.is_true(found.keymap, found.model) }
  claim has_every_lost_action(result, found.keymap, found.model)

  reached = found.reachable_modes()
  possible = possible_actions(found.controls, reached)
  prove every action: Text {
    possible.has(action) != is_never_done(found.keymap, found.model, action)
  } by {
    if possible.has(action) {
      live_action_is_done(found, action)
    } else {
      dead_action_is_never_done(found, possible, action)
    }
  }

  found.keymap.entries.filter_map(entry => {
    action = try entry.binding.action
    if possible.has(action) { return none }
    LostAction { action, entry, obstacle: obstacle_to(found, reached, entry) }
  })
}

proof fn live_action_is_done(found: Exploration, action: Text) {
  require any mode: Text {
    found.reaches(mode) and is_live_action(found.keymap, found.model, mode, action)
  }

  claim not is_never_done(found.keymap, found.model, action)

  searches_are_exact(found)
}

proof fn dead_action_is_never_done(found: Exploration, possible: Set<Text>, action: Text) {
  require not possible.has(action)
  require every mode: Text {
    if found.reaches(mode) { has_actions_of(possible, found.keymap, found.model, mode) }
  }

  claim is_never_done(found.keymap, found.model, action)

  searches_are_exact(found)

  // The live entries stand for every press, so no other action can be done.
  prove every mode: Text, press: Press {
    if found.model.can_make(press) and found.keymap.fired(mode, press) is some(at) {
      is_live(found.keymap, found.model, mode, at)
    }
  }
}

// An entry that can fire in this mode has this action.
spec fn is_live_action(keymap: Keymap, model: Model, mode: Text, action: Text) -> Bool {
  any at, entry in keymap.entries {
    is_live(keymap, model, mode, at) and entry.binding.action == action
  }
}

// The action of each entry that can fire in this mode is among `actions`.
spec fn has_actions_of(actions: Set<Text>, keymap: Keymap, model: Model, mode: Text) -> Bool {
  every at, entry in keymap.entries {
    if is_live(keymap, model, mode, at) and entry.binding.action is some(action) {
      actions.has(action)
    }
  }
}

// Returns the actions that some press does in one of these modes.
pub fn possible_actions(controls: Controls, modes: [Text]) -> Set<Text> {
  spec keymap = controls.keymap
  spec model = controls.model
  claim every mode in modes { has_actions_of(result, keymap, model, mode) }
  claim every action in result {
    any mode in modes { is_live_action(keymap, model, mode, action) }
  }

  var actions = Set<Text>()
  for done, mode in modes {
    invariant every earlier in modes[..done] { has_actions_of(actions, keymap, model, earlier) }

    live = live_entries(controls, mode)
    actions.extend(live.filter_map(at => controls.keymap.entries[at].binding.action))
  }

  actions
}

// Explains an entry that never fires. `reached` has the reachable modes, nearest first.
fn obstacle_to(found: Exploration, reached: [Text], entry: Entry) -> Obstacle {
  proved require every mode: Text { reached.has(mode) == found.reaches(mode) }
  claim result.is_true(found.keymap, found.model, entry)

  proof searches_are_exact(found)
  binding = entry.binding
  missing = binding.press.buttons.filter(button => not found.model.buttons.has(button))
  if not missing.is_empty() { return :missing_buttons(missing) }

  candidates: [Text] = if binding.modes is some(named) { named } else { reached }
  mode = candidates.first_where(
    candidate => found.reaches(candidate) and found.keymap.applies(entry, candidate)
  ) else return :mode_unreachable

  winner = found.keymap.fired(mode, binding.press) else panic("an entry matches its own press")
  :press_taken(found.keymap.entries[winner].binding)
}

// The list has just those of the declared modes that no presses lead to.
pub spec fn are_the_lost_modes(list: [Text], keymap: Keymap, model: Model) -> Bool {
  every mode in list {
    keymap.modes.has(mode) and not can_enter(keymap, model, mode)
  } and every mode in keymap.modes { list.has(mode) or can_enter(keymap, model, mode) }
}

pub fn find_lost_modes(found: Exploration) -> List<Text> {
  claim are_the_lost_modes(result, found.keymap, found.model)

  proof searches_are_exact(found)
  found.keymap.modes.filter(mode => not found.reaches(mode))
}
