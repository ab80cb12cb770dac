// Checks one game on every model of a device.
import ./exploration { Exploration }
import ./holds {
  TightHold, are_the_tight_holds, can_lose_move, find_tight_holds, lost_moves_are_listed,
}
import ./keymap { Keymap }
import ./masks { Mask, are_the_masks, find_masks }
import ./menu_losses { MenuLoss, are_the_menu_losses, find_menu_losses }
import ./one_way { OneWayOpen, find_one_way_opens }
import ./overrides { Override, are_the_overrides, find_overrides, respects_reserved }
import ./plays { can_enter, is_safe }
import ./profiles { Device, Game, Model }
import ./traps { Route, find_closed_menu, find_traps, has_every_trap, is_the_closed_menu, is_trap }
import ./unhurried { is_safe_unhurried, safe_is_safe_unhurried }
import ./unreachable {
  LostAction, are_the_lost_modes, find_lost_actions, find_lost_modes, has_every_lost_action,
}

pub data Findings {
  model: Model,
  traps: List<Route>,
  closed_menu: Route?,
  masks: List<Mask>,
  lost_modes: List<Text>,
  lost_actions: List<LostAction>,
  tight_holds: List<TightHold>,
  one_way_opens: List<OneWayOpen>,
  menu_losses: List<MenuLoss>,
}

fn Findings.passes(self) -> Bool {
  @traps.is_empty() and not @tight_holds.any(tight => tight.loses_move)
}

pub data Verdict { keymap: Keymap, overrides: List<Override>, models: List<Findings> }

pub fn Verdict.passes(self) -> Bool {
  @overrides.is_empty() and @models.all(findings => findings.passes())
}

pub fn check_game(device: Device, game: Game) -> Verdict {
  spec layered = Keymap.new(device, game)
  claim identical(result.keymap, layered)
  claim result.passes()
    == (respects_reserved(device, game) and every model in device.models {
      is_safe(layered, model, :menu) and not can_lose_move(layered, model)
    })

  claim if result.passes() {
    every model in device.models { is_safe_unhurried(layered, model) }
  }

  claim result.models.map(findings => findings.model) == device.models
  claim are_the_overrides(result.overrides, device, game)
  claim every findings in result.models { findings.are_exact(layered) }

  keymap = Keymap.new(device, game)
  Verdict {
    keymap,
    overrides: find_overrides(device, game),
    models: device.models.map(model => check_model(keymap, model)),
  }
}

pub spec fn Findings.are_exact(self, keymap: Keymap) -> Bool {
  every route in @traps { is_trap(keymap, @model, route, :menu) }
    and has_every_trap(@traps, keymap, @model, :menu)
    and are_the_masks(@masks, keymap, @model)
    and are_the_lost_modes(@lost_modes, keymap, @model)
    and every lost in @lost_actions { lost.is_true(keymap, @model) }
    and has_every_lost_action(@lost_actions, keymap, @model)
    and is_the_closed_menu(@closed_menu, keymap, @model)
    and are_the_tight_holds(@tight_holds, keymap, @model)
    and are_the_menu_losses(@menu_losses, keymap, @model)
    and every open in @one_way_opens {
      open.is_true(keymap, @model) and can_enter(keymap, @model, open.mode)
    }
}

fn check_model(keymap: Keymap, model: Model) -> Findings {
  claim result.model == model and result.are_exact(keymap)
  claim result.traps.is_empty() == is_safe(keymap, model, :menu)
  claim result.passes() == (is_safe(keymap, model, :menu) and not can_lose_move(keymap, model))
  claim if result.passes() { is_safe_unhurried(keymap, model) }

  found = Exploration.new(keymap, model)
  lost_actions = find_lost_actions(found)
  tight_holds = find_tight_holds(found)
  proof lost_moves_are_listed(tight_holds, keymap, model)
  proof safe_is_safe_unhurried(tight_holds, keymap, model)
  Findings {
    model,
    traps: find_traps(found),
    closed_menu: find_closed_menu(found),
    masks: find_masks(found),
    lost_modes: find_lost_modes(found),
    lost_actions,
    tight_holds,
    one_way_opens: find_one_way_opens(found),
    menu_losses: find_menu_losses(found, lost_actions),
  }
}
