// What an exploration finds by searching spots is just what a player can do by pressing buttons.
import ./exploration { Exploration, beginning_is_seen, goal_has_way, nothing_is_missed }
import ./plays { Play, can_enter, can_get, has_way, is_way, leads, shown_by, way_shown_by }
import ./positions { Position }
import ./spots { Spot }

pub proof fn searches_are_exact(found: Exploration) {
  claim every mode: Text {
    found.reaches(mode) == can_enter(found.keymap, found.model, mode)
  }

  prove every position: Position {
    if can_get(found.keymap, found.model, position) { found.reaches(position.mode) }
  } by {
    position_is_judged(found, position)
  }

  prove every spot: Spot {
    if found.visits(spot) { can_enter(found.keymap, found.model, spot.mode) }
  } by {
    visit_is_real(found, spot)
  }
}

// Wherever a player gets to, its spot was visited, and says rightly whether there's a way on.
pub proof fn position_is_judged(found: Exploration, position: Position) {
  require can_get(found.keymap, found.model, position)

  spec keymap = found.keymap
  spec model = found.model
  spec spot = found.spot_of(position)
  claim found.visits(spot)
  claim found.has_way(spot) == has_way(keymap, model, position, found.goal)

  prove every play: Play {
    if leads(keymap, model, keymap.beginning(), play.presses, position) { found.has_seen(position) }
  } by {
    beginning_is_seen(found)
    nothing_is_missed(found, keymap.beginning(), play.presses)
  }

  prove found.has_seen(position)
  prove every play: Play {
    if is_way(keymap, model, position, play.presses, found.goal) { found.has_way(spot) }
  } by {
    nothing_is_missed(found, position, play.presses)
    goal_has_way(found, found.spot_of(keymap.follow(position, play.presses)))
  }

  if found.has_way(spot) {
    way_shown_by(
      keymap,
      model,
      position,
      Play { presses: found.way_on(position, spot) },
      found.goal,
    )
  }
}

pub proof fn visit_is_real(found: Exploration, spot: Spot) {
  require found.visits(spot)
  claim any position: Position {
    can_get(found.keymap, found.model, position) and found.spot_of(position) == spot
  }

  shown_by(found.keymap, found.model, Play { presses: found.way_from_start(spot) })
}
