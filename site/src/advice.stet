// One sentence on what to do next, which is how the page teaches the game.
import ./rules/game { Aim, Game }
import ./rules/layout { Bay }
import ./rules/residents
import ./rules/routes
import ./rules/tower { Tower }

pub fn advise(game: Game) -> Text {
  (tower, layout) = (game.tower, game.tower.layout)
  if layout.bays.any((cell, _) => not tower.can_reach(cell)) {
    return "A gray bay is cut off, and its poles with it. Lash a way back to it, or undo."
  }

  goal = game.goals().first_where(goal => not goal.is_met())
    else return "The tower is finished. Keep building if you like, or choose another site."
  waiting = residents.waiting_bedrooms(layout)
  match goal.aim {
    :bell => toward_clouds(tower, game.site.cloud_floor)
    :residents if waiting > 0 => "Scaffolding is keeping {waiting.with_noun("bedroom", "bedrooms")} empty. Untie it from the top down."
    :residents =>
      "You need more residents. Add bedrooms, with gardens beside them and bells nearby."
    :lanterns => "Catch each lantern by building where it hangs. A room can jut one cell farther on each floor."
    :poles => "Now untie every bay, and bring the poles home."
  }
}

fn toward_clouds(tower: Tower, cloud_floor: Int) -> Text {
  layout = tower.layout
  footing = highest_footing(tower)
  bay_floors = layout.bays.map((cell, _) => cell.floor())
  (some(lowest_bay), some(top_bay)) = (bay_floors.min(), bay_floors.max()) else {
    if footing > 1 {
      return "Stand a bay on floor {footing}. The builders get there by the stairs inside."
    }

    return "Everything is built from scaffolding. Choose a marked spot, and lash a bay there."
  }

  walls =
    layout.pieces.filter((_, piece) => piece.has_walls).map((cell, _) => cell.floor()).max() else 0
  if walls == 0 { return "Choose Bedroom, and put one next to the bay." }
  if top_bay >= cloud_floor and walls + 1 >= cloud_floor {
    return "You've reached the clouds! Put a bell loft up here."
  }

  if walls < top_bay and walls + 1 >= lowest_bay {
    return "Put a room on floor {walls + 1}, within reach of a bay."
  }

  if footing > lowest_bay {
    return "Untie the old bays from the top down, and stand them on floor {footing}."
  }

  if tower.spare_poles >= Bay.standing.poles {
    return "Stack another bay on top, to reach floor {top_bay + 1}."
  }

  out_of_poles(tower, lowest_bay, top_bay)
}

fn out_of_poles(tower: Tower, lowest_bay: Int, top_bay: Int) -> Text {
  if lowest_bay == top_bay {
    return "You're out of poles. Untie a bay, and stack it on another to get higher."
  }

  for floor in reverse lowest_bay + 1..=top_bay {
    if not tower.gale_floors.has(floor) {
      return "You're out of poles. Build a ledge on floor {floor}, to stand them on next."
    }
  }

  "You're out of poles, and no ledge would last here. Look for rock to stand on, and build a room beside it."
}

// The highest floor that has a ledge or a rock which builders can walk to.
fn highest_footing(tower: Tower) -> Int {
  footings = routes.doorsteps(tower.layout).filter(cell => tower.can_reach(cell))
  footings.map(cell => cell.floor()).max() else 1
}
