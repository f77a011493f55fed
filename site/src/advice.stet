// One sentence on what to do next, which is how the page teaches the game.
import ./rules/cell { Cell }
import ./rules/game { Aim, Game }
import ./rules/layout { Bay }
import ./rules/residents
import ./rules/routes
import ./rules/tools { Tool, refusal }
import ./rules/tower { Tower }

pub fn advise(game: Game) -> Text {
  (tower, layout) = (game.tower, game.tower.layout)
  if layout.bays.any((cell, _) => not tower.can_reach(cell)) {
    return "A gray bay is cut off, and its poles with it. Lash a way back to it, or undo."
  }

  goal = game.goals().first_where(goal => not goal.is_met())
    else return "The tower is finished. Keep building if you like, or choose another site."
  waiting = residents.waiting_bedrooms(layout)
  match goal.aim {
    :bell => describe(toward_clouds(tower, game.site.cloud_floor))
    :residents if waiting > 0 => "Scaffolding is keeping {waiting.with_noun("bedroom", "bedrooms")} empty. Untie it from the top down."
    :residents =>
      "You need more residents. Add bedrooms, with gardens beside them and bells nearby."
    :lanterns => "Catch each lantern by building where it hangs. A room can jut one cell farther on each floor."
    :poles => "Now untie every bay, and bring the poles home."
  }
}

// What to do next on the way to the clouds.
type Step =
  | first_bay
  | first_bedroom
  | bell_loft
  | room(floor: Int)
  | stand_bay(floor: Int)
  | stack_bay(floor: Int)
  | restack
  | ledge(floor: Int)
  | find_rock
  | move_up(floor: Int)

fn describe(step: Step) -> Text {
  match step {
    :first_bay =>
      "Everything is built from scaffolding. Choose a marked spot, and lash a bay there."
    :first_bedroom => "Choose Bedroom, and put one next to the bay."
    :bell_loft => "You've reached the clouds! Put a bell loft up here."
    :room(floor) => "Put a room on floor {floor}, within reach of a bay."
    :stand_bay(floor) =>
      "Stand a bay on floor {floor}. The builders get there by the stairs inside."
    :stack_bay(floor) => "Stack another bay on top, to reach floor {floor}."
    :restack => "You're out of poles. Untie a bay, and stack it on another to get higher."
    :ledge(floor) => "You're out of poles. Build a ledge on floor {floor}, to stand them on next."
    :find_rock => "You're out of poles, and no ledge would last here. Look for rock to stand on, and build a room beside it."
    :move_up(floor) => "Untie the old bays from the top down, and stand them on floor {floor}."
  }
}

fn toward_clouds(tower: Tower, cloud_floor: Int) -> Step {
  // Whatever it says to build can be built now, and on the floor that it names.
  claim match result {
    :first_bay => any cell: Cell { allows(tower, :lash, cell) }
    :first_bedroom | :find_rock => any cell: Cell { allows(tower, :bedroom, cell) }
    :bell_loft => any cell: Cell {
      cell.floor() >= cloud_floor and allows(tower, :bell_loft, cell)
    }
    :room(floor) => allows_on(tower, :bedroom, floor)
    :stand_bay(floor) | :stack_bay(floor) => allows_on(tower, :lash, floor)
    :ledge(floor) => allows_on(tower, :ledge, floor)
    :restack => any cell: Cell { allows(tower, :untie, cell) }
    :move_up(_) => true
  }

  layout = tower.layout
  footing = highest_footing(tower)
  bay_floors = layout.bays.map((cell, _) => cell.floor())
  (some(lowest_bay), some(top_bay)) = (bay_floors.min(), bay_floors.max()) else {
    return if footing > 1 { :stand_bay(footing) } else { :first_bay }
  }

  walls =
    layout.pieces.filter((_, piece) => piece.has_walls).map((cell, _) => cell.floor()).max() else 0
  if walls == 0 { return :first_bedroom }
  if top_bay >= cloud_floor and walls + 1 >= cloud_floor { return :bell_loft }
  if walls < top_bay and walls + 1 >= lowest_bay { return :room(walls + 1) }
  if footing > lowest_bay { return :move_up(footing) }
  if tower.spare_poles >= Bay.standing.poles { return :stack_bay(top_bay + 1) }
  out_of_poles(tower, lowest_bay, top_bay)
}

fn out_of_poles(tower: Tower, lowest_bay: Int, top_bay: Int) -> Step {
  if lowest_bay == top_bay { return :restack }
  for floor in reverse lowest_bay + 1..=top_bay {
    if not tower.gale_floors.has(floor) { return :ledge(floor) }
  }

  :find_rock
}

// The highest floor that has a ledge or a rock which builders can walk to.
fn highest_footing(tower: Tower) -> Int {
  footings = routes.doorsteps(tower.layout).filter(cell => tower.can_reach(cell))
  footings.map(cell => cell.floor()).max() else 1
}

spec fn allows(tower: Tower, tool: Tool, cell: Cell) -> Bool {
  refusal(tower, tool.move_at(cell)) is none
}

spec fn allows_on(tower: Tower, tool: Tool, floor: Int) -> Bool {
  any cell: Cell { cell.floor() == floor and allows(tower, tool, cell) }
}
