// Chooses the next step on the way to the clouds, by trying moves on the tower.
import ../rules/cell { Cell }
import ../rules/layout { Bay, Layout, is_clear, is_firm, is_on_rock, stripped }
import ../rules/routes { can_walk }
import ../rules/tools { Tool, allows, has_target, refusal }
import ../rules/tower { Tower }
import ./untying { Order }

pub type Step =
  | first_bay
  | first_bedroom
  | bell_loft
  | room(floor: Int)
  | take_down_garden(floor: Int)
  | lower_room(floor: Int)
  | stand_bay(floor: Int)
  | stack_bay(floor: Int)
  | restack(floor: Int)
  | ledge(floor: Int)
  | find_rock
  | move_up(floor: Int, order: Order)
  | no_way_up

pub fn toward_clouds(tower: Tower, cloud_floor: Int) -> Step {
  // Whatever it says to build can be built now, and on the floor that it names.
  claim match result {
    :first_bay => any cell: Cell { allows(tower, :lash, cell) }
    :first_bedroom | :find_rock => any cell: Cell { allows(tower, :bedroom, cell) }
    :bell_loft => any cell: Cell {
      cell.z + 1 >= cloud_floor and allows(tower, :bell_loft, cell)
    }
    :room(floor) | :lower_room(floor) => allows_on(tower, :bedroom, floor)
    :take_down_garden(floor) => any cell, piece in tower.layout.pieces {
      cell.z + 1 == floor and piece == :garden and allows(tower, :take_down, cell)
    }
    :stand_bay(floor) | :stack_bay(floor) => allows_on(tower, :lash, floor)
    :ledge(floor) => allows_on(tower, :ledge, floor)
    :restack(floor) => allows_on(tower, :untie, floor)
    :move_up(_, _) | :no_way_up => true
  }

  // The bays are sent up only to a footing that builders can walk to without them.
  claim if result is :move_up(floor, _) { has_lasting_footing(tower, floor) }

  // It says to look for rock only if there's some to climb to.
  claim if result == :find_rock { has_rock_to_climb_to(tower.layout) }

  layout = tower.layout
  footing = highest_footing(tower)
  lowest = layout.bays.map((cell, _) => cell.floor()).min()
  (some(lowest_bay), some(top_bay)) = (lowest, layout.top_bay()?.floor()) else {
    if not has_target(tower, :lash, cell => cell.floor() == footing) { return :no_way_up }
    return if footing > 1 { :stand_bay(footing) } else { :first_bay }
  }

  walls = highest_walls(layout)
  if walls == 0 {
    if has_target(tower, :bedroom, _ => true) { return :first_bedroom }
    return if can_clear_garden(tower, 1) { :take_down_garden(1) } else { :no_way_up }
  }

  if top_bay >= cloud_floor and walls + 1 >= cloud_floor {
    if has_target(tower, :bell_loft, cell => cell.floor() >= cloud_floor) { return :bell_loft }
  }

  if walls < top_bay {
    if has_target(tower, :bedroom, cell => cell.floor() == walls + 1) { return :room(walls + 1) }
    if can_clear_garden(tower, walls + 1) { return :take_down_garden(walls + 1) }
    for floor in reverse lowest_bay..=walls {
      if can_start_rooms(tower, floor) { return :lower_room(floor) }
    }
  }

  if footing > lowest_bay {
    order = untying.order_for(tower) else return :no_way_up
    return :move_up(footing, order)
  }

  // The bays are above the rooms already, so a higher one would be no help.
  if walls < top_bay { return :no_way_up }
  if tower.spare_poles < Bay.standing.poles { return out_of_poles(tower, lowest_bay, top_bay) }
  if can_stack(tower, top_bay + 1) { :stack_bay(top_bay + 1) } else { :no_way_up }
}

fn out_of_poles(tower: Tower, lowest_bay: Int, top_bay: Int) -> Step {
  var is_all_gale = true
  for floor in reverse lowest_bay + 1..=top_bay {
    if tower.gale_floors.has(floor) { continue }
    is_all_gale = false
    if has_target(tower, :ledge, cell => cell.floor() == floor and is_good_ledge(tower, cell)) {
      return :ledge(floor)
    }
  }

  for floor in lowest_bay..=top_bay {
    if has_target(
      tower,
      :untie,
      cell => cell.floor() == floor and can_restack(tower, cell, top_bay + 1),
    ) {
      return :restack(floor)
    }
  }

  has_rock = tower.layout.land.any((cell, land) => {
    top = cell.above()
    land == :rock and lowest_bay < top.floor() <= top_bay and tower.layout.is_open(top)
  })

  if is_all_gale and has_rock and has_target(tower, :bedroom, _ => true) {
    :find_rock
  } else {
    :no_way_up
  }
}

// Whether this bay can be untied, with no other cut off, and then stacked to reach that floor.
fn can_restack(tower: Tower, bay: Cell, floor: Int) -> Bool {
  later = tower.after(:untie(bay)) catch _ { return false }
  not has_gray_bay(later) and can_stack(later, floor)
}

pub fn has_gray_bay(tower: Tower) -> Bool {
  tower.layout.bays.any((cell, _) => not tower.can_reach(cell))
}

fn can_stack(tower: Tower, floor: Int) -> Bool {
  has_target(tower, :lash, cell => cell.floor() == floor and tower.layout.bays.has(cell.below()))
}

// Whether a garden on this floor can be taken down, and a room then put in its place.
fn can_clear_garden(tower: Tower, floor: Int) -> Bool {
  has_target(tower, :take_down, cell => {
    if cell.floor() != floor or tower.layout.pieces.get(cell) != :garden { return false }
    later = tower.after(:take_down(cell)) catch _ { return false }
    refusal(later, :install(:bedroom, cell)) is none
  })
}

// Whether a room can go on this floor, and then another on top of it.
fn can_start_rooms(tower: Tower, floor: Int) -> Bool {
  has_target(tower, :bedroom, cell => {
    if cell.floor() != floor { return false }
    later = tower.after(:install(:bedroom, cell)) catch _ { return false }
    refusal(later, :install(:bedroom, cell.above())) is none
  })
}

// Whether builders could walk to a ledge here with every bay down.
fn is_good_ledge(tower: Tower, cell: Cell) -> Bool {
  later = tower.after(:install(:ledge, cell)) catch _ { return false }
  lasting_footings(later).has(cell)
}

fn highest_footing(tower: Tower) -> Int {
  claim has_lasting_footing(tower, result)

  lasting_footings(tower).map(cell => cell.floor()).max() else panic("the yard is always a footing")
}

// The ground, rocks and ledges that builders could still walk to with every bay down.
fn lasting_footings(tower: Tower) -> List<Cell> {
  reached = routes.explore(tower.layout.without_bays(), tower.yard)
  routes.doorsteps(tower.layout).filter(cell => reached.has(cell))
}

// This is 0 if nothing has walls.
fn highest_walls(layout: Layout) -> Int {
  layout.pieces.filter((_, piece) => piece.has_walls).map((cell, _) => cell.floor()).max() else 0
}

// Whether a garden sits on one of the highest rooms, and either no roof there is free or the step
// can't use one. It's no obstacle if the bell can be hung anyway.
pub fn is_garden_in_the_way(layout: Layout, step: Step) -> Bool {
  top = highest_walls(layout)
  rooms = layout.pieces.keys().filter(cell => cell.floor() == top and layout.has_walls(cell))
  if step == :bell_loft or not rooms.any(room => layout.pieces.get(room.above()) == :garden) {
    return false
  }

  step is :take_down_garden(_) | :lower_room(_) | :no_way_up
    or not rooms.any(room => layout.is_open(room.above()))
}

// The rest of this file is what the claims mean by their words.

spec fn allows_on(tower: Tower, tool: Tool, floor: Int) -> Bool {
  any cell: Cell { cell.z + 1 == floor and allows(tower, tool, cell) }
}

spec fn has_lasting_footing(tower: Tower, floor: Int) -> Bool {
  any cell: Cell {
    cell.z + 1 == floor
      and is_clear(tower.layout, cell)
      and is_firm(tower.layout, cell)
      and can_walk(stripped(tower.layout), tower.yard, cell)
  }
}

// Bare rock that's higher than the lowest bay, and no higher than the top one.
spec fn has_rock_to_climb_to(layout: Layout) -> Bool {
  any cell: Cell {
    is_clear(layout, cell)
      and is_on_rock(layout, cell)
      and (any bay, _ in layout.bays { bay.z < cell.z })
      and (any bay, _ in layout.bays { bay.z >= cell.z })
  }
}
