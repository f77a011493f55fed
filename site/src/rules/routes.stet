// Where builders can get to. Rooms have stairs inside, but their only doors open onto the ground
// and onto ledges, so nobody climbs out of a window.
import ./cell { Cell, are_side_by_side, is_on_top_of }
import ./layout { Layout, is_clear, is_firm, is_walled }

// Whether a builder can go straight from one cell to the other.
pub spec fn is_step(layout: Layout, a: Cell, b: Cell) -> Bool {
  if is_on_top_of(a, b) or is_on_top_of(b, a) { return is_ladder_or_stair(layout, a, b) }
  are_side_by_side(a, b) and is_level_way(layout, a, b)
}

// A bay on a ledge has the ledge's slab under it, so no ladder comes up from below.
spec fn is_ladder_or_stair(layout: Layout, a: Cell, b: Cell) -> Bool {
  upper = if a.z > b.z { a } else { b }
  is_ladder = layout.bays.has(a) and layout.bays.has(b) and layout.pieces.get(upper) != :ledge
  is_ladder or (is_walled(layout, a) and is_walled(layout, b))
}

spec fn is_level_way(layout: Layout, a: Cell, b: Cell) -> Bool {
  (is_door_or_room(layout, a) and is_door_or_room(layout, b))
    or (is_door_or_bay(layout, a) and is_door_or_bay(layout, b))
}

spec fn is_door_or_room(layout: Layout, cell: Cell) -> Bool {
  is_walled(layout, cell) or (is_clear(layout, cell) and is_firm(layout, cell))
}

spec fn is_door_or_bay(layout: Layout, cell: Cell) -> Bool {
  layout.bays.has(cell) or (is_clear(layout, cell) and is_firm(layout, cell))
}

// Open ground or a ledge. A room that's next to one has a door onto it.
pub fn is_doorstep(layout: Layout, cell: Cell) -> Bool {
  layout.is_open(cell) and layout.has_footing(cell)
}

pub fn doorsteps(layout: Layout) -> List<Cell> {
  claim every cell: Cell {
    result.has(cell) == (is_clear(layout, cell) and is_firm(layout, cell))
  }

  places = layout.pieces.keys() + layout.land.map((cell, _) => cell.above())
  places.filter(cell => is_doorstep(layout, cell))
}

pub spec data Route { cells: List<Cell> }

pub spec fn leads(layout: Layout, route: Route, from: Cell, to: Cell) -> Bool {
  cells = route.cells
  cells.size > 0
    and cells[0] == from
    and cells[cells.size - 1] == to
    and every i in 1..cells.size { is_step(layout, cells[i - 1], cells[i]) }
}

pub spec fn can_walk(layout: Layout, from: Cell, to: Cell) -> Bool {
  opaque
  any route: Route { leads(layout, route, from, to) }
}

// The cells that are one step from this one.
pub fn steps_from(layout: Layout, cell: Cell) -> List<Cell> {
  claim every other: Cell { result.has(other) == is_step(layout, cell, other) }

  var steps = cell.sides().filter(side => can_cross(layout, cell, side))
  if can_climb(layout, cell, cell.above()) { steps.push(cell.above()) }
  if can_climb(layout, cell.below(), cell) { steps.push(cell.below()) }
  steps
}

fn can_cross(layout: Layout, from: Cell, to: Cell) -> Bool {
  if is_doorstep(layout, to) {
    return is_doorstep(layout, from) or layout.has_walls(from) or layout.bays.has(from)
  }

  if is_doorstep(layout, from) { return layout.has_walls(to) or layout.bays.has(to) }
  (layout.has_walls(from) and layout.has_walls(to))
    or (layout.bays.has(from) and layout.bays.has(to))
}

fn can_climb(layout: Layout, lower: Cell, upper: Cell) -> Bool {
  if layout.has_walls(lower) and layout.has_walls(upper) { return true }
  layout.bays.has(lower) and layout.bays.has(upper) and layout.pieces.get(upper) != :ledge
}

// Finds every cell that can be reached from `start`, and gives for each the cell before it on a
// shortest way there.
pub fn explore(layout: Layout, start: Cell) -> Map<Cell, Cell> {
  claim every cell: Cell { result.has(cell) == can_walk(layout, start, cell) }

  var came_from = Map<Cell, Cell>(), done = 0
  came_from[start] = start
  proof can_stay(layout, start)
  while done < came_from.size {
    invariant every cell, _ in came_from { can_walk(layout, start, cell) }
    invariant every i in 0..done { has_steps_from(layout, came_from, came_from.key_at(i)) }

    here = copy came_from.key_at(done)
    steps = steps_from(layout, here)
    prove every next in steps { can_walk(layout, start, next) } by {
      can_go_on(layout, start, here, next)
    }

    note_steps(edit came_from, here, steps)
    done += 1
  }

  proof nothing_is_missed(layout, came_from, start)
  came_from
}

fn note_steps(edit came_from: Map<Cell, Cell>, here: Cell, steps: [Cell]) {
  claim every cell: Cell {
    came_from.has(cell) == ((old came_from).has(cell) or steps.has(cell))
  }

  claim came_from.size >= old came_from.size
  claim every i in 0..old came_from.size { came_from.key_at(i) == (old came_from).key_at(i) }

  for next in steps {
    if not came_from.has(next) { came_from[next] = here }
  }
}

// A shortest way between two cells, with both ends, or none if there's no way.
pub fn way_between(layout: Layout, from: Cell, to: Cell) -> List<Cell>? {
  toward_end = explore(layout, to)
  var way: List<Cell> = [from], here = from
  while here != to {
    here = try toward_end.get(here)
    way.push(here)
  }

  way
}

spec fn has_steps_from(layout: Layout, found: Map<Cell, Cell>, cell: Cell) -> Bool {
  every next: Cell {
    if is_step(layout, cell, next) { found.has(next) }
  }
}

pub proof fn can_stay(layout: Layout, cell: Cell) {
  claim can_walk(layout, cell, cell)

  prove leads(layout, Route { cells: [cell] }, cell, cell)
}

proof fn can_go_on(layout: Layout, start: Cell, here: Cell, next: Cell) {
  require can_walk(layout, start, here) and is_step(layout, here, next)
  claim can_walk(layout, start, next)

  prove every route: Route {
    if leads(layout, route, start, here) {
      leads(layout, Route { cells: route.cells + [next] }, start, next)
    }
  }
}

// No route can leave a set of cells that has every step from each of its members.
proof fn nothing_is_missed(layout: Layout, found: Map<Cell, Cell>, start: Cell) {
  require found.has(start)
  require every cell, _ in found { has_steps_from(layout, found, cell) }
  claim every cell: Cell {
    if can_walk(layout, start, cell) { found.has(cell) }
  }

  prove every cell: Cell {
    every route: Route {
      if leads(layout, route, start, cell) { found.has(cell) }
    }
  } by {
    stays_inside(layout, found, route, start, cell, route.cells.size - 1)
  }
}

proof fn stays_inside(
  layout: Layout,
  found: Map<Cell, Cell>,
  route: Route,
  start: Cell,
  end: Cell,
  at: Int,
) {
  require found.has(start) and leads(layout, route, start, end) and 0 <= at < route.cells.size
  require every cell, _ in found { has_steps_from(layout, found, cell) }
  claim found.has(route.cells[at])

  if at > 0 { stays_inside(layout, found, route, start, end, at - 1) }
}

// Whoever can climb to a place can come back down from it.
pub proof fn can_come_back(layout: Layout, from: Cell, to: Cell) {
  require can_walk(layout, from, to)
  claim can_walk(layout, to, from)

  prove every route: Route {
    if leads(layout, route, from, to) {
      leads(layout, Route { cells: route.cells.reversed() }, to, from)
    }
  }
}

// No way is lost while the land and the pieces stay the same, and no bay comes down.
pub proof fn keeps_way(layout: Layout, later: Layout, from: Cell, to: Cell) {
  require can_walk(layout, from, to) and identical(later.land, layout.land)
  require every cell: Cell { later.pieces.get(cell) == layout.pieces.get(cell) }
  require every cell, _ in layout.bays { later.bays.has(cell) }
  claim can_walk(later, from, to)

  prove every a: Cell {
    every b: Cell {
      if is_step(layout, a, b) { is_step(later, a, b) }
    }
  }
}

pub proof fn has_last_step(layout: Layout, from: Cell, to: Cell) {
  require can_walk(layout, from, to) and from != to
  claim any before: Cell { is_step(layout, before, to) }
}
