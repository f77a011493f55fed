// The player's tools, and where each of them can be used.
import ./cell { Cell, are_side_by_side, is_on_top_of, is_within_reach }
import ./layout { Layout, Piece, is_clear, is_firm }
import ./routes { can_walk, is_step }
import ./rulebook { is_fair, is_outcome }
import ./tower { Move, Refusal, Tower }

pub table Tool | piece: Piece? {
  lash         | none
  untie        | none
  bedroom      | :bedroom
  garden       | :garden
  bell_loft    | :bell_loft
  ledge        | :ledge
  take_down    | none
}

pub fn Tool.move_at(self, cell: Cell) -> Move {
  claim result == move_for(self, cell)

  if @piece is some(piece) { return :install(piece, cell) }
  if self == :take_down { return :take_down(cell) }
  if self == :lash { :lash(cell) } else { :untie(cell) }
}

// Why a move isn't allowed, or none if it is.
pub fn refusal(tower: Tower, move: Move) -> Refusal? {
  claim (result is none) == is_fair(tower, move)

  _ = tower.after(move) catch reason { return reason }
  none
}

// Every cell where the tool can be used now.
pub fn targets(tower: Tower, tool: Tool) -> List<Cell> {
  claim every cell: Cell { result.has(cell) == allows(tower, tool, cell) }

  candidates(tower, tool).keys().filter(cell => refusal(tower, tool.move_at(cell)) is none)
}

// Whether the tool can be used now in some cell that's wanted. It stops at the first.
pub fn has_target(tower: Tower, tool: Tool, is_wanted: fn(Cell) -> Bool) -> Bool {
  cells = candidates(tower, tool).keys()
  cells.any(cell => is_wanted(cell) and refusal(tower, tool.move_at(cell)) is none)
}

// Trying a move takes a search, so only the cells next to a bay or a doorstep are tried.
fn candidates(tower: Tower, tool: Tool) -> Set<Cell> {
  claim every cell: Cell {
    if allows(tower, tool, cell) { result.has(cell) }
  }

  layout = tower.layout
  var cells = Set<Cell>()
  for bay, _ in layout.bays {
    invariant every cell: Cell {
      every done, _ in layout.bays {
        if not _rest.has(done) and is_at_or_near(cell, done) { cells.has(cell) }
      }
    }

    cells.extend(bay.ring())
    cells.extend([bay, bay.above(), bay.below()])
  }

  if tool == :lash {
    doorsteps = routes.doorsteps(layout)
    spec near_bays = cells
    for i, doorstep in doorsteps {
      invariant every cell in near_bays { cells.has(cell) }
      invariant every cell: Cell {
        every done in doorsteps[..i] {
          if cell == done or are_side_by_side(done, cell) { cells.has(cell) }
        }
      }

      cells.extend(doorstep.sides() + [doorstep])
    }
  }

  prove every cell: Cell {
    if allows(tower, tool, cell) { cells.has(cell) }
  } by {
    is_near_something(tower, tool, cell)
  }

  cells
}

pub spec fn allows(tower: Tower, tool: Tool, cell: Cell) -> Bool {
  is_fair(tower, move_for(tool, cell))
}

spec fn move_for(tool: Tool, cell: Cell) -> Move {
  match tool {
    :lash => :lash(cell)
    :untie => :untie(cell)
    :bedroom => :install(:bedroom, cell)
    :garden => :install(:garden, cell)
    :bell_loft => :install(:bell_loft, cell)
    :ledge => :install(:ledge, cell)
    :take_down => :take_down(cell)
  }
}

spec fn is_at_or_near(cell: Cell, bay: Cell) -> Bool {
  cell == bay or is_within_reach(bay, cell) or is_on_top_of(cell, bay) or is_on_top_of(bay, cell)
}

spec fn is_by_bay(layout: Layout, cell: Cell) -> Bool {
  any bay, _ in layout.bays { is_at_or_near(cell, bay) }
}

spec fn is_by_doorstep(layout: Layout, cell: Cell) -> Bool {
  any near: Cell {
    (cell == near or are_side_by_side(near, cell))
      and is_clear(layout, near)
      and is_firm(layout, near)
  }
}

// Builders' last step onto a new bay is from another bay or a doorstep, unless it's on a doorstep.
proof fn is_near_something(tower: Tower, tool: Tool, cell: Cell) {
  require allows(tower, tool, cell)
  claim is_by_bay(tower.layout, cell) or (tool == :lash and is_by_doorstep(tower.layout, cell))

  prove every later: Layout {
    if tool == :lash
        and is_outcome(tower.layout, :lash(cell), later)
        and can_walk(later, tower.yard, cell) {
      is_by_bay(tower.layout, cell) or is_by_doorstep(tower.layout, cell)
    }
  } by {
    routes.has_last_step(later, tower.yard, cell)
  }
}
