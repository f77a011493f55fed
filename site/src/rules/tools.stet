// The player's tools, and where each of them can be used.
import ./cell { Cell }
import ./layout { Piece }
import ./routes
import ./tower { Move, Refusal, Tower }

pub table Tool | piece: Piece? {
  lash         | none
  untie        | none
  bedroom      | :bedroom
  garden       | :garden
  bell_loft    | :bell_loft
  ledge        | :ledge
}

pub fn Tool.move_at(self, cell: Cell) -> Move {
  if @piece is some(piece) { return :install(piece, cell) }
  if self == :lash { :lash(cell) } else { :untie(cell) }
}

// Why a move isn't allowed, or none if it is.
pub fn refusal(tower: Tower, move: Move) -> Refusal? {
  _ = tower.after(move) catch reason { return reason }
  none
}

// Every cell where the tool can be used now.
pub fn targets(tower: Tower, tool: Tool) -> List<Cell> {
  candidates(tower, tool).keys().filter(cell => refusal(tower, tool.move_at(cell)) is none)
}

// Whether the tool can be used now in some cell that's wanted. It stops at the first.
pub fn has_target(tower: Tower, tool: Tool, is_wanted: fn(Cell) -> Bool) -> Bool {
  cells = candidates(tower, tool).keys()
  cells.any(cell => is_wanted(cell) and refusal(tower, tool.move_at(cell)) is none)
}

// Trying a move takes a search, so only the cells next to a bay or a doorstep are tried.
fn candidates(tower: Tower, tool: Tool) -> Set<Cell> {
  layout = tower.layout
  var cells = Set<Cell>()
  for bay, _ in layout.bays {
    cells.extend(bay.ring())
    cells.extend([bay, bay.above(), bay.below()])
  }

  if tool == :lash {
    for doorstep in routes.doorsteps(layout) { cells.extend(doorstep.sides() + [doorstep]) }
  }

  cells
}
