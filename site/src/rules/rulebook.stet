// What a move does, as README.md's rules give it. Only claims use this file, and it calls none of
// the code that it judges. Keep it that way, or one slip would change both.
import ./cell { Cell }
import ./layout { Bay, Layout, Piece, is_supported }
import ./tower { Move }

// Whether `later` is this layout with the move made, and nothing else changed.
pub spec fn is_outcome(layout: Layout, move: Move, later: Layout) -> Bool {
  identical(later.land, layout.land) and every cell: Cell {
    later.pieces.get(cell) == piece_after(layout, move, cell)
      and later.bays.get(cell) == bay_after(layout, move, cell)
  }
}

spec fn piece_after(layout: Layout, move: Move, cell: Cell) -> Piece? {
  if move is :install(piece, at) and at == cell { piece } else { layout.pieces.get(cell) }
}

spec fn bay_after(layout: Layout, move: Move, cell: Cell) -> Bay? {
  if move == :lash(cell) { return bay_to_lash(layout, cell) }
  if move == :untie(cell) { none } else { layout.bays.get(cell) }
}

// A bay is hung only where it can't stand.
spec fn bay_to_lash(layout: Layout, cell: Cell) -> Bay {
  if is_supported(layout, cell, :standing) { :standing } else { :hung }
}
