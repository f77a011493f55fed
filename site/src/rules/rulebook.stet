// Which moves are fair and what they do, as README.md's rules give it. Only claims use this file,
// and it calls none of the code that it judges. If it did, one slip would change both.
import ./cell { Cell, is_on_top_of, is_within_reach }
import ./layout {
  Bay, Layout, Piece, is_clear, is_firm, is_held, is_on_rock, is_supported, poles_in,
}
import ./routes { can_walk, is_step, keeps_way }
import ./tower { Move, Tower }

pub spec fn is_fair(tower: Tower, move: Move) -> Bool {
  opaque
  match move {
    :lash(cell) => may_lash(tower, cell)
    :untie(cell) => may_untie(tower, cell)
    :install(piece, cell) => may_install(tower, piece, cell)
    :whistle => any builder in tower.crew { builder != tower.yard }
  }
}

// A bay needs a free cell, something to hold it, enough poles, and a way onto it.
pub spec fn may_lash(tower: Tower, cell: Cell) -> Bool {
  bay = bay_to_lash(tower.layout, cell)
  is_free(tower, cell)
    and is_supported(tower.layout, cell, bay)
    and poles_in(bay) <= tower.spare_poles
    and can_walk_after(tower, :lash(cell), cell)
}

// A bay comes down if it carries no other, nobody else needs it to get home, and there's a way home
// from its cell or from a step away.
pub spec fn may_untie(tower: Tower, cell: Cell) -> Bool {
  tower.layout.bays.has(cell)
    and not carries_bay(tower.layout, cell)
    and strands_nobody(tower, :untie(cell), cell)
    and any place: Cell {
      (place == cell or is_step(tower.layout, cell, place))
        and can_walk_after(tower, :untie(cell), place)
    }
}

// A piece needs a free cell, something to hold it, and a bay within reach that builders can climb
// to both before and after. A ledge isn't built on the ground, or in a gale.
pub spec fn may_install(tower: Tower, piece: Piece, cell: Cell) -> Bool {
  layout = tower.layout
  is_free(tower, cell)
    and not layout.pieces.has(cell)
    and is_held(layout, cell, piece)
    and not (piece == :ledge and (is_on_rock(layout, cell) or tower.gale_floors.has(cell.z + 1)))
    and strands_nobody(tower, :install(piece, cell), cell)
    and any bay, _ in layout.bays {
      is_within_reach(cell, bay)
        and can_walk(layout, tower.yard, bay)
        and can_walk_after(tower, :install(piece, cell), bay)
    }
}

// The grid ends a million cells from the middle.
spec fn is_free(tower: Tower, cell: Cell) -> Bool {
  max(max(cell.x.abs(), cell.y.abs()), cell.z.abs()) < 1_000_000
    and is_clear(tower.layout, cell)
    and not tower.layout.bays.has(cell)
    and cell != tower.yard
}

pub spec fn carries_bay(layout: Layout, cell: Cell) -> Bool {
  any upper, bay in layout.bays {
    bay == :standing and is_on_top_of(upper, cell) and not is_firm(layout, upper)
  }
}

// Whoever is in the job's own cell steps aside to work, so they aren't counted.
spec fn strands_nobody(tower: Tower, move: Move, cell: Cell) -> Bool {
  every builder in tower.crew { builder == cell or can_walk_after(tower, move, builder) }
}

// Whether there would be a way from the yard to this cell, once the move had been made.
pub spec fn can_walk_after(tower: Tower, move: Move, cell: Cell) -> Bool {
  opaque
  any later: Layout {
    is_outcome(tower.layout, move, later) and can_walk(later, tower.yard, cell)
  }
}

// Whether `later` is this layout with the move made, and nothing else changed.
pub spec fn is_outcome(layout: Layout, move: Move, later: Layout) -> Bool {
  identical(later.land, layout.land) and every cell: Cell {
    later.pieces.get(cell) == piece_after(layout, move, cell)
      and later.bays.get(cell) == bay_after(layout, move, cell)
  }
}

spec fn piece_after(layout: Layout, move: Move, cell: Cell) -> Piece? {
  if move is :install(piece, at) and at == cell { piece } else { layout.pieces.get(cell) }
}

spec fn bay_after(layout: Layout, move: Move, cell: Cell) -> Bay? {
  if move == :lash(cell) { return bay_to_lash(layout, cell) }
  if move == :untie(cell) { none } else { layout.bays.get(cell) }
}

// A bay is hung only where it can't stand.
spec fn bay_to_lash(layout: Layout, cell: Cell) -> Bay {
  if is_supported(layout, cell, :standing) { :standing } else { :hung }
}

// A move's outcomes differ only in the order of their maps, so any one of them shows the ways.
pub proof fn shows_ways(tower: Tower, move: Move, later: Layout) {
  require is_outcome(tower.layout, move, later)
  claim every cell: Cell {
    can_walk_after(tower, move, cell) == can_walk(later, tower.yard, cell)
  }

  prove every cell: Cell {
    every other: Layout {
      if is_outcome(tower.layout, move, other) and can_walk(other, tower.yard, cell) {
        can_walk(later, tower.yard, cell)
      }
    }
  } by {
    keeps_way(other, later, tower.yard, cell)
  }
}
