// Which moves are fair, why the rest aren't, and what they do, as README.md's rules give it. Only
// claims use this file, and it calls none of the code that it judges. If it did, one slip would
// change both.
import ./cell { Cell, is_on_top_of, is_within_reach }
import ./layout {
  Bay, Layout, Piece, is_clear, is_firm, is_held, is_on_rock, is_supported, poles_in, stays_held,
}
import ./residents { is_lived_in }
import ./routes { can_walk, is_step, keeps_way }
import ./tower { Move, Refusal, Tower }

pub spec fn is_fair(tower: Tower, move: Move) -> Bool {
  opaque
  match move {
    :lash(cell) => may_lash(tower, cell)
    :untie(cell) => may_untie(tower, cell)
    :install(piece, cell) => may_install(tower, piece, cell)
    :take_down(cell) => may_take_down(tower, cell)
    :whistle => any builder in tower.crew { builder != tower.yard }
    :untie_all => may_untie_all(tower)
  }
}

// A bay needs a free cell, something to hold it, enough poles, and a way onto it.
pub spec fn may_lash(tower: Tower, cell: Cell) -> Bool {
  bay = bay_to_lash(tower.layout, cell)
  is_free(tower, cell)
    and is_supported(tower.layout, cell, bay)
    and poles_in(bay) <= tower.spare_poles
    and can_walk_after(tower, :lash(cell), cell)
}

pub spec fn may_untie(tower: Tower, cell: Cell) -> Bool {
  may_untie_but_for_crew(tower, cell) and strands_nobody(tower, :untie(cell), cell)
}

// A bay comes down if it carries no other, and there's a way home from its cell or from a step
// away.
spec fn may_untie_but_for_crew(tower: Tower, cell: Cell) -> Bool {
  tower.layout.bays.has(cell) and not carries_bay(tower.layout, cell) and has_way_home(tower, cell)
}

spec fn has_way_home(tower: Tower, bay: Cell) -> Bool {
  any place: Cell {
    (place == bay or is_step(tower.layout, bay, place))
      and can_walk_after(tower, :untie(bay), place)
  }
}

// The bays all come down if there are any, and everyone who isn't on one can get home without them.
pub spec fn may_untie_all(tower: Tower) -> Bool {
  not tower.layout.bays.is_empty() and every builder in tower.crew {
    tower.layout.bays.has(builder) or can_walk_after(tower, :untie_all, builder)
  }
}

pub spec fn may_install(tower: Tower, piece: Piece, cell: Cell) -> Bool {
  may_install_but_for_crew(tower, piece, cell)
    and strands_nobody(tower, :install(piece, cell), cell)
}

// A piece needs a free cell, something to hold it, and a bay within reach that builders can climb
// to both before and after. A ledge isn't built on the ground, or in a gale.
spec fn may_install_but_for_crew(tower: Tower, piece: Piece, cell: Cell) -> Bool {
  layout = tower.layout
  is_free(tower, cell)
    and not layout.pieces.has(cell)
    and is_held(layout, cell, piece)
    and not (piece == :ledge and (is_on_rock(layout, cell) or tower.gale_floors.has(cell.z + 1)))
    and stays_served(tower, :install(piece, cell), cell)
}

pub spec fn may_take_down(tower: Tower, cell: Cell) -> Bool {
  may_take_down_but_for_crew(tower, cell) and strands_nobody(tower, :take_down(cell), cell)
}

// A piece comes down if nobody lives in it, no bay is on it, all the rest stays up without it, and
// there's a bay within reach that builders can climb to both before and after.
spec fn may_take_down_but_for_crew(tower: Tower, cell: Cell) -> Bool {
  (layout, move) = (tower.layout, Move.take_down(cell))
  layout.pieces.has(cell)
    and not is_lived_in(layout, cell)
    and not is_ledge_with_bay(layout, cell)
    and (every other, piece in layout.pieces {
      other == cell or is_held_after(tower, move, other, piece)
    })
    and (every other, bay in layout.bays { is_supported_after(tower, move, other, bay) })
    and stays_served(tower, move, cell)
}

spec fn is_ledge_with_bay(layout: Layout, cell: Cell) -> Bool {
  layout.pieces.get(cell) == :ledge and layout.bays.has(cell)
}

pub spec fn is_served(tower: Tower, cell: Cell) -> Bool {
  any bay, _ in tower.layout.bays {
    is_within_reach(cell, bay) and can_walk(tower.layout, tower.yard, bay)
  }
}

spec fn stays_served(tower: Tower, move: Move, cell: Cell) -> Bool {
  any bay, _ in tower.layout.bays {
    is_within_reach(cell, bay)
      and can_walk(tower.layout, tower.yard, bay)
      and can_walk_after(tower, move, bay)
  }
}

// Whether a reason for refusing a move is true. A builder is blamed only if the move is otherwise
// fair, so that calling the crew down will help.
pub spec fn is_true_reason(tower: Tower, move: Move, reason: Refusal) -> Bool {
  opaque
  layout = tower.layout
  match move {
    :lash(cell) => match reason {
      :off_grid => is_off_grid(cell)
      :occupied => is_taken(layout, cell)
      :in_yard => cell == tower.yard
      :nothing_to_lash_to => not is_supported(layout, cell, bay_to_lash(layout, cell))
      :short_of_poles(needed) => tower.spare_poles < needed == poles_in(bay_to_lash(layout, cell))
      :no_way_up => not can_walk_after(tower, move, cell)
      else => false
    }
    :untie(cell) => match reason {
      :no_bay => not layout.bays.has(cell)
      :carries_bay => carries_bay(layout, cell)
      :no_way_up => not has_way_home(tower, cell)
      :strands(builder) =>
        may_untie_but_for_crew(tower, cell) and would_strand(tower, move, cell, builder)
      else => false
    }
    :install(piece, cell) => match reason {
      :off_grid => is_off_grid(cell)
      :occupied => is_taken(layout, cell) or layout.pieces.has(cell)
      :in_yard => cell == tower.yard
      :has_footing => piece == :ledge and is_on_rock(layout, cell)
      :in_gale => piece == :ledge and tower.gale_floors.has(cell.z + 1)
      :nothing_to_hold(named) => named == piece and not is_held(layout, cell, piece)
      :out_of_reach => not is_served(tower, cell)
      :cuts_off_bays => is_served(tower, cell) and not stays_served(tower, move, cell)
      :strands(builder) =>
        may_install_but_for_crew(tower, piece, cell) and would_strand(tower, move, cell, builder)
      else => false
    }
    :take_down(cell) => match reason {
      :no_piece => not layout.pieces.has(cell)
      :lived_in => is_lived_in(layout, cell)
      :has_bay_on_it => is_ledge_with_bay(layout, cell)
      :holds_piece(other) => other != cell
        and layout.pieces.get(other) is some(piece)
        and not is_held_after(tower, move, other, piece)
      :holds_bay(other) =>
        layout.bays.get(other) == :hung and not is_supported_after(tower, move, other, :hung)
      :out_of_reach => not is_served(tower, cell)
      :cuts_off_bays => is_served(tower, cell) and not stays_served(tower, move, cell)
      :strands(builder) =>
        may_take_down_but_for_crew(tower, cell) and would_strand(tower, move, cell, builder)
      else => false
    }
    :whistle => reason == :crew_is_down and every builder in tower.crew { builder == tower.yard }
    :untie_all => match reason {
      :bays_are_down => layout.bays.is_empty()
      :strands(builder) => not layout.bays.is_empty()
        and tower.crew.get(builder) is some(at)
        and not layout.bays.has(at)
        and not can_walk_after(tower, move, at)
      else => false
    }
  }
}

spec fn is_free(tower: Tower, cell: Cell) -> Bool {
  not (is_off_grid(cell) or is_taken(tower.layout, cell) or cell == tower.yard)
}

// The grid ends a million cells from the middle.
pub spec fn is_off_grid(cell: Cell) -> Bool {
  max(max(cell.x.abs(), cell.y.abs()), cell.z.abs()) >= 1_000_000
}

spec fn is_taken(layout: Layout, cell: Cell) -> Bool {
  not is_clear(layout, cell) or layout.bays.has(cell)
}

spec fn carries_bay(layout: Layout, cell: Cell) -> Bool {
  any upper, bay in layout.bays {
    bay == :standing and is_on_top_of(upper, cell) and not is_firm(layout, upper)
  }
}

// Whoever is in the job's own cell steps aside to work, so they aren't counted.
spec fn strands_nobody(tower: Tower, move: Move, cell: Cell) -> Bool {
  every builder in tower.crew { builder == cell or can_walk_after(tower, move, builder) }
}

spec fn would_strand(tower: Tower, move: Move, cell: Cell, builder: Int) -> Bool {
  tower.crew.get(builder) is some(at) and at != cell and not can_walk_after(tower, move, at)
}

// Whether there would be a way from the yard to this cell, once the move had been made.
pub spec fn can_walk_after(tower: Tower, move: Move, cell: Cell) -> Bool {
  opaque
  any later: Layout {
    is_outcome(tower.layout, move, later) and can_walk(later, tower.yard, cell)
  }
}

spec fn is_held_after(tower: Tower, move: Move, cell: Cell, piece: Piece) -> Bool {
  opaque
  any later: Layout {
    is_outcome(tower.layout, move, later) and is_held(later, cell, piece)
  }
}

spec fn is_supported_after(tower: Tower, move: Move, cell: Cell, bay: Bay) -> Bool {
  opaque
  any later: Layout {
    is_outcome(tower.layout, move, later) and is_supported(later, cell, bay)
  }
}

// Whether `later` is this layout with the move made, and nothing else changed.
pub spec fn is_outcome(layout: Layout, move: Move, later: Layout) -> Bool {
  identical(later.land, layout.land) and every cell: Cell {
    later.pieces.get(cell) == piece_after(layout, move, cell)
      and later.bays.get(cell) == bay_after(layout, move, cell)
  }
}

spec fn piece_after(layout: Layout, move: Move, cell: Cell) -> Piece? {
  if move == :take_down(cell) { return none }
  if move is :install(piece, at) and at == cell { piece } else { layout.pieces.get(cell) }
}

spec fn bay_after(layout: Layout, move: Move, cell: Cell) -> Bay? {
  if move == :lash(cell) { return bay_to_lash(layout, cell) }
  if move == :untie(cell) or move == :untie_all { none } else { layout.bays.get(cell) }
}

// A bay is hung only where it can't stand.
spec fn bay_to_lash(layout: Layout, cell: Cell) -> Bay {
  if is_supported(layout, cell, :standing) { :standing } else { :hung }
}

// A move's outcomes differ only in the order of their maps, so any one of them shows the ways.
pub proof fn shows_ways(tower: Tower, move: Move, later: Layout) {
  require is_outcome(tower.layout, move, later)
  claim every cell: Cell {
    can_walk_after(tower, move, cell) == can_walk(later, tower.yard, cell)
  }

  prove every cell: Cell {
    every other: Layout {
      if is_outcome(tower.layout, move, other) and can_walk(other, tower.yard, cell) {
        can_walk(later, tower.yard, cell)
      }
    }
  } by {
    keeps_way(other, later, tower.yard, cell)
  }
}

// Any one of them shows what would stay up, too.
pub proof fn shows_support(tower: Tower, move: Move, later: Layout) {
  require is_outcome(tower.layout, move, later)
  claim every cell, piece in later.pieces {
    is_held_after(tower, move, cell, piece) == is_held(later, cell, piece)
  }

  claim every cell, bay in later.bays {
    is_supported_after(tower, move, cell, bay) == is_supported(later, cell, bay)
  }

  prove every cell, piece in later.pieces {
    every other: Layout {
      if is_outcome(tower.layout, move, other) and is_held(other, cell, piece) {
        is_held(later, cell, piece)
      }
    }
  } by {
    stays_held(other, later, cell, piece)
  }
}

// Putting a piece back gives the first layout again, with all of its ways.
pub proof fn can_put_back(tower: Tower, piece: Piece, cell: Cell, later: Tower) {
  require tower.layout.pieces.get(cell) == piece and may_take_down(tower, cell)
  require is_outcome(tower.layout, :take_down(cell), later.layout)
  require later.yard == tower.yard and later.gale_floors == tower.gale_floors
  require every builder in later.crew { can_walk(tower.layout, tower.yard, builder) }
  claim is_fair(later, :install(piece, cell))

  shows_ways(tower, :take_down(cell), later.layout)
  shows_ways(later, :install(piece, cell), tower.layout)
  stays_held(tower.layout, later.layout, cell, piece)
  prove stays_served(later, :install(piece, cell), cell)
}
