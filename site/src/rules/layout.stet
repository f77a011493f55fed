// What stands where, and what holds it up.
import json { Json }
import ./cell { Cell, are_side_by_side, is_on_top_of }

pub type Land = rock | water | pine

// What the builders install. Only a piece that has walls can carry anything.
pub table Piece | has_walls: Bool {
  bedroom       | true
  garden        | false
  bell_loft     | true
  ledge         | false
}

pub Piece is Json

// A standing bay is four uprights. One that's hung from a wall needs two braces as well.
pub table Bay | poles: Int {
  standing    | 4
  hung        | 6
}

// A ledge is only a floor, so it's the one piece that can share its cell with a bay.
pub data Layout {
  land: Map<Cell, Land>,
  pieces: Map<Cell, Piece> = Map(),
  bays: Map<Cell, Bay> = Map(),
}

pub fn Layout.without_bays(self) -> Layout {
  claim identical(result, stripped(self))

  Layout { land: copy @land, pieces: copy @pieces }
}

// One of the highest bays, if any is up.
pub fn Layout.top_bay(self) -> Cell? { @bays.keys().max_by(cell => cell.z) }

pub fn Layout.has_walls(self, cell: Cell) -> Bool {
  claim result == is_walled(self, cell)

  @pieces.get(cell) is some(piece) and piece.has_walls
}

// Whether there's room for a bay or a builder here.
pub fn Layout.is_open(self, cell: Cell) -> Bool {
  claim result == is_clear(self, cell)

  not @land.has(cell) and @pieces.get(cell) is none | some(:ledge)
}

// Whether there's something firm and flat underfoot. Roofs are pitched, so they don't count.
pub fn Layout.has_footing(self, cell: Cell) -> Bool {
  claim result == is_firm(self, cell)

  @pieces.get(cell) == :ledge or @land.get(cell.below()) == :rock
}

pub fn Layout.is_by_wall(self, cell: Cell) -> Bool {
  claim result == touches_wall(self, cell)

  cell.sides().any(side => @has_walls(side))
}

// The cheapest kind of bay that would stay up here, if any would.
pub fn Layout.bay_for(self, cell: Cell) -> Bay? {
  claim (result == :standing) == is_supported(self, cell, :standing)
  claim (result is none)
    == not (is_supported(self, cell, :standing) or is_supported(self, cell, :hung))

  if @has_footing(cell) or @bays.has(cell.below()) { return :standing }
  if @is_by_wall(cell) { :hung } else { none }
}

// A room sits on rock or on walls, or juts out from a room that does. A ledge juts from any wall.
pub fn Layout.would_hold(self, cell: Cell, piece: Piece) -> Bool {
  claim result == is_held(self, cell, piece)

  if piece == :ledge { return @is_by_wall(cell) }
  @is_seated(cell) or cell.sides().any(side => @has_walls(side) and @is_seated(side))
}

pub fn Layout.is_seated(self, cell: Cell) -> Bool {
  claim result == sits(self, cell)

  @land.get(cell.below()) == :rock or @has_walls(cell.below())
}

// The rest of this file is what the claims mean by their words. None of it calls the code above, or
// reads its tables, so that a slip there can't change a claim too.

pub spec fn poles_in(bay: Bay) -> Int {
  if bay == :hung { 6 } else { 4 }
}

pub spec fn is_walled(layout: Layout, cell: Cell) -> Bool {
  layout.pieces.get(cell) == :bedroom or layout.pieces.get(cell) == :bell_loft
}

// No rock, water, pine or room takes up the cell.
pub spec fn is_clear(layout: Layout, cell: Cell) -> Bool {
  not (layout.land.has(cell) or is_walled(layout, cell) or layout.pieces.get(cell) == :garden)
}

pub spec fn stripped(layout: Layout) -> Layout { Layout { ..layout, bays: Map() } }

// A standing bay rests on the ground, on a ledge or on another bay, and a hung one on a wall.
pub spec fn is_supported(layout: Layout, cell: Cell, bay: Bay) -> Bool {
  match bay {
    :standing => is_firm(layout, cell) or any lower, _ in layout.bays { is_on_top_of(cell, lower) }
    :hung => touches_wall(layout, cell)
  }
}

// A room sits on the ground or on walls, or juts out one cell from a room that does. A ledge juts
// from any wall.
pub spec fn is_held(layout: Layout, cell: Cell, piece: Piece) -> Bool {
  opaque
  if piece == :ledge { return touches_wall(layout, cell) }
  sits(layout, cell) or any side, _ in layout.pieces {
    are_side_by_side(cell, side) and is_walled(layout, side) and sits(layout, side)
  }
}

spec fn sits(layout: Layout, cell: Cell) -> Bool {
  is_on_rock(layout, cell)
    or any lower, _ in layout.pieces { is_walled(layout, lower) and is_on_top_of(cell, lower) }
}

pub spec fn is_firm(layout: Layout, cell: Cell) -> Bool {
  layout.pieces.get(cell) == :ledge or is_on_rock(layout, cell)
}

pub spec fn is_on_rock(layout: Layout, cell: Cell) -> Bool {
  any lower, land in layout.land { land == :rock and is_on_top_of(cell, lower) }
}

pub spec fn touches_wall(layout: Layout, cell: Cell) -> Bool {
  any side, _ in layout.pieces { is_walled(layout, side) and are_side_by_side(cell, side) }
}

// A piece is held up for as long as the others stay, whatever else is built.
pub proof fn stays_held(layout: Layout, later: Layout, cell: Cell, piece: Piece) {
  require is_held(layout, cell, piece) and identical(later.land, layout.land)
  require every at, built in layout.pieces { at == cell or later.pieces.get(at) == built }
  claim is_held(later, cell, piece)
}
