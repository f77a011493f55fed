// Who lives in the tower. That's worked out from the layout and never stored, so a household goes
// out again for as long as a bay is put back outside its windows.
import ./cell { Cell, are_side_by_side }
import ./layout { Layout, stripped }

// How many cells away a bell can be heard, in any direction.
pub const earshot = 2

// How many people live in this cell. A bedroom has one, and draws one more for a garden next door,
// and one more for a bell within earshot.
pub fn household(layout: Layout, cell: Cell) -> Int {
  // Somebody lives in a bedroom exactly when there's no scaffolding outside any of its windows.
  claim (result > 0) == is_lived_in(layout, cell)
  claim result == if is_lived_in(layout, cell) { places_in(layout, cell) } else { 0 }

  if layout.pieces.get(cell) != :bedroom or is_behind_scaffolding(layout, cell) { return 0 }
  var people = 1
  if has_garden(layout, cell) { people += 1 }
  if hears_bell(layout, cell) { people += 1 }
  people
}

pub fn population(layout: Layout) -> Int {
  claim result == head_count(layout)

  layout.pieces.keys().sum(cell => household(layout, cell))
}

// How many residents there would be with every bay down.
pub fn capacity(layout: Layout) -> Int {
  claim result == head_count(stripped(layout))

  population(layout.without_bays())
}

// The bedrooms that stand empty until a bay comes down.
pub fn waiting_bedrooms(layout: Layout) -> Int {
  claim result
    == layout.pieces.count((cell, piece) => piece == :bedroom and not is_lived_in(layout, cell))

  layout.pieces.count((cell, piece) => piece == :bedroom and is_behind_scaffolding(layout, cell))
}

fn is_behind_scaffolding(layout: Layout, cell: Cell) -> Bool {
  cell.sides().any(side => layout.bays.has(side))
}

fn has_garden(layout: Layout, cell: Cell) -> Bool {
  cell.sides().any(side => layout.pieces.get(side) == :garden)
}

fn hears_bell(layout: Layout, cell: Cell) -> Bool {
  layout.pieces.any((other, piece) => piece == :bell_loft and distance(cell, other) <= earshot)
}

fn distance(a: Cell, b: Cell) -> Int {
  max(max((a.x - b.x).abs(), (a.y - b.y).abs()), (a.z - b.z).abs())
}

// The rest of this file is README.md's rule for residents, which the claims hold the code to. It
// calls none of the code above, and has its own numbers.

pub spec fn head_count(layout: Layout) -> Int {
  layout.pieces.keys()
    .sum(cell => if is_lived_in(layout, cell) { places_in(layout, cell) } else { 0 })
}

pub spec fn is_lived_in(layout: Layout, cell: Cell) -> Bool {
  layout.pieces.get(cell) == :bedroom
    and every bay, _ in layout.bays { not are_side_by_side(cell, bay) }
}

spec fn places_in(layout: Layout, home: Cell) -> Int {
  by_garden = any cell, piece in layout.pieces { piece == :garden and are_side_by_side(home, cell) }
  by_bell = any cell, piece in layout.pieces { piece == :bell_loft and is_within_two(home, cell) }
  1 + (if by_garden { 1 } else { 0 }) + (if by_bell { 1 } else { 0 })
}

spec fn is_within_two(a: Cell, b: Cell) -> Bool {
  -2 <= a.x - b.x <= 2 and -2 <= a.y - b.y <= 2 and -2 <= a.z - b.z <= 2
}
