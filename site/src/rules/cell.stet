// The grid that everything stands on.
import json { Json }

// One cube of the grid. `z` counts up from 0, which is the first floor.
pub data Cell is Json { x: Int, y: Int, z: Int }

pub fn Cell.new(x: Int, y: Int, z: Int) -> Cell { Cell { x, y, z } }

// The floor's number, as the player counts it.
pub fn Cell.floor(self) -> Int { @z + 1 }

// No tower gets this far, but a damaged save may name a cell so far off that its neighbors would
// overflow.
pub fn Cell.is_far_away(self) -> Bool {
  [@x, @y, @z].any(coordinate => not -1_000_000 < coordinate < 1_000_000)
}

pub fn Cell.above(self) -> Cell { Cell(@x, @y, @z + 1) }

pub fn Cell.below(self) -> Cell { Cell(@x, @y, @z - 1) }

// The four cells that share a wall with this one.
pub fn Cell.sides(self) -> List<Cell> {
  claim every other: Cell { result.has(other) == are_side_by_side(self, other) }

  [Cell(@x + 1, @y, @z), Cell(@x, @y + 1, @z), Cell(@x - 1, @y, @z), Cell(@x, @y - 1, @z)]
}

// The eight cells round this one on its own floor, with the sides first.
pub fn Cell.ring(self) -> List<Cell> {
  claim every other: Cell { result.has(other) == is_within_reach(self, other) }

  @sides() + [
    Cell(@x + 1, @y + 1, @z),
    Cell(@x - 1, @y + 1, @z),
    Cell(@x - 1, @y - 1, @z),
    Cell(@x + 1, @y - 1, @z),
  ]
}

pub spec fn are_side_by_side(a: Cell, b: Cell) -> Bool {
  a.z == b.z and (a.x - b.x).abs() + (a.y - b.y).abs() == 1
}

pub spec fn is_on_top_of(upper: Cell, lower: Cell) -> Bool {
  upper.x == lower.x and upper.y == lower.y and upper.z == lower.z + 1
}

// A builder can work on their own floor, one cell away, and that includes round a corner.
pub spec fn is_within_reach(a: Cell, b: Cell) -> Bool {
  a != b and a.z == b.z and (a.x - b.x).abs() <= 1 and (a.y - b.y).abs() <= 1
}
