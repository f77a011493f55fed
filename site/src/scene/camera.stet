// The isometric projection. A cell is one unit wide, and its point is the middle of its floor.
import math { pi }
import ../rules/cell { Cell }

// How tall a floor is drawn, and how much the ground is foreshortened, in cell widths.
pub const floor_height = 0.95
pub const tilt = 0.5

pub data Point { x: F64, y: F64, z: F64 }
pub data Pixel { x: F64, y: F64 }

pub fn Point.new(x: F64, y: F64, z: F64) -> Point { Point { x, y, z } }

pub fn Point.of(cell: Cell) -> Point { Point(F64(cell.x), F64(cell.y), F64(cell.z)) }

pub fn Point.moved(self, dx: F64, dy: F64, dz: F64) -> Point { Point(@x + dx, @y + dy, @z + dz) }

pub fn Point.up(self, dz: F64) -> Point { @moved(0.0, 0.0, dz) }

pub fn Point.toward(self, other: Point, share: F64) -> Point {
  @moved((other.x - @x) * share, (other.y - @y) * share, (other.z - @z) * share)
}

// The point that's `out` from this one toward a side, and `along` that side.
pub fn Point.at_side(self, side: Side, out: F64, along: F64, dz: F64) -> Point {
  @moved(side.dx * out + side.dy * along, side.dy * out - side.dx * along, dz)
}

pub fn Pixel.distance_to(self, other: Pixel) -> F64 { (@x - other.x).hypot(@y - other.y) }

// These are in the same order as `Cell.sides`.
pub table Side | dx: F64 | dy: F64 {
  east         | 1.0     | 0.0
  south        | 0.0     | 1.0
  west         | -1.0    | 0.0
  north        | 0.0     | -1.0
}

pub fn Side.of(self, cell: Cell) -> Cell {
  Cell(cell.x + @dx.to_int_clamped(), cell.y + @dy.to_int_clamped(), cell.z)
}

pub type Camera {
  pub readonly width: F64,
  pub readonly height: F64,
  pub readonly scale: F64,  // Pixels to a cell's width.
  pub readonly origin: Pixel,
  pub readonly turns: F64,  // Quarter turns round the tower.
  cos: F64,
  sin: F64,
}

// A camera that draws the tower's axis, `level` floors up, at `middle`.
pub fn Camera.new(
  width: F64,
  height: F64,
  middle: Pixel,
  scale: F64,
  level: F64,
  turns: F64,
) -> Camera {
  yaw = (turns + 0.5) * pi / 2.0
  origin = Pixel { x: middle.x, y: middle.y + level * floor_height * scale }
  Camera { width, height, scale, origin, turns, cos: yaw.cos(), sin: yaw.sin() }
}

// How far to the right a step along the ground goes.
pub fn Camera.across(self, dx: F64, dy: F64) -> F64 { dx * @cos - dy * @sin }

// How far toward the viewer a step along the ground comes.
pub fn Camera.nearness(self, dx: F64, dy: F64) -> F64 { dx * @sin + dy * @cos }

pub fn Camera.faces(self, side: Side) -> Bool { @nearness(side.dx, side.dy) > 0.001 }

pub fn Camera.project(self, point: Point) -> Pixel {
  Pixel {
    x: @origin.x + @across(point.x, point.y) * @scale,
    y: @origin.y + (@nearness(point.x, point.y) * tilt - point.z * floor_height) * @scale,
  }
}

// The point that's drawn at `pixel` and is this near to the viewer.
pub fn Camera.unproject(self, pixel: Pixel, nearness: F64) -> Point {
  across = (pixel.x - @origin.x) / @scale
  down = (pixel.y - @origin.y) / @scale
  Point(
    across * @cos + nearness * @sin,
    nearness * @cos - across * @sin,
    (nearness * tilt - down) / floor_height,
  )
}
