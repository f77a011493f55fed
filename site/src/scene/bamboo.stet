// The bays, and the spare poles in the yard.
import browser
import ../rules/cell { Cell }
import ../rules/layout { Bay, Layout }
import ./brush { Brush, Square }
import ./camera { Point, Side }
import ./color { Color, rgb, white }
import ./rooms

pub const fresh_cane = rgb(0xe6d35a)
pub const cut_off_cane = rgb(0xa39ea3)
const planks = rgb(0xdcb877)
pub const twine = rgb(0xc23b28)
const half_bay = 0.39

// A bay is drawn in two halves, so that builders can go between them.
pub type Half = far | near

pub fn draw_bay(brush: Brush, layout: Layout, cell: Cell, bay: Bay, half: Half, cane: Color) {
  foot = Point.of(cell)
  if half == :far {
    if bay == :hung and rooms.wall_side(layout, cell) is some(wall) {
      draw_braces(brush, foot, wall, layout.has_walls(wall.of(cell).below()), cane)
    }

    if not layout.has_footing(cell) { draw_deck(brush, foot) }
  }

  frame = Square(foot, half_bay)
  for side in Side.all {
    if brush.camera.faces(side) == (half == :near) { draw_rails(brush, frame, side, half, cane) }
  }

  for side in Side.all {
    corner = frame.corner(side, 1.0)
    is_near = brush.camera.nearness(corner.x - foot.x, corner.y - foot.y) > -0.3
    if is_near == (half == :near) { draw_upright(brush, corner, cane) }
  }
}

fn draw_upright(brush: Brush, foot: Point, cane: Color) {
  draw_pole(brush, foot, foot.up(1.1), cane)
  for height in [0.4, 0.95] {
    brush.line(foot.up(height - 0.02), foot.up(height + 0.02), twine, 0.075)
  }
}

// The far sides are crossed with rope, and the near ones are left open to see through.
fn draw_rails(brush: Brush, frame: Square, side: Side, half: Half, cane: Color) {
  (left, right) = (frame.corner(side, -1.0), frame.corner(side, 1.0))
  if half == :far {
    brush.line(left, right.up(0.95), planks.shaded(0.7), 0.016)
    brush.line(right, left.up(0.95), planks.shaded(0.7), 0.016)
  }

  for height in [0.4, 0.95] {
    (from, to) = (frame.corner(side, -1.22).up(height), frame.corner(side, 1.22).up(height))
    brush.line(from, to, planks.shaded(0.6), 0.04)
    brush.line(from, to, cane.mixed(planks, 0.6), 0.022)
  }
}

fn draw_deck(brush: Brush, foot: Point) {
  for plank in 0..4 {
    y = F64(plank) * 0.21 - 0.41
    corners = [
      foot.moved(-0.43, y, 0.0),
      foot.moved(0.43, y, 0.0),
      foot.moved(0.43, y + 0.18, 0.0),
      foot.moved(-0.43, y + 0.18, 0.0),
    ]
    brush.polygon(corners, planks.shaded(0.94 + 0.08 * F64(plank % 2)))
  }
}

// The braces prop the bay from the wall below, or hold it from above if there's no wall there.
fn draw_braces(brush: Brush, foot: Point, wall: Side, has_wall_below: Bool, cane: Color) {
  anchor = if has_wall_below { -0.65 } else { 0.85 }
  for along in [-half_bay, half_bay] {
    draw_pole(
      brush,
      foot.at_side(wall, 0.5, along, anchor),
      foot.at_side(wall, -half_bay, along, 0.0),
      cane,
    )
    brush.line(
      foot.at_side(wall, half_bay, along, 0.4),
      foot.at_side(wall, 0.52, along, 0.4),
      twine,
      0.05,
    )
  }
}

pub fn draw_pole(brush: Brush, from: Point, to: Point, cane: Color) {
  brush.line(from, to, cane.shaded(0.55), 0.075)
  brush.stroke(cane, 0.05 * brush.camera.scale)
  for joint in [0.2, 0.62] {
    brush.line(from.toward(to, joint), from.toward(to, joint + 0.01), cane.mixed(white, 0.55), 0.05)
  }
}

// The spare poles lie in a pile, one for one.
pub fn draw_yard(brush: Brush, yard: Cell, spare_poles: Int) {
  ground = Point.of(yard)
  brush.square(Square(ground, 0.46), rgb(0xe6cf9c))
  for pole in 0..spare_poles {
    (layer, place) = (pole / 4, pole % 4)
    end = ground.moved(
      -0.48,
      F64(place) * 0.09 - 0.46 + 0.04 * F64(layer % 2),
      0.04 + 0.07 * F64(layer),
    )
    draw_pole(brush, end, end.moved(0.96, 0.0, 0.0), fresh_cane)
  }
}
