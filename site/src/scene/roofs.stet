// Tiled roofs with upturned corners, and the brackets under whatever juts out.
import browser
import ./brush { Brush, Square }
import ./camera { Point, Side }
import ./color { Color, rgb }

pub const jade_tiles = rgb(0x3f8f88)
pub const gold_tiles = rgb(0xe5a93e)
pub const timber = rgb(0x8a4a36)

// A hipped roof that curves up from its eaves to its crown.
pub fn draw_roof(brush: Brush, eaves: Square, crown: Square, tiles: Color) {
  for side in Side.all.sorted_by(side => brush.camera.nearness(side.dx, side.dy)) {
    draw_slope(brush, eaves, crown, side, tiles.shaded(brush.light_on(side) + 0.1))
  }

  brush.square(crown, tiles.shaded(0.8))
}

fn draw_slope(brush: Brush, eaves: Square, crown: Square, side: Side, tiles: Color) {
  brush.trace([crown.corner(side, -1.0)])
  run_down(brush, eaves, crown, side, -1.0)
  curve(brush, eaves.corner(side, 0.0).up(-flick), eave_at(eaves, side, 1.0))
  curve(brush, sag_at(eaves, crown, side, 1.0), crown.corner(side, 1.0))
  brush.fill(tiles)
  brush.stroke(tiles.shaded(0.72), 0.035 * brush.camera.scale)

  brush.pen.begin_path()
  for along in [-0.66, -0.33, 0.0, 0.33, 0.66] {
    start = brush.camera.project(crown.corner(side, along))
    brush.pen.move_to(start.x, start.y)
    run_down(brush, eaves, crown, side, along)
  }

  brush.stroke(tiles.shaded(0.84), 0.018 * brush.camera.scale)
}

// How far the corners turn up.
const flick = 0.13

fn eave_at(eaves: Square, side: Side, along: F64) -> Point {
  eaves.corner(side, along).up(flick * along * along)
}

fn sag_at(eaves: Square, crown: Square, side: Side, along: F64) -> Point {
  Point {
    ..eaves.corner(side, along).toward(crown.corner(side, along), 0.5),
    z: eaves.middle.z + 0.03,
  }
}

fn run_down(brush: Brush, eaves: Square, crown: Square, side: Side, along: F64) {
  curve(brush, sag_at(eaves, crown, side, along), eave_at(eaves, side, along))
}

fn curve(brush: Brush, via: Point, to: Point) {
  (control, end) = (brush.camera.project(via), brush.camera.project(to))
  brush.pen.quadratic_curve_to(control.x, control.y, end.x, end.y)
}

// A narrow strip of tiles along the top of a wall, between one floor and the next.
pub fn draw_awning(brush: Brush, foot: Point, side: Side) {
  (wall, edge) = (Square(foot.up(1.0), 0.5), Square(foot.up(0.9), 0.59))
  tiles = jade_tiles.shaded(brush.light_on(side) + 0.1)
  brush.polygon(
    [
      wall.corner(side, -1.0),
      wall.corner(side, 1.0),
      edge.corner(side, 1.0),
      edge.corner(side, -1.0),
    ],
    tiles,
  )
  brush.line(edge.corner(side, -1.0), edge.corner(side, 1.0), tiles.shaded(0.72), 0.025)
}

// Stepped brackets under the floor at `foot`, which lean on the wall at that side.
pub fn draw_brackets(brush: Brush, foot: Point, wall: Side, color: Color) {
  for step in reverse 0..4 {
    half = 0.45 - 0.085 * F64(step)
    under = foot.at_side(wall, 0.5 - half, 0.0, -0.16 * F64(step + 1))
    brush.taper(
      Square(under.up(0.16), half),
      Square(under, half),
      color.shaded(1.0 - 0.05 * F64(step)),
    )
  }
}
