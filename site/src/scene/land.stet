// The island: its turf, water and pines, and the rock that hangs beneath it.
import browser
import ../rules/cell { Cell }
import ../rules/layout { Land, Layout }
import ./air
import ./brush { Brush, Square }
import ./camera { Point, Side }
import ./color { rgb, white }
import ./noise { noise_at, one_of }

const turf = rgb(0x9cc271)
const stone = rgb(0xb9a592)
const water = rgb(0x6fbcc4)
const pine_green = rgb(0x3f7d5c)
const petals = [rgb(0xffffff), rgb(0xffe08a), rgb(0xf7b2c4)]

// Neighbors overlap by a hair, so that the sky doesn't show through the seams.
const half_tile = 0.506

pub fn draw(brush: Brush, layout: Layout, cell: Cell, land: Land) {
  if land == :pine { return draw_pine(brush, cell) }
  if not layout.land.has(cell.below()) {
    if cell.z > 0 and is_clear_below(layout, cell) {
      air.draw_plumb_line(brush, Point.of(cell.above()))
    }

    draw_root(brush, cell)
  }

  top = Square(Point.of(cell).up(1.0), half_tile)
  if cell.z >= 0 and layout.land.has(cell.below()) {
    brush.taper(
      top,
      Square(Point.of(cell), half_tile),
      stone.shaded(0.95 + 0.1 * noise_at(cell, 0)),
    )
  }

  if land == :water { return draw_water(brush, layout, cell, top) }
  if layout.land.get(cell.above()) != :rock { draw_turf(brush, cell, top) }
}

fn is_clear_below(layout: Layout, cell: Cell) -> Bool {
  not layout.pieces.any((other, _) => (other.x, other.y) == (cell.x, cell.y) and other.z < cell.z)
}

// The island is deepest in the middle. A rock that floats by itself ends in a short point.
fn draw_root(brush: Brush, cell: Cell) {
  top = Point.of(cell).up(1.0)
  from_middle = top.x.hypot(top.y)
  depth = noise_at(cell, 1) * 0.5
    + if cell.z < 0 { max(3.4 - from_middle * 0.75, 0.6) } else { 0.7 }
  shoulder = Square(top.up(-depth * 0.5), half_tile)
  color = stone.shaded(0.92 + 0.12 * noise_at(cell, 2))
  brush.taper(shoulder, Square(top.up(-depth - 0.3), 0.12), color.shaded(0.85))
  brush.taper(Square(top, half_tile), shoulder, color)
}

fn draw_turf(brush: Brush, cell: Cell, top: Square) {
  green = turf.shaded(if (cell.x + cell.y) % 2 == 0 { 1.0 } else { 0.955 })
  brush.taper(top, Square(top.middle.up(-0.13), half_tile), green.shaded(0.9))
  brush.square(top, green)
  if noise_at(cell, 3) < 0.45 { return }
  brush.upright(scattered(cell, top.middle, 4), 1.0, () => {
    brush.outline([(-0.06, 0.07), (-0.02, 0.0), (0.0, 0.1), (0.02, 0.0), (0.06, 0.07)])
    brush.stroke(turf.shaded(0.78), 0.018)
    if noise_at(cell, 3) > 0.7 { brush.disc(0.0, 0.11, 0.03, one_of(petals, cell, 6)) }
  })
}

fn draw_water(brush: Brush, layout: Layout, cell: Cell, top: Square) {
  brush.taper(top, Square(top.middle.up(-0.13), half_tile), water)
  brush.square(top, water)
  for side in Side.all {
    is_edge = brush.camera.faces(side) and not layout.land.has(side.of(cell))
    if is_edge and noise_at(cell, Int(side)) < 0.5 { draw_waterfall(brush, top.middle, side) }
  }

  brush.upright(scattered(cell, top.middle, 4), 1.0, () => {
    if noise_at(cell, 7) < 0.4 { return draw_lily(brush, cell) }
    spread = (brush.time * 0.3 + noise_at(cell, 8)).floor_mod(1.0)
    brush.oval(0.0, 0.0, 0.2 * spread, 0.1 * spread, white.faded(0.0))
    brush.stroke(white.faded(0.6 * (1.0 - spread)), 0.02)
  })
}

fn draw_lily(brush: Brush, cell: Cell) {
  brush.oval(0.0, 0.0, 0.15, 0.075, rgb(0x5aa371))
  brush.oval(0.17, -0.06, 0.08, 0.04, rgb(0x76b57c))
  if noise_at(cell, 9) < 0.6 {
    brush.shape(
      [
        (-0.04, 0.0), (-0.09, 0.1), (-0.03, 0.07), (0.0, 0.14), (0.03, 0.07), (0.09, 0.1),
        (0.04, 0.0),
      ],
      rgb(0xf9b9cd),
    )
  }
}

fn draw_waterfall(brush: Brush, surface: Point, side: Side) {
  fall = water.mixed(white, 0.3).lit_by(brush.weather.light)
  brush.on_wall(surface, side, () => {
    brush.blend(0.0, fall, -2.6, fall.faded(0.0))
    brush.pen.fill_rect(-0.3, -2.6, 0.6, 2.6)
    for streak in 0..4 {
      drop = (brush.time * 0.5 + F64(streak) * 0.37).floor_mod(1.0)
      brush.rectangle(
        F64(streak) * 0.14 - 0.23,
        -drop * 2.0 - 0.35,
        0.035,
        0.35,
        white.faded(0.7 * (1.0 - drop)),
      )
    }
  })
}

fn draw_pine(brush: Brush, cell: Cell) {
  sway = 0.015 * (brush.time + 6.0 * noise_at(cell, 0)).sin()
  brush.upright(Point.of(cell), 0.95 + 0.35 * noise_at(cell, 1), () => {
    brush.oval(0.05, 0.0, 0.32, 0.15, pine_green.faded(0.3))
    brush.outline([(0.0, 0.0), (0.05, 0.3), (-0.04, 0.6), (0.02, 0.9)])
    brush.stroke(rgb(0x6e4b38), 0.08)
    for (x, y, half) in [
      (-0.17, 0.45, 0.27), (0.19, 0.64, 0.26), (-0.1, 0.82, 0.23), (0.04, 1.0, 0.17),
    ] {
      brush.oval(x + sway * y, y, half, half * 0.42, pine_green)
      brush.oval(x + sway * y - 0.03, y + 0.04, half * 0.8, half * 0.28, pine_green.shaded(1.25))
    }
  })
}

fn scattered(cell: Cell, middle: Point, salt: Int) -> Point {
  middle.moved(noise_at(cell, salt) * 0.5 - 0.25, noise_at(cell, salt + 1) * 0.5 - 0.25, 0.0)
}
