// What's in the air round the tower: the clouds, the gale and the stray lanterns.
import browser
import math { tau }
import ../rules/cell { Cell }
import ./brush { Brush, Square }
import ./camera { Point, Side }
import ./color { rgb, white }
import ./noise { noise, noise_at }

pub const cloud_count = 18

// The clouds circle the tower at the height of the floor that it has to reach.
pub fn cloud_position(cloud: Int, cloud_floor: Int, time: F64) -> Point {
  angle = F64(cloud) * tau / F64(cloud_count) * 5.0 + time * (0.012 + 0.012 * noise(cloud))
  radius = 2.9 + 5.5 * F64(cloud) / F64(cloud_count)
  Point(
    radius * angle.cos(),
    radius * angle.sin(),
    F64(cloud_floor) - 0.9 + 0.5 * noise(cloud + 40),
  )
}

pub fn draw_cloud(brush: Brush, cloud: Int, point: Point) {
  // Seen nearly edge on, the ring reads as a layer, and doesn't hide the floors below it.
  nearness = brush.camera.nearness(point.x, point.y)
  across = brush.camera.across(point.x, point.y).abs()
  opacity = if nearness > 0.0 { (0.3 * across - 0.35).clamp(0.15, 0.9) } else { 0.9 }
  brush.upright(point.up(nearness * 0.42), 1.1 + 0.8 * noise(cloud + 80), () => {
    brush.pen.begin_path()
    for puff in 0..5 {
      x = F64(puff - 2) * 0.33
      radius = 0.34 - 0.3 * x.abs() + 0.09 * noise(cloud * 5 + puff)
      brush.pen.move_to(x + radius, radius)
      brush.pen.arc(x, radius, radius, 0, tau)
    }

    brush.pen.rect(-0.66, 0.0, 1.32, 0.16)
    top = white.lit_by(brush.weather.light).faded(opacity)
    brush.blend(0.45, top, 0.0, top.mixed(brush.weather.zenith, 0.22))
    brush.pen.fill()
  })
}

// Gusts race across the picture on one floor.
pub fn draw_gale(brush: Brush, floor: Int) {
  for gust in 0..4 {
    seed = floor * 4 + gust
    progress = (brush.time * (0.2 + 0.12 * noise(seed)) + noise(seed + 50)).floor_mod(1.0)
    x = progress * 15.0 - 8.5
    brush.upright(Point(0.0, 0.0, F64(floor) - 0.9 + 0.2 * F64(gust)), 1.0, () => {
      brush.pen.begin_path()
      brush.pen.move_to(x, 0.0)
      brush.pen.bezier_curve_to(x + 0.6, 0.1, x + 1.1, -0.1, x + 1.8, 0.0)
      brush.pen.arc(x + 1.8, 0.11, 0.11, -tau / 4.0, tau / 2.0)
      brush.stroke(white.faded(0.85 * (progress * tau / 2.0).sin()), 0.03)
    })
  }
}

// A dotted line from something that floats down to the ground, which shows where it is.
pub fn draw_plumb_line(brush: Brush, foot: Point) {
  ground = Point { ..foot, z: 0.0 }
  brush.pen.set_line_dash([2.0, 6.0])
  brush.line(foot, ground, white.faded(0.6), 0.025)
  for level in [foot, ground] {
    brush.trace_square(Square(level, 0.42))
    brush.stroke(white.faded(0.9), 1.8)
  }

  brush.pen.set_line_dash(List<F64>())
}

pub fn draw_stray_lantern(brush: Brush, cell: Cell) {
  foot = Point.of(cell)
  draw_plumb_line(brush, foot)
  draw_lantern(
    brush,
    foot.up(0.45 + 0.06 * (brush.time * 1.4 + 6.0 * noise_at(cell, 0)).sin()),
    1.0,
  )
}

// It hangs from the corner of whatever caught it.
pub fn draw_caught_lantern(brush: Brush, cell: Cell) {
  corners = Side.all.map(side => Square(Point.of(cell).up(0.45), 0.56).corner(side, 1.0))
  if corners.max_by(corner => brush.camera.nearness(corner.x, corner.y)) is some(corner) {
    draw_lantern(brush, corner, 0.65)
  }
}

pub fn draw_lantern(brush: Brush, point: Point, size: F64) {
  brush.upright(point, size, () => {
    brush.glow(0.0, 0.0, 0.75, rgb(0xffc46b).faded(0.75))
    brush.rectangle(-0.012, -0.38, 0.024, 0.2, rgb(0xf0b43c))
    brush.rectangle(-0.09, -0.22, 0.18, 0.44, rgb(0x7a3324))
    brush.oval(0.0, 0.0, 0.23, 0.185, rgb(0xf0482e))
    brush.oval(0.0, 0.0, 0.14, 0.185, rgb(0xff7a42))
    brush.glow(0.0, 0.0, 0.2, rgb(0xffe9a8))
  })
}
