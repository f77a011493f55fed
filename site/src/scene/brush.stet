// Draws shapes that are given in the world's coordinates.
import browser
import math { tau }
import ./camera { Camera, Pixel, Point, Side, floor_height, tilt }
import ./color { Color, Weather }

pub data Brush { pen: CanvasRenderingContext2D, camera: Camera, weather: Weather, time: F64 }

// A level square, which is `half` from its middle to each side.
pub data Square { middle: Point, half: F64 }

pub fn Square.new(middle: Point, half: F64) -> Square { Square { middle, half } }

pub fn Square.corner(self, side: Side, end: F64) -> Point {
  @middle.at_side(side, @half, @half * end, 0.0)
}

pub fn Brush.fill(self, color: Color) {
  @pen.fill_style = color.lit_by(@weather.light).css()
  @pen.fill()
}

pub fn Brush.stroke(self, color: Color, width: F64) {
  @pen.stroke_style = color.lit_by(@weather.light).css()
  @pen.line_width = width
  @pen.stroke()
}

pub fn Brush.trace(self, points: [Point]) {
  @pen.begin_path()
  for point in points {
    pixel = @camera.project(point)
    @pen.line_to(pixel.x, pixel.y)
  }
}

pub fn Brush.polygon(self, points: [Point], color: Color) {
  @trace(points)
  @fill(color)
}

pub fn Brush.line(self, from: Point, to: Point, color: Color, width: F64) {
  @trace([from, to])
  @stroke(color, width * @camera.scale)
}

pub fn Brush.trace_square(self, square: Square) {
  @trace(Side.all.map(side => square.corner(side, 1.0)))
  @pen.close_path()
}

pub fn Brush.square(self, square: Square, color: Color) {
  @trace_square(square)
  @fill(color)
}

// The light comes from the viewer's left, whichever way the tower is turned.
pub fn Brush.light_on(self, side: Side) -> F64 { 0.86 - 0.15 * @camera.across(side.dx, side.dy) }

// Draws the sides that face the viewer of a solid that runs from one square to another.
pub fn Brush.taper(self, top: Square, bottom: Square, color: Color) {
  for side in Side.all {
    if not @camera.faces(side) { continue }
    @polygon(
      [
        top.corner(side, -1.0),
        top.corner(side, 1.0),
        bottom.corner(side, 1.0),
        bottom.corner(side, -1.0),
      ],
      color.shaded(@light_on(side)),
    )
  }
}

pub fn Brush.block(self, foot: Point, half: F64, height: F64, color: Color) {
  top = Square(foot.up(height), half)
  @taper(top, Square(foot, half), color)
  @square(top, color)
}

// Within `paint`, the pen's origin is at `point`, y runs up, and a unit is `size` cells.
pub fn Brush.upright(self, point: Point, size: F64, paint: fn()) {
  pixel = @camera.project(point)
  unit = size * @camera.scale
  @transformed(unit, 0.0, -unit, pixel, paint)
}

// Within `paint`, the pen draws on one wall of the cell at `foot`. The wall runs from -0.5 to 0.5
// across, and from 0 to 1 up.
pub fn Brush.on_wall(self, foot: Point, side: Side, paint: fn()) {
  scale = @camera.scale
  run = @camera.across(side.dy, -side.dx) * scale
  slope = @camera.nearness(side.dy, -side.dx) * tilt * scale
  @transformed(
    run,
    slope,
    -floor_height * scale,
    @camera.project(foot.at_side(side, 0.5, 0.0, 0.0)),
    paint,
  )
}

fn Brush.transformed(self, run: F64, slope: F64, rise: F64, origin: Pixel, paint: fn()) {
  @pen.save()
  @pen.transform(run, slope, 0.0, rise, origin.x, origin.y)
  paint()
  @pen.restore()
}

// Within `paint`, everything is this many times as tall, measured from `foot`.
pub fn Brush.stretched(self, foot: Point, factor: F64, paint: fn()) {
  @transformed(
    1.0,
    0.0,
    factor,
    Pixel { x: 0.0, y: @camera.project(foot).y * (1.0 - factor) },
    paint,
  )
}

pub fn Brush.with_opacity(self, opacity: F64, paint: fn()) {
  @pen.save()
  @pen.global_alpha = @pen.global_alpha * opacity.clamp(0.0, 1.0)
  paint()
  @pen.restore()
}

// The rest of these draw in the pen's own coordinates.
pub fn Brush.rectangle(self, x: F64, y: F64, width: F64, height: F64, color: Color) {
  @pen.fill_style = color.lit_by(@weather.light).css()
  @pen.fill_rect(x, y, width, height)
}

pub fn Brush.oval(self, x: F64, y: F64, across: F64, up: F64, color: Color) {
  @pen.begin_path()
  @pen.ellipse(x, y, across, up, 0, 0, tau)
  @fill(color)
}

pub fn Brush.disc(self, x: F64, y: F64, radius: F64, color: Color) {
  @oval(x, y, radius, radius, color)
}

pub fn Brush.outline(self, corners: [(F64, F64)]) {
  @pen.begin_path()
  for (x, y) in corners { @pen.line_to(x, y) }
}

pub fn Brush.shape(self, corners: [(F64, F64)], color: Color) {
  @outline(corners)
  @fill(color)
}

// A glow gives its own light, so the weather doesn't dim it.
pub fn Brush.glow(self, x: F64, y: F64, radius: F64, color: Color) {
  halo = @pen.create_radial_gradient(x, y, 0, x, y, radius)
  halo.add_color_stop(0, color.css())
  halo.add_color_stop(1, color.faded(0.0).css())
  @pen.fill_style = halo
  @pen.fill_rect(x - radius, y - radius, radius * 2.0, radius * 2.0)
}

// Sets the pen to fill with a color that changes between two heights.
pub fn Brush.blend(self, from_y: F64, from: Color, to_y: F64, to: Color) {
  blend = @pen.create_linear_gradient(0, from_y, 0, to_y)
  blend.add_color_stop(0, from.css())
  blend.add_color_stop(1, to.css())
  @pen.fill_style = blend
}
