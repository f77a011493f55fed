// The sky and the far hills, which sink as the camera climbs and slide as it turns.
import browser
import math { tau }
import ./brush { Brush }
import ./color { white }
import ./noise { noise }

pub fn draw(brush: Brush) {
  (width, height) = (brush.camera.width, brush.camera.height)
  brush.blend(0.0, brush.weather.zenith, height * 0.72, brush.weather.horizon)
  brush.pen.fill_rect(0, 0, width, height)
  if brush.weather.has_stars { draw_stars(brush) }
  draw_sun(brush)
  for range in 0..3 { draw_hills(brush, range) }
  if not brush.weather.has_stars { draw_herons(brush) }
}

fn draw_stars(brush: Brush) {
  for star in 0..90 {
    twinkle = 0.55 + 0.4 * (brush.time * (0.5 + noise(star)) + F64(star)).sin()
    size = 1.0 + 1.4 * noise(star + 300)
    brush.pen.fill_style = white.faded(twinkle).css()
    brush.pen.fill_rect(
      noise(star + 100) * brush.camera.width,
      noise(star + 200) * brush.camera.height * 0.7,
      size,
      size,
    )
  }
}

fn draw_sun(brush: Brush) {
  (x, y) = (brush.camera.width * 0.9, brush.camera.height * 0.3)
  radius = min(brush.camera.width, brush.camera.height) * 0.07
  brush.glow(x, y, radius * 4.0, brush.weather.sun.faded(0.4))
  brush.pen.fill_style = brush.weather.sun.css()
  brush.pen.begin_path()
  brush.pen.arc(x, y, radius, 0, tau)
  brush.pen.fill()
}

// One range of steep limestone peaks that fade into mist. Range 0 is the farthest.
fn draw_hills(brush: Brush, range: Int) {
  (camera, pen, near) = (brush.camera, brush.pen, F64(range + 1))
  foot =
    camera.height * (0.66 + 0.13 * near) + (camera.origin.y - camera.height * 0.65) * 0.07 * near
  tallest = camera.height * (0.4 - 0.03 * near)
  spacing = camera.height * (0.08 + 0.04 * near)
  slide = camera.turns * near * 0.8
  first = slide.floor().to_int_clamped() - 1

  pen.begin_path()
  for peak in first..first + (camera.width / spacing).to_int_clamped(0, 200) + 4 {
    x = (F64(peak) - slide + 0.5 * noise(peak * 3 + range)) * spacing
    top = foot - tallest * (0.35 + 0.65 * noise(peak * 7 + range * 101))
    pen.move_to(x - spacing, foot)
    pen.bezier_curve_to(x - spacing * 0.4, foot - tallest * 0.2, x - spacing * 0.45, top, x, top)
    pen.bezier_curve_to(
      x + spacing * 0.35,
      top,
      x + spacing * 0.4,
      foot - tallest * 0.2,
      x + spacing,
      foot,
    )
  }

  hill = brush.weather.horizon.mixed(brush.weather.hills, 0.2 + 0.24 * near)
  brush.blend(foot - tallest * 0.9, hill, foot, brush.weather.horizon)
  pen.fill()
  pen.fill_style = brush.weather.horizon.css()
  pen.fill_rect(0, foot - 1.0, camera.width, camera.height)
}

fn draw_herons(brush: Brush) {
  pen = brush.pen
  lead = (brush.time * 22.0 + brush.camera.width * 0.72).floor_mod(brush.camera.width + 500.0)
  pen.begin_path()
  for bird in 0..5 {
    x = lead - F64(bird) * 26.0
    y = brush.camera.height * 0.38 + F64(bird) * (if bird % 2 == 0 { 9.0 } else { -7.0 })
    wing = 4.0 * (brush.time * 4.0 + F64(bird)).sin()
    pen.move_to(x - 9.0, y - wing)
    pen.quadratic_curve_to(x - 4.0, y - 5.0, x, y)
    pen.quadratic_curve_to(x + 4.0, y - 5.0, x + 9.0, y - wing)
  }

  brush.stroke(white.faded(0.9), 1.8)
}
