// The builders and the residents.
import browser
import math { pi, tau }
import ../rules/cell { Cell }
import ./brush { Brush }
import ./bustle { Stride }
import ./camera { Point }
import ./color { rgb }
import ./noise { noise_at, one_of }

const skins = [rgb(0xf3c9a0), rgb(0xd9a273), rgb(0xa9714b)]
const robes = [rgb(0xc8503c), rgb(0x3f6fa8), rgb(0x4d8f6a), rgb(0x8a5aa0), rgb(0x35505f)]
const jackets = [rgb(0xd8432e), rgb(0x2f63b0), rgb(0x8447a8)]
const parasols = [rgb(0xf0482e), rgb(0xffc94a), rgb(0xf58fb0)]
const ink = rgb(0x2e2a33)
const straw = rgb(0xf6dc94)

// Each builder stands a little to one side, where neither a pole nor another builder hides them.
const standing_offsets = [-0.26, 0.27, 0.1]

pub fn draw_builder(brush: Brush, builder: Int, walk: Stride) {
  feet = Point.of(walk.from).toward(Point.of(walk.to), walk.share)
  stride = (walk.share * tau).sin()
  breath = 0.008 * (brush.time * 2.5 + F64(builder) * 2.0).sin()
  brush.upright(feet, 1.15, () => {
    brush.pen.translate(standing_offsets[builder], if builder == 2 { -0.09 } else { 0.0 })
    brush.oval(0.0, 0.0, 0.11, 0.045, ink.faded(0.25))
    brush.outline([(-0.04 - 0.05 * stride, 0.01), (0.0, 0.2), (0.04 + 0.05 * stride, 0.01)])
    brush.stroke(ink, 0.05)
    brush.oval(0.0, 0.23 + breath, 0.088, 0.115, jackets[builder])
    brush.disc(0.0, 0.37 + breath, 0.068, skins[builder])
    brush.shape(
      [(-0.17, 0.38 + breath), (0.0, 0.52 + breath), (0.17, 0.38 + breath), (-0.17, 0.38 + breath)],
      straw,
    )
    brush.stroke(straw.shaded(0.65), 0.014)
  })
}

// Draws a household's heads and shoulders on a wall, above a sill at this height.
pub fn draw_at_window(brush: Brush, home: Cell, residents: Int, sill: F64) {
  for person in 0..residents {
    x = (F64(person) - F64(residents - 1) / 2.0) * 0.15
    bob = 0.012 * (brush.time * 1.7 + 9.0 * noise_at(home, person)).sin()
    chin = sill + 0.11 + 0.06 * noise_at(home, person + 3) + bob
    brush.oval(
      x,
      (sill + chin) / 2.0 - 0.01,
      0.075,
      (chin - sill) / 2.0 + 0.03,
      one_of(robes, home, person + 6),
    )
    brush.disc(x, chin + 0.075, 0.06, ink)
    brush.disc(x, chin + 0.05, 0.052, one_of(skins, home, person + 9))
  }
}

// Draws a resident with their feet at the pen's origin.
pub fn draw_with_parasol(brush: Brush, home: Cell, person: Int) {
  brush.shape(
    [(-0.1, 0.0), (-0.05, 0.26), (0.05, 0.26), (0.1, 0.0)],
    one_of(robes, home, person + 6),
  )
  brush.disc(0.0, 0.34, 0.07, ink)
  brush.disc(0.0, 0.315, 0.06, one_of(skins, home, person + 9))
  brush.rectangle(0.075, 0.18, 0.018, 0.4, ink)
  brush.pen.begin_path()
  brush.pen.ellipse(0.08, 0.52, 0.28, 0.17, 0, 0, pi)
  brush.fill(one_of(parasols, home, person + 12))
}
