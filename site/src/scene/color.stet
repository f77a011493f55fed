// Colors, and the light that each site is seen in.
import ../rules/sites { Site }

pub data Color { red: F64, green: F64, blue: F64, opacity: F64 = 1.0 }

pub fn rgb(hex: Int) -> Color {
  Color { red: F64(hex >> 16), green: F64((hex >> 8) & 255), blue: F64(hex & 255) }
}

pub const white = rgb(0xffffff)

pub fn Color.faded(self, opacity: F64) -> Color { Color { ..self, opacity: @opacity * opacity } }

// Shadows lean toward blue, which keeps them from looking muddy.
pub fn Color.shaded(self, light: F64) -> Color {
  Color { ..self, red: @red * light, green: @green * light, blue: @blue * (0.16 + 0.84 * light) }
}

pub fn Color.lit_by(self, light: Color) -> Color {
  Color {
    ..self,
    red: @red * light.red / 255.0,
    green: @green * light.green / 255.0,
    blue: @blue * light.blue / 255.0,
  }
}

pub fn Color.mixed(self, other: Color, share: F64) -> Color {
  Color {
    ..self,
    red: @red + (other.red - @red) * share,
    green: @green + (other.green - @green) * share,
    blue: @blue + (other.blue - @blue) * share,
  }
}

// A browser reads this form faster than any other, and each frame has thousands of colors.
pub fn Color.css(self) -> Text {
  "#{hex(@red)}{hex(@green)}{hex(@blue)}{hex(@opacity * 255.0)}"
}

const hex_bytes: List<Text> = List.filled_by(256, byte => byte.hex(2))

fn hex(level: F64) -> Str { hex_bytes[level.round().to_int_clamped(0, 255)] }

pub data Weather {
  zenith: Color,
  horizon: Color,
  hills: Color,
  sun: Color,
  light: Color,
  has_stars: Bool,
}

pub fn weather_at(site: Site) -> Weather {
  match site {
    :meadow => weather(0x7fc0d8, 0xfdf0d5, 0x5f9c9a, 0xfffbe6, 0xffffff, false)
    :pond => weather(0x5b5f9e, 0xffcf9e, 0x8a6390, 0xfff0c4, 0xffeee4, false)
    :pass => weather(0x5b87a6, 0xe3ebe6, 0x4a7080, 0xf4f7f0, 0xf0f6fa, false)
    :rocks => weather(0x62aeb8, 0xffe0d0, 0xb07f94, 0xfff4dc, 0xfff6f0, false)
    :moon => weather(0x111a3d, 0x51639c, 0x1b2750, 0xfdf6d8, 0xbcc6ec, true)
  }
}

fn weather(
  zenith: Int,
  horizon: Int,
  hills: Int,
  sun: Int,
  light: Int,
  has_stars: Bool,
) -> Weather {
  Weather {
    zenith: rgb(zenith),
    horizon: rgb(horizon),
    hills: rgb(hills),
    sun: rgb(sun),
    light: rgb(light),
    has_stars,
  }
}
