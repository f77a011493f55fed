// The window, and the part of it that the panels leave for the picture. style.css lays the panels
// out, and the limits and sizes here follow it, in pixels. Change the two files together.
import ./camera { Pixel }

// The canvas's size, and whether the title's menu is over it.
pub data Frame { width: F64, height: F64, has_menu: Bool = false }

// The four layouts, and how much of each edge the picture gives up to them.
//
// The bottom has two figures, for two jobs. `bottom` centers and scales the picture, and is rough:
// it's about the height of the full-size toolbar, with one line of advice in bars, where that spans
// the window. The picture may run on under the rest of the advice. `advice_height` reaches to the
// top of the first advice, and only lowers the opening view, so that no marked spot starts out
// under it.
table Panels | left: F64 | top: F64 | bottom: F64 | advice_height: F64 {
  floating   | 0.0       | 0.0      | 112.0       | 154.0
  low        | 0.0       | 0.0      | 112.0       | 126.0
  bars       | 0.0       | 100.0    | 150.0       | 172.0
  column     | 320.0     | 0.0      | 0.0         | 0.0
}

const widest_phone = 720.0
const tallest_low_window = 520.0
const narrowest_with_column = 520.0
const tallest_with_column = 480.0

const menu_width = 440.0

fn Frame.panels(self) -> Panels {
  if @width > widest_phone {
    return if @height <= tallest_low_window { :low } else { :floating }
  }

  if @width >= narrowest_with_column and @height <= tallest_with_column { :column } else { :bars }
}

// The part of the canvas that the picture is fitted to.
pub data Clearing { middle: Pixel, width: F64, height: F64 }

pub fn Frame.clearing(self) -> Clearing {
  // The menu takes the left of a wide window, the lower half of an upright phone, or the column.
  panels = @panels()
  (left, top, bottom) = match (@has_menu, panels) {
    (true, :floating | :low) => (menu_width, 0.0, @height)
    (true, :bars) => (0.0, 0.0, @height * 0.5)
    (true, :column) | (false, _) => (panels.left, panels.top, @height - panels.bottom)
  }

  Clearing {
    middle: Pixel { x: (left + @width) / 2.0, y: (top + bottom) / 2.0 },
    width: @width - left,
    height: bottom - top,
  }
}

// How far down the window the first advice begins.
pub fn Frame.advice_top(self) -> F64 { @height - @panels().advice_height }

// Pixels to a cell's width, before any zoom.
pub fn Frame.scale(self) -> F64 {
  min(@clearing().width / 8.4, @height / 11.0).clamp(24.0, 110.0)
}
