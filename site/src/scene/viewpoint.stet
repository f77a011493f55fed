// Where the player is looking from.
import ./camera { Camera, Pixel, floor_height }

// `level` is the height that's in the middle of the picture, and `turns` counts quarter turns.
pub data Viewpoint { level: F64, turns: F64 = 0.0, zoom: F64 = 1.0 }

pub const nearest_zoom = 2.2
pub const farthest_zoom = 0.4

// The canvas's size. The title's menu takes its left side, or its lower half if it's narrow.
pub data Frame { width: F64, height: F64, has_menu: Bool = false }

// These two agree with style.css.
const narrow_width = 720.0
const menu_width = 440.0

// The part of the canvas that's clear of the panels.
data Clearing { middle: Pixel, width: F64, height: F64 }

fn Frame.clearing(self) -> Clearing {
  (left, top, bottom) = match (@has_menu, @width <= narrow_width) {
    (true, true) => (0.0, 0.0, @height * 0.5)
    (true, false) => (menu_width, 0.0, @height)
    (false, true) => (0.0, 100.0, @height - 150.0)
    (false, false) => (0.0, 0.0, @height - 112.0)
  }

  Clearing {
    middle: Pixel { x: (left + @width) / 2.0, y: (top + bottom) / 2.0 },
    width: @width - left,
    height: bottom - top,
  }
}

fn Frame.scale(self) -> F64 {
  min(@clearing().width / 8.4, @height / 11.0).clamp(24.0, 110.0)
}

pub fn Viewpoint.camera(self, frame: Frame) -> Camera {
  Camera(frame.width, frame.height, frame.clearing().middle, frame.scale() * @zoom, @level, @turns)
}

// Shows the island and as much of the sky as fits.
pub fn at_ground() -> Viewpoint { Viewpoint { level: 2.0 } }

// Shows everything from the front of the island to the spire over this many floors.
pub fn whole_tower(frame: Frame, floors: Int, turns: F64) -> Viewpoint {
  (bottom, top) = (-2.8, F64(floors) + 1.7)
  zoom = frame.clearing().height / ((top - bottom) * floor_height * frame.scale())
  Viewpoint { level: (top + bottom) / 2.0, turns, zoom: zoom.clamp(farthest_zoom, 1.0) }
}

// Moves no further than it takes to have some room above and below this height.
pub fn Viewpoint.bring_into_view(edit self, height: F64) {
  slack = 2.2 / @zoom
  @level = @level.clamp(height - slack * 0.5, height + slack)
}

// Goes part of the way to `goal`, and lands on it exactly once it's close.
pub fn Viewpoint.eased_toward(self, goal: Viewpoint, seconds: F64) -> Viewpoint {
  gap = (goal.level - @level).abs() + (goal.turns - @turns).abs() + (goal.zoom - @zoom).abs()
  if gap < 0.002 { return goal }
  share = 1.0 - (-7.0 * seconds).exp()
  Viewpoint {
    level: @level + (goal.level - @level) * share,
    turns: @turns + (goal.turns - @turns) * share,
    zoom: @zoom + (goal.zoom - @zoom) * share,
  }
}
