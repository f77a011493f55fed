// Where the player is looking from.
import ./camera { Camera, Pixel, floor_height }

// `level` is the height that's in the middle of the picture, and `turns` counts quarter turns.
pub data Viewpoint { level: F64, turns: F64 = 0.0, zoom: F64 = 1.0 }

pub const nearest_zoom = 2.2
pub const farthest_zoom = 0.4

// The part of the canvas that's clear of the panels. `middle` is a share of the canvas's size.
pub data Frame { width: F64, height: F64, middle: Pixel = Pixel { x: 0.5, y: 0.46 } }

fn Frame.scale(self) -> F64 { min(@width / 8.4, @height / 11.0).clamp(24.0, 110.0) }

pub fn Viewpoint.camera(self, frame: Frame) -> Camera {
  middle = Pixel { x: frame.width * frame.middle.x, y: frame.height * frame.middle.y }
  Camera(frame.width, frame.height, middle, frame.scale() * @zoom, @level, @turns)
}

// Shows the island and as much of the sky as fits.
pub fn at_ground() -> Viewpoint { Viewpoint { level: 2.0 } }

// Shows everything from the island to this height.
pub fn whole_tower(frame: Frame, height: F64, turns: F64) -> Viewpoint {
  zoom = frame.height * 0.86 / ((height + 4.5) * floor_height * frame.scale())
  Viewpoint { level: height / 2.0 - 0.2, turns, zoom: zoom.clamp(farthest_zoom, 1.0) }
}

// Moves no further than it takes to have some room above and below this height.
pub fn Viewpoint.bring_into_view(edit self, height: F64) {
  slack = 2.2 / @zoom
  @level = @level.clamp(height - slack * 0.5, height + slack)
}

// Goes part of the way to `goal`, and lands on it exactly once it's close.
pub fn Viewpoint.eased_toward(self, goal: Viewpoint, seconds: F64) -> Viewpoint {
  gap = (goal.level - @level).abs() + (goal.turns - @turns).abs() + (goal.zoom - @zoom).abs()
  if gap < 0.002 { return goal }
  share = 1.0 - (-7.0 * seconds).exp()
  Viewpoint {
    level: @level + (goal.level - @level) * share,
    turns: @turns + (goal.turns - @turns) * share,
    zoom: @zoom + (goal.zoom - @zoom) * share,
  }
}
