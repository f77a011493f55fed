// Where the player is looking from.
import ./camera { Camera, floor_height }
import ./frame { Frame }

// `level` is the height that's in the middle of the picture, and `turns` counts quarter turns.
pub data Viewpoint { level: F64, turns: F64 = 0.0, zoom: F64 = 1.0 }

pub const nearest_zoom = 2.2
pub const farthest_zoom = 0.4

pub fn Viewpoint.camera(self, frame: Frame) -> Camera {
  Camera(frame.width, frame.height, frame.clearing().middle, frame.scale() * @zoom, @level, @turns)
}

// How far below the island's middle its nearest marked spots and its yard end, in cell widths.
const island_front = 1.9

// Shows the island, clear of the advice, and as much of the sky as fits.
pub fn at_ground(frame: Frame) -> Viewpoint {
  room_below = frame.advice_top() - frame.clearing().middle.y
  Viewpoint { level: min(2.0, (room_below / frame.scale() - island_front) / floor_height) }
}

// Shows everything from the front of the island to the spire over this many floors.
pub fn whole_tower(frame: Frame, floors: Int, turns: F64) -> Viewpoint {
  (bottom, top) = (-2.8, F64(floors) + 1.7)
  zoom = frame.clearing().height / ((top - bottom) * floor_height * frame.scale())
  Viewpoint { level: (top + bottom) / 2.0, turns, zoom: zoom.clamp(farthest_zoom, 1.0) }
}

// Moves no further than it takes to have some room above and below this height.
pub fn Viewpoint.bring_into_view(edit self, height: F64) {
  slack = 2.2 / @zoom
  @level = @level.clamp(height - slack * 0.5, height + slack)
}

// Goes part of the way to `goal`, and lands on it exactly once it's close.
pub fn Viewpoint.eased_toward(self, goal: Viewpoint, seconds: F64) -> Viewpoint {
  gap = (goal.level - @level).abs() + (goal.turns - @turns).abs() + (goal.zoom - @zoom).abs()
  if gap < 0.002 { return goal }
  share = 1.0 - (-7.0 * seconds).exp()
  Viewpoint {
    level: @level + (goal.level - @level) * share,
    turns: @turns + (goal.turns - @turns) * share,
    zoom: @zoom + (goal.zoom - @zoom) * share,
  }
}
