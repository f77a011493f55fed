// The camera's state. The picture eases toward the viewpoint that was last asked for.
import extra/gestures { Motion }
import ./scene/camera { floor_height }
import ./scene/viewpoint { Frame, Viewpoint, farthest_zoom, nearest_zoom }

const pixels_to_a_turn = 260.0

var frame = Frame { width: 1280.0, height: 800.0 }
var wanted = viewpoint.at_ground()
var shown = viewpoint.at_ground()

pub live camera = @shown.camera(@frame)

pub fn resize(width: F64, height: F64) {
  if (width, height) != (@frame.width, @frame.height) { @frame = Frame { ..@frame, width, height } }
}

pub fn advance(seconds: F64) {
  if @shown != @wanted { @shown = @shown.eased_toward(@wanted, seconds) }
}

pub fn turn(quarters: F64) { @wanted.turns = @wanted.turns.round() + quarters }

pub fn zoom(factor: F64) {
  @wanted.zoom = (@wanted.zoom * factor).clamp(farthest_zoom, nearest_zoom)
}

pub fn bring_into_view(z: Int) { @wanted.bring_into_view(F64(z)) }

// A drag turns the tower and slides it up or down, as far as its top floor. A pinch zooms.
pub fn follow(motion: Motion, top_floor: Int) {
  @wanted.level =
    (@wanted.level + motion.dy / (@camera.scale * floor_height)).clamp(-1.0, F64(top_floor))
  if motion.pointer_count == 1 { @wanted.turns -= motion.dx / pixels_to_a_turn }
  zoom(motion.scale)
  if motion.pointer_count > 0 { @shown = @wanted }
}

// The tower comes to rest with a corner toward the viewer.
pub fn let_go() { turn(0.0) }
