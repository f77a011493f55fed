// The camera's state. The picture eases toward the viewpoint that was last asked for.
import extra/gestures { Motion }
import ./scene/camera { floor_height }
import ./scene/frame { Frame }
import ./scene/viewpoint { Viewpoint, farthest_zoom, nearest_zoom }

const pixels_to_a_turn = 260.0

var frame = Frame { width: 1280.0, height: 800.0, has_menu: true }
var steered = viewpoint.at_ground(@frame)
var shown: Viewpoint? = none

// While this is set, the camera keeps that many floors in view, whatever the window's size.
var floors_to_fit: Int? = none

live wanted = if @floors_to_fit is some(floors) {
  viewpoint.whole_tower(@frame, floors, @steered.turns)
} else {
  @steered
}

pub live camera = (@shown else @wanted).camera(@frame)

pub fn resize(width: F64, height: F64) {
  if (width, height) != (@frame.width, @frame.height) { @frame = Frame { ..@frame, width, height } }
}

pub fn make_room_for_menu(has_menu: Bool) { @frame.has_menu = has_menu }

pub fn advance(seconds: F64) {
  if @shown != @wanted {
    @shown = (@shown else @wanted).eased_toward(@wanted, seconds)
  }
}

// Goes straight to the view that a bare site opens with, and doesn't ease there.
pub fn cut_to_ground() {
  @floors_to_fit = none
  @steered = viewpoint.at_ground(@frame)
  @shown = none
}

pub fn show_whole_tower(floors: Int) { @floors_to_fit = floors }

// Hands the camera back to the player, from wherever it has got to.
fn take_over() {
  @steered = @wanted
  @floors_to_fit = none
}

pub fn turn(quarters: F64) { @steered.turns = @steered.turns.round() + quarters }

pub fn zoom(factor: F64) {
  take_over()
  @steered.zoom = (@steered.zoom * factor).clamp(farthest_zoom, nearest_zoom)
}

pub fn bring_into_view(z: Int) {
  take_over()
  @steered.bring_into_view(F64(z))
}

// A drag turns the tower and slides it up or down, as far as its top floor. A pinch zooms.
pub fn follow(motion: Motion, top_floor: Int) {
  zoom(motion.scale)
  climb = motion.dy / (@camera.scale * floor_height)
  @steered.level = (@steered.level + climb).clamp(-1.0, F64(top_floor))
  if motion.pointer_count == 1 { @steered.turns -= motion.dx / pixels_to_a_turn }
  if motion.pointer_count > 0 { @shown = @steered }
}

// The tower comes to rest with a corner toward the viewer.
pub fn let_go() { turn(0.0) }
