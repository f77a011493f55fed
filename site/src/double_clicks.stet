// Keeps the second half of a double click from landing on the site, when the first half took its
// button away. Stet does the same for a button that appears there, but not for a canvas.
import browser
import ./scene/camera { Pixel }

const longest_gap_ms = 500.0
const farthest_drift = 40.0

data Click { control: Element, at: Pixel, time_stamp: F64 }

var latest: Click? = none

// This listens to the window, since a handler in the markup doesn't hear the clicks in a dialog.
pub fn listen() {
  window.on_click(event => {
    // A click outside a dialog closes it, and counts as a click on the dialog.
    control = event.target?.as<Element>()?.closest("button, dialog") else return
    at = Pixel { x: event.client_x, y: event.client_y }
    @latest = Click { control, at, time_stamp: window.performance.now() }
  }, capture: true)
}

// This goes by when the press happened, since a tall tower that's loading can hold up its handler.
pub fn is_second_half(press: PointerEvent) -> Bool {
  first = @latest else return false
  not first.control.is_connected
    and press.time_stamp - first.time_stamp <= longest_gap_ms
    and Pixel { x: press.client_x, y: press.client_y }.distance_to(first.at) <= farthest_drift
}
