// What the page tests share: ways to open the page, to act on it, and to read it back.
import json
import test_tabs { BrowserTab, css, open_blank_tab, wait }
import ./rules/cell { Cell }
import ./rules/sites { Site }
import ./rules/tower { Move }
import ./scene/camera { Camera }
import ./scene/frame { Frame }
import ./scene/viewpoint

pub const stage = css("main > canvas")

pub type Pointer = mouse | finger

pub data Device { pointer: Pointer, width: Int, height: Int }

pub const laptop = Device { pointer: :mouse, width: 1280, height: 800 }

// Buttons are larger on these.
pub fn touch_screen(width: Int, height: Int) -> Device {
  Device { pointer: :finger, width, height }
}

// Opens a site with these moves already saved there.
pub fn open_saved(site: Site, moves: [Move], device: Device = laptop) -> BrowserTab {
  tab = open_blank_tab()
  if device.pointer == :finger { tab.add_touch_screen() }
  tab.resize(device.width, device.height)
  tab.set_frame_rate(4)
  list = json.encode(List.filled_by(moves.size, i => moves[i]))
  tab.store(:local, "bamboo", `{"records":[[` + json.encode(site) + `,{"moves":` + list + "}]]}")
  tab.visit("/")
  tab.click(site.title)
  wait(500ms)
  tab
}

pub fn open_meadow() -> BrowserTab { open_saved(:meadow, []) }

pub fn reload_meadow(tab: BrowserTab) {
  tab.reload()
  tab.click("Heron Meadow")
}

pub fn watch_the_master(tab: BrowserTab) {
  tab.click("How to play")
  tab.click("Watch the master build this site")
}

// Where a point is drawn at the start of a game on the laptop. This is worked out apart from the
// camera: a cell is 800 / 11 pixels wide, and the third floor is 43% of the way down.
pub fn pixel_of(x: F64, y: F64, z: F64) -> (F64, F64) {
  (640.0 + (x - y) * 51.43, 344.0 + (x + y) * 25.71 - (z - 2.0) * 69.09)
}

// In other windows, the tests ask the code where a fresh site is drawn.
pub fn opening_camera(width: Int, height: Int) -> Camera {
  size = Frame { width: F64(width), height: F64(height) }
  viewpoint.at_ground(size).camera(size)
}

pub fn point(tab: BrowserTab, x: F64, y: F64, z: F64) {
  (across, down) = pixel_of(x, y, z)
  tab.point_at(stage, across, down)
}

// Clicks or taps this point of the window. It fails if something else covers the target there.
pub fn press_at(tab: BrowserTab, pointer: Pointer, target: Str, at: (F64, F64)) {
  box = tab.bounding_box(target)
  (x, y) = (at.0 - box.x, at.1 - box.y)
  match pointer {
    :mouse => {
      tab.point_at(target, x, y)
      tab.pointer_down()
      tab.pointer_up()
    }
    :finger => {
      tab.finger_down(target, x, y)
      tab.finger_up()
    }
  }
}

// Chooses a tool, and points at this cell: at the middle of a bay to untie, or else at its floor.
pub fn aim_at(tab: BrowserTab, tool: Str, cell: Cell) {
  tab.click(tool)
  point(tab, F64(cell.x), F64(cell.y), F64(cell.z) + if tool == "Untie" { 0.5 } else { 0.0 })
}

pub fn use(tab: BrowserTab, tool: Str, cell: Cell) {
  aim_at(tab, tool, cell)
  tab.pointer_down()
  tab.pointer_up()
}

// This is empty if there's no such element.
pub fn text_of(tab: BrowserTab, selector: Str) -> Text { tab.texts(css(selector)).join("") }

pub fn label(tab: BrowserTab) -> Text { text_of(tab, ".cursor-label") }

pub fn rack(tab: BrowserTab) -> Text { text_of(tab, ".rack p") }

pub fn advice_on(tab: BrowserTab) -> Text { text_of(tab, ".advice") }

pub fn tool_in_hand(tab: BrowserTab) -> Text { text_of(tab, "[aria-pressed=true]") }

pub fn summary(tab: BrowserTab) -> Text { tab.name_of(stage) }

pub fn goals(tab: BrowserTab) -> List<Text> { tab.texts(css(".goals li")) }

// What the list of sites says beside each one.
pub fn standings(tab: BrowserTab) -> List<Text> { tab.texts(css(".standing")) }

pub fn saved(tab: BrowserTab) -> Text? { tab.stored(:local, "bamboo") }

pub const white = (255, 255, 255)

// The canvas's color where `pixel_of` puts this point.
pub fn color_of(tab: BrowserTab, x: F64, y: F64, z: F64) -> (Int, Int, Int) {
  (across, down) = pixel_of(x, y, z)
  seen = tab.color_at(stage, across, down)
  (seen.r, seen.g, seen.b)
}

// Common screens, and both sides of each size at which style.css changes the layout.
pub const windows = [
  (320, 454), (320, 521), (320, 561), (360, 640), (568, 320), (640, 360), (667, 375), (720, 560),
  (720, 561), (380, 640), (381, 640), (440, 640), (441, 640), (820, 521), (821, 521), (980, 521),
  (981, 521), (721, 360), (721, 520), (721, 521), (744, 1133), (844, 390), (1024, 768), (1280, 800),
  (519, 480), (520, 320), (520, 480), (720, 480), (720, 481),
]
