// Steps that the page tests share.
import json
import test_tabs { BoundingBox, BrowserTab, css, open_blank_tab, wait }
import ./rules/cell { Cell }
import ./rules/sites { Site }
import ./rules/tower { Move }

pub const stage = css("main > canvas")

pub fn open_meadow() -> BrowserTab { open_saved(:meadow, []) }

// Where a point is drawn at the start of a game in the usual window. This is worked out apart from
// the camera: a cell is 800 / 11 pixels wide, and the third floor is 43% of the way down.
pub fn pixel_of(x: F64, y: F64, z: F64) -> (F64, F64) {
  (640.0 + (x - y) * 51.43, 344.0 + (x + y) * 25.71 - (z - 2.0) * 69.09)
}

pub fn point(tab: BrowserTab, x: F64, y: F64, z: F64) {
  (across, down) = pixel_of(x, y, z)
  tab.point_at(stage, across, down)
}

// Chooses a tool, and points at this cell: at the middle of a bay to untie, or else at its floor.
pub fn aim(tab: BrowserTab, tool: Str, cell: Cell) {
  tab.click(tool)
  point(tab, F64(cell.x), F64(cell.y), F64(cell.z) + if tool == "Untie" { 0.5 } else { 0.0 })
}

pub fn use(tab: BrowserTab, tool: Str, cell: Cell) {
  aim(tab, tool, cell)
  tab.pointer_down()
  tab.pointer_up()
}

pub fn tap_at(tab: BrowserTab, x: F64, y: F64) {
  tab.finger_down(stage, x, y)
  tab.finger_up()
}

pub fn label(tab: BrowserTab) -> Text { tab.texts(css(".cursor-label")).join("") }

pub fn rack(tab: BrowserTab) -> Text { tab.texts(css(".rack p")).join("") }

pub fn summary(tab: BrowserTab) -> Text { tab.name_of(stage) }

pub fn goals(tab: BrowserTab) -> List<Text> { tab.texts(css(".goals li")) }

// Opens a site with these moves already saved there.
pub fn open_saved(site: Site, moves: [Move]) -> BrowserTab { load(open_blank_tab(), site, moves) }

// The same, on a touch screen of this size, where buttons are larger.
pub fn open_by_touch(site: Site, moves: [Move], width: Int, height: Int) -> BrowserTab {
  tab = open_blank_tab()
  tab.add_touch_screen()
  tab.resize(width, height)
  load(tab, site, moves)
}

fn load(tab: BrowserTab, site: Site, moves: [Move]) -> BrowserTab {
  tab.set_frame_rate(4)
  tab.store(
    :local,
    "bamboo",
    `{"records":[[`
      + json.encode(site)
      + `,{"moves":`
      + json.encode(List.filled_by(moves.size, i => moves[i]))
      + "}]]}",
  )
  tab.visit("/")
  tab.click(site.title)
  wait(500ms)
  tab
}

// Common screens, and both sides of each size at which style.css changes the layout.
pub const windows = [
  (320, 454), (320, 521), (320, 561), (360, 640), (568, 320), (640, 360), (667, 375), (720, 560),
  (720, 561), (380, 640), (381, 640), (440, 640), (441, 640), (820, 521), (821, 521), (980, 521),
  (981, 521), (721, 360), (721, 520), (721, 521), (744, 1133), (844, 390), (1024, 768), (1280, 800),
  (519, 480), (520, 320), (520, 480), (720, 480), (720, 481),
]

pub fn is_inside(box: BoundingBox, width: Int, height: Int) -> Bool {
  box.x >= 0.0
    and box.y >= 0.0
    and box.x + box.width <= F64(width)
    and box.y + box.height <= F64(height)
}

pub fn panels(tab: BrowserTab) -> List<BoundingBox> { tab.bounding_boxes(css(".panel, .advice")) }

// Those of these windows in which a panel is cut off, spills over or covers another.
pub fn crowded(tab: BrowserTab, sizes: [(Int, Int)]) -> List<(Int, Int)> {
  sizes.filter(((width, height)) => {
    tab.resize(width, height)
    boxes = panels(tab)
    for i, panel in boxes {
      if not is_inside(panel, width, height) or boxes[..i].any(other => other.overlaps(panel)) {
        return true
      }
    }

    tab.overflows_horizontally(css(".panel"))
  })
}
