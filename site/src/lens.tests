// What the panels leave in sight of the site.
import test_tabs { BoundingBox, BrowserTab, css, wait }
import ./helpers { open_by_touch, rack, stage, tap_at }
import ./rules/cell { Cell }
import ./rules/game { Game }
import ./rules/sites { Site }
import ./rules/tools
import ./scene/camera { Camera, Point }

with test_tabs

const sideways_phones = [(568, 320), (640, 360), (667, 375)]

fn opening_camera(width: Int, height: Int) -> Camera {
  viewpoint.at_ground().camera(Frame { width: F64(width), height: F64(height) })
}

// The box round a square that's drawn on a cell's floor, and is `half` from its middle to each
// side.
fn box_of(eye: Camera, cell: Cell, half: F64) -> BoundingBox {
  (middle, reach) = (eye.project(Point.of(cell)), half * 1.42 * eye.scale)
  BoundingBox { x: middle.x - reach, y: middle.y - reach / 2.0, width: reach * 2.0, height: reach }
}

fn is_marked(tab: BrowserTab, eye: Camera, cell: Cell) -> Bool {
  middle = eye.project(Point.of(cell))
  seen = tab.color_at(stage, middle.x, middle.y)
  min(seen.r, min(seen.g, seen.b)) > 230
}

// Which of a fresh site's marked spots and its yard are under a panel, or off the screen.
fn out_of_sight(tab: BrowserTab, eye: Camera, site: Site) -> List<Cell> {
  (tower, panels) = (Game(site).tower, tab.bounding_boxes(css(".panel, .advice")))
  (tools.targets(tower, :lash) + [tower.yard]).filter(cell => {
    box = box_of(eye, cell, if cell == tower.yard { 0.5 } else { 0.13 })
    is_on_screen = 0.0 <= box.x <= eye.width - box.width and 0.0 <= box.y <= eye.height - box.height
    not is_on_screen or panels.any(panel => panel.overlaps(box))
  })
}

test "on a phone on its side, Lantern Pond opens in sight, and a tap lashes a bay" {
  (width, height) = sideways_phones[each(0..sideways_phones.size)]
  (tab, eye) = (open_by_touch(:pond, [], width, height), opening_camera(width, height))
  expect tools.targets(Game(:pond).tower, :lash).count(cell => is_marked(tab, eye, cell)) == 10
  expect out_of_sight(tab, eye, :pond) == []

  spot = eye.project(Point(1.0, 0.0, 0.0))
  tap_at(tab, spot.x, spot.y)
  expect rack(tab) == "10 of 14 poles spare"
  expect (tab.stored(:local, "bamboo") else "").contains(`[{"lash":{"x":1,"y":0,"z":0}}]`)
}
