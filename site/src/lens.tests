// What the panels leave in sight of the site.
import test_tabs { BoundingBox, BrowserTab, css, wait }
import ./helpers {
  crowded, is_inside, open_saved, opening_camera, panels, press_at, rack, saved, stage,
  touch_screen, windows,
}
import ./rules/cell { Cell }
import ./rules/examples { game_after, garden_out_of_reach }
import ./rules/game { Game }
import ./rules/master
import ./rules/sites { Site }
import ./rules/tools
import ./scene/camera { Camera, Pixel, Point }
import ./scene/picking

with test_tabs

const sideways_phones = [(568, 320), (640, 360), (667, 375)]

// The box round a square on a cell's floor, which is `half` from its middle to each side.
fn box_of(eye: Camera, cell: Cell, half: F64) -> BoundingBox {
  (middle, reach) = (eye.project(Point.of(cell)), half * 1.42 * eye.scale)
  BoundingBox { x: middle.x - reach, y: middle.y - reach / 2.0, width: reach * 2.0, height: reach }
}

fn is_marked(tab: BrowserTab, eye: Camera, cell: Cell) -> Bool {
  middle = eye.project(Point.of(cell))
  seen = tab.color_at(stage, middle.x, middle.y)
  min(seen.r, min(seen.g, seen.b)) > 230
}

// Which of a fresh site's marked spots and its yard are under a panel, or off the screen.
fn out_of_sight(tab: BrowserTab, eye: Camera, site: Site) -> List<Cell> {
  (tower, covers) = (Game(site).tower, panels(tab))
  (tools.targets(tower, :lash) + [tower.yard]).filter(cell => {
    box = box_of(eye, cell, if cell == tower.yard { 0.5 } else { 0.13 })
    not is_inside(box, eye.width.to_int_clamped(), eye.height.to_int_clamped())
      or covers.any(panel => panel.overlaps(box))
  })
}

test "on a phone on its side, Lantern Pond opens in sight, and a tap lashes a bay" {
  (width, height) = sideways_phones[each(0..sideways_phones.size)]
  tab = open_saved(:pond, [], device: touch_screen(width, height))
  eye = opening_camera(width, height)
  expect tools.targets(Game(:pond).tower, :lash).count(cell => is_marked(tab, eye, cell)) == 10
  expect out_of_sight(tab, eye, :pond) == []

  spot = eye.project(Point(1.0, 0.0, 0.0))
  press_at(tab, :finger, stage, (spot.x, spot.y))
  expect rack(tab) == "10 of 14 poles spare"
  expect (saved(tab) else "").contains(`[{"lash":{"x":1,"y":0,"z":0}}]`)
}

test "on a phone on its side, each site opens with its yard and its marked spots in sight" {
  set_time_limit(2m)
  (width, height) = sideways_phones[each(0..sideways_phones.size)]
  tab = open_saved(:meadow, [], device: touch_screen(width, height))
  eye = opening_camera(width, height)
  for site in Site.all {
    reopen(tab, site)
    tower = Game(site).tower
    marked = picking.visible(eye, tower.layout, :lash, tools.targets(tower, :lash))
    expect marked.size >= 10 and marked.all(cell => is_marked(tab, eye, cell))
    expect out_of_sight(tab, eye, site) == []
  }
}

fn reopen(tab: BrowserTab, site: Site) {
  for button in ["Choose a site", site.title] {
    tab.tap(button)
    wait(1s)
  }
}

test "in any window, the panels leave each site's yard and marked spots in sight" {
  set_time_limit(3m)

  // Every site opens with the same view, and none has larger panels than the pass.
  tab = open_saved(:pass, [], device: touch_screen(1280, 800))
  tab.set_frame_rate(1)
  var hidden = List<(Int, Int, Site, Int)>()
  for (width, height) in windows {
    // In the smallest windows, it takes a phone's fine screen to show a marker's white middle.
    tab.resize(width, height, pixel_ratio: if height < 500 { 2.0 } else { 1.0 })
    reopen(tab, :pass)

    // A marker is drawn where it's looked for, so this camera is the page's.
    eye = opening_camera(width, height)
    expect is_marked(tab, eye, Cell(1, 0, 0))
    for site in Site.all {
      count = out_of_sight(tab, eye, site).size
      if count > 0 { hidden.push((width, height, site, count)) }
    }
  }

  // On a narrow upright phone, the buttons down the side cover the leftmost spots. See README.md.
  expect hidden
    == [(320, 561, Site.pass, 2), (360, 640, :pass, 1), (380, 640, :pass, 1), (381, 640, :pass, 1)]
}

// Taps all over a tall tower and its island with Bedroom, which is refused since no bay is up.
// Returns where each label was, and the outline of the cell that it was about.
fn refusals(width: Int, height: Int) -> (BrowserTab, List<(BoundingBox, BoundingBox)>) {
  game = game_after(:pass, master.moves_for(:pass)[..53])
  tab = open_saved(:pass, game.moves, device: touch_screen(width, height))
  eye = opening_camera(width, height)
  tab.tap("Bedroom")

  covers = panels(tab)
  var found = List<(BoundingBox, BoundingBox)>()
  for (across, down) in [(-3.3, 0.0), (-2.0, 0.0), (2.0, 0.0), (3.3, 0.0)]
      + List.filled_by(10, i => (0.2, 1.5 - F64(i))) {
    at = Pixel { x: eye.origin.x + across * eye.scale, y: eye.origin.y + down * eye.scale }
    finger = BoundingBox { x: at.x - 16.0, y: at.y - 16.0, width: 32.0, height: 32.0 }
    if not is_inside(finger, width, height) or covers.any(panel => panel.overlaps(finger)) {
      continue
    }

    cell = picking.pick(eye, game.tower.layout, :bedroom, [], at) else continue
    press_at(tab, :finger, stage, (at.x, at.y))
    (floor, ceiling) = (box_of(eye, cell, 0.5), box_of(eye, cell.above(), 0.5))
    outline = BoundingBox { ..ceiling, height: floor.y + floor.height - ceiling.y }
    found.push((tab.bounding_box(css(".cursor-label.refused")), outline))
  }

  (tab, found)
}

test "in each layout, a refusal keeps off the spot that it's about" {
  set_time_limit(2m)
  (width, height) = each((360, 640), (440, 560), (721, 521), (768, 1024), (844, 390))
  (_, found) = refusals(width, height)
  expect found.size >= 6
  expect found.filter(((label, spot)) => label.overlaps(spot)) == []
}

test "on a phone on its side, a refusal keeps off its spot and the panels" {
  set_time_limit(2m)
  (width, height) = sideways_phones[each(0..sideways_phones.size)]
  (tab, found) = refusals(width, height)
  expect found.size >= 10

  // Untie all is refused too, and its label has to keep out of the way of all those.
  tab.press("u")
  (covers, reason) = (panels(tab), tab.bounding_box(css(".untie-all-refusal p")))
  expect is_inside(reason, width, height) and not covers.any(panel => panel.overlaps(reason))
  for (label, spot) in found {
    expect is_inside(label, width, height)
    expect not (covers + [spot, reason]).any(other => other.overlaps(label))
  }
}

test "on a phone on its side, the panels fit a touch screen, and each button fits a finger" {
  set_time_limit(2m)
  tab = open_saved(:pass, garden_out_of_reach, device: touch_screen(568, 320))
  expect crowded(tab, sideways_phones) == []
  for (width, height) in sideways_phones {
    tab.resize(width, height)
    buttons = tab.bounding_boxes(css(".panel button"))
    expect buttons.size == 16
    expect buttons.all(button => is_inside(button, width, height))
    expect buttons.all(button => button.width >= 44.0 and button.height >= 44.0)
    expect not tab.overflows_horizontally(css(".tool, .rack, .goals li"))
  }

  for button in ["How to play", "Watch the master build this site"] { tab.tap(button) }
  expect crowded(tab, sideways_phones) == []
}

test "on a phone on its side, the closing card fits a touch screen" {
  set_time_limit(2m)

  // The button after this site has the longest name.
  moves = master.moves_for(:rocks)
  tab = open_saved(:rocks, moves[..moves.size - 1], device: touch_screen(568, 320))
  tab.press("u")
  wait(1s)
  expect tab.is_visible("On to Ten Poles to the Moon") and crowded(tab, sideways_phones) == []
}
