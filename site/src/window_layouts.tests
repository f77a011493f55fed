// How style.css and scene/frame.stet lay out the page, in windows of every size.
import test_tabs { BoundingBox, BrowserTab, css, wait }
import ./helpers {
  advice_on, label, open_meadow, open_saved, opening_camera, press_at, rack, saved, stage,
  touch_screen, watch_the_master, windows,
}
import ./rules/cell { Cell }
import ./rules/examples { crew_on_ledge, game_after, garden_out_of_reach }
import ./rules/game { Game }
import ./rules/master
import ./rules/sites { Site }
import ./rules/tools
import ./scene/camera { Camera, Pixel, Point }
import ./scene/picking

with test_tabs

const sideways_phones = [(568, 320), (640, 360), (667, 375)]

fn is_inside(box: BoundingBox, width: Int, height: Int) -> Bool {
  box.x >= 0.0
    and box.y >= 0.0
    and box.x + box.width <= F64(width)
    and box.y + box.height <= F64(height)
}

fn panels(tab: BrowserTab) -> List<BoundingBox> { tab.bounding_boxes(css(".panel, .advice")) }

// Those of these windows in which a panel is cut off, spills over or covers another.
fn crowded(tab: BrowserTab, sizes: [(Int, Int)]) -> List<(Int, Int)> {
  sizes.filter(((width, height)) => {
    tab.resize(width, height)
    boxes = panels(tab)
    for i, panel in boxes {
      if not is_inside(panel, width, height) or boxes[..i].any(other => other.overlaps(panel)) {
        return true
      }
    }

    tab.overflows_horizontally(css(".panel"))
  })
}

// The panels fit.

test "in any window, the panels fit and keep apart" {
  set_time_limit(2m)

  // The pass has the most poles and goals, and these are two of the longest lines of advice.
  tab = open_saved(:pass, garden_out_of_reach)
  expect advice_on(tab).contains("A garden carries nothing. Put a room")
  expect crowded(tab, windows) == []
  for _ in 0..4 { tab.press("ctrl+z") }
  expect advice_on(tab).contains("A garden carries nothing. Take down")
  expect crowded(tab, windows) == []
  watch_the_master(tab)
  expect crowded(tab, windows) == []
}

test "in any window, the closing card fits" {
  set_time_limit(2m)
  moves = master.moves_for(:pass)
  tab = open_saved(:pass, moves[..moves.size - 1])
  for key in ["2", "up", "f"] { tab.press(key) }
  wait(1s)
  expect tab.is_visible("A bell rings in the clouds") and crowded(tab, windows) == []
}

test "on a phone on its side, the panels fit a touch screen, and each button fits a finger" {
  set_time_limit(2m)
  tab = open_saved(:pass, garden_out_of_reach, device: touch_screen(568, 320))
  expect crowded(tab, sideways_phones) == []
  for (width, height) in sideways_phones {
    tab.resize(width, height)
    buttons = tab.bounding_boxes(css(".panel button"))
    expect buttons.size == 16
    expect buttons.all(button => is_inside(button, width, height))
    expect buttons.all(button => button.width >= 44.0 and button.height >= 44.0)
    expect not tab.overflows_horizontally(css(".tool, .rack, .goals li"))
  }

  for button in ["How to play", "Watch the master build this site"] { tab.tap(button) }
  expect crowded(tab, sideways_phones) == []
}

test "on a phone on its side, the closing card fits a touch screen" {
  set_time_limit(2m)

  // The button after this site has the longest name.
  moves = master.moves_for(:rocks)
  tab = open_saved(:rocks, moves[..moves.size - 1], device: touch_screen(568, 320))
  tab.press("u")
  wait(1s)
  expect tab.is_visible("On to Ten Poles to the Moon") and crowded(tab, sideways_phones) == []
}

test "on a phone that's on its side, the tools don't cover the way back to the sites" {
  tab = open_meadow()
  tab.resize(667, 375)
  expect not tab.bounding_box("Choose a site").overlaps(tab.bounding_box(css(".toolbar")))
}

test "on a small tablet, every tool is on the screen" {
  tab = open_meadow()
  tab.resize(744, 1133)
  buttons = tab.bounding_boxes(css(".tool"))
  expect buttons.size == 9 and buttons.all(button => is_inside(button, 744, 1133))
}

test "in any window, Untie all is on the screen, and clear of the rack and the tools" {
  set_time_limit(2m)
  tab = open_saved(:pass, [])
  for (width, height) in windows {
    tab.resize(width, height)
    button = tab.bounding_box("Untie all")
    others = tab.bounding_boxes(css(".poles, .rack p, .tool:not(.untie-all)"))
    expect is_inside(button, width, height) and button.height >= 24.0
    expect not others.any(other => other.overlaps(button))
    expect not tab.overflows_horizontally(css(".rack, .untie-all"))
  }
}

test "Untie all takes no room from the tools" {
  tab = open_meadow()

  // These are the sizes that Lash bay had before there was such a button, in whole pixels.
  for (window, width, height) in [(320, 35, 66), (381, 43, 67), (721, 62, 82), (981, 78, 84)] {
    tab.resize(window, 640)
    tool = tab.bounding_box("Lash bay")
    expect tool.width >= F64(width) and tool.height >= F64(height)
  }
}

// The site is in sight.

// The box round a square on a cell's floor, which is `half` from its middle to each side.
fn box_of(eye: Camera, cell: Cell, half: F64) -> BoundingBox {
  (middle, reach) = (eye.project(Point.of(cell)), half * 1.42 * eye.scale)
  BoundingBox { x: middle.x - reach, y: middle.y - reach / 2.0, width: reach * 2.0, height: reach }
}

fn is_marked(tab: BrowserTab, eye: Camera, cell: Cell) -> Bool {
  middle = eye.project(Point.of(cell))
  seen = tab.color_at(stage, middle.x, middle.y)
  min(seen.r, min(seen.g, seen.b)) > 230
}

// Which of a fresh site's marked spots and its yard are under a panel, or off the screen.
fn out_of_sight(tab: BrowserTab, eye: Camera, site: Site) -> List<Cell> {
  (tower, covers) = (Game(site).tower, panels(tab))
  (tools.targets(tower, :lash) + [tower.yard]).filter(cell => {
    box = box_of(eye, cell, if cell == tower.yard { 0.5 } else { 0.13 })
    not is_inside(box, eye.width.to_int_clamped(), eye.height.to_int_clamped())
      or covers.any(panel => panel.overlaps(box))
  })
}

fn reopen(tab: BrowserTab, site: Site) {
  for button in ["Choose a site", site.title] {
    tab.tap(button)
    wait(1s)
  }
}

test "in any window, the panels leave each site's yard and marked spots in sight" {
  set_time_limit(3m)

  // Every site opens with the same view, and none has larger panels than the pass.
  tab = open_saved(:pass, [], device: touch_screen(1280, 800))
  tab.set_frame_rate(1)
  var hidden = List<(Int, Int, Site, Int)>()
  for (width, height) in windows {
    // In the smallest windows, it takes a phone's fine screen to show a marker's white middle.
    tab.resize(width, height, pixel_ratio: if height < 500 { 2.0 } else { 1.0 })
    reopen(tab, :pass)

    // A marker is drawn where it's looked for, so this camera is the page's.
    eye = opening_camera(width, height)
    expect is_marked(tab, eye, Cell(1, 0, 0))
    for site in Site.all {
      count = out_of_sight(tab, eye, site).size
      if count > 0 { hidden.push((width, height, site, count)) }
    }
  }

  // On a narrow upright phone, the buttons down the side cover the leftmost spots. See README.md.
  expect hidden
    == [(320, 561, Site.pass, 2), (360, 640, :pass, 1), (380, 640, :pass, 1), (381, 640, :pass, 1)]
}

test "on a phone on its side, each site opens with its yard and its marked spots in sight" {
  set_time_limit(2m)
  (width, height) = sideways_phones[each(0..sideways_phones.size)]
  tab = open_saved(:meadow, [], device: touch_screen(width, height))
  eye = opening_camera(width, height)
  for site in Site.all {
    reopen(tab, site)
    tower = Game(site).tower
    marked = picking.visible(eye, tower.layout, :lash, tools.targets(tower, :lash))
    expect marked.size >= 10 and marked.all(cell => is_marked(tab, eye, cell))
    expect out_of_sight(tab, eye, site) == []
  }
}

test "on a phone on its side, Lantern Pond opens in sight, and a tap lashes a bay" {
  (width, height) = sideways_phones[each(0..sideways_phones.size)]
  tab = open_saved(:pond, [], device: touch_screen(width, height))
  eye = opening_camera(width, height)
  expect tools.targets(Game(:pond).tower, :lash).count(cell => is_marked(tab, eye, cell)) == 10
  expect out_of_sight(tab, eye, :pond) == []

  spot = eye.project(Point(1.0, 0.0, 0.0))
  press_at(tab, :finger, stage, (spot.x, spot.y))
  expect rack(tab) == "10 of 14 poles spare"
  expect (saved(tab) else "").contains(`[{"lash":{"x":1,"y":0,"z":0}}]`)
}

// The labels can be read, and hide nothing that matters.

test "in any window, the label is on the screen wherever the cursor is" {
  set_time_limit(3m)
  tab = open_meadow()
  tab.set_frame_rate(1)

  // The mouse rests where it's over the canvas in every window, since leaving would end the aim.
  tab.point_at(stage, 1.0, 1.0)

  // Close up, the island's edges are at the window's, or past them.
  for key in ["i", "i", "i", "up"] { tab.press(key) }
  var cut_off = List<(Str, Int, Int)>()
  for key in ["left", "up", "right", "down"] {
    for _ in 0..10 { tab.press(key) }
    for (width, height) in windows {
      tab.resize(width, height)
      wait(1s)
      if not is_inside(tab.bounding_box(css(".cursor-label")), width, height) {
        cut_off.push((key, width, height))
      }
    }
  }

  expect cut_off == []
}

test "on a tablet, a refusal at the island's edge can be read" {
  tab = open_meadow()
  tab.resize(768, 1024)
  wait(500ms)
  tab.point_at(stage, 126.0, 630.0)
  expect label(tab).starts_with("A bay needs ground")
  expect is_inside(tab.bounding_box(css(".cursor-label")), 768, 1024)
}

test "in any window, the reason that Untie all was refused can be read, and so can the advice" {
  set_time_limit(2m)
  tab = open_saved(:pass, crew_on_ledge)
  tab.press("u")
  for (width, height) in windows {
    tab.resize(width, height)
    reason = tab.bounding_box(css(".untie-all-refusal p"))
    expect is_inside(reason, width, height)
    expect not tab.bounding_boxes(css(".advice, .toolbar")).any(other => other.overlaps(reason))
  }
}

// Taps all over a tall tower and its island with Bedroom, which is refused since no bay is up.
// Returns where each label was, and the outline of the cell that it was about.
fn refusals(width: Int, height: Int) -> (BrowserTab, List<(BoundingBox, BoundingBox)>) {
  game = game_after(:pass, master.moves_for(:pass)[..53])
  tab = open_saved(:pass, game.moves, device: touch_screen(width, height))
  eye = opening_camera(width, height)
  tab.tap("Bedroom")

  covers = panels(tab)
  var found = List<(BoundingBox, BoundingBox)>()
  for (across, down) in [(-3.3, 0.0), (-2.0, 0.0), (2.0, 0.0), (3.3, 0.0)]
      + List.filled_by(10, i => (0.2, 1.5 - F64(i))) {
    at = Pixel { x: eye.origin.x + across * eye.scale, y: eye.origin.y + down * eye.scale }
    finger = BoundingBox { x: at.x - 16.0, y: at.y - 16.0, width: 32.0, height: 32.0 }
    if not is_inside(finger, width, height) or covers.any(panel => panel.overlaps(finger)) {
      continue
    }

    cell = picking.pick(eye, game.tower.layout, :bedroom, [], at) else continue
    press_at(tab, :finger, stage, (at.x, at.y))
    (floor, ceiling) = (box_of(eye, cell, 0.5), box_of(eye, cell.above(), 0.5))
    outline = BoundingBox { ..ceiling, height: floor.y + floor.height - ceiling.y }
    found.push((tab.bounding_box(css(".cursor-label.refused")), outline))
  }

  (tab, found)
}

test "in each layout, a refusal keeps off the spot that it's about" {
  set_time_limit(2m)
  (width, height) = each((360, 640), (440, 560), (721, 521), (768, 1024), (844, 390))
  (_, found) = refusals(width, height)
  expect found.size >= 6
  expect found.filter(((label, spot)) => label.overlaps(spot)) == []
}

test "on a phone on its side, a refusal keeps off its spot and the panels" {
  set_time_limit(2m)
  (width, height) = sideways_phones[each(0..sideways_phones.size)]
  (tab, found) = refusals(width, height)
  expect found.size >= 10

  // Untie all is refused too, and its label has to keep out of the way of all those.
  tab.press("u")
  (covers, reason) = (panels(tab), tab.bounding_box(css(".untie-all-refusal p")))
  expect is_inside(reason, width, height) and not covers.any(panel => panel.overlaps(reason))
  for (label, spot) in found {
    expect is_inside(label, width, height)
    expect not (covers + [spot, reason]).any(other => other.overlaps(label))
  }
}
