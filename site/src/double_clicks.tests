// That the second half of a double click makes no move.
import test_tabs { BrowserTab, css, wait }
import ./helpers {
  Pointer, label, laptop, open_saved, opening_camera, press_at, rack, saved, stage, summary,
  touch_screen,
}
import ./rules/cell { Cell }
import ./rules/examples { three_floors }
import ./rules/master
import ./scene/camera { Point }

with test_tabs

// A press lands on the dialog while there is one, even outside its box.
fn frontmost(tab: BrowserTab) -> Text {
  css(if tab.count(css("dialog")) > 0 { "dialog" } else { "main" })
}

fn middle_of(tab: BrowserTab, target: Str) -> (F64, F64) {
  box = tab.bounding_box(target)
  (box.x + box.width / 2.0, box.y + box.height / 2.0)
}

test "a double click on Clear it leaves an empty site, and one Undo brings the tower back" {
  tab = open_saved(:meadow, three_floors)
  for button in ["Lash bay", "Start over"] { tab.click(button) }
  tab.double_click("Clear it")
  expect rack(tab) == "12 of 12 poles spare" and (saved(tab) else "").contains(`"moves":[]`)
  tab.click("Undo")
  expect summary(tab) == "A tower of 3 pieces, with 3 bays and 0 residents"
}

test "a double tap on a site lashes nothing, and two quick taps on its ground lash two bays" {
  tab = open_saved(:meadow, [], device: touch_screen(768, 1024))
  tab.tap("Choose a site")
  wait(1s)
  middle = middle_of(tab, "Gale Pass")
  press_at(tab, :finger, frontmost(tab), middle)
  wait(150ms)
  press_at(tab, :finger, frontmost(tab), middle)
  expect rack(tab) == "16 of 16 poles spare"

  wait(2s)
  for east in [1.0, -1.0] {
    spot = opening_camera(768, 1024).project(Point(east, 0.0, 0.0))
    press_at(tab, :finger, stage, (spot.x, spot.y))
  }

  expect rack(tab) == "8 of 16 poles spare" and summary(tab).contains("with 2 bays")
}

// A laptop, an upright phone, a phone on its side and a tablet.
const devices = [laptop, touch_screen(390, 800), touch_screen(568, 320), touch_screen(768, 1024)]

// Presses twice, this share of the way across a button. A finger is slow, and not quite steady.
fn double_press(tab: BrowserTab, pointer: Pointer, button: Str, share: F64) {
  wait(1s)
  tab.focus(button)
  box = tab.bounding_box(button)
  (across, down) = (box.width * share, box.height / 2.0)
  if pointer == :finger {
    press_at(tab, :finger, frontmost(tab), (box.x + across, box.y + down))
    wait(400ms)
    press_at(tab, :finger, frontmost(tab), (box.x + across + 6.0, box.y + down - 6.0))
  } else {
    tab.point_at(button, across, down)
    tab.double_click(button)
  }
}

// Each of these goes away when it's pressed, and comes with the buttons that lead to it.
const passing_buttons: List<(List<Text>, Text)> = [
  (["Choose a site"], "Continue at Heron Meadow"),
  (["Choose a site"], "Heron Meadow"),
  (["Choose a site"], "Lantern Pond"),
  (["Choose a site"], "Ten Poles to the Moon"),
  (["Start over"], "Cancel"),
  (["How to play"], "Got it"),
  (["How to play", "Watch the master build this site"], "Back to my tower"),
]

test "a double click on a button makes no move, whether the site or a button is behind it" {
  set_time_limit(6m)
  device = devices[each(0..devices.size)]

  // There's a bay to untie, a builder to call, a move to undo and poles to lash.
  tab = open_saved(:meadow, [:lash(Cell(-1, 0, 0))], device: device)
  tab.set_frame_rate(1)
  before = saved(tab)
  for (way_there, button) in passing_buttons {
    for share in [0.1, 0.9] {
      for step in way_there { tab.press_in(step, "enter") }
      double_press(tab, device.pointer, button, share)
      expect (button, saved(tab)) == (button, before)
      if not tab.has_text(css(".goals h1"), "Heron Meadow") {
        for step in ["Choose a site", "Heron Meadow"] { tab.press_in(step, "enter") }
      }
    }
  }
}

test "a double click on the closing card makes no move" {
  set_time_limit(3m)
  device = devices[each(0..devices.size)]
  plan = master.moves_for(:meadow)
  tab = open_saved(:meadow, plan, device: device)
  tab.set_frame_rate(1)
  for button in ["Keep building", "On to Lantern Pond"] {
    for key in ["ctrl+z", "u"] { tab.press(key) }
    before = saved(tab)
    double_press(tab, device.pointer, button, 0.5)
    expect (button, saved(tab)) == (button, before)
  }
}

test "a press on the site is ignored only within half a second and 40 pixels of a button that went" {
  set_time_limit(2m)
  tab = open_saved(:meadow, three_floors)
  for (gap, drift, spare) in [(480ms, 38.0, 12), (520ms, 0.0, 8), (0ms, 42.0, 8)] {
    tab.click("Start over")
    (x, y) = middle_of(tab, "Clear it")
    press_at(tab, :mouse, frontmost(tab), (x, y))
    wait(gap)
    press_at(tab, :mouse, frontmost(tab), (x - drift, y))
    expect (gap, rack(tab)) == (gap, "{spare} of 12 poles spare")
    tab.press("ctrl+z")
    if spare < 12 { tab.press("ctrl+z") }
    wait(1s)
  }
}

test "a tap on the site acts straight after choosing a tool, even right beside the tool" {
  tab = open_saved(:meadow, [:lash(Cell(-2, 0, 0))], device: touch_screen(568, 320))
  garden = tab.bounding_box("Garden")
  (x, y) = (garden.x + garden.width - 2.0, garden.y + 4.0)
  press_at(tab, :finger, frontmost(tab), (x, y))
  press_at(tab, :finger, frontmost(tab), (x + 38.0, y))
  expect label(tab) != ""
}

test "a double click outside How to play closes it, and lashes nothing" {
  tab = open_saved(:meadow, [])

  // This close up, the spot at (1, -3) is beside the dialog.
  for _ in 0..3 { tab.press("i") }
  wait(2s)
  tab.click("How to play")
  for _ in 0..2 { press_at(tab, :mouse, frontmost(tab), (1042.0, 513.0)) }
  expect tab.count(css("dialog")) == 0 and rack(tab) == "12 of 12 poles spare"
  wait(1s)
  press_at(tab, :mouse, frontmost(tab), (1042.0, 513.0))
  expect rack(tab) == "8 of 12 poles spare"
}
