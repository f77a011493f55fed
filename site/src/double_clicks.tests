import test_tabs { BrowserTab, css, wait }
import ./helpers { open_by_touch, open_saved, rack, summary, tap_at, three_floors }
import ./scene/camera { Point }
import ./scene/viewpoint { Frame }

with test_tabs

const whole_page = css("main")

fn saved(tab: BrowserTab) -> Text { tab.stored(:local, "bamboo") else "" }

// Presses whatever is at this point of the window.
fn press_at(tab: BrowserTab, is_touch: Bool, x: F64, y: F64) {
  if is_touch {
    tab.finger_down(whole_page, x, y)
    tab.finger_up()
  } else {
    tab.point_at(whole_page, x, y)
    tab.pointer_down()
    tab.pointer_up()
  }
}

fn middle_of(tab: BrowserTab, target: Str) -> (F64, F64) {
  box = tab.bounding_box(target)
  (box.x + box.width / 2.0, box.y + box.height / 2.0)
}

test "a double click on Clear it leaves an empty site, and one Undo brings the tower back" {
  tab = open_saved(:meadow, three_floors)
  for button in ["Lash bay", "Start over"] { tab.click(button) }
  tab.double_click("Clear it")
  expect rack(tab) == "12 of 12 poles spare" and saved(tab).contains(`"moves":[]`)
  tab.click("Undo")
  expect summary(tab) == "A tower of 3 pieces, with 3 bays and 0 residents"
}

test "a double tap on a site lashes nothing, and two quick taps on its ground lash two bays" {
  tab = open_by_touch(:meadow, [], 768, 1024)
  tab.tap("Choose a site")
  wait(1s)
  (x, y) = middle_of(tab, "Gale Pass")
  press_at(tab, true, x, y)
  wait(150ms)
  press_at(tab, true, x, y)
  expect rack(tab) == "16 of 16 poles spare"

  wait(2s)
  size = Frame { width: 768.0, height: 1024.0 }
  for east in [1.0, -1.0] {
    spot = viewpoint.at_ground(size).camera(size).project(Point(east, 0.0, 0.0))
    tap_at(tab, spot.x, spot.y)
  }

  expect rack(tab) == "8 of 16 poles spare" and summary(tab).contains("with 2 bays")
}
