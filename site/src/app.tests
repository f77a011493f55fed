// The page as a whole. Each of its subjects has a file of its own.
import test_tabs { BrowserTab, wait }
import ./helpers {
  color_of, goals, open_meadow, open_saved, pixel_of, press_at, rack, stage, text_of, white,
}
import ./rules/cell { Cell }
import ./rules/master

with test_tabs

// Chooses a tool, and clicks each of these spots once its mark shows. `climb` is how many floors
// the view has risen by.
fn click_marks(tab: BrowserTab, tool: Str, cells: [Cell], climb: F64 = 0.0) {
  tab.click(tool)
  for cell in cells {
    tab.hover(tool)
    wait(2s)
    (x, y, z) = (F64(cell.x), F64(cell.y), F64(cell.z) - climb)
    expect (cell, color_of(tab, x, y, z)) == (cell, white)
    press_at(tab, :mouse, stage, pixel_of(x, y, z))
  }
}

test "the example in README.md finishes Heron Meadow" {
  set_time_limit(2m)
  tab = open_meadow()
  click_marks(tab, "Lash bay", [Cell(1, 0, 0), Cell(1, 0, 1), Cell(1, 0, 2)])
  expect rack(tab) == "0 of 12 poles spare"
  click_marks(tab, "Bedroom", [Cell(0, 0, 0), Cell(0, 0, 1), Cell(0, 0, 2)])
  click_marks(tab, "Ledge", [Cell(0, 1, 2)])
  tab.click("Untie all")
  expect goals(tab)[1..] == ["Residents 3 / 8", "Poles home 12 / 12"]

  // The view rises for the bay on floor 5.
  click_marks(tab, "Lash bay", [Cell(0, 1, 2), Cell(0, 1, 3), Cell(0, 1, 4)])
  click_marks(tab, "Bedroom", [Cell(0, 0, 3), Cell(1, 0, 3)], climb: 0.9)
  click_marks(tab, "Bell loft", [Cell(0, 0, 4)], climb: 0.9)
  tab.click("Untie all")
  expect goals(tab)[1] == "Residents 8 / 8"
  expect text_of(tab, ".closing p").starts_with("You finished in 19 moves")
}

test "random clicks and keys break nothing" {
  set_time_limit(3m)
  tab = open_saved(:pond, master.moves_for(:pond)[..9])
  tab.resize(740, 480)
  tab.set_frame_rate(1)
  tab.run_random_steps(40)
}
