// Making a move, and going back on it with Undo, Redo and Start over.
import test_tabs { css }
import ./helpers { open_meadow, open_saved, rack, summary, use }
import ./rules/cell { Cell }

with test_tabs

test "a bay takes poles from the rack, and untying it gives them back and lets a resident in" {
  tab = open_meadow()
  use(tab, "Lash bay", Cell(1, 0, 0))
  expect rack(tab) == "8 of 12 poles spare" and tab.count(css(".pole.in-use")) == 4
  use(tab, "Bedroom", Cell(0, 0, 0))
  expect summary(tab) == "A tower of 1 piece, with 1 bay and 0 residents"
  use(tab, "Untie", Cell(1, 0, 0))
  expect rack(tab) == "12 of 12 poles spare" and tab.count(css(".pole.in-use")) == 0
  expect summary(tab) == "A tower of 1 piece, with 0 bays and 1 resident"
}

test "a refused move isn't a step to undo" {
  tab = open_meadow()
  use(tab, "Bedroom", Cell(0, 0, 0))
  expect tab.is_disabled("Undo")
}

test "starting over asks first, and can be undone" {
  tab = open_saved(:meadow, [:lash(Cell(-1, 0, 0))])
  tab.click("Start over")
  tab.press("escape")
  expect rack(tab) == "8 of 12 poles spare"
  tab.click("Start over")
  tab.click("Clear it")
  expect rack(tab) == "12 of 12 poles spare" and tab.is_disabled("Start over")
  tab.click("Undo")
  expect rack(tab) == "8 of 12 poles spare"
}
