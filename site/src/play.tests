// Making a move, and going back on it with Undo, Redo and Start over.
import test_tabs { css }
import ./helpers { label, open_meadow, open_saved, rack, summary, tool_in_hand, use }
import ./rules/cell { Cell }
import ./rules/examples { three_floors, two_floors }

with test_tabs

test "a bay takes poles from the rack, and untying it gives them back and lets a resident in" {
  tab = open_meadow()
  use(tab, "Lash bay", Cell(1, 0, 0))
  expect rack(tab) == "8 of 12 poles spare" and tab.count(css(".pole.in-use")) == 4
  use(tab, "Bedroom", Cell(0, 0, 0))
  expect summary(tab) == "A tower of 1 piece, with 1 bay and 0 residents"
  use(tab, "Untie", Cell(1, 0, 0))
  expect rack(tab) == "12 of 12 poles spare" and tab.count(css(".pole.in-use")) == 0
  expect summary(tab) == "A tower of 1 piece, with 0 bays and 1 resident"
}

test "a refused move isn't a step to undo" {
  tab = open_meadow()
  use(tab, "Bedroom", Cell(0, 0, 0))
  expect tab.is_disabled("Undo")
}

test "starting over asks first, and can be undone" {
  tab = open_saved(:meadow, [:lash(Cell(-1, 0, 0))])
  tab.click("Start over")
  tab.press("escape")
  expect rack(tab) == "8 of 12 poles spare"
  tab.click("Start over")
  tab.click("Clear it")
  expect rack(tab) == "12 of 12 poles spare" and tab.is_disabled("Start over")
  tab.click("Undo")
  expect rack(tab) == "8 of 12 poles spare"
}

test "Undo and Redo keep the tool in hand, and Start over and opening a site put Lash bay there" {
  tab = open_saved(:meadow, three_floors)
  tab.click("Garden")
  for button in ["Undo", "Redo"] {
    tab.click(button)
    expect tool_in_hand(tab) == "Garden"
  }

  for button in ["Start over", "Clear it", "Undo"] { tab.click(button) }
  expect summary(tab) == "A tower of 3 pieces, with 3 bays and 0 residents"
  expect tool_in_hand(tab) == "Lash bay"

  for button in ["Bedroom", "Undo", "Choose a site", "Heron Meadow"] { tab.click(button) }
  expect summary(tab) == "A tower of 2 pieces, with 3 bays and 0 residents"
  expect tool_in_hand(tab) == "Lash bay" and tab.is_enabled("Undo") and tab.is_disabled("Redo")
}

test "Undo keeps the keys' aim, and Start over and opening a site drop it" {
  tab = open_saved(:meadow, two_floors)
  for key in ["up", "ctrl+z"] { tab.press(key) }
  expect label(tab) == "Stand a bay on floor 3: 4 poles"
  for button in each(["Start over", "Clear it"], ["Choose a site", "Heron Meadow"]) {
    tab.press_in(button, "enter")
  }

  expect label(tab) == ""
}
