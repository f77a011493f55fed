// Take down, on the page. How it looks is in stage.tests.
import test_tabs
import ./helpers {
  aim_at, goals, label, open_saved, pixel_of, point, press_at, rack, reload_meadow, stage, summary,
  use,
}
import ./rules/cell { Cell }
import ./rules/examples { capped_column }

with test_tabs

test "Take down removes a garden for no poles, and refuses the bedroom under it" {
  tab = open_saved(:meadow, capped_column)
  use(tab, "Take down", Cell(0, 0, 0))
  expect label(tab) == "It holds up the garden on floor 2."
  expect summary(tab) == "A tower of 2 pieces, with 2 bays and 0 residents"
  aim_at(tab, "Take down", Cell(0, 0, 1))
  expect label(tab) == "Take down the garden on floor 2"
  use(tab, "Take down", Cell(0, 0, 1))
  expect summary(tab) == "A tower of 1 piece, with 2 bays and 0 residents"
  expect rack(tab) == "4 of 12 poles spare"
  aim_at(tab, "Bedroom", Cell(0, 0, 1))
  expect label(tab) == "Bedroom on floor 2: room for 1 more"
}

test "the keys and a finger take a piece down too, and a right click never does" {
  tab = open_saved(:meadow, capped_column)
  for key in ["7", "up"] { tab.press(key) }
  expect label(tab) == "Take down the garden on floor 2"
  tab.press("f")
  expect summary(tab).starts_with("A tower of 1 piece,")
  tab.press("ctrl+z")

  point(tab, -0.3, 0.3, 1.2)
  tab.right_click(stage)
  expect summary(tab) == "A tower of 2 pieces, with 2 bays and 0 residents"

  for (z, pieces, words) in [(0.5, 2, "It holds up the garden on floor 2."), (1.2, 1, "")] {
    press_at(tab, :finger, stage, pixel_of(0.0, 0.0, z))
    expect summary(tab).starts_with("A tower of {pieces} piece") and label(tab) == words
  }
}

test "a bedroom comes down only once it's empty, and the count follows its garden" {
  (home, garden) = (Cell(0, 0, 0), Cell(0, 1, 0))
  tab = open_saved(:meadow, [
    :lash(Cell(1, 1, 0)),
    :install(:bedroom, home),
    :install(:garden, garden),
  ])
  use(tab, "Take down", home)
  expect label(tab) == "Someone lives there. Lash a bay outside a window to empty it."
  expect goals(tab)[1] == "Residents 2 / 8"
  aim_at(tab, "Take down", garden)
  expect label(tab) == "Take down the garden on floor 1: room for 1 fewer"
  use(tab, "Take down", garden)
  expect goals(tab)[1] == "Residents 1 / 8"
  use(tab, "Lash bay", Cell(1, 0, 0))
  expect goals(tab)[1] == "Residents 0 / 8"
  aim_at(tab, "Take down", home)
  expect label(tab) == "Take down the bedroom on floor 1: room for 1 fewer"
  use(tab, "Take down", home)
  expect summary(tab) == "A tower of 0 pieces, with 2 bays and 0 residents"
}

test "a room that a bay hangs from comes down once that's untied" {
  (room, hung) = (Cell(-1, 1, 0), Cell(-2, 1, 0))
  tab = open_saved(:meadow, [:lash(Cell(0, 1, 0)), :install(:bedroom, room), :lash(hung)])
  use(tab, "Take down", room)
  expect label(tab) == "A bay hangs from it. Untie that first."
    and rack(tab) == "2 of 12 poles spare"
  use(tab, "Untie", hung)
  use(tab, "Take down", room)
  expect summary(tab).starts_with("A tower of 0 pieces") and rack(tab) == "8 of 12 poles spare"
}

test "taking a piece down is one move, which is undone, redone and saved" {
  tab = open_saved(:meadow, capped_column)
  use(tab, "Take down", Cell(0, 0, 1))
  tab.click("Undo")
  expect summary(tab) == "A tower of 2 pieces, with 2 bays and 0 residents"
  tab.click("Redo")
  expect summary(tab) == "A tower of 1 piece, with 2 bays and 0 residents"
  reload_meadow(tab)
  expect summary(tab) == "A tower of 1 piece, with 2 bays and 0 residents"
  tab.click("Undo")
  expect summary(tab) == "A tower of 2 pieces, with 2 bays and 0 residents"
}
