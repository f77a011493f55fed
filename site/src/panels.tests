// The goals, and the counts beside them.
import test_tabs { css }
import ./helpers { goals, open_meadow, open_saved, summary, use }
import ./rules/cell { Cell }
import ./rules/master

with test_tabs

test "the goals count residents and poles, and undo and redo bring both back" {
  tab = open_meadow()
  expect tab.is_disabled("Undo") and tab.is_disabled("Redo")
  use(tab, "Lash bay", Cell(1, 0, 0))
  use(tab, "Bedroom", Cell(0, 0, 0))
  use(tab, "Garden", Cell(0, 1, 0))
  use(tab, "Untie", Cell(1, 0, 0))
  expect goals(tab) == ["Bell in the clouds floor 5", "Residents 2 / 8", "Poles home 12 / 12"]
  expect tab.texts(css(".goals .met span")) == ["Poles home"]
  tab.click("Undo")
  expect goals(tab)[1..] == ["Residents 0 / 8", "Poles home 8 / 12"]
  tab.press("ctrl+shift+z")
  expect goals(tab)[1..] == ["Residents 2 / 8", "Poles home 12 / 12"]
}

test "both counts of residents leave out the one bedroom that's behind a bay, whenever it is" {
  tab = open_saved(:meadow, [
    :lash(Cell(1, 0, 0)), :install(:bedroom, Cell(0, 0, 0)),
    :install(:bedroom, Cell(0, 1, 0)), :install(:garden, Cell(1, 1, 0)),
    :install(:bedroom, Cell(0, -1, 0)), :install(:bell_loft, Cell(1, -1, 0)),
  ])

  // All three hear the bell. The two at the bay's corners house 3 and 2, and the one beside it 2.
  expect goals(tab)[1] == "Residents 5 / 8" and summary(tab).ends_with("1 bay and 5 residents")
  for key in ["2", "up", "f"] { tab.press(key) }
  expect goals(tab)[1] == "Residents 7 / 8" and summary(tab).ends_with("0 bays and 7 residents")
  use(tab, "Lash bay", Cell(0, 2, 0))
  expect goals(tab)[1] == "Residents 4 / 8" and summary(tab).ends_with("1 bay and 4 residents")
}

test "building in a lantern's cell catches that one alone" {
  moves = master.moves_for(:pond)
  catching =
    moves.find(:install(:garden, Cell(2, -1, 2))) else panic("the master's plan has changed")
  tab = open_saved(:pond, moves[..catching])
  expect goals(tab)[2] == "Lanterns caught 0 / 3"
  use(tab, "Garden", Cell(2, -1, 2))
  expect goals(tab)[2] == "Lanterns caught 1 / 3"
}
