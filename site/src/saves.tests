// What the browser keeps, and what happens when that is old, damaged, full or shared between tabs.
import test_tabs
import ./helpers { open_meadow, open_saved, rack, reload_meadow, standings, summary, use }
import ./rules/cell { Cell }

with test_tabs

test "a tower outlasts a reload, and so does its undo" {
  tab = open_meadow()
  use(tab, "Lash bay", Cell(1, 0, 0))
  use(tab, "Garden", Cell(0, 0, 0))
  use(tab, "Garden", Cell(0, 1, 0))
  tab.click("Undo")
  reload_meadow(tab)
  expect summary(tab) == "A tower of 1 piece, with 1 bay and 0 residents"
  tab.click("Undo")
  expect summary(tab) == "A tower of 0 pieces, with 1 bay and 0 residents"
}

test "a redo and a fresh start are saved, as a move is" {
  tab = open_saved(:meadow, [:lash(Cell(1, 0, 0)), :lash(Cell(1, 0, 1))])
  for button in ["Undo", "Undo", "Redo"] { tab.click(button) }
  reload_meadow(tab)
  expect rack(tab) == "8 of 12 poles spare"
  for button in ["Start over", "Clear it"] { tab.click(button) }
  reload_meadow(tab)
  expect rack(tab) == "12 of 12 poles spare"
}

test "each site keeps its own tower, and the title offers the latest" {
  tab = open_saved(:meadow, [:lash(Cell(1, 0, 0)), :lash(Cell(1, 0, 1))])
  for button in ["Choose a site", "Gale Pass"] { tab.click(button) }
  for key in ["up", "f"] { tab.press(key) }
  tab.reload()
  tab.click("Continue at Gale Pass")
  expect rack(tab) == "12 of 16 poles spare"
  for button in ["Choose a site", "Heron Meadow"] { tab.click(button) }
  expect rack(tab) == "4 of 12 poles spare"
}

test "a save is followed only as far as its first illegal move" {
  illegal = each(Move.lash(Cell(0, 0, 5)), Move.lash(Cell(Int.max_value(), 0, Int.min_value())))
  tab = open_saved(:meadow, [:lash(Cell(1, 0, 0)), illegal, :lash(Cell(1, 0, 1))])
  expect rack(tab) == "8 of 12 poles spare"
}

// A save as the game wrote it before Take down, with each kind of move that there was then.
const earlier_save = `{"records":[["meadow",{"moves":[`
  + `{"lash":{"x":1,"y":0,"z":0}},{"install":["bedroom",{"x":0,"y":0,"z":0}]},`
  + `{"install":["garden",{"x":0,"y":1,"z":0}]},{"lash":{"x":1,"y":0,"z":1}},`
  + `{"untie":{"x":1,"y":0,"z":1}},"whistle"],"best":22}]],"latest":"meadow"}`

test "a save from before Take down opens with the same tower and the same record" {
  tab = open_meadow()
  tab.store(:local, "bamboo", earlier_save)
  tab.reload()
  expect standings(tab)[0] == "Best: 22 moves"
  tab.click("Continue at Heron Meadow")
  expect summary(tab) == "A tower of 2 pieces, with 1 bay and 0 residents"
  expect rack(tab) == "8 of 12 poles spare" and tab.is_disabled("Call crew")
}

test "a save from before Untie all opens, with a piece that was taken down" {
  tab = open_meadow()
  save = earlier_save.replace(`"whistle"`, `{"take_down":{"x":0,"y":1,"z":0}}`)
  tab.store(:local, "bamboo", save)
  tab.reload()
  expect standings(tab)[0] == "Best: 22 moves"
  tab.click("Continue at Heron Meadow")
  expect summary(tab) == "A tower of 1 piece, with 1 bay and 0 residents"
}

test "a save that can't be read gives a fresh game, and is kept" {
  unreadable = each("not json", "\{not json")
  tab = open_meadow()
  tab.store(:local, "bamboo", unreadable)
  reload_meadow(tab)
  use(tab, "Lash bay", Cell(1, 0, 0))
  expect rack(tab) == "8 of 12 poles spare"
  expect tab.stored(:local, "bamboo.unread") == unreadable
}

test "two tabs build the same tower, and neither erases the other's work" {
  set_time_limit(2m)
  (first, second) = (open_meadow(), open_meadow())
  use(first, "Lash bay", Cell(1, 0, 0))
  use(second, "Bedroom", Cell(0, 0, 0))
  use(first, "Untie", Cell(1, 0, 0))
  for tab in [first, second] {
    expect summary(tab) == "A tower of 1 piece, with 0 bays and 1 resident"
  }
}

test "the game goes on when the storage is full" {
  tab = open_meadow()
  tab.set_storage_full(true)
  for z in 0..2 { use(tab, "Lash bay", Cell(1, 0, z)) }
  expect rack(tab) == "4 of 12 poles spare"
}

test "muting is remembered" {
  tab = open_meadow()
  tab.click("Mute")
  reload_meadow(tab)
  tab.click("Unmute")
  expect tab.is_visible("Mute")
}
