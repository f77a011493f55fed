import test_tabs { BrowserTab, css, open_blank_tab, wait }
import ./helpers {
  Pointer, goals, open_meadow, open_saved, press_at, rack, saved, stage, standings, summary, use,
  watch_the_master,
}
import ./rules/cell { Cell }
import ./rules/examples { nearly_finished_meadow }
import ./rules/tower { Move }

with test_tabs

// Opens the meadow with one bay left to untie, and unties it.
fn finish_meadow() -> BrowserTab {
  moves = master.moves_for(:meadow)
  tab = open_saved(:meadow, moves[..moves.size - 1])
  expect not tab.is_visible("A bell rings in the clouds")
  for key in ["2", "up", "f"] { tab.press(key) }
  tab
}

test "finishing a site is celebrated, recorded, and leads on to the next" {
  tab = finish_meadow()
  expect tab.is_visible("A bell rings in the clouds")
  expect tab.texts(css(".closing p"))
    == ["You finished in 22 moves, and lashed 6 bays from the same 12 poles."]

  // From the ground up, the six bedrooms house 2, 1, 1, 1, 3 and 2.
  expect goals(tab)[1] == "Residents 10 / 8" and tab.count(css(".goals .met")) == 3
  tab.click("On to Lantern Pond")
  expect rack(tab) == "14 of 14 poles spare" and goals(tab)[2] == "Lanterns caught 0 / 3"
  tab.click("Choose a site")
  expect standings(tab) == ["Best: 22 moves", "14 poles", "16 poles", "12 poles", "10 poles"]
}

test "the tools rest while the closing card is up, and building on doesn't spoil the record" {
  tab = finish_meadow()
  for key in ["1", "up", "f"] { tab.press(key) }
  expect summary(tab) == "A tower of 10 pieces, with 0 bays and 10 residents"
  tab.click("Keep building")
  for key in ["1", "up", "f", "2", "up", "f"] { tab.press(key) }
  expect tab.has_text(css(".closing p"), "in 24 moves")
    and tab.has_text(css(".closing p"), "Your best is 22.")
  tab.click("Undo")
  expect not tab.is_visible("A bell rings in the clouds") and rack(tab) == "8 of 12 poles spare"
}

test "taking the bell down undoes that goal, and the record stays" {
  tab = finish_meadow()
  tab.click("Keep building")
  for key in ["1", "up", "f", "f", "f", "7", "up"] { tab.press(key) }
  expect tab.texts(css(".goals .met span")).has("Bell in the clouds")
  tab.press("f")
  expect not tab.texts(css(".goals .met span")).has("Bell in the clouds")
  tab.click("Choose a site")
  expect standings(tab)[0] == "Best: 22 moves"
}

test "a shorter finish beats the record" {
  moves = master.moves_for(:meadow)
  last = moves.size - 1
  tab = open_saved(:meadow, moves[..last] + [Move.whistle])
  for key in ["2", "up", "f"] { tab.press(key) }
  expect tab.has_text(css(".closing p"), "in 23 moves")
  for key in ["ctrl+z", "ctrl+z", "up", "f"] { tab.press(key) }
  tab.click("Choose a site")
  expect standings(tab)[0] == "Best: 22 moves"
}

test "Untie all can finish a site, and the card and the record count each bay as a move" {
  tab = open_saved(:meadow, nearly_finished_meadow)
  expect goals(tab)[1] == "Residents 4 / 8"
  tab.press("u")
  expect goals(tab)[1] == "Residents 8 / 8"
  expect tab.texts(css(".closing p"))
    == ["You finished in 19 moves, and lashed 6 bays from the same 12 poles."]

  // That makes 17 steps, which mustn't be taken for a better game.
  tab.click("Keep building")
  for key in ["1", "up", "f", "u"] { tab.press(key) }
  expect tab.texts(css(".closing p"))
    == ["You finished in 21 moves, and lashed 7 bays from the same 12 poles. Your best is 19."]
  tab.click("Choose a site")
  expect standings(tab)[0] == "Best: 19 moves"
}

test "the title's tower can't be built on, and is never saved" {
  tab = open_blank_tab()
  tab.set_frame_rate(2)
  tab.visit("/")
  wait(500ms)
  before = summary(tab)
  for key in ["2", "up", "f", "u", "ctrl+z"] { tab.press(key) }
  expect summary(tab) == before
  wait(3s)
  expect summary(tab) != before and saved(tab) is none
  tab.click("Start building")
  wait(2s)
  expect summary(tab) == "A tower of 0 pieces, with 0 bays and 0 residents"
}

test "watching the master leaves the player's own tower as it was" {
  tab = open_saved(:meadow, [:lash(Cell(-1, 0, 0))])
  watch_the_master(tab)
  wait(4500ms)
  expect summary(tab) == "A tower of 3 pieces, with 1 bay and 1 resident"
  tab.click("Back to my tower")
  wait(2s)
  expect summary(tab) == "A tower of 0 pieces, with 1 bay and 0 residents"
  tab.click("Choose a site")
  expect tab.is_visible("Continue at Heron Meadow") and standings(tab)[0] == "Under way"
}

// A change to the tower that's on show would be saved over the player's own.
test "no key, click or tap changes the master's tower or the save" {
  set_time_limit(2m)
  tab = open_saved(:meadow, [:lash(Cell(-1, 0, 0))])
  watch_the_master(tab)
  wait(4500ms)
  before = (summary(tab), saved(tab))
  for key in ["c", "u", "up", "f", "ctrl+z", "ctrl+shift+z"] {
    tab.press(key)
    expect (summary(tab), saved(tab)) == before
  }

  // This column of pixels crosses the master's bay, and open ground on both sides of it.
  for y in 400..=600 by 40 {
    tab.point_at(stage, 690.0, F64(y))
    tab.right_click(stage)
    for pointer in Pointer.all { press_at(tab, pointer, stage, (690.0, F64(y))) }
    expect (summary(tab), saved(tab)) == before
  }
}

test "a move in another tab doesn't interrupt the master" {
  set_time_limit(2m)
  (watcher, builder) = (open_meadow(), open_meadow())
  watch_the_master(watcher)
  wait(4500ms)
  use(builder, "Lash bay", Cell(-1, 0, 0))
  expect summary(watcher) == "A tower of 3 pieces, with 1 bay and 1 resident"
  watcher.click("Back to my tower")
  expect summary(watcher) == "A tower of 0 pieces, with 1 bay and 0 residents"
}

test "starting over asks first, and can be undone" {
  tab = open_saved(:meadow, [:lash(Cell(-1, 0, 0))])
  tab.click("Start over")
  tab.press("escape")
  expect rack(tab) == "8 of 12 poles spare"
  tab.click("Start over")
  tab.click("Clear it")
  expect rack(tab) == "12 of 12 poles spare" and tab.is_disabled("Start over")
  tab.click("Undo")
  expect rack(tab) == "8 of 12 poles spare"
}

test "the master waits while the tab is hidden" {
  tab = open_meadow()
  watch_the_master(tab)
  tab.hide()
  wait(1m)
  tab.show()
  expect summary(tab) == "A tower of 0 pieces, with 0 bays and 0 residents"
  wait(1500ms)
  expect summary(tab) == "A tower of 0 pieces, with 1 bay and 0 residents"
}
