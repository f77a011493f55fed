// The title's tower and the master's, which the player can only watch.
import test_tabs { open_blank_tab, wait }
import ./helpers {
  Pointer, open_meadow, open_saved, press_at, saved, stage, standings, summary, use,
  watch_the_master,
}
import ./rules/cell { Cell }

with test_tabs

test "the title's tower can't be built on, and is never saved" {
  tab = open_blank_tab()
  tab.set_frame_rate(2)
  tab.visit("/")
  wait(500ms)
  before = summary(tab)
  for key in ["2", "up", "f", "u", "ctrl+z"] { tab.press(key) }
  expect summary(tab) == before
  wait(3s)
  expect summary(tab) != before and saved(tab) is none
  tab.click("Start building")
  wait(2s)
  expect summary(tab) == "A tower of 0 pieces, with 0 bays and 0 residents"
}

test "watching the master leaves the player's own tower as it was" {
  tab = open_saved(:meadow, [:lash(Cell(-1, 0, 0))])
  watch_the_master(tab)
  wait(4500ms)
  expect summary(tab) == "A tower of 3 pieces, with 1 bay and 1 resident"
  tab.click("Back to my tower")
  wait(2s)
  expect summary(tab) == "A tower of 0 pieces, with 1 bay and 0 residents"
  tab.click("Choose a site")
  expect tab.is_visible("Continue at Heron Meadow") and standings(tab)[0] == "Under way"
}

// A change to the tower that's on show would be saved over the player's own.
test "no key, click or tap changes the master's tower or the save" {
  set_time_limit(2m)
  tab = open_saved(:meadow, [:lash(Cell(-1, 0, 0))])
  watch_the_master(tab)
  wait(4500ms)
  before = (summary(tab), saved(tab))
  for key in ["c", "u", "up", "f", "ctrl+z", "ctrl+shift+z"] {
    tab.press(key)
    expect (summary(tab), saved(tab)) == before
  }

  // This column of pixels crosses the master's bay, and open ground on both sides of it.
  for y in 400..=600 by 40 {
    tab.point_at(stage, 690.0, F64(y))
    tab.right_click(stage)
    for pointer in Pointer.all { press_at(tab, pointer, stage, (690.0, F64(y))) }
    expect (summary(tab), saved(tab)) == before
  }
}

test "a move in another tab doesn't interrupt the master" {
  set_time_limit(2m)
  (watcher, builder) = (open_meadow(), open_meadow())
  watch_the_master(watcher)
  wait(4500ms)
  use(builder, "Lash bay", Cell(-1, 0, 0))
  expect summary(watcher) == "A tower of 3 pieces, with 1 bay and 1 resident"
  watcher.click("Back to my tower")
  expect summary(watcher) == "A tower of 0 pieces, with 1 bay and 0 residents"
}

test "the master waits while the tab is hidden" {
  tab = open_meadow()
  watch_the_master(tab)
  tab.hide()
  wait(1m)
  tab.show()
  expect summary(tab) == "A tower of 0 pieces, with 0 bays and 0 residents"
  wait(1500ms)
  expect summary(tab) == "A tower of 0 pieces, with 1 bay and 0 residents"
}
