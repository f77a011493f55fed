// Aiming a tool and using it, by mouse, finger and keys, and the label that says what it would do.
import test_tabs { BrowserTab, wait }
import ./helpers {
  label, open_meadow, open_saved, pixel_of, point, press_at, rack, saved, stage, summary,
  tool_in_hand, use,
}
import ./rules/cell { Cell }
import ./rules/examples { two_floors }

with test_tabs

test "the label says what a click would do, or why it wouldn't" {
  set_time_limit(2m)
  tab = open_meadow()
  use(tab, "Bedroom", Cell(0, 0, 0))
  expect label(tab).starts_with("Out of reach.")
  for z in 0..3 { use(tab, "Lash bay", Cell(1, 0, z)) }
  point(tab, -1.0, 1.0, 0.0)
  expect label(tab) == "That takes 4 poles, and the yard has 0. Untie a bay."
  wait(2s)
  use(tab, "Untie", Cell(1, 0, 0))
  expect label(tab) == "The bay above stands on this one."
  point(tab, 1.0, 0.0, 2.5)
  expect label(tab) == "Untie the bay on floor 3: 4 poles back"
  expect summary(tab) == "A tower of 0 pieces, with 3 bays and 0 residents"
}

test "a hung bay's price is quoted before it's paid" {
  tab = open_saved(:meadow, two_floors)
  point(tab, 0.0, 0.5, 1.5)
  expect label(tab) == "That takes 6 poles, and the yard has 4. Untie a bay."

  lake = open_saved(:pond, [:lash(Cell(0, 1, 0)), :install(:bedroom, Cell(1, 1, 0))])
  point(lake, 2.0, 1.0, 0.0)
  expect label(lake) == "Hang a bay on floor 1: 6 poles"
  use(lake, "Lash bay", Cell(2, 1, 0))
  expect rack(lake) == "4 of 14 poles spare"
}

test "a garden across the only path is refused for that, wherever the crew is" {
  tab = open_saved(:pond, [:lash(Cell(1, 1, 0))])
  reason = "That would cut off every bay that reaches it. Lash one on the yard's side."
  use(tab, "Garden", Cell(1, 2, 0))
  expect label(tab) == reason
  tab.press("c")
  expect label(tab) == reason
}

test "a finger builds with a tap, is told of a refusal, and does nothing if it's interrupted" {
  tab = open_meadow()
  (x, y) = pixel_of(1.0, 0.0, 0.0)
  tab.finger_down(stage, x, y)
  tab.cancel_touch()
  expect rack(tab) == "12 of 12 poles spare"
  press_at(tab, :finger, stage, (x, y))
  expect rack(tab) == "8 of 12 poles spare" and label(tab) == ""

  press_at(tab, :finger, stage, pixel_of(-2.0, 2.0, 0.0))
  expect label(tab).starts_with("A bay needs ground")
}

test "the keyboard can aim and build" {
  tab = open_meadow()
  tab.press("up")
  expect label(tab) == "Stand a bay on floor 1: 4 poles"
  tab.press("f")
  expect label(tab) == "Stand a bay on floor 2: 4 poles"
  tab.press("4")
  tab.press("left")
  expect label(tab) == "Garden on floor 1"
  tab.press("f")
  expect summary(tab) == "A tower of 1 piece, with 1 bay and 0 residents"
  expect tab.is_enabled("Call crew")
  tab.press("c")
  expect tab.is_disabled("Call crew")
}

test "a right click unties a bay without changing the tool, unless there's a refusal to explain" {
  tab = open_saved(:meadow, [:lash(Cell(1, 0, 0)), :lash(Cell(1, 0, 1)), :lash(Cell(1, 0, 2))])
  point(tab, 1.0, 0.0, 2.5)
  tab.right_click(stage)
  expect rack(tab) == "4 of 12 poles spare" and tool_in_hand(tab) == "Lash bay"
  point(tab, 1.0, 0.0, 0.5)
  tab.right_click(stage)
  expect rack(tab) == "4 of 12 poles spare" and label(tab) == "The bay above stands on this one."
}

test "a right click unties the bay that the label names, and not the one in front of it" {
  tab = open_saved(:meadow, [:lash(Cell(0, 0, 0)), :lash(Cell(1, 1, 0)), :lash(Cell(1, 1, 1))])
  tab.click("Untie")
  point(tab, 0.0, 0.0, 0.5)
  expect label(tab) == "Untie the bay on floor 1: 4 poles back"
  tab.right_click(stage)
  point(tab, 1.0, 1.0, 1.5)
  expect label(tab) == "Untie the bay on floor 2: 4 poles back"
  expect rack(tab) == "4 of 12 poles spare"
}

// A lone bay stands behind a stack of three, so they overlap in the middle column of pixels.
fn open_overlapping_bays() -> BrowserTab {
  open_saved(:pass, [
    :lash(Cell(0, 0, 0)), :lash(Cell(1, 1, 0)), :lash(Cell(1, 1, 1)), :lash(Cell(1, 1, 2)),
  ])
}

// Returns what a click saved, and takes it back.
fn undone_save(tab: BrowserTab) -> Text? {
  if rack(tab) == "0 of 16 poles spare" { return none }
  after_click = saved(tab)
  tab.press("ctrl+z")
  after_click
}

test "with Untie in hand, both buttons do the same, wherever the pointer is" {
  set_time_limit(2m)
  tab = open_overlapping_bays()
  tab.click("Untie")
  var saves = Set<Text?>()
  for y in 320..=545 by 25 {
    press_at(tab, :mouse, stage, (640.0, F64(y)))
    by_left = undone_save(tab)
    tab.right_click(stage)
    expect undone_save(tab) == by_left
    saves.add(by_left)
  }

  // The column crosses both bays that can come down, and some that can't.
  expect saves.size == 3
}

test "with another tool, a right click on a bay unties it or says why not, wherever it is" {
  set_time_limit(2m)
  tab = open_overlapping_bays()
  for y in 320..=545 by 25 {
    tab.press("3")
    tab.point_at(stage, 640.0, F64(y))
    tab.right_click(stage)
    expect undone_save(tab) is not none or label(tab) == "The bay above stands on this one."
  }
}
