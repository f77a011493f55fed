// Turning the tower.
import test_tabs { wait }
import ./helpers { label, open_meadow, pixel_of, point, rack, stage }

with test_tabs

test "a drag turns the tower, and builds nothing" {
  tab = open_meadow()
  point(tab, 1.0, 0.0, 0.0)
  tab.pointer_down()
  (x, y) = pixel_of(1.0, 0.0, 0.0)
  tab.point_at(stage, x + 250.0, y)
  tab.pointer_up()
  wait(2s)
  expect rack(tab) == "12 of 12 poles spare"

  // The yard was at the front, and has come round to the right.
  point(tab, 2.0, -2.0, 0.0)
  expect label(tab) == "The yard has to stay clear for the poles."
}

test "Q and E turn the tower a quarter at a time, which isn't a move" {
  in_yard = "The yard has to stay clear for the poles."
  tab = open_meadow()
  point(tab, 2.0, 2.0, 0.0)
  expect label(tab) == in_yard

  // The yard was at the front. It comes round to the left, and then past the front to the right.
  tab.press("q")
  wait(2s)
  point(tab, -2.0, 2.0, 0.0)
  expect label(tab) == in_yard
  for _ in 0..2 { tab.press("e") }
  wait(2s)
  point(tab, 2.0, -2.0, 0.0)
  expect label(tab) == in_yard and tab.is_disabled("Undo")
}
