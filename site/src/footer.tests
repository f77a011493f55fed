import test_tabs { BrowserTab, css, wait }
import ./helpers { open_meadow, open_saved, pixel_of, point, rack, stage, three_floors }

with test_tabs

const lash_there =
  "Everything is built from scaffolding. Choose a marked spot, and lash a bay there."

fn advice_on(tab: BrowserTab) -> Text { tab.texts(css(".advice")).join("") }

// Whether the spot at (1, 0) on the first floor is marked.
fn has_marker(tab: BrowserTab) -> Bool {
  (x, y) = pixel_of(1.0, 0.0, 0.0)
  seen = tab.color_at(stage, x, y)
  (seen.r, seen.g, seen.b) == (255, 255, 255)
}

test "Start over puts Lash bay in hand, and marks the spots for it" {
  tab = open_saved(:meadow, three_floors)
  for button in ["Bedroom", "Start over", "Clear it"] { tab.click(button) }
  expect tab.texts(css("[aria-pressed=true]")) == ["Lash bay"] and advice_on(tab) == lash_there
  wait(2s)
  expect has_marker(tab)
  point(tab, 1.0, 0.0, 0.0)
  tab.pointer_down()
  tab.pointer_up()
  expect rack(tab) == "8 of 12 poles spare"
}

test "at a fresh site with Bedroom in hand, the advice says to choose Lash bay" {
  tab = open_meadow()
  tab.click("Bedroom")
  expect advice_on(tab)
    == "Everything is built from scaffolding. Choose Lash bay, to see where a bay can go."
  tab.click("Lash bay")
  expect advice_on(tab) == lash_there
}
