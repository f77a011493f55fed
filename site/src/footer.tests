// The line of advice, as the page shows it. What it says of each tower is in advice/.
import test_tabs { BrowserTab, wait }
import ./helpers {
  advice_on, color_of, label, open_meadow, open_saved, pixel_of, point, press_at, rack, stage,
  tool_in_hand, use, white,
}
import ./rules/cell { Cell }
import ./rules/examples { three_floors }
import ./rules/tools { Tool }
import ./words

with test_tabs

const lash_there =
  "Everything is built from scaffolding. Choose a marked spot, and lash a bay there."

// Whether the spot at (1, 0) on the first floor is marked.
fn has_marker(tab: BrowserTab) -> Bool { color_of(tab, 1.0, 0.0, 0.0) == white }

test "Start over puts Lash bay in hand, and marks the spots for it" {
  tab = open_saved(:meadow, three_floors)
  for button in ["Bedroom", "Start over", "Clear it"] { tab.click(button) }
  expect tool_in_hand(tab) == "Lash bay" and advice_on(tab) == lash_there
  wait(2s)
  expect has_marker(tab)
  press_at(tab, :mouse, stage, pixel_of(1.0, 0.0, 0.0))
  expect rack(tab) == "8 of 12 poles spare"
}

test "at a fresh site with Bedroom in hand, the advice says to choose Lash bay" {
  tab = open_meadow()
  tab.click("Bedroom")
  expect advice_on(tab)
    == "Everything is built from scaffolding. Choose Lash bay, to see where a bay can go."
  tab.click("Lash bay")
  expect advice_on(tab) == lash_there
}

type WayToNoBays = undo | untie_all | start_over | reopen

test "with no bays up and any tool in hand, it names a marked spot only if there is one" {
  set_time_limit(2m)
  way = WayToNoBays.all[each(0..WayToNoBays.all.size)]
  tab = open_saved(:meadow, [])
  for tool in Tool.all {
    for key in ["1", "up", "f"] { tab.press(key) }
    tab.click(words.tool_name(tool))
    buttons: List<Text> = match way {
      :undo => ["Undo"]
      :untie_all => ["Untie all"]
      :start_over => ["Start over", "Clear it"]
      :reopen => ["Undo", "Choose a site", "Heron Meadow"]
    }

    for button in buttons { tab.press_in(button, "enter") }
    wait(500ms)
    expect rack(tab) == "12 of 12 poles spare"
    (advice, is_marked) = (advice_on(tab), has_marker(tab))
    expect (tool, advice.contains("marked spot")) == (tool, is_marked)
    expect (tool, advice.contains("Choose Lash bay")) == (tool, not is_marked)
  }
}

test "the advice follows the tower through a garden on top, and an undo" {
  tab = open_saved(:meadow, [
    :lash(Cell(1, 0, 0)), :install(:bedroom, Cell(0, 0, 0)), :lash(Cell(1, 0, 1)),
  ])
  use(tab, "Garden", Cell(0, 0, 1))
  expect advice_on(tab)
    == "A garden carries nothing. Take down the garden on floor 2, and put a room there."
  tab.click("Undo")
  expect advice_on(tab) == "Put a room on floor 2, within reach of a bay."
}

test "the page says to turn the tower when every target is behind it" {
  tab = open_saved(:meadow, [
    :lash(Cell(-1, 0, 0)),
    :install(:bedroom, Cell(0, 0, 0)),
    :lash(Cell(-1, 0, 1)),
    :install(:bedroom, Cell(0, 0, 1)),
    :install(:bedroom, Cell(0, 1, 1)),
    :install(:ledge, Cell(-1, 1, 1)),
  ])
  tab.click("Ledge")
  expect advice_on(tab).contains("out of sight")
  tab.click("Turn the tower")
  wait(2s)
  expect not advice_on(tab).contains("out of sight")
}

test "in a gale, the advice says to look for rock, and the label says why no ledge will do" {
  tab = open_saved(:rocks, three_floors)
  expect advice_on(tab)
    == "You're out of poles, and no ledge would last here. Look for rock to stand on, and build a room beside it."

  // With no marker or floor at (0, 1) on floor 3, the wall beside it stands for that spot.
  tab.click("Ledge")
  point(tab, 0.0, 0.5, 2.5)
  expect label(tab) == "No ledge would survive the gale on this floor."
  point(tab, 0.0, 1.0, 0.0)
  expect label(tab) == "A bay can already stand there."
}
