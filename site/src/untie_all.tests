// Untie all, on the page. How it looks is in stage.tests.
import test_tabs { BrowserTab, css, wait }
import ./helpers {
  Pointer, advice_on, goals, label, open_meadow, open_saved, press_at, rack, reload_meadow, saved,
  stage, summary, text_of, tool_in_hand,
}
import ./rules/cell { Cell }
import ./rules/examples { crew_on_ledge, three_floors }
import ./rules/sites { Site }

with test_tabs

test "U unties a whole stack, lets its residents in, and leaves the tool in hand" {
  tab = open_saved(:meadow, three_floors)
  tab.click("Bedroom")
  expect goals(tab)[1..] == ["Residents 0 / 8", "Poles home 0 / 12"]
  tab.press("u")
  expect summary(tab) == "A tower of 3 pieces, with 0 bays and 3 residents"
  expect rack(tab) == "12 of 12 poles spare"
  expect tool_in_hand(tab) == "Bedroom"
}

test "a click or a tap on Untie all brings a hung bay home too, and the keys still work after it" {
  is_touch = each(false, true)
  tab = open_saved(:meadow, [
    :lash(Cell(0, 1, 0)), :install(:bedroom, Cell(-1, 1, 0)), :lash(Cell(-2, 1, 0)),
  ])
  expect rack(tab) == "2 of 12 poles spare"
  if is_touch { tab.tap("Untie all") } else { tab.click("Untie all") }
  expect goals(tab)[1..] == ["Residents 1 / 8", "Poles home 12 / 12"]
  expect tab.is_disabled("Untie all")
  tab.press("ctrl+z")
  expect rack(tab) == "2 of 12 poles spare" and tab.is_enabled("Untie all")
}

test "after Untie all, the keys keep their aim only if the move there is still allowed" {
  tab = open_saved(:meadow, [:lash(Cell(1, 0, 0))])
  tab.press("up")
  expect label(tab) == "Stand a bay on floor 2: 4 poles"
  tab.press("u")
  expect label(tab) == ""
  for key in ["ctrl+z", "up", "down", "u"] { tab.press(key) }
  expect label(tab) == "Stand a bay on floor 1: 4 poles" and rack(tab) == "12 of 12 poles spare"
}

test "Untie all is one step to undo and redo, and still one to undo after a reload" {
  up = ("A tower of 3 pieces, with 3 bays and 0 residents", "0 of 12 poles spare")
  down = ("A tower of 3 pieces, with 0 bays and 3 residents", "12 of 12 poles spare")
  tab = open_saved(:meadow, three_floors)
  tab.press("u")
  tab.click("Undo")
  expect (summary(tab), rack(tab)) == up
  tab.click("Redo")
  expect (summary(tab), rack(tab)) == down
  reload_meadow(tab)
  expect (summary(tab), rack(tab)) == down
  tab.click("Undo")
  expect (summary(tab), rack(tab)) == up
  tab.click("Undo")
  expect summary(tab) == "A tower of 2 pieces, with 3 bays and 0 residents"
}

test "at a fresh site, Untie all is disabled, and its key leaves nothing to undo" {
  site = each(Site.meadow, Site.pond, Site.pass, Site.rocks, Site.moon)
  tab = open_saved(site, [])
  before = (summary(tab), rack(tab), saved(tab))
  expect tab.is_disabled("Untie all")
  tab.press("u")
  expect (summary(tab), rack(tab), saved(tab)) == before
  expect tab.is_disabled("Undo")
}

const toolbar = css(".toolbar")

// A step can't name a button that's disabled, but a person can still press its place in the bar.
fn place_of_untie_all(tab: BrowserTab) -> (F64, F64) {
  button = tab.bounding_box("Untie all")
  (button.x + 20.0, button.y + 20.0)
}

// With no pointer, this uses the key.
fn ask_to_untie_all(tab: BrowserTab, by: Pointer?) {
  pointer = by else return tab.press("u")
  press_at(tab, pointer, toolbar, place_of_untie_all(tab))
}

fn reason_shown(tab: BrowserTab) -> Text { text_of(tab, ".untie-all-refusal p") }

test "with no bays up, Untie all says so for a while, however it's tried" {
  tab = open_meadow()
  advice = advice_on(tab)
  expect reason_shown(tab) == ""
  ask_to_untie_all(tab, each(none, some(:mouse), some(:finger)))
  wait(4s)
  expect reason_shown(tab) == "There are no bays to untie." and advice_on(tab) == advice
  wait(2s)
  expect reason_shown(tab) == "" and tab.is_disabled("Undo")
}

test "Untie all says who it would strand and changes nothing, until the crew is called down" {
  pointer: Pointer? = each(none, some(:mouse), some(:finger))
  tab = open_saved(:pass, crew_on_ledge)
  before = saved(tab)
  ask_to_untie_all(tab, pointer)
  expect reason_shown(tab) == "That would strand Bo. Call the crew down first."
  expect rack(tab) == "8 of 16 poles spare" and saved(tab) == before
  tab.press("c")
  expect reason_shown(tab) == ""
  ask_to_untie_all(tab, pointer)
  expect rack(tab) == "16 of 16 poles spare" and reason_shown(tab) == ""
}

test "the tip on Untie all says what it does, or why it can't" {
  tab = open_saved(:pass, crew_on_ledge)
  ((x, y), bar) = (place_of_untie_all(tab), tab.bounding_box(toolbar))
  for (tip, next_key) in [
    ("That would strand Bo.", "c"),
    ("Unties every bay", "u"),
    ("There are no bays to untie.", "1"),
  ] {
    tab.point_at(stage, 1.0, 1.0)
    tab.point_at(toolbar, x - bar.x, y - bar.y)
    wait(500ms)
    expect tab.has_text(css("[role=tooltip]"), tip)
    tab.press(next_key)
  }
}
