import test_tabs { BrowserTab, css, wait }
import ./helpers {
  Pointer, advice_on, aim_at, goals, label, open_meadow, open_saved, pixel_of, point, press_at,
  rack, saved, stage, summary, text_of, tool_in_hand, use,
}
import ./rules/cell { Cell }
import ./rules/examples { capped_column, crew_on_ledge, three_floors, two_floors }
import ./rules/master
import ./rules/sites { Site }

with test_tabs

test "a bay takes poles from the rack, and untying it gives them back and lets a resident in" {
  tab = open_meadow()
  use(tab, "Lash bay", Cell(1, 0, 0))
  expect rack(tab) == "8 of 12 poles spare" and tab.count(css(".pole.in-use")) == 4
  use(tab, "Bedroom", Cell(0, 0, 0))
  expect summary(tab) == "A tower of 1 piece, with 1 bay and 0 residents"
  use(tab, "Untie", Cell(1, 0, 0))
  expect rack(tab) == "12 of 12 poles spare" and tab.count(css(".pole.in-use")) == 0
  expect summary(tab) == "A tower of 1 piece, with 0 bays and 1 resident"
}

test "the label says what a click would do, or why it wouldn't" {
  set_time_limit(2m)
  tab = open_meadow()
  use(tab, "Bedroom", Cell(0, 0, 0))
  expect label(tab).starts_with("Out of reach.")
  for z in 0..3 { use(tab, "Lash bay", Cell(1, 0, z)) }
  point(tab, -1.0, 1.0, 0.0)
  expect label(tab) == "That takes 4 poles, and the yard has 0. Untie a bay."
  wait(2s)
  use(tab, "Untie", Cell(1, 0, 0))
  expect label(tab) == "The bay above stands on this one."
  point(tab, 1.0, 0.0, 2.5)
  expect label(tab) == "Untie the bay on floor 3: 4 poles back"
  expect summary(tab) == "A tower of 0 pieces, with 3 bays and 0 residents"
}

test "a finger builds with a tap, is told of a refusal, and does nothing if it's interrupted" {
  tab = open_meadow()
  (x, y) = pixel_of(1.0, 0.0, 0.0)
  tab.finger_down(stage, x, y)
  tab.cancel_touch()
  expect rack(tab) == "12 of 12 poles spare"
  press_at(tab, :finger, stage, (x, y))
  expect rack(tab) == "8 of 12 poles spare" and label(tab) == ""

  press_at(tab, :finger, stage, pixel_of(-2.0, 2.0, 0.0))
  expect label(tab).starts_with("A bay needs ground")
}

test "the keyboard can aim and build" {
  tab = open_meadow()
  tab.press("up")
  expect label(tab) == "Stand a bay on floor 1: 4 poles"
  tab.press("f")
  expect label(tab) == "Stand a bay on floor 2: 4 poles"
  tab.press("4")
  tab.press("left")
  expect label(tab) == "Garden on floor 1"
  tab.press("f")
  expect summary(tab) == "A tower of 1 piece, with 1 bay and 0 residents"
  expect tab.is_enabled("Call crew")
  tab.press("c")
  expect tab.is_disabled("Call crew")
}

test "the goals count residents and poles, and undo and redo bring both back" {
  tab = open_meadow()
  expect tab.is_disabled("Undo") and tab.is_disabled("Redo")
  use(tab, "Lash bay", Cell(1, 0, 0))
  use(tab, "Bedroom", Cell(0, 0, 0))
  use(tab, "Garden", Cell(0, 1, 0))
  use(tab, "Untie", Cell(1, 0, 0))
  expect goals(tab) == ["Bell in the clouds floor 5", "Residents 2 / 8", "Poles home 12 / 12"]
  expect tab.texts(css(".goals .met span")) == ["Poles home"]
  tab.click("Undo")
  expect goals(tab)[1..] == ["Residents 0 / 8", "Poles home 8 / 12"]
  tab.press("ctrl+shift+z")
  expect goals(tab)[1..] == ["Residents 2 / 8", "Poles home 12 / 12"]
}

test "both counts of residents leave out the one bedroom that's behind a bay, whenever it is" {
  tab = open_saved(:meadow, [
    :lash(Cell(1, 0, 0)), :install(:bedroom, Cell(0, 0, 0)),
    :install(:bedroom, Cell(0, 1, 0)), :install(:garden, Cell(1, 1, 0)),
    :install(:bedroom, Cell(0, -1, 0)), :install(:bell_loft, Cell(1, -1, 0)),
  ])

  // All three hear the bell. The two at the bay's corners house 3 and 2, and the one beside it 2.
  expect goals(tab)[1] == "Residents 5 / 8" and summary(tab).ends_with("1 bay and 5 residents")
  for key in ["2", "up", "f"] { tab.press(key) }
  expect goals(tab)[1] == "Residents 7 / 8" and summary(tab).ends_with("0 bays and 7 residents")
  use(tab, "Lash bay", Cell(0, 2, 0))
  expect goals(tab)[1] == "Residents 4 / 8" and summary(tab).ends_with("1 bay and 4 residents")
}

test "a refused move isn't a step to undo" {
  tab = open_meadow()
  use(tab, "Bedroom", Cell(0, 0, 0))
  expect tab.is_disabled("Undo")
}

test "a right click unties a bay without changing the tool, unless there's a refusal to explain" {
  tab = open_saved(:meadow, [:lash(Cell(1, 0, 0)), :lash(Cell(1, 0, 1)), :lash(Cell(1, 0, 2))])
  point(tab, 1.0, 0.0, 2.5)
  tab.right_click(stage)
  expect rack(tab) == "4 of 12 poles spare" and tool_in_hand(tab) == "Lash bay"
  point(tab, 1.0, 0.0, 0.5)
  tab.right_click(stage)
  expect rack(tab) == "4 of 12 poles spare" and label(tab) == "The bay above stands on this one."
}

test "the page says to turn the tower when every target is behind it" {
  tab = open_saved(:meadow, [
    :lash(Cell(-1, 0, 0)),
    :install(:bedroom, Cell(0, 0, 0)),
    :lash(Cell(-1, 0, 1)),
    :install(:bedroom, Cell(0, 0, 1)),
    :install(:bedroom, Cell(0, 1, 1)),
    :install(:ledge, Cell(-1, 1, 1)),
  ])
  tab.click("Ledge")
  expect advice_on(tab).contains("out of sight")
  tab.click("Turn the tower")
  wait(2s)
  expect not advice_on(tab).contains("out of sight")
}

test "a hung bay's price is quoted before it's paid" {
  tab = open_saved(:meadow, two_floors)
  point(tab, 0.0, 0.5, 1.5)
  expect label(tab) == "That takes 6 poles, and the yard has 4. Untie a bay."

  lake = open_saved(:pond, [:lash(Cell(0, 1, 0)), :install(:bedroom, Cell(1, 1, 0))])
  point(lake, 2.0, 1.0, 0.0)
  expect label(lake) == "Hang a bay on floor 1: 6 poles"
  use(lake, "Lash bay", Cell(2, 1, 0))
  expect rack(lake) == "4 of 14 poles spare"
}

test "building in a lantern's cell catches that one alone" {
  moves = master.moves_for(:pond)
  catching =
    moves.find(:install(:garden, Cell(2, -1, 2))) else panic("the master's plan has changed")
  tab = open_saved(:pond, moves[..catching])
  expect goals(tab)[2] == "Lanterns caught 0 / 3"
  use(tab, "Garden", Cell(2, -1, 2))
  expect goals(tab)[2] == "Lanterns caught 1 / 3"
}

test "the advice follows the tower through a garden on top, and an undo" {
  tab = open_saved(:meadow, [
    :lash(Cell(1, 0, 0)), :install(:bedroom, Cell(0, 0, 0)), :lash(Cell(1, 0, 1)),
  ])
  use(tab, "Garden", Cell(0, 0, 1))
  expect advice_on(tab)
    == "A garden carries nothing. Take down the garden on floor 2, and put a room there."
  tab.click("Undo")
  expect advice_on(tab) == "Put a room on floor 2, within reach of a bay."
}

test "a garden across the only path is refused for that, wherever the crew is" {
  tab = open_saved(:pond, [:lash(Cell(1, 1, 0))])
  reason = "That would cut off every bay that reaches it. Lash one on the yard's side."
  use(tab, "Garden", Cell(1, 2, 0))
  expect label(tab) == reason
  tab.press("c")
  expect label(tab) == reason
}

test "a right click unties the bay that the label names, and not the one in front of it" {
  tab = open_saved(:meadow, [:lash(Cell(0, 0, 0)), :lash(Cell(1, 1, 0)), :lash(Cell(1, 1, 1))])
  tab.click("Untie")
  point(tab, 0.0, 0.0, 0.5)
  expect label(tab) == "Untie the bay on floor 1: 4 poles back"
  tab.right_click(stage)
  point(tab, 1.0, 1.0, 1.5)
  expect label(tab) == "Untie the bay on floor 2: 4 poles back"
  expect rack(tab) == "4 of 12 poles spare"
}

// A lone bay stands behind a stack of three, so they overlap in the middle column of pixels.
fn open_overlapping_bays() -> BrowserTab {
  open_saved(:pass, [
    :lash(Cell(0, 0, 0)), :lash(Cell(1, 1, 0)), :lash(Cell(1, 1, 1)), :lash(Cell(1, 1, 2)),
  ])
}

// Returns what a click saved, and takes it back.
fn undone_save(tab: BrowserTab) -> Text? {
  if rack(tab) == "0 of 16 poles spare" { return none }
  after_click = saved(tab)
  tab.press("ctrl+z")
  after_click
}

test "with Untie in hand, both buttons do the same, wherever the pointer is" {
  set_time_limit(2m)
  tab = open_overlapping_bays()
  tab.click("Untie")
  var saves = Set<Text?>()
  for y in 320..=545 by 25 {
    press_at(tab, :mouse, stage, (640.0, F64(y)))
    by_left = undone_save(tab)
    tab.right_click(stage)
    expect undone_save(tab) == by_left
    saves.add(by_left)
  }

  // The column crosses both bays that can come down, and some that can't.
  expect saves.size == 3
}

test "with another tool, a right click on a bay unties it or says why not, wherever it is" {
  set_time_limit(2m)
  tab = open_overlapping_bays()
  for y in 320..=545 by 25 {
    tab.press("3")
    tab.point_at(stage, 640.0, F64(y))
    tab.right_click(stage)
    expect undone_save(tab) is not none or label(tab) == "The bay above stands on this one."
  }
}

test "Take down removes a garden for no poles, and refuses the bedroom under it" {
  tab = open_saved(:meadow, capped_column)
  use(tab, "Take down", Cell(0, 0, 0))
  expect label(tab) == "It holds up the garden on floor 2."
  expect summary(tab) == "A tower of 2 pieces, with 2 bays and 0 residents"
  aim_at(tab, "Take down", Cell(0, 0, 1))
  expect label(tab) == "Take down the garden on floor 2"
  use(tab, "Take down", Cell(0, 0, 1))
  expect summary(tab) == "A tower of 1 piece, with 2 bays and 0 residents"
  expect rack(tab) == "4 of 12 poles spare"
  aim_at(tab, "Bedroom", Cell(0, 0, 1))
  expect label(tab) == "Bedroom on floor 2: room for 1 more"
}

test "the keys and a finger take a piece down too, and a right click never does" {
  tab = open_saved(:meadow, capped_column)
  for key in ["7", "up"] { tab.press(key) }
  expect label(tab) == "Take down the garden on floor 2"
  tab.press("f")
  expect summary(tab).starts_with("A tower of 1 piece,")
  tab.press("ctrl+z")

  point(tab, -0.3, 0.3, 1.2)
  tab.right_click(stage)
  expect summary(tab) == "A tower of 2 pieces, with 2 bays and 0 residents"

  for (z, pieces, words) in [(0.5, 2, "It holds up the garden on floor 2."), (1.2, 1, "")] {
    press_at(tab, :finger, stage, pixel_of(0.0, 0.0, z))
    expect summary(tab).starts_with("A tower of {pieces} piece") and label(tab) == words
  }
}

test "a bedroom comes down only once it's empty, and the count follows its garden" {
  (home, garden) = (Cell(0, 0, 0), Cell(0, 1, 0))
  tab = open_saved(:meadow, [
    :lash(Cell(1, 1, 0)),
    :install(:bedroom, home),
    :install(:garden, garden),
  ])
  use(tab, "Take down", home)
  expect label(tab) == "Someone lives there. Lash a bay outside a window to empty it."
  expect goals(tab)[1] == "Residents 2 / 8"
  aim_at(tab, "Take down", garden)
  expect label(tab) == "Take down the garden on floor 1: room for 1 fewer"
  use(tab, "Take down", garden)
  expect goals(tab)[1] == "Residents 1 / 8"
  use(tab, "Lash bay", Cell(1, 0, 0))
  expect goals(tab)[1] == "Residents 0 / 8"
  aim_at(tab, "Take down", home)
  expect label(tab) == "Take down the bedroom on floor 1: room for 1 fewer"
  use(tab, "Take down", home)
  expect summary(tab) == "A tower of 0 pieces, with 2 bays and 0 residents"
}

test "a room that a bay hangs from comes down once that's untied" {
  (room, hung) = (Cell(-1, 1, 0), Cell(-2, 1, 0))
  tab = open_saved(:meadow, [:lash(Cell(0, 1, 0)), :install(:bedroom, room), :lash(hung)])
  use(tab, "Take down", room)
  expect label(tab) == "A bay hangs from it. Untie that first."
    and rack(tab) == "2 of 12 poles spare"
  use(tab, "Untie", hung)
  use(tab, "Take down", room)
  expect summary(tab).starts_with("A tower of 0 pieces") and rack(tab) == "8 of 12 poles spare"
}

test "How to play explains Take down, and lists its key" {
  tab = open_meadow()
  tab.click("How to play")
  expect tab.texts(css(".lessons dt")).has("Take down")
  tab.click("Keyboard")
  expect text_of(tab, ".help details").contains("Take down 7")
}

test "U unties a whole stack, lets its residents in, and leaves the tool in hand" {
  tab = open_saved(:meadow, three_floors)
  tab.click("Bedroom")
  expect goals(tab)[1..] == ["Residents 0 / 8", "Poles home 0 / 12"]
  tab.press("u")
  expect summary(tab) == "A tower of 3 pieces, with 0 bays and 3 residents"
  expect rack(tab) == "12 of 12 poles spare"
  expect tool_in_hand(tab) == "Bedroom"
}

test "after Untie all, the keys keep their aim only if the move there is still allowed" {
  tab = open_saved(:meadow, [:lash(Cell(1, 0, 0))])
  tab.press("up")
  expect label(tab) == "Stand a bay on floor 2: 4 poles"
  tab.press("u")
  expect label(tab) == ""
  for key in ["ctrl+z", "up", "down", "u"] { tab.press(key) }
  expect label(tab) == "Stand a bay on floor 1: 4 poles" and rack(tab) == "12 of 12 poles spare"
}

test "a click or a tap on Untie all brings a hung bay home too, and the keys still work after it" {
  is_touch = each(false, true)
  tab = open_saved(:meadow, [
    :lash(Cell(0, 1, 0)), :install(:bedroom, Cell(-1, 1, 0)), :lash(Cell(-2, 1, 0)),
  ])
  expect rack(tab) == "2 of 12 poles spare"
  if is_touch { tab.tap("Untie all") } else { tab.click("Untie all") }
  expect goals(tab)[1..] == ["Residents 1 / 8", "Poles home 12 / 12"]
  expect tab.is_disabled("Untie all")
  tab.press("ctrl+z")
  expect rack(tab) == "2 of 12 poles spare" and tab.is_enabled("Untie all")
}

test "at a fresh site, Untie all is disabled, and its key leaves nothing to undo" {
  site = each(Site.meadow, Site.pond, Site.pass, Site.rocks, Site.moon)
  tab = open_saved(site, [])
  before = (summary(tab), rack(tab), saved(tab))
  expect tab.is_disabled("Untie all")
  tab.press("u")
  expect (summary(tab), rack(tab), saved(tab)) == before
  expect tab.is_disabled("Undo")
}

const toolbar = css(".toolbar")

// A step can't name a button that's disabled, but a person can still press its place in the bar.
fn place_of_untie_all(tab: BrowserTab) -> (F64, F64) {
  button = tab.bounding_box("Untie all")
  (button.x + 20.0, button.y + 20.0)
}

// With no pointer, this uses the key.
fn ask_to_untie_all(tab: BrowserTab, by: Pointer?) {
  pointer = by else return tab.press("u")
  press_at(tab, pointer, toolbar, place_of_untie_all(tab))
}

fn why_not(tab: BrowserTab) -> Text { text_of(tab, ".untie-all-refusal p") }

test "with no bays up, Untie all says so for a while, however it's tried" {
  tab = open_meadow()
  advice = advice_on(tab)
  expect why_not(tab) == ""
  ask_to_untie_all(tab, each(none, some(:mouse), some(:finger)))
  wait(4s)
  expect why_not(tab) == "There are no bays to untie." and advice_on(tab) == advice
  wait(2s)
  expect why_not(tab) == "" and tab.is_disabled("Undo")
}

test "Untie all says who it would strand and changes nothing, until the crew is called down" {
  pointer: Pointer? = each(none, some(:mouse), some(:finger))
  tab = open_saved(:pass, crew_on_ledge)
  before = saved(tab)
  ask_to_untie_all(tab, pointer)
  expect why_not(tab) == "That would strand Bo. Call the crew down first."
  expect rack(tab) == "8 of 16 poles spare" and saved(tab) == before
  tab.press("c")
  expect why_not(tab) == ""
  ask_to_untie_all(tab, pointer)
  expect rack(tab) == "16 of 16 poles spare" and why_not(tab) == ""
}

test "the tip on Untie all says what it does, or why it can't" {
  tab = open_saved(:pass, crew_on_ledge)
  ((x, y), bar) = (place_of_untie_all(tab), tab.bounding_box(toolbar))
  for (tip, next_key) in [
    ("That would strand Bo.", "c"),
    ("Unties every bay", "u"),
    ("There are no bays to untie.", "1"),
  ] {
    tab.point_at(stage, 1.0, 1.0)
    tab.point_at(toolbar, x - bar.x, y - bar.y)
    wait(500ms)
    expect tab.has_text(css("[role=tooltip]"), tip)
    tab.press(next_key)
  }
}

test "How to play explains Untie all and lists its key, which does nothing while that's open" {
  tab = open_saved(:meadow, three_floors)
  tab.click("How to play")
  expect tab.texts(css(".lessons dt")).has("Untie all")
  tab.click("Keyboard")
  expect text_of(tab, ".help details").contains("Untie all U")
  tab.press("u")
  tab.click("Got it")
  expect rack(tab) == "0 of 12 poles spare"
}

test "random clicks and keys break nothing" {
  set_time_limit(3m)
  tab = open_saved(:pond, master.moves_for(:pond)[..9])
  tab.resize(740, 480)
  tab.set_frame_rate(1)
  tab.run_random_steps(40)
}
