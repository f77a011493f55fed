// These read pixels back from the canvas, at points that are worked out by hand.
import test_tabs { BrowserTab, wait }
import ./helpers {
  advice_on, aim_at, color_of, goals, label, open_meadow, open_saved, rack, reload_meadow, stage,
  use, white,
}
import ./rules/examples { capped_column, one_door, three_floors, two_floors }
import ./rules/tower { Move }

with test_tabs

const lamplight = (255, 212, 119)
const shutters = (85, 88, 110)
const fresh_cane = (230, 211, 90)

test "a window lights up when its own bay comes down, and is shuttered if that goes back" {
  tab = open_saved(:meadow, two_floors)
  expect color_of(tab, -0.05, 0.5, 1.58) == shutters
  use(tab, "Untie", Cell(1, 0, 1))
  wait(3s)
  expect color_of(tab, -0.13, 0.5, 1.55) == lamplight
  expect color_of(tab, -0.05, 0.5, 0.58) == shutters
  use(tab, "Lash bay", Cell(1, 0, 1))
  tab.hover("Untie")
  wait(2s)
  expect color_of(tab, -0.05, 0.5, 1.58) == shutters
}

test "poles leave the pile, and stand where they were lashed" {
  tab = open_meadow()
  expect color_of(tab, 2.42, 1.54, 0.18) == fresh_cane
  expect color_of(tab, -0.61, -0.61, 0.85) != fresh_cane
  for z in 0..2 { use(tab, "Lash bay", Cell(-1, -1, z)) }
  tab.hover("Untie")
  wait(2s)
  expect color_of(tab, 2.42, 1.54, 0.18) != fresh_cane
  expect color_of(tab, -0.61, -0.61, 0.85) == fresh_cane
}

test "the page won't strand a builder, warns of cutting a bay off, and then draws it gray" {
  tab = open_saved(
    :pass,
    two_floors + [
      :install(:bedroom, Cell(0, 1, 1)),
      :untie(Cell(1, 0, 1)),
      :lash(Cell(1, 0, 1)),
      :lash(Cell(1, 1, 1)),
    ],
  )

  // The pass's light is cool, so the cane's colors differ a little from the meadow's.
  expect color_of(tab, 0.61, 1.39, 1.55) == (216, 204, 88)
  use(tab, "Untie", Cell(1, 0, 1))
  expect label(tab) == "That would strand Bo. Call the crew down first."
  expect rack(tab) == "2 of 16 poles spare"

  tab.press("c")
  expect label(tab) == "Untie the bay on floor 2: 4 poles back, but it cuts off another bay"
  use(tab, "Untie", Cell(1, 0, 1))
  tab.hover("Untie")
  wait(2s)
  expect rack(tab) == "6 of 16 poles spare" and advice_on(tab).contains("A gray bay is cut off")
  expect color_of(tab, 0.61, 1.39, 1.55) == (153, 152, 160)
}

test "a builder is drawn on the bay that she lashed, and leaves it when she's called" {
  red_jacket = (216, 67, 46)
  tab = open_saved(:meadow, [:lash(Cell(-1, 1, 0))])
  expect color_of(tab, -1.21, 1.21, 0.33) == red_jacket
  tab.press("c")
  wait(2s)
  expect color_of(tab, -1.21, 1.21, 0.33) != red_jacket
  expect color_of(tab, 1.79, 2.21, 0.33) == red_jacket
}

// Mei's, Bo's and Tam's. Each builder has a place of their own in a cell.
const jackets = [
  ((216, 67, 46), -0.21, 0.21), ((47, 99, 176), 0.22, -0.22), ((132, 71, 168), 0.23, 0.06),
]

// Whether each builder is drawn in the cell that's given for them.
fn are_drawn_at(tab: BrowserTab, cells: [Cell]) -> List<Bool> {
  List.filled_by(3, builder => {
    ((color, x, y), cell) = (jackets[builder], cells[builder])
    color_of(tab, F64(cell.x) + x, F64(cell.y) + y, F64(cell.z) + 0.33) == color
  })
}

test "Untie all brings a stack and its builders down to the yard, and one Undo puts them back" {
  stack = [Cell(1, 0, 0), Cell(1, 0, 1), Cell(1, 0, 2)]
  yard = [Cell(2, 2, 0); 3]
  tab = open_saved(:meadow, three_floors)
  tab.press("u")
  wait(250ms)
  expect color_of(tab, 1.39, -0.39, 2.85) == fresh_cane
  wait(3s)
  expect color_of(tab, 1.39, -0.39, 2.85) != fresh_cane
  expect color_of(tab, -0.13, 0.5, 1.55) == lamplight
  expect are_drawn_at(tab, stack) == [false; 3] and are_drawn_at(tab, yard) == [true; 3]

  tab.click("Undo")
  wait(500ms)
  expect color_of(tab, 1.39, -0.39, 2.85) == fresh_cane
  expect are_drawn_at(tab, stack) == [true; 3] and are_drawn_at(tab, yard) == [false; 3]
}

test "Untie all leaves a builder on the grass, where she stays until she's called" {
  (grass, yard) = (Cell(1, 0, 0), Cell(2, 2, 0))
  tab = open_meadow()
  for cell in [grass, Cell(-1, 0, 0), Cell(0, 2, 0)] { use(tab, "Lash bay", cell) }
  use(tab, "Untie", grass)
  tab.click("Untie all")
  wait(3s)
  expect are_drawn_at(tab, [grass, yard, yard]) == [true; 3]
  expect rack(tab) == "12 of 12 poles spare" and tab.is_enabled("Call crew")

  reload_meadow(tab)
  expect tab.is_enabled("Call crew")
  tab.press("c")
  expect tab.is_disabled("Call crew")
}

test "Untie all brings the bays back into view, so that they're seen coming down" {
  tab = open_saved(:meadow, three_floors)
  tab.scroll_by(stage, 0.0, 1000.0)
  wait(2s)
  expect color_of(tab, -0.05, 0.5, 1.58) != shutters
  tab.press("u")
  wait(3s)

  // The view stops 1.1 floors short of where it began, as it would for any job on the third floor.
  expect color_of(tab, -0.13, 0.5, 1.55 + 1.1) == lamplight
    and color_of(tab, 1.79, 2.21, 0.33 + 1.1) == jackets[0].0
}

test "the markers are where the chosen tool can be used" {
  tab = open_saved(:meadow, [:lash(Cell(-1, -1, 0))])
  expect color_of(tab, 1.0, 0.0, 0.0) == white
  tab.press("3")
  wait(500ms)
  expect color_of(tab, 1.0, 0.0, 0.0) != white and color_of(tab, 0.0, 0.0, 0.0) == white
}

test "Take down marks only what can come down, and outlines the piece that's pointed at" {
  red = (232, 52, 28)
  tab = open_saved(:meadow, capped_column)
  expect color_of(tab, 0.0, 0.0, 1.2) != white
  tab.press("7")
  wait(500ms)
  expect color_of(tab, 0.0, 0.0, 1.2) == white and color_of(tab, 0.0, 0.0, 0.5) != white
  expect color_of(tab, 0.1, 0.5, 1.0) != white

  for (z, ink) in [(1, white), (0, red)] {
    aim_at(tab, "Take down", Cell(0, 0, z))
    wait(500ms)
    expect color_of(tab, 0.1, 0.5, F64(z)) == ink
  }
}

test "a room stays whole until the builder gets there, and then comes apart" {
  tab = open_saved(:meadow, two_floors + [Move.whistle])
  tab.set_frame_rate(20)
  wait(500ms)
  over_roof = color_of(tab, 0.0, 0.0, 2.56)
  use(tab, "Take down", Cell(0, 0, 1))
  tab.hover("Take down")

  // The walk takes 0.55 seconds, and then the top of the roof springs upward.
  wait(400ms)
  expect color_of(tab, -0.05, 0.5, 1.58) == shutters and color_of(tab, 0.0, 0.0, 2.56) == over_roof
  wait(350ms)
  expect color_of(tab, 0.0, 0.0, 2.56) != over_roof
  wait(1s)
  expect color_of(tab, -0.05, 0.5, 1.58) != shutters and color_of(tab, 0.0, 0.0, 2.56) == over_roof
}

test "taking down the only door won't strand a builder, and grays a bay until it's put back" {
  set_time_limit(2m)
  (far, door) = (Cell(0, -2, 1), Cell(-2, -1, 1))
  tab = open_saved(:pass, one_door)
  use(tab, "Take down", far)
  expect label(tab) == "A bay is on this ledge. Untie it first."
  use(tab, "Take down", door)
  expect label(tab) == "That would strand Mei. Call the crew down first."

  tab.press("c")
  expect label(tab) == "Take down the ledge on floor 2, but it cuts off a bay"
  use(tab, "Take down", door)
  wait(2s)
  expect color_of(tab, 0.39, -2.39, 1.75) == (153, 152, 160)
  use(tab, "Ledge", door)
  wait(2s)
  expect color_of(tab, 0.39, -2.39, 1.75) == (216, 204, 88)
}

test "a lantern is loose again once its ledge is taken down, which takes a bay within reach" {
  set_time_limit(2m)
  ledge = Cell(2, -1, 2)
  tab = open_saved(:pond, [
    :lash(Cell(1, 0, 0)), :lash(Cell(1, 0, 1)), :lash(Cell(1, 0, 2)),
    :install(:bedroom, Cell(0, -1, 0)), :install(:bedroom, Cell(0, -1, 1)),
    :install(:bedroom, Cell(1, -1, 1)), :install(:bedroom, Cell(1, -1, 2)),
    :install(:ledge, ledge),
  ])

  // A loose lantern hangs in the middle of its cell, and a caught one at the front corner.
  expect goals(tab)[2] == "Lanterns caught 1 / 3"
    and not is_lantern(color_of(tab, 2.12, -1.12, 2.45))
  use(tab, "Take down", ledge)
  tab.hover("Take down")
  wait(2s)
  expect goals(tab)[2] == "Lanterns caught 0 / 3" and is_lantern(color_of(tab, 2.12, -1.12, 2.45))

  use(tab, "Ledge", ledge)
  use(tab, "Untie", Cell(1, 0, 2))
  use(tab, "Take down", ledge)
  expect label(tab).starts_with("Out of reach.") and goals(tab)[2] == "Lanterns caught 1 / 3"
}

fn is_lantern(color: (Int, Int, Int)) -> Bool { color.0 > 230 and color.1 < 140 and color.2 < 90 }

test "the clouds are drawn at the floor that the goal names" {
  tab = open_meadow()
  places = [-4.0, -3.0, -2.0, 2.0, 3.0, 4.0]
  expect places.count(x => color_of(tab, x, -x, 4.7).0 > 225) >= 5
  expect places.count(x => color_of(tab, x, -x, 2.7).0 > 225) == 0
}
