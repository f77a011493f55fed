const yard = Cell(2, 0, 0)

// A strip of three rocks, with a tower of three rooms at one end.
fn tower_on_strip() -> Layout {
  var layout = Layout { land: Map() }
  for x in 0..3 { layout.land[Cell(x, 0, -1)] = :rock }
  for z in 0..3 { layout.pieces[Cell(0, 0, z)] = :bedroom }
  layout
}

test "builders climb a stack of bays" {
  var layout = tower_on_strip()
  for z in 0..3 { layout.bays[Cell(1, 0, z)] = :standing }
  expect way_between(layout, yard, Cell(1, 0, 2))
    == [yard, Cell(1, 0, 0), Cell(1, 0, 1), Cell(1, 0, 2)]
}

test "nobody gets onto a bay through a window" {
  var layout = tower_on_strip()
  layout.bays[Cell(0, 1, 2)] = :hung
  expect explore(layout, yard).has(Cell(0, 0, 2))
  expect way_between(layout, yard, Cell(0, 1, 2)) is none
}

test "the stairs lead out to a ledge, and on to the bays that touch it" {
  var layout = tower_on_strip()
  layout.pieces[Cell(0, 1, 2)] = :ledge
  layout.bays[Cell(1, 1, 2)] = :hung
  indoors: List<Cell> = [Cell(0, 0, 0), Cell(0, 0, 1), Cell(0, 0, 2)]
  expect way_between(layout, Cell(1, 0, 0), Cell(1, 1, 2))
    == [Cell(1, 0, 0)] + indoors + [Cell(0, 1, 2), Cell(1, 1, 2)]
}

test "no ladder goes through a ledge" {
  var layout = tower_on_strip()
  layout.pieces[Cell(1, 0, 1)] = :ledge
  for z in 0..2 { layout.bays[Cell(1, 0, z)] = :standing }
  expect not steps_from(layout, Cell(1, 0, 0)).has(Cell(1, 0, 1))
  expect steps_from(layout, Cell(1, 0, 1)) == [Cell(0, 0, 1)]
}

test "water, pines and gardens are in the way" {
  var flooded = tower_on_strip(), wooded = tower_on_strip(), planted = tower_on_strip()
  flooded.land[Cell(1, 0, -1)] = :water
  wooded.land[Cell(1, 0, 0)] = :pine
  planted.pieces[Cell(1, 0, 0)] = :garden
  for layout in [flooded, wooded, planted] { expect explore(layout, yard).keys() == [yard] }
}
