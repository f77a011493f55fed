const home = Cell(0, 0, 3)

fn one_bedroom() -> Layout {
  var layout = Layout { land: Map() }
  layout.pieces[home] = :bedroom
  layout
}

test "a bay outside any window keeps a bedroom empty" {
  var layout = one_bedroom()
  layout.bays[each(Cell(1, 0, 3), Cell(-1, 0, 3), Cell(0, 1, 3), Cell(0, -1, 3))] = :hung
  expect population(layout) == 0 and waiting_bedrooms(layout) == 1
}

test "a bay at a corner or on another floor doesn't" {
  var layout = one_bedroom()
  layout.bays[each(Cell(1, 1, 3), Cell(1, 0, 2), Cell(1, 0, 4), Cell(0, 0, 4))] = :standing
  expect population(layout) == 1 and waiting_bedrooms(layout) == 0
}

test "gardens next door draw one more resident, however many there are" {
  var layout = one_bedroom()
  layout.pieces[Cell(1, 1, 3)] = :garden
  layout.pieces[Cell(0, 0, 4)] = :garden
  expect population(layout) == 1
  layout.pieces[Cell(1, 0, 3)] = :garden
  expect population(layout) == 2
  layout.pieces[Cell(0, 1, 3)] = :garden
  expect population(layout) == 2
}

test "a bell is heard two cells away, and not three" {
  var layout = one_bedroom()
  for far in [Cell(0, 0, 6), Cell(0, 0, 0), Cell(-3, 0, 3), Cell(0, 3, 3)] {
    layout.pieces[far] = :bell_loft
  }

  expect population(layout) == 1
  layout.pieces[Cell(2, -2, 5)] = :bell_loft
  expect population(layout) == 2
  layout.pieces[Cell(1, 0, 3)] = :garden
  expect population(layout) == 3
}
