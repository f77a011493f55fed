import ./rules/examples { game_after }

test "a piece is worth what it does for every bedroom, even those behind bays" {
  (lower, garden, bell) = (Cell(0, 0, 0), Cell(0, 1, 1), Cell(0, -1, 0))
  var tower = game_after(:meadow, [
    :lash(Cell(1, 0, 0)), :lash(Cell(1, 0, 1)),
    :install(:bedroom, lower), :install(:bedroom, lower.above()),
  ]).tower
  expect label(tower, :bell_loft, bell) == "Bell loft on floor 1: room for 2 more"
  expect label(tower, :ledge, garden) == "Ledge on floor 2"

  tower = tower.after(:install(:bell_loft, bell))
  expect label(tower, :take_down, bell) == "Take down the bell loft on floor 1: room for 2 fewer"
  expect label(tower, :bell_loft, bell.above()) == "Bell loft on floor 2"
  expect label(tower, :garden, garden) == "Garden on floor 2: room for 1 more"

  tower = tower.after(:install(:bell_loft, bell.above())).after(:install(:garden, garden))
  expect label(tower, :take_down, lower) == "It holds up the garden on floor 2."

  tower = tower.after(:take_down(garden))
  expect label(tower, :take_down, lower) == "Take down the bedroom on floor 1: room for 2 fewer"
  expect label(tower.after(:take_down(lower)), :take_down, bell).starts_with("It holds up the ")
}

test "building warns if it would cut off a bay, but not of one that's cut off already" {
  gap = Cell(1, 1, 0)
  tower = game_after(:pond, [
    :lash(Cell(0, 0, 0)), :install(:garden, Cell(0, 1, 0)), :lash(Cell(1, 2, 0)), :whistle,
  ]).tower
  expect label(tower, :garden, gap) == "Garden on floor 1, but it cuts off a bay"
  expect label(tower, :bedroom, gap) == "Bedroom on floor 1: room for 2 more"
  expect label(tower.after(:install(:garden, gap)), :garden, Cell(2, 3, 0)) == "Garden on floor 1"
}

test "a label gives the residents first, and then the warning" {
  tower = game_after(:pond, [
    :lash(Cell(0, 0, 0)), :install(:bedroom, Cell(0, 1, 0)), :lash(Cell(1, 2, 0)), :whistle,
  ]).tower
  expect label(tower, :garden, Cell(1, 1, 0))
    == "Garden on floor 1: room for 1 more, but it cuts off a bay"
}
