// Five by five rocks round the origin, with the yard in a corner.
fn field(poles: Size, take gale_floors: List<Int> = []) -> Tower {
  var land = Map<Cell, Land>()
  for x in -2..=2 {
    for y in -2..=2 { land[Cell(x, y, -1)] = :rock }
  }

  Tower(Plot { land, yard: Cell(2, 2, 0), poles, gale_floors })
}

fn Tower.after_all(self, moves: [Move]) -> Tower {
  var tower = copy self
  for move in moves { tower = tower.after(move) }
  tower
}

// Bedrooms at the origin, built from a stack of bays at x = 1.
fn scaffolded(floors: Int, poles: Size, take gale_floors: List<Int> = []) -> Tower {
  var tower = field(poles, gale_floors: gale_floors)
  for z in 0..floors {
    tower = tower.after_all([:lash(Cell(1, 0, z)), :install(:bedroom, Cell(0, 0, z))])
  }

  tower
}

test "a room needs a bay on its own floor, one cell away" {
  expect field(8).after(:install(:bedroom, Cell(0, 0, 0))) fails Refusal.out_of_reach
  tower = scaffolded(1, 8)
  expect tower.after(:install(:garden, Cell(0, 1, 0))).layout.pieces.size == 2
  expect tower.after(:install(:garden, Cell(-1, 0, 0))) fails Refusal.out_of_reach
  expect tower.after(:install(:bedroom, Cell(0, 0, 1))) fails Refusal.out_of_reach
}

test "a bay that builders can't climb to reaches nothing, and can't be untied" {
  hung =
    scaffolded(2, 22).after_all([:lash(Cell(1, 1, 0)), :lash(Cell(1, 1, 1)), :lash(Cell(0, 1, 1))])
  room = Move.install(:bedroom, Cell(-1, 0, 1))
  expect hung.after(room).layout.pieces.size == 3

  cut_off = hung.after_all([:whistle, :untie(Cell(1, 1, 1))])
  expect cut_off.after(room) fails Refusal.out_of_reach
  expect cut_off.after(:untie(Cell(0, 1, 1))) fails Refusal.no_way_up
}

test "a standing bay takes four poles and a hung one six, and both give them back" {
  tower = scaffolded(2, 22).after_all([:lash(Cell(1, 1, 0)), :lash(Cell(1, 1, 1))])
  expect tower.spare_poles == 6
  hung = tower.after(:lash(Cell(0, 1, 1)))
  expect hung.spare_poles == 0
  expect hung.after(:lash(Cell(2, 0, 0))) fails Refusal.short_of_poles(4)
  expect hung.after(:untie(Cell(0, 1, 1))).spare_poles == 6
  expect tower.after(:untie(Cell(1, 1, 1))).spare_poles == 10
}

test "a bay can't be lashed in the air, or where nobody could get to it" {
  tower = scaffolded(2, 20)
  expect tower.after(:lash(Cell(0, 0, 2))) fails Refusal.nothing_to_lash_to
  expect tower.after(:lash(Cell(-1, 0, 1))) fails Refusal.no_way_up
}

test "a bay can't be untied from under another" {
  expect scaffolded(2, 8).after(:untie(Cell(1, 0, 0))) fails Refusal.carries_bay
}

test "a bay can be untied from under a ledge that has a bay on it" {
  tower = scaffolded(2, 16)
    .after_all([:install(:ledge, Cell(0, 1, 1)), :lash(Cell(0, 1, 0)), :lash(Cell(0, 1, 1))])
  expect tower.after(:untie(Cell(0, 1, 0))).spare_poles == 4
}

test "a builder's only way down can't be untied until the crew is called in" {
  // That's seven jobs, so the last falls to the first builder.
  tower =
    scaffolded(2, 22).after_all([:lash(Cell(1, 1, 0)), :lash(Cell(1, 1, 1)), :lash(Cell(0, 1, 1))])
  expect tower.crew == [Cell(0, 1, 1), Cell(1, 1, 0), Cell(1, 1, 1)]
  expect tower.after(:untie(Cell(1, 1, 1))) fails Refusal.strands(0)
  expect tower.after_all([:whistle, :untie(Cell(1, 1, 1))]).spare_poles == 4
}

test "a garden can't cut off every bay that reaches it, or shut a builder in" {
  corner = field(8).after_all([:lash(Cell(-2, -2, 0)), :install(:garden, Cell(-1, -2, 0))])
  garden = Move.install(:garden, Cell(-2, -1, 0))
  expect corner.after(garden) fails Refusal.cuts_off_bays

  two_bays = corner.after(:lash(Cell(-2, 0, 0)))
  expect two_bays.after(garden) fails Refusal.strands(0)
  expect two_bays.after_all([:whistle, garden]).layout.pieces.size == 2
}

test "with a ledge, two bays leapfrog up to a third floor" {
  tower = scaffolded(2, 8).after_all([
    :install(:ledge, Cell(0, 1, 1)),
    :untie(Cell(1, 0, 1)),
    :untie(Cell(1, 0, 0)),
    :lash(Cell(0, 1, 1)),
    :lash(Cell(0, 1, 2)),
    :install(:bell_loft, Cell(0, 0, 2)),
  ])
  expect tower.layout.pieces.get(Cell(0, 0, 2)) == :bell_loft and tower.spare_poles == 0
}

test "the gale stops ledges on its own floors, and nothing else" {
  tower = scaffolded(3, 12, gale_floors: [2])
  expect tower.after(:install(:ledge, Cell(0, 1, 1))) fails Refusal.in_gale
  expect tower.after(:install(:garden, Cell(0, 1, 1))).layout.pieces.size == 4
  expect tower.after(:install(:ledge, Cell(0, 1, 2))).layout.pieces.size == 4
}

test "pointless moves are refused" {
  tower = scaffolded(2, 20).after(:install(:ledge, Cell(0, 1, 1)))
  expect tower.after(:lash(Cell(1, 0, 0))) fails Refusal.occupied
  expect tower.after(:lash(Cell(0, 0, 0))) fails Refusal.occupied
  expect tower.after(:lash(Cell(2, 2, 0))) fails Refusal.in_yard
  expect tower.after(:install(:ledge, Cell(1, 0, 1))) fails Refusal.occupied
  expect tower.after(:install(:bedroom, Cell(0, 1, 1))) fails Refusal.occupied
  expect tower.after(:install(:ledge, Cell(0, 1, 0))) fails Refusal.has_footing
  expect tower.after(:install(:garden, Cell(2, 0, 1))) fails Refusal.nothing_to_hold(:garden)
  expect tower.after(:untie(Cell(0, 0, 0))) fails Refusal.no_bay
  expect field(8).after(:whistle) fails Refusal.crew_is_down
}

test "any move at all is either made or refused" (moves: List<Move>) {
  var tower = scaffolded(2, 14)
  for move in moves {
    tower = tower.after(move) catch _ { continue }
  }

  expect tower.total_poles == 14
}
