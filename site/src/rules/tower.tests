import ./examples { capped_column, game_after, one_door }

// Five by five rocks round the origin, with the yard in a corner.
fn field(poles: Size, take gale_floors: List<Int> = []) -> Tower {
  var land = Map<Cell, Land>()
  for x in -2..=2 {
    for y in -2..=2 { land[Cell(x, y, -1)] = :rock }
  }

  Tower(Plot { land, yard: Cell(2, 2, 0), poles, gale_floors })
}

// This goes on from any tower, even one on a field, where there's no game for `game_after` to play.
fn Tower.after_all(self, moves: [Move]) -> Tower {
  var tower = copy self
  for move in moves { tower = tower.after(move) }
  tower
}

// Bedrooms at the origin, built from a stack of bays at x = 1.
fn scaffolded(floors: Int, poles: Size, take gale_floors: List<Int> = []) -> Tower {
  var tower = field(poles, gale_floors: gale_floors)
  for z in 0..floors {
    tower = tower.after_all([:lash(Cell(1, 0, z)), :install(:bedroom, Cell(0, 0, z))])
  }

  tower
}

test "a room needs a bay on its own floor, one cell away" {
  expect field(8).after(:install(:bedroom, Cell(0, 0, 0))) fails Refusal.out_of_reach
  tower = scaffolded(1, 8)
  expect tower.after(:install(:garden, Cell(0, 1, 0))).layout.pieces.size == 2
  expect tower.after(:install(:garden, Cell(-1, 0, 0))) fails Refusal.out_of_reach
  expect tower.after(:install(:bedroom, Cell(0, 0, 1))) fails Refusal.out_of_reach
}

test "a bay that builders can't climb to reaches nothing, and can't be untied" {
  hung =
    scaffolded(2, 22).after_all([:lash(Cell(1, 1, 0)), :lash(Cell(1, 1, 1)), :lash(Cell(0, 1, 1))])
  room = Move.install(:bedroom, Cell(-1, 0, 1))
  expect hung.after(room).layout.pieces.size == 3

  cut_off = hung.after_all([:whistle, :untie(Cell(1, 1, 1))])
  expect cut_off.after(room) fails Refusal.out_of_reach
  expect cut_off.after(:untie(Cell(0, 1, 1))) fails Refusal.no_way_up
}

test "a standing bay takes four poles and a hung one six, and both give them back" {
  tower = scaffolded(2, 22).after_all([:lash(Cell(1, 1, 0)), :lash(Cell(1, 1, 1))])
  expect tower.spare_poles == 6
  hung = tower.after(:lash(Cell(0, 1, 1)))
  expect hung.spare_poles == 0
  expect hung.after(:lash(Cell(2, 0, 0))) fails Refusal.short_of_poles(4)
  expect hung.after(:untie(Cell(0, 1, 1))).spare_poles == 6
  expect tower.after(:untie(Cell(1, 1, 1))).spare_poles == 10
}

test "a bay can't be lashed in the air, or where nobody could get to it" {
  tower = scaffolded(2, 20)
  expect tower.after(:lash(Cell(0, 0, 2))) fails Refusal.nothing_to_lash_to
  expect tower.after(:lash(Cell(-1, 0, 1))) fails Refusal.no_way_up
}

test "a bay can't be untied from under another" {
  expect scaffolded(2, 8).after(:untie(Cell(1, 0, 0))) fails Refusal.carries_bay
}

test "a bay can be untied from under a ledge that has a bay on it" {
  tower = scaffolded(2, 16)
    .after_all([:install(:ledge, Cell(0, 1, 1)), :lash(Cell(0, 1, 0)), :lash(Cell(0, 1, 1))])
  expect tower.after(:untie(Cell(0, 1, 0))).spare_poles == 4
}

test "a builder's only way down can't be untied until the crew is called in" {
  // That's seven jobs, so the last falls to the first builder.
  tower =
    scaffolded(2, 22).after_all([:lash(Cell(1, 1, 0)), :lash(Cell(1, 1, 1)), :lash(Cell(0, 1, 1))])
  expect tower.crew == [Cell(0, 1, 1), Cell(1, 1, 0), Cell(1, 1, 1)]
  expect tower.after(:untie(Cell(1, 1, 1))) fails Refusal.strands(0)
  expect tower.after_all([:whistle, :untie(Cell(1, 1, 1))]).spare_poles == 4
}

test "a garden can't cut off every bay that reaches it, or shut a builder in" {
  corner = field(8).after_all([:lash(Cell(-2, -2, 0)), :install(:garden, Cell(-1, -2, 0))])
  garden = Move.install(:garden, Cell(-2, -1, 0))
  expect corner.after(garden) fails Refusal.cuts_off_bays

  two_bays = corner.after(:lash(Cell(-2, 0, 0)))
  expect two_bays.after(garden) fails Refusal.strands(0)
  expect two_bays.after_all([:whistle, garden]).layout.pieces.size == 2
}

test "with a ledge, two bays leapfrog up to a third floor" {
  tower = scaffolded(2, 8).after_all([
    :install(:ledge, Cell(0, 1, 1)),
    :untie(Cell(1, 0, 1)),
    :untie(Cell(1, 0, 0)),
    :lash(Cell(0, 1, 1)),
    :lash(Cell(0, 1, 2)),
    :install(:bell_loft, Cell(0, 0, 2)),
  ])
  expect tower.layout.pieces.get(Cell(0, 0, 2)) == :bell_loft and tower.spare_poles == 0
}

test "the gale stops ledges on its own floors, and nothing else" {
  tower = scaffolded(3, 12, gale_floors: [2])
  expect tower.after(:install(:ledge, Cell(0, 1, 1))) fails Refusal.in_gale
  expect tower.after(:install(:garden, Cell(0, 1, 1))).layout.pieces.size == 4
  expect tower.after(:install(:ledge, Cell(0, 1, 2))).layout.pieces.size == 4
}

test "nothing is lashed or built off the grid" {
  far = Cell(1_000_000, 0, 0)
  expect scaffolded(1, 8)
    .after(each(Move.lash(far), Move.install(:bedroom, far))) fails Refusal.off_grid
}

test "pointless moves are refused" {
  tower = scaffolded(2, 20).after(:install(:ledge, Cell(0, 1, 1)))
  expect tower.after(:lash(Cell(1, 0, 0))) fails Refusal.occupied
  expect tower.after(:lash(Cell(0, 0, 0))) fails Refusal.occupied
  expect tower.after(:lash(Cell(2, 2, 0))) fails Refusal.in_yard
  expect tower.after(:install(:ledge, Cell(1, 0, 1))) fails Refusal.occupied
  expect tower.after(:install(:bedroom, Cell(0, 1, 1))) fails Refusal.occupied
  expect tower.after(:install(:ledge, Cell(0, 1, 0))) fails Refusal.has_footing
  expect tower.after(:install(:garden, Cell(2, 0, 1))) fails Refusal.nothing_to_hold(:garden)
  expect tower.after(:untie(Cell(0, 0, 0))) fails Refusal.no_bay
  expect field(8).after(:whistle) fails Refusal.crew_is_down
}

test "a garden comes down for no poles, and leaves its cell free for a room" {
  top = Cell(0, 0, 1)
  tower = game_after(:meadow, capped_column).tower
  expect tower.after(:take_down(Cell(0, 0, 0))) fails Refusal.holds_piece(top)
  expect tower.after(:take_down(Cell(1, 0, 1))) fails Refusal.no_piece

  cleared = tower.after(:take_down(top))
  expect cleared.layout.pieces.keys() == [Cell(0, 0, 0)] and cleared.spare_poles == 4
  expect cleared.after(:install(:bedroom, top)).layout.pieces.get(top) == :bedroom
}

test "a bedroom can't be taken down until a bay outside a window has emptied it" {
  home = Cell(0, 0, 0)
  tower = game_after(:meadow, [
    :lash(Cell(1, 1, 0)),
    :install(:bedroom, home),
    :install(:garden, Cell(0, 1, 0)),
  ]).tower
  expect tower.after(:take_down(home)) fails Refusal.lived_in

  no_garden = tower.after(:take_down(Cell(0, 1, 0)))
  expect household(tower.layout, home) == 2 and household(no_garden.layout, home) == 1
  expect no_garden.after(:take_down(home)) fails Refusal.lived_in
  expect no_garden.after_all([:lash(Cell(1, 0, 0)), :take_down(home)]).layout.pieces.is_empty()
}

test "what a piece holds up isn't always next to it, and a room above may stay by jutting" {
  (lower, garden) = (Cell(0, 0, 0), Cell(0, 1, 1))
  tower = game_after(:meadow, [
    :lash(Cell(1, 0, 0)), :lash(Cell(1, 0, 1)),
    :install(:bell_loft, Cell(0, -1, 0)), :install(:bedroom, lower),
    :install(:bell_loft, Cell(0, -1, 1)), :install(:bedroom, lower.above()),
    :install(:garden, garden),
  ]).tower
  expect tower.after(:take_down(lower)) fails Refusal.holds_piece(garden)

  jutting = tower.after_all([:take_down(garden), :take_down(lower)])
  expect jutting.layout.pieces.get(lower.above()) == :bedroom
  expect jutting.after(:take_down(Cell(0, -1, 0))) fails Refusal.holds_piece(_)
}

test "a room can't be taken down while a bay hangs from it" {
  (room, hung) = (Cell(-1, 1, 0), Cell(-2, 1, 0))
  tower = game_after(:meadow, [:lash(Cell(0, 1, 0)), :install(:bedroom, room), :lash(hung)]).tower
  expect tower.spare_poles == 2
  expect tower.after(:take_down(room)) fails Refusal.holds_bay(hung)
  expect tower.after_all([:untie(hung), :take_down(room)]).spare_poles == 8
}

test "a hung bay needs a wall even with a bay beneath it, but any wall will do" {
  (room, hung) = (Cell(0, 0, 1), Cell(0, 1, 1))
  tower = scaffolded(2, 26)
    .after_all([:lash(Cell(1, 1, 0)), :lash(Cell(1, 1, 1)), :lash(hung), :lash(hung.below())])
  expect tower.after(:take_down(room)) fails Refusal.holds_bay(hung)

  rehung = tower.after_all([
    :install(:bedroom, Cell(-1, 1, 0)),
    :install(:bedroom, Cell(-1, 1, 1)),
    :take_down(room),
  ])
  expect rehung.layout.bays.get(hung) == :hung
}

test "a ledge stays while a bay is on it, or it's a builder's only way home" {
  (far, door) = (Cell(0, -2, 1), Cell(-2, -1, 1))
  tower = game_after(:pass, one_door).tower
  expect tower.after(:take_down(far)) fails Refusal.has_bay_on_it
  expect tower.after(:take_down(door)) fails Refusal.strands(0)

  cut_off = tower.after_all([:whistle, :take_down(door)])
  expect not cut_off.can_reach(far) and cut_off.after(:install(:ledge, door)).can_reach(far)
}

test "whoever stood on a ledge ends up on the bay that it's taken down from" {
  (ledge, bay) = (Cell(0, 1, 1), Cell(1, 0, 1))
  tower = scaffolded(2, 12).after_all([:install(:ledge, ledge), :lash(ledge), :untie(ledge)])
  expect tower.crew == [ledge, bay, ledge]
  expect tower.after(:take_down(ledge)).crew == [bay, bay, bay]
}

test "a piece needs a bay within reach, that builders can climb to before and after" {
  ledge = Cell(0, 1, 1)
  tower = scaffolded(2, 14)
    .after_all([:install(:ledge, ledge), :untie(Cell(1, 0, 1)), :untie(Cell(1, 0, 0))])
  expect tower.after(:take_down(ledge)) fails Refusal.out_of_reach

  // The ledge is the only way onto the second bay, so calling the crew down wouldn't help.
  beyond = tower.after_all([
    :lash(ledge),
    :install(:bedroom, Cell(-1, 0, 1)),
    :lash(Cell(-1, 1, 1)),
    :untie(ledge),
  ])
  expect beyond.after(:take_down(ledge)) fails Refusal.cuts_off_bays

  // Taking a garden down would open the way to this bay, but nobody can get there to do it.
  walled_in = field(8).after_all([
    :lash(Cell(-2, -2, 0)), :install(:garden, Cell(-1, -2, 0)), :lash(Cell(-2, 0, 0)),
    :whistle, :install(:garden, Cell(-2, -1, 0)),
  ])
  expect walled_in.after(:take_down(Cell(-1, -2, 0))) fails Refusal.out_of_reach
}

test "untying all brings home a stack, its poles and its builders, and leaves the rooms" {
  tower = scaffolded(3, 12)
  bare = tower.after(:untie_all)
  expect bare.layout.bays.is_empty() and bare.spare_poles == 12
  expect bare.layout.pieces == tower.layout.pieces
  expect bare.crew == [tower.yard, tower.yard, tower.yard]
  expect bare.after(:untie_all) fails Refusal.bays_are_down
}

test "untying all leaves a builder who's on the grass where she is" {
  grass = Cell(1, 0, 0)
  tower = game_after(:meadow, [
    :lash(grass),
    :lash(Cell(-1, 0, 0)),
    :lash(Cell(0, -1, 0)),
    :untie(grass),
    :untie_all,
  ]).tower
  expect tower.spare_poles == 12 and tower.crew == [grass, Cell(2, 2, 0), Cell(2, 2, 0)]
}

test "untying all leaves builders on a ledge if there are stairs to go home by" {
  ledge = Cell(0, 1, 1)
  tower = scaffolded(2, 12).after_all([:install(:ledge, ledge), :lash(ledge), :untie(ledge)])
  expect tower.after(:untie_all).crew == [ledge, tower.yard, ledge]
}

test "untying all won't strand a builder on a ledge that only the bays lead to" {
  far = Cell(0, -2, 1)
  tower = game_after(:pass, one_door).tower
  expect tower.crew[0] == far and tower.after(:untie_all).crew[0] == tower.yard

  on_ledge = tower.after(:untie(far))
  expect on_ledge.after(:untie_all) fails Refusal.strands(0)
  expect on_ledge.after_all([:whistle, :untie_all]).spare_poles == 16
}

test "untying all takes a bay that's cut off too" {
  cut_off = game_after(:pass, one_door + [Move.whistle, :take_down(Cell(-2, -1, 1))]).tower
  expect cut_off.after(:untie(Cell(0, -2, 1))) fails Refusal.no_way_up
  bare = cut_off.after(:untie_all)
  expect bare.layout.bays.is_empty() and bare.spare_poles == 16
}

test "any move at all is either made or refused" (moves: List<Move>) {
  var tower = scaffolded(2, 14)
  for move in moves {
    tower = tower.after(move) catch _ { continue }
  }

  expect tower.total_poles == 14
}
