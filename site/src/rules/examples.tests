// The games that tests in more than one file start from.
import ./cell { Cell }
import ./game { Game }
import ./sites { Site }
import ./tower { Move }

pub fn game_after(site: Site, moves: [Move]) -> Game {
  var game = Game(site)
  for move in moves { game.play(move) }
  game
}

// At Heron Meadow, two bedrooms are behind a stack of two bays.
pub const two_floors: List<Move> = [
  :lash(Cell(1, 0, 0)), :install(:bedroom, Cell(0, 0, 0)),
  :lash(Cell(1, 0, 1)), :install(:bedroom, Cell(0, 0, 1)),
]

// At Heron Meadow, all of the poles are in a stack of three bays, each outside a bedroom.
pub const three_floors: List<Move> = [
  :lash(Cell(1, 0, 0)), :lash(Cell(1, 0, 1)), :lash(Cell(1, 0, 2)),
  :install(:bedroom, Cell(0, 0, 0)), :install(:bedroom, Cell(0, 0, 1)),
  :install(:bedroom, Cell(0, 0, 2)),
]

// That game goes on until one more Untie all would finish it, in 19 moves.
pub const nearly_finished_meadow: List<Move> = three_floors + [
  :install(:ledge, Cell(0, 1, 2)), :untie_all,
  :lash(Cell(0, 1, 2)), :lash(Cell(0, 1, 3)), :lash(Cell(0, 1, 4)),
  :install(:bedroom, Cell(0, 0, 3)), :install(:bedroom, Cell(1, 0, 3)),
  :install(:bell_loft, Cell(0, 0, 4)),
]

// At Heron Meadow, a garden is on top of the only room.
pub const capped_column: List<Move> = [
  :lash(Cell(1, 0, 0)), :lash(Cell(1, 0, 1)),
  :install(:bedroom, Cell(0, 0, 0)), :install(:garden, Cell(0, 0, 1)),
]

// The same, with the bays moved a cell farther off.
pub const garden_out_of_reach: List<Move> = capped_column
  + [Move.untie(Cell(1, 0, 1)), :untie(Cell(1, 0, 0)), :lash(Cell(2, 0, 0)), :lash(Cell(2, 0, 1))]

// At Gale Pass, Bo and Tam are on a ledge by a crag, and the two bays are their only way down.
pub const crew_on_ledge: List<Move> = [
  :lash(Cell(-1, -1, 0)), :lash(Cell(-1, -1, 1)),
  :install(:bell_loft, Cell(-2, -2, 1)), :install(:ledge, Cell(-2, -1, 1)),
  :lash(Cell(-2, -1, 1)), :untie(Cell(-2, -1, 1)),
]

// At Gale Pass, the only way to the bay on the first ledge is over the second, and through the
// rooms.
pub const one_door: List<Move> = [
  :lash(Cell(-1, -1, 0)), :lash(Cell(-1, -1, 1)),
  :install(:bell_loft, Cell(-2, -2, 1)), :install(:bedroom, Cell(-1, -2, 1)),
  :install(:ledge, Cell(0, -2, 1)), :install(:ledge, Cell(-2, -1, 1)),
  :lash(Cell(0, -2, 1)),
]
