// The master builder's tower for each site. The page plays these back, and a test uses them to
// show that every site can be finished.
import ./cell { Cell }
import ./game { Game }
import ./layout { Piece }
import ./sites { Site }
import ./tower { Move }

// A stack of bays, which starts at `foot`.
data Lift { foot: Cell, bays: Int }

// A drawing has the floors side by side, lowest first. Each is four cells square, and starts at
// (-1, -1). It has bedrooms ("b"), gardens ("g"), bell lofts ("B") and ledges ("=").
data Plan { drawing: Str, lifts: List<Lift> }

const floor_width = 4

fn lifts(bays: Int, feet: [Cell]) -> List<Lift> { feet.map(foot => Lift { foot, bays }) }

fn plan_for(site: Site) -> Plan {
  match site {
    :meadow => Plan {
      drawing: """
        .b.. .b.. .g.. .... ....
        .b.. .b.. .b.. .b.. .B..
        .g.. .... .=.. .... ....
        """,
      lifts: lifts(3, [Cell(1, 0, 0), Cell(0, 1, 2)]),
    }
    :pond => Plan {
      drawing: """
        .b.. .bb. .Bbg .... .b.. .bb. .gB. .... ....
        .b.. .b.. bb.. bb.. gb=. .b.. .b.. bbg. bB..
        .g.. .... .=.. b... b... .... .=.. .... g...
        .... .... .... .... b... .... .... .... ....
        """,
      lifts: lifts(3, [Cell(1, 0, 0), Cell(0, 1, 2), Cell(1, 0, 4), Cell(0, 1, 6)]),
    }
    :pass => Plan {
      drawing: """
        .b.. .b.. .B.. .... .b.. .b.. .bb. .gbg .... .... ....
        .b.. .b.. bb.. bbg. Bb=. .b.. .b.. .b.. bbg. gb.. .B..
        .g.. .=.. .... b... b... .... .... .=.. .... .... ....
        .... .... .... .... g... .... .... .... .... .... ....
        """,
      lifts: lifts(4, [Cell(1, 0, 0), Cell(0, 1, 1), Cell(1, 0, 4), Cell(0, 1, 7)]),
    }
    :rocks => Plan {
      drawing: """
        .g.. .b.. .bg. bbg. bB.. b... g... .... .... .g.. ....
        .b.. .b.. .B.. .... .... b... b... bb.. gb.. .b.. .B..
        .b.. .g.. .... .... .... .... .... .... .... .b.. .g..
        """,
      lifts: lifts(3, [
        Cell(1, 0, 0), Cell(0, -2, 2), Cell(-2, -1, 4), Cell(-1, 1, 6), Cell(1, 0, 8),
      ]),
    }
    :moon => Plan {
      drawing: """
        .b.. .b.. .bb. .Bbg .b.. .g.. .b.. .B.. ....
        .b.. bb.. gb=. .b.. bb=. bb.. gb=. bb.. gB..
        .g.. .=.. .... .=.. .... b=.. b... .=.. ....
        .... .... .... .... .... .... g... .... ....
        """,
      lifts: lifts(2, List.filled_by(8, z => Cell(1 - z % 2, z % 2, z))),
    }
  }
}

// The master raises each stack in turn, installs all that it reaches, and takes it down again.
pub fn moves_for(site: Site) -> List<Move> {
  plan = plan_for(site)
  pieces = read_drawing(plan.drawing)
  var game = Game(site)
  for lift in plan.lifts {
    stack = List.filled_by(lift.bays, height => Cell { ..lift.foot, z: lift.foot.z + height })
    for cell in stack {
      attempt(edit game, :lash(cell))
      install_round(edit game, cell, pieces)
    }

    for cell in reverse stack { attempt(edit game, :untie(cell)) }
  }

  game.moves
}

// One piece may hang from another, so this goes round again until there's nothing more to add.
fn install_round(edit game: Game, bay: Cell, pieces: Map<Cell, Piece>) {
  loop {
    moves_before = game.moves.size
    for cell in bay.ring() {
      if pieces.get(cell) is some(piece) { attempt(edit game, :install(piece, cell)) }
    }

    if game.moves.size == moves_before { return }
  }
}

// A piece that's refused now may be allowed from a later bay, so a refusal is no fault.
fn attempt(edit game: Game, move: Move) {
  game.play(move) catch _ { return }
}

fn read_drawing(drawing: Str) -> Map<Cell, Piece> {
  var pieces = Map<Cell, Piece>()
  for row, line in drawing.lines() {
    for column, mark in line.bytes {
      (z, across) = (column / (floor_width + 1), column % (floor_width + 1))
      if piece_for(mark) is some(piece) { pieces[Cell(across - 1, row - 1, z)] = piece }
    }
  }

  pieces
}

table piece_for(mark: u8) -> Piece? {
  'b'  => :bedroom
  'g'  => :garden
  'B'  => :bell_loft
  '='  => :ledge
  else => none
}
