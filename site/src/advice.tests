import ./rules/cell { Cell }
import ./rules/tower { Move }

test "someone who does just what the advice says gets a bell into the clouds" {
  steps: List<(Str, Move)> = [
    ("lash a bay there", :lash(Cell(1, 0, 0))),
    ("Choose Bedroom", :install(:bedroom, Cell(0, 0, 0))),
    ("to reach floor 2", :lash(Cell(1, 0, 1))),
    ("room on floor 2", :install(:bedroom, Cell(0, 0, 1))),
    ("to reach floor 3", :lash(Cell(1, 0, 2))),
    ("room on floor 3", :install(:bedroom, Cell(0, 0, 2))),
    ("ledge on floor 3", :install(:ledge, Cell(0, 1, 2))),
    ("stand them on floor 3", :untie(Cell(1, 0, 2))),
    ("stand them on floor 3", :untie(Cell(1, 0, 1))),
    ("stand them on floor 3", :untie(Cell(1, 0, 0))),
    ("Stand a bay on floor 3", :lash(Cell(0, 1, 2))),
    ("to reach floor 4", :lash(Cell(0, 1, 3))),
    ("room on floor 4", :install(:bedroom, Cell(0, 0, 3))),
    ("to reach floor 5", :lash(Cell(0, 1, 4))),
    ("Put a bell loft", :install(:bell_loft, Cell(0, 0, 4))),
    ("keeping 2 bedrooms empty", :untie(Cell(0, 1, 4))),
    ("keeping 2 bedrooms empty", :untie(Cell(0, 1, 3))),
    ("keeping 1 bedroom empty", :untie(Cell(0, 1, 2))),
    ("more residents", :whistle),
  ]

  var game = Game(:meadow)
  for (words, move) in steps {
    expect advise(game).contains(words)
    game.play(move)
  }
}

test "the ledge that's advised is out of the gale" {
  var game = Game(:pass)
  for z in 0..4 {
    game.play(:lash(Cell(1, 0, z)))
    game.play(:install(:bedroom, Cell(0, 0, z)))
  }

  expect advise(game).contains("ledge on floor 2")
}
