import ./rules/cell { Cell }
import ./rules/sites { Site }
import ./rules/tower { Move }

test "someone who does just what the advice says gets a bell into the clouds" {
  steps: List<(Str, Move)> = [
    ("lash a bay there", :lash(Cell(1, 0, 0))),
    ("Choose Bedroom", :install(:bedroom, Cell(0, 0, 0))),
    ("to reach floor 2", :lash(Cell(1, 0, 1))),
    ("room on floor 2", :install(:bedroom, Cell(0, 0, 1))),
    ("to reach floor 3", :lash(Cell(1, 0, 2))),
    ("room on floor 3", :install(:bedroom, Cell(0, 0, 2))),
    ("ledge on floor 3", :install(:ledge, Cell(0, 1, 2))),
    ("stand them on floor 3", :untie(Cell(1, 0, 2))),
    ("stand them on floor 3", :untie(Cell(1, 0, 1))),
    ("stand them on floor 3", :untie(Cell(1, 0, 0))),
    ("Stand a bay on floor 3", :lash(Cell(0, 1, 2))),
    ("to reach floor 4", :lash(Cell(0, 1, 3))),
    ("room on floor 4", :install(:bedroom, Cell(0, 0, 3))),
    ("to reach floor 5", :lash(Cell(0, 1, 4))),
    ("Put a bell loft", :install(:bell_loft, Cell(0, 0, 4))),
    ("keeping 2 bedrooms empty", :untie(Cell(0, 1, 4))),
    ("keeping 2 bedrooms empty", :untie(Cell(0, 1, 3))),
    ("keeping 1 bedroom empty", :untie(Cell(0, 1, 2))),
    ("more residents", :whistle),
  ]

  var game = Game(:meadow)
  for (words, move) in steps {
    expect advise(game).contains(words)
    game.play(move)
  }
}

test "the ledge that's advised is out of the gale" {
  var game = Game(:pass)
  for z in 0..4 {
    game.play(:lash(Cell(1, 0, z)))
    game.play(:install(:bedroom, Cell(0, 0, z)))
  }

  expect advise(game).contains("ledge on floor 2")
}

fn game_after(site: Site, moves: [Move]) -> Game {
  var game = Game(site)
  for move in moves { game.play(move) }
  game
}

// The way up Heron Meadow, as far as a bay in the clouds.
const up_the_meadow: List<Move> = [
  :lash(Cell(1, 0, 0)), :install(:bedroom, Cell(0, 0, 0)),
  :lash(Cell(1, 0, 1)), :install(:bedroom, Cell(0, 0, 1)),
  :lash(Cell(1, 0, 2)), :install(:bedroom, Cell(0, 0, 2)),
  :install(:ledge, Cell(0, 1, 2)),
  :untie(Cell(1, 0, 2)), :untie(Cell(1, 0, 1)), :untie(Cell(1, 0, 0)),
  :lash(Cell(0, 1, 2)), :lash(Cell(0, 1, 3)), :install(:bedroom, Cell(0, 0, 3)),
  :lash(Cell(0, 1, 4)),
]

test "no room is asked for on top of a garden" {
  var game = game_after(:meadow, up_the_meadow[..3])
  game.play(:install(:garden, Cell(0, 0, 1)))
  expect advise(game)
    == "A garden carries nothing. Put a room on floor 1, where another can go on top of it."
  game.play(:install(:bedroom, Cell(0, 1, 0)))
  expect advise(game) == "Put a room on floor 2, within reach of a bay."
}

test "no bell loft is asked for on top of a garden" {
  expect advise(game_after(:meadow, up_the_meadow[..7]))
    == "Untie the old bays from the top down, and stand them on floor 3."
  var game = game_after(:meadow, up_the_meadow)
  expect advise(game) == "You've reached the clouds! Put a bell loft up here."
  game.play(:install(:garden, Cell(0, 0, 4)))
  expect advise(game)
    == "A garden carries nothing. Put a room on floor 4, where another can go on top of it."
  game.play(:install(:bedroom, Cell(1, 0, 3)))
  expect advise(game) == "You've reached the clouds! Put a bell loft up here."
}

test "no room is asked for inside a floating rock" {
  game = game_after(:rocks, [
    :lash(Cell(0, -1, 0)), :install(:bedroom, Cell(0, -2, 0)), :lash(Cell(0, -1, 1)),
  ])
  expect advise(game) == "Put a room on floor 1, where another can go on top of it."
}

test "no bay is asked for inside a floating rock" {
  game = game_after(:rocks, [:lash(Cell(0, -2, 0)), :install(:bedroom, Cell(0, -1, 0))])
  expect advise(game) == "I see no way up from here. Use Undo, and try another way."
}

test "no ledge is asked for on a floor that has no place for one" {
  var game = game_after(:meadow, up_the_meadow[..6])
  game.play(:install(:garden, Cell(0, 1, 2)))
  expect advise(game).contains("ledge on floor 3")
  game.play(:install(:garden, Cell(0, -1, 2)))
  expect advise(game).contains("ledge on floor 2")
}

test "when gardens leave nowhere to build, it points to Undo" {
  var game = game_after(:meadow, up_the_meadow)
  for cell in [Cell(0, 0, 4), Cell(1, 0, 3), Cell(-1, 0, 3), Cell(1, 0, 2), Cell(-1, 0, 2)] {
    game.play(:install(:garden, cell))
  }

  expect advise(game)
    == "A garden carries nothing. I see no way up from here. Use Undo, and try another way."
}

test "a garden is mentioned while it caps the tower, and not if there's another roof" {
  var game = game_after(:meadow, up_the_meadow[..3])
  game.play(:install(:garden, Cell(0, 0, 1)))
  game.play(:untie(Cell(1, 0, 1)))
  expect advise(game) == "A garden carries nothing. Stack another bay on top, to reach floor 2."
  game.play(:install(:bedroom, Cell(0, 1, 0)))
  expect advise(game) == "Stack another bay on top, to reach floor 2."
}
