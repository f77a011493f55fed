test "a game starts with all of its poles and nothing else, and lists lanterns only if it has some" {
  expect Game(:meadow).goals() == [
    Goal { aim: :bell, have: 0, need: 5 },
    Goal { aim: :residents, have: 0, need: 8 },
    Goal { aim: :poles, have: 12, need: 12 },
  ]
  expect Game(:pond).goals()[2] == Goal { aim: :lanterns, have: 0, need: 3 }
}

test "only a bell loft counts toward the clouds" {
  var game = Game(:meadow)
  game.play(:lash(Cell(1, 0, 0)))
  game.play(:install(:bell_loft, Cell(0, 0, 0)))
  game.play(:lash(Cell(1, 0, 1)))
  game.play(:install(:bedroom, Cell(0, 0, 1)))
  expect game.goals().map(goal => goal.have) == [1, 0, 4]
}

test "every site's yard is open ground" {
  for site in Site.all {
    tower = Game(site).tower
    expect tower.layout.is_open(tower.yard) and tower.layout.has_footing(tower.yard)
  }
}

test "untying all is one step, which counts as a move for each bay" {
  var game = Game(:meadow)
  for z in 0..3 { game.play(:lash(Cell(1, 0, z))) }
  game.play(:untie_all)
  expect game.moves.size == 4 and game.move_count == 6
}
