test "the master's moves finish each site, and only with the last one" {
  site = each(Site.meadow, Site.pond, Site.pass, Site.rocks, Site.moon)
  var game = Game(site)
  for move in moves_for(site) {
    expect not game.is_finished()
    game.play(move)
  }

  expect game.goals().filter(goal => not goal.is_met()) == []
  expect game.is_finished()
}

test "the master builds everything in each drawing" {
  for site in Site.all {
    var unbuilt = read_drawing(plan_for(site).drawing)
    for move in moves_for(site) {
      if move is :install(_, cell) { unbuilt.swap_remove(cell) }
    }

    expect (site, unbuilt.keys()) == (site, [])
  }
}
