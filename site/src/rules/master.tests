import ./examples { game_after }

test "the master's moves finish each site, and only with the last one" {
  site = each(Site.meadow, Site.pond, Site.pass, Site.rocks, Site.moon)
  var game = Game(site)
  for move in moves_for(site) {
    expect not game.is_finished()
    game.play(move)
  }

  expect game.goals().filter(goal => not goal.is_met()) == []
  expect game.is_finished()
}

test "the master builds everything in each drawing" {
  for site in Site.all {
    var unbuilt = read_drawing(plan_for(site).drawing)
    for move in moves_for(site) {
      if move is :install(_, cell) { unbuilt.swap_remove(cell) }
    }

    expect (site, unbuilt.keys()) == (site, [])
  }
}

test "ending the master's game with Untie all finishes it in just as many moves" {
  site = each(Site.meadow, Site.pond, Site.pass, Site.rocks, Site.moon)
  moves = moves_for(site)
  last_job = moves.find_last_where(move => move is not :untie(_)) else panic("nothing is built")
  game = game_after(site, moves[..last_job + 1] + [Move.untie_all])
  expect game.is_finished() and game.move_count == moves.size
}
