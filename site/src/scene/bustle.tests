import ../rules/examples { game_after }
import ../rules/game { Game }
import ../rules/master
import ../rules/sites { Site }
import ../rules/tools { Tool }

fn play(edit game: Game, edit bustle: Bustle, move: Move, now: F64) -> F64 {
  before = copy game.tower
  game.play(move)
  bustle.note(before, move, game.tower, now)
}

test "no pole is drawn leaving the yard before it has got back, at any pace" {
  ticks_a_move = each(1, 4, 30)
  var game = Game(:pond), bustle = Bustle(), now = 0.0
  for move in master.moves_for(:pond) {
    _ = play(edit game, edit bustle, move, now)
    for _ in 0..ticks_a_move {
      expect 0 <= bustle.pile(game.tower, now) <= 14
      now += 0.1
    }

    if ticks_a_move == 30 {
      expect bustle.shown(game.tower.layout, now) == game.tower.layout
      expect bustle.pile(game.tower, now) == game.tower.spare_poles
    }
  }
}

test "a builder walks a cell at a time from where they were to the job" {
  var game = Game(:meadow), bustle = Bustle()
  done = play(edit game, edit bustle, :lash(Cell(2, 0, 0)), 10.0)
  expect bustle.stride_of(game.tower, 0, 10.0)
    == Stride { from: Cell(2, 2, 0), to: Cell(2, 1, 0), share: 0.0 }
  expect bustle.stride_of(game.tower, 0, 10.3).from == Cell(2, 1, 0)
  expect bustle.stride_of(game.tower, 0, done).from == Cell(2, 0, 0)
  expect bustle.stride_of(game.tower, 1, 10.1).to == Cell(2, 2, 0)
}

test "nobody shows at a window until the bay has gone and they've drifted in" {
  var game = Game(:meadow), bustle = Bustle()
  home = Cell(0, 0, 0)
  _ = play(edit game, edit bustle, :lash(Cell(1, 0, 0)), 0.0)
  _ = play(edit game, edit bustle, :install(:bedroom, home), 5.0)
  done = play(edit game, edit bustle, :untie(Cell(1, 0, 0)), 10.0)
  seen = [10.0, done, done + 1.4, done + 1.6].map(
    now => bustle.at_home(bustle.shown(game.tower.layout, now), home, now)
  )
  expect seen == [0, 0, 0, 1]
}

test "a piece stays in the picture until the builder gets there, and so do its residents" {
  (home, garden) = (Cell(0, 0, 0), Cell(0, 1, 0))
  moves = [Move.lash(Cell(1, 1, 0)), :install(:bedroom, home), :install(:garden, garden), :whistle]
  var game = game_after(:meadow, moves), bustle = Bustle()
  done = play(edit game, edit bustle, :take_down(garden), 10.0)
  expect bustle.stride_of(game.tower, 0, 10.0).from == game.tower.yard
  expect bustle.stride_of(game.tower, 0, done).from == Cell(1, 1, 0)
  seen = [10.0, done - 0.01, done].map(now => {
    shown = bustle.shown(game.tower.layout, now)
    (shown.pieces.has(garden), bustle.at_home(shown, home, now))
  })

  expect seen == [(true, 2), (true, 2), (false, 1)]

  // It starts to come apart at the moment that it stops being drawn whole.
  expect bustle.wrecks(done - 0.01) == [] and bustle.wrecks(done + 1.0) == []
  expect bustle.wrecks(done) == [Wreck { piece: :garden, cell: garden, share: 0.0 }]
}

test "all the bays come down once the builders are off them, and then the residents drift in" {
  home = Cell(-1, 1, 0)
  moves = [Move.lash(Cell(0, 1, 0)), :install(:bedroom, home), :lash(Cell(-2, 1, 0))]
  var game = game_after(:meadow, moves), bustle = Bustle()
  done = play(edit game, edit bustle, :untie_all, 10.0)
  expect bustle.stride_of(game.tower, 2, 10.0).from == Cell(-2, 1, 0)
  expect bustle.stride_of(game.tower, 2, done).from == game.tower.yard

  // Each moment has the bays that are up, the poles in the yard, and the people at the window.
  seen = [10.0, done - 0.01, done, done + 1.0, done + 1.6].map(now => {
    shown = bustle.shown(game.tower.layout, now)
    (shown.bays.size, bustle.pile(game.tower, now), bustle.at_home(shown, home, now))
  })

  expect seen == [(2, 2, 0), (2, 2, 0), (0, 2, 0), (0, 12, 0), (0, 12, 1)]
  expect bustle.flights(done).map(flight => flight.poles) == [4, 6] and bustle.arrivals.size == 1
}

test "the bays wait for a crew that's just been called down, and a new bay waits for their poles" {
  var game = Game(:meadow), bustle = Bustle()
  for z in 0..3 { game.play(:lash(Cell(-1, -2, z))) }
  _ = play(edit game, edit bustle, :whistle, 0.0)
  done = play(edit game, edit bustle, :untie_all, 0.0)
  for builder in 0..3 {
    expect bustle.stride_of(game.tower, builder, done).from == game.tower.yard
  }

  _ = play(edit game, edit bustle, :lash(Cell(0, 0, 0)), 0.0)
  for tick in 0..60 { expect 0 <= bustle.pile(game.tower, F64(tick) * 0.05) <= 12 }
}

test "however fast the moves come, no bay is drawn before the one under it" {
  var game = Game(:meadow), bustle = Bustle()
  for z in 0..3 {
    _ = play(edit game, edit bustle, :lash(Cell(-1, -2, z)), 0.0)
  }

  for tick in 0..30 {
    floors =
      bustle.shown(game.tower.layout, F64(tick) * 0.05).bays.map((cell, _) => cell.z).sorted()
    expect floors == List.filled_by(floors.size, z => z)
  }
}

test "whatever the player does, each builder's walk takes only real steps" (
  site: Site,
  choices: List<(Tool, u8)>,
) {
  var game = Game(site), bustle = Bustle()
  for i, (tool, choice) in choices {
    cells = tools.targets(game.tower, tool).sorted_by(cell => -cell.z)
    if cells.is_empty() { continue }
    before = copy game.tower
    now = F64(i) * 10.0
    _ = play(edit game, edit bustle, tool.move_at(cells[Int(choice) % cells.size]), now)
    for builder, walk in bustle.walks {
      if walk.start != now { continue }
      expect walk.way.first() == before.crew[builder]
        and walk.way.last() == game.tower.crew[builder]
      for step in 1..walk.way.size {
        layouts = [before.layout, game.tower.layout]
        expect layouts.any(
          layout => routes.steps_from(layout, walk.way[step - 1]).has(walk.way[step])
        )
      }
    }
  }
}
