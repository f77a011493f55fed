// The order that the advice gives for untying.
import random { Rng }
import ../rules/examples { game_after, three_floors }
import ../rules/game { Game }
import ../rules/master
import ../rules/sites { Site }
import ../rules/tools { Tool, refusal }
import ../rules/tower { Move }
import ./players { advise, floor_in, next_to_untie, with_bays_down }

// The floors of the bays, in each order that gets them all down if the crew is called before each.
fn untying_orders(game: Game) -> List<List<Int>> {
  if game.tower.layout.bays.is_empty() { return [[]] }
  var orders = List<List<Int>>()
  for cell, _ in game.tower.layout.bays {
    var later = copy game
    if refusal(later.tower, :whistle) is none { later.play(:whistle) }
    later.play(:untie(cell)) catch _ { continue }
    for rest in untying_orders(later) { orders.push([cell.floor()] + rest) }
  }

  orders
}

test "it says from the top down for a plain stack" {
  expect advise(game_after(:meadow, three_floors + [Move.install(:ledge, Cell(0, 1, 2))]))
    == "Untie the old bays from the top down, and stand them on floor 3."
}

// Two bays hang over the water, and the only way to the lower one is down from the upper.
const hung_over_the_pond: List<Move> = [
  :lash(Cell(0, 0, 0)), :install(:bedroom, Cell(1, 0, 0)), :install(:bedroom, Cell(1, 1, 0)),
  :lash(Cell(0, 0, 1)), :install(:bedroom, Cell(1, 0, 1)), :install(:bedroom, Cell(1, 1, 1)),
  :untie(Cell(0, 0, 1)), :untie(Cell(0, 0, 0)),
  :lash(Cell(1, 2, 0)), :lash(Cell(1, 2, 1)), :install(:ledge, Cell(2, 1, 1)),
  :untie(Cell(1, 2, 1)), :untie(Cell(1, 2, 0)),
  :lash(Cell(2, 0, 1)), :lash(Cell(2, 0, 0)),
]

test "it doesn't say to untie from the top if that would cut off the bay below" {
  game = game_after(:pond, hung_over_the_pond + [Move.whistle])
  expect not game.tower.after(:untie(Cell(2, 0, 1))).can_reach(Cell(2, 0, 0))
  expect advise(game) == "Untie the old bays, starting on floor 1, and stand them on floor 2."
}

// At Gale Pass, three bays hang in a stack. The only way onto it is from a ledge, at the middle
// one.
const hung_under_a_stack: List<Move> = [
  :lash(Cell(0, 1, 0)), :lash(Cell(0, 1, 1)),
  :install(:bedroom, Cell(0, 0, 0)), :install(:bedroom, Cell(0, 0, 1)),
  :install(:ledge, Cell(1, 0, 1)), :untie_all,
  :lash(Cell(1, 0, 1)), :lash(Cell(1, 0, 2)), :lash(Cell(1, 0, 3)), :lash(Cell(1, 0, 4)),
  :install(:bedroom, Cell(0, 0, 2)), :install(:bedroom, Cell(0, 0, 3)),
  :install(:bedroom, Cell(0, 0, 4)), :install(:bedroom, Cell(0, 1, 4)),
  :install(:ledge, Cell(1, 1, 4)), :untie_all,
  :lash(Cell(1, 0, 4)), :lash(Cell(1, 0, 3)), :lash(Cell(1, 0, 5)),
  :install(:bedroom, Cell(0, 0, 5)), :whistle,
]

test "it doesn't say from the top down if the top bay can go first, but the next one can't" {
  var game = game_after(:pass, hung_under_a_stack)
  expect advise(game) == "Untie the old bays, starting on floor 6, and stand them on floor 5."
  game.play(:untie(Cell(1, 0, 5)))
  expect advise(game) == "Untie the old bays, starting on floor 4, and stand them on floor 5."
  for z in [3, 4] { game.play(:untie(Cell(1, 0, z))) }
  expect game.tower.spare_poles == 16
}

test "for the residents too, it says where to start if a bay in the middle has to wait" {
  // This is the master's tower with fewer homes, and then two more that three hung bays keep empty.
  left_out = [Cell(-1, 0, 8), Cell(-1, 1, 4), Cell(-1, 1, 3), Cell(1, -1, 7), Cell(1, -1, 6)]
  plan = master.moves_for(:pass).filter(move => {
    not (move is :install(piece, cell) and (piece == :garden or left_out.has(cell)))
  })

  game = game_after(
    :pass,
    plan + [
      :lash(Cell(1, 0, 4)), :lash(Cell(1, 0, 5)), :lash(Cell(1, 0, 6)),
      :install(:bedroom, Cell(0, 1, 6)), :untie_all,
      :lash(Cell(0, 1, 7)), :install(:bedroom, Cell(1, 0, 7)), :untie_all,
      :lash(Cell(1, 1, 7)), :lash(Cell(1, 1, 6)), :lash(Cell(1, 1, 8)),
    ],
  )
  expect untying_orders(game).sorted() == [[7, 9, 8], [9, 7, 8]]
  expect advise(game)
    == "Scaffolding is keeping 2 bedrooms empty. Untie it, starting on floor 9, once every lantern is caught."
}

test "the bays aren't sent up if untying the top one would cut off the one below" {
  game = game_after(:moon, [
    :lash(Cell(2, -1, 0)), :install(:bedroom, Cell(1, 0, 0)),
    :lash(Cell(2, -1, 1)), :install(:bedroom, Cell(1, 0, 1)), :install(:ledge, Cell(2, 0, 1)),
    :install(:garden, Cell(1, -1, 0)), :install(:garden, Cell(2, 0, 0)),
  ])
  expect advise(game) == "I see no way up from here. Use Undo, and try another way."
}

// The rest are on drawn games.

// The master's tower at some stage, with a few more rooms and ledges, and every way of lashing a
// bay to it and then another underneath.
fn hanging_games(site: Site, edit rng: Rng) -> List<Game> {
  plan = master.moves_for(site)
  var game = Game(site), games = List<Game>()
  for planned in plan[..rng.below(plan.size)] {
    game.play(planned) catch _ { continue }
    tool = if rng.chance(0.5) { Tool.bedroom } else { Tool.ledge }
    if rng.choice(tools.targets(game.tower, tool)) is some(cell) { game.play(tool.move_at(cell)) }
  }

  bare = with_bays_down(game) else return []
  for cell in tools.targets(bare.tower, :lash) {
    var hung = copy bare
    hung.play(:lash(cell))
    hung.play(:lash(cell.below())) catch _ { continue }
    games.push(hung)
  }

  games
}

test "wherever it says to start untying, a bay can come down and cut off no other" (
  site: Site,
  seed: u32,
) {
  var rng = random.new(seed)
  for game in hanging_games(site, edit rng) {
    words = advise(game)
    start = if words.contains("from the top down") {
      game.tower.layout.bays.map((cell, _) => cell.floor()).max()
    } else {
      floor_in(words.cut_text("starting on").1 else continue)
    }

    var called_down = copy game
    if refusal(game.tower, :whistle) is none { called_down.play(:whistle) }
    expect next_to_untie(called_down)?.floor() == start
  }
}

// Checks any order that the advice gives for untying against all the orders that there are.
fn check_order(game: Game) {
  words = advise(game)
  start = words.cut_text("starting on").1
  if start is none and not words.contains("from the top down") { return }

  orders = untying_orders(game)
  expect (start is none) == orders.any(floors => floors == floors.sorted().reversed())
  if start is some(rest) {
    expect floor_in(rest) == orders.map(floors => floors[0]).max()
  }
}

// This game with one more bay, in each place beside, above or below those that it has.
fn with_another_bay(game: Game) -> List<Game> {
  bays = game.tower.layout.bays.keys()
  bays.flat_map(bay => bay.sides() + [bay.above(), bay.below()]).filter_map(cell => {
    var later = copy game
    later.play(:lash(cell)) catch _ { return none }
    later
  })
}

test "it says from the top down just when every bay can come down that way" (seed: u32) {
  // Only these two sites have the poles for three bays, with one of them hung.
  var rng = random.new(seed)
  for game in hanging_games(each(Site.pond, Site.pass), edit rng) {
    for tried in [game] + with_another_bay(game) { check_order(tried) }
  }
}
