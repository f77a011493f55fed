// The advice on the way to the clouds.
import random { Rng }
import ../rules/examples { game_after, garden_out_of_reach }
import ../rules/game { Game }
import ../rules/master
import ../rules/sites { Site }
import ../rules/tower { Move }
import ./players {
  advise, careless_game, floor_in, next_to_untie, random_move, request, up_the_meadow,
  with_bays_down,
}

test "someone who does just what the advice says gets a bell into the clouds" {
  steps: List<(Str, Move)> = [
    ("lash a bay there", :lash(Cell(1, 0, 0))),
    ("Choose Bedroom", :install(:bedroom, Cell(0, 0, 0))),
    ("to reach floor 2", :lash(Cell(1, 0, 1))),
    ("room on floor 2", :install(:bedroom, Cell(0, 0, 1))),
    ("to reach floor 3", :lash(Cell(1, 0, 2))),
    ("room on floor 3", :install(:bedroom, Cell(0, 0, 2))),
    ("ledge on floor 3", :install(:ledge, Cell(0, 1, 2))),
    ("stand them on floor 3", :untie(Cell(1, 0, 2))),
    ("stand them on floor 3", :untie(Cell(1, 0, 1))),
    ("stand them on floor 3", :untie(Cell(1, 0, 0))),
    ("Stand a bay on floor 3", :lash(Cell(0, 1, 2))),
    ("to reach floor 4", :lash(Cell(0, 1, 3))),
    ("room on floor 4", :install(:bedroom, Cell(0, 0, 3))),
    ("to reach floor 5", :lash(Cell(0, 1, 4))),
    ("Put a bell loft", :install(:bell_loft, Cell(0, 0, 4))),
    ("more residents", :untie(Cell(0, 1, 4))),
    ("more residents", :untie(Cell(0, 1, 3))),
    ("more residents", :untie(Cell(0, 1, 2))),
    ("more residents", :whistle),
  ]

  var game = Game(:meadow)
  for (words, move) in steps {
    expect advise(game).contains(words)
    game.play(move)
  }
}

test "the advice never gives up on the master's way to the clouds" {
  site = each(Site.meadow, Site.pond, Site.pass, Site.rocks, Site.moon)
  var game = Game(site)
  for move in master.moves_for(site) {
    game.play(move)
    expect not advise(game).contains("no way up")
  }
}

// Gardens that are in the way.

test "no room is asked for on top of a garden" {
  var game = game_after(:meadow, up_the_meadow[..3])
  game.play(:install(:garden, Cell(0, 0, 1)))
  expect advise(game)
    == "A garden carries nothing. Take down the garden on floor 2, and put a room there."
  game.play(each(Move.take_down(Cell(0, 0, 1)), Move.install(:bedroom, Cell(0, 1, 0))))
  expect advise(game) == "Put a room on floor 2, within reach of a bay."
}

test "a lower room is asked for if no bay reaches the garden" {
  expect advise(game_after(:meadow, garden_out_of_reach))
    == "A garden carries nothing. Put a room on floor 1, where another can go on top of it."
}

test "with no rooms yet, it says to take down one of the gardens that fill the bay's reach" {
  game = game_after(:pond, [
    :lash(Cell(1, 2, 0)), :install(:garden, Cell(1, 1, 0)), :install(:garden, Cell(0, 1, 0)),
    :install(:garden, Cell(2, 3, 0)),
  ])
  expect advise(game) == "Take down the garden on floor 1, and put a room there."
}

test "no bell loft is asked for on top of a garden" {
  expect advise(game_after(:meadow, up_the_meadow[..7]))
    == "Untie the old bays from the top down, and stand them on floor 3."
  var game = game_after(:meadow, up_the_meadow)
  expect advise(game) == "You've reached the clouds! Put a bell loft up here."
  game.play(:install(:garden, Cell(0, 0, 4)))
  expect advise(game)
    == "A garden carries nothing. Take down the garden on floor 5, and put a room there."
  game.play(:install(:bedroom, Cell(1, 0, 3)))
  expect advise(game) == "You've reached the clouds! Put a bell loft up here."
}

test "when gardens leave nowhere to build, it says to take down the one on top" {
  var game = game_after(:meadow, up_the_meadow)
  for cell in [Cell(0, 0, 4), Cell(1, 0, 3), Cell(-1, 0, 3), Cell(1, 0, 2), Cell(-1, 0, 2)] {
    game.play(:install(:garden, cell))
  }

  expect advise(game)
    == "A garden carries nothing. Take down the garden on floor 5, and put a room there."
}

test "when gardens leave nowhere to build, and the one on top is out of reach, it points to Undo" {
  var game = game_after(:meadow, garden_out_of_reach)
  for cell in tools.targets(game.tower, :garden) {
    if cell != Cell(2, 1, 0) { game.play(:install(:garden, cell)) }
  }

  game.play(:lash(Cell(2, 1, 0)))
  for cell in tools.targets(game.tower, :garden) { game.play(:install(:garden, cell)) }
  expect advise(game)
    == "A garden carries nothing. I see no way up from here. Use Undo, and try another way."
}

test "a garden is mentioned while it caps the tower, and not if there's another roof" {
  var game = game_after(:meadow, up_the_meadow[..3])
  game.play(:install(:garden, Cell(0, 0, 1)))
  game.play(:untie(Cell(1, 0, 1)))
  expect advise(game) == "A garden carries nothing. Stack another bay on top, to reach floor 2."
  game.play(:install(:bedroom, Cell(0, 1, 0)))
  expect advise(game) == "Stack another bay on top, to reach floor 2."
}

// Ledges, rocks and crags.

test "the ledge that's advised is out of the gale" {
  var game = Game(:pass)
  for z in 0..4 {
    game.play(:lash(Cell(1, 0, z)))
    game.play(:install(:bedroom, Cell(0, 0, z)))
  }

  expect advise(game).contains("ledge on floor 2")
}

test "no ledge is asked for on a floor that has no place for one" {
  var game = game_after(:meadow, up_the_meadow[..6])
  game.play(:install(:garden, Cell(0, 1, 2)))
  expect advise(game).contains("ledge on floor 3")
  game.play(:install(:garden, Cell(0, -1, 2)))
  expect advise(game).contains("ledge on floor 2")
}

test "no ledge is asked for beside a room that has no stairs from the ground" {
  game = game_after(:moon, [
    :lash(Cell(-2, -2, 0)), :lash(Cell(-2, -2, 1)), :install(:bedroom, Cell(-2, -3, 1)),
  ])
  expect refusal(game.tower, :install(:ledge, Cell(-1, -3, 1))) is none
  expect advise(game) == "I see no way up from here. Use Undo, and try another way."
}

test "no room is asked for inside a floating rock" {
  game = game_after(:rocks, [
    :lash(Cell(0, -1, 0)), :install(:bedroom, Cell(0, -2, 0)), :lash(Cell(0, -1, 1)),
  ])
  expect advise(game) == "Put a room on floor 1, where another can go on top of it."
}

test "no bay is asked for inside a floating rock" {
  game = game_after(:rocks, [:lash(Cell(0, -2, 0)), :install(:bedroom, Cell(0, -1, 0))])
  expect advise(game) == "I see no way up from here. Use Undo, and try another way."
}

test "the bays aren't sent up to a crag that only they lead to" {
  game = game_after(:pass, [
    :lash(Cell(-1, -2, 0)), :install(:bedroom, Cell(-1, -1, 0)),
    :lash(Cell(-1, -2, 1)), :install(:bedroom, Cell(-1, -1, 1)),
  ])
  expect advise(game) == "Stack another bay on top, to reach floor 3."
}

test "the bays are sent up to a crag once a room has a door onto it" {
  game = game_after(:pass, [
    :lash(Cell(-1, -1, 0)), :install(:bedroom, Cell(-1, -2, 0)),
    :lash(Cell(-1, -1, 1)), :install(:bedroom, Cell(-1, -2, 1)),
  ])
  expect advise(game) == "Untie the old bays from the top down, and stand them on floor 2."
}

test "above the crags of Gale Pass, it doesn't say to look for rock" {
  moves = master.moves_for(:pass)
  third = moves.find(:lash(Cell(1, 0, 6))) else panic("the master's plan has changed")
  game = game_after(:pass, moves[..third] + [Move.lash(Cell(1, -1, 4))])
  expect advise(game)
    == "You're out of poles. Untie a bay on floor 5, and stack it on another to get higher."
}

// The rest are on drawn games.

test "whatever the advice asks for can be done now, where it says" (site: Site, seed: u32) {
  var rng = random.new(seed), impossible = List<Text>()
  for game in careless_game(site, edit rng) {
    words = advise(game)
    (tool, floors) = request(game, words) else continue
    if random_move(game, tool, floors, edit rng) is none { impossible.push(words) }
  }

  expect impossible == []
}

// This tries every garden and every cell on the next floor, as README.md gives the rule.
fn floor_to_clear(game: Game, edit rng: Rng) -> Int? {
  layout = game.tower.layout
  rooms = layout.pieces.filter((_, piece) => piece is :bedroom | :bell_loft)
  next = (rooms.map((cell, _) => cell.floor()).max() else 0) + 1
  if not layout.bays.any((cell, _) => cell.floor() >= next) { return none }
  if random_move(game, :bedroom, [next], edit rng) is not none { return none }
  for cell, piece in layout.pieces {
    if piece != :garden or cell.floor() != next { continue }
    var later = copy game
    later.play(:take_down(cell)) catch _ { continue }
    if random_move(later, :bedroom, [next], edit rng) is not none { return next }
  }

  none
}

test "on the way up, it says to take down a garden just when that makes way for a room" (
  site: Site,
  seed: u32,
) {
  var rng = random.new(seed)
  for game in careless_game(site, edit rng) {
    words = advise(game)
    is_climbing = not game.goals()[0].is_met() and not words.contains("A gray bay")
    named = if words.contains("Take down the garden") { floor_in(words) } else { none }
    expect named == if is_climbing { floor_to_clear(game, edit rng) } else { none }
  }
}

test "when the bays are sent up, one can stand there once they're down" (site: Site, seed: u32) {
  var rng = random.new(seed)
  for game in careless_game(site, edit rng) {
    words = advise(game)
    rest = words.cut_text("and stand them").1 else continue
    floor = floor_in(rest) else panic("the floor is missing")
    bare = with_bays_down(game) else panic("the bays can't be untied")
    expect random_move(bare, :lash, [floor], edit rng) is not none
  }
}

// The move that the advice asks for on the way up, at any spot that it allows.
fn obedient_move(game: Game, edit rng: Rng) -> Move? {
  words = advise(game)
  if words.contains("Untie the old bays") {
    if refusal(game.tower, :whistle) is none { return :whistle }
    return :untie(try next_to_untie(game))
  }

  (tool, floors) = try request(game, words)
  random_move(game, tool, floors, edit rng)
}

test "following the advice upward never comes back to the same tower" (site: Site, seed: u32) {
  var rng = random.new(seed)
  states = careless_game(site, edit rng)
  var game = copy states[rng.below(states.size)], seen = List<Layout>()
  for _ in 0..40 {
    move = obedient_move(game, edit rng) else break
    if move != :whistle { seen.push(game.tower.layout) }
    game.play(move)
    expect not seen.has(game.tower.layout)
  }
}
