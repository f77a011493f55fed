import random { Rng }
import ../rules/game { Game }
import ../rules/residents
import ../rules/examples { game_after, garden_out_of_reach, three_floors }
import ../rules/cell { Cell }
import ../rules/master
import ../rules/sites { Site }
import ../rules/tower { Move }
import ./choice
import ./wording

// The line of advice for a game, with Lash bay in hand.
fn advise(game: Game) -> Text { wording.line(choice.for_game(game), :lash) }

test "someone who does just what the advice says gets a bell into the clouds" {
  steps: List<(Str, Move)> = [
    ("lash a bay there", :lash(Cell(1, 0, 0))),
    ("Choose Bedroom", :install(:bedroom, Cell(0, 0, 0))),
    ("to reach floor 2", :lash(Cell(1, 0, 1))),
    ("room on floor 2", :install(:bedroom, Cell(0, 0, 1))),
    ("to reach floor 3", :lash(Cell(1, 0, 2))),
    ("room on floor 3", :install(:bedroom, Cell(0, 0, 2))),
    ("ledge on floor 3", :install(:ledge, Cell(0, 1, 2))),
    ("stand them on floor 3", :untie(Cell(1, 0, 2))),
    ("stand them on floor 3", :untie(Cell(1, 0, 1))),
    ("stand them on floor 3", :untie(Cell(1, 0, 0))),
    ("Stand a bay on floor 3", :lash(Cell(0, 1, 2))),
    ("to reach floor 4", :lash(Cell(0, 1, 3))),
    ("room on floor 4", :install(:bedroom, Cell(0, 0, 3))),
    ("to reach floor 5", :lash(Cell(0, 1, 4))),
    ("Put a bell loft", :install(:bell_loft, Cell(0, 0, 4))),
    ("more residents", :untie(Cell(0, 1, 4))),
    ("more residents", :untie(Cell(0, 1, 3))),
    ("more residents", :untie(Cell(0, 1, 2))),
    ("more residents", :whistle),
  ]

  var game = Game(:meadow)
  for (words, move) in steps {
    expect advise(game).contains(words)
    game.play(move)
  }
}

test "the ledge that's advised is out of the gale" {
  var game = Game(:pass)
  for z in 0..4 {
    game.play(:lash(Cell(1, 0, z)))
    game.play(:install(:bedroom, Cell(0, 0, z)))
  }

  expect advise(game).contains("ledge on floor 2")
}

// The way up Heron Meadow, as far as a bay in the clouds.
const up_the_meadow: List<Move> = [
  :lash(Cell(1, 0, 0)), :install(:bedroom, Cell(0, 0, 0)),
  :lash(Cell(1, 0, 1)), :install(:bedroom, Cell(0, 0, 1)),
  :lash(Cell(1, 0, 2)), :install(:bedroom, Cell(0, 0, 2)),
  :install(:ledge, Cell(0, 1, 2)),
  :untie(Cell(1, 0, 2)), :untie(Cell(1, 0, 1)), :untie(Cell(1, 0, 0)),
  :lash(Cell(0, 1, 2)), :lash(Cell(0, 1, 3)), :install(:bedroom, Cell(0, 0, 3)),
  :lash(Cell(0, 1, 4)),
]

test "no room is asked for on top of a garden" {
  var game = game_after(:meadow, up_the_meadow[..3])
  game.play(:install(:garden, Cell(0, 0, 1)))
  expect advise(game)
    == "A garden carries nothing. Take down the garden on floor 2, and put a room there."
  game.play(each(Move.take_down(Cell(0, 0, 1)), Move.install(:bedroom, Cell(0, 1, 0))))
  expect advise(game) == "Put a room on floor 2, within reach of a bay."
}

test "a lower room is asked for if no bay reaches the garden" {
  expect advise(game_after(:meadow, garden_out_of_reach))
    == "A garden carries nothing. Put a room on floor 1, where another can go on top of it."
}

test "with no rooms yet, it says to take down one of the gardens that fill the bay's reach" {
  game = game_after(:pond, [
    :lash(Cell(1, 2, 0)), :install(:garden, Cell(1, 1, 0)), :install(:garden, Cell(0, 1, 0)),
    :install(:garden, Cell(2, 3, 0)),
  ])
  expect advise(game) == "Take down the garden on floor 1, and put a room there."
}

test "no bell loft is asked for on top of a garden" {
  expect advise(game_after(:meadow, up_the_meadow[..7]))
    == "Untie the old bays from the top down, and stand them on floor 3."
  var game = game_after(:meadow, up_the_meadow)
  expect advise(game) == "You've reached the clouds! Put a bell loft up here."
  game.play(:install(:garden, Cell(0, 0, 4)))
  expect advise(game)
    == "A garden carries nothing. Take down the garden on floor 5, and put a room there."
  game.play(:install(:bedroom, Cell(1, 0, 3)))
  expect advise(game) == "You've reached the clouds! Put a bell loft up here."
}

test "no room is asked for inside a floating rock" {
  game = game_after(:rocks, [
    :lash(Cell(0, -1, 0)), :install(:bedroom, Cell(0, -2, 0)), :lash(Cell(0, -1, 1)),
  ])
  expect advise(game) == "Put a room on floor 1, where another can go on top of it."
}

test "no bay is asked for inside a floating rock" {
  game = game_after(:rocks, [:lash(Cell(0, -2, 0)), :install(:bedroom, Cell(0, -1, 0))])
  expect advise(game) == "I see no way up from here. Use Undo, and try another way."
}

test "no ledge is asked for on a floor that has no place for one" {
  var game = game_after(:meadow, up_the_meadow[..6])
  game.play(:install(:garden, Cell(0, 1, 2)))
  expect advise(game).contains("ledge on floor 3")
  game.play(:install(:garden, Cell(0, -1, 2)))
  expect advise(game).contains("ledge on floor 2")
}

test "when gardens leave nowhere to build, it says to take down the one on top" {
  var game = game_after(:meadow, up_the_meadow)
  for cell in [Cell(0, 0, 4), Cell(1, 0, 3), Cell(-1, 0, 3), Cell(1, 0, 2), Cell(-1, 0, 2)] {
    game.play(:install(:garden, cell))
  }

  expect advise(game)
    == "A garden carries nothing. Take down the garden on floor 5, and put a room there."
}

test "when gardens leave nowhere to build, and the one on top is out of reach, it points to Undo" {
  var game = game_after(:meadow, garden_out_of_reach)
  for cell in tools.targets(game.tower, :garden) {
    if cell != Cell(2, 1, 0) { game.play(:install(:garden, cell)) }
  }

  game.play(:lash(Cell(2, 1, 0)))
  for cell in tools.targets(game.tower, :garden) { game.play(:install(:garden, cell)) }
  expect advise(game)
    == "A garden carries nothing. I see no way up from here. Use Undo, and try another way."
}

test "a garden is mentioned while it caps the tower, and not if there's another roof" {
  var game = game_after(:meadow, up_the_meadow[..3])
  game.play(:install(:garden, Cell(0, 0, 1)))
  game.play(:untie(Cell(1, 0, 1)))
  expect advise(game) == "A garden carries nothing. Stack another bay on top, to reach floor 2."
  game.play(:install(:bedroom, Cell(0, 1, 0)))
  expect advise(game) == "Stack another bay on top, to reach floor 2."
}

test "the bays aren't sent up to a crag that only they lead to" {
  game = game_after(:pass, [
    :lash(Cell(-1, -2, 0)), :install(:bedroom, Cell(-1, -1, 0)),
    :lash(Cell(-1, -2, 1)), :install(:bedroom, Cell(-1, -1, 1)),
  ])
  expect advise(game) == "Stack another bay on top, to reach floor 3."
}

test "the bays are sent up to a crag once a room has a door onto it" {
  game = game_after(:pass, [
    :lash(Cell(-1, -1, 0)), :install(:bedroom, Cell(-1, -2, 0)),
    :lash(Cell(-1, -1, 1)), :install(:bedroom, Cell(-1, -2, 1)),
  ])
  expect advise(game) == "Untie the old bays from the top down, and stand them on floor 2."
}

test "above the crags of Gale Pass, it doesn't say to look for rock" {
  moves = master.moves_for(:pass)
  third = moves.find(:lash(Cell(1, 0, 6))) else panic("the master's plan has changed")
  game = game_after(:pass, moves[..third] + [Move.lash(Cell(1, -1, 4))])
  expect advise(game)
    == "You're out of poles. Untie a bay on floor 5, and stack it on another to get higher."
}

test "no ledge is asked for beside a room that has no stairs from the ground" {
  game = game_after(:moon, [
    :lash(Cell(-2, -2, 0)), :lash(Cell(-2, -2, 1)), :install(:bedroom, Cell(-2, -3, 1)),
  ])
  expect refusal(game.tower, :install(:ledge, Cell(-1, -3, 1))) is none
  expect advise(game) == "I see no way up from here. Use Undo, and try another way."
}

test "the bays aren't sent up if untying the top one would cut off the one below" {
  game = game_after(:moon, [
    :lash(Cell(2, -1, 0)), :install(:bedroom, Cell(1, 0, 0)),
    :lash(Cell(2, -1, 1)), :install(:bedroom, Cell(1, 0, 1)), :install(:ledge, Cell(2, 0, 1)),
    :install(:garden, Cell(1, -1, 0)), :install(:garden, Cell(2, 0, 0)),
  ])
  expect advise(game) == "I see no way up from here. Use Undo, and try another way."
}

// Two bays hang over the water, and the only way to the lower one is down from the upper.
const hung_over_the_pond: List<Move> = [
  :lash(Cell(0, 0, 0)), :install(:bedroom, Cell(1, 0, 0)), :install(:bedroom, Cell(1, 1, 0)),
  :lash(Cell(0, 0, 1)), :install(:bedroom, Cell(1, 0, 1)), :install(:bedroom, Cell(1, 1, 1)),
  :untie(Cell(0, 0, 1)), :untie(Cell(0, 0, 0)),
  :lash(Cell(1, 2, 0)), :lash(Cell(1, 2, 1)), :install(:ledge, Cell(2, 1, 1)),
  :untie(Cell(1, 2, 1)), :untie(Cell(1, 2, 0)),
  :lash(Cell(2, 0, 1)), :lash(Cell(2, 0, 0)),
]

test "it doesn't say to untie from the top if that would cut off the bay below" {
  game = game_after(:pond, hung_over_the_pond + [Move.whistle])
  expect not game.tower.after(:untie(Cell(2, 0, 1))).can_reach(Cell(2, 0, 0))
  expect advise(game) == "Untie the old bays, starting on floor 1, and stand them on floor 2."
}

// At Gale Pass, three bays hang in a stack. The only way onto it is from a ledge, at the middle
// one.
const hung_under_a_stack: List<Move> = [
  :lash(Cell(0, 1, 0)), :lash(Cell(0, 1, 1)),
  :install(:bedroom, Cell(0, 0, 0)), :install(:bedroom, Cell(0, 0, 1)),
  :install(:ledge, Cell(1, 0, 1)), :untie_all,
  :lash(Cell(1, 0, 1)), :lash(Cell(1, 0, 2)), :lash(Cell(1, 0, 3)), :lash(Cell(1, 0, 4)),
  :install(:bedroom, Cell(0, 0, 2)), :install(:bedroom, Cell(0, 0, 3)),
  :install(:bedroom, Cell(0, 0, 4)), :install(:bedroom, Cell(0, 1, 4)),
  :install(:ledge, Cell(1, 1, 4)), :untie_all,
  :lash(Cell(1, 0, 4)), :lash(Cell(1, 0, 3)), :lash(Cell(1, 0, 5)),
  :install(:bedroom, Cell(0, 0, 5)), :whistle,
]

test "it doesn't say from the top down if the top bay can go first, but the next one can't" {
  var game = game_after(:pass, hung_under_a_stack)
  expect advise(game) == "Untie the old bays, starting on floor 6, and stand them on floor 5."
  game.play(:untie(Cell(1, 0, 5)))
  expect advise(game) == "Untie the old bays, starting on floor 4, and stand them on floor 5."
  for z in [3, 4] { game.play(:untie(Cell(1, 0, z))) }
  expect game.tower.spare_poles == 16
}

test "it says from the top down for a plain stack" {
  expect advise(game_after(:meadow, three_floors + [Move.install(:ledge, Cell(0, 1, 2))]))
    == "Untie the old bays from the top down, and stand them on floor 3."
}

fn after_the_first_bell() -> Game {
  var game = game_after(:meadow, up_the_meadow)
  game.play(:install(:bell_loft, Cell(0, 0, 4)))
  for z in reverse 2..=4 { game.play(:untie(Cell(0, 1, z))) }
  game
}

test "the bay that's needed for more homes stays up until there are enough" {
  var game = after_the_first_bell()
  expect residents.population(game.tower.layout) == 6
  game.play(:lash(Cell(1, 0, 0)))
  expect residents.population(game.tower.layout) == 5
  more_homes = "You need more residents. Add bedrooms, with gardens beside them and bells nearby."
  expect advise(game) == more_homes

  game.play(:install(:bedroom, Cell(1, 1, 0)))
  expect advise(game) == more_homes
  game.play(:install(:bedroom, Cell(1, -1, 0)))
  expect residents.population(game.tower.layout) == 5
  expect advise(game) == "Scaffolding is keeping 3 bedrooms empty. Untie it from the top down."
  game.play(:untie(Cell(1, 0, 0)))
  expect residents.population(game.tower.layout) == 8 and game.is_finished()
}

test "the bay that's needed for the last lantern stays up until it's caught" {
  var game = Game(:moon)
  for move in master.moves_for(:moon) {
    if move is not :install(:garden, _) { game.play(move) }
  }

  expect advise(game).starts_with("Catch each lantern")
  game.play(:lash(Cell(1, 0, 2)))
  game.play(:lash(Cell(1, 0, 3)))
  expect advise(game).ends_with("Untie it from the top down, once every lantern is caught.")
  game.play(:install(:garden, Cell(2, -1, 3)))
  expect game.loose_lanterns().size == 1
}

test "it doesn't say to untie for the residents if that would cut off a bay" {
  var game = after_the_first_bell()
  for z in 0..3 { game.play(:lash(Cell(1, 1, z))) }
  for cell in Cell(1, 1, 0).sides() { game.play(:install(:garden, cell)) }
  game.play(:install(:bedroom, Cell(1, 0, 1)))
  expect residents.population(game.tower.layout) == 7
  expect advise(game)
    == "A bay is boxed in, and untying would cut it off. Lash another way to it, or undo."
}

test "for the residents too, it says where to start if a bay in the middle has to wait" {
  // This is the master's tower with fewer homes, and then two more that three hung bays keep empty.
  left_out = [Cell(-1, 0, 8), Cell(-1, 1, 4), Cell(-1, 1, 3), Cell(1, -1, 7), Cell(1, -1, 6)]
  plan = master.moves_for(:pass).filter(move => {
    not (move is :install(piece, cell) and (piece == :garden or left_out.has(cell)))
  })

  game = game_after(
    :pass,
    plan + [
      :lash(Cell(1, 0, 4)), :lash(Cell(1, 0, 5)), :lash(Cell(1, 0, 6)),
      :install(:bedroom, Cell(0, 1, 6)), :untie_all,
      :lash(Cell(0, 1, 7)), :install(:bedroom, Cell(1, 0, 7)), :untie_all,
      :lash(Cell(1, 1, 7)), :lash(Cell(1, 1, 6)), :lash(Cell(1, 1, 8)),
    ],
  )
  expect untying_orders(game).sorted() == [[7, 9, 8], [9, 7, 8]]
  expect advise(game)
    == "Scaffolding is keeping 2 bedrooms empty. Untie it, starting on floor 9, once every lantern is caught."
}

test "the advice never gives up on the master's way to the clouds" {
  site = each(Site.meadow, Site.pond, Site.pass, Site.rocks, Site.moon)
  var game = Game(site)
  for move in master.moves_for(site) {
    game.play(move)
    expect not advise(game).contains("no way up")
  }
}

const digits = ascii_set("0123456789")

// The floor that a line of advice names, if it names one.
fn floor_in(words: Str) -> Int? {
  rest = try words.cut_text("floor ").1
  rest[..rest.skip(0, digits)].to_int()
}

// The tool that a line of advice says to use now on the way up, and the floors that it means.
fn request(game: Game, words: Str) -> (Tool, List<Int>)? {
  top = game.top_floor() + 4
  floors = if floor_in(words) is some(floor) { [floor] } else { List.filled_by(top, z => z + 1) }
  if words.contains("Untie the old bays") { return none }
  if words.contains("Take down") { return (Tool.take_down, floors) }
  if words.contains("Untie a bay") { return (Tool.untie, floors) }
  if words.contains("bell loft") {
    return (Tool.bell_loft, floors.filter(floor => floor >= game.site.cloud_floor))
  }

  if words.contains("a ledge") { return (Tool.ledge, floors) }
  if words.contains("a room") or words.contains("Bedroom") { return (Tool.bedroom, floors) }
  if words.contains(" a bay") or words.contains("another bay") { return (Tool.lash, floors) }
  none
}

// This tries every cell over the island, and doesn't rely on the marked spots.
fn random_move(game: Game, tool: Tool, floors: [Int], edit rng: Rng) -> Move? {
  var moves = floors.flat_map(floor => List.filled_by(121, i => {
    tool.move_at(Cell(i % 11 - 5, i / 11 - 5, floor - 1))
  }))

  rng.shuffle(edit moves)
  moves.first_where(move => refusal(game.tower, move) is none)
}

// Every state of a careless game. It copies some of the master's moves, with slips, and then mixes
// what the advice asks for with moves of its own.
fn careless_game(site: Site, edit rng: Rng) -> List<Game> {
  var game = Game(site), states: List<Game> = [Game(site)]
  plan = master.moves_for(site)
  copied = [0, rng.below(plan.size), plan.size][rng.below(3)]
  forgetfulness = rng.float()
  for planned in plan[..copied] {
    if planned is :install(:garden, _) and rng.chance(forgetfulness) { continue }
    move = if planned is :install(_, cell) and rng.chance(0.03) {
      Move.install(:garden, cell)
    } else {
      planned
    }

    game.play(move) catch _ { continue }
    states.push(game)
  }

  for _ in 0..40 {
    near = rng.choice(game.tower.layout.bays.keys())?.z else 0
    whim: (Tool, List<Int>) = (Tool.all[rng.below(Tool.all.size)], [near + 1, near + 2])
    (tool, floors) = if rng.chance(0.5) { request(game, advise(game)) else whim } else { whim }
    game.play(random_move(game, tool, floors, edit rng) else continue)
    states.push(game)
  }

  states
}

test "whatever the advice asks for can be done now, where it says" (site: Site, seed: u32) {
  var rng = random.new(seed), impossible = List<Text>()
  for game in careless_game(site, edit rng) {
    words = advise(game)
    (tool, floors) = request(game, words) else continue
    if random_move(game, tool, floors, edit rng) is none { impossible.push(words) }
  }

  expect impossible == []
}

// This tries every garden and every cell on the next floor, as README.md gives the rule.
fn floor_to_clear(game: Game, edit rng: Rng) -> Int? {
  layout = game.tower.layout
  rooms = layout.pieces.filter((_, piece) => piece is :bedroom | :bell_loft)
  next = (rooms.map((cell, _) => cell.floor()).max() else 0) + 1
  if not layout.bays.any((cell, _) => cell.floor() >= next) { return none }
  if random_move(game, :bedroom, [next], edit rng) is not none { return none }
  for cell, piece in layout.pieces {
    if piece != :garden or cell.floor() != next { continue }
    var later = copy game
    later.play(:take_down(cell)) catch _ { continue }
    if random_move(later, :bedroom, [next], edit rng) is not none { return next }
  }

  none
}

test "on the way up, it says to take down a garden just when that makes way for a room" (
  site: Site,
  seed: u32,
) {
  var rng = random.new(seed)
  for game in careless_game(site, edit rng) {
    words = advise(game)
    is_climbing = not game.goals()[0].is_met() and not words.contains("A gray bay")
    named = if words.contains("Take down the garden") { floor_in(words) } else { none }
    expect named == if is_climbing { floor_to_clear(game, edit rng) } else { none }
  }
}

// The highest bay that can come down without cutting off another.
fn next_to_untie(game: Game) -> Cell? {
  game.tower.layout.bays.keys().sorted_by(cell => -cell.z).first_where(cell => {
    later = game.tower.after(:untie(cell)) catch _ { return false }
    later.layout.bays.all((other, _) => later.can_reach(other))
  })
}

// This is none if the bays can't all come down without lashing another.
fn with_bays_down(take start: Game) -> Game? {
  var game = start
  while not game.tower.layout.bays.is_empty() {
    if refusal(game.tower, :whistle) is none { game.play(:whistle) }
    game.play(:untie(try next_to_untie(game)))
  }

  game
}

test "when the bays are sent up, one can stand there once they're down" (site: Site, seed: u32) {
  var rng = random.new(seed)
  for game in careless_game(site, edit rng) {
    words = advise(game)
    rest = words.cut_text("and stand them").1 else continue
    floor = floor_in(rest) else panic("the floor is missing")
    bare = with_bays_down(game) else panic("the bays can't be untied")
    expect random_move(bare, :lash, [floor], edit rng) is not none
  }
}

// The master's tower at some stage, with a few more rooms and ledges, and every way of lashing a
// bay to it and then another underneath.
fn hanging_games(site: Site, edit rng: Rng) -> List<Game> {
  plan = master.moves_for(site)
  var game = Game(site), games = List<Game>()
  for planned in plan[..rng.below(plan.size)] {
    game.play(planned) catch _ { continue }
    tool = if rng.chance(0.5) { Tool.bedroom } else { Tool.ledge }
    if rng.choice(tools.targets(game.tower, tool)) is some(cell) { game.play(tool.move_at(cell)) }
  }

  bare = with_bays_down(game) else return []
  for cell in tools.targets(bare.tower, :lash) {
    var hung = copy bare
    hung.play(:lash(cell))
    hung.play(:lash(cell.below())) catch _ { continue }
    games.push(hung)
  }

  games
}

test "wherever it says to start untying, a bay can come down and cut off no other" (
  site: Site,
  seed: u32,
) {
  var rng = random.new(seed)
  for game in hanging_games(site, edit rng) {
    words = advise(game)
    start = if words.contains("from the top down") {
      game.tower.layout.bays.map((cell, _) => cell.floor()).max()
    } else {
      floor_in(words.cut_text("starting on").1 else continue)
    }

    var called_down = copy game
    if refusal(game.tower, :whistle) is none { called_down.play(:whistle) }
    expect next_to_untie(called_down)?.floor() == start
  }
}

// The floors of the bays, in each order that gets them all down if the crew is called before each.
fn untying_orders(game: Game) -> List<List<Int>> {
  if game.tower.layout.bays.is_empty() { return [[]] }
  var orders = List<List<Int>>()
  for cell, _ in game.tower.layout.bays {
    var later = copy game
    if refusal(later.tower, :whistle) is none { later.play(:whistle) }
    later.play(:untie(cell)) catch _ { continue }
    for rest in untying_orders(later) { orders.push([cell.floor()] + rest) }
  }

  orders
}

// Checks any order that the advice gives for untying against all the orders that there are.
fn check_order(game: Game) {
  words = advise(game)
  start = words.cut_text("starting on").1
  if start is none and not words.contains("from the top down") { return }

  orders = untying_orders(game)
  expect (start is none) == orders.any(floors => floors == floors.sorted().reversed())
  if start is some(rest) {
    expect floor_in(rest) == orders.map(floors => floors[0]).max()
  }
}

// This game with one more bay, in each place beside, above or below those that it has.
fn with_another_bay(game: Game) -> List<Game> {
  bays = game.tower.layout.bays.keys()
  bays.flat_map(bay => bay.sides() + [bay.above(), bay.below()]).filter_map(cell => {
    var later = copy game
    later.play(:lash(cell)) catch _ { return none }
    later
  })
}

test "it says from the top down just when every bay can come down that way" (seed: u32) {
  // Only these two sites have the poles for three bays, with one of them hung.
  var rng = random.new(seed)
  for game in hanging_games(each(Site.pond, Site.pass), edit rng) {
    for tried in [game] + with_another_bay(game) { check_order(tried) }
  }
}

// The move that the advice asks for on the way up, at any spot that it allows.
fn obedient_move(game: Game, edit rng: Rng) -> Move? {
  words = advise(game)
  if words.contains("Untie the old bays") {
    if refusal(game.tower, :whistle) is none { return :whistle }
    return :untie(try next_to_untie(game))
  }

  (tool, floors) = try request(game, words)
  random_move(game, tool, floors, edit rng)
}

test "following the advice upward never comes back to the same tower" (site: Site, seed: u32) {
  var rng = random.new(seed)
  states = careless_game(site, edit rng)
  var game = copy states[rng.below(states.size)], seen = List<Layout>()
  for _ in 0..40 {
    move = obedient_move(game, edit rng) else break
    if move != :whistle { seen.push(game.tower.layout) }
    game.play(move)
    expect not seen.has(game.tower.layout)
  }
}

test "after the bell, it says to untie only when that leaves nothing to build" (
  site: Site,
  seed: u32,
) {
  var rng = random.new(seed)
  for game in careless_game(site, edit rng) {
    if not game.goals().any(goal => goal.aim == :bell and goal.is_met()) { continue }
    (words, bare) = (advise(game), with_bays_down(game))
    says_to_untie = words.contains("Untie it") or words.contains("untie every bay")
    if not says_to_untie and not words.contains("more residents") { continue }
    if says_to_untie { expect bare is not none }
    goals = (bare else continue).goals()
    unmet = goals.filter(goal => not goal.is_met()).map(goal => goal.aim)
    expect unmet.has(:residents) == not says_to_untie
    if says_to_untie {
      expect unmet.has(:lanterns) == words.contains("once every lantern")
    }
  }
}
