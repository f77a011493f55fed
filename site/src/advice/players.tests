// What the advice's tests share: players who read its words, and the games that they play. They
// work their moves out apart from the advice's own searches.
import random { Rng }
import ../rules/cell { Cell }
import ../rules/game { Game }
import ../rules/master
import ../rules/sites { Site }
import ../rules/tools { Tool, refusal }
import ../rules/tower { Move }
import ./choice
import ./wording

// The line of advice for a game, with Lash bay in hand.
pub fn advise(game: Game) -> Text { wording.line(choice.for_game(game), :lash) }

// The way up Heron Meadow, as far as a bay in the clouds.
pub const up_the_meadow: List<Move> = [
  :lash(Cell(1, 0, 0)), :install(:bedroom, Cell(0, 0, 0)),
  :lash(Cell(1, 0, 1)), :install(:bedroom, Cell(0, 0, 1)),
  :lash(Cell(1, 0, 2)), :install(:bedroom, Cell(0, 0, 2)),
  :install(:ledge, Cell(0, 1, 2)),
  :untie(Cell(1, 0, 2)), :untie(Cell(1, 0, 1)), :untie(Cell(1, 0, 0)),
  :lash(Cell(0, 1, 2)), :lash(Cell(0, 1, 3)), :install(:bedroom, Cell(0, 0, 3)),
  :lash(Cell(0, 1, 4)),
]

const digits = ascii_set("0123456789")

// The floor that a line of advice names, if it names one.
pub fn floor_in(words: Str) -> Int? {
  rest = try words.cut_text("floor ").1
  rest[..rest.skip(0, digits)].to_int()
}

// The tool that a line of advice says to use now on the way up, and the floors that it means.
pub fn request(game: Game, words: Str) -> (Tool, List<Int>)? {
  top = game.top_floor() + 4
  floors = if floor_in(words) is some(floor) { [floor] } else { List.filled_by(top, z => z + 1) }
  if words.contains("Untie the old bays") { return none }
  if words.contains("Take down") { return (Tool.take_down, floors) }
  if words.contains("Untie a bay") { return (Tool.untie, floors) }
  if words.contains("bell loft") {
    return (Tool.bell_loft, floors.filter(floor => floor >= game.site.cloud_floor))
  }

  if words.contains("a ledge") { return (Tool.ledge, floors) }
  if words.contains("a room") or words.contains("Bedroom") { return (Tool.bedroom, floors) }
  if words.contains(" a bay") or words.contains("another bay") { return (Tool.lash, floors) }
  none
}

// This tries every cell over the island, and doesn't rely on the marked spots.
pub fn random_move(game: Game, tool: Tool, floors: [Int], edit rng: Rng) -> Move? {
  var moves = floors.flat_map(floor => List.filled_by(121, i => {
    tool.move_at(Cell(i % 11 - 5, i / 11 - 5, floor - 1))
  }))

  rng.shuffle(edit moves)
  moves.first_where(move => refusal(game.tower, move) is none)
}

// Every state of a careless game. It copies some of the master's moves, with slips, and then mixes
// what the advice asks for with moves of its own.
pub fn careless_game(site: Site, edit rng: Rng) -> List<Game> {
  var game = Game(site), states: List<Game> = [Game(site)]
  plan = master.moves_for(site)
  copied = [0, rng.below(plan.size), plan.size][rng.below(3)]
  forgetfulness = rng.float()
  for planned in plan[..copied] {
    if planned is :install(:garden, _) and rng.chance(forgetfulness) { continue }
    move = if planned is :install(_, cell) and rng.chance(0.03) {
      Move.install(:garden, cell)
    } else {
      planned
    }

    game.play(move) catch _ { continue }
    states.push(game)
  }

  for _ in 0..40 {
    near = rng.choice(game.tower.layout.bays.keys())?.z else 0
    whim: (Tool, List<Int>) = (Tool.all[rng.below(Tool.all.size)], [near + 1, near + 2])
    (tool, floors) = if rng.chance(0.5) { request(game, advise(game)) else whim } else { whim }
    game.play(random_move(game, tool, floors, edit rng) else continue)
    states.push(game)
  }

  states
}

// The highest bay that can come down without cutting off another.
pub fn next_to_untie(game: Game) -> Cell? {
  game.tower.layout.bays.keys().sorted_by(cell => -cell.z).first_where(cell => {
    later = game.tower.after(:untie(cell)) catch _ { return false }
    later.layout.bays.all((other, _) => later.can_reach(other))
  })
}

// This is none if the bays can't all come down without lashing another.
pub fn with_bays_down(take start: Game) -> Game? {
  var game = start
  while not game.tower.layout.bays.is_empty() {
    if refusal(game.tower, :whistle) is none { game.play(:whistle) }
    game.play(:untie(try next_to_untie(game)))
  }

  game
}
