// The advice after the bell is hung.
import random
import ../rules/cell { Cell }
import ../rules/examples { game_after }
import ../rules/master
import ../rules/sites { Site }
import ./players { advise, careless_game, up_the_meadow, with_bays_down }

fn after_the_first_bell() -> Game {
  var game = game_after(:meadow, up_the_meadow)
  game.play(:install(:bell_loft, Cell(0, 0, 4)))
  for z in reverse 2..=4 { game.play(:untie(Cell(0, 1, z))) }
  game
}

test "the bay that's needed for more homes stays up until there are enough" {
  var game = after_the_first_bell()
  expect residents.population(game.tower.layout) == 6
  game.play(:lash(Cell(1, 0, 0)))
  expect residents.population(game.tower.layout) == 5
  more_homes = "You need more residents. Add bedrooms, with gardens beside them and bells nearby."
  expect advise(game) == more_homes

  game.play(:install(:bedroom, Cell(1, 1, 0)))
  expect advise(game) == more_homes
  game.play(:install(:bedroom, Cell(1, -1, 0)))
  expect residents.population(game.tower.layout) == 5
  expect advise(game) == "Scaffolding is keeping 3 bedrooms empty. Untie it from the top down."
  game.play(:untie(Cell(1, 0, 0)))
  expect residents.population(game.tower.layout) == 8 and game.is_finished()
}

test "the bay that's needed for the last lantern stays up until it's caught" {
  var game = Game(:moon)
  for move in master.moves_for(:moon) {
    if move is not :install(:garden, _) { game.play(move) }
  }

  expect advise(game).starts_with("Catch each lantern")
  game.play(:lash(Cell(1, 0, 2)))
  game.play(:lash(Cell(1, 0, 3)))
  expect advise(game).ends_with("Untie it from the top down, once every lantern is caught.")
  game.play(:install(:garden, Cell(2, -1, 3)))
  expect game.loose_lanterns().size == 1
}

test "it doesn't say to untie for the residents if that would cut off a bay" {
  var game = after_the_first_bell()
  for z in 0..3 { game.play(:lash(Cell(1, 1, z))) }
  for cell in Cell(1, 1, 0).sides() { game.play(:install(:garden, cell)) }
  game.play(:install(:bedroom, Cell(1, 0, 1)))
  expect residents.population(game.tower.layout) == 7
  expect advise(game)
    == "A bay is boxed in, and untying would cut it off. Lash another way to it, or undo."
}

test "after the bell, it says to untie only when that leaves nothing to build" (
  site: Site,
  seed: u32,
) {
  var rng = random.new(seed)
  for game in careless_game(site, edit rng) {
    if not game.goals().any(goal => goal.aim == :bell and goal.is_met()) { continue }
    (words, bare) = (advise(game), with_bays_down(game))
    says_to_untie = words.contains("Untie it") or words.contains("untie every bay")
    if not says_to_untie and not words.contains("more residents") { continue }
    if says_to_untie { expect bare is not none }
    goals = (bare else continue).goals()
    unmet = goals.filter(goal => not goal.is_met()).map(goal => goal.aim)
    expect unmet.has(:residents) == not says_to_untie
    if says_to_untie {
      expect unmet.has(:lanterns) == words.contains("once every lantern")
    }
  }
}
