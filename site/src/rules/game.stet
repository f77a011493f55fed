// One game: a site, the moves that have been made there, and how near it is to being finished.
import ./cell { Cell }
import ./residents { head_count }
import ./rulebook { is_fair, is_outcome }
import ./sites { Site }
import ./tower { Move, Refusal, Tower }

// Each of `moves` is a step to save or undo. `move_count` is what the player is scored on.
pub type Game {
  pub readonly site: Site,
  pub readonly tower: Tower,
  pub readonly moves: List<Move>,
  pub readonly move_count: Int,
}
  // A site's poles are all that a game there ever has.
  claim @tower.total_poles == @site.poles
  // The gale is always the site's own.
  claim @tower.gale_floors == @site.gale_floors()

pub fn Game.new(site: Site) -> Game {
  claim result.site == site and result.moves.is_empty() and result.move_count == 0
  claim result.tower.layout.pieces.is_empty() and result.tower.layout.bays.is_empty()

  Game { site, tower: Tower(site.plot()), moves: [], move_count: 0 }
}

pub fn Game.play(edit self, move: Move) fails Refusal {
  claim succeeds == is_fair(old @tower, move)

  // A move that's refused changes nothing.
  claim if fails { identical(self, old self) } else { @moves == old @moves + [move] }

  // One that's accepted is made, on this game's tower.
  claim if succeeds {
    is_outcome(old @tower.layout, move, @tower.layout) and @site == old @site
  }

  // Untie all counts once for each bay, and any other move counts once.
  claim if succeeds and move == :untie_all {
    @move_count == old @move_count + old @tower.layout.bays.size
  }

  claim if succeeds and move != :untie_all { @move_count == old @move_count + 1 }

  // No move is free, so none can be used to cheat a record.
  claim if succeeds { @move_count > old @move_count }

  count = if move == :untie_all { @tower.layout.bays.size } else { 1 }
  @tower = @tower.after(move)
  @moves.push(move)
  @move_count += count
}

pub type Aim = bell | residents | lanterns | poles

pub data Goal { aim: Aim, have: Int, need: Int }

pub fn Goal.is_met(self) -> Bool { @have >= @need }

pub fn Game.goals(self) -> List<Goal> {
  // The page lists these, and it has one count of residents, which is the true one.
  claim result.filter(goal => goal.aim == :residents)
    == [Goal { aim: :residents, have: head_count(@tower.layout), need: @site.residents_wanted }]

  // A goal is ticked just when it's been achieved, and none that's still to do is left off.
  claim every goal in result { (goal.have >= goal.need) == is_achieved(self, goal.aim) }
  claim every aim: Aim {
    is_achieved(self, aim) or any goal in result { goal.aim == aim }
  }

  prove (@tower.spare_poles >= @tower.total_poles) == @tower.layout.bays.is_empty()
  lanterns = @site.lanterns().size
  goals: List<Goal> = [
    Goal { aim: :bell, have: @highest_bell_floor(), need: @site.cloud_floor },
    Goal {
      aim: :residents,
      have: residents.population(@tower.layout),
      need: @site.residents_wanted,
    },
    Goal { aim: :lanterns, have: lanterns - @loose_lanterns().size, need: lanterns },
    Goal { aim: :poles, have: @tower.spare_poles, need: @tower.total_poles },
  ]

  goals.filter(goal => goal.need > 0)
}

pub fn Game.is_finished(self) -> Bool {
  claim result == every aim: Aim { is_achieved(self, aim) }

  @goals().all(goal => goal.is_met())
}

pub fn Game.loose_lanterns(self) -> List<Cell> {
  claim result.is_empty() == is_achieved(self, :lanterns)

  @site.lanterns().filter(cell => not @tower.layout.pieces.has(cell))
}

// The floor of the clouds, or of the highest piece if the tower has gone past them.
pub fn Game.top_floor(self) -> Int {
  max(@tower.layout.pieces.map((cell, _) => cell.floor()).max() else 0, @site.cloud_floor)
}

// This is 0 if there's no bell.
fn Game.highest_bell_floor(self) -> Int {
  claim (result >= @site.cloud_floor) == is_achieved(self, :bell)

  bells = @tower.layout.pieces.filter((_, piece) => piece == :bell_loft)
  bells.map((cell, _) => cell.floor()).max() else 0
}

// What a site asks for, as README.md gives it. This looks at the tower itself, and not at the
// goals' figures.
spec fn is_achieved(game: Game, aim: Aim) -> Bool {
  (site, layout) = (game.site, game.tower.layout)
  match aim {
    :bell => any cell, piece in layout.pieces {
      piece == :bell_loft and cell.z + 1 >= site.cloud_floor
    }
    :residents => head_count(layout) >= site.residents_wanted
    :lanterns => every cell in site.lanterns() { layout.pieces.has(cell) }
    :poles => layout.bays.is_empty()
  }
}
