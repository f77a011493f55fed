// Chooses what the player should do next, which is how the page teaches the game. wording.stet puts
// that into words.
import ../rules/game { Game }
import ../rules/residents
import ./untying { Order }
import ./way_up { Step }

pub type Advice =
  | turn_the_tower
  | rejoin_gray_bay
  | climb(step: Step, is_garden_in_the_way: Bool)
  | add_homes
  | free_boxed_in_bay
  | let_residents_in(bedrooms: Int, order: Order, has_loose_lantern: Bool)
  | catch_lanterns
  | fetch_poles
  | finished

// A gray bay comes first, and then the first goal that isn't met.
pub fn for_game(game: Game) -> Advice {
  (tower, layout) = (game.tower, game.tower.layout)
  if way_up.has_gray_bay(tower) { return :rejoin_gray_bay }

  goal = game.goals().first_where(goal => not goal.is_met()) else return :finished
  match goal.aim {
    :bell => {
      step = way_up.toward_clouds(tower, game.site.cloud_floor)
      :climb(step, way_up.is_garden_in_the_way(layout, step))
    }
    :residents if residents.capacity(layout) < goal.need => :add_homes
    :residents => {
      order = untying.order_for(tower) else return :free_boxed_in_bay
      has_loose_lantern = not game.loose_lanterns().is_empty()
      :let_residents_in(residents.waiting_bedrooms(layout), order, has_loose_lantern)
    }
    :lanterns => :catch_lanterns
    :poles => if untying.order_for(tower) is none { :free_boxed_in_bay } else { :fetch_poles }
  }
}

// Any other advice waits while every spot for the tool in hand is out of sight.
pub fn for_view(advice: Advice, are_targets_hidden: Bool) -> Advice {
  if are_targets_hidden { :turn_the_tower } else { advice }
}
