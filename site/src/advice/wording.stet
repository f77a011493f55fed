// Every line of advice. It's all been chosen already, so nothing here looks at the tower.
import ../rules/tools { Tool }
import ./choice { Advice }
import ./untying { Order }
import ./way_up { Step }

pub fn line(advice: Advice, in_hand: Tool) -> Text {
  match advice {
    :turn_the_tower => "Every spot for that is out of sight. Drag sideways to turn the tower."
    :rejoin_gray_bay =>
      "A gray bay is cut off, and its poles with it. Lash a way back to it, or undo."
    :climb(step, is_garden_in_the_way) => {
      warning = if is_garden_in_the_way { "A garden carries nothing. " } else { "" }
      warning + describe_step(step, in_hand)
    }
    :add_homes =>
      "You need more residents. Add bedrooms, with gardens beside them and bells nearby."
    :free_boxed_in_bay =>
      "A bay is boxed in, and untying would cut it off. Lash another way to it, or undo."
    :let_residents_in(bedrooms, order, has_loose_lantern) => {
      waiting = bedrooms.with_noun("bedroom", "bedrooms")
      when = if has_loose_lantern { ", once every lantern is caught" } else { "" }
      "Scaffolding is keeping {waiting} empty. Untie it{describe_order(order)}{when}."
    }
    :catch_lanterns => "Catch each lantern by building where it hangs. A room can jut one cell farther on each floor."
    :fetch_poles => "Now untie every bay, and bring the poles home."
    :finished => "The tower is finished. Keep building if you like, or choose another site."
  }
}

fn describe_step(step: Step, in_hand: Tool) -> Text {
  match step {
    :first_bay if in_hand != :lash =>
      "Everything is built from scaffolding. Choose Lash bay, to see where a bay can go."
    :first_bay =>
      "Everything is built from scaffolding. Choose a marked spot, and lash a bay there."
    :first_bedroom => "Choose Bedroom, and put one next to the bay."
    :bell_loft => "You've reached the clouds! Put a bell loft up here."
    :room(floor) => "Put a room on floor {floor}, within reach of a bay."
    :take_down_garden(floor) => "Take down the garden on floor {floor}, and put a room there."
    :lower_room(floor) => "Put a room on floor {floor}, where another can go on top of it."
    :stand_bay(floor) =>
      "Stand a bay on floor {floor}. The builders get there by the stairs inside."
    :stack_bay(floor) => "Stack another bay on top, to reach floor {floor}."
    :restack(floor) =>
      "You're out of poles. Untie a bay on floor {floor}, and stack it on another to get higher."
    :ledge(floor) => "You're out of poles. Build a ledge on floor {floor}, to stand them on next."
    :find_rock => "You're out of poles, and no ledge would last here. Look for rock to stand on, and build a room beside it."
    :move_up(floor, order) =>
      "Untie the old bays{describe_order(order)}, and stand them on floor {floor}."
    :no_way_up => "I see no way up from here. Use Undo, and try another way."
  }
}

fn describe_order(order: Order) -> Text {
  match order {
    :top_down => " from the top down"
    :starting_on(floor) => ", starting on floor {floor}"
  }
}
