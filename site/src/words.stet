// What the page says about sites, tools, moves and goals.
import ./rules/cell { Cell }
import ./rules/game { Aim, Goal }
import ./rules/layout { Piece }
import ./rules/residents { capacity }
import ./rules/sites { Site }
import ./rules/tools { Tool }
import ./rules/tower { Refusal, Tower }

const builder_names = ["Mei", "Bo", "Tam"]

pub table blurb(site: Site) -> Str {
  :meadow => "Learn to leapfrog, under low clouds."
  :pond   => "Lean out over the water for stray lanterns."
  :pass   => "Most floors are too windy for a ledge."
  :rocks  => "Too wild for ledges. Climb from rock to rock."
  :moon   => "Two bays, and a long night."
}

pub table tool_name(tool: Tool) -> Str {
  :lash      => "Lash bay"
  :untie     => "Untie"
  :bedroom   => "Bedroom"
  :garden    => "Garden"
  :bell_loft => "Bell loft"
  :ledge     => "Ledge"
  :take_down => "Take down"
}

pub table tool_hint(tool: Tool) -> Str {
  :lash      => "4 poles on the ground, a ledge or another bay, and 6 hung from a wall"
  :untie     => "Takes a bay down, and returns its poles to the yard"
  :bedroom   => "Someone moves in once no bay is outside its windows"
  :garden    => "Each bedroom beside it draws one more resident. It can't carry anything"
  :bell_loft => "Each bedroom within two cells draws one more resident"
  :ledge     => "A footing for bays, with a door to the stairs"
  :take_down => "Removes a room or a ledge that nobody lives in and nothing needs"
}

table piece_name(piece: Piece) -> Str {
  :bedroom   => "bedroom"
  :garden    => "garden"
  :bell_loft => "bell loft"
  :ledge     => "ledge"
}

fn piece_at(tower: Tower, cell: Cell) -> Text {
  "the {piece_name(tower.layout.pieces[cell])} on floor {cell.floor()}"
}

// Says what a move would do, or why it isn't allowed.
pub fn label(tower: Tower, tool: Tool, cell: Cell) -> Text {
  later = tower.after(tool.move_at(cell)) catch refusal { return explain(refusal, tower) }
  job = match tool {
    :lash => {
      bay = later.layout.bays[cell]
      verb = if bay == :hung { "Hang" } else { "Stand" }
      "{verb} a bay on floor {cell.floor()}: {bay.poles} poles"
    }
    :untie => "Untie the bay on floor {cell.floor()}: {tower.layout.bays[cell].poles} poles back"
    :take_down => "Take down {piece_at(tower, cell)}{worth(tower, later)}"
    :bedroom | :garden | :bell_loft | :ledge =>
      "{tool_name(tool)} on floor {cell.floor()}{worth(tower, later)}"
  }

  job + warning(tower, later, tool)
}

// How the count of residents would change, if every bay were down.
fn worth(tower: Tower, later: Tower) -> Text {
  change = capacity(later.layout) - capacity(tower.layout)
  if change == 0 { return "" }
  ": room for {change.abs()} {if change > 0 { "more" } else { "fewer" }}"
}

fn warning(tower: Tower, later: Tower, tool: Tool) -> Text {
  cuts_off_bay =
    later.layout.bays.any((bay, _) => tower.can_reach(bay) and not later.can_reach(bay))
  if not cuts_off_bay { return "" }
  ", but it cuts off {if tool == :untie { "another" } else { "a" }} bay"
}

pub fn explain(refusal: Refusal, tower: Tower) -> Text {
  match refusal {
    :occupied => "Something is already there."
    :in_yard => "The yard has to stay clear for the poles."
    :nothing_to_lash_to => "A bay needs ground, a ledge or a bay under it, or a wall beside it."
    :short_of_poles(needed) =>
      "That takes {needed} poles, and the yard has {tower.spare_poles}. Untie a bay."
    :no_way_up | :off_grid => "The builders can't get there. They need a bay or a ledge next to it."
    :out_of_reach =>
      "Out of reach. It needs a bay close by on this floor, that builders can climb to."
    :cuts_off_bays => "That would cut off every bay that reaches it. Lash one on the yard's side."
    :nothing_to_hold(:ledge) => "A ledge needs a wall to jut from."
    :nothing_to_hold(_) => "A room sits on ground or walls, or juts from a room that does."
    :has_footing => "A bay can already stand there."
    :in_gale => "No ledge would survive the gale on this floor."
    :no_bay => "There's no bay there."
    :carries_bay => "The bay above stands on this one."
    :no_piece => "There's nothing there to take down."
    :lived_in => "Someone lives there. Lash a bay outside a window to empty it."
    :has_bay_on_it => "A bay is on this ledge. Untie it first."
    :holds_piece(cell) => "It holds up {piece_at(tower, cell)}."
    :holds_bay(_) => "A bay hangs from it. Untie that first."
    :strands(builder) => "That would strand {builder_names[builder]}. Call the crew down first."
    :crew_is_down => "The crew is already in the yard."
    :bays_are_down => "There are no bays to untie."
  }
}

pub table goal_name(aim: Aim) -> Str {
  :bell      => "Bell in the clouds"
  :residents => "Residents"
  :lanterns  => "Lanterns caught"
  :poles     => "Poles home"
}

pub fn progress(goal: Goal) -> Text {
  if goal.aim == :bell { "floor {goal.need}" } else { "{goal.have} / {goal.need}" }
}
