// The order in which the bays can come down one at a time, if the crew is called down before each.
// A bay has to wait while it carries another, or is the only way to one. Untie all plays no part.
import ../rules/cell { Cell }
import ../rules/tower { Tower }

// An order is top down if it never goes back to a higher floor. Failing that, this is the highest
// floor that an order can start on.
pub type Order = top_down | starting_on(floor: Int)

// This is none if some bay would be left, whatever the order.
pub fn order_for(tower: Tower) -> Order? {
  top = tower.layout.top_bay() else return :top_down
  var best: Order? = none
  for bay in tower.layout.bays.keys().sorted_by(cell => -cell.z) {
    // Once one order is known, only a top-down one is better, and that has to start at the top.
    if best is not none and bay.z < top.z { break }
    later = after_untying(tower, bay) else continue
    rest = order_for(later) else continue
    if bay.z == top.z and rest == :top_down { return :top_down }
    best = :starting_on(bay.floor())
  }

  best
}

// The tower once the crew has been called down and this bay untied, if it can be.
fn after_untying(tower: Tower, bay: Cell) -> Tower? {
  // The whistle is refused only if the crew is down already.
  ready = tower.after(:whistle) catch _ { tower }
  ready.after(:untie(bay)) catch _ { none }
}
