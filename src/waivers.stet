// Which price corrections are too small to be worth issuing.
import ./circles { Order }
import ./group { Group }
import ./money { Units }

// A circle's prices are solved together, so every correction within one is issued.
pub fn is_waived(group: Group, order: Order, seller: Size, buyer: Size, amount: Units) -> Bool {
  amount.abs() < group.minimum and order.turns[seller] != order.turns[buyer]
}
