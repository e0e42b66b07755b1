// Which price corrections are too small to be worth issuing, and what's followed without them.
import ./circles { Order }
import ./group { Group }
import ./money { Units }
import ./shares { Weight }

// A circle's prices are solved together, so every correction within one is issued.
pub fn is_waived(group: Group, order: Order, seller: Size, buyer: Size, amount: Units) -> Bool {
  amount.abs() < group.minimum and order.turns[seller] != order.turns[buyer]
}

// Returns how much of a customer's share of passed-through costs reaches it, if its correction is
// waived. Its invoices carry anything from nothing to all that they billed. A refund, or a cost
// beyond that, needs the correction to carry it.
pub fn still_followed(costs: Units, billed: Weight, waived: Units) -> Int {
  if costs < 0 { return min(costs - min(waived, 0), 0) }
  if costs > billed { return max(costs - max(waived, 0), billed) }
  costs
}
