// Which price corrections are too small to be worth issuing, and what's followed without them.
import ./circles { Order }
import ./group { Group }
import ./guarantees
import ./money { Units }
import ./shares { Weight }

// A circle's prices are solved together, so every correction within one is issued.
pub fn is_waived(group: Group, order: Order, seller: Size, buyer: Size, amount: Units) -> Bool {
  claim result == is_too_small(group, order, seller, buyer, amount)

  amount.abs() < group.minimum and order.turns[seller] != order.turns[buyer]
}

// Returns how much of a customer's share of passed-through costs reaches it, if its correction is
// waived. Its invoices carry anything from nothing to all that they billed. A refund, or a cost
// beyond that, needs the correction to carry it.
pub fn still_followed(costs: Units, billed: Weight, waived: Units) -> Int {
  claim result == guarantees.left_to_follow(costs, billed, waived)

  // The customer can't mark up a cost that it paid, and has no more passed through than it was due.
  claim if costs >= 0 { min(costs, billed) <= result <= costs }

  // A refund that's followed leaves it no more to mark up than if its credit had been issued.
  claim if costs < 0 and waived < 0 { result == 0 or billed - result <= billed + waived - costs }

  if costs < 0 { return min(costs - min(waived, 0), 0) }
  if costs > billed { return max(costs - max(waived, 0), billed) }
  costs
}

// The rule that claims go by. `guarantees.is_to_be_waived` says the same of an outcome, which knows
// companies by name.
pub spec fn is_too_small(group: Group, order: Order, seller: Int, buyer: Int, amount: Int) -> Bool {
  -group.minimum < amount < group.minimum and order.turns.get(seller) != order.turns.get(buyer)
}

// A buyer's share of a seller's price change, if that's waived.
pub spec fn waived(group: Group, order: Order, seller: Int, change: Int, buyer: Int) -> Int {
  share = group.share(seller, change, buyer)
  if is_too_small(group, order, seller, buyer, share) { share } else { 0 }
}

pub spec fn issued(group: Group, order: Order, seller: Int, change: Int, buyer: Int) -> Int {
  group.share(seller, change, buyer) - waived(group, order, seller, change, buyer)
}

// What reaches a buyer of the passed-through costs that a seller carries.
pub spec fn followed(
  group: Group,
  order: Order,
  seller: Int,
  carried: Int,
  change: Int,
  buyer: Int,
) -> Int {
  guarantees.followed(group, seller, carried, buyer, waived(group, order, seller, change, buyer))
}

// These two are a buyer's totals, if every member shares out its amounts.
pub spec fn all_issued(group: Group, order: Order, changes: [Units], buyer: Int) -> Int {
  opaque
  range_list(0, group.members.size)
    .sum(seller => issued(group, order, seller, changes.get(seller) else 0, buyer))
}

pub spec fn all_followed(
  group: Group,
  order: Order,
  carried: [Units],
  changes: [Units],
  buyer: Int,
) -> Int {
  opaque
  range_list(0, group.members.size).sum(seller => {
    followed(group, order, seller, carried.get(seller) else 0, changes.get(seller) else 0, buyer)
  })
}
