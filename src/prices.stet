// Works out one member's price change, given what its suppliers have passed on to it.
part proofs/prices

import ./group { Member }
import ./guarantees
import ./margins { Books }
import ./money { Units, fit }
import ./pass_through
import ./shares

// Returns a member's price change, once its suppliers have added `charged` to its costs.
pub fn wanted_change(member: Member, passed_through: Units, charged: i128) -> Units {
  claim if succeeds { is_wanted(member, passed_through, charged, result) }

  costs = fit(member.books.costs + charged)
  price_change(member, Books { sales: member.books.sales, costs, passed_through })
}

// Returns what a member with these books has to add to its invoices. Its customers bear the same
// part of its adjustment as of its passed-through costs, and the ledger leaves the rest with the
// parent.
fn price_change(member: Member, books: Books) -> Units {
  // A member that's within its range keeps its prices.
  claim if succeeds and member.range is some(range) and range.holds(books) { result == 0 }
  claim if succeeds and member.range is none { result == 0 }
  claim if succeeds { result >= -member.billed }

  // A change gives its customers no passed-through costs to mark up.
  claim if succeeds and result != 0 and books.sales == member.books.sales {
    carried = pass_through.exact_part(member, books.passed_through)
    guarantees.leaves_nothing_to_mark_up(member, books.costs, books.passed_through, carried, result)
  }

  // Nor does it take any margin from them, if its refund is passed on.
  claim if succeeds and books.sales == member.books.sales {
    carried =
      pass_through.exact_part(member, books.passed_through) + refund_passed_on(member, books)
    is_carried(member, books.passed_through, carried, result, false)
      and (result == 0
        or (guarantees.leaves_nothing_to_mark_up(
          member, books.costs, books.passed_through, carried, result,
        )
          and guarantees.takes_no_margin_away(
            member, books.costs, books.passed_through, carried, result,
          )))
  }

  range = member.range else return 0
  if member.customers.is_empty() { return 0 }
  proof part_is_for_own_costs(member, books, range.price_gap(books))
  proof refund_moves_no_margin(member, books, range.price_gap(books))
  customers_part = member.customers_part(range.price_gap(books))
  fit(max(customers_part, -largest_credit(member, books.passed_through)))
}

// A credit stops short of the passed-through costs in the invoices, which the customers still owe.
pub fn largest_credit(member: Member, passed_through: Units) -> Int {
  max(member.billed - pass_through.internal_part(member, passed_through), 0)
}

// Returns how much of a member's internal sales is passed-through cost, once it has changed its
// prices. It's negative for a refund.
pub fn amount_carried(
  member: Member,
  passed_through: Units,
  charged: i128,
  with_refund: Bool,
) -> Units {
  costs = fit(member.books.costs + charged)
  if passed_through >= 0 or not with_refund {
    return pass_through.internal_part(member, passed_through)
  }

  refund_passed_on(member, Books { sales: member.books.sales, costs, passed_through })
}

// What a credit can't carry goes to the parent, so that much of a refund never reaches customers.
fn refund_passed_on(member: Member, books: Books) -> Units {
  range = member.range else return 0
  cut_off = max(-member.billed - member.customers_part(range.price_gap(books)), 0)
  Units(min(pass_through.refund_part(member, books.passed_through) + cut_off, 0))
}

// A member's change suits it if it passes on its refund, and in a circle if it holds that back.
pub spec fn is_wanted(member: Member, passed_through: Units, charged: Int, change: Int) -> Bool {
  opaque
  costs = Units.of(member.books.costs + charged) else return false
  part = pass_through.exact_part(member, passed_through)
  carried =
    part + refund_passed_on(member, Books { sales: member.books.sales, costs, passed_through })
  is_carried(member, passed_through, carried, change, false)
    and (change == 0
      or (is_justified(member, passed_through, charged, carried, change, false)
        and is_justified(member, passed_through, charged, part, change, true)))
}

// A member carries its customers' part of its costs or of its refund. Only a circle holds a refund
// back, and only a credit of all that was billed makes one smaller.
pub spec fn is_carried(
  member: Member,
  passed_through: Int,
  carried: Int,
  change: Int,
  is_in_circle: Bool,
) -> Bool {
  part = pass_through.exact_part(member, passed_through)
  refund = pass_through.exact_refund(member, passed_through)
  carried == part + refund
    or if is_in_circle {
      carried == part
    } else {
      change == -member.billed and refund < carried <= 0
    }
}

// A member may change its prices by `amount`, once its suppliers have added `charged` to its costs.
pub spec fn is_justified(
  member: Member,
  passed_through: Int,
  charged: Int,
  carried: Int,
  amount: Int,
  may_hold_back: Bool,
) -> Bool {
  opaque

  claim if result { member.range is not none and amount >= -member.billed }

  range = member.range else return false
  costs = member.books.costs + charged
  not margins.is_within(range, member.books.sales, costs, passed_through)
    and amount >= -member.billed
    and guarantees.leaves_nothing_to_mark_up(member, costs, passed_through, carried, amount)
    and ((may_hold_back and passed_through < 0 and carried == 0)
      or guarantees.takes_no_margin_away(member, costs, passed_through, carried, amount))
}
