// Settles one circle, which may be a member by itself. That decides how much of each member's
// internal sales is passed-through cost, which it's said to carry, and what it adds to its prices.
import ./circle_prices { Pricing }
import ./circles
import ./group { Group, Member }
import ./money { Units }
import ./pass_through
import ./prices { amount_carried, is_carried, is_justified }

pub data Settlement { carried: List<Units>, changes: List<Units>, is_solved: Bool }

// What comes of one try at passing on a circle's refunds.
type Attempt =
  | solved(Settlement)
  | cut_short(members: List<Size>)  // Their credits are too small to carry their refunds.
  | unsolved

// A circle's prices depend on its passed-through costs, and how much of those its invoices can
// carry depends on whether its prices change. So it's settled in the first of these ways that
// works:
// 1. With new prices, and every refund passed on, apart from those that have to be held back.
// 2. With new prices, if there's no refund left to pass on.
// 3. With its prices as they were billed.
//
// `reached` and `charged` are what the suppliers outside it have added to each member's
// passed-through costs, and to its costs.
pub fn settle(group: Group, circle: [Size], reached: [i128], charged: [i128]) -> Settlement {
  proved require circles.are_distinct_members(group, circle)
  proved require reached.size == group.members.size, charged.size == group.members.size

  claim if succeeds { result.suits(group, circle, reached, charged) }

  // These are the amounts with no refund passed on. If they never come to rest, prices can only
  // change if a refund cancels them.
  in_full = pass_through.in_full(group, circle, reached, refunders: Set())
  has_come_to_rest = in_full is not none
  carried = in_full else pass_through.at_kept_prices(group, circle, reached)
  marked = pass_through.marked_in(group, circle, reached, carried)

  var held_back = Set<Size>()
  while marked.any((member, costs) => costs < 0 and not held_back.has(member)) {
    invariant circle.size != 1 or held_back.is_empty()

    match try_refunds(group, circle, reached, charged, held_back) {
      :solved(settlement) => return settlement
      :cut_short(members) => held_back.extend(members)
      :unsolved => return keep_prices(group, circle, reached, charged, carried)
    }
  }

  pricing = Pricing { group, circle, marked, charged }
  if has_come_to_rest and pricing.solve(circles.zeros(circle)) is :workable(changes) {
    return Settlement { carried, changes, is_solved: true }
  }

  keep_prices(group, circle, reached, charged, carried)
}

// Tries to settle a circle in which every member passes its refund on, unless it's `held_back`. A
// credit that's cut short passes on less, which only a member by itself can do, since in a circle
// that would change the prices that decided the cut.
fn try_refunds(
  group: Group,
  circle: [Size],
  reached: [i128],
  charged: [i128],
  held_back: Set<Size>,
) -> Attempt {
  proved require circles.are_distinct_members(group, circle),
    circle.size != 1 or held_back.is_empty()
  proved require reached.size == group.members.size, charged.size == group.members.size

  claim if succeeds { result.suits(group, circle, reached, charged) }

  refunders = Set.of(circle).difference(held_back)
  in_full = pass_through.in_full(group, circle, reached, refunders) else return :unsolved
  marked = pass_through.marked_in(group, circle, reached, in_full)
  pricing = Pricing { group, circle, marked, charged }

  // Prices that fell from where they are would stop a few cents short, as profits are rounded up.
  // So they start with the refunds credited, unless they needn't change at all.
  start = if pricing.needs_no_change() {
    circles.zeros(circle)
  } else {
    in_full.map(amount => Units(min(amount, 0)))
  }

  // Credits that feed on each other still show whose is cut short, and they may stop once that
  // member's refund is held back.
  prices = pricing.solve(start)
  :workable(changes) | :feeding(changes) = prices else return :unsolved
  from_circle = circles.shares_within(group, circle, changes)
  carried = circle.map(at => {
    amount_carried(group.members[at], marked[at], charged[at] + from_circle[at], refunders.has(at))
  })

  if circle.size > 1 and carried != in_full {
    return :cut_short(circles.members_that_differ(circle, carried, in_full))
  }

  proof circles.none_from_itself(group, circle, in_full)
  proof circles.none_from_itself(group, circle, carried)

  prove every position in circle {
    marked[position] == pass_through.marked_with(group, circle, reached, carried, position)
  }

  prove every at, position in circle {
    member = group.members[position]
    total = charged[position] + circles.total_share(group, circle, changes, position)
    is_settled(member, marked[position], carried[at], changes[at], circle.size, true)
      and (changes[at] == 0
        or is_justified(member, marked[position], total, carried[at], changes[at], circle.size > 1))
  }

  if prices is :feeding(_) { return :unsolved }
  :solved(Settlement { carried, changes, is_solved: true })
}

// Settles a circle without changing its prices, or passing on any refund. `proposed` is what it
// would carry in full or, if that never comes to rest, at these prices.
fn keep_prices(
  group: Group,
  circle: [Size],
  reached: [i128],
  charged: [i128],
  proposed: [Units],
) -> Settlement {
  proved require circles.are_distinct_members(group, circle), circle.size != 1
  proved require reached.size == group.members.size, charged.size == group.members.size
  proved require pass_through.are_in_full(group, circle, reached, proposed, Set<Size>())
    or (pass_through.are_within_invoices(group, circle, reached, proposed)
      and pass_through.have_fallen(group, circle, reached, proposed))

  claim if succeeds { result.suits(group, circle, reached, charged) }

  // If the invoices can't carry the costs in full, there's no telling how much of a price change
  // would be for them, and its customers would mark all of it up.
  carried = if invoices_can_carry(group, circle, proposed) {
    copy proposed
  } else {
    pass_through.at_kept_prices(group, circle, reached)
  }

  marked = pass_through.marked_in(group, circle, reached, carried)
  is_solved = Pricing { group, circle, marked, charged }.needs_no_change()
  Settlement { carried, changes: circles.zeros(circle), is_solved }
}

fn invoices_can_carry(group: Group, circle: [Size], amounts: [Units]) -> Bool {
  for at, member in circle {
    if amounts[at] > group.members[member].billed { return false }
  }

  true
}

spec fn Settlement.suits(
  self,
  group: Group,
  circle: [Size],
  reached: [i128],
  charged: [i128],
) -> Bool {
  @carried.size == circle.size
    and @changes.size == circle.size
    and pass_through.have_fallen(group, circle, reached, @carried)
    and every at, position in circle {
      costs = pass_through.marked_with(group, circle, reached, @carried, position)
      carried = @carried[at]
      change = @changes[at]
      total =
        (charged.get(position) else 0) + circles.total_share(group, circle, @changes, position)
      group.members.get(position) is some(member)
        and is_settled(member, costs, carried, change, circle.size, @is_solved)
        and (change == 0 or is_justified(member, costs, total, carried, change, circle.size > 1))
    }
}

spec fn Attempt.suits(
  self,
  group: Group,
  circle: [Size],
  reached: [i128],
  charged: [i128],
) -> Bool {
  if self is :solved(settlement) {
    settlement.suits(group, circle, reached, charged)
  } else {
    circle.size != 1
  }
}

pub spec fn is_settled(
  member: Member,
  passed_through: Int,
  carried: Int,
  change: Int,
  circle_size: Int,
  is_solved: Bool,
) -> Bool {
  opaque
  (is_solved and is_carried(member, passed_through, carried, change, circle_size > 1))
    or (circle_size > 1
      and change == 0
      and pass_through.is_within_invoices(member, passed_through, carried))
}
