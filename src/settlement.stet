// Settles one circle: what each of its members carries, and what it adds to its prices.
import ./circle_prices { Pricing }
import ./circles
import ./group { Group, Member }
import ./money { Units }
import ./pass_through
import ./prices { amount_carried, is_carried, is_justified }

// What each member of a circle carries and adds to its invoices.
pub data Settlement { carried: List<Units>, changes: List<Units>, is_solved: Bool }

// What comes of trying to pass on a circle's refunds.
type Refunds = followed(Settlement) | cut_short(members: List<Size>) | unsolved

// A circle's prices depend on its passed-through costs, and how much of those its invoices can
// carry depends on whether its prices change. `reached` and `charged` are what the suppliers
// outside it have added to each member's passed-through costs, and to its costs.
pub fn settle(group: Group, circle: [Size], reached: [i128], charged: [i128]) -> Settlement {
  proved require circles.are_distinct_members(group, circle)
  proved require reached.size == group.members.size, charged.size == group.members.size

  claim if succeeds { result.suits(group, circle, reached, charged) }

  carried = pass_through.in_full(group, circle, reached, refunders: Set()) else {
    // The costs never come to rest, unless a refund cancels them.
    kept = keep_prices(group, circle, reached, charged, none)
    marked = pass_through.marked_in(group, circle, reached, kept.carried)
    if has_refund(marked)
        and follow_refunds(group, circle, reached, charged, marked) is :followed(settlement) {
      return settlement
    }

    return kept
  }

  marked = pass_through.marked_in(group, circle, reached, carried)
  if has_refund(marked) {
    match follow_refunds(group, circle, reached, charged, marked) {
      :followed(settlement) => return settlement
      :unsolved => return keep_prices(group, circle, reached, charged, carried)
      :cut_short(_) => {}  // Every refund is held back.
    }
  }

  if Pricing { group, circle, marked, charged }.solve(circles.zeros(circle)) is :workable(changes) {
    return Settlement { carried, changes, is_solved: true }
  }

  keep_prices(group, circle, reached, charged, carried)
}

fn has_refund(marked: Map<Size, Units>) -> Bool { marked.any((_, costs) => costs < 0) }

// Settles a circle in which some member's passed-through costs add up to a refund, by passing that
// on. A member whose credit is cut short holds its refund back, and the others' are tried again
// while there are any. `marked` has each one's passed-through costs if no refund is passed on.
fn follow_refunds(
  group: Group,
  circle: [Size],
  reached: [i128],
  charged: [i128],
  marked: Map<Size, Units>,
) -> Refunds {
  proved require circles.are_distinct_members(group, circle)
  proved require reached.size == group.members.size, charged.size == group.members.size

  claim if succeeds { result.suits(group, circle, reached, charged) }

  var refunders = Set.of(circle)
  loop {
    refunds = try_refunds(group, circle, reached, charged, refunders)
    :cut_short(members) = refunds else return refunds
    for member in members { _ = refunders.swap_remove(member) }
    if not marked.any((member, costs) => costs < 0 and refunders.has(member)) { return refunds }
  }
}

// Settles a circle in which just these members pass a refund on. A credit that's cut short passes
// on less, which only a member by itself can do, since in a circle that would change the prices
// that decided the cut.
fn try_refunds(
  group: Group,
  circle: [Size],
  reached: [i128],
  charged: [i128],
  refunders: Set<Size>,
) -> Refunds {
  proved require circles.are_distinct_members(group, circle),
    circle.size != 1 or refunders.has(circle[0])
  proved require reached.size == group.members.size, charged.size == group.members.size

  claim if succeeds { result.suits(group, circle, reached, charged) }

  in_full = pass_through.in_full(group, circle, reached, refunders) else return :unsolved
  marked = pass_through.marked_in(group, circle, reached, in_full)
  pricing = Pricing { group, circle, marked, charged }

  // Prices that fell from where they are would stop a few cents short, as profits are rounded up.
  // So they start with the refunds credited, unless they needn't change at all.
  start = if pricing.needs_no_change() {
    circles.zeros(circle)
  } else {
    in_full.map(amount => Units(min(amount, 0)))
  }

  prices = pricing.solve(start)
  :workable(changes) | :feeding(changes) = prices else return :unsolved
  from_circle = circles.shares_within(group, circle, changes)
  carried = circle.map(at => {
    amount_carried(group.members[at], marked[at], charged[at] + from_circle[at], refunders.has(at))
  })

  if circle.size > 1 and carried != in_full {
    return :cut_short(circles.members_that_differ(circle, carried, in_full))
  }

  proof circles.none_from_itself(group, circle, in_full)
  proof circles.none_from_itself(group, circle, carried)

  prove every position in circle {
    marked[position] == pass_through.marked_with(group, circle, reached, carried, position)
  }

  prove every at, position in circle {
    member = group.members[position]
    total = charged[position] + circles.total_share(group, circle, changes, position)
    is_settled(member, marked[position], carried[at], changes[at], circle.size, true)
      and (changes[at] == 0
        or is_justified(member, marked[position], total, carried[at], changes[at], circle.size > 1))
  }

  if prices is :feeding(_) { return :unsolved }
  :followed(Settlement { carried, changes, is_solved: true })
}

// Settles a circle without changing its prices, or passing on any refund. `costs` is what it would
// carry in full, if that comes to rest.
fn keep_prices(
  group: Group,
  circle: [Size],
  reached: [i128],
  charged: [i128],
  costs: List<Units>?,
) -> Settlement {
  proved require circles.are_distinct_members(group, circle), circle.size != 1
  proved require reached.size == group.members.size, charged.size == group.members.size
  proved require if costs is some(amounts) {
    pass_through.are_in_full(group, circle, reached, amounts, Set<Size>())
  }

  claim if succeeds { result.suits(group, circle, reached, charged) }

  // If the invoices can't carry the costs in full, there's no telling how much of a price change
  // would be for them, and its customers would mark all of it up.
  carried = if costs is some(in_full) and invoices_can_carry(group, circle, in_full) {
    in_full
  } else {
    pass_through.at_kept_prices(group, circle, reached)
  }

  marked = pass_through.marked_in(group, circle, reached, carried)
  is_solved = Pricing { group, circle, marked, charged }.needs_no_change()
  Settlement { carried, changes: circles.zeros(circle), is_solved }
}

fn invoices_can_carry(group: Group, circle: [Size], amounts: [Units]) -> Bool {
  for at, member in circle {
    if amounts[at] > group.members[member].billed { return false }
  }

  true
}

spec fn Settlement.suits(
  self,
  group: Group,
  circle: [Size],
  reached: [i128],
  charged: [i128],
) -> Bool {
  @carried.size == circle.size
    and @changes.size == circle.size
    and pass_through.have_fallen(group, circle, reached, @carried)
    and every at, position in circle {
      costs = pass_through.marked_with(group, circle, reached, @carried, position)
      carried = @carried[at]
      change = @changes[at]
      total =
        (charged.get(position) else 0) + circles.total_share(group, circle, @changes, position)
      group.members.get(position) is some(member)
        and is_settled(member, costs, carried, change, circle.size, @is_solved)
        and (change == 0 or is_justified(member, costs, total, carried, change, circle.size > 1))
    }
}

spec fn Refunds.suits(
  self,
  group: Group,
  circle: [Size],
  reached: [i128],
  charged: [i128],
) -> Bool {
  if self is :followed(settlement) {
    settlement.suits(group, circle, reached, charged)
  } else {
    circle.size != 1
  }
}

pub spec fn is_settled(
  member: Member,
  passed_through: Int,
  carried: Int,
  change: Int,
  circle_size: Int,
  is_solved: Bool,
) -> Bool {
  opaque
  (is_solved and is_carried(member, passed_through, carried, change, circle_size > 1))
    or (circle_size > 1
      and change == 0
      and pass_through.is_within_invoices(member, passed_through, carried))
}
