// Works out the price changes of a circle's members.
part proofs/prices

import ./circles { Direction }
import ./group { Group, Member }
import ./guarantees
import ./margins { Books }
import ./money { TooLarge, Units, fit }
import ./pass_through
import ./shares

// What each member of a circle carries and adds to its invoices.
pub data Settlement { carried: List<Units>, changes: List<Units>, is_solved: Bool }

// What each member of a circle adds to its invoices once they've come to rest.
data Prices { changes: List<Units>, is_workable: Bool }

// What comes of trying to pass on a circle's refunds.
type Refunds = followed(Settlement) | cut_short(members: List<Size>) | unsolved

pub spec fn is_settled(
  member: Member,
  passed_through: Int,
  carried: Int,
  change: Int,
  circle_size: Int,
  is_solved: Bool,
) -> Bool {
  opaque
  (is_solved and is_carried(member, passed_through, carried, change, circle_size > 1))
    or (circle_size > 1
      and change == 0
      and pass_through.is_within_invoices(member, passed_through, carried))
}

// A member carries its customers' part of its costs or of its refund. Only a circle holds a refund
// back, and only a credit of all that was billed makes one smaller.
spec fn is_carried(
  member: Member,
  passed_through: Int,
  carried: Int,
  change: Int,
  is_in_circle: Bool,
) -> Bool {
  part = pass_through.exact_part(member, passed_through)
  refund = pass_through.exact_refund(member, passed_through)
  carried == part + refund
    or if is_in_circle {
      carried == part
    } else {
      change == -member.billed and refund < carried <= 0
    }
}

// A member may change its prices by `amount`, once its suppliers have added `charged` to its costs.
pub spec fn is_justified(
  member: Member,
  passed_through: Int,
  charged: Int,
  carried: Int,
  amount: Int,
  may_hold_back: Bool,
) -> Bool {
  opaque

  claim if result { member.range is not none and amount >= -member.billed }

  range = member.range else return false
  costs = member.books.costs + charged
  not margins.is_within(range, member.books.sales, costs, passed_through)
    and amount >= -member.billed
    and guarantees.leaves_nothing_to_mark_up(member, costs, passed_through, carried, amount)
    and ((may_hold_back and passed_through < 0 and carried == 0)
      or guarantees.takes_no_margin_away(member, costs, passed_through, carried, amount))
}

// A circle's prices depend on its passed-through costs, and how much of those its invoices can
// carry depends on whether its prices change. `reached` and `charged` are what the suppliers
// outside it have added to each member's passed-through costs, and to its costs.
pub fn settle(group: Group, circle: [Size], reached: [i128], charged: [i128]) -> Settlement {
  proved require circles.is_circle_of(group, circle)
  proved require reached.size == group.members.size, charged.size == group.members.size

  claim if succeeds { result.suits(group, circle, reached, charged) }

  carried = pass_through.in_full(group, circle, reached, refunders: Set()) else {
    // The costs never come to rest, unless a refund cancels them.
    kept = keep_prices(group, circle, reached, charged, none)
    marked = pass_through.marked_in(group, circle, reached, kept.carried)
    if has_refund(marked)
        and follow_refunds(group, circle, reached, charged, marked) is :followed(settlement) {
      return settlement
    }

    return kept
  }

  marked = pass_through.marked_in(group, circle, reached, carried)
  if has_refund(marked) {
    match follow_refunds(group, circle, reached, charged, marked) {
      :followed(settlement) => return settlement
      :unsolved => return keep_prices(group, circle, reached, charged, carried)
      :cut_short(_) => {}  // Every refund is held back.
    }
  }

  if solve_prices(group, circle, marked, charged, circles.zeros(circle)) is some(prices)
      and prices.is_workable {
    return Settlement { carried, changes: prices.changes, is_solved: true }
  }

  keep_prices(group, circle, reached, charged, carried)
}

fn has_refund(marked: Map<Size, Units>) -> Bool { marked.any((_, costs) => costs < 0) }

spec fn Settlement.suits(
  self,
  group: Group,
  circle: [Size],
  reached: [i128],
  charged: [i128],
) -> Bool {
  @carried.size == circle.size
    and @changes.size == circle.size
    and pass_through.have_fallen(group, circle, reached, @carried)
    and every at, position in circle {
      costs = pass_through.marked_with(group, circle, reached, @carried, position)
      carried = @carried[at]
      change = @changes[at]
      total =
        (charged.get(position) else 0) + circles.total_share(group, circle, @changes, position)
      group.members.get(position) is some(member)
        and is_settled(member, costs, carried, change, circle.size, @is_solved)
        and (change == 0 or is_justified(member, costs, total, carried, change, circle.size > 1))
    }
}

// Settles a circle in which some member's passed-through costs add up to a refund, by passing that
// on. A member whose credit is cut short holds its refund back, and the others' are tried again
// while there are any. `marked` has each one's passed-through costs if no refund is passed on.
fn follow_refunds(
  group: Group,
  circle: [Size],
  reached: [i128],
  charged: [i128],
  marked: Map<Size, Units>,
) -> Refunds {
  proved require circles.is_circle_of(group, circle)
  proved require reached.size == group.members.size, charged.size == group.members.size

  claim if succeeds { result.suits(group, circle, reached, charged) }

  var refunders = Set.of(circle)
  loop {
    refunds = try_refunds(group, circle, reached, charged, refunders)
    :cut_short(members) = refunds else return refunds
    for member in members { _ = refunders.swap_remove(member) }
    if not marked.any((member, costs) => costs < 0 and refunders.has(member)) { return refunds }
  }
}

spec fn Refunds.suits(
  self,
  group: Group,
  circle: [Size],
  reached: [i128],
  charged: [i128],
) -> Bool {
  if self is :followed(settlement) {
    settlement.suits(group, circle, reached, charged)
  } else {
    circle.size != 1
  }
}

// Settles a circle in which just these members pass a refund on. A credit that's cut short passes
// on less, which only a member by itself can do, since in a circle that would change the prices
// that decided the cut.
fn try_refunds(
  group: Group,
  circle: [Size],
  reached: [i128],
  charged: [i128],
  refunders: Set<Size>,
) -> Refunds {
  proved require circles.is_circle_of(group, circle), circle.size != 1 or refunders.has(circle[0])
  proved require reached.size == group.members.size, charged.size == group.members.size

  claim if succeeds { result.suits(group, circle, reached, charged) }

  in_full = pass_through.in_full(group, circle, reached, refunders) else return :unsolved
  marked = pass_through.marked_in(group, circle, reached, in_full)

  // Prices that fell from where they are would stop a few cents short, as profits are rounded up.
  // So they start with the refunds credited, unless they needn't change at all.
  start = if needs_no_change(group, circle, marked, charged) {
    circles.zeros(circle)
  } else {
    in_full.map(amount => Units(min(amount, 0)))
  }

  prices = solve_prices(group, circle, marked, charged, start) else return :unsolved
  changes = prices.changes
  from_circle = circles.shares_within(group, circle, changes)
  carried = circle.map(at => {
    amount_carried(group.members[at], marked[at], charged[at] + from_circle[at], refunders.has(at))
  })

  if circle.size > 1 and carried != in_full {
    return :cut_short(members_where(circle, at => carried[at] != in_full[at]))
  }

  proof circles.none_from_itself(group, circle, in_full)
  proof circles.none_from_itself(group, circle, carried)

  prove every position in circle {
    marked[position] == pass_through.marked_with(group, circle, reached, carried, position)
  }

  prove every at, position in circle {
    member = group.members[position]
    total = charged[position] + circles.total_share(group, circle, changes, position)
    is_settled(member, marked[position], carried[at], changes[at], circle.size, true)
      and (changes[at] == 0
        or is_justified(member, marked[position], total, carried[at], changes[at], circle.size > 1))
  }

  if not prices.is_workable { return :unsolved }
  :followed(Settlement { carried, changes, is_solved: true })
}

// Settles a circle without changing its prices, or passing on any refund. `costs` is what it would
// carry in full, if that comes to rest.
fn keep_prices(
  group: Group,
  circle: [Size],
  reached: [i128],
  charged: [i128],
  costs: List<Units>?,
) -> Settlement {
  proved require circles.is_circle_of(group, circle), circle.size != 1
  proved require reached.size == group.members.size, charged.size == group.members.size
  proved require if costs is some(amounts) {
    pass_through.are_in_full(group, circle, reached, amounts, Set<Size>())
  }

  claim if succeeds { result.suits(group, circle, reached, charged) }

  // If the invoices can't carry the costs in full, there's no telling how much of a price change
  // would be for them, and its customers would mark all of it up.
  carried = if costs is some(in_full) and invoices_can_carry(group, circle, in_full) {
    in_full
  } else {
    pass_through.at_kept_prices(group, circle, reached)
  }

  marked = pass_through.marked_in(group, circle, reached, carried)
  is_solved = needs_no_change(group, circle, marked, charged)
  Settlement { carried, changes: circles.zeros(circle), is_solved }
}

fn needs_no_change(
  group: Group,
  circle: [Size],
  marked: Map<Size, Units>,
  charged: [i128],
) -> Bool {
  circle.all(at => {
    (wanted_change(group.members[at], marked[at], charged[at]) == 0) catch TooLarge {} { false }
  })
}

fn invoices_can_carry(group: Group, circle: [Size], amounts: [Units]) -> Bool {
  for at, member in circle {
    if amounts[at] > group.members[member].billed { return false }
  }

  true
}

// Returns none if the circle's prices never come to rest. `marked` has each member's passed-through
// costs.
fn solve_prices(
  group: Group,
  circle: [Size],
  marked: Map<Size, Units>,
  charged: [i128],
  start: [Units],
) -> Prices? {
  proved require circles.is_circle_of(group, circle), charged.size == group.members.size
  proved require start.size == circle.size, every member in circle { marked.has(member) }

  claim if succeeds and circle.size == 1 { result is some(prices) and prices.is_workable }
  claim if succeeds and result is some(prices) {
    are_at_rest(group, circle, marked, charged, prices.changes)
  }

  lowest = try bring_to_rest(group, circle, marked, charged, start, :down)
  emptied = used_up(group, circle, marked, lowest)
  if circle.size == 1 or emptied.is_empty() { return Prices { changes: lowest, is_workable: true } }

  // Only a circle in which a change can grow has other prices, beyond rounding. There a member may
  // have given back what a supplier was about to charge it, so charges first may spare its
  // invoices.
  is_workable = not wipes_out_invoices(group, circle, marked, charged, lowest)
  if (not is_workable or amplifies(group, circle))
      and bring_to_rest(group, circle, marked, charged, circles.zeros(circle), :up) is some(highest)
      and used_up(group, circle, marked, highest) != emptied
      and not wipes_out_invoices(group, circle, marked, charged, highest) {
    return Prices { changes: highest, is_workable: true }
  }

  Prices { changes: lowest, is_workable }
}

fn bring_to_rest(
  group: Group,
  circle: [Size],
  marked: Map<Size, Units>,
  charged: [i128],
  start: [Units],
  first: Direction,
) -> List<Units>? {
  proved require circles.is_circle_of(group, circle), charged.size == group.members.size
  proved require start.size == circle.size, every member in circle { marked.has(member) }

  claim if succeeds and circle.size == 1 { result is not none }
  claim if succeeds and result is some(changes) {
    are_at_rest(group, circle, marked, charged, changes)
  }

  circles.solve(group, circle, start, (member, from_circle) => {
    wanted_change(group.members[member], marked[member], charged[member] + from_circle)
  }, first)
}

spec fn are_at_rest(
  group: Group,
  circle: [Size],
  marked: Map<Size, Units>,
  charged: [i128],
  changes: [Units],
) -> Bool {
  changes.size == circle.size and every at, position in circle {
    total = (charged.get(position) else 0) + circles.total_share(group, circle, changes, position)
    group.members.get(position) is some(member)
      and marked.get(position) is some(passed_through)
      and is_wanted(member, passed_through, total, changes[at])
  }
}

// Credits that feed on each other only stop when there's nothing left to credit. That would wipe
// out a year's invoices for the sake of a small excess.
fn wipes_out_invoices(
  group: Group,
  circle: [Size],
  marked: Map<Size, Units>,
  charged: [i128],
  changes: [Units],
) -> Bool {
  proved require circles.is_circle_of(group, circle), changes.size == circle.size

  emptied = Set.of(used_up(group, circle, marked, changes))
  charges = changes.map(change => Units(max(change, 0)))
  from_charges = circles.shares_within(group, circle, charges)
  var whole = Map<Size, Units>()
  for at, member in circle { whole[member] = changes[at] }

  // A credit isn't fed if it would be as large without any going round. So here each member makes
  // its whole credit once it has to. Until then it gives back just its own excess, or nothing if
  // its invoices are at stake. If this doesn't come to rest, every credit counts as fed.
  unfed = circles.solve(group, circle, charges, (at, from_circle) => {
    member = group.members[at]
    if whole[at] >= 0 or wanted_change(member, marked[at], charged[at] + from_circle) == whole[at] {
      return whole[at]
    }

    if emptied.has(at) { return 0 }
    min(wanted_change(member, marked[at], charged[at] + from_charges[at]), 0)
  }) else charges

  fed = members_where(circle, at => unfed[at] != changes[at])
  fed.any(member => emptied.has(member)) and amplifies(group, fed)
}

// Returns the members that credit all that they can.
fn used_up(group: Group, circle: [Size], marked: Map<Size, Units>, changes: [Units]) -> List<Size> {
  members_where(circle, at => {
    changes[at] < 0
      and changes[at] == -largest_credit(group.members[circle[at]], marked[circle[at]])
  })
}

// Returns the members whose positions in the circle pass the test.
fn members_where(circle: [Size], is_chosen: fn(Size) -> Bool) -> List<Size> {
  claim every member in result { circle.has(member) }
  claim if circle.all_distinct(member => member) { result.all_distinct(member => member) }

  var members = List<Size>()
  for at, member in circle {
    if is_chosen(at) { members.push(member) }
  }

  members
}

fn wanted_change(member: Member, passed_through: Units, charged: i128) -> Units {
  claim if succeeds { is_wanted(member, passed_through, charged, result) }

  costs = fit(member.books.costs + charged)
  price_change(member, Books { sales: member.books.sales, costs, passed_through })
}

// A member's change suits it if it passes on its refund, and in a circle if it holds that back.
spec fn is_wanted(member: Member, passed_through: Units, charged: Int, change: Int) -> Bool {
  opaque
  costs = Units.of(member.books.costs + charged) else return false
  part = pass_through.exact_part(member, passed_through)
  carried =
    part + refund_passed_on(member, Books { sales: member.books.sales, costs, passed_through })
  is_carried(member, passed_through, carried, change, false)
    and (change == 0
      or (is_justified(member, passed_through, charged, carried, change, false)
        and is_justified(member, passed_through, charged, part, change, true)))
}

// Returns how much of a member's internal sales is passed-through cost, once it has changed its
// prices. It's negative for a refund.
fn amount_carried(
  member: Member,
  passed_through: Units,
  charged: i128,
  with_refund: Bool,
) -> Units {
  costs = fit(member.books.costs + charged)
  if passed_through >= 0 or not with_refund {
    return pass_through.internal_part(member, passed_through)
  }

  refund_passed_on(member, Books { sales: member.books.sales, costs, passed_through })
}

// What a credit can't carry goes to the parent, so that much of a refund never reaches customers.
fn refund_passed_on(member: Member, books: Books) -> Units {
  range = member.range else return 0
  cut_off = max(-member.billed - member.customers_part(range.price_gap(books)), 0)
  Units(min(pass_through.refund_part(member, books.passed_through) + cut_off, 0))
}

// Whether a change in price can keep growing as it goes round these members, and each marks it up
// at the top of its range, as one that credits does.
fn amplifies(group: Group, circle: [Size]) -> Bool {
  proved require circles.is_circle_of(group, circle)

  trial_change = 1_000_000  // This is large enough that rounding can't hide its markup.
  solution = circles.solve(group, circle, circles.zeros(circle), (member, from_circle) => {
    range = group.members[member].range else return 0
    marked_up = from_circle + range.most_profit_on(fit(from_circle))
    fit(trial_change + group.members[member].customers_part(marked_up))
  })

  solution is none
}

// Returns what a member with these books has to add to its invoices. Its customers bear the same
// part of its adjustment as of its passed-through costs, and the ledger leaves the rest with the
// parent.
fn price_change(member: Member, books: Books) -> Units {
  // A member that's within its range keeps its prices.
  claim if succeeds and member.range is some(range) and range.holds(books) { result == 0 }
  claim if succeeds and member.range is none { result == 0 }
  claim if succeeds { result >= -member.billed }

  // A change gives its customers no passed-through costs to mark up.
  claim if succeeds and result != 0 and books.sales == member.books.sales {
    carried = pass_through.exact_part(member, books.passed_through)
    guarantees.leaves_nothing_to_mark_up(member, books.costs, books.passed_through, carried, result)
  }

  // Nor does it take any margin from them, if its refund is passed on.
  claim if succeeds and books.sales == member.books.sales {
    carried =
      pass_through.exact_part(member, books.passed_through) + refund_passed_on(member, books)
    is_carried(member, books.passed_through, carried, result, false)
      and (result == 0
        or (guarantees.leaves_nothing_to_mark_up(
          member, books.costs, books.passed_through, carried, result,
        )
          and guarantees.takes_no_margin_away(
            member, books.costs, books.passed_through, carried, result,
          )))
  }

  range = member.range else return 0
  if member.customers.is_empty() { return 0 }
  proof part_is_for_own_costs(member, books, range.price_gap(books))
  proof refund_moves_no_margin(member, books, range.price_gap(books))
  customers_part = member.customers_part(range.price_gap(books))
  fit(max(customers_part, -largest_credit(member, books.passed_through)))
}

// A credit stops short of the passed-through costs in the invoices, which the customers still owe.
fn largest_credit(member: Member, passed_through: Units) -> Int {
  max(member.billed - pass_through.internal_part(member, passed_through), 0)
}
