// Follows passed-through costs to the companies that are billed for them, so that those don't mark
// them up either.
import ./circles
import ./group { Group, Member }
import ./margins { Books }
import ./money { Units, fit }
import ./shares

// Returns each member's books, with the passed-through costs that have `reached` it marked as well.
pub fn marked_books(group: Group, reached: [i128]) -> List<Books> {
  proved require reached.size == group.members.size

  claim if succeeds {
    group.opens_with(result)
      and every at, books in result { books.passed_through == exact_marked(group, at, reached[at]) }
  }

  List.filled_by(group.members.size, at => {
    Books { ..group.members[at].books, passed_through: marked(group, at, reached[at]) }
  })
}

// Returns the passed-through costs of each member of the circle, if they carry these amounts.
pub fn marked_in(
  group: Group,
  circle: [Size],
  reached: [i128],
  amounts: [Units],
) -> Map<Size, Units> {
  proved require circles.are_distinct_members(group, circle), reached.size == group.members.size
  proved require amounts.size == circle.size

  claim if succeeds {
    every member in circle {
      result.get(member) is some(costs)
        and costs == marked_with(group, circle, reached, amounts, member)
    }
  }

  from_circle = circles.shares_within(group, circle, amounts)
  var costs = Map<Size, Units>()
  for member in circle {
    costs[member] = marked(group, member, reached[member] + from_circle[member])
  }

  costs
}

// Returns what each member of the circle carries, which is how much of its internal sales is
// passed-through cost, if its prices can rise to make room. It's none if the costs never come to
// rest. `reached` is what has come to each member from suppliers outside the circle. A member
// whose costs add up to a refund carries nothing, unless it's among the `refunders`.
pub fn in_full(
  group: Group,
  circle: [Size],
  reached: [i128],
  refunders: Set<Size>,
) -> List<Units>? {
  proved require circles.are_distinct_members(group, circle), reached.size == group.members.size

  claim if succeeds and circle.size == 1 { result is not none }
  claim if succeeds and result is some(amounts) {
    are_in_full(group, circle, reached, amounts, refunders)
  }

  circles.solve(group, circle, circles.zeros(circle), (member, from_circle) => {
    costs = marked(group, member, reached[member] + from_circle)
    if costs < 0 and refunders.has(member) { return refund_part(group.members[member], costs) }
    internal_part(group.members[member], costs)
  })
}

pub spec fn are_in_full(
  group: Group,
  circle: [Size],
  reached: [i128],
  amounts: [Units],
  refunders: Set<Size>,
) -> Bool {
  amounts.size == circle.size and every at, member in circle {
    costs = marked_with(group, circle, reached, amounts, member)
    group.members.get(member) is some(seller)
      and amounts[at]
        == exact_part(seller, costs)
          + if refunders.has(member) { exact_refund(seller, costs) } else { 0 }
  }
}

// Returns what each member of the circle carries if its invoices stay as they are. Costs that go
// round and round come to fill them, so each starts from all that it billed, and falls to its
// customers' part of what it has. If the rounds run out first, too much is carried and never too
// little, so that none of it is marked up.
pub fn at_kept_prices(group: Group, circle: [Size], reached: [i128]) -> List<Units> {
  proved require circles.are_distinct_members(group, circle), reached.size == group.members.size

  claim if succeeds { are_within_invoices(group, circle, reached, result) }
  claim if succeeds { have_fallen(group, circle, reached, result) }

  var amounts = circle.map(member => group.members[member].billed)
  for round in 0..circles.max_rounds {
    // As the amounts fall, so does what each member has, so none of them ever falls too far.
    invariant are_within_invoices(group, circle, reached, amounts)
    invariant amounts == after_rounds(group, circle, reached, round)

    next = lowered(group, circle, reached, amounts)
    if next == amounts { break }
    amounts = next
  }

  amounts
}

// Lowers all the amounts at once, each to its customers' part of what the member has with them.
fn lowered(group: Group, circle: [Size], reached: [i128], amounts: [Units]) -> List<Units> {
  proved require circles.are_distinct_members(group, circle), reached.size == group.members.size
  proved require are_within_invoices(group, circle, reached, amounts)

  claim if succeeds { are_within_invoices(group, circle, reached, result) }
  claim if succeeds { result == after_a_round(group, circle, reached, amounts) }

  from_circle = circles.shares_within(group, circle, amounts)
  var next = List<Units>()
  for at, member in circle {
    invariant next.size == at and every done, amount in next {
      seller = group.members[circle[done]]
      costs = marked_with(group, circle, reached, amounts, circle[done])
      amount == min(exact_part(seller, costs), seller.billed) and 0 <= amount <= amounts[done]
    }

    costs = marked(group, member, reached[member] + from_circle[member])
    next.push(min(internal_part(group.members[member], costs), group.members[member].billed))
  }

  prove every at, member in circle {
    is_within_invoices(
      group.members[member],
      marked_with(group, circle, reached, next, member),
      next[at],
    )
  } by {
    circles.total_share_rises(group, circle, next, amounts, member)
    part_rises(
      group.members[member],
      marked_with(group, circle, reached, next, member),
      marked_with(group, circle, reached, amounts, member),
    )
  }

  next
}

pub spec fn are_within_invoices(
  group: Group,
  circle: [Size],
  reached: [i128],
  amounts: [Units],
) -> Bool {
  amounts.size == circle.size and every at, member in circle {
    costs = marked_with(group, circle, reached, amounts, member)
    member < group.members.size and is_within_invoices(group.members[member], costs, amounts[at])
  }
}

// A member carries its customers' part of its costs as far as its invoices go, and no further.
pub spec fn is_within_invoices(member: Member, passed_through: Int, carried: Int) -> Bool {
  min(exact_part(member, passed_through), member.billed) <= carried <= member.billed
}

// Nobody carries more than its customers' part of what it has, unless the rounds ran out.
pub spec fn have_fallen(group: Group, circle: [Size], reached: [i128], amounts: [Units]) -> Bool {
  amounts == after_all_rounds(group, circle, reached) or every at, member in circle {
    costs = marked_with(group, circle, reached, amounts, member)
    member < group.members.size
      and at < amounts.size
      and amounts[at] <= exact_part(group.members[member], costs)
  }
}

// The number is the rule's own, so that the claims don't follow a change to `circles.max_rounds`.
pub spec fn after_all_rounds(group: Group, circle: [Size], reached: [i128]) -> [Units] {
  opaque
  after_rounds(group, circle, reached, 10_000)
}

spec fn after_rounds(group: Group, circle: [Size], reached: [i128], rounds: Int) -> [Units] {
  claim result.size == circle.size

  if rounds <= 0 {
    return circle.map(member => group.members.get(member)?.billed else 0)
  }

  after_a_round(group, circle, reached, after_rounds(group, circle, reached, rounds - 1))
}

spec fn after_a_round(group: Group, circle: [Size], reached: [i128], amounts: [Units]) -> [Units] {
  circle.map(member => {
    part_within_invoices(group, member, marked_with(group, circle, reached, amounts, member))
  })
}

spec fn part_within_invoices(group: Group, at: Int, passed_through: Int) -> Units {
  member = group.members.get(at) else return 0
  Units(min(exact_part(member, passed_through), member.billed))
}

// A member's passed-through costs, if its circle carries these amounts.
pub spec fn marked_with(
  group: Group,
  circle: [Size],
  reached: [i128],
  amounts: [Units],
  member: Int,
) -> Int {
  from_circle = circles.total_share(group, circle, amounts, member)
  exact_marked(group, member, (reached.get(member) else 0) + from_circle)
}

// Returns a member's passed-through costs, given those that its suppliers bill it for. They aren't
// followed to the parent.
fn marked(group: Group, member: Size, reached: i128) -> Units {
  claim if succeeds { result == exact_marked(group, member, reached) }

  own = group.members[member].books.passed_through
  if member == group.parent { own } else { fit(own + reached) }
}

pub spec fn exact_marked(group: Group, member: Int, reached: Int) -> Int {
  own = group.members.get(member)?.books.passed_through else 0
  if member == group.parent { own } else { own + reached }
}

// Returns the part of a member's passed-through costs that its internal customers pay for.
pub fn internal_part(member: Member, passed_through: Units) -> Units {
  claim 0 <= result <= max(passed_through, 0)
  claim result == exact_part(member, passed_through)

  if passed_through <= 0 or member.billed <= 0 { return 0 }
  part = Units(member.customers_part(passed_through))

  // The parent's invoices are never raised to cover what they fall short by.
  if member.range is none { min(part, member.billed) } else { part }
}

pub spec fn exact_part(member: Member, passed_through: Int) -> Int {
  opaque

  claim result >= 0 and (result == 0 or passed_through > 0)

  all_sales = member.billed + max(member.outside_sales, 0)
  part = shares.nearest(max(passed_through, 0), member.billed, all_sales)
  if member.range is none { min(part, member.billed) } else { part }
}

// Returns the internal customers' part of a member's passed-through costs, if those add up to a
// refund. The parent passes none on.
pub fn refund_part(member: Member, passed_through: Units) -> Units {
  claim result == exact_refund(member, passed_through)

  if passed_through >= 0 or member.range is none { return 0 }
  Units(member.customers_part(passed_through))
}

pub spec fn exact_refund(member: Member, passed_through: Int) -> Int {
  opaque

  claim result <= 0 and (result == 0 or passed_through < 0)

  if member.range is none { return 0 }
  all_sales = member.billed + max(member.outside_sales, 0)
  shares.nearest(min(passed_through, 0), member.billed, all_sales)
}

proof fn part_rises(member: Member, less: Int, more: Int) {
  require less <= more

  claim exact_part(member, less) <= exact_part(member, more)
}
