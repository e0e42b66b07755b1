// Searches for a circle's prices, once its passed-through costs are known.
import ./circles { Direction }
import ./group { Group }
import ./money { TooLarge, Units, fit }
import ./prices { is_wanted, largest_credit, wanted_change }

// What each member of a circle adds to its invoices once they've come to rest.
pub data Prices { changes: List<Units>, is_workable: Bool }

// Returns none if the circle's prices never come to rest. `marked` has each member's passed-through
// costs.
pub fn solve_prices(
  group: Group,
  circle: [Size],
  marked: Map<Size, Units>,
  charged: [i128],
  start: [Units],
) -> Prices? {
  proved require circles.is_circle_of(group, circle), charged.size == group.members.size
  proved require start.size == circle.size, every member in circle { marked.has(member) }

  claim if succeeds and circle.size == 1 { result is some(prices) and prices.is_workable }
  claim if succeeds and result is some(prices) {
    are_at_rest(group, circle, marked, charged, prices.changes)
  }

  lowest = try bring_to_rest(group, circle, marked, charged, start, :down)
  emptied = used_up(group, circle, marked, lowest)
  if circle.size == 1 or emptied.is_empty() { return Prices { changes: lowest, is_workable: true } }

  // Only a circle in which a change can grow has other prices, beyond rounding. There a member may
  // have given back what a supplier was about to charge it, so charges first may spare its
  // invoices.
  is_workable = not wipes_out_invoices(group, circle, marked, charged, lowest)
  if (not is_workable or amplifies(group, circle))
      and bring_to_rest(group, circle, marked, charged, circles.zeros(circle), :up) is some(highest)
      and used_up(group, circle, marked, highest) != emptied
      and not wipes_out_invoices(group, circle, marked, charged, highest) {
    return Prices { changes: highest, is_workable: true }
  }

  Prices { changes: lowest, is_workable }
}

pub fn needs_no_change(
  group: Group,
  circle: [Size],
  marked: Map<Size, Units>,
  charged: [i128],
) -> Bool {
  circle.all(at => {
    (wanted_change(group.members[at], marked[at], charged[at]) == 0) catch TooLarge {} { false }
  })
}

fn bring_to_rest(
  group: Group,
  circle: [Size],
  marked: Map<Size, Units>,
  charged: [i128],
  start: [Units],
  first: Direction,
) -> List<Units>? {
  proved require circles.is_circle_of(group, circle), charged.size == group.members.size
  proved require start.size == circle.size, every member in circle { marked.has(member) }

  claim if succeeds and circle.size == 1 { result is not none }
  claim if succeeds and result is some(changes) {
    are_at_rest(group, circle, marked, charged, changes)
  }

  circles.solve(group, circle, start, (member, from_circle) => {
    wanted_change(group.members[member], marked[member], charged[member] + from_circle)
  }, first)
}

// Credits that feed on each other only stop when there's nothing left to credit. That would wipe
// out a year's invoices for the sake of a small excess.
fn wipes_out_invoices(
  group: Group,
  circle: [Size],
  marked: Map<Size, Units>,
  charged: [i128],
  changes: [Units],
) -> Bool {
  proved require circles.is_circle_of(group, circle), changes.size == circle.size

  emptied = Set.of(used_up(group, circle, marked, changes))
  charges = changes.map(change => Units(max(change, 0)))
  from_charges = circles.shares_within(group, circle, charges)
  var whole = Map<Size, Units>()
  for at, member in circle { whole[member] = changes[at] }

  // A credit isn't fed if it would be as large without any going round. So here each member makes
  // its whole credit once it has to. Until then it gives back just its own excess, or nothing if
  // its invoices are at stake. If this doesn't come to rest, every credit counts as fed.
  unfed = circles.solve(group, circle, charges, (at, from_circle) => {
    member = group.members[at]
    if whole[at] >= 0 or wanted_change(member, marked[at], charged[at] + from_circle) == whole[at] {
      return whole[at]
    }

    if emptied.has(at) { return 0 }
    min(wanted_change(member, marked[at], charged[at] + from_charges[at]), 0)
  }) else charges

  fed = members_where(circle, at => unfed[at] != changes[at])
  fed.any(member => emptied.has(member)) and amplifies(group, fed)
}

// Whether a change in price can keep growing as it goes round these members, and each marks it up
// at the top of its range, as one that credits does.
fn amplifies(group: Group, circle: [Size]) -> Bool {
  proved require circles.is_circle_of(group, circle)

  trial_change = 1_000_000  // This is large enough that rounding can't hide its markup.
  solution = circles.solve(group, circle, circles.zeros(circle), (member, from_circle) => {
    range = group.members[member].range else return 0
    marked_up = from_circle + range.most_profit_on(fit(from_circle))
    fit(trial_change + group.members[member].customers_part(marked_up))
  })

  solution is none
}

// Returns the members that credit all that they can.
fn used_up(group: Group, circle: [Size], marked: Map<Size, Units>, changes: [Units]) -> List<Size> {
  members_where(circle, at => {
    changes[at] < 0
      and changes[at] == -largest_credit(group.members[circle[at]], marked[circle[at]])
  })
}

// Returns the members whose positions in the circle pass the test.
pub fn members_where(circle: [Size], is_chosen: fn(Size) -> Bool) -> List<Size> {
  claim every member in result { circle.has(member) }
  claim if circle.all_distinct(member => member) { result.all_distinct(member => member) }

  var members = List<Size>()
  for at, member in circle {
    if is_chosen(at) { members.push(member) }
  }

  members
}

spec fn are_at_rest(
  group: Group,
  circle: [Size],
  marked: Map<Size, Units>,
  charged: [i128],
  changes: [Units],
) -> Bool {
  changes.size == circle.size and every at, position in circle {
    total = (charged.get(position) else 0) + circles.total_share(group, circle, changes, position)
    group.members.get(position) is some(member)
      and marked.get(position) is some(passed_through)
      and is_wanted(member, passed_through, total, changes[at])
  }
}
