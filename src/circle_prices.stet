// Searches for a circle's prices, once its passed-through costs are known.
import ./circles { Direction }
import ./group { Group }
import ./money { TooLarge, Units, fit }
import ./prices

// All that a circle's prices depend on.
pub data Pricing {
  group: read Group,
  circle: [Size],
  marked: Map<Size, Units>,  // Each member's passed-through costs.
  charged: [i128],           // What suppliers outside the circle have added to each member's costs.
}

// What a search finds. A list has the price change of each of the circle's members.
pub type Prices =
  | workable(List<Units>)
  // These are at rest, but only because credits fed on each other until nothing was left to credit.
  // That would wipe out a year's invoices for the sake of a small excess.
  | feeding(List<Units>)
  | never_at_rest

pub fn Pricing.solve(self, start: [Units]) -> Prices {
  proved require @is_complete(), start.size == @circle.size

  claim if succeeds and @circle.size == 1 { result is :workable(_) }
  claim if succeeds and result is :workable(changes) | :feeding(changes) { @is_at_rest(changes) }

  credits_first = @bring_to_rest(start, :down) else return :never_at_rest
  used_up = @used_up(credits_first)
  if @circle.size == 1 or used_up.is_empty() { return :workable(credits_first) }

  // Only a circle in which a change can grow has other prices, beyond rounding. There a member may
  // have given back what a supplier was about to charge it, so charges first may spare its
  // invoices.
  is_feeding = @is_feeding(credits_first)
  if (is_feeding or can_grow_among(@group, @circle))
      and @bring_to_rest(circles.zeros(@circle), :up) is some(charges_first)
      and @used_up(charges_first) != used_up
      and not @is_feeding(charges_first) {
    return :workable(charges_first)
  }

  if is_feeding { :feeding(credits_first) } else { :workable(credits_first) }
}

pub fn Pricing.needs_no_change(self) -> Bool {
  @circle.all(member => (@wanted_change(member, 0) == 0) catch TooLarge {} { false })
}

// Returns a member's price change, if the others' changes add `from_circle` to its costs.
fn Pricing.wanted_change(self, member: Size, from_circle: i128) -> Units {
  prices.wanted_change(@group.members[member], @marked[member], @charged[member] + from_circle)
}

// Returns none if the prices never come to rest.
fn Pricing.bring_to_rest(self, start: [Units], first: Direction) -> List<Units>? {
  proved require @is_complete(), start.size == @circle.size

  claim if succeeds and @circle.size == 1 { result is not none }
  claim if succeeds and result is some(changes) { @is_at_rest(changes) }

  circles.solve(
    @group,
    @circle,
    start,
    (member, from_circle) => @wanted_change(member, from_circle),
    first,
  )
}

// Returns the members that credit all that they can.
fn Pricing.used_up(self, changes: [Units]) -> List<Size> {
  var members = List<Size>()
  for at, member in @circle {
    if changes[at] < 0
        and changes[at] == -prices.largest_credit(@group.members[member], @marked[member]) {
      members.push(member)
    }
  }

  members
}

// Whether these changes use up a member's invoices by credits that feed on each other. A credit is
// fed if it would be smaller with no credit going round.
fn Pricing.is_feeding(self, changes: [Units]) -> Bool {
  proved require @is_complete(), changes.size == @circle.size

  used_up = Set.of(@used_up(changes))
  fed = circles.members_that_differ(@circle, changes, @unfed_changes(changes, used_up))
  fed.any(member => used_up.has(member)) and can_grow_among(@group, fed)
}

// Returns what's left of the changes if no credit goes round. It starts from just the charges, and
// lets each member make its whole credit once it has to. If that doesn't come to rest, no credit is
// left, so they all count as fed.
fn Pricing.unfed_changes(self, changes: [Units], used_up: Set<Size>) -> List<Units> {
  proved require @is_complete(), changes.size == @circle.size

  charges = changes.map(change => Units(max(change, 0)))
  from_charges = circles.shares_within(@group, @circle, charges)
  var whole = Map<Size, Units>()
  for at, member in @circle { whole[member] = changes[at] }

  circles.solve(@group, @circle, charges, (member, from_circle) => {
    if whole[member] >= 0 or @wanted_change(member, from_circle) == whole[member] {
      return whole[member]
    }

    // Until then it gives back just its own excess, or nothing if its invoices are at stake.
    if used_up.has(member) { 0 } else { min(@wanted_change(member, from_charges[member]), 0) }
  }) else charges
}

// Whether a change in price can keep growing as it goes round these members, and each marks it up
// at the top of its range, as one that credits does. They may be just some of a circle's.
fn can_grow_among(group: Group, members: [Size]) -> Bool {
  proved require circles.are_distinct_members(group, members)

  trial_change = 1_000_000  // This is large enough that rounding can't hide its markup.
  solution = circles.solve(group, members, circles.zeros(members), (member, from_others) => {
    range = group.members[member].range else return 0
    marked_up = from_others + range.most_profit_on(fit(from_others))
    fit(trial_change + group.members[member].customers_part(marked_up))
  })

  solution is none
}

// There are figures for every member of the circle.
pub spec fn Pricing.is_complete(self) -> Bool {
  circles.are_distinct_members(@group, @circle)
    and @charged.size == @group.members.size
    and every member in @circle { @marked.has(member) }
}

// Each member's change is just the one that it wants, given the others'.
pub spec fn Pricing.is_at_rest(self, changes: [Units]) -> Bool {
  changes.size == @circle.size and every at, position in @circle {
    total =
      (@charged.get(position) else 0) + circles.total_share(@group, @circle, changes, position)
    @group.members.get(position) is some(member)
      and @marked.get(position) is some(passed_through)
      and prices.is_wanted(member, passed_through, total, changes[at])
  }
}
