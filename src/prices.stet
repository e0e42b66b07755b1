// Works out each company's price changes, and follows them to its customers.
part proofs/prices

import ./circles { Order, Direction }
import ./flow { Flow }
import ./group { Group, Member }
import ./guarantees { Passing, Start }
import ./ledger { Entry, amount_between }
import ./margins { Books }
import ./money { TooLarge, Units, fit }
import ./outcome { Circle }
import ./pass_through
import ./shares
import ./waivers

pub data Plan {
  books: List<Books>,    // With the passed-through costs that reach each member marked as well.
  carried: List<Units>,  // How much of each member's internal sales is passed-through cost.
  reached: List<i128>,   // How much of those amounts is followed to each.
  issued: List<Entry>,   // The price corrections, apart from those that are waived.
  waived: List<Entry>,
  circles: List<Circle>,
}

// What each member of a circle carries and adds to its invoices.
data Settlement { carried: List<Units>, changes: List<Units>, is_solved: Bool }

// What each member of a circle adds to its invoices once they've come to rest.
data Prices { changes: List<Units>, is_workable: Bool }

// What comes of trying to pass on a circle's refunds.
type Refunds = followed(Settlement) | cut_short(members: List<Size>) | unsolved

pub fn plan(group: Group) -> Plan {
  claim if succeeds { group.opens_with(result.books) }

  // Only a member that's out of its range, with all its suppliers' changes, has changes of its own.
  claim if succeeds {
    every entry in result.issued {
      entry.is_price_change(group.members.size)
        and ledger.is_out_after(
          group.members[entry.seller].range,
          result.books[entry.seller],
          ledger.expense(result.issued, entry.seller),
        )
    }
  }

  // A customer gets one correction from a seller at most, and no credit beyond what it was billed.
  claim if succeeds {
    result.issued.all_distinct(entry => (entry.seller, entry.buyer))
      and every entry in result.issued { is_for_a_customer(group, entry) }
  }

  claim if succeeds {
    result.waived.all_distinct(entry => (entry.seller, entry.buyer))
      and every entry in result.waived {
        entry.is_price_change(group.members.size) and is_for_a_customer(group, entry)
      }
  }

  claim if succeeds { result.goes_by_minimum(group) }
  claim if succeeds { result.marks_nothing_up(group) }

  order = circles.suppliers_first(group)
  var flow = Flow.new(group, order), is_solved = List<Bool>()
  spec var starts = List<Start>()
  for turn, circle in order.circles {
    invariant flow.is_at_turn(group, order, turn)
    invariant every at, its_turn in order.turns {
      its_turn >= turn
        or is_settled(
          group.members[at],
          pass_through.exact_marked(group, at, flow.reached[at]),
          flow.carried[at],
          flow.changes[at],
          order.circles[its_turn].size,
          is_solved[its_turn],
        )
    }

    invariant starts.size == turn
      and every done, start in starts { start.circle == order.circles[done] }
    invariant every at, its_turn in order.turns {
      costs = pass_through.exact_marked(group, at, flow.reached[at])
      its_turn >= turn
        or flow.carried[at] <= pass_through.exact_part(group.members[at], costs)
        or guarantees.ran_out_of_rounds(
          group,
          Passing { carried: flow.carried, reached: flow.reached },
          starts[its_turn],
        )
    }

    invariant every at, amount in flow.changes {
      costs = pass_through.exact_marked(group, at, flow.reached[at])
      is_in_circle = order.circles[order.turns[at]].size > 1
      amount == 0
        or is_justified(
          group.members[at],
          costs,
          flow.charged[at],
          flow.carried[at],
          amount,
          is_in_circle,
        )
    }

    settlement = settle(group, circle, flow.reached, flow.charged)
    spec starts.push(Start { circle, from_outside: flow.reached })
    flow.share_out_circle(group, order, turn, settlement.carried, settlement.changes)
    is_solved.push(settlement.is_solved)
  }

  (issued, waived) = issue_or_waive(group, order, flow.changes)
  proof followed_by_entries(group, order, flow.carried, flow.changes, waived)
  Plan {
    books: pass_through.marked_books(group, flow.reached),
    carried: flow.carried,
    reached: flow.reached,
    issued,
    waived,
    circles: named_circles(group, order, is_solved),
  }
}

pub spec fn Plan.goes_by_minimum(self, group: Group) -> Bool {
  (every entry in @issued { not @has_to_waive(group, entry) })
    and every entry in @waived { @has_to_waive(group, entry) }
}

spec fn Plan.has_to_waive(self, group: Group, entry: Entry) -> Bool {
  -group.minimum < entry.amount < group.minimum
    and group.members.get(entry.seller) is some(seller)
    and group.members.get(entry.buyer) is some(buyer)
    and not guarantees.share_a_circle(@circles, seller.name, buyer.name)
}

pub spec fn Plan.passing(self) -> Passing { Passing { carried: @carried, reached: @reached } }

// A member's price change, as if none of it were waived.
spec fn Plan.change_of(self, seller: Int) -> Int {
  ledger.income(@issued, seller) + ledger.income(@waived, seller)
}

// Passed-through costs and refunds are followed, and a price change moves no margin by them.
pub spec fn Plan.marks_nothing_up(self, group: Group) -> Bool {
  group.opens_with(@books)
    and @carried.size == group.members.size
    and @reached.size == group.members.size
    and (every entry in @issued {
      entry.amount == group.share(entry.seller, @change_of(entry.seller), entry.buyer)
    })
    and (every entry in @waived {
      entry.amount == group.share(entry.seller, @change_of(entry.seller), entry.buyer)
    })
    and every at, member in group.members {
      change = @change_of(at)
      carried = @carried[at]
      passed_through = @books[at].passed_through
      costs = @books[at].costs + ledger.expense(@issued, at)
      @reached[at] == followed_to(group, @waived, @carried, at)
        and passed_through == pass_through.exact_marked(group, at, @reached[at])
        and guarantees.passes_on_its_part(@circles, member, passed_through, carried, change)
        and guarantees.passes_on_no_more_than_it_has(group, @passing(), at, passed_through)
        and guarantees.passes_on_its_refund(@circles, member, passed_through, carried, change)
        and (change == 0
          or guarantees.leaves_nothing_to_mark_up(member, costs, passed_through, carried, change))
        and (change == 0
          or guarantees.holds_back_refund(@circles, member, passed_through, carried)
          or guarantees.takes_no_margin_away(member, costs, passed_through, carried, change))
    }
}

spec fn is_settled(
  member: Member,
  passed_through: Int,
  carried: Int,
  change: Int,
  circle_size: Int,
  is_solved: Bool,
) -> Bool {
  opaque
  (is_solved and is_carried(member, passed_through, carried, change, circle_size > 1))
    or (circle_size > 1
      and change == 0
      and pass_through.is_within_invoices(member, passed_through, carried))
}

// A member carries its customers' part of its costs or of its refund. Only a circle holds a refund
// back, and only a credit of all that was billed makes one smaller.
spec fn is_carried(
  member: Member,
  passed_through: Int,
  carried: Int,
  change: Int,
  is_in_circle: Bool,
) -> Bool {
  part = pass_through.exact_part(member, passed_through)
  refund = pass_through.exact_refund(member, passed_through)
  carried == part + refund
    or if is_in_circle {
      carried == part
    } else {
      change == -member.billed and refund < carried <= 0
    }
}

// A member may change its prices by `amount`, once its suppliers have added `charged` to its costs.
spec fn is_justified(
  member: Member,
  passed_through: Int,
  charged: Int,
  carried: Int,
  amount: Int,
  may_hold_back: Bool,
) -> Bool {
  opaque

  claim if result { member.range is not none and amount >= -member.billed }

  range = member.range else return false
  costs = member.books.costs + charged
  not margins.is_within(range, member.books.sales, costs, passed_through)
    and amount >= -member.billed
    and guarantees.leaves_nothing_to_mark_up(member, costs, passed_through, carried, amount)
    and ((may_hold_back and passed_through < 0 and carried == 0)
      or guarantees.takes_no_margin_away(member, costs, passed_through, carried, amount))
}

// Returns the circles of two or more members.
fn named_circles(group: Group, order: Order, is_solved: [Bool]) -> List<Circle> {
  proved require order.suits(group), is_solved.size == order.circles.size

  claim every at, turn in order.turns {
    name = group.members[at].name
    (order.circles[turn].size > 1) == (any circle in result { circle.companies.has(name) })
      and every circle in result {
        if circle.companies.has(name) { circle.is_solved == is_solved[turn] }
      }
  }

  claim every seller, from in group.members {
    every buyer, to in group.members {
      seller == buyer
        or guarantees.share_a_circle(result, from.name, to.name)
          == (order.turns[seller] == order.turns[buyer])
    }
  }

  var named = List<Circle>()
  for turn, circle in order.circles {
    invariant every each in named {
      any done in 0..turn {
        each.is_solved == is_solved[done]
          and order.circles[done].size > 1
          and every at, member in group.members {
            each.companies.has(member.name) == (order.turns[at] == done)
          }
      }
    }

    invariant every done in 0..turn {
      order.circles[done].size <= 1 or any each in named {
        every at, member in group.members {
          each.companies.has(member.name) == (order.turns[at] == done)
        }
      }
    }

    if circle.size <= 1 { continue }
    named.push(Circle { companies: names_of(group, circle), is_solved: is_solved[turn] })
  }

  named
}

fn names_of(group: Group, circle: [Size]) -> List<Text> {
  proved require circles.is_circle_of(group, circle)

  claim every at, member in group.members { result.has(member.name) == circle.has(at) }

  circle.sorted().map(member => group.members[member].name)
}

// Returns the corrections that are issued for these price changes, and those that are waived.
//
// `Flow.share_out` has already put the same shares to `waivers.is_waived`, since a customer's turn
// needs the totals that are issued to it. The flow keeps just those totals, and takes a circle's
// members in the order that they're solved in. So the corrections are only listed here, in the
// order that the outcome shows, and `entries_are_parted` proves that the two agree.
fn issue_or_waive(group: Group, order: Order, changes: [Units]) -> (List<Entry>, List<Entry>) {
  proved require changes.size == group.members.size
  proved require every at, member in group.members { changes[at] >= -member.billed }

  claim are_issued_and_waived(group, order, changes, result.0, result.1)

  all = entries(group, order, changes)
  issued =
    all.filter(each => not waivers.is_waived(group, order, each.seller, each.buyer, each.amount))
  waived = all.filter(each => waivers.is_waived(group, order, each.seller, each.buyer, each.amount))
  proof entries_are_parted(group, order, changes, all)
  (issued, waived)
}

// Shares each member's price change among its customers. Suppliers come first, and the members of a
// circle are in order of their names.
fn entries(group: Group, order: Order, changes: [Units]) -> List<Entry> {
  require changes.size == group.members.size
  proved require every at, member in group.members { changes[at] >= -member.billed }

  claim result.all_distinct(entry => (entry.seller, entry.buyer))
  claim every entry in result { is_share(group, changes, entry) }
  claim every seller, amount in changes {
    every buyer in 0..changes.size {
      amount_between(result, seller, buyer) == group.share(seller, amount, buyer)
    }
  }

  claim every seller, amount in changes { ledger.income(result, seller) == amount }

  sellers = List.filled_by(changes.size, at => Size(at)).sorted_by(at => order.turns[at])
  var entries = List<Entry>()
  for done, seller in sellers {
    invariant every entry in entries { sellers[..done].has(entry.seller) }
    invariant every at, amount in changes {
      every buyer in 0..changes.size {
        amount_between(entries, at, buyer)
          == if sellers[..done].has(at) { group.share(at, amount, buyer) } else { 0 }
      }
    }

    invariant every at, amount in changes {
      ledger.income(entries, at) == if sellers[..done].has(at) { amount } else { 0 }
    }

    entries.append(entries_of(group, seller, changes))
  }

  entries
}

fn entries_of(group: Group, seller: Size, changes: [Units]) -> List<Entry> {
  proved require changes.size == group.members.size, seller < changes.size
  proved require changes[seller] >= -group.members[seller].billed

  claim result.all_distinct(entry => entry.buyer)
  claim every at, amount in changes {
    ledger.income(result, at) == if at == seller { amount } else { 0 }
  }

  claim every entry in result { is_share(group, changes, entry) and entry.seller == seller }
  claim every at, amount in changes {
    every buyer in 0..changes.size {
      amount_between(result, at, buyer)
        == if at == seller { group.share(at, amount, buyer) } else { 0 }
    }
  }

  member = group.members[seller]
  var entries = List<Entry>()
  shares = member.share_out(changes[seller])
  for index, share in shares {
    invariant entries.sum(entry => entry.amount) == shares[..index].sum()
    invariant every entry in entries {
      entry.seller == seller and member.index_of(entry.buyer) < index
    }

    invariant every buyer in 0..changes.size {
      amount_between(entries, seller, buyer)
        == if member.index_of(buyer) < index { member.share_for(changes[seller], buyer) } else { 0 }
    }

    if share == 0 { continue }
    buyer = member.customers[index].buyer
    entries.push(Entry { seller, buyer, amount: share, reason: :price, adjusted: seller })
  }

  entries
}

pub spec fn is_for_a_customer(group: Group, entry: Entry) -> Bool {
  group.customer(entry.seller, entry.buyer) is some(customer) and entry.amount >= -customer.billed
}

spec fn is_share(group: Group, changes: [Units], entry: Entry) -> Bool {
  entry.is_price_change(group.members.size)
    and is_for_a_customer(group, entry)
    and entry.amount != 0
    and entry.amount == group.share(entry.seller, changes.get(entry.seller) else 0, entry.buyer)
}

// A circle's prices depend on its passed-through costs, and how much of those its invoices can
// carry depends on whether its prices change. `reached` and `charged` are what the suppliers
// outside it have added to each member's passed-through costs, and to its costs.
fn settle(group: Group, circle: [Size], reached: [i128], charged: [i128]) -> Settlement {
  proved require circles.is_circle_of(group, circle)
  proved require reached.size == group.members.size, charged.size == group.members.size

  claim if succeeds { result.suits(group, circle, reached, charged) }

  carried = pass_through.in_full(group, circle, reached, refunders: Set()) else {
    // The costs never come to rest, unless a refund cancels them.
    kept = keep_prices(group, circle, reached, charged, none)
    marked = pass_through.marked_in(group, circle, reached, kept.carried)
    if has_refund(marked)
        and follow_refunds(group, circle, reached, charged, marked) is :followed(settlement) {
      return settlement
    }

    return kept
  }

  marked = pass_through.marked_in(group, circle, reached, carried)
  if has_refund(marked) {
    match follow_refunds(group, circle, reached, charged, marked) {
      :followed(settlement) => return settlement
      :unsolved => return keep_prices(group, circle, reached, charged, carried)
      :cut_short(_) => {}  // Every refund is held back.
    }
  }

  if solve_prices(group, circle, marked, charged, circles.zeros(circle)) is some(prices)
      and prices.is_workable {
    return Settlement { carried, changes: prices.changes, is_solved: true }
  }

  keep_prices(group, circle, reached, charged, carried)
}

fn has_refund(marked: Map<Size, Units>) -> Bool { marked.any((_, costs) => costs < 0) }

spec fn Settlement.suits(
  self,
  group: Group,
  circle: [Size],
  reached: [i128],
  charged: [i128],
) -> Bool {
  @carried.size == circle.size
    and @changes.size == circle.size
    and pass_through.have_fallen(group, circle, reached, @carried)
    and every at, position in circle {
      costs = pass_through.marked_with(group, circle, reached, @carried, position)
      carried = @carried[at]
      change = @changes[at]
      total =
        (charged.get(position) else 0) + circles.total_share(group, circle, @changes, position)
      group.members.get(position) is some(member)
        and is_settled(member, costs, carried, change, circle.size, @is_solved)
        and (change == 0 or is_justified(member, costs, total, carried, change, circle.size > 1))
    }
}

// Settles a circle in which some member's passed-through costs add up to a refund, by passing that
// on. A member whose credit is cut short holds its refund back, and the others' are tried again
// while there are any. `marked` has each one's passed-through costs if no refund is passed on.
fn follow_refunds(
  group: Group,
  circle: [Size],
  reached: [i128],
  charged: [i128],
  marked: Map<Size, Units>,
) -> Refunds {
  proved require circles.is_circle_of(group, circle)
  proved require reached.size == group.members.size, charged.size == group.members.size

  claim if succeeds { result.suits(group, circle, reached, charged) }

  var refunders = Set.of(circle)
  loop {
    refunds = try_refunds(group, circle, reached, charged, refunders)
    :cut_short(members) = refunds else return refunds
    for member in members { _ = refunders.swap_remove(member) }
    if not marked.any((member, costs) => costs < 0 and refunders.has(member)) { return refunds }
  }
}

spec fn Refunds.suits(
  self,
  group: Group,
  circle: [Size],
  reached: [i128],
  charged: [i128],
) -> Bool {
  if self is :followed(settlement) {
    settlement.suits(group, circle, reached, charged)
  } else {
    circle.size != 1
  }
}

// Settles a circle in which just these members pass a refund on. A credit that's cut short passes
// on less, which only a member by itself can do, since in a circle that would change the prices
// that decided the cut.
fn try_refunds(
  group: Group,
  circle: [Size],
  reached: [i128],
  charged: [i128],
  refunders: Set<Size>,
) -> Refunds {
  proved require circles.is_circle_of(group, circle), circle.size != 1 or refunders.has(circle[0])
  proved require reached.size == group.members.size, charged.size == group.members.size

  claim if succeeds { result.suits(group, circle, reached, charged) }

  in_full = pass_through.in_full(group, circle, reached, refunders) else return :unsolved
  marked = pass_through.marked_in(group, circle, reached, in_full)

  // Prices that fell from where they are would stop a few cents short, as profits are rounded up.
  // So they start with the refunds credited, unless they needn't change at all.
  start = if needs_no_change(group, circle, marked, charged) {
    circles.zeros(circle)
  } else {
    in_full.map(amount => Units(min(amount, 0)))
  }

  prices = solve_prices(group, circle, marked, charged, start) else return :unsolved
  changes = prices.changes
  from_circle = circles.shares_within(group, circle, changes)
  carried = circle.map(at => {
    amount_carried(group.members[at], marked[at], charged[at] + from_circle[at], refunders.has(at))
  })

  if circle.size > 1 and carried != in_full {
    return :cut_short(members_where(circle, at => carried[at] != in_full[at]))
  }

  proof circles.none_from_itself(group, circle, in_full)
  proof circles.none_from_itself(group, circle, carried)

  prove every position in circle {
    marked[position] == pass_through.marked_with(group, circle, reached, carried, position)
  }

  prove every at, position in circle {
    member = group.members[position]
    total = charged[position] + circles.total_share(group, circle, changes, position)
    is_settled(member, marked[position], carried[at], changes[at], circle.size, true)
      and (changes[at] == 0
        or is_justified(member, marked[position], total, carried[at], changes[at], circle.size > 1))
  }

  if not prices.is_workable { return :unsolved }
  :followed(Settlement { carried, changes, is_solved: true })
}

// Settles a circle without changing its prices, or passing on any refund. `costs` is what it would
// carry in full, if that comes to rest.
fn keep_prices(
  group: Group,
  circle: [Size],
  reached: [i128],
  charged: [i128],
  costs: List<Units>?,
) -> Settlement {
  proved require circles.is_circle_of(group, circle), circle.size != 1
  proved require reached.size == group.members.size, charged.size == group.members.size
  proved require if costs is some(amounts) {
    pass_through.are_in_full(group, circle, reached, amounts, Set<Size>())
  }

  claim if succeeds { result.suits(group, circle, reached, charged) }

  // If the invoices can't carry the costs in full, there's no telling how much of a price change
  // would be for them, and its customers would mark all of it up.
  carried = if costs is some(in_full) and invoices_can_carry(group, circle, in_full) {
    in_full
  } else {
    pass_through.at_kept_prices(group, circle, reached)
  }

  marked = pass_through.marked_in(group, circle, reached, carried)
  is_solved = needs_no_change(group, circle, marked, charged)
  Settlement { carried, changes: circles.zeros(circle), is_solved }
}

fn needs_no_change(
  group: Group,
  circle: [Size],
  marked: Map<Size, Units>,
  charged: [i128],
) -> Bool {
  circle.all(at => {
    (wanted_change(group.members[at], marked[at], charged[at]) == 0) catch TooLarge {} { false }
  })
}

fn invoices_can_carry(group: Group, circle: [Size], amounts: [Units]) -> Bool {
  for at, member in circle {
    if amounts[at] > group.members[member].billed { return false }
  }

  true
}

// Returns none if the circle's prices never come to rest. `marked` has each member's passed-through
// costs.
fn solve_prices(
  group: Group,
  circle: [Size],
  marked: Map<Size, Units>,
  charged: [i128],
  start: [Units],
) -> Prices? {
  proved require circles.is_circle_of(group, circle), charged.size == group.members.size
  proved require start.size == circle.size, every member in circle { marked.has(member) }

  claim if succeeds and circle.size == 1 { result is some(prices) and prices.is_workable }
  claim if succeeds and result is some(prices) {
    are_at_rest(group, circle, marked, charged, prices.changes)
  }

  lowest = try bring_to_rest(group, circle, marked, charged, start, :down)
  emptied = used_up(group, circle, marked, lowest)
  if circle.size == 1 or emptied.is_empty() { return Prices { changes: lowest, is_workable: true } }

  // Only a circle in which a change can grow has other prices, beyond rounding. There a member may
  // have given back what a supplier was about to charge it, so charges first may spare its
  // invoices.
  is_workable = not wipes_out_invoices(group, circle, marked, charged, lowest)
  if (not is_workable or amplifies(group, circle))
      and bring_to_rest(group, circle, marked, charged, circles.zeros(circle), :up) is some(highest)
      and used_up(group, circle, marked, highest) != emptied
      and not wipes_out_invoices(group, circle, marked, charged, highest) {
    return Prices { changes: highest, is_workable: true }
  }

  Prices { changes: lowest, is_workable }
}

fn bring_to_rest(
  group: Group,
  circle: [Size],
  marked: Map<Size, Units>,
  charged: [i128],
  start: [Units],
  first: Direction,
) -> List<Units>? {
  proved require circles.is_circle_of(group, circle), charged.size == group.members.size
  proved require start.size == circle.size, every member in circle { marked.has(member) }

  claim if succeeds and circle.size == 1 { result is not none }
  claim if succeeds and result is some(changes) {
    are_at_rest(group, circle, marked, charged, changes)
  }

  circles.solve(group, circle, start, (member, from_circle) => {
    wanted_change(group.members[member], marked[member], charged[member] + from_circle)
  }, first)
}

spec fn are_at_rest(
  group: Group,
  circle: [Size],
  marked: Map<Size, Units>,
  charged: [i128],
  changes: [Units],
) -> Bool {
  changes.size == circle.size and every at, position in circle {
    total = (charged.get(position) else 0) + circles.total_share(group, circle, changes, position)
    group.members.get(position) is some(member)
      and marked.get(position) is some(passed_through)
      and is_wanted(member, passed_through, total, changes[at])
  }
}

// Credits that feed on each other only stop when there's nothing left to credit. That would wipe
// out a year's invoices for the sake of a small excess.
fn wipes_out_invoices(
  group: Group,
  circle: [Size],
  marked: Map<Size, Units>,
  charged: [i128],
  changes: [Units],
) -> Bool {
  proved require circles.is_circle_of(group, circle), changes.size == circle.size

  emptied = Set.of(used_up(group, circle, marked, changes))
  charges = changes.map(change => Units(max(change, 0)))
  from_charges = circles.shares_within(group, circle, charges)
  var whole = Map<Size, Units>()
  for at, member in circle { whole[member] = changes[at] }

  // A credit isn't fed if it would be as large without any going round. So here each member makes
  // its whole credit once it has to. Until then it gives back just its own excess, or nothing if
  // its invoices are at stake. If this doesn't come to rest, every credit counts as fed.
  unfed = circles.solve(group, circle, charges, (at, from_circle) => {
    member = group.members[at]
    if whole[at] >= 0 or wanted_change(member, marked[at], charged[at] + from_circle) == whole[at] {
      return whole[at]
    }

    if emptied.has(at) { return 0 }
    min(wanted_change(member, marked[at], charged[at] + from_charges[at]), 0)
  }) else charges

  fed = members_where(circle, at => unfed[at] != changes[at])
  fed.any(member => emptied.has(member)) and amplifies(group, fed)
}

// Returns the members that credit all that they can.
fn used_up(group: Group, circle: [Size], marked: Map<Size, Units>, changes: [Units]) -> List<Size> {
  members_where(circle, at => {
    changes[at] < 0
      and changes[at] == -largest_credit(group.members[circle[at]], marked[circle[at]])
  })
}

// Returns the members whose positions in the circle pass the test.
fn members_where(circle: [Size], is_chosen: fn(Size) -> Bool) -> List<Size> {
  claim every member in result { circle.has(member) }
  claim if circle.all_distinct(member => member) { result.all_distinct(member => member) }

  var members = List<Size>()
  for at, member in circle {
    if is_chosen(at) { members.push(member) }
  }

  members
}

fn wanted_change(member: Member, passed_through: Units, charged: i128) -> Units {
  claim if succeeds { is_wanted(member, passed_through, charged, result) }

  costs = fit(member.books.costs + charged)
  price_change(member, Books { sales: member.books.sales, costs, passed_through })
}

// A member's change suits it if it passes on its refund, and in a circle if it holds that back.
spec fn is_wanted(member: Member, passed_through: Units, charged: Int, change: Int) -> Bool {
  opaque
  costs = Units.of(member.books.costs + charged) else return false
  part = pass_through.exact_part(member, passed_through)
  carried =
    part + refund_passed_on(member, Books { sales: member.books.sales, costs, passed_through })
  is_carried(member, passed_through, carried, change, false)
    and (change == 0
      or (is_justified(member, passed_through, charged, carried, change, false)
        and is_justified(member, passed_through, charged, part, change, true)))
}

// Returns how much of a member's internal sales is passed-through cost, once it has changed its
// prices. It's negative for a refund.
fn amount_carried(
  member: Member,
  passed_through: Units,
  charged: i128,
  with_refund: Bool,
) -> Units {
  costs = fit(member.books.costs + charged)
  if passed_through >= 0 or not with_refund {
    return pass_through.internal_part(member, passed_through)
  }

  refund_passed_on(member, Books { sales: member.books.sales, costs, passed_through })
}

// What a credit can't carry goes to the parent, so that much of a refund never reaches customers.
fn refund_passed_on(member: Member, books: Books) -> Units {
  range = member.range else return 0
  cut_off = max(-member.billed - member.customers_part(range.price_gap(books)), 0)
  Units(min(pass_through.refund_part(member, books.passed_through) + cut_off, 0))
}

// Whether a change in price can keep growing as it goes round these members, and each marks it up
// at the top of its range, as one that credits does.
fn amplifies(group: Group, circle: [Size]) -> Bool {
  proved require circles.is_circle_of(group, circle)

  trial_change = 1_000_000  // This is large enough that rounding can't hide its markup.
  solution = circles.solve(group, circle, circles.zeros(circle), (member, from_circle) => {
    range = group.members[member].range else return 0
    marked_up = from_circle + range.most_profit_on(fit(from_circle))
    fit(trial_change + group.members[member].customers_part(marked_up))
  })

  solution is none
}

// Returns what a member with these books has to add to its invoices. Its customers bear the same
// part of its adjustment as of its passed-through costs, and the ledger leaves the rest with the
// parent.
fn price_change(member: Member, books: Books) -> Units {
  // A member that's within its range keeps its prices.
  claim if succeeds and member.range is some(range) and range.holds(books) { result == 0 }
  claim if succeeds and member.range is none { result == 0 }
  claim if succeeds { result >= -member.billed }

  // A change gives its customers no passed-through costs to mark up.
  claim if succeeds and result != 0 and books.sales == member.books.sales {
    carried = pass_through.exact_part(member, books.passed_through)
    guarantees.leaves_nothing_to_mark_up(member, books.costs, books.passed_through, carried, result)
  }

  // Nor does it take any margin from them, if its refund is passed on.
  claim if succeeds and books.sales == member.books.sales {
    carried =
      pass_through.exact_part(member, books.passed_through) + refund_passed_on(member, books)
    is_carried(member, books.passed_through, carried, result, false)
      and (result == 0
        or (guarantees.leaves_nothing_to_mark_up(
          member, books.costs, books.passed_through, carried, result,
        )
          and guarantees.takes_no_margin_away(
            member, books.costs, books.passed_through, carried, result,
          )))
  }

  range = member.range else return 0
  if member.customers.is_empty() { return 0 }
  proof part_is_for_own_costs(member, books, range.price_gap(books))
  proof refund_moves_no_margin(member, books, range.price_gap(books))
  customers_part = member.customers_part(range.price_gap(books))
  fit(max(customers_part, -largest_credit(member, books.passed_through)))
}

// A credit stops short of the passed-through costs in the invoices, which the customers still owe.
fn largest_credit(member: Member, passed_through: Units) -> Int {
  max(member.billed - pass_through.internal_part(member, passed_through), 0)
}

// If a passed-through cost leaves a member out of its range, its customers are billed no more for
// that cost than is marked as passed through for them, so they get nothing to mark up. The odd cent
// is from rounding the two amounts separately.
pub proof fn customers_get_nothing_to_mark_up(member: Member, without: Books, with_cost: Books) {
  spec cost = with_cost.passed_through - without.passed_through

  require cost >= 0, without.passed_through >= 0
  require with_cost.costs == without.costs + cost, with_cost.sales == without.sales
  require member.billed > 0, member.range is some(range) and not range.holds(with_cost)

  claim if customers_base(member, with_cost) succeeds and customers_base(member, without) succeeds {
    customers_base(member, with_cost) <= customers_base(member, without) + 1
  }

  range = member.range else return
  margins.unbilled_costs_earn_nothing(range, without, with_cost)
  shares.parts_keep_pace(
    (range.price_gap(without), range.price_gap(with_cost)),
    (without.passed_through, with_cost.passed_through),
    member.billed,
    member.all_sales(),
  )
}

// What a member's customers end up paying it, less what's marked as passed through for them.
spec fn customers_base(member: Member, books: Books) -> Int fails money.TooLarge {
  carried = pass_through.internal_part(member, books.passed_through)
  member.billed + price_change(member, books) - carried
}

// If a gap leaves a member no more than its highest markup, so does its customers' part of it.
proof fn part_is_for_own_costs(member: Member, books: Books, gap: Int) {
  require member.billed > 0

  spec whole = member.all_sales()
  spec change = shares.nearest(gap, member.billed, whole)
  spec marked = max(books.passed_through, 0)
  spec carried = shares.nearest(marked, member.billed, whole)

  claim if books.sales == member.books.sales
      and member.range is some(range)
      and books.profit() + gap <= range.highest_markup(books.base(:costs)) {
    guarantees.leaves_nothing_to_mark_up(member, books.costs, books.passed_through, carried, change)
  }
}

// If a gap leaves a member between its lowest and highest markups, so does its customers' part of
// it, whether or not their credit is cut short.
proof fn refund_moves_no_margin(member: Member, books: Books, gap: Int) {
  require member.billed > 0

  spec whole = member.all_sales()
  spec wanted = shares.nearest(gap, member.billed, whole)
  spec part = shares.nearest(books.passed_through, member.billed, whole)
  spec change = max(wanted, -max(member.billed - max(part, 0), 0))
  spec carried = if part < 0 { min(part + change - wanted, 0) } else { part }
  spec profit = books.profit() + gap

  claim if books.sales == member.books.sales
      and member.range is some(range)
      and range.lowest_markup(books.base(:costs))
        <= profit
        <= range.highest_markup(books.base(:costs)) {
    guarantees.takes_no_margin_away(member, books.costs, books.passed_through, carried, change)
      and (carried >= 0
        or guarantees.leaves_nothing_to_mark_up(
          member, books.costs, books.passed_through, carried, change,
        ))
  }

  spec beyond = member.billed + wanted - part
  spec rest = whole + gap - books.passed_through
  prove (beyond - 1) * whole <= rest * member.billed <= (beyond + 1) * whole
  prove member.billed + change - carried >= beyond
  prove carried >= 0 or member.billed + change - carried == beyond
  prove (member.billed + change - carried + 1) * whole >= rest * member.billed
}
