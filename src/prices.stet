// Works out each company's price changes, and follows them to its customers.
import ./circles { Order }
import ./flow { Flow }
import ./group { Group, Member }
import ./guarantees
import ./ledger { Entry }
import ./margins { Books }
import ./money { Units, fit }
import ./pass_through { Followed }
import ./shares

pub data Plan { followed: Followed, changes: List<Entry>, circles: List<Circle> }

// Two or more members that bill each other. If they aren't solved, they keep their prices.
pub data Circle { members: List<Size>, is_solved: Bool }

pub fn plan(group: Group) -> Plan {
  claim if succeeds { result.followed.is_complete(group) }

  // Only a member that's out of its range, with all its suppliers' changes, has changes of its own.
  claim if succeeds {
    every entry in result.changes {
      entry.is_price_change(group.members.size)
        and ledger.is_out_after(
          group.members[entry.seller].range,
          result.followed.books[entry.seller],
          ledger.expense(result.changes, entry.seller),
        )
    }
  }

  // A customer gets one correction from a seller at most, and no credit beyond what it was billed.
  claim if succeeds {
    result.changes.all_distinct(entry => (entry.seller, entry.buyer))
      and every entry in result.changes { is_for_a_customer(group, entry) }
  }

  claim if succeeds { result.marks_nothing_up(group) }

  order = circles.suppliers_first(group)
  followed = pass_through.follow(group, order)
  var flow = Flow.new(group), found = List<Circle>()
  for turn, circle in order.circles {
    invariant flow.has_reached(group, order, turn)
    invariant every at, amount in flow.amounts {
      amount == 0
        or (not followed.is_endless[at]
          and is_justified(group, followed, at, flow.received[at], amount))
    }

    solution = solve_prices(group, circle, followed, flow.received)
    if circle.size > 1 {
      found.push(Circle { members: circle.sorted(), is_solved: solution is not none })
    }

    flow.settle(group, order, turn, solution else List.filled(circle.size, Units(0)))
  }

  Plan { followed, changes: entries(group, order, flow.amounts), circles: found }
}

// A price change gives its customers no passed-through costs to mark up.
pub spec fn Plan.marks_nothing_up(self, group: Group) -> Bool {
  @followed.is_complete(group)
    and (every entry in @changes {
      entry.amount == group.share(entry.seller, ledger.income(@changes, entry.seller), entry.buyer)
    })
    and every at, member in group.members {
      change = ledger.income(@changes, at)
      books = @followed.books[at]
      costs = books.costs + ledger.expense(@changes, at)
      change == 0
        or (not @followed.is_endless[at]
          and guarantees.leaves_nothing_to_mark_up(
            member,
            costs,
            books.passed_through,
            @followed.carried[at],
            change,
          ))
    }
}

// A member may change its prices by `amount`, once its suppliers have added `charged` to its costs.
spec fn is_justified(group: Group, followed: Followed, at: Int, charged: Int, amount: Int) -> Bool {
  opaque

  claim if result {
    at != group.parent and 0 <= at < group.members.size and amount >= -group.members[at].billed
  }

  member = group.members.get(at) else return false
  books = followed.books.get(at) else return false
  carried = followed.carried.get(at) else return false
  ledger.is_out_after(member.range, books, charged)
    and amount >= -member.billed
    and (followed.is_endless.get(at) == true
      or guarantees.leaves_nothing_to_mark_up(
        member,
        books.costs + charged,
        books.passed_through,
        carried,
        amount,
      ))
}

// Shares each member's price change among its customers. Suppliers come first, and the members of a
// circle are in order of their names.
fn entries(group: Group, order: Order, amounts: [Units]) -> List<Entry> {
  require amounts.size == group.members.size
  proved require every at, member in group.members { amounts[at] >= -member.billed }

  claim result.all_distinct(entry => (entry.seller, entry.buyer))
  claim every entry in result { is_share(group, amounts, entry) }
  claim every buyer in 0..amounts.size {
    ledger.expense(result, buyer) == group.received(amounts, buyer)
  }

  claim every seller, amount in amounts { ledger.income(result, seller) == amount }

  sellers = List.filled_by(amounts.size, at => Size(at)).sorted_by(at => order.turns[at])
  var entries = List<Entry>()
  for done, seller in sellers {
    invariant every entry in entries { sellers[..done].has(entry.seller) }
    invariant every buyer in 0..amounts.size {
      ledger.expense(entries, buyer)
        == sellers[..done].sum(each => group.share(each, amounts.get(each) else 0, buyer))
    }

    invariant every at, amount in amounts {
      ledger.income(entries, at) == if sellers[..done].has(at) { amount } else { 0 }
    }

    entries.append(entries_of(group, seller, amounts))
  }

  entries
}

fn entries_of(group: Group, seller: Size, amounts: [Units]) -> List<Entry> {
  proved require amounts.size == group.members.size, seller < amounts.size
  proved require amounts[seller] >= -group.members[seller].billed

  claim result.all_distinct(entry => entry.buyer)
  claim every at, amount in amounts {
    ledger.income(result, at) == if at == seller { amount } else { 0 }
  }

  claim every entry in result { is_share(group, amounts, entry) and entry.seller == seller }
  claim every buyer in 0..amounts.size {
    ledger.expense(result, buyer) == group.share(seller, amounts[seller], buyer)
  }

  member = group.members[seller]
  var entries = List<Entry>()
  shares = member.share_out(amounts[seller])
  for index, share in shares {
    invariant entries.sum(entry => entry.amount) == shares[..index].sum()
    invariant every entry in entries {
      entry.seller == seller and member.index_of(entry.buyer) < index
    }

    invariant every buyer in 0..amounts.size {
      ledger.expense(entries, buyer)
        == if member.index_of(buyer) < index { member.share_for(amounts[seller], buyer) } else { 0 }
    }

    if share == 0 { continue }
    buyer = member.customers[index].buyer
    entries.push(Entry { seller, buyer, amount: share, reason: :price, adjusted: seller })
  }

  entries
}

pub spec fn is_for_a_customer(group: Group, entry: Entry) -> Bool {
  group.customer(entry.seller, entry.buyer) is some(customer) and entry.amount >= -customer.billed
}

spec fn is_share(group: Group, amounts: [Units], entry: Entry) -> Bool {
  entry.is_price_change(group.members.size)
    and is_for_a_customer(group, entry)
    and entry.amount != 0
    and entry.amount == group.share(entry.seller, amounts.get(entry.seller) else 0, entry.buyer)
}

// Returns what each member of the circle adds to its invoices, or none if no prices will do.
// `charged` is what the suppliers outside it have added to each member's costs.
fn solve_prices(group: Group, circle: [Size], followed: Followed, charged: [i128]) -> List<Units>? {
  proved require circles.is_circle_of(group, circle), charged.size == group.members.size
  proved require followed.is_complete(group)

  claim if succeeds and result is some(amounts) {
    amounts.size == circle.size and every at, member in circle {
      from_circle = circles.received_from(group, circle, amounts, member)
      amounts[at] == 0
        or (not followed.is_endless[member]
          and is_justified(group, followed, member, charged[member] + from_circle, amounts[at]))
    }
  }

  amounts = try changes_at_rest(group, circle, followed, charged)

  // Where passed-through costs go round without end, there's no telling how much of a price change
  // would be for them, and its customers would mark all of it up.
  for at, member in circle {
    invariant every done in 0..at { amounts[done] == 0 or not followed.is_endless[circle[done]] }

    if followed.is_endless[member] and amounts[at] != 0 { return none }
  }

  // Credits that feed on each other only stop when there's nothing left to credit. That would wipe
  // out a year's invoices for the sake of a small excess.
  var has_run_out = false
  for at, member in circle {
    limit = largest_credit(group.members[member], followed.carried[member])
    if limit > 0 and amounts[at] == -limit { has_run_out = true }
  }

  if has_run_out and circle.size > 1 and amplifies(group, circle) { return none }
  amounts
}

fn changes_at_rest(
  group: Group,
  circle: [Size],
  followed: Followed,
  charged: [i128],
) -> List<Units>? {
  proved require circles.is_circle_of(group, circle), charged.size == group.members.size

  claim if succeeds and result is some(amounts) {
    amounts.size == circle.size and every at, member in circle {
      from_circle = circles.received_from(group, circle, amounts, member)
      is_wanted(group, followed, member, charged[member] + from_circle, amounts[at])
    }
  }

  circles.solve(group, circle, (member, from_circle) => {
    wanted_change(group, followed, member, charged[member] + from_circle)
  })
}

spec fn is_wanted(group: Group, followed: Followed, at: Int, charged: Int, amount: Int) -> Bool {
  opaque
  amount == 0
    or not followed.is_complete(group)
    or is_justified(group, followed, at, charged, amount)
}

fn wanted_change(group: Group, followed: Followed, at: Size, charged: i128) -> Units {
  claim if succeeds { is_wanted(group, followed, at, charged, result) }

  opening = followed.books[at]
  books = Books { ..opening, costs: fit(opening.costs + charged) }
  price_change(group.members[at], books, followed.carried[at])
}

// Whether a change in price can keep growing as it goes round the circle and is marked up.
fn amplifies(group: Group, circle: [Size]) -> Bool {
  proved require circles.is_circle_of(group, circle)

  trial_change = 1_000_000  // This is large enough that rounding can't hide its markup.
  solution = circles.solve(group, circle, (member, from_circle) => {
    range = group.members[member].range else return 0
    marked_up = from_circle + range.most_profit_on(fit(from_circle))
    fit(trial_change + group.members[member].customers_part(marked_up))
  })

  solution is none
}

// Returns what a member with these books has to add to its invoices. Its customers bear the same
// part of its adjustment as of its passed-through costs, and the ledger leaves the rest with the
// parent.
fn price_change(member: Member, books: Books, carried: Units) -> Units {
  // A member that's within its range keeps its prices.
  claim if succeeds and member.range is some(range) and range.holds(books) { result == 0 }
  claim if succeeds and member.range is none { result == 0 }
  claim if succeeds and carried >= 0 { result >= -member.billed }

  // A change gives its customers no passed-through costs to mark up.
  claim if succeeds
      and result != 0
      and books.sales == member.books.sales
      and carried == pass_through.exact_part(member, books.passed_through) {
    guarantees.leaves_nothing_to_mark_up(member, books.costs, books.passed_through, carried, result)
  }

  range = member.range else return 0
  if member.customers.is_empty() { return 0 }
  proof part_is_for_own_costs(member, books, range.price_gap(books))
  fit(max(member.customers_part(range.price_gap(books)), -largest_credit(member, carried)))
}

// A credit stops short of the passed-through costs in the invoices, which the customers still owe.
fn largest_credit(member: Member, carried: Units) -> Int { max(member.billed - carried, 0) }

// If a passed-through cost leaves a member out of its range, its customers are billed no more for
// that cost than is marked as passed through for them, so they get nothing to mark up. The odd cent
// is from rounding the two amounts separately.
pub proof fn customers_get_nothing_to_mark_up(member: Member, without: Books, with_cost: Books) {
  spec cost = with_cost.passed_through - without.passed_through

  require cost >= 0, without.passed_through >= 0
  require with_cost.costs == without.costs + cost, with_cost.sales == without.sales
  require member.billed > 0, member.range is some(range) and not range.holds(with_cost)

  claim if customers_base(member, with_cost) succeeds and customers_base(member, without) succeeds {
    customers_base(member, with_cost) <= customers_base(member, without) + 1
  }

  range = member.range else return
  margins.unbilled_costs_earn_nothing(range, without, with_cost)
  shares.parts_keep_pace(
    (range.price_gap(without), range.price_gap(with_cost)),
    (without.passed_through, with_cost.passed_through),
    member.billed,
    member.all_sales(),
  )
}

// What a member's customers end up paying it, less what's marked as passed through for them.
spec fn customers_base(member: Member, books: Books) -> Int fails money.TooLarge {
  carried = pass_through.internal_part(member, books.passed_through)
  member.billed + price_change(member, books, carried) - carried
}

// If a gap leaves a member no more than its highest markup, so does its customers' part of it.
proof fn part_is_for_own_costs(member: Member, books: Books, gap: Int) {
  require member.billed > 0

  spec whole = member.all_sales()
  spec change = shares.nearest(gap, member.billed, whole)
  spec passed = max(books.passed_through, 0)
  spec carried = shares.nearest(passed, member.billed, whole)

  claim if books.sales == member.books.sales
      and member.range is some(range)
      and books.profit() + gap <= range.highest_markup(books.base(:costs)) {
    guarantees.leaves_nothing_to_mark_up(member, books.costs, books.passed_through, carried, change)
  }
}
