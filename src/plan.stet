// Plans the year's price corrections: settles each circle in turn, suppliers first, and follows its
// price changes and passed-through costs to its customers.
part proofs/plan

import ./circles { Order }
import ./flow { Flow }
import ./group { Group }
import ./guarantees { Passing, Start }
import ./ledger { Entry, amount_between }
import ./margins { Books }
import ./money { Units }
import ./outcome { Circle }
import ./pass_through
import ./prices { is_justified }
import ./settlement { is_settled, settle }
import ./waivers

pub data Plan {
  books: List<Books>,    // With the passed-through costs that reach each member marked as well.
  carried: List<Units>,  // How much of each member's internal sales is passed-through cost.
  reached: List<i128>,   // How much of those amounts is followed to each.
  issued: List<Entry>,   // The price corrections, apart from those that are waived.
  waived: List<Entry>,
  circles: List<Circle>,
}

pub fn Plan.of(group: Group) -> Plan {
  claim if succeeds { group.opens_with(result.books) }

  // Only a member that's out of its range, with all its suppliers' changes, has changes of its own.
  claim if succeeds {
    every entry in result.issued {
      entry.is_price_change(group.members.size)
        and ledger.is_out_after(
          group.members[entry.seller].range,
          result.books[entry.seller],
          ledger.expense(result.issued, entry.seller),
        )
    }
  }

  // A customer gets one correction from a seller at most, and no credit beyond what it was billed.
  claim if succeeds {
    result.issued.all_distinct(entry => (entry.seller, entry.buyer))
      and every entry in result.issued { is_for_a_customer(group, entry) }
  }

  claim if succeeds {
    result.waived.all_distinct(entry => (entry.seller, entry.buyer))
      and every entry in result.waived {
        entry.is_price_change(group.members.size) and is_for_a_customer(group, entry)
      }
  }

  claim if succeeds { result.goes_by_minimum(group) }
  claim if succeeds { result.marks_nothing_up(group) }

  order = circles.suppliers_first(group)
  var flow = Flow.new(group, order), is_solved = List<Bool>()
  spec var starts = List<Start>()
  for turn, circle in order.circles {
    invariant flow.is_at_turn(group, order, turn)
    invariant every at, its_turn in order.turns {
      its_turn >= turn
        or is_settled(
          group.members[at],
          pass_through.exact_marked(group, at, flow.reached[at]),
          flow.carried[at],
          flow.changes[at],
          order.circles[its_turn].size,
          is_solved[its_turn],
        )
    }

    invariant starts.size == turn
      and every done, start in starts { start.circle == order.circles[done] }
    invariant every at, its_turn in order.turns {
      costs = pass_through.exact_marked(group, at, flow.reached[at])
      its_turn >= turn
        or flow.carried[at] <= pass_through.exact_part(group.members[at], costs)
        or guarantees.ran_out_of_rounds(
          group,
          Passing { carried: flow.carried, reached: flow.reached },
          starts[its_turn],
        )
    }

    invariant every at, amount in flow.changes {
      costs = pass_through.exact_marked(group, at, flow.reached[at])
      is_in_circle = order.circles[order.turns[at]].size > 1
      amount == 0
        or is_justified(
          group.members[at],
          costs,
          flow.charged[at],
          flow.carried[at],
          amount,
          is_in_circle,
        )
    }

    settlement = settle(group, circle, flow.reached, flow.charged)
    spec starts.push(Start { circle, from_outside: flow.reached })
    flow.share_out_circle(group, order, turn, settlement.carried, settlement.changes)
    is_solved.push(settlement.is_solved)
  }

  (issued, waived) = issue_or_waive(group, order, flow.changes)
  proof followed_by_entries(group, order, flow.carried, flow.changes, waived)
  Plan {
    books: pass_through.marked_books(group, flow.reached),
    carried: flow.carried,
    reached: flow.reached,
    issued,
    waived,
    circles: named_circles(group, order, is_solved),
  }
}

pub spec fn Plan.goes_by_minimum(self, group: Group) -> Bool {
  (every entry in @issued { not @has_to_waive(group, entry) })
    and every entry in @waived { @has_to_waive(group, entry) }
}

spec fn Plan.has_to_waive(self, group: Group, entry: Entry) -> Bool {
  -group.minimum < entry.amount < group.minimum
    and group.members.get(entry.seller) is some(seller)
    and group.members.get(entry.buyer) is some(buyer)
    and not guarantees.share_a_circle(@circles, seller.name, buyer.name)
}

pub spec fn Plan.passing(self) -> Passing { Passing { carried: @carried, reached: @reached } }

// A member's price change, as if none of it were waived.
spec fn Plan.change_of(self, seller: Int) -> Int {
  ledger.income(@issued, seller) + ledger.income(@waived, seller)
}

// Passed-through costs and refunds are followed, and a price change moves no margin by them.
pub spec fn Plan.marks_nothing_up(self, group: Group) -> Bool {
  group.opens_with(@books)
    and @carried.size == group.members.size
    and @reached.size == group.members.size
    and (every entry in @issued {
      entry.amount == group.share(entry.seller, @change_of(entry.seller), entry.buyer)
    })
    and (every entry in @waived {
      entry.amount == group.share(entry.seller, @change_of(entry.seller), entry.buyer)
    })
    and every at, member in group.members {
      change = @change_of(at)
      carried = @carried[at]
      passed_through = @books[at].passed_through
      costs = @books[at].costs + ledger.expense(@issued, at)
      @reached[at] == @followed_to(group, at)
        and passed_through == pass_through.exact_marked(group, at, @reached[at])
        and guarantees.passes_on_its_part(@circles, member, passed_through, carried, change)
        and guarantees.passes_on_no_more_than_it_has(group, @passing(), at, passed_through)
        and guarantees.passes_on_its_refund(@circles, member, passed_through, carried, change)
        and (change == 0
          or guarantees.leaves_nothing_to_mark_up(member, costs, passed_through, carried, change))
        and (change == 0
          or guarantees.holds_back_refund(@circles, member, passed_through, carried)
          or guarantees.takes_no_margin_away(member, costs, passed_through, carried, change))
    }
}

// Returns the circles of two or more members.
fn named_circles(group: Group, order: Order, is_solved: [Bool]) -> List<Circle> {
  proved require order.suits(group), is_solved.size == order.circles.size

  claim every at, turn in order.turns {
    name = group.members[at].name
    (order.circles[turn].size > 1) == (any circle in result { circle.companies.has(name) })
      and every circle in result {
        if circle.companies.has(name) { circle.is_solved == is_solved[turn] }
      }
  }

  claim every seller, from in group.members {
    every buyer, to in group.members {
      seller == buyer
        or guarantees.share_a_circle(result, from.name, to.name)
          == (order.turns[seller] == order.turns[buyer])
    }
  }

  var named = List<Circle>()
  for turn, circle in order.circles {
    invariant every each in named {
      any done in 0..turn {
        each.is_solved == is_solved[done]
          and order.circles[done].size > 1
          and every at, member in group.members {
            each.companies.has(member.name) == (order.turns[at] == done)
          }
      }
    }

    invariant every done in 0..turn {
      order.circles[done].size <= 1 or any each in named {
        every at, member in group.members {
          each.companies.has(member.name) == (order.turns[at] == done)
        }
      }
    }

    if circle.size <= 1 { continue }
    named.push(Circle { companies: names_of(group, circle), is_solved: is_solved[turn] })
  }

  named
}

fn names_of(group: Group, circle: [Size]) -> List<Text> {
  proved require circles.are_distinct_members(group, circle)

  claim every at, member in group.members { result.has(member.name) == circle.has(at) }

  circle.sorted().map(member => group.members[member].name)
}

// Returns the corrections that are issued for these price changes, and those that are waived.
//
// `Flow.share_out` has already put the same shares to `waivers.is_waived`, since a customer's turn
// needs the totals that are issued to it. The flow keeps just those totals, and takes a circle's
// members in the order that they're solved in. So the corrections are only listed here, in the
// order that the outcome shows, and `entries_are_parted` proves that the two agree.
fn issue_or_waive(group: Group, order: Order, changes: [Units]) -> (List<Entry>, List<Entry>) {
  proved require changes.size == group.members.size
  proved require every at, member in group.members { changes[at] >= -member.billed }

  claim are_issued_and_waived(group, order, changes, result.0, result.1)

  all = entries(group, order, changes)
  issued =
    all.filter(each => not waivers.is_waived(group, order, each.seller, each.buyer, each.amount))
  waived = all.filter(each => waivers.is_waived(group, order, each.seller, each.buyer, each.amount))
  proof entries_are_parted(group, order, changes, all)
  (issued, waived)
}

// Shares each member's price change among its customers. Suppliers come first, and the members of a
// circle are in order of their names.
fn entries(group: Group, order: Order, changes: [Units]) -> List<Entry> {
  require changes.size == group.members.size
  proved require every at, member in group.members { changes[at] >= -member.billed }

  claim result.all_distinct(entry => (entry.seller, entry.buyer))
  claim every entry in result { is_share(group, changes, entry) }
  claim every seller, amount in changes {
    every buyer in 0..changes.size {
      amount_between(result, seller, buyer) == group.share(seller, amount, buyer)
    }
  }

  claim every seller, amount in changes { ledger.income(result, seller) == amount }

  sellers = List.filled_by(changes.size, at => Size(at)).sorted_by(at => order.turns[at])
  var entries = List<Entry>()
  for done, seller in sellers {
    invariant every entry in entries { sellers[..done].has(entry.seller) }
    invariant every at, amount in changes {
      every buyer in 0..changes.size {
        amount_between(entries, at, buyer)
          == if sellers[..done].has(at) { group.share(at, amount, buyer) } else { 0 }
      }
    }

    invariant every at, amount in changes {
      ledger.income(entries, at) == if sellers[..done].has(at) { amount } else { 0 }
    }

    entries.append(entries_of(group, seller, changes))
  }

  entries
}

fn entries_of(group: Group, seller: Size, changes: [Units]) -> List<Entry> {
  proved require changes.size == group.members.size, seller < changes.size
  proved require changes[seller] >= -group.members[seller].billed

  claim result.all_distinct(entry => entry.buyer)
  claim every at, amount in changes {
    ledger.income(result, at) == if at == seller { amount } else { 0 }
  }

  claim every entry in result { is_share(group, changes, entry) and entry.seller == seller }
  claim every at, amount in changes {
    every buyer in 0..changes.size {
      amount_between(result, at, buyer)
        == if at == seller { group.share(at, amount, buyer) } else { 0 }
    }
  }

  member = group.members[seller]
  var entries = List<Entry>()
  shares = member.share_out(changes[seller])
  for index, share in shares {
    invariant entries.sum(entry => entry.amount) == shares[..index].sum()
    invariant every entry in entries {
      entry.seller == seller and member.index_of(entry.buyer) < index
    }

    invariant every buyer in 0..changes.size {
      amount_between(entries, seller, buyer)
        == if member.index_of(buyer) < index { member.share_for(changes[seller], buyer) } else { 0 }
    }

    if share == 0 { continue }
    buyer = member.customers[index].buyer
    entries.push(Entry { seller, buyer, amount: share, reason: :price, adjusted: seller })
  }

  entries
}

pub spec fn is_for_a_customer(group: Group, entry: Entry) -> Bool {
  group.customer(entry.seller, entry.buyer) is some(customer) and entry.amount >= -customer.billed
}

spec fn is_share(group: Group, changes: [Units], entry: Entry) -> Bool {
  entry.is_price_change(group.members.size)
    and is_for_a_customer(group, entry)
    and entry.amount != 0
    and entry.amount == group.share(entry.seller, changes.get(entry.seller) else 0, entry.buyer)
}
