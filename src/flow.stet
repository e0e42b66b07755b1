// What members share out among their customers, one circle at a time: their passed-through costs,
// and their price changes. The other modules use the names of these fields for the same amounts.
import ./circles { Order }
import ./group { Group }
import ./money { Units }
import ./waivers

pub data Flow {
  carried: List<Units>,  // How much of each member's internal sales is passed-through cost.
  changes: List<Units>,  // What each adds to its prices, before any share of that is waived.
  reached: List<i128>,   // The passed-through costs that have reached each member.
  charged: List<i128>,   // The total of the price corrections that are issued to each.
}

pub fn Flow.new(group: Group, order: Order) -> Flow {
  claim result.adds_up(group, order)
  claim every at, carried in result.carried { carried == 0 and result.changes[at] == 0 }

  size = group.members.size
  Flow {
    carried: List.filled(size, Units(0)),
    changes: List.filled(size, Units(0)),
    reached: List.filled(size, i128(0)),
    charged: List.filled(size, i128(0)),
  }
}

pub spec fn Flow.adds_up(self, group: Group, order: Order) -> Bool {
  size = group.members.size
  @carried.size == size
    and @changes.size == size
    and @reached.size == size
    and @charged.size == size
    and every buyer in 0..size {
      @reached[buyer] == waivers.all_followed(group, order, @carried, @changes, buyer)
        and @charged[buyer] == waivers.all_issued(group, order, @changes, buyer)
    }
}

// Only the circles before `turn` have shared anything out.
pub spec fn Flow.is_at_turn(self, group: Group, order: Order, turn: Int) -> Bool {
  @adds_up(group, order)
    and order.turns.size == group.members.size
    and every member, its_turn in order.turns {
      its_turn < turn or (@carried[member] == 0 and @changes[member] == 0)
    }
}

// Shares out the amounts of each member of the circle whose turn it is.
pub fn Flow.share_out_circle(
  edit self,
  group: Group,
  order: Order,
  turn: Size,
  carried: [Units],
  changes: [Units],
) {
  proved require order.suits(group), turn < order.circles.size, @is_at_turn(group, order, turn)
  proved require carried.size == order.circles[turn].size, changes.size == carried.size

  spec circle = order.circles[turn]

  claim @is_at_turn(group, order, turn + 1)

  // Nothing is waived within the circle.
  claim every at, member in circle {
    @carried[member] == carried[at]
      and @changes[member] == changes[at]
      and @reached[member]
        == (old @reached)[member] + circles.total_share(group, circle, carried, member)
      and @charged[member]
        == (old @charged)[member] + circles.total_share(group, circle, changes, member)
  }

  // Nothing more reaches a member whose turn is over, unless it's the parent.
  claim every member, its_turn in order.turns {
    its_turn >= turn
      or (@carried[member] == (old @carried)[member]
        and @changes[member] == (old @changes)[member]
        and (member == group.parent
          or (@reached[member] == (old @reached)[member]
            and @charged[member] == (old @charged)[member])))
  }

  for at, seller in order.circles[turn] {
    invariant @adds_up(group, order)
    invariant every done in 0..at {
      @carried[circle[done]] == carried[done] and @changes[circle[done]] == changes[done]
    }

    invariant every left in at..circle.size {
      @carried[circle[left]] == 0 and @changes[circle[left]] == 0
    }

    invariant every member, its_turn in order.turns {
      its_turn == turn
        or (@carried[member] == (old @carried)[member]
          and @changes[member] == (old @changes)[member])
    }

    invariant every member, its_turn in order.turns {
      its_turn != turn
        or @reached[member]
          == (old @reached)[member] + circles.total_share(group, circle[..at], carried, member)
    }

    invariant every member, its_turn in order.turns {
      its_turn != turn
        or @charged[member]
          == (old @charged)[member] + circles.total_share(group, circle[..at], changes, member)
    }

    invariant every member, its_turn in order.turns {
      its_turn >= turn
        or member == group.parent
        or (@reached[member] == (old @reached)[member]
          and @charged[member] == (old @charged)[member])
    }

    @share_out(group, order, seller, carried[at], changes[at])
  }
}

// Adds a seller's shares to its customers' totals. A waived share is left out now, before its
// customer's turn. `issue_or_waive` lists the corrections themselves once every turn is over.
fn Flow.share_out(
  edit self,
  group: Group,
  order: Order,
  seller: Size,
  carried: Units,
  change: Units,
) {
  proved require @adds_up(group, order), seller < @carried.size
  proved require @carried[seller] == 0, @changes[seller] == 0

  claim @adds_up(group, order)
  claim @carried == (old @carried).with_item_at(seller, carried)
  claim @changes == (old @changes).with_item_at(seller, change)
  claim every buyer, total in @reached {
    total == (old @reached)[buyer] + waivers.followed(group, order, seller, carried, change, buyer)
  }

  claim every buyer, total in @charged {
    total == (old @charged)[buyer] + waivers.issued(group, order, seller, change, buyer)
  }

  member = group.members[seller]
  costs = member.share_out(carried)
  for index, share in member.share_out(change) {
    invariant every buyer, total in @reached {
      added = waivers.followed(group, order, seller, carried, change, buyer)
      total == (old @reached)[buyer] + if member.index_of(buyer) < index { added } else { 0 }
    }

    invariant every buyer, total in @charged {
      added = waivers.issued(group, order, seller, change, buyer)
      total == (old @charged)[buyer] + if member.index_of(buyer) < index { added } else { 0 }
    }

    customer = member.customers[index]
    if waivers.is_waived(group, order, seller, customer.buyer, share) {
      @reached[customer.buyer] += waivers.still_followed(costs[index], customer.billed, share)
    } else {
      @reached[customer.buyer] += costs[index]
      @charged[customer.buyer] += share
    }
  }

  proof one_seller_shares_out(group, order, @carried, @changes, seller, carried, change)
  @carried[seller] = carried
  @changes[seller] = change
}

proof fn one_seller_shares_out(
  group: Group,
  order: Order,
  all_carried: [Units],
  changes: [Units],
  seller: Size,
  carried: Units,
  change: Units,
) {
  require all_carried.size == group.members.size, changes.size == group.members.size
  require seller < changes.size, all_carried[seller] == 0, changes[seller] == 0

  spec new_carried = all_carried.with_item_at(seller, carried)
  spec new_changes = changes.with_item_at(seller, change)

  claim every buyer in 0..changes.size {
    waivers.all_issued(group, order, new_changes, buyer)
      == waivers.all_issued(group, order, changes, buyer)
        + waivers.issued(group, order, seller, change, buyer)
  } by {
    sum_differs_at(
      range_list(0, group.members.size),
      seller,
      each => waivers.issued(group, order, each, new_changes.get(each) else 0, buyer),
      each => waivers.issued(group, order, each, changes.get(each) else 0, buyer),
    )
  }

  claim every buyer in 0..changes.size {
    waivers.all_followed(group, order, new_carried, new_changes, buyer)
      == waivers.all_followed(group, order, all_carried, changes, buyer)
        + waivers.followed(group, order, seller, carried, change, buyer)
  } by {
    sum_differs_at(
      range_list(0, group.members.size),
      seller,
      each => waivers.followed(
        group,
        order,
        each,
        new_carried.get(each) else 0,
        new_changes.get(each) else 0,
        buyer,
      ),
      each => waivers.followed(
        group,
        order,
        each,
        all_carried.get(each) else 0,
        changes.get(each) else 0,
        buyer,
      ),
    )
  }
}
