// Amounts that members share out among their customers, one circle at a time. Price changes flow
// this way, and so do passed-through costs.
import ./circles { Order }
import ./group { Group, Member }
import ./money { Units }

pub data Flow {
  amounts: List<Units>,  // What each member shares out.
  received: List<i128>,  // Each member's shares of its suppliers' amounts.
}

pub fn Flow.new(group: Group) -> Flow {
  claim result.adds_up(group) and every amount in result.amounts { amount == 0 }

  Flow {
    amounts: List.filled(group.members.size, Units(0)),
    received: List.filled(group.members.size, i128(0)),
  }
}

pub spec fn Flow.adds_up(self, group: Group) -> Bool {
  @amounts.size == group.members.size
    and @received.size == group.members.size
    and every buyer, total in @received { total == group.received(@amounts, buyer) }
}

// Only the circles before `turn` have shared anything out.
pub spec fn Flow.has_reached(self, group: Group, order: Order, turn: Int) -> Bool {
  @adds_up(group)
    and order.turns.size == group.members.size
    and every member, its_turn in order.turns { its_turn < turn or @amounts[member] == 0 }
}

// Shares out an amount for each member of the circle whose turn it is.
pub fn Flow.settle(edit self, group: Group, order: Order, turn: Size, amounts: [Units]) {
  proved require order.suits(group), turn < order.circles.size
  proved require amounts.size == order.circles[turn].size, @has_reached(group, order, turn)

  spec circle = order.circles[turn]

  claim @has_reached(group, order, turn + 1)
  claim every at, member in circle {
    @amounts[member] == amounts[at]
      and @received[member]
        == (old @received)[member] + circles.received_from(group, circle, amounts, member)
  }

  // Nothing more reaches a member whose turn is over, unless it's the parent.
  claim every member, its_turn in order.turns {
    its_turn >= turn
      or (@amounts[member] == (old @amounts)[member]
        and (member == group.parent or @received[member] == (old @received)[member]))
  }

  for at, seller in order.circles[turn] {
    invariant @adds_up(group)
    invariant every done in 0..at { @amounts[circle[done]] == amounts[done] }
    invariant every left in at..circle.size { @amounts[circle[left]] == 0 }
    invariant every member, its_turn in order.turns {
      its_turn == turn or @amounts[member] == (old @amounts)[member]
    }

    invariant every member, total in @received {
      total == (old @received)[member] + circles.received_from(group, circle[..at], amounts, member)
    }

    invariant every member, its_turn in order.turns {
      its_turn >= turn or member == group.parent or @received[member] == (old @received)[member]
    }

    @share_out(group, seller, amounts[at])
  }
}

fn Flow.share_out(edit self, group: Group, seller: Size, amount: Units) {
  proved require @adds_up(group), seller < @amounts.size, @amounts[seller] == 0

  claim @adds_up(group) and @amounts == (old @amounts).with_item_at(seller, amount)
  claim every buyer, total in @received {
    total == (old @received)[buyer] + group.share(seller, amount, buyer)
  }

  add_shares(edit @received, group.members[seller], amount)
  prove every buyer in 0..@amounts.size {
    group.received(@amounts.with_item_at(seller, amount), buyer)
      == group.received(@amounts, buyer) + group.share(seller, amount, buyer)
  } by {
    sum_differs_at(
      range_list(0, group.members.size),
      seller,
      each => group.share(each, @amounts.with_item_at(seller, amount).get(each) else 0, buyer),
      each => group.share(each, @amounts.get(each) else 0, buyer),
    )
  }

  @amounts[seller] = amount
}

fn add_shares(edit received: [i128], seller: Member, amount: Units) {
  claim every buyer, total in received {
    total == (old received)[buyer] + seller.share_for(amount, buyer)
  }

  for index, share in seller.share_out(amount) {
    invariant every buyer, total in received {
      is_done = seller.index_of(buyer) < index
      total == (old received)[buyer] + if is_done { seller.share_for(amount, buyer) } else { 0 }
    }

    received[seller.customers[index].buyer] += share
  }
}
