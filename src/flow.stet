// What members share out among their customers, one circle at a time: their passed-through costs,
// and their price changes.
import ./circles { Order }
import ./group { Group }
import ./money { Units }
import ./waivers

pub data Flow {
  carried: List<Units>,  // How much of each member's internal sales is passed-through cost.
  changes: List<Units>,  // What each adds to its prices, before any share of that is waived.
  passed: List<i128>,    // The passed-through costs that have reached each member.
  charged: List<i128>,   // The total of the price corrections that are issued to each.
}

pub fn Flow.new(group: Group) -> Flow {
  size = group.members.size
  Flow {
    carried: List.filled(size, Units(0)),
    changes: List.filled(size, Units(0)),
    passed: List.filled(size, i128(0)),
    charged: List.filled(size, i128(0)),
  }
}

// Shares out the amounts of each member of the circle whose turn it is.
pub fn Flow.settle(
  edit self,
  group: Group,
  order: Order,
  turn: Size,
  carried: [Units],
  changes: [Units],
) {
  for at, seller in order.circles[turn] {
    @share_out(group, order, seller, carried[at], changes[at])
  }
}

fn Flow.share_out(
  edit self,
  group: Group,
  order: Order,
  seller: Size,
  carried: Units,
  change: Units,
) {
  member = group.members[seller]
  costs = member.share_out(carried)
  for index, share in member.share_out(change) {
    customer = member.customers[index]
    if waivers.is_waived(group, order, seller, customer.buyer, share) {
      @passed[customer.buyer] += waivers.still_followed(costs[index], customer.billed, share)
    } else {
      @passed[customer.buyer] += costs[index]
      @charged[customer.buyer] += share
    }
  }

  @carried[seller] = carried
  @changes[seller] = change
}
