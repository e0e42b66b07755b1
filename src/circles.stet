// The order in which companies are adjusted, and how those that bill each other are solved
// together.
import graph
import ./group { Group, Member }
import ./money { TooLarge, Units }

// A simple ring in which 99.5% of a change comes back each time still rests within this many
// rounds. One that returns more would multiply a shortfall by hundreds, and isn't worth solving.
pub const max_rounds = 10_000

pub data Order {
  circles: List<List<Size>>,
  turns: List<Size>,  // The position in `circles` of each member's own.
}

// Each member is in just one circle, and none comes after a customer other than the parent.
pub spec fn Order.suits(self, group: Group) -> Bool {
  @turns.size == group.members.size and @has_each_once() and every seller, member in group.members {
    every customer in member.customers {
      customer.buyer == group.parent or @turns[seller] <= @turns[customer.buyer]
    }
  }
}

spec fn Order.has_each_once(self) -> Bool {
  (every circle in @circles { circle.all_distinct(member => member) })
    and (every turn, circle in @circles {
      every member in circle { member < @turns.size and @turns[member] == turn }
    })
    and every member, turn in @turns { turn < @circles.size and @circles[turn].has(member) }
}

// Returns all the members, suppliers before their customers. Those that bill each other, directly
// or through others, are in one circle, and any other is in a circle by itself. Nothing that the
// parent is billed goes any further, so no circle goes through it.
pub fn suppliers_first(group: Group) -> Order {
  claim result.suits(group)

  var purchases = List<(Size, Size)>()
  for seller, member in group.members {
    for customer in member.customers {
      if customer.buyer != group.parent { purchases.push((customer.buyer, seller)) }
    }
  }

  // A circle is found from customers back to suppliers. Reversed, one round of `solve` takes a
  // change all the way round it.
  members = List.filled_by(group.members.size, position => Size(position))
  circles = graph.strongly_connected_components(members, purchases).map(each => each.reversed())
  Order.checked(group, circles) else panic("the graph library puts suppliers first")
}

// The graph library promises such an order but doesn't prove it, and our proofs depend on it.
fn Order.checked(group: Group, take circles: List<List<Size>>) -> Order? {
  claim if result is some(order) { order.suits(group) }

  turns = try turns_in(circles, group.members.size)
  for seller, member in group.members {
    is_in_time = member.customers.all(customer => {
      customer.buyer == group.parent or turns[seller] <= turns[customer.buyer]
    })

    if not is_in_time { return none }
  }

  Order { circles, turns }
}

// Returns each member's turn, or none unless they're all there just once.
fn turns_in(circles: [List<Size>], members: Size) -> List<Size>? {
  claim if result is some(turns) {
    turns.size == members and Order { circles, turns }.has_each_once()
  }

  // A member that hasn't been met yet has a turn after the last.
  var turns = List.filled(members, Size(circles.size))
  for turn, circle in circles {
    invariant every done in 0..turn {
      circles[done].all_distinct(member => member)
        and every member in circles[done] { member < members and turns[member] == done }
    }

    invariant every member, its_turn in turns {
      its_turn == circles.size or (its_turn < turn and circles[its_turn].has(member))
    }

    for member in circle {
      if turns.get(member) != circles.size { return none }
      turns[member] = turn
    }
  }

  if turns.has(circles.size) { none } else { turns }
}

pub type Direction = down | up

// Finds an amount for each of the members to share out among its customers, so that each is exactly
// what `wanted` asks for, given the member and its shares of the others' amounts. Returns none if
// the amounts never come to rest. The members are a circle, or a part of one.
//
// `wanted` must not fall as those shares rise. Amounts are first only moved one way, after which
// they can only need moving the other, so rounding can't make them go back and forth. There may be
// several answers, and then `start` and `first` decide which is found.
pub fn solve(
  group: Group,
  members: [Size],
  start: [Units],
  wanted: fn(Size, i128) -> Units fails TooLarge,
  first: Direction = :down,
) -> List<Units>? {
  proved require are_distinct_members(group, members), start.size == members.size

  claim if succeeds and members.size == 1 { result is not none }
  claim if succeeds and result is some(amounts) {
    amounts.size == members.size and every at, member in members {
      any total: i128 {
        total == total_share(group, members, amounts, member)
          and ask(member, total, wanted) == amounts[at]
      }
    }
  }

  if members is [only] { return [ask(only, 0, wanted) else fail TooLarge {}] }

  var amounts = copy start
  var totals = shares_within(group, members, start)
  var is_one_way = true
  for _ in 0..max_rounds {
    invariant amounts.size == members.size and adds_up(totals, group, members, amounts)

    var is_at_rest = true
    for at, member in members {
      invariant amounts.size == members.size and adds_up(totals, group, members, amounts)
      invariant if is_at_rest and not is_one_way {
        every done in 0..at {
          ask(members[done], totals[members[done]], wanted) == amounts[done]
        }
      }

      amount = try ask(member, totals[member], wanted)
      if amount == amounts[at] or (is_one_way and (amount > amounts[at]) != (first == :up)) {
        continue
      }

      reshare(edit totals, group.members[member], amounts[at], amount)
      proof one_amount_changes(group, members, amounts, at, amount)
      amounts[at] = amount
      is_at_rest = false
    }

    if is_at_rest and not is_one_way { return amounts }
    if is_at_rest { is_one_way = false }
  }

  none
}

pub fn zeros(members: [Size]) -> List<Units> { List.filled(members.size, Units(0)) }

// Returns the members whose amounts aren't the same in the two lists.
pub fn members_that_differ(members: [Size], amounts: [Units], others: [Units]) -> List<Size> {
  claim every member in result { members.has(member) }
  claim if members.all_distinct(member => member) { result.all_distinct(member => member) }

  var differing = List<Size>()
  for at, member in members {
    if amounts[at] != others[at] { differing.push(member) }
  }

  differing
}

// Returns none if the amount that the member wants is too large.
pub fn ask(member: Size, total: i128, wanted: fn(Size, i128) -> Units fails TooLarge) -> Units? {
  wanted(member, total) catch TooLarge {} { none }
}

// Returns each member's shares of the amounts that these members share out.
pub fn shares_within(group: Group, members: [Size], amounts: [Units]) -> Map<Size, i128> {
  proved require are_distinct_members(group, members), amounts.size == members.size

  claim adds_up(result, group, members, amounts)

  var totals = Map.of(members, member => (member, i128(0)))
  for at, seller in members {
    invariant every member in members {
      totals.get(member) is some(total)
        and total == total_share(group, members[..at], amounts, member)
    }

    reshare(edit totals, group.members[seller], 0, amounts[at])
  }

  totals
}

// Replaces the seller's shares of one amount by its shares of another, for the buyers in
// `totals`.
fn reshare(edit totals: Map<Size, i128>, seller: Member, from: Units, to: Units) {
  claim every buyer, before in old totals {
    totals.get(buyer) is some(total)
      and total == before + seller.share_for(to, buyer) - seller.share_for(from, buyer)
  }

  old_shares = seller.share_out(from)
  for index, share in seller.share_out(to) {
    invariant every buyer, before in old totals {
      change = seller.share_for(to, buyer) - seller.share_for(from, buyer)
      totals.get(buyer) is some(total)
        and total == before + if seller.index_of(buyer) < index { change } else { 0 }
    }

    edit total = totals.get(seller.customers[index].buyer) else continue
    total += share - old_shares[index]
  }
}

pub spec fn are_distinct_members(group: Group, members: [Size]) -> Bool {
  members.all_distinct(member => member) and every member in members { member < group.members.size }
}

// A buyer's shares of the amounts that these members share out.
pub spec fn total_share(group: Group, members: [Size], amounts: [Units], buyer: Int) -> Int {
  opaque
  range_list(0, members.size).sum(at => group.share(members[at], amounts.get(at) else 0, buyer))
}

spec fn adds_up(totals: Map<Size, i128>, group: Group, members: [Size], amounts: [Units]) -> Bool {
  every member in members {
    totals.get(member) is some(total) and total == total_share(group, members, amounts, member)
  }
}

pub proof fn none_from_itself(group: Group, members: [Size], amounts: [Units]) {
  claim if members is [only] { total_share(group, members, amounts, only) == 0 }
}

pub proof fn total_share_rises(
  group: Group,
  members: [Size],
  less: [Units],
  more: [Units],
  buyer: Size,
) {
  require are_distinct_members(group, members), less.size == members.size, more.size == members.size
  require every at, amount in less { 0 <= amount <= more[at] }

  claim total_share(group, members, less, buyer) <= total_share(group, members, more, buyer)

  prove every at, seller in members {
    group.share(seller, less[at], buyer) <= group.share(seller, more[at], buyer)
  } by {
    group.members[seller].share_rises(less[at], more[at], buyer)
  }
}

proof fn one_amount_changes(group: Group, members: [Size], amounts: [Units], at: Size, to: Units) {
  require amounts.size == members.size, at < members.size

  claim every buyer in members {
    total_share(group, members, amounts.with_item_at(at, to), buyer)
      == total_share(group, members, amounts, buyer)
        + group.share(members[at], to, buyer)
        - group.share(members[at], amounts[at], buyer)
  } by {
    sum_differs_at(
      range_list(0, members.size),
      at,
      each => group.share(members[each], amounts.with_item_at(at, to).get(each) else 0, buyer),
      each => group.share(members[each], amounts.get(each) else 0, buyer),
    )
  }
}
