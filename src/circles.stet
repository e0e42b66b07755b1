// The order in which companies are adjusted, and how those that bill each other are solved
// together.
import graph
import ./group { Group }
import ./money { TooLarge, Units }

// A simple ring in which 99.5% of a change comes back each time still rests within this many
// rounds. One that returns more would multiply a shortfall by hundreds, and isn't worth solving.
const max_rounds = 10_000

// Returns all the members, suppliers before their customers. Those that bill each other, directly
// or through others, are in one circle, and any other is in a circle by itself. Nothing that the
// parent is billed goes any further, so no circle goes through it.
pub fn suppliers_first(group: Group) -> List<List<Size>> {
  var purchases = List<(Size, Size)>()
  for seller, member in group.members {
    for customer in member.customers {
      if customer.buyer != group.parent { purchases.push((customer.buyer, seller)) }
    }
  }

  // A circle is found from customers back to suppliers. Reversed, one round of `solve` takes a
  // change all the way round it.
  members = List.filled_by(group.members.size, position => Size(position))
  graph.strongly_connected_components(members, purchases).map(circle => circle.reversed())
}

// Finds an amount for each member of the circle to share out among its customers, so that each is
// exactly what `wanted` asks for, given the member and its shares of the others' amounts. Returns
// none if the amounts never come to rest.
//
// `wanted` must not fall as those shares rise. Amounts are first only lowered, after which they can
// only need raising, so rounding can't make them go back and forth.
pub fn solve(
  group: Group,
  circle: [Size],
  wanted: fn(Size, i128) -> Units fails TooLarge,
) -> List<Units>? {
  if circle is [only] { return [wanted(only, 0)] }

  var amounts = List.filled(circle.size, Units(0))
  var received = Map.of(circle, member => (member, i128(0)))
  var is_lowering = true
  for _ in 0..max_rounds {
    var is_at_rest = true
    for at, member in circle {
      amount = wanted(member, received[member]) catch TooLarge {} { return none }
      if amount == amounts[at] or (is_lowering and amount > amounts[at]) { continue }

      seller = group.members[member]
      old_shares = seller.share_out(amounts[at])
      for index, share in seller.share_out(amount) {
        edit total = received.get(seller.customers[index].buyer) else continue
        total += share - old_shares[index]
      }

      amounts[at] = amount
      is_at_rest = false
    }

    if is_at_rest and not is_lowering { return amounts }
    if is_at_rest { is_lowering = false }
  }

  none
}
