// The order in which companies are adjusted.
import graph
import ./group { Group }

// Returns all the members, suppliers before their customers. Those that bill each other, directly
// or through others, are in one circle, and any other is in a circle by itself. Nothing that the
// parent is billed goes any further, so no circle goes through it.
pub fn suppliers_first(group: Group) -> List<List<Size>> {
  var purchases = List<(Size, Size)>()
  for seller, member in group.members {
    for customer in member.customers {
      if customer.buyer != group.parent { purchases.push((customer.buyer, seller)) }
    }
  }

  members = List.filled_by(group.members.size, position => Size(position))
  graph.strongly_connected_components(members, purchases).map(circle => circle.sorted())
}
