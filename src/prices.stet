// Works out each company's price changes, and follows them to its customers.
import ./circles
import ./group { Group, Member }
import ./ledger { Entry }
import ./margins { Books }
import ./money { Units, fit }

pub data Plan { opening: List<Books>, changes: List<Entry> = [] }

pub fn plan(group: Group) -> Plan {
  var plan = Plan { opening: group.members.map(member => member.books) }

  // What each member's suppliers have added to its costs so far.
  var charged = List.filled(group.members.size, i128(0))
  for circle in circles.suppliers_first(group) {
    [seller] = circle else continue  // Companies that bill each other keep their prices.
    member = group.members[seller]
    amount = price_change(member, plan.opening[seller], charged[seller])
    for at, share in member.share_out(amount) {
      if share == 0 { continue }
      buyer = member.customers[at].buyer
      charged[buyer] += share
      plan.changes.push(Entry { seller, buyer, amount: share, reason: :price, adjusted: seller })
    }
  }

  plan
}

// Returns what a member has to add to its invoices, once its costs have risen by `charged`.
fn price_change(member: Member, opening: Books, charged: i128) -> Units {
  claim if succeeds { result >= -max(member.billed, 0) }

  range = member.range else return 0
  if member.customers.is_empty() { return 0 }
  gap = range.price_gap(Books { ..opening, costs: fit(opening.costs + charged) })
  fit(max(gap, -member.billed))
}
