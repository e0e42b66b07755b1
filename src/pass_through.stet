// Follows passed-through costs to the companies that are billed for them, so that those don't mark
// them up either.
import ./circles { Order }
import ./group { Group, Member }
import ./margins { Books }
import ./money { Units, fit }

pub data Followed {
  books: List<Books>,      // With the passed-through costs that reach each member marked as well.
  carried: List<Units>,    // How much of each member's internal sales is passed-through cost.
  is_endless: List<Bool>,  // Whether they go round each member's circle without coming to rest.
}

pub fn follow(group: Group, order: Order) -> Followed {
  proved require order.suits(group)

  claim if succeeds { group.opens_with(result.books) }

  var books = group.members.map(member => member.books)
  var carried = List.filled(group.members.size, Units(0))
  var is_endless = List.filled(group.members.size, false)
  for circle in order.circles {
    invariant group.opens_with(books)

    solution = circles.solve(group, circle, (member, from_circle) => {
      internal_part(group.members[member], fit(books[member].passed_through + from_circle))
    })

    // Costs that go round without end come to fill the circle's invoices.
    amounts = solution else circle.map(member => group.members[member].billed)
    for at, seller in circle {
      invariant group.opens_with(books)

      carried[seller] = amounts[at]
      is_endless[seller] = solution is none
      member = group.members[seller]
      for index, share in member.share_out(amounts[at]) {
        invariant group.opens_with(books)

        buyer = member.customers[index].buyer
        if buyer != group.parent {
          books[buyer].passed_through = fit(books[buyer].passed_through + share)
        }
      }
    }
  }

  Followed { books, carried, is_endless }
}

// Returns the part of a member's passed-through costs that its internal customers pay for.
pub fn internal_part(member: Member, passed_through: Units) -> Units {
  claim 0 <= result <= max(passed_through, 0)

  if passed_through <= 0 or member.billed <= 0 { return 0 }
  part = Units(member.customers_part(passed_through))

  // The parent's invoices are never raised to cover what they fall short by.
  if member.range is none { min(part, member.billed) } else { part }
}
