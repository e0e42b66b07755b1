// Follows passed-through costs to the companies that are billed for them, so that those don't mark
// them up either.
import ./circles { Order }
import ./flow { Flow }
import ./group { Group, Member }
import ./margins { Books }
import ./money { Units, fit }
import ./shares

pub data Followed {
  books: List<Books>,      // With the passed-through costs that reach each member marked as well.
  carried: List<Units>,    // How much of each member's internal sales is passed-through cost.
  is_endless: List<Bool>,  // Whether they go round each member's circle without coming to rest.
}

pub fn follow(group: Group, order: Order) -> Followed {
  proved require order.suits(group)

  claim if succeeds { result.is_complete(group) }

  var flow = Flow.new(group), is_endless = List<Bool>()
  for turn, circle in order.circles {
    invariant flow.has_reached(group, order, turn) and is_endless.size == turn
    invariant every at, its_turn in order.turns {
      costs = exact_marked(group, at, flow.received[at])
      its_turn >= turn or carries(group.members[at], costs, flow.amounts[at], is_endless[its_turn])
    }

    solution = solve_costs(group, circle, flow.received)
    is_endless.push(solution is none)

    // Costs that go round without end come to fill the circle's invoices.
    amounts = solution else circle.map(member => group.members[member].billed)
    flow.settle(group, order, turn, amounts)
  }

  books = List.filled_by(group.members.size, at => {
    Books { ..group.members[at].books, passed_through: marked(group, at, flow.received[at]) }
  })

  prove group.opens_with(books)
  prove every at, each in books {
    each.passed_through == exact_marked(group, at, flow.received[at])
  }

  Followed { books, carried: flow.amounts, is_endless: order.turns.map(turn => is_endless[turn]) }
}

// Returns what each member of the circle carries, or none if the costs never come to rest.
fn solve_costs(group: Group, circle: [Size], received: [i128]) -> List<Units>? {
  proved require circles.is_circle_of(group, circle), received.size == group.members.size

  claim if succeeds and result is some(amounts) {
    amounts.size == circle.size and every at, member in circle {
      from_circle = circles.received_from(group, circle, amounts, member)
      costs = exact_marked(group, member, received[member] + from_circle)
      amounts[at] == exact_part(group.members[member], costs)
    }
  }

  circles.solve(group, circle, (member, from_circle) => {
    internal_part(group.members[member], marked(group, member, received[member] + from_circle))
  })
}

// Each member's passed-through costs are its own and its shares of what its suppliers carry.
pub spec fn Followed.is_complete(self, group: Group) -> Bool {
  group.opens_with(@books)
    and @carried.size == group.members.size
    and @is_endless.size == group.members.size
    and every at, member in group.members {
      @books[at].passed_through == exact_marked(group, at, group.received(@carried, at))
        and carries(member, @books[at].passed_through, @carried[at], @is_endless[at])
    }
}

spec fn carries(member: Member, passed_through: Int, carried: Int, is_endless: Bool) -> Bool {
  carried == if is_endless { member.billed } else { exact_part(member, passed_through) }
}

// Returns a member's passed-through costs, given those that its suppliers bill it for. They aren't
// followed to the parent.
fn marked(group: Group, member: Size, received: i128) -> Units {
  claim if succeeds { result == exact_marked(group, member, received) }

  own = group.members[member].books.passed_through
  if member == group.parent { own } else { fit(own + received) }
}

spec fn exact_marked(group: Group, member: Int, received: Int) -> Int {
  own = group.members.get(member)?.books.passed_through else 0
  if member == group.parent { own } else { own + received }
}

// Returns the part of a member's passed-through costs that its internal customers pay for.
pub fn internal_part(member: Member, passed_through: Units) -> Units {
  claim 0 <= result <= max(passed_through, 0)
  claim result == exact_part(member, passed_through)

  if passed_through <= 0 or member.billed <= 0 { return 0 }
  part = Units(member.customers_part(passed_through))

  // The parent's invoices are never raised to cover what they fall short by.
  if member.range is none { min(part, member.billed) } else { part }
}

pub spec fn exact_part(member: Member, passed_through: Int) -> Int {
  opaque

  claim result >= 0

  all_sales = member.billed + max(member.outside_sales, 0)
  part = shares.nearest(max(passed_through, 0), member.billed, all_sales)
  if member.range is none { min(part, member.billed) } else { part }
}
