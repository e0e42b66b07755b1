// Why one member's price change gives its customers no passed-through cost to mark up, and takes no
// margin from them.
part of prices

// If a passed-through cost leaves a member out of its range, its customers are billed no more for
// that cost than is marked as passed through for them, so they get nothing to mark up. The odd cent
// is from rounding the two amounts separately.
pub proof fn customers_get_nothing_to_mark_up(member: Member, without: Books, with_cost: Books) {
  spec cost = with_cost.passed_through - without.passed_through

  require cost >= 0, without.passed_through >= 0
  require with_cost.costs == without.costs + cost, with_cost.sales == without.sales
  require member.billed > 0, member.range is some(range) and not range.holds(with_cost)

  claim if customers_base(member, with_cost) succeeds and customers_base(member, without) succeeds {
    customers_base(member, with_cost) <= customers_base(member, without) + 1
  }

  range = member.range else return
  margins.unbilled_costs_earn_nothing(range, without, with_cost)
  shares.parts_keep_pace(
    (range.price_gap(without), range.price_gap(with_cost)),
    (without.passed_through, with_cost.passed_through),
    member.billed,
    member.all_sales(),
  )
}

// What a member's customers end up paying it, less what's marked as passed through for them.
spec fn customers_base(member: Member, books: Books) -> Int fails money.TooLarge {
  carried = pass_through.internal_part(member, books.passed_through)
  member.billed + price_change(member, books) - carried
}

// If a gap leaves a member no more than its highest markup, so does its customers' part of it.
proof fn part_is_for_own_costs(member: Member, books: Books, gap: Int) {
  require member.billed > 0

  spec whole = member.all_sales()
  spec change = shares.nearest(gap, member.billed, whole)
  spec marked = max(books.passed_through, 0)
  spec carried = shares.nearest(marked, member.billed, whole)

  claim if books.sales == member.books.sales
      and member.range is some(range)
      and books.profit() + gap <= range.highest_markup(books.base(:costs)) {
    guarantees.leaves_nothing_to_mark_up(member, books.costs, books.passed_through, carried, change)
  }
}

// If a gap leaves a member between its lowest and highest markups, so does its customers' part of
// it, whether or not their credit is cut short.
proof fn refund_moves_no_margin(member: Member, books: Books, gap: Int) {
  require member.billed > 0

  spec whole = member.all_sales()
  spec wanted = shares.nearest(gap, member.billed, whole)
  spec part = shares.nearest(books.passed_through, member.billed, whole)
  spec change = max(wanted, -max(member.billed - max(part, 0), 0))
  spec carried = if part < 0 { min(part + change - wanted, 0) } else { part }
  spec profit = books.profit() + gap

  claim if books.sales == member.books.sales
      and member.range is some(range)
      and range.lowest_markup(books.base(:costs))
        <= profit
        <= range.highest_markup(books.base(:costs)) {
    guarantees.takes_no_margin_away(member, books.costs, books.passed_through, carried, change)
      and (carried >= 0
        or guarantees.leaves_nothing_to_mark_up(
          member, books.costs, books.passed_through, carried, change,
        ))
  }

  spec beyond = member.billed + wanted - part
  spec rest = whole + gap - books.passed_through
  prove (beyond - 1) * whole <= rest * member.billed <= (beyond + 1) * whole
  prove member.billed + change - carried >= beyond
  prove carried >= 0 or member.billed + change - carried == beyond
  prove (member.billed + change - carried + 1) * whole >= rest * member.billed
}
