// What `true_up` guarantees, in terms of the year that it's given and the outcome that it returns.
// None of this runs. The rules are numbered as in NOTES.md.
import ./circles as circle_order
import ./group { Group, Member }
import ./margins
import ./money { Currency, Units }
import ./outcome { Circle, Correction, Figures, Outcome, Recharge, Standing }
import ./pass_through
import ./year {
  Company, Invoice, Year, are_cancelled, between, due, price_invoices, recharge_invoices,
  relayed_by, shared_currency, total_as_written,
}

// The outcome shows each of the year's companies once, and no others.
pub spec fn shows_the_year(year: Year, outcome: Outcome) -> Bool {
  outcome.currency == year.currency
    and outcome.companies.size == year.companies.size
    and year.companies.all_distinct(company => company.name)
    and every company in year.companies {
      any standing in outcome.companies { opens_as(year, company, standing) }
    }
}

// It has the company's own range, and starts from the totals of its sales, costs and invoices.
pub spec fn opens_as(year: Year, company: Company, standing: Standing) -> Bool {
  standing.name == company.name
    and standing.range == company.range
    and standing.before.sales.units == year.sales_of(company)
    and standing.before.costs.units == year.costs_of(company)
}

// Each set of figures is in the group's currency, and its profit and margin follow from the rest.
pub spec fn figures_agree(standing: Standing, currency: Currency) -> Bool {
  basis = standing.range?.on else :sales
  standing.before.add_up(basis, currency)
    and standing.before_own.add_up(basis, currency)
    and standing.after.add_up(basis, currency)
    and standing.before_own.passed_through == standing.before.passed_through
    and standing.after.passed_through == standing.before.passed_through
}

// Rule 1. A correction is between two of the companies, and is booked in the group's currency.
pub spec fn is_within_the_group(correction: Correction, outcome: Outcome) -> Bool {
  correction.group_amount.currency == outcome.currency
    and correction.seller != correction.buyer
    and (any standing in outcome.companies { standing.name == correction.seller })
    and (any standing in outcome.companies { standing.name == correction.buyer })
}

// Rule 1. Each correction is its seller's income and its buyer's expense, and nothing else changes
// the figures. `before_own` leaves out the company's own corrections, and only those, so it has
// every recharge.
pub spec fn is_explained_by(corrections: [Correction], standing: Standing) -> Bool {
  for_others = corrections.filter(each => each.adjusted != standing.name)
  is_corrected(standing, corrections, standing.after)
    and is_corrected(standing, for_others, standing.before_own)
}

spec fn is_corrected(standing: Standing, corrections: [Correction], figures: Figures) -> Bool {
  figures.sales.units == standing.before.sales.units + income(corrections, standing.name)
    and figures.costs.units == standing.before.costs.units + expense(corrections, standing.name)
}

pub spec fn income(corrections: [Correction], name: Str) -> Int {
  corrections.sum(each => if each.seller == name { each.group_amount.units } else { 0 })
}

pub spec fn expense(corrections: [Correction], name: Str) -> Int {
  corrections.sum(each => if each.buyer == name { each.group_amount.units } else { 0 })
}

// Rule 2. Only the parent may go without a range.
pub spec fn ends_in_range(year: Year, standing: Standing) -> Bool {
  range = standing.range else return standing.name == year.parent
  is_within(range, standing.after)
}

// Rule 3. With all the corrections that were made for other companies, the one that's adjusted
// would have been out of its range.
pub spec fn is_needed(correction: Correction, outcome: Outcome) -> Bool {
  correction.reason == :recharge or any standing in outcome.companies {
    standing.name == correction.adjusted
      and standing.range is some(range)
      and not is_within(range, standing.before_own)
  }
}

// A company corrects its own prices, and is balanced by an invoice to or from the parent. A
// recharge adjusts nobody.
pub spec fn is_for_a_party(correction: Correction, parent: Str) -> Bool {
  match correction.reason {
    :recharge => correction.adjusted is none
    :price => correction.seller == correction.adjusted
    :balance => (correction.seller == correction.adjusted and correction.buyer == parent)
      or (correction.buyer == correction.adjusted and correction.seller == parent)
  }
}

// A price correction is waived just if it's smaller than the minimum, and isn't within a circle. No
// other correction is, since rules 2, 7 and 8 need them all.
pub spec fn is_to_be_waived(year: Year, circles: [Circle], correction: Correction) -> Bool {
  minimum = year.minimum?.units else 0
  correction.reason == :price
    and -minimum < correction.group_amount.units < minimum
    and not share_a_circle(circles, correction.seller, correction.buyer)
}

pub spec fn share_a_circle(circles: [Circle], seller: Text, buyer: Text) -> Bool {
  any circle in circles { circle.companies.has(seller) and circle.companies.has(buyer) }
}

// Rule 4 takes all the functions from here to rule 5, and `passes_costs_through` joins them up. The
// outcome doesn't show how much of each seller's invoices is passed-through cost, so `true_up`
// claims that there are such amounts, a `Passing`, with which three things hold of every company:
// - It has its own passed-through costs, and its share of what each supplier carries. That's
//   `followed_to` and the functions after it, which allow for waived corrections.
// - It carries its customers' part of what it has. That's the three `passes_on_` functions, whose
//   exceptions are for circles, and for a refund that a credit is too small for.
// - If it changes its prices, its customers pay what it carries, plus its other costs at a markup
//   within its range. `leaves_nothing_to_mark_up` is the upper bound, and `takes_no_margin_away`
//   the lower. `is_shared_alike` takes that from the customers together to each of them.

// `carried` is how much of what each company bills its sisters is passed-through cost, which is
// negative for a refund. `reached` is how much of those amounts is followed to each.
pub spec data Passing { carried: [Units], reached: [i128] }

// `Group.of` claims that the group holds the year's own figures. The costs that a company relays
// are passed through as well, and play no part in any of this. A company's price change is what it
// would be if none of its own corrections were waived.
pub spec fn passes_costs_through(group: Group, outcome: Outcome, passing: Passing) -> Bool {
  Passing { carried, reached } = passing
  carried.size == group.members.size
    and reached.size == group.members.size
    and outcome.companies.size == group.members.size
    and every at, standing in outcome.companies {
      member = group.members[at]
      passed_through = standing.before.passed_through.units - member.relayed
      change =
        price_change(outcome.corrections, member.name) + price_change(outcome.waived, member.name)
      costs = standing.before_own.costs.units - member.relayed
      standing.name == member.name
        and reached[at] == followed_to(group, outcome.waived, carried, at)
        and passed_through
          == member.books.passed_through + if at == group.parent { 0 } else { reached[at] }
        and passes_on_its_part(outcome.circles, member, passed_through, carried[at], change)
        and passes_on_no_more_than_it_has(group, passing, at, passed_through)
        and passes_on_its_refund(outcome.circles, member, passed_through, carried[at], change)
        and (change == 0
          or leaves_nothing_to_mark_up(member, costs, passed_through, carried[at], change))
        and (change == 0
          or holds_back_refund(outcome.circles, member, passed_through, carried[at])
          or takes_no_margin_away(member, costs, passed_through, carried[at], change))
        and is_shared_alike(group, outcome.corrections, member, change)
        and is_shared_alike(group, outcome.waived, member, change)
    }
}

pub spec fn followed_to(group: Group, waived: [Correction], carried: [Units], buyer: Int) -> Int {
  opaque
  range_list(0, group.members.size).sum(seller => {
    followed(
      group,
      seller,
      carried.get(seller) else 0,
      buyer,
      waived_between(group, waived, seller, buyer),
    )
  })
}

pub spec fn waived_between(group: Group, waived: [Correction], seller: Int, buyer: Int) -> Int {
  from = group.members.get(seller) else return 0
  to = group.members.get(buyer) else return 0
  waived.sum(each => if each.seller == from.name and each.buyer == to.name {
    each.group_amount.units
  } else {
    0
  })
}

// A buyer gets its share of what a seller carries, unless its correction is waived.
pub spec fn followed(group: Group, seller: Int, carried: Int, buyer: Int, waived: Int) -> Int {
  opaque

  claim if waived == 0 { result == group.share(seller, carried, buyer) }

  billed = group.customer(seller, buyer)?.billed else 0
  left_to_follow(group.share(seller, carried, buyer), billed, waived)
}

// If its correction is waived, a refund is smaller by a waived credit, down to nothing, and a cost
// is smaller by a waived charge, down to what was billed.
pub spec fn left_to_follow(share: Int, billed: Int, waived: Int) -> Int {
  if share < 0 and waived < 0 {
    share - max(share, waived)
  } else if share > billed and waived > 0 {
    share - min(share - billed, waived)
  } else {
    share
  }
}

// A company passes on its customers' part of its passed-through costs. The exception is a
// circle that keeps its prices, where nobody passes on more than it billed. More would take away a
// customer's margin on its own costs.
pub spec fn passes_on_its_part(
  circles: [Circle],
  member: Member,
  passed_through: Int,
  carried: Int,
  change: Int,
) -> Bool {
  customers_part = pass_through.exact_part(member, passed_through)
  if max(carried, 0) == customers_part and not is_unsolved(circles, member) { return true }
  is_in_circle(circles, member)
    and change == 0
    and min(customers_part, member.billed) <= carried <= member.billed
}

spec fn is_in_circle(circles: [Circle], member: Member) -> Bool {
  any circle in circles { circle.companies.has(member.name) }
}

spec fn is_unsolved(circles: [Circle], member: Member) -> Bool {
  any circle in circles { not circle.is_solved and circle.companies.has(member.name) }
}

// Even in a circle that keeps its prices, nobody passes on more than its customers' part, unless
// the rounds ran out.
pub spec fn passes_on_no_more_than_it_has(
  group: Group,
  passing: Passing,
  at: Size,
  passed_through: Int,
) -> Bool {
  member = group.members.get(at) else return false
  (passing.carried.get(at) else 0) <= pass_through.exact_part(member, passed_through)
    or any start: Start {
      start.circle.has(at) and ran_out_of_rounds(group, passing, start)
    }
}

// A circle's members, and the passed-through costs that reach each company from outside it.
pub spec data Start { circle: [Size], from_outside: [i128] }

// The circle carries just what's left after 10,000 rounds.
pub spec fn ran_out_of_rounds(group: Group, passing: Passing, start: Start) -> Bool {
  opaque
  Start { circle, from_outside } = start
  amounts = pass_through.after_all_rounds(group, circle, from_outside)
  circle_order.are_distinct_members(group, circle) and every at, member in circle {
    passing.carried.get(member) == amounts.get(at)
      and pass_through.exact_marked(group, member, passing.reached.get(member) else 0)
        == pass_through.marked_with(group, circle, from_outside, amounts, member)
  }
}

// If its passed-through costs add up to a refund, a company passes on its customers' part of that,
// or less if it has credited all that it billed. In a circle, it passes on that part or none.
pub spec fn passes_on_its_refund(
  circles: [Circle],
  member: Member,
  passed_through: Int,
  carried: Int,
  change: Int,
) -> Bool {
  refund = pass_through.exact_refund(member, passed_through)
  passed_on = min(carried, 0)
  passed_on == refund
    or if is_in_circle(circles, member) {
      passed_on == 0
    } else {
      change == -member.billed and passed_on >= refund
    }
}

// Only a company in a circle may credit a refund that isn't followed.
pub spec fn holds_back_refund(
  circles: [Circle],
  member: Member,
  passed_through: Int,
  carried: Int,
) -> Bool {
  is_in_circle(circles, member) and passed_through < 0 and carried == 0
}

// What customers pay beyond the passed-through costs is what they can mark up. After a
// price change it's at most a cent over their part of the seller's other costs, its highest markup
// on those, and its refunds to buyers that it credited more than it billed. So nobody marks up a
// cost, or a refund that a credit was too small to bring them.
pub spec fn leaves_nothing_to_mark_up(
  member: Member,
  costs: Int,
  passed_through: Int,
  carried: Int,
  change: Int,
) -> Bool {
  opaque

  range = member.range else return false
  all_sales = member.billed + max(member.outside_sales, 0)
  refunds = all_sales - member.books.sales
  followed = if carried < 0 { passed_through } else { max(passed_through, 0) }
  own = costs - followed + range.highest_markup(costs - passed_through) + refunds
  beyond = member.billed + change - carried
  beyond <= 0 or (beyond - 1) * all_sales <= own * member.billed
}

// What customers can mark up is at most a cent under their part of the seller's other costs, its
// lowest markup on those, and the same refunds. So a refund takes no margin from them.
pub spec fn takes_no_margin_away(
  member: Member,
  costs: Int,
  passed_through: Int,
  carried: Int,
  change: Int,
) -> Bool {
  opaque

  range = member.range else return false
  all_sales = member.billed + max(member.outside_sales, 0)
  refunds = all_sales - member.books.sales
  own = costs - passed_through + range.lowest_markup(costs - passed_through) + refunds
  beyond = member.billed + change - carried
  (beyond + 1) * all_sales >= own * member.billed
}

// A price change is shared among the customers just as passed-through costs are.
pub spec fn is_shared_alike(
  group: Group,
  corrections: [Correction],
  seller: Member,
  change: Int,
) -> Bool {
  every correction in corrections {
    every at, buyer in group.members {
      if correction.reason == :price
          and correction.seller == seller.name
          and correction.buyer == buyer.name {
        correction.group_amount.units == seller.share_for(change, at)
      }
    }
  }
}

pub spec fn price_change(corrections: [Correction], seller: Str) -> Int {
  corrections.sum(each => if each.reason == :price and each.seller == seller {
    each.group_amount.units
  } else {
    0
  })
}

// Rules 5 and 9. Prices are only corrected for a buyer that was billed by invoices that weren't all
// cancelled, and never to below nothing. That holds in the group's currency, and in the invoices'
// own if they share one.
pub spec fn is_within_what_was_billed(year: Year, correction: Correction) -> Bool {
  if correction.reason != :price { return true }
  invoices = corrected_invoices(year, correction)
  year.total(invoices) > 0
    and not are_cancelled(invoices)
    and correction.group_amount.units >= -year.total(invoices)
    and if shared_currency(invoices) is some(currency) {
      correction.amount.currency == currency
        and correction.amount.units >= -total_as_written(invoices)
    }
}

// Rule 5. A seller only sends a buyer one price correction, so several can't add up to a larger
// credit.
pub spec fn corrects_prices_once(corrections: [Correction]) -> Bool {
  every at, later in corrections {
    every earlier in corrections[..at] {
      later.reason != :price
        or earlier.reason != :price
        or later.seller != earlier.seller
        or later.buyer != earlier.buyer
    }
  }
}

// A correction names the invoices that it corrects. It's billed in their currency, or else in the
// adjusted company's, for the amount that's booked, as far as rule 5 allows. A recharge has no such
// limit, and falls back on its seller's currency.
pub spec fn is_billed_as_booked(year: Year, correction: Correction) -> Bool {
  invoices = corrected_invoices(year, correction)
  amount = correction.amount
  converted = year.worth_in(amount.currency, correction.group_amount.units)
  is_recharge = correction.reason == :recharge
  correction.corrects == invoices.map(invoice => invoice.id)
    and if shared_currency(invoices) is some(currency) {
      amount.currency == currency
        and amount.units
          == if is_recharge { converted } else { max(converted, -total_as_written(invoices)) }
    } else {
      amount.units == converted and every company in year.companies {
        company.name != (correction.adjusted else correction.seller)
          or amount.currency == (company.currency else year.currency)
      }
    }
}

spec fn corrected_invoices(year: Year, correction: Correction) -> [Invoice] {
  match correction.reason {
    :recharge => between(recharge_invoices(year.invoices), correction.seller, correction.buyer)
    :price => between(price_invoices(year.invoices), correction.seller, correction.buyer)
    :balance => []
  }
}

// Rule 7. With its recharges, a company has the sales and costs that it would have if each cost had
// been listed by the company that it's for, with no recharge invoices. Both are higher by what it
// relays, which rule 4 keeps out of its base.
pub spec fn bears_just_its_own(year: Year, corrections: [Correction], company: Company) -> Bool {
  recharges = corrections.filter(each => each.reason == :recharge)
  relayed = relayed_by(year.payments(year.companies), company.name)
  year.sales_of(company) + income(recharges, company.name) == year.own_sales_of(company) + relayed
    and year.costs_of(company) + expense(recharges, company.name)
      == year.own_costs_of(company) + relayed
}

// Rule 8. The recharge invoices and the recharge add up to exactly what's due.
pub spec fn settles_what_is_due(
  year: Year,
  corrections: [Correction],
  seller: Text,
  buyer: Text,
) -> Bool {
  billed = year.total(between(recharge_invoices(year.invoices), seller, buyer))
  billed + recharged(corrections, seller, buyer)
    == due(year.payments(year.companies), seller, buyer)
}

pub spec fn recharged(corrections: [Correction], seller: Str, buyer: Str) -> Int {
  corrections.sum(
    each => if each.reason == :recharge and each.seller == seller and each.buyer == buyer {
      each.group_amount.units
    } else {
      0
    }
  )
}

// Rule 8. A recharge is for all that's left to bill, so there's only one, and none for nothing.
pub spec fn is_whole_recharge(corrections: [Correction], correction: Correction) -> Bool {
  amount = correction.group_amount.units
  correction.reason != :recharge
    or (amount != 0 and amount == recharged(corrections, correction.seller, correction.buyer))
}

// A pair is shown with the year's own totals, in the group's currency.
pub spec fn shows_what_is_due(year: Year, pair: Recharge) -> Bool {
  pair.due.units == due(year.payments(year.companies), pair.seller, pair.buyer)
    and pair.billed.units
      == year.total(between(recharge_invoices(year.invoices), pair.seller, pair.buyer))
    and pair.due.currency == year.currency
    and pair.billed.currency == year.currency
}

spec fn is_within(range: margins.Range, figures: Figures) -> Bool {
  margins.is_within(range, figures.sales.units, figures.costs.units, figures.passed_through.units)
}
