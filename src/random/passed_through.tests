// Rule 4 of NOTES.md, on random years: how far a passed-through cost or refund reaches, and what it
// does to a base.
import ../intercompany { true_up }
import ../margins { Range }
import ../money { Money }
import ../outcome { Outcome, Standing }
import ../samples { marked, ordinary }
import ../year { Company, Cost, Year }
import ./exact_model
import ./years {
  any_year, group_money, make_ranges_exact, marked_costs, names, outside_costs, outside_sales, owed,
  parent, price_change_of, remove_refunds, reverse_costs, tame_year, with_any_minimum,
  without_circles,
}

fn internal_sales(year: Year, seller: Str) -> Int { names.sum(buyer => owed(year, seller, buyer)) }

fn has_credited_all(year: Year, outcome: Outcome, seller: Str) -> Bool {
  price_change_of(outcome.corrections, seller) == -internal_sales(year, seller)
}

// The most passed-through cost that a buyer can have: its own, and its part of each supplier's.
// `passed_on` gives what the supplier at a position has to spread over its sales.
fn most_passed_through(year: Year, buyer: Company, passed_on: fn(Int) -> Int) -> Int {
  var most = marked_costs(year, buyer)
  for from, seller in year.companies {
    its_part = owed(year, seller.name, buyer.name)
    if its_part == 0 { continue }
    all_sales = internal_sales(year, seller.name) + max(outside_sales(year, seller), 0)
    most += Int(i128(passed_on(from)) * its_part / all_sales) + 3  // Each share is rounded.
  }

  most
}

// After 10,000 rounds, a circle's amounts fall by no more than this in another round.
fn left_to_fall(year: Year, outcome: Outcome, member: Str) -> Int {
  circle = outcome.circles.first_where(each => each.companies.has(member)) else return 0
  circle.companies.sum(name => internal_sales(year, name)) / 10_000
}

test "no more passed-through cost reaches a company than its part of what its suppliers have" (
  seed: u64,
) {
  year = with_any_minimum(any_year(seed), seed)
  outcome = true_up(year)
  passed_through = outcome.companies.map(each => each.after.passed_through.units)
  for at, buyer in year.companies {
    suppliers = names.filter(seller => owed(year, seller, buyer.name) != 0)
    allowance = suppliers.sum(seller => left_to_fall(year, outcome, seller))
    most = most_passed_through(year, buyer, from => max(passed_through[from], 0))
    expect passed_through[at] <= most + allowance
  }
}

test "no more passed-through cost reaches a company than it paid its suppliers" (seed: u64) {
  // A supplier's refunds can pay for a passed-through cost in its customers' place, so this year
  // has none. See "Passed-through costs" in NOTES.md.
  var year = with_any_minimum(any_year(seed), seed)
  for edit invoice in year.invoices { invoice.amount.units = invoice.amount.units.abs() }
  remove_refunds(edit year.companies, ordinary)
  for at, standing in true_up(year).companies[..parent] {
    own_costs = outside_costs(year, year.companies[at]) - marked_costs(year, year.companies[at])
    figures = standing.before_own
    expect figures.costs.units - figures.passed_through.units >= own_costs - 10  // For rounding.
  }
}

fn add_passed_through(edit year: Year, bearer: Int, cost: Int) {
  amount = group_money(year, cost)
  year.companies[bearer].costs.push(Cost { amount, passed_through: true })
}

test "nobody gains from a passed-through cost, and the parent bears it" (
  seed: u64,
  bearer: u8,
  cost: u32,
) {
  // With an exact margin and no outside sales, any markup on the cost would show as profit.
  var year = tame_year(seed)
  for edit company in year.companies[..parent] { company.sales = [] }
  remove_refunds(edit year.companies[..parent], ordinary)
  remove_refunds(edit year.companies[..parent], marked)
  make_ranges_exact(edit year)

  without = true_up(year)
  add_passed_through(edit year, bearer % parent, cost)
  for at, standing in true_up(year).companies[..parent] {
    // Each share is rounded, and the same cents needn't fall the same way twice.
    expect (standing.after.profit.units - without.companies[at].after.profit.units).abs() <= 3
  }
}

// What a company's margin is earned on, at the end of the year.
fn base_of(standing: Standing) -> Int {
  after = standing.after
  gross = if standing.range?.on == :costs { after.costs } else { after.sales }
  gross.units - after.passed_through.units
}

test "a passed-through cost adds to nobody's base, whoever sells outside" (
  seed: u64,
  bearer: u8,
  cost: u32,
  is_exact: Bool,
) {
  // Years with passed-through refunds are tried below, since a circle may hold one back.
  var year = tame_year(seed)
  remove_refunds(edit year.companies[..parent], marked)
  if is_exact {
    remove_refunds(edit year.companies[..parent], ordinary)
    make_ranges_exact(edit year)
  }

  without = true_up(year)
  add_passed_through(edit year, bearer % parent, cost)
  for at, standing in true_up(year).companies[..parent] {
    // The allowance is for the rounding of each supplier's shares.
    growth = base_of(standing) - base_of(without.companies[at])
    expect growth <= 10

    // A base can shrink where a supplier has room to absorb the cost, or where it's on sales that
    // no correction reaches. Anywhere else it stays the same.
    if is_exact and (standing.range?.on == :costs or outside_sales(year, year.companies[at]) <= 0) {
      expect growth >= -10
    }
  }
}

fn expect_no_base_to_move(take year: Year, bearer: Int, refund: Int) {
  remove_refunds(edit year.companies[..parent], ordinary)
  make_ranges_exact(edit year)

  without = true_up(year)
  add_passed_through(edit year, bearer, -refund)
  outcome = true_up(year)
  for at, standing in outcome.companies[..parent] {
    // A margin on sales moves with any part of a refund that its company's credits don't carry: the
    // part for outside sales, and what's beyond all that it billed. See "Refunds of passed-through
    // costs" in README.md.
    is_all_credited = has_credited_all(year, outcome, standing.name)
    if standing.range?.on == :costs
        or (outside_sales(year, year.companies[at]) <= 0 and not is_all_credited) {
      expect (base_of(standing) - base_of(without.companies[at])).abs() <= 10  // For rounding.
    }
  }
}

test "a passed-through refund moves nobody's base down a chain, however little can be credited" (
  seed: u64,
  bearer: u8,
  refund: u32,
) {
  expect_no_base_to_move(without_circles(tame_year(seed)), bearer % parent, refund)
}

test "a passed-through refund moves nobody's base round a circle, if no credit is cut short" (
  seed: u64,
  bearer: u8,
  refund: u32,
) {
  // Everyone's own costs are many times all the refunds, so everyone still has something to bill.
  var year = tame_year(seed)
  refunds = Int(refund) + year.companies.sum(company => marked_costs(year, company).abs())
  for edit company in year.companies {
    company.costs.push(Cost { amount: Money { units: 10 * refunds, currency: year.currency } })
  }

  expect_no_base_to_move(year, bearer % parent, refund)
}

test "a refund reaches a company's customers, whoever else's credit is cut short" (seed: u64) {
  // With no losses allowed, a credit that would be cut short is one of all that was billed.
  var year = tame_year(seed)
  reverse_costs(edit year.companies[..parent], marked)
  for edit company in year.companies[..parent] {
    if edit company.range is some(range) and range.low < 0 {
      range = Range { on: range.on, low: 0, high: 0 }
    }
  }

  outcome = true_up(year)
  for at, buyer in year.companies[..parent] {
    most = most_passed_through(year, buyer, from => {
      passed_through = outcome.companies[from].after.passed_through.units
      may_keep_refund = from == parent or has_credited_all(year, outcome, names[from])
      if may_keep_refund { max(passed_through, 0) } else { passed_through }
    })

    expect outcome.companies[at].after.passed_through.units <= most
  }
}

fn expect_no_base_to_grow(take year: Year, bearer: Int, cost: Int) {
  without = true_up(year)
  model_without = exact_model.model_of(year, without)
  add_passed_through(edit year, bearer, cost)
  outcome = true_up(year)
  model = exact_model.model_of(year, outcome)

  // Shares are rounded again each time that they go round a circle.
  allowance = 10 * (1 + model_without.rounds + model.rounds)

  // If the cost decides whether a circle's prices or its passed-through costs come to rest, the two
  // years follow different rules, and their bases can differ either way. So can they where a circle
  // holds a refund back. See "Circles" and "Refunds of passed-through costs" in README.md.
  is_alike = outcome.circles == without.circles
    and model.endless == model_without.endless
    and (model.held_back + model_without.held_back).is_empty()
  for at, standing in outcome.companies[..parent] {
    growth = max(base_of(standing), 0) - max(base_of(without.companies[at]), 0)
    if is_alike { expect growth <= allowance }
    expect standing.after.passed_through.units == model.passed_through[at]
  }
}

test "a passed-through cost adds to nobody's base where circles are closed, or nearly so" (
  seed: u64,
  bearer: u8,
  cost: u32,
) {
  var year = any_year(seed)
  remove_refunds(edit year.companies, marked)
  expect_no_base_to_grow(year, bearer % names.size, cost)
}

test "a passed-through cost that cancels a refund adds to nobody's base" (
  seed: u64,
  bearer: u8,
  cost: u32,
) {
  expect_no_base_to_grow(any_year(seed), bearer % names.size, cost)
}

test "a passed-through cost that takes a circle past the limit on rounds is followed as modeled" {
  var year = any_year(9_437_936_236_597_858_751)
  remove_refunds(edit year.companies, marked)
  expect_no_base_to_grow(year, 0, 68_013_942)
}
