// The rules in NOTES.md, and a plain model, on random groups.
import random
import ./exact_model
import ./intercompany { true_up }
import ./margins { Range }
import ./money { Money }
import ./outcome { Correction, Outcome, Recharge, Standing }
import ./random_years {
  billed, full_year, group_money, in_currency, invoices_between, marked_costs, names, outside_costs,
  outside_sales, parent, sales_and_costs, tame_year, any_year, costs_between, due, position_of,
  with_recharges, with_minimum, with_any_minimum, cancelling_amounts, owed, wild_year,
}
import ./year { Cost, Invoice, Year }

fn is_in_range(range: Range, totals: (Int, Int), passed_through: Money) -> Bool {
  (sales, costs) = totals
  base = max((if range.on == :costs { costs } else { sales }) - passed_through.units, 0)
  least = (base * range.low.units).ceil_div(1_000_000)
  least <= sales - costs <= max(least, (base * range.high.units).floor_div(1_000_000))
}

test "the corrections explain the figures, and total profit is what the outside world left" (
  seed: u64,
) {
  year = full_year(seed)
  outcome = true_up(year)
  for at, company in year.companies {
    standing = outcome.companies[at]
    expect standing.name == company.name
    expect (standing.before.sales.units, standing.before.costs.units)
      == sales_and_costs(year, company, [])
    expect (standing.after.sales.units, standing.after.costs.units)
      == sales_and_costs(year, company, outcome.corrections)
  }

  expect outcome.companies.sum(each => each.after.profit.units)
    == year.companies.sum(each => outside_sales(year, each) - outside_costs(year, each))
}

test "every company ends in its range, and is adjusted only if it wouldn't have" (seed: u64) {
  year = full_year(seed)
  outcome = true_up(year)
  for at, company in year.companies {
    others = outcome.corrections.filter(each => each.adjusted != company.name)
    is_left_alone = others.size == outcome.corrections.size
    range = company.range else {
      expect is_left_alone
      continue
    }

    passed_through = outcome.companies[at].after.passed_through
    expect is_in_range(range, sales_and_costs(year, company, outcome.corrections), passed_through)
    expect is_left_alone
      == is_in_range(range, sales_and_costs(year, company, others), passed_through)
  }
}

test "no price is corrected to below nothing" (seed: u64) {
  year = full_year(seed)
  for correction in true_up(year).corrections {
    if correction.reason == :price {
      expect correction.group_amount.units >= -billed(year, correction.seller, correction.buyer)
    } else if correction.reason == :balance {
      expect "Parent" == correction.seller or "Parent" == correction.buyer
    }
  }
}

test "no price is corrected to below nothing in its invoices' currency, even with no costs" (
  seed: u64,
) {
  var year = full_year(seed)
  if each(false, true) {
    for edit company in year.companies { company.costs = [] }
  }

  for correction in true_up(year).corrections {
    invoices = invoices_between(year, correction.seller, correction.buyer)
    if correction.reason == :price
        and invoices.all(each => each.amount.currency == correction.amount.currency) {
      expect correction.amount.units >= -invoices.sum(each => each.amount.units)
    }
  }
}

test "a correction names its invoices, and is billed in their currency or its company's" (
  seed: u64,
) {
  year = full_year(seed)
  outcome = true_up(year)
  for correction in outcome.corrections + outcome.waived {
    name = correction.adjusted else correction.seller
    company = year.companies.first_where(each => each.name == name)
    var currency = company?.currency else year.currency
    var invoices = List<Invoice>(), lowest = Int.min_value()
    if correction.reason == :price {
      invoices = invoices_between(year, correction.seller, correction.buyer)
      first = invoices[0].amount.currency
      if invoices.all(each => each.amount.currency == first) {
        currency = first
        lowest = -invoices.sum(each => each.amount.units)
      }
    }

    if correction.reason == :recharge {
      invoices = invoices_between(year, correction.seller, correction.buyer, recharge: true)
      if invoices.first()?.amount.currency is some(first)
          and invoices.all(each => each.amount.currency == first) {
        currency = first
      }
    }

    expect correction.corrects == invoices.map(each => each.id)
    expect correction.group_amount.currency == year.currency
    converted = in_currency(year, correction.group_amount.units, currency)
    expect correction.amount == Money { units: max(converted.units, lowest), currency }
  }
}

test "recharges come first, suppliers' corrections before their customers', and balances last" (
  seed: u64,
) {
  outcome = true_up(full_year(seed))
  for at, later in outcome.corrections {
    if later.reason == :balance { continue }
    is_in_circle = outcome.circles.any(circle => {
      circle.companies.has(later.seller) and circle.companies.has(later.buyer)
    })

    for earlier in outcome.corrections[..at] {
      if earlier.reason == :recharge { continue }
      expect earlier.reason == :price and later.reason == :price
      expect earlier.seller != later.buyer or is_in_circle
    }
  }
}

test "the order of the input changes nothing" (seed: u64) {
  year = full_year(seed)
  var shuffled = copy year, rng = random.new(seed)
  rng.shuffle(edit shuffled.companies)
  rng.shuffle(edit shuffled.invoices)
  for edit company in shuffled.companies { rng.shuffle(edit company.costs) }
  expect with_sorted_invoices(true_up(shuffled)) == with_sorted_invoices(true_up(year))
}

fn with_sorted_invoices(take outcome: Outcome) -> Outcome {
  for edit correction in outcome.corrections { correction.corrects.sort() }
  for edit correction in outcome.waived { correction.corrects.sort() }
  outcome
}

// Draws pairs of companies, and gives each one that has no invoices some that cancel out.
fn with_cancelled_invoices(take year: Year, seed: u64, pairs: Int) -> Year {
  var rng = random.new(~seed)
  for _ in 0..pairs {
    at = rng.below(6)
    (seller, buyer) = (names[at], names[(at + 1 + rng.below(5)) % 6])
    if not invoices_between(year, seller, buyer).is_empty() { continue }
    for amount in cancelling_amounts(edit year, edit rng) {
      year.invoices.push(Invoice { id: "C-{year.invoices.size}", seller, buyer, amount })
    }
  }

  year
}

test "invoices that cancel out are never corrected, and make no circle" (seed: u64) {
  year = with_any_minimum(any_year(seed), seed)
  outcome = true_up(with_cancelled_invoices(year, seed, pairs: 30))
  expect outcome.circles.map(each => each.companies)
    == true_up(year).circles.map(each => each.companies)
  for correction in outcome.corrections + outcome.waived {
    expect correction.corrects.all(id => not id.starts_with("C-"))
  }
}

test "invoices that cancel out move no profit by more than rounding" (seed: u64) {
  // A cent can decide whether a circle holds a refund back, so this year has none.
  var year = if each(false, true) { tame_year(seed) } else { without_circles(wild_year(seed)) }
  for edit company in year.companies {
    company.costs[1].amount.units = company.costs[1].amount.units.abs()
  }

  without = true_up(year)
  for at, standing in true_up(with_cancelled_invoices(year, seed, pairs: 1)).companies[..parent] {
    expect (standing.after.profit.units - without.companies[at].after.profit.units).abs() <= 10
  }
}

fn without_circles(take year: Year) -> Year {
  year.invoices.retain(each => each.seller < each.buyer or each.seller == "Parent")
  year
}

test "marking costs that cancel out as passed through changes nothing" (seed: u64, bearer: u8) {
  var year = with_any_minimum(any_year(seed), seed), rng = random.new(~seed)
  amounts = cancelling_amounts(edit year, edit rng)
  var marked = copy year
  for amount in amounts {
    year.companies[bearer % 6].costs.push(Cost { amount })
    marked.companies[bearer % 6].costs.push(Cost { amount, passed_through: true })
  }

  expect true_up(marked) == true_up(year)
}

test "a minimum of 0 is the same as none, and waives nothing" (seed: u64) {
  year = with_recharges(any_year(seed), seed)
  expect true_up(year).waived == []
  expect true_up(Year { ..year, minimum: group_money(year, 0) }) == true_up(year)
}

// The pairs of companies that have a price correction in both lists, in the order of the first.
fn pairs_in_both(first: [Correction], second: [Correction]) -> List<(Text, Text)> {
  pairs = second.filter(each => each.reason == :price).map(each => (each.seller, each.buyer))
  first
    .filter(each => each.reason == :price)
    .map(each => (each.seller, each.buyer))
    .filter(pair => pairs.has(pair))
}

test "waived corrections are in the order that they'd have had" (seed: u64) {
  year = any_year(seed)
  all = true_up(year).corrections
  waived = true_up(with_minimum(year, seed)).waived
  expect pairs_in_both(waived, all) == pairs_in_both(all, waived)
}

// The same year, if each company had listed the costs that were paid on its behalf.
fn without_recharges(year: Year) -> Year {
  var plain = copy year
  plain.invoices.retain(each => not each.recharge)
  for edit company in plain.companies { company.costs.clear() }
  for payer in year.companies {
    for cost in payer.costs {
      passed_through = cost.passed_through and cost.on_behalf_of != "Parent"
      bearer = position_of(cost.on_behalf_of else payer.name)
      plain.companies[bearer].costs.push(Cost { amount: cost.amount, passed_through })
    }
  }

  plain
}

test "a cost paid on a company's behalf falls on it alone, as if it had listed the cost" (
  seed: u64,
) {
  year = with_recharges(with_any_minimum(any_year(seed), seed), seed)
  outcome = true_up(year)
  plain = true_up(without_recharges(year))
  expect outcome.corrections.filter(each => each.reason != :recharge) == plain.corrections
  expect outcome.waived == plain.waived
  expect outcome.circles == plain.circles
  for at, standing in outcome.companies {
    expected = plain.companies[at]
    expect (standing.after.profit, standing.after.margin)
      == (expected.after.profit, expected.after.margin)
    expect standing.before_own.margin == expected.before_own.margin
  }
}

test "recharge invoices and the one recharge add up to what's due, and each pair is listed" (
  seed: u64,
) {
  year = with_recharges(with_any_minimum(any_year(seed), seed), seed)
  var pairs = List<Recharge>(), corrections = List<(Text, Text, Money)>()
  for seller in names {
    for buyer in names {
      if costs_between(year, seller, buyer).is_empty()
          and invoices_between(year, seller, buyer, recharge: true).is_empty() {
        continue
      }

      owing = due(year, seller, buyer)
      invoiced = billed(year, seller, buyer, recharge: true)
      pairs.push(Recharge {
        seller,
        buyer,
        due: group_money(year, owing),
        billed: group_money(year, invoiced),
      })

      if owing != invoiced {
        corrections.push((seller, buyer, group_money(year, owing - invoiced)))
      }
    }
  }

  outcome = true_up(year)
  expect outcome.recharges == pairs
  expect outcome.corrections
      .filter(each => each.reason == :recharge)
      .map(each => (each.seller, each.buyer, each.group_amount))
    == corrections
}

test "no more passed-through cost reaches a company than its part of what its suppliers have" (
  seed: u64,
) {
  year = with_any_minimum(any_year(seed), seed)
  outcome = true_up(year)
  for at, buyer in year.companies {
    var most = marked_costs(year, buyer)
    for from, seller in year.companies {
      its_part = owed(year, seller.name, buyer.name)
      if its_part == 0 { continue }
      all_sales = internal_sales(year, seller.name) + max(outside_sales(year, seller), 0)
      passed_through = max(outcome.companies[from].after.passed_through.units, 0)
      most += Int(i128(passed_through) * its_part / all_sales) + 3  // Each share is rounded.

      // After 10,000 rounds, a circle's amounts fall by no more than this in another.
      for circle in outcome.circles {
        if not circle.companies.has(seller.name) { continue }
        most += circle.companies.sum(name => internal_sales(year, name)) / 10_000
      }
    }

    expect outcome.companies[at].after.passed_through.units <= most
  }
}

test "no more passed-through cost reaches a company than it paid its suppliers" (seed: u64) {
  // A supplier's refunds can pay for a passed-through cost in its customers' place. See NOTES.md.
  var year = with_any_minimum(any_year(seed), seed)
  for edit invoice in year.invoices { invoice.amount.units = invoice.amount.units.abs() }
  for edit company in year.companies {
    company.costs[0].amount.units = company.costs[0].amount.units.abs()
  }

  for at, standing in true_up(year).companies[..parent] {
    own_costs = outside_costs(year, year.companies[at]) - marked_costs(year, year.companies[at])
    figures = standing.before_own
    expect figures.costs.units - figures.passed_through.units >= own_costs - 10  // For rounding.
  }
}

fn internal_sales(year: Year, seller: Str) -> Int { names.sum(buyer => owed(year, seller, buyer)) }

fn add_passed_through(edit year: Year, bearer: Int, cost: Int) {
  amount = group_money(year, cost)
  year.companies[bearer].costs.push(Cost { amount, passed_through: true })
}

test "nobody gains from a passed-through cost, and the parent bears it" (
  seed: u64,
  bearer: u8,
  cost: u32,
) {
  // With an exact margin and no outside sales, any markup on the cost would show as profit.
  var year = tame_year(seed)
  for edit company in year.companies[..parent] {
    company.sales = []
    for edit each in company.costs { each.amount.units = each.amount.units.abs() }
    if edit company.range is some(range) { range = Range { ..range, high: range.low } }
  }

  without = true_up(year)
  add_passed_through(edit year, bearer % parent, cost)
  for at, standing in true_up(year).companies[..parent] {
    // Each share is rounded, and the same cents needn't fall the same way twice.
    expect (standing.after.profit.units - without.companies[at].after.profit.units).abs() <= 3
  }
}

// What a company's margin is earned on, at the end of the year.
fn base_of(standing: Standing) -> Int {
  after = standing.after
  gross = if standing.range?.on == :costs { after.costs } else { after.sales }
  gross.units - after.passed_through.units
}

test "a passed-through cost adds to nobody's base, whoever sells outside" (
  seed: u64,
  bearer: u8,
  cost: u32,
  is_exact: Bool,
) {
  var year = tame_year(seed)
  for edit company in year.companies[..parent] {
    // Years with refunds are tried below, since a circle may hold one back.
    company.costs[1].amount.units = company.costs[1].amount.units.abs()
    if is_exact {
      company.costs[0].amount.units = company.costs[0].amount.units.abs()
      if edit company.range is some(range) { range = Range { ..range, high: range.low } }
    }
  }

  without = true_up(year)
  add_passed_through(edit year, bearer % parent, cost)
  for at, standing in true_up(year).companies[..parent] {
    // The allowance is for the rounding of each supplier's shares.
    growth = base_of(standing) - base_of(without.companies[at])
    expect growth <= 10

    // A base can shrink where a supplier has room to absorb the cost, or where it's on sales that
    // no correction reaches. Anywhere else it stays the same.
    if is_exact and (standing.range?.on == :costs or outside_sales(year, year.companies[at]) <= 0) {
      expect growth >= -10
    }
  }
}

// Each company's range has no width, so that none can absorb a refund.
fn expect_no_base_to_move(take year: Year, bearer: Int, refund: Int) {
  for edit company in year.companies[..parent] {
    company.costs[0].amount.units = company.costs[0].amount.units.abs()
    if edit company.range is some(range) { range = Range { ..range, high: range.low } }
  }

  without = true_up(year)
  add_passed_through(edit year, bearer, -refund)
  outcome = true_up(year)
  for at, standing in outcome.companies[..parent] {
    // A margin on sales moves with any part of a refund that its company's credits don't carry: the
    // part for outside sales, and what's beyond all that it billed. See NOTES.md.
    own = outcome.corrections.filter(each => each.seller == standing.name and each.reason == :price)
    is_all_credited =
      own.sum(each => each.group_amount.units) == -internal_sales(year, standing.name)
    if standing.range?.on == :costs
        or (outside_sales(year, year.companies[at]) <= 0 and not is_all_credited) {
      expect (base_of(standing) - base_of(without.companies[at])).abs() <= 10  // For rounding.
    }
  }
}

test "a passed-through refund moves nobody's base down a chain, however little can be credited" (
  seed: u64,
  bearer: u8,
  refund: u32,
) {
  expect_no_base_to_move(without_circles(tame_year(seed)), bearer % parent, refund)
}

test "a passed-through refund moves nobody's base round a circle, if no credit is cut short" (
  seed: u64,
  bearer: u8,
  refund: u32,
) {
  // Everyone's own costs are many times all the refunds, so everyone still has something to bill.
  var year = tame_year(seed)
  refunds = Int(refund) + year.companies.sum(company => marked_costs(year, company).abs())
  for edit company in year.companies {
    company.costs.push(Cost { amount: Money { units: 10 * refunds, currency: year.currency } })
  }

  expect_no_base_to_move(year, bearer % parent, refund)
}

test "a refund reaches a company's customers, whoever else's credit is cut short" (seed: u64) {
  // With no losses allowed, a credit that would be cut short is one of all that was billed.
  var year = tame_year(seed)
  for edit company in year.companies[..parent] {
    company.costs[1].amount.units *= -1
    if edit company.range is some(range) and range.low < 0 {
      range = Range { on: range.on, low: 0, high: 0 }
    }
  }

  outcome = true_up(year)
  for at, buyer in year.companies[..parent] {
    var most = marked_costs(year, buyer)
    for from, seller in year.companies {
      its_part = owed(year, seller.name, buyer.name)
      if its_part == 0 { continue }
      own = outcome.corrections.filter(each => each.seller == seller.name and each.reason == :price)
      is_all_credited =
        own.sum(each => each.group_amount.units) == -internal_sales(year, seller.name)
      var passed_through = outcome.companies[from].after.passed_through.units
      if is_all_credited or from == parent { passed_through = max(passed_through, 0) }
      all_sales = internal_sales(year, seller.name) + max(outside_sales(year, seller), 0)
      most += Int(i128(passed_through) * its_part / all_sales) + 3  // Each share is rounded.
    }

    expect outcome.companies[at].after.passed_through.units <= most
  }
}

fn expect_no_base_to_grow(take year: Year, bearer: Int, cost: Int, has_refunds: Bool = false) {
  if not has_refunds {
    for edit company in year.companies {
      company.costs[1].amount.units = company.costs[1].amount.units.abs()
    }
  }

  without = true_up(year)
  model_without = exact_model.model_of(year, without)
  add_passed_through(edit year, bearer, cost)
  outcome = true_up(year)
  model = exact_model.model_of(year, outcome)

  // Shares are rounded again each time that they go round a circle.
  allowance = 10 * (1 + model_without.rounds + model.rounds)

  // If the cost decides whether a circle's prices or its passed-through costs come to rest, the two
  // years follow different rules, and their bases can differ either way. So can they where a circle
  // holds a refund back. See NOTES.md.
  is_alike = outcome.circles == without.circles
    and model.endless == model_without.endless
    and (model.held_back + model_without.held_back).is_empty()
  for at, standing in outcome.companies[..parent] {
    growth = max(base_of(standing), 0) - max(base_of(without.companies[at]), 0)
    if is_alike { expect growth <= allowance }
    expect standing.after.passed_through.units == model.passed[at]
  }
}

test "a passed-through cost adds to nobody's base where circles are closed, or nearly so" (
  seed: u64,
  bearer: u8,
  cost: u32,
) {
  expect_no_base_to_grow(any_year(seed), bearer % names.size, cost)
}

test "a passed-through cost that cancels a refund adds to nobody's base" (
  seed: u64,
  bearer: u8,
  cost: u32,
) {
  expect_no_base_to_grow(any_year(seed), bearer % names.size, cost, has_refunds: true)
}

test "a passed-through cost that takes a circle past the limit on rounds is followed as modeled" {
  expect_no_base_to_grow(any_year(9_437_936_236_597_858_751), 0, 68_013_942)
}

// The model works in floats on all the companies at once, and knows nothing of order or circles,
// apart from being told who passes on no refund. It returns each one's passed-through costs, price
// change and profit.
fn model(year: Year, held_back: [Int]) -> List<(F64, F64, F64)> {
  internal = names.map(seller => F64(names.sum(buyer => billed(year, seller, buyer))))
  share = names.map(seller => names.map(buyer => F64(billed(year, seller, buyer))))
  opening = year.companies.map(company => sales_and_costs(year, company, []))
  var passed = [0.0; 6], carried = [0.0; 6], change = [0.0; 6], profit = [0.0; 6]
  for _ in 0..200 {
    for at, company in year.companies {
      var costs = F64(opening[at].1)
      passed[at] = F64(marked_costs(year, company))
      for seller in 0..6 {
        if at == parent or internal[seller] == 0.0 { continue }
        passed[at] += carried[seller] * share[seller][at] / internal[seller]
        costs += change[seller] * share[seller][at] / internal[seller]
      }

      if internal[at] == 0.0 { continue }
      outside = max(F64(outside_sales(year, company)), 0.0)
      carried[at] = max(passed[at], 0.0) * internal[at] / (internal[at] + outside)
      range = company.range else {
        carried[at] = min(carried[at], internal[at])
        continue
      }

      low = F64(range.low) / 100.0
      high = F64(range.high) / 100.0
      own_costs = max(costs - passed[at], 0.0)
      unadjusted = F64(opening[at].0) - costs
      wanted = match range.on {
        :costs => unadjusted.clamp(own_costs * low, own_costs * high)
        :sales => unadjusted.clamp(own_costs * low / (1.0 - low), own_costs * high / (1.0 - high))
      }

      part = (wanted - unadjusted) * internal[at] / (internal[at] + outside)
      change[at] = max(part, min(carried[at] - internal[at], 0.0))
      if passed[at] < 0.0 and not held_back.has(at) {
        refund = passed[at] * internal[at] / (internal[at] + outside)
        carried[at] = min(refund + change[at] - part, 0.0)
      }

      base = match range.on {
        :costs => own_costs
        :sales => max(F64(opening[at].0) + change[at] - passed[at], 0.0)
      }

      profit[at] = (unadjusted + change[at]).clamp(base * low, base * high)
    }
  }

  List.filled_by(parent, at => (passed[at], change[at], profit[at]))
}

test "the outcome agrees with the float model to within a few cents" (seed: u64) {
  year = tame_year(seed)
  outcome = true_up(year)
  expect outcome.circles.all(circle => circle.is_solved)
  for at, (passed, change, profit) in model(year, exact_model.model_of(year, outcome).held_back) {
    after = outcome.companies[at].after
    own = outcome.corrections.filter(each => each.seller == names[at] and each.reason == :price)
    expect (F64(after.passed_through.units) - passed).abs() <= 10.0
    expect (F64(own.sum(each => each.group_amount.units)) - change).abs() <= 10.0
    expect (F64(after.profit.units) - profit).abs() <= 10.0
  }
}
