// The numbered rules of NOTES.md, on random years. Rule 4 has passed_through.tests to itself.
import random
import ../intercompany { true_up }
import ../margins { Range }
import ../money { Money }
import ../outcome { Correction, Outcome, Recharge }
import ../samples { marked }
import ../year { Cost, Invoice, Year }
import ./years {
  any_year, billed, cancelling_amounts, costs_between, due, full_year, group_money, in_currency,
  invoices_between, names, outside_costs, outside_sales, parent, position_of, remove_refunds,
  sales_and_costs, tame_year, wild_year, with_any_minimum, with_minimum, with_recharges,
  without_circles,
}

fn is_in_range(range: Range, totals: (Int, Int), passed_through: Money) -> Bool {
  (sales, costs) = totals
  base = max((if range.on == :costs { costs } else { sales }) - passed_through.units, 0)
  least = (base * range.low.units).ceil_div(1_000_000)
  least <= sales - costs <= max(least, (base * range.high.units).floor_div(1_000_000))
}

test "the corrections explain the figures, and total profit is what the outside world left" (
  seed: u64,
) {
  year = full_year(seed)
  outcome = true_up(year)
  for at, company in year.companies {
    standing = outcome.companies[at]
    expect standing.name == company.name
    expect (standing.before.sales.units, standing.before.costs.units)
      == sales_and_costs(year, company, [])
    expect (standing.after.sales.units, standing.after.costs.units)
      == sales_and_costs(year, company, outcome.corrections)
  }

  expect outcome.companies.sum(each => each.after.profit.units)
    == year.companies.sum(each => outside_sales(year, each) - outside_costs(year, each))
}

test "every company ends in its range, and is adjusted only if it wouldn't have" (seed: u64) {
  year = full_year(seed)
  outcome = true_up(year)
  for at, company in year.companies {
    others = outcome.corrections.filter(each => each.adjusted != company.name)
    is_left_alone = others.size == outcome.corrections.size
    range = company.range else {
      expect is_left_alone
      continue
    }

    passed_through = outcome.companies[at].after.passed_through
    expect is_in_range(range, sales_and_costs(year, company, outcome.corrections), passed_through)
    expect is_left_alone
      == is_in_range(range, sales_and_costs(year, company, others), passed_through)
  }
}

test "no price is corrected to below nothing" (seed: u64) {
  year = full_year(seed)
  for correction in true_up(year).corrections {
    if correction.reason == :price {
      expect correction.group_amount.units >= -billed(year, correction.seller, correction.buyer)
    } else if correction.reason == :balance {
      expect "Parent" == correction.seller or "Parent" == correction.buyer
    }
  }
}

test "no price is corrected to below nothing in its invoices' currency, even with no costs" (
  seed: u64,
) {
  var year = full_year(seed)
  if each(false, true) {
    for edit company in year.companies { company.costs = [] }
  }

  for correction in true_up(year).corrections {
    invoices = invoices_between(year, correction.seller, correction.buyer)
    if correction.reason == :price
        and invoices.all(each => each.amount.currency == correction.amount.currency) {
      expect correction.amount.units >= -invoices.sum(each => each.amount.units)
    }
  }
}

test "a correction names its invoices, and is billed in their currency or its company's" (
  seed: u64,
) {
  year = full_year(seed)
  outcome = true_up(year)
  for correction in outcome.corrections + outcome.waived {
    name = correction.adjusted else correction.seller
    company = year.companies.first_where(each => each.name == name)
    var currency = company?.currency else year.currency
    var invoices = List<Invoice>(), lowest = Int.min_value()
    if correction.reason == :price {
      invoices = invoices_between(year, correction.seller, correction.buyer)
      first = invoices[0].amount.currency
      if invoices.all(each => each.amount.currency == first) {
        currency = first
        lowest = -invoices.sum(each => each.amount.units)
      }
    }

    if correction.reason == :recharge {
      invoices = invoices_between(year, correction.seller, correction.buyer, recharge: true)
      if invoices.first()?.amount.currency is some(first)
          and invoices.all(each => each.amount.currency == first) {
        currency = first
      }
    }

    expect correction.corrects == invoices.map(each => each.id)
    expect correction.group_amount.currency == year.currency
    converted = in_currency(year, correction.group_amount.units, currency)
    expect correction.amount == Money { units: max(converted.units, lowest), currency }
  }
}

test "recharges come first, suppliers' corrections before their customers', and balances last" (
  seed: u64,
) {
  outcome = true_up(full_year(seed))
  for at, later in outcome.corrections {
    if later.reason == :balance { continue }
    is_in_circle = outcome.circles.any(circle => {
      circle.companies.has(later.seller) and circle.companies.has(later.buyer)
    })

    for earlier in outcome.corrections[..at] {
      if earlier.reason == :recharge { continue }
      expect earlier.reason == :price and later.reason == :price
      expect earlier.seller != later.buyer or is_in_circle
    }
  }
}

test "the order of the input changes nothing" (seed: u64) {
  year = full_year(seed)
  var shuffled = copy year, rng = random.new(seed)
  rng.shuffle(edit shuffled.companies)
  rng.shuffle(edit shuffled.invoices)
  for edit company in shuffled.companies { rng.shuffle(edit company.costs) }
  expect with_sorted_invoices(true_up(shuffled)) == with_sorted_invoices(true_up(year))
}

fn with_sorted_invoices(take outcome: Outcome) -> Outcome {
  for edit correction in outcome.corrections { correction.corrects.sort() }
  for edit correction in outcome.waived { correction.corrects.sort() }
  outcome
}

// Draws pairs of companies, and gives each one that has no invoices some that cancel out.
fn with_cancelled_invoices(take year: Year, seed: u64, pairs: Int) -> Year {
  var rng = random.new(~seed)
  for _ in 0..pairs {
    at = rng.below(6)
    (seller, buyer) = (names[at], names[(at + 1 + rng.below(5)) % 6])
    if not invoices_between(year, seller, buyer).is_empty() { continue }
    for amount in cancelling_amounts(edit year, edit rng) {
      year.invoices.push(Invoice { id: "C-{year.invoices.size}", seller, buyer, amount })
    }
  }

  year
}

test "invoices that cancel out are never corrected, and make no circle" (seed: u64) {
  year = with_any_minimum(any_year(seed), seed)
  outcome = true_up(with_cancelled_invoices(year, seed, pairs: 30))
  expect outcome.circles.map(each => each.companies)
    == true_up(year).circles.map(each => each.companies)
  for correction in outcome.corrections + outcome.waived {
    expect correction.corrects.all(id => not id.starts_with("C-"))
  }
}

test "invoices that cancel out move no profit by more than rounding" (seed: u64) {
  // A cent can decide whether a circle holds a refund back, so this year has none.
  var year = if each(false, true) { tame_year(seed) } else { without_circles(wild_year(seed)) }
  remove_refunds(edit year.companies, marked)
  without = true_up(year)
  for at, standing in true_up(with_cancelled_invoices(year, seed, pairs: 1)).companies[..parent] {
    expect (standing.after.profit.units - without.companies[at].after.profit.units).abs() <= 10
  }
}

test "marking costs that cancel out as passed through changes nothing" (seed: u64, bearer: u8) {
  var year = with_any_minimum(any_year(seed), seed), rng = random.new(~seed)
  amounts = cancelling_amounts(edit year, edit rng)
  var with_marks = copy year
  for amount in amounts {
    year.companies[bearer % 6].costs.push(Cost { amount })
    with_marks.companies[bearer % 6].costs.push(Cost { amount, passed_through: true })
  }

  expect true_up(with_marks) == true_up(year)
}

test "a minimum of 0 is the same as none, and waives nothing" (seed: u64) {
  year = with_recharges(any_year(seed), seed)
  expect true_up(year).waived == []
  expect true_up(Year { ..year, minimum: group_money(year, 0) }) == true_up(year)
}

// The pairs of companies that have a price correction in both lists, in the order of the first.
fn pairs_in_both(first: [Correction], second: [Correction]) -> List<(Text, Text)> {
  pairs = second.filter(each => each.reason == :price).map(each => (each.seller, each.buyer))
  first
    .filter(each => each.reason == :price)
    .map(each => (each.seller, each.buyer))
    .filter(pair => pairs.has(pair))
}

test "waived corrections are in the order that they'd have had" (seed: u64) {
  year = any_year(seed)
  all = true_up(year).corrections
  waived = true_up(with_minimum(year, seed)).waived
  expect pairs_in_both(waived, all) == pairs_in_both(all, waived)
}

// The same year, if each company had listed the costs that were paid on its behalf.
fn without_recharges(year: Year) -> Year {
  var plain = copy year
  plain.invoices.retain(each => not each.recharge)
  for edit company in plain.companies { company.costs.clear() }
  for payer in year.companies {
    for cost in payer.costs {
      passed_through = cost.passed_through and cost.on_behalf_of != "Parent"
      bearer = position_of(cost.on_behalf_of else payer.name)
      plain.companies[bearer].costs.push(Cost { amount: cost.amount, passed_through })
    }
  }

  plain
}

test "a cost paid on a company's behalf falls on it alone, as if it had listed the cost" (
  seed: u64,
) {
  year = with_recharges(with_any_minimum(any_year(seed), seed), seed)
  outcome = true_up(year)
  plain = true_up(without_recharges(year))
  expect outcome.corrections.filter(each => each.reason != :recharge) == plain.corrections
  expect outcome.waived == plain.waived
  expect outcome.circles == plain.circles
  for at, standing in outcome.companies {
    expected = plain.companies[at]
    expect (standing.after.profit, standing.after.margin)
      == (expected.after.profit, expected.after.margin)
    expect standing.before_own.margin == expected.before_own.margin
  }
}

test "recharge invoices and the one recharge add up to what's due, and each pair is listed" (
  seed: u64,
) {
  year = with_recharges(with_any_minimum(any_year(seed), seed), seed)
  var pairs = List<Recharge>(), corrections = List<(Text, Text, Money)>()
  for seller in names {
    for buyer in names {
      if costs_between(year, seller, buyer).is_empty()
          and invoices_between(year, seller, buyer, recharge: true).is_empty() {
        continue
      }

      owing = due(year, seller, buyer)
      invoiced = billed(year, seller, buyer, recharge: true)
      pairs.push(Recharge {
        seller,
        buyer,
        due: group_money(year, owing),
        billed: group_money(year, invoiced),
      })

      if owing != invoiced {
        corrections.push((seller, buyer, group_money(year, owing - invoiced)))
      }
    }
  }

  outcome = true_up(year)
  expect outcome.recharges == pairs
  expect outcome.corrections
      .filter(each => each.reason == :recharge)
      .map(each => (each.seller, each.buyer, each.group_amount))
    == corrections
}
