// Random circles that are built around their answer, so that no search for prices says what's
// right.
import random
import ../intercompany { true_up }
import ../margins { Percent }
import ../samples { company, marked, on_costs, ordinary, year_of }
import ../year { Invoice, Year }
import ./years { any_year, billed, group_money, names, parent }

// A ring of two to five companies, with more invoices across it and little or nothing that leaves.
// They have no outside costs yet, and each range is at least 2% wide.
fn ring(edit rng: random.Rng) -> Year {
  size = 2 + rng.below(4)
  var year = year_of([], [])
  for at, name in names[..size] {
    low = rng.below(15) * 10_000
    high = low + (2 + rng.below(30)) * 10_000
    year.companies.insert(at, company(name, on_costs(Percent.units(low), Percent.units(high))))
    for buyer in [names[(at + 1) % size], names[(at + 1 + rng.below(size - 1)) % size]] {
      add_invoice(edit year, name, buyer, 100_000 + rng.below([100_000, 10_000_000][rng.below(2)]))
    }

    add_invoice(edit year, name, "Parent", rng.below(2) * rng.below(10_000))
  }

  year
}

fn add_invoice(edit year: Year, seller: Str, buyer: Str, units: Int) {
  amount = group_money(year, units)
  year.invoices.push(Invoice { id: "{year.invoices.size}", seller, buyer, amount })
}

fn sales_of(year: Year, at: Int) -> Int { names.sum(buyer => billed(year, names[at], buyer)) }

// Gives a company the outside costs at which these sales earn it this markup, in millionths, once
// its suppliers have added `charged` to its costs.
fn earn(edit year: Year, at: Int, sales: Int, markup: Int, charged: Int) {
  purchases = names.sum(seller => billed(year, seller, names[at])) + charged
  year.companies[at].costs[ordinary].amount.units =
    sales * 1_000_000 / (1_000_000 + markup) - purchases
}

// The low and high ends of a company's range, in millionths.
fn ends_of(year: Year, at: Int) -> (Int, Int) {
  range = year.companies[at].range else panic("only the parent has no range")
  (range.low.units, range.high.units)
}

test "a circle is solved if one company's charge or credit leaves them all within range" (
  seed: u64,
) {
  var rng = random.new(seed), year = ring(edit rng)
  size = year.companies.size - 1
  seller = rng.below(size)
  sales = sales_of(year, seller)
  change = each(1 + rng.below(10 * sales), -1 - rng.below(sales / 2), -sales)
  for at in 0..size {
    (low, high) = ends_of(year, at)
    if at == seller {
      earn(edit year, at, sales + change, if change > 0 { low } else { high }, 0)
    } else {
      share = change * billed(year, names[seller], names[at]) / sales
      earn(edit year, at, sales_of(year, at), low + 1000 + rng.below(high - low - 2000), share)
    }
  }

  // One that credits all its invoices may have any amount more to give the parent.
  if change == -sales {
    year.companies[seller].costs[ordinary].amount.units -= rng.below(sales)
  }

  outcome = true_up(year)
  expect outcome.circles.map(circle => circle.is_solved) == [true]
  if change > 0 {
    expect outcome.corrections.all(each => each.reason == :price)
  }
}

test "a circle is unsolved if everyone's at the top of its range, and an excess can only go round" (
  seed: u64,
) {
  expect_credits_to_feed(seed)
}

test "a circle is unsolved if credits use up one company's invoices by going round two others" {
  expect_credits_to_feed(14_224_914_787_389_010_889)
}

fn expect_credits_to_feed(seed: u64) {
  var rng = random.new(seed), year = ring(edit rng)
  year.invoices.retain(each => each.buyer != "Parent")
  for at in 0..year.companies.size - 1 {
    earn(edit year, at, sales_of(year, at) - 100 - rng.below(1000), ends_of(year, at).1, 0)
  }

  outcome = true_up(year)
  expect outcome.circles.map(circle => circle.is_solved) == [false]
  expect outcome.corrections.all(each => each.reason == :balance)
}

test "raising a top that nobody reaches leaves a solved circle solved" (seed: u64) {
  var year = any_year(seed)
  for edit company in year.companies { company.costs[marked].amount.units = 0 }
  outcome = true_up(year)
  if outcome.circles.any(circle => not circle.is_solved) { return }

  for at, standing in outcome.companies[..parent] {
    is_reached = outcome.corrections.any(each => each.adjusted == standing.name)
      and standing.before_own.profit.units > standing.after.profit.units
    if not is_reached and edit year.companies[at].range is some(range) { range.high = 90 }
  }

  expect true_up(year).circles == outcome.circles
}
