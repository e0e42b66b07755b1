// Random years, and plain ways to add them up that share no code with the program.
//
// Every year has the same six companies, with the parent last, so `companies[..parent]` is the
// sisters. Each company starts with two costs: `costs[ordinary]`, and `costs[marked]`, which is
// passed through. Either may be a refund.
import random
import ../margins { Percent, Range }
import ../money { Currency, Money, TwelvePlaces }
import ../outcome { Correction }
import ../samples { ordinary, year_of }
import ../year { Company, Cost, Invoice, Year }

pub const names: List<Text> = ["A", "B", "C", "D", "E", "Parent"]  // In the outcome's order.
pub const parent = 5

const currencies: List<Text> = ["EUR", "JPY", "KWD", "USD"]

table units_in_one(currency: Str) -> Int {
  "JPY" => 1
  "KWD" => 1000
  else  => 100
}

// Has closed circles, credit notes, refunds, losses, ranges of no width and amounts of a few cents.
// It's in one, two or three currencies, and a unit of one is worth up to three of another's.
pub fn wild_year(seed: u64) -> Year {
  var rng = random.new(seed), year = year_of([], [])
  var used = copy currencies
  rng.shuffle(edit used)
  used.truncate(1 + rng.below(3))
  year.currency = used[0]
  year.rates = Map()
  for currency in used[1..] {
    unit_for_unit = 1_000_000_000_000 * units_in_one(currency) / units_in_one(year.currency)
    year.rates[currency] = TwelvePlaces.units(unit_for_unit / 10 + rng.below(unit_for_unit * 3))
  }

  scale = [10, 1000, 100_000_000][rng.below(3)]
  year.companies = names.map(name => {
    low = (rng.below(40) - 10) * 10_000
    high = low + rng.below(3) * 25_000
    range = Range {
      on: if rng.below(2) == 0 { :costs } else { :sales },
      low: Percent.units(low),
      high: Percent.units(high),
    }

    sales = rng.below(2) * (rng.below(3 * scale) - scale / 10)
    costs = rng.below(scale) - scale / 10
    passed_through = rng.below(2) * (rng.below(scale) - scale / 10)
    Company {
      name,
      currency: if rng.below(2) == 0 { none } else { one_of(used, edit rng) },
      range: if name == "Parent" { none } else { range },
      sales: [Money { units: sales, currency: one_of(used, edit rng) }],
      costs: [
        Cost { amount: Money { units: costs, currency: one_of(used, edit rng) } },
        Cost {
          amount: Money { units: passed_through, currency: one_of(used, edit rng) },
          passed_through: true,
        },
      ],
    }
  })

  for id in 0..rng.below(16) {
    seller = rng.below(6)
    buyer = (seller + 1 + rng.below(5)) % 6
    amount = Money { units: rng.below(scale) - scale / 10, currency: one_of(used, edit rng) }
    year.invoices.push(Invoice { id: "{id}", seller: names[seller], buyer: names[buyer], amount })
  }

  year
}

fn one_of(used: [Text], edit rng: random.Rng) -> Currency { used[rng.below(used.size)] }

// Every company bills the parent at least as much as all its sisters, so each circle has a
// solution.
pub fn tame_year(seed: u64) -> Year {
  var year = wild_year(seed)
  for edit invoice in year.invoices { invoice.amount.units = invoice.amount.units.abs() + 1 }
  for name in names[..parent] {
    amount = group_money(year, names.sum(buyer => billed(year, name, buyer)) + 1)
    year.invoices.push(Invoice { id: "to parent", seller: name, buyer: "Parent", amount })
  }

  year
}

// Most companies bill each other, and little or nothing leaves them, so many of its circles have
// no solution or only just have one.
fn circular_year(seed: u64) -> Year {
  var year = wild_year(seed), rng = random.new(seed)
  leak = [Int.max_value(), 1000, 20][rng.below(3)]
  size = 2 + rng.below(4)
  scale = year.companies[0].costs[ordinary].amount.units.abs() + 1
  for edit company in year.companies[..size] { company.sales[0].units /= leak }
  for edit invoice in year.invoices {
    if names[..size].has(invoice.seller) and not names[..size].has(invoice.buyer) {
      invoice.amount.units /= leak
    }
  }

  for at, seller in names[..size] {
    amount = group_money(year, 1 + rng.below(3 * scale))
    year.invoices.push(Invoice { id: "round", seller, buyer: names[(at + 1) % size], amount })
  }

  year
}

// A test that calls this runs on a circular year and on a wild one.
pub fn any_year(seed: u64) -> Year {
  if each(false, true) { circular_year(seed) } else { wild_year(seed) }
}

// Adds costs and refunds that were paid on a company's behalf, by ways of any length, and recharge
// invoices. Some of those settle a step of a cost, and some have nothing behind them.
pub fn with_recharges(take year: Year, seed: u64) -> Year {
  var rng = random.new(~seed)
  used = year.rates.keys() + [year.currency]
  scale = [10, 1000, 100_000_000][rng.below(3)]
  for _ in 0..1 + rng.below(8) {
    var way = copy names
    rng.shuffle(edit way)
    way.truncate([2, 2, 3, 3, 4, 5, 6][rng.below(7)])
    amount = Money { units: rng.below(scale) - scale / 4, currency: one_of(used, edit rng) }
    if rng.below(4) > 0 {
      year.companies[position_of(way[0])].costs.push(Cost {
        amount,
        passed_through: rng.below(2) == 0,
        on_behalf_of: way[way.size - 1],
        via: way[1..way.size - 1],
      })
    }

    for step in 1..way.size {
      if rng.below(2) == 0 { continue }
      other = Money { units: rng.below(scale) - scale / 4, currency: one_of(used, edit rng) }
      year.invoices.insert(rng.below(year.invoices.size + 1), Invoice {
        id: "R-{year.invoices.size}",
        seller: way[step - 1],
        buyer: way[step],
        amount: if rng.below(2) == 0 { amount } else { other },
        recharge: true,
      })
    }
  }

  year
}

// Adds a minimum, which is anything from 0 to several times one of the year's costs.
pub fn with_minimum(take year: Year, seed: u64) -> Year {
  var rng = random.new(seed +% 1)
  cost = year.companies[rng.below(names.size)].costs[ordinary].amount.units.abs()
  year.minimum = group_money(year, rng.below(4 + 4 * cost / [1, 5, 25][rng.below(3)]))
  year
}

// A test that calls this runs on the year with a minimum, and without.
pub fn with_any_minimum(year: Year, seed: u64) -> Year {
  if each(false, true) { with_minimum(year, seed) } else { year }
}

// Gives the year a rate for CHF, and returns amounts in that currency that add up to nothing.
pub fn cancelling_amounts(edit year: Year, edit rng: random.Rng) -> List<Money> {
  if not year.rates.has("CHF") {
    unit_for_unit = 1_000_000_000_000 * units_in_one("CHF") / units_in_one(year.currency)
    year.rates["CHF"] = TwelvePlaces.units(unit_for_unit / 10 + rng.below(unit_for_unit * 3))
  }

  var units = List.filled_by(2 + rng.below(4), _ => rng.below(1_000_000))
  units.push(-units.sum())
  units.map(each => Money { units: each, currency: "CHF" })
}

// Adds invoices that cancel out between some pairs, and passed-through costs that do for some
// companies. Those costs may have been paid on the company's behalf.
fn with_cancelled(take year: Year, seed: u64) -> Year {
  var rng = random.new(seed +% 2)
  for _ in 0..1 + rng.below(4) {
    seller = rng.below(6)
    buyer = names[(seller + 1 + rng.below(5)) % 6]
    for amount in cancelling_amounts(edit year, edit rng) {
      id = "C-{year.invoices.size}"
      year.invoices.push(Invoice { id, seller: names[seller], buyer, amount })
    }

    bearer = rng.below(6)
    for amount in cancelling_amounts(edit year, edit rng) {
      payer = if rng.below(3) == 0 { rng.below(6) } else { bearer }
      on_behalf_of = if payer == bearer { none } else { some(names[bearer]) }
      year.companies[payer].costs.push(Cost { amount, passed_through: true, on_behalf_of })
    }
  }

  year
}

// A test that calls this runs on both kinds of year, with and without recharges, a minimum and
// amounts that cancel out.
pub fn full_year(seed: u64) -> Year {
  var year = with_any_minimum(any_year(seed), seed)
  if each(false, true) { year = with_recharges(year, seed) }
  if each(false, true) { with_cancelled(year, seed) } else { year }
}

pub fn without_circles(take year: Year) -> Year {
  year.invoices.retain(each => each.seller < each.buyer or each.seller == "Parent")
  year
}

// Turns any refund into a cost of the same size. `cost` is `ordinary` or `marked`.
pub fn remove_refunds(edit companies: [Company], cost: Int) {
  for edit company in companies {
    company.costs[cost].amount.units = company.costs[cost].amount.units.abs()
  }
}

// Turns a cost into a refund, and a refund into a cost. `cost` is `ordinary` or `marked`.
pub fn reverse_costs(edit companies: [Company], cost: Int) {
  for edit company in companies { company.costs[cost].amount.units *= -1 }
}

// Narrows each range to its low end, so that no company has room to absorb a cost or a refund.
pub fn make_ranges_exact(edit year: Year) {
  for edit company in year.companies {
    if edit company.range is some(range) { range = Range { ..range, high: range.low } }
  }
}

pub fn position_of(name: Str) -> Int { names.find(name) else panic("not one of the names") }

pub fn group_money(year: Year, units: Int) -> Money { Money { units, currency: year.currency } }

// A unit of the currency is worth this fraction of a unit of the group's.
fn unit_worth(year: Year, currency: Str) -> (i128, i128) {
  rate = year.rates.get(currency) else return (1, 1)
  (i128(rate.units) * units_in_one(year.currency), 1_000_000_000_000 * units_in_one(currency))
}

fn half_to_even(numerator: i128, denominator: i128) -> Int {
  below = numerator.floor_div(denominator)
  twice_rest = 2 * (numerator - below * denominator)
  goes_up = twice_rest > denominator or (twice_rest == denominator and below % 2 != 0)
  Int(if goes_up { below + 1 } else { below })
}

// What an amount is worth, in units of the group's currency.
pub fn worth(year: Year, amount: Money) -> Int {
  (numerator, denominator) = unit_worth(year, amount.currency)
  half_to_even(numerator * amount.units, denominator)
}

// Converts units of the group's currency to another.
pub fn in_currency(year: Year, units: Int, currency: Currency) -> Money {
  (numerator, denominator) = unit_worth(year, currency)
  Money { units: half_to_even(denominator * units, numerator), currency }
}

// These two give either the invoices that are prices, or the recharge invoices.
pub fn invoices_between(
  year: Year,
  seller: Str,
  buyer: Str,
  recharge: Bool = false,
) -> List<Invoice> {
  year.invoices.filter(
    each => each.seller == seller and each.buyer == buyer and each.recharge == recharge
  )
}

pub fn billed(year: Year, seller: Str, buyer: Str, recharge: Bool = false) -> Int {
  invoices_between(year, seller, buyer, recharge).sum(each => worth(year, each.amount))
}

// What the amounts in this one's currency add up to.
fn total_like(amounts: [Money], one: Money) -> Int {
  amounts.filter(each => each.currency == one.currency).sum(each => each.units)
}

// What the buyer was billed in prices, or 0 if it isn't the seller's customer.
pub fn owed(year: Year, seller: Str, buyer: Str) -> Int {
  amounts = invoices_between(year, seller, buyer).map(each => each.amount)
  if amounts.all(each => total_like(amounts, each) <= 0) { return 0 }
  max(billed(year, seller, buyer), 0)
}

// The costs paid on a company's behalf that go straight from the seller to the buyer at some step.
pub fn costs_between(year: Year, seller: Str, buyer: Str) -> List<Cost> {
  year.companies.flat_map(payer => payer.costs.filter(cost => {
    bearer = cost.on_behalf_of else return false
    way = ">{([payer.name] + cost.via + [bearer]).join(">")}>"
    way.contains(">{seller}>{buyer}>")
  }))
}

pub fn due(year: Year, seller: Str, buyer: Str) -> Int {
  costs_between(year, seller, buyer).sum(cost => worth(year, cost.amount))
}

pub fn outside_sales(year: Year, company: Company) -> Int {
  company.sales.sum(sale => worth(year, sale))
}

pub fn outside_costs(year: Year, company: Company) -> Int {
  company.costs.sum(cost => worth(year, cost.amount))
}

// Those that the company treats as its own, whoever paid them, apart from any that cancel out.
pub fn marked_costs(year: Year, company: Company) -> Int {
  own = company.costs.filter(cost => cost.on_behalf_of is none)
  paid_for_it = year.companies.flat_map(payer => payer.costs.filter(cost => {
    cost.on_behalf_of == company.name and company.name != year.parent
  }))

  amounts = (own + paid_for_it).filter(cost => cost.passed_through).map(cost => cost.amount)
  amounts.filter(each => total_like(amounts, each) != 0).sum(each => worth(year, each))
}

// Returns a company's sales and costs with these corrections, straight from the year's input.
pub fn sales_and_costs(year: Year, company: Company, corrections: [Correction]) -> (Int, Int) {
  sales = outside_sales(year, company)
    + year.invoices
      .filter(each => each.seller == company.name)
      .sum(each => worth(year, each.amount))
    + corrections.filter(each => each.seller == company.name).sum(each => each.group_amount.units)
  costs = outside_costs(year, company)
    + year.invoices.filter(each => each.buyer == company.name).sum(each => worth(year, each.amount))
    + corrections.filter(each => each.buyer == company.name).sum(each => each.group_amount.units)
  (sales, costs)
}

// The total of a seller's price corrections.
pub fn price_change_of(corrections: [Correction], seller: Str) -> Int {
  corrections
    .filter(each => each.seller == seller and each.reason == :price)
    .sum(each => each.group_amount.units)
}
