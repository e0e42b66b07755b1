// Short ways to write a year in a test, and to read its outcome. The group's currency is EUR, and
// its parent is Parent unless a test names another.
import ./intercompany { true_up }
import ./margins { Percent, Range }
import ./money { Money }
import ./year { Company, Cost, Invoice, Year }

// Reads an amount such as "12.50 USD". With no currency, it's in euros.
pub fn amount(text: Str) -> Money {
  Money.read(if text.has(' ') { "{text}" } else { "{text} EUR" }) else panic("not an amount")
}

pub fn on_costs(low: Percent, high: Percent) -> Range { Range { on: :costs, low, high } }

pub fn on_sales(low: Percent, high: Percent) -> Range { Range { on: :sales, low, high } }

pub const cost_plus = on_costs(5, 10)

// Where a company's two costs are in its `costs`, both here and in the random years.
pub const ordinary = 0
pub const marked = 1  // This one is passed_through through.

pub fn company(
  name: Str,
  range: Range?,
  costs: Str = "0",
  sales: Str = "0",
  passed_through: Str = "0",
) -> Company {
  Company {
    name,
    range,
    sales: [amount(sales)],
    costs: [
      Cost { amount: amount(costs) },
      Cost { amount: amount(passed_through), passed_through: true },
    ],
  }
}

// Each invoice is a seller, a buyer and an amount, and they're numbered from 1. A parent with no
// sales or costs is added, unless there is one.
pub fn year_of(companies: [Company], invoices: [(Str, Str, Str)], parent: Str = "Parent") -> Year {
  var year = Year {
    currency: "EUR",
    parent,
    rates: Map.of_pairs([("USD", 0.8), ("JPY", 0.006)]),
    companies,
  }

  if not companies.any(each => each.name == parent) { year.companies.push(company(parent, none)) }

  for at, (seller, buyer, billed) in invoices {
    year.invoices.push(Invoice { id: "{at + 1}", seller, buyer, amount: amount(billed) })
  }

  year
}

pub fn corrections_of(year: Year) -> List<Text> {
  true_up(year).corrections.map(each => "{each.reason} {each.seller}>{each.buyer} {each.amount}")
}

// These two give every company's final figure, in order of their names.
pub fn profits_of(year: Year) -> List<Text> {
  true_up(year).companies.map(each => "{each.name} {each.after.profit.number()}")
}

pub fn passed_through_of(year: Year) -> List<Text> {
  true_up(year).companies.map(each => "{each.name} {each.after.passed_through.number()}")
}

// Whether the year's one circle is solved.
pub fn is_solved(year: Year) -> Bool {
  [circle] = true_up(year).circles else panic("the year has one circle")
  circle.is_solved
}
