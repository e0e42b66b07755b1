// Worked cases of recharges.
import ./intercompany { true_up }
import ./outcome { Correction }
import ./samples { amount, company, on_costs, year_of }
import ./year { Invoice, Problem, Year }

// Positions in the year's companies.
const hosting = 0
const platform = 1
const support = 2
const holding = 3

// As it stands, this needs no corrections. Hosting earns 100, and Platform and Support 200 each.
fn plain_year() -> Year {
  companies = [
    company("Hosting", on_costs(5, 5), costs: "2000"),
    company("Platform", on_costs(10, 10), costs: "950"),
    company("Support", on_costs(10, 10), costs: "950"),
  ]
  var year = year_of(companies, [
    ("Hosting", "Platform", "1050"),
    ("Hosting", "Support", "1050"),
    ("Platform", "Holding", "2200"),
    ("Support", "Holding", "2200"),
  ])
  year.parent = "Holding"
  year.companies[holding].name = "Holding"
  year
}

// Recharge invoices are numbered from R-1.
fn add_recharge_invoice(edit year: Year, seller: Str, buyer: Str, billed: Str) {
  id = "R-{year.invoices.count(each => each.recharge) + 1}"
  year.invoices.push(Invoice { id, seller, buyer, amount: amount(billed), recharge: true })
}

fn corrections_of(year: Year) -> List<Text> {
  true_up(year).corrections.map(each => "{each.reason} {each.seller}>{each.buyer} {each.amount}")
}

fn recharges_of(year: Year) -> List<Text> {
  true_up(year).recharges.map(each => "{each.seller}>{each.buyer} {each.due}, {each.billed} billed")
}

// Those of Hosting, Platform and Support.
fn profits_of(year: Year) -> List<Text> {
  true_up(year).companies[1..].map(each => each.after.profit.number())
}

test "a year without the new fields has no recharges" {
  expect corrections_of(plain_year()) == []
  expect recharges_of(plain_year()) == []
  expect profits_of(plain_year()) == ["100.00", "200.00", "200.00"]
}

test "a recharge invoice with no cost behind it is credited, before ranges are tested" {
  var year = plain_year()
  add_recharge_invoice(edit year, "Hosting", "Support", "300")
  outcome = true_up(year)
  expect outcome.corrections == [
    Correction {
      seller: "Hosting",
      buyer: "Support",
      reason: :recharge,
      adjusted: none,
      amount: amount("-300"),
      group_amount: amount("-300"),
      corrects: ["R-1"],
    },
  ]
  expect recharges_of(year) == ["Hosting>Support 0.00 EUR, 300.00 EUR billed"]
  expect outcome.companies[1..].map(each => each.before.profit.number())
    == ["400.00", "200.00", "-100.00"]
  expect outcome.companies.all(each => each.before_own == each.after)
}

test "a recharge is in its invoices' currency if they share one, and else in the seller's" {
  (second, recharge) = each(("50 USD", "-150.00 USD"), ("40 EUR", "-20000 JPY"))
  var year = plain_year()
  year.companies[hosting].currency = "JPY"
  add_recharge_invoice(edit year, "Hosting", "Support", "50 USD")
  add_recharge_invoice(edit year, "Hosting", "Support", second)
  add_recharge_invoice(edit year, "Hosting", "Support", "50 USD")
  expect corrections_of(year) == ["recharge Hosting>Support {recharge}"]
  expect true_up(year).corrections[0].corrects == ["R-1", "R-2", "R-3"]
}

test "recharge invoices aren't prices" {
  var year = plain_year()
  year.companies[hosting].costs[0].amount = amount("2200")
  prices = true_up(year).corrections
  add_recharge_invoice(edit year, "Support", "Hosting", "10")
  add_recharge_invoice(edit year, "Hosting", "Platform", "5000 USD")
  expect corrections_of(year)[..2]
    == ["recharge Hosting>Platform -5000.00 USD", "recharge Support>Hosting -10.00 EUR"]
  expect true_up(year).corrections[2..] == prices
  expect true_up(year).circles == []
}

test "a recharge invoice is checked as any other is" {
  (buyer, id, problem) = each(
    ("Nobody", "R-1", Problem.unknown_company("Nobody")),
    ("Hosting", "R-1", Problem.invoice_to_self("Hosting", "R-1")),
    ("Support", "1", Problem.repeated_invoice("Hosting", "1")),
  )
  var year = plain_year()
  year.invoices.push(Invoice { id, seller: "Hosting", buyer, amount: amount("1"), recharge: true })
  expect refusal_of(year) == "{problem}"
}

fn refusal_of(year: Year) -> Text? {
  _ = true_up(year) catch e { return "{e}" }
  none
}
