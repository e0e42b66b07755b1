// Worked cases of recharges.
import ../intercompany { true_up }
import ../outcome { Correction }
import ../samples {
  amount, company, corrections_of, on_costs, ordinary, passed_through_of, profits_of, year_of,
}
import ../year { Cost, Invoice, Problem, Year }

// Positions in the year's companies.
const hosting = 0
const platform = 1
const support = 2
const holding = 3

// As it stands, this needs no corrections. Hosting earns 100, and Platform and Support 200 each.
fn year_within_range() -> Year {
  companies = [
    company("Hosting", on_costs(5, 5), costs: "2000"),
    company("Platform", on_costs(10, 10), costs: "950"),
    company("Support", on_costs(10, 10), costs: "950"),
  ]
  year_of(
    companies,
    [
      ("Hosting", "Platform", "1050"),
      ("Hosting", "Support", "1050"),
      ("Platform", "Holding", "2200"),
      ("Support", "Holding", "2200"),
    ],
    parent: "Holding",
  )
}

// Holding bills Support 500, in place of as much of Support's own costs.
fn year_in_which_holding_bills_support() -> Year {
  var year = year_within_range()
  year.companies[support].costs[ordinary].amount = amount("450")
  year.invoices.push(Invoice {
    id: "5",
    seller: "Holding",
    buyer: "Support",
    amount: amount("500"),
  })

  year
}

fn ordinary_cost(paid: Str, on_behalf_of: Text?, via: [Text] = []) -> Cost {
  Cost { amount: amount(paid), on_behalf_of, via }
}

fn marked_cost(paid: Str, on_behalf_of: Text?, via: [Text] = []) -> Cost {
  Cost { ..ordinary_cost(paid, on_behalf_of, via), passed_through: true }
}

// Recharge invoices are numbered from R-1.
fn add_recharge_invoice(edit year: Year, seller: Str, buyer: Str, billed: Str) {
  id = "R-{year.invoices.count(each => each.recharge) + 1}"
  year.invoices.push(Invoice { id, seller, buyer, amount: amount(billed), recharge: true })
}

fn recharges_of(year: Year) -> List<Text> {
  true_up(year).recharges.map(each => "{each.seller}>{each.buyer} {each.due}, {each.billed} billed")
}

test "a year with no cost on another's behalf and no recharge invoice has no recharges" {
  expect corrections_of(year_within_range()) == []
  expect recharges_of(year_within_range()) == []
  expect profits_of(year_within_range())[1..]
    == ["Hosting 100.00", "Platform 200.00", "Support 200.00"]
}

test "a recharge invoice with no cost behind it is credited, before ranges are tested" {
  var year = year_within_range()
  add_recharge_invoice(edit year, "Hosting", "Support", "300")
  outcome = true_up(year)
  expect outcome.corrections == [
    Correction {
      seller: "Hosting",
      buyer: "Support",
      reason: :recharge,
      adjusted: none,
      amount: amount("-300"),
      group_amount: amount("-300"),
      corrects: ["R-1"],
    },
  ]
  expect recharges_of(year) == ["Hosting>Support 0.00 EUR, 300.00 EUR billed"]
  expect outcome.companies[1..].map(each => each.before.profit.number())
    == ["400.00", "200.00", "-100.00"]
  expect outcome.companies.all(each => each.before_own == each.after)
}

test "a recharge is in its invoices' currency if they share one, and else in the seller's" {
  (second, recharge) = each(("50 USD", "-150.00 USD"), ("40 EUR", "-20000 JPY"))
  var year = year_within_range()
  year.companies[hosting].currency = "JPY"
  add_recharge_invoice(edit year, "Hosting", "Support", "50 USD")
  add_recharge_invoice(edit year, "Hosting", "Support", second)
  add_recharge_invoice(edit year, "Hosting", "Support", "50 USD")
  expect corrections_of(year) == ["recharge Hosting>Support {recharge}"]
  expect true_up(year).corrections[0].corrects == ["R-1", "R-2", "R-3"]
}

test "recharge invoices aren't prices" {
  var year = year_within_range()
  year.companies[hosting].costs[ordinary].amount = amount("2200")
  prices = true_up(year).corrections
  add_recharge_invoice(edit year, "Support", "Hosting", "10")
  add_recharge_invoice(edit year, "Hosting", "Platform", "5000 USD")
  expect corrections_of(year)[..2]
    == ["recharge Hosting>Platform -5000.00 USD", "recharge Support>Hosting -10.00 EUR"]
  expect true_up(year).corrections[2..] == prices
  expect true_up(year).circles == []
}

test "a recharge invoice is checked as any other is" {
  (buyer, id, problem) = each(
    ("Nobody", "R-1", Problem.unknown_company("Nobody")),
    ("Hosting", "R-1", Problem.invoice_to_self("Hosting", "R-1")),
    ("Support", "1", Problem.repeated_invoice("Hosting", "1")),
  )
  var year = year_within_range()
  year.invoices.push(Invoice { id, seller: "Hosting", buyer, amount: amount("1"), recharge: true })
  expect refusal_of(year) == "{problem}"
}

fn refusal_of(year: Year) -> Text? {
  _ = true_up(year) catch e { return "{e}" }
  none
}

test "a marked cost is recharged to the company that it's for, and followed from there" {
  var year = year_within_range()
  year.companies[hosting].costs.push(marked_cost("3000", "Platform"))
  expect corrections_of(year)
    == ["recharge Hosting>Platform 3000.00 EUR", "price Platform>Holding 3000.00 EUR"]
  expect passed_through_of(year)
    == ["Holding 0.00", "Hosting 3000.00", "Platform 3000.00", "Support 0.00"]
  expect profits_of(year)[1..] == ["Hosting 100.00", "Platform 200.00", "Support 200.00"]
}

test "an unmarked cost is ordinary where it's recharged to, and only what's unbilled is recharged" {
  var year = year_within_range()
  year.companies[hosting].costs[ordinary].amount = amount("2200")
  year.companies[hosting].costs.push(ordinary_cost("3000", "Platform"))
  add_recharge_invoice(edit year, "Hosting", "Platform", "2400")
  expect corrections_of(year) == [
    "recharge Hosting>Platform 600.00 EUR",
    "price Hosting>Platform 105.00 EUR",
    "price Hosting>Support 105.00 EUR",
    "price Platform>Holding 3415.50 EUR",
    "price Support>Holding 115.50 EUR",
  ]
  expect true_up(year).corrections.map(each => each.corrects)
    == [["R-1"], ["1"], ["2"], ["3"], ["4"]]
  expect profits_of(year)[1..] == ["Hosting 110.00", "Platform 510.50", "Support 210.50"]
  expect passed_through_of(year)
    == ["Holding 0.00", "Hosting 3000.00", "Platform 0.00", "Support 0.00"]
  expect recharges_of(year) == ["Hosting>Platform 3000.00 EUR, 2400.00 EUR billed"]
}

test "a cost that's billed through the parent isn't marked up, or spread over its customers" {
  var year = year_in_which_holding_bills_support()
  year.companies[hosting].costs.push(marked_cost("1000", "Platform", via: ["Holding"]))
  add_recharge_invoice(edit year, "Hosting", "Holding", "1000")
  add_recharge_invoice(edit year, "Holding", "Platform", "1200")
  expect corrections_of(year)
    == ["recharge Holding>Platform -200.00 EUR", "price Platform>Holding 1000.00 EUR"]
  expect passed_through_of(year)
    == ["Holding 1000.00", "Hosting 1000.00", "Platform 1000.00", "Support 0.00"]
  expect profits_of(year)[1..] == ["Hosting 100.00", "Platform 200.00", "Support 200.00"]
  expect recharges_of(year) == [
    "Holding>Platform 1000.00 EUR, 1200.00 EUR billed",
    "Hosting>Holding 1000.00 EUR, 1000.00 EUR billed",
  ]
}

test "a recharge is due even if everyone is within range" {
  var year = year_within_range()
  year.companies[hosting].range = on_costs(5, 8)
  for at in [platform, support] { year.companies[at].range = on_costs(10, 14) }
  for at, billed in ["1080", "1080", "2260", "2260"] { year.invoices[at].amount = amount(billed) }
  year.companies[hosting].costs.push(ordinary_cost("20", "Support"))
  expect corrections_of(year) == ["recharge Hosting>Support 20.00 EUR"]
  expect profits_of(year)[1..] == ["Hosting 160.00", "Platform 230.00", "Support 210.00"]
  expect true_up(year).companies[1].after.margin == 8
}

test "a refund on a company's behalf is credited in full, however little was billed" {
  var year = year_within_range()
  year.companies[hosting].costs.push(marked_cost("-2000", "Platform"))
  expect corrections_of(year)
    == ["recharge Hosting>Platform -2000.00 EUR", "price Platform>Holding -2000.00 EUR"]
  expect passed_through_of(year)
    == ["Holding 0.00", "Hosting -2000.00", "Platform -2000.00", "Support 0.00"]
  expect profits_of(year)[1..] == ["Hosting 100.00", "Platform 200.00", "Support 200.00"]
}

test "a recharge to a supplier makes no circle" {
  var year = year_within_range()
  year.companies[platform].costs.push(marked_cost("1000 USD", "Hosting"))
  add_recharge_invoice(edit year, "Platform", "Hosting", "250 USD")
  expect corrections_of(year) == [
    "recharge Platform>Hosting 750.00 USD",
    "price Hosting>Platform 400.00 EUR",
    "price Hosting>Support 400.00 EUR",
    "price Platform>Holding 400.00 EUR",
    "price Support>Holding 400.00 EUR",
  ]
  expect true_up(year).corrections[0].group_amount == amount("600")
  expect true_up(year).circles == []
  expect passed_through_of(year)
    == ["Holding 0.00", "Hosting 800.00", "Platform 1200.00", "Support 400.00"]
  expect profits_of(year)[1..] == ["Hosting 100.00", "Platform 200.00", "Support 200.00"]
}

test "a cost that's for the parent ends there, as if it were unmarked" {
  var year = year_in_which_holding_bills_support()
  year.companies[hosting].costs.push(marked_cost("700", "Holding"))
  add_recharge_invoice(edit year, "Hosting", "Support", "300")
  expect corrections_of(year)
    == ["recharge Hosting>Holding 700.00 EUR", "recharge Hosting>Support -300.00 EUR"]
  expect passed_through_of(year)
    == ["Holding 0.00", "Hosting 700.00", "Platform 0.00", "Support 0.00"]
  expect profits_of(year)[1..] == ["Hosting 100.00", "Platform 200.00", "Support 200.00"]
}

test "recharges in opposite directions aren't netted, and a pair is listed even if nothing is due" {
  var year = year_within_range()
  year.companies[support].costs.push(ordinary_cost("50", "Platform"))
  year.companies[platform].costs.push(ordinary_cost("50", "Support"))
  year.companies[holding].costs = [marked_cost("9", "Support"), marked_cost("-9", "Support")]
  expect corrections_of(year) == [
    "recharge Platform>Support 50.00 EUR",
    "recharge Support>Platform 50.00 EUR",
    "price Platform>Holding 55.00 EUR",
    "price Support>Holding 55.00 EUR",
  ]
  expect recharges_of(year)[0] == "Holding>Support 0.00 EUR, 0.00 EUR billed"
}

test "a cost whose way is faulty is refused, naming the company" {
  twice = "is there twice among the payer, via and on_behalf_of of a cost that Hosting paid"
  (cost, message) = each(
    (ordinary_cost("1", "Nobody"), "Nobody isn't one of the companies"),
    (ordinary_cost("1", "Platform", via: ["Nobody"]), "Nobody isn't one of the companies"),
    (ordinary_cost("1", "Hosting"), "Hosting {twice}"),
    (ordinary_cost("1", "Platform", via: ["Holding", "Platform"]), "Platform {twice}"),
    (ordinary_cost("1", "Platform", via: ["Holding", "Support", "Holding"]), "Holding {twice}"),
    (ordinary_cost("1", none, via: ["Holding"]), "Hosting has a cost with via but no on_behalf_of"),
  )
  var year = year_within_range()
  year.companies[hosting].costs.push(cost)
  expect refusal_of(year) == message
}

test "a year is refused if the costs that are recharged through a company add up to too much" {
  var year = year_within_range()
  year.companies[hosting].costs.push(ordinary_cost("6e15", "Support", via: ["Platform"]))
  year.companies[holding].costs.push(ordinary_cost("6e15", "Hosting", via: ["Platform", "Support"]))
  expect refusal_of(year) == "an amount, a total or a margin is too large to work with"
}
