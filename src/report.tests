import ./intercompany { true_up }
import ./random/years { any_year, with_minimum, with_recharges }
import ./samples { amount, company, corrections_of, on_costs, year_of }
import ./year { Year }

test "a year that needs no corrections says so, and a missing margin is a dash" {
  expect text(true_up(year_of([], []))).lines() == [
    "Every company is within its range.",
    "",
    "Company  Range   Profit before  Margin  After others  Profit after  Margin",
    "Parent   parent           0.00       -             -          0.00       -",
  ]
}

test "recharge invoices are shown even if they're settled, without control characters" {
  var year =
    year_of([company("A\n", on_costs(5, 8))], [("A\n", "Parent", "1"), ("A\n", "Parent", "-1")])
  for edit invoice in year.invoices { invoice.recharge = true }
  expect text(true_up(year)).lines()[..5] == [
    "Every company is within its range.",
    "",
    "Recharged by  To      Due in EUR  Billed in EUR",
    "A\u{fffd}            Parent        0.00           0.00",
    "",
  ]

  year.invoices[1].amount.units = 100
  expect text(true_up(year)).lines()[1].ends_with("-2.00  recharge, 2 invoices")
}

test "a circle that wasn't solved is named, without its control characters" {
  year = year_of(["A\n", "B"].map(name => company(name, on_costs(5, 8), costs: "10")), [
    ("A\n", "B", "10"),
    ("B", "A\n", "10"),
  ])
  expect text(true_up(year)).lines().last()
    == "Prices kept, since no workable prices were found for this circle: A\u{fffd}, B"
}

test "the report names a circle in which changes shrink too slowly to come to rest" {
  at_cost = on_costs(0, 0)
  outcome = true_up(
    year_of(
      [company("A", at_cost, costs: "1000"), company("B", at_cost)],
      [("A", "B", "1000"), ("B", "A", "999"), ("B", "Parent", "1")],
    )
  )
  expect outcome.corrections.map(each => "{each.reason} {each.seller}>{each.buyer} {each.amount}")
    == ["balance A>Parent 999.00 EUR"]
  expect text(outcome).lines().last()
    == "Prices kept, since no workable prices were found for this circle: A, B"
}

test "whatever stops a circle from being solved, the report says only that" (seed: u64) {
  outcome = true_up(any_year(seed))
  lines = text(outcome).lines()
  for circle in outcome.circles {
    names = circle.companies.join(", ")
    expect lines.has("Solved together: {names}") == circle.is_solved
    expect lines.has("Prices kept, since no workable prices were found for this circle: {names}")
      != circle.is_solved
  }
}

test "the report counts the waived corrections, and gives the minimum" {
  var year = year_of([company("A", on_costs(5, 8), costs: "1000")], [("A", "Parent", "1000")])
  year.minimum = amount("1000")
  expect text(true_up(year), year.minimum).lines().filter(line => line.contains("minimum"))
    == ["Waived: 1 correction smaller than the minimum of 1,000.00 EUR"]
}

// The line about waived corrections, and the next.
fn waived_lines(year: Year) -> List<Text> {
  lines = text(true_up(year), year.minimum).lines()
  at = lines.find_where(line => line.starts_with("Waived")) else return []
  lines[at..at + 2].map(line => Text(line))
}

test "the report says that waived corrections are still billed, in balancing invoices" {
  var year = year_of(
    ["Hosting", "Support"].map(name => company(name, on_costs(5, 5), costs: "1010")),
    [("Hosting", "Parent", "1050"), ("Support", "Parent", "1050")],
  )
  year.minimum = amount("25")
  expect waived_lines(year) == [
    "Waived: 2 corrections smaller than the minimum of 25.00 EUR",
    "Settled with the parent instead, in 2 balancing invoices",
  ]

  // Support now has a balancing invoice too, but for want of any customer.
  year.invoices.truncate(1)
  expect corrections_of(year)
    == ["balance Hosting>Parent 10.50 EUR", "balance Support>Parent 1060.50 EUR"]
  expect true_up(year).waived.map(each => each.group_amount) == [amount("10.50")]
  expect waived_lines(year) == [
    "Waived: 1 correction smaller than the minimum of 25.00 EUR",
    "Settled with the parent instead, in 1 balancing invoice",
  ]
}

test "the report counts each seller with a waived correction that the parent balances" (seed: u64) {
  year = with_minimum(with_recharges(any_year(seed), seed), seed)
  outcome = true_up(year)
  balanced = outcome.companies.count(company => {
    prices =
      outcome.corrections.filter(each => each.reason == :price and each.seller == company.name)
    moved = company.after.profit.units - company.before_own.profit.units
    outcome.waived.any(each => each.seller == company.name)
      and moved != prices.sum(each => each.group_amount.units)
  })

  invoices = if balanced == 1 { "invoice" } else { "invoices" }
  expect waived_lines(year).is_empty() == outcome.waived.is_empty()
  if waived_lines(year) is [_, line] {
    expect line == "Settled with the parent instead, in {balanced} balancing {invoices}"
  }
}
