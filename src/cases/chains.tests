// Worked cases of single companies, and of chains of suppliers and customers.
import ../intercompany { true_up }
import ../money
import ../samples { company, corrections_of, cost_plus, on_costs, on_sales, profits_of, year_of }

test "a company within its range is left alone" {
  billed = each("1050", "1075", "1100")
  year = year_of([company("A", cost_plus, costs: "1000")], [("A", "Parent", billed)])
  expect corrections_of(year) == []
}

test "an adjustment is followed down a chain, suppliers first" {
  // B starts at 5%, and only Z's correction takes it out of its range.
  year = year_of(
    [company("B", cost_plus, costs: "1000"), company("Z", cost_plus, costs: "1200")],
    [("B", "Parent", "2100"), ("Z", "B", "1000")],
  )
  expect corrections_of(year) == ["price Z>B 260.00 EUR", "price B>Parent 273.00 EUR"]
  expect profits_of(year) == ["B 113.00", "Parent -2373.00", "Z 60.00"]

  b = true_up(year).companies[0]
  expect (b.before.margin, b.before_own.margin, b.after.margin) == (5, -7.0796, 5)
}

test "a customer that a correction leaves or brings within its range absorbs it" {
  year = year_of(
    [company("A", cost_plus, costs: "1000"), company("B", cost_plus, costs: "1000")],
    [("A", "B", "1000"), ("B", "Parent", each("2200", "2250"))],
  )
  expect corrections_of(year) == ["price A>B 50.00 EUR"]
}

test "a customer is credited no more than it was billed, and the parent takes the rest" {
  // A refund leaves A with more profit than sales.
  (sales, balance) = each(("0", "-400.00"), ("1500", "-1900.00"))
  year = year_of(
    [
      company("A", cost_plus, costs: "-400", sales: sales),
      company("B", on_sales(0, 99), costs: "50", sales: "200"),
    ],
    [("A", "B", "100")],
  )
  expect corrections_of(year) == ["price A>B -100.00 EUR", "balance A>Parent {balance} EUR"]
}

test "a credit note to a buyer with no invoices falls on the other customers" {
  year = year_of(
    [
      company("Hosting", on_costs(5, 5), costs: "10000"),
      company("Platform", on_costs(10, 10)),
      company("Support", on_costs(10, 10)),
    ],
    [
      ("Hosting", "Platform", "10500"),
      ("Hosting", "Support", "-5000"),
      ("Platform", "Holding", "11550"),
    ],
    parent: "Holding",
  )
  expect corrections_of(year) == [
    "price Hosting>Platform 5000.00 EUR",
    "price Platform>Holding 5500.00 EUR",
    "balance Support>Holding -5000.00 EUR",
  ]
  expect profits_of(year)[1..] == ["Hosting 500.00", "Platform 1550.00", "Support 0.00"]
}

test "the parent's own prices stay as they are" {
  year = year_of(
    [company("A", cost_plus, costs: "900")],
    [("Parent", "A", "100"), ("A", "Parent", "1000")],
  )
  expect corrections_of(year) == ["price A>Parent 50.00 EUR"]
}

test "a parent by itself needs no corrections" { expect corrections_of(year_of([], [])) == [] }

test "an adjustment that overflows is refused" {
  year = year_of([company("A", cost_plus, costs: "1e16")], [("A", "Parent", "1")])
  expect true_up(year) fails money.TooLarge {}
}
