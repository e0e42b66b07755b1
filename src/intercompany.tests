import ./samples { amount, company, on_costs, on_sales, year_of }
import ./year { Company }

const cost_plus = on_costs(5, 10)

fn corrections_of(year: Year) -> List<Text> {
  true_up(year).corrections.map(each => "{each.reason} {each.seller}>{each.buyer} {each.amount}")
}

fn profits_of(year: Year) -> List<Text> {
  true_up(year).companies.map(each => "{each.name} {each.after.profit.number()}")
}

test "a company within its range is left alone" {
  billed = each("1050", "1075", "1100")
  year = year_of([company("A", cost_plus, costs: "1000")], [("A", "Parent", billed)])
  expect corrections_of(year) == []
}

test "an adjustment is followed down a chain, suppliers first" {
  // B starts at 5%, and only Z's correction takes it out of its range.
  year = year_of(
    [company("B", cost_plus, costs: "1000"), company("Z", cost_plus, costs: "1200")],
    [("B", "Parent", "2100"), ("Z", "B", "1000")],
  )
  expect corrections_of(year) == ["price Z>B 260.00 EUR", "price B>Parent 273.00 EUR"]
  expect profits_of(year) == ["B 113.00", "Parent -2373.00", "Z 60.00"]

  b = true_up(year).companies[0]
  expect (b.before.margin, b.before_own.margin, b.after.margin) == (5, -7.0796, 5)
}

test "a customer that a correction leaves or brings within its range absorbs it" {
  year = year_of(
    [company("A", cost_plus, costs: "1000"), company("B", cost_plus, costs: "1000")],
    [("A", "B", "1000"), ("B", "Parent", each("2200", "2250"))],
  )
  expect corrections_of(year) == ["price A>B 50.00 EUR"]
}

test "customers share an adjustment by what they were billed, each in its invoices' currency" {
  year = year_of(
    [company("A", cost_plus, costs: "1000"), company("B", on_sales(0, 50), sales: "1000")],
    [("A", "B", "500 USD"), ("A", "Parent", "50000 JPY"), ("A", "B", "250 USD")],
  )
  expect corrections_of(year) == ["price A>B 125.00 USD", "price A>Parent 8333 JPY"]
  expect true_up(year).corrections[0] == Correction {
    seller: "A",
    buyer: "B",
    reason: :price,
    adjusted: "A",
    amount: amount("125 USD"),
    group_amount: amount("100"),
    corrects: ["1", "3"],
  }
}

test "a reseller with no internal customers is balanced by the parent, in its own currency" {
  reseller = Company { ..company("R", on_sales(2, 4), sales: "1000"), currency: "USD" }
  year = year_of([company("A", cost_plus, costs: "1000"), reseller], [("A", "R", "970")])
  expect corrections_of(year) == ["price A>R 80.00 EUR", "balance Parent>R -87.50 USD"]
  expect profits_of(year) == ["A 50.00", "Parent -70.00", "R 20.00"]
}

test "a customer is credited no more than it was billed, and the parent takes the rest" {
  year = year_of(
    [
      company("A", cost_plus, costs: "1000", sales: "1500"),
      company("B", on_sales(0, 99), costs: "50", sales: "200"),
    ],
    [("A", "B", "100")],
  )
  expect corrections_of(year) == ["price A>B -100.00 EUR", "balance A>Parent -400.00 EUR"]
}

test "the parent's own prices stay as they are" {
  year = year_of(
    [company("A", cost_plus, costs: "900")],
    [("Parent", "A", "100"), ("A", "Parent", "1000")],
  )
  expect corrections_of(year) == ["price A>Parent 50.00 EUR"]
}

test "a company earns nothing on its passed-through costs" {
  year =
    year_of([company("A", cost_plus, costs: "1000", passed: "4000")], [("A", "Parent", "5000")])
  expect corrections_of(year) == ["price A>Parent 50.00 EUR"]
}

test "a parent by itself needs no corrections" { expect corrections_of(year_of([], [])) == [] }

test "an adjustment that overflows is refused" {
  year = year_of([company("A", cost_plus, costs: "1e16")], [("A", "Parent", "1")])
  expect true_up(year) fails money.TooLarge {}
}
