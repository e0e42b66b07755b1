import ./outcome { Circle }
import ./samples {
  amount, company, corrections_of, cost_plus, on_costs, on_sales, passed_through_of, profits_of,
  year_of,
}
import ./year { Company }

test "a company within its range is left alone" {
  billed = each("1050", "1075", "1100")
  year = year_of([company("A", cost_plus, costs: "1000")], [("A", "Parent", billed)])
  expect corrections_of(year) == []
}

test "an adjustment is followed down a chain, suppliers first" {
  // B starts at 5%, and only Z's correction takes it out of its range.
  year = year_of(
    [company("B", cost_plus, costs: "1000"), company("Z", cost_plus, costs: "1200")],
    [("B", "Parent", "2100"), ("Z", "B", "1000")],
  )
  expect corrections_of(year) == ["price Z>B 260.00 EUR", "price B>Parent 273.00 EUR"]
  expect profits_of(year) == ["B 113.00", "Parent -2373.00", "Z 60.00"]

  b = true_up(year).companies[0]
  expect (b.before.margin, b.before_own.margin, b.after.margin) == (5, -7.0796, 5)
}

test "a customer that a correction leaves or brings within its range absorbs it" {
  year = year_of(
    [company("A", cost_plus, costs: "1000"), company("B", cost_plus, costs: "1000")],
    [("A", "B", "1000"), ("B", "Parent", each("2200", "2250"))],
  )
  expect corrections_of(year) == ["price A>B 50.00 EUR"]
}

test "customers share an adjustment by what they were billed, each in its invoices' currency" {
  year = year_of(
    [company("A", cost_plus, costs: "1000"), company("B", on_sales(0, 50), sales: "1000")],
    [("A", "B", "500 USD"), ("A", "Parent", "50000 JPY"), ("A", "B", "250 USD")],
  )
  expect corrections_of(year) == ["price A>B 125.00 USD", "price A>Parent 8333 JPY"]
  expect true_up(year).corrections[0] == Correction {
    seller: "A",
    buyer: "B",
    reason: :price,
    adjusted: "A",
    amount: amount("125 USD"),
    group_amount: amount("100"),
    corrects: ["1", "3"],
  }
}

test "a reseller with no internal customers is balanced by the parent, in its own currency" {
  reseller = Company { ..company("R", on_sales(2, 4), sales: "1000"), currency: "USD" }
  year = year_of([company("A", cost_plus, costs: "1000"), reseller], [("A", "R", "970")])
  expect corrections_of(year) == ["price A>R 80.00 EUR", "balance Parent>R -87.50 USD"]
  expect profits_of(year) == ["A 50.00", "Parent -70.00", "R 20.00"]
}

test "a customer is credited no more than it was billed, and the parent takes the rest" {
  // A refund leaves A with more profit than sales.
  (sales, balance) = each(("0", "-400.00"), ("1500", "-1900.00"))
  year = year_of(
    [
      company("A", cost_plus, costs: "-400", sales: sales),
      company("B", on_sales(0, 99), costs: "50", sales: "200"),
    ],
    [("A", "B", "100")],
  )
  expect corrections_of(year) == ["price A>B -100.00 EUR", "balance A>Parent {balance} EUR"]
}

test "nor does rounding credit it more in its invoices' currency" {
  // These are worth 74.08 and 0.03 EUR, which convert back to 12347 and 5 JPY.
  (invoices, credit) =
    each((["12346 JPY", "0 JPY", "0 JPY"], "-12346"), (["1 JPY", "1 JPY", "1 JPY"], "-3"))
  year = year_of([company("A", cost_plus)], invoices.map(yen => ("A", "Parent", yen)))
  expect corrections_of(year) == ["price A>Parent {credit} JPY"]
}

test "the cent that cancelled invoices leave is balanced, and not credited" {
  invoices = ["1 JPY", "1 JPY", "-2 JPY"]
  year = year_of([company("A", cost_plus)], invoices.map(yen => ("A", "Parent", yen)))
  expect corrections_of(year) == ["balance A>Parent -0.01 EUR"]
}

test "the parent's own prices stay as they are" {
  year = year_of(
    [company("A", cost_plus, costs: "900")],
    [("Parent", "A", "100"), ("A", "Parent", "1000")],
  )
  expect corrections_of(year) == ["price A>Parent 50.00 EUR"]
}

test "a company earns nothing on its passed-through costs" {
  year =
    year_of([company("A", cost_plus, costs: "1000", passed: "4000")], [("A", "Parent", "5000")])
  expect corrections_of(year) == ["price A>Parent 50.00 EUR"]
}

test "a parent by itself needs no corrections" { expect corrections_of(year_of([], [])) == [] }

test "an adjustment that overflows is refused" {
  year = year_of([company("A", cost_plus, costs: "1e16")], [("A", "Parent", "1")])
  expect true_up(year) fails money.TooLarge {}
}

test "a passed-through cost earns no markup down the chain, even if it's over budget" {
  (passed, parent) = each(("4000", "-6152.50"), ("4500", "-6652.50"), ("3000", "-5152.50"))
  year = year_of(
    [
      company("A", on_costs(5, 5), costs: "1000", passed: passed),
      company("B", on_costs(5, 5), costs: "1000"),
    ],
    [("A", "B", "5000"), ("B", "Parent", "6000")],
  )
  expect profits_of(year) == ["A 50.00", "B 102.50", "Parent {parent}"]
}

test "passed-through costs are spread over outside sales too" {
  year = year_of(
    [company("A", cost_plus, sales: "300", passed: "200"), company("B", cost_plus)],
    [("A", "B", "100")],
  )
  expect true_up(year).companies[1].after.passed_through == amount("50")

  // B still pays for its part, though A has too much profit.
  expect corrections_of(year)[0] == "price A>B -50.00 EUR"
}

test "the parent's passed-through costs are followed, up to what it billed" {
  (passed, reached) = each(("60", "60"), ("500", "100"))
  year = year_of(
    [company("A", cost_plus), company("Parent", none, passed: passed)],
    [("Parent", "A", "100"), ("A", "Parent", "100")],
  )
  expect true_up(year).companies[0].after.passed_through == amount(reached)
}

test "a passed-through cost earns nothing as it goes round a circle" {
  year = year_of(
    [company("A", cost_plus, passed: "900"), company("B", cost_plus)],
    [("A", "B", "100"), ("A", "Parent", "100"), ("B", "A", "25"), ("B", "Parent", "25")],
  )
  expect profits_of(year) == ["A 0.00", "B 0.00", "Parent -900.00"]
  expect true_up(year).companies.map(each => each.after.passed_through.number())
    == ["1200.00", "600.00", "0.00"]
}

test "nor does it in a circle that it can never leave" {
  year = year_of(
    [company("A", cost_plus, passed: "900"), company("B", cost_plus)],
    [("A", "B", "1000"), ("B", "A", "1000")],
  )
  expect corrections_of(year) == ["balance A>Parent 900.00 EUR"]
  expect profits_of(year) == ["A 0.00", "B 0.00", "Parent -900.00"]
}

test "even if a range that allows a loss would let that circle's prices come to rest" {
  // B's markup would otherwise be earned on the 7,500 that A charged it to recover the 900.
  year = year_of(
    [company("A", on_costs(-20, 0), passed: "900"), company("B", on_costs(10, 10))],
    [("A", "B", "1000"), ("B", "A", "1000")],
  )
  expect true_up(year).circles == [Circle { companies: ["A", "B"], is_solved: false }]
  expect corrections_of(year) == ["balance A>Parent 900.00 EUR"]
  expect profits_of(year) == ["A 0.00", "B 0.00", "Parent -900.00"]
}

test "where they can hardly leave a circle, only its companies' other costs are marked up" {
  year = year_of(
    [company("A", cost_plus, costs: "100", passed: "900"), company("B", cost_plus, costs: "200")],
    [("A", "B", "1000"), ("B", "A", "1000"), ("B", "Parent", "0.01")],
  )

  // A cent of B's 1000 goes to the parent, so a cent of what it billed A is for its other costs.
  expect true_up(year).companies.map(each => each.after.passed_through.number())
    == ["1899.99", "1000.00", "0.00"]
  expect profits_of(year) == ["A 5.01", "B 10.00", "Parent -1215.01"]
}

test "a company in such a circle passes on no more than it has, however much it billed" {
  // A has its own cent, and at most the 100 that B billed it. B earns 5% on all the rest.
  year = year_of(
    [
      company("A", cost_plus, costs: "100000", passed: "0.01"),
      company("B", cost_plus, costs: "200"),
    ],
    [("A", "B", "106000"), ("B", "A", "100")],
  )
  expect true_up(year).companies.map(each => each.after.passed_through.number())
    == ["100.01", "100.01", "0.00"]
  expect profits_of(year) == ["A 5899.99", "B 5305.00", "Parent -111405.00"]
}

test "such a circle still counts as solved if none of its prices has to change" {
  year = year_of(
    [company("A", cost_plus, costs: "-900", passed: "900"), company("B", cost_plus)],
    [("A", "B", "1000"), ("B", "A", "1000")],
  )
  expect true_up(year).circles == [Circle { companies: ["A", "B"], is_solved: true }]
  expect corrections_of(year) == []
}

test "a circle that keeps its prices passes on no more than it billed" {
  // C paid B 20, so it still has its own 500 to earn on, and its 30 is within its range.
  year = year_of(
    [
      company("A", cost_plus, costs: "100", passed: "900"),
      company("B", cost_plus, costs: "200"),
      company("C", cost_plus, costs: "500"),
    ],
    [("A", "B", "1000"), ("B", "A", "980"), ("B", "C", "20"), ("C", "Parent", "550")],
  )
  outcome = true_up(year)
  expect outcome.circles == [Circle { companies: ["A", "B"], is_solved: false }]
  expect profits_of(year) == ["A 5.00", "B 10.00", "C 30.00", "Parent -1745.00"]
  expect corrections_of(year) == ["balance A>Parent 985.00 EUR", "balance B>Parent 210.00 EUR"]
  expect outcome.companies.map(each => each.after.passed_through.number())
    == ["1880.00", "1000.00", "20.00", "0.00"]
}

test "nor more than it has, though that takes hundreds of rounds to find" {
  // 500 is all that there is, and the quarter is from rounding.
  range = on_costs(5, 8)
  year = year_of(
    [
      company("A", range, costs: "100"),
      company("B", range, costs: "200"),
      company("C", range, passed: "500"),
    ],
    [("A", "B", "1000"), ("B", "A", "980"), ("B", "C", "20"), ("C", "A", "10")],
  )
  expect true_up(year).circles == [Circle { companies: ["A", "B", "C"], is_solved: false }]
  expect corrections_of(year)
    == ["balance A>Parent 119.49 EUR", "balance B>Parent 234.99 EUR", "balance C>Parent 510.50 EUR"]
  expect passed_through_of(year)[..2] == ["A 500.25", "B 500.25"]
  expect profits_of(year)[..2] == ["A 29.49", "B 34.99"]
}

test "the amounts fall for all of 10,000 rounds, and then stay where they are" {
  // B passes two cents on to C, which passes one on to A. So every two rounds take a cent off both
  // A's amount and B's.
  year = year_of(
    [company("A", cost_plus), company("B", cost_plus), company("C", cost_plus, passed: "500")],
    [("A", "B", "1000"), ("B", "A", "999.98"), ("B", "C", "0.02"), ("C", "A", "0.01")],
  )
  expect passed_through_of(year)[..2] == ["A 949.99", "B 950.00"]
}

const hosting_range = on_costs(5, 8)
const platform_range = on_costs(10, 14)
const shop_range = on_sales(2, 4)

fn year_with_passed_through(passed: Str) -> Year {
  year_of(
    [
      company("Hosting", hosting_range, costs: "1000", sales: "2525", passed: passed),
      company("Platform", platform_range, costs: "1000"),
    ],
    [("Hosting", "Platform", "2525"), ("Platform", "Parent", "3677.50")],
  )
}

test "a passed-through cost earns no markup when its supplier also sells outside" {
  expect corrections_of(year_with_passed_through("4000")) == []
  expect profits_of(year_with_passed_through("4000"))
    == ["Hosting 50.00", "Parent -3677.50", "Platform 152.50"]

  year = year_with_passed_through("5000")
  expect profits_of(year) == ["Hosting 50.00", "Parent -4677.50", "Platform 152.50"]
  expect corrections_of(year) == [
    "price Hosting>Platform 500.00 EUR",
    "price Platform>Parent 500.00 EUR",
    "balance Hosting>Parent 500.00 EUR",
  ]
}

test "nobody earns anything if the only cost is passed through" {
  year = year_of(
    [
      company("Hosting", hosting_range, sales: "500", passed: "1200"),
      company("Platform", platform_range),
    ],
    [("Hosting", "Platform", "500"), ("Platform", "Parent", "500")],
  )
  expect profits_of(year) == ["Hosting 0.00", "Parent -700.00", "Platform 0.00"]
  expect corrections_of(year) == [
    "price Hosting>Platform 100.00 EUR",
    "price Platform>Parent 100.00 EUR",
    "balance Hosting>Parent 100.00 EUR",
  ]
}

// Hosting has costs of 1000 and bills Platform, which has costs of 1000 and bills the parent.
fn hosting_chain(outside_sales: Str, to_platform: Str, to_parent: Str) -> Year {
  year_of(
    [
      company("Hosting", hosting_range, costs: "1000", sales: outside_sales),
      company("Platform", platform_range, costs: "1000"),
    ],
    [("Hosting", "Platform", to_platform), ("Platform", "Parent", to_parent)],
  )
}

test "internal customers get only their part of a credit" {
  year = hosting_chain("900", "300", "1430")
  expect corrections_of(year)
    == ["price Hosting>Platform -30.00 EUR", "balance Hosting>Parent -90.00 EUR"]
  expect profits_of(year) == ["Hosting 80.00", "Parent -1340.00", "Platform 160.00"]
}

test "their part is to the nearest cent, and the parent takes what's left" {
  // Hosting is a cent short, and Platform's part of that is just under or just over half.
  expect corrections_of(hosting_chain("525", "524.99", "1700"))
    == ["balance Hosting>Parent 0.01 EUR"]
  expect corrections_of(hosting_chain("524.99", "525", "1700"))
    == ["price Hosting>Platform 0.01 EUR"]
}

test "outside sales that add up to less than nothing count as none" {
  expect corrections_of(hosting_chain("-100", "1000", "2200"))
    == ["price Hosting>Platform 150.00 EUR", "price Platform>Parent 165.00 EUR"]
}

test "with a margin on sales, their part is of the whole price change" {
  year = year_of(
    [
      company("Shop", shop_range, costs: "9800", sales: "8550"),
      company("Platform", platform_range, costs: "1000"),
    ],
    [("Shop", "Platform", "950"), ("Platform", "Parent", "2220")],
  )
  expect corrections_of(year)
    == ["price Shop>Platform 50.00 EUR", "balance Parent>Shop -441.00 EUR"]
  expect profits_of(year) == ["Parent -2661.00", "Platform 220.00", "Shop 191.00"]
}

test "a circle through a company that sells mostly outside is solved" {
  year = year_of(
    [
      company("Hosting", hosting_range, costs: "1000000"),
      company("Shop", shop_range, costs: "1000000", sales: "2000000"),
    ],
    [("Hosting", "Shop", "950000"), ("Shop", "Hosting", "1000")],
  )
  outcome = true_up(year)
  expect outcome.circles == [Circle { companies: ["Hosting", "Shop"], is_solved: true }]
  expect corrections_of(year) == [
    "price Hosting>Shop 101098.26 EUR",
    "price Shop>Hosting 45.96 EUR",
    "balance Parent>Shop -90073.22 EUR",
  ]
  expect (outcome.companies[0].after.margin, outcome.companies[2].after.margin) == (5, 2)
}

test "a whole price change may be too large to book, if the customers' part isn't" {
  // A's sales would have to reach 10^17, and the parent's part of that is a thousandth.
  year = year_of(
    [company("A", on_sales(99, 99), costs: "1e15", sales: "999e12")],
    [("A", "Parent", "1e12")],
  )
  expect corrections_of(year)[0] == "price A>Parent 99000000000000.00 EUR"
}
