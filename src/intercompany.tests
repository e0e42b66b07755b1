import ./outcome { Circle }
import ./samples {
  amount, company, corrections_of, on_costs, on_sales, passed_through_of, profits_of, year_of,
}
import ./year { Company }
import ./margins

const cost_plus = on_costs(5, 10)

test "a company within its range is left alone" {
  billed = each("1050", "1075", "1100")
  year = year_of([company("A", cost_plus, costs: "1000")], [("A", "Parent", billed)])
  expect corrections_of(year) == []
}

test "an adjustment is followed down a chain, suppliers first" {
  // B starts at 5%, and only Z's correction takes it out of its range.
  year = year_of(
    [company("B", cost_plus, costs: "1000"), company("Z", cost_plus, costs: "1200")],
    [("B", "Parent", "2100"), ("Z", "B", "1000")],
  )
  expect corrections_of(year) == ["price Z>B 260.00 EUR", "price B>Parent 273.00 EUR"]
  expect profits_of(year) == ["B 113.00", "Parent -2373.00", "Z 60.00"]

  b = true_up(year).companies[0]
  expect (b.before.margin, b.before_own.margin, b.after.margin) == (5, -7.0796, 5)
}

test "a customer that a correction leaves or brings within its range absorbs it" {
  year = year_of(
    [company("A", cost_plus, costs: "1000"), company("B", cost_plus, costs: "1000")],
    [("A", "B", "1000"), ("B", "Parent", each("2200", "2250"))],
  )
  expect corrections_of(year) == ["price A>B 50.00 EUR"]
}

test "customers share an adjustment by what they were billed, each in its invoices' currency" {
  year = year_of(
    [company("A", cost_plus, costs: "1000"), company("B", on_sales(0, 50), sales: "1000")],
    [("A", "B", "500 USD"), ("A", "Parent", "50000 JPY"), ("A", "B", "250 USD")],
  )
  expect corrections_of(year) == ["price A>B 125.00 USD", "price A>Parent 8333 JPY"]
  expect true_up(year).corrections[0] == Correction {
    seller: "A",
    buyer: "B",
    reason: :price,
    adjusted: "A",
    amount: amount("125 USD"),
    group_amount: amount("100"),
    corrects: ["1", "3"],
  }
}

test "a reseller with no internal customers is balanced by the parent, in its own currency" {
  reseller = Company { ..company("R", on_sales(2, 4), sales: "1000"), currency: "USD" }
  year = year_of([company("A", cost_plus, costs: "1000"), reseller], [("A", "R", "970")])
  expect corrections_of(year) == ["price A>R 80.00 EUR", "balance Parent>R -87.50 USD"]
  expect profits_of(year) == ["A 50.00", "Parent -70.00", "R 20.00"]
}

test "a customer is credited no more than it was billed, and the parent takes the rest" {
  // A refund leaves A with more profit than sales.
  (sales, balance) = each(("0", "-400.00"), ("1500", "-1900.00"))
  year = year_of(
    [
      company("A", cost_plus, costs: "-400", sales: sales),
      company("B", on_sales(0, 99), costs: "50", sales: "200"),
    ],
    [("A", "B", "100")],
  )
  expect corrections_of(year) == ["price A>B -100.00 EUR", "balance A>Parent {balance} EUR"]
}

test "nor does rounding credit it more in its invoices' currency" {
  // These are worth 74.08 and 0.03 EUR, which convert back to 12347 and 5 JPY.
  (invoices, credit) =
    each((["12346 JPY", "0 JPY", "0 JPY"], "-12346"), (["1 JPY", "1 JPY", "1 JPY"], "-3"))
  year = year_of([company("A", cost_plus)], invoices.map(yen => ("A", "Parent", yen)))
  expect corrections_of(year) == ["price A>Parent {credit} JPY"]
}

test "the cent that cancelled invoices leave is balanced, and not credited" {
  invoices = ["1 JPY", "1 JPY", "-2 JPY"]
  year = year_of([company("A", cost_plus)], invoices.map(yen => ("A", "Parent", yen)))
  expect corrections_of(year) == ["balance A>Parent -0.01 EUR"]
}

test "the parent's own prices stay as they are" {
  year = year_of(
    [company("A", cost_plus, costs: "900")],
    [("Parent", "A", "100"), ("A", "Parent", "1000")],
  )
  expect corrections_of(year) == ["price A>Parent 50.00 EUR"]
}

test "a company earns nothing on its passed-through costs" {
  year =
    year_of([company("A", cost_plus, costs: "1000", passed: "4000")], [("A", "Parent", "5000")])
  expect corrections_of(year) == ["price A>Parent 50.00 EUR"]
}

test "a parent by itself needs no corrections" { expect corrections_of(year_of([], [])) == [] }

test "an adjustment that overflows is refused" {
  year = year_of([company("A", cost_plus, costs: "1e16")], [("A", "Parent", "1")])
  expect true_up(year) fails money.TooLarge {}
}

test "companies that bill each other are solved together" {
  // Their sales have to be a = 1.1 (1000 + b / 5) and b = 1.1 (2000 + a / 2), so a = 1584 / 0.879
  // = 1802.048 and b = 3191.126. In whole cents their costs are 1638.23 and 2901.03, and 10% on top
  // of those is rounded up, so as not to fall short of the range.
  exact = on_costs(10, 10)
  year = year_of(
    [company("A", exact, costs: "1000"), company("B", exact, costs: "2000")],
    [("A", "B", "500"), ("A", "Parent", "500"), ("B", "A", "400"), ("B", "Parent", "1600")],
  )
  outcome = true_up(year)
  expect outcome.circles == [Circle { companies: ["A", "B"], is_solved: true }]
  expect outcome.corrections.all(each => each.reason == :price)
  expect outcome.companies.map(each => each.after.sales.number()) == ["1802.06", "3191.14", "0.00"]
}

test "a circle waits for its suppliers, and its customers wait for it" {
  year = year_of(["A", "B", "C", "D"].map(name => company(name, cost_plus, costs: "100")), [
    ("D", "C", "100"),
    ("C", "B", "100"),
    ("B", "C", "10"),
    ("B", "A", "100"),
    ("A", "Parent", "100"),
  ])
  expect true_up(year).corrections.map(each => each.seller) == ["D", "B", "B", "C", "A"]
}

test "a company that the rest of its circle brings within range isn't adjusted" {
  // B earns 12.5% until A's correction reaches it.
  year = year_of(
    [company("A", cost_plus, costs: "900"), company("B", cost_plus, costs: "1100")],
    [("A", "B", "500"), ("A", "Parent", "400"), ("B", "A", "100"), ("B", "Parent", "1700")],
  )
  expect corrections_of(year) == ["price A>B 83.33 EUR", "price A>Parent 66.67 EUR"]
}

// Two companies that have no internal customers but each other, and bill each other 1000.
fn closed_circle(range: margins.Range, a_costs: Str, b_costs: Str, sales: Str = "0") -> Year {
  year_of(
    [
      company("A", range, costs: a_costs, sales: sales),
      company("B", range, costs: b_costs, sales: sales),
    ],
    [("A", "B", "1000"), ("B", "A", "1000")],
  )
}

test "in a closed circle, a company with room absorbs the other's correction" {
  expect corrections_of(closed_circle(cost_plus, "-20", "-90")) == ["price A>B 29.00 EUR"]
}

test "if prices in a circle would rise or fall without end, the parent balances it instead" {
  (range, costs, sales, balance) = each(
    (cost_plus, "0", "0", "50.00"),
    (cost_plus, "-100", "0", "-10.00"),
    (on_costs(0, 0), "0.01", "0", "0.01"),
    (on_costs(0, 0), "-0.01", "0", "-0.01"),
    // Too little is sold outside to make up for the markup.
    (cost_plus, "0", "10", "40.00"),
    (cost_plus, "-100", "10", "-20.00"),
  )
  year = closed_circle(range, costs, costs, sales)
  expect true_up(year).circles == [Circle { companies: ["A", "B"], is_solved: false }]
  expect corrections_of(year)
    == ["balance A>Parent {balance} EUR", "balance B>Parent {balance} EUR"]
}

test "a closed circle is solved if enough of each change falls on outside sales" {
  // Each bears half of its gap of 100 + 1.05 x, so x = 50 / 0.475.
  expect corrections_of(closed_circle(cost_plus, "1000", "1000", sales: "1000")) == [
    "price A>B 105.27 EUR",
    "price B>A 105.27 EUR",
    "balance A>Parent 105.27 EUR",
    "balance B>Parent 105.27 EUR",
  ]
}

test "a circle is still solved if one member's own excess uses up its invoices" {
  year = year_of(
    [company("A", cost_plus, costs: "-500"), company("B", cost_plus, costs: "1000")],
    [("A", "B", "50"), ("B", "A", "100"), ("B", "Parent", "980")],
  )
  expect corrections_of(year) == ["price A>B -50.00 EUR", "balance A>Parent -400.00 EUR"]
}

test "so is a closed one, if outside sales keep its credits from feeding on each other" {
  // With A's invoice credited in full, B's costs are 1000, so it's 900 over its range.
  expect corrections_of(closed_circle(cost_plus, "-2000", "1000", sales: "1000")) == [
    "price A>B -1000.00 EUR",
    "price B>A -450.00 EUR",
    "balance A>Parent -2450.00 EUR",
    "balance B>Parent -450.00 EUR",
  ]
}

test "a circle that returns 99.5% of each change is solved, even for huge amounts" {
  at_cost = on_costs(0, 0)
  year = year_of(
    [company("A", at_cost, costs: "1e13"), company("B", at_cost)],
    [("A", "B", "1000"), ("B", "A", "995"), ("B", "Parent", "5")],
  )
  expect true_up(year).circles[0].is_solved
  expect profits_of(year) == ["A 0.00", "B 0.00", "Parent -10000000000000.00"]
}

test "a passed-through cost earns no markup down the chain, even if it's over budget" {
  (passed, parent) = each(("4000", "-6152.50"), ("4500", "-6652.50"), ("3000", "-5152.50"))
  year = year_of(
    [
      company("A", on_costs(5, 5), costs: "1000", passed: passed),
      company("B", on_costs(5, 5), costs: "1000"),
    ],
    [("A", "B", "5000"), ("B", "Parent", "6000")],
  )
  expect profits_of(year) == ["A 50.00", "B 102.50", "Parent {parent}"]
}

test "passed-through costs are spread over outside sales too" {
  year = year_of(
    [company("A", cost_plus, sales: "300", passed: "200"), company("B", cost_plus)],
    [("A", "B", "100")],
  )
  expect true_up(year).companies[1].after.passed_through == amount("50")

  // B still pays for its part, though A has too much profit.
  expect corrections_of(year)[0] == "price A>B -50.00 EUR"
}

test "the parent's passed-through costs are followed, up to what it billed" {
  (passed, reached) = each(("60", "60"), ("500", "100"))
  year = year_of(
    [company("A", cost_plus), company("Parent", none, passed: passed)],
    [("Parent", "A", "100"), ("A", "Parent", "100")],
  )
  expect true_up(year).companies[0].after.passed_through == amount(reached)
}

test "a passed-through cost earns nothing as it goes round a circle" {
  year = year_of(
    [company("A", cost_plus, passed: "900"), company("B", cost_plus)],
    [("A", "B", "100"), ("A", "Parent", "100"), ("B", "A", "25"), ("B", "Parent", "25")],
  )
  expect profits_of(year) == ["A 0.00", "B 0.00", "Parent -900.00"]
  expect true_up(year).companies.map(each => each.after.passed_through.number())
    == ["1200.00", "600.00", "0.00"]
}

test "nor does it in a circle that it can never leave" {
  year = year_of(
    [company("A", cost_plus, passed: "900"), company("B", cost_plus)],
    [("A", "B", "1000"), ("B", "A", "1000")],
  )
  expect corrections_of(year) == ["balance A>Parent 900.00 EUR"]
  expect profits_of(year) == ["A 0.00", "B 0.00", "Parent -900.00"]
}

test "even if a range that allows a loss would let that circle's prices come to rest" {
  // B's markup would otherwise be earned on the 7,500 that A charged it to recover the 900.
  year = year_of(
    [company("A", on_costs(-20, 0), passed: "900"), company("B", on_costs(10, 10))],
    [("A", "B", "1000"), ("B", "A", "1000")],
  )
  expect true_up(year).circles == [Circle { companies: ["A", "B"], is_solved: false }]
  expect corrections_of(year) == ["balance A>Parent 900.00 EUR"]
  expect profits_of(year) == ["A 0.00", "B 0.00", "Parent -900.00"]
}

test "where they can hardly leave a circle, only its companies' other costs are marked up" {
  year = year_of(
    [company("A", cost_plus, costs: "100", passed: "900"), company("B", cost_plus, costs: "200")],
    [("A", "B", "1000"), ("B", "A", "1000"), ("B", "Parent", "0.01")],
  )

  // A cent of B's 1000 goes to the parent, so a cent of what it billed A is for its other costs.
  expect true_up(year).companies.map(each => each.after.passed_through.number())
    == ["1899.99", "1000.00", "0.00"]
  expect profits_of(year) == ["A 5.01", "B 10.00", "Parent -1215.01"]
}

test "a company in such a circle passes on no more than it has, however much it billed" {
  // A has its own cent, and at most the 100 that B billed it. B earns 5% on all the rest.
  year = year_of(
    [
      company("A", cost_plus, costs: "100000", passed: "0.01"),
      company("B", cost_plus, costs: "200"),
    ],
    [("A", "B", "106000"), ("B", "A", "100")],
  )
  expect true_up(year).companies.map(each => each.after.passed_through.number())
    == ["100.01", "100.01", "0.00"]
  expect profits_of(year) == ["A 5899.99", "B 5305.00", "Parent -111405.00"]
}

test "such a circle still counts as solved if none of its prices has to change" {
  year = year_of(
    [company("A", cost_plus, costs: "-900", passed: "900"), company("B", cost_plus)],
    [("A", "B", "1000"), ("B", "A", "1000")],
  )
  expect true_up(year).circles == [Circle { companies: ["A", "B"], is_solved: true }]
  expect corrections_of(year) == []
}

test "a circle that keeps its prices passes on no more than it billed" {
  // C paid B 20, so it still has its own 500 to earn on, and its 30 is within its range.
  year = year_of(
    [
      company("A", cost_plus, costs: "100", passed: "900"),
      company("B", cost_plus, costs: "200"),
      company("C", cost_plus, costs: "500"),
    ],
    [("A", "B", "1000"), ("B", "A", "980"), ("B", "C", "20"), ("C", "Parent", "550")],
  )
  outcome = true_up(year)
  expect outcome.circles == [Circle { companies: ["A", "B"], is_solved: false }]
  expect profits_of(year) == ["A 5.00", "B 10.00", "C 30.00", "Parent -1745.00"]
  expect corrections_of(year) == ["balance A>Parent 985.00 EUR", "balance B>Parent 210.00 EUR"]
  expect outcome.companies.map(each => each.after.passed_through.number())
    == ["1880.00", "1000.00", "20.00", "0.00"]
}

test "nor more than it has, though that takes hundreds of rounds to find" {
  // 500 is all that there is, and the quarter is from rounding.
  range = on_costs(5, 8)
  year = year_of(
    [
      company("A", range, costs: "100"),
      company("B", range, costs: "200"),
      company("C", range, passed: "500"),
    ],
    [("A", "B", "1000"), ("B", "A", "980"), ("B", "C", "20"), ("C", "A", "10")],
  )
  expect true_up(year).circles == [Circle { companies: ["A", "B", "C"], is_solved: false }]
  expect corrections_of(year)
    == ["balance A>Parent 119.49 EUR", "balance B>Parent 234.99 EUR", "balance C>Parent 510.50 EUR"]
  expect passed_through_of(year)[..2] == ["A 500.25", "B 500.25"]
  expect profits_of(year)[..2] == ["A 29.49", "B 34.99"]
}

test "the amounts fall for all of 10,000 rounds, and then stay where they are" {
  // B passes two cents on to C, which passes one on to A. So every two rounds take a cent off both
  // A's amount and B's.
  year = year_of(
    [company("A", cost_plus), company("B", cost_plus), company("C", cost_plus, passed: "500")],
    [("A", "B", "1000"), ("B", "A", "999.98"), ("B", "C", "0.02"), ("C", "A", "0.01")],
  )
  expect passed_through_of(year)[..2] == ["A 949.99", "B 950.00"]
}

test "a long ring is solved, whichever way its names run" {
  step = each(1, 199)
  names = List.filled_by(200, at => "C{(at * step % 200).zero_pad(3)}")
  var invoices = List<(Str, Str, Str)>()
  for at, name in names { invoices.push((name, names[(at + 1) % 200], "1000")) }
  invoices.push((names[0], "Parent", "100"))

  outcome =
    true_up(year_of(names.map(name => company(name, on_costs(0, 0), costs: "10")), invoices))
  expect outcome.circles.map(circle => circle.is_solved) == [true]
  expect outcome.corrections.all(each => each.reason == :price)
}

const hosting_range = on_costs(5, 8)
const platform_range = on_costs(10, 14)
const shop_range = on_sales(2, 4)

fn year_with_passed_through(passed: Str) -> Year {
  year_of(
    [
      company("Hosting", hosting_range, costs: "1000", sales: "2525", passed: passed),
      company("Platform", platform_range, costs: "1000"),
    ],
    [("Hosting", "Platform", "2525"), ("Platform", "Parent", "3677.50")],
  )
}

test "a passed-through cost earns no markup when its supplier also sells outside" {
  expect corrections_of(year_with_passed_through("4000")) == []
  expect profits_of(year_with_passed_through("4000"))
    == ["Hosting 50.00", "Parent -3677.50", "Platform 152.50"]

  year = year_with_passed_through("5000")
  expect profits_of(year) == ["Hosting 50.00", "Parent -4677.50", "Platform 152.50"]
  expect corrections_of(year) == [
    "price Hosting>Platform 500.00 EUR",
    "price Platform>Parent 500.00 EUR",
    "balance Hosting>Parent 500.00 EUR",
  ]
}

test "nobody earns anything if the only cost is passed through" {
  year = year_of(
    [
      company("Hosting", hosting_range, sales: "500", passed: "1200"),
      company("Platform", platform_range),
    ],
    [("Hosting", "Platform", "500"), ("Platform", "Parent", "500")],
  )
  expect profits_of(year) == ["Hosting 0.00", "Parent -700.00", "Platform 0.00"]
  expect corrections_of(year) == [
    "price Hosting>Platform 100.00 EUR",
    "price Platform>Parent 100.00 EUR",
    "balance Hosting>Parent 100.00 EUR",
  ]
}

// Hosting has costs of 1000 and bills Platform, which has costs of 1000 and bills the parent.
fn hosting_chain(outside_sales: Str, to_platform: Str, to_parent: Str) -> Year {
  year_of(
    [
      company("Hosting", hosting_range, costs: "1000", sales: outside_sales),
      company("Platform", platform_range, costs: "1000"),
    ],
    [("Hosting", "Platform", to_platform), ("Platform", "Parent", to_parent)],
  )
}

test "internal customers get only their part of a credit" {
  year = hosting_chain("900", "300", "1430")
  expect corrections_of(year)
    == ["price Hosting>Platform -30.00 EUR", "balance Hosting>Parent -90.00 EUR"]
  expect profits_of(year) == ["Hosting 80.00", "Parent -1340.00", "Platform 160.00"]
}

test "their part is to the nearest cent, and the parent takes what's left" {
  // Hosting is a cent short, and Platform's part of that is just under or just over half.
  expect corrections_of(hosting_chain("525", "524.99", "1700"))
    == ["balance Hosting>Parent 0.01 EUR"]
  expect corrections_of(hosting_chain("524.99", "525", "1700"))
    == ["price Hosting>Platform 0.01 EUR"]
}

test "outside sales that add up to less than nothing count as none" {
  expect corrections_of(hosting_chain("-100", "1000", "2200"))
    == ["price Hosting>Platform 150.00 EUR", "price Platform>Parent 165.00 EUR"]
}

test "with a margin on sales, their part is of the whole price change" {
  year = year_of(
    [
      company("Shop", shop_range, costs: "9800", sales: "8550"),
      company("Platform", platform_range, costs: "1000"),
    ],
    [("Shop", "Platform", "950"), ("Platform", "Parent", "2220")],
  )
  expect corrections_of(year)
    == ["price Shop>Platform 50.00 EUR", "balance Parent>Shop -441.00 EUR"]
  expect profits_of(year) == ["Parent -2661.00", "Platform 220.00", "Shop 191.00"]
}

test "a circle through a company that sells mostly outside is solved" {
  year = year_of(
    [
      company("Hosting", hosting_range, costs: "1000000"),
      company("Shop", shop_range, costs: "1000000", sales: "2000000"),
    ],
    [("Hosting", "Shop", "950000"), ("Shop", "Hosting", "1000")],
  )
  outcome = true_up(year)
  expect outcome.circles == [Circle { companies: ["Hosting", "Shop"], is_solved: true }]
  expect corrections_of(year) == [
    "price Hosting>Shop 101098.26 EUR",
    "price Shop>Hosting 45.96 EUR",
    "balance Parent>Shop -90073.22 EUR",
  ]
  expect (outcome.companies[0].after.margin, outcome.companies[2].after.margin) == (5, 2)
}

test "a whole price change may be too large to book, if the customers' part isn't" {
  // A's sales would have to reach 10^17, and the parent's part of that is a thousandth.
  year = year_of(
    [company("A", on_sales(99, 99), costs: "1e15", sales: "999e12")],
    [("A", "Parent", "1e12")],
  )
  expect corrections_of(year)[0] == "price A>Parent 99000000000000.00 EUR"
}

// With no refund, these are at exactly 5% and 10%, and Platform earns 205.
fn year_with_refund(
  refund: Str,
  costs: Str = "1000",
  sales: Str = "0",
  to_platform: Str = "1050",
  to_parent: Str = "4255",
) -> Year {
  year_of(
    [
      company("Hosting", on_costs(5, 5), costs: costs, sales: sales, passed: refund),
      company("Platform", on_costs(10, 10), costs: "1000", passed: "2000"),
    ],
    [("Hosting", "Platform", to_platform), ("Platform", "Parent", to_parent)],
  )
}

test "a refund of passed-through costs leaves a customer's margin alone" {
  expect corrections_of(year_with_refund("0")) == []

  year = year_with_refund("-500")
  expect profits_of(year) == ["Hosting 50.00", "Parent -3755.00", "Platform 205.00"]
  expect corrections_of(year)
    == ["price Hosting>Platform -500.00 EUR", "price Platform>Parent -500.00 EUR"]
  expect passed_through_of(year)[2] == "Platform 1500.00"
}

test "so does one that was already credited during the year" {
  year = year_with_refund("-500", to_platform: "550", to_parent: "3755")
  expect corrections_of(year) == []
  expect (passed_through_of(year)[2], profits_of(year)[2])
    == ("Platform 1500.00", "Platform 205.00")
}

test "a refund is followed only as far as it can be credited" {
  year = year_with_refund("-2000")
  expect corrections_of(year) == [
    "price Hosting>Platform -1050.00 EUR",
    "price Platform>Parent -1050.00 EUR",
    "balance Hosting>Parent -950.00 EUR",
  ]
  expect (passed_through_of(year)[2], profits_of(year)[2]) == ("Platform 950.00", "Platform 205.00")
}

test "what's cut off a credit comes off the refund first, down to nothing" {
  (costs, to_parent, balance, passed, profit) = each(
    ("100", "-1144.50", "-395.00", "1895.00", "110.50"),
    ("-100", "-1155.00", "-600.00", "2000.00", "100.00"),
  )
  year = year_with_refund("-500", costs: costs)
  expect corrections_of(year) == [
    "price Hosting>Platform -1050.00 EUR",
    "price Platform>Parent {to_parent} EUR",
    "balance Hosting>Parent {balance} EUR",
  ]
  expect passed_through_of(year)[2] == "Platform {passed}"
  expect profits_of(year)[2] == "Platform {profit}"
  expect profits_of(year_with_refund("0", costs: costs))[2] == "Platform {profit}"
}

test "a refund is spread over outside sales too, and half a cent goes away from zero" {
  refund = each("-500", "-499.99")
  year = year_with_refund(refund, costs: "2000", sales: "1050")
  expect corrections_of(year) == [
    "price Hosting>Platform -250.00 EUR",
    "price Platform>Parent -250.00 EUR",
    "balance Hosting>Parent {if refund == "-500" { "-250.00" } else { "-249.99" }} EUR",
  ]
  expect (passed_through_of(year)[2], profits_of(year)[2])
    == ("Platform 1750.00", "Platform 205.00")
}

test "it's followed down a chain, and takes passed-through costs below nothing" {
  exact = on_costs(10, 10)
  year = year_of(
    [company("A", exact, costs: "1000", passed: "-500"), company("B", exact), company("C", exact)],
    [("A", "B", "1100"), ("B", "C", "1210"), ("C", "Parent", "1331")],
  )
  expect passed_through_of(year) == ["A -500.00", "B -500.00", "C -500.00", "Parent 0.00"]
  expect profits_of(year) == ["A 100.00", "B 110.00", "C 121.00", "Parent -831.00"]
}

test "a margin on sales leaves out the whole refund, even what couldn't be credited" {
  // A's base is its sales of nothing less the refund. B's is still the 125 for A's own work.
  year = year_of(
    [company("A", on_sales(20, 20), costs: "100", passed: "-500"), company("B", on_costs(10, 10))],
    [("A", "B", "125"), ("B", "Parent", "137.50")],
  )
  expect passed_through_of(year) == ["A -500.00", "B -125.00", "Parent 0.00"]
  expect profits_of(year) == ["A 100.00", "B 12.50", "Parent 287.50"]
}

test "the parent passes on no refund" {
  year = year_of(
    [company("A", cost_plus), company("Parent", none, passed: "-60")],
    [("Parent", "A", "100"), ("A", "Parent", "105")],
  )
  expect passed_through_of(year) == ["A 0.00", "Parent -60.00"]
}

// With no refund, both are at exactly 10%: A earns 144 and B earns 200.
fn circle_with_refund(
  refund: Str,
  a_to_b: Str = "1584",
  b_to: (Str, Str) = ("440", "1760"),
) -> Year {
  exact = on_costs(10, 10)
  year_of(
    [company("A", exact, costs: "1000", passed: refund), company("B", exact, costs: "416")],
    [("A", "B", a_to_b), ("B", "A", b_to.0), ("B", "Parent", b_to.1)],
  )
}

test "a refund is followed round a circle" {
  expect corrections_of(circle_with_refund("0")) == []

  year = circle_with_refund("-400")
  expect profits_of(year) == ["A 144.00", "B 200.00", "Parent -1360.00"]
  expect true_up(year).circles == [Circle { companies: ["A", "B"], is_solved: true }]
  expect corrections_of(year)
    == ["price A>B -500.00 EUR", "price B>Parent -400.00 EUR", "price B>A -100.00 EUR"]
  expect passed_through_of(year) == ["A -500.00", "B -500.00", "Parent 0.00"]
}

test "even if that circle needs no corrections" {
  year = circle_with_refund("-400", a_to_b: "1084", b_to: ("340", "1360"))
  expect corrections_of(year) == []
  expect passed_through_of(year) == ["A -500.00", "B -500.00", "Parent 0.00"]
}

test "a company in a circle passes on no refund if its credit would be cut short, by even a cent" {
  // 1267.20 comes to 1584 with what comes back, and that's all that A billed.
  expect passed_through_of(circle_with_refund("-1267.20"))
    == ["A -1584.00", "B -1584.00", "Parent 0.00"]

  year = circle_with_refund("-1267.22")
  expect passed_through_of(year) == ["A -1267.22", "B 0.00", "Parent 0.00"]
  expect true_up(year).circles == [Circle { companies: ["A", "B"], is_solved: true }]
  expect profits_of(year) == ["A 109.16", "B 41.60", "Parent -299.54"]
}

test "a credit that has no refund in it doesn't stop one" {
  // B's credit stops at the passed-through costs in its invoices, which A's refund has lowered.
  exact = on_costs(10, 10)
  year = year_of(
    [
      company("A", exact, costs: "1000", passed: "-400"),
      company("B", exact, costs: "-5000", passed: "800"),
    ],
    [("A", "B", "1584"), ("B", "A", "440"), ("B", "Parent", "1760")],
  )
  expect passed_through_of(year) == ["A -300.00", "B 500.00", "Parent 0.00"]
  expect corrections_of(year).last() == "balance B>Parent -3900.00 EUR"
}

test "a circle that keeps its prices passes on no refund, though one still reaches it" {
  year = year_of(
    [
      company("A", cost_plus, costs: "100"),
      company("B", cost_plus, costs: "200"),
      company("C", cost_plus, costs: "500"),
      company("S", on_costs(0, 0), costs: "100", passed: "-40"),
    ],
    [
      ("S", "A", "100"),
      ("A", "B", "1000"),
      ("B", "A", "980"),
      ("B", "C", "20"),
      ("C", "Parent", "550"),
    ],
  )
  expect true_up(year).circles == [Circle { companies: ["A", "B"], is_solved: false }]
  expect passed_through_of(year) == ["A -40.00", "B 0.00", "C 0.00", "Parent 0.00", "S -40.00"]
}

test "a circle that a refund can never leave keeps its prices, as it does for a cost" {
  // B has room for a credit from A, but would earn less for it.
  year = year_of(
    [company("A", cost_plus, costs: "-80", passed: "-40"), company("B", cost_plus, costs: "-50")],
    [("A", "B", "1000"), ("B", "A", "1000")],
  )
  expect true_up(year).circles == [Circle { companies: ["A", "B"], is_solved: false }]
  expect corrections_of(year) == ["balance A>Parent -28.00 EUR"]
  expect passed_through_of(year)[1] == "B 0.00"
}

test "a refund is followed if it cancels a cost that would never have come to rest" {
  // Half of A's refund goes to B. B's cost could otherwise only leave B and C by a cent in 1000.
  wide = on_costs(-50, 50)
  year = year_of(
    [
      company("A", wide, costs: "2000", sales: "500", passed: "-1000"),
      company("B", wide, passed: "500"),
      company("C", wide),
    ],
    [("A", "B", "500"), ("B", "C", "1500"), ("C", "B", "1000"), ("C", "A", "0.01")],
  )
  expect true_up(year).circles == [Circle { companies: ["A", "B", "C"], is_solved: true }]
  expect passed_through_of(year) == ["A -1000.00", "B 0.00", "C 0.00", "Parent 0.00"]
}

test "a refund that a circle's own costs make up for isn't one" {
  // B's cost ends at A, where the refund cancels it.
  year = year_of(
    [company("A", cost_plus, passed: "-100"), company("B", cost_plus, passed: "100")],
    [("A", "B", "1000"), ("B", "A", "1000")],
  )
  expect passed_through_of(year) == ["A 0.00", "B 100.00", "Parent 0.00"]
}
