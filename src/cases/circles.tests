// Worked cases of how companies that bill each other are solved together, and of when they aren't.
import ../intercompany { true_up }
import ../margins { Percent, Range }
import ../outcome { Circle }
import ../samples {
  amount, company, corrections_of, cost_plus, is_solved, on_costs, ordinary, profits_of, year_of,
}
import ../year { Invoice, Year }

test "companies that bill each other are solved together" {
  // Their sales have to be a = 1.1 (1000 + b / 5) and b = 1.1 (2000 + a / 2), so a = 1584 / 0.879
  // = 1802.048 and b = 3191.126. In whole cents their costs are 1638.23 and 2901.03, and 10% on top
  // of those is rounded up, so as not to fall short of the range.
  exact = on_costs(10, 10)
  year = year_of(
    [company("A", exact, costs: "1000"), company("B", exact, costs: "2000")],
    [("A", "B", "500"), ("A", "Parent", "500"), ("B", "A", "400"), ("B", "Parent", "1600")],
  )
  outcome = true_up(year)
  expect outcome.circles == [Circle { companies: ["A", "B"], is_solved: true }]
  expect outcome.corrections.all(each => each.reason == :price)
  expect outcome.companies.map(each => each.after.sales.number()) == ["1802.06", "3191.14", "0.00"]
}

test "a circle waits for its suppliers, and its customers wait for it" {
  year = year_of(["A", "B", "C", "D"].map(name => company(name, cost_plus, costs: "100")), [
    ("D", "C", "100"),
    ("C", "B", "100"),
    ("B", "C", "10"),
    ("B", "A", "100"),
    ("A", "Parent", "100"),
  ])
  expect true_up(year).corrections.map(each => each.seller) == ["D", "B", "B", "C", "A"]
}

test "a company that the rest of its circle brings within range isn't adjusted" {
  // B earns 12.5% until A's correction reaches it.
  year = year_of(
    [company("A", cost_plus, costs: "900"), company("B", cost_plus, costs: "1100")],
    [("A", "B", "500"), ("A", "Parent", "400"), ("B", "A", "100"), ("B", "Parent", "1700")],
  )
  expect corrections_of(year) == ["price A>B 83.33 EUR", "price A>Parent 66.67 EUR"]
}

// Two companies that have no internal customers but each other, and bill each other 1000.
fn closed_circle(range: Range, a_costs: Str, b_costs: Str, sales: Str = "0") -> Year {
  year_of(
    [
      company("A", range, costs: a_costs, sales: sales),
      company("B", range, costs: b_costs, sales: sales),
    ],
    [("A", "B", "1000"), ("B", "A", "1000")],
  )
}

test "in a closed circle, a company with room absorbs the other's correction" {
  expect corrections_of(closed_circle(cost_plus, "-20", "-90")) == ["price A>B 29.00 EUR"]
}

test "if prices in a circle would rise or fall without end, the parent balances it instead" {
  (range, costs, sales, balance) = each(
    (cost_plus, "0", "0", "50.00"),
    (cost_plus, "-100", "0", "-10.00"),
    (on_costs(0, 0), "0.01", "0", "0.01"),
    (on_costs(0, 0), "-0.01", "0", "-0.01"),
    // Too little is sold outside to make up for the markup.
    (cost_plus, "0", "10", "40.00"),
    (cost_plus, "-100", "10", "-20.00"),
  )
  year = closed_circle(range, costs, costs, sales)
  expect true_up(year).circles == [Circle { companies: ["A", "B"], is_solved: false }]
  expect corrections_of(year)
    == ["balance A>Parent {balance} EUR", "balance B>Parent {balance} EUR"]
}

test "a closed circle is solved if enough of each change falls on outside sales" {
  // Each bears half of its gap of 100 + 1.05 x, so x = 50 / 0.475.
  expect corrections_of(closed_circle(cost_plus, "1000", "1000", sales: "1000")) == [
    "price A>B 105.27 EUR",
    "price B>A 105.27 EUR",
    "balance A>Parent 105.27 EUR",
    "balance B>Parent 105.27 EUR",
  ]
}

test "a circle is still solved if one member's own excess uses up its invoices" {
  year = year_of(
    [company("A", cost_plus, costs: "-500"), company("B", cost_plus, costs: "1000")],
    [("A", "B", "50"), ("B", "A", "100"), ("B", "Parent", "980")],
  )
  expect corrections_of(year) == ["price A>B -50.00 EUR", "balance A>Parent -400.00 EUR"]
}

test "a closed circle is solved if outside sales keep its credits from feeding on each other" {
  // With A's invoice credited in full, B's costs are 1000, so it's 900 over its range.
  expect corrections_of(closed_circle(cost_plus, "-2000", "1000", sales: "1000")) == [
    "price A>B -1000.00 EUR",
    "price B>A -450.00 EUR",
    "balance A>Parent -2450.00 EUR",
    "balance B>Parent -450.00 EUR",
  ]
}

test "a circle is solved if one company's own excess uses up everyone's invoices" {
  year = year_of(
    [company("A", on_costs(5, 5), costs: "-2000"), company("B", on_costs(5, 5))],
    [("A", "B", "1000"), ("B", "A", "1050")],
    parent: "Holding",
  )
  expect is_solved(year)
  expect corrections_of(year)
    == ["price A>B -1000.00 EUR", "price B>A -1050.00 EUR", "balance A>Holding -2000.00 EUR"]
  expect profits_of(year)[..2] == ["A 0.00", "B 0.00"]
}

test "a circle that returns 99.5% of each change is solved, even for huge amounts" {
  at_cost = on_costs(0, 0)
  year = year_of(
    [company("A", at_cost, costs: "1e13"), company("B", at_cost)],
    [("A", "B", "1000"), ("B", "A", "995"), ("B", "Parent", "5")],
  )
  expect true_up(year).circles[0].is_solved
  expect profits_of(year) == ["A 0.00", "B 0.00", "Parent -10000000000000.00"]
}

test "a long ring is solved, whichever way its names run" {
  step = each(1, 199)
  names = List.filled_by(200, at => "C{(at * step % 200).zero_pad(3)}")
  var invoices = List<(Str, Str, Str)>()
  for at, name in names { invoices.push((name, names[(at + 1) % 200], "1000")) }
  invoices.push((names[0], "Parent", "100"))

  outcome =
    true_up(year_of(names.map(name => company(name, on_costs(0, 0), costs: "10")), invoices))
  expect outcome.circles.map(circle => circle.is_solved) == [true]
  expect outcome.corrections.all(each => each.reason == :price)
}

test "a circle that one charge solves is solved, though its customer first earns too much" {
  (b_costs, a_billed, charge, a_earns, b_earns) = each(
    ("-1000", "1000", "8900.00", "100.00", "900.00"),
    ("-1000", "5000", "4900.00", "100.00", "900.00"),
    // Here the credit that A seems to owe at first would use up B's invoices by itself.
    ("-1500", "1000", "8350.00", "650.00", "850.00"),
  )
  year = year_of(
    [company("A", on_costs(0, 10), costs: "100"), company("B", on_costs(10, 10), costs: b_costs)],
    [("A", "B", "10000"), ("A", "Parent", "100"), ("B", "A", a_billed)],
  )
  expect is_solved(year)
  expect corrections_of(year) == ["price B>A {charge} EUR"]
  expect profits_of(year)[..2] == ["A {a_earns}", "B {b_earns}"]
}

test "a circle is solved by a charge rather than by crediting all of a company's invoices" {
  // A could credit its 10,100, and B bill it 100, which would leave A 900 to give the parent.
  year = year_of(
    [company("A", on_costs(0, 10), costs: "-2000"), company("B", on_costs(10, 10), costs: "1000")],
    [("A", "B", "10000"), ("A", "Parent", "100"), ("B", "A", "1000")],
  )
  expect corrections_of(year) == ["price B>A 11100.00 EUR"]
}

// B has a refund that's more than its costs, and A is at exactly 5% once B has credited it.
fn year_with_tops(a_top: Percent, b_top: Percent = 5) -> Year {
  year_of(
    [
      company("A", on_costs(5, a_top), costs: "1000"),
      company("B", on_costs(5, b_top), costs: "-2000"),
    ],
    [("A", "B", "900"), ("A", "Parent", "150"), ("B", "A", "50")],
  )
}

test "a top of a range that nobody reaches doesn't leave a circle unsolved" {
  var year = year_with_tops(each(5, 10, 15, 500), each(5, 50))
  if each(false, true) {
    year.companies[1].costs = []
    year.invoices.push(Invoice { id: "4", seller: "Parent", buyer: "B", amount: amount("-2000") })
  }

  expect is_solved(year)
  expect corrections_of(year) == ["price B>A -50.00 EUR", "balance B>Parent -1100.00 EUR"]
  expect profits_of(year)[..2] == ["A 50.00", "B 0.00"]
}

test "a top that nobody reaches doesn't leave a circle with a passed-through refund unsolved" {
  year = year_of(
    [
      company("A", on_costs(5, each(10, 20)), costs: "1000"),
      company("B", on_costs(5, 5), passed_through: "-2000"),
    ],
    [("A", "B", "850"), ("A", "Parent", "200"), ("B", "A", "50")],
  )
  expect is_solved(year)
  expect corrections_of(year) == ["price B>A -50.00 EUR", "balance B>Parent -1107.50 EUR"]
  expect profits_of(year)[..2] == ["A 50.00", "B 42.50"]
}

test "a circle is solved if a company's invoices are used up before its own credit comes back" {
  // A earns 210 too much, and B's part of that leaves it no base. Only then does A owe 52.50 more.
  var year = year_with_tops(5, each(5, 50))
  year.companies[0].costs[ordinary].amount = amount("750")
  year.companies[1].costs[ordinary].amount = amount("-800")
  expect is_solved(year)
  expect corrections_of(year) == [
    "price A>B -225.00 EUR",
    "price A>Parent -37.50 EUR",
    "price B>A -50.00 EUR",
    "balance B>Parent -125.00 EUR",
  ]
}

test "a circle is unsolved if credits feed on each other until they use up a company's invoices" {
  year = year_of(
    [company("A", on_costs(5, 5), costs: "-100"), company("B", on_costs(5, 5))],
    [("A", "B", "900"), ("B", "A", "945")],
  )
  expect not is_solved(year)
  expect corrections_of(year) == ["balance A>Parent -12.75 EUR"]
  expect profits_of(year)[..2] == ["A 42.25", "B 45.00"]
}

test "a circle is unsolved if it needs a charge and a credit, and each sets it off by itself" {
  // README.md gives this limit. C could credit B 1000, and B bill A 8900.
  year = year_of(
    [
      company("A", on_costs(0, 10), costs: "100"),
      company("B", on_costs(10, 10), costs: "-1100"),
      company("C", on_costs(0, 0)),
    ],
    [("A", "B", "10000"), ("A", "C", "100"), ("B", "A", "1000"), ("C", "B", "1100")],
  )
  expect not is_solved(year)
}
