// Worked cases of who holds a refund back in a circle, and of which circles are solved.
import ./intercompany { true_up }
import ./margins { Percent }
import ./samples {
  amount, company, corrections_of, on_costs, ordinary, passed_through_of, profits_of, year_of,
}
import ./year { Invoice, Year }

fn is_solved(year: Year) -> Bool {
  [circle] = true_up(year).circles else panic("the year has one circle")
  circle.is_solved
}

test "only the company whose own credit would be cut short holds its refund back" {
  year = year_of(
    [
      company("Hosting", on_costs(5, 5), costs: "100000", passed: "-20000"),
      company("Platform", on_costs(10, 10)),
      company("Support", on_costs(5, 5), passed: "-200"),
    ],
    [
      ("Hosting", "Platform", "104900"),
      ("Hosting", "Support", "100"),
      ("Support", "Hosting", "105"),
    ],
  )
  expect is_solved(year)
  expect corrections_of(year) == [
    "price Hosting>Platform -19980.95 EUR",
    "price Hosting>Support -19.05 EUR",
    "price Support>Hosting -105.00 EUR",
    "balance Platform>Parent 95409.05 EUR",
    "balance Support>Parent -114.05 EUR",
  ]
  expect passed_through_of(year)
    == ["Hosting -20000.00", "Parent 0.00", "Platform -19980.95", "Support -219.05"]
  expect profits_of(year)
    == ["Hosting 5000.00", "Parent -95295.00", "Platform 10490.00", "Support 5.00"]
}

test "if that cuts another's credit short, it holds its refund back too" {
  // A can't credit its refund. If that reached B all the same, B would have a base of 1000 and
  // could credit its own, since its markup of 100 makes up for it. C has room for its own either
  // way.
  year = year_of(
    [
      company("A", on_costs(0, 0), passed: "-1000"),
      company("B", on_costs(10, 10), passed: "-50"),
      company("C", on_costs(0, 0), costs: "10000", passed: "-1000"),
    ],
    [("A", "B", "100"), ("B", "C", "110"), ("C", "A", "10"), ("C", "Parent", "9990")],
  )
  expect is_solved(year)
  expect passed_through_of(year) == ["A -1001.00", "B -50.00", "C -1000.00", "Parent 0.00"]
  expect corrections_of(year).filter(each => each.starts_with("price")) == [
    "price A>B -100.00 EUR",
    "price B>C -110.00 EUR",
    "price C>Parent -999.00 EUR",
    "price C>A -1.00 EUR",
  ]
}

test "a circle that one charge solves is solved, though its customer first earns too much" {
  (b_costs, a_billed, charge, a_earns, b_earns) = each(
    ("-1000", "1000", "8900.00", "100.00", "900.00"),
    ("-1000", "5000", "4900.00", "100.00", "900.00"),
    // Here the credit that A seems to owe at first would use up B's invoices by itself.
    ("-1500", "1000", "8350.00", "650.00", "850.00"),
  )
  year = year_of(
    [company("A", on_costs(0, 10), costs: "100"), company("B", on_costs(10, 10), costs: b_costs)],
    [("A", "B", "10000"), ("A", "Parent", "100"), ("B", "A", a_billed)],
  )
  expect is_solved(year)
  expect corrections_of(year) == ["price B>A {charge} EUR"]
  expect profits_of(year)[..2] == ["A {a_earns}", "B {b_earns}"]
}

test "that charge is chosen over crediting all of a company's invoices, which would also do" {
  // A could credit its 10,100, and B bill it 100, which would leave A 900 to give the parent.
  year = year_of(
    [company("A", on_costs(0, 10), costs: "-2000"), company("B", on_costs(10, 10), costs: "1000")],
    [("A", "B", "10000"), ("A", "Parent", "100"), ("B", "A", "1000")],
  )
  expect corrections_of(year) == ["price B>A 11100.00 EUR"]
}

// B has a refund that's more than its costs, and A is at exactly 5% once B has credited it.
fn year_with_tops(a_top: Percent, b_top: Percent = 5) -> Year {
  year_of(
    [
      company("A", on_costs(5, a_top), costs: "1000"),
      company("B", on_costs(5, b_top), costs: "-2000"),
    ],
    [("A", "B", "900"), ("A", "Parent", "150"), ("B", "A", "50")],
  )
}

test "a top of a range that nobody reaches doesn't leave a circle unsolved" {
  var year = year_with_tops(each(5, 10, 15, 500), each(5, 50))
  if each(false, true) {
    year.companies[1].costs = []
    year.invoices.push(Invoice { id: "4", seller: "Parent", buyer: "B", amount: amount("-2000") })
  }

  expect is_solved(year)
  expect corrections_of(year) == ["price B>A -50.00 EUR", "balance B>Parent -1100.00 EUR"]
  expect profits_of(year)[..2] == ["A 50.00", "B 0.00"]
}

test "nor does it if the refund is passed through" {
  year = year_of(
    [
      company("A", on_costs(5, each(10, 20)), costs: "1000"),
      company("B", on_costs(5, 5), passed: "-2000"),
    ],
    [("A", "B", "850"), ("A", "Parent", "200"), ("B", "A", "50")],
  )
  expect is_solved(year)
  expect corrections_of(year) == ["price B>A -50.00 EUR", "balance B>Parent -1107.50 EUR"]
  expect profits_of(year)[..2] == ["A 50.00", "B 42.50"]
}

test "nor does that of a company whose invoices are used up before its own credit comes back" {
  // A earns 210 too much, and B's part of that leaves it no base. Only then does A owe 52.50 more.
  var year = year_with_tops(5, each(5, 50))
  year.companies[0].costs[ordinary].amount = amount("750")
  year.companies[1].costs[ordinary].amount = amount("-800")
  expect is_solved(year)
  expect corrections_of(year) == [
    "price A>B -225.00 EUR",
    "price A>Parent -37.50 EUR",
    "price B>A -50.00 EUR",
    "balance B>Parent -125.00 EUR",
  ]
}

test "credits that feed on each other until they use up a company's invoices leave it unsolved" {
  year = year_of(
    [company("A", on_costs(5, 5), costs: "-100"), company("B", on_costs(5, 5))],
    [("A", "B", "900"), ("B", "A", "945")],
  )
  expect not is_solved(year)
  expect corrections_of(year) == ["balance A>Parent -12.75 EUR"]
  expect profits_of(year)[..2] == ["A 42.25", "B 45.00"]
}

test "so does a charge that only works with a credit, if each sets the circle off by itself" {
  // README.md gives this limit. C could credit B 1000, and B bill A 8900.
  year = year_of(
    [
      company("A", on_costs(0, 10), costs: "100"),
      company("B", on_costs(10, 10), costs: "-1100"),
      company("C", on_costs(0, 0)),
    ],
    [("A", "B", "10000"), ("A", "C", "100"), ("B", "A", "1000"), ("C", "B", "1100")],
  )
  expect not is_solved(year)
}
