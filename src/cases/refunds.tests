// Worked cases of how a refund of passed-through costs is followed, down chains and round circles.
import ../intercompany { true_up }
import ../outcome { Circle }
import ../samples {
  company, corrections_of, cost_plus, is_solved, on_costs, on_sales, passed_through_of, profits_of,
  year_of,
}
import ../year { Year }

// With no refund, these are at exactly 5% and 10%, and Platform earns 205.
fn year_with_refund(
  refund: Str,
  costs: Str = "1000",
  sales: Str = "0",
  to_platform: Str = "1050",
  to_parent: Str = "4255",
) -> Year {
  year_of(
    [
      company("Hosting", on_costs(5, 5), costs: costs, sales: sales, passed_through: refund),
      company("Platform", on_costs(10, 10), costs: "1000", passed_through: "2000"),
    ],
    [("Hosting", "Platform", to_platform), ("Platform", "Parent", to_parent)],
  )
}

test "a refund of passed-through costs leaves a customer's margin alone" {
  expect corrections_of(year_with_refund("0")) == []

  year = year_with_refund("-500")
  expect profits_of(year) == ["Hosting 50.00", "Parent -3755.00", "Platform 205.00"]
  expect corrections_of(year)
    == ["price Hosting>Platform -500.00 EUR", "price Platform>Parent -500.00 EUR"]
  expect passed_through_of(year)[2] == "Platform 1500.00"
}

test "a refund that was already credited during the year leaves a customer's margin alone" {
  year = year_with_refund("-500", to_platform: "550", to_parent: "3755")
  expect corrections_of(year) == []
  expect (passed_through_of(year)[2], profits_of(year)[2])
    == ("Platform 1500.00", "Platform 205.00")
}

test "a refund is followed even if the supplier's range lets it keep the money" {
  year = year_of(
    [
      company("Hosting", on_costs(5, 50), costs: "1000", passed_through: "-400"),
      company("Platform", on_costs(10, 10)),
    ],
    [("Hosting", "Platform", "1050"), ("Platform", "Holding", "1155")],
    parent: "Holding",
  )
  expect passed_through_of(year)[2] == "Platform -400.00"
  expect corrections_of(year) == ["price Platform>Holding 40.00 EUR"]
  expect profits_of(year)[1..] == ["Hosting 450.00", "Platform 145.00"]
}

test "a refund is followed only as far as it can be credited" {
  year = year_with_refund("-2000")
  expect corrections_of(year) == [
    "price Hosting>Platform -1050.00 EUR",
    "price Platform>Parent -1050.00 EUR",
    "balance Hosting>Parent -950.00 EUR",
  ]
  expect (passed_through_of(year)[2], profits_of(year)[2]) == ("Platform 950.00", "Platform 205.00")
}

test "what's cut off a credit comes off the refund first, down to nothing" {
  (costs, to_parent, balance, passed_through, profit) = each(
    ("100", "-1144.50", "-395.00", "1895.00", "110.50"),
    ("-100", "-1155.00", "-600.00", "2000.00", "100.00"),
  )
  year = year_with_refund("-500", costs: costs)
  expect corrections_of(year) == [
    "price Hosting>Platform -1050.00 EUR",
    "price Platform>Parent {to_parent} EUR",
    "balance Hosting>Parent {balance} EUR",
  ]
  expect passed_through_of(year)[2] == "Platform {passed_through}"
  expect profits_of(year)[2] == "Platform {profit}"
  expect profits_of(year_with_refund("0", costs: costs))[2] == "Platform {profit}"
}

test "a refund is spread over outside sales too, and half a cent goes away from zero" {
  refund = each("-500", "-499.99")
  year = year_with_refund(refund, costs: "2000", sales: "1050")
  expect corrections_of(year) == [
    "price Hosting>Platform -250.00 EUR",
    "price Platform>Parent -250.00 EUR",
    "balance Hosting>Parent {if refund == "-500" { "-250.00" } else { "-249.99" }} EUR",
  ]
  expect (passed_through_of(year)[2], profits_of(year)[2])
    == ("Platform 1750.00", "Platform 205.00")
}

test "a refund is followed down a chain, and takes passed-through costs below nothing" {
  exact = on_costs(10, 10)
  year = year_of(
    [
      company("A", exact, costs: "1000", passed_through: "-500"),
      company("B", exact),
      company("C", exact),
    ],
    [("A", "B", "1100"), ("B", "C", "1210"), ("C", "Parent", "1331")],
  )
  expect passed_through_of(year) == ["A -500.00", "B -500.00", "C -500.00", "Parent 0.00"]
  expect profits_of(year) == ["A 100.00", "B 110.00", "C 121.00", "Parent -831.00"]
}

test "a margin on sales leaves out the whole refund, even what couldn't be credited" {
  // A's base is its sales of nothing less the refund. B's is still the 125 for A's own work.
  year = year_of(
    [
      company("A", on_sales(20, 20), costs: "100", passed_through: "-500"),
      company("B", on_costs(10, 10)),
    ],
    [("A", "B", "125"), ("B", "Parent", "137.50")],
  )
  expect passed_through_of(year) == ["A -500.00", "B -125.00", "Parent 0.00"]
  expect profits_of(year) == ["A 100.00", "B 12.50", "Parent 287.50"]
}

test "the parent passes on no refund" {
  year = year_of(
    [company("A", cost_plus), company("Parent", none, passed_through: "-60")],
    [("Parent", "A", "100"), ("A", "Parent", "105")],
  )
  expect passed_through_of(year) == ["A 0.00", "Parent -60.00"]
}

// With no refund, both are at exactly 10%: A earns 144 and B earns 200.
fn circle_with_refund(
  refund: Str,
  a_to_b: Str = "1584",
  b_to: (Str, Str) = ("440", "1760"),
) -> Year {
  exact = on_costs(10, 10)
  year_of(
    [company("A", exact, costs: "1000", passed_through: refund), company("B", exact, costs: "416")],
    [("A", "B", a_to_b), ("B", "A", b_to.0), ("B", "Parent", b_to.1)],
  )
}

test "a refund is followed round a circle" {
  expect corrections_of(circle_with_refund("0")) == []

  year = circle_with_refund("-400")
  expect profits_of(year) == ["A 144.00", "B 200.00", "Parent -1360.00"]
  expect true_up(year).circles == [Circle { companies: ["A", "B"], is_solved: true }]
  expect corrections_of(year)
    == ["price A>B -500.00 EUR", "price B>Parent -400.00 EUR", "price B>A -100.00 EUR"]
  expect passed_through_of(year) == ["A -500.00", "B -500.00", "Parent 0.00"]
}

test "a refund is followed round a circle that needs no corrections" {
  year = circle_with_refund("-400", a_to_b: "1084", b_to: ("340", "1360"))
  expect corrections_of(year) == []
  expect passed_through_of(year) == ["A -500.00", "B -500.00", "Parent 0.00"]
}

test "a company in a circle passes on no refund if its credit would be cut short, by even a cent" {
  // 1267.20 comes to 1584 with what comes back, and that's all that A billed.
  expect passed_through_of(circle_with_refund("-1267.20"))
    == ["A -1584.00", "B -1584.00", "Parent 0.00"]

  year = circle_with_refund("-1267.22")
  expect passed_through_of(year) == ["A -1267.22", "B 0.00", "Parent 0.00"]
  expect true_up(year).circles == [Circle { companies: ["A", "B"], is_solved: true }]
  expect profits_of(year) == ["A 109.16", "B 41.60", "Parent -299.54"]
}

test "only the company whose own credit would be cut short holds its refund back" {
  year = year_of(
    [
      company("Hosting", on_costs(5, 5), costs: "100000", passed_through: "-20000"),
      company("Platform", on_costs(10, 10)),
      company("Support", on_costs(5, 5), passed_through: "-200"),
    ],
    [
      ("Hosting", "Platform", "104900"),
      ("Hosting", "Support", "100"),
      ("Support", "Hosting", "105"),
    ],
  )
  expect is_solved(year)
  expect corrections_of(year) == [
    "price Hosting>Platform -19980.95 EUR",
    "price Hosting>Support -19.05 EUR",
    "price Support>Hosting -105.00 EUR",
    "balance Platform>Parent 95409.05 EUR",
    "balance Support>Parent -114.05 EUR",
  ]
  expect passed_through_of(year)
    == ["Hosting -20000.00", "Parent 0.00", "Platform -19980.95", "Support -219.05"]
  expect profits_of(year)
    == ["Hosting 5000.00", "Parent -95295.00", "Platform 10490.00", "Support 5.00"]
}

test "a company whose credit is cut short by another's held-back refund holds its own back too" {
  // A can't credit its refund. If that reached B all the same, B would have a base of 1000 and
  // could credit its own, since its markup of 100 makes up for it. C has room for its own either
  // way.
  year = year_of(
    [
      company("A", on_costs(0, 0), passed_through: "-1000"),
      company("B", on_costs(10, 10), passed_through: "-50"),
      company("C", on_costs(0, 0), costs: "10000", passed_through: "-1000"),
    ],
    [("A", "B", "100"), ("B", "C", "110"), ("C", "A", "10"), ("C", "Parent", "9990")],
  )
  expect is_solved(year)
  expect passed_through_of(year) == ["A -1001.00", "B -50.00", "C -1000.00", "Parent 0.00"]
  expect corrections_of(year).filter(each => each.starts_with("price")) == [
    "price A>B -100.00 EUR",
    "price B>C -110.00 EUR",
    "price C>Parent -999.00 EUR",
    "price C>A -1.00 EUR",
  ]
}

test "a credit that's cut short with no refund in it doesn't hold back another company's refund" {
  // B's credit stops at the passed-through costs in its invoices, which A's refund has lowered.
  exact = on_costs(10, 10)
  year = year_of(
    [
      company("A", exact, costs: "1000", passed_through: "-400"),
      company("B", exact, costs: "-5000", passed_through: "800"),
    ],
    [("A", "B", "1584"), ("B", "A", "440"), ("B", "Parent", "1760")],
  )
  expect passed_through_of(year) == ["A -300.00", "B 500.00", "Parent 0.00"]
  expect corrections_of(year).last() == "balance B>Parent -3900.00 EUR"
}

test "a circle that keeps its prices passes on no refund, though one still reaches it" {
  year = year_of(
    [
      company("A", cost_plus, costs: "100"),
      company("B", cost_plus, costs: "200"),
      company("C", cost_plus, costs: "500"),
      company("S", on_costs(0, 0), costs: "100", passed_through: "-40"),
    ],
    [
      ("S", "A", "100"),
      ("A", "B", "1000"),
      ("B", "A", "980"),
      ("B", "C", "20"),
      ("C", "Parent", "550"),
    ],
  )
  expect true_up(year).circles == [Circle { companies: ["A", "B"], is_solved: false }]
  expect passed_through_of(year) == ["A -40.00", "B 0.00", "C 0.00", "Parent 0.00", "S -40.00"]
}

test "a circle that a refund can never leave keeps its prices, as it does for a cost" {
  // B has room for a credit from A, but would earn less for it.
  year = year_of(
    [
      company("A", cost_plus, costs: "-80", passed_through: "-40"),
      company("B", cost_plus, costs: "-50"),
    ],
    [("A", "B", "1000"), ("B", "A", "1000")],
  )
  expect true_up(year).circles == [Circle { companies: ["A", "B"], is_solved: false }]
  expect corrections_of(year) == ["balance A>Parent -28.00 EUR"]
  expect passed_through_of(year)[1] == "B 0.00"
}

test "a refund is followed if it cancels a cost that would never have come to rest" {
  // Half of A's refund goes to B. B's cost could otherwise only leave B and C by a cent in 1000.
  wide = on_costs(-50, 50)
  year = year_of(
    [
      company("A", wide, costs: "2000", sales: "500", passed_through: "-1000"),
      company("B", wide, passed_through: "500"),
      company("C", wide),
    ],
    [("A", "B", "500"), ("B", "C", "1500"), ("C", "B", "1000"), ("C", "A", "0.01")],
  )
  expect true_up(year).circles == [Circle { companies: ["A", "B", "C"], is_solved: true }]
  expect passed_through_of(year) == ["A -1000.00", "B 0.00", "C 0.00", "Parent 0.00"]
}

test "a refund that a circle's own passed-through costs make up for isn't passed on" {
  // B's cost ends at A, where the refund cancels it.
  year = year_of(
    [
      company("A", cost_plus, passed_through: "-100"),
      company("B", cost_plus, passed_through: "100"),
    ],
    [("A", "B", "1000"), ("B", "A", "1000")],
  )
  expect passed_through_of(year) == ["A 0.00", "B 100.00", "Parent 0.00"]
}
