// Worked cases of who holds a refund back in a circle, and of which circles are solved.
import ./intercompany { true_up }
import ./samples { company, corrections_of, on_costs, passed_through_of, profits_of, year_of }
import ./year { Year }

fn is_solved(year: Year) -> Bool {
  [circle] = true_up(year).circles else panic("the year has one circle")
  circle.is_solved
}

test "only the company whose own credit would be cut short holds its refund back" {
  year = year_of(
    [
      company("Hosting", on_costs(5, 5), costs: "100000", passed: "-20000"),
      company("Platform", on_costs(10, 10)),
      company("Support", on_costs(5, 5), passed: "-200"),
    ],
    [
      ("Hosting", "Platform", "104900"),
      ("Hosting", "Support", "100"),
      ("Support", "Hosting", "105"),
    ],
  )
  expect is_solved(year)
  expect corrections_of(year) == [
    "price Hosting>Platform -19980.95 EUR",
    "price Hosting>Support -19.05 EUR",
    "price Support>Hosting -105.00 EUR",
    "balance Platform>Parent 95409.05 EUR",
    "balance Support>Parent -114.05 EUR",
  ]
  expect passed_through_of(year)
    == ["Hosting -20000.00", "Parent 0.00", "Platform -19980.95", "Support -219.05"]
  expect profits_of(year)
    == ["Hosting 5000.00", "Parent -95295.00", "Platform 10490.00", "Support 5.00"]
}

test "if that cuts another's credit short, it holds its refund back too" {
  // A can't credit its refund. If that reached B all the same, B would have a base of 1000 and
  // could credit its own, since its markup of 100 makes up for it. C has room for its own either
  // way.
  year = year_of(
    [
      company("A", on_costs(0, 0), passed: "-1000"),
      company("B", on_costs(10, 10), passed: "-50"),
      company("C", on_costs(0, 0), costs: "10000", passed: "-1000"),
    ],
    [("A", "B", "100"), ("B", "C", "110"), ("C", "A", "10"), ("C", "Parent", "9990")],
  )
  expect is_solved(year)
  expect passed_through_of(year) == ["A -1001.00", "B -50.00", "C -1000.00", "Parent 0.00"]
  expect corrections_of(year).filter(each => each.starts_with("price")) == [
    "price A>B -100.00 EUR",
    "price B>C -110.00 EUR",
    "price C>Parent -999.00 EUR",
    "price C>A -1.00 EUR",
  ]
}
