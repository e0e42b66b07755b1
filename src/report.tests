import ./intercompany { true_up }
import ./samples { company, on_costs, year_of }

test "a year that needs no corrections says so, and a missing margin is a dash" {
  expect text(true_up(year_of([], []))).lines() == [
    "Every company is within its range.",
    "",
    "Company  Range   Profit before  Margin  After others  Profit after  Margin",
    "Parent   parent           0.00       -             -          0.00       -",
  ]
}

test "a circle that wasn't solved is named, without its control characters" {
  year = year_of(["A\n", "B"].map(name => company(name, on_costs(5, 8), costs: "10")), [
    ("A\n", "B", "10"),
    ("B", "A\n", "10"),
  ])
  expect text(true_up(year)).lines().last()
    == "Prices kept, since a change would keep growing as it went round: A\u{fffd}, B"
}
