// Worked cases of companies that sell both inside and outside the group.
import ../intercompany { true_up }
import ../outcome { Circle }
import ../samples {
  amount, company, corrections_of, cost_plus, on_costs, on_sales, profits_of, year_of,
}
import ../year { Year }

const hosting_range = on_costs(5, 8)
const platform_range = on_costs(10, 14)
const shop_range = on_sales(2, 4)

// Hosting has costs of 1000 and bills Platform, which has costs of 1000 and bills the parent.
fn hosting_chain(outside_sales: Str, to_platform: Str, to_parent: Str) -> Year {
  year_of(
    [
      company("Hosting", hosting_range, costs: "1000", sales: outside_sales),
      company("Platform", platform_range, costs: "1000"),
    ],
    [("Hosting", "Platform", to_platform), ("Platform", "Parent", to_parent)],
  )
}

test "internal customers get only their part of a credit" {
  year = hosting_chain("900", "300", "1430")
  expect corrections_of(year)
    == ["price Hosting>Platform -30.00 EUR", "balance Hosting>Parent -90.00 EUR"]
  expect profits_of(year) == ["Hosting 80.00", "Parent -1340.00", "Platform 160.00"]
}

test "internal customers' part is to the nearest cent, and the parent takes what's left" {
  // Hosting is a cent short, and Platform's part of that is just under or just over half.
  expect corrections_of(hosting_chain("525", "524.99", "1700"))
    == ["balance Hosting>Parent 0.01 EUR"]
  expect corrections_of(hosting_chain("524.99", "525", "1700"))
    == ["price Hosting>Platform 0.01 EUR"]
}

test "outside sales that add up to less than nothing count as none" {
  expect corrections_of(hosting_chain("-100", "1000", "2200"))
    == ["price Hosting>Platform 150.00 EUR", "price Platform>Parent 165.00 EUR"]
}

test "with a margin on sales, internal customers bear their part of the whole price change" {
  year = year_of(
    [
      company("Shop", shop_range, costs: "9800", sales: "8550"),
      company("Platform", platform_range, costs: "1000"),
    ],
    [("Shop", "Platform", "950"), ("Platform", "Parent", "2220")],
  )
  expect corrections_of(year)
    == ["price Shop>Platform 50.00 EUR", "balance Parent>Shop -441.00 EUR"]
  expect profits_of(year) == ["Parent -2661.00", "Platform 220.00", "Shop 191.00"]
}

test "a circle through a company that sells mostly outside is solved" {
  year = year_of(
    [
      company("Hosting", hosting_range, costs: "1000000"),
      company("Shop", shop_range, costs: "1000000", sales: "2000000"),
    ],
    [("Hosting", "Shop", "950000"), ("Shop", "Hosting", "1000")],
  )
  outcome = true_up(year)
  expect outcome.circles == [Circle { companies: ["Hosting", "Shop"], is_solved: true }]
  expect corrections_of(year) == [
    "price Hosting>Shop 101098.26 EUR",
    "price Shop>Hosting 45.96 EUR",
    "balance Parent>Shop -90073.22 EUR",
  ]
  expect (outcome.companies[0].after.margin, outcome.companies[2].after.margin) == (5, 2)
}

test "a whole price change may be too large to book, if the customers' part isn't" {
  // A's sales would have to reach 10^17, and the parent's part of that is a thousandth.
  year = year_of(
    [company("A", on_sales(99, 99), costs: "1e15", sales: "999e12")],
    [("A", "Parent", "1e12")],
  )
  expect corrections_of(year)[0] == "price A>Parent 99000000000000.00 EUR"
}

test "passed-through costs are spread over outside sales too" {
  year = year_of(
    [company("A", cost_plus, sales: "300", passed_through: "200"), company("B", cost_plus)],
    [("A", "B", "100")],
  )
  expect true_up(year).companies[1].after.passed_through == amount("50")

  // B still pays for its part, though A has too much profit.
  expect corrections_of(year)[0] == "price A>B -50.00 EUR"
}

fn year_with_passed_through(passed_through: Str) -> Year {
  year_of(
    [
      company(
        "Hosting",
        hosting_range,
        costs: "1000",
        sales: "2525",
        passed_through: passed_through,
      ),
      company("Platform", platform_range, costs: "1000"),
    ],
    [("Hosting", "Platform", "2525"), ("Platform", "Parent", "3677.50")],
  )
}

test "a passed-through cost earns no markup when its supplier also sells outside" {
  expect corrections_of(year_with_passed_through("4000")) == []
  expect profits_of(year_with_passed_through("4000"))
    == ["Hosting 50.00", "Parent -3677.50", "Platform 152.50"]

  year = year_with_passed_through("5000")
  expect profits_of(year) == ["Hosting 50.00", "Parent -4677.50", "Platform 152.50"]
  expect corrections_of(year) == [
    "price Hosting>Platform 500.00 EUR",
    "price Platform>Parent 500.00 EUR",
    "balance Hosting>Parent 500.00 EUR",
  ]
}

test "nobody earns anything if the only cost is passed through" {
  year = year_of(
    [
      company("Hosting", hosting_range, sales: "500", passed_through: "1200"),
      company("Platform", platform_range),
    ],
    [("Hosting", "Platform", "500"), ("Platform", "Parent", "500")],
  )
  expect profits_of(year) == ["Hosting 0.00", "Parent -700.00", "Platform 0.00"]
  expect corrections_of(year) == [
    "price Hosting>Platform 100.00 EUR",
    "price Platform>Parent 100.00 EUR",
    "balance Hosting>Parent 100.00 EUR",
  ]
}
