// Invoices and costs that cancel out in their own currency, but leave a cent once they're
// converted.
import ../intercompany { true_up }
import ../outcome { Circle }
import ../samples {
  amount, company, corrections_of, cost_plus, marked, on_costs, passed_through_of, profits_of,
  year_of,
}
import ../year { Company, Cost, Year }

// These are worth 920.05, 920.05 and -1840.09 EUR.
const three_amounts: List<Text> = ["1000.05 USD", "1000.05 USD", "-2000.10 USD"]

fn year_with_dollars(companies: [Company], invoices: [(Str, Str, Str)]) -> Year {
  var year = year_of(companies, invoices)
  year.rates["USD"] = 0.92
  year
}

// Hosting billed Platform these amounts, and nobody else anything.
fn hosting_billed(amounts: [Text]) -> Year {
  year_with_dollars(
    [
      company("Hosting", on_costs(5, 5), costs: "100000"),
      company("Platform", on_costs(10, 10), costs: "10000"),
    ],
    amounts.map(billed => ("Hosting", "Platform", billed[..])) + [("Platform", "Parent", "11000")],
  )
}

test "a buyer whose invoices were all cancelled bears no adjustment" {
  year = hosting_billed(three_amounts)
  expect corrections_of(year)
    == ["price Platform>Parent 0.02 EUR", "balance Hosting>Parent 104999.99 EUR"]
  expect profits_of(year) == ["Hosting 5000.00", "Parent -116000.01", "Platform 1000.01"]
}

test "a buyer whose invoices leave nothing in each of several currencies bears no adjustment" {
  // The yen are worth 0.01, 0.01 and -0.01 EUR.
  year = hosting_billed(three_amounts + ["1 JPY", "1 JPY", "-2 JPY", each("0", "-0.01")])
  expect corrections_of(year).all(each => not each.starts_with("price Hosting"))
}

test "an only customer that's left with a cent billed bears the whole adjustment" {
  year = hosting_billed(three_amounts + [each("0.01 USD", "0.01 EUR")])
  expect true_up(year).corrections[0].group_amount == amount("104999.98")
  expect corrections_of(year)[0].starts_with("price Hosting>Platform")
}

test "a buyer whose invoices were all cancelled gets no passed-through costs" {
  var year = hosting_billed(three_amounts)
  year.companies[0].costs[marked].amount = amount(each("500", "-500"))
  expect passed_through_of(year)[2] == "Platform 0.00"
}

test "cancelled invoices make no circle" {
  year = year_with_dollars(
    [company("Hosting", on_costs(5, 5), costs: "10000"), company("Platform", on_costs(10, 10))],
    three_amounts.map(billed => ("Platform", "Hosting", billed[..]))
      + [("Hosting", "Platform", "9000")],
  )
  expect true_up(year).circles == []
  expect corrections_of(year)
    == ["price Hosting>Platform 1500.02 EUR", "balance Platform>Parent 11550.02 EUR"]
  expect profits_of(year) == ["Hosting 500.01", "Parent -11550.02", "Platform 1050.01"]
}

// Any passed-through cost would go round this circle until it filled the invoices.
fn closed_circle() -> Year {
  year_with_dollars(["A", "B"].map(name => company(name, on_costs(5, 5), costs: "10000")), [
    ("A", "B", "9000"),
    ("B", "A", "9000"),
  ])
}

test "passed-through costs that cancel out pass nothing on" {
  var year = closed_circle()
  for paid in three_amounts {
    year.companies[0].costs.push(Cost { amount: amount(paid), passed_through: true })
  }

  expect true_up(year).circles == [Circle { companies: ["A", "B"], is_solved: false }]
  expect corrections_of(year) == ["balance A>Parent 10950.02 EUR", "balance B>Parent 10950.00 EUR"]
  expect profits_of(year)[..2] == ["A 950.01", "B 950.00"]
}

test "costs that cancel out pass nothing on, even if some were paid on the company's behalf" {
  var year = closed_circle()
  for paid in three_amounts {
    (payer, on_behalf_of) = each((0, none), (2, some(Text("A"))))
    year.companies[payer].costs.push(Cost {
      amount: amount(paid),
      passed_through: true,
      on_behalf_of,
    })
  }

  expect profits_of(year)[..2] == ["A 950.01", "B 950.00"]
}

test "the cent that cancelled invoices leave is balanced, and not credited" {
  invoices = ["1 JPY", "1 JPY", "-2 JPY"]
  year = year_of([company("A", cost_plus)], invoices.map(yen => ("A", "Parent", yen)))
  expect corrections_of(year) == ["balance A>Parent -0.01 EUR"]
}
