// Worked cases of the currency that a correction is billed in, and of its conversion.
import ../intercompany { true_up }
import ../outcome { Correction }
import ../samples {
  amount, company, corrections_of, cost_plus, on_costs, on_sales, profits_of, year_of,
}
import ../year { Company, Cost }

test "customers share an adjustment by what they were billed, each in its invoices' currency" {
  year = year_of(
    [company("A", cost_plus, costs: "1000"), company("B", on_sales(0, 50), sales: "1000")],
    [("A", "B", "500 USD"), ("A", "Parent", "50000 JPY"), ("A", "B", "250 USD")],
  )
  expect corrections_of(year) == ["price A>B 125.00 USD", "price A>Parent 8333 JPY"]
  expect true_up(year).corrections[0] == Correction {
    seller: "A",
    buyer: "B",
    reason: :price,
    adjusted: "A",
    amount: amount("125 USD"),
    group_amount: amount("100"),
    corrects: ["1", "3"],
  }
}

test "a reseller with no internal customers is balanced by the parent, in its own currency" {
  reseller = Company { ..company("R", on_sales(2, 4), sales: "1000"), currency: "USD" }
  year = year_of([company("A", cost_plus, costs: "1000"), reseller], [("A", "R", "970")])
  expect corrections_of(year) == ["price A>R 80.00 EUR", "balance Parent>R -87.50 USD"]
  expect profits_of(year) == ["A 50.00", "Parent -70.00", "R 20.00"]
}

test "rounding never credits a customer more than it was billed in its invoices' currency" {
  // These are worth 74.08 and 0.03 EUR, which convert back to 12347 and 5 JPY.
  (invoices, credit) =
    each((["12346 JPY", "0 JPY", "0 JPY"], "-12346"), (["1 JPY", "1 JPY", "1 JPY"], "-3"))
  year = year_of([company("A", cost_plus)], invoices.map(yen => ("A", "Parent", yen)))
  expect corrections_of(year) == ["price A>Parent {credit} JPY"]
}

test "a correction names a customer's cancelled invoices too, and they count for its currency" {
  var year = year_of(
    [company("Hosting", on_costs(5, 5), costs: "1000")],
    [
      ("Hosting", "Holding", "800 GBP"),
      ("Hosting", "Holding", "100 USD"),
      ("Hosting", "Holding", "-100 USD"),
    ],
    parent: "Holding",
  )
  year.rates = Map.of_pairs([("GBP", 1.25), ("USD", 0.92)])
  expect corrections_of(year) == ["price Hosting>Holding 50.00 EUR"]
  expect true_up(year).corrections[0].corrects == ["1", "2", "3"]
  expect profits_of(year)[1] == "Hosting 50.00"

  year.invoices.truncate(1)
  expect corrections_of(year) == ["price Hosting>Holding 40.00 GBP"]
  expect profits_of(year)[1] == "Hosting 50.00"
}

test "a correction is booked in the group's decimal places, and billed in its invoices'" {
  hosting = Company {
    name: "Hosting",
    range: on_costs(5, 5),
    costs: [Cost { amount: amount("100.003 KWD") }],
  }

  var year = year_of(
    [hosting, Company { name: "Holding" }],
    [("Hosting", "Holding", "100 KWD")],
    parent: "Holding",
  )
  year.currency = "JPY"
  year.rates = Map.of_pairs([("KWD", 490)])
  expect corrections_of(year) == ["price Hosting>Holding 5.004 KWD"]
  expect true_up(year).corrections[0].group_amount == amount("2452 JPY")
  expect true_up(year).companies[1].after.profit == amount("2451 JPY")
}
