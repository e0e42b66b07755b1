// Worked cases of corrections that are too small to issue.
import ../intercompany { true_up }
import ../outcome { Circle, Correction }
import ../samples { amount, company, on_costs, on_sales, passed_through_of, profits_of, year_of }
import ../year { Cost, Invoice, Year }

// Positions in the year's companies. The first three are also those of Hosting's invoices to them.
const platform = 0
const support = 1
const training = 2
const hosting = 3

// Hosting is 500 short of its range, and its customers' shares of that are 460, 24 and 16.
fn year_with_small_shares() -> Year {
  companies = [
    company("Platform", on_costs(10, 10)),
    company("Support", on_costs(10, 10)),
    company("Training", on_costs(10, 10)),
    company("Hosting", on_costs(5, 5), costs: "10000"),
  ]
  var year = year_of(
    companies,
    [
      ("Hosting", "Platform", "9200"),
      ("Hosting", "Support", "480"),
      ("Hosting", "Training", "320"),
      ("Platform", "Holding", "10120"),
      ("Support", "Holding", "528"),
      ("Training", "Holding", "352"),
    ],
    parent: "Holding",
  )
  year.minimum = amount("25")
  year
}

fn describe(corrections: [Correction]) -> List<Text> {
  corrections.map(each => "{each.reason} {each.seller}>{each.buyer} {each.group_amount.number()}")
}

fn issued_in(year: Year) -> List<Text> { describe(true_up(year).corrections) }

fn waived_in(year: Year) -> List<Text> { describe(true_up(year).waived) }

fn expect_two_small_charges_to_be_waived(year: Year) {
  expect issued_in(year) == [
    "price Hosting>Platform 460.00",
    "price Platform>Holding 506.00",
    "balance Hosting>Holding 40.00",
  ]
  expect waived_in(year) == ["price Hosting>Support 24.00", "price Hosting>Training 16.00"]
  expect profits_of(year)[1..]
    == ["Hosting 500.00", "Platform 966.00", "Support 48.00", "Training 32.00"]
}

test "small charges are waived, their customers are left alone, and the parent balances them" {
  expect_two_small_charges_to_be_waived(year_with_small_shares())
}

test "a correction of exactly the minimum is issued, and one balance covers outside sales too" {
  var year = year_with_small_shares()
  year.minimum = amount("24")
  year.companies[hosting] = company("Hosting", on_costs(5, 5), costs: "20000", sales: "10000")
  expect issued_in(year) == [
    "price Hosting>Platform 460.00",
    "price Hosting>Support 24.00",
    "price Platform>Holding 506.00",
    "price Support>Holding 26.40",
    "balance Hosting>Holding 516.00",
  ]
  expect waived_in(year) == ["price Hosting>Training 16.00"]
  expect profits_of(year)[1..]
    == ["Hosting 1000.00", "Platform 966.00", "Support 50.40", "Training 32.00"]
}

test "small credits are waived, as small charges are" {
  var year = year_with_small_shares()
  year.companies[hosting] = company("Hosting", on_costs(25, 25), costs: "7600")
  expect issued_in(year) == [
    "price Hosting>Platform -460.00",
    "price Platform>Holding -506.00",
    "balance Hosting>Holding -40.00",
  ]
  expect waived_in(year) == ["price Hosting>Support -24.00", "price Hosting>Training -16.00"]
  expect profits_of(year)[1..]
    == ["Hosting 1900.00", "Platform 874.00", "Support 48.00", "Training 32.00"]
}

test "a correction is waived by its amount in the group's currency, and keeps every field" {
  var year = year_with_small_shares()
  year.invoices[support].amount = amount("600 USD")
  expect_two_small_charges_to_be_waived(year)
  expect true_up(year).waived[0] == Correction {
    seller: "Hosting",
    buyer: "Support",
    reason: :price,
    adjusted: "Hosting",
    amount: amount("30 USD"),
    group_amount: amount("24"),
    corrects: ["2"],
  }
}

test "a margin on sales is balanced on the sales that the issued corrections leave" {
  var year = year_with_small_shares()
  year.companies[hosting] = company("Hosting", on_sales(20, 20), costs: "8400")
  expect issued_in(year) == [
    "price Hosting>Platform 460.00",
    "price Platform>Holding 506.00",
    "balance Holding>Hosting -32.00",
  ]
  expect waived_in(year) == ["price Hosting>Support 24.00", "price Hosting>Training 16.00"]

  after = true_up(year).companies[1].after
  expect (after.profit, after.sales) == (amount("2092"), amount("10460"))
}

test "the parent balances all of an adjustment whose shares are all waived" {
  year = Year { ..year_with_small_shares(), minimum: amount("480") }
  expect issued_in(year) == ["balance Hosting>Holding 500.00"]
  expect waived_in(year) == [
    "price Hosting>Platform 460.00",
    "price Hosting>Support 24.00",
    "price Hosting>Training 16.00",
  ]
  expect profits_of(year)[1..]
    == ["Hosting 500.00", "Platform 920.00", "Support 48.00", "Training 32.00"]
}

test "a small correction is issued within a circle, and waived outside it" {
  var year = year_with_small_shares()
  year.companies[hosting] = company("Hosting", on_costs(5, 5), costs: "9880")
  year.invoices[3].amount = amount("10000")
  year.invoices.push(Invoice {
    id: "7",
    seller: "Platform",
    buyer: "Hosting",
    amount: amount("120"),
  })

  expect true_up(year).circles == [Circle { companies: ["Hosting", "Platform"], is_solved: true }]
  expect issued_in(year) == [
    "price Hosting>Platform 465.88",
    "price Platform>Holding 506.39",
    "price Platform>Hosting 6.08",
    "balance Hosting>Holding 40.51",
  ]
  expect waived_in(year) == ["price Hosting>Support 24.31", "price Hosting>Training 16.20"]
  expect profits_of(year)[1..]
    == ["Hosting 500.31", "Platform 966.59", "Support 48.00", "Training 32.00"]
}

test "nothing is waived with a minimum of 0, or none" {
  year = Year {
    ..year_with_small_shares(),
    minimum: if each(false, true) { amount("0") } else { none },
  }

  expect issued_in(year) == [
    "price Hosting>Platform 460.00",
    "price Hosting>Support 24.00",
    "price Hosting>Training 16.00",
    "price Platform>Holding 506.00",
    "price Support>Holding 26.40",
    "price Training>Holding 17.60",
  ]
  expect waived_in(year) == []
}

test "a small balance is still issued, or its company would end outside its range" {
  var year = Year { ..year_with_small_shares(), minimum: amount("20") }
  expect waived_in(year) == ["price Hosting>Training 16.00"]
  expect issued_in(year).last() == "balance Hosting>Holding 16.00"

  // Training's own correction is to the parent.
  year.minimum = amount("16")
  year.invoices[5].amount = amount("369.59")
  expect waived_in(year) == ["price Training>Holding 0.01"]
  expect issued_in(year).last() == "balance Training>Holding 0.01"
  expect profits_of(year)[1..]
    == ["Hosting 500.00", "Platform 966.00", "Support 50.40", "Training 33.60"]
}

test "a small recharge is still issued, or the cost would fall on its payer" {
  var year = year_with_small_shares()
  cost = Cost { amount: amount("3"), on_behalf_of: "Holding", via: ["Training"] }
  year.companies[platform].costs.push(cost)
  expect issued_in(year)
    == ["recharge Platform>Training 3.00", "recharge Training>Holding 3.00"]
      + issued_in(year_with_small_shares())
  expect waived_in(year) == waived_in(year_with_small_shares())

  // Holding bears the cost, and nobody else's profit moves.
  expect profits_of(year)[1..] == profits_of(year_with_small_shares())[1..]
}

// Hosting's other costs are `costs`, so at 5% it has to bill 1.05 times those, and
// `passed_through`.
fn year_with_passed_through(costs: Str, passed_through: Str) -> Year {
  var year = year_with_small_shares()
  year.companies[hosting] =
    company("Hosting", on_costs(5, 5), costs, passed_through: passed_through)
  year
}

test "a customer earns no markup on a refund whose credit is waived" {
  var year = year_with_passed_through("8000", "-500")
  year.companies[hosting].range = on_costs(25, 25)
  expect issued_in(year) == [
    "price Hosting>Platform -460.00",
    "price Platform>Holding -460.00",
    "balance Hosting>Holding -40.00",
  ]
  expect waived_in(year) == ["price Hosting>Support -24.00", "price Hosting>Training -16.00"]
  expect passed_through_of(year)[2..] == ["Platform -460.00", "Support 0.00", "Training 0.00"]
  expect profits_of(year)[1..]
    == ["Hosting 2000.00", "Platform 920.00", "Support 48.00", "Training 32.00"]
}

test "if a correction is waived, a refund is still followed as far as it paid for a rise in price" {
  // Hosting's other costs leave it 500 short.
  (refund, followed) = each(
    ("-750", "Platform -690.00, Support -24.00, Training -16.00"),
    ("-250", "Platform -230.00, Support -12.00, Training -8.00"),
  )
  var year = year_with_passed_through("10000", refund)
  year.minimum = amount("12.01")
  expect waived_in(year).count(each => each.starts_with("price Hosting")) == 2
  expect passed_through_of(year)[2..].join(", ") == followed
}

test "costs that the invoices can carry are followed in full, whatever is waived" {
  (costs, waived) = each(("9000", "21.60"), ("8200", "-18.72"))
  year = year_with_passed_through(costs, "1000")
  expect waived_in(year)[0] == "price Hosting>Support {waived}"
  expect passed_through_of(year)[2..] == ["Platform 920.00", "Support 48.00", "Training 32.00"]
  expect profits_of(year)[3..] == ["Support 43.20", "Training 28.80"]
}

test "a waived charge passes through no more than the customer paid" {
  year = year_with_passed_through("0", "10500")
  expect waived_in(year) == ["price Hosting>Support 24.00", "price Hosting>Training 16.00"]
  expect passed_through_of(year)[2..] == ["Platform 9660.00", "Support 480.00", "Training 320.00"]
}

test "a refund that isn't followed to a customer doesn't reach that one's customers either" {
  var year = year_with_passed_through("8000", "-500")
  year.companies[hosting].range = on_costs(25, 25)
  year.invoices[4].buyer = "Training"
  expect passed_through_of(year)[2..] == ["Platform -460.00", "Support 0.00", "Training 0.00"]
}
