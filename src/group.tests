import ./samples { amount, company, on_costs, year_of }

fn two_sisters(invoices: [(Str, Str, Str)]) -> Year {
  year_of(
    [
      company("B", on_costs(5, 8)),
      company("A", on_costs(5, 8), costs: "100 USD", sales: "7", passed_through: "1000 JPY"),
    ],
    invoices,
  )
}

test "a company's books add up its outside and internal amounts, in the group's currency" {
  group = Group.of(two_sisters([("A", "B", "50 USD"), ("Parent", "A", "3")]))
  expect group.members.map(member => member.name) == ["A", "B", "Parent"]
  expect group.parent == 2
  expect group.members[0].books == Books { sales: 4700, costs: 8900, passed_through: 600 }
  expect group.members[1].books == Books { costs: 4000 }
}

test "invoices and credit notes are netted for each customer, and the largest comes first" {
  group =
    Group.of(two_sisters([("A", "B", "50 USD"), ("A", "Parent", "100 USD"), ("A", "B", "-10")]))
  expect group.members[0].billed == 11_000
  expect group.members[0].customers
    == [Customer { buyer: 2, billed: 8000 }, Customer { buyer: 1, billed: 3000 }]
  expect group.price_billing(0, 2)
    == Billing { total: 8000, amounts: [amount("100 USD")], numbers: ["2"], currency: "USD" }
  expect group.price_billing(0, 1) == Billing {
    total: 3000,
    amounts: [amount("50 USD"), amount("-10")],
    numbers: ["1", "3"],
    currency: none,
  }
}

test "a buyer that was credited all that it was billed isn't a customer" {
  group = Group.of(two_sisters([("A", "B", "50"), ("A", "B", each("-50", "-60"))]))
  expect group.members[0].customers.is_empty()
}

test "a company is refused if it's repeated or unknown, or has a wrong range or currency" {
  a = company("A", on_costs(5, 8))
  expect Group.of(year_of([a, a], [])) fails Problem.repeated_company("A")
  expect Group.of(year_of([company("A", none)], [])) fails Problem.missing_range("A")
  expect Group.of(year_of([company("Parent", on_costs(5, 8))], [])) fails Problem.parent_has_range(
    "Parent"
  )
  expect Group.of(Year { ..year_of([], []), parent: "X" }) fails Problem.unknown_company("X")
  expect Group.of(year_of([Company { ..a, currency: "GBP" }], [])) fails Problem.missing_rate("GBP")
}

test "an invoice is refused if its companies, its currency or its amount are wrong" {
  expect Group.of(two_sisters([("A", "X", "1")])) fails Problem.unknown_company("X")
  expect Group.of(two_sisters([("X", "A", "1")])) fails Problem.unknown_company("X")
  expect Group.of(two_sisters([("A", "A", "1")])) fails Problem.invoice_to_self("A", "1")
  expect Group.of(two_sisters([("A", "B", "1 GBP")])) fails Problem.missing_rate("GBP")
  expect Group.of(two_sisters([("A", "B", "1e16"), ("A", "B", "1")])) fails money.TooLarge {}
}

test "two sellers may use the same invoice number, but one may not use it twice" {
  var year = two_sisters([("A", "B", "1"), ("B", "A", "1"), ("A", "Parent", "1")])
  year.invoices[1].id = "1"
  expect Group.of(year) succeeds
  year.invoices[2].id = "1"
  expect Group.of(year) fails Problem.repeated_invoice("A", "1")
}

test "the group's own currency may only have a rate of 1" {
  var year = two_sisters([])
  year.rates["EUR"] = 1
  expect Group.of(year) succeeds
  year.rates["EUR"] = 1.1
  expect Group.of(year) fails Problem.group_rate_is_not_one("EUR")
}

test "a minimum is in the group's currency, and isn't negative" {
  year = two_sisters([])
  expect Group.of(year).minimum == 0
  expect Group.of(Year { ..year, minimum: amount("0") }).minimum == 0
  expect Group.of(Year { ..year, minimum: amount("25") }).minimum == 2500
  expect Group.of(Year { ..year, minimum: amount("-0.01") }) fails Problem.negative_minimum

  // There's a rate for USD, and none for GBP.
  minimum = amount(each("25 USD", "0 USD", "25 GBP"))
  expect Group.of(Year { ..year, minimum }) fails Problem.minimum_not_in_group_currency(
    minimum.currency
  )
}
