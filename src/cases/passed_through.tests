// Worked cases of how passed-through costs are followed, down chains and round circles.
import ../intercompany { true_up }
import ../outcome { Circle }
import ../samples {
  amount, company, corrections_of, cost_plus, on_costs, passed_through_of, profits_of, year_of,
}

test "a company earns nothing on its passed-through costs" {
  year = year_of(
    [company("A", cost_plus, costs: "1000", passed_through: "4000")],
    [("A", "Parent", "5000")],
  )
  expect corrections_of(year) == ["price A>Parent 50.00 EUR"]
}

test "a passed-through cost earns no markup down the chain, even if it's over budget" {
  (passed_through, parent) = each(("4000", "-6152.50"), ("4500", "-6652.50"), ("3000", "-5152.50"))
  year = year_of(
    [
      company("A", on_costs(5, 5), costs: "1000", passed_through: passed_through),
      company("B", on_costs(5, 5), costs: "1000"),
    ],
    [("A", "B", "5000"), ("B", "Parent", "6000")],
  )
  expect profits_of(year) == ["A 50.00", "B 102.50", "Parent {parent}"]
}

test "the parent's passed-through costs are followed, up to what it billed" {
  (passed_through, reached) = each(("60", "60"), ("500", "100"))
  year = year_of(
    [company("A", cost_plus), company("Parent", none, passed_through: passed_through)],
    [("Parent", "A", "100"), ("A", "Parent", "100")],
  )
  expect true_up(year).companies[0].after.passed_through == amount(reached)
}

test "a sister marks up the part of the parent's passed-through cost that's for outside sales" {
  year = year_of(
    [
      company("Holding", none, sales: "9000", passed_through: "1000"),
      company("Platform", on_costs(10, 10)),
    ],
    [("Holding", "Platform", "1000"), ("Platform", "Holding", "1000")],
    parent: "Holding",
  )
  expect passed_through_of(year)[1] == "Platform 100.00"
  expect corrections_of(year) == ["price Platform>Holding 90.00 EUR"]
  expect profits_of(year)[1] == "Platform 90.00"
}

test "a passed-through cost that's billed to the parent in a price ends there" {
  year = year_of(
    [
      company("Hosting", on_costs(5, 5), passed_through: "1000"),
      company("Platform", on_costs(10, 10)),
    ],
    [
      ("Hosting", "Holding", "1000"),
      ("Holding", "Platform", "1000"),
      ("Platform", "Holding", "1000"),
    ],
    parent: "Holding",
  )
  expect passed_through_of(year)[2] == "Platform 0.00"
  expect corrections_of(year) == ["price Platform>Holding 100.00 EUR"]
  expect profits_of(year)[1..] == ["Hosting 0.00", "Platform 100.00"]
}

test "a passed-through cost earns nothing as it goes round a circle" {
  year = year_of(
    [company("A", cost_plus, passed_through: "900"), company("B", cost_plus)],
    [("A", "B", "100"), ("A", "Parent", "100"), ("B", "A", "25"), ("B", "Parent", "25")],
  )
  expect profits_of(year) == ["A 0.00", "B 0.00", "Parent -900.00"]
  expect true_up(year).companies.map(each => each.after.passed_through.number())
    == ["1200.00", "600.00", "0.00"]
}

test "a passed-through cost earns nothing in a circle that it can never leave" {
  year = year_of(
    [company("A", cost_plus, passed_through: "900"), company("B", cost_plus)],
    [("A", "B", "1000"), ("B", "A", "1000")],
  )
  expect corrections_of(year) == ["balance A>Parent 900.00 EUR"]
  expect profits_of(year) == ["A 0.00", "B 0.00", "Parent -900.00"]
}

test "a circle that a passed-through cost can't leave keeps its prices, even if it allows a loss" {
  // B's markup would otherwise be earned on the 7,500 that A charged it to recover the 900.
  year = year_of(
    [company("A", on_costs(-20, 0), passed_through: "900"), company("B", on_costs(10, 10))],
    [("A", "B", "1000"), ("B", "A", "1000")],
  )
  expect true_up(year).circles == [Circle { companies: ["A", "B"], is_solved: false }]
  expect corrections_of(year) == ["balance A>Parent 900.00 EUR"]
  expect profits_of(year) == ["A 0.00", "B 0.00", "Parent -900.00"]
}

test "where passed-through costs can hardly leave a circle, only its other costs are marked up" {
  year = year_of(
    [
      company("A", cost_plus, costs: "100", passed_through: "900"),
      company("B", cost_plus, costs: "200"),
    ],
    [("A", "B", "1000"), ("B", "A", "1000"), ("B", "Parent", "0.01")],
  )

  // A cent of B's 1000 goes to the parent, so a cent of what it billed A is for its other costs.
  expect true_up(year).companies.map(each => each.after.passed_through.number())
    == ["1899.99", "1000.00", "0.00"]
  expect profits_of(year) == ["A 5.01", "B 10.00", "Parent -1215.01"]
}

test "a company in a closed circle passes on no more than it has, however much it billed" {
  // A has its own cent, and at most the 100 that B billed it. B earns 5% on all the rest.
  year = year_of(
    [
      company("A", cost_plus, costs: "100000", passed_through: "0.01"),
      company("B", cost_plus, costs: "200"),
    ],
    [("A", "B", "106000"), ("B", "A", "100")],
  )
  expect true_up(year).companies.map(each => each.after.passed_through.number())
    == ["100.01", "100.01", "0.00"]
  expect profits_of(year) == ["A 5899.99", "B 5305.00", "Parent -111405.00"]
}

test "a circle that a passed-through cost can't leave is solved if no price has to change" {
  year = year_of(
    [company("A", cost_plus, costs: "-900", passed_through: "900"), company("B", cost_plus)],
    [("A", "B", "1000"), ("B", "A", "1000")],
  )
  expect true_up(year).circles == [Circle { companies: ["A", "B"], is_solved: true }]
  expect corrections_of(year) == []
}

test "a circle that keeps its prices passes on no more than it billed" {
  // C paid B 20, so it still has its own 500 to earn on, and its 30 is within its range.
  year = year_of(
    [
      company("A", cost_plus, costs: "100", passed_through: "900"),
      company("B", cost_plus, costs: "200"),
      company("C", cost_plus, costs: "500"),
    ],
    [("A", "B", "1000"), ("B", "A", "980"), ("B", "C", "20"), ("C", "Parent", "550")],
  )
  outcome = true_up(year)
  expect outcome.circles == [Circle { companies: ["A", "B"], is_solved: false }]
  expect profits_of(year) == ["A 5.00", "B 10.00", "C 30.00", "Parent -1745.00"]
  expect corrections_of(year) == ["balance A>Parent 985.00 EUR", "balance B>Parent 210.00 EUR"]
  expect outcome.companies.map(each => each.after.passed_through.number())
    == ["1880.00", "1000.00", "20.00", "0.00"]
}

test "an unsolved circle passes on no more than it has, though that takes hundreds of rounds" {
  // 500 is all that there is, and the quarter is from rounding.
  range = on_costs(5, 8)
  year = year_of(
    [
      company("A", range, costs: "100"),
      company("B", range, costs: "200"),
      company("C", range, passed_through: "500"),
    ],
    [("A", "B", "1000"), ("B", "A", "980"), ("B", "C", "20"), ("C", "A", "10")],
  )
  expect true_up(year).circles == [Circle { companies: ["A", "B", "C"], is_solved: false }]
  expect corrections_of(year)
    == ["balance A>Parent 119.49 EUR", "balance B>Parent 234.99 EUR", "balance C>Parent 510.50 EUR"]
  expect passed_through_of(year)[..2] == ["A 500.25", "B 500.25"]
  expect profits_of(year)[..2] == ["A 29.49", "B 34.99"]
}

test "what an unsolved circle passes on falls for all of 10,000 rounds, and then stays there" {
  // B passes two cents on to C, which passes one on to A. So every two rounds take a cent off both
  // A's amount and B's.
  year = year_of(
    [
      company("A", cost_plus),
      company("B", cost_plus),
      company("C", cost_plus, passed_through: "500"),
    ],
    [("A", "B", "1000"), ("B", "A", "999.98"), ("B", "C", "0.02"), ("C", "A", "0.01")],
  )
  expect passed_through_of(year)[..2] == ["A 949.99", "B 950.00"]
}
