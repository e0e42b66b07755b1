const cost_plus = Range { on: :costs, low: 5, high: 8 }
const reseller = Range { on: :sales, low: 2, high: 4 }

test "a company is moved to the nearest edge, and the edges are within the range" {
  (sales, gap) = each((1000, 50), (1049, 1), (1050, 0), (1065, 0), (1080, 0), (1081, -1))
  expect cost_plus.gap(Books { sales, costs: 1000 }) == gap
  expect cost_plus.price_gap(Books { sales, costs: 1000 }) == gap
}

test "an edge that falls between two cents is rounded into the range" {
  expect cost_plus.gap(Books { sales: 1001, costs: 1001 }) == 51
  expect cost_plus.gap(Books { sales: 1101, costs: 1001 }) == -20
}

test "a range that holds no whole cent takes the first cent above it" {
  exact = Range { on: :costs, low: 5, high: 5 }
  expect exact.gap(Books { sales: 1001, costs: 1001 }) == 51
  expect exact.gap(Books { sales: 1053, costs: 1001 }) == -1
}

test "a margin on sales allows for the sales that a price change adds" {
  expect reseller.gap(Books { sales: 4900, costs: 4900 }) == 98
  expect reseller.price_gap(Books { sales: 4900, costs: 4900 }) == 100
  expect reseller.price_gap(Books { sales: 6000, costs: 4800 }) == -1000
}

test "passed-through costs are left out of either base" {
  books = Books { sales: 1500, costs: 1400, passed_through: 400 }
  expect books.margin(:costs) == 10
  expect books.margin(:sales) == 9.0909
  expect cost_plus.gap(books) == -20
}

test "a company with no base breaks even" {
  books = Books { sales: 300, costs: 400, passed_through: each(400, 500) }
  range = each(cost_plus, reseller)
  expect books.margin(range.on) is none
  expect range.gap(books) == 100
  expect range.price_gap(books) == 100
}

test "a range may allow a loss" {
  range = Range { on: :costs, low: -2, high: 1 }
  expect range.gap(Books { sales: 900, costs: 1000 }) == 80
}

test "a margin that overflows is refused" {
  expect Books { sales: money.max_units, costs: 1 }.margin(:costs) fails TooLarge {}
}
