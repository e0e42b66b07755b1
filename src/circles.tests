import ./samples { company, on_costs, year_of }

// A supplies B and C, which bill each other. C bills the parent, which bills A.
fn sample_group() -> Group {
  Group.of(year_of(["A", "B", "C"].map(name => company(name, on_costs(5, 8))), [
    ("A", "B", "1"),
    ("B", "C", "1"),
    ("C", "B", "1"),
    ("C", "Parent", "1"),
    ("Parent", "A", "1"),
  ]))
}

test "suppliers come first, and no circle goes through the parent" {
  order = suppliers_first(sample_group())
  expect order.circles.map(circle => circle.sorted()) == [[3], [0], [1, 2]]
  expect order.turns == [1, 2, 2, 0]
}

test "an order is rejected if a member is early, missing, repeated or unknown" {
  group = sample_group()
  expect Order.checked(group, [[3], [0], [2, 1]]) is not none
  expect Order.checked(group, [[3], [1, 2], [0]]) is none
  expect Order.checked(group, [[3], [0], [1], [2]]) is none
  expect Order.checked(group, [[3], [0]]) is none
  expect Order.checked(group, [[3], [0], [1, 2, 1]]) is none
  expect Order.checked(group, [[3], [0], [0, 1, 2]]) is none
  expect Order.checked(group, [[3], [0], [1, 2], [4]]) is none
}
