type SmallWeight = Int where 1 <= it <= 1000

test "an amount is shared in proportion, and a credit in the same way" {
  expect split(100, [50, 30, 20], 100) == [50, 30, 20]
  expect split(100, [1, 1, 1], 3) == [33, 34, 33]
  expect split(-100, [1, 1, 1], 3) == [-33, -34, -33]
  expect split(money.max_units, [money.max_units - 1, 1], money.max_units)
    == [money.max_units - 1, 1]
}

test "one unit more never lowers a share" (
  amount: i16,
  first: SmallWeight,
  rest: List<SmallWeight>,
) {
  weights = ([first] + rest).map(weight => Weight(weight))
  before = split(amount, weights, weights.sum())
  for at, share in split(Int(amount) + 1, weights, weights.sum()) { expect share >= before[at] }
}

test "with the largest first, each share is within 3 units of exact" (
  amount: i32,
  first: SmallWeight,
  rest: List<SmallWeight>,
) {
  weights = ([first] + rest).map(weight => Weight(weight)).sorted().reversed()
  total = weights.sum()
  for at, share in split(amount, weights, total) {
    expect (share * total - amount * weights[at]).abs() <= 3 * total
  }
}
