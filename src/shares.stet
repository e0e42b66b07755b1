// Shares an amount out in whole units.
must only panic explicitly

import ./money { Units }

pub type Weight = Units where it > 0

// Shares `amount` in proportion to `weights`, which add up to `total`. Each share is taken from
// what the earlier ones left, so with the largest weights first, none is more than a few units out.
//
// A larger amount never gives anyone a smaller share, which is what lets a circle of companies come
// to rest. Giving the odd units to the largest remainders would lose that.
pub fn split(amount: Units, weights: [Weight], total: Weight) -> List<Units> {
  proved require weights.sum() == total

  claim result.size == weights.size
  claim result.sum() == amount
  claim every at, share in result { share == exact_share(amount, weights, at) }

  // If no more than the total is credited, nobody is credited more than their weight.
  claim if amount >= -total {
    every at, share in result { share >= -weights[at] }
  }

  var shares = List<Units>(), amount_left: Int = amount, weight_left: Int = total
  for at, weight in weights {
    invariant shares.size == at and shares.sum() + amount_left == amount
    invariant weight_left == weights[at..].sum() and weight_left <= total
    invariant weight_left > 0 or amount_left == 0
    invariant amount_left == left_after(amount, weights, at)
    invariant if amount >= -total {
      amount_left >= -weight_left and every done, share in shares { share >= -weights[done] }
    }

    share = portion(amount_left, weight, weight_left)
    shares.push(share)
    amount_left -= share
    weight_left -= weight
  }

  shares
}

// The share that claims go by.
pub spec fn exact_share(amount: Int, weights: [Weight], at: Int) -> Int {
  claim if amount == 0 { result == 0 }

  left_after(amount, weights, at) - left_after(amount, weights, at + 1)
}

spec fn left_after(amount: Int, weights: [Weight], count: Int) -> Int {
  claim if amount == 0 { result == 0 }

  if count <= 0 or count > weights.size { return amount }
  left = left_after(amount, weights, count - 1)
  left - nearest(left, weights[count - 1], weights[count - 1..].sum())
}

pub proof fn share_rises(less: Int, more: Int, weights: [Weight], at: Int) {
  require 0 <= less <= more, 0 <= at < weights.size

  claim exact_share(less, weights, at) <= exact_share(more, weights, at)
  claim 0 <= left_after(less, weights, at + 1) <= left_after(more, weights, at + 1)

  if at > 0 { share_rises(less, more, weights, at - 1) }
  part_and_rest_rise(
    left_after(less, weights, at),
    left_after(more, weights, at),
    weights[at],
    weights[at..].sum(),
  )
}

proof fn part_and_rest_rise(less: Int, more: Int, part: Int, whole: Int) {
  require 0 <= less <= more, 0 <= part <= whole

  claim nearest(less, part, whole) <= nearest(more, part, whole)
  claim 0 <= less - nearest(less, part, whole) <= more - nearest(more, part, whole)
}

// Returns `amount * part / whole`, to the nearest unit.
fn portion(amount: Units, part: Int, whole: Int) -> Units {
  require 0 < part <= whole

  claim result == nearest(amount, part, whole)
  claim min(amount, 0) <= result <= max(amount, 0)
  claim if part == whole { result == amount }
  claim if amount >= -whole { result >= -part and amount - result >= part - whole }

  amount.mul_div(part, whole, :half_up) else panic("a portion is no larger than the amount")
}

// `amount * part / whole` in exact arithmetic, to the nearest unit, with a half going away from 0.
pub spec fn nearest(amount: Int, part: Int, whole: Int) -> Int {
  if whole <= 0 { return 0 }
  if amount >= 0 {
    (2 * amount * part + whole) / (2 * whole)
  } else {
    -((whole - 2 * amount * part) / (2 * whole))
  }
}

// A share that's within half a unit of the exact one is the nearest.
pub proof fn only_one_is_nearest(share: Int, amount: Int, part: Int, whole: Int) {
  spec excess = 2 * (share * whole - amount * part)

  require 0 < part <= whole
  require if amount >= 0 { -whole < excess <= whole } else { -whole <= excess < whole }

  claim share == nearest(amount, part, whole)
}

// If an amount rises by no more than a cost does, so does its part, to within a unit.
pub proof fn parts_keep_pace(amounts: (Int, Int), costs: (Int, Int), part: Int, whole: Int) {
  require 0 < part <= whole, 0 <= costs.0 <= costs.1, amounts.1 - amounts.0 <= costs.1 - costs.0

  spec rise = nearest(amounts.1, part, whole) - nearest(amounts.0, part, whole)
  spec cost_rise = nearest(costs.1, part, whole) - nearest(costs.0, part, whole)

  claim cost_rise >= 0 and rise <= cost_rise + 1

  prove rise * whole <= (amounts.1 - amounts.0) * part + whole
  prove cost_rise * whole > (costs.1 - costs.0) * part - whole
}
