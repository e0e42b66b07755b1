// Shares an amount out in whole units.
must only panic explicitly

import ./money { Units }

pub type Weight = Units where it > 0

// Shares `amount` in proportion to `weights`, which add up to `total`. Each share is taken from
// what the earlier ones left, so with the largest weights first, none is more than a few units out.
//
// A larger amount never gives anyone a smaller share, which is what lets a circle of companies come
// to rest. Giving the odd units to the largest remainders would lose that.
pub fn split(amount: Units, weights: [Weight], total: Weight) -> List<Units> {
  proved require weights.sum() == total

  claim result.size == weights.size
  claim result.sum() == amount

  // If no more than the total is credited, nobody is credited more than their weight.
  claim if amount >= -total {
    every at, share in result { share >= -weights[at] }
  }

  var shares = List<Units>(), amount_left: Int = amount, weight_left: Int = total
  for at, weight in weights {
    invariant shares.size == at and shares.sum() + amount_left == amount
    invariant weight_left == weights[at..].sum() and weight_left <= total
    invariant weight_left > 0 or amount_left == 0
    invariant if amount >= -total {
      amount_left >= -weight_left and every done, share in shares { share >= -weights[done] }
    }

    share = portion(amount_left, weight, weight_left)
    shares.push(share)
    amount_left -= share
    weight_left -= weight
  }

  shares
}

// Returns `amount * part / whole`, to the nearest unit.
pub fn portion(amount: Units, part: Int, whole: Int) -> Units {
  require 0 <= part <= whole, whole > 0

  claim min(amount, 0) <= result <= max(amount, 0)
  claim if part == whole { result == amount }
  claim if amount >= -whole { result >= -part and amount - result >= part - whole }

  amount.mul_div(part, whole, :half_up) else panic("a portion is no larger than the amount")
}
