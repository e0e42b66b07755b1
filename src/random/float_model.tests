// A short model of the prices, in floats, for years whose circles can all be solved. It shares no
// code with the program.
import ../intercompany { true_up }
import ../year { Year }
import ./exact_model
import ./years {
  billed, marked_costs, names, outside_sales, parent, price_change_of, sales_and_costs, tame_year,
}

// The model works in floats on all the companies at once, and knows nothing of order or circles,
// apart from being told who passes on no refund. It returns each one's passed-through costs, price
// change and profit.
fn model(year: Year, held_back: [Int]) -> List<(F64, F64, F64)> {
  internal = names.map(seller => F64(names.sum(buyer => billed(year, seller, buyer))))
  share = names.map(seller => names.map(buyer => F64(billed(year, seller, buyer))))
  opening = year.companies.map(company => sales_and_costs(year, company, []))
  var passed_through = [0.0; 6], carried = [0.0; 6], change = [0.0; 6], profit = [0.0; 6]
  for _ in 0..200 {
    for at, company in year.companies {
      var costs = F64(opening[at].1)
      passed_through[at] = F64(marked_costs(year, company))
      for seller in 0..6 {
        if at == parent or internal[seller] == 0.0 { continue }
        passed_through[at] += carried[seller] * share[seller][at] / internal[seller]
        costs += change[seller] * share[seller][at] / internal[seller]
      }

      if internal[at] == 0.0 { continue }
      outside = max(F64(outside_sales(year, company)), 0.0)
      carried[at] = max(passed_through[at], 0.0) * internal[at] / (internal[at] + outside)
      range = company.range else {
        carried[at] = min(carried[at], internal[at])
        continue
      }

      low = F64(range.low) / 100.0
      high = F64(range.high) / 100.0
      own_costs = max(costs - passed_through[at], 0.0)
      unadjusted = F64(opening[at].0) - costs
      wanted = match range.on {
        :costs => unadjusted.clamp(own_costs * low, own_costs * high)
        :sales => unadjusted.clamp(own_costs * low / (1.0 - low), own_costs * high / (1.0 - high))
      }

      part = (wanted - unadjusted) * internal[at] / (internal[at] + outside)
      change[at] = max(part, min(carried[at] - internal[at], 0.0))
      if passed_through[at] < 0.0 and not held_back.has(at) {
        refund = passed_through[at] * internal[at] / (internal[at] + outside)
        carried[at] = min(refund + change[at] - part, 0.0)
      }

      base = match range.on {
        :costs => own_costs
        :sales => max(F64(opening[at].0) + change[at] - passed_through[at], 0.0)
      }

      profit[at] = (unadjusted + change[at]).clamp(base * low, base * high)
    }
  }

  List.filled_by(parent, at => (passed_through[at], change[at], profit[at]))
}

test "the outcome agrees with the float model to within a few cents" (seed: u64) {
  year = tame_year(seed)
  outcome = true_up(year)
  expect outcome.circles.all(circle => circle.is_solved)
  held_back = exact_model.model_of(year, outcome).held_back
  for at, (passed_through, change, profit) in model(year, held_back) {
    after = outcome.companies[at].after
    expect (F64(after.passed_through.units) - passed_through).abs() <= 10.0
    expect (F64(price_change_of(outcome.corrections, names[at])) - change).abs() <= 10.0
    expect (F64(after.profit.units) - profit).abs() <= 10.0
  }
}
