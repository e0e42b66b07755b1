// One company's margin, and how far it is from its agreed range.
pub module

must only panic explicitly

import ./money { TooLarge, Units }

// A company's year, in the group's currency. Sales and costs include internal invoices, and
// `passed_through` is the part of the costs that must earn no markup.
internal data Books { sales: Units = 0, costs: Units = 0, passed_through: Units = 0 }

internal fn Books.profit(self) -> Int { @sales - @costs }

// What a margin is a percentage of.
pub type Basis = costs | sales

internal fn Books.base(self, basis: Basis) -> Int {
  match basis {
    :costs => @costs - @passed_through
    :sales => @sales - @passed_through
  }
}

pub type Percent = Decimal(4)

// 100%, in a Percent's units.
const whole = 1_000_000

// Returns the margin to the nearest 0.0001%, or none if there's no base to earn it on.
internal fn Books.margin(self, basis: Basis) -> Percent? {
  claim if succeeds { is_margin(result, @profit(), @base(basis)) }

  if @base(basis) <= 0 { return none }
  Percent.units(@profit().mul_div(whole, @base(basis), :half_even) else fail TooLarge {})
}

internal spec fn is_margin(margin: Percent?, profit: Int, base: Int) -> Bool {
  opaque
  percent = margin else return base <= 0
  base > 0 and -base <= 2 * (percent.units * base - profit * 1_000_000) <= base
}

pub data Range { on: Basis, low: Percent, high: Percent }
  where low <= high, "low must not be above high",
    low > -100, "low must be above -100",
    on == :costs or high < 100, "a margin on sales must be below 100"

// The rule that claims go by, in exact arithmetic. A company with no base has to break even. If the
// range is too narrow to hold a whole cent, the first cent above it counts as within it.
internal spec fn is_within(range: Range, sales: Int, costs: Int, passed_through: Int) -> Bool {
  opaque
  gross = if range.on == :costs { costs } else { sales }
  base = max(gross - passed_through, 0)
  profit = sales - costs
  is_first_cent = (profit - 1) * 1_000_000 < range.low.units * base
  profit * 1_000_000 >= range.low.units * base
    and (profit * 1_000_000 <= range.high.units * base or is_first_cent)
}

internal spec fn Range.holds(self, books: Books) -> Bool {
  is_within(self, books.sales, books.costs, books.passed_through)
}

// Returns the change in profit that reaches the nearest edge of the range, if the base stays as it
// is. It's negative for a company that earns too much.
internal fn Range.gap(self, books: Books) -> i128 {
  claim (result == 0) == @holds(books)
  claim match @on {
    :costs => is_within(self, books.sales + result, books.costs, books.passed_through)
    :sales => is_within(self, books.sales, books.costs - result, books.passed_through)
  }

  base = max(books.base(@on), 0)
  distance(
    books.profit(),
    ceiling(i128(base) * @low.units, whole),
    (i128(base) * @high.units).floor_div(whole),
  )
}

// Returns the change in sales that reaches the nearest edge of the range.
internal fn Range.price_gap(self, books: Books) -> i128 {
  // A company that's within its range is left alone.
  claim if @holds(books) { result == 0 }

  // The exception is a loss on sales, where no whole cent of sales may meet a narrow range.
  claim if @on == :costs or @low >= 0 {
    is_within(self, books.sales + result, books.costs, books.passed_through)
  }

  claim result == 0 or books.profit() + result <= @highest_markup(books.base(:costs))
  claim result == 0 or books.profit() + result >= @lowest_markup(books.base(:costs))

  gap = @gap(books)
  if gap == 0 or @on == :costs { return gap }

  // Sales are the base here, and they move. A margin of r on them is a markup of r / (1 - r).
  costs = max(books.base(:costs), 0)
  least = ceiling(i128(costs) * @low.units, whole - @low.units)
  proof markup_rises_with_margin(costs, @low.units, @high.units)
  prove least == (costs * @low.units).ceil_div(1_000_000 - @low.units)
  prove least <= @highest_markup(books.base(:costs))
  prove @highest_markup(costs) == @highest_markup(books.base(:costs))
  distance(books.profit(), least, @most_profit_on(costs))
}

// The profit on these costs at the top of the range, rounded up to a whole cent.
internal spec fn Range.highest_markup(self, costs: Int) -> Int {
  denominator = if @on == :costs { 1_000_000 } else { 1_000_000 - @high.units }
  (max(costs, 0) * @high.units).ceil_div(denominator)
}

// The same at the bottom of the range.
internal spec fn Range.lowest_markup(self, costs: Int) -> Int {
  denominator = if @on == :costs { 1_000_000 } else { 1_000_000 - @low.units }
  (max(costs, 0) * @low.units).ceil_div(denominator)
}

proof fn markup_rises_with_margin(costs: Int, low: Int, high: Int) {
  require costs >= 0, low <= high < 1_000_000

  spec most = (costs * high).ceil_div(1_000_000 - high)

  claim (costs * low).ceil_div(1_000_000 - low) <= most
}

// Returns the most that a company may earn on these costs, if its sales follow them.
internal fn Range.most_profit_on(self, costs: Int) -> i128 {
  claim if costs >= 0 { result <= @highest_markup(costs) }

  match @on {
    :costs => (i128(costs) * @high.units).floor_div(whole)
    :sales => (i128(costs) * @high.units).floor_div(whole - @high.units)
  }
}

fn distance(profit: Int, least: i128, most: i128) -> i128 {
  max(min(i128(profit), most), least) - profit
}

fn ceiling(numerator: i128, denominator: Int) -> i128 {
  require denominator > 0

  numerator.div_round(denominator, :ceiling) else panic("the denominator is positive")
}

// A passed-through cost adds exactly its own amount to what a company has to bill.
internal proof fn passed_through_costs_earn_nothing(
  range: Range,
  without: Books,
  with_cost: Books,
) {
  spec cost = with_cost.passed_through - without.passed_through

  require with_cost.costs == without.costs + cost, with_cost.sales == without.sales + cost

  claim range.gap(with_cost) == range.gap(without)
  claim range.price_gap(with_cost) == range.price_gap(without)
}

// If a passed-through cost that wasn't billed leaves a company out of its range, it adds no more
// than its own amount to the price change.
internal proof fn unbilled_costs_earn_nothing(range: Range, without: Books, with_cost: Books) {
  spec cost = with_cost.passed_through - without.passed_through

  require cost >= 0, with_cost.costs == without.costs + cost, with_cost.sales == without.sales
  require not range.holds(with_cost)

  claim range.price_gap(with_cost) <= range.price_gap(without) + cost
}
