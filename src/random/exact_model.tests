// NOTES.md and README.md written out plainly, in whole cents, for any of the random years. Unlike
// the float model, it knows about rounding, and about circles that can't be solved.
import ../intercompany { true_up }
import ../margins { Range }
import ../outcome { Circle, Correction, Outcome }
import ../samples { marked, ordinary }
import ../year { Year }
import ./years {
  any_year, billed, due, full_year, marked_costs, names, outside_sales, parent, reverse_costs,
  sales_and_costs, with_minimum,
}

pub data Model {
  owed: List<List<Int>>,  // What each seller billed each buyer, or 0 if that isn't its customer.
  customers: List<List<Int>>,  // Each seller's, largest first.
  outside: List<Int>,
  ranges: List<Range?>,
  sales: List<Int>,
  costs: List<Int>,
  passed_through: List<Int>,
  minimum: Int,
  relayed: [Int; 6] = [0; 6],  // Passed through as well, but recharged and not spread.
  corrections: List<Text> = [],
  waived: List<Text> = [],
  circles: List<Circle> = [],
  endless: List<Int> = [],    // The companies whose passed-through costs never come to rest.
  held_back: List<Int> = [],  // The companies that may not pass on a refund.
  rounds: Int = 0,            // How many it took, in all, for the circles to come to rest.
}

// The program goes round a circle one company at a time, which takes fewer rounds than the model's
// way, though not a fifth as many. So a circle that rests in the first of these has to be solved,
// and one that doesn't rest in the second mustn't be. Between them, either verdict is right.
const few_rounds = 1000
const many_rounds = 50_000

// The outcome is only asked for its verdict on a circle that takes more than a few rounds.
pub fn model_of(year: Year, outcome: Outcome) -> Model {
  owed = names.map(seller => names.map(buyer => years.owed(year, seller, buyer)))
  var model = Model {
    owed,
    customers: owed.map(row => everyone().filter(at => row[at] > 0).sorted_by(at => -row[at])),
    outside: year.companies.map(company => max(outside_sales(year, company), 0)),
    ranges: year.companies.map(company => company.range),
    sales: year.companies.map(company => sales_and_costs(year, company, []).0),
    costs: year.companies.map(company => sales_and_costs(year, company, []).1),
    passed_through: year.companies.map(company => marked_costs(year, company)),
    minimum: year.minimum?.units else 0,
  }

  for seller in everyone() {
    for buyer in everyone() {
      owing = due(year, names[seller], names[buyer])
      model.relayed[seller] += owing
      model.book(
        "recharge",
        seller,
        buyer,
        owing - billed(year, names[seller], names[buyer], recharge: true),
      )
    }
  }

  for circle in model.circles_in_order() {
    companies = circle.map(at => names[at])
    is_solved = model.settle(circle, outcome)
    if circle.size > 1 { model.circles.push(Circle { companies, is_solved }) }
  }

  for at in 0..parent { model.balance(at) }
  model
}

fn everyone() -> List<Int> { List.filled_by(names.size, at => at) }

fn Model.kept_out_of_base(self, at: Int) -> Int { @passed_through[at] + @relayed[at] }

fn Model.circles_in_order(self) -> List<List<Int>> {
  var reaches = everyone()
    .map(from => everyone().map(to => { from == to or (to != parent and @owed[from][to] > 0) }))
  for through in 0..names.size {
    for from in 0..names.size {
      for to in 0..names.size {
        if reaches[from][through] and reaches[through][to] { reaches[from][to] = true }
      }
    }
  }

  var circles = List<List<Int>>()
  for at in everyone().sorted_by(at => reaches.count(row => row[at])) {
    circles.push_unique(everyone().filter(other => reaches[at][other] and reaches[other][at]))
  }

  circles
}

fn nearest(amount: i128, part: Int, whole: Int) -> i128 {
  if part == 0 { return 0 }
  size = (2 * amount.abs() * part + whole) / (2 * whole)
  if amount < 0 { -size } else { size }
}

fn Model.internal_part(self, at: Int, amount: i128) -> i128 {
  nearest(amount, @owed[at].sum(), @owed[at].sum() + @outside[at])
}

fn Model.shares(self, seller: Int, amount: Int) -> [Int; 6] {
  var shares = [0; 6], left = amount, owed_left = @owed[seller].sum()
  for buyer in @customers[seller] {
    shares[buyer] = Int(nearest(left, @owed[seller][buyer], owed_left))
    left -= shares[buyer]
    owed_left -= @owed[seller][buyer]
  }

  shares
}

fn Model.received(self, amounts: [Int; 6]) -> [Int; 6] {
  var received = [0; 6]
  for seller, amount in amounts {
    if amount == 0 { continue }
    for buyer, share in @shares(seller, amount) { received[buyer] += share }
  }

  received
}

// Moves all of the circle's amounts at once, down until they rest and then up, or the other way
// round. Returns them, and the rounds that it took.
fn Model.rest(
  self,
  circle: [Int],
  limit: Int,
  wanted: fn(Int, Int) -> i128,
  start: [Int; 6] = [0; 6],
  rises_first: Bool = false,
) -> ([Int; 6], Int)? {
  var amounts = start, is_one_way = true
  for round in 0..limit {
    received = @received(amounts)
    var next = amounts
    for at in circle {
      amount = wanted(at, received[at])
      if amount.abs() > 1_000_000_000_000_000_000 { return none }
      if not is_one_way or (amount > amounts[at]) == rises_first { next[at] = Int(amount) }
    }

    if next == amounts and not is_one_way { return (amounts, round) }
    if next == amounts { is_one_way = false }
    amounts = next
  }

  none
}

// Follows the circle's passed-through costs and changes its prices. Returns whether it's solved.
fn Model.settle(edit self, circle: [Int], outcome: Outcome) -> Bool {
  var kept = @filled_invoices(circle), carried = kept
  rested = @rest(circle, @limit_unless_kept(circle, kept, outcome), (at, received) => {
    part = @internal_part(at, max(@passed_through[at] + received, 0))
    if at == parent { min(part, @owed[at].sum()) } else { part }
  })

  if rested is some((costs, rounds)) {
    carried = costs
    if circle.size > 1 { @rounds += rounds }
    if circle.all(at => carried[at] <= @owed[at].sum()) { kept = carried }
  } else {
    @endless.extend(circle)
  }

  var may_change = rested is not none
  with_refund =
    circle.filter(at => at != parent and @passed_through[at] + @received(carried)[at] < 0)
  while with_refund.any(at => not @held_back.has(at)) {
    match @follow_refunds(circle, @limit_unless_kept(circle, kept, outcome)) {
      :followed => return true
      :cut_short(companies) => @held_back.extend(companies)
      :unsolved => {
        may_change = false
        @held_back.extend(circle)
      }
    }
  }

  is_said_solved =
    outcome.circles.has(Circle { companies: circle.map(at => names[at]), is_solved: true })
  limit = if is_said_solved { many_rounds } else { few_rounds }
  var solved = copy self
  solved.pass_on(carried)
  if may_change and solved.prices_from([0; 6], circle, carried, limit) is some((changes, true)) {
    solved.change_prices(circle, carried, changes)
    self = solved
    return true
  }

  @pass_on(kept)
  circle.all(at => @price_change(at, kept[at], 0) == 0)
}

// If the outcome has the circle keep its prices and carry these amounts, it may have given up.
fn Model.limit_unless_kept(self, circle: [Int], kept: [Int; 6], outcome: Outcome) -> Int {
  is_said_kept = circle.all(at => {
    outcome.companies[at].after.passed_through.units == @kept_out_of_base(at) + @received(kept)[at]
      and not outcome.corrections.any(each => each.reason == :price and each.seller == names[at])
  })

  if is_said_kept { few_rounds } else { many_rounds }
}

type Verdict = followed | cut_short(List<Int>) | unsolved

// Changes nothing unless the refunds are followed, apart from those that are held back.
fn Model.follow_refunds(edit self, circle: [Int], limit: Int) -> Verdict {
  (in_full, rounds) = @rest(circle, limit, (at, received) => {
    passed_through = @passed_through[at] + received
    @internal_part(at, if @held_back.has(at) { max(passed_through, 0) } else { passed_through })
  }) else return :unsolved

  var carried = copy in_full
  if circle is [only] {
    carried[only] = Int(min(carried[only] + @cut_off(only, 0), 0))
  }

  var solved = copy self
  solved.pass_on(carried)
  var start = [0; 6]
  if circle.any(at => solved.price_change(at, carried[at], 0) != 0) {
    for at in circle { start[at] = min(carried[at], 0) }
  }

  (changes, will_do) = solved.prices_from(start, circle, carried, limit) else return :unsolved
  if circle.size > 1 {
    solved.rounds += rounds
    cut_short =
      circle.filter(at => carried[at] < 0 and solved.cut_off(at, @received(changes)[at]) > 0)
    if not cut_short.is_empty() { return :cut_short(cut_short) }
  }

  if not will_do { return :unsolved }
  solved.change_prices(circle, carried, changes)
  self = solved
  :followed
}

fn Model.pass_on(edit self, carried: [Int; 6]) {
  received = @received(carried)
  for at in 0..parent { @passed_through[at] += received[at] }
}

// The most of its invoices that each member's passed-through costs can fill, at the prices billed.
fn Model.filled_invoices(self, circle: [Int]) -> [Int; 6] {
  var filled = [0; 6]
  for at in circle { filled[at] = @owed[at].sum() }
  for _ in 0..10_000 {
    before = filled
    received = @received(before)
    for at in circle {
      filled[at] =
        min(filled[at], Int(@internal_part(at, max(@passed_through[at] + received[at], 0))))
    }

    if filled == before { break }
  }

  filled
}

// The profit that's nearest to this one, on a base that's `whole` parts in a million.
fn nearest_allowed(range: Range, profit: Int, base: Int, whole: (Int, Int)) -> i128 {
  least = -(i128(max(base, 0)) * -range.low.units).floor_div(whole.0)
  most = (i128(max(base, 0)) * range.high.units).floor_div(whole.1)
  i128(profit).clamp(least, max(least, most))
}

fn shortfall(range: Range, sales: Int, costs: Int, passed_through: Int) -> i128 {
  base = (if range.on == :costs { costs } else { sales }) - passed_through
  nearest_allowed(range, sales - costs, base, (1_000_000, 1_000_000)) - (sales - costs)
}

// What 100% of costs is, in parts in a million of the base, at the low end and the high end.
fn costs_in_base(range: Range) -> (Int, Int) {
  if range.on == :costs { return (1_000_000, 1_000_000) }
  (1_000_000 - range.low.units, 1_000_000 - range.high.units)
}

fn Model.price_change(self, at: Int, carried: Int, received: Int) -> i128 {
  max(@full_change(at, received), -@largest_credit(at, carried))
}

fn Model.largest_credit(self, at: Int, carried: Int) -> Int {
  max(@owed[at].sum() - max(carried, 0), 0)
}

// By how much a credit would be more than was billed.
fn Model.cut_off(self, at: Int, received: Int) -> i128 {
  max(-@full_change(at, received) - @owed[at].sum(), 0)
}

fn Model.full_change(self, at: Int, received: Int) -> i128 {
  range = @ranges[at] else return 0
  costs = @costs[at] + received
  if shortfall(range, @sales[at], costs, @kept_out_of_base(at)) == 0 { return 0 }
  profit = @sales[at] - costs
  target = nearest_allowed(range, profit, costs - @kept_out_of_base(at), costs_in_base(range))
  @internal_part(at, target - profit)
}

// Returns the price changes, and whether they'll do.
fn Model.prices_from(
  edit self,
  start: [Int; 6],
  circle: [Int],
  carried: [Int; 6],
  limit: Int,
) -> ([Int; 6], Bool)? {
  (changes, rounds) =
    try @rest(circle, limit, (at, received) => { @price_change(at, carried[at], received) }, start)

  if circle.size > 1 { @rounds += rounds }
  if not @use_invoices_up(circle, carried, changes, limit) { return (changes, true) }

  charged_first = @rest(circle, limit, (at, received) => {
    @price_change(at, carried[at], received)
  }, rises_first: true)

  if charged_first is some((others, more_rounds))
      and circle.any(
        at => @is_used_up(at, carried, changes[at]) != @is_used_up(at, carried, others[at])
      )
      and not @feed(circle, carried, others, limit) {
    @rounds += more_rounds
    return (others, true)
  }

  (changes, not @feed(circle, carried, changes, limit))
}

fn Model.is_used_up(self, at: Int, carried: [Int; 6], change: Int) -> Bool {
  change < 0 and change == -@largest_credit(at, carried[at])
}

// Whether a credit grows as it goes round these companies, and one of them has nothing left.
fn Model.use_invoices_up(
  self,
  companies: [Int],
  carried: [Int; 6],
  changes: [Int; 6],
  limit: Int,
) -> Bool {
  companies.any(at => @is_used_up(at, carried, changes[at])) and @keeps_growing(companies, limit)
}

// The same, leaving out each credit that follows from the charges, from credits that are left out,
// and from the own excess of suppliers whose invoices aren't used up.
fn Model.feed(self, circle: [Int], carried: [Int; 6], changes: [Int; 6], limit: Int) -> Bool {
  var known = [0; 6]
  for at in circle { known[at] = max(changes[at], 0) }
  from_charges = @received(known)
  for at in circle {
    if changes[at] < 0 and not @is_used_up(at, carried, changes[at]) {
      known[at] = Int(min(@price_change(at, carried[at], from_charges[at]), 0))
    }
  }

  for _ in circle {
    received = @received(known)
    for at in circle {
      if @price_change(at, carried[at], received[at]) == changes[at] { known[at] = changes[at] }
    }
  }

  @use_invoices_up(circle.filter(at => known[at] != changes[at]), carried, changes, limit)
}

fn Model.change_prices(edit self, circle: [Int], carried: [Int; 6], changes: [Int; 6]) {
  for seller in circle {
    for buyer, share in @shares(seller, changes[seller]) {
      if share.abs() >= @minimum or circle.has(buyer) {
        @book("price", seller, buyer, share)
      } else {
        @waive(seller, buyer, share, @shares(seller, carried[seller])[buyer])
      }
    }
  }
}

// `passed_on` is what the buyer has been given of the seller's passed-through costs.
fn Model.waive(edit self, seller: Int, buyer: Int, amount: Int, passed_on: Int) {
  if amount == 0 { return }
  @waived.push("price {names[seller]}>{names[buyer]} {amount}")
  if buyer == parent { return }

  beyond_invoices = passed_on - passed_on.clamp(0, @owed[seller][buyer])
  if beyond_invoices.sign() == amount.sign() {
    @passed_through[buyer] -= amount.sign() * min(amount.abs(), beyond_invoices.abs())
  }
}

fn Model.keeps_growing(self, circle: [Int], limit: Int) -> Bool {
  @rest(circle, limit, (at, received) => {
    range = @ranges[at] else return 0
    markup = (i128(received) * range.high.units).floor_div(costs_in_base(range).1)
    1_000_000 + @internal_part(at, received + markup)
  }) is none
}

fn Model.balance(edit self, at: Int) {
  range = @ranges[at] else return
  amount = Int(shortfall(range, @sales[at], @costs[at], @kept_out_of_base(at)))
  match range.on {
    :costs => @book("balance", at, parent, amount)
    :sales => @book("balance", parent, at, -amount)
  }
}

fn Model.book(edit self, reason: Str, seller: Int, buyer: Int, amount: Int) {
  if amount == 0 { return }
  @sales[seller] += amount
  @costs[buyer] += amount
  @corrections.push("{reason} {names[seller]}>{names[buyer]} {amount}")
}

test "the outcome agrees with the exact model to the cent, whether or not its circles are solved" (
  seed: u64,
) {
  expect_to_agree(full_year(seed))
}

test "the outcome agrees with the exact model where there's a minimum and many refunds" (
  seed: u64,
) {
  var year = with_minimum(any_year(seed), seed)
  reverse_costs(edit year.companies, marked)
  expect_to_agree(year)
}

test "the outcome agrees with the exact model where many companies' ordinary costs are refunds" (
  seed: u64,
) {
  var year = any_year(seed)
  for at, edit company in year.companies {
    if (seed >> at) & 1 == 1 { company.costs[ordinary].amount.units *= -1 }
  }

  expect_to_agree(year)
}

fn expect_to_agree(year: Year) {
  outcome = true_up(year)
  model = model_of(year, outcome)
  for company, standing in outcome.companies {
    for figures in [standing.before, standing.before_own, standing.after] {
      expect figures.passed_through.units == model.kept_out_of_base(company)
    }
  }

  expect outcome.circles.sorted_by(each => each.companies[0][..])
    == model.circles.sorted_by(each => each.companies[0][..])
  expect outcome.corrections.map(describe).sorted() == model.corrections.sorted()
  expect outcome.waived.map(describe).sorted() == model.waived.sorted()
}

fn describe(correction: Correction) -> Text {
  "{correction.reason} {correction.seller}>{correction.buyer} {correction.group_amount.units}"
}
