// A year that has been checked, converted to the group's currency and added up by company.
part recharges, proofs/group, proofs/recharges

import ./billing { Billing, is_as_written, takes_invoice }
import ./margins { Books, Range }
import ./money { Currency, Money, Units, fit }
import ./shares { Weight }
import ./year {
  Company, Cost, Invoice, Payment, Problem, Year, are_cancelled, between, due, is_step,
  leave_nothing, marked_amounts, marked_amounts_for, paid_by, paid_for, price_invoices,
  recharge_invoices, relayed_by,
}

// Members are known by their positions. They're sorted by name, so that no result can depend on the
// order of the input.
pub type Group {
  pub readonly members: List<Member>,
  pub readonly parent: Size,
  pub readonly debts: List<Debt>,  // By seller and then buyer.
  pub readonly minimum: Units,     // This is 0 if the year has none.
  dealings: List<Dealings>,
  debt_positions: Map<(Size, Size), Size>,  // Where each seller and buyer are in `debts`.
}
  claim finds_debts(@debt_positions, @debts)
  claim @parent < @members.size
  claim every at, member in @members { (member.range is none) == (at == @parent) }
  claim @members.all_distinct(member => member.name)
  claim every at, member in @members {
    every customer in member.customers { customer.buyer < @members.size and customer.buyer != at }
  }

// Prices are worked out from `books`. Those are as if each company had itself listed the costs that
// were paid on its behalf, with no recharge invoices.
pub type Member {
  pub readonly name: Text,
  pub readonly currency: Currency,
  pub readonly range: Range?,     // This is none for the parent alone.
  pub readonly books: Books,      // Only the member's own passed-through costs are marked here.
  pub readonly as_billed: Books,  // Nothing is marked as passed through here.
  // The costs that it bills on, whether it paid them or is on their way.
  pub readonly relayed: Units,
  pub readonly outside_sales: Units,
  pub readonly customers: List<Customer>,  // The largest comes first, as `shares.split` wants.
  pub readonly billed: Units,
}
  claim @billed == @customers.sum(customer => customer.billed)
  claim @customers.all_distinct(customer => customer.buyer)

// A buyer that shares in a member's price change and its passed-through costs. Its price invoices
// add up to more than nothing, both once they're converted and in some currency that they're in.
pub data Customer { buyer: Size, billed: Weight }

// One member's price invoices: those that it sent, by buyer, and the total of those that it
// received.
data Dealings { billings: Map<Size, Billing> = Map(), purchases: i128 = 0 }

pub fn Group.of(year: Year) -> Group {
  claim if succeeds { result.is_of(year) and result.has_customers_of(year) }
  claim if succeeds { result.profit() == year.outside_profit(year.companies) }
  claim if succeeds {
    result.has_debts_of(year) and result.is_settled_by_recharges()
  }

  claim if succeeds { result.minimum == (year.minimum?.units else 0) }

  if year.rates.get(year.currency) is some(rate) and rate != 1 {
    fail Problem.group_rate_is_not_one(year.currency)
  }

  minimum = minimum_of(year)
  companies = year.companies.sorted_by(company => company.name[..])
  positions = positions_of(companies)
  parent = position_of(positions, year.parent)
  dealings = add_up_invoices(year, companies, positions)
  tally = add_up_recharges(year, companies, positions)

  var members = List<Member>()
  for position, company in companies {
    invariant members.size == position
    invariant every at, member in members { member.is_of(year, companies[at]) }
    invariant every at, member in members { dealings[at].give(member.customers) }
    invariant every at, member in members { member.takes_on(tally.members[at]) }
    invariant members.sum(member => member.as_billed.profit())
      == year.outside_profit(companies[..position])
        + net_sales(dealings[..position])
        + net_recharged(tally.members[..position])

    members.push(Member.of(year, company, dealings[position], tally.members[position]))
  }

  debts = tally.in_order()
  debt_positions = positions_in(debts)
  group = Group { members, parent, debts, minimum, dealings, debt_positions }
  proof customers_are_the_years(year, companies, group)
  proof debts_are_the_years(year, companies, tally, group)
  group
}

// The members are the year's companies, each with its own range and totals.
pub spec fn Group.is_of(self, year: Year) -> Bool {
  @members.size == year.companies.size
    and @members[@parent].name == year.parent
    and year.companies.all_distinct(company => company.name)
    and every company in year.companies {
      any member in @members { member.is_of(year, company) }
    }
}

pub spec fn Member.is_of(self, year: Year, company: Company) -> Bool {
  @name == company.name
    and @range == company.range
    and @currency == (company.currency else year.currency)
    and (@range is none) == (@name == year.parent)
    and @outside_sales == year.outside_sales_of(company)
    and @books.sales == year.own_sales_of(company)
    and @books.costs == year.own_costs_of(company)
    and @books.passed_through == year.own_marked_costs_of(company)
    and @as_billed.sales == year.sales_of(company)
    and @as_billed.costs == year.costs_of(company)
    and @relayed == relayed_by(year.payments(year.companies), company.name)
}

// A member's customers are just those whose price invoices from it add up to more than nothing,
// both once they're converted and in some currency that they're in.
pub spec fn Group.has_customers_of(self, year: Year) -> Bool {
  opaque
  every from, seller in @members {
    every at, buyer in @members {
      invoices = between(price_invoices(year.invoices), seller.name, buyer.name)
      if @customer(from, at) is some(customer) {
        customer.billed == year.total(invoices)
          and not are_cancelled(invoices)
          and @price_billing(from, at) is some(billing)
          and billing.sums_up(year, invoices)
      } else {
        year.total(invoices) <= 0 or are_cancelled(invoices)
      }
    }
  }
}

pub spec fn Group.profit(self) -> Int { @members.sum(member => member.as_billed.profit()) }

// These books have the members' own sales and costs.
pub spec fn Group.opens_with(self, books: [Books]) -> Bool {
  books.size == @members.size and every at, member in @members {
    books[at].sales == member.books.sales and books[at].costs == member.books.costs
  }
}

fn minimum_of(year: Year) -> Units {
  minimum = year.minimum else return 0
  if minimum.currency != year.currency {
    fail Problem.minimum_not_in_group_currency(minimum.currency)
  }

  if minimum.units < 0 { fail Problem.negative_minimum }
  minimum.units
}

fn positions_of(companies: [Company]) -> Map<Text, Size> {
  claim if succeeds { finds_each(result, companies) }

  var positions = Map<Text, Size>()
  for position, company in companies {
    if positions.has(company.name) { fail Problem.repeated_company(company.name) }
    positions[company.name] = position
  }

  positions
}

fn position_of(positions: Map<Text, Size>, name: Str) -> Size {
  positions.get(name) else fail Problem.unknown_company(name)
}

fn add_up_invoices(year: Year, companies: [Company], positions: Map<Text, Size>) -> List<Dealings> {
  proved require finds_each(positions, companies)

  claim if succeeds {
    result.size == companies.size and every at, dealings in result {
      dealings.add_up(year, price_invoices(year.invoices), companies[at].name)
    }
  }

  claim if succeeds {
    every invoice in year.invoices { invoice.seller != invoice.buyer }
  }

  claim if succeeds { net_sales(result) == 0 and are_among_others(result) }
  claim if succeeds {
    hold_billings(result, year, price_invoices(year.invoices), companies)
  }

  var all = List.filled(companies.size, Dealings {}), seen = Set<(Size, Text)>()
  for done, invoice in year.invoices {
    invariant all.size == companies.size and net_sales(all) == 0 and are_among_others(all)
    invariant hold_billings(all, year, price_invoices(year.invoices[..done]), companies)
    invariant every at, dealings in all {
      dealings.add_up(year, price_invoices(year.invoices[..done]), companies[at].name)
    }

    seller = position_of(positions, invoice.seller)
    buyer = position_of(positions, invoice.buyer)
    if seller == buyer { fail Problem.invoice_to_self(invoice.seller, invoice.id) }
    if not seen.add((seller, invoice.id)) {
      fail Problem.repeated_invoice(invoice.seller, invoice.id)
    }

    if invoice.recharge { continue }
    worth = year.in_group_currency(invoice.amount)
    spec before = all
    all[seller].add_sale(buyer, invoice, worth)
    all[buyer].purchases += worth
    proof dealings_take_invoice(
      before,
      all,
      year,
      price_invoices(year.invoices[..done]),
      invoice,
      companies,
      seller,
      buyer,
    )
  }

  all
}

fn Dealings.add_sale(edit self, buyer: Size, invoice: Invoice, worth: Units) {
  claim @sales() == (old self).sales() + worth and @purchases == old @purchases
  claim @billings.has(buyer) and @billing(buyer).adds((old self).billing(buyer), invoice, worth)
  claim every other: Size {
    other == buyer or @billings.get(other) == (old @billings).get(other)
  }

  @billings.get_or_insert(buyer, Billing {}).add(invoice, worth)
}

fn Member.of(year: Year, company: Company, dealings: Dealings, totals: MemberTotals) -> Member {
  proved require dealings.add_up(year, price_invoices(year.invoices), company.name)
  proved require totals.has_invoices(year, recharge_invoices(year.invoices), company.name)
  proved require totals.has_payments(year.payments(year.companies), company.name)

  claim if succeeds {
    result.is_of(year, company) and dealings.give(result.customers)
  }

  claim if succeeds { result.takes_on(totals) }

  is_parent = company.name == year.parent
  if is_parent and company.range is not none { fail Problem.parent_has_range(company.name) }
  if not is_parent and company.range is none { fail Problem.missing_range(company.name) }

  // A missing rate is reported now, and not only in a year when a correction happens to need it.
  currency = company.currency else year.currency
  _ = year.rate(currency)

  (outside_sales, outside_costs) = outside_totals(year, company)
  sales = outside_sales + dealings.total_sales()
  costs = outside_costs + dealings.purchases

  // A cost that was paid for the parent ends there.
  var marked = marked_costs(company)
  if not is_parent { marked.extend(totals.marked) }
  customers = dealings.customers()
  proof invoices_are_of_two_kinds(year, year.invoices, company.name)
  Member {
    name: company.name,
    currency,
    range: company.range,
    books: Books {
      sales: fit(sales),
      costs: fit(costs - totals.paid + totals.borne),
      passed_through: fit(uncancelled_total(year, marked)),
    },
    as_billed: Books { sales: fit(sales + totals.sales), costs: fit(costs + totals.purchases) },
    relayed: fit(totals.relayed),
    outside_sales: fit(outside_sales),
    customers,
    billed: fit(customers.sum(customer => i128(customer.billed))),
  }
}

// Returns a company's outside sales and its outside costs.
fn outside_totals(year: Year, company: Company) -> (i128, i128) {
  claim if succeeds {
    result.0 == year.outside_sales_of(company) and result.1 == year.outside_costs_of(company)
  }

  var sales: i128 = 0, costs: i128 = 0
  for sale in company.sales { sales += year.in_group_currency(sale) }
  for cost in company.costs { costs += year.in_group_currency(cost.amount) }

  (sales, costs)
}

fn marked_costs(company: Company) -> List<Money> {
  claim result == marked_amounts(company.costs)

  company.costs
    .filter(cost => cost.passed_through and cost.on_behalf_of is none)
    .map(cost => cost.amount)
}

// Leaves out each currency whose amounts add up to nothing. A cent from converting them could go
// round a circle until it filled the invoices, so it's left as an ordinary cost.
fn uncancelled_total(year: Year, amounts: [Money]) -> i128 {
  claim if succeeds { result == year.worth_unless_cancelled(amounts) }

  as_written = money.totals(amounts)
  var total: i128 = 0
  for amount in amounts {
    if as_written[amount.currency] != 0 { total += year.in_group_currency(amount) }
  }

  total
}

fn Dealings.total_sales(self) -> i128 {
  claim result == @sales()

  var sales: i128 = 0
  for _, billing in @billings { sales += billing.total }

  sales
}

fn Dealings.customers(self) -> List<Customer> {
  claim if succeeds {
    @give(result) and result.all_distinct(customer => customer.buyer)
  }

  var customers = List<Customer>()
  for buyer, billing in @billings {
    invariant every each in customers { each.is_from(@billings.get(each.buyer)) }
    invariant every done, its_billing in @billings {
      _rest.has(done) or is_undone(its_billing) or any each in customers { each.buyer == done }
    }

    invariant customers.all_distinct(customer => customer.buyer)
    invariant every customer in customers { not _rest.has(customer.buyer) }

    // Each invoice is converted by itself, so those that cancel out can leave a cent in the total.
    as_written = money.totals(billing.amounts)
    if billing.total <= 0 or as_written.all((_, total) => total <= 0) { continue }
    customers.push(Customer { buyer, billed: fit(billing.total) })
  }

  customers.sort_by(customer => (-customer.billed, customer.buyer))
  customers
}

pub fn Group.price_billing(self, seller: Size, buyer: Size) -> read Billing? {
  (try @dealings.get(seller)).billings.get(buyer)
}

// Returns the part of `amount` that falls on the member's internal customers, if it's spread evenly
// over all its sales, as billed during the year.
pub fn Member.customers_part(self, amount: i128) -> i128 {
  claim min(amount, 0) <= result <= max(amount, 0)
  claim if @billed > 0 and @outside_sales <= 0 { result == amount }
  claim if @billed > 0 { result == shares.nearest(amount, @billed, @all_sales()) }

  if @billed <= 0 { return 0 }
  part = amount.mul_div(@billed, @all_sales(), :half_up)
    else panic("a part is no larger than the amount")
  proof shares.only_one_is_nearest(part, amount, @billed, @all_sales())
  part
}

// Outside sales that add up to nothing or less count as none.
pub fn Member.all_sales(self) -> Int { @billed + max(@outside_sales, 0) }

// Returns each customer's share of `amount`, in proportion to what it was billed.
pub fn Member.share_out(self, amount: Units) -> List<Units> {
  require not @customers.is_empty() or amount == 0

  claim result.size == @customers.size
  claim result.sum() == amount
  claim every index, customer in @customers { result[index] == @share_for(amount, customer.buyer) }
  claim if amount >= -@billed {
    every index, customer in @customers { result[index] >= -customer.billed }
  }

  if @customers.is_empty() { return [] }
  weights = @customers.map(customer => customer.billed)
  shares.split(amount, weights, weights.sum())
}

// A buyer's share of `amount`, which is nothing if it isn't a customer.
pub spec fn Member.share_for(self, amount: Int, buyer: Int) -> Int {
  opaque

  claim if amount == 0 or @index_of(buyer) == @customers.size { result == 0 }

  index = @index_of(buyer)
  if index == @customers.size { return 0 }
  shares.exact_share(amount, @customers.map(customer => customer.billed), index)
}

pub proof fn Member.share_rises(self, less: Int, more: Int, buyer: Int) {
  require 0 <= less <= more

  claim @share_for(less, buyer) <= @share_for(more, buyer)

  if @index_of(buyer) < @customers.size {
    shares.share_rises(less, more, @customers.map(customer => customer.billed), @index_of(buyer))
  }
}

// Where a buyer is among the customers, or else their number.
pub spec fn Member.index_of(self, buyer: Int) -> Int {
  opaque

  claim 0 <= result <= @customers.size
  claim if result < @customers.size { @customers[result].buyer == buyer }
  claim every index, customer in @customers {
    if customer.buyer == buyer { index == result }
  }

  @customers.find_where(customer => customer.buyer == buyer) else @customers.size
}

pub spec fn Group.customer(self, seller: Int, buyer: Int) -> Customer? {
  member = try @members.get(seller)
  member.customers.get(member.index_of(buyer))
}

pub spec fn Group.share(self, seller: Int, amount: Int, buyer: Int) -> Int {
  if @members.get(seller) is some(member) { member.share_for(amount, buyer) } else { 0 }
}
