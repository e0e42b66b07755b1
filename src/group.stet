// A year that has been checked, converted to the group's currency and added up by company.
import ./margins { Books, Range }
import ./money { Currency, Money, Units, fit }
import ./shares { Weight }
import ./year { Company, Invoice, Problem, Year }

// Members are known by their positions. They're sorted by name, so that no result can depend on the
// order of the input.
pub data Group { members: List<Member>, parent: Size }

pub data Member {
  name: Text,
  currency: Currency,
  range: Range?,  // This is none for the parent alone.
  books: Books,   // Only the member's own passed-through costs are marked here.
  outside_sales: Units,
  customers: List<Customer>,  // The largest comes first, as `shares.split` wants.
  billed: Units,              // The total of the customers.
}

// A member that another has billed, by more than it has credited.
pub data Customer {
  buyer: Size,
  billed: Weight,
  currency: Currency,  // The one that corrections are billed in.
  as_written: i128?,   // The total before conversion, if every invoice is in that currency.
  invoices: List<Text>,
}

// All that one member has billed another. The currency is none if the invoices differ in it.
data Trade { total: i128 = 0, as_written: i128 = 0, currency: Currency?, invoices: List<Text> = [] }

pub fn Group.of(year: Year) -> Group {
  if year.rates.get(year.currency) is some(rate) and rate != 1 {
    fail Problem.group_rate_is_not_one(year.currency)
  }

  companies = year.companies.sorted_by(company => company.name[..])
  var positions = Map<Text, Size>()
  for position, company in companies {
    if positions.has(company.name) { fail Problem.repeated_company(company.name) }
    positions[company.name] = position
  }

  parent = position_of(positions, year.parent)
  trades = add_up_trades(year, positions)
  var purchases = List.filled(companies.size, i128(0))
  for by_buyer in trades {
    for buyer, trade in by_buyer { purchases[buyer] += trade.total }
  }

  var members = List<Member>()
  for position, company in companies {
    members.push(Member.of(year, company, trades[position], purchases[position]))
  }

  Group { members, parent }
}

fn position_of(positions: Map<Text, Size>, name: Str) -> Size {
  positions.get(name) else fail Problem.unknown_company(name)
}

// Returns each seller's trades, by buyer.
fn add_up_trades(year: Year, positions: Map<Text, Size>) -> List<Map<Size, Trade>> {
  var trades = List.filled(positions.size, Map<Size, Trade>()), seen = Set<(Size, Text)>()
  for invoice in year.invoices {
    seller = position_of(positions, invoice.seller)
    buyer = position_of(positions, invoice.buyer)
    if seller == buyer { fail Problem.invoice_to_self(invoice.seller, invoice.id) }
    if not seen.add((seller, invoice.id)) {
      fail Problem.repeated_invoice(invoice.seller, invoice.id)
    }

    edit trade = trades[seller].get_or_insert(buyer, Trade { currency: invoice.amount.currency })
    trade.total += year.in_group_currency(invoice.amount)
    trade.as_written += invoice.amount.units
    trade.invoices.push(invoice.id)
    if trade.currency != invoice.amount.currency { trade.currency = none }
  }

  trades
}

fn Member.of(year: Year, company: Company, trades: Map<Size, Trade>, purchases: i128) -> Member {
  is_parent = company.name == year.parent
  if is_parent and company.range is not none { fail Problem.parent_has_range(company.name) }
  if not is_parent and company.range is none { fail Problem.missing_range(company.name) }

  // A missing rate is reported now, and not only in a year when a correction happens to need it.
  currency = company.currency else year.currency
  _ = year.rate(currency)

  var outside_sales: i128 = 0, costs = purchases, passed_through: i128 = 0
  for sale in company.sales { outside_sales += year.in_group_currency(sale) }
  for cost in company.costs {
    amount = year.in_group_currency(cost.amount)
    costs += amount
    if cost.passed_through { passed_through += amount }
  }

  var sales = outside_sales, customers = List<Customer>()
  for buyer, trade in trades {
    sales += trade.total
    if trade.total <= 0 { continue }
    customers.push(Customer {
      buyer,
      billed: fit(trade.total),
      currency: trade.currency else currency,
      as_written: if trade.currency is none { none } else { trade.as_written },
      invoices: trade.invoices,
    })
  }

  customers.sort_by(customer => (-customer.billed, customer.buyer))
  Member {
    name: company.name,
    currency,
    range: company.range,
    books: Books { sales: fit(sales), costs: fit(costs), passed_through: fit(passed_through) },
    outside_sales: fit(outside_sales),
    customers,
    billed: fit(customers.sum(customer => i128(customer.billed))),
  }
}

// Converts a price correction for the customer. Its invoices were rounded one way and this is
// rounded back, so a credit of them all could otherwise come to more than they do.
pub fn Customer.amount_to_bill(self, year: Year, amount: Units) -> Money {
  converted = year.from_group_currency(amount, @currency)
  total = @as_written else return converted
  Money { ..converted, units: Units(max(i128(converted.units), -max(total, 0))) }
}

// Returns the part of `amount` that falls on the member's internal customers, if it's spread evenly
// over all its sales, as billed during the year.
pub fn Member.customers_part(self, amount: i128) -> i128 {
  claim min(amount, 0) <= result <= max(amount, 0)
  claim if @billed > 0 and @outside_sales <= 0 { result == amount }
  claim if @billed > 0 { result == shares.nearest(amount, @billed, @all_sales()) }

  if @billed <= 0 { return 0 }
  part = amount.mul_div(@billed, @all_sales(), :half_up)
    else panic("a part is no larger than the amount")
  proof shares.only_one_is_nearest(part, amount, @billed, @all_sales())
  part
}

// Outside sales that add up to nothing or less count as none.
pub fn Member.all_sales(self) -> Int { @billed + max(@outside_sales, 0) }

// Returns each customer's share of `amount`, in proportion to what it was billed.
pub fn Member.share_out(self, amount: Units) -> List<Units> {
  require not @customers.is_empty() or amount == 0

  claim result.size == @customers.size
  claim result.sum() == amount

  if @customers.is_empty() { return [] }
  weights = @customers.map(customer => customer.billed)
  shares.split(amount, weights, weights.sum())
}
