// What the steps of `Group.of` tell each other.
part of group

spec fn finds_each(positions: Map<Text, Size>, companies: [Company]) -> Bool {
  (every at, company in companies { positions.get(company.name) == at })
    and every name, at in positions { at < companies.size and companies[at].name == name }
}

spec fn Dealings.sales(self) -> Int { @trades.entry_list().sum(entry => entry.value.total) }

spec fn Dealings.add_up(self, year: Year, invoices: [Invoice], name: Str) -> Bool {
  @sales() == year.sold(invoices, name) and @purchases == year.bought(invoices, name)
}

spec fn net_sales(all: [Dealings]) -> Int { all.sum(each => each.sales() - each.purchases) }

spec fn are_among_others(all: [Dealings]) -> Bool {
  every seller, dealings in all {
    every buyer, _ in dealings.trades { buyer < all.size and buyer != seller }
  }
}

// Each seller's trade with each buyer sums up the invoices between them.
spec fn hold_trades(
  all: [Dealings],
  year: Year,
  invoices: [Invoice],
  companies: [Company],
) -> Bool {
  opaque
  all.size == companies.size and every seller, dealings in all {
    every buyer in 0..companies.size {
      sent = between(invoices, companies[seller].name, companies[buyer].name)
      sums_up(dealings.trades.get(buyer), year, sent)
    }
  }
}

spec fn sums_up(found: Trade?, year: Year, invoices: [Invoice]) -> Bool {
  opaque
  trade = found else return invoices.size == 0
  invoices.size > 0
    and trade.total == year.total(invoices)
    and trade.amounts == invoices.map(invoice => invoice.amount)
    and trade.currency == shared_currency(invoices)
    and trade.invoices == invoices.map(invoice => invoice.id)
}

spec fn Trade.is_undone(self) -> Bool { @total <= 0 or leave_nothing(@amounts) }

// There's a customer for each trade that credit notes haven't undone.
spec fn Dealings.give(self, customers: [Customer], own_currency: Currency) -> Bool {
  opaque
  (every customer in customers { customer.is_from(@trades.get(customer.buyer), own_currency) })
    and every buyer, trade in @trades {
      trade.is_undone() or any customer in customers { customer.buyer == buyer }
    }
}

spec fn Customer.is_from(self, found: Trade?, own_currency: Currency) -> Bool {
  trade = found else return false
  not trade.is_undone()
    and @billed == trade.total
    and @currency == (trade.currency else own_currency)
    and (@as_written is none) == (trade.currency is none)
    and (if @as_written is some(total) { total == money.total_in(trade.amounts, @currency) })
    and @invoices == trade.invoices
}

proof fn customers_are_the_years(year: Year, companies: [Company], all: [Dealings], group: Group) {
  require hold_trades(all, year, price_invoices(year.invoices), companies),
    group.members.size == companies.size
  require every at, member in group.members {
    member.name == companies[at].name and all[at].give(member.customers, member.currency)
  }

  claim group.has_customers_of(year)

  prove every from, seller in group.members {
    every at, buyer in group.members {
      invoices = between(price_invoices(year.invoices), seller.name, buyer.name)
      if all[from].trades.get(at) is some(trade) { trade.is_as_written(invoices) }
    }
  } by {
    trade_is_as_written(
      all[from].trades.get(at),
      year,
      between(price_invoices(year.invoices), seller.name, buyer.name),
    )
  }
}

spec fn Trade.is_as_written(self, invoices: [Invoice]) -> Bool {
  leave_nothing(@amounts) == are_cancelled(invoices)
    and if @currency is some(shared) {
      money.total_in(@amounts, shared) == total_as_written(invoices)
    }
}

proof fn trade_is_as_written(found: Trade?, year: Year, invoices: [Invoice]) {
  require sums_up(found, year, invoices)

  claim if found is some(trade) { trade.is_as_written(invoices) }
}

spec fn Trade.adds(self, before: Trade?, invoice: Invoice, worth: Int) -> Bool {
  was = before else Trade { currency: invoice.amount.currency }
  @total == was.total + worth
    and @amounts == was.amounts + [invoice.amount]
    and @currency == (if was.currency == invoice.amount.currency { was.currency } else { none })
    and @invoices == was.invoices + [invoice.id]
}

proof fn trade_takes_invoice(before: Trade?, year: Year, invoices: [Invoice], invoice: Invoice) {
  require sums_up(before, year, invoices)

  claim every after: Trade {
    if after.adds(before, invoice, year.worth(invoice.amount)) {
      sums_up(after, year, invoices + [invoice])
    }
  }
}

proof fn trades_take_invoice(
  before: [Dealings],
  after: [Dealings],
  year: Year,
  invoices: [Invoice],
  invoice: Invoice,
  companies: [Company],
  seller: Size,
  buyer: Size,
) {
  require seller < companies.size, buyer < companies.size
  require before.size == companies.size, after.size == companies.size
  require companies.all_distinct(company => company.name)
  require companies[seller].name == invoice.seller, companies[buyer].name == invoice.buyer
  require hold_trades(before, year, invoices, companies)
  require after[seller].trades.get(buyer) is some(trade)
    and trade.adds(before[seller].trades.get(buyer), invoice, year.worth(invoice.amount))
  require every from, dealings in after {
    every to in 0..companies.size {
      (from == seller and to == buyer) or dealings.trades.get(to) == before[from].trades.get(to)
    }
  }

  claim hold_trades(after, year, invoices + [invoice], companies)

  sent = between(invoices, invoice.seller, invoice.buyer)
  trade_takes_invoice(before[seller].trades.get(buyer), year, sent, invoice)
}
