// What the steps of `Group.of` tell each other.
part of group

spec fn finds_each(positions: Map<Text, Size>, companies: [Company]) -> Bool {
  (every at, company in companies { positions.get(company.name) == at })
    and every name, at in positions { at < companies.size and companies[at].name == name }
}

spec fn Dealings.sales(self) -> Int { @billings.entry_list().sum(entry => entry.value.total) }

spec fn Dealings.billing(self, buyer: Size) -> Billing { @billings.get(buyer) else Billing {} }

spec fn Dealings.add_up(self, year: Year, invoices: [Invoice], name: Str) -> Bool {
  @sales() == year.sold(invoices, name) and @purchases == year.bought(invoices, name)
}

spec fn net_sales(all: [Dealings]) -> Int { all.sum(each => each.sales() - each.purchases) }

spec fn are_among_others(all: [Dealings]) -> Bool {
  every seller, dealings in all {
    every buyer, _ in dealings.billings { buyer < all.size and buyer != seller }
  }
}

// Each seller's billing of each buyer sums up the invoices between them.
spec fn hold_billings(
  all: [Dealings],
  year: Year,
  invoices: [Invoice],
  companies: [Company],
) -> Bool {
  opaque
  all.size == companies.size and every seller, dealings in all {
    every buyer in 0..companies.size {
      sent = between(invoices, companies[seller].name, companies[buyer].name)
      dealings.billing(buyer).sums_up(year, sent)
    }
  }
}

spec fn is_undone(billing: Billing) -> Bool { billing.total <= 0 or leave_nothing(billing.amounts) }

// There's a customer for each billing that credit notes haven't undone.
spec fn Dealings.give(self, customers: [Customer]) -> Bool {
  opaque
  (every customer in customers { customer.is_from(@billings.get(customer.buyer)) })
    and every buyer, billing in @billings {
      is_undone(billing) or any customer in customers { customer.buyer == buyer }
    }
}

spec fn Customer.is_from(self, found: Billing?) -> Bool {
  billing = found else return false
  not is_undone(billing) and @billed == billing.total
}

proof fn customers_are_the_years(year: Year, companies: [Company], group: Group) {
  require hold_billings(group.dealings, year, price_invoices(year.invoices), companies),
    group.members.size == companies.size
  require every at, member in group.members {
    member.name == companies[at].name and group.dealings[at].give(member.customers)
  }

  claim group.has_customers_of(year)

  prove every from, dealings in group.dealings {
    every at in 0..companies.size {
      (group.customer(from, at) is none) == is_undone(dealings.billing(at))
    }
  }

  prove every from, seller in group.members {
    every at, buyer in group.members {
      invoices = between(price_invoices(year.invoices), seller.name, buyer.name)
      billing = group.dealings[from].billing(at)
      billing.total == year.total(invoices)
        and leave_nothing(billing.amounts) == are_cancelled(invoices)
    }
  } by {
    is_as_written(
      group.dealings[from].billing(at),
      year,
      between(price_invoices(year.invoices), seller.name, buyer.name),
    )
  }
}

proof fn dealings_take_invoice(
  before: [Dealings],
  after: [Dealings],
  year: Year,
  invoices: [Invoice],
  invoice: Invoice,
  companies: [Company],
  seller: Size,
  buyer: Size,
) {
  require seller < companies.size, buyer < companies.size
  require before.size == companies.size, after.size == companies.size
  require companies.all_distinct(company => company.name)
  require companies[seller].name == invoice.seller, companies[buyer].name == invoice.buyer
  require hold_billings(before, year, invoices, companies)
  require after[seller].billing(buyer)
    .adds(before[seller].billing(buyer), invoice, year.worth(invoice.amount))
  require every from, dealings in after {
    every to in 0..companies.size {
      (from == seller and to == buyer) or dealings.billings.get(to) == before[from].billings.get(to)
    }
  }

  claim hold_billings(after, year, invoices + [invoice], companies)

  sent = between(invoices, invoice.seller, invoice.buyer)
  takes_invoice(before[seller].billing(buyer), after[seller].billing(buyer), year, sent, invoice)
}
