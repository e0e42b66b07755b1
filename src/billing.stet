// Adds up the invoices that one member has sent another.
import ./money { Currency, Money, Units }
import ./year { Invoice, Year, shared_currency }

// A seller's invoices of one kind to a buyer: either its prices, or its recharge invoices.
pub data Billing {
  total: i128 = 0,            // In the group's currency, with each invoice converted by itself.
  amounts: List<Money> = [],  // As they were written.
  numbers: List<Text> = [],
  currency: Currency? = none,  // The one that all the invoices are in, if there is one.
}

// `worth` is the invoice's amount in the group's currency.
pub fn Billing.add(edit self, invoice: Invoice, worth: Units) {
  claim @adds(old self, invoice, worth)

  if @numbers.is_empty() {
    @currency = invoice.amount.currency
  } else if @currency != invoice.amount.currency {
    @currency = none
  }

  @total += worth
  @amounts.push(invoice.amount)
  @numbers.push(invoice.id)
}

pub spec fn Billing.sums_up(self, year: Year, invoices: [Invoice]) -> Bool {
  @total == year.total(invoices)
    and @amounts == invoices.map(invoice => invoice.amount)
    and @numbers == invoices.map(invoice => invoice.id)
    and @currency == shared_currency(invoices)
}

pub spec fn Billing.adds(self, was: Billing, invoice: Invoice, worth: Int) -> Bool {
  is_alike = was.numbers.size == 0 or was.currency == invoice.amount.currency
  @total == was.total + worth
    and @amounts == was.amounts + [invoice.amount]
    and @numbers == was.numbers + [invoice.id]
    and @currency == (if is_alike { invoice.amount.currency } else { none })
}

pub proof fn takes_invoice(
  before: Billing,
  after: Billing,
  year: Year,
  invoices: [Invoice],
  invoice: Invoice,
) {
  require before.sums_up(year, invoices), after.adds(before, invoice, year.worth(invoice.amount))

  claim after.sums_up(year, invoices + [invoice])
}
