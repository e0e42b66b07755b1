// Adds up the invoices that one member has sent another.
import ./money { Currency, Money, Units }
import ./year { Invoice, Year, are_cancelled, leave_nothing, shared_currency, total_as_written }

// A seller's invoices of one kind to a buyer: either its prices, or its recharge invoices.
pub data Billing {
  total: i128 = 0,            // In the group's currency, with each invoice converted by itself.
  amounts: List<Money> = [],  // As they were written.
  numbers: List<Text> = [],
  currency: Currency? = none,  // The one that all the invoices are in, if there is one.
}

// `worth` is the invoice's amount in the group's currency.
pub fn Billing.add(edit self, invoice: Invoice, worth: Units) {
  claim @adds(old self, invoice, worth)

  if @numbers.is_empty() {
    @currency = invoice.amount.currency
  } else if @currency != invoice.amount.currency {
    @currency = none
  }

  @total += worth
  @amounts.push(invoice.amount)
  @numbers.push(invoice.id)
}

// Limits a price correction in the invoices' own currency, if they share one. They were rounded one
// way and the correction is rounded back, so a credit of them all could otherwise come to more than
// they do.
pub fn Billing.limit_credit(self, correction: Money) -> Money {
  claim result.currency == correction.currency and result.units == @limited(correction.units)

  if @currency is none { return correction }
  total = @amounts.sum(amount => i128(amount.units))
  Money { ..correction, units: Units(max(i128(correction.units), -total)) }
}

pub spec fn Billing.limited(self, units: Int) -> Int {
  if @currency is none { units } else { max(units, -@amounts.sum(amount => amount.units)) }
}

pub spec fn Billing.sums_up(self, year: Year, invoices: [Invoice]) -> Bool {
  opaque
  @total == year.total(invoices)
    and @amounts == invoices.map(invoice => invoice.amount)
    and @numbers == invoices.map(invoice => invoice.id)
    and @currency == shared_currency(invoices)
}

pub spec fn Billing.adds(self, was: Billing, invoice: Invoice, worth: Int) -> Bool {
  is_alike = was.numbers.size == 0 or was.currency == invoice.amount.currency
  @total == was.total + worth
    and @amounts == was.amounts + [invoice.amount]
    and @numbers == was.numbers + [invoice.id]
    and @currency == (if is_alike { invoice.amount.currency } else { none })
}

pub proof fn takes_invoice(
  before: Billing,
  after: Billing,
  year: Year,
  invoices: [Invoice],
  invoice: Invoice,
) {
  require before.sums_up(year, invoices), after.adds(before, invoice, year.worth(invoice.amount))

  claim after.sums_up(year, invoices + [invoice])
}

// A billing's amounts say what its invoices do in their own currencies.
pub proof fn is_as_written(billing: Billing, year: Year, invoices: [Invoice]) {
  require billing.sums_up(year, invoices)

  claim leave_nothing(billing.amounts) == are_cancelled(invoices)
  claim billing.amounts.sum(amount => amount.units) == total_as_written(invoices)
}
