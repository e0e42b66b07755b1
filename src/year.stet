// What the finance team supplies, and what can be wrong with it.
pub module

import json { Json }
import ./margins { Range }
import ./money { Currency, Money, Rate, total_in }

pub data Year {
  currency: Currency,  // The group's own.
  parent: Text,
  rates: Map<Text, Rate> = Map(),  // One for each other currency that's used.
  companies: List<Company>,
  invoices: List<Invoice> = [],
  minimum: Money? = none,  // A smaller price correction is waived, unless it's within a circle.
}

pub Year is Json

pub data Company {
  name: Text,
  currency: Currency? = none,  // The group's, if this is none.
  range: Range? = none,        // Every company has one, apart from the parent.
  sales: List<Money> = [],     // To customers outside the group.
  costs: List<Cost> = [],      // From suppliers outside the group.
}

pub data Cost {
  amount: Money,
  passed_through: Bool = false,
  on_behalf_of: Text? = none,  // The company that it was paid for, if that's another.
  via: List<Text> = [],        // The companies, in order, through which it's billed on the way.
}

// An invoice between two of the group's companies. A credit note has a negative amount.
pub data Invoice {
  id: Text,
  seller: Text,
  buyer: Text,
  amount: Money,
  recharge: Bool = false,  // All of it billed costs that were paid on a company's behalf.
}

pub type Problem =
  | repeated_company(Text)
  | unknown_company(Text)
  | missing_range(Text)
  | parent_has_range(Text)
  | missing_rate(Currency)
  | group_rate_is_not_one(Currency)
  | repeated_invoice(seller: Text, id: Text)
  | invoice_to_self(seller: Text, id: Text)
  | via_on_nobodys_behalf(payer: Text)
  | repeated_on_way(payer: Text, name: Text)
  | negative_minimum
  | minimum_not_in_group_currency(Currency)

pub Problem is Shown {
  fn text(self) -> Text {
    match self {
      :repeated_company(name) => "two companies are named {name}"
      :unknown_company(name) => "{name} isn't one of the companies"
      :missing_range(name) => "{name} has no range"
      :parent_has_range(name) =>
        "{name} is the parent and takes the remainder, so it can't have a range"
      :missing_rate(currency) => "there's no exchange rate for {currency}"
      :group_rate_is_not_one(currency) =>
        "{currency} is the group's currency, so its rate must be 1"
      :repeated_invoice(seller, id) => "{seller} has two invoices numbered {id}"
      :invoice_to_self(seller, id) => "{seller} bills itself in invoice {id}"
      :via_on_nobodys_behalf(payer) => "{payer} has a cost with via but no on_behalf_of"
      :repeated_on_way(payer, name) =>
        "{name} is there twice among the payer, via and on_behalf_of of a cost that {payer} paid"
      :negative_minimum => "the minimum can't be negative"
      :minimum_not_in_group_currency(currency) =>
        "the minimum must be in the group's currency, and not in {currency}"
    }
  }
}

internal fn Year.rate(self, currency: Currency) -> Rate {
  claim if succeeds { result.units == @exact_rate(currency) }

  if currency == @currency { return 1 }
  @rates.get(currency) else fail Problem.missing_rate(currency)
}

internal fn Year.in_group_currency(self, amount: Money) -> money.Units {
  claim if succeeds { result == @worth(amount) }

  money.to_group(amount, @rate(amount.currency), @currency)
}

internal fn Year.from_group_currency(self, units: money.Units, currency: Currency) -> Money {
  claim if succeeds {
    result.currency == currency and result.units == @worth_in(currency, units)
  }

  money.from_group(Money { units, currency: @currency }, @rate(currency), currency)
}

// What claims go by, in exact arithmetic. A year that lacks a rate is refused before it matters.
spec fn Year.exact_rate(self, currency: Currency) -> Int {
  if currency == @currency { 1_000_000_000_000 } else { @rates.get(currency)?.units else 0 }
}

// An amount, in units of the group's currency.
internal spec fn Year.worth(self, amount: Money) -> Int {
  opaque
  money.exact_to_group(amount, @exact_rate(amount.currency), @currency)
}

// Units of the group's currency, in units of another.
internal spec fn Year.worth_in(self, currency: Currency, units: money.Units) -> Int {
  opaque
  money.exact_from_group(Money { units, currency: @currency }, @exact_rate(currency), currency)
}

internal spec fn Year.outside_sales_of(self, company: Company) -> Int {
  company.sales.sum(sale => @worth(sale))
}

internal spec fn Year.outside_costs_of(self, company: Company) -> Int {
  company.costs.sum(cost => @worth(cost.amount))
}

// A cost that was paid on a company's behalf.
internal spec data Payment {
  payer: Text,
  via: [Text],
  bearer: Text,
  amount: Money,
  worth: Int,
  is_marked: Bool,
}

internal spec fn Year.payments(self, companies: [Company]) -> [Payment] {
  companies.flat_map(payer => @payments_of(payer.name, payer.costs))
}

internal spec fn Year.payments_of(self, payer: Text, costs: [Cost]) -> [Payment] {
  costs.filter_map(cost => @payment(payer, cost))
}

internal spec fn Year.payment(self, payer: Text, cost: Cost) -> Payment? {
  bearer = try cost.on_behalf_of
  Payment {
    payer,
    via: cost.via,
    bearer,
    amount: cost.amount,
    worth: @worth(cost.amount),
    is_marked: cost.passed_through,
  }
}

internal spec fn Payment.way(self) -> [Text] { [@payer] + @via + [@bearer] }

internal spec fn is_step<T: Exact + Equal>(way: [T], seller: T, buyer: T) -> Bool {
  any at in 1..way.size { way[at - 1] == seller and way[at] == buyer }
}

// A cost is due in full at each step of its way.
internal spec fn due(payments: [Payment], seller: Text, buyer: Text) -> Int {
  payments.sum(each => if is_step(each.way(), seller, buyer) { each.worth } else { 0 })
}

internal spec fn relayed_by(payments: [Payment], name: Text) -> Int {
  payments.sum(each => if each.payer == name or each.via.has(name) { each.worth } else { 0 })
}

internal spec fn paid_by(payments: [Payment], name: Text) -> Int {
  payments.sum(each => if each.payer == name { each.worth } else { 0 })
}

internal spec fn paid_for(payments: [Payment], name: Text) -> Int {
  payments.sum(each => if each.bearer == name { each.worth } else { 0 })
}

// These three are a company's totals if each company had listed the costs that were paid on its
// behalf (unmarked, for the parent), with no recharge invoices.
internal spec fn Year.own_sales_of(self, company: Company) -> Int {
  @outside_sales_of(company) + @sold(price_invoices(@invoices), company.name)
}

internal spec fn Year.own_costs_of(self, company: Company) -> Int {
  payments = @payments(@companies)
  @outside_costs_of(company)
    - paid_by(payments, company.name)
    + paid_for(payments, company.name)
    + @bought(price_invoices(@invoices), company.name)
}

internal spec fn Year.own_marked_costs_of(self, company: Company) -> Int {
  paid_for_it = marked_amounts_for(@payments(@companies), company.name)
  @worth_unless_cancelled(
    marked_amounts(company.costs) + if company.name == @parent { [] } else { paid_for_it }
  )
}

// The costs that are passed through, and weren't paid on another's behalf.
internal spec fn marked_amounts(costs: [Cost]) -> [Money] {
  costs.filter(cost => cost.passed_through and cost.on_behalf_of is none).map(cost => cost.amount)
}

internal spec fn marked_amounts_for(payments: [Payment], name: Text) -> [Money] {
  payments.filter(each => each.bearer == name and each.is_marked).map(each => each.amount)
}

// Amounts that add up to nothing in their own currency count for nothing, whatever cents their
// conversion leaves.
internal spec fn Year.worth_unless_cancelled(self, amounts: [Money]) -> Int {
  amounts.sum(amount => if total_in(amounts, amount.currency) == 0 { 0 } else { @worth(amount) })
}

// The invoices add up to nothing or less in each currency that they're in.
internal spec fn are_cancelled(invoices: [Invoice]) -> Bool {
  opaque
  leave_nothing(invoices.map(invoice => invoice.amount))
}

internal spec fn leave_nothing(amounts: [Money]) -> Bool {
  opaque
  every amount in amounts { total_in(amounts, amount.currency) <= 0 }
}

internal spec fn price_invoices(invoices: [Invoice]) -> [Invoice] {
  invoices.filter(invoice => not invoice.recharge)
}

internal spec fn recharge_invoices(invoices: [Invoice]) -> [Invoice] {
  invoices.filter(invoice => invoice.recharge)
}

internal spec fn Year.sales_of(self, company: Company) -> Int {
  @outside_sales_of(company) + @sold(@invoices, company.name)
}

internal spec fn Year.costs_of(self, company: Company) -> Int {
  @outside_costs_of(company) + @bought(@invoices, company.name)
}

// The group's profit, which nothing that's billed inside it can change.
internal spec fn Year.outside_profit(self, companies: [Company]) -> Int {
  companies.sum(company => @outside_sales_of(company) - @outside_costs_of(company))
}

internal spec fn Year.sold(self, invoices: [Invoice], seller: Str) -> Int {
  invoices.sum(invoice => if invoice.seller == seller { @worth(invoice.amount) } else { 0 })
}

internal spec fn Year.bought(self, invoices: [Invoice], buyer: Str) -> Int {
  invoices.sum(invoice => if invoice.buyer == buyer { @worth(invoice.amount) } else { 0 })
}

internal spec fn between(invoices: [Invoice], seller: Str, buyer: Str) -> [Invoice] {
  invoices.filter(invoice => invoice.seller == seller and invoice.buyer == buyer)
}

internal spec fn Year.total(self, invoices: [Invoice]) -> Int {
  invoices.sum(invoice => @worth(invoice.amount))
}

internal spec fn total_as_written(invoices: [Invoice]) -> Int {
  invoices.sum(invoice => invoice.amount.units)
}

// The currency that all the invoices are in, if there is one.
internal spec fn shared_currency(invoices: [Invoice]) -> Currency? {
  currency = (try invoices.first()).amount.currency
  if invoices.all(invoice => invoice.amount.currency == currency) { currency } else { none }
}
