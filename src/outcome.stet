// What the library returns.
pub module

import json { Json }
import ./ledger
import ./margins { Basis, Books, Percent, Range }
import ./money { Currency, Money, fit }

pub type Reason = ledger.Reason

pub data Outcome {
  currency: Currency,             // The group's.
  companies: List<Standing>,      // In order of their names.
  corrections: List<Correction>,  // Recharges, price changes with suppliers first, and balances.
  circles: List<Circle>,
  recharges: List<Recharge> = [],  // By seller and then buyer.
  waived: List<Correction> = [],   // Too small to issue, so they count in nobody's figures.
}

pub Outcome is Json

// Companies that bill each other. If no workable prices were found for them, they aren't solved:
// they keep their prices, and the parent balances each of them.
pub data Circle { companies: List<Text>, is_solved: Bool }

// The costs paid on a company's behalf that the buyer owes the seller, and the total of the
// seller's recharge invoices to it. Both are in the group's currency.
pub data Recharge { seller: Text, buyer: Text, due: Money, billed: Money }

pub data Standing {
  name: Text,
  range: Range?,        // The parent has none, and its margins are on sales.
  before: Figures,      // As billed during the year.
  before_own: Figures,  // With all recharges, and the corrections made for other companies.
  after: Figures,
}

// In the group's currency. There's no margin where its base is 0 or less.
pub data Figures {
  sales: Money,
  costs: Money,
  passed_through: Money,
  profit: Money,
  margin: Percent?,
}

internal fn Figures.of(books: Books, basis: Basis, currency: Currency) -> Figures {
  claim if succeeds { result.show(books) and result.add_up(basis, currency) }

  Figures {
    sales: Money { units: books.sales, currency },
    costs: Money { units: books.costs, currency },
    passed_through: Money { units: books.passed_through, currency },
    profit: Money { units: fit(books.profit()), currency },
    margin: books.margin(basis),
  }
}

internal spec fn Figures.show(self, books: Books) -> Bool {
  @sales.units == books.sales
    and @costs.units == books.costs
    and @passed_through.units == books.passed_through
}

internal spec fn Figures.add_up(self, basis: Basis, currency: Currency) -> Bool {
  gross = if basis == :costs { @costs } else { @sales }
  @sales.currency == currency
    and @costs.currency == currency
    and @passed_through.currency == currency
    and @profit.currency == currency
    and @profit.units == @sales.units - @costs.units
    and margins.is_margin(@margin, @profit.units, gross.units - @passed_through.units)
}

// A correcting invoice, or a credit note if its amount is negative.
pub data Correction {
  seller: Text,
  buyer: Text,
  reason: Reason,
  adjusted: Text?,       // The company that it brings within its range. A recharge has none.
  amount: Money,         // In the currency to bill it in.
  group_amount: Money,   // The seller's income and the buyer's expense.
  corrects: List<Text>,  // The seller's invoices whose prices it changes, or its recharge invoices.
}
