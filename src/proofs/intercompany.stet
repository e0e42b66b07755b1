// The ledger knows companies by position, and the outcome by name. These carry what's proved of one
// over to the other.
part of intercompany

spec fn is_standing_of(
  standing: Standing,
  name: Str,
  account: Account,
  currency: Currency,
) -> Bool {
  basis = account.range?.on else :sales
  standing.name == name
    and standing.range == account.range
    and standing.before.show(account.opening)
    and standing.before_own.show(account.before_own)
    and standing.after.show(account.closing)
    and standing.before.add_up(basis, currency)
    and standing.before_own.add_up(basis, currency)
    and standing.after.add_up(basis, currency)
}

spec fn are_standings_of(
  standings: [Standing],
  group: Group,
  accounts: [Account],
  currency: Currency,
) -> Bool {
  standings.size == group.members.size
    and accounts.size == group.members.size
    and every at, standing in standings {
      is_standing_of(standing, group.members[at].name, accounts[at], currency)
    }
}

spec fn is_correction_of(correction: Correction, year: Year, group: Group, entry: Entry) -> Bool {
  is_named(group, entry.seller, correction.seller)
    and is_named(group, entry.buyer, correction.buyer)
    and correction.adjusted == adjusted_name(group, entry)
    and correction.reason == entry.reason
    and correction.group_amount.units == entry.amount
    and correction.group_amount.currency == year.currency
    and has_billing_of(correction, year, group, entry)
}

// The correction names the invoices that the entry corrects, and is converted to their currency.
spec fn has_billing_of(correction: Correction, year: Year, group: Group, entry: Entry) -> Bool {
  opaque
  match entry.reason {
    :recharge => any debt in group.debts {
      debt.seller == entry.seller
        and debt.buyer == entry.buyer
        and is_billed_like(debt.billing, correction, year, group, entry)
    }
    :price => group.price_billing(entry.seller, entry.buyer) is some(billing)
      and is_billed_like(billing, correction, year, group, entry)
    :balance => is_billed_like(Billing {}, correction, year, group, entry)
  }
}

spec fn is_billed_like(
  billing: Billing,
  correction: Correction,
  year: Year,
  group: Group,
  entry: Entry,
) -> Bool {
  amount = correction.amount
  converted = year.worth_in(amount.currency, entry.amount)
  correction.corrects == billing.numbers
    and group.members.get(entry.adjusted else entry.seller) is some(member)
    and amount.currency == (billing.currency else member.currency)
    and amount.units == if entry.reason == :price { billing.limited(converted) } else { converted }
}

spec fn adjusted_name(group: Group, entry: Entry) -> Text? {
  group.members.get(try entry.adjusted)?.name
}

spec fn is_named(group: Group, at: Size, name: Str) -> Bool {
  at < group.members.size and group.members[at].name == name
}

spec fn are_corrections_of(
  corrections: [Correction],
  year: Year,
  group: Group,
  entries: [Entry],
) -> Bool {
  corrections.size == entries.size and every at, correction in corrections {
    is_correction_of(correction, year, group, entries[at])
  }
}

spec fn is_outcome_of(outcome: Outcome, year: Year, group: Group, closed: Ledger) -> Bool {
  outcome.currency == year.currency
    and are_standings_of(outcome.companies, group, closed.accounts, year.currency)
    and are_corrections_of(outcome.corrections, year, group, closed.entries)
}

proof fn companies_are_the_years(year: Year, group: Group, closed: Ledger, outcome: Outcome) {
  require group.is_of(year), is_outcome_of(outcome, year, group, closed)
  require every at, account in closed.accounts {
    account.range == group.members[at].range
      and account.opening.sales == group.members[at].as_billed.sales
      and account.opening.costs == group.members[at].as_billed.costs
  }

  claim guarantees.shows_the_year(year, outcome)
  claim outcome.companies.sum(company => company.before.profit.units) == group.profit()
}

proof fn corrections_explain_figures(year: Year, group: Group, closed: Ledger, outcome: Outcome) {
  require is_outcome_of(outcome, year, group, closed)

  claim every company in outcome.companies { guarantees.figures_agree(company, year.currency) }
  claim every correction in outcome.corrections {
    guarantees.is_within_the_group(correction, outcome)
  }

  claim every company in outcome.companies {
    guarantees.is_explained_by(outcome.corrections, company)
  }

  claim outcome.companies.sum(company => company.after.profit.units)
    == outcome.companies.sum(company => company.before.profit.units)

  prove every at, correction in outcome.corrections {
    correction.seller == outcome.companies[closed.entries[at].seller].name
      and correction.buyer == outcome.companies[closed.entries[at].buyer].name
  }

  prove every at, company in outcome.companies {
    guarantees.is_explained_by(outcome.corrections, company)
  } by {
    totals_are_alike(year, group, closed.entries, outcome.corrections, at)
  }

  prove outcome.companies.sum(company => company.after.profit.units)
    == closed.accounts.sum(account => account.closing.profit())
  prove outcome.companies.sum(company => company.before.profit.units)
    == closed.accounts.sum(account => account.opening.profit())
}

proof fn totals_are_alike(
  year: Year,
  group: Group,
  entries: [Entry],
  corrections: [Correction],
  company: Size,
) {
  require company < group.members.size, are_corrections_of(corrections, year, group, entries)

  spec name = group.members[company].name
  spec for_others = corrections.filter(each => each.adjusted != name)

  claim guarantees.income(corrections, name) == ledger.income(entries, company)
  claim guarantees.expense(corrections, name) == ledger.expense(entries, company)
  claim guarantees.income(for_others, name)
    == ledger.income(ledger.for_others(entries, company), company)
  claim guarantees.expense(for_others, name)
    == ledger.expense(ledger.for_others(entries, company), company)

  if entries.size > 0 {
    last = entries.size - 1
    totals_are_alike(year, group, entries[..last], corrections[..last], company)
  }
}

proof fn corrections_are_needed(
  year: Year,
  group: Group,
  planned: [Entry],
  closed: Ledger,
  outcome: Outcome,
) {
  require group.is_of(year), is_outcome_of(outcome, year, group, closed)
  require closed.adds_balances(planned, group.parent)
  require every entry in planned {
    entry.is_recharge(group.members.size) or entry.is_price_change(group.members.size)
  }

  require every entry in closed.entries { closed.is_needed(entry) }

  claim every correction in outcome.corrections {
    guarantees.is_needed(correction, outcome) and guarantees.is_for_a_party(correction, year.parent)
  }
}

proof fn costs_are_passed_through(
  year: Year,
  group: Group,
  plan: Plan,
  recharges: [Entry],
  closed: Ledger,
  outcome: Outcome,
) {
  require is_outcome_of(outcome, year, group, closed), plan.marks_nothing_up(group)
  require closed.adds_balances(recharges + plan.issued, group.parent),
    closed.is_charged(recharges + plan.issued, group.parent)
  require are_recharges_of(recharges, group, group.debts), group.is_settled_by_recharges()
  require outcome.circles == plan.circles
  require every entry in plan.issued { entry.reason == :price }
  require every entry in plan.waived { entry.reason == :price }
  require are_corrections_of(outcome.waived, year, group, plan.waived)
  require every at, account in closed.accounts {
    is_opening_of(account.opening, group.members[at], plan.books[at])
  }

  claim guarantees.passes_costs_through(group, outcome, plan.passing())

  totals_of_planned(group, recharges, plan.issued)
  prove every at, member in group.members {
    guarantees.price_change(outcome.corrections, member.name) == ledger.income(plan.issued, at)
  } by {
    price_changes_are_alike(
      year,
      group,
      closed.entries,
      outcome.corrections,
      recharges + plan.issued,
      at,
    )
  }

  prove every at, member in group.members {
    guarantees.price_change(outcome.waived, member.name) == ledger.income(plan.waived, at)
  } by {
    waived_are_alike(year, group, plan.waived, outcome.waived, at, at)
  }

  prove every at in 0..group.members.size {
    guarantees.followed_to(group, outcome.waived, plan.carried, at) == plan.followed_to(group, at)
  } by {
    followed_is_alike(year, group, plan, outcome.waived, at)
  }
}

proof fn waived_are_alike(
  year: Year,
  group: Group,
  entries: [Entry],
  waived: [Correction],
  seller: Int,
  buyer: Int,
) {
  require 0 <= seller < group.members.size, 0 <= buyer < group.members.size
  require are_corrections_of(waived, year, group, entries)
  require every entry in entries { entry.reason == :price }

  claim guarantees.price_change(waived, group.members[seller].name)
    == ledger.income(entries, seller)
  claim guarantees.waived_between(group, waived, seller, buyer)
    == amount_between(entries, seller, buyer)

  if entries.size > 0 {
    last = entries.size - 1
    waived_are_alike(year, group, entries[..last], waived[..last], seller, buyer)
  }
}

proof fn followed_is_alike(year: Year, group: Group, plan: Plan, waived: [Correction], buyer: Int) {
  require 0 <= buyer < group.members.size, are_corrections_of(waived, year, group, plan.waived)
  require every entry in plan.waived { entry.reason == :price }

  claim guarantees.followed_to(group, waived, plan.carried, buyer) == plan.followed_to(group, buyer)

  prove every seller in 0..group.members.size {
    guarantees.waived_between(group, waived, seller, buyer)
      == amount_between(plan.waived, seller, buyer)
  }
}

proof fn corrections_go_by_minimum(
  year: Year,
  group: Group,
  plan: Plan,
  recharges: [Entry],
  closed: Ledger,
  outcome: Outcome,
) {
  require is_outcome_of(outcome, year, group, closed), outcome.circles == plan.circles
  require are_corrections_of(outcome.waived, year, group, plan.waived)
  require group.minimum == (year.minimum?.units else 0), plan.goes_by_minimum(group)
  require closed.adds_balances(recharges + plan.issued, group.parent)
  require every entry in recharges { entry.reason == :recharge }
  require every entry in plan.waived { entry.reason == :price }

  claim every correction in outcome.corrections {
    not guarantees.is_to_be_waived(year, outcome.circles, correction)
  }

  claim every correction in outcome.waived {
    guarantees.is_to_be_waived(year, outcome.circles, correction)
  }
}

proof fn waived_fit_invoices(year: Year, group: Group, entries: [Entry], waived: [Correction]) {
  require group.is_of(year), group.has_customers_of(year), group.has_debts_of(year)
  require are_corrections_of(waived, year, group, entries)
  require entries.all_distinct(entry => (entry.seller, entry.buyer))
  require every entry in entries {
    entry.is_price_change(group.members.size) and is_for_a_customer(group, entry)
  }

  claim guarantees.corrects_prices_once(waived)
  claim every at, correction in waived {
    guarantees.is_for_a_party(correction, year.parent)
      and guarantees.is_within_what_was_billed(year, correction)
      and guarantees.is_billed_as_booked(year, correction)
  } by {
    correction_fits_invoices(year, group, entries[at], correction)
  }
}

proof fn price_changes_are_alike(
  year: Year,
  group: Group,
  entries: [Entry],
  corrections: [Correction],
  planned: [Entry],
  company: Size,
) {
  require company < group.members.size, are_corrections_of(corrections, year, group, entries)
  require planned.size <= entries.size
  require every at, entry in entries {
    if at < planned.size {
      entry == planned[at] and entry.reason != :balance
    } else {
      entry.reason == :balance
    }
  }

  claim guarantees.price_change(corrections, group.members[company].name)
    == ledger.income(planned, company) - ledger.recharge_income(planned, company)

  if entries.size > 0 {
    last = entries.size - 1
    price_changes_are_alike(
      year,
      group,
      entries[..last],
      corrections[..last],
      planned[..min(last, planned.size)],
      company,
    )
  }
}

proof fn corrections_fit_invoices(
  year: Year,
  group: Group,
  recharges: [Entry],
  issued: [Entry],
  closed: Ledger,
  outcome: Outcome,
) {
  require group.is_of(year),
    group.has_customers_of(year),
    is_outcome_of(outcome, year, group, closed)
  require group.has_debts_of(year),
    every entry in recharges { entry.is_recharge(group.members.size) }
  require closed.adds_balances(recharges + issued, group.parent)
  require issued.all_distinct(entry => (entry.seller, entry.buyer))
  require every entry in issued {
    entry.is_price_change(group.members.size) and is_for_a_customer(group, entry)
  }

  claim guarantees.corrects_prices_once(outcome.corrections)
  claim every correction in outcome.corrections {
    guarantees.is_within_what_was_billed(year, correction)
      and guarantees.is_billed_as_booked(year, correction)
  }

  prove every at, correction in outcome.corrections {
    guarantees.is_within_what_was_billed(year, correction)
      and guarantees.is_billed_as_booked(year, correction)
  } by {
    correction_fits_invoices(year, group, closed.entries[at], correction)
  }
}

proof fn correction_fits_invoices(year: Year, group: Group, entry: Entry, correction: Correction) {
  require group.is_of(year),
    group.has_customers_of(year),
    is_correction_of(correction, year, group, entry)
  require group.has_debts_of(year)
  require entry.reason == :balance
    or entry.is_recharge(group.members.size)
    or (entry.reason == :price
      and entry.adjusted == entry.seller
      and is_for_a_customer(group, entry))

  claim guarantees.is_within_what_was_billed(year, correction)
  claim guarantees.is_billed_as_booked(year, correction)

  if entry.reason == :price and group.price_billing(entry.seller, entry.buyer) is some(billing) {
    invoices = between(price_invoices(year.invoices), correction.seller, correction.buyer)
    is_as_written(billing, year, invoices)
  }
}

spec fn is_opening_of(books: Books, member: Member, planned: Books) -> Bool {
  books.sales == member.as_billed.sales
    and books.costs == member.as_billed.costs
    and books.passed_through == planned.passed_through + member.relayed
}

spec fn is_debt_of(shown: Recharge, group: Group, debt: Debt, currency: Currency) -> Bool {
  is_named(group, debt.seller, shown.seller)
    and is_named(group, debt.buyer, shown.buyer)
    and shown.due.units == debt.due
    and shown.billed.units == debt.billing.total
    and shown.due.currency == currency
    and shown.billed.currency == currency
}

spec fn has_distinct_debts(group: Group) -> Bool {
  group.debts.all_distinct(debt => (debt.seller, debt.buyer)) and every debt in group.debts {
    debt.seller < group.members.size
      and debt.buyer < group.members.size
      and debt.seller != debt.buyer
  }
}

spec fn left_between(debts: [Debt], seller: Int, buyer: Int) -> Int {
  debts.sum(debt => if debt.seller == seller and debt.buyer == buyer { debt.unbilled() } else { 0 })
}

// There's an entry for what's left to bill of each debt.
spec fn are_recharges_of(entries: [Entry], group: Group, debts: [Debt]) -> Bool {
  (every entry in entries {
    entry.is_recharge(group.members.size) and entry.amount != 0 and any debt in debts {
      debt.seller == entry.seller and debt.buyer == entry.buyer and entry.amount == debt.unbilled()
    }
  })
    and every at in 0..group.members.size {
      ledger.income(entries, at) == to_bill(debts, at)
        and ledger.expense(entries, at) == to_pay(debts, at)
        and every buyer in 0..group.members.size {
          amount_between(entries, at, buyer) == left_between(debts, at, buyer)
        }
    }
}

// The recharges are booked first, and then the price corrections that are issued.
proof fn totals_of_planned(group: Group, recharges: [Entry], issued: [Entry]) {
  require every entry in recharges { entry.reason == :recharge }
  require every entry in issued { entry.reason == :price }

  claim every at in 0..group.members.size {
    ledger.recharge_income(recharges + issued, at) == ledger.income(recharges, at)
      and ledger.income(recharges + issued, at)
        == ledger.income(recharges, at) + ledger.income(issued, at)
      and ledger.expense(recharges + issued, at)
        == ledger.expense(recharges, at) + ledger.expense(issued, at)
  }
}

proof fn recharges_are_alike(
  year: Year,
  group: Group,
  entries: [Entry],
  corrections: [Correction],
  recharges: [Entry],
  seller: Size,
  buyer: Size,
) {
  require seller < group.members.size, buyer < group.members.size
  require are_corrections_of(corrections, year, group, entries), recharges.size <= entries.size
  require every at, entry in entries {
    if at < recharges.size {
      entry == recharges[at] and entry.reason == :recharge
    } else {
      entry.reason != :recharge
    }
  }

  spec name = group.members[seller].name
  spec shown = corrections.filter(each => each.reason == :recharge)

  claim guarantees.income(shown, name) == ledger.income(recharges, seller)
  claim guarantees.expense(shown, name) == ledger.expense(recharges, seller)
  claim guarantees.recharged(corrections, name, group.members[buyer].name)
    == amount_between(recharges, seller, buyer)

  if entries.size > 0 {
    last = entries.size - 1
    recharges_are_alike(
      year,
      group,
      entries[..last],
      corrections[..last],
      recharges[..min(last, recharges.size)],
      seller,
      buyer,
    )
  }
}

proof fn debt_is_alone(debts: [Debt], seller: Int, buyer: Int) {
  require debts.all_distinct(debt => (debt.seller, debt.buyer))

  claim every debt in debts {
    if debt.seller == seller and debt.buyer == buyer {
      left_between(debts, seller, buyer) == debt.unbilled()
    }
  }

  claim left_between(debts, seller, buyer) == 0
    or any debt in debts { debt.seller == seller and debt.buyer == buyer }

  if debts.size > 0 { debt_is_alone(debts[..debts.size - 1], seller, buyer) }
}

proof fn recharges_settle_costs(
  year: Year,
  group: Group,
  recharges: [Entry],
  closed: Ledger,
  outcome: Outcome,
) {
  require group.is_of(year), group.has_debts_of(year), group.is_settled_by_recharges()
  require is_outcome_of(outcome, year, group, closed),
    are_recharges_of(recharges, group, group.debts)
  require recharges.size <= closed.entries.size,
    every at, entry in closed.entries {
      if at < recharges.size { entry == recharges[at] } else { entry.reason != :recharge }
    }

  spec corrections = outcome.corrections

  claim every company in year.companies {
    guarantees.bears_just_its_own(year, corrections, company)
  }

  claim every seller in outcome.companies {
    every buyer in outcome.companies {
      guarantees.settles_what_is_due(year, corrections, seller.name, buyer.name)
    }
  }

  claim every correction in corrections { guarantees.is_whole_recharge(corrections, correction) }

  prove every at, member in group.members {
    shown = corrections.filter(each => each.reason == :recharge)
    guarantees.income(shown, member.name) == to_bill(group.debts, at)
      and guarantees.expense(shown, member.name) == to_pay(group.debts, at)
  } by {
    recharges_are_alike(year, group, closed.entries, corrections, recharges, at, at)
  }

  prove every from, seller in group.members {
    every to, buyer in group.members {
      guarantees.recharged(corrections, seller.name, buyer.name)
          == left_between(group.debts, from, to)
        and guarantees.settles_what_is_due(year, corrections, seller.name, buyer.name)
    }
  } by {
    recharges_are_alike(year, group, closed.entries, corrections, recharges, from, to)
    debt_is_alone(group.debts, from, to)
  }

  prove every at, correction in corrections {
    guarantees.is_whole_recharge(corrections, correction)
  } by {
    debt_is_alone(group.debts, closed.entries[at].seller, closed.entries[at].buyer)
  }
}
