// The ledger knows companies by position, and the outcome by name. These carry what's proved of one
// over to the other.
part of intercompany

spec fn is_standing_of(
  standing: Standing,
  name: Str,
  account: Account,
  currency: Currency,
) -> Bool {
  basis = account.range?.on else :sales
  standing.name == name
    and standing.range == account.range
    and standing.before.show(account.opening)
    and standing.before_own.show(account.before_own)
    and standing.after.show(account.closing)
    and standing.before.add_up(basis, currency)
    and standing.before_own.add_up(basis, currency)
    and standing.after.add_up(basis, currency)
}

spec fn are_standings_of(
  standings: [Standing],
  group: Group,
  accounts: [Account],
  currency: Currency,
) -> Bool {
  standings.size == group.members.size
    and accounts.size == group.members.size
    and every at, standing in standings {
      is_standing_of(standing, group.members[at].name, accounts[at], currency)
    }
}

spec fn is_correction_of(correction: Correction, year: Year, group: Group, entry: Entry) -> Bool {
  is_named(group, entry.seller, correction.seller)
    and is_named(group, entry.buyer, correction.buyer)
    and correction.adjusted == adjusted_name(group, entry)
    and correction.reason == entry.reason
    and correction.group_amount.units == entry.amount
    and correction.group_amount.currency == year.currency
    and is_billed_for(correction, year, group, entry)
}

spec fn is_billed_for(correction: Correction, year: Year, group: Group, entry: Entry) -> Bool {
  opaque
  match entry.reason {
    :recharge => true
    :balance => correction.corrects.size == 0
      and entry.adjusted is some(at)
      and group.members.get(at)?.currency == correction.amount.currency
      and correction.amount.units == year.worth_in(correction.amount.currency, entry.amount)
    :price => group.customer(entry.seller, entry.buyer) is some(customer)
      and correction.corrects == customer.invoices
      and customer.is_billed(year, entry.amount, correction.amount)
  }
}

spec fn has_customers(customers: Map<(Size, Size), Customer>, group: Group) -> Bool {
  every pair, customer in customers { group.customer(pair.0, pair.1) == customer }
}

spec fn adjusted_name(group: Group, entry: Entry) -> Text? {
  group.members.get(try entry.adjusted)?.name
}

spec fn is_named(group: Group, at: Size, name: Str) -> Bool {
  at < group.members.size and group.members[at].name == name
}

spec fn are_corrections_of(
  corrections: [Correction],
  year: Year,
  group: Group,
  entries: [Entry],
) -> Bool {
  corrections.size == entries.size and every at, correction in corrections {
    is_correction_of(correction, year, group, entries[at])
  }
}

spec fn is_outcome_of(outcome: Outcome, year: Year, group: Group, closed: Ledger) -> Bool {
  outcome.currency == year.currency
    and are_standings_of(outcome.companies, group, closed.accounts, year.currency)
    and are_corrections_of(outcome.corrections, year, group, closed.entries)
}

proof fn companies_are_the_years(year: Year, group: Group, closed: Ledger, outcome: Outcome) {
  require group.is_of(year), is_outcome_of(outcome, year, group, closed)
  require every at, account in closed.accounts {
    account.range == group.members[at].range
      and account.opening.sales == group.members[at].books.sales
      and account.opening.costs == group.members[at].books.costs
  }

  claim guarantees.shows_the_year(year, outcome)
  claim outcome.companies.sum(company => company.before.profit.units) == group.profit()
}

proof fn corrections_explain_figures(year: Year, group: Group, closed: Ledger, outcome: Outcome) {
  require is_outcome_of(outcome, year, group, closed)

  claim every company in outcome.companies { guarantees.figures_agree(company, year.currency) }
  claim every correction in outcome.corrections {
    guarantees.is_within_the_group(correction, outcome)
  }

  claim every company in outcome.companies {
    guarantees.is_explained_by(outcome.corrections, company)
  }

  claim outcome.companies.sum(company => company.after.profit.units)
    == outcome.companies.sum(company => company.before.profit.units)

  prove every at, correction in outcome.corrections {
    correction.seller == outcome.companies[closed.entries[at].seller].name
      and correction.buyer == outcome.companies[closed.entries[at].buyer].name
  }

  prove every at, company in outcome.companies {
    guarantees.is_explained_by(outcome.corrections, company)
  } by {
    totals_are_alike(year, group, closed.entries, outcome.corrections, at)
  }

  prove outcome.companies.sum(company => company.after.profit.units)
    == closed.accounts.sum(account => account.closing.profit())
  prove outcome.companies.sum(company => company.before.profit.units)
    == closed.accounts.sum(account => account.opening.profit())
}

proof fn totals_are_alike(
  year: Year,
  group: Group,
  entries: [Entry],
  corrections: [Correction],
  company: Size,
) {
  require company < group.members.size, are_corrections_of(corrections, year, group, entries)

  spec name = group.members[company].name
  spec for_others = corrections.filter(each => each.adjusted != name)

  claim guarantees.income(corrections, name) == ledger.income(entries, company)
  claim guarantees.expense(corrections, name) == ledger.expense(entries, company)
  claim guarantees.income(for_others, name)
    == ledger.income(ledger.for_others(entries, company), company)
  claim guarantees.expense(for_others, name)
    == ledger.expense(ledger.for_others(entries, company), company)

  if entries.size > 0 {
    last = entries.size - 1
    totals_are_alike(year, group, entries[..last], corrections[..last], company)
  }
}

proof fn corrections_are_needed(
  year: Year,
  group: Group,
  changes: [Entry],
  closed: Ledger,
  outcome: Outcome,
) {
  require group.is_of(year), is_outcome_of(outcome, year, group, closed)
  require closed.adds_balances(changes, group.parent)
  require every entry in changes { entry.is_price_change(group.members.size) }
  require every entry in closed.entries { closed.is_needed(entry) }

  claim every correction in outcome.corrections {
    guarantees.is_needed(correction, outcome) and guarantees.is_for_a_party(correction, year.parent)
  }

  prove every at, correction in outcome.corrections {
    if closed.entries[at].adjusted is some(company) {
      correction.adjusted == outcome.companies[company].name
    }
  }
}

proof fn costs_are_passed_through(
  year: Year,
  group: Group,
  plan: Plan,
  closed: Ledger,
  outcome: Outcome,
) {
  require is_outcome_of(outcome, year, group, closed), plan.marks_nothing_up(group)
  require closed.adds_balances(plan.changes, group.parent),
    closed.is_charged(plan.changes, group.parent)
  require outcome.circles == plan.circles
  require every entry in plan.changes { entry.reason == :price }
  require every at, account in closed.accounts { account.opening == plan.books[at] }

  claim guarantees.passes_costs_through(group, outcome, plan.carried)

  prove every at, member in group.members {
    guarantees.price_change(outcome.corrections, member.name) == ledger.income(plan.changes, at)
  } by {
    price_changes_are_alike(year, group, closed.entries, outcome.corrections, plan.changes, at)
  }
}

proof fn price_changes_are_alike(
  year: Year,
  group: Group,
  entries: [Entry],
  corrections: [Correction],
  changes: [Entry],
  company: Size,
) {
  require company < group.members.size, are_corrections_of(corrections, year, group, entries)
  require changes.size <= entries.size
  require every at, entry in entries {
    if at < changes.size {
      entry == changes[at] and entry.reason == :price
    } else {
      entry.reason == :balance
    }
  }

  claim guarantees.price_change(corrections, group.members[company].name)
    == ledger.income(changes, company)

  if entries.size > 0 {
    last = entries.size - 1
    price_changes_are_alike(
      year,
      group,
      entries[..last],
      corrections[..last],
      changes[..min(last, changes.size)],
      company,
    )
  }
}

proof fn corrections_fit_invoices(
  year: Year,
  group: Group,
  changes: [Entry],
  closed: Ledger,
  outcome: Outcome,
) {
  require group.is_of(year),
    group.has_customers_of(year),
    is_outcome_of(outcome, year, group, closed)
  require closed.adds_balances(changes, group.parent)
  require changes.all_distinct(entry => (entry.seller, entry.buyer))
  require every entry in changes {
    entry.is_price_change(group.members.size) and prices.is_for_a_customer(group, entry)
  }

  claim guarantees.corrects_prices_once(outcome.corrections)
  claim every correction in outcome.corrections {
    guarantees.is_within_what_was_billed(year, correction)
      and guarantees.is_billed_as_booked(year, correction)
  }

  prove every at, correction in outcome.corrections {
    guarantees.is_within_what_was_billed(year, correction)
      and guarantees.is_billed_as_booked(year, correction)
  } by {
    correction_fits_invoices(year, group, closed.entries[at], correction)
  }
}

proof fn correction_fits_invoices(year: Year, group: Group, entry: Entry, correction: Correction) {
  require group.is_of(year),
    group.has_customers_of(year),
    is_correction_of(correction, year, group, entry)
  require entry.reason == :balance
    or (entry.adjusted == entry.seller and prices.is_for_a_customer(group, entry))

  claim guarantees.is_within_what_was_billed(year, correction)
  claim guarantees.is_billed_as_booked(year, correction)
}
