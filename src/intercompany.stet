// Adjusts a year's invoices between sister companies until each is within its agreed range.
pub module

part proofs/intercompany

import ./billing { Billing, is_as_written }
import ./group { Group, Member, Debt, to_bill, to_pay }
import ./guarantees
import ./ledger { Account, Entry, Ledger, amount_between }
import ./margins { Books, Range }
import ./money { Currency, Money, Units, fit }
import ./outcome { Correction, Figures, Outcome, Recharge, Standing }
import ./plan { Plan, is_for_a_customer }
import ./year { Problem, Year, between, price_invoices }

pub fn true_up(year: Year) -> Outcome fails Problem | money.TooLarge {
  claim if succeeds { guarantees.shows_the_year(year, result) }
  claim if succeeds {
    every company in result.companies { guarantees.figures_agree(company, year.currency) }
  }

  // Every correction is equal income and expense, so the group's total profit is unchanged.
  claim if succeeds {
    every correction in result.corrections { guarantees.is_within_the_group(correction, result) }
  }

  claim if succeeds {
    every company in result.companies { guarantees.is_explained_by(result.corrections, company) }
  }

  claim if succeeds {
    result.companies.sum(company => company.after.profit.units)
      == result.companies.sum(company => company.before.profit.units)
  }

  // That's what the group sold outside, less what it bought there.
  claim if succeeds {
    result.companies.sum(company => company.after.profit.units)
      == year.outside_profit(year.companies)
  }

  // Every company but the parent ends within its range.
  claim if succeeds {
    every company in result.companies { guarantees.ends_in_range(year, company) }
  }

  // A company that's within its range gets no adjustment of its own.
  claim if succeeds {
    every correction in result.corrections {
      guarantees.is_needed(correction, result)
        and guarantees.is_for_a_party(correction, year.parent)
    }
  }

  // Passed-through costs are followed to every company that they reach, and earn no markup there.
  claim if succeeds {
    any passing: guarantees.Passing {
      guarantees.passes_costs_through(Group.of(year), result, passing)
    }
  }

  // No price correction credits a customer more than it was billed.
  claim if succeeds {
    guarantees.corrects_prices_once(result.corrections) and every correction in result.corrections {
      guarantees.is_within_what_was_billed(year, correction)
        and guarantees.is_billed_as_booked(year, correction)
    }
  }

  // Just those corrections are waived that the minimum says, and they're like any other.
  claim if succeeds {
    every correction in result.corrections {
      not guarantees.is_to_be_waived(year, result.circles, correction)
    }
  }

  claim if succeeds {
    guarantees.corrects_prices_once(result.waived) and every correction in result.waived {
      guarantees.is_to_be_waived(year, result.circles, correction)
        and guarantees.is_for_a_party(correction, year.parent)
        and guarantees.is_within_what_was_billed(year, correction)
        and guarantees.is_billed_as_booked(year, correction)
    }
  }

  // A cost paid on a company's behalf falls on that company alone.
  claim if succeeds {
    every company in year.companies {
      guarantees.bears_just_its_own(year, result.corrections, company)
    }
  }

  // Between any seller and buyer, recharge invoices and one recharge add up to what's due.
  claim if succeeds {
    every seller in result.companies {
      every buyer in result.companies {
        guarantees.settles_what_is_due(year, result.corrections, seller.name, buyer.name)
      }
    }
  }

  claim if succeeds {
    every correction in result.corrections {
      guarantees.is_whole_recharge(result.corrections, correction)
    }
  }

  claim if succeeds {
    every pair in result.recharges { guarantees.shows_what_is_due(year, pair) }
  }

  group = Group.of(year)
  plan = Plan.of(group)
  var planned = recharge_entries(group)
  spec recharges = planned
  planned.extend(plan.issued)
  proof totals_of_planned(group, recharges, plan.issued)
  closed = ledger.close(opening(group, plan), group.parent, planned)
  outcome = Outcome {
    currency: year.currency,
    companies: standings(group, closed.accounts, year.currency),
    corrections: corrections(year, group, closed.entries),
    circles: copy plan.circles,
    recharges: shown_recharges(group, year.currency),
    waived: corrections(year, group, plan.waived),
  }

  proof companies_are_the_years(year, group, closed, outcome)
  proof corrections_explain_figures(year, group, closed, outcome)
  proof corrections_are_needed(year, group, planned, closed, outcome)
  proof costs_are_passed_through(year, group, plan, recharges, closed, outcome)
  proof corrections_fit_invoices(year, group, recharges, plan.issued, closed, outcome)
  proof corrections_go_by_minimum(year, group, plan, recharges, closed, outcome)
  proof waived_fit_invoices(year, group, plan.waived, outcome.waived)
  proof recharges_settle_costs(year, group, recharges, closed, outcome)
  outcome
}

// Each member's range, and its books as billed, with all its passed-through costs marked.
fn opening(group: Group, plan: Plan) -> List<(Range?, Books)> {
  proved require plan.books.size == group.members.size

  claim if succeeds {
    result.size == group.members.size and every at, member in group.members {
      result[at].0 == member.range and is_opening_of(result[at].1, member, plan.books[at])
    }
  }

  List.filled_by(group.members.size, at => {
    member = group.members[at]
    passed_through = fit(plan.books[at].passed_through + member.relayed)
    (member.range, Books { ..member.as_billed, passed_through })
  })
}

fn recharge_entries(group: Group) -> List<Entry> {
  proved require has_distinct_debts(group)

  claim if succeeds { are_recharges_of(result, group, group.debts) }

  var entries = List<Entry>()
  for done, debt in group.debts {
    invariant are_recharges_of(entries, group, group.debts[..done])

    if debt.due == debt.billing.total { continue }
    amount = fit(debt.due - debt.billing.total)
    entries.push(Entry {
      seller: debt.seller,
      buyer: debt.buyer,
      amount,
      reason: :recharge,
      adjusted: none,
    })
  }

  entries
}

fn shown_recharges(group: Group, currency: Currency) -> List<Recharge> {
  claim if succeeds {
    result.size == group.debts.size
      and every at, shown in result { is_debt_of(shown, group, group.debts[at], currency) }
  }

  group.debts.map(debt => Recharge {
    seller: group.members[debt.seller].name,
    buyer: group.members[debt.buyer].name,
    due: Money { units: fit(debt.due), currency },
    billed: Money { units: fit(debt.billing.total), currency },
  })
}

fn standings(group: Group, accounts: [Account], currency: Currency) -> List<Standing> {
  require accounts.size == group.members.size

  claim if succeeds { are_standings_of(result, group, accounts, currency) }

  var companies = List<Standing>()
  for at, account in accounts {
    invariant companies.size == at and every done, company in companies {
      is_standing_of(company, group.members[done].name, accounts[done], currency)
    }

    companies.push(standing(group.members[at].name, account, currency))
  }

  companies
}

fn standing(name: Str, account: Account, currency: Currency) -> Standing {
  claim if succeeds { is_standing_of(result, name, account, currency) }

  basis = account.range?.on else :sales
  Standing {
    name,
    range: account.range,
    before: Figures.of(account.opening, basis, currency),
    before_own: Figures.of(account.before_own, basis, currency),
    after: Figures.of(account.closing, basis, currency),
  }
}

fn corrections(year: Year, group: Group, entries: [Entry]) -> List<Correction> {
  claim if succeeds { are_corrections_of(result, year, group, entries) }

  var corrections = List<Correction>()
  for entry in entries { corrections.push(correction(year, group, entry)) }

  corrections
}

const no_invoices = Billing {}

fn correction(year: Year, group: Group, entry: Entry) -> Correction {
  claim if succeeds { is_correction_of(result, year, group, entry) }

  billing = match entry.reason {
    :recharge =>
      group.recharge_billing(entry.seller, entry.buyer) else panic("recharges are for debts")
    :price =>
      group.price_billing(entry.seller, entry.buyer) else panic("prices change for customers")
    :balance => no_invoices
  }

  currency = billing.currency else group.members[entry.adjusted else entry.seller].currency
  converted = year.from_group_currency(entry.amount, currency)
  Correction {
    seller: group.members[entry.seller].name,
    buyer: group.members[entry.buyer].name,
    reason: entry.reason,
    adjusted: entry.adjusted.map(at => group.members[at].name),
    amount: if entry.reason == :price { billing.limit_credit(converted) } else { converted },
    group_amount: Money { units: entry.amount, currency: year.currency },
    corrects: billing.numbers,
  }
}
