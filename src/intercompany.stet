// Adjusts a year's invoices between sister companies until each is within its agreed range.
import ./group { Customer, Group }
import ./ledger { Account, Entry }
import ./margins
import ./money { Currency, Money }
import ./outcome { Circle, Correction, Figures, Outcome, Standing }
import ./prices
import ./year { Problem, Year }

pub fn true_up(year: Year) -> Outcome fails Problem | money.TooLarge {
  // The group's total profit is unchanged.
  claim if succeeds {
    result.companies.sum(company => company.after.profit.units)
      == result.companies.sum(company => company.before.profit.units)
  }

  // Every company that has a range ends within it.
  claim if succeeds {
    every company in result.companies { ends_in_range(company) }
  }

  group = Group.of(year)
  plan = prices.plan(group)
  opening = List.filled_by(group.members.size, at => (group.members[at].range, plan.opening[at]))
  closed = ledger.close(opening, group.parent, plan.changes)

  var companies = List<Standing>()
  for at, account in closed.accounts {
    invariant companies.sum(company => company.after.profit.units)
      == closed.accounts[..at].sum(done => done.closing.profit())
    invariant companies.sum(company => company.before.profit.units)
      == closed.accounts[..at].sum(done => done.opening.profit())

    companies.push(standing(group.members[at].name, account, year.currency))
  }

  Outcome {
    currency: year.currency,
    companies,
    corrections: corrections(year, group, closed.entries),
    circles: plan.circles.map(circle => Circle {
      companies: circle.members.map(member => group.members[member].name),
      is_solved: circle.is_solved,
    }),
  }
}

spec fn ends_in_range(company: Standing) -> Bool {
  range = company.range else return true
  after = company.after
  after.profit.units == after.sales.units - after.costs.units
    and margins.is_within(range, after.sales.units, after.costs.units, after.passed_through.units)
}

fn standing(name: Str, account: Account, currency: Currency) -> Standing {
  basis = account.range?.on else :sales
  Standing {
    name,
    range: account.range,
    before: Figures.of(account.opening, basis, currency),
    before_own: Figures.of(account.before_own, basis, currency),
    after: Figures.of(account.closing, basis, currency),
  }
}

fn corrections(year: Year, group: Group, entries: [Entry]) -> List<Correction> {
  var customers = Map<(Size, Size), Customer>()
  for seller, member in group.members {
    for customer in member.customers { customers[(seller, customer.buyer)] = customer }
  }

  entries.map(entry => {
    (amount, corrects) = match entry.reason {
      :balance => {
        currency = group.members[entry.adjusted].currency
        (year.from_group_currency(entry.amount, currency), List<Text>())
      }
      :price => {
        customer =
          customers.get((entry.seller, entry.buyer)) else panic("prices change for customers")
        (customer.amount_to_bill(year, entry.amount), customer.invoices)
      }
    }

    Correction {
      seller: group.members[entry.seller].name,
      buyer: group.members[entry.buyer].name,
      reason: entry.reason,
      adjusted: group.members[entry.adjusted].name,
      amount,
      group_amount: Money { units: entry.amount, currency: year.currency },
      corrects,
    }
  })
}
