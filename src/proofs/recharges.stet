// What the steps of `add_up_recharges` tell each other.
part of group

// A pair that isn't listed has nothing due and nothing billed.
spec fn RechargeTally.debt(self, seller: Size, buyer: Size) -> Debt {
  @debts.get((seller, buyer)) else Debt { seller, buyer }
}

spec fn RechargeTally.has_debts_among(self, members: Int) -> Bool {
  every key, debt in @debts {
    key == (debt.seller, debt.buyer)
      and debt.seller < members
      and debt.buyer < members
      and debt.seller != debt.buyer
  }
}

spec fn net_recharged(members: [MemberTotals]) -> Int {
  members.sum(each => each.sales - each.purchases)
}

// Each member's totals agree with the debts that it's a party to.
spec fn RechargeTally.is_consistent(self, members: Int) -> Bool {
  @members.size == members
    and @has_debts_among(members)
    and net_recharged(@members) == 0
    and every at, member in @members {
      to_bill(@debts.values(), at) == member.relayed - member.sales
        and to_pay(@debts.values(), at)
          == member.relayed - member.paid + member.borne - member.purchases
    }
}

spec fn MemberTotals.has_invoices(self, year: Year, invoices: [Invoice], name: Str) -> Bool {
  @sales == year.sold(invoices, name) and @purchases == year.bought(invoices, name)
}

spec fn MemberTotals.has_payments(self, payments: [Payment], name: Text) -> Bool {
  @relayed == relayed_by(payments, name)
    and @paid == paid_by(payments, name)
    and @borne == paid_for(payments, name)
    and @marked == marked_amounts_for(payments, name)
}

spec fn RechargeTally.has_invoices(
  self,
  year: Year,
  invoices: [Invoice],
  companies: [Company],
) -> Bool {
  opaque
  @members.size == companies.size and every from, seller in companies {
    @members[from].has_invoices(year, invoices, seller.name) and every to, buyer in companies {
      @debt(from, to).billing.sums_up(year, between(invoices, seller.name, buyer.name))
    }
  }
}

spec fn RechargeTally.has_payments(self, payments: [Payment], companies: [Company]) -> Bool {
  opaque
  @members.size == companies.size and every from, seller in companies {
    @members[from].has_payments(payments, seller.name) and every to, buyer in companies {
      @debt(from, to).due == due(payments, seller.name, buyer.name)
    }
  }
}

spec fn RechargeTally.adds_invoice(
  self,
  before: RechargeTally,
  seller: Size,
  buyer: Size,
  invoice: Invoice,
  worth: Int,
) -> Bool {
  @debt(seller, buyer).billing.adds(before.debt(seller, buyer).billing, invoice, worth)
    and @debt(seller, buyer).due == before.debt(seller, buyer).due
    and (every from: Size, to: Size {
      (from == seller and to == buyer) or @debt(from, to) == before.debt(from, to)
    })
    and @members.size == before.members.size
    and every at, member in @members {
      was = before.members[at]
      member.sales == was.sales + (if at == seller { worth } else { 0 })
        and member.purchases == was.purchases + (if at == buyer { worth } else { 0 })
        and member == MemberTotals { ..was, sales: member.sales, purchases: member.purchases }
    }
}

proof fn invoice_is_added(
  before: RechargeTally,
  after: RechargeTally,
  year: Year,
  invoices: [Invoice],
  invoice: Invoice,
  companies: [Company],
  seller: Size,
  buyer: Size,
) {
  require seller < companies.size,
    buyer < companies.size,
    companies.all_distinct(company => company.name)
  require companies[seller].name == invoice.seller, companies[buyer].name == invoice.buyer
  require before.has_invoices(year, invoices, companies), before.has_payments([], companies)
  require after.adds_invoice(before, seller, buyer, invoice, year.worth(invoice.amount))

  claim after.has_invoices(year, invoices + [invoice], companies)
  claim after.has_payments([], companies)

  sent = between(invoices, invoice.seller, invoice.buyer)
  takes_invoice(
    before.debt(seller, buyer).billing,
    after.debt(seller, buyer).billing,
    year,
    sent,
    invoice,
  )
}

spec fn is_way_of(way: [Size], positions: Map<Text, Size>, payer: Text, cost: Cost) -> Bool {
  bearer = cost.on_behalf_of else return false
  names = [payer] + cost.via + [bearer]
  way.size == names.size
    and way.all_distinct(member => member)
    and every at, member in way { positions.get(names[at]) == member }
}

spec fn RechargeTally.keeps_invoices(self, before: RechargeTally) -> Bool {
  @members.size == before.members.size
    and (every at, member in @members {
      member.sales == before.members[at].sales and member.purchases == before.members[at].purchases
    })
    and every seller: Size, buyer: Size {
      @debt(seller, buyer).billing == before.debt(seller, buyer).billing
    }
}

proof fn invoices_stay(
  before: RechargeTally,
  after: RechargeTally,
  year: Year,
  invoices: [Invoice],
  companies: [Company],
) {
  require before.has_invoices(year, invoices, companies), after.keeps_invoices(before)

  claim after.has_invoices(year, invoices, companies)
}

spec fn RechargeTally.adds_cost(
  self,
  before: RechargeTally,
  way: [Size],
  cost: Cost,
  worth: Int,
) -> Bool {
  way.size >= 2 and @members.size == before.members.size and every at, member in @members {
    was = before.members[at]
    is_bearer = way[way.size - 1] == at
    member.relayed == was.relayed + (if way[..way.size - 1].has(at) { worth } else { 0 })
      and member.paid == was.paid + (if way[0] == at { worth } else { 0 })
      and member.borne == was.borne + (if is_bearer { worth } else { 0 })
      and member.marked
        == was.marked + (if is_bearer and cost.passed_through { [cost.amount] } else { [] })
      and every buyer in 0..@members.size {
        @debt(at, buyer).due
          == before.debt(at, buyer).due + if is_step(way, at, buyer) { worth } else { 0 }
      }
  }
}

proof fn payment_is_added(
  before: RechargeTally,
  after: RechargeTally,
  year: Year,
  payments: [Payment],
  payer: Text,
  cost: Cost,
  companies: [Company],
  way: [Size],
) {
  require companies.all_distinct(company => company.name), before.has_payments(payments, companies)
  require year.payment(payer, cost) is some(payment)
    and way.size == payment.way().size
    and every at, member in way {
      member < companies.size and companies[member].name == payment.way()[at]
    }

  require after.adds_cost(before, way, cost, year.worth(cost.amount))

  claim year.payment(payer, cost) is some(payment)
    and after.has_payments(payments + [payment], companies)

  payment = year.payment(payer, cost) else return
  prove every from, seller in companies {
    every to, buyer in companies {
      is_step(way, from, to) == is_step(payment.way(), seller.name, buyer.name)
    }
  }
}

spec fn Member.takes_on(self, totals: MemberTotals) -> Bool {
  @relayed == totals.relayed
    and @as_billed.sales == @books.sales + totals.sales
    and @as_billed.costs == @books.costs + totals.paid - totals.borne + totals.purchases
}

proof fn invoices_are_of_two_kinds(year: Year, invoices: [Invoice], name: Str) {
  claim year.sold(invoices, name)
    == year.sold(price_invoices(invoices), name) + year.sold(recharge_invoices(invoices), name)
  claim year.bought(invoices, name)
    == year.bought(price_invoices(invoices), name) + year.bought(recharge_invoices(invoices), name)

  if invoices.size > 0 {
    invoices_are_of_two_kinds(year, invoices[..invoices.size - 1], name)
  }
}

spec fn finds_debts(positions: Map<(Size, Size), Size>, debts: [Debt]) -> Bool {
  every pair, at in positions {
    at < debts.size and pair == (debts[at].seller, debts[at].buyer)
  }
}

proof fn debts_are_the_years(year: Year, companies: [Company], tally: RechargeTally, group: Group) {
  require tally.is_consistent(companies.size), group.members.size == companies.size
  require tally.has_invoices(year, recharge_invoices(year.invoices), companies)
  require tally.has_payments(year.payments(year.companies), companies)
  require is_permutation(group.debts, tally.debts.values())
  require every at, member in group.members {
    member.name == companies[at].name and member.takes_on(tally.members[at])
  }

  claim group.has_debts_of(year)
  claim group.is_settled_by_recharges()

  prove every _, debt in tally.debts { group.debts.has(debt) }
  prove every from: Size, to: Size {
    if tally.debts.has((from, to)) { group.debts.has(tally.debt(from, to)) }
  }

  prove every from, seller in group.members {
    every to, buyer in group.members {
      debt = tally.debt(from, to)
      invoices = between(recharge_invoices(year.invoices), seller.name, buyer.name)
      debt.due == due(year.payments(year.companies), seller.name, buyer.name)
        and debt.billing.sums_up(year, invoices)
        and debt.billing.total == year.total(invoices)
    }
  }

  prove every from: Size, to: Size {
    tally.debts.has((from, to))
      == any debt in group.debts { debt.seller == from and debt.buyer == to }
  }
}
