// What the steps of `add_up_recharges` tell each other.
part of group

// A pair that isn't listed has nothing due and nothing billed.
spec fn Recharges.pair(self, seller: Size, buyer: Size) -> Pair {
  @pairs.get((seller, buyer)) else Pair { seller, buyer }
}

spec fn Recharges.has_pairs_among(self, members: Int) -> Bool {
  every key, pair in @pairs {
    key == (pair.seller, pair.buyer)
      and pair.seller < members
      and pair.buyer < members
      and pair.seller != pair.buyer
  }
}

spec fn net_recharged(members: [Recharged]) -> Int {
  members.sum(each => each.sales - each.purchases)
}

// Each member's totals agree with the pairs that it's in.
spec fn Recharges.is_consistent(self, members: Int) -> Bool {
  @members.size == members
    and @has_pairs_among(members)
    and net_recharged(@members) == 0
    and every at, member in @members {
      to_bill(@pairs.values(), at) == member.relayed - member.sales
        and to_pay(@pairs.values(), at)
          == member.relayed - member.paid + member.borne - member.purchases
    }
}

spec fn Recharged.has_invoices(self, year: Year, invoices: [Invoice], name: Str) -> Bool {
  @sales == year.sold(invoices, name) and @purchases == year.bought(invoices, name)
}

spec fn Recharged.has_payments(self, payments: [Payment], name: Text) -> Bool {
  @relayed == relayed_by(payments, name)
    and @paid == paid_by(payments, name)
    and @borne == paid_for(payments, name)
    and @marked == marked_amounts_for(payments, name)
}

spec fn Recharges.has_invoices(
  self,
  year: Year,
  invoices: [Invoice],
  companies: [Company],
) -> Bool {
  opaque
  @members.size == companies.size and every from, seller in companies {
    @members[from].has_invoices(year, invoices, seller.name) and every to, buyer in companies {
      @pair(from, to).sums_up(year, between(invoices, seller.name, buyer.name))
    }
  }
}

spec fn Recharges.has_payments(self, payments: [Payment], companies: [Company]) -> Bool {
  opaque
  @members.size == companies.size and every from, seller in companies {
    @members[from].has_payments(payments, seller.name) and every to, buyer in companies {
      @pair(from, to).due == due(payments, seller.name, buyer.name)
    }
  }
}

spec fn Recharges.adds_invoice(
  self,
  before: Recharges,
  seller: Size,
  buyer: Size,
  invoice: Invoice,
  worth: Int,
) -> Bool {
  @pair(seller, buyer).adds(before.pair(seller, buyer), invoice, worth)
    and (every from: Size, to: Size {
      (from == seller and to == buyer) or @pair(from, to) == before.pair(from, to)
    })
    and @members.size == before.members.size
    and every at, member in @members {
      was = before.members[at]
      member.sales == was.sales + (if at == seller { worth } else { 0 })
        and member.purchases == was.purchases + (if at == buyer { worth } else { 0 })
        and member == Recharged { ..was, sales: member.sales, purchases: member.purchases }
    }
}

spec fn Pair.adds(self, was: Pair, invoice: Invoice, worth: Int) -> Bool {
  is_alike = was.invoices.size == 0 or was.currency == invoice.amount.currency
  @due == was.due
    and @billed == was.billed + worth
    and @currency == (if is_alike { invoice.amount.currency } else { none })
    and @invoices == was.invoices + [invoice.id]
}

proof fn pair_takes_invoice(
  before: Pair,
  after: Pair,
  year: Year,
  invoices: [Invoice],
  invoice: Invoice,
) {
  require before.sums_up(year, invoices), after.adds(before, invoice, year.worth(invoice.amount))

  claim after.sums_up(year, invoices + [invoice])
}

proof fn invoice_is_added(
  before: Recharges,
  after: Recharges,
  year: Year,
  invoices: [Invoice],
  invoice: Invoice,
  companies: [Company],
  seller: Size,
  buyer: Size,
) {
  require seller < companies.size,
    buyer < companies.size,
    companies.all_distinct(company => company.name)
  require companies[seller].name == invoice.seller, companies[buyer].name == invoice.buyer
  require before.has_invoices(year, invoices, companies), before.has_payments([], companies)
  require after.adds_invoice(before, seller, buyer, invoice, year.worth(invoice.amount))

  claim after.has_invoices(year, invoices + [invoice], companies)
  claim after.has_payments([], companies)

  sent = between(invoices, invoice.seller, invoice.buyer)
  pair_takes_invoice(before.pair(seller, buyer), after.pair(seller, buyer), year, sent, invoice)
}

spec fn is_way_of(way: [Size], positions: Map<Text, Size>, payer: Text, cost: Cost) -> Bool {
  bearer = cost.on_behalf_of else return false
  names = [payer] + cost.via + [bearer]
  way.size == names.size
    and way.all_distinct(member => member)
    and every at, member in way { positions.get(names[at]) == member }
}

spec fn Recharges.keeps_invoices(self, before: Recharges) -> Bool {
  @members.size == before.members.size
    and (every at, member in @members {
      member.sales == before.members[at].sales and member.purchases == before.members[at].purchases
    })
    and every seller: Size, buyer: Size {
      now = @pair(seller, buyer)
      was = before.pair(seller, buyer)
      now.billed == was.billed and now.currency == was.currency and now.invoices == was.invoices
    }
}

proof fn invoices_stay(
  before: Recharges,
  after: Recharges,
  year: Year,
  invoices: [Invoice],
  companies: [Company],
) {
  require before.has_invoices(year, invoices, companies), after.keeps_invoices(before)

  claim after.has_invoices(year, invoices, companies)
}

spec fn Recharges.adds_cost(self, before: Recharges, way: [Size], cost: Cost, worth: Int) -> Bool {
  way.size >= 2 and @members.size == before.members.size and every at, member in @members {
    was = before.members[at]
    is_bearer = way[way.size - 1] == at
    member.relayed == was.relayed + (if way[..way.size - 1].has(at) { worth } else { 0 })
      and member.paid == was.paid + (if way[0] == at { worth } else { 0 })
      and member.borne == was.borne + (if is_bearer { worth } else { 0 })
      and member.marked
        == was.marked + (if is_bearer and cost.passed_through { [cost.amount] } else { [] })
      and every buyer in 0..@members.size {
        @pair(at, buyer).due
          == before.pair(at, buyer).due + if is_step(way, at, buyer) { worth } else { 0 }
      }
  }
}

proof fn payment_is_added(
  before: Recharges,
  after: Recharges,
  year: Year,
  payments: [Payment],
  payer: Text,
  cost: Cost,
  companies: [Company],
  way: [Size],
) {
  require companies.all_distinct(company => company.name), before.has_payments(payments, companies)
  require year.payment(payer, cost) is some(payment)
    and way.size == payment.way().size
    and every at, member in way {
      member < companies.size and companies[member].name == payment.way()[at]
    }

  require after.adds_cost(before, way, cost, year.worth(cost.amount))

  claim year.payment(payer, cost) is some(payment)
    and after.has_payments(payments + [payment], companies)
}

spec fn Member.takes_on(self, recharged: Recharged) -> Bool {
  @relayed == recharged.relayed
    and @as_billed.sales == @books.sales + recharged.sales
    and @as_billed.costs == @books.costs + recharged.paid - recharged.borne + recharged.purchases
}

proof fn invoices_are_of_two_kinds(year: Year, invoices: [Invoice], name: Str) {
  claim year.sold(invoices, name)
    == year.sold(price_invoices(invoices), name) + year.sold(recharge_invoices(invoices), name)
  claim year.bought(invoices, name)
    == year.bought(price_invoices(invoices), name) + year.bought(recharge_invoices(invoices), name)

  if invoices.size > 0 {
    invoices_are_of_two_kinds(year, invoices[..invoices.size - 1], name)
  }
}

proof fn recharges_are_the_years(year: Year, companies: [Company], all: Recharges, group: Group) {
  require all.is_consistent(companies.size), group.members.size == companies.size
  require all.has_invoices(year, recharge_invoices(year.invoices), companies)
  require all.has_payments(year.payments(year.companies), companies)
  require is_permutation(group.recharges, all.pairs.values())
  require every at, member in group.members {
    member.name == companies[at].name and member.takes_on(all.members[at])
  }

  claim group.has_recharges_of(year)
  claim group.is_settled_by_recharges()

  prove every _, pair in all.pairs { group.recharges.has(pair) }
  prove every from: Size, to: Size {
    if all.pairs.has((from, to)) { group.recharges.has(all.pair(from, to)) }
  }
}
