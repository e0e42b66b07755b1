// What members have to bill each other for costs that were paid on a company's behalf.
part of group

// What's due to one member from another for such costs, and what it has billed by recharge
// invoices. The outcome shows each debt as a `Recharge`.
pub data Debt { seller: Size, buyer: Size, due: i128 = 0, billing: Billing = Billing {} }

pub spec fn Debt.unbilled(self) -> Int { @due - @billing.total }

// One member's totals, over all the debts that it's a party to.
data MemberTotals {
  sales: i128 = 0,           // The recharge invoices that it sent.
  purchases: i128 = 0,       // Those that it received.
  relayed: i128 = 0,         // The costs that it bills on, whether it paid them or is on their way.
  paid: i128 = 0,            // Those of them that it paid.
  borne: i128 = 0,           // The costs that were paid on its behalf.
  marked: List<Money> = [],  // Those of them that are marked as passed through.
}

// All the debts and totals, while they're added up. The keys of `debts` are a seller and a buyer.
data RechargeTally { debts: Map<(Size, Size), Debt> = Map(), members: List<MemberTotals> }

fn add_up_recharges(year: Year, companies: [Company], positions: Map<Text, Size>) -> RechargeTally {
  proved require finds_each(positions, companies)
  proved require every invoice in year.invoices { invoice.seller != invoice.buyer }

  claim if succeeds {
    result.is_consistent(companies.size)
      and result.has_invoices(year, recharge_invoices(year.invoices), companies)
      and result.has_payments(year.payments(year.companies), companies)
  }

  var tally = RechargeTally { members: List.filled(companies.size, MemberTotals {}) }
  for done, invoice in year.invoices {
    invariant tally.is_consistent(companies.size) and tally.has_payments([], companies)
    invariant tally.has_invoices(year, recharge_invoices(year.invoices[..done]), companies)

    if not invoice.recharge { continue }
    seller = position_of(positions, invoice.seller)
    buyer = position_of(positions, invoice.buyer)
    spec before = tally
    spec added = recharge_invoices(year.invoices[..done])
    tally.add_invoice(seller, buyer, invoice, year.in_group_currency(invoice.amount))
    proof invoice_is_added(before, tally, year, added, invoice, companies, seller, buyer)
  }

  for at, payer in year.companies {
    invariant tally.has_payments(year.payments(year.companies[..at]), companies)

    spec earlier = year.payments(year.companies[..at])
    for done, cost in payer.costs {
      invariant tally.is_consistent(companies.size)
      invariant tally.has_payments(
        earlier + year.payments_of(payer.name, payer.costs[..done]),
        companies,
      )

      if cost.on_behalf_of is none and cost.via.is_empty() { continue }
      way = way_of(positions, payer.name, cost)
      spec before = tally
      spec added = earlier + year.payments_of(payer.name, payer.costs[..done])
      tally.add_cost(way, cost, year.in_group_currency(cost.amount))
      proof invoices_stay(before, tally, year, recharge_invoices(year.invoices), companies)
      proof payment_is_added(before, tally, year, added, payer.name, cost, companies, way)
    }
  }

  tally
}

// Returns the members that a cost goes through, from its payer to the one that it's for.
fn way_of(positions: Map<Text, Size>, payer: Str, cost: Cost) -> List<Size> {
  claim if succeeds { is_way_of(result, positions, payer, cost) }

  bearer = cost.on_behalf_of else fail Problem.via_on_nobodys_behalf(payer)
  var names: List<Text> = [payer]
  names.extend(cost.via)
  names.push(bearer)

  var way = List<Size>(), seen = Set<Size>()
  for name in names {
    member = position_of(positions, name)
    if not seen.add(member) { fail Problem.repeated_on_way(payer, name) }
    way.push(member)
  }

  way
}

fn RechargeTally.add_cost(edit self, way: [Size], cost: Cost, worth: Units) {
  proved require @is_consistent(@members.size), way.size >= 2, way.all_distinct(member => member)
  proved require every member in way { member < @members.size }

  claim @is_consistent((old @members).size)
    and @keeps_invoices(old self)
    and @adds_cost(old self, way, cost, worth)

  last = way.size - 1
  for step in 0..last {
    invariant @members.size == (old @members).size and @has_debts_among(@members.size)
    invariant @keeps_invoices(old self) and net_recharged(@members) == 0
    invariant every seller in 0..@members.size {
      every buyer in 0..@members.size {
        @debt(seller, buyer).due
          == (old self).debt(seller, buyer).due
            + if is_step(way[..step + 1], seller, buyer) { worth } else { 0 }
      }
    }

    invariant every at, member in @members {
      sent = if way[..step].has(at) { worth } else { 0 }
      received = if way[1..step + 1].has(at) { worth } else { 0 }
      was = (old @members)[at]
      member.relayed == was.relayed + sent
        and member.paid == was.paid
        and member.borne == was.borne
        and member.marked == was.marked
        and to_bill(@debts.values(), at) == to_bill((old @debts).values(), at) + sent
        and to_pay(@debts.values(), at) == to_pay((old @debts).values(), at) + received
    }

    seller = way[step]
    buyer = way[step + 1]
    @debts.get_or_insert_by((seller, buyer), () => Debt { seller, buyer }).due += worth
    @members[seller].relayed += worth
  }

  @members[way[0]].paid += worth
  @members[way[last]].borne += worth
  if cost.passed_through { @members[way[last]].marked.push(cost.amount) }
}

fn RechargeTally.add_invoice(edit self, seller: Size, buyer: Size, invoice: Invoice, worth: Units) {
  proved require @is_consistent(@members.size),
    seller < @members.size,
    buyer < @members.size,
    seller != buyer

  claim @is_consistent((old @members).size)
    and @adds_invoice(old self, seller, buyer, invoice, worth)

  @debts.get_or_insert_by((seller, buyer), () => Debt { seller, buyer }).billing.add(invoice, worth)
  @members[seller].sales += worth
  @members[buyer].purchases += worth
}

fn RechargeTally.in_order(self) -> List<Debt> {
  claim is_permutation(result, @debts.values())

  @debts.values().sorted_by(debt => (debt.seller, debt.buyer))
}

fn positions_in(debts: [Debt]) -> Map<(Size, Size), Size> {
  claim finds_debts(result, debts)

  var positions = Map<(Size, Size), Size>()
  positions.reserve(debts.size)
  for at, debt in debts { positions[(debt.seller, debt.buyer)] = at }

  positions
}

pub fn Group.recharge_billing(self, seller: Size, buyer: Size) -> read Billing? {
  claim if result is some(billing) {
    any debt in @debts {
      debt.seller == seller and debt.buyer == buyer and debt.billing == billing
    }
  }

  @debts[try @debt_positions.get((seller, buyer))].billing
}

// Each pair's debt is listed once at most, with the year's own figures. One that isn't listed has
// nothing due and nothing billed.
pub spec fn Group.has_debts_of(self, year: Year) -> Bool {
  opaque
  invoices = recharge_invoices(year.invoices)
  payments = year.payments(year.companies)
  @debts.all_distinct(debt => (debt.seller, debt.buyer))
    and (every debt in @debts {
      debt.seller != debt.buyer
        and @members.get(debt.seller) is some(seller)
        and @members.get(debt.buyer) is some(buyer)
        and debt.due == due(payments, seller.name, buyer.name)
        and debt.billing.sums_up(year, between(invoices, seller.name, buyer.name))
    })
    and every from, seller in @members {
      every to, buyer in @members {
        (any debt in @debts { debt.seller == from and debt.buyer == to })
          or (due(payments, seller.name, buyer.name) == 0
            and year.total(between(invoices, seller.name, buyer.name)) == 0)
      }
    }
}

// With its recharges, what a member was billed comes to its `books` and what it relays.
pub spec fn Group.is_settled_by_recharges(self) -> Bool {
  every at, member in @members {
    member.as_billed.sales + to_bill(@debts, at) == member.books.sales + member.relayed
      and member.as_billed.costs + to_pay(@debts, at) == member.books.costs + member.relayed
  }
}

pub spec fn to_bill(debts: [Debt], seller: Int) -> Int {
  debts.sum(debt => if debt.seller == seller { debt.unbilled() } else { 0 })
}

pub spec fn to_pay(debts: [Debt], buyer: Int) -> Int {
  debts.sum(debt => if debt.buyer == buyer { debt.unbilled() } else { 0 })
}
