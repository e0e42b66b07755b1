// What members have to bill each other for costs that were paid on a company's behalf.
part of group

// What's due to one member from another, and what it has billed by recharge invoices.
pub data Pair {
  seller: Size,
  buyer: Size,
  due: i128 = 0,
  billed: i128 = 0,
  currency: Currency? = none,  // The one that all the invoices are in, if there is one.
  invoices: List<Text> = [],
}

// One member's totals.
data Recharged {
  sales: i128 = 0,           // The recharge invoices that it sent.
  purchases: i128 = 0,       // Those that it received.
  relayed: i128 = 0,         // The costs that it bills on, whether it paid them or is on their way.
  paid: i128 = 0,            // Those of them that it paid.
  borne: i128 = 0,           // The costs that were paid on its behalf.
  marked: List<Money> = [],  // Those of them that are marked as passed through.
}

// The keys of `pairs` are a seller and a buyer.
data Recharges { pairs: Map<(Size, Size), Pair> = Map(), members: List<Recharged> }

fn add_up_recharges(year: Year, companies: [Company], positions: Map<Text, Size>) -> Recharges {
  proved require finds_each(positions, companies)
  proved require every invoice in year.invoices { invoice.seller != invoice.buyer }

  claim if succeeds {
    result.is_consistent(companies.size)
      and result.has_invoices(year, recharge_invoices(year.invoices), companies)
      and result.has_payments(year.payments(year.companies), companies)
  }

  var all = Recharges { members: List.filled(companies.size, Recharged {}) }
  for done, invoice in year.invoices {
    invariant all.is_consistent(companies.size) and all.has_payments([], companies)
    invariant all.has_invoices(year, recharge_invoices(year.invoices[..done]), companies)

    if not invoice.recharge { continue }
    seller = position_of(positions, invoice.seller)
    buyer = position_of(positions, invoice.buyer)
    spec before = all
    spec added = recharge_invoices(year.invoices[..done])
    all.add_invoice(seller, buyer, invoice, year.in_group_currency(invoice.amount))
    proof invoice_is_added(before, all, year, added, invoice, companies, seller, buyer)
  }

  for at, payer in year.companies {
    invariant all.has_payments(year.payments(year.companies[..at]), companies)

    spec earlier = year.payments(year.companies[..at])
    for done, cost in payer.costs {
      invariant all.is_consistent(companies.size)
      invariant all.has_payments(
        earlier + year.payments_of(payer.name, payer.costs[..done]),
        companies,
      )

      if cost.on_behalf_of is none and cost.via.is_empty() { continue }
      way = way_of(positions, payer.name, cost)
      spec before = all
      spec added = earlier + year.payments_of(payer.name, payer.costs[..done])
      all.add_cost(way, cost, year.in_group_currency(cost.amount))
      proof invoices_stay(before, all, year, recharge_invoices(year.invoices), companies)
      proof payment_is_added(before, all, year, added, payer.name, cost, companies, way)
    }
  }

  all
}

// Returns the members that a cost goes through, from its payer to the one that it's for.
fn way_of(positions: Map<Text, Size>, payer: Str, cost: Cost) -> List<Size> {
  claim if succeeds { is_way_of(result, positions, payer, cost) }

  bearer = cost.on_behalf_of else fail Problem.via_on_nobodys_behalf(payer)
  var names: List<Text> = [payer]
  names.extend(cost.via)
  names.push(bearer)

  var way = List<Size>(), seen = Set<Size>()
  for name in names {
    member = position_of(positions, name)
    if not seen.add(member) { fail Problem.repeated_on_way(payer, name) }
    way.push(member)
  }

  way
}

fn Recharges.add_cost(edit self, way: [Size], cost: Cost, worth: Units) {
  proved require @is_consistent(@members.size), way.size >= 2, way.all_distinct(member => member)
  proved require every member in way { member < @members.size }

  claim @is_consistent((old @members).size)
    and @keeps_invoices(old self)
    and @adds_cost(old self, way, cost, worth)

  last = way.size - 1
  for step in 0..last {
    invariant @members.size == (old @members).size and @has_pairs_among(@members.size)
    invariant @keeps_invoices(old self) and net_recharged(@members) == 0
    invariant every seller in 0..@members.size {
      every buyer in 0..@members.size {
        @pair(seller, buyer).due
          == (old self).pair(seller, buyer).due
            + if is_step(way[..step + 1], seller, buyer) { worth } else { 0 }
      }
    }

    invariant every at, member in @members {
      sent = if way[..step].has(at) { worth } else { 0 }
      received = if way[1..step + 1].has(at) { worth } else { 0 }
      was = (old @members)[at]
      member.relayed == was.relayed + sent
        and member.paid == was.paid
        and member.borne == was.borne
        and member.marked == was.marked
        and to_bill(@pairs.values(), at) == to_bill((old @pairs).values(), at) + sent
        and to_pay(@pairs.values(), at) == to_pay((old @pairs).values(), at) + received
    }

    seller = way[step]
    buyer = way[step + 1]
    @pairs.get_or_insert((seller, buyer), Pair { seller, buyer }).due += worth
    @members[seller].relayed += worth
  }

  @members[way[0]].paid += worth
  @members[way[last]].borne += worth
  if cost.passed_through { @members[way[last]].marked.push(cost.amount) }
}

fn Recharges.add_invoice(edit self, seller: Size, buyer: Size, invoice: Invoice, worth: Units) {
  proved require @is_consistent(@members.size),
    seller < @members.size,
    buyer < @members.size,
    seller != buyer

  claim @is_consistent((old @members).size)
    and @adds_invoice(old self, seller, buyer, invoice, worth)

  edit pair = @pairs.get_or_insert((seller, buyer), Pair { seller, buyer })
  is_alike = pair.invoices.is_empty() or pair.currency == invoice.amount.currency
  pair.currency = if is_alike { invoice.amount.currency } else { none }
  pair.billed += worth
  pair.invoices.push(invoice.id)
  @members[seller].sales += worth
  @members[buyer].purchases += worth
}

fn Recharges.in_order(self) -> List<Pair> {
  claim is_permutation(result, @pairs.values())

  @pairs.values().sorted_by(pair => (pair.seller, pair.buyer))
}

// This is a binary search, so it needs the order that `in_order` gives.
pub fn Group.recharge(self, seller: Size, buyer: Size) -> read Pair? {
  claim if result is some(pair) {
    @recharges.has(pair) and pair.seller == seller and pair.buyer == buyer
  }

  at = @recharges.partition_point(pair => (pair.seller, pair.buyer) < (seller, buyer))
  pair = try @recharges.get(at)
  if pair.seller == seller and pair.buyer == buyer { pair } else { none }
}

// Each pair is listed once at most, with the year's own figures. One that isn't listed has nothing
// due and nothing billed.
pub spec fn Group.has_recharges_of(self, year: Year) -> Bool {
  opaque
  invoices = recharge_invoices(year.invoices)
  payments = year.payments(year.companies)
  @recharges.all_distinct(pair => (pair.seller, pair.buyer))
    and (every pair in @recharges {
      pair.seller != pair.buyer
        and @members.get(pair.seller) is some(seller)
        and @members.get(pair.buyer) is some(buyer)
        and pair.due == due(payments, seller.name, buyer.name)
        and pair.sums_up(year, between(invoices, seller.name, buyer.name))
    })
    and every from, seller in @members {
      every to, buyer in @members {
        (any pair in @recharges { pair.seller == from and pair.buyer == to })
          or (due(payments, seller.name, buyer.name) == 0
            and year.total(between(invoices, seller.name, buyer.name)) == 0)
      }
    }
}

pub spec fn Pair.sums_up(self, year: Year, invoices: [Invoice]) -> Bool {
  @billed == year.total(invoices)
    and @currency == shared_currency(invoices)
    and @invoices == invoices.map(invoice => invoice.id)
}

// With its recharges, what a member was billed comes to its `books` and what it relays.
pub spec fn Group.is_settled_by_recharges(self) -> Bool {
  every at, member in @members {
    member.as_billed.sales + to_bill(@recharges, at) == member.books.sales + member.relayed
      and member.as_billed.costs + to_pay(@recharges, at) == member.books.costs + member.relayed
  }
}

pub spec fn to_bill(pairs: [Pair], seller: Int) -> Int {
  pairs.sum(pair => if pair.seller == seller { pair.due - pair.billed } else { 0 })
}

pub spec fn to_pay(pairs: [Pair], buyer: Int) -> Int {
  pairs.sum(pair => if pair.buyer == buyer { pair.due - pair.billed } else { 0 })
}
