// What members have to bill each other for costs that were paid on a company's behalf.
part of group

// What's due to one member from another, and what it has billed by recharge invoices.
pub data Recharge {
  seller: Size,
  buyer: Size,
  due: i128 = 0,
  billed: i128 = 0,
  currency: Currency? = none,  // The one that all the invoices are in, if there is one.
  invoices: List<Text> = [],
}

// One member's totals.
data Recharged {
  sales: i128 = 0,      // The recharge invoices that it sent.
  purchases: i128 = 0,  // Those that it received.
  relayed: i128 = 0,    // The costs that it bills on, whether it paid them or is on their way.
  paid: i128 = 0,       // Those of them that it paid.
  borne: i128 = 0,      // The costs that were paid on its behalf.
  marked: i128 = 0,     // Those of them that are marked as passed through.
}

// The keys of `pairs` are a seller and a buyer.
data Recharges { pairs: Map<(Size, Size), Recharge> = Map(), members: List<Recharged> }

fn add_up_recharges(year: Year, companies: [Company], positions: Map<Text, Size>) -> Recharges {
  var all = Recharges { members: List.filled(companies.size, Recharged {}) }
  for invoice in year.invoices {
    if not invoice.recharge { continue }
    seller = position_of(positions, invoice.seller)
    buyer = position_of(positions, invoice.buyer)
    all.add_invoice(seller, buyer, invoice, year.in_group_currency(invoice.amount))
  }

  for payer in year.companies {
    for cost in payer.costs {
      if cost.on_behalf_of is none and cost.via.is_empty() { continue }
      way = way_of(positions, payer.name, cost)
      all.add_cost(way, year.in_group_currency(cost.amount), cost.passed_through)
    }
  }

  all
}

// Returns the members that a cost goes through, from its payer to the one that it's for.
fn way_of(positions: Map<Text, Size>, payer: Str, cost: Cost) -> List<Size> {
  bearer = cost.on_behalf_of else fail Problem.via_on_nobodys_behalf(payer)
  var names: List<Text> = [payer]
  names.extend(cost.via)
  names.push(bearer)

  var way = List<Size>(), seen = Set<Size>()
  for name in names {
    member = position_of(positions, name)
    if not seen.add(member) { fail Problem.repeated_on_way(payer, name) }
    way.push(member)
  }

  way
}

fn Recharges.add_cost(edit self, way: [Size], worth: Units, is_marked: Bool) {
  last = way.size - 1
  for step in 0..last {
    seller = way[step]
    buyer = way[step + 1]
    @pairs.get_or_insert((seller, buyer), Recharge { seller, buyer }).due += worth
    @members[seller].relayed += worth
  }

  @members[way[0]].paid += worth
  @members[way[last]].borne += worth
  if is_marked { @members[way[last]].marked += worth }
}

fn Recharges.add_invoice(edit self, seller: Size, buyer: Size, invoice: Invoice, worth: Units) {
  edit pair = @pairs.get_or_insert((seller, buyer), Recharge { seller, buyer })
  is_alike = pair.invoices.is_empty() or pair.currency == invoice.amount.currency
  pair.currency = if is_alike { invoice.amount.currency } else { none }
  pair.billed += worth
  pair.invoices.push(invoice.id)
  @members[seller].sales += worth
  @members[buyer].purchases += worth
}

fn Recharges.in_order(self) -> List<Recharge> {
  @pairs.values().sorted_by(pair => (pair.seller, pair.buyer))
}

pub fn Group.recharge(self, seller: Size, buyer: Size) -> read Recharge? {
  at = @recharges.partition_point(pair => (pair.seller, pair.buyer) < (seller, buyer))
  pair = try @recharges.get(at)
  if pair.seller == seller and pair.buyer == buyer { pair } else { none }
}
