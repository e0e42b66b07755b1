// What members have to bill each other for costs that were paid on a company's behalf.
part of group

// What's due to one member from another, and what it has billed by recharge invoices.
pub data Recharge {
  seller: Size,
  buyer: Size,
  due: i128 = 0,
  billed: i128 = 0,
  currency: Currency? = none,  // The one that all the invoices are in, if there is one.
  invoices: List<Text> = [],
}

// One member's totals: the recharge invoices that it sent, and those that it received.
data Recharged { sales: i128 = 0, purchases: i128 = 0 }

// The keys of `pairs` are a seller and a buyer.
data Recharges { pairs: Map<(Size, Size), Recharge> = Map(), members: List<Recharged> }

fn add_up_recharges(year: Year, companies: [Company], positions: Map<Text, Size>) -> Recharges {
  var all = Recharges { members: List.filled(companies.size, Recharged {}) }
  for invoice in year.invoices {
    if not invoice.recharge { continue }
    seller = position_of(positions, invoice.seller)
    buyer = position_of(positions, invoice.buyer)
    all.add_invoice(seller, buyer, invoice, year.in_group_currency(invoice.amount))
  }

  all
}

fn Recharges.add_invoice(edit self, seller: Size, buyer: Size, invoice: Invoice, worth: Units) {
  edit pair = @pairs.get_or_insert((seller, buyer), Recharge { seller, buyer })
  is_alike = pair.invoices.is_empty() or pair.currency == invoice.amount.currency
  pair.currency = if is_alike { invoice.amount.currency } else { none }
  pair.billed += worth
  pair.invoices.push(invoice.id)
  @members[seller].sales += worth
  @members[buyer].purchases += worth
}

fn Recharges.in_order(self) -> List<Recharge> {
  @pairs.values().sorted_by(pair => (pair.seller, pair.buyer))
}

pub fn Group.recharge(self, seller: Size, buyer: Size) -> read Recharge? {
  at = @recharges.partition_point(pair => (pair.seller, pair.buyer) < (seller, buyer))
  pair = try @recharges.get(at)
  if pair.seller == seller and pair.buyer == buyer { pair } else { none }
}
