// The flow knows what's waived by each member's whole price change, and the plan by its entries.
// These carry what's proved of one over to the other.
part of plan

spec fn issued_among(group: Group, order: Order, all: [Entry]) -> [Entry] {
  all.filter(each => not waivers.is_too_small(group, order, each.seller, each.buyer, each.amount))
}

spec fn waived_among(group: Group, order: Order, all: [Entry]) -> [Entry] {
  all.filter(each => waivers.is_too_small(group, order, each.seller, each.buyer, each.amount))
}

spec fn are_issued_and_waived(
  group: Group,
  order: Order,
  changes: [Units],
  issued: [Entry],
  waived: [Entry],
) -> Bool {
  issued.all_distinct(entry => (entry.seller, entry.buyer))
    and waived.all_distinct(entry => (entry.seller, entry.buyer))
    and (every entry in issued {
      is_share(group, changes, entry)
        and not waivers.is_too_small(group, order, entry.seller, entry.buyer, entry.amount)
    })
    and (every entry in waived {
      is_share(group, changes, entry)
        and waivers.is_too_small(group, order, entry.seller, entry.buyer, entry.amount)
    })
    and every at, amount in changes {
      ledger.income(issued, at) + ledger.income(waived, at) == amount
        and ledger.expense(issued, at) == waivers.all_issued(group, order, changes, at)
        and every buyer in 0..changes.size {
          amount_between(waived, at, buyer) == waivers.waived(group, order, at, amount, buyer)
        }
    }
}

proof fn entries_are_parted(group: Group, order: Order, changes: [Units], all: [Entry]) {
  require changes.size == group.members.size, all.all_distinct(entry => (entry.seller, entry.buyer))
  require every entry in all { is_share(group, changes, entry) }
  require every seller, amount in changes {
    ledger.income(all, seller) == amount and every buyer in 0..changes.size {
      amount_between(all, seller, buyer) == group.share(seller, amount, buyer)
    }
  }

  spec issued = issued_among(group, order, all)
  spec waived = waived_among(group, order, all)

  claim are_issued_and_waived(group, order, changes, issued, waived)

  prove every seller, amount in changes {
    every buyer in 0..changes.size {
      ledger.income(issued, seller) + ledger.income(waived, seller) == amount
        and amount_between(issued, seller, buyer)
          == waivers.issued(group, order, seller, amount, buyer)
        and amount_between(waived, seller, buyer)
          == waivers.waived(group, order, seller, amount, buyer)
    }
  } by {
    pair_is_parted(group, order, changes, all, seller, buyer)
  }

  prove every buyer in 0..changes.size {
    ledger.expense(issued, buyer) == waivers.all_issued(group, order, changes, buyer)
  } by {
    expense_by_sellers(issued, changes.size, buyer)
  }
}

proof fn pair_is_parted(
  group: Group,
  order: Order,
  changes: [Units],
  all: [Entry],
  seller: Int,
  buyer: Int,
) {
  require every entry in all { is_share(group, changes, entry) }

  spec issued = issued_among(group, order, all)
  spec waived = waived_among(group, order, all)
  spec share = group.share(seller, changes.get(seller) else 0, buyer)
  spec is_small = waivers.is_too_small(group, order, seller, buyer, share)
  spec total = amount_between(all, seller, buyer)

  claim ledger.income(issued, seller) + ledger.income(waived, seller) == ledger.income(all, seller)
  claim amount_between(issued, seller, buyer) == if is_small { 0 } else { total }
  claim amount_between(waived, seller, buyer) == if is_small { total } else { 0 }

  if all.size > 0 {
    pair_is_parted(group, order, changes, all[..all.size - 1], seller, buyer)
  }
}

proof fn expense_by_sellers(entries: [Entry], sellers: Int, buyer: Int) {
  require every entry in entries { entry.seller < sellers }

  claim ledger.expense(entries, buyer)
    == range_list(0, sellers).sum(seller => amount_between(entries, seller, buyer))

  last = entries.last() else return
  earlier = entries[..entries.size - 1]
  expense_by_sellers(earlier, sellers, buyer)
  sum_differs_at(
    range_list(0, sellers),
    last.seller,
    seller => amount_between(entries, seller, buyer),
    seller => amount_between(earlier, seller, buyer),
  )
}

// The passed-through costs that reach a buyer, if these corrections are waived.
spec fn followed_to(group: Group, waived: [Entry], carried: [Units], buyer: Int) -> Int {
  opaque
  range_list(0, group.members.size).sum(seller => {
    guarantees.followed(
      group,
      seller,
      carried.get(seller) else 0,
      buyer,
      amount_between(waived, seller, buyer),
    )
  })
}

pub spec fn Plan.followed_to(self, group: Group, buyer: Int) -> Int {
  followed_to(group, @waived, @carried, buyer)
}

proof fn followed_by_entries(
  group: Group,
  order: Order,
  carried: [Units],
  changes: [Units],
  waived: [Entry],
) {
  require changes.size == group.members.size
  require every seller, amount in changes {
    every buyer in 0..changes.size {
      amount_between(waived, seller, buyer) == waivers.waived(group, order, seller, amount, buyer)
    }
  }

  claim every buyer in 0..changes.size {
    followed_to(group, waived, carried, buyer)
      == waivers.all_followed(group, order, carried, changes, buyer)
  }
}
