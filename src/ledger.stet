// Books the corrections, and leaves whatever remains with the parent. Whatever price changes it's
// given, the books stay in balance and every company ends within its range.
import ./margins { Books, Range }
import ./money { Units, fit }

pub type Reason =
  | recharge  // The seller bills the buyer the rest of what was paid on a company's behalf.
  | price     // The seller corrects what it billed the buyer.
  | balance   // The parent takes what a company's prices couldn't carry.

// A correction, which is made to bring the company `adjusted` within its range, unless it's a
// recharge. The amount is negative for a credit note.
pub data Entry { seller: Size, buyer: Size, amount: Units, reason: Reason, adjusted: Size? }

pub spec fn Entry.is_among(self, companies: Int) -> Bool {
  @seller < companies
    and @buyer < companies
    and @seller != @buyer
    and (@adjusted is none or @adjusted == @seller or @adjusted == @buyer)
}

pub spec fn Entry.is_price_change(self, companies: Int) -> Bool {
  @is_among(companies) and @reason == :price and @adjusted == @seller
}

pub spec fn Entry.is_recharge(self, companies: Int) -> Bool {
  @is_among(companies) and @reason == :recharge and @adjusted is none
}

pub spec fn Entry.is_balance(self, parent: Size) -> Bool {
  @reason == :balance
    and @adjusted is some(company)
    and company != parent
    and (@seller == parent or @buyer == parent)
}

pub data Account {
  range: Range?,
  opening: Books,
  before_own: Books,  // With every correction that was made for another company.
  closing: Books,
}

pub type Ledger { pub readonly accounts: List<Account>, pub readonly entries: List<Entry> }
  claim every entry in @entries { entry.is_among(@accounts.size) }
  // The group's total profit never changes.
  claim @accounts.sum(account => account.closing.profit())
    == @accounts.sum(account => account.opening.profit())
  // Each entry is its seller's income and its buyer's expense, and nothing else changes the books.
  claim every company, account in @accounts {
    account.closing.sales == account.opening.sales + income(@entries, company)
      and account.closing.costs == account.opening.costs + expense(@entries, company)
      and account.closing.passed_through == account.opening.passed_through
  }
  // `before_own` leaves out the company's own entries, and only those.
  claim every company, account in @accounts {
    account.before_own.sales
        == account.opening.sales + income(for_others(@entries, company), company)
      and account.before_own.costs
        == account.opening.costs + expense(for_others(@entries, company), company)
      and account.before_own.passed_through == account.opening.passed_through
  }

pub spec fn for_others(entries: [Entry], company: Int) -> [Entry] {
  entries.filter(entry => entry.adjusted != company)
}

pub spec fn income(entries: [Entry], company: Int) -> Int {
  entries.sum(entry => if entry.seller == company { entry.amount } else { 0 })
}

pub spec fn recharge_income(entries: [Entry], company: Int) -> Int {
  entries.sum(entry => if entry.reason == :recharge and entry.seller == company {
    entry.amount
  } else {
    0
  })
}

pub spec fn expense(entries: [Entry], company: Int) -> Int {
  entries.sum(entry => if entry.buyer == company { entry.amount } else { 0 })
}

pub spec fn amount_between(entries: [Entry], seller: Int, buyer: Int) -> Int {
  entries.sum(entry => if entry.seller == seller and entry.buyer == buyer {
    entry.amount
  } else {
    0
  })
}

// Books the planned entries, which are the recharges and the price corrections, and then a
// balancing entry for each company that's still out of range.
pub fn close(opening: [(Range?, Books)], parent: Size, planned: [Entry]) -> Ledger {
  require parent < opening.size, opening[parent].0 is none
  proved require every entry in planned {
    entry.is_recharge(opening.size)
      or (entry.is_price_change(opening.size) and needs_own_change(opening, planned, entry.seller))
  }

  claim if succeeds { result.opens_with(opening) }

  // Every company that has a range ends within it.
  claim if succeeds {
    every account in result.accounts { ends_in_range(account) }
  }

  // Only a company that would otherwise be out of its range is adjusted.
  claim if succeeds {
    every entry in result.entries { result.is_needed(entry) }
  }

  // The planned entries are booked as they are, and any other is with the parent.
  claim if succeeds { result.adds_balances(planned, parent) }

  claim if succeeds { result.is_charged(planned, parent) }

  accounts = opening.map(((range, books)) => Account {
    range,
    opening: books,
    before_own: books,
    closing: books,
  })

  var ledger = Ledger { accounts, entries: [] }
  for at, entry in planned {
    invariant every company, account in ledger.accounts {
      account.before_own.sales == account.opening.sales + recharge_income(planned[..at], company)
        and account.before_own.costs == account.opening.costs + expense(planned[..at], company)
        and (account.closing == account.before_own or needs_own_change(opening, planned, company))
    }

    ledger.post(entry)
  }

  for company in 0..opening.size {
    // Balancing one company moves only it and the parent, so those before it stay in range.
    invariant every done in 0..company { ends_in_range(ledger.accounts[done]) }
    invariant every at, account in ledger.accounts {
      at == parent or account.closing == account.before_own or is_out_of_range(account)
    }

    ledger.balance(company, parent)
  }

  ledger
}

spec fn Ledger.opens_with(self, opening: [(Range?, Books)]) -> Bool {
  @accounts.size == opening.size and every company, account in @accounts {
    account.range == opening[company].0 and account.opening == opening[company].1
  }
}

pub spec fn Ledger.adds_balances(self, planned: [Entry], parent: Size) -> Bool {
  planned.size <= @entries.size and every at, entry in @entries {
    if at < planned.size { entry == planned[at] } else { entry.is_balance(parent) }
  }
}

// Before its own entries, only recharges and its suppliers' price changes have added to a company's
// costs.
pub spec fn Ledger.is_charged(self, planned: [Entry], parent: Size) -> Bool {
  every company, account in @accounts {
    company == parent
      or account.before_own.costs == account.opening.costs + expense(planned, company)
  }
}

spec fn needs_own_change(opening: [(Range?, Books)], planned: [Entry], company: Int) -> Bool {
  (agreed, books) = opening.get(company) else return false
  sales = books.sales + recharge_income(planned, company)
  costs = books.costs + expense(planned, company)
  agreed is some(range) and not margins.is_within(range, sales, costs, books.passed_through)
}

// A company is out of its range once its suppliers have added `charged` to its costs.
pub spec fn is_out_after(agreed: Range?, books: Books, charged: Int) -> Bool {
  agreed is some(range)
    and not margins.is_within(range, books.sales, books.costs + charged, books.passed_through)
}

pub spec fn Ledger.is_needed(self, entry: Entry) -> Bool {
  company = entry.adjusted else return entry.reason == :recharge
  @accounts.get(company) is some(account) and is_out_of_range(account)
}

spec fn ends_in_range(account: Account) -> Bool {
  if account.range is some(range) { range.holds(account.closing) } else { true }
}

pub spec fn is_out_of_range(account: Account) -> Bool {
  account.range is some(range) and not range.holds(account.before_own)
}

// The entry goes on the side of the books that isn't the company's base, so it doesn't move the
// range that it aims for.
fn Ledger.balance(edit self, company: Size, parent: Size) {
  claim if succeeds { ends_in_range(@accounts[company]) }

  // Only the company's closing books change, and the parent's books.
  claim if succeeds {
    @accounts.size == (old @accounts).size and every at, was in old @accounts {
      now = @accounts[at]
      now.range == was.range
        and now.opening == was.opening
        and (at == parent
          or (now.before_own == was.before_own and (at == company or now.closing == was.closing)))
    }
  }

  claim if succeeds {
    if ends_in_range((old @accounts)[company]) {
      identical(self, old self)
    } else {
      @entries.last() is some(entry)
        and @entries == old @entries + [entry]
        and entry.adjusted == company
        and entry.is_balance(parent)
    }
  }

  range = @accounts[company].range else return
  gap = fit(range.gap(@accounts[company].closing))
  if gap == 0 { return }
  @post(match range.on {
    :costs => Entry {
      seller: company,
      buyer: parent,
      amount: gap,
      reason: :balance,
      adjusted: company,
    }
    :sales => Entry {
      seller: parent,
      buyer: company,
      amount: -gap,
      reason: :balance,
      adjusted: company,
    }
  })
}

fn Ledger.post(edit self, entry: Entry) {
  require entry.seller != entry.buyer
  require entry.adjusted is none or entry.adjusted == entry.seller or entry.adjusted == entry.buyer

  var seller = @accounts[entry.seller], buyer = @accounts[entry.buyer]
  seller.closing.sales = fit(seller.closing.sales + entry.amount)
  buyer.closing.costs = fit(buyer.closing.costs + entry.amount)
  if entry.adjusted != entry.seller {
    seller.before_own.sales = fit(seller.before_own.sales + entry.amount)
  }

  if entry.adjusted != entry.buyer {
    buyer.before_own.costs = fit(buyer.before_own.costs + entry.amount)
  }

  @accounts[entry.seller] = seller
  @accounts[entry.buyer] = buyer
  @entries.push(entry)
}
