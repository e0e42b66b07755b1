// Books the corrections, and leaves whatever remains with the parent. The code that works out
// prices only proposes entries, so the guarantees about the result are all made here.
import ./margins { Books, Range }
import ./money { Units, fit }

pub type Reason =
  | price    // The seller corrects what it billed the buyer.
  | balance  // The parent takes what a company's prices couldn't carry.

// A correction, which is made to bring the company `adjusted` within its range. The amount is
// negative for a credit note.
pub data Entry { seller: Size, buyer: Size, amount: Units, reason: Reason, adjusted: Size }

pub spec fn Entry.is_among(self, companies: Int) -> Bool {
  @seller < companies
    and @buyer < companies
    and @seller != @buyer
    and (@adjusted == @seller or @adjusted == @buyer)
}

pub data Account {
  range: Range?,
  opening: Books,
  before_own: Books,  // With every correction that was made for another company.
  closing: Books,
}

pub type Ledger { pub readonly accounts: List<Account>, pub readonly entries: List<Entry> }
  claim every entry in @entries { entry.is_among(@accounts.size) }
  // The group's total profit never changes.
  claim @accounts.sum(account => account.closing.profit())
    == @accounts.sum(account => account.opening.profit())
  // Each entry is its seller's income and its buyer's expense, and nothing else changes the books.
  claim every company, account in @accounts {
    account.closing.sales == account.opening.sales + income(@entries, company)
      and account.closing.costs == account.opening.costs + expense(@entries, company)
      and account.closing.passed_through == account.opening.passed_through
  }
  // `before_own` leaves out the company's own entries, and only those.
  claim every company, account in @accounts {
    account.before_own.sales
        == account.opening.sales + income(for_others(@entries, company), company)
      and account.before_own.costs
        == account.opening.costs + expense(for_others(@entries, company), company)
      and account.before_own.passed_through == account.opening.passed_through
  }

pub spec fn for_others(entries: [Entry], company: Int) -> [Entry] {
  entries.filter(entry => entry.adjusted != company)
}

pub spec fn income(entries: [Entry], company: Int) -> Int {
  entries.sum(entry => if entry.seller == company { entry.amount } else { 0 })
}

pub spec fn expense(entries: [Entry], company: Int) -> Int {
  entries.sum(entry => if entry.buyer == company { entry.amount } else { 0 })
}

// Books the price changes, and then a balancing entry for each company that's still out of range.
pub fn close(opening: [(Range?, Books)], parent: Size, price_changes: [Entry]) -> Ledger {
  require parent < opening.size, opening[parent].0 is none

  claim if succeeds {
    result.accounts.size == opening.size and every company, account in result.accounts {
      account.range == opening[company].0 and account.opening == opening[company].1
    }
  }

  // Every company that has a range ends within it.
  claim if succeeds {
    every account in result.accounts { ends_in_range(account) }
  }

  // Only a company that would otherwise be out of its range is adjusted.
  claim if succeeds {
    every entry in result.entries { is_out_of_range(result.accounts[entry.adjusted]) }
  }

  accounts = opening.map(((range, books)) => Account {
    range,
    opening: books,
    before_own: books,
    closing: books,
  })

  var ledger = Ledger { accounts, entries: [] }
  for entry in price_changes { ledger.post(entry) }
  for company in 0..opening.size {
    invariant every done in 0..company { ends_in_range(ledger.accounts[done]) }

    ledger.balance(company, parent)
  }

  if not ledger.entries.all(entry => ledger.accounts[entry.adjusted].needs_adjusting()) {
    panic("a company that's within its range was adjusted")
  }

  ledger
}

spec fn ends_in_range(account: Account) -> Bool {
  if account.range is some(range) { range.holds(account.closing) } else { true }
}

spec fn is_out_of_range(account: Account) -> Bool {
  account.range is some(range) and not range.holds(account.before_own)
}

fn Account.needs_adjusting(self) -> Bool { @range is some(range) and range.gap(@before_own) != 0 }

// The entry goes on the side of the books that isn't the company's base, so it doesn't move the
// range that it aims for.
fn Ledger.balance(edit self, company: Size, parent: Size) {
  claim if succeeds { ends_in_range(@accounts[company]) }

  range = @accounts[company].range else return
  gap = fit(range.gap(@accounts[company].closing))
  if gap == 0 { return }
  @post(match range.on {
    :costs => Entry {
      seller: company,
      buyer: parent,
      amount: gap,
      reason: :balance,
      adjusted: company,
    }
    :sales => Entry {
      seller: parent,
      buyer: company,
      amount: -gap,
      reason: :balance,
      adjusted: company,
    }
  })
}

fn Ledger.post(edit self, entry: Entry) {
  require entry.seller != entry.buyer
  require entry.adjusted == entry.seller or entry.adjusted == entry.buyer

  var seller = @accounts[entry.seller], buyer = @accounts[entry.buyer]
  seller.closing.sales = fit(seller.closing.sales + entry.amount)
  buyer.closing.costs = fit(buyer.closing.costs + entry.amount)
  if entry.adjusted != entry.seller {
    seller.before_own.sales = fit(seller.before_own.sales + entry.amount)
  }

  if entry.adjusted != entry.buyer {
    buyer.before_own.costs = fit(buyer.before_own.costs + entry.amount)
  }

  @accounts[entry.seller] = seller
  @accounts[entry.buyer] = buyer
  @entries.push(entry)
}
