import ./samples { on_costs, on_sales }

// The parent is company 0, a provider is company 1 and a reseller is company 2.
fn close_with(provider: Books, reseller: Books, planned: [Entry]) -> Ledger {
  close([(none, Books {}), (on_costs(5, 8), provider), (on_sales(2, 4), reseller)], 0, planned)
}

fn price_change(amount: Units) -> Entry {
  Entry { seller: 1, buyer: 2, amount, reason: :price, adjusted: 1 }
}

test "the parent makes up a shortfall, and neither company's base moves" {
  ledger = close_with(Books { sales: 1000, costs: 1000 }, Books { sales: 1000, costs: 1000 }, [])
  expect ledger.entries == [
    Entry { seller: 1, buyer: 0, amount: 50, reason: :balance, adjusted: 1 },
    Entry { seller: 0, buyer: 2, amount: -20, reason: :balance, adjusted: 2 },
  ]
  expect ledger.accounts.map(account => account.closing.profit()) == [-70, 50, 20]
}

test "the parent takes an excess" {
  ledger = close_with(Books { sales: 1100, costs: 1000 }, Books { sales: 1000, costs: 900 }, [])
  expect ledger.entries.map(entry => entry.amount) == [-20, 60]
  expect ledger.accounts.map(account => account.closing.profit()) == [80, 80, 40]
}

test "a price change reaches its buyer before the buyer is balanced" {
  ledger = close_with(Books { sales: 1000, costs: 1000 }, Books { sales: 2000, costs: 1940 }, [
    price_change(50),
  ])
  expect ledger.entries.map(entry => entry.amount) == [50, -30]
  expect ledger.accounts.map(account => account.before_own.profit()) == [-30, 0, 10]
  expect ledger.accounts.map(account => account.closing.profit()) == [-30, 50, 40]
}

test "books that overflow are refused" {
  full = Books { sales: money.max_units, costs: money.max_units }
  expect close_with(full, Books {}, []) fails money.TooLarge {}
}
