#!/bin/sh
# Adds the library to another project, as README.md says to, and calls it from there. It runs in an
# empty folder.
set -eu

source=$(dirname "$0")/../src
stet new caller tool empty
cd caller
stet add "$source" finance/intercompany

cat > src/main.stet <<'END'
import finance/intercompany
import finance/intercompany/margins { Range }
import finance/intercompany/money { Money }
import finance/intercompany/year { Company, Cost, Invoice, Year }

fn euros(whole: Int) -> Money { Money { units: whole * 100, currency: "EUR" } }

fn main() {
  hosting = Company {
    name: "Hosting",
    range: Range { on: :costs, low: 5, high: 8 },
    costs: [Cost { amount: euros(1000) }],
  }

  outcome = intercompany.true_up(Year {
    currency: "EUR",
    parent: "Holding",
    companies: [Company { name: "Holding" }, hosting],
    invoices: [Invoice { id: "H-1", seller: "Hosting", buyer: "Holding", amount: euros(900) }],
  })

  for each in outcome.corrections { Console.print("{each.reason} {each.seller} {each.amount}") }
}
END
printed=$(stet run)
[ "$printed" = 'price Hosting 150.00 EUR' ] || { echo "the caller printed: $printed"; exit 1; }
