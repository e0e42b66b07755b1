# Notes

## Rules that must always hold
1. Every correction is one company's income and another's expense, of the same amount in the
   group's currency, so the group's total profit doesn't change.
2. Every company but the parent ends the year within its range.
3. A company that's within its range, once all recharges and its suppliers' corrections have reached
   it, gets no adjustment of its own. A recharge isn't an adjustment.
4. Costs marked as passed through never earn a markup at any company that they reach, whether or not
   a company on the way sells outside the group. Nor does a refund of them earn or lose one, apart
   from the limits in README.md.
5. No price correction credits a customer more than it was billed, in the group's currency or in one
   that all its invoices are in.
6. The order in which companies and invoices are listed doesn't change any amount.
7. A cost paid on a company's behalf falls on that company alone. Every price correction, balancing
   invoice, final profit and final margin is what it would be if that company had listed the cost
   itself (unmarked, for the parent), with no recharge invoices.
8. Between any seller and buyer, the recharge invoices and the recharge add up to exactly what's due,
   in the group's currency.
9. Invoices or costs that cancel out in their own currency change no correction or profit beyond
   rounding.

## Other rules
These are the rules that neither SPEC.md nor README.md gives. README.md explains their words.

### Ranges
- The ends of a range are within it.
- A range may allow a loss, but its low end is above -100%, and a margin on sales is below 100%.

### Corrections
- In the internal customers' part of an adjustment, of passed-through costs or of a refund, half a cent
  goes away from zero.
- A credit is limited after that part is taken. It stops short of the passed-through costs in the
  invoices, and the parent balances the rest.
- The amount in the group's currency is what's booked, and the amount to bill is rounded from it.
  Where the invoices share a currency, a credit stops at their total in it, and the booked amount
  stays as it is.
- A correction names all the price invoices between its seller and buyer, even those that cancel out,
  and they all count when its currency is chosen. So if a customer was billed in GBP, and also has
  invoices in USD that cancel out, its correction is in the seller's currency.

### Passed-through costs
- Only outside costs can be marked. Those in prices aren't followed into the parent's figures.
- A supplier whose other costs add up to a refund still has its passed-through costs followed in
  full. With 1,000 passed through and 500 refunded, one that billed 1,000 gives the parent the 500.
  One that billed 400 only raises that to 500, and its customer's base falls by the other 500.

### Circles
- A circle's prices are sought from those that were billed, with any refunds credited first unless
  every company is already within range. Rounding can leave it several sets, a few cents apart.
- If working out credits first uses up a company's invoices, and a change could grow as it went round,
  the circle gets 10,000 more rounds with charges first, from the prices as billed. Those prices are
  taken if they spare such a company, and otherwise the first ones are, but neither if their credits
  feed on each other.
- Credits feed on each other if one would grow without end as it went round their companies, marked up
  at the top of each range. A credit is left out of that if all of it follows from the charges, from
  credits that are left out, and from the own excess of suppliers whose invoices aren't used up.
- So a circle is solved if a company's own excess uses up its invoices, and that credit uses up
  another's, even if all the circle's invoices are then credited.
- All the companies whose credits are cut short at one try hold their refunds back together, with any
  refunds that reach them, and don't try again.
- If a circle's passed-through costs haven't come to rest after 10,000 rounds, as when they can never
  leave it or hardly can, its companies keep their prices. That holds even where a range that allows a
  loss would let the prices come to rest. It still counts as solved if none of them would have to
  change.
- In such a circle, or one that isn't solved, nobody passes on more than it billed. Unless the costs
  came to rest within the invoices, each company starts from all that it billed, and falls to its
  customers' part of what it has, for up to 10,000 more rounds.

### Recharges
- Any company may pay a cost or a refund on another's behalf, be on its way or bear it. At the payer and
  on the way, it shows as passed through even if it's unmarked.
- A seller sends a buyer one recharge, for all that's due less its recharge invoices, unless that's
  nothing. It names those invoices, and the two directions aren't netted.
- Recharge invoices count in sales and costs, but aren't prices. They play no part in customers'
  shares, the split between inside and outside sales, the limit on a price credit, a price
  correction's currency and invoices, or circles.
- The outcome lists every pair that's a step of such a cost or has a recharge invoice, even if it's
  settled or nothing is due.

### The minimum
- A share of nothing isn't a correction, so it isn't among the `waived`.
- The report counts the balancing invoices of the sellers that have a waived correction, whichever way
  they run and whatever else is in them. The line is there whenever a correction is waived.

### Input
- Each amount is converted to the nearest cent, and half a cent goes to the even one.
- An amount with more decimal places than its currency has is refused, even if they're zeros. A rate
  has up to 12 decimal places, and a percentage up to 4.
- A year is refused if it has an unknown field, or if an amount or a total is over 10^18 cents.
- A minimum in another currency than the group's is refused, even if it's 0.
- A seller can't use an invoice number twice, or bill itself. That goes for recharge invoices too.
- A cost is refused if it names an unknown company, has `via` without `on_behalf_of`, or has a
  company twice among its payer, `via` and `on_behalf_of`. `"via": []` is the same as no `via`.
