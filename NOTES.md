# Notes

## Rules that must always hold
1. Every correction is one company's income and another's expense, of the same amount in the
   group's currency, so the group's total profit doesn't change.
2. Every company but the parent ends the year within its range.
3. A company that's within its range, once all recharges and its suppliers' corrections have reached
   it, gets no adjustment of its own. A recharge isn't an adjustment.
4. Costs marked as passed through never earn a markup at any company that they reach, whether or not
   a company on the way sells outside the group. Nor does a refund of them earn or lose one, apart
   from the limits in README.md.
5. No price correction credits a customer more than it was billed, in the group's currency or in one
   that all its invoices are in.
6. The order in which companies and invoices are listed doesn't change any amount.
7. A cost paid on a company's behalf falls on that company alone. Every price correction, balancing
   invoice, final profit and final margin is what it would be if that company had listed the cost
   itself (unmarked, for the parent), with no recharge invoices.
8. Between any seller and buyer, the recharge invoices and the recharge add up to exactly what's due,
   in the group's currency.
9. Invoices or costs that cancel out in their own currency change no correction or profit beyond
   rounding.

## Other rules
Settled by the owner
- A company ends at the nearest edge of its range. To set a target, give a range with equal ends.
- Each range is a markup on costs or a margin on sales, with passed-through costs left out of either.
- The parent pays what a company's invoices don't carry, by a balancing invoice.
- A passed-through cost is still passed through at the sister that's billed for it.
- If no prices can bring a circle within range, its companies keep their prices, the parent balances
  each of them, and the outcome names the circle as not solved.
- There's one exchange rate for each currency, for the whole year.
- README.md gives the rule for a company that sells outside the group, which also spreads its
  passed-through costs, and the rule for a refund of those.
- A credit is limited after the internal customers' part is taken. It stops at its invoices' total
  in their own currency, and its amount in the group's currency then stays as it is.
- A supplier whose other costs add up to a refund still has its passed-through costs followed in
  full. With 1,000 passed through and 500 refunded, one that billed 1,000 gives the parent the 500.
  One that billed 400 only raises that to 500, and its customer's base falls by the other 500.
- A circle gets 10,000 rounds, though prices may exist that take more. If its passed-through costs
  never come to rest, it keeps its prices, even where a range that allows a loss would let those rest.
- A passed-through cost may decide whether a circle is solved, and so change a company's base and
  its profit. The parent doesn't pay it directly.
- A passed-through cost that's billed to the parent in a price ends there.
- A margin on sales leaves out the whole of a refund, even what the company's own credits don't carry.
- A refund is followed even if the supplier's range lets it keep the money.
- A circle that can only be solved by not following its refund keeps its prices.
- In a solved circle, only a company whose own credit would be cut short holds its refund back. If
  that cuts another's credit short, that company holds its refund back too.
- An amount with more decimal places than its currency has is refused, even if they're zeros.
- A recharge isn't an adjustment, so it has no `adjusted` company.
- The figures "before" show a cost as passed through even if it hasn't been recharged yet.
- `"via": []` is the same as no `via`, so it isn't refused on a cost that's on nobody's behalf.
- A balancing invoice is issued even if it's smaller than the minimum (rule 2), and even if the waived
  correction was to the parent too. So is a recharge (rules 7 and 8).
- A net refund is followed to a customer whose credit is waived only as far as it's more than that
  credit (rule 4).
- Passed-through costs are followed to a customer whose charge is waived, as far as its invoices go.
  What's beyond its invoices is smaller by the waived charge, down to nothing.
- A refund that only lowers a supplier's passed-through costs is netted with them. If the credit for it
  is waived, the customer marks up what it overpaid.

Ranges
- The ends of a range are within it. If it's too narrow to hold a whole cent, the first cent above
  it counts as within it.
- A company whose base is 0 or less has to break even, and has no margin to show.
- A range may allow a loss, but its low end is above -100%, and a margin on sales is below 100%.
- The parent has no range, and its prices are never changed. Its margin is shown on sales.

Corrections
- Customers share an adjustment by what each was billed, net of credit notes, in one correction for
  each seller and buyer.
- A buyer isn't a customer if its price invoices add up to nothing or less, either once they're
  converted or in each currency that they're in. It has no share of an adjustment or of passed-through
  costs, and those invoices make no circle.
- Half a cent in the internal customers' part goes away from zero.
- A credit stops short of the passed-through costs in the invoices, and the parent balances the rest.
- A company with a markup on costs bills or credits the parent for its balance. One with a margin on
  sales is billed or credited by the parent. A balance isn't limited by what was billed.
- A price correction is in the currency of the invoices that it corrects, or in the seller's if they
  differ. A balancing invoice is in the currency of the company that it balances.
- A customer's cancelled invoices count when its correction's currency is chosen, and the correction
  names them too.
- The amount in the group's currency is what's booked. The amount to bill is rounded from it, but
  where the invoices share a currency, a credit is never more than they add up to in it.
- A circle isn't solved if its prices haven't come to rest in 10,000 rounds, or if credits that feed
  on each other would use up a company's invoices, or if its prices would have to change and its
  passed-through costs haven't come to rest. A circle never runs through the parent.
- A circle's credits are worked out before its charges. If that uses up a company's invoices, and a
  change could grow as it went round, it gets 10,000 more rounds with charges first, from the prices as
  billed. Those prices are taken if they spare such a company, and otherwise the first ones are, but
  neither if their credits feed on each other.
- Credits feed on each other if one would grow without end as it went round their companies, marked up
  at the top of each range. A credit is left out of that if all of it follows from the charges, from
  credits that are left out, and from the own excess of suppliers whose invoices aren't used up.
- So a circle is solved if a company's own excess uses up its invoices, and that credit uses up
  another's, even if all the circle's invoices are then credited.

The minimum
- A price correction is waived if its amount in the group's currency, charge or credit, is smaller
  than the year's minimum, unless it's between two companies of one circle.
- Shares and circles are worked out as if nothing were waived. A waived share goes to no other
  customer, and the supplier's one balancing invoice takes it the rest of the way to its range.
- A customer's range is tested, and its corrections are worked out, with only what's issued to it.
- `waived` has the corrections that were left out, in the order that they'd have had. They count in
  nobody's figures. A share of nothing isn't a correction, so it isn't among them.
- The report counts the balancing invoices of the sellers that have a waived correction, whichever way
  they run and whatever else is in them. The line is there whenever a correction is waived.
- A minimum is refused if it's negative or isn't in the group's currency, even if it's 0.

Passed-through costs
- Only outside costs can be marked. Those in prices aren't followed into the parent's figures.
- A company's own, with those paid on its behalf, are added up in each currency. Any that come to
  nothing count as unmarked, so a cent that their conversion leaves is an ordinary cost.
- A company's add up to a refund if its own and those that reach it come to less than nothing.
- The parent's own are followed to its customers, up to what it billed them.
- If they haven't come to rest after 10,000 rounds of a circle, as when they can never leave it or
  hardly can, its companies keep their prices.
- In such a circle, or one that isn't solved, nobody passes on more than it billed. Unless the costs
  came to rest within the invoices, each company starts from all that it billed, and falls to its
  customers' part of what it has, for up to 10,000 more rounds. The circle still counts as solved if
  none of its prices would then have to change.
- All the companies whose credits are cut short at one try hold their refunds back together, with any
  refunds that reach them, and don't try again.
- Rounding can leave a circle several sets of prices, a few cents apart. They're sought from the
  prices as billed, with any refunds credited first unless every company is already within range.

Recharges
- A cost or refund that's paid on a company's behalf is due in full at each step of its way, with no
  markup, even from a company within its range. Any company may pay, be on the way or bear it.
- A seller sends a buyer one recharge, for all that's due less its recharge invoices, unless that's
  nothing. The two directions aren't netted, and a credit isn't limited by what was billed.
- It names those invoices, and is billed in their currency if they share one, or else in the seller's.
- Recharges come first, by seller and then buyer, and the figures "after others" include them all.
- Recharge invoices count in sales and costs, but aren't prices. They play no part in customers'
  shares, the split between inside and outside sales, the limit on a price credit, a price
  correction's currency and invoices, or circles.
- At the payer and on the way, the cost shows as passed through, even if it's unmarked, and isn't
  spread over customers. The company that it's for treats it as its own outside cost, and the parent
  as an unmarked one.
- The outcome lists every pair that's a step of such a cost or has a recharge invoice, even if it's
  settled or nothing is due.

Input
- Each amount is converted by itself, to the nearest cent, and half a cent goes to the even one.
- A field that's unknown is refused.
- A rate has up to 12 decimal places, and a percentage up to 4.
- A year is refused if an amount or a total is over 10^18 cents, or a margin is too large to state.
- A seller can't use an invoice number twice, or bill itself. That goes for recharge invoices too.
- A cost is refused if it names an unknown company, has `via` without `on_behalf_of`, or has a
  company twice among its payer, `via` and `on_behalf_of`.
