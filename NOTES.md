# Notes

## Open questions about the spec
Each has been decided as it says here, and the owner may want another answer.

- **Is a credit limited before or after the internal customers' part is taken?** After: their part
  is of the whole change that would reach the range, and then stops short of the passed-through
  costs in their invoices. Otherwise what they mark up would depend on those costs.
- **Is a refund of passed-through costs followed to customers?** Not if it leaves a company's
  passed-through costs below nothing in all. The credit then lowers its customers' base, as any
  other credit would, and so a cost that cancels such a refund restores their base. A refund of 500
  takes 50 from the profit of a customer at 10% on costs. Following it would leave that profit alone.
- **Who gains if a supplier's other costs add up to a refund?** It depends on what it billed, since
  its passed-through costs are followed in full. With 1,000 passed through and 500 refunded, one that
  billed 1,000 gives the parent the 500. One that billed 400 only raises that to 500, and its
  customer's base falls by the other 500. It could instead always bill the whole 1,000.
- **Is a passed-through cost followed through the parent?** No. If the parent is billed 1,000 for
  one and bills a sister 1,000, the sister marks that up. Following it would spread it over all the
  parent's sales, as for any other company, and circles could then run through the parent.
- **Should a circle be solved if it takes over 10,000 rounds?** No, though prices may exist. Where
  99.9% of a change comes back, they'd multiply a shortfall by 1,000.
- **May rounding take a credit past what was billed, in the invoices' own currency?** No: rule 5
  comes before the rounding. Such a credit stops at the invoices' total as written, and its amount
  in the group's currency stays as it is.
- **May a circle change its prices if its passed-through costs never come to rest?** No, even where
  a range that allows a loss would let the prices rest, since the change would carry those costs to
  be marked up, against rule 4. The circle is named as not solved, and the parent balances it.
- **What if a passed-through cost decides whether a circle's prices, or its passed-through costs,
  come to rest?** The rules for such circles still apply. A company's base there, and its profit, can
  then be larger or smaller than in the same year without that cost. One cent that can't leave two
  companies that bill each other 1,000 fills both invoices, and neither is marked up. And where a
  cost stops a circle from being solved, a customer marks up budgeted prices that would have been
  credited. The parent could instead pay such a cost directly, so that it never enters the circle.

## Rules that must always hold
1. Every correction is one company's income and another's expense, of the same amount in the
   group's currency, so the group's total profit doesn't change.
2. Every company but the parent ends the year within its range.
3. A company that's within its range, once its suppliers' corrections have reached it, gets no
   adjustment of its own.
4. Costs marked as passed through never earn a markup at any company that they reach, whether or not
   a company on the way sells outside the group.
5. No price correction credits a customer more than it was billed, in the group's currency or in one
   that all its invoices are in.
6. The order in which companies and invoices are listed doesn't change any amount.

## Other rules
Settled by the owner
- A company ends at the nearest edge of its range. To set a target, give a range with equal ends.
- Each range is a markup on costs or a margin on sales, with passed-through costs left out of either.
- The parent pays what a company's invoices don't carry, by a balancing invoice.
- A passed-through cost is still passed through at the sister that's billed for it.
- If no prices can bring a circle within range, its companies keep their prices, the parent balances
  each of them, and the outcome names the circle as not solved.
- There's one exchange rate for each currency, for the whole year.
- README.md gives the rule for a company that sells outside the group, which also spreads its
  passed-through costs.

Ranges
- The ends of a range are within it. If it's too narrow to hold a whole cent, the first cent above
  it counts as within it.
- A company whose base is 0 or less has to break even, and has no margin to show.
- A range may allow a loss, but its low end is above -100%, and a margin on sales is below 100%.
- The parent has no range, and its prices are never changed. Its margin is shown on sales.

Corrections
- Customers share an adjustment by what each was billed, net of credit notes, in one correction for
  each seller and buyer. A buyer that was credited all that it was billed has no share.
- Half a cent in the internal customers' part goes away from zero.
- A credit stops short of the passed-through costs in the invoices, and the parent balances the rest.
- A company with a markup on costs bills or credits the parent for its balance. One with a margin on
  sales is billed or credited by the parent. A balance isn't limited by what was billed.
- A price correction is in the currency of the invoices that it corrects, or in the seller's if they
  differ. A balancing invoice is in the currency of the company that it balances.
- The amount in the group's currency is what's booked. The amount to bill is rounded from it, but
  where the invoices share a currency, a credit is never more than they add up to in it.
- A circle isn't solved if its prices haven't come to rest in 10,000 rounds, or if credits that feed
  on each other would use up a company's invoices, or if its prices would have to change and its
  passed-through costs haven't come to rest. A circle never runs through the parent.

Passed-through costs
- Only outside costs can be marked. They aren't followed into the parent's figures, or beyond it.
- The parent's own are followed to its customers, up to what it billed them.
- If they haven't come to rest after 10,000 rounds of a circle, as when they can never leave it or
  hardly can, its companies keep their prices.
- In such a circle, or one that isn't solved, nobody passes on more than it billed. Unless the costs
  came to rest within the invoices, each company starts from all that it billed, and falls to its
  customers' part of what it has, for up to 10,000 more rounds. The circle still counts as solved if
  none of its prices would then have to change.

Input
- Each amount is converted by itself, to the nearest cent, and half a cent goes to the even one.
- An amount with more decimal places than its currency has is refused, even if they're zeros, as is a
  field that's unknown.
- A rate has up to 12 decimal places, and a percentage up to 4.
- A year is refused if an amount or a total is over 10^18 cents, or a margin is too large to state.
- A seller can't use an invoice number twice, or bill itself.
