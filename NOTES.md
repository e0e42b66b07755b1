# Notes

## Open questions about the spec
Each has been decided as it says here, and the owner may want another answer.

- **Where in its range should a company end?** At the nearest edge, which is the smallest
  correction. The spec gives no target inside the range. A range whose ends are equal is one.
- **A margin on what?** Each range says: a markup on costs, or a margin on sales.
- **Who pays when a company's invoices can't carry its adjustment?** The parent, by a balancing
  invoice.
- **Is a passed-through cost still passed through at the sister that's billed for it?** Yes, since
  the spec says "never".
- **Which exchange rate applies?** One for each currency, for the whole year.

## Rules that must always hold
1. Every correction is one company's income and another's expense, of the same amount in the
   group's currency, so the group's total profit doesn't change.
2. Every company but the parent ends the year within its range.
3. A company that's within its range, once its suppliers' corrections have reached it, gets no
   adjustment of its own.
4. Costs marked as passed through never earn a markup, however many companies they pass through.
5. No customer is credited more than it was billed.
6. The order in which companies and invoices are listed doesn't change any amount.
