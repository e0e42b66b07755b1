# Reviews

## 2027-01-09, at 1292957
Two bugs, neither fixed here. Amounts are in EUR unless they say otherwise.

**Tried:** 30,000 random years of up to ten companies in four currencies, with credit notes, refunds,
recharges and minimums. Their price corrections and circles were compared with a separate model, and
they were checked for the nearest edge and rules 6 and 7. Also odd amounts, percentages and names;
files cut short, doubled or in UTF-16; the output piped back in; a Stet caller; a chain and a circle
of 200,000 companies; and 500,000 invoices among 2,000. Nothing panicked.

### Bug 1. A buyer that was credited all that it was billed can bear the whole adjustment
Hosting bills Platform twice in USD, and cancels both with one credit note:

```json
{ "currency": "EUR", "parent": "Holding", "rates": { "USD": 0.92 },
  "companies": [
    { "name": "Holding" },
    { "name": "Hosting", "range": { "on": "costs", "low": 5, "high": 5 },
      "costs": [{ "amount": "100000 EUR" }] },
    { "name": "Platform", "range": { "on": "costs", "low": 10, "high": 10 },
      "costs": [{ "amount": "10000 EUR" }] }],
  "invoices": [
    { "id": "H-1", "seller": "Hosting", "buyer": "Platform", "amount": "1000.05 USD" },
    { "id": "H-2", "seller": "Hosting", "buyer": "Platform", "amount": "1000.05 USD" },
    { "id": "H-3", "seller": "Hosting", "buyer": "Platform", "amount": "-2000.10 USD" },
    { "id": "P-1", "seller": "Platform", "buyer": "Holding", "amount": "11000 EUR" }] }
```

**Right:** Hosting bills Holding 105,000 as a balance, and Platform earns 1,000, to within a cent.
NOTES.md says "A buyer that was credited all that it was billed has no share". The program does just
that if the two invoices are for 1,000.00 and 1,000.10 USD.

**Seen:** Hosting bills Platform 114,130.42 USD for the three cancelled invoices, and Platform bills
Holding 115,500. Platform earns 11,500, with no warning. With random amounts, this happened in 14% of
years for two cancelled invoices, and in 30% for twelve.

Such invoices also make a circle where there's none. Give Hosting costs of 10,000 and Platform none,
let Hosting bill Platform 9,000, and let the only other invoices be those three, from Platform to
Hosting. Hosting should bill Platform 1,500, and Platform should earn 1,050. The program says "Prices
kept" for a circle of the two, and Platform earns 900. In another such year, it issued a price
correction of 20.02 under a minimum of 25.

### Bug 2. A circle is called unsolved because of a top of a range that nobody reaches
This is much rarer, since it takes a company whose ordinary costs add up to a refund.

```json
{ "currency": "EUR", "parent": "Holding",
  "companies": [
    { "name": "Holding" },
    { "name": "A", "range": { "on": "costs", "low": 5, "high": 15 },
      "costs": [{ "amount": "1000 EUR" }] },
    { "name": "B", "range": { "on": "costs", "low": 5, "high": 5 },
      "costs": [{ "amount": "-2000 EUR" }] }],
  "invoices": [
    { "id": "A-1", "seller": "A", "buyer": "B", "amount": "900 EUR" },
    { "id": "A-2", "seller": "A", "buyer": "Holding", "amount": "150 EUR" },
    { "id": "B-1", "seller": "B", "buyer": "A", "amount": "50 EUR" }] }
```

**Right:** B credits A its 50, and Holding 1,100 as a balance. A is then at exactly 5%, earns 50 and
needs no adjustment. These prices are at rest, nothing is passed through, and the one credit feeds no
other, so none of NOTES.md's three reasons for an unsolved circle applies. The program gives this
answer if A's `high` is 10.

**Seen:** "Prices kept, since no workable prices were found". A gets no credit, bills Holding 52.50 as
a balance and earns 52.50. B credits Holding 1,150.

### For the owner to decide
README.md or NOTES.md names each of these. I tried them, and each could hurt a user.

1. **A waived charge can cost a customer its margin.** Hosting (5%, costs of 10,000) billed Platform
   9,996 and Support 504, and hasn't billed a passed-through 500. Support's 24 is waived, but still
   comes off its base. So Support, which was at exactly 10% and is issued nothing, falls from 50.40 to
   48 by a balancing invoice of 2.40. The ticket has a customer tested "with only what's issued to it".
2. **A minimum of 25 still leaves tiny invoices.** A waived 5 to the parent comes back as a balance of
   5 to the parent. Two costs of 1,000.05 USD at 0.92, already recharged as 2,000.10 USD, get a
   further recharge of 0.01 USD.
3. **A waived correction lets a passed-through amount move a profit.** A customer at 10% earned 107
   and not 105, because its credit for a refund of 20 was waived. Another earned 105 and not 103,
   because a cost of 10 took its charge across the minimum.
4. **A sister marks up most of the parent's own passed-through cost, if the parent sells outside.**
   The parent marks 1,000, bills a sister 1,000 and sells 9,000 outside. Only 100 is followed, and the
   sister earns 90 at 10%. `on_behalf_of` avoids it.
5. **Already settled, and still so:** a cost of 1,000 that's billed through the parent in prices earns
   a sister 100. The parent's refund of 500 costs a sister 50. A refund of 400 that a supplier keeps
   earns its customer 40. A cost of 100 that leaves a circle unsolved takes a profit from 10 to 180.
6. **One margin that's too large to state refuses the whole year,** without naming the company, as with
   costs of 0.01 IDR and sales of 100 billion IDR.
7. **Giving up on a closed circle of 2,000 companies and 500,000 invoices took 146 s.** Circles of that
   size with some outside sales took 2 to 13 s.
