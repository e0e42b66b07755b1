# Reviews

## 2027-01-09, at 1292957
Two bugs, neither fixed here. Amounts are in EUR unless they say otherwise.

**Tried:** 30,000 random years of up to ten companies in four currencies, with credit notes, refunds,
recharges and minimums. Their price corrections and circles were compared with a separate model, and
they were checked for the nearest edge and rules 6 and 7. Also odd amounts, percentages and names;
files cut short, doubled or in UTF-16; the output piped back in; a Stet caller; a chain and a circle
of 200,000 companies; and 500,000 invoices among 2,000. Nothing panicked.

### Bug 1. A buyer that was credited all that it was billed can bear the whole adjustment
Hosting bills Platform twice in USD, and cancels both with one credit note:

```json
{ "currency": "EUR", "parent": "Holding", "rates": { "USD": 0.92 },
  "companies": [
    { "name": "Holding" },
    { "name": "Hosting", "range": { "on": "costs", "low": 5, "high": 5 },
      "costs": [{ "amount": "100000 EUR" }] },
    { "name": "Platform", "range": { "on": "costs", "low": 10, "high": 10 },
      "costs": [{ "amount": "10000 EUR" }] }],
  "invoices": [
    { "id": "H-1", "seller": "Hosting", "buyer": "Platform", "amount": "1000.05 USD" },
    { "id": "H-2", "seller": "Hosting", "buyer": "Platform", "amount": "1000.05 USD" },
    { "id": "H-3", "seller": "Hosting", "buyer": "Platform", "amount": "-2000.10 USD" },
    { "id": "P-1", "seller": "Platform", "buyer": "Holding", "amount": "11000 EUR" }] }
```

**Right:** Hosting bills Holding 105,000 as a balance, and Platform earns 1,000, to within a cent.
NOTES.md says "A buyer that was credited all that it was billed has no share". The program does just
that if the two invoices are for 1,000.00 and 1,000.10 USD.

**Seen:** Hosting bills Platform 114,130.42 USD for the three cancelled invoices, and Platform bills
Holding 115,500. Platform earns 11,500, with no warning. With random amounts, this happened in 14% of
years for two cancelled invoices, and in 30% for twelve.

Such invoices also make a circle where there's none. Give Hosting costs of 10,000 and Platform none,
let Hosting bill Platform 9,000, and let the only other invoices be those three, from Platform to
Hosting. Hosting should bill Platform 1,500, and Platform should earn 1,050. The program says "Prices
kept" for a circle of the two, and Platform earns 900. In another such year, it issued a price
correction of 20.02 under a minimum of 25.

### Bug 2. A circle is called unsolved because of a top of a range that nobody reaches
This is much rarer, since it takes a company whose ordinary costs add up to a refund.

```json
{ "currency": "EUR", "parent": "Holding",
  "companies": [
    { "name": "Holding" },
    { "name": "A", "range": { "on": "costs", "low": 5, "high": 15 },
      "costs": [{ "amount": "1000 EUR" }] },
    { "name": "B", "range": { "on": "costs", "low": 5, "high": 5 },
      "costs": [{ "amount": "-2000 EUR" }] }],
  "invoices": [
    { "id": "A-1", "seller": "A", "buyer": "B", "amount": "900 EUR" },
    { "id": "A-2", "seller": "A", "buyer": "Holding", "amount": "150 EUR" },
    { "id": "B-1", "seller": "B", "buyer": "A", "amount": "50 EUR" }] }
```

**Right:** B credits A its 50, and Holding 1,100 as a balance. A is then at exactly 5%, earns 50 and
needs no adjustment. These prices are at rest, nothing is passed through, and the one credit feeds no
other, so none of NOTES.md's three reasons for an unsolved circle applies. The program gives this
answer if A's `high` is 10.

**Seen:** "Prices kept, since no workable prices were found". A gets no credit, bills Holding 52.50 as
a balance and earns 52.50. B credits Holding 1,150.

### For the owner to decide
README.md or NOTES.md names each of these. I tried them, and each could hurt a user.

1. **A waived charge can cost a customer its margin.** Hosting (5%, costs of 10,000) billed Platform
   9,996 and Support 504, and hasn't billed a passed-through 500. Support's 24 is waived, but still
   comes off its base. So Support, which was at exactly 10% and is issued nothing, falls from 50.40 to
   48 by a balancing invoice of 2.40. The ticket has a customer tested "with only what's issued to it".
2. **A minimum of 25 still leaves tiny invoices.** A waived 5 to the parent comes back as a balance of
   5 to the parent. Two costs of 1,000.05 USD at 0.92, already recharged as 2,000.10 USD, get a
   further recharge of 0.01 USD.
3. **A waived correction lets a passed-through amount move a profit.** A customer at 10% earned 107
   and not 105, because its credit for a refund of 20 was waived. Another earned 105 and not 103,
   because a cost of 10 took its charge across the minimum.
4. **A sister marks up most of the parent's own passed-through cost, if the parent sells outside.**
   The parent marks 1,000, bills a sister 1,000 and sells 9,000 outside. Only 100 is followed, and the
   sister earns 90 at 10%. `on_behalf_of` avoids it.
5. **Already settled, and still so:** a cost of 1,000 that's billed through the parent in prices earns
   a sister 100. The parent's refund of 500 costs a sister 50. A refund of 400 that a supplier keeps
   earns its customer 40. A cost of 100 that leaves a circle unsolved takes a profit from 10 to 180.
6. **One margin that's too large to state refuses the whole year,** without naming the company, as with
   costs of 0.01 IDR and sales of 100 billion IDR.
7. **Giving up on a closed circle of 2,000 companies and 500,000 invoices took 146 s.** Circles of that
   size with some outside sales took 2 to 13 s.

## 2027-01-09, a second review, at f2766fe
One more bug, which is rare, and more ways to reach bug 2. The code hasn't changed, so bugs 1 and 2
stand. Amounts are in EUR unless they say otherwise, and ranges are on costs.

**Tried:** 30,000 random years against a separate model that follows passed-through costs and refunds by
itself, in one currency, with no recharges or minimum. Where it found prices and cut no refund short, it
agreed (to 5 EUR plus 0.02% of the largest figure) in all but 23 years, each with a circle in which a
company's ordinary costs add up to a refund. The same years' reports against their JSON, with the
companies renamed, and with the amounts times 100. That left seven solved years unsolved, and the two
that I looked at were nearly closed circles, as in 8 below. 40,000 years with extreme amounts, rates and
ranges, and as many run again with their corrections as invoices. Also the decimal places of about 90
currencies; repeated and mistyped fields; links, pipes and a full disk; and large stars, two-way chains,
closed pairs and `via` lists, which each took about a second. Nothing panicked.

### Bug 3. A circle is called unsolved, though one charge and no credit would solve it
Like bug 2, it takes a company whose ordinary costs add up to a refund. But a lower top of the range
doesn't help here: it's unsolved even if A's range is exactly 1%.

```json
{ "currency": "EUR", "parent": "Holding",
  "companies": [
    { "name": "Holding" },
    { "name": "A", "range": { "on": "costs", "low": 0, "high": 10 },
      "costs": [{ "amount": "100 EUR" }] },
    { "name": "B", "range": { "on": "costs", "low": 10, "high": 10 },
      "costs": [{ "amount": "-1000 EUR" }] }],
  "invoices": [
    { "id": "A-1", "seller": "A", "buyer": "B", "amount": "10000 EUR" },
    { "id": "A-2", "seller": "A", "buyer": "Holding", "amount": "100 EUR" },
    { "id": "B-1", "seller": "B", "buyer": "A", "amount": "1000 EUR" }] }
```

**Right:** B bills A 8,900, and that's all. B is then at 10%, and A is at 1%, earns 100 and needs no
adjustment. These prices are at rest, nothing is passed through and there's no credit. The program finds
just these prices if B-1 is for 5,000, when B bills A 4,900. NOTES.md's "credits that feed on each
other" could only apply if A were adjusted before its supplier's charge had reached it.

**Seen:** "Prices kept, since no workable prices were found". B bills Holding 8,900, and A credits
Holding 8,890 and earns 110.

### Bug 2 doesn't need an ordinary refund
- **A passed-through refund does it.** In bug 2's year, mark B's -2,000 as passed through, and let A
  bill B 850 and Holding 200. B should credit A its 50, which leaves A at exactly 5%, and it does if A's
  `high` is 10. If that's 20, the prices are kept, and A earns 52.50 instead of 50.
- **So does a credit note.** In bug 2's year, replace B's refund by an invoice of -2,000 from Holding to
  B. The right answer and the wrong one are as they are there.

### For the owner to decide
These follow the rules as they're written, and aren't in the list above. Each could hurt a user.

8. **A nearly closed circle gets huge corrections, with no warning.** A and B are at 5%, with costs of
   1,000 each. A billed B 10,000, and B billed A 9,050 and Holding 950. A then bills B 905,199.95 more,
   and the two earn 89,390.95, which the parent pays. If B billed 9,100 and 900, the prices are kept and
   they earn 1,055.
9. **A small refund that's cut short holds back a large one.** Hosting (5%, costs of 100,000) has a
   passed-through refund of 20,000, and billed Platform (10%) 104,900 and Support (5%) 100. Support billed
   Hosting 105. Platform earns 10,501.03, but only 8,491.91 if Support has a passed-through refund of 200.
   The report says "Solved together" both times, and not that a refund was held back.
10. **A year that's run again, with its corrections as invoices, can need more.** Nothing marks an
    invoice as a balance. Hosting (5%) has costs of 4,000 and a passed-through 4,000, billed Platform
    (10%) 5,000 and sold 5,000 outside. Platform earns 210, and on the second run 229.78, by marking up
    part of that cost. 19% of the random years needed a further correction of over 5.
11. **A credit note to a buyer with no invoices that year falls on the other customers.** Hosting (5%,
    costs of 10,000) billed Platform (10%) 10,500, and credited Support 5,000, as it might for last year.
    Platform is billed that 5,000, and earns 500 more. If the credit is for a passed-through refund of
    500, Platform earns 50 on a refund that it never got, and Support (10%) loses 50.
12. **Bug 1's cent also arises in passed-through costs.** A and B (5%, costs of 10,000 each) only billed
    each other 9,000, and earn 950 each. Give A bug 1's three amounts in USD, which cancel, as
    passed-through costs. Both invoices then count as wholly passed through, and each earns 500.
