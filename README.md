# true-up

Sister companies in one group bill each other all year at budgeted prices, but each is meant to end
the year within an agreed profit range. This library, and the command that drives it, works out the
correcting invoices that get them there. It's for the finance team, which supplies the year's actual
costs, outside sales, internal invoices, exchange rates and ranges.

A correction to one company's prices changes its customers' costs, so they may need corrections too.
The program follows each one through the group, and leaves whatever remains with the parent company.
The group's total profit never changes.

## Running it

Build the command, and give it a year as a JSON file:

    stet build
    tmp/main example/chain.json

In [that year](example/chain.json), Hosting bills Platform, Platform bills the parent, and Shop only
sells outside the group. One of Hosting's costs is *passed through*, which means that it has to be
billed on with no markup.

```json
{
  "currency": "EUR",
  "parent": "Holding",
  "rates": { "USD": 0.8 },
  "companies": [
    { "name": "Holding", "sales": ["5000 EUR"] },
    {
      "name": "Hosting",
      "range": { "on": "costs", "low": 5, "high": 8 },
      "costs": [{ "amount": "1000 USD" }, { "amount": "500 USD", "passed_through": true }]
    },
    {
      "name": "Platform",
      "range": { "on": "costs", "low": 10, "high": 14 },
      "costs": [{ "amount": "1160 EUR" }]
    },
    {
      "name": "Shop",
      "range": { "on": "sales", "low": 2, "high": 4 },
      "sales": ["2000 EUR"],
      "costs": [{ "amount": "2000 EUR" }]
    }
  ],
  "invoices": [
    { "id": "H-1", "seller": "Hosting", "buyer": "Platform", "amount": "1400 USD" },
    { "id": "P-1", "seller": "Platform", "buyer": "Holding", "amount": "2500 EUR" }
  ]
}
```

The command prints this report:

```text
Seller    Buyer     Correction  In EUR  For
Hosting   Platform  150.00 USD  120.00  invoice H-1
Platform  Holding   100.00 EUR  100.00  invoice P-1
Holding   Shop      -40.00 EUR  -40.00  balancing Shop

Company   Range                Profit before     Margin  After others  Profit after    Margin
Holding   parent                    2,500.00   50.0000%      47.5806%      2,360.00  47.5806%
Hosting   5% to 8% on costs           -80.00  -10.0000%     -10.0000%         40.00   5.0000%
Platform  10% to 14% on costs         220.00   11.7021%       5.0000%        200.00  10.0000%
Shop      2% to 4% on sales             0.00    0.0000%       0.0000%         40.00   2.0000%
```

Hosting should have billed its 1,000 USD plus 5%, and the 500 USD at cost, so it bills Platform 150
USD more. That takes Platform from 11.7% down to 5%, so Platform bills Holding 100 EUR more. Shop
has no invoices to correct, so the parent credits it the 40 EUR that it's short.

### Reading the report

The first table lists the invoices to issue. A negative amount is a credit note.

| Column | What it shows |
|-|-|
| Seller, Buyer | The seller issues the invoice to the buyer. |
| Correction | This is the amount to bill, in the currency to bill it in. |
| In EUR | This is the same amount in the group's currency, which both companies book. |
| For | This names the invoice that's corrected, or counts them if there are several. "Balancing Shop" means that the parent settles what Shop's prices can't. "Recharge" means a cost that was paid on a company's behalf. |

The last table shows each company's result, in the group's currency.

| Column | What it shows |
|-|-|
| Range | This is the agreed range. The parent has none, and its margins are shown on its sales. |
| Profit before, Margin | These are the profit and margin as billed during the year. |
| After others | This is the margin with every correction apart from the company's own. It decides whether the company needs any. |
| Profit after, Margin | These are the profit and margin once everything in the first table is issued. |

A dash means that there's nothing to earn a margin on. Some years have more in their reports:
- [example/report.txt](example/report.txt) names companies that bill each other, and says whether
  prices were found for them.
- [example/recharge.txt](example/recharge.txt) has a table of the costs paid on a company's behalf,
  with what's due from each buyer and what it has been billed so far.
- [example/minimum.txt](example/minimum.txt) counts the corrections that were too small to issue.

### Writing a year

- `currency` is the group's. `rates` gives what one of each other currency is worth in it, and
  there's one rate for the whole year.
- Every company but the `parent` has a `range`, in percent. It's a markup on `costs`, or a margin on
  `sales`.
- A company's `sales` and `costs` are those outside the group, and `invoices` has those inside it.
- A company may have a `currency` of its own. If it has none, it uses the group's.
- A credit note or a refund is a negative amount.
- A cost may have `on_behalf_of` and `via`, an invoice may have `recharge`, and the year may have a
  `minimum`. The rules below explain them.

### Options and exit codes

With no file, the command reads standard input. With `--json`, it prints every figure, with the
fields of [src/outcome.stet](src/outcome.stet):

    tmp/main --json < example/chain.json

It exits with 1 if something is wrong with the year, with 2 for a wrong option or a file that it
can't read, and with 3 if it couldn't write all its output.

### Calling the library

`true_up` takes a [`Year`](src/year.stet) and returns an [`Outcome`](src/outcome.stet). It fails with
a `Problem` that names what's wrong with the year, or with `TooLarge`. It reads and writes nothing.
Another Stet project adds it with `stet add THIS_FOLDER/src finance/intercompany`.

```stet
import finance/intercompany
import finance/intercompany/year { Year }

fn invoices_to_issue(year: Year) -> List<Text> {
  outcome = intercompany.true_up(year)
  outcome.corrections.map(each => "{each.seller} bills {each.buyer} {each.amount}")
}
```

[test/library.sh](test/library.sh) has a whole program that builds a year and calls it.

## The rules and their limits

This part gives the rules that most users need. A paragraph that starts in bold is a limit, where
the answer may not be the one that you'd expect. [NOTES.md](NOTES.md) numbers the rules that must
always hold, and has the finer ones.

### The words that they use

- A company's *base* is what its margin is a percentage of. That's its costs or its sales, as its
  range says, less its passed-through costs. A cost is *marked* if it's entered as passed through,
  and *ordinary* if it isn't.
- A *price invoice* is any invoice inside the group that isn't entered as a `recharge`.
- A buyer is a seller's *customer* if its price invoices from that seller add up to more than
  nothing. The seller is then its *supplier*.
- An *adjustment* is what it takes to bring one company within its range.
- A *price correction* is a customer's share of an adjustment. It's a *charge* if it raises the
  price, and a *credit* if it lowers it. A seller's invoices are *used up* once it has credited all
  that it can.
- A *balance*, or balancing invoice, is between a company and the parent. It settles the part of an
  adjustment that price corrections don't.
- A *recharge* bills on a cost that was paid on another company's behalf.
- A *circle* is a set of companies that bill each other, directly or through others. It never runs
  through the parent. A circle is *closed* if nothing that it bills goes to anyone else.

### Bringing a company within its range

Suppliers are adjusted before their customers. A company that's within its range, once its
suppliers' corrections have reached it, gets no adjustment. Any other is taken to the nearest edge
of its range, so to set a target, give a range with equal ends. A company whose base is nothing or
less has to break even. The parent's prices are never changed.

Customers share an adjustment by what each was billed, net of credit notes, in one price correction
each. None is credited more than it was billed. Whatever the customers don't bear is a balance,
which has no such limit. A company with a markup on costs bills or credits the parent for it, and
one with a margin on sales is billed or credited by the parent.

A price correction or a recharge is billed in the currency of the invoices that it corrects, if they
share one, and otherwise in the seller's. A balance is in the currency of the company that it
balances.

**A credit note to a buyer with no invoices that year falls on the other customers.** It lowers the
seller's sales, and only those that were billed share the adjustment that makes up for it. If the
credit note was for a passed-through refund, that refund is followed to the other customers, which
then mark up money that they never got. The buyer that did get it loses its own markup on as much.

**A year should be run again without its corrections entered as invoices.** Nothing marks an invoice
as a correction or a balance, so they'd count as prices. They could then call for further
corrections, and let a customer mark up part of a passed-through cost.

**One margin that's too large to state refuses the whole year,** and the message doesn't name the
company. Costs of 0.01 IDR with sales of 100 billion IDR are enough.

### A company that also sells outside the group

Its internal customers bear only their part of its adjustment. Take the price change that would
bring it within its range if they bore it all. Their part is in the proportion of what they were
billed to all its sales, inside and outside, to the nearest cent. The parent balances whatever then
keeps it from the nearest edge of its range.

So if Hosting billed Platform 300, sold 900 outside and earns 120 too much, it credits Platform 30 and
the parent 90. The rule goes for charges and credits, for both kinds of range, and for companies that
bill each other. Outside sales that add up to nothing or less count as none, and then the internal
customers bear it all.

### Passed-through costs

A passed-through cost is *followed* to the sisters that are billed for it. It's still passed through
there, so they don't mark it up either, and nor do their own customers. It's spread over all its
company's sales, inside and outside, in the same proportions as an adjustment. The parent's own
passed-through costs are followed too, up to what it billed.

**A passed-through cost that's billed to the parent in a price ends there.** If the parent is billed
1,000 for one and bills a sister 1,000, the sister marks that up. To avoid that, enter it as paid on
the sister's behalf, via the parent.

**A sister marks up most of the parent's own passed-through cost, if the parent sells mostly
outside.** Say that the parent has one of 1,000, bills a sister 1,000 and sells 9,000 outside. Only
100 is followed, so at 10% the sister earns 90 on the rest. To avoid that, enter it as paid on the
sister's behalf.

### Costs paid on another company's behalf

A cost is spread over all of a company's customers, unless it says whom it was paid for. In
[example/recharge.json](example/recharge.json), Hosting pays for a licence that only Platform uses,
and it's billed through the parent. So far Hosting has billed 2,400 of it, and Holding nothing:

```json
{ "amount": "3000 EUR", "passed_through": true, "on_behalf_of": "Platform", "via": ["Holding"] }
```
```json
{ "id": "R-1", "seller": "Hosting", "buyer": "Holding", "amount": "2400 EUR", "recharge": true }
```

The cost is due in full at each step, with no markup, so Hosting recharges Holding 600 and Holding
recharges Platform 3,000. Both show it as passed through, and their other customers pay none of it.
Platform treats it as its own outside cost: this one is marked, so it's followed to Platform's
customers, and an unmarked one would be an ordinary cost there. One that's for the parent counts as
unmarked, and ends there. [example/recharge.txt](example/recharge.txt) is the report.

A recharge isn't a price adjustment. It's due even from a company that's within its range, it comes
before ranges are tested, and a credit isn't limited by what was billed. A recharge invoice with no
cost behind it is credited in full. The outcome's `recharges` has what's due and what was billed for
each seller and buyer. Among its `corrections`, a recharge has no `adjusted` company.

**A cost that was for an outside customer is still spread** over all of its payer's customers, since
`on_behalf_of` can only name one of the group's companies. **So is one that its payer should mark
up,** since a recharge has no markup.

**Converting costs one by one can leave a recharge of a cent.** Two costs of 1,000.05 USD at 0.92,
which were already recharged in one invoice of 2,000.10 USD, get a further recharge of 0.01 USD.

**An invoice that's partly a price and partly a recharge has to be entered as two,** with different
numbers.

**The figures "before" show a cost as passed through even if it hasn't been recharged yet,** as they
do for any passed-through cost that's still to be billed. So a company that hasn't been billed for it
shows too small a base before its corrections, and may show no margin there. Its final figures aren't
affected.

### Circles

A circle's prices depend on each other, so they're solved together. The program goes round the
circle, and works out each company's change from the others', until the prices *come to rest*, which
means that none of them moves in a whole round. It follows the circle's passed-through costs in the
same way. If no workable prices are found, the circle is *unsolved*. Its companies then keep their
prices, the parent balances each of them, and the report says so.

**A nearly closed circle can get corrections far larger than its invoices,** with no warning. Little
leaves it, so a shortfall is marked up many times on its way round. Say that A and B are at 5%, with
costs of 1,000 each. If A billed B 10,000, and B billed A 9,050 and the parent 950, A bills B about
905,000 more.

**A passed-through cost may decide whether a circle is solved,** and so change a company's base and
its profit. The parent doesn't pay such a cost directly.

**Credits that feed on each other until they use up a company's invoices leave a circle unsolved.** If
A and B, both at 5%, bill only each other, A's excess of 12.75 would come back larger each time, until
every invoice was credited. So A credits the parent instead. A company that makes no credit feeds
nothing, whatever the top of its range. Nor does one whose invoices are used up anyway, by its own
excess or straight from its suppliers'.

**These circles stay unsolved too, though they have prices that would put everyone within range:**
- One whose only such prices are a knife edge, from which a change would grow each time round. A and B
  above would both be at 5% if they raised their prices by about 14%, though A earns too much.
- One that needs both a charge and a credit, if each sets the circle off by itself. Prices are sought
  with all the credits first, and then with all the charges first, and in no other order.
- One that uses up a company's invoices by an excess that reaches it through other companies, if the
  credits would grow as they went round. That counts as feeding, even if they needn't go round.
- One whose prices or passed-through costs take more than 10,000 rounds to come to rest. Larger
  amounts take more rounds.
- One that can only be solved by not following a refund of passed-through costs.

### Refunds of passed-through costs

A company has a *net refund* if its own passed-through costs and those that reach it add up to less
than nothing. That's followed to its internal customers as a cost is: in the same proportions, down
chains and round circles, whether or not the company needs a correction. It lowers their
passed-through costs, below nothing if need be, so it takes nothing from their margins.

A price correction credits no more than was billed, so it may be *cut short*, and the parent
balances the rest. The refund that's followed is then smaller by the amount cut off, down to
nothing. So if Hosting billed Platform 1,050 and has a refund of 2,000, only 1,050 comes off
Platform's passed-through costs.

**No net refund is passed on by the parent, by a circle that keeps its prices, or by a company in a
circle whose own credit would be cut short.** They *hold it back*, and the report doesn't say so.
Whatever they credit for it lowers their customers' base as any other credit would, and with it
their profit. The others in a solved circle pass theirs on, unless a refund that's held back cuts
their credit short too.

**A margin on sales leaves out the whole refund,** so its base rises by any part that the company's
own credits don't carry. A reseller at 2% that's credited a refund of 500 earns 10 more, unless its
outside sales show that it passed the 500 on. A company at 20% with costs of 100 and a refund of 500,
which could only credit 125, earns 100 and not 25.

**A refund is followed even if the supplier's range lets it keep the money.** Its customer then pays
the same with less of it passed through, and marks up the difference.

### Amounts that cancel out

Each amount is converted by itself, so amounts that cancel out in their own currency can leave a cent.
That cent stays in the figures, but nothing is shared out by it:
- A buyer isn't a seller's customer if their price invoices add up to nothing or less in each currency
  that they're in. It gets no share of an adjustment or of passed-through costs, and those invoices
  make no circle.
- A company's passed-through costs, with those paid on its behalf, pass nothing on if they add up to
  nothing in their own currency. The cent is an ordinary cost.

**A buyer that's left with any amount billed, however small, may bear a whole adjustment.** If it's its
seller's only customer, a cent is enough, even one that's left by a credit note in another currency.

### Corrections that are too small to issue

A year may have a minimum, such as `"minimum": "25 EUR"`, in the group's currency and not negative.
A price correction that's smaller is *waived*, or left out, whether it's a charge or a credit. Its
amount in the group's currency decides, and one of exactly the minimum is issued.

Shares are worked out as if there were no minimum, and a waived one goes to no other customer. The
parent balances whatever then keeps the supplier from the nearest edge of its range. A customer's
range is tested, and its own corrections are worked out, with only what's issued to it.

In [example/minimum.json](example/minimum.json), Hosting is 500 short, and its customers' shares are
460, 24 and 16. It bills Platform the 460 and the parent 40, and the other two have nothing to
correct. The outcome's `waived` has the 24 and the 16, which count in nobody's figures, and
[the report](example/minimum.txt) says how many there are, and in how many balancing invoices their
sellers settle with the parent instead.

**A smaller correction is still issued** if it's:
- a price correction between two companies of one circle, since their prices are solved together;
- a balancing invoice, since its company would otherwise end outside its range. So a supplier whose
  only correction is waived still has one small invoice, even if that correction was to the parent
  too;
- a recharge, since the cost would otherwise fall on a company that it wasn't for.

Passed-through costs are still followed to a customer whose correction is waived, apart from what only
that correction would have carried. A net refund is smaller by a waived credit, down to nothing, so
the customer earns no markup on a refund that it never got. A cost that's more than the customer was
billed is smaller by a waived charge, down to what it was billed.

**A customer marks up what it overpaid, if the credit for that is waived.** That holds even if the
credit comes from a refund that only lowers the supplier's passed-through costs, and leaves no net
refund.

**A waived charge for a passed-through cost can still lower the customer's base.** The cost is followed
as far as the customer's invoices go, so it earns less, though it's issued nothing.

**A passed-through cost or refund can take a correction across the minimum.** That decides whether
the rest of the correction reaches the customer, and so can change its base and its profit.

### Time and memory

A year of 2,000 companies and 500,000 invoices takes about 2 seconds and 400 MB. One with 200,000
recharged costs and as many recharge invoices takes less, and one that waives 500,000 corrections takes
about 500 MB.

**A circle that little or nothing leaves is slow.** It takes up to half a minute to give up on 500
companies with 50,000 invoices among them, and about two and a half minutes on 2,000 with 500,000.
Circles of that size with some outside sales have taken from 2 to 13 seconds. A circle is also
solved again each time that a held-back refund cuts another credit short. That takes about 3 seconds
if it happens in turn to each of 2,000 companies in a ring.

## What's proved, and what's only tested

In short, it's proved that every outcome adds up, that the group's total profit doesn't change, and
that every company but the parent ends within its range. It's proved that a company is only adjusted
if it would otherwise be out of its range, that no price correction credits more than was billed,
and that recharges settle exactly what's due. It's also proved that passed-through costs are
followed and kept out of each base, apart from the limits above.

It's only tested that prices change where they should, that a company stops at the nearest edge of
its range, and that the right circles are solved. Reading a year, refusing a faulty one and printing
the report are only tested too.

The rest of this part gives the details. The rules are numbered as in NOTES.md, and
[src/guarantees.stet](src/guarantees.stet) states exactly what's proved of them.

### Proved of every outcome

These points hold for every outcome that `true_up` returns, against the year that it was given.

#### Figures and ranges
- Each company is shown once, with its own range. It starts from the totals of its own sales, costs
  and invoices, each converted to the nearest cent. Every profit and margin follows from the figures
  beside it.
- Each correction is one company's income and another's expense, of the same amount in the group's
  currency. Nothing else changes anyone's sales or costs. Before and after, the profits add up to what
  the group sold outside less what it bought there (rule 1).
- Every company but the parent ends within its range, with passed-through costs left out of its base.
  One with no base breaks even. If a range holds no whole cent, the first cent above it counts (rule 2).
- A company is adjusted only if it would be out of its range after all recharges and the corrections
  made for other companies. It then corrects its own prices, or is balanced with the parent (rule 3).

#### Corrections
- A seller sends a buyer one price correction at most, and never credits more than it billed. That
  holds in the group's currency, and in the invoices' own if they share one (rule 5).
- It sends none to a buyer whose invoices add up to nothing or less in each of their currencies, and
  that buyer has no share of its passed-through costs (part of rule 9).
- A correction names the invoices that it corrects, and is billed in their currency if they share one.
  Otherwise it's in the adjusted company's, or for a recharge the seller's. The amount to bill is the
  booked amount converted, as far as rule 5 allows.
- Only a price correction that's under the minimum and isn't within a circle is waived, and no such
  correction is issued. A waived one changes nobody's sales or costs, and the three points above hold
  for it too.

#### Recharges
- Between any seller and buyer, the recharge invoices and at most one recharge add up to exactly what's
  due, in the group's currency. No recharge is for nothing, and the totals in `recharges` are right
  (rule 8).
- After recharges, each company has the sales and costs that it would have if every cost had been
  listed by the company that it's for. A cost that it only bills on is added to its sales, its costs
  and its passed-through costs alike (part of rule 7).

#### Passed-through costs (part of rule 4)

Here a recharged cost belongs to the company that it's for, and is unmarked if that's the parent. So
are marked costs that add up to nothing in their own currency.
"Their part" is the internal customers' part, as given above for a company that also sells outside.
- A company's passed-through costs are its own marked costs, plus its share of what its suppliers pass
  on, down chains and round circles. The parent has only its own. A waived correction makes a share
  smaller just as described above.
- A supplier passes on to its customers their part of those costs. The parent passes on no more than
  it billed.
- A circle that isn't solved keeps its prices. A company that keeps its prices in any circle may stop
  at what it billed, and in an unsolved one it never goes beyond that. It passes on more than their
  part only if the 10,000 rounds ran out.
- Outside a circle, a supplier passes on their part of a net refund. It passes on less only if it has
  credited all that it billed, counting waived credits. In a circle it passes on their part or nothing.
  The parent and an unsolved circle pass on no net refund.
- A price change is shared among a supplier's customers as its passed-through costs are. Together they
  then pay what it passes on, plus their part of its other costs with a markup that's within its range,
  to within two cents. This counts its waived corrections as if they were issued, and anything that it
  credited a buyer beyond its invoices as a cost.
- That last point has two exceptions. If a supplier's other costs add up to a refund, its customers may
  still pay all that it passes on. If it's in a circle and holds a refund back, they may pay less.

### Proved of single steps

These points are proved of one step of the work, and not of the whole year.
- The customers' shares of an adjustment add up to it exactly.
- When a circle comes to rest, each company's price change is just the one that it needs, given the
  others'. The same goes for the costs that it passes on.
- A company that has billed a passed-through cost at exactly its amount is as far from its range as it
  would be without that cost.
- If an unbilled passed-through cost leaves a supplier out of its range, it adds at most a cent to what
  that supplier's customers together can mark up. This is for one supplier that has no net refund,
  before anything is waived. With a minimum, or in a circle, such a cost can add more.
- A customer whose correction is waived still has its share of passed-through costs kept out of its
  base, up to what it was billed. If a refund is still followed to it despite a waived credit, it has
  no more to mark up than if the credit had been issued.

### Checked on every call

The program checks that suppliers are worked out before their customers, apart from the parent, and
each company just once. The proofs of rules 3 and 4 rely on that order, and the program stops rather
than use a wrong one.

### Where the proofs stop

- They say nothing of a year that's refused, and don't rule out a panic.
- They don't say that a price has to change, or where in its range a company ends. They'd hold if the
  parent balanced everything, or if a supplier with a wide range used the room in it to mark up a
  passed-through cost.
- They take the outcome's word for which companies form a circle, and whether it's solved.
- "Billed" means the total of a seller's price invoices to a buyer, each converted by itself. So where
  only some of a customer's invoices cancel out, the cent that they leave counts as billed.

### Only tested

The points below are tested by worked cases, on random groups in up to three currencies, and against
two separate models. One of those models is exact, and covers circles that have no solution too.
- A year is read with each currency's decimal places, only a faulty one is refused, and the outcome
  is printed as it should be.
- The right companies form a circle, the right circles are solved, and suppliers' corrections come
  first. Circles that are built around one correction are solved, and so are those whose unreached
  tops are raised.
- Every price correction, balancing invoice, final profit and final margin is just what it is in the
  year in which each company listed its own costs (rule 7). The proofs cover the figures that those
  are worked out from, but don't compare the two outcomes.
- Recharges come first, by seller and then buyer, and `recharges` has just the pairs that it should,
  in that order.
- `waived` has every correction that was left out, in the order that they'd have had, and none for a
  company that's within its range.
- Prices change where they should, and a company stops at the nearest edge of its range.
- Internal customers bear just their part of an adjustment, each close to its proportion, and the
  parent bears the rest.
- A company in a circle holds a refund back just where the limits above say, and a refund that's cut
  short is smaller by exactly the amount cut off.
- Where the rounds run out, a circle's companies pass on at most 0.01% of what it billed beyond
  their customers' part of what they have, and no more goes round a circle than has to.
- No more passed-through cost reaches a company than it paid its suppliers, beyond rounding. This
  leaves out years with a credit note, or a refund of a cost that isn't passed through.
- Adding a passed-through cost to a year raises nobody's base by more than rounding. This leaves out
  years in which a circle holds a refund back, and a cost that decides whether a circle comes to
  rest. Rounding can reach some tens of cents in a circle that little leaves, and hundreds if hardly
  any does.
- Adding a refund moves nobody's base by more than rounding, where ranges have no width and no
  circle holds it back. This leaves out a margin on sales at a company that sells outside, or has
  credited all that it billed.
- Costs that cancel out give the same outcome whether or not they're marked. Invoices that cancel
  out, between a pair with no others, make no circle and move no profit by more than rounding (rule
  9). That last test leaves out a minimum, refunds and nearly closed circles, where any cent can
  decide what happens.
- The order of the input changes no amount (rule 6).

The tests of how far a passed-through cost or refund reaches, and of what it does to a base, use years
without recharges, and those of what it does to a base have no minimum. The exact model and the test
of rule 7 cover years with both.
