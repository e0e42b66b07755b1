# true-up

Sister companies bill each other all year at budgeted prices, but each is meant to end within an
agreed profit range. This library, and the command that drives it, works out the correcting invoices
that get them there. It adjusts suppliers before their customers, solves together any companies that
bill each other, and leaves the remainder with the parent. NOTES.md has the rules in detail.

## A company that also sells outside the group

Its internal customers bear only their part of its adjustment. Take the price change that would bring
it within its range if they bore it all. Their part is in the proportion of what they were billed to
all its sales, inside and outside, to the nearest cent. Its passed-through costs are spread in the
same proportion. The parent balances whatever then keeps it from the nearest edge of its range.

So if Hosting billed Platform 300, sold 900 outside and earns 120 too much, it credits Platform 30 and
the parent 90. The rule goes for charges and credits, for both kinds of range, and for companies that
bill each other. Outside sales that add up to nothing or less count as none, and then the internal
customers bear it all.

**The program can't tell which customers a cost was really for,** since the input doesn't say. A cost
that was all for one customer, inside the group or outside it, is still spread over all of them.

## The command

    stet build
    tmp/main example/year.json
    tmp/main --json < example/year.json

The first form prints the corrections and each company's margin as tables, as in
[example/report.txt](example/report.txt). With `--json` it prints every figure, with the fields of
[src/outcome.stet](src/outcome.stet). It exits with 1 if something is wrong with the year, 2 for a
wrong option or a file that it can't read, and 3 if it couldn't write all its output.

A year is written like this:

```json
{
  "currency": "EUR",
  "parent": "Holding",
  "rates": { "USD": 0.8 },
  "companies": [
    { "name": "Holding", "sales": ["5000 EUR"] },
    {
      "name": "Hosting",
      "currency": "USD",
      "range": { "on": "costs", "low": 5, "high": 8 },
      "costs": [{ "amount": "1000 USD" }, { "amount": "500 USD", "passed_through": true }]
    }
  ],
  "invoices": [{ "id": "H-1", "seller": "Hosting", "buyer": "Holding", "amount": "1400 USD" }]
}
```

Hosting should have billed its 1,000 USD plus 5%, and the 500 USD at cost, so it bills 150 USD more.

- `rates` gives what one of each other currency is worth in the group's `currency`.
- Every company but the parent has a `range`, in percent: a markup on `costs`, or a margin on `sales`.
- A company's `sales` and `costs` are those outside the group. `invoices` has those inside it.
- A credit note or a refund is a negative amount.

## The library

`true_up` takes a [`Year`](src/year.stet) and returns an [`Outcome`](src/outcome.stet). It fails with
a `Problem` that names what's wrong with the year, or with `TooLarge`. It reads and writes nothing.

```stet
import ./intercompany
import ./year { Year }

fn invoices_to_issue(year: Year) -> List<Text> {
  outcome = intercompany.true_up(year)
  outcome.corrections.map(each => "{each.seller} bills {each.buyer} {each.amount}")
}
```

## How sure you can be

**Proved,** for any year that isn't refused:
- The companies' profits add up to the same total after the corrections as before.
- Wherever the outcome shows a company's range, its closing figures are within it. If a range
  holds no whole cent, the first cent above it counts.
- In the ledger behind the outcome, every correction is its seller's income and its buyer's expense,
  of one amount in the group's currency, and nothing else changes anyone's books.

**Proved** of single steps:
- The customers' shares of an adjustment add up to it exactly.
- No price change is asked of a company whose books are within its range.
- For one company, a cost that's marked as passed through adds exactly its own amount to what it has
  to bill.
- If such a cost leaves a supplier out of its range, it adds at most a cent to what its internal
  customers together pay beyond their passed-through part, whether or not it sells outside. This
  leaves out a supplier whose passed-through costs add up to a refund. Sharing those amounts among
  the customers, and following them down a chain or round a circle, is only tested.

**Checked on every call:** a company is adjusted only if it would otherwise end out of its range. The
program stops rather than return such a correction.

**Only tested,** by worked cases, on random groups, and against a separate model:
- reading a year, refusing only a faulty one, converting currencies and adding up the opening figures;
- turning the ledger into named invoices, ranges and margins, and printing them;
- that suppliers go first, circles are solved, and a company stops at the nearest edge of its range;
- that internal customers bear just their part of an adjustment, and the parent the rest;
- that no price correction credits a customer more than it was billed;
- that the order of the input changes no amount.

A year of 2,000 companies and 500,000 invoices takes about 2 seconds and 400 MB. A circle that can't
be solved is the slow case: it takes about half a minute to give up on 500 companies with 50,000
invoices among them.
