// An outcome as tables for people to read.
import printf
import unicode
import ./margins { Percent, Range }
import ./money { Money }
import ./outcome { Correction, Outcome }

// `minimum` is that of the outcome's year.
pub fn text(outcome: Outcome, minimum: Money? = none) -> Text {
  var sections: List<Text> = [corrections_table(outcome)]
  if not outcome.waived.is_empty() {
    sections.push(waived_note(outcome, minimum else panic("only a minimum waives corrections")))
  }

  if not outcome.recharges.is_empty() { sections.push(recharges_table(outcome)) }
  sections.push(margins_table(outcome))
  sections.append(circle_notes(outcome))
  sections.join("\n")
}

fn corrections_table(outcome: Outcome) -> Text {
  if outcome.corrections.is_empty() { return "Every company is within its range.\n" }

  var rows: List<List<Text>> = [["Seller", "Buyer", "Correction", "In {outcome.currency}", "For"]]
  for correction in outcome.corrections {
    rows.push([
      correction.seller,
      correction.buyer,
      "{number(correction.amount)} {correction.amount.currency}",
      number(correction.group_amount),
      purpose(correction),
    ])
  }

  unicode.format_table(rows, [:left, :left, :right, :right])
}

fn purpose(correction: Correction) -> Text {
  match correction.reason {
    :recharge if correction.corrects.is_empty() => "recharge"
    :recharge => "recharge, {invoices_text(correction.corrects)}"
    :price => invoices_text(correction.corrects)
    :balance => "balancing {correction.adjusted else panic("a balance is for a company")}"
  }
}

fn invoices_text(ids: [Text]) -> Text {
  if ids is [only] { "invoice {only}" } else { "{ids.size} invoices" }
}

fn waived_note(outcome: Outcome, minimum: Money) -> Text {
  sellers = Set.of(outcome.waived.map(each => each.seller))
  balances = outcome.corrections.count(each => {
    each.reason == :balance and each.adjusted is some(company) and sellers.has(company)
  })

  count = outcome.waived.size.with_noun("correction", "corrections")
  invoices = balances.with_noun("balancing invoice", "balancing invoices")
  "Waived: {count} smaller than the minimum of {number(minimum)} {minimum.currency}\n"
    + "Settled with the parent instead, in {invoices}\n"
}

fn recharges_table(outcome: Outcome) -> Text {
  currency = outcome.currency
  var rows: List<List<Text>> = [["Recharged by", "To", "Due in {currency}", "Billed in {currency}"]]
  for recharge in outcome.recharges {
    rows.push([recharge.seller, recharge.buyer, number(recharge.due), number(recharge.billed)])
  }

  unicode.format_table(rows, [:left, :left, :right, :right])
}

fn margins_table(outcome: Outcome) -> Text {
  var rows: List<List<Text>> = [
    ["Company", "Range", "Profit before", "Margin", "After others", "Profit after", "Margin"],
  ]
  for company in outcome.companies {
    rows.push([
      company.name,
      range_text(company.range),
      number(company.before.profit),
      margin_text(company.before.margin),
      margin_text(company.before_own.margin),
      number(company.after.profit),
      margin_text(company.after.margin),
    ])
  }

  unicode.format_table(rows, [:left, :left, :right, :right, :right, :right, :right])
}

fn circle_notes(outcome: Outcome) -> List<Text> {
  outcome.circles.map(circle => {
    names = printf.replace_control_chars(circle.companies.join(", "))
    if circle.is_solved {
      "Solved together: {names}\n"
    } else {
      "Prices kept, since no workable prices were found for this circle: {names}\n"
    }
  })
}

fn number(amount: Money) -> Text { amount.number().with_commas() }

fn range_text(agreed: Range?) -> Text {
  range = agreed else return "parent"
  low = range.low.text().without_trailing_zeros()
  "{low}% to {range.high.text().without_trailing_zeros()}% on {range.on}"
}

fn margin_text(margin: Percent?) -> Text {
  if margin is some(percent) { "{percent}%" } else { "-" }
}
