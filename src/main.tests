// These tests run the real main on a simulated machine.
import server/scenarios { CommandResult, run_command, start_command }
import ./outcome { Outcome }

const readme: Str = embed "../README.md"
const chain: Str = embed "../example/chain.json"
const chain_report: Str = embed "../example/chain.txt"
const example: Str = embed "../example/year.json"
const example_report: Str = embed "../example/report.txt"
const recharge: Str = embed "../example/recharge.json"
const recharge_report: Str = embed "../example/recharge.txt"
const minimum: Str = embed "../example/minimum.json"
const minimum_report: Str = embed "../example/minimum.txt"

fn with_tool(scene: fn()) {
  scenarios.run(main, autostart: false, files: [("year.json", example)], scene)
}

test "the example in README.md runs as it's shown" with scenarios {
  expect readme.contains(chain) and readme.contains(chain_report)
  with_tool(() => {
    expect run_command("", input: chain) == CommandResult { stdout: chain_report }
  })
}

test "the report of a year with a circle and several currencies" with scenarios {
  with_tool(() => {
    expect run_command("year.json") == CommandResult { stdout: example_report }
  })
}

test "the report of a year with recharges" with scenarios {
  with_tool(() => {
    expect run_command("", input: recharge) == CommandResult { stdout: recharge_report }
  })
}

test "the report of a year with a minimum" with scenarios {
  with_tool(() => {
    expect run_command("", input: minimum) == CommandResult { stdout: minimum_report }
  })
}

test "a minimum that waives nothing leaves the report as it is" with scenarios {
  input =
    example.replace(`"rates"`, each(`"minimum": "0 EUR", "rates"`, `"minimum": "25 EUR", "rates"`))
  with_tool(() => {
    expect run_command("", input) == CommandResult { stdout: example_report }
  })
}

test "recharges are written as JSON, and an outcome without that field still reads" {
  outcome = intercompany.true_up(json.decode_strict<Year>(recharge))
  expect json.encode(outcome)
    .contains(`{"seller":"Hosting","buyer":"Holding","due":"3000.00 EUR","billed":"2400.00 EUR"}`)
  expect json.encode(outcome).contains(
    `{"seller":"Hosting","buyer":"Holding","reason":"recharge","amount":"600.00 EUR","group_amount":"600.00 EUR","corrects":["R-1"]}`
  )
  expect json.decode<Outcome>(json.encode(outcome)) == outcome
  expect json.decode<Outcome>(
    `{"currency":"EUR","companies":[],"corrections":[],"circles":[]}`
  ).recharges == []
}

test "waived corrections are written as JSON, even if there are none" {
  var year = json.decode_strict<Year>(example)
  expect json.encode(intercompany.true_up(year)).ends_with(`"waived":[]}`)

  year = json.decode_strict<Year>(example.replace(`"rates"`, `"minimum": "20000 EUR", "rates"`))
  expect json.encode(intercompany.true_up(year)).ends_with(
    `"waived":[{"seller":"Hosting","buyer":"Support","reason":"price","adjusted":"Hosting","amount":"16683.22 USD","group_amount":"15348.56 EUR","corrects":["H-3"]}]}`
  )
}

test "a year is read from a file or standard input, and its outcome is written as JSON"
    with scenarios {
  with_tool(() => {
    run = run_command("--json year.json")
    expect run_command("--json", input: example) == run
    expect json.decode<Outcome>(run.stdout) == intercompany.true_up(json.decode<Year>(example))
  })
}

test "a mistake in the year is named, and nothing is printed" with scenarios {
  (right, wrong, message) = each(
    (
      "passed_through",
      "pass_through",
      `"companies[1].costs[1]": line 10: pass_through isn't allowed here. Did you mean passed_through?`,
    ),
    (
      "400000 EUR",
      "400000.001 EUR",
      `"companies[3].costs[0].amount": must be an amount such as "1200.50 EUR", of at most 10^18 cents or the like, and no more decimal places than its currency has`,
    ),
    (`"low": 5,`, `"low": 9,`, `"companies[1].range": low must not be above high`),
    (`"low": 5,`, `"low": -100,`, `"companies[1].range": low must be above -100`),
    (`"high": 4`, `"high": 100`, `"companies[4].range": a margin on sales must be below 100`),
    ("0.92", "0", `"rates.*, line 4": must be above 0`),
    (`"USD"`, `"GBP"`, "there's no exchange rate for USD"),
    (`"INR"`, `"USD"`, `"rates.*, line 4": appears twice`),
    (`"H-2"`, `"H-1"`, "Hosting has two invoices numbered H-1"),
    (`"400000 EUR"`, `"1e16 EUR"`, "an amount, a total or a margin is too large to work with"),
    (`"rates"`, `"minimum": "-1 EUR", "rates"`, "the minimum can't be negative"),
    (
      `"rates"`,
      `"minimum": "25 USD", "rates"`,
      "the minimum must be in the group's currency, and not in USD",
    ),
  )
  with_tool(() => {
    expect run_command("", input: example.replace(right, wrong))
      == CommandResult { exit_code: 1, stderr: "true-up: {message}\n" }
  })
}

test "a missing file or a wrong option exits with 2" with scenarios {
  with_tool(() => {
    expect run_command("x")
      == CommandResult { exit_code: 2, stderr: "true-up: \"x\": no such file or folder\n" }
    expect run_command("--wrong").exit_code == 2
    expect run_command("--help").stdout.contains("usage")
  })
}

test "a reader that goes away ends the tool with 141" with scenarios {
  with_tool(() => {
    process = start_command("year.json")
    process.close_output()
    expect process.wait_for_exit(1m) == 141
  })
}
