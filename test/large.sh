#!/bin/sh
# Runs large years through the built program, $PROGRAM. It runs in an empty folder.
set -eu

# Prints a year in which each of $1 companies has costs of $2 and aims at a markup of exactly $3%.
# Each also has passed-through costs of $4, if that's given. The invoices are read as lines of
# "seller buyer amount", where the parent is company 0.
year() {
  awk -v companies="$1" -v costs="$2" -v markup="$3" -v passed="${4:-0}" 'BEGIN {
    printf "{\"currency\": \"EUR\", \"parent\": \"C0\", \"companies\": [{\"name\": \"C0\"}"
    for (at = 1; at <= companies; at++) {
      printf ",\n{\"name\": \"C%d\", \"costs\": [{\"amount\": \"%d EUR\"}", at, costs
      printf ", {\"amount\": \"%d EUR\", \"passed_through\": true}],", passed
      printf " \"range\": {\"on\": \"costs\", \"low\": %d, \"high\": %d}}", markup, markup
    }
    printf "],\n\"invoices\": ["
  }
  {
    if (NR > 1) printf ",\n"
    printf "{\"id\": \"%d\", \"seller\": \"C%d\", \"buyer\": \"C%d\", \"amount\": \"%d EUR\"}", NR, $1, $2, $3
  }
  END { print "]}" }'
}

expect_lines() {
  count=$(grep -c -- "$2" out || true)
  [ "$count" = "$1" ] || { echo "expected $1 lines with '$2', but got $count"; exit 1; }
}

# In cents, after the corrections.
parents_profit() { awk '$2 == "parent" { gsub(/[,.]/, "", $6); print $6 }' out; }

# 2,000 companies in one circle, with 500,000 invoices. All of them get there by their prices.
awk 'BEGIN {
  for (seller = 1; seller <= 2000; seller++) {
    for (step = 1; step <= 150; step++) print seller, (seller + step * 7) % 2000 + 1, 100 + seller
    for (step = 1; step <= 100; step++) print seller, 0, 1000
  }
}' > invoices
year 2000 900000 5 < invoices | "$PROGRAM" > out
expect_lines 2000 ' on costs .* 5\.0000%$'
expect_lines 1 '^Solved together'
expect_lines 0 balancing

# The same, with a refund for each of them to pass on. The parent gets all of it by their prices,
# and less than a euro a company of rounding.
without=$(parents_profit)
year 2000 900000 5 -1000 < invoices | "$PROGRAM" > out
expect_lines 2000 ' on costs .* 5\.0000%$'
expect_lines 0 balancing
error=$(($(parents_profit) - without - 2000 * 1000 * 100))
[ "${error#-}" -lt 200000 ] || { echo "the refunds moved margins by $error cents"; exit 1; }

# 500,000 invoices again, from 1,000 suppliers that are 1 EUR short on each, with a minimum. Each
# supplier's corrections are all waived, and the parent balances it.
awk 'BEGIN {
  for (seller = 1; seller <= 1000; seller++) {
    for (buyer = 1001; buyer <= 1500; buyer++) print seller, buyer, 20
  }
}' | year 1500 10000 5 | sed '1s/^{/{"minimum": "1.01 EUR", /' | "$PROGRAM" > out
expect_lines 1500 ' on costs .* 5\.0000%$'
expect_lines 1 '^Waived: 500,000 corrections'
expect_lines 1 '^Settled with the parent instead, in 1,000 balancing invoices$'
expect_lines 1000 ' 500\.00  balancing'
expect_lines 1 invoice

# A chain of 100,000 companies, whose last bills the parent for the costs of them all.
awk 'BEGIN { for (seller = 1; seller <= 100000; seller++) print seller, (seller + 1) % 100001, 1 }' \
  | year 100000 10 0 | "$PROGRAM" > out
expect_lines 100000 ' on costs .* 0\.0000%$'
expect_lines 1 '^C100000  *C0  *999,999\.00 EUR'

# A circle that can't be solved is the slowest kind of year for its size. Here 100 companies bill only
# each other, so that their prices rise for all the rounds.
awk 'BEGIN {
  for (seller = 1; seller <= 100; seller++) {
    for (step = 0; step < 20; step++) print seller, (seller + step) % 100 + 1, 100
  }
}' | year 100 1000 0 | "$PROGRAM" > out
expect_lines 1 '^Prices kept'
expect_lines 100 ' 1,000\.00  balancing'

# A larger circle that can't be solved: 500 companies with 50,000 invoices, which each earn a little
# too much. Their credits would feed on each other, whether credits or charges are worked out first.
awk 'BEGIN {
  for (seller = 1; seller <= 500; seller++) {
    for (step = 0; step < 100; step++) print seller, (seller + step) % 500 + 1, 105
  }
}' | year 500 -600 5 | "$PROGRAM" > out
expect_lines 1 '^Prices kept'
expect_lines 500 ' -105\.00  balancing'

# 2,000 companies that each pay 100 costs for others, billed through the parent and a sister, with
# 200,000 recharge invoices. Everyone bears as much as it pays, so only recharges are needed.
awk 'BEGIN {
  printf "{\"currency\": \"EUR\", \"parent\": \"C0\", \"companies\": [{\"name\": \"C0\"}"
  for (at = 1; at <= 2000; at++) {
    printf ",\n{\"name\": \"C%d\", \"sales\": [\"1050 EUR\"], \"costs\": [", at
    for (step = 1; step <= 100; step++) {
      if (step > 1) printf ",\n"
      printf "{\"amount\": \"10 EUR\", \"on_behalf_of\": \"C%d\",", (at + 2 * step) % 2000 + 1
      printf " \"via\": [\"C0\", \"C%d\"]}", (at + step) % 2000 + 1
    }
    printf "], \"range\": {\"on\": \"costs\", \"low\": 5, \"high\": 5}}"
  }
  printf "],\n\"invoices\": ["
  for (id = 0; id < 200000; id++) {
    if (id > 0) printf ",\n"
    printf "{\"id\": \"%d\", \"seller\": \"C%d\", \"buyer\": \"C0\",", id, id % 2000 + 1
    printf " \"amount\": \"4 EUR\", \"recharge\": true}"
  }
  print "]}"
}' | "$PROGRAM" > out
expect_lines 2000 ' on costs .* 50\.00  *5\.0000%$'
expect_lines 2000 ' 600\.00  recharge, 100 invoices$'
expect_lines 2000 '^C0 .* 1,000\.00  recharge$'
expect_lines 200000 ' 10\.00  recharge$'
expect_lines 0 balancing
