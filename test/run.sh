#!/bin/sh
# Tests the output and exit codes of the built program, $PROGRAM. It runs in an empty folder.
set -eu

# Runs a command, saves what it prints in the files out and err, and checks its exit code.
expect_exit() {
  expected_code=$1
  shift
  code=0
  "$@" > out 2> err || code=$?
  if [ "$code" != "$expected_code" ]; then
    echo "$*: expected exit code $expected_code, but got $code: $(cat err)"
    exit 1
  fi
}

expect_text() {
  grep -qF -- "$2" "$1" || { echo "expected '$2' in $1, but got: $(cat "$1")"; exit 1; }
}

cat > year.json <<'END'
{
  "currency": "EUR",
  "parent": "Holding",
  "companies": [
    { "name": "Holding" },
    { "name": "Hosting", "range": { "on": "costs", "low": 5, "high": 8 }, "costs": [{ "amount": "1000 EUR" }] }
  ],
  "invoices": [{ "id": "H-1", "seller": "Hosting", "buyer": "Holding", "amount": "900 EUR" }]
}
END
expect_exit 0 "$PROGRAM" year.json
expect_text out 'Hosting  Holding  150.00 EUR'
expect_exit 0 "$PROGRAM" --json year.json
expect_text out '"group_amount": "150.00 EUR"'

expect_exit 3 sh -c '"$PROGRAM" year.json > /dev/full'
head -n 1 err | grep -q '^true-up: the output is incomplete' \
  || { echo "with a full disk, it said: $(cat err)"; exit 1; }

echo '{}' > empty.json
expect_exit 1 "$PROGRAM" empty.json
expect_text err currency

expect_exit 2 "$PROGRAM" missing
expect_text err 'no such file or folder'

expect_exit 0 "$PROGRAM" --help
expect_text out usage
