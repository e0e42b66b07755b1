fn parse(text: Str) -> Money { Money.read(text) else panic("a test's amounts are valid") }

test "an amount is read with its currency's decimal places" {
  expect parse("1200.5 EUR") == Money { units: 120_050, currency: "EUR" }
  expect parse("-1200 JPY") == Money { units: -1200, currency: "JPY" }
  expect parse("1.234 KWD") == Money { units: 1234, currency: "KWD" }
}

test "an amount is refused rather than rounded or guessed at" {
  text = each("1.005 EUR", "1.5 JPY", "12", "12 eur", "12 EURO", "1,200 EUR", "", "2e16 EUR")
  expect Money.read(text) is none
}

test "a point between thousands isn't taken for a decimal point" {
  expect Money.read(each("400.000 EUR", "50.000 JPY")) is none
}

test "an amount is read just if its currency has that many places, whatever its digits" (
  whole: i32,
  digits: u32,
) {
  (currency, allowed) = each(("JPY", 0), ("EUR", 2), ("KWD", 3), ("CLF", 4))
  (exponent, shift) = each(("", 0), ("e2", 2), ("E-1", -1))
  written = each(1..=6)
  fraction = (Int(digits) * each(1, 10, 1_000_000) % 10.pow(written)).zero_pad(written)
  is_read = Money.read("{whole}.{fraction}{exponent} {currency}") is not none
  expect is_read == (written - shift <= allowed)
}

test "an amount reads back from its text" (units: Units) {
  amount = Money { units, currency: each("EUR", "JPY", "KWD", "CLF") }
  expect Money.read("{amount}") == amount
}

test "conversion allows for each currency's decimal places" {
  expect to_group(parse("1000 JPY"), 0.0061, "EUR") == 610
  expect to_group(parse("1.000 KWD"), 3.01, "EUR") == 301
  expect to_group(parse("10.00 EUR"), 163.5, "JPY") == 1635
  expect from_group(parse("6.10 EUR"), 0.0061, "JPY") == parse("1000 JPY")
  expect from_group(parse("1635 JPY"), 163.5, "EUR") == parse("10.00 EUR")
}

test "half a cent goes to the even one, so a credit note cancels its invoice" {
  expect to_group(parse("0.01 USD"), 0.5, "EUR") == 0
  expect to_group(parse("0.03 USD"), 0.5, "EUR") == 2
  expect to_group(parse("-0.03 USD"), 0.5, "EUR") == -2
}

test "a conversion that overflows is refused" {
  expect to_group(parse("1e16 USD"), each(2, 1000), "EUR") fails TooLarge {}
  expect from_group(parse("1e16 EUR"), each(0.5, 0.001), "USD") fails TooLarge {}
}
