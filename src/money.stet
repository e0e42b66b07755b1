// Amounts of money, and their conversion to and from the group's currency.
pub module

must only panic explicitly

import decimal
import messages

// A count of a currency's smallest unit, such as cents. The bound is the largest power of ten at
// which a few of them can be added in an Int.
pub type Units = Int where -max_units <= it <= max_units
pub const max_units = 1_000_000_000_000_000_000

// An amount or a total didn't fit in Units.
pub data TooLarge {}

pub TooLarge is Shown {
  fn text(self) -> Text { "an amount, a total or a margin is too large to work with" }
}

internal fn fit(amount: i128) -> Units {
  claim fails == not (-max_units <= amount <= max_units)
  claim if succeeds { result == amount }

  Units.of(amount) else fail TooLarge {}
}

// A code of ISO 4217, such as EUR.
pub type Currency = Text where is_code(it), "must be three capital letters, such as EUR"

fn is_code(text: Str) -> Bool {
  text.size == 3 and text.bytes.all(letter => letter is 'A'..='Z')
}

type Places = Int where 0 <= it <= 4

// How many digits the currency has after the point.
fn places(currency: Currency) -> Places {
  digits = messages.decimal_places(currency)
  if digits > 4 {
    panic("no currency of ISO 4217 has more than four decimal places")
  }

  digits
}

// As text, this is a number, a space and a currency, as in "1200.50 EUR".
pub data Money { units: Units, currency: Currency }

pub fn Money.number(self) -> Text { decimal.text(@units, places(@currency)) }

pub Money is Shown, FromText {
  misfit = `must be an amount such as "1200.50 EUR", of at most 10^18 cents or the like, and no more decimal places than its currency has`

  fn text(self) -> Text { "{@number()} {@currency}" }

  fn read(text: Str) -> Money? {
    (number, code) = text.cut(' ')
    currency = try Currency.of(Text(try code))

    // Even a zero too many is refused, since "400.000 EUR" may well mean 400,000.
    if has_more_places(number, places(currency)) { return none }
    Money { units: try Units.of(try decimal.read(number, places(currency))), currency }
  }
}

// An exponent moves the point, so 1.234e3 has no decimal places.
fn has_more_places(number: Str, allowed: Places) -> Bool {
  (digits, exponent) = number.cut(if number.has('E') { 'E' } else { 'e' })
  (_, fraction) = digits.cut('.')
  (fraction?.size else 0) - allowed > (exponent?.to_int() else 0)
}

// What the amounts add up to in each currency that they're in, with no conversion.
internal fn totals(amounts: [Money]) -> Map<Currency, i128> {
  claim every amount in amounts { result.has(amount.currency) }
  claim every currency, total in result {
    total == total_in(amounts, currency) and any amount in amounts { amount.currency == currency }
  }

  var totals = Map<Currency, i128>()
  for amount in amounts { totals.get_or_insert(amount.currency, 0) += amount.units }

  totals
}

internal spec fn total_in(amounts: [Money], currency: Currency) -> Int {
  amounts.sum(amount => if amount.currency == currency { amount.units } else { 0 })
}

pub type TwelvePlaces = Decimal(12)

// What one of a currency is worth in the group's currency.
pub type Rate = TwelvePlaces where it > 0, "must be above 0"

// Converts to the group's currency, to the nearest unit.
internal fn to_group(amount: Money, rate: Rate, group_currency: Currency) -> Units {
  claim if succeeds { result == exact_to_group(amount, rate.units, group_currency) }

  scaled(amount.units, rate.units, rate_scale(amount.currency, group_currency))
}

// Converts from the group's currency to `currency`, to the nearest unit.
internal fn from_group(amount: Money, rate: Rate, currency: Currency) -> Money {
  claim if succeeds {
    result.currency == currency and result.units == exact_from_group(amount, rate.units, currency)
  }

  Money { units: scaled(amount.units, rate_scale(currency, amount.currency), rate.units), currency }
}

fn scaled(units: Units, multiplier: Int, divisor: Int) -> Units {
  require divisor > 0

  claim if succeeds { result == half_to_even(units * multiplier, divisor) }

  fit(units.mul_div(multiplier, divisor, :half_even) else fail TooLarge {})
}

// A unit of `currency` is worth `rate.units / rate_scale(…)` units of the group's currency.
fn rate_scale(currency: Currency, group_currency: Currency) -> Int {
  claim result == exact_scale(currency, group_currency) and result > 0

  10.checked_pow(12 + places(currency) - places(group_currency)) else panic("10^16 fits in an Int")
}

// The conversions that claims go by, in exact arithmetic. A rate is in units of 10^-12.
internal spec fn exact_to_group(amount: Money, rate: Int, group_currency: Currency) -> Int {
  opaque
  half_to_even(amount.units * rate, exact_scale(amount.currency, group_currency))
}

internal spec fn exact_from_group(amount: Money, rate: Int, currency: Currency) -> Int {
  opaque
  half_to_even(amount.units * exact_scale(currency, amount.currency), rate)
}

spec fn exact_scale(currency: Currency, group_currency: Currency) -> Int {
  exponent = 12 + messages.decimal_places(currency) - messages.decimal_places(group_currency)
  10.power(max(exponent, 0))
}

spec fn half_to_even(numerator: Int, denominator: Int) -> Int {
  opaque
  if denominator <= 0 { return 0 }
  below = numerator.floor_div(denominator)
  twice_rest = 2 * (numerator - below * denominator)
  goes_up = twice_rest > denominator or (twice_rest == denominator and below.floor_mod(2) == 1)
  if goes_up { below + 1 } else { below }
}
