// Exact amounts of money, and how people write them.

pub type Usd = Decimal(2)
pub type Amount = Usd where it >= 0

// Reads an amount as a spreadsheet shows it, such as 1200, 1200.5 or $1,200.50. Commas have to
// separate thousands, so that 12,50 isn't taken for 1250.
pub fn parse(text: Str) -> Amount? {
  (whole, fraction) = text.trim_prefix("$").cut('.')
  digits = whole.replace(",", "")
  cents = fraction else "00"
  if not is_digits(digits) or not is_digits(cents) or cents.size > 2 { return none }
  if whole != digits and whole != (try digits.to_int()).with_commas() { return none }
  Amount.of(try Usd.read("{digits}.{cents}"))
}

fn is_digits(text: Str) -> Bool {
  not text.is_empty() and text.bytes.all(byte => byte.is_digit())
}

// Returns none if the sum doesn't fit.
pub fn total(amounts: [Amount]) -> Amount? {
  claim (result is none) == (amounts.sum(amount => amount.units) > Int.max_value())
  claim if result is some(sum) { sum.units == amounts.sum(amount => amount.units) }

  var sum: Amount = 0
  for amount in amounts { sum = try sum.checked_add(amount) }
  sum
}

pub fn dollars(amount: Amount) -> Text { "${amount.text().with_commas()}" }
