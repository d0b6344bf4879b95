// Money is counted in whole cents, so that no sum is ever rounded.

// An amount that a player can give as an answer.
pub type Amount = Int where 1 <= it <= 999_999

// Writes "R15" or "R15.50".
pub fn rands(cents: Int) -> Text {
  require cents >= 0

  if cents % 100 == 0 { "R{cents / 100}" } else { "R{cents / 100}.{(cents % 100).zero_pad(2)}" }
}

// Reads "15", "R15.50" or "15,5". South Africans write both a point and a comma before the cents.
pub fn parse_amount(text: Str) -> Amount? {
  written = text.trim().upper_ascii().replace(",", ".")
  (whole, fraction) = (written.strip_prefix("R") else written).trim().cut('.')
  decimals = fraction else ""
  if whole.size > 4 or decimals.size > 2 { return none }

  Amount.of(try "{whole}{decimals.pad_end(2, fill: '0')}".parse_digits(10))
}
