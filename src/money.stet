// Amounts of money, and the ways that people and banks write them.

pub type Euros = Decimal(2)

// The most that the 15 characters of an MT940 amount can hold, with cents.
pub const max_amount: Euros = 999_999_999_999.99

pub type Amount = Euros where -max_amount <= it <= max_amount

pub fn is_digits(text: Str) -> Bool { not text.is_empty() and text.bytes.all(b => b.is_digit()) }

// Reads 1234.50, 1234,50, 1.234,50 or 1,234.50, with an optional minus sign and euro sign. It
// refuses 1.234, which is either a thousand times too much or has a fraction of a cent.
pub fn parse(written: Str) -> Amount? {
  signed = written.trim().trim_suffix("€").trim()
  unsigned = signed.trim_prefix("-")
  has_decimal_comma = (unsigned.find_last(',') else -1) > (unsigned.find_last('.') else -1)
  (whole, fraction) = if has_decimal_comma {
    unsigned.cut_last(',')
  } else {
    unsigned.cut_last('.')
  }

  cents = fraction else "0"
  if not is_digits(cents) or cents.size > 2 { return none }

  digits = try without_grouping(whole, if has_decimal_comma { "." } else { "," })
  amount = try Euros.read("{digits}.{cents}")
  Amount.of(if signed.starts_with("-") { -amount } else { amount })
}

fn without_grouping(whole: Str, mark: Str) -> Text? {
  groups = whole.split_text(mark).list()
  if not groups.all(group => is_digits(group)) { return none }
  if groups.size > 1 and (groups[0].size > 3 or groups[1..].any(group => group.size != 3)) {
    return none
  }

  groups.join("")
}

test "reads either decimal mark" {
  expect parse(each("1234.5", "1234,50", "1.234,50", "1,234.50", " 1.234,50 € ")) == 1234.50
  expect parse("-30") == -30
  expect parse("999999999999,99") == max_amount
}

test "refuses what it would have to guess at" {
  expect parse(each("", "-", "1.234", "1,234", "12.34,50", "1,2,3", "1e3", "--1", "5.")) is none
  expect parse(each("1000000000000", "99999999999999999999")) is none
}

test "reads back any amount" (amount: Amount) { expect parse("{amount}") == amount }
