// Decides whether digits are a year. How much that takes depends on where they stand:
// - In a date, a season or a document's number, any from 2000 to 2099 can be one.
// - A plain number also has to be near the payment's year, or come right after a month.
// - For picking a month's fee, the year after its name may be as early as 1900.
import ./amounts
import ./money { Euros, is_digits }
import ./tokens { Token, digits_from, longest_phrase, parts, squeeze, word_end, words_from }
import ./words

// A plain number is taken for a year this far from the payment's.
const years_before = 5
const years_after = 1

// This is earlier than `is_year` allows, because the two do different harm. Digits that pass
// `is_year` may no longer state an invoice, and MAIG 1943 should still state 1943. A month's year
// only narrows which fee the month picks, and MAIG 1999 shouldn't pick that of May 2026.
const earliest_month_year = 1900
const latest_month_year = 2099

// Four digits from 2000 to 2099, which is the century of a statement's dates.
pub fn is_year(part: Str) -> Bool {
  part.size == 4 and part.starts_with("20") and is_digits(part)
}

// Whether the digits are that year, in full or as its last two.
pub fn is_year_of(part: Str, year: Int) -> Bool {
  part == "{year}" or part == (year % 100).zero_pad(2)
}

// The same for that year, the one before or the one after.
pub fn is_near_year(part: Str, year: Int) -> Bool {
  [year - 1, year, year + 1].any(near => is_year_of(part, near))
}

// In 2027, a plain 2026 is a year, 2043 only looks like one, and 1043 doesn't.
pub type Verdict = year | only_like_year | unlike_year

// Judges the tokens from `start` up to `end`, in the message of a payment that's made in `paid_in`.
pub fn judge(tokens: [Token], start: Size, end: Size, paid_in: Int) -> Verdict {
  [digits] = parts(tokens[start..end]) else return :unlike_year
  if not is_year(digits) { return :unlike_year }

  is_near =
    digits.to_int() is some(year) and paid_in - years_before <= year <= paid_in + years_after
  if is_near or is_after_month(tokens, start, end) { :year } else { :only_like_year }
}

// Whether the tokens from `start` up to `end` spell a year, right after a month's name.
pub fn is_after_month(tokens: [Token], start: Size, end: Size) -> Bool {
  is_year(squeeze(tokens[start..end]))
    and month_ends(tokens, start).any(month_end => year_start(tokens, month_end) == start)
}

// If two years in a row start at `start`, as in "curs 2026/27", returns where they end.
pub fn season_end(tokens: [Token], start: Size) -> Size? {
  if not tokens[start].text.starts_with("2") { return none }
  [first, second, ..] = words_from(tokens, start) else return none
  if not is_year(first.text) or second.gap is not "/" | "-" { return none }
  if is_year_of(second.text, (try first.text.to_int()) + 1) { second.end } else { none }
}

// A year, and the position of the token after it.
pub data Year { value: Int, end: Size }

// The year of the month whose name ends at `month_end`. It's never the amount paid.
pub fn of_month(tokens: [Token], month_end: Size, paid: Euros) -> Year? {
  start = year_start(tokens, month_end)
  digits = try digits_from(tokens, start, 4)
  value = try digits.text.to_int()
  if not earliest_month_year <= value <= latest_month_year { return none }
  if amounts.measure_at(tokens, start, false, paid)?.is_amount_paid == true { return none }
  Year { value, end: digits.end }
}

// If the token at `at` is in a month with its year, returns where that year ends.
pub fn dated_month_end(tokens: [Token], at: Size, paid: Euros) -> Size? {
  for month_end in month_ends(tokens, at) {
    if of_month(tokens, month_end, paid) is some(year) and at < year.end { return year.end }
  }

  none
}

// Where a month's year would start, as in "gener 2027" or "gener del 2027".
fn year_start(tokens: [Token], month_end: Size) -> Size {
  word_end(tokens, month_end, ["de", "del"]) else month_end
}

// The end of each month's name that starts at `at` or shortly before it.
fn month_ends(tokens: [Token], at: Size) -> List<Size> {
  var ends = List<Size>()
  for start in max(at - longest_phrase, 0)..=at {
    if word_end(tokens, start, words.months) is some(end) { ends.push(end) }
  }

  ends
}
