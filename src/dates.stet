// Finds the dates and the parts of a year in a message, which aren't invoice numbers.
import ./tokens { Token, Word, word_end, words_from }
import ./words
import ./years { is_year }

const periods = ["trimestre", "trim", "semestre", "quadrimestre", "cuatrimestre"]
const ordinal_endings = ["r", "n", "t", "rt", "o", "er", "do", "to"]

// If a date or a part of the year starts at `start`, returns where it ends. Where a list of invoice
// numbers is expected, 10/11/12 isn't a date.
pub fn end_of(tokens: [Token], start: Size, expects_list: Bool) -> Size? {
  if not tokens[start].is_number { return none }
  date_end(words_from(tokens, start), expects_list) else period_end(tokens, start)
}

fn date_end(written: [Word], expects_list: Bool) -> Size? {
  [first, month, last, ..] = written else return none
  if month.gap is not "/" | "-" | "." or last.gap != month.gap or not is_up_to(month, 12) {
    return none
  }

  has_short_year = last.is_number and last.text.size == 2 and not expects_list
  is_day_first = is_up_to(first, 31) and (is_year(last.text) or has_short_year)
  is_year_first = is_year(first.text) and is_up_to(last, 31) and not expects_list
  if is_day_first or is_year_first { last.end } else { none }
}

fn is_up_to(word: Word, highest: Int) -> Bool {
  word.text.size <= 2 and word.text.to_int() is some(number) and 1 <= number <= highest
}

// A part of the year, as in "4T" or "1r trimestre".
fn period_end(tokens: [Token], start: Size) -> Size? {
  if tokens[start].text is not "1" | "2" | "3" | "4" { return none }
  next = start + 1
  word_end(tokens, next, periods)
    else word_end(tokens, try word_end(tokens, next, ordinal_endings), periods)
    else if tokens[next].gap.is_empty() { word_end(tokens, next, ["t"]) } else { none }
}

// Whether a month's name starts at `start`, as in "gener" or "de gener".
pub fn is_month(tokens: [Token], start: Size) -> Bool {
  [start, word_end(tokens, start, ["de", "d"]) else start].any(
    at => word_end(tokens, at, words.months) is not none
  )
}
