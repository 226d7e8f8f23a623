// Finds the amounts, percentages and payment terms in a message, which aren't invoice numbers.
import ./money { Euros }
import ./tokens { Token, Word, is_cut, word_end, words_from }

const currencies = ["eur", "euro", "euros", "€"]
const other_units = ["%", "dies", "dias", "days"]

// An amount, a percentage or a number of days, which ends before its unit.
pub data Measure { end: Size, is_amount_paid: Bool }

// Where a list of invoice numbers is expected, 12,13 isn't an amount.
pub fn measure_at(tokens: [Token], start: Size, expects_list: Bool, paid: Euros) -> Measure? {
  if not tokens[start].is_number { return amount_after_currency(tokens, start, paid) }
  words = words_from(tokens, start)
  figure = figure_of(words)
  end = words[figure.size - 1].end
  if figure.value == paid
      and word_end(tokens, end, currencies) is not none
      and amount_after_currency(tokens, end, paid) is none {
    return Measure { end, is_amount_paid: true }
  }

  is_amount_paid = figure.value == paid and figure.decimals > 0
  has_cents = figure.decimals == 2
  is_measure = match words[figure.size..] {
    // In "1043 EUR 150,00", the unit belongs to the second number.
    [unit, next, ..] if currencies.has(unit.text) and next.is_number and not has_cents => false
    [unit, ..] if currencies.has(unit.text) or other_units.has(unit.text) => true
    [more, ..] if more.is_number and more.gap == "," => false
    else => is_amount_paid or (has_cents and not expects_list)
  }

  if is_measure { Measure { end, is_amount_paid } } else { none }
}

// It has to be the amount paid, since the 1043 of "150,00 EUR 1043" follows a currency too.
fn amount_after_currency(tokens: [Token], start: Size, paid: Euros) -> Measure? {
  words = words_from(tokens, try word_end(tokens, start, currencies))
  if words.first()?.is_number != true { return none }
  figure = figure_of(words)
  is_start_of_number =
    words.get(figure.size) is some(next) and next.is_number and next.gap is "/" | "-"
  if figure.value != paid or is_start_of_number { return none }
  Measure { end: words[figure.size - 1].end, is_amount_paid: true }
}

// Puts back the space that a line break replaced, where the amount paid follows another number.
pub fn with_amount_apart(take tokens: List<Token>, paid: Euros) -> List<Token> {
  for at in 0..tokens.size {
    if not is_cut(tokens, at) or not tokens[at].is_number { continue }
    if tokens[at].text.starts_with("0") { continue }
    if measure_at(tokens, at, false, paid)?.is_amount_paid == true { tokens[at].gap = " " }
  }

  tokens
}

// A number with its thousands and decimals. Its size is in words.
data Figure { size: Size, decimals: Size, value: Euros? }

fn figure_of(words: [Word]) -> Figure {
  var whole = copy words[0].text, size = 1
  while words[0].text.size <= 3 and has_thousands_at(words, size) {
    whole.add(words[size].text)
    size += 1
  }

  if words.get(size) is some(decimals) and is_decimals(decimals) {
    value = Euros.read("{whole}.{decimals.text}")
    return Figure { size: size + 1, decimals: decimals.text.size, value }
  }

  Figure { size, decimals: 0, value: Euros.read(whole) }
}

// Thousands and decimals have different marks, so 123,150,00 is a number and then an amount.
fn has_thousands_at(words: [Word], at: Size) -> Bool {
  group = words.get(at) else return false
  if words.get(at + 1) is some(next) and is_decimals(next) and next.gap == group.gap {
    return false
  }

  group.is_number and group.text.size == 3 and group.gap is "." | ","
}

fn is_decimals(word: Word) -> Bool {
  word.is_number and word.text.size <= 2 and word.gap is "." | "," | "'"
}
