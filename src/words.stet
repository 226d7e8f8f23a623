// The words around an invoice number, in Catalan, Spanish and English, and the numbers in a message
// that are something else: dates, amounts, account numbers and tax ids.
import ./money { Euros }
import ./numbers { is_year, is_year_of }
import ./tokens { Token, Word, digits_from, is_cut, longest_phrase, word_end, words_from }

const keywords = [
  "factura", "facturas", "factures", "fra", "fras", "fres", "fact", "facts", "fac", "facs", "ftra",
  "ftras", "fctra", "invoice", "invoices", "inv", "rectificativa", "nc",
]

// Spanish banks also put "abono" on any incoming payment, so these announce only what's listed.
const credit_words = ["abono", "abonos", "abonament", "abonaments", "credito", "credit", "note"]

const number_signs = ["n", "no", "nos", "nr", "num", "nums", "numero", "numeros"]

// Like a number sign, these say nothing about which series a number is in.
const labels = ["f", "ref"]

// Joined to a number, these read as a space.
const joinable_labels = ["f", "n", "no", "num", "ref", "pago", "pagament"]

const tax_id_words = ["cif", "nif"]
const tax_id_digits = 8

const currencies = ["eur", "euro", "euros", "€"]
const other_units = ["%", "dies", "dias", "days"]

// In Catalan and Spanish, from January on.
pub const names_by_month: List<List<Str>> = [
  ["gener", "enero"],
  ["febrer", "febrero"],
  ["marc", "marzo"],
  ["abril"],
  ["maig", "mayo"],
  ["juny", "junio"],
  ["juliol", "julio"],
  ["agost", "agosto"],
  ["setembre", "septiembre", "setiembre"],
  ["octubre"],
  ["novembre", "noviembre"],
  ["desembre", "diciembre"],
]

pub const months: List<Str> = names_by_month.flat_map(names => names)

const periods = ["trimestre", "trim", "semestre", "quadrimestre", "cuatrimestre"]
const ordinal_endings = ["r", "n", "t", "rt", "o", "er", "do", "to"]

// If words such as "factura nº" start at `start`, returns where they end.
pub fn announcement_end(tokens: [Token], start: Size) -> Size? {
  end = try word_end(tokens, start, keywords)
  word_end(tokens, end, number_signs) else end
}

// The same for words such as "abono nº".
pub fn credit_announcement_end(tokens: [Token], start: Size) -> Size? {
  end = try word_end(tokens, start, credit_words)
  word_end(tokens, end, number_signs) else end
}

// Whether words such as "factura nº" come right before `at`.
pub fn follows_announcement(tokens: [Token], at: Size) -> Bool {
  for start in max(at - longest_phrase, 0)..at {
    if announcement_end(tokens, start) == at { return true }
  }

  false
}

pub fn joinable_label_end(tokens: [Token], start: Size) -> Size? {
  word_end(tokens, start, joinable_labels)
}

pub fn is_label(word: Str) -> Bool { labels.has(word) or number_signs.has(word) }

// Whether a month's name starts at `start`, as in "gener" or "de gener".
pub fn is_month(tokens: [Token], start: Size) -> Bool {
  [start, word_end(tokens, start, ["de", "d"]) else start].any(
    at => word_end(tokens, at, months) is not none
  )
}

// Whether a month's name comes right before `at`, as in "gener" or "gener de".
pub fn follows_month(tokens: [Token], at: Size) -> Bool {
  for start in max(at - longest_phrase, 0)..at {
    end = word_end(tokens, start, months) else continue
    if (word_end(tokens, end, ["de", "del"]) else end) == at { return true }
  }

  false
}

// If a date, an amount or an IBAN starts at `start`, returns where it ends. Where a list of invoice
// numbers is expected, 10/11/12 isn't a date and 12,13 isn't an amount.
pub fn other_number_end(tokens: [Token], start: Size, expects_list: Bool, paid: Euros) -> Size? {
  measure_end = measure_at(tokens, start, expects_list, paid)?.end
  if not tokens[start].is_number { return spanish_iban_end(tokens, start) else measure_end }
  date_end(words_from(tokens, start), expects_list) else period_end(tokens, start) else measure_end
}

fn spanish_iban_end(tokens: [Token], start: Size) -> Size? {
  var digits = 0
  for at in (try word_end(tokens, start, ["es"]))..tokens.size {
    if not tokens[at].is_number or tokens[at].gap is not "" | " " | "-" or digits > 22 { break }
    digits += tokens[at].text.size
    if digits == 22 { return at + 1 }
  }

  none
}

// Leaves just the CIF of "CIF F08123456". A piece of a chopped tax id could look like any number.
pub fn without_tax_ids(take tokens: List<Token>) -> List<Token> {
  var at: Size = 0
  while at < tokens.size {
    if tax_id_at(tokens, at) is some((word, end)) {
      if edit tokens.get(end) is some(next) { next.gap = " " + next.gap }
      tokens[at].text = word
      tokens.remove_range(at + 1, end)
    }

    at += 1
  }

  tokens
}

// If CIF or NIF, a letter and eight digits start at `start`, returns that word and where they end.
fn tax_id_at(tokens: [Token], start: Size) -> (Text, Size)? {
  word = try tax_id_words[..].first_where(word => word[0] == tokens[start].text[0])
  var letters = "", at = start
  while letters.size <= word.size and tokens.get(at)?.is_number == false {
    letters.add(tokens[at].text)
    at += 1
  }

  if letters.size != word.size + 1 or not letters.starts_with(word) { return none }
  first = try tokens.get(at)

  // In "CIFO 20260123", the letter ends a word.
  if tokens[at - 1].text.size > 1 and first.gap.has(' ') { return none }
  digits = try digits_from(tokens, at, tax_id_digits)
  if digits.text.size == tax_id_digits { (Text(word), digits.end) } else { none }
}

fn date_end(words: [Word], expects_list: Bool) -> Size? {
  [first, month, last, ..] = words else return none
  if month.gap is not "/" | "-" | "." or last.gap != month.gap or not is_up_to(month, 12) {
    return none
  }

  has_short_year = last.is_number and last.text.size == 2 and not expects_list
  is_day_first = is_up_to(first, 31) and (is_year(last.text) or has_short_year)
  is_year_first = is_year(first.text) and is_up_to(last, 31) and not expects_list
  if is_day_first or is_year_first { last.end } else { none }
}

// Two years in a row, as in "curs 2026/27".
pub fn season_end(tokens: [Token], start: Size) -> Size? {
  if not tokens[start].text.starts_with("2") { return none }
  [first, second, ..] = words_from(tokens, start) else return none
  if not is_year(first.text) or second.gap is not "/" | "-" { return none }
  if is_year_of(second.text, (try first.text.to_int()) + 1) { second.end } else { none }
}

// A part of the year, as in "4T" or "1r trimestre".
fn period_end(tokens: [Token], start: Size) -> Size? {
  if tokens[start].text is not "1" | "2" | "3" | "4" { return none }
  next = start + 1
  word_end(tokens, next, periods)
    else word_end(tokens, try word_end(tokens, next, ordinal_endings), periods)
    else if tokens[next].gap.is_empty() { word_end(tokens, next, ["t"]) } else { none }
}

fn is_up_to(word: Word, highest: Int) -> Bool {
  word.text.size <= 2 and word.text.to_int() is some(number) and 1 <= number <= highest
}

// An amount, a percentage or a number of days, which ends before its unit.
pub data Measure { end: Size, is_amount_paid: Bool }

pub fn measure_at(tokens: [Token], start: Size, expects_list: Bool, paid: Euros) -> Measure? {
  if not tokens[start].is_number { return amount_after_currency(tokens, start, paid) }
  words = words_from(tokens, start)
  figure = figure_of(words)
  end = words[figure.size - 1].end
  if figure.value == paid
      and word_end(tokens, end, currencies) is not none
      and amount_after_currency(tokens, end, paid) is none {
    return Measure { end, is_amount_paid: true }
  }

  is_amount_paid = figure.value == paid and figure.decimals > 0
  has_cents = figure.decimals == 2
  is_measure = match words[figure.size..] {
    // In "1043 EUR 150,00", the unit belongs to the second number.
    [unit, next, ..] if currencies.has(unit.text) and next.is_number and not has_cents => false
    [unit, ..] if currencies.has(unit.text) or other_units.has(unit.text) => true
    [more, ..] if more.is_number and more.gap == "," => false
    else => is_amount_paid or (has_cents and not expects_list)
  }

  if is_measure { Measure { end, is_amount_paid } } else { none }
}

// It has to be the amount paid, since the 1043 of "150,00 EUR 1043" follows a currency too.
fn amount_after_currency(tokens: [Token], start: Size, paid: Euros) -> Measure? {
  words = words_from(tokens, try word_end(tokens, start, currencies))
  if words.first()?.is_number != true { return none }
  figure = figure_of(words)
  is_start_of_number =
    words.get(figure.size) is some(next) and next.is_number and next.gap is "/" | "-"
  if figure.value != paid or is_start_of_number { return none }
  Measure { end: words[figure.size - 1].end, is_amount_paid: true }
}

// Puts back the space that a line break replaced, where the amount paid follows another number.
pub fn with_amount_apart(take tokens: List<Token>, paid: Euros) -> List<Token> {
  for at in 0..tokens.size {
    if not is_cut(tokens, at) or not tokens[at].is_number { continue }
    if tokens[at].text.starts_with("0") { continue }
    if measure_at(tokens, at, false, paid)?.is_amount_paid == true { tokens[at].gap = " " }
  }

  tokens
}

// A number with its thousands and decimals. Its size is in words.
data Figure { size: Size, decimals: Size, value: Euros? }

fn figure_of(words: [Word]) -> Figure {
  var whole = copy words[0].text, size = 1
  while words[0].text.size <= 3 and has_thousands_at(words, size) {
    whole.add(words[size].text)
    size += 1
  }

  if words.get(size) is some(decimals) and is_decimals(decimals) {
    value = Euros.read("{whole}.{decimals.text}")
    return Figure { size: size + 1, decimals: decimals.text.size, value }
  }

  Figure { size, decimals: 0, value: Euros.read(whole) }
}

// Thousands and decimals have different marks, so 123,150,00 is a number and then an amount.
fn has_thousands_at(words: [Word], at: Size) -> Bool {
  group = words.get(at) else return false
  if words.get(at + 1) is some(next) and is_decimals(next) and next.gap == group.gap {
    return false
  }

  group.is_number and group.text.size == 3 and group.gap is "." | ","
}

fn is_decimals(word: Word) -> Bool {
  word.is_number and word.text.size <= 2 and word.gap is "." | "," | "'"
}
