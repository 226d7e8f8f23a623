// Recovers the invoice numbers that a payer's message states.
part labels, other_numbers, runs

import ./amounts
import ./catalog { Catalog, Match, distinctive_digits }
import ./cleaning { Label }
import ./dates
import ./documents { CustomerId }
import ./ledger { DocumentId, is_distinct }
import ./money { Euros, is_digits }
import ./numbers { Number, digit_count, separators, serial_positions }
import ./tokens {
  Token, digits_from, divider, is_cut, number_key, parts, squeeze, without_leading_zeros, word_end,
}
import ./words
import ./years

// A number that doesn't lead to one open document. It has no candidates if it isn't listed.
pub data Unresolved { written: Text, candidates: List<DocumentId> }

pub data References {
  documents: List<DocumentId> = [],
  unresolved: List<Unresolved> = [],
  // whether any number had to be completed or told apart from its neighbor, or may be cut off
  is_inferred: Bool = false,
  // the documents whose serials were only ever written with one or two digits
  short_serials: List<DocumentId> = [],
}

pub fn References.is_empty(self) -> Bool { @documents.is_empty() and @unresolved.is_empty() }

// With fewer, a number that nothing announces is taken for a count or a day.
const fewest_bare_digits = 3

// A serial that's written with no more digits could as well be a month or a door.
const short_serial = 2

// Any more letters before a number are taken for a word.
const longest_series = 3

// These series letters are also words, as in "pago a 30 días".
const one_letter_words = ["a", "e", "i", "o", "y"]

type Message {
  catalog: read Catalog,
  tokens: [Token],
  payer: CustomerId?,
  paid: Euros,
  year: Int,  // of the payment
}

// The tokens from `start` up to `end`, read as a document's number.
data Reading { start: Size, end: Size, found: Match }

// The text is the message or the reference of a `cleaning.Written`, and so has no codes.
pub fn find(catalog: Catalog, text: Str, payer: CustomerId?, paid: Euros, year: Int) -> References {
  claim is_distinct(result.documents)

  var references = References {}
  for field in text.split_text(divider) {
    tokens = cleaning.tokens_of(field, paid, labeled => {
      Message { catalog, tokens: labeled, payer, paid, year }.labels()
    })

    message = Message { catalog, tokens, payer, paid, year }
    var at: Size = 0
    while at < tokens.size { at = message.read_from(at, edit references) }
  }

  references
}

// Records whatever is stated at `at`, and returns where to go on from.
fn Message.read_from(self, at: Size, edit references: References) -> Size {
  if @credit_note_after(at) is some(note) {
    @record(note, edit references)
    return @follow_run(note, true, edit references)
  }

  announced_at = if @best_reading(at) is none { words.announcement_end(@tokens, at) } else { none }
  start = announced_at else at
  if start == @tokens.size { return start }

  is_announced = announced_at is not none
  best = @best_reading(start)
  if @other_number_end(start, best, is_announced) is some(end) { return end }
  if best is some(piece) and @chopped_month_end(piece) is some(end) { return end }

  reading = best
    else (if is_announced { @foreign_number(start) } else { @in_other_series(start) })
    else return max(start, at + 1)
  if not is_announced and not @is_convincing(reading) {
    // Skipping all of a chopped number keeps its tail from being read as another.
    after = if parts(@span(reading)).size == 1 { reading.end } else { at + 1 }

    // A number counts at the head of a list if it would count further on.
    rest = @rest_of_list(reading)
    if not rest.any(next => @is_distinctive(next) or @is_borne_out(next)) {
      return rest.last()?.start else after
    }
  }

  @record(reading, edit references)
  @follow_run(reading, is_announced, edit references)
}

// In "menos abono 3", the 3 is a credit note, even if there's an invoice 3 too.
fn Message.credit_note_after(self, at: Size) -> Reading? {
  reading = try @best_reading(try words.credit_announcement_end(@tokens, at))
  if @other_number_end(reading.start, reading, false) is not none { return none }
  [id] = reading.found.candidates.filter(id => @catalog.documents[id].amount < 0) else return none
  Reading {
    ..reading,
    found: Match { ..reading.found, candidates: [id], number: @catalog.numbers[id] },
  }
}

// After "factura", a number such as X-12 is an invoice's even if the list has none like it.
fn Message.foreign_number(self, start: Size) -> Reading? {
  var end = start + 1
  while end < @tokens.size and @tokens[end].gap is "" | "-" | "/" { end += 1 }
  written = parts(@tokens[start..end])
  if not is_digits(written[0]) and written[0].size > longest_series { return none }
  @unlisted(start, end)
}

// R2026-0123 isn't F2026-0123, even if the list has nothing in the series R.
fn Message.in_other_series(self, start: Size) -> Reading? {
  if @tokens[start].is_number or is_cut(@tokens, start) { return none }
  var at = start + 1
  while is_cut(@tokens, at) { at += 1 }
  series = squeeze(@tokens[start..at])
  first = try @tokens.get(at)
  if not first.is_number or series.size > longest_series or words.is_label_or_number_sign(series) {
    return none
  }

  // A word such as "de" or "S.L." may come before a slash, or a line break that stands for a space.
  is_letter = series.size == 1 and @tokens[start].gap != "."
  is_joined = @is_attached(at, ["", "-"])
    or (is_letter and first.gap == "/")
    or (is_letter and first.gap.is_empty() and not one_letter_words.has(series))
  if not is_joined { return none }

  digits = try @best_reading(at)
  if not @is_distinctive(digits) or @other_number_end(at, digits, false) is not none { return none }
  @unlisted(start, digits.end)
}

fn Message.unlisted(self, start: Size, end: Size) -> Reading? {
  written = parts(@tokens[start..end])
  number = Number { parts: written, serial_at: try serial_positions(written).first() }
  Reading {
    start,
    end,
    found: Match { form: :unlisted, candidates: [], number, is_too_wide: false },
  }
}

// Whether a reading counts even though no word such as "factura" comes before it. A plain number
// does only if the payer or the amount bears it out.
fn Message.is_convincing(self, reading: Reading) -> Bool {
  @is_distinctive(reading) or (@stands_alone(reading) and @is_borne_out(reading))
}

fn Message.is_borne_out(self, reading: Reading) -> Bool {
  written = parts(@span(reading))
  if reading.found.is_too_wide { return false }
  if digit_count(written) < fewest_bare_digits or @year_verdict(reading) is :year { return false }
  reading.found.candidates.any(id => @bears_out(id))
}

fn Message.bears_out(self, id: DocumentId) -> Bool {
  // An amount that several customers owe never speaks for one of them.
  spec named = @catalog.documents[id]
  spec is_only_debtor = every other in @catalog.documents {
    if other.amount == @paid { other.customer == named.customer }
  }

  claim result == (@payer == named.customer or (@paid == named.amount and is_only_debtor))

  document = @catalog.documents[id]
  @payer == document.customer
    or (@paid == document.amount and not @catalog.shared_amounts.has(@paid))
}

fn Message.is_distinctive(self, reading: Reading) -> Bool {
  span = @span(reading)
  written = parts(span)
  is_long = digit_count(written) >= distinctive_digits
  if span[0].is_number {
    return is_long and not reading.found.is_too_wide and span[1..].all(t => not t.gap.has(' '))
  }

  is_stray_letter = span[0].text.size == 1
    and span[1].gap.has(' ')
    and (one_letter_words.has(written[0]) or is_cut(@tokens, reading.start))

  // The A of "S.A.|1043" ends a name, unless A-1043 is listed.
  ends_initials = span[0].gap == "."
    and span[1].gap == "."
    and span[1].follows_seam
    and one_letter_words.has(written[0])
    and reading.found.form is :unlisted
  is_long or not (is_stray_letter or ends_initials)
}

// Whether the reading isn't part of a longer code or a measure, such as PED-1043 or 500ml.
fn Message.stands_alone(self, reading: Reading) -> Bool {
  not @is_attached(reading.start, separators) and not @is_attached(reading.end, [""])
}

fn Message.is_attached(self, at: Size, gaps: [Str]) -> Bool {
  token = @tokens.get(at) else return false
  at > 0 and gaps.has(token.gap) and not @may_follow_space(at)
}

// A line break may stand for a space, if it's alone or comes after a word's dot.
fn Message.may_follow_space(self, at: Size) -> Bool {
  token = @tokens[at]
  follows_word = at > 0 and not @tokens[at - 1].is_number
  token.follows_seam and (token.gap.is_empty() or (token.gap == "." and follows_word))
}

fn Message.span(self, reading: Reading) -> [Token] { @tokens[reading.start..reading.end] }

// Each stretch of tokens from `start` that could be one number, the shortest first.
fn Message.readings(self, start: Size) -> List<Reading> {
  var readings = List<Reading>(), size = 0
  for last in start..@tokens.size {
    size += @tokens[last].text.size
    if size > @catalog.longest_written() { break }
    if last > start and not separators.has(@tokens[last].gap.trim()) { break }
    found = @catalog.look_up(@tokens[start..last + 1], @payer) else continue
    readings.push(Reading { start, end: last + 1, found })
  }

  readings
}

fn Message.best_reading(self, start: Size) -> Reading? {
  var best: Reading? = none
  for reading in take @readings(start) {
    if best is some(shorter) and not @replaces(reading, shorter) { continue }
    best = reading
  }

  best
}

// A longer reading wins, even an unlisted one: F-1|2 is a payment for F-12, whether or not that's
// still open. It loses only if it seems to have swallowed the next number.
fn Message.replaces(self, longer: Reading, shorter: Reading) -> Bool {
  ends_at_cut = is_cut(@tokens, shorter.end)
  if ends_at_cut and longer.found.is_too_wide and not shorter.found.is_too_wide { return false }
  if longer.found.form is :unlisted {
    if @is_first_of_two(shorter) { return false }
    return ends_at_cut or not @only_looks_like_year(shorter) or @is_distinctive(longer)
  }

  not (longer.found.form is :respaced and shorter.found.form is :exact)
}

// "2043 2044" is two numbers if both are one customer's, though it looks like a year and a serial.
fn Message.is_first_of_two(self, reading: Reading) -> Bool {
  customer = @customer_in_full(reading) else return false
  not is_cut(@tokens, reading.end)
    and @readings(reading.end).any(next => @customer_in_full(next) == customer)
}

// If the reading is the whole number of one open document, returns whose that is.
fn Message.customer_in_full(self, reading: Reading) -> CustomerId? {
  if reading.found.form is :abbreviated { none } else { @customer_of(reading.found) }
}

fn Message.record(self, reading: Reading, edit references: References) {
  if reading.found.form is not :exact | :repadded or is_cut(@tokens, reading.end) {
    references.is_inferred = true
  }

  if reading.found.candidates is [id] {
    if not @has_short_serial(reading) {
      references.short_serials.retain(other => other != id)
    } else if not references.documents.has(id) {
      references.short_serials.push(id)
    }

    references.documents.push_unique(id)
  } else {
    unresolved = Unresolved { written: @written(reading), candidates: reading.found.candidates }
    references.unresolved.push_unique(unresolved)
  }
}

// Leading zeros count as they're written. A serial that's run together with the rest of its number,
// as in 20260012, has all of its own.
fn Message.has_short_serial(self, reading: Reading) -> Bool {
  listed = reading.found.number
  if without_leading_zeros(listed.serial()).size > short_serial { return false }

  written = parts(@span(reading))
  for spelling in [listed] + listed.abbreviations() {
    if spelling.serial() == listed.serial() and spelling.key() == number_key(written) {
      return written[spelling.serial_at].size <= short_serial
    }
  }

  listed.serial().size <= short_serial
}

fn Message.written(self, reading: Reading) -> Text {
  rest = @tokens[reading.start + 1..reading.end].map(token => token.gap + token.text)
  (@tokens[reading.start].text + rest.join("")).upper_ascii()
}
