// Looks up a stretch of a message among the numbers of the open documents.
import ./documents { CustomerId, Document }
import ./ledger { DocumentId }
import ./money { Euros, is_digits }
import ./numbers { Number, digit_count, is_before, serial_positions }
import ./tokens { Token, number_key, parts, squeeze, tokenize }

// How many characters a payer may add to a number, such as leading zeros.
const extra_characters = 8

// With this many digits, a number is unlikely to match an invoice's by chance.
pub const distinctive_digits = 7

// A shorter number isn't looked for with other separators, since F1/2 is hardly F12.
const shortest_respaced = 5

pub type Form =
  | exact        // as it's listed, apart from case and the choice of separators
  | repadded     // with other leading zeros
  | respaced     // with separators added or left out
  | abbreviated  // without its series or its year
  | unlisted     // like a listed number, but it isn't one

pub data Match {
  form: Form,
  candidates: List<DocumentId>,  // empty if it's unlisted
  number: Number,  // as it's listed if there's one candidate, and otherwise as it's written
  is_too_wide: Bool,  // whether it has more digits than expected, as when two numbers run together
}

pub type Catalog {
  pub readonly documents: List<Document>,
  pub readonly shared_amounts: Set<Euros>,  // those that several customers have a document for
  pub readonly numbers: List<Number> = [],
  longest_number: Size = 0,
  by_key: Map<Text, DocumentId> = Map(),
  by_squeezed: Map<Text, List<DocumentId>> = Map(),
  by_abbreviation: Map<Text, List<DocumentId>> = Map(),
  by_series: Map<(CustomerId, Text), List<DocumentId>> = Map(),
  series_letters: Set<Text> = Set(),
  widest_serials: Map<Text, Size> = Map(),  // by pattern
}
  claim every one in @documents {
    @shared_amounts.has(one.amount) == has_rival(@documents, one)
  }

spec fn has_rival(documents: [Document], one: Document) -> Bool {
  any other in documents {
    other.amount == one.amount and other.customer != one.customer
  }
}

pub fn Catalog.new(documents: [Document]) -> Catalog {
  var catalog = Catalog { documents, shared_amounts: shared_amounts(documents) }
  for id, number in take numbers_of(documents) { catalog.add(id, number, documents[id]) }
  catalog
}

// By itself, 1-26 could be invoice 1 of 2026, or invoice 26 of series 1. The other numbers show
// which.
fn numbers_of(documents: [Document]) -> List<Number> {
  var numbers = documents.map(
    document => Number.issued_in(parts(tokenize(document.number)), document.date.year)
  )
  var series_sizes = Map<Text, Int>()
  for number in numbers { series_sizes.increment(number.series()) }
  for id, document in documents {
    other = numbers[id].other_reading(document.date.year) else continue
    if series_sizes[numbers[id].series()] == 1 and series_sizes.has(other.series()) {
      numbers[id] = other
    }
  }

  numbers
}

fn shared_amounts(documents: [Document]) -> Set<Euros> {
  claim every one in documents { result.has(one.amount) == has_rival(documents, one) }

  customers = Map.of(documents, document => (document.amount, document.customer))
  var shared = Set<Euros>()
  for at, document in documents {
    invariant every done in documents[..at] {
      shared.has(done.amount) or customers.get(done.amount) == done.customer
    }

    if customers[document.amount] != document.customer { shared.add(document.amount) }
  }

  shared
}

fn Catalog.add(edit self, id: DocumentId, take number: Number, document: Document) {
  squeezed = number.parts.join("")
  @by_key[number.key()] = id
  @by_squeezed.get_or_insert(squeezed, []).push(id)
  @by_series.get_or_insert((document.customer, number.series()), []).push(id)
  @longest_number = max(@longest_number, squeezed.size)
  for part in number.parts {
    if not is_digits(part) { @series_letters.add(part) }
  }

  @add_patterns(number, document)
  @add_patterns(Number.issued_in(parts(tokenize(squeezed)), document.date.year), document)
  for abbreviation in number.abbreviations() {
    @by_abbreviation.get_or_insert(abbreviation.key(), []).push_unique(id)
    @add_patterns(abbreviation, document)
  }

  @numbers.push(number)
}

fn Catalog.add_patterns(edit self, number: Number, document: Document) {
  for variant in [number] + number.in_nearby_years(document.date.year) {
    for pattern in [variant.pattern(), variant.strict_pattern()] {
      edit widest = @widest_serials.get_or_insert(pattern, 0)
      widest = max(widest, number.serial().size)
    }
  }
}

// Returns none if the tokens don't look like a document's number at all.
pub fn Catalog.look_up(self, span: [Token], payer: CustomerId?) -> Match? {
  written = parts(span)
  serial_at = try serial_positions(written).first()
  number = Number { parts: written, serial_at }
  abbreviated = @listed(:abbreviated, @abbreviated(number_key(written), payer), number)
  id = @by_key.get(number_key(written))
    else return @respaced(span, number, payer) else abbreviated else @unlisted(written)

  // A plain 12 means the payer's own F-12, rather than another customer's invoice 12.
  if written.size == 1 and not @may_belong_to(id, payer) and abbreviated is not none {
    return abbreviated
  }

  @listed(if written == @numbers[id].parts { :exact } else { :repadded }, [id], number)
}

// An abbreviation is too little to go on for another customer's document.
fn Catalog.abbreviated(self, key: Str, customer: CustomerId?) -> List<DocumentId> {
  candidates = @by_abbreviation.get(key) else return []
  candidates.filter(id => @may_belong_to(id, customer))
}

fn Catalog.respaced(self, span: [Token], written: Number, payer: CustomerId?) -> Match? {
  squeezed = squeeze(span)
  if squeezed.size < shortest_respaced { return none }

  // Added separators could as well be a list of numbers, so those only count for the payer's own.
  candidates = (try @by_squeezed.get(squeezed)).filter(id => {
    written.parts.size < @numbers[id].parts.size or @may_belong_to(id, payer)
  })

  @listed(:respaced, candidates, written)
}

fn Catalog.listed(self, form: Form, candidates: [DocumentId], written: Number) -> Match? {
  if candidates.is_empty() { return none }
  Match {
    form,
    candidates,
    number: if candidates is [id] { @numbers[id] } else { written },
    is_too_wide: candidates.all(id => is_wider(written, @numbers[id], form)),
  }
}

fn is_wider(written: Number, listed: Number, form: Form) -> Bool {
  is_padded_serial = form is :abbreviated and written.serial().starts_with("0")
  digit_count(written.parts) > digit_count(listed.parts)
    or (is_padded_serial and written.serial().size > listed.serial().size)
}

fn Catalog.unlisted(self, written: [Text]) -> Match? {
  for serial_at in serial_positions(written) {
    number = Number { parts: written, serial_at }
    widest = @widest_serials.get(number.strict_pattern()) else continue
    return Match {
      form: :unlisted,
      candidates: [],
      number,
      is_too_wide: number.serial().size > widest,
    }
  }

  none
}

// Looks for the customer's document that `digits` stands for after `previous`, first in its series.
// If the payer goes by serials, an open document with that serial is as likely, whatever its
// series.
pub fn Catalog.complete(
  self,
  previous: Number,
  digits: Str,
  customer: CustomerId?,
  goes_by_serials: Bool,
) -> Match {
  completions = previous.completions(digits)
  var candidates = List<DocumentId>()
  for number in completions {
    id = @by_key.get(number.key()) else continue
    if @may_belong_to(id, customer) { candidates.push_unique(id) }
  }

  serial = number_key([digits])
  if candidates.is_empty() {
    candidates = @abbreviated(serial, customer)
  } else if goes_by_serials {
    var rivals = @abbreviated(serial, customer)
    if @by_key.get(serial) is some(id) and @may_belong_to(id, customer) { rivals.push(id) }
    for id in rivals {
      if @documents[id].amount != 0 { candidates.push_unique(id) }
    }
  }

  @listed(:abbreviated, candidates, completions[0])
    else Match { form: :unlisted, candidates: [], number: completions[0], is_too_wide: false }
}

// The documents with the same customer and series as `id`, whose serials are strictly between
// these.
pub fn Catalog.between(self, id: DocumentId, low: Str, high: Str) -> List<DocumentId> {
  @by_series[(@documents[id].customer, @numbers[id].series())].filter(other => {
    is_before(low, @numbers[other].serial()) and is_before(@numbers[other].serial(), high)
  })
}

// The most letters and digits that a listed number can be written with.
pub fn Catalog.longest_written(self) -> Int { @longest_number + extra_characters }

// Whether these letters are a part of any listed number.
pub fn Catalog.has_series(self, letters: Str) -> Bool { @series_letters.has(letters) }

// Whether these letters and digits are those of a listed number that has distinctively many digits.
pub fn Catalog.has_long_number(self, squeezed: Str) -> Bool {
  squeezed.size <= @longest_number
    and squeezed.bytes.count(byte => byte.is_digit()) >= distinctive_digits
    and @by_squeezed.has(squeezed)
}

// Returns 0 for a series that isn't listed.
pub fn Catalog.widest_serial(self, number: Number) -> Size {
  @widest_serials.get(number.strict_pattern()) else 0
}

// Any document may belong to a customer who isn't known.
fn Catalog.may_belong_to(self, id: DocumentId, customer: CustomerId?) -> Bool {
  customer is none or customer == @documents[id].customer
}
