// Shorthand runs of numbers, such as F2026-0123/24/26 and "factures 123 a 126".
part of references

// What stands between two numbers of a run.
type Link = list | range | hyphen | space

const list_marks = [",", ";", "/", "+", "&"]
const list_words = ["y", "i", "e", "and"]
const range_words = ["a", "al", "hasta", "fins", "to"]
const articles = ["a", "la", "el"]

// Whose documents a run lists. That's the customer of its latest open document, or else the payer.
data Owner {
  customer: CustomerId?,
  is_announced: Bool,
  goes_by_serials: Bool = false,  // whether the latest number that's no shorthand is a serial alone
}

// Records the rest of the run that `first` begins, and returns where it ends.
fn Message.follow_run(
  self,
  first: Reading,
  is_announced: Bool,
  edit references: References,
) -> Size {
  var previous = copy first
  var follows_hyphen = false
  var owner = Owner { customer: @payer, is_announced, goes_by_serials: @is_serial_alone(first) }
  loop {
    owner.customer = @customer_of(previous.found) else owner.customer
    (link, start) = @link_in_run(previous.end, owner) else break
    next = @next_in_run(previous, link, start, owner) else break

    // 123-126 is a range, while 123-124-126 and F-123 - F-126 are lists.
    is_lone_hyphen = link is :hyphen
      and not follows_hyphen
      and parts(@span(next)).size == 1
      and not @has_hyphen_link(next.end)
    if link is :range or is_lone_hyphen {
      @record_between(previous.found, next.found, edit references)
    }

    @record(next, edit references)
    follows_hyphen = link is :hyphen
    if not @is_shorthand_for(next, previous.found) {
      owner.goes_by_serials = @is_serial_alone(next)
    }

    previous = next
  }

  previous.end
}

// The 125 of F2026-0125 is a serial alone. A plain number is its document's in full.
fn Message.is_serial_alone(self, reading: Reading) -> Bool {
  reading.found.form is :abbreviated
    and number_key(parts(@span(reading))) == without_leading_zeros(reading.found.number.serial())
}

fn Message.is_shorthand_for(self, reading: Reading, previous: Match) -> Bool {
  reading.found.form is :abbreviated | :unlisted
    and parts(@span(reading)).size == 1
    and reading.found.number.series() == previous.number.series()
}

// The numbers that are listed right after `first`, as long as all are one customer's and in full.
fn Message.rest_of_list(self, first: Reading) -> List<Reading> {
  customer = @customer_in_full(first) else return []
  if not @stands_alone(first) or years.is_after_month(@tokens, first.start, first.end) { return [] }

  owner = Owner { customer, is_announced: false }
  var rest = List<Reading>(), end = first.end
  while @link_in_run(end, owner) is some((link, start)) and link is not :range {
    next = @best_reading(start) else break
    if not @is_in_full(next, owner) or @is_attached(next.end, [""]) { break }
    if @other_number_end(start, next, false) is not none { break }
    end = next.end
    rest.push(next)
  }

  rest
}

// Like `link_at`, but in "A 7, A 12" and "A 7 i A 12" the last A is a series, and no part of the
// link.
fn Message.link_in_run(self, at: Size, owner: Owner) -> (Link, Size)? {
  (link, start) = try @link_at(at)
  last = start - 1
  follows_link = if last == at { list_marks.has(@tokens[at].gap.trim()) } else { link is :list }
  is_series = start > at
    and follows_link
    and not is_cut(@tokens, last)
    and @best_reading(last) is some(reading)
    and @is_in_full(reading, owner)
    and @other_number_end(start, none, false) is none
  if is_series { (:list, last) } else { (link, start) }
}

// Returns the link at `at`, and where the number after it would start.
fn Message.link_at(self, at: Size) -> (Link, Size)? {
  token = try @tokens.get(at)
  if @after_word(at, list_words) is some(next) {
    return (:list, @after_word(next, articles) else next)
  }

  if @after_word(at, range_words) is some(after) {
    next = @after_word(after, articles) else after
    return (:range, @after_word(next, articles) else next)
  }

  match token.gap.trim() {
    mark if list_marks.has(mark) => (:list, at)
    ".." | "..." => (:range, at)
    "-" => (:hyphen, at)
    "" => (:space, at)
    else => none
  }
}

// Like `word_end`, but a space has to follow, so that the A of A-12 isn't taken for a word.
fn Message.after_word(self, at: Size, choices: [Str]) -> Size? {
  end = try word_end(@tokens, at, choices)
  next = try @tokens.get(end)
  if next.gap.is_blank() and not @is_attached(end, [""]) { end } else { none }
}

fn Message.has_hyphen_link(self, at: Size) -> Bool {
  @link_at(at) is some((:hyphen, next)) and @tokens[next].is_number
}

fn Message.next_in_run(self, previous: Reading, link: Link, start: Size, owner: Owner) -> Reading? {
  best = @best_reading(start)
  expects_list = link is not :space and not @tokens[start].gap.has(' ')
  if @other_number_end(start, best, expects_list) is not none { return none }

  whole = best else return @shorthand_in_run(previous.found, link, start, owner)
  is_listed_in_full = link is not :range and @is_in_full(whole, owner)
  if parts(@span(whole)).size > 1 {
    return if link is not :space or is_listed_in_full or @is_convincing(whole) {
      whole
    } else {
      none
    }
  }

  shorthand = @shorthand_in_run(previous.found, link, start, owner)
  if is_listed_in_full and @outranks(whole, shorthand, previous.found) { whole } else { shorthand }
}

// Whether the reading is the whole number of one of the owner's documents. If nothing shows whose
// the run is, it takes a word such as "factura" to choose a customer.
fn Message.is_in_full(self, reading: Reading, owner: Owner) -> Bool {
  customer = @customer_in_full(reading) else return false
  if owner.customer is none { owner.is_announced } else { owner.customer == customer }
}

// Digits that find another document as shorthand keep that meaning, even if they're a whole number
// too. If the two readings differ in where a chopped number ends, the longer one wins.
fn Message.outranks(self, whole: Reading, shorthand: Reading?, previous: Match) -> Bool {
  other = shorthand else return not @is_day(whole) and not @is_attached(whole.end, [""])
  if whole.end != other.end { return whole.end > other.end }

  rivals = other.found.candidates.filter(id => not whole.found.candidates.has(id))
  other.found.candidates.is_empty() or (previous.candidates is [id] and rivals == [id])
}

fn Message.shorthand_in_run(
  self,
  previous: Match,
  link: Link,
  start: Size,
  owner: Owner,
) -> Reading? {
  shorthand = try @shorthand(previous, start, owner)
  if @is_something_else(previous, link, shorthand) { none } else { shorthand }
}

// Reads the digits at `start` as the last digits of a number in the same series as `previous`.
fn Message.shorthand(self, previous: Match, start: Size, owner: Owner) -> Reading? {
  if not @tokens[start].is_number { return none }

  // One more digit lets 99 be followed by 100.
  grows = previous.number.serial().starts_with("9")
  widest = max(@catalog.widest_serial(previous.number), previous.number.serial().size + Int(grows))
  digits = try digits_from(@tokens, start, widest)
  customer = if previous.candidates.is_empty() { @payer } else { owner.customer }
  found = @catalog.complete(previous.number, digits.text, customer, owner.goes_by_serials)
  Reading { start, end: digits.end, found }
}

fn Message.customer_of(self, found: Match) -> CustomerId? {
  if found.candidates is [id] { @catalog.documents[id].customer } else { none }
}

// Whether digits that could continue a run are more likely a count, a day or a year.
fn Message.is_something_else(self, previous: Match, link: Link, shorthand: Reading) -> Bool {
  digits = squeeze(@span(shorthand))
  is_shorter = digits.size < without_leading_zeros(previous.number.serial()).size
  is_listed = not shorthand.found.candidates.is_empty()
  if link is :space and (is_shorter or @is_day(shorthand) or not is_listed) { return true }

  // This is the year in "fra 123/2026".
  if not is_listed and previous.candidates is [id] {
    if years.is_year_of(digits, @catalog.documents[id].date.year) { return true }
  }

  if digits.size > 1 or not is_shorter { return false }

  // These are the digits in "F-123/2o pago" and "F-123, 2 cajas".
  is_ordinal = @is_attached(shorthand.end, [""])
  follows_punctuation =
    @tokens[shorthand.start].gap.has(' ') and not @tokens[shorthand.start].gap.is_blank()
  is_before_word = @link_at(shorthand.end) is some((:space, next)) and not @tokens[next].is_number
  is_ordinal or (follows_punctuation and is_before_word)
}

fn Message.is_day(self, reading: Reading) -> Bool {
  squeeze(@span(reading)).size <= 2 and dates.is_month(@tokens, reading.end)
}

// A range covers only one customer's documents, since the others in it went to other customers.
fn Message.record_between(self, first: Match, last: Match, edit references: References) {
  ends = [first, last].filter(end => end.candidates.size == 1)
  listed = ends.first() else return
  if ends.any(end => end.number.series() != listed.number.series()) { return }
  for id in @catalog.between(listed.candidates[0], first.number.serial(), last.number.serial()) {
    references.documents.push_unique(id)
  }
}
