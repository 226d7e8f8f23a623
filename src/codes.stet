// Blanks out codes such as a bank's 7C3F0266A1D8, so that no piece of one is taken for a number, a
// name or a year.
import unicode
import ./catalog { Catalog, distinctive_digits }
import ./money { is_digits }
import ./numbers { digit_count, separators }
import ./tokens { Token, is_letter_or_digit, longest_phrase, parts, seam, tokenize }
import ./words

const shortest_code = 12
const fewest_letters_after_digits = 2

// What a number may have besides its letters and digits.
const inside_number: List<Char> = (seam + separators[..].join("")).char_list()

// The search through one text. `done` is where the last code that was blanked ends.
type CodeSearch { catalog: read Catalog, chars: List<Char>, done: Size = 0 }

// The characters from `start` up to `end`, with any seams among them.
data Span { start: Size, end: Size }

// Returns the text with spaces in place of each code, apart from the listed numbers that it states.
pub fn blank(catalog: Catalog, text: Str) -> Text {
  var search = CodeSearch { catalog, chars: text.char_list() }, blanked = ""
  for code in search.codes() {
    blanked.add(search.text(search.done, code.start))
    blanked.add(search.numbers_in(code))
    search.done = code.end
  }

  blanked + search.text(search.done, search.chars.size)
}

fn CodeSearch.text(self, start: Size, end: Size) -> Text { Text.from_chars(@chars[start..end]) }

fn CodeSearch.codes(self) -> List<Span> {
  var codes = List<Span>(), start: Size = 0
  for end in 0..=@chars.size {
    if @chars.get(end) is some('0'..='9' | 'a'..='f' | 'A'..='F' | '-' | '\n') { continue }
    if @code_in(start, end) is some(code) { codes.push(code) }
    start = min(end + 1, @chars.size)
  }

  codes
}

// These characters are all of the kinds that a code has, but may begin or end inside another word.
// A code reaches across as many seams as it can.
fn CodeSearch.code_in(self, from: Size, to: Size) -> Span? {
  if not @is_like_code(from, to) { return none }
  var start = from, end = to
  while start < end and not @is_edge(start) and not @ends_label(from, start) { start += 1 }
  while start < end and not @is_edge(end) { end -= 1 }
  if @is_like_code(start, end) and not @is_list(start, end) { Span { start, end } } else { none }
}

fn CodeSearch.is_like_code(self, start: Size, end: Size) -> Bool {
  var size = 0, letters_after_digits = 0, follows_digit = false
  for char in @chars[start..end] {
    if char == '\n' { continue }
    size += 1
    if follows_digit and unicode.is_letter(char) { letters_after_digits += 1 }
    follows_digit = char.is_digit()
  }

  size >= shortest_code and letters_after_digits >= fewest_letters_after_digits
}

// Whether a word may start or end at `at`, as it may at a seam.
fn CodeSearch.is_edge(self, at: Size) -> Bool {
  at == 0 or at == @chars.size or not @chars[at - 1..at + 1].all(char => is_in_word(char))
}

fn is_in_word(char: Char) -> Bool { char == '-' or is_letter_or_digit(char) }

// A label reads as a space, and its last letters may be a code's kind, as in REF-7C3F0266A1D8.
fn CodeSearch.ends_label(self, from: Size, at: Size) -> Bool {
  at - from < longest_phrase
    and @chars[from..at].all(char => unicode.is_letter(char))
    and @follows(at, words.label_end)
}

// Whether one of the phrases that `phrase_end` finds comes right before `at`.
fn CodeSearch.follows(self, at: Size, phrase_end: fn([Token], Size) -> Size?) -> Bool {
  for start in max(at - longest_phrase, @done)..at {
    if not @is_edge(start) { continue }
    tokens = tokenize(@text(start, at))
    if phrase_end(tokens, 0) == tokens.size { return true }
  }

  false
}

// Numbers on lines of their own, as in A-101|A-102|A-103, would make a code if they were joined.
fn CodeSearch.is_list(self, start: Size, end: Size) -> Bool {
  text = @text(start, end)
  lines = text.split_text(seam).filter(line => not line.is_empty())
  lines.size > 1 and lines.all(line => @is_like_number(line))
}

// Any piece such as A3 could be in a listed series, so an unlisted number has to look more like
// one.
fn CodeSearch.is_like_number(self, line: Str) -> Bool {
  if is_digits(line) { return true }
  found = @catalog.look_up(tokenize(line), none) else return false
  not found.candidates.is_empty()
    or found.number.serial().size == @catalog.widest_serial(found.number)
    or (line.has('-') and not found.is_too_wide)
}

// What's left of the code. A number that counts may also begin before it or end after it.
fn CodeSearch.numbers_in(self, code: Span) -> Text {
  // At worst, there's a seam after each of its characters.
  var at = max(code.start - 2 * @catalog.longest_written(), 0), kept = ""
  while at < code.end {
    if @number_end(at, code) is some(end) {
      kept.add(@text(max(at, code.start), min(end, code.end)))
      if end < code.end { kept.push(' ') }
      at = end
    } else {
      if at >= code.start { kept.push(' ') }
      at += 1
    }
  }

  kept
}

// If a number that starts at `start` counts in spite of the code, returns where the longest ends.
fn CodeSearch.number_end(self, start: Size, code: Span) -> Size? {
  is_word_start = @is_edge(start)
  if not is_letter_or_digit(@chars[start]) or (start < code.start and not is_word_start) {
    return none
  }

  most = @catalog.longest_written()
  var squeezed = "", longest: Size? = none
  for last in start..@chars.size {
    char = @chars[last]
    if inside_number.has(char) { continue }
    if not is_letter_or_digit(char) or squeezed.size >= most { break }
    squeezed.push_char(char.lower_ascii())
    if last < code.start { continue }

    end = last + 1
    is_inside = code.start <= start and end <= code.end
    if (is_inside and @catalog.has_long_number(squeezed))
        or (is_word_start and @is_edge(end) and @counts_as_word(start, end, code)) {
      longest = end
    }
  }

  longest
}

// The code may be a listed number itself. Or a seam may stand for the space between it and one,
// which is believed only of a long number, or of one that "factura" announces.
fn CodeSearch.counts_as_word(self, start: Size, end: Size, code: Span) -> Bool {
  tokens = tokenize(@text(start, end))
  found = @catalog.look_up(tokens, none) else return false
  if found.candidates.is_empty() or found.is_too_wide { return false }

  is_long = digit_count(parts(tokens)) >= distinctive_digits
  if found.form is not :abbreviated and (is_long or @is_like_code(start, end)) { return true }

  is_head = end < code.end and @chars[min(code.start, start)..start].all(char => char == '\n')
  is_head and @is_like_code(end, code.end) and @follows(start, words.announcement_end)
}
