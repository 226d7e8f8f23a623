// Invoice numbers, taken apart into a series and a serial.
import ./money { is_digits }
import ./tokens { number_key, without_leading_zeros }
import ./years { is_near_year, is_year, is_year_of }

// F2026-0012 has the parts f, 2026 and 0012. The last is its serial, which counts up.
pub data Number { parts: List<Text>, serial_at: Size }

// What may stand between two parts of a number, apart from spaces.
pub const separators = ["", "-", "/", ".", "_"]

// A serial this long has more than a counter in it, such as a year.
const long_serial = 6

// The serial is the last group of digits, unless that's the year of issue, as in 12/2026 or 12/26.
// In a plain 12/2026, it may also be the year before or after.
pub fn Number.issued_in(parts: [Text], year: Int) -> Number {
  last_two = serial_positions(parts)
  has_year_last = last_two is [last, before]
    and if parts.size == 2 and is_year(parts[last]) and not is_year(parts[before]) {
      is_near_year(parts[last], year)
    } else {
      is_year_of(parts[last], year) and not is_year_of(parts[before], year)
    }

  Number { parts, serial_at: last_two[if has_year_last { 1 } else { 0 }] }
}

// If the last group of digits could be either a year or the serial, reads it the other way.
pub fn Number.other_reading(self, year: Int) -> Number? {
  [last, before] = serial_positions(@parts) else return none
  if not is_near_year(@parts[last], year) { return none }
  Number { parts: @parts, serial_at: if @serial_at == last { before } else { last } }
}

// The positions of the last two groups of digits, the last one first.
pub fn serial_positions(parts: [Text]) -> List<Size> {
  var positions = List<Size>()
  for at, part in reverse parts {
    if is_digits(part) and positions.size < 2 { positions.push(at) }
  }

  positions
}

pub fn digit_count(parts: [Text]) -> Int {
  parts.sum(part => if is_digits(part) { part.size } else { 0 })
}

pub fn Number.serial(self) -> Str { @parts[@serial_at] }

pub fn Number.key(self) -> Text { number_key(@parts) }

pub fn Number.with_serial(self, serial: Str) -> Number {
  var parts = copy @parts
  parts[@serial_at] = serial
  Number { parts, serial_at: @serial_at }
}

// What the numbers of one series have in common, such as "f 2026 #".
pub fn Number.series(self) -> Text { @with_serial("#").key() }

// The serials that `digits` can stand for after this number. After 0198, "02" is 0102, 0202 or
// 0002.
pub fn Number.completions(self, digits: Str) -> List<Number> {
  serial = @serial()
  if digits.size >= serial.size { return [@with_serial(digits)] }

  head = serial[..serial.size - digits.size]
  var serials: List<Text> = [head + digits, digits]
  if digits < serial[head.size..] and head.to_int()?.checked_add(1) is some(next_head) {
    serials.push("{next_head}{digits}")
  }

  serials.map(completed => @with_serial(completed))
}

// Compares two serials as numbers, however long they are.
pub fn is_before(serial: Str, other: Str) -> Bool {
  (left, right) = (without_leading_zeros(serial), without_leading_zeros(other))
  (left.size, left) < (right.size, right)
}

// The shorter ways that people write F2026-0012, which are 12, F12, 2026-12 and 20260012.
pub fn Number.abbreviations(self) -> List<Number> {
  var shorter: List<Number> = [Number { parts: [@serial()], serial_at: 0 }]
  if not is_digits(@parts[0]) {
    shorter.push(Number { parts: [@parts[0], @serial()], serial_at: 1 })
  }

  digits = @parts.filter(part => is_digits(part))
  serial_at = @parts[..@serial_at].count(part => is_digits(part))
  shorter.push_unique(Number { parts: digits, serial_at })
  if digit_count(digits) >= long_serial {
    shorter.push_unique(Number { parts: [digits.join("")], serial_at: 0 })
  }

  shorter.filter(number => number != self)
}

// What the numbers of one series have in common from year to year, such as "f yyyy #".
pub fn Number.pattern(self) -> Text {
  @with_serial("#").parts
    .map(part => if is_year(part) { "yyyy" } else { Text(without_leading_zeros(part)) })
    .join(" ")
}

// A long serial has to have the same length and start too. Otherwise the tax id F08123456 would
// look like one of the series F-123.
pub fn Number.strict_pattern(self) -> Text {
  if @serial().size < long_serial { return @pattern() }
  "{@pattern()} {@serial().size} digits from {@serial()[..2]}"
}

// The number as it would be in the year before and the year after, if it has the year in two
// digits.
pub fn Number.in_nearby_years(self, year: Int) -> List<Number> {
  for at, part in @parts {
    if at == @serial_at or part != (year % 100).zero_pad(2) { continue }
    return [year - 1, year + 1].map(other => {
      var number = copy self
      number.parts[at] = (other % 100).zero_pad(2)
      number
    })
  }

  []
}

test "finds the serial" {
  expect Number.issued_in(["f", "2026", "0012"], 2026).serial() == "0012"
  expect Number.issued_in(["12", each("2026", "26")], 2026).serial() == "12"
  expect Number.issued_in(["f", "26", "2026"], 2026).serial() == "2026"
  expect Number.issued_in(["12", "b"], 2026).serial() == "12"
}
