// Groups the lines of an MT940 file into tagged fields.
import ./input { Mistake }
import ./money { is_digits }
import ./tokens { seam }

// The value's lines are joined by seams.
pub data Field { line: Int, tag: Text, value: Text }

pub fn Field.first_line(self) -> Str { @value.cut('\n').0.trim() }

// Only these start a field, since a message can be chopped just before something like ":30:".
const tags = [
  "20", "21", "25", "25P", "28", "28C", "13", "13D", "34F", "60F", "60M", "61", "86", "62F", "62M",
  "64", "65", "90C", "90D", "NS",
]

pub const digits = ascii_set("0123456789")

// Skips the SWIFT envelope, and any other header before the first tag.
pub fn split(text: Str) -> List<Field> {
  var fields = List<Field>()
  for index, written in text.lines() {
    line = without_envelope(written)
    if cut_tag(line) is some((tag, value)) and not continues_time(fields, tag, value) {
      fields.push(Field { line: index + 1, tag, value })
    } else if not fields.is_empty() and not line.is_empty() {
      fields[fields.size - 1].value.add("{seam}{line}")
    }
  }

  if fields.is_empty() {
    fail Mistake { line: 1, message: "this isn't an MT940 statement" }
  }

  // A lone hyphen ends a statement. In the middle of one, it's a piece of the message.
  for at in 0..fields.size {
    if fields.get(at + 1)?.tag is some("61" | "86" | "62F" | "62M") { continue }
    fields[at].value = fields[at].value.trim_suffix("{seam}-")
  }

  fields
}

fn without_envelope(line: Str) -> Str {
  if not line.starts_with("\{1:") and not line.starts_with("-}") { return line }
  line.cut_text("\{4:").1 else ""
}

fn cut_tag(line: Str) -> (Str, Str)? {
  (tag, value) = (try line.strip_prefix(":")).cut(':')
  if not tags.has(tag) { return none }
  (tag, try value)
}

// Whether a message was chopped in a time such as 10:25:13, whose minutes only look like a tag.
fn continues_time(fields: [Field], tag: Str, value: Str) -> Bool {
  above = fields.last() else return false
  above.tag == "86"
    and is_digits(above.value.last_bytes(1))
    and tag.to_int() is some(minutes)
    and minutes < 60
    and value.skip(0, digits) == 2
}

test "a line without a known tag continues the field above" {
  expect split("\{1:F01}\{4::20:A\r\n:86:at 10\r\n:30:15 F1\r\n-\r\n2\r\n\r\n-\r\n:20:B\n-}\{5:}")
    == [
      Field { line: 1, tag: "20", value: "A" },
      Field { line: 2, tag: "86", value: "at 10\n:30:15 F1\n-\n2" },
      Field { line: 8, tag: "20", value: "B" },
    ]
}

test "a file with no tags is refused" {
  expect split(each("", "number,customer\n")) fails Mistake { line: 1, .. }
}
