import time
import ./documents { CustomerId, Document }
import ./money { Amount }

pub const december = time.Date { year: 2026, month: 12, day: 1 }

pub fn document(number: Str, customer: CustomerId, amount: Amount = 100) -> Document {
  Document { number, customer, date: december, amount }
}

// Chops ASCII text into lines, the first of them `first` characters long.
pub fn chop(text: Str, first: Size, width: Int) -> Text {
  var lines: List<Text> = [text.first_bytes(first)], rest = text[min(first, text.size)..]
  while not rest.is_empty() {
    lines.push(rest.first_bytes(width))
    rest = rest[min(width, rest.size)..]
  }

  lines.join("\n")
}

// The text as it is, chopped at each place, and with a line break in place of each space.
pub fn choppings(text: Str) -> List<Text> {
  var chopped: List<Text> = [text]
  for at in 1..text.size {
    head = text.first_bytes(at)
    rest = text[head.size..]
    chopped.push("{head}\n{rest}")
    if rest.starts_with(" ") { chopped.push("{head}\n{rest[1..]}") }
  }

  chopped
}
