// What the tests of several modules share.
import random
import time
import ./documents { CustomerId, Document, OpenItems }
import ./intake { Intake, Posting }
import ./money { Amount }
import ./plans { Payment }

pub const december = time.Date { year: 2026, month: 12, day: 1 }

pub fn document(number: Str, customer: CustomerId, amount: Amount = 100) -> Document {
  Document { number, customer, date: december, amount }
}

// What a run has read by the time that it applies the decisions and matches the payments.
pub data Inputs { items: OpenItems, postings: List<Posting>, payments: List<Payment> }

// Reads a list that has these rows, and one statement file.
pub fn read_inputs(rows: Str, statement: Str, file: Str = "bank") -> Inputs {
  read_files(rows, [(file, Text(statement))])
}

// Reads a list that has these rows, and statement files that are each a name and a text.
pub fn read_files(rows: Str, files: [(Str, Text)]) -> Inputs {
  items = documents.parse("number,customer,date,amount\n{rows}")
  var received = Intake()
  for (name, text) in files { received.add(name, text) }
  Inputs { items, postings: received.postings, payments: received.payments(items) }
}

// Chops ASCII text into lines, the first of them `first` characters long.
pub fn chop(text: Str, first: Size, width: Int) -> Text {
  var lines: List<Text> = [text.first_bytes(first)], rest = text[min(first, text.size)..]
  while not rest.is_empty() {
    lines.push(rest.first_bytes(width))
    rest = rest[min(width, rest.size)..]
  }

  lines.join("\n")
}

// The text as it is, chopped at each place, and with a line break in place of each space.
pub fn choppings(text: Str) -> List<Text> {
  var chopped: List<Text> = [text]
  for at in 1..text.size {
    head = text.first_bytes(at)
    rest = text[head.size..]
    chopped.push("{head}\n{rest}")
    if rest.starts_with(" ") { chopped.push("{head}\n{rest[1..]}") }
  }

  chopped
}

// The account with its letters in either case, and with spaces of several kinds.
pub fn any_spelling(account: Str, edit rng: random.Rng) -> Text {
  var spelled = ""
  for char in account.chars {
    spelled.push_char(if rng.chance(0.5) { char.lower_ascii() } else { char })
    spelled.add(["", "", " ", "\t", "\u{a0}"][rng.below(5)])
  }

  spelled
}
