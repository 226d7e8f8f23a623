// Lists, ranges and shorthand. The books and their `find` are in references.tests.
import ./helpers { chop, choppings, document }

const shorthand_lists = [
  "F2026-0123/24/26",
  "F2026-0123,24,26 GRACIES",
  "F2026-0123, 0124 i 0126",
  "F2026-0123/4/6",
  "F2026-0123-124-126",
  "F2026-0123+24 & F2026-0126",
  "FRAS 123 124 126",
  "FACTURES 123, 4 Y LA 6 DE DESEMBRE",
]

const shorthand_ranges = [
  "F2026-0123 a 0126",
  "F2026-0123 AL F2026-0126",
  "F2026-0123-26",
  "F2026-0123..6",
  "FRAS 123 FINS A LA 126",
]

const two_years = Book {
  own: "F2026-0012 F2026-0013 F2026-0014 F2026-0123 F2026-0125 F2027-0003 F2027-0014 F2027-0021",
  others: "F2026-0124",
}

// A document's number is a series with a serial in place of the #.
const all_series = ["#", "R-#", "R-00#", "R2026#", "F2026-#", "#/2026", "25/#", "B#"]
const serial_heads = ["", "1", "12", "104", "204", "2026013"]
const list_joints = [", ", ",", " ", " I ", " Y LA ", "; ", " + "]

data Listed { series: u8, serial_head: u8, separator: u8 }

fn pick(choices: [Str], choice: u8) -> Str { choices[Int(choice) % choices.size] }

// Half of the numbers are plain. Each serial ends in a digit of its own, so that none is shorthand
// for another.
fn numbers_of(drawn: [Listed]) -> List<Text> {
  List.filled_by(min(drawn.size, 5), at => {
    series = if drawn[at].series % 2 == 0 { "#" } else { pick(all_series, drawn[at].series / 2) }
    series.replace("#", "{pick(serial_heads, drawn[at].serial_head)}{at + 1}")
  })
}

// Every rotation of the numbers, forward and backward. For up to three, that's every order.
fn orders_of(numbers: [Text]) -> List<List<Text>> {
  List
    .filled_by(numbers.size, at => numbers[at..] + numbers[..at])
    .flat_map(order => [order, order.reversed()])
}

// Whose a document is, if it's listed at all.
type Holder = nobody | payer | other

fn held_by(holder: Holder, rows: [(Str, Holder)]) -> List<Text> {
  rows.filter(row => row.1 == holder).map(row => Text(row.0))
}

// Shorthand and ranges

test "a run lists its numbers, and a range covers the customer's own, wherever it's chopped" {
  run = each(shorthand_lists[..] + shorthand_ranges)
  text = chop(run, each(0..=run.size), each(3, 65))
  expect padded.find(text, each(0, none)) == "F2026-0123 F2026-0124 F2026-0126"
}

test "a list doesn't cover the numbers between" {
  expect padded.find(each("F2026-0123/26", "F2026-0123 - F2026-0126")) == "F2026-0123 F2026-0126"
  expect padded.find("F2026-0123-126-199") == "F2026-0123 F2026-0126 F2026-0199"
}

test "neither the last hyphen of a list nor a range across series covers the numbers between" {
  expect padded.find("F2026-0012-123-126") == "F2026-0012 F2026-0123 F2026-0126"
  expect Book { own: "F-1 F-2 R-3" }.find("F-1 AL R-3") == "F-1 R-3"
}

test "a run may carry over into the next hundred" {
  expect padded.find(each("F2026-0199/00", "F2026-0199/200")) == "F2026-0199 F2026-0200"
  expect unpadded.find("A-99, 100") == "A-99 A-100"
}

test "runs work in every style of numbering" {
  expect plain.find(each("PAGO 1043/44/45", "1043 1044 1045", "FRA 1043-45")) == "1043 1044 1045"
  expect year_last.find(each("FRAS 12, 13 Y 14/2026", "FRAS 12/2026 A 14/2026"))
    == "12/2026 13/2026 14/2026"
  expect Book { own: "F260123 F260124" }.find("F260123/24") == "F260123 F260124"
  expect unpadded.find("A-7 A-30") == "A-7 A-30"
  expect unpadded.find("A-7 a 30") == "A-7 A-12 A-30"
}

test "shorthand never reaches another customer's invoice" {
  expect padded.find("F2026-0124/25/26", each(0, none)) == "F2026-0124 F2026-0126 ?25"
}

test "a range may start at a number that's no longer open" {
  expect padded.find("FRAS 120 A 124") == "F2026-0123 F2026-0124 ?120"
}

test "shorthand that fits two invoices is left open" {
  expect Book { own: "F-024 F-123 F-124" }.find("F-123/24") == "F-123 ?24=F-124|F-024"
}

test "shorthand may have two digits before a word, but no more than its series" {
  expect padded.find("F2026-0123, 24 GRACIES") == "F2026-0123 F2026-0124"
  expect padded.find("F2026-0123, 08012 BARCELONA") == "F2026-0123"
}

// Where a run ends

test "what follows a number isn't always a run" {
  rest =
    each(" 24 GENER", ", 124,00", " 24/01/27", "/2026", ", 4 CAIXES", "/4a PART", " 777", " - 24%")
  expect padded.find("F2026-0123{rest}") == "F2026-0123"
}

test "a short word after a number isn't shorthand" {
  expect padded.find(each("F2026-0123, OK", "F2026-0123/GEN")) == "F2026-0123"
}

test "a date, an amount or an ordinal after a number isn't a number in full" {
  rest = each(" 7 GENER", ", 7 DE GENER", " 7/01/27", ", 7,00", " 7 EUR", " A 7 DIAS", "/7a PART")
  expect mixed.find("FRA 1043{rest}") == "1043"
}

test "a piece of a chopped number is neither shorthand nor a number in full" {
  expect Book { own: "R-10 R-12 1044" }.find("R-12, 10\n44") == "R-12 1044"
  expect Book { own: "R-0012 2" }.find("R-0012/2\n5") == "R-0012 ?25"
}

// Numbers in full

test "an announced list of numbers in full is found in any order, wherever it's chopped" (
  drawn: List<Listed>,
  first_line: u8,
) {
  payer: CustomerId? = each(0, none)
  numbers = numbers_of(drawn)
  book = Book { own: numbers.join(" "), others: "Z-9" }
  for order in orders_of(numbers) {
    list = order.join(pick(list_joints, drawn[0].separator))
    for text in ["FRAS {list}", chop("FRAS {list} GRACIES", Int(first_line) % 40, 27)] {
      expect (text, book.find(text, payer)) == (text, order.join(" "))
    }
  }
}

// A bare comma is left out, since without a word such as "factura", 1,12 is an amount.
test "an unannounced list is found whole in any order, if any of its numbers counts alone" (
  drawn: List<Listed>,
) {
  payer: CustomerId? = each(0, none)
  paid: Euros = each(1, 100)
  numbers = numbers_of(drawn)
  book = Book { own: numbers.join(" ") }
  counts = numbers.any(number => book.find("PAGO {number}", payer, paid) == number)
  for order in orders_of(numbers) {
    text = "PAGO {order.join(pick(list_joints.filter(s => s != ","), drawn[0].separator))} GRACIES"
    expect (text, book.find(text, payer, paid)) == (text, if counts { order.join(" ") } else { "" })
  }
}

test "a number in full stays with the customer whose list it's in" {
  payer: CustomerId? = each(0, none)
  expect mixed.find("FRAS R-0012, 1046, 1044", payer) == "R-0012 1044 ?1046"
  expect mixed.find("FRAS 1043, R-0099, 1044", payer) == "1043 1044 ?R-0099"
  expect mixed.find("FRAS R-0099, 1044", payer) == "1044 ?R-0099"
  expect mixed.find("R-0099 1046", payer) == "?R-0099"
}

test "two numbers in full aren't joined into one that isn't open" {
  book = Book { own: "2043 2044 R2026-0007" }
  expect book.find(each("FRAS 2043 2044", "FRAS 2043/2044"), each(0, none)) == "2043 2044"
  expect book.find("FRA 2026/2044") == "?2026/2044"
  expect book.find("FRA 2043/0008") == "?2043/0008"
}

test "a list bears out only its own customer's number, and not a date or a code" {
  expect mixed.find("SOCI 1046, 1043", paid: each(1, 100)) == "1043"
  expect mixed.find("SOCI 1046 R-0012", each(0, none), each(1, 100)) == "R-0012"
  expect mixed.find(each("PED-7, R-0012", "7 CAIXES R-0012")) == "R-0012"
  expect mixed.find(each("7, 1043 EUR", "7 1043ml")) == ""
  expect plain.find(each("QUOTA GENER 2027 1043", "GEN\nER DE 2027, 1043")) == "1043"
}

test "an amount that several customers owe doesn't bear out a list" {
  expect mixed.find(each("1043, 1044", "1043/1044", "7 1044"), none, paid: 100) == ""
}

test "an abbreviation at the head of a list isn't borne out by the rest" {
  expect padded.find("SOCI 124, F2026-0123", none) == "F2026-0123"
}

// Digits that could be shorthand or a number in full

test "digits that find a document as shorthand keep that meaning" {
  expect mixed.find(each("R-0012/13", "R-0012, 13", "R-0012 13")) == "R-0012 R-0013"
  expect mixed.find("R-0012, 1043/44") == "R-0012 1043 1044"
  expect Book { own: "1043 1044 44" }.find("FRAS 1043, 44") == "1043 ?44=1044|44"
  expect Book { own: "F-120 F-122 124" }.find("F-120 A 124") == "F-120 F-122 ?124"
}

test "digits that repeat an earlier number than the one before them are shorthand" {
  expect Book { own: "12 R-0012 R-0013" }.find("FRAS R-0012, R-0013, 12") == "R-0012 R-0013"
}

test "digits that repeat a number state nothing new, unless they're the same customer's number" {
  expect Book { own: "R-0012", others: each("", "12") }.find("FRAS R-0012, 12") == "R-0012"
  expect Book { own: "F-1012 F-12 12" }.find("FRAS F-1012, 12") == "F-1012 ?12=F-1012|F-12"
}

test "a plain number and one that ends in its digits are found in either order, however chopped" {
  plain_number = each("7", "12", "104")
  longer = each("R-#", "R-00#", "R2026#", "F2026-1#", "#/2026", "25/#", "B#", "10#")
    .replace("#", plain_number)
  separator = each(list_joints)
  payer: CustomerId? = each(0, none)
  book = Book { own: "{plain_number} {longer}", others: "Z-9" }
  for order in orders_of([plain_number, longer]) {
    list = "FRAS {order.join(separator)}"
    for at in 0..list.size {
      text = chop(list, at, 65)
      expect (text, book.find(text, payer)) == (text, order.join(" "))
    }
  }
}

// Digits after a serial alone

test "after a serial alone, digits go to a document just if it's the only one that they fit" {
  (digits, completed) = each(("3", "F2026-0123"), ("34", "F2026-0134"), ("126", "F2026-0126"))
  by_serial = each("F2027-0#", "R-#", "#/2027", "#").replace("#", digits)
  rows: List<(Str, Holder)> = [(completed, each(Holder.all)), (by_serial, each(Holder.all))]
  fitting = held_by(:payer, rows)
  own = "F2026-0121 F2026-0125 {fitting.join(" ")}"
  others = held_by(:other, rows).join(" ")
  last = match fitting {
    [only] => only
    else => "?{digits}={fitting.join("|")}".trim_suffix("=")
  }

  (start, first) = each(
    ("FRAS 125 I ", "F2026-0125"),
    ("FRA N0125/", "F2026-0125"),
    ("FRAS 121, 5 I ", "F2026-0121 F2026-0125"),
  )

  payer: CustomerId? = each(0, none)
  for text in choppings("{start}{digits}") {
    expect (text, Book { own, others }.find(text, payer)) == (text, "{first} {last}")
  }
}

test "shorthand after more than a serial stays in that series" {
  start = each("F2026-0125", "2026/125", "F125", "20260125", "FRAS 125, F2026-0125")
  expect two_years.find("FRAS {start} I 3") == "F2026-0125 F2026-0123"
  expect two_years.find("F2026-0012/13/14") == "F2026-0012 F2026-0013 F2026-0014"
  expect Book { own: "1043 1044 F-44" }.find("FRAS 1043, 44") == "1043 1044"
}

test "a serial of another series is a serial alone, even in a full number's run" {
  expect two_years.find("F2026-0125, 21, 14") == "F2026-0125 F2027-0021 ?14=F2027-0014|F2026-0014"
}

test "a run stays with its customer after digits that fit two documents" {
  expect two_years.find("FRAS 125, 3, 4", none) == "F2026-0125 ?3=F2026-0123|F2027-0003 ?4"
}

test "a row with nothing open is no rival to shorthand" {
  documents = [document("F2026-0123", 0), document("F2026-0125", 0), document("F2027-0003", 0, 0)]
  expect find(Catalog(documents), "FRAS 125 I 3", 0, 1, 2027).documents == [1, 0]
}

// Series letters that are also words

test "a series letter that's also a word stays with its number in a list, wherever it's chopped" {
  series = each("A", "E", "I", "Y")
  book = Book { own: "R-1 {series}7 {series}9 {series}12" }
  first = each("R-1", "{series}7")
  text = "FRAS {first}{each(", ", "; ", " I ")}{series}{each("", " ")}12"
  expect book.find(chop(text, each(0..=text.size), 65), each(0, none)) == "{first} {series}12"
}

test "a word that's also a series is still a word before payment terms, or without a comma" {
  expect unpadded.find("A-12, A 30 DIAS") == "A-12"
  expect unpadded.find("FRAS A 7 A 30") == "A-7 A-12 A-30"
}

test "the article in a list isn't a series, if it's chopped or that series is another customer's" {
  expect Book { own: "7 12 A-12" }.find("FRAS 7 I L\nA 12") == "7 12"
  expect Book { own: "7 12", others: "A-12" }.find("FRAS 7 I A 12") == "7 12"
}
