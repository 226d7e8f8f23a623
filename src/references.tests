// Single numbers. The tests of lists, labels and other kinds of number are beside those parts.
import ./documents { Document }
import ./helpers { chop, choppings, december, document }

// Customer 0 has the documents in `own`, and customer 1 those in `others`. The series R is
// for credit notes.
data Book { own: Str, others: Str = "" }

const padded = Book {
  own: "F2026-0001 F2026-0012 F2026-0123 F2026-0124 F2026-0126 F2026-0199 F2026-0200 R2026-0003",
  others: "F2026-0125 F2026-0500",
}

const unpadded = Book { own: "A-1 A-7 A-12 A-30 A-99 A-100", others: "A-123" }

const plain = Book { own: "1043 1044 1045 150 2027 2100", others: "1046" }
const year_last = Book { own: "12/2026 13/2026 14/2026" }
const mixed = Book { own: "1043 1044 13 7 R-0012 R-0013", others: "1046" }

// Shows an unlisted number as ?NUMBER, and an ambiguous one as ?NUMBER=ONE|OTHER.
fn Book.find(self, text: Str, payer: CustomerId? = 0, paid: Euros = 1) -> Text {
  documents = @own.words().map(n => document(n, 0, if n.starts_with("R") { -30 } else { 100 }))
    + @others.words().map(n => document(n, 1))
  references = find(Catalog(documents), text, payer, paid, 2027)
  var shown = references.documents.map(id => documents[id].number)
  for unresolved in references.unresolved {
    candidates = unresolved.candidates.map(id => documents[id].number).join("|")
    shown.push("?{unresolved.written}={candidates}".trim_suffix("="))
  }

  shown.join(" ")
}

// Few customers and fees, so that they often coincide.
type Member = CustomerId where it <= 2
type Fee = Int where -1 <= it <= 3
data Billed { member: Member, fee: Fee, day: u8 }

// Random text seldom has a number in it, so this builds messages from the pieces that matter.
const pieces = [
  "F", "a", "y", "fra", "eur", "es", "2026", "0123", "12", "9", "0", "99999999999999999999", " ",
  "-", "/", ",", ".", "\n",
]

// Spellings

test "a number is found in any usual spelling" {
  text = each("F2026-0123", "pago f2026/123.", "F 2026 0123", "F20260123", "(F.2026_00123)")
  expect padded.find(text, each(0, 1, none)) == "F2026-0123"
}

test "a number that's stated twice counts once" {
  expect padded.find("F2026-0123 F2026-0012 F2026-123") == "F2026-0123 F2026-0012"
}

test "a space may follow a series letter, but a comma ends the number" {
  expect Book { own: "F-12" }.find("PAGO F 12") == "F-12"
  expect Book { own: "F-12" }.find("ESCALA F, 12") == ""
}

test "a short number isn't pieced together across a separator" {
  expect Book { own: "F12" }.find("F1/2") == "?F1 ?2"
}

test "a number that fits two documents is left open" {
  expect Book { own: "F11-234 F112-34" }.find("F11234") == "?F11234=F11-234|F112-34"
}

// Chopped numbers

test "numbers are found wherever the lines are chopped" {
  text = chop("PAGO F2026-0123, F2026-0012 F2026-0013 GRACIES", each(0..46), each(1, 2, 7, 65))
  expect padded.find(text) == "F2026-0123 F2026-0012 ?F2026-0013"
}

test "a line break may have taken the place of a space" {
  expect padded.find("PAGO\nF2026-0123\nF2026-0012\n150 EUR") == "F2026-0123 F2026-0012"
  expect padded.find("F2026-0001\n2 CAIXES") == "F2026-0001"
}

test "a space that the bank put inside a number is ignored" {
  expect padded.find(each("F2026-01 23", "F20 26-0123", "F2026-01\n  23")) == "F2026-0123"
  expect Book { own: "F2026-1 F2026-12" }.find("F2026-1 2 CAIXES") == "F2026-1"
}

test "the first piece of a chopped number isn't taken for another invoice" {
  expect unpadded.find("A-1\n2") == "A-12"
  expect unpadded.find("A-1\n3") == "?A-13"
  expect unpadded.find("A-12\n3") == "A-123"
  expect padded.find("F2026-001\n3") == "?F2026-0013"
}

// Numbers that aren't listed

test "a number that isn't open is reported, even from another year" {
  expect padded.find("F2026-0777 F2025-0123 F20260778") == "?F2026-0777 ?F2025-0123 ?F20260778"
  expect Book { own: "FV26/014" }.find("FV25/014") == "?FV25/014"
}

test "an announced number that isn't open is reported" {
  expect padded.find("FRA 1\n3") == "?13"
  expect padded.find("FRA X-123") == "?X-123"
  expect year_last.find("FRA 12/2025") == "?12/2025"
  expect padded.find(each("FACTURA", "FACTURA DE GENER", "FACTURA GENER-27")) == ""
}

test "a number whose series isn't listed is reported, and isn't the one with its digits" {
  digits = each("2026-0123", "2026/0123", "20260123")
  book = Book { own: each("F2026-0123", "2026/0123", "20260123") }
  number = each("R", "B", "A", "R-", "R/", "PR", "ALB-") + digits
  text = each("{number}", "PAGO {number} GRACIES", "FRA {number}")
  expect (text, book.find(text, each(0, none))) == (text, "?{number}")
}

test "a chopped number keeps its unlisted series" {
  number = each("B2026-0123", "B-2026-0123", "ALB-2026-0123")
  for text in choppings(number) { expect (text, padded.find(text)) == (text, "?{number}") }
}

// Serials alone

test "after a word for invoice, the serial alone is enough" {
  text =
    each("FRA 123", "Factura nº 0123", "fra.123", "FACT\nURA NUM 1\n23", "FRA 2026/123", "F123")
  expect padded.find(text, each(0, none)) == "F2026-0123"
  expect year_last.find(each("FRA 12", "FRA 12/2026", "FRA 012-2026")) == "12/2026"
  expect plain.find("FRA 1043 EUR 150,00") == "1043"
}

test "a serial alone is never another customer's" {
  expect padded.find("FRA 125") == "?125"
  expect Book { own: "F-12", others: "12" }.find("FRA 12") == "F-12"
}

test "a serial that's in two series is left open" {
  expect Book { own: "F-3 R-3" }.find("FRA 3") == "?3=F-3|R-3"
  expect Book { own: "F-3", others: "R-3" }.find("FRA 3") == "F-3"
}

test "each number of a series is found by its serial and in a range, even one that's like a year" {
  series = each("#/2026", "#/26", "F#/2026", "2026-#", "26/#", "F26-#", "1-#")
  serial = each(25, 26, 27, 2025, 2026, 2027)
  numbers = List.filled_by(5, at => series.replace("#", "{serial - 2 + at}"))

  // The last of them is dated in the next year.
  var documents = numbers.map(number => document(number, 0))
  documents[4].date = december.plus_days(32) else panic("the day is small")
  catalog = Catalog(documents)
  for at in 0..5 {
    expect (numbers[at], find(catalog, "FRA {serial - 2 + at}", 0, 1, 2027).documents)
      == (numbers[at], [at])
  }

  expect find(catalog, "FRAS {numbers[0]} AL {numbers[4]}", 0, 1, 2027).documents.sorted()
    == [0, 1, 2, 3, 4]
}

test "abono announces a credit note, and nothing else" {
  book = Book { own: "F-3 F-12 R-3" }
  expect book.find(each("FRA 12 MENOS ABONO 3", "FRA 12 - ABONAMENT Nº 3")) == "F-12 R-3"
  expect book.find(each("ABONO 12", "ABONO 4711", "ABONO 3,00 EUR", "ABONO")) == ""
}

test "abono doesn't find a credit note whose serial is an invoice's whole number" {
  expect Book { own: "3 12 R-3" }.find("FRA 12 MENOS ABONO 3") == "12"
}

// Plain numbers

test "a plain number counts if the payer or the amount bears it out" {
  expect plain.find(each("PAGO 1043", "PAGO\n10\n43")) == "1043"
  expect plain.find("PAGO 1043", each(1, none)) == ""
  expect Book { own: plain.own }.find("PAGO 1043", none, paid: 100) == "1043"
  expect plain.find("PAGO 1043", none, paid: 100) == ""  // Another customer owes 100 too.
  expect padded.find("PAGO 20260123", none) == "F2026-0123"
}

test "a plain number needs its payer, or an amount that no other customer owes" (
  named: Billed,
  rest: List<Billed>,
  payer: Member?,
) {
  series = each("", "F2026-0", "A-")
  var documents = List<Document>()
  for at, billed in [named] + rest.first_items(4) {
    date = december.plus_days(billed.day) else panic("the day is small")
    documents.push(Document {
      ..document("{series}{124 + at}", billed.member, Euros(billed.fee)),
      date,
    })
  }

  catalog = Catalog(documents)
  for paid in 1..=3 {
    debtors = Set.of(documents.filter(d => d.amount == Euros(paid)).map(d => d.customer)).keys()
    is_theirs = payer == named.member
    is_only_debtor = named.fee == paid and debtors == [named.member]

    // An abbreviation never stands for the invoice of someone other than a known payer.
    counts = is_theirs or (is_only_debtor and (payer is none or series == ""))
    for text in ["QUOTA SOCI 124", "C/ MALLORCA 1\n24, BAIXOS", "124"] {
      found = find(catalog, text, payer, Euros(paid), 2027)
      expect if counts { found.documents == [0] } else { found.is_empty() }
    }
  }
}

// Any message

test "no mix of numbers and separators makes it panic" (choices: List<u8>) {
  text = choices.map(choice => pieces[Int(choice) % pieces.size]).join("")
  for book in [padded, unpadded, plain, year_last] { _ = book.find(text) }
}

test "no message makes it panic" (text: Text) { _ = padded.find(text) }
