import ./documents { Document }
import ./helpers { chop, choppings, december, document }

// Customer 0 has the documents in `own`, and customer 1 those in `others`. The series R is
// for credit notes.
data Book { own: Str, others: Str = "" }

const padded = Book {
  own: "F2026-0001 F2026-0012 F2026-0123 F2026-0124 F2026-0126 F2026-0199 F2026-0200 R2026-0003",
  others: "F2026-0125 F2026-0500",
}

const unpadded = Book { own: "A-1 A-7 A-12 A-30 A-99 A-100", others: "A-123" }

const plain = Book { own: "1043 1044 1045 150 2027 2100", others: "1046" }
const year_last = Book { own: "12/2026 13/2026 14/2026" }
const mixed = Book { own: "1043 1044 13 7 R-0012 R-0013", others: "1046" }

// Shows an unlisted number as ?NUMBER, and an ambiguous one as ?NUMBER=ONE|OTHER.
fn Book.find(self, text: Str, payer: CustomerId? = 0, paid: Euros = 1) -> Text {
  documents = @own.words().map(n => document(n, 0, if n.starts_with("R") { -30 } else { 100 }))
    + @others.words().map(n => document(n, 1))
  references = find(Catalog(documents), text, payer, paid, 2027)
  var shown = references.documents.map(id => documents[id].number)
  for unresolved in references.unresolved {
    candidates = unresolved.candidates.map(id => documents[id].number).join("|")
    shown.push("?{unresolved.written}={candidates}".trim_suffix("="))
  }

  shown.join(" ")
}

test "a number is found in any usual spelling" {
  text = each("F2026-0123", "pago f2026/123.", "F 2026 0123", "F20260123", "(F.2026_00123)")
  expect padded.find(text, each(0, 1, none)) == "F2026-0123"
}

test "a number that's stated twice counts once" {
  expect padded.find("F2026-0123 F2026-0012 F2026-123") == "F2026-0123 F2026-0012"
}

test "numbers are found wherever the lines are chopped" {
  text = chop("PAGO F2026-0123, F2026-0012 F2026-0013 GRACIES", each(0..46), each(1, 2, 7, 65))
  expect padded.find(text) == "F2026-0123 F2026-0012 ?F2026-0013"
}

test "a line break may have taken the place of a space" {
  expect padded.find("PAGO\nF2026-0123\nF2026-0012\n150 EUR") == "F2026-0123 F2026-0012"
  expect padded.find("F2026-0001\n2 CAIXES") == "F2026-0001"
}

test "a space that the bank put inside a number is ignored" {
  expect padded.find(each("F2026-01 23", "F20 26-0123", "F2026-01\n  23")) == "F2026-0123"
  expect Book { own: "F2026-1 F2026-12" }.find("F2026-1 2 CAIXES") == "F2026-1"
}

test "the first piece of a chopped number isn't taken for another invoice" {
  expect unpadded.find("A-1\n2") == "A-12"
  expect unpadded.find("A-1\n3") == "?A-13"
  expect unpadded.find("A-12\n3") == "A-123"
  expect padded.find("F2026-001\n3") == "?F2026-0013"
}

test "a number that isn't open is reported, even from another year" {
  expect padded.find("F2026-0777 F2025-0123 F20260778") == "?F2026-0777 ?F2025-0123 ?F20260778"
  expect Book { own: "FV26/014" }.find("FV25/014") == "?FV25/014"
}

test "a tax id isn't an invoice number" {
  expect padded.find("NIF F08123456") == ""
  expect unpadded.find("CIF A08123456") == ""
}

test "a number that fits two documents is left open" {
  expect Book { own: "F11-234 F112-34" }.find("F11234") == "?F11234=F11-234|F112-34"
}

test "after a word for invoice, the serial alone is enough" {
  text =
    each("FRA 123", "Factura nº 0123", "fra.123", "FACT\nURA NUM 1\n23", "FRA 2026/123", "F123")
  expect padded.find(text, each(0, none)) == "F2026-0123"
  expect year_last.find(each("FRA 12", "FRA 12/2026", "FRA 012-2026")) == "12/2026"
  expect plain.find("FRA 1043 EUR 150,00") == "1043"
}

test "a serial alone is never another customer's" {
  expect padded.find("FRA 125") == "?125"
  expect Book { own: "F-12", others: "12" }.find("FRA 12") == "F-12"
}

test "a serial that's in two series is left open" {
  expect Book { own: "F-3 R-3" }.find("FRA 3") == "?3=F-3|R-3"
  expect Book { own: "F-3", others: "R-3" }.find("FRA 3") == "F-3"
}

test "an announced number that isn't open is reported" {
  expect padded.find("FRA 1\n3") == "?13"
  expect padded.find("FRA X-123") == "?X-123"
  expect year_last.find("FRA 12/2025") == "?12/2025"
  expect padded.find(each("FACTURA", "FACTURA DE GENER", "FACTURA GENER-27")) == ""
}

test "a plain number counts if the payer or the amount bears it out" {
  expect plain.find(each("PAGO 1043", "PAGO\n10\n43")) == "1043"
  expect plain.find("PAGO 1043", each(1, none)) == ""
  expect Book { own: plain.own }.find("PAGO 1043", none, paid: 100) == "1043"
  expect plain.find("PAGO 1043", none, paid: 100) == ""  // Another customer owes 100 too.
  expect padded.find("PAGO 20260123", none) == "F2026-0123"
}

// Few customers and fees, so that they often coincide.
type Member = CustomerId where it <= 2
type Fee = Int where -1 <= it <= 3
data Billed { member: Member, fee: Fee, day: u8 }

test "a plain number needs its payer, or an amount that no other customer owes" (
  named: Billed,
  rest: List<Billed>,
  payer: Member?,
) {
  series = each("", "F2026-0", "A-")
  var documents = List<Document>()
  for at, billed in [named] + rest.first_items(4) {
    date = december.plus_days(billed.day) else panic("the day is small")
    documents.push(Document {
      ..document("{series}{124 + at}", billed.member, Euros(billed.fee)),
      date,
    })
  }

  catalog = Catalog(documents)
  for paid in 1..=3 {
    debtors = Set.of(documents.filter(d => d.amount == Euros(paid)).map(d => d.customer)).keys()
    is_theirs = payer == named.member
    is_only_debtor = named.fee == paid and debtors == [named.member]

    // An abbreviation never stands for the invoice of someone other than a known payer.
    counts = is_theirs or (is_only_debtor and (payer is none or series == ""))
    for text in ["QUOTA SOCI 124", "C/ MALLORCA 1\n24, BAIXOS", "124"] {
      found = find(catalog, text, payer, Euros(paid), 2027)
      expect if counts { found.documents == [0] } else { found.is_empty() }
    }
  }
}

test "dates, amounts, account numbers and codes aren't invoice numbers" {
  text = each(
    "PAGO 150,00",
    "FACTURA 150 EUR",
    "FACTURA 1.150,00 €",
    "15\n0,00",
    "FRA 12/01/2027",
    "QUOTA GENER 2027",
    "ES91 2100 0418 4502 0005 1332",
    "PED-1043",
    "150ml",
    "REF 00001043",
    "PAGO A 30 DIAS",
    "TRANSFERENCI\nA 12",
    "MALLORCA 12",
  )

  expect each(plain, padded, unpadded, year_last).find(text) == ""
}

// Random text seldom has a number in it, so this builds messages from the pieces that matter.
const pieces = [
  "F", "a", "y", "fra", "eur", "es", "2026", "0123", "12", "9", "0", "99999999999999999999", " ",
  "-", "/", ",", ".", "\n",
]

test "no mix of numbers and separators makes it panic" (choices: List<u8>) {
  text = choices.map(choice => pieces[Int(choice) % pieces.size]).join("")
  for book in [padded, unpadded, plain, year_last] { _ = book.find(text) }
}

test "no message makes it panic" (text: Text) { _ = padded.find(text) }

test "payment terms, days and school years aren't invoice numbers" {
  expect unpadded.find(each("A-12 A 30 DIAS", "A-12 30 GENER", "A-12 30 DE ENERO")) == "A-12"
  expect Book { own: "2026/0027" }.find(each("CURS 2026/2027", "CURS 2026-27")) == ""
}

test "abono announces a credit note, and nothing else" {
  book = Book { own: "F-3 F-12 R-3" }
  expect book.find(each("FRA 12 MENOS ABONO 3", "FRA 12 - ABONAMENT Nº 3")) == "F-12 R-3"
  expect book.find(each("ABONO 12", "ABONO 4711", "ABONO 3,00 EUR", "ABONO")) == ""
}

test "abono doesn't find a credit note whose serial is an invoice's whole number" {
  expect Book { own: "3 12 R-3" }.find("FRA 12 MENOS ABONO 3") == "12"
}

test "a listed number wins over an amount that's written the same way, but not over a longer date" {
  expect Book { own: "2026.12" }.find("FRA 2026.12") == "2026.12"
  expect Book { own: "12/01" }.find("FRA 12/01/2027") == ""
}

test "a space may follow a series letter, but a comma ends the number" {
  expect Book { own: "F-12" }.find("PAGO F 12") == "F-12"
  expect Book { own: "F-12" }.find("ESCALA F, 12") == ""
}

test "a short number isn't pieced together across a separator" {
  expect Book { own: "F12" }.find("F1/2") == "?F1 ?2"
}

const amount_spellings = [
  "#,00", "#.00", "#'00", "# EUR", "#€", "#,0 EUROS", "#,00 €", "EUR #", "€#", "€ #,00", "EUROS #",
]

// The payer has invoices whose numbers are those of the amounts, too.
test "a message with a number and the amount paid states just that number, however it's chopped" {
  book = Book { own: "12 123 1045 20260139 45 150 F2026-0777" }
  number = each("12", "45", "123", "1045", "20260139", "F2026-0777")
  euros = each(45, 150)
  amount = each(amount_spellings).replace("#", "{euros}")
  for text in choppings("FRA {number} {amount}") + choppings("{amount} FRA {number}") {
    expect (text, book.find(text, paid: Euros(euros))) == (text, number)
  }
}

test "a number after a currency may begin with the digits of the amount paid" {
  text = each("12€ 12/2026", "12,00 EUR 12/2026", "12 EUR 12-2026")
  expect year_last.find(text, paid: 12) == "12/2026"
}

test "a number as long as any in its series isn't lost in a measure on the next line" {
  rest = each("300,00 EUR", "50%", "30 DIAS", "1.210,00")
  expect plain.find("FRA 1043\n{rest}") == "1043"
  expect unpadded.find("FRA 100\n5,00 EUR", paid: 1005) == ""
}

test "a number whose series isn't listed is reported, and isn't the one with its digits" {
  digits = each("2026-0123", "2026/0123", "20260123")
  book = Book { own: each("F2026-0123", "2026/0123", "20260123") }
  number = each("R", "B", "A", "R-", "R/", "PR", "ALB-") + digits
  text = each("{number}", "PAGO {number} GRACIES", "FRA {number}")
  expect (text, book.find(text, each(0, none))) == (text, "?{number}")
}

test "a chopped number keeps its unlisted series" {
  number = each("B2026-0123", "B-2026-0123", "ALB-2026-0123")
  for text in choppings(number) { expect (text, padded.find(text)) == (text, "?{number}") }
}

const periods = [
  "#T", "#T 2026", "#T26", "#T/2026", "# TRIMESTRE", "#º TRIM.", "#R TRIMESTRE", "#ER TRIMESTRE",
  "#RT TRIMESTRE 2026", "#O SEMESTRE", "#N QUADRIMESTRE",
]

test "a part of the year isn't a number, and hides none, however it's chopped" {
  book = Book { own: each("1 2 3 4 1043", "F2027-0001 F2027-0002 F2027-0003 F2027-0004 1043") }
  period = each(periods).replace("#", "{each(1..=4)}")
  for text in choppings("FACTURA {period}") { expect (text, book.find(text)) == (text, "") }
  for text in choppings("FRA 1043, {period}") { expect (text, book.find(text)) == (text, "1043") }
}

test "a number before any other T is still a number" {
  expect Book { own: "4" }.find(each("FRA 4 TALLER", "FRA 4 T\nALLER", "FRA 4\nTALLER")) == "4"
  expect Book { own: "4T" }.find("FRA 4T") == "4T"
  expect Book { own: "14" }.find("FRA 1\n4 TRIMESTRE") == "14"
}

test "each number of a series is found by its serial and in a range, even one that's like a year" {
  series = each("#/2026", "#/26", "F#/2026", "2026-#", "26/#", "F26-#", "1-#")
  serial = each(25, 26, 27, 2025, 2026, 2027)
  numbers = List.filled_by(5, at => series.replace("#", "{serial - 2 + at}"))

  // The last of them is dated in the next year.
  var documents = numbers.map(number => document(number, 0))
  documents[4].date = december.plus_days(32) else panic("the day is small")
  catalog = Catalog(documents)
  for at in 0..5 {
    expect (numbers[at], find(catalog, "FRA {serial - 2 + at}", 0, 1, 2027).documents)
      == (numbers[at], [at])
  }

  expect find(catalog, "FRAS {numbers[0]} AL {numbers[4]}", 0, 1, 2027).documents.sorted()
    == [0, 1, 2, 3, 4]
}

test "a piece of a chopped month and year isn't a number" {
  book = Book { own: each("201 202 203", "026 027", "F2026-0020 F2026-0202 R-0012 E-20") }
  for text in choppings(each("QUOTA GENER 2026 GRACIES", "OCTUBRE DEL 2026", "GENER-2026")) {
    expect (text, book.find(text)) == (text, "")
  }
}

test "a number beside a month is still found, wherever it's chopped" {
  number = each("202", "1943", "2026-0123", "R-2026")
  book = Book { own: number }
  for text in choppings("MAIG {number} GRACIES") + choppings("MAIG 2026, {number}") {
    expect (text, book.find(text)) == (text, number)
  }
}

test "a listed number counts even if its series could end a month" {
  expect Book { own: "C-2026" }.find("FORN DEL MAR\nC-2026") == "C-2026"
}
