// Numbers in a message that aren't a document's. The books and their `find` are in
// references.tests.
import ./helpers { choppings }

const amount_spellings = [
  "#,00", "#.00", "#'00", "# EUR", "#€", "#,0 EUROS", "#,00 €", "EUR #", "€#", "€ #,00", "EUROS #",
]

const periods = [
  "#T", "#T 2026", "#T26", "#T/2026", "# TRIMESTRE", "#º TRIM.", "#R TRIMESTRE", "#ER TRIMESTRE",
  "#RT TRIMESTRE 2026", "#O SEMESTRE", "#N QUADRIMESTRE",
]

test "dates, amounts, account numbers and codes aren't invoice numbers" {
  text = each(
    "PAGO 150,00",
    "FACTURA 150 EUR",
    "FACTURA 1.150,00 €",
    "15\n0,00",
    "FRA 12/01/2027",
    "QUOTA GENER 2027",
    "ES91 2100 0418 4502 0005 1332",
    "PED-1043",
    "150ml",
    "REF 00001043",
    "PAGO A 30 DIAS",
    "TRANSFERENCI\nA 12",
    "MALLORCA 12",
  )

  expect each(plain, padded, unpadded, year_last).find(text) == ""
}

test "a tax id isn't an invoice number" {
  expect padded.find("NIF F08123456") == ""
  expect unpadded.find("CIF A08123456") == ""
}

test "payment terms, days and school years aren't invoice numbers" {
  expect unpadded.find(each("A-12 A 30 DIAS", "A-12 30 GENER", "A-12 30 DE ENERO")) == "A-12"
  expect Book { own: "2026/0027" }.find(each("CURS 2026/2027", "CURS 2026-27")) == ""
}

test "a listed number wins over an amount that's written the same way, but not over a longer date" {
  expect Book { own: "2026.12" }.find("FRA 2026.12") == "2026.12"
  expect Book { own: "12/01" }.find("FRA 12/01/2027") == ""
}

// Amounts

// The payer has invoices whose numbers are those of the amounts, too.
test "a message with a number and the amount paid states just that number, however it's chopped" {
  book = Book { own: "12 123 1045 20260139 45 150 F2026-0777" }
  number = each("12", "45", "123", "1045", "20260139", "F2026-0777")
  euros = each(45, 150)
  amount = each(amount_spellings).replace("#", "{euros}")
  for text in choppings("FRA {number} {amount}") + choppings("{amount} FRA {number}") {
    expect (text, book.find(text, paid: Euros(euros))) == (text, number)
  }
}

test "a number after a currency may begin with the digits of the amount paid" {
  text = each("12€ 12/2026", "12,00 EUR 12/2026", "12 EUR 12-2026")
  expect year_last.find(text, paid: 12) == "12/2026"
}

test "a number as long as any in its series isn't lost in a measure on the next line" {
  rest = each("300,00 EUR", "50%", "30 DIAS", "1.210,00")
  expect plain.find("FRA 1043\n{rest}") == "1043"
  expect unpadded.find("FRA 100\n5,00 EUR", paid: 1005) == ""
}

// Parts of the year

test "a part of the year isn't a number, and hides none, however it's chopped" {
  book = Book { own: each("1 2 3 4 1043", "F2027-0001 F2027-0002 F2027-0003 F2027-0004 1043") }
  period = each(periods).replace("#", "{each(1..=4)}")
  for text in choppings("FACTURA {period}") { expect (text, book.find(text)) == (text, "") }
  for text in choppings("FRA 1043, {period}") { expect (text, book.find(text)) == (text, "1043") }
}

test "a number before any other T is still a number" {
  expect Book { own: "4" }.find(each("FRA 4 TALLER", "FRA 4 T\nALLER", "FRA 4\nTALLER")) == "4"
  expect Book { own: "4T" }.find("FRA 4T") == "4T"
  expect Book { own: "14" }.find("FRA 1\n4 TRIMESTRE") == "14"
}

// Chopped months

test "a piece of a chopped month and year isn't a number" {
  book = Book { own: each("201 202 203", "026 027", "F2026-0020 F2026-0202 R-0012 E-20") }
  for text in choppings(each("QUOTA GENER 2026 GRACIES", "OCTUBRE DEL 2026", "GENER-2026")) {
    expect (text, book.find(text)) == (text, "")
  }
}

test "a number beside a month is still found, wherever it's chopped" {
  number = each("202", "1943", "2026-0123", "R-2026")
  book = Book { own: number }
  for text in choppings("MAIG {number} GRACIES") + choppings("MAIG 2026, {number}") {
    expect (text, book.find(text)) == (text, number)
  }
}

test "a listed number counts even if its series could end a month" {
  expect Book { own: "C-2026" }.find("FORN DEL MAR\nC-2026") == "C-2026"
}
