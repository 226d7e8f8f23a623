import random
import ./input

fn after(list: Str, open: [Euros]) -> Text { write(list, documents.parse(list), open) }

const first_iban = "ES9121000418450200051332"
const second_iban = "ES7921000813610123456789"

// Each row is a customer, an IBAN and what's left open. They're numbered from 1.
fn numbers_after(rows: [(Str, Str, Euros)]) -> List<Text> {
  var list = "number,customer,date,amount,iban\n"
  for at, (name, iban, _) in rows { list.add("{at + 1},{name},2026-12-01,9,{iban}\n") }
  documents.parse(after(list, rows.map(row => row.2))).documents.map(d => "{d.number}={d.amount}")
}

const odd_cells = ["", "a,b,c,d,e,f,g,h", "a;b;c;d;e;f;g;h", "\"", "=1", "-x", "a\r\nb", "\t|", "é"]

test "keeps the heading, the order and every cell but the amount" {
  list = """
    Note, Amount ,Number,customer,DATE,,
    "a, b",1234.5 €, F-2 ,=Sol,5/12/2026,,x
    ,,,,,,

    paid,80,F-1,Mar,2026-12-01,,
    "two
    lines",-30,R-1,Mar,2026-12-01,007,
    """

  expect after(list, [1234.50, 0, -0.01]) == """
    Note, Amount ,Number,customer,DATE,,
    "a, b",1234.50, F-2 ,=Sol,5/12/2026,,x
    "two
    lines",-0.01,R-1,Mar,2026-12-01,007,

    """
}

test "keeps the separator, with a decimal comma and a byte-order mark after semicolons" {
  list = "number;customer;date;amount\r\n1;Sol, SL;2026-12-01;1.234,50\r\n"
  expect after(list, [1000])
    == "\u{feff}number;customer;date;amount\n1;Sol, SL;2026-12-01;1000,00\n"
  expect after(list, [0]) == "\u{feff}number;customer;date;amount\n"

  separator = each("\t", "|")
  expect after(list.replace(";", separator), [1000])
    == "number;customer;date;amount\n1;Sol, SL;2026-12-01;1000.00\n".replace(";", separator)
}

test "the first row of each IBAN that would be lost stays, at zero" {
  expect numbers_after([
    ("Sol", "", 0),
    ("Sol", first_iban, 0),
    ("SOL", "es91 2100 0418 4502 0005 1332", 0),
    ("Sol", "n/a", 0),
    ("Sol", "", 5),
    ("Sol", second_iban, 0),
  ]) == ["2=0.00", "5=5.00", "6=0.00"]
}

test "an IBAN keeps no row if an open one has it, or its customer has none open" {
  expect numbers_after([("Sol", first_iban, 0), ("Sol", first_iban, 5)]) == ["2=5.00"]
  expect numbers_after([("Sol", first_iban, 0), ("Mar", "", 5)]) == ["2=5.00"]
}

test "another customer's row doesn't keep an IBAN, and a credit note is an open row" {
  expect numbers_after([("Mar", first_iban, 5), ("Sol", first_iban, 0), ("Sol", "", -5)])
    == ["1=5.00", "2=0.00", "3=-5.00"]
}

test "no row is kept for a name's sake" {
  heading = "number,customer,date,amount,customer_id\n"
  (paid, unpaid) = ("1,Bar Sol,2026-12-01,9.00,7\n", "2,Joan Vila,2026-12-01,9.00,7\n")
  expect after(heading + paid + unpaid, [0, 9]) == heading + unpaid
}

test "a drawn list reads back with what's open, and with the IBANs of those who have any" (
  seed: u64,
) {
  var rng = random.new(seed)
  separators: List<csv.Separator> = [',', ';', '\t', '|']
  separator = separators[rng.below(4)]
  var list = "", open = List<Euros>()
  heading: List<Text> = ["number", "customer", "date", "amount", "iban", "customer_id"]
  csv.add_exact_row(edit list, [Text(odd_cells[rng.below(9)])] + heading, separator)
  for number in 0..rng.below(8) {
    listed = Euros.units((rng.below(5) - 1) * 100_001)
    iban = ["", "n/a", first_iban, second_iban][rng.below(4)]
    id = ["=1", "'=1", "01"][rng.below(3)]
    note = odd_cells[rng.below(9)]
    csv.add_exact_row(
      edit list,
      [note, "{number}", id, "1/12/2026", "{listed}", iban, id],
      separator,
    )
    open.push([0, listed, listed.div(3, :half_even)][rng.below(3)])
  }

  before = documents.parse(list)
  next = documents.parse(input.decode(write(list, before, open)))
  expect next.separator == separator
  expect next.documents.filter(d => d.amount != 0).size == open.count(amount => amount != 0)
  for id, document in before.documents {
    if open[id] == 0 { continue }
    carried = next.documents.first_where(d => d.number == document.number) else panic("it's open")
    expect carried.amount == open[id] and carried.date == document.date

    (was, is_now) = (before.customers[document.customer], next.customers[carried.customer])
    expect is_now.name == was.name and is_now.ibans.sorted() == was.ibans.sorted()
  }
}
