// Writes what's still open after a run, as the next run's list.
import csv
import ./allocations { Style }
import ./documents { CustomerId, Document, OpenItems }
import ./money { Euros }
import ./sheets { Sheet }

// `items` were read from `list`. Its rows are read again, to save keeping every cell meanwhile.
pub fn write(list: Str, items: OpenItems, open: [Euros]) -> Text {
  style = Style.like(items)
  var sheet = Sheet(list, documents.required_columns)
  amount_at = sheet.position_of("amount") else panic("the list has that column")

  // A writer for people would put a ' before some cells, and so change a name or an id.
  var out = csv.Writer.for_programs(items.separator, line_ending: :lf)
  out.write_row(sheet.heading)
  for id, stays in rows_that_stay(items.documents, open) {
    if not sheet.next() { panic("each document has a row") }
    if not stays { continue }
    var cells = copy sheet.cells()
    cells[amount_at] = style.amount(open[id])
    out.write_row(cells)
  }

  style.start + out.take_text()
}

// A row with nothing open stays only to keep an IBAN of a customer who has other rows open.
fn rows_that_stay(documents: [Document], open: [Euros]) -> List<Bool> {
  var with_open_rows = Set<CustomerId>(), kept_ibans = Set<(CustomerId, Text)>()
  for id, document in documents {
    if open[id] == 0 { continue }
    with_open_rows.add(document.customer)
    if document.iban is some(iban) { kept_ibans.add((document.customer, iban)) }
  }

  var stays = open.map(amount => amount != 0)
  for id, document in documents {
    iban = document.iban else continue
    if with_open_rows.has(document.customer) and not kept_ibans.has((document.customer, iban)) {
      kept_ibans.add((document.customer, iban))
      stays[id] = true
    }
  }

  stays
}
