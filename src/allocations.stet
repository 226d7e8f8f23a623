// Writes the allocations as CSV: a row for each document that a payment went to, and one for any
// remainder. So the amounts of a payment's rows add up to the payment.
import csv
import ./documents { OpenItems }
import ./intake { Posting }
import ./ledger { DocumentId, Settlement, received, share }
import ./matching { Matching }
import ./money { Euros }

const columns: List<Text> = [
  "date", "source", "payer", "payment", "basis", "document", "customer", "amount", "still_open",
]

// A Spanish spreadsheet needs semicolons, decimal commas and a byte-order mark.
pub table Style | separator: csv.Separator | decimal_mark: Str | start: Str {
  plain         | ','                      | "."               | ""
  spanish       | ';'                      | ","               | "\u{feff}"
}

// The allocations are written for the same spreadsheet that the invoice list came from.
pub fn Style.like(items: OpenItems) -> Style {
  if items.separator == ';' { :spanish } else { :plain }
}

pub fn Style.amount(self, amount: Euros) -> Text { amount.text().replace(".", @decimal_mark) }

// A share of the payment at that index of `Matching.payments`. With no document, it's unassigned.
data Row { payment: Int, document: DocumentId?, amount: Euros }

spec fn paid_by(rows: [Row], payment: Int) -> Euros {
  rows.sum(row => if row.payment == payment { row.amount } else { 0 })
}

spec fn paid_to(rows: [Row], document: Int) -> Euros {
  rows.sum(row => if row.document is some(id) and id == document { row.amount } else { 0 })
}

fn rows_of(matching: Matching) -> List<Row> {
  // Each payment's rows add up to it, and each document's to what has come off it.
  claim every row in result { 0 <= row.payment < matching.payments.size }
  claim every at, payment in matching.payments { paid_by(result, at) == payment.amount }
  claim every id, listed in matching.ledger.listed {
    paid_to(result, id) == listed - matching.ledger.open[id]
  }

  spec settlements = matching.ledger.settlements
  var rows = List<Row>()
  order = matching.in_statement_order()
  for done, at in order {
    invariant every other, payment in matching.payments {
      paid_by(rows, other) == if order[..done].has(other) { payment.amount } else { 0 }
    }

    invariant every id in 0..matching.ledger.listed.size {
      paid_to(rows, id) == order[..done].sum(other => share_at(settlements, other, id))
    }

    prove not order[..done].has(at)
    rows += rows_of_payment(at, matching.ledger.settlements[at])
  }

  prove every id in 0..matching.ledger.listed.size {
    order.sum(other => share_at(settlements, other, id)) == received(settlements, id)
  } by {
    prove range_list(0, settlements.size).sum(other => share_at(settlements, other, id))
      == received(settlements, id)
  }

  rows
}

spec fn share_at(settlements: [Settlement], at: Int, document: Int) -> Euros {
  if settlements.get(at) is some(settlement) { share(settlement.allocations, document) } else { 0 }
}

fn rows_of_payment(payment: Int, settlement: Settlement) -> List<Row> {
  claim every row in result { row.payment == payment }
  claim paid_by(result, payment) == settlement.paid
  claim every id: DocumentId { paid_to(result, id) == share(settlement.allocations, id) }

  var rows = settlement.allocations.map(allocation => {
    Row { payment, document: allocation.document, amount: allocation.amount }
  })

  if settlement.unassigned > 0 {
    rows.push(Row { payment, document: none, amount: settlement.unassigned })
  }

  rows
}

spec data Table { lines: List<List<Text>> }

pub fn write(items: OpenItems, postings: [Posting], matching: Matching, style: Style) -> Text {
  // It reads back as the heading, and then a line for each row.
  claim result.starts_with(style.start) and any sheet: Table {
    csv.is_written_table(result[style.start.size..], sheet.lines, style.separator, true)
      and sheet.lines.size == rows_of(matching).size + 1
      and sheet.lines[0] == columns
      and every at, row in rows_of(matching) {
        sheet.lines[at + 1] == row.cells(items, postings, matching, style)
      }
  }

  rows = rows_of(matching)
  var out = csv.Writer.for_people(style.separator, line_ending: :lf)
  out.write_row(columns)
  spec var sheet = Table { lines: [columns] }
  proof csv.written_table_grows(out.pending_text(), "", sheet.lines, 0, out)
  for at, row in rows {
    invariant sheet.lines.size == at + 1 and sheet.lines[0] == columns
    invariant every done, earlier in rows[..at] {
      sheet.lines[done + 1] == earlier.cells(items, postings, matching, style)
    }

    cells = row.cells(items, postings, matching, style)
    spec before = out.pending_text()
    out.write_row(cells)
    spec sheet = Table { lines: sheet.lines + [cells] }
    proof csv.written_table_grows(out.pending_text(), before, sheet.lines, at + 1, out)
  }

  text = out.take_text()
  prove (style.start + text)[style.start.size..] == text
  style.start + text
}

fn Row.cells(
  self,
  items: OpenItems,
  postings: [Posting],
  matching: Matching,
  style: Style,
) -> List<Text> {
  claim result.size == columns.size
  claim every at, column in columns {
    match column {
      "amount" => result[at] == style.amount(@amount)
      "source" => result[at] == postings[matching.payments[@payment].position].source
      "document" => result[at]
        == if @document is some(id) { items.documents[id].number } else { "" }
      else => true
    }
  }

  payment = matching.payments[@payment]
  payer = if payment.payer is some(id) { items.customers[id].name } else { "" }
  source = postings[payment.position].source
  payment_cells: List<Text> = ["{payment.date}", source, payer, style.amount(payment.amount)]
  amount = style.amount(@amount)
  id = @document else return payment_cells + ["unassigned", "", "", amount, ""]

  document = items.documents[id]
  customer = items.customers[document.customer].name
  still_open = style.amount(matching.ledger.open[id])
  payment_cells + [payment.basis().name, document.number, customer, amount, still_open]
}
