// Writes the allocations as CSV: a row for each document that a payment went to, and one for any
// remainder. So the amounts of a payment's rows add up to the payment.
import csv
import ./documents { OpenItems }
import ./intake { Posting }
import ./matching { Matching }
import ./money { Euros }

const columns: List<Text> = [
  "date", "source", "payer", "payment", "basis", "document", "customer", "amount", "still_open",
]

// A Spanish spreadsheet needs semicolons, decimal commas and a byte-order mark.
pub table Style | separator: csv.Separator | decimal_mark: Str | start: Str {
  plain         | ','                      | "."               | ""
  spanish       | ';'                      | ","               | "\u{feff}"
}

// The allocations are written for the same spreadsheet that the invoice list came from.
pub fn Style.like(invoice_list: Str) -> Style {
  if csv.guess_separator(invoice_list) == ';' { :spanish } else { :plain }
}

fn Style.amount(self, amount: Euros) -> Text { amount.text().replace(".", @decimal_mark) }

pub fn write(items: OpenItems, postings: [Posting], matching: Matching, style: Style) -> Text {
  var out = csv.Writer.for_people(style.separator, line_ending: :lf)
  out.write_row(columns)
  for at in matching.in_statement_order() {
    payment = matching.payments[at]
    settlement = matching.ledger.settlements[at]
    payer = if payment.payer is some(id) { items.customers[id].name } else { "" }
    basis = if payment.references.is_empty() { "amount" } else { "reference" }
    source = postings[payment.position].source
    payment_cells: List<Text> = ["{payment.date}", source, payer, style.amount(payment.amount)]

    for allocation in settlement.allocations {
      document = items.documents[allocation.document]
      customer = items.customers[document.customer].name
      amount = style.amount(allocation.amount)
      still_open = style.amount(matching.ledger.open[allocation.document])
      write_row(edit out, payment_cells, [basis, document.number, customer, amount, still_open])
    }

    if settlement.unassigned > 0 {
      remainder = style.amount(settlement.unassigned)
      write_row(edit out, payment_cells, ["unassigned", "", "", remainder, ""])
    }
  }

  style.start + out.take_text()
}

fn write_row(edit out: csv.Writer, payment_cells: [Text], own_cells: [Text]) {
  out.write_row(payment_cells + own_cells)
}
