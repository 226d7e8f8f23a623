// Reads the bookkeeper's decisions, and refuses any that doesn't fit this run's payments and list.
import csv
import ./documents { Document }
import ./input { Mistake }
import ./intake { Posting }
import ./ledger { Allocation, DocumentId }
import ./plans { Payment }
import ./sheets { Sheet }
import ./tokens { number_key, parts, squeeze, tokenize }

const required_columns: List<Text> = ["date", "source", "payment", "document", "amount"]

// `payment` is an index into the run's payments. A row with no document has no allocation.
data Row { line: Int, payment: Size, allocation: Allocation? }

spec fn differ_only_in_decisions(decided: [Payment], payments: [Payment]) -> Bool {
  decided.size == payments.size and every at, payment in payments {
    decided[at] == Payment { ..payment, decision: decided[at].decision }
  }
}

// Returns the payments, with a decision on each one that the text has a row for.
pub fn apply(
  text: Str,
  documents: [Document],
  postings: [Posting],
  take payments: List<Payment>,
) -> List<Payment> {
  claim if succeeds { differ_only_in_decisions(result, old payments) }

  rows = parse(text, documents, postings, payments)
  check_totals(rows, documents, payments)
  with_decisions(payments, rows)
}

spec fn is_decision_of(allocations: [Allocation], rows: [Row]) -> Bool {
  is_permutation(allocations, rows.filter_map(row => row.allocation))
    and every at in 1..allocations.size { allocations[at - 1].document <= allocations[at].document }
}

fn with_decisions(take payments: List<Payment>, rows: [Row]) -> List<Payment> {
  claim differ_only_in_decisions(result, old payments)

  // A payment's decision has its own rows' allocations and no others, in the list's order.
  claim every at, payment in result {
    if any row in rows { row.payment == at } {
      payment.decision is some(allocations)
        and is_decision_of(allocations, rows.filter(row => row.payment == at))
    } else {
      payment.decision == (old payments)[at].decision
    }
  }

  by_payment = rows.group_by(row => row.payment)
  for at, edit payment in payments {
    own = by_payment.get(at) else continue
    payment.decision =
      own.filter_map(row => row.allocation).sorted_by(allocation => allocation.document)
  }

  payments
}

fn parse(text: Str, documents: [Document], postings: [Posting], payments: [Payment]) -> List<Row> {
  var sheet = Sheet(text, required_columns)
  var by_source = Map<Text, Size>()
  for at, payment in payments { by_source[postings[payment.position].source.trim()] = at }
  numbers = Numbers(documents)

  var rows = List<Row>(), first_lines = Map<(Size, DocumentId), Int>()
  while sheet.next() {
    payment = parse_payment(sheet, by_source, payments)
    allocation = parse_allocation(sheet, numbers, documents)
    if allocation?.document is some(id) {
      first_line = first_lines.get_or_insert((payment, id), sheet.line())
      if first_line != sheet.line() {
        fail sheet.mistake("this decision already has {documents[id].number} on line {first_line}")
      }
    }

    rows.push(Row { line: sheet.line(), payment, allocation })
  }

  rows
}

// The date and the amount keep last month's decisions off this month's lines.
fn parse_payment(sheet: Sheet, by_source: Map<Text, Size>, payments: [Payment]) -> Size {
  source = csv.unescape_formula(sheet.cell("source"))
  at = by_source.get(source) else fail sheet.mistake("\"{source}\" is no payment of this run")
  payment = payments[at]
  if sheet.date("date") != payment.date or sheet.amount("payment") != payment.amount {
    fail sheet.mistake("the payment at {source} is for {payment.amount} on {payment.date}")
  }

  at
}

fn parse_allocation(sheet: Sheet, numbers: Numbers, documents: [Document]) -> Allocation? {
  written = sheet.cell("document")
  if written.is_empty() { return none }
  id = numbers.find(written) else fail sheet.mistake("\"{written}\" isn't a number in the list")

  document = documents[id]
  amount = sheet.amount("amount")
  if document.amount < 0 and amount >= 0 {
    fail sheet.mistake("{document.number} is a credit note, so its amount has to be below zero")
  }

  if document.amount >= 0 and amount <= 0 {
    fail sheet.mistake("{document.number} is an invoice, so its amount has to be above zero")
  }

  Allocation { document: id, amount }
}

// Without their separators, 1-23 and 12-3 are the same, and that key then finds neither.
type Numbers { as_listed: Map<Text, DocumentId>, run_together: Map<Text, DocumentId?> }

fn Numbers.new(documents: [Document]) -> Numbers {
  var numbers = Numbers { as_listed: Map(), run_together: Map() }
  for id, document in documents {
    numbers.as_listed[key_of(document.number)] = id
    key = key_of(squeeze(tokenize(document.number)))
    numbers.run_together[key] = if numbers.run_together.has(key) { none } else { id }
  }

  numbers
}

fn Numbers.find(self, written: Str) -> DocumentId? {
  key = key_of(written)
  if @as_listed.get(key) is some(id) { return id }
  try @run_together.get(key)
}

fn key_of(number: Str) -> Text { number_key(parts(tokenize(number))) }

// It's wide enough for any number of rows that ask for too much.
type Total { cents: i128 = 0, last_line: Int = 0 }

fn Total.add(edit self, allocation: Allocation, line: Int) {
  @cents += allocation.amount.units
  @last_line = line
}

// A total is judged at the last row that counts toward it, since a credit note may come late.
fn check_totals(rows: [Row], documents: [Document], payments: [Payment]) {
  var by_payment = Map<Size, Total>(), by_document = Map<DocumentId, Total>()
  for row in rows {
    allocation = row.allocation else continue
    by_payment.get_or_insert(row.payment, Total {}).add(allocation, row.line)
    by_document.get_or_insert(allocation.document, Total {}).add(allocation, row.line)
  }

  for row in rows {
    id = row.allocation?.document else continue
    (allocated, paid) = (by_payment[row.payment], payments[row.payment].amount)
    if allocated.last_line == row.line and not 0 <= allocated.cents <= paid.units {
      limit = if allocated.cents < 0 { "less than zero" } else { "more than the {paid} paid" }
      fail Mistake { line: row.line, message: "this decision's allocations come to {limit}" }
    }

    (taken, open) = (by_document[id], documents[id].amount.abs())
    if taken.last_line == row.line and not -open.units <= taken.cents <= open.units {
      message = "the decisions take more from {documents[id].number} than the {open} that's open"
      fail Mistake { line: row.line, message }
    }
  }
}
