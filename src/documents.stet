// Reads the list of open invoices and credit notes.
import csv
import time
import ./input { Mistake }
import ./money { Amount, Euros }
import ./tokens { number_key, parts, squeeze, tokenize }

// A position in `OpenItems.customers`.
pub type CustomerId = Size

pub data Customer { name: Text, ibans: List<Text> }

// An invoice, or a credit note if its amount is negative. The amount is what's still open.
pub data Document { number: Text, customer: CustomerId, date: time.Date, amount: Amount }

pub data OpenItems { documents: List<Document>, customers: List<Customer> }

const required_columns: List<Text> = ["number", "customer", "date", "amount"]

// Anything shorter in that column, or with no digit, is a remark such as "n/a".
const shortest_iban = 15

pub fn parse(text: Str) -> OpenItems {
  parse_rows(text) catch csv.ParseError(e) {
    fail Mistake { line: e.line, message: "{e.kind.message()}" }
  }
}

fn parse_rows(text: Str) -> OpenItems {
  var rows = csv.named_reader(text, csv.guess_separator(text))
  rows.rename_columns(name => name.trim().lower_ascii())
  if required_columns.first_where(column => not rows.names.has(column)) is some(missing) {
    fail Mistake { line: 1, message: "there's no column called {missing}" }
  }

  var items = OpenItems { documents: [], customers: [] }
  var customer_ids = Map<Text, CustomerId>(), first_lines = Map<Text, Int>(), total: Euros = 0
  while rows.next() {
    if rows.row.all(written => written.is_blank()) { continue }
    document = parse_document(rows, add_customer(rows, edit items.customers, edit customer_ids))

    key = number_key(parts(tokenize(document.number)))
    if first_lines.get(key) is some(line) {
      fail mistake(rows, "the number {document.number} is already on line {line}")
    }

    first_lines[key] = rows.line

    // With this, no sum of documents can overflow.
    total += document.amount.abs()
    if total > money.max_amount {
      fail mistake(rows, "the amounts pass {money.max_amount} in all")
    }

    items.documents.push(document)
  }

  items
}

fn parse_document(rows: csv.Reader, customer: CustomerId) -> Document {
  number = cell(rows, "number")
  if not has_digit(number) { fail mistake(rows, "the number \"{number}\" has no digit") }

  currency = cell(rows, "currency")
  if currency.upper_ascii() is not "" | "EUR" | "€" {
    fail mistake(rows, "the currency is {currency}, and only EUR is supported")
  }

  date = parse_date(cell(rows, "date"))
    else fail mistake(rows, "\"{cell(rows, "date")}\" isn't a date like 2026-12-31 or 31/12/2026")
  amount = money.parse(cell(rows, "amount"))
    else fail mistake(rows, "\"{cell(rows, "amount")}\" isn't an amount like 1234.50 or 1.234,50")
  Document { number, customer, date, amount }
}

// Rows belong to one customer if their names differ only in case, accents, spaces or punctuation.
fn add_customer(
  rows: csv.Reader,
  edit customers: List<Customer>,
  edit ids: Map<Text, CustomerId>,
) -> CustomerId {
  name = cell(rows, "customer")
  key = squeeze(tokenize(name))
  if key.is_empty() { fail mistake(rows, "the customer has no name") }

  id = ids.get_or_insert(key, customers.size)
  if id == customers.size { customers.push(Customer { name, ibans: [] }) }
  iban = squeeze(tokenize(cell(rows, "iban")))
  if iban.size >= shortest_iban and has_digit(iban) { customers[id].ibans.push_unique(iban) }
  id
}

fn has_digit(text: Str) -> Bool { text.bytes.any(byte => byte.is_digit()) }

fn parse_date(text: Str) -> time.Date? {
  [day, month, year] = text.split('/').list() else return time.Date.parse(text)
  if year.size != 4 { return none }
  time.Date.of(try year.to_int(), try month.to_int(), try day.to_int())
}

// An optional column that's missing reads as empty.
fn cell(rows: csv.Reader, column: Str) -> Str { (rows.get(column) else "").trim() }

fn mistake(rows: csv.Reader, message: Str) -> Mistake { Mistake { line: rows.line, message } }
