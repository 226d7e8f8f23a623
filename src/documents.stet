// Reads the list of open invoices and credit notes.
import csv
import time
import unicode
import ./input { Mistake }
import ./money { Amount, Euros }
import ./tokens { number_key, parts, squeeze, tokenize }

// A position in `OpenItems.customers`.
pub type CustomerId = Size

// The results show `name`, which is the first. Only rows that share an id can have others.
pub data Customer { name: Text, other_names: Set<Text> = Set(), ibans: List<Text> }

// An invoice, or a credit note if its amount is negative. The amount is what's still open.
pub data Document { number: Text, customer: CustomerId, date: time.Date, amount: Amount }

pub data OpenItems {
  documents: List<Document>,
  customers: List<Customer>,
  has_ids: Bool = false,  // whether the column customer_id tells the customers apart
}

const required_columns: List<Text> = ["number", "customer", "date", "amount"]

// Anything shorter in that column, or with no digit, is a remark such as "n/a".
const shortest_iban = 15

pub fn parse(text: Str) -> OpenItems {
  parse_rows(text) catch csv.ParseError(e) {
    fail Mistake { line: e.line, message: "{e.kind.message()}" }
  }
}

fn parse_rows(text: Str) -> OpenItems {
  var rows = csv.named_reader(text, csv.guess_separator(text))
  rows.rename_columns(name => name.trim().lower_ascii())
  if required_columns.first_where(column => not rows.names.has(column)) is some(missing) {
    fail Mistake { line: 1, message: "there's no column called {missing}" }
  }

  var items = OpenItems { documents: [], customers: [], has_ids: rows.names.has("customer_id") }
  var by_key = Map<Text, CustomerId>(), first_lines = Map<Text, Int>(), total: Euros = 0
  while rows.next() {
    if rows.row.all(written => written.is_blank()) { continue }
    document = parse_document(rows, add_customer(rows, edit items, edit by_key))

    key = number_key(parts(tokenize(document.number)))
    if first_lines.get(key) is some(line) {
      fail mistake(rows, "the number {document.number} is already on line {line}")
    }

    first_lines[key] = rows.line

    // With this, no sum of documents can overflow.
    total += document.amount.abs()
    if total > money.max_amount {
      fail mistake(rows, "the amounts pass {money.max_amount} in all")
    }

    items.documents.push(document)
  }

  items
}

fn parse_document(rows: csv.Reader, customer: CustomerId) -> Document {
  number = cell(rows, "number")
  if not has_digit(number) { fail mistake(rows, "the number \"{number}\" has no digit") }

  currency = cell(rows, "currency")
  if currency.upper_ascii() is not "" | "EUR" | "€" {
    fail mistake(rows, "the currency is {currency}, and only EUR is supported")
  }

  date = parse_date(cell(rows, "date"))
    else fail mistake(rows, "\"{cell(rows, "date")}\" isn't a date like 2026-12-31 or 31/12/2026")
  amount = money.parse(cell(rows, "amount"))
    else fail mistake(rows, "\"{cell(rows, "amount")}\" isn't an amount like 1234.50 or 1.234,50")
  Document { number, customer, date, amount }
}

fn add_customer(
  rows: csv.Reader,
  edit items: OpenItems,
  edit by_key: Map<Text, CustomerId>,
) -> CustomerId {
  name = cell(rows, "customer")
  id = by_key.get_or_insert(customer_key(rows, items.has_ids), items.customers.size)
  if id == items.customers.size { items.customers.push(Customer { name, ibans: [] }) }

  edit customer = items.customers[id]
  if items.has_ids and name != customer.name { customer.other_names.add(name) }
  iban = squeeze(tokenize(cell(rows, "iban")))
  if iban.size >= shortest_iban and has_digit(iban) { customer.ibans.push_unique(iban) }
  id
}

// Rows belong to one customer if their ids are the same. In a list without ids, they do if their
// names differ only in case, accents, spaces or punctuation.
fn customer_key(rows: csv.Reader, has_ids: Bool) -> Text {
  name = squeeze(tokenize(cell(rows, "customer")))
  if name.is_empty() { fail mistake(rows, "the customer has no name") }
  if not has_ids { return name }

  id = unicode.trim(cell(rows, "customer_id"))
  if id.is_empty() { fail mistake(rows, "the customer has no id") }
  id
}

fn has_digit(text: Str) -> Bool { text.bytes.any(byte => byte.is_digit()) }

fn parse_date(text: Str) -> time.Date? {
  [day, month, year] = text.split('/').list() else return time.Date.parse(text)
  if year.size != 4 { return none }
  time.Date.of(try year.to_int(), try month.to_int(), try day.to_int())
}

// An optional column that's missing reads as empty.
fn cell(rows: csv.Reader, column: Str) -> Str { (rows.get(column) else "").trim() }

fn mistake(rows: csv.Reader, message: Str) -> Mistake { Mistake { line: rows.line, message } }
