// Reads the list of open invoices and credit notes.
import csv
import time
import unicode
import ./money { Amount, Euros }
import ./sheets { Sheet }
import ./tokens { number_key, parts, squeeze, tokenize }

// A position in `OpenItems.customers`.
pub type CustomerId = Size

// The results show `name`, which is the first. Only rows that share an id can have others.
pub data Customer { name: Text, other_names: Set<Text> = Set(), ibans: List<Text> }

// An invoice, or a credit note if its amount is negative. The amount is what's still open.
pub data Document {
  number: Text,
  customer: CustomerId,
  date: time.Date,
  amount: Amount,
  iban: Text? = none,  // the one on its own row
}

pub data OpenItems {
  documents: List<Document>,
  customers: List<Customer>,
  has_ids: Bool = false,  // whether the column customer_id tells the customers apart
  separator: csv.Separator = ',',
}

pub const required_columns: List<Text> = ["number", "customer", "date", "amount"]

// Anything shorter in that column, or with no digit, is a remark such as "n/a".
const shortest_iban = 15

pub fn parse(text: Str) -> OpenItems {
  var sheet = Sheet(text, required_columns)
  var items = OpenItems {
    documents: [],
    customers: [],
    has_ids: sheet.position_of("customer_id") is not none,
    separator: sheet.separator,
  }

  var by_key = Map<Text, CustomerId>(), first_lines = Map<Text, Int>(), total: Euros = 0
  while sheet.next() {
    document = parse_document(sheet, add_customer(sheet, edit items, edit by_key))
    if document.iban is some(iban) { items.customers[document.customer].ibans.push_unique(iban) }

    key = number_key(parts(tokenize(document.number)))
    if first_lines.get(key) is some(line) {
      fail sheet.mistake("the number {document.number} is already on line {line}")
    }

    first_lines[key] = sheet.line()

    // With this, no sum of documents can overflow.
    total += document.amount.abs()
    if total > money.max_amount {
      fail sheet.mistake("the amounts pass {money.max_amount} in all")
    }

    items.documents.push(document)
  }

  items
}

fn parse_document(sheet: Sheet, customer: CustomerId) -> Document {
  number = sheet.cell("number")
  if not has_digit(number) { fail sheet.mistake("the number \"{number}\" has no digit") }

  currency = sheet.cell("currency")
  if currency.upper_ascii() is not "" | "EUR" | "€" {
    fail sheet.mistake("the currency is {currency}, and only EUR is supported")
  }

  (date, amount) = (sheet.date("date"), sheet.amount("amount"))
  Document { number, customer, date, amount, iban: parse_iban(sheet.cell("iban")) }
}

fn parse_iban(text: Str) -> Text? {
  iban = squeeze(tokenize(text))
  if iban.size >= shortest_iban and has_digit(iban) { iban } else { none }
}

fn add_customer(
  sheet: Sheet,
  edit items: OpenItems,
  edit by_key: Map<Text, CustomerId>,
) -> CustomerId {
  name = sheet.cell("customer")
  id = by_key.get_or_insert(customer_key(sheet, items.has_ids), items.customers.size)
  if id == items.customers.size { items.customers.push(Customer { name, ibans: [] }) }

  edit customer = items.customers[id]
  if items.has_ids and name != customer.name { customer.other_names.add(name) }
  id
}

// Rows belong to one customer if their ids are the same. In a list without ids, they do if their
// names differ only in case, accents, spaces or punctuation.
fn customer_key(sheet: Sheet, has_ids: Bool) -> Text {
  name = squeeze(tokenize(sheet.cell("customer")))
  if name.is_empty() { fail sheet.mistake("the customer has no name") }
  if not has_ids { return name }

  id = unicode.trim(sheet.cell("customer_id"))
  if id.is_empty() { fail sheet.mistake("the customer has no id") }
  id
}

fn has_digit(text: Str) -> Bool { text.bytes.any(byte => byte.is_digit()) }
