// Reads the entries of MT940 statements, and refuses a statement that has lost some of them.
import scan
import time
import ./fields { Field, digits }
import ./input { Mistake }
import ./money { Amount, Euros }
import ./tokens { divider, seam }

// A reversal undoes an earlier entry, as when a payment is returned.
pub table Kind    | mark: Str | is_money_in: Bool {
  credit_reversal | "RC"      | false
  debit_reversal  | "RD"      | true
  credit          | "C"       | true
  debit           | "D"       | false
}

pub data Entry {
  line: Int,
  date: time.Date,
  kind: Kind,
  amount: Amount,         // never negative
  reference: Text,        // the account owner's reference and the supplementary details, from :61:
  may_be_cut_off: Bool,   // whether that reference ends in a digit, just where the bank cuts it
  details: Text = "",     // the lines of :86:, joined by seams
  balance_before: Euros,  // counted from 0 if the statement has no opening balance
}

pub fn Entry.is_payment(self) -> Bool { @kind is :credit and @amount > 0 }

// The entry's place, such as "january.sta:12".
pub fn Entry.source(self, file: Str) -> Text { "{file}:{@line}" }

pub data Balance { date: time.Date, amount: Euros }

pub data Page {
  account: Text = "",  // in upper case and without spaces
  opening: Balance? = none,
  entries: List<Entry> = [],
}

// Each page after the first opens, by a :60M:, with the account and the amount of the :62M: before
// it. The statement opens where its first page does.
pub data Statement { opening: Balance?, pages: List<Page> }

// Where a statement stood at the end of a page that isn't its last.
data PageBreak { account: Text, balance: Euros, statement_opening: Balance }

// A page as it's being read.
type Draft {
  page: Page = Page {},
  continues: Balance? = none,  // the opening balance of the statement that it's a later page of
  balance: Euros = 0,
  opened_at: Int? = none,  // the line of an opening balance that's waiting for its closing one
}

pub fn parse(text: Str) -> List<Statement> {
  var statements = List<Statement>(), draft = Draft {}, is_in_entry = false
  var page_break: PageBreak? = none
  for field in fields.split(text) {
    check_no_entry_inside(field)
    match field.tag {
      "20" => add_page(edit statements, replace(edit draft, Draft {}))
      "25" | "25P" => draft.page.account = parse_account(field)
      "34F" => fail Mistake {
        line: field.line,
        message: "this is an interim report, whose payments a statement will repeat",
      }
      "60F" | "60M" => draft.open(field, page_break.take())
      "61" => draft.add_entry(field)
      "86" if is_in_entry => draft.add_details(field)
      "62F" | "62M" => {
        page_break = if field.tag == "62M" { draft.page_break() } else { none }
        add_page(edit statements, draft.close(field))
      }
      else => {}
    }

    // After any other tag, :86: is about the whole statement.
    is_in_entry = field.tag == "61" or (is_in_entry and field.tag is "86" | "NS")
  }

  add_page(edit statements, draft)
  statements
}

fn add_page(edit statements: List<Statement>, take draft: Draft) {
  draft.check_closed()
  if draft.page.opening is none and draft.page.entries.is_empty() { return }

  // Entries with no balances may come between two pages. They split the statement, and both of its
  // parts keep its opening balance.
  if draft.continues is not none and statements.last()?.opening is not none {
    statements[statements.size - 1].pages.push(draft.page)
  } else {
    opening = draft.statement_opening()
    statements.push(Statement { opening, pages: [draft.page] })
  }
}

// Lines that are indented, or that end in some other way, are read as part of the field above.
fn check_no_entry_inside(field: Field) {
  for rest in field.value.split_text(":61:").list()[1..] {
    if parse_entry(Field { line: field.line, tag: "61", value: rest }, 0) is none { continue }
    fail Mistake {
      line: field.line,
      message: "this field has an entry inside it, which has to start a line",
    }
  }
}

fn Draft.open(edit self, field: Field, page_break: PageBreak?) {
  @check_closed()
  opening = parse_balance(field)
  @page.opening = opening
  @balance = opening.amount
  @opened_at = field.line
  if field.tag == "60M"
      and page_break is some(before)
      and before.account == @page.account
      and before.balance == opening.amount {
    @continues = before.statement_opening
  }
}

fn Draft.statement_opening(self) -> Balance? { @continues else @page.opening }

fn Draft.page_break(self) -> PageBreak? {
  statement_opening = try @statement_opening()
  PageBreak { account: @page.account, balance: @balance, statement_opening }
}

fn Draft.add_entry(edit self, field: Field) {
  entry = parse_entry(field, @balance) else fail Mistake {
    line: field.line,
    message: "this isn't an entry like :61:270105C150,00NTRF",
  }

  @balance = @balance.checked_add(if entry.kind.is_money_in { entry.amount } else { -entry.amount })
    else fail Mistake { line: field.line, message: "the balance is too large" }
  @page.entries.push(entry)
}

fn Draft.add_details(edit self, field: Field) {
  edit details = @page.entries[@page.entries.size - 1].details
  if not details.is_empty() { details.add(seam) }
  details.add(field.value)
}

// Returns the finished page. What follows is another, even if its :20: was lost where two files
// were joined.
fn Draft.close(edit self, field: Field) -> Draft {
  closing = parse_balance(field).amount
  if @opened_at.take() is not none and closing != @balance {
    message = "the closing balance is {closing}, but the entries lead to {@balance}"
    fail Mistake { line: field.line, message }
  }

  replace(edit self, Draft { page: Page { account: @page.account } })
}

fn Draft.check_closed(self) {
  if @opened_at is some(line) {
    fail Mistake { line, message: "this statement has no closing balance, so it may be cut short" }
  }
}

const longest_reference = 16
const amount_characters = ascii_set("0123456789,.")
const letters = ascii_set_where(c => c is 'A'..='Z')

fn parse_account(field: Field) -> Text {
  Text.from_chars(field.first_line().char_list().filter(char => not char.is_space())).upper_ascii()
}

// Reads a balance such as C270104EUR1200,50.
fn parse_balance(field: Field) -> Balance {
  malformed = Mistake { line: field.line, message: "this isn't a balance like C270104EUR1200,50" }
  var scanner = scan.new(field.first_line())
  sign = scanner.eat_while(letters)
  date = parse_date(scanner.eat_while(digits)) else fail malformed
  currency = scanner.eat_while(letters)
  amount = parse_amount(scanner.eat_while(amount_characters)) else fail malformed
  if sign is not "C" | "D" or currency.size != 3 or not scanner.is_at_end() { fail malformed }
  if currency != "EUR" {
    message = "the currency is {currency}, and only EUR is supported"
    fail Mistake { line: field.line, message }
  }

  Balance { date, amount: if sign == "C" { amount } else { -amount } }
}

// Reads an entry such as 2701050105CR150,00NTRFREFERENCE//BANK'S REFERENCE. The second date, and
// the letter after the mark, are optional.
fn parse_entry(field: Field, balance_before: Euros) -> Entry? {
  var scanner = scan.new(field.value)
  dates = scanner.eat_while(digits)
  if dates.size is not 6 | 10 { return none }
  date = try parse_date(dates[..6])

  marks = scanner.eat_while(letters)
  kind = try Kind.all.first_where(kind => marks.starts_with(kind.mark))
  if marks.size > kind.mark.size + 1 { return none }
  amount = try parse_amount(scanner.eat_while(amount_characters))

  (rest, supplement) = field.value[scanner.offset()..].cut('\n')
  transaction_type = rest.first_bytes(4)
  if transaction_type.size < 4 or not letters.has(transaction_type[0]) { return none }
  owner_reference = rest[4..].cut_text("//").0.trim().trim_prefix("NONREF")
  reference =
    [owner_reference, (supplement else "").trim()].filter(text => not text.is_empty()).join(divider)
  may_be_cut_off = owner_reference.char_count() == longest_reference
    and money.is_digits(owner_reference.last_bytes(1))
  Entry { line: field.line, date, kind, amount, reference, may_be_cut_off, balance_before }
}

fn parse_date(yymmdd: Str) -> time.Date? {
  if yymmdd.size != 6 { return none }
  number = try yymmdd.to_int()
  time.Date.of(2000 + number / 10_000, number / 100 % 100, number % 100)
}

// MT940 writes a whole amount as "150,".
fn parse_amount(text: Str) -> Amount? { money.parse(text.trim_suffix(",")) }
