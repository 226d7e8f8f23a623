// Collects the entries of all the statement files, and works out who paid and what they stated.
import time
import ./catalog { Catalog }
import ./cleaning { Written }
import ./documents { CustomerId, OpenItems }
import ./ledger { is_distinct }
import ./money { Euros }
import ./months
import ./overlaps
import ./payers { Payers }
import ./plans { Payment }
import ./references
import ./statements { Entry }

// An entry, with its account and its place, such as "january.sta:12".
pub data Posting { file: Text, source: Text, account: Text, entry: Entry }

pub type Intake { pub readonly postings: List<Posting>, seen: overlaps.Seen }

pub fn Intake.new() -> Intake { Intake { postings: [], seen: overlaps.Seen() } }

// Refuses a file that isn't a whole statement, or that overlaps an earlier one.
pub fn Intake.add(edit self, file: Str, text: Str) {
  for statement in take statements.parse(text) {
    @seen.add(file, statement)
    for page in take statement.pages {
      for entry in take page.entries {
        @postings.push(Posting { file, source: entry.source(file), account: page.account, entry })
      }
    }
  }
}

spec fn is_read_from(payment: Payment, entry: Entry) -> Bool {
  entry.kind is :credit and payment.amount == entry.amount and payment.date == entry.date
}

// Each payment's position is that of its posting.
pub fn Intake.payments(self, items: OpenItems) -> List<Payment> {
  // Each credit becomes one payment, for its amount, and nothing else does.
  claim every later, payment in result {
    every earlier in 0..later { result[earlier].position < payment.position }
  }

  claim every payment in result {
    @postings.get(payment.position) is some(posting) and is_read_from(payment, posting.entry)
  }

  claim every position, posting in @postings {
    if posting.entry.kind is :credit and posting.entry.amount > 0 {
      any payment in result { payment.position == position }
    }
  }

  claim every payment in result { is_distinct(payment.references.documents) }

  catalog = Catalog(items.documents)
  payers = Payers(items.customers, items.has_ids)
  reversals = @reversals(catalog, payers)
  var payments = List<Payment>()
  for position, posting in @postings {
    if not posting.entry.is_payment() { continue }
    entry = posting.entry
    written = Written.of(entry, catalog)
    payer = payer_of(written, payers)

    // The reference in :61: is cut off at 16 characters, so it's only a fallback.
    var stated = references.find(catalog, written.message, payer, entry.amount, entry.date.year)
    if stated.is_empty() {
      stated = references.find(catalog, written.reference, payer, entry.amount, entry.date.year)
      if written.may_be_cut_off { stated.is_inferred = true }
    }

    named: months.Months = if payer is some(id) and stated.is_empty() {
      months.find(written.message, items.customers[id], entry.amount)
    } else {
      []
    }

    may_be_returned = reversals.get((posting.account, entry.amount)) is some(same_amount)
      and same_amount.any(reversal => reversal.may_undo(posting, payer))
    payments.push(Payment {
      position,
      date: entry.date,
      amount: entry.amount,
      payer,
      references: stated,
      months: named,
      may_be_returned,
    })
  }

  payments
}

fn payer_of(written: Written, payers: Payers) -> CustomerId? {
  payers.recognize([written.payer, written.message, written.reference])
}

// A payment that the bank took back. Nothing in MT940 says which one it was.
data Reversal { date: time.Date, file: Text, line: Int, payer: CustomerId? }

// Groups them by account and amount.
fn Intake.reversals(self, catalog: Catalog, payers: Payers) -> Map<(Text, Euros), List<Reversal>> {
  var reversals = Map<(Text, Euros), List<Reversal>>()
  for posting in @postings {
    entry = posting.entry
    if entry.kind is not :credit_reversal { continue }
    payer = payer_of(Written.of(entry, catalog), payers)
    reversals.get_or_insert((posting.account, entry.amount), [])
      .push(Reversal { date: entry.date, file: posting.file, line: entry.line, payer })
  }

  reversals
}

// The files may be named in any order, so on one date only the lines of one file show what's first.
fn Reversal.may_undo(self, payment: Posting, payer: CustomerId?) -> Bool {
  may_be_earlier = if payment.entry.date == @date {
    payment.file != @file or payment.entry.line < @line
  } else {
    payment.entry.date < @date
  }

  may_be_earlier and (@payer is none or payer is none or @payer == payer)
}
