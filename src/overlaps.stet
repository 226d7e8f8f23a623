// Refuses a payment that an earlier statement already had, as when two downloads overlap.
import time
import ./input { Mistake }
import ./money { Euros }
import ./statements { Balance, Entry, Page, Statement }

// Two real payments can look the same, so it takes a balance too to show that one was read before.
// Downloads that overlap have the same balance before it or, if their entries are in another order,
// the same opening one.
type Anchor = balance_before(Euros) | opening(Balance)

data Fingerprint { account: Text, anchor: Anchor, date: time.Date, amount: Euros, said: Text }

// A payment as one statement has it.
data Sighting { fingerprint: Fingerprint, line: Int, source: Text }

// Where each payment so far was read.
pub type Seen { sources: Map<Fingerprint, Text> }

pub fn Seen.new() -> Seen { Seen { sources: Map() } }

// Fails if the statement has a payment that was seen before.
pub fn Seen.add(edit self, file: Str, statement: Statement) {
  var by_opening = List<Sighting>()
  for page in statement.pages {
    @add_unseen(sightings(file, page, entry => :balance_before(entry.balance_before)))
    for opening in openings(statement, page) {
      by_opening.append(sightings(file, page, _ => :opening(opening)))
    }
  }

  // All the pages share the statement's opening balance, so they're checked as one.
  @add_unseen(by_opening)
}

// The sightings aren't compared with each other, since one statement may have two equal payments.
fn Seen.add_unseen(edit self, take sightings: List<Sighting>) {
  for sighting in sightings {
    source = @sources.get(sighting.fingerprint) else continue
    fail Mistake { line: sighting.line, message: "this payment was already read at {source}" }
  }

  for sighting in take sightings { @sources[sighting.fingerprint] = sighting.source }
}

// Another download may start where the statement does, or where this page does.
fn openings(statement: Statement, page: Page) -> List<Balance> {
  var balances = List<Balance>()
  if statement.opening is some(balance) { balances.push(balance) }
  if page.opening is some(balance) { balances.push_unique(balance) }
  balances
}

fn sightings(file: Str, page: Page, anchor_of: fn(Entry) -> Anchor) -> List<Sighting> {
  page.entries.filter_map(entry => {
    if not entry.is_payment() { return none }

    // Where the lines were chopped doesn't tell two payments apart.
    said = "{entry.reference}|{entry.details}".words().list().join("")
    fingerprint = Fingerprint {
      account: page.account,
      anchor: anchor_of(entry),
      date: entry.date,
      amount: entry.amount,
      said,
    }

    Sighting { fingerprint, line: entry.line, source: entry.source(file) }
  })
}
