import ./helpers { december, document }
import ./months { Month }

// Documents 0 to 5 are customer 0's, and 0 is the newest of them. Document 6 is customer 1's.
const open: List<Euros> = [100, 100, 55, -30, 0, 7, 200]

const listed: List<Document> = [
  Document { ..document("F-0", 0), date: time.Date { year: 2026, month: 12, day: 20 } },
  document("F-1", 0),
  document("F-2", 0),
  document("R-3", 0),
  document("F-4", 0),
  document("F-5", 0),
  document("F-6", 1),
]

const by_customer: List<List<DocumentId>> = [[0, 1, 2, 3, 4, 5], [6]]

// Only an unknown payer's doubts use this, and those are tested on whole runs.
const with_amount = Map<Euros, List<DocumentId>>()

fn payment_of(amount: Euros, references: References = References {}) -> Payment {
  Payment { position: 0, date: listed[0].date, amount, payer: 0, references }
}

fn plan_for(amount: Euros, references: References) -> Plan {
  by_reference(
    Books { documents: listed, open, by_customer, with_amount },
    payment_of(amount, references),
  )
}

fn stating(documents: [DocumentId], amount: Euros) -> Plan {
  plan_for(amount, References { documents })
}

fn unstated(payment: Payment, reserved: [DocumentId] = []) -> Plan {
  by_amount(
    Books { documents: listed, open, by_customer, with_amount },
    payment,
    0,
    Set.of(reserved),
  )
}

fn stating_all(amounts: [Euros], paid: Euros) -> Plan {
  stated = List.filled_by(amounts.size, id => Size(id))
  documents = stated.map(id => document("F-{id}", 0))
  books = Books { documents, open: amounts, by_customer: [stated], with_amount }
  by_reference(books, payment_of(paid, References { documents: stated }))
}

// Each fee is a month of 2026 and what's open on it. They're paid in December.
fn naming(
  months: [Month],
  paid: Euros,
  fees: [(time.Month, Euros)],
  reserved: [DocumentId] = [],
) -> Plan {
  documents = fees.map(((month, _)) => Document {
    ..document("F", 0),
    date: time.Date { year: 2026, month, day: 1 },
  })

  ids = List.filled_by(fees.size, id => Size(id))
  books = Books { documents, open: fees.map(fee => fee.1), by_customer: [ids], with_amount }
  by_amount(books, Payment { ..payment_of(paid), months }, 0, Set.of(reserved))
}

const may = Month { number: 5 }
const june = Month { number: 6 }

test "stated documents that add up, and a plain installment, raise no doubt" {
  expect stating([0, 2, 3], 125) == Plan { documents: [2, 3, 0] }
  expect stating([0], 40) == Plan { documents: [0] }
}

test "an installment is doubtful if its number was inferred, or a credit note explains it" {
  expect plan_for(40, References { documents: [0], is_inferred: true })
    == Plan { documents: [0], doubts: [:different_total(100), :inferred_number] }
  expect stating([0], 70)
    == Plan { documents: [0], doubts: [:different_total(100), :difference_matches(3)] }
}

test "a stated number outranks a matching amount" {
  expect stating([0], 55)
    == Plan { documents: [0], doubts: [:different_total(100), :amount_matches(2)] }
  expect stating([4], 55) == Plan { doubts: [:already_settled([4])] }

  closed = Unresolved { written: "F-9", candidates: [] }
  expect plan_for(55, References { unresolved: [closed] }) == Plan { doubts: [:unresolved(closed)] }
}

test "a payment for some of the stated documents goes to those, unless there's a tie" {
  expect stating([1, 2], 55) == Plan { documents: [2], doubts: [:left_out([1])] }
  expect stating([1, 3], 100) == Plan { documents: [1], doubts: [:left_out([3])] }
  expect stating([0, 1], 100) == Plan { doubts: [:tie([1], [0])] }
}

test "a payment may leave out one of many stated invoices" {
  amounts: List<Euros> = [1, 2, 4, 8, 16, 32]
  books = Books { documents: listed, open: amounts, by_customer, with_amount }
  plan = by_reference(books, payment_of(59, References { documents: by_customer[0] }))
  expect plan == Plan { documents: [1, 3, 4, 5, 0], doubts: [:left_out([2])] }
}

test "stated documents that cancel each other don't make a tie" {
  amounts: List<Euros> = [100, 30, each(7, 30), -30]
  books = Books { documents: listed, open: amounts, by_customer, with_amount }
  plan = by_reference(books, payment_of(100, References { documents: [0, 1, 2, 3] }))
  expect plan == Plan { documents: [0], doubts: [:left_out([1, 2, 3])] }
}

test "a few stated invoices tie with all the others" {
  amounts: List<Euros> = [31, 1, 2, 4, 8, 16]
  books = Books { documents: listed, open: amounts, by_customer, with_amount }
  plan = by_reference(books, payment_of(31, References { documents: by_customer[0] }))
  expect plan == Plan { doubts: [:tie([0], [1, 2, 3, 4, 5])] }
}

test "an invoice ties with many others, even if a stated credit note cancels it" {
  amounts: List<Euros> = [3100, -3100, 100, 200, 400, 800, 1600, 7]
  stated = List.filled_by(amounts.size, id => Size(id))
  documents = stated.map(id => document("F-{id}", 0))
  books = Books { documents, open: amounts, by_customer: [stated], with_amount }
  expect by_reference(books, payment_of(3100, References { documents: stated }))
    == Plan { doubts: [:tie([0], [2, 3, 4, 5, 6])] }
}

test "otherwise the oldest come first" {
  expect stating([0, 1], 120) == Plan { documents: [1, 0], doubts: [:different_total(200)] }
  expect stating([2], 56) == Plan { documents: [2], doubts: [:different_total(55)] }
}

test "five of ten are too many to choose among, and five of nine are a tie" {
  expect stating_all(List.filled(10, Euros(45)), 225)
    == Plan { doubts: [:too_many_stated, :different_total(450)] }
  expect stating_all(List.filled(9, Euros(45)), 225) is Plan { documents: [], doubts: [:tie(_, _)] }
}

test "a long list is paid if a choice fits or its invoices are covered, and a credit note counts" {
  amounts: List<Euros> = [1, 2, 4, 8, 16, 32, 64, 128, 256, -0.50]
  expect stating_all(amounts, 15).documents == [0, 1, 2, 3]
  expect stating_all(amounts, 63).documents == [0, 1, 2, 3, 4, 5]
  expect stating_all(amounts, each(510.50, 511.01)).documents.size == 10
  expect stating_all(amounts, each(31, 510.99)).doubts[0] is :too_many_stated

  // A document with nothing open isn't one of the ten.
  expect stating_all(amounts[..9] + [0], 31.50).documents.size == 9
}

test "one may pay for another customer, but not for two" {
  expect stating([6], 200) == Plan { documents: [6], doubts: [:other_customer(1)] }
  expect stating([1, 6], 300) == Plan { doubts: [:several_customers([1, 6])] }
}

test "a credit note alone takes no money" {
  expect stating([3], 30) == Plan { doubts: [:only_credit_notes] }
}

test "with no number, only a single fit among the payer's documents is chosen" {
  expect unstated(payment_of(32)) == Plan { documents: [2, 3, 5] }
  expect unstated(payment_of(100)) == Plan { doubts: [:tie([0], [1])] }
  expect unstated(payment_of(300)) == Plan { doubts: [:no_combination] }
}

test "an amount doesn't match an invoice that's issued later" {
  expect unstated(Payment { ..payment_of(100), date: december }) == Plan { documents: [1] }
}

test "an amount doesn't take an invoice that an unassigned payment states" {
  expect unstated(payment_of(55), reserved: [2]) == Plan { doubts: [:stated_elsewhere([2])] }
  expect unstated(payment_of(100), reserved: [0]) == Plan { doubts: [:tie([0], [1])] }
}

test "the months named settle a tie, even if the search for it stopped before them" {
  monthly = List.filled_by(12, at => (time.Month(12 - at), Euros(45)))
  expect naming([may], 45, monthly) == Plan { documents: [7] }
  expect naming([may, june], 90, monthly) == Plan { documents: [6, 7] }
  expect naming([Month { number: 5, year: 2026 }], 45, monthly) == Plan { documents: [7] }
  expect naming([Month { number: 5, year: 2025 }], 45, monthly) == naming([], 45, monthly)

  first_five = List.filled_by(5, at => Month { number: at + 1 })
  expect naming(first_five[..4], 180, monthly) == Plan { documents: [8, 9, 10, 11] }
  expect naming(first_five, 225, monthly + [(9, 225), (9, 225)]).doubts[0] is :tie(_, _)
}

test "each month takes just one invoice, and no credit note" {
  expect naming([may], 45, [(5, 20), (5, 25), (6, 45)]) == Plan { doubts: [:tie([2], [0, 1])] }
  expect naming([may, june], 45, [(5, 45), (6, 45)]) == Plan { doubts: [:tie([0], [1])] }
  expect naming([may, june], 45, [(5, 50), (6, -5), (7, 45)])
    == Plan { doubts: [:tie([2], [0, 1])] }
  expect naming([may], 45, [(5, 0), (5, 20), (5, 45), (6, 45)]) == Plan { documents: [2] }
}

test "two combinations with the months named still tie" {
  expect naming([may], 45, [(5, 45), (5, 45), (6, 45)]).doubts[0] is :tie(_, _)
  expect naming([may, june], 45, [(5, 20), (5, 25), (6, 20), (6, 25)]).doubts[0] is :tie(_, _)
}

test "months don't outrank a single fit, or a number that an unassigned payment states" {
  expect naming([june], 45, [(5, 45), (6, 50)]) == Plan { documents: [0] }
  expect naming([june], 45, [(5, 45), (6, 45)], reserved: [1])
    == Plan { doubts: [:stated_elsewhere([1])] }
}
