import random
import ./helpers { chop, read_files, read_inputs }

const invoices = "F-11,Sol,2026-12-01,10\nF-12,Mar,2026-12-01,10"

fn payments_in(statement: Str) -> List<Payment> { read_inputs(invoices, statement).payments }

test "only money from a payer is a payment" {
  payments =
    payments_in(":61:270105D5,NTRF\n:61:270105C0,NTRF\n:61:270105RD5,NTRF\n:61:270105C7,NTRF")
  expect payments.map(payment => (payment.position, payment.amount)) == [(3, 7)]
}

test "the payer and the numbers come from :86:, or else from :61:" {
  payments = payments_in("""
    :61:270105C10,NTRFF-11
    :86:166?20PER SOL F-1?212?32MAR
    :61:270105C10,NTRFF-11//F-12
    SOL
    :86:GRACIES
    """)

  expect payments.map(payment => (payment.payer, payment.references.documents))
    == [(1, [1]), (0, [0])]
}

fn statement(opening: Int, payment_count: Int) -> Text {
  entries = ":61:270105C10,NTRF\n:86:SOL\n".repeat(payment_count)
  ":20:X\n:60F:C270105EUR{opening},\n{entries}:62F:C270105EUR{opening + 10 * payment_count},\n"
}

test "overlapping statements are refused, and payments that only look alike aren't" {
  var intake = Intake()
  intake.add("a", statement(0, 2))
  intake.add("b", statement(20, 1))
  expect intake.add("c", statement(10, 3)) fails Mistake {
    line: 3,
    message: "this payment was already read at a:5",
  }
}

test "a payment that's read again is refused, however the statements are joined and chopped" {
  first = ":20:X\n:25:ES79\n:60F:C270105EUR0,\n:61:270105C10,NTRF\n:86:SOL F-11\n:62F:C270105EUR10,"
  again = first.replace("SOL F-11", each("SOL F-11", "SOL F-\n11", "SOL\nF-11", "SOL F-11  "))
  joint = each("\n", "", "\n-", "\n-\n", "\n-\n\u{feff}", "\n-\u{3}\n\u{1}", "\n$")
  var intake = Intake()
  expect intake.add("a", first + joint + again) fails Mistake { .. }
}

// There are few amounts and payers, so that entries often look alike.
type Fee = Int where 1 <= it <= 3
data Transfer { fee: Fee, is_debit: Bool, is_sol: Bool }

fn Transfer.change(self) -> Int {
  if @is_debit { -@fee } else { @fee }
}

fn any_spelling(account: Str, edit rng: random.Rng) -> Text {
  var spelled = ""
  for char in account.chars {
    spelled.push_char(if rng.chance(0.5) { char.lower_ascii() } else { char })
    spelled.add(["", "", " ", "\t", "\u{a0}"][rng.below(5)])
  }

  spelled
}

// A complete statement as a bank might write it, in any order and on any number of pages.
fn download(
  transfers: [Transfer],
  edit rng: random.Rng,
  account: Str = "ES79",
  day: Int = 4,
  opening: Int = 5_000,
) -> Text {
  var shuffled = copy transfers, balance = opening
  rng.shuffle(edit shuffled)
  heading = ":20:X\n:25:{any_spelling(account, edit rng)}\n"
  var text = "{heading}:60F:C27010{day}EUR{balance},\n"
  for transfer in shuffled {
    if rng.chance(0.3) {
      text.add(":62M:C270105EUR{balance},\n-\n{heading}:60M:C270105EUR{balance},\n")
    }

    message = chop(if transfer.is_sol { "SOL F-11" } else { "MAR F-12" }, 1 + rng.below(8), 65)
    mark = if transfer.is_debit { "D" } else { "C" }
    text.add(":61:270105{mark}{transfer.fee},NTRF\n:86:{message}\n")
    balance += transfer.change()
  }

  "{text}:62F:C270105EUR{balance},\n-\n"
}

// Returns none if the files are refused.
fn payment_count(files: [Text]) -> Int? {
  var intake = Intake()
  for at, text in files {
    intake.add("{at}", text) catch _ { return none }
  }

  intake.postings.count(posting => posting.entry.is_payment())
}

test "two downloads of one statement never count a payment twice" (
  drawn: List<Transfer>,
  seed: u64,
) {
  var rng = random.new(seed)
  transfers = drawn.first_items(each(2, 8))
  (one, other) = (download(transfers, edit rng), download(transfers, edit rng))
  expected: Int? = if transfers.all(transfer => transfer.is_debit) { 0 } else { none }
  expect payment_count([one, other]) == expected
  expect payment_count([one + other]) == expected
}

test "payments that look alike all count, on another page, account or opening balance" (
  drawn: List<Transfer>,
  seed: u64,
) {
  var rng = random.new(seed)
  transfers = drawn.first_items(8).filter(transfer => not transfer.is_debit)
  files: List<Text> = [
    download(transfers, edit rng),
    download(transfers, edit rng, account: "ES80"),
    download(transfers, edit rng, opening: 5_000 + transfers.sum(transfer => transfer.fee)),
  ]

  expect payment_count(files) == 3 * transfers.size
}

test "an opening balance shows an overlap only with its date, and a payment in common" {
  day = ":20:X\n:60F:C270104EUR9,\n:61:270105C10,NTRFA\n:86:SOL\n:62F:C270105EUR19,\n"
  later = ":20:X\n:60F:C270104EUR9,\n:61:270105D1,NTRF\n:61:270105C10,NTRFA\n:86:SOL\n"
    + ":62F:C270105EUR18,\n"
  expect payment_count([day, later]) is none
  expect payment_count([day.replace("F:", "M:"), later.replace("F:", each("F:", "M:"))]) is none

  other = each(
    later.replace("270104", "270105"),
    later.replace("270105C", "270106C"),
    later.replace("C10,", "C11,").replace("18,", "19,"),
    later.replace("NTRFA", "NTRFB"),
    later.replace("SOL", "MAR"),
  )

  expect payment_count([day, other]) == 2
}

test "a reversal finds its payment, however the account is spelled" (seed: u64) {
  var rng = random.new(seed)
  paid = ":20:X\n:25:{any_spelling("ES79", edit rng)}\n:61:270105C10,NTRF\n"
  for account in ["ES79", "ES80"] {
    returned = ":20:X\n:25:{any_spelling(account, edit rng)}\n:61:270106RC10,NRTI\n"
    expect payments_in(paid + returned)[0].may_be_returned == (account == "ES79")
  }
}

test "a reversal casts doubt on earlier payments of its amount, unless they're someone else's" {
  payments = payments_in("""
    :61:270105C10,NTRF
    :86:SOL
    :61:270105C10,NTRF
    :86:MAR
    :61:270105C10,NTRF
    :61:270105C11,NTRF
    :86:SOL
    :61:270105RC10,NRTI
    :86:DEVOLUCIO SOL
    :61:270105C10,NTRF
    :86:SOL
    """)

  expect payments.map(payment => payment.may_be_returned) == [true, false, true, false, false]
}

data Movement { is_reversal: Bool, is_next_day: Bool, is_sol: Bool }

// The sources of the payments that may have been returned.
fn held_in(files: [(Str, Text)]) -> List<Text> {
  inputs = read_files(invoices, files)
  inputs.payments
    .filter(payment => payment.may_be_returned)
    .map(payment => inputs.postings[payment.position].source)
    .sorted()
}

fn file_of(name: Str, movements: [Movement]) -> Text {
  entries = movements.map(movement => {
    mark = if movement.is_reversal { "RC" } else { "C" }
    payer = if movement.is_sol { "SOL" } else { "MAR" }
    ":61:27010{5 + Int(movement.is_next_day)}{mark}10,NTRF{name}\n:86:{payer}\n"
  })

  ":20:X\n{entries.join("")}"
}

test "which payments may have been returned doesn't depend on the order of the files" (
  one: List<Movement>,
  other: List<Movement>,
) {
  files: List<(Str, Text)> = [("a", file_of("A", one)), ("b", file_of("B", other))]
  expect held_in(files) == held_in(files.reversed())
}

const phrases = ["FACTURA", "FRA 11", "F-11", "F-", "F-11 A", "12", "F-12", "13 EUR", "GRACIES"]

fn stated_by(reference: Str, details: Str) -> List<Size> {
  references = payments_in(":61:270105C7,NTRF{reference}\n:86:{details}")[0].references
  expect references.unresolved.is_empty()
  references.documents
}

test "two separate fields state just what each does alone" {
  one = each(phrases)
  other = each(phrases)
  alone = Set.of(stated_by("", one) + stated_by("", other)).keys()
  expect stated_by("", "/REMI/{one}/EREF/{other}") == alone
  expect stated_by("", "/EREF/{one}/REMI/{other}") == alone
  expect stated_by("{one}//BANK\n{other}", "") == alone
}

test "a reference that's cut off at 16 characters never states another number for certain" {
  rows = "{invoices}\nF-1,Pla,2026-12-01,10\nF-123,Pla,2026-12-01,10"
  written = "{"X".repeat(each(0..16))} {each("F-123", "F123", "FRA 123")}".trim()
  entry = ":61:270105C7,NTRF{written.first_bytes(16)}{each("", "//BANK", "\nGRACIES")}"
  found = read_inputs(rows, entry).payments[0].references
  expect found.documents == [3] or found.documents.is_empty() or found.is_inferred
  if written.size < 16 and written.ends_with("F-123") { expect not found.is_inferred }
}

test "months come from the message, and not from the payer's field or :61:" {
  payments = payments_in("""
    :61:270105C10,NTRFQUOTA MAIG
    :86:166?20QUOTA?21JU?22NY?32SOL I JULIO
    :61:270105C10,NTRF
    :86:/NAME/SOL/ADDR/PL MAIG/REMI/GENER/EREF/2026
    """)

  expect payments.map(payment => payment.months.map(month => (month.number, month.year)))
    == [[(6, none)], [(1, none)]]
}
