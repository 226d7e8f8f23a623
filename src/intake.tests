import random
import ./helpers { any_spelling, read_files, read_inputs }

const invoices = "F-11,Sol,2026-12-01,10\nF-12,Mar,2026-12-01,10"

const phrases = ["FACTURA", "FRA 11", "F-11", "F-", "F-11 A", "12", "F-12", "13 EUR", "GRACIES"]

fn payments_in(statement: Str) -> List<Payment> { read_inputs(invoices, statement).payments }

fn stated_by(reference: Str, details: Str) -> List<Size> {
  references = payments_in(":61:270105C7,NTRF{reference}\n:86:{details}")[0].references
  expect references.unresolved.is_empty()
  references.documents
}

data Movement { is_reversal: Bool, is_next_day: Bool, is_sol: Bool }

fn file_of(name: Str, movements: [Movement]) -> Text {
  entries = movements.map(movement => {
    mark = if movement.is_reversal { "RC" } else { "C" }
    payer = if movement.is_sol { "SOL" } else { "MAR" }
    ":61:27010{5 + Int(movement.is_next_day)}{mark}10,NTRF{name}\n:86:{payer}\n"
  })

  ":20:X\n{entries.join("")}"
}

// The sources of the payments that may have been returned.
fn held_in(files: [(Str, Text)]) -> List<Text> {
  inputs = read_files(invoices, files)
  inputs.payments
    .filter(payment => payment.may_be_returned)
    .map(payment => inputs.postings[payment.position].source)
    .sorted()
}

test "only money from a payer is a payment" {
  payments =
    payments_in(":61:270105D5,NTRF\n:61:270105C0,NTRF\n:61:270105RD5,NTRF\n:61:270105C7,NTRF")
  expect payments.map(payment => (payment.position, payment.amount)) == [(3, 7)]
}

// Which field says what

test "the payer and the numbers come from :86:, or else from :61:" {
  payments = payments_in("""
    :61:270105C10,NTRFF-11
    :86:166?20PER SOL F-1?212?32MAR
    :61:270105C10,NTRFF-11//F-12
    SOL
    :86:GRACIES
    """)

  expect payments.map(payment => (payment.payer, payment.references.documents))
    == [(1, [1]), (0, [0])]
}

test "two separate fields state just what each does alone" {
  one = each(phrases)
  other = each(phrases)
  alone = Set.of(stated_by("", one) + stated_by("", other)).keys()
  expect stated_by("", "/REMI/{one}/EREF/{other}") == alone
  expect stated_by("", "/EREF/{one}/REMI/{other}") == alone
  expect stated_by("{one}//BANK\n{other}", "") == alone
}

test "a reference that's cut off at 16 characters never states another number for certain" {
  rows = "{invoices}\nF-1,Pla,2026-12-01,10\nF-123,Pla,2026-12-01,10"
  written = "{"X".repeat(each(0..16))} {each("F-123", "F123", "FRA 123")}".trim()
  entry = ":61:270105C7,NTRF{written.first_bytes(16)}{each("", "//BANK", "\nGRACIES")}"
  found = read_inputs(rows, entry).payments[0].references
  expect found.documents == [3] or found.documents.is_empty() or found.is_inferred
  if written.size < 16 and written.ends_with("F-123") { expect not found.is_inferred }
}

test "months come from the message, and not from the payer's field or :61:" {
  payments = payments_in("""
    :61:270105C10,NTRFQUOTA MAIG
    :86:166?20QUOTA?21JU?22NY?32SOL I JULIO
    :61:270105C10,NTRF
    :86:/NAME/SOL/ADDR/PL MAIG/REMI/GENER/EREF/2026
    """)

  expect payments.map(payment => payment.months.map(month => (month.number, month.year)))
    == [[(6, none)], [(1, none)]]
}

// Reversals

test "a reversal casts doubt on earlier payments of its amount, unless they're someone else's" {
  payments = payments_in("""
    :61:270105C10,NTRF
    :86:SOL
    :61:270105C10,NTRF
    :86:MAR
    :61:270105C10,NTRF
    :61:270105C11,NTRF
    :86:SOL
    :61:270105RC10,NRTI
    :86:DEVOLUCIO SOL
    :61:270105C10,NTRF
    :86:SOL
    """)

  expect payments.map(payment => payment.may_be_returned) == [true, false, true, false, false]
}

test "a reversal finds its payment, however the account is spelled" (seed: u64) {
  var rng = random.new(seed)
  paid = ":20:X\n:25:{any_spelling("ES79", edit rng)}\n:61:270105C10,NTRF\n"
  for account in ["ES79", "ES80"] {
    returned = ":20:X\n:25:{any_spelling(account, edit rng)}\n:61:270106RC10,NRTI\n"
    expect payments_in(paid + returned)[0].may_be_returned == (account == "ES79")
  }
}

test "which payments may have been returned doesn't depend on the order of the files" (
  one: List<Movement>,
  other: List<Movement>,
) {
  files: List<(Str, Text)> = [("a", file_of("A", one)), ("b", file_of("B", other))]
  expect held_in(files) == held_in(files.reversed())
}
