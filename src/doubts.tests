import ./helpers { chop, read_inputs }

const invoices = """
  F-1,Sol,2026-12-01,100
  F-2,Sol,2026-12-01,100
  F-3,Sol,2026-12-01,45
  R-3,Sol,2026-12-01,-30
  F-4,Mar,2026-12-01,80
  F-5,Mar,2026-12-01,0
  """

fn cases(statement: Str, rows: Str = invoices) -> List<Text> {
  inputs = read_inputs(rows, statement)
  describe(inputs.items, inputs.postings, matching.match_all(inputs.items, inputs.payments))
}

fn credit(amount: Int, message: Str) -> Text { ":61:270105C{amount},NTRF\n:86:{message}\n" }

// What the last case says, after its heading and its message.
fn notes(statement: Str) -> Text {
  last = cases(statement).last() else return "no doubt"
  last.lines()[2..].map(line => line.trim()).join(" ")
}

table Case   | amount: Int | message: Str | expected: Str {
  unlisted   | 5           | "F-9"        | "It states F-9, which isn't among the customer's open documents."
  ambiguous  | 5           | "FRA 3"      | "It states 3, which could be F-3 (Sol) or R-3 (Sol)."
  settled    | 5           | "F-5"        | "Nothing was left open on F-5."
  several    | 180         | "F-1 F-4"    | "It states documents of several customers: F-1 (Sol), F-4 (Mar)."
  other      | 80          | "SOL F-4"    | "What it states was issued to Mar, not to the payer."
  credit     | 30          | "R-3"        | "It states a credit note, but no open invoice."
  left_out   | 45          | "F-1, 3"     | "It also states F-1, but adds up only without that."
  inferred   | 5           | "FRA 1"      | "plainly written in full, and the amount doesn't confirm it."
  lookalike  | 45          | "F-1"        | "The amount is that of F-3, which it doesn't state."
  difference | 70          | "F-1"        | "The difference is that of R-3, which it doesn't state."
  tie        | 70          | "SOL"        | "Both F-2 + R-3 and F-1 + R-3 fit the amount."
  no_fit     | 5           | "SOL"        | "no small combination of the customer's documents fits."
  stranger   | 5           | "PUIG"       | "It states no number, and doesn't point to one customer."
  suggested  | 80          | "PUIG"       | "It states no number. The amount is that of F-4 (Mar)."
}

// Ways to state one invoice, and how many digits each gives its serial.
table Spelling   | number: Str  | message: Str              | digits: Int {
  month          | "F2026-0012" | "FACTURA 12/2026"         | 2
  one_digit      | "F2026-0007" | "FRA 7"                   | 1
  one_zero       | "F2026-0007" | "FRA 07"                  | 2
  two_zeros      | "F2026-0007" | "FRA 007"                 | 3
  with_series    | "F2026-0012" | "ESCALA F 12"             | 2
  with_year      | "F2026-0012" | "FRA 2026/12"             | 2
  unpadded       | "F2026-0012" | "F2026-12"                | 2
  in_full        | "F2026-0012" | "F2026-0012"              | 4
  run_together   | "F2026-0012" | "20260012"                | 4
  short_together | "F2026-12"   | "FRA 202612"              | 2
  like_its_year  | "F26-0026"   | "F26-0026"                | 4
  longer         | "F2026-0131" | "FRA 131"                 | 3
  short_in_full  | "F-12"       | "F-12"                    | 2
  year_last      | "12/2026"    | "FRA 12/2026"             | 2
  padded_first   | "012/26"     | "FRA 012/26"              | 3
  labeled        | "12"         | "FRA N.12"                | 2
  twice          | "F2026-0012" | "FRA 12 QUOTA FRA 12"     | 2
  in_full_before | "F2026-0012" | "F2026-0012 FRA 12"       | 4
  in_full_after  | "F2026-0012" | "FRA 12 QUOTA F2026-0012" | 4
}

test "a case shows the payment, its rejoined message, what was done and why" {
  expect cases(credit(60, "SOL F-\n3 \u{1b}[0m")) == [
    """
      2027-01-05  60.00 from Sol  (bank:1)
        "SOL F-3 \u{fffd}[0m"
        Allocated 45.00 to F-3, and left 15.00 unassigned.
        The open amount of what it states was 45.00.

      """,
  ]
}

test "a case shows separate fields apart" {
  expect cases(credit(1, "/REMI/GRACIES/EREF/77"))[0].lines()[1] == `  "GRACIES; 77"`
}

test "clear payments aren't listed" {
  expect cases(credit(100, "F-1") + credit(10, "F-2") + credit(80, "MAR")).is_empty()
}

test "each doubt is put in words" {
  case = each(Case.all)
  expect notes(credit(case.amount, case.message)).ends_with(case.expected)
}

test "a case that's allocated in full mentions no remainder" {
  expect notes(credit(80, "SOL F-4"))
    == "Allocated 80.00 to F-4. What it states was issued to Mar, not to the payer."
}

test "says why a fitting amount wasn't taken" {
  expect notes(credit(5, "FRA 3") + credit(45, "SOL"))
    == "Left unassigned. The amount fits F-3, but an unassigned payment states some of that."
}

test "a returned payment pays nothing, so its invoice is still open for the next try" {
  listed =
    cases(credit(80, "F-4") + ":61:270105RC80,NRTI\n" + credit(80, "F-4") + ":61:270105RD9,NRTI")
  expect listed.join("") == """
    2027-01-05  80.00 from an unknown payer  (bank:1)
      "F-4"
      Left unassigned.
      The bank later took back a payment of this amount, which may be this one.
    2027-01-05  80.00 reversed  (bank:3)
      The bank took back a payment. If it was booked earlier, reopen its invoices.
    2027-01-05  9.00 reversed  (bank:6)
      The bank gave back a debit, which isn't taken for a customer's payment.

    """
}

test "a short serial is listed just if the payer is unknown and another customer owes the amount" {
  spelling = each(Spelling.all)
  payer = each("PUIG", "SOL")
  (owner, owed) = each(("Mar", 45), ("Mar", 46), ("Mar", -45), ("Sol", 45))
  rows = "{spelling.number},Sol,2026-12-01,45\nZ-900,{owner},2027-06-01,{owed}"
  is_doubtful = spelling.digits <= 2 and payer == "PUIG" and owner == "Mar" and owed == 45
  for at in 0..spelling.message.size {
    listed = cases(credit(45, "{payer} {chop(spelling.message, at, 65)}"), rows)
    expect (at, listed.size) == (at, Int(is_doubtful))
    expect listed.all(case => case.contains("Allocated 45.00 to {spelling.number}."))
  }
}

test "a short serial is listed in an installment or with a credit note, but not in a list" {
  rows = """
    F-12,Sol,2026-12-01,60
    F-13,Sol,2026-12-01,20
    R-3,Sol,2026-12-01,-15
    F-900,Mar,2026-12-01,45
    F-901,Mar,2026-12-01,80
    """

  // The other customer's invoice counts even once it's paid.
  for message in ["F-12", "F-12 MENOS ABONO 3"] {
    [case] = cases(credit(45, "F-900") + credit(45, message), rows) else panic("one is listed")
    expect case.contains("F-900 (Mar)")
  }

  expect cases(credit(80, "F-12, F-13"), rows).is_empty()
}
