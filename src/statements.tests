const two_days = """
  :20:DAY1
  :25:ES7921000813610123456789
  :28C:1/1
  :60F:D270104EUR100,
  :61:2701050105CR150,5NTRFF-12//BANK1
  FORN GRACIA
  :86:FRA F2026-00
  12
  :86:GRACIES
  :61:270105D20,00NMSCNONREF
  :62F:C270105EUR30,50
  :86:ABOUT THE STATEMENT
  -
  :20:DAY2
  :61:270106RC10,00NRTINONREF//BANK2
  :61:270106RD0,01NRTINONREF
  """

fn pages_of(text: Str) -> List<Page> { parse(text).flat_map(statement => statement.pages) }

// Each statement's opening amount, and how many pages it has.
fn outline(text: Str) -> List<(Euros?, Int)> {
  parse(text).map(statement => (statement.opening?.amount, Int(statement.pages.size)))
}

fn refusal(text: Str) -> Text {
  _ = parse(text) catch e { return "{e.line}: {e.message}" }
  "accepted"
}

test "reads each entry with its chopped details" {
  [first, second] = pages_of(two_days) else panic("there are two statements")
  expect first.account == "ES7921000813610123456789"
  expect (first.entries + second.entries).map(e => "{e.line} {e.date} {e.kind.name} {e.amount}")
    == [
      "5 2027-01-05 credit 150.50",
      "10 2027-01-05 debit 20.00",
      "15 2027-01-06 credit_reversal 10.00",
      "16 2027-01-06 debit_reversal 0.01",
    ]

  expect first.entries.map(entry => entry.details) == ["FRA F2026-00\n12\nGRACIES", ""]
  expect first.entries.map(entry => entry.reference) == ["F-12{divider}FORN GRACIA", ""]
}

test "a page continues a statement only with its account and balance, right after it" {
  first = ":20:X\n:25:A\n:60F:C270104EUR1,\n:61:270105C1,NTRF\n:62M:C270105EUR2,\n"
  second = ":20:X\n:25:A\n:60M:C270105EUR2,\n:61:270105C1,NTRF\n:62F:C270105EUR3,\n"
  expect outline(first + second) == [(1, 2)]

  other = each(second.replace(":25:A", ":25:B"), second.replace(":60M:", ":60F:"))

  expect outline(first + other) == [(1, 1), (2, 1)]
  expect outline(first + second.replace("EUR3,", "EUR4,").replace("EUR2,", "EUR3,"))
    == [(1, 1), (3, 1)]
  expect outline("{first}:20:X\n:61:270105C9,NTRF\n{second}") == [(1, 1), (none, 1), (1, 1)]
}

test "a statement that has lost lines is refused" {
  expect refusal(two_days.replace(":61:270105D20,00NMSCNONREF\n", ""))
    == "10: the closing balance is 30.50, but the entries lead to 50.50"
  expect refusal(each(two_days.replace(":62F:", ":64:"), two_days.cut_text("\n12").0))
    == "4: this statement has no closing balance, so it may be cut short"
}

test "a malformed entry or balance is refused" {
  entry = each("270230C1,NTRF", "2701C1,NTRF", "270105X1,NTRF", "270105C1,005NTRF", "270105C1,0")
  expect refusal(":61:{entry}") == "1: this isn't an entry like :61:270105C150,00NTRF"
  expect refusal(":60F:{each("270104EUR1,", "C270104EUR", "C270104EUR1,x")}")
    == "1: this isn't a balance like C270104EUR1200,50"
  expect refusal(":60F:C270104USD1,") == "1: the currency is USD, and only EUR is supported"
}

test "an entry with extra letters, or a balance with extra digits, is refused" {
  expect refusal(":61:270105CRD1,NTRF") == "1: this isn't an entry like :61:270105C150,00NTRF"
  expect refusal(":60F:C0270104EUR1,") == "1: this isn't a balance like C270104EUR1200,50"
}

test "damage is read or refused, and never panics" (position: u16, new_byte: u8?) {
  var bytes = copy two_days.bytes
  at = Int(position) % bytes.size
  if new_byte is some(byte) { bytes[at] = byte } else { bytes.truncate(at) }
  _ = refusal(input.decode(bytes))
}

test "a message is read whole wherever it's chopped, whatever time of day it has" {
  message = "CAIXER {each("9", "17")}:{each(0..60).zero_pad(2)}:13 FRA 1043"
  (opening, closing) = each(("", ""), (":60F:C270105EUR0,\n", ":62F:C270105EUR5,\n"))
  for at in 1..message.size {
    chopped = "{message[..at]}\n{message[at..]}"
    pages = pages_of(":20:A\n:25:ES79\n{opening}:61:270105C5,NTRF\n:86:{chopped}\n{closing}")
    expect pages.map(page => (page.account, page.entries[0].details)) == [("ES79", chopped)]
  }
}

test "a statement may start right after a message that ends in a number" {
  entry = ":61:270105C5,NTRF\n:86:FRA 12\n"
  pages = pages_of(":20:A\n:25:X\n{entry}:20:{each("B", "270106", "2")}\n:25:Y\n{entry}")
  expect pages.map(page => (page.account, page.entries[0].details))
    == [("X", "FRA 12"), ("Y", "FRA 12")]
}

test "whatever stands between its lines, a statement is read whole or refused" {
  lines = [":20:A", ":61:270105C5,NTRF", ":86:FRA 12", ":61:270106C7,NTRF", ":86:FRA 13"]
  odd = each("\r", "@@", " ", "", "\n ", "\n\t", "\n\u{1}", "\n\u{feff}", "\u{85}")
  at = each(1..lines.size)
  text = each(lines.join(odd), lines[..at].join("\n") + odd + lines[at..].join("\n"))
  pages = pages_of(text) catch _ { return }
  expect pages.flat_map(page => page.entries.map(entry => entry.amount)) == [5, 7]
}

test "a file with an interim report is refused, whatever else it has" {
  lines = two_days.lines()
  at = each(0..=lines.size)
  text = (lines[..at] + [each(":34F:EUR0,", ":34F:USDC10,")] + lines[at..]).join("\n")
  expect refusal(text).starts_with("{at + 1}: this is an interim report")
}
