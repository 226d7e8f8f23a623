import ./helpers { read_inputs }

const list = """
  F2026-0130,Sol,2026-12-01,100
  R-7,Sol,2026-12-01,-30
  1-23,Mar,2026-12-01,50
  12-3,Mar,2026-12-01,50
  9,Mar,2026-12-01,0
  """

// The payments are on lines 2 and 3.
const statement = """
  :20:A
  :61:270105C60,NTRF
  :61:270105C80,NTRF
  :61:270105D60,NTRF
  :61:270105RC60,NTRF
  :61:270105C0,NTRF
  """

// Shows each payment's decision, or else the mistake.
fn outcome_of(text: Str, file: Str = "bank") -> Text {
  inputs = read_inputs(list, statement, file)
  listed = inputs.items.documents
  payments = apply(text, listed, inputs.postings, inputs.payments) catch e {
    return "{e.line}: {e.message}"
  }

  payments
    .map(payment => {
      allocations = payment.decision else return "undecided"
      "[{allocations.map(a => "{listed[a.document].number}={a.amount}").join(" ")}]"
    })
    .join(" ")
}

const heading = "date,source,payment,document,amount\n"
const first = "2027-01-05,bank:2,60"
const second = "2027-01-05,bank:3,80"

fn outcome(rows: [Text]) -> Text { outcome_of(heading + rows.join("\n")) }

type Pick = Size where it < 4
type Tens = Int where -4 <= it <= 9
data Drawn { is_second: Bool, document: Pick, tens: Tens }

fn Drawn.row(self) -> Text {
  number = ["F2026-0130", "R-7", "1-23", ""][@document]
  "{if @is_second { second } else { first }},{number},{@tens * 10}"
}

// README.md's rules on which decisions are refused, in tens of euros.
fn is_allowed(drawn: [Drawn]) -> Bool {
  open = [10, -3, 5]
  rows = drawn.filter(row => row.document < 3)
  rows.all(row => {
    own = rows.filter(other => other.is_second == row.is_second)
    same = rows.filter(other => other.document == row.document)
    row.tens * open[row.document] > 0
      and own.count(other => other.document == row.document) == 1
      and 0 <= own.sum(other => Int(other.tens)) <= (if row.is_second { 8 } else { 6 })
      and same.sum(other => Int(other.tens)).abs() <= open[row.document].abs()
  })
}

test "a payment's rows are one decision wherever they stand, in the list's order" {
  expect outcome(["{first},1-23,50", "{second},12-3,1", "{first},F2026-0130,40", "{first},R-7,-30"])
    == "[F2026-0130=40.00 R-7=-30.00 1-23=50.00] [12-3=1.00]"
}

test "a heading alone decides nothing, and needs every column" {
  expect outcome_of(heading.replace(",", each(",", ";"))) == "undecided undecided"
  expect outcome_of("date,source,document,amount\n") == "1: there's no column called payment"
  expect outcome_of("") == "1: there's no column called date"
}

test "reads a Spanish spreadsheet, with its columns in any order" {
  expect outcome_of(
    "Amount;Note;Source;Document;Payment;Date\n;;;;;\n5,5 €;x; bank:3 ;1-23;80,00;5/1/2027"
  ) == "undecided [1-23=5.50]"
}

test "a row with no document allocates nothing, whatever its amount" {
  amount = each("", "60", "-999", "0", "ask her")
  expect outcome(["{first},,{amount}", "{first}, ,{amount}"]) == "[] undecided"
  expect outcome(["{first},,{amount}", "{first},1-23,5"]) == "[1-23=5.00] undecided"
}

test "numbers are compared without case, separators or leading zeros" {
  expect outcome(["{first},{each("f2026/130", "F 2026 00130", "F20260130")},5"])
    == "[F2026-0130=5.00] undecided"
  expect outcome(["{first},012/03,5"]) == "[12-3=5.00] undecided"

  unknown = each("130", "F2026-0131", "F202-60130", "123", "-")
  expect outcome(["{first},{unknown},5"]) == "2: \"{unknown}\" isn't a number in the list"
}

test "a source may have the mark that keeps it from running as a formula" {
  expect outcome_of("{heading}2027-01-05,{each("'", "")}=bank:2,60,,", file: "=bank")
    == "[] undecided"
}

test "a row has to be about a payment of this run" {
  source = each("", "bank:1", "bank:4", "bank:5", "bank:6", "bank:02", "./bank:2", "BANK:2")
  expect outcome(["2027-01-05,{source},60,,"]) == "2: \"{source}\" is no payment of this run"
}

test "every row has to have its payment's date and amount" {
  other = each("2026-12-05,bank:2,60", "2027-01-05,bank:2,60.01")
  expect outcome(["{first},1-23,5", "{other},,"])
    == "3: the payment at bank:2 is for 60.00 on 2027-01-05"
  expect outcome([",bank:2,60,,"]).starts_with(`2: "" isn't a date`)
  expect outcome(["2027-01-05,bank:2,,,"]).starts_with(`2: "" isn't an amount`)
}

test "a document comes once in a decision, with an amount of its own sign" {
  expect outcome(["{first},1-23,5", "{second},1-23,5", "{first},1/023,5"])
    == "4: this decision already has 1-23 on line 2"
  expect outcome(["{first},1-23,{each("0", "-0", "-5")}"])
    == "2: 1-23 is an invoice, so its amount has to be above zero"
  expect outcome(["{first},R-7,{each("0", "5")}"])
    == "2: R-7 is a credit note, so its amount has to be below zero"
  expect outcome(["{first},1-23,"]).starts_with(`2: "" isn't an amount`)
}

test "a decision comes to anything from zero to its payment, or its last allocation is reported" {
  expect outcome(["{first},R-7,-30", "{first},1-23,30"]) == "[R-7=-30.00 1-23=30.00] undecided"
  expect outcome(["{first},R-7,-30", "{first},1-23,29.99", "{first},,"])
    == "3: this decision's allocations come to less than zero"
  expect outcome(["{first},F2026-0130,70.01", "{second},1-23,5", "{first},R-7,-10", "{first},,"])
    == "4: this decision's allocations come to more than the 60.00 paid"
}

test "decisions take no more than a document has open, or its last row is reported" {
  expect outcome(["{first},1-23,49.99", "{second},1-23,0.01"]) == "[1-23=49.99] [1-23=0.01]"
  expect outcome(["{first},1-23,51", "{second},1-23,1", "{second},12-3,1"])
    == "3: the decisions take more from 1-23 than the 50.00 that's open"
  expect outcome(["{first},R-7,-20", "{second},R-7,-10.01", "{first},1-23,50", "{second},12-3,50"])
    == "3: the decisions take more from R-7 than the 30.00 that's open"
  expect outcome(["{first},9,0.01"])
    == "2: the decisions take more from 9 than the 0.00 that's open"
}

test "drawn rows are refused just when the rules say, in either order" (all: List<Drawn>) {
  for end in 0..=min(all.size, 12) {
    drawn = all[max(end - 4, 0)..end]
    rows = drawn.map(row => row.row())
    (forward, backward) = (outcome(rows), outcome(rows.reversed()))
    if is_allowed(drawn) {
      expect not forward.has(':') and forward == backward
    } else {
      expect forward.has(':') and backward.has(':')
    }
  }
}
