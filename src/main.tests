// These tests run the real main on a simulated machine.
import csv
import server/scenarios { CommandResult, read_file, run_command, write_file }
import ./money { Euros }

pub const invoices = """
  number,customer,date,amount
  F-101,Bar Sol,2026-12-01,100.00
  F-102,Bar Sol,2026-12-02,50.50
  R-1,Bar Sol,2026-12-03,-30.00
  F-103,Vila,2026-12-04,80.00
  """

pub const statement = """
  :20:GENER
  :61:270105C80,NTRFNONREF
  :86:VILA
  :61:270106C120,50NTRFNONREF
  :86:BAR SOL F-1
  01/02 R-1
  :61:270107C9,NTRFNONREF
  """

pub const command = "bank.sta --invoices open.csv --out out"
pub const deciding = "{command} --decisions decisions.csv"
pub const results = ["allocations.csv", "doubts.txt", "remaining.csv"]
pub const no_doubts = "No doubtful cases.\n"

// Runs a scene on a machine that has the list and the statement above.
pub fn with_tool(scene: fn()) {
  files = [("open.csv", invoices.bytes), ("bank.sta", statement.bytes)]
  scenarios.run(main, autostart: false, files: files, scene)
}

// Runs the command on payments, each an amount and a message, which are on lines 2, 4 and so on.
pub fn run_on(list: Str, payments: [(Str, Str)]) -> CommandResult {
  entries = payments.map(((paid, message)) => ":61:270105C{paid}NTRFNONREF\n:86:{message}\n")
  write_file("open.csv", list)
  write_file("bank.sta", ":20:A\n{entries.join("")}")
  run_command(command)
}

// Runs the command on one payment. Returns its allocations, and then its list of doubts.
pub fn results_of(rows: Str, paid: Str, message: Str) -> (List<Text>, Text) {
  expect run_on("number,customer,date,amount\n{rows}", [(paid, message)]).exit_code == 0
  (saved_shares(), saved_doubts())
}

pub fn summary(payments: Int, allocated: Int, doubtful: Int) -> CommandResult {
  CommandResult {
    stdout: "Payments: {payments}. Fully allocated: {allocated}. Doubtful cases: {doubtful}.\n",
  }
}

pub fn decided_summary(
  payments: Int,
  allocated: Int,
  doubtful: Int,
  decided: Int,
) -> CommandResult {
  CommandResult {
    stdout: summary(payments, allocated, doubtful).stdout.replace("\n", " Decided: {decided}.\n"),
  }
}

pub fn refusal(exit_code: u8, message: Str) -> CommandResult {
  CommandResult { exit_code, stderr: "matcher: {message}\n" }
}

pub fn saved_rows() -> List<List<Text>> {
  sheet = csv.rows(read_file("out/allocations.csv") else panic("it was written"), ',')
  sheet[1..]
}

// The basis, the document and the amount of each row of allocations.csv.
pub fn saved_shares() -> List<Text> { saved_rows().map(row => "{row[4]} {row[5]} {row[7]}") }

pub fn saved_doubts() -> Text { read_file("out/doubts.txt") else panic("it was written") }

pub fn has_no_results() -> Bool { results.all(name => read_file("out/{name}") is none) }

// An entry of a statement. Its date is written as in MT940, such as 270105.
pub data Booking { date: Str, mark: Str, amount: Euros, message: Str }

pub fn credit(date: Str, amount: Euros, message: Str) -> Booking {
  Booking { date, mark: "C", amount, message }
}

pub fn reversal(date: Str, amount: Euros, message: Str) -> Booking {
  Booking { date, mark: "RC", amount, message }
}

// A whole statement with its balances. The entries are on lines 4, 6 and so on.
pub fn download(
  entries: [Booking],
  opening: Euros = 0,
  account: Str = "ES7921000813610123456789",
) -> Text {
  var text = ":20:S\n:25:{account}\n:60F:C270104EUR{with_comma(opening)}\n", balance = opening
  for entry in entries {
    text.add(":61:{entry.date}{entry.mark}{with_comma(entry.amount)}NTRFNONREF\n")
    text.add(":86:{entry.message}\n")
    balance += if entry.mark == "C" { entry.amount } else { -entry.amount }
  }

  "{text}:62F:C{entries[entries.size - 1].date}EUR{with_comma(balance)}\n-\n"
}

fn with_comma(amount: Euros) -> Text { "{amount}".replace(".", ",") }

// The CSV writer quotes a row that has a cell with a leading sign.
test "writes the allocations in the statement's order" with scenarios {
  with_tool(() => {
    expect run_command(command)
      == CommandResult { stdout: "Payments: 3. Fully allocated: 2. Doubtful cases: 1.\n" }
    expect read_file("out/allocations.csv") == """
      date,source,payer,payment,basis,document,customer,amount,still_open
      2027-01-05,bank.sta:2,Vila,80.00,amount,F-103,Vila,80.00,0.00
      "2027-01-06","bank.sta:4","Bar Sol","120.50","reference","R-1","Bar Sol","-30.00","0.00"
      2027-01-06,bank.sta:4,Bar Sol,120.50,reference,F-101,Bar Sol,100.00,0.00
      2027-01-06,bank.sta:4,Bar Sol,120.50,reference,F-102,Bar Sol,50.50,0.00
      2027-01-07,bank.sta:7,,9.00,unassigned,,,9.00,

      """
  })
}

test "a list with semicolons gets semicolons and decimal commas back" with scenarios {
  with_tool(() => {
    write_file("open.csv", invoices.replace(",", ";").replace(".", ","))
    expect run_command(command).exit_code == 0
    sheet = read_file("out/allocations.csv") else panic("it was written")
    expect sheet.starts_with("\u{feff}date;source;")
    expect sheet.lines()[2].replace("\"", "")
      == "2027-01-06;bank.sta:4;Bar Sol;120,50;reference;R-1;Bar Sol;-30,00;0,00"
  })
}

test "a name can't run as a formula" with scenarios {
  with_tool(() => {
    write_file("open.csv", invoices.replace("Vila", "=Vila"))
    expect run_command(command).exit_code == 0
    expect read_file("out/allocations.csv")?.count("'=Vila") == 2
  })
}

test "says so when nothing is doubtful" with scenarios {
  with_tool(() => {
    write_file("bank.sta", ":20:EMPTY\n")
    expect run_command(command).exit_code == 0
    expect read_file("out/doubts.txt") == "No doubtful cases.\n"
  })
}

const example_invoices: [u8] = embed "../example/open.csv"
const example_statement: [u8] = embed "../example/january.sta"

test "the example in the README" with scenarios {
  with_tool(() => {
    write_file("open.csv", example_invoices)
    write_file("bank.sta", example_statement)
    expect run_command(command).stdout == "Payments: 6. Fully allocated: 3. Doubtful cases: 4.\n"

    expect saved_shares() == [
      "reference F2026-0121 242.00",
      "reference F2026-0123 121.00",
      "reference F2026-0124 96.80",
      "amount R2026-0007 -36.30",
      "amount F2026-0122 363.00",
      "amount F2026-0126 84.70",
      "reference F2026-0125 600.00",
      "unassigned  60.50",
      "unassigned  125.00",
      "unassigned  175.45",
    ]

    expect read_file("out/doubts.txt")?.contains("Both F2026-0127 and F2026-0128 fit") == true
  })
}

const members = """
  F2026-0124,Joan Vila Mas,2026-12-01,45.00
  F2026-0131,Maria Puig Soler,2026-12-01,45.00
  F2026-0140,Taller Roca,2026-12-01,175.45
  """

test "a member's number doesn't pay another member's invoice for the same fee" with scenarios {
  with_tool(() => {
    (shares, listed) = results_of(members, "45,00", "TRANSF DE PUIG SOLER MARIA QUOTA SOCI 124")
    expect shares == ["unassigned  45.00"]
    expect listed.contains("It states no number.")
  })
}

test "a member's number doesn't keep a known payer from her own invoice" with scenarios {
  with_tool(() => {
    plain = members.replace("F2026-0", "")
    expect results_of(plain, "45,00", "TRANSF DE MARIA PUIG SOLER QUOTA SOCI 124")
      == (["amount 131 45.00"], no_doubts)
  })
}

test "an amount that only one customer owes, or a word for invoice, is enough" with scenarios {
  with_tool(() => {
    expect results_of(members, "175,45", "TRANSF DE PERE FONT 140")
      == (["reference F2026-0140 175.45"], no_doubts)
    expect results_of(members, "45,00", "TRANSF DE VILA MAS JOAN FRA 124")
      == (["reference F2026-0124 45.00"], no_doubts)
  })
}

const two_invoices = "1043,Bar Sol,2026-12-02,300.00\n1044,Bar Sol,2026-12-03,150.00"

test "a stated invoice is paid though the amount comes right after it" with scenarios {
  with_tool(() => {
    for stated in ["1043 € 150,00", "1043 EUROS 150", "1043,150,00 EUR", "1043\n150,00 EUR"] {
      expect (stated, results_of(two_invoices, "150,00", "BAR SOL FRA {stated}").0)
        == (stated, ["reference 1043 150.00"])
    }
  })
}

test "the amount in a message doesn't pay the invoice with that number" with scenarios {
  rows = "150,Bar Sol,2026-12-02,300.00\n151,Bar Sol,2026-12-03,150.00"
  with_tool(() => {
    for amount in ["EUR 150", "150,0 EUR", "150'00"] {
      expect results_of(rows, "150,00", "BAR SOL {amount}") == (["amount 151 150.00"], no_doubts)
    }
  })
}

test "a number of another series doesn't pay the invoice with the same digits" with scenarios {
  with_tool(() => {
    (shares, listed) = results_of(members, "45,00", "PERE FONT B2026-0124")
    expect shares == ["unassigned  45.00"] and listed.contains("It states B2026-0124, which isn't")

    rows = "20260007,Bar Sol,2026-01-05,121.00\n20260139,Bar Sol,2026-12-02,121.00"
    expect results_of(rows, "84,70", "BAR SOL FRA 20260139 MENOS R20260007").0
      == ["reference 20260139 84.70"]
  })
}

test "a payment for the fourth quarter doesn't pay invoice 4" with scenarios {
  rows = "4,Vila,2027-01-02,300.00\n5,Bar Sol,2027-01-02,150.00"
  with_tool(() => {
    expect results_of(rows, "150,00", "PERE FONT FACTURA 4T 2026").0 == ["unassigned  150.00"]
    expect results_of(rows, "150,00", "BAR SOL FACTURA 4º TRIMESTRE")
      == (["amount 5 150.00"], no_doubts)
  })
}

test "a message that's chopped inside a time of day keeps its number" with scenarios {
  with_tool(() => {
    expect results_of(two_invoices, "150,00", "BAR SOL CAIXER 10\n:25:13 FRA 1043").0
      == ["reference 1043 150.00"]
  })
}

test "a returned payment pays nothing, whichever statement is named first" with scenarios {
  with_tool(() => {
    write_file("gener.sta", ":20:A\n:61:2701290129C80,NTRFNONREF\n:86:VILA F-103\n")
    write_file("febrer.sta", ":20:B\n:61:2701290202RC80,NRTINONREF\n:86:VILA\n")
    for files in ["gener.sta febrer.sta", "febrer.sta gener.sta"] {
      expect run_command("{files} --invoices open.csv --out out").stdout
        == "Payments: 1. Fully allocated: 0. Doubtful cases: 2.\n"
    }
  })
}

test "the payer's own reference isn't read as the rest of the message" with scenarios {
  with_tool(() => {
    expect results_of(two_invoices, "150,00", "/NAME/BAR SOL/REMI/FRA 1043/EREF/44").0
      == ["reference 1043 150.00"]
    expect results_of(members, "45,00", "/NAME/PERE FONT/REMI/PAGO FACTURA/EREF/124").0
      == ["unassigned  45.00"]
  })
}

test "an installment is listed if its number may have been cut off in :61:" with scenarios {
  with_tool(() => {
    write_file("open.csv", "number,customer,date,amount\n104,Vila,2026-01-09,700\n{two_invoices}")
    write_file("bank.sta", ":20:A\n:61:270105C90,NTRFPAGO FACTURA 104//B1\n")
    expect run_command(command).stdout == "Payments: 1. Fully allocated: 1. Doubtful cases: 1.\n"
  })
}

test "an invoice of 2026 that's dated in January is found by its serial" with scenarios {
  with_tool(() => {
    expect results_of("125/2026,Bar Sol,2027-01-02,50", "50,00", "BAR SOL FRA 125")
      == (["reference 125/2026 50.00"], no_doubts)
  })
}

test "one chopped accent doesn't spoil the other payments of a statement" with scenarios {
  with_tool(() => {
    write_file("open.csv", "{invoices}\nF-12,Vila,2026-12-05,200.00")
    write_file("bank.sta", concat([
      ":20:A\n:61:270105C80,NTRFNONREF\n:86:VILA FRA Nº 12\n",
      ":61:270105C9,NTRFNONREF\n:86:166?32FORN GR",
      [0xc3],
      "?33",
      [0x80],
      "CIA\n",
    ]))
    expect run_command(command).exit_code == 0
    expect read_file("out/allocations.csv")?.contains("reference,F-12,Vila,80.00") == true
  })
}

test "a number that's joined to a label outranks a matching amount" with scenarios {
  list = "number,customer,date,amount\n{two_invoices}"
  with_tool(() => {
    for stated in ["F/1043", "F1043", "REF.1043", "N1043", "FRA F/1043"] {
      expect run_on(list, [("150,00", "BAR SOL {stated}")]) == summary(1, 1, 1)
      expect saved_shares() == ["reference 1043 150.00"]
    }
  })
}

test "a labeled number settles a tie, and another code doesn't" with scenarios {
  list = """
    number,customer,date,amount
    1043,Bar Sol,2026-12-01,150.00
    1044,Bar Sol,2026-12-02,150.00
    1050,Forn Nou,2026-12-03,70.00
    1051,Forn Nou,2026-12-04,70.00
    """

  with_tool(() => {
    expect run_on(list, [("150,00", "BAR SOL REF.10\n44"), ("70,00", "FORN NOU PED-1050")])
      == summary(2, 1, 1)
    expect saved_shares() == ["reference 1044 150.00", "unassigned  70.00"]
  })
}

const fees = """
  F2026-0012,Joan Vila Mas,2026-12-01,45.00
  F2026-0013,Laia Serra Pons,2026-12-01,45.00
  F2026-0014,Taller Roca,2026-12-01,175.45
  F2026-0131,Maria Puig Soler,2026-12-01,45.00
  """

test "a stranger's month or address is listed if it pays one of several equal fees" with scenarios {
  with_tool(() => {
    for said in ["FACTURA 12/2026", "FACTURA 12 DE DICIEMBRE", "FRA 12 DEL 2025", "ESCALA F 12"] {
      (shares, listed) = results_of(fees, "45,00", "PERE FONT {said}")
      expect shares == ["reference F2026-0012 45.00"]
      expect listed.contains("may be a month") and listed.contains("F2026-0013 (Laia Serra Pons)")
    }
  })
}

test "a stranger's longer serial, or an amount that nobody else owes, isn't listed" with scenarios {
  with_tool(() => {
    expect run_on("number,customer,date,amount\n{fees}", [
      ("45,00", "PERE FONT FACTURA 12/2026"),
      ("45,00", "PAU RIERA F2026-0013"),
      ("175,45", "ANNA BOSCH FRA 14"),
    ]) == summary(3, 3, 1)
    expect saved_doubts().contains("(bank.sta:2)")
    expect results_of(fees, "45,00", "PERE FONT FRA 131")
      == (["reference F2026-0131 45.00"], no_doubts)
  })
}

test "what's still open is the next run's list, which that run can't replace" with scenarios {
  list = "number,customer,date,amount\n1043,Forn Gr\u{e0}cia,2026-12-01,100\n"
  with_tool(() => {
    write_file("open.csv", list.chars.map(char => u8(Int(char))))  // in Latin-1
    write_file("bank.sta", ":20:A\n:61:270105C60,NTRFNONREF\n:86:FRA 1043\n")
    expect run_command(command) == summary(1, 1, 0)
    expect read_file("out/remaining.csv") == list.replace(",100", ",40.00")

    before = read_file("out/doubts.txt")
    expect run_command("bank.sta --invoices out/remaining.csv --out out")
      == refusal(2, "out/remaining.csv is an input, and the output would replace it")
    expect read_file("out/doubts.txt") == before

    expect run_command("bank.sta --invoices out/remaining.csv --out next") == summary(1, 0, 1)
    expect read_file("next/remaining.csv") == "number,customer,date,amount\n"
  })
}

test "a number after a dot and a line break, or joined to PAGAMENT, outranks a matching amount"
    with scenarios {
  list = """
    number,customer,date,amount
    1043,Forn Gràcia,2026-12-01,300.00
    1044,Forn Gràcia,2026-12-01,100.00
    1051,Bar Sol,2026-12-01,300.00
    1052,Bar Sol,2026-12-01,100.00
    1061,Anna Serra,2026-12-01,300.00
    1062,Anna Serra,2026-12-01,100.00
    """

  with_tool(() => {
    expect run_on(list, [
      ("100,00", "FORN GRACIA S.L.\n1043"),
      ("100,00", "BAR SOL PAGAMENT-1051"),
      ("100,00", "ANNA SERRA PED-1061"),
    ]) == summary(3, 3, 2)
    expect saved_shares()
      == ["reference 1043 100.00", "reference 1051 100.00", "amount 1062 100.00"]
  })
}

test "a plain number from 2000 to 2099 is paid, unless it's a year near the payment's"
    with scenarios {
  list = """
    number,customer,date,amount
    2027,Joan Puig,2026-12-01,300.00
    2043,Anna Serra,2026-12-01,300.00
    2044,Bar Sol,2026-12-01,45.00
    2045,Bar Sol,2026-12-01,45.00
    2046,Bar Sol,2026-12-01,45.00
    2110,Anna Serra,2026-12-01,100.00
    2111,Joan Puig,2026-12-01,60.00
    """

  with_tool(() => {
    expect run_on(list, [
      ("100,00", "ANNA SERRA PAGAMENT 2043"),
      ("90,00", "BAR SOL PAGAMENT 2044 I 2046"),
      ("60,00", "JOAN PUIG QUOTA 2027"),
    ]) == summary(3, 3, 1)
    expect saved_shares() == [
      "reference 2043 100.00",
      "reference 2044 45.00",
      "reference 2046 45.00",
      "amount 2111 60.00",
    ]
  })
}

test "a piece of a code or a tax id pays nothing, and doesn't keep a member from her fee"
    with scenarios {
  list = """
    number,customer,date,amount
    F2026-0081,Joan Puig,2026-12-01,45.00
    F2026-0101,Anna Serra,2026-12-01,45.00
    F2026-0102,Laia Font,2026-12-01,45.00
    F2026-0103,Laia Font,2026-12-01,45.00
    F2026-0266,Joan Puig,2026-12-01,45.00
    """

  with_tool(() => {
    expect run_on(list, [
      ("45,00", "/NAME/PERE MAS/REMI/QUOTA/EREF/7C3F0266A1D8"),
      ("45,00", "/NAME/ANNA SERRA/REMI/QUOTA/EREF/9b1f02\n66c4e7"),
      ("45,00", "PERE MAS CIF F081\n23456"),
      ("45,00", "/NAME/LAIA FONT/REMI/QUOTA/EREF/F2026-0103"),
    ]) == summary(4, 2, 2)
    expect saved_shares() == [
      "unassigned  45.00",
      "amount F2026-0101 45.00",
      "unassigned  45.00",
      "reference F2026-0103 45.00",
    ]
  })
}
