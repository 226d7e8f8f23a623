// Runs the real main on a simulated machine. This file has the helpers for that, and README.md's
// example. The other tests of the whole command are in command/, by topic.
import csv
import server/scenarios { CommandResult, read_file, run_command, write_file }
import ./money { Euros }

pub const invoices = """
  number,customer,date,amount
  F-101,Bar Sol,2026-12-01,100.00
  F-102,Bar Sol,2026-12-02,50.50
  R-1,Bar Sol,2026-12-03,-30.00
  F-103,Vila,2026-12-04,80.00
  """

pub const statement = """
  :20:GENER
  :61:270105C80,NTRFNONREF
  :86:VILA
  :61:270106C120,50NTRFNONREF
  :86:BAR SOL F-1
  01/02 R-1
  :61:270107C9,NTRFNONREF
  """

const examples = embed "../example/"

pub const command = "bank.sta --invoices open.csv --out out"
pub const deciding = "{command} --decisions decisions.csv"
pub const results = ["allocations.csv", "doubts.txt", "remaining.csv"]
pub const no_doubts = "No doubtful cases.\n"

// Runs a scene on a machine that has the list and the statement above.
pub fn with_tool(scene: fn()) {
  files = [("open.csv", invoices.bytes), ("bank.sta", statement.bytes)]
  scenarios.run(main, autostart: false, files: files, scene)
}

// Runs the command on payments, each an amount and a message, which are on lines 2, 4 and so on.
pub fn run_on(list: Str, payments: [(Str, Str)]) -> CommandResult {
  entries = payments.map(((paid, message)) => ":61:270105C{paid}NTRFNONREF\n:86:{message}\n")
  write_file("open.csv", list)
  write_file("bank.sta", ":20:A\n{entries.join("")}")
  run_command(command)
}

// Runs the command on one payment. Returns its allocations, and then its list of doubts.
pub fn results_of(rows: Str, paid: Str, message: Str) -> (List<Text>, Text) {
  expect run_on("number,customer,date,amount\n{rows}", [(paid, message)]).exit_code == 0
  (saved_shares(), saved_doubts())
}

pub fn summary(payments: Int, allocated: Int, doubtful: Int) -> CommandResult {
  CommandResult {
    stdout: "Payments: {payments}. Fully allocated: {allocated}. Doubtful cases: {doubtful}.\n",
  }
}

pub fn decided_summary(
  payments: Int,
  allocated: Int,
  doubtful: Int,
  decided: Int,
) -> CommandResult {
  CommandResult {
    stdout: summary(payments, allocated, doubtful).stdout.replace("\n", " Decided: {decided}.\n"),
  }
}

pub fn refusal(exit_code: u8, message: Str) -> CommandResult {
  CommandResult { exit_code, stderr: "matcher: {message}\n" }
}

pub fn saved_rows(separator: csv.Separator = ',') -> List<List<Text>> {
  sheet = csv.rows(read_file("out/allocations.csv") else panic("it was written"), separator)
  sheet[1..]
}

// The basis, the document and the amount of each row of allocations.csv.
pub fn saved_shares(separator: csv.Separator = ',') -> List<Text> {
  saved_rows(separator).map(row => "{row[4]} {row[5]} {row[7]}")
}

pub fn saved_doubts() -> Text { read_file("out/doubts.txt") else panic("it was written") }

pub fn has_no_results() -> Bool { results.all(name => read_file("out/{name}") is none) }

// An entry of a statement. Its date is written as in MT940, such as 270105.
pub data Booking { date: Str, mark: Str, amount: Euros, message: Str, reference: Str = "NONREF" }

pub fn credit(date: Str, amount: Euros, message: Str) -> Booking {
  Booking { date, mark: "C", amount, message }
}

pub fn debit(date: Str, amount: Euros, message: Str) -> Booking {
  Booking { date, mark: "D", amount, message }
}

pub fn reversal(date: Str, amount: Euros, message: Str) -> Booking {
  Booking { date, mark: "RC", amount, message }
}

fn Booking.change(self) -> Euros {
  if @mark == "C" { @amount } else { -@amount }
}

// A whole statement with its balances. The entries are on lines 4, 6 and so on.
pub fn download(
  entries: [Booking],
  opening: Euros = 0,
  account: Str = "ES7921000813610123456789",
) -> Text {
  var text = ":20:S\n:25:{account}\n:60F:C270104EUR{with_comma(opening)}\n", balance = opening
  for entry in entries {
    text.add(":61:{entry.date}{entry.mark}{with_comma(entry.amount)}NTRF{entry.reference}\n")
    text.add(":86:{entry.message}\n")
    balance += entry.change()
  }

  "{text}:62F:C{entries[entries.size - 1].date}EUR{with_comma(balance)}\n-\n"
}

// A statement with each of two entries on a page of its own. They're on lines 4 and 11.
pub fn two_pages(first: Booking, second: Booking, opening: Euros) -> Text {
  download([first], opening).replace(":62F:", ":62M:")
    + download([second], opening + first.change()).replace(":60F:C270104", ":60M:C{first.date}")
}

fn with_comma(amount: Euros) -> Text { "{amount}".replace(".", ",") }

test "the month's routine in README.md runs as shown" with scenarios {
  january = "example/january.sta --invoices example/open.csv --out out"
  with_tool(() => {
    for (name, contents) in examples { write_file("example/{name}", contents) }
    expect run_command(january) == summary(6, 3, 4)
    expect saved_shares() == [
      "reference F2026-0121 242.00",
      "reference F2026-0123 121.00",
      "reference F2026-0124 96.80",
      "amount R2026-0007 -36.30",
      "amount F2026-0122 363.00",
      "amount F2026-0126 84.70",
      "reference F2026-0125 600.00",
      "unassigned  60.50",
      "unassigned  125.00",
      "unassigned  175.45",
    ]

    expect saved_doubts().contains("Both F2026-0127 and F2026-0128 fit")
    expect run_command("{january} --decisions example/decisions.csv") == decided_summary(6, 5, 2, 2)
    expect run_command("example/february.sta --invoices out/remaining.csv --out next")
      == summary(2, 2, 0)
  })
}
