// The command: reads the files, matches the payments and saves the results.
import cli
import io
import system
import ./allocations
import ./decisions
import ./documents
import ./doubts
import ./input { Mistake }
import ./intake { Intake }
import ./matching
import ./remaining

// Matches the incoming payments in MT940 statements to open invoices and credit notes.
data Options {
  statements: Statements,  // the bank's MT940 files
  invoices: cli.File,  // the open items, as CSV with the columns number, customer, date and amount
  decisions: cli.File?,  // as CSV with the columns date, source, payment, document and amount
  out: cli.File,  // where to write allocations.csv, doubts.txt and remaining.csv
}

type Statements = List<cli.File> where it.size > 0

Options is cli.Cli {
  statements as "STATEMENT",
  invoices as "--invoices FILE",
  decisions as "--decisions FILE",
  out as "--out FOLDER"
}

type Failure = bad_input(Text) | bad_arguments(Text) | write_failed(Text)

fn read(file: cli.File) -> Text {
  input.decode(io.read(file.path()) catch e { fail Failure.bad_arguments(e.unquoted()) })
}

fn located(file: cli.File, mistake: Mistake) -> Failure {
  :bad_input("{file}:{mistake.line}: {mistake.message}")
}

fn run(options: Options) {
  invoice_list = read(options.invoices)
  items = documents.parse(invoice_list) catch e { fail located(options.invoices, e) }
  var received = Intake()
  for file in options.statements {
    text = read(file)
    received.add("{file}", text) catch e { fail located(file, e) }
  }

  var payments = received.payments(items)
  if options.decisions is some(file) {
    text = read(file)
    payments = decisions.apply(text, items.documents, received.postings, payments) catch e {
      fail located(file, e)
    }
  }

  matched = matching.match_all(items, payments)
  sheet = allocations.write(items, received.postings, matched, allocations.Style.like(items))
  cases = doubts.describe(items, received.postings, matched)
  next_list = remaining.write(invoice_list, items, matched.ledger.open) catch e {
    fail located(options.invoices, e)
  }

  save(options, sheet, cases, next_list) catch io.Error(e) {
    fail Failure.write_failed(e.unquoted())
  }

  assigned = matched.ledger.settlements.count(settlement => settlement.unassigned == 0)
  var totals =
    "Payments: {payments.size}. Fully allocated: {assigned}. Doubtful cases: {cases.size}."
  if options.decisions is not none {
    totals.add(" Decided: {payments.count(payment => payment.decision is not none)}.")
  }

  Console.print(totals)
}

fn save(options: Options, sheet: Str, cases: [Text], next_list: Str) {
  folder = options.out.path()
  sheet_path: Path = "{folder}/allocations.csv"
  doubts_path: Path = "{folder}/doubts.txt"
  remaining_path: Path = "{folder}/remaining.csv"
  io.make_folders(folder)
  check_not_input(options, sheet_path)
  check_not_input(options, doubts_path)
  check_not_input(options, remaining_path)

  // In this order, a failure can't leave new allocations beside an old list of doubts, or of
  // what's open.
  io.save(doubts_path, if cases.is_empty() { "No doubtful cases.\n" } else { cases.join("\n") })
  io.save(remaining_path, next_list)
  io.save(sheet_path, sheet)
}

fn check_not_input(options: Options, output: Path) {
  var inputs = options.statements + [options.invoices]
  if options.decisions is some(file) { inputs.push(file) }
  for file in inputs {
    if io.is_same_file(file.path(), output) {
      fail Failure.bad_arguments("{file} is an input, and the output would replace it")
    }
  }
}

fn main() -> u8 {
  options = cli.read<Options>("matcher", reject_repeats: true) catch e { return cli.report(e) }
  run(options) catch failure {
    return match failure {
      :bad_input(message) => report(1, message)
      :bad_arguments(message) => report(2, message)
      :write_failed(message) => report(3, message)
    }
  }

  0
}

fn report(exit_code: u8, message: Str) -> u8 {
  io.report(exit_code, "matcher: {system.unquoted_line(message)}")
}
