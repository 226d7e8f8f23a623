// The runs that the command refuses, and those that can't save their results.
import server/scenarios { CommandResult, read_file, run_command, write_file }
import ../main {
  Booking, command, credit, debit, deciding, download, has_no_results, invoices, refusal, run_on,
  statement, two_pages, with_tool,
}

fn annas_transfer() -> Booking { credit("270105", 100, "ANNA SERRA FRA 1043") }

fn joans_transfer() -> Booking { credit("270105", 20, "JOAN PUIG FRA 1044") }

// Runs the command on a day's statement, and then on `again`.
fn run_with_second(again: Str) -> CommandResult {
  write_file(
    "open.csv",
    """
      number,customer,date,amount
      1043,Anna Serra,2026-12-01,300.00
      1044,Joan Puig,2026-12-01,90.00
      """,
  )
  write_file("bank.sta", download([annas_transfer(), joans_transfer()], 500))
  write_file("again.sta", again)
  run_command("bank.sta again.sta --invoices open.csv --out out")
}

// Mistakes in the files

test "bad input is refused with its place, and nothing is written" with scenarios {
  with_tool(() => {
    expect run_command("bank.sta {command}")
      == refusal(1, "bank.sta:2: this payment was already read at bank.sta:2")
    expect run_command("open.csv --invoices bank.sta --out out")
      == refusal(1, "bank.sta:1: there's no column called number")
    expect run_command("open.csv {command}")
      == refusal(1, "open.csv:1: this isn't an MT940 statement")
    expect run_command("gone {command}") == refusal(2, "gone: no such file or folder")
    expect run_command("--invoices open.csv --out out").exit_code == 2
    expect read_file("out/allocations.csv") is none
  })
}

test "a blank customer id is refused with its line" with scenarios {
  list = """
    number,customer,date,amount,customer_id
    301,Bar Sol,2026-11-02,121.00,7
    302,Forn Nou,2026-12-02,96.80,
    """

  with_tool(() => {
    expect run_on(list, [("121,00", "BAR SOL FRA 301")])
      == refusal(1, "open.csv:3: the customer has no id")
  })
}

test "a statement whose entries don't start lines isn't taken for an empty one" with scenarios {
  with_tool(() => {
    write_file("bank.sta", statement.replace("\n", "\r"))
    expect run_command(command)
      == refusal(1, "bank.sta:1: this field has an entry inside it, which has to start a line")
  })
}

test "a statement whose entries don't lead to its closing balance is refused" with scenarios {
  with_tool(() => {
    write_file("bank.sta", download([annas_transfer()], 500).replace("EUR600,", "EUR620,"))
    expect run_command(command)
      == refusal(1, "bank.sta:6: the closing balance is 620.00, but the entries lead to 600.00")
    expect has_no_results()
  })
}

test "a mistaken decision is refused with its place, and nothing is written" with scenarios {
  with_tool(() => {
    write_file(
      "open.csv",
      """
        number,customer,date,amount
        1043,Bar Sol,2026-12-01,100.00
        1044,Bar Sol,2026-12-02,150.00
        """,
    )

    write_file("bank.sta", download([
      credit("270105", 60.00, "PERE FONT"),
      credit("270106", 60.00, "ANNA BOSCH"),
    ]))

    write_file(
      "decisions.csv",
      """
        date,source,payment,document,amount
        2027-01-06,bank.sta:6,60.00,1043,60.00
        2027-01-05,bank.sta:4,60.00,1043,40.01
        2027-01-05,bank.sta:4,60.00,1044,19.99
        """,
    )

    expect run_command(deciding) == refusal(
      1,
      "decisions.csv:3: the decisions take more from 1043 than the 100.00 that's open",
    )

    write_file(
      "decisions.csv",
      """
        date,source,payment,document,amount
        2027-01-05,bank.sta:4,60.00,1043,40.00
        2027-01-06,bank.sta:6,60.00,1044,60.00
        2027-01-05,bank.sta:4,60.00,1044,20.01
        """,
    )

    expect run_command(deciding)
      == refusal(1, "decisions.csv:4: this decision's allocations come to more than the 60.00 paid")

    write_file(
      "decisions.csv",
      """
        date,source,payment,document,amount
        2026-12-05,bank.sta:4,60.00,1043,60.00
        """,
    )

    expect run_command(deciding)
      == refusal(1, "decisions.csv:2: the payment at bank.sta:4 is for 60.00 on 2027-01-05")
    expect run_command("{command} --decisions gone") == refusal(2, "gone: no such file or folder")
    expect has_no_results()
  })
}

// Statements that overlap

test "an installment isn't counted twice when two downloads are joined or chopped differently"
    with scenarios {
  day = ":20:A\n:60F:C270104EUR0,\n:61:270105C40,NTRFNONREF\n:86:F-101\n:62F:C270105EUR40,\n-"
  with_tool(() => {
    for text in [day + day, "{day}\n\u{feff}{day}", "{day}\n{day.replace("F-1", "F-\n1")}"] {
      write_file("bank.sta", text)
      expect run_command(command).stderr.contains("this payment was already read at bank.sta:3")
    }
  })
}

test "a second download is refused though its account has spaces" with scenarios {
  with_tool(() => {
    again = download([annas_transfer(), joans_transfer()], 500, "ES79 2100 0813 6101 2345 6789")
    expect run_with_second(again)
      == refusal(1, "again.sta:4: this payment was already read at bank.sta:4")
    expect has_no_results()
  })
}

test "a second download is refused though its entries are in another order" with scenarios {
  with_tool(() => {
    expect run_with_second(download([joans_transfer(), annas_transfer()], 500))
      == refusal(1, "again.sta:4: this payment was already read at bank.sta:6")
    expect has_no_results()
  })
}

test "a second download is refused though the first had the payment on a later page"
    with scenarios {
  bill = debit("270105", 30, "REBUT LLUM")
  with_tool(() => {
    write_file("bank.sta", two_pages(bill, annas_transfer(), 500))
    write_file("again.sta", download([annas_transfer(), bill], 500))
    expect run_command("bank.sta again.sta --invoices open.csv --out out")
      == refusal(1, "again.sta:4: this payment was already read at bank.sta:11")
    expect has_no_results()
  })
}

test "an interim report is refused" with scenarios {
  heading = ":20:I\n:25:ES7921000813610123456789\n:28C:1\n:34F:EUR0,\n:13D:2701051200+0100\n"
  entry = ":61:270105C100,00NTRFNONREF\n:86:ANNA SERRA FRA 1043\n"
  with_tool(() => {
    expect run_with_second("{heading}{entry}:90C:1EUR100,00\n-\n") == refusal(
      1,
      "again.sta:4: this is an interim report, whose payments a statement will repeat",
    )
    expect has_no_results()
  })
}

// Arguments, and where the results go

test "an option that's given twice is refused, so that neither of its files is ignored"
    with scenarios {
  heading = "date,source,payment,document,amount"
  with_tool(() => {
    write_file("decisions.csv", "{heading}\n2027-01-05,bank.sta:2,80.00,,80.00\n")
    write_file("more.csv", "{heading}\n2027-01-07,bank.sta:7,9.00,F-101,9.00\n")
    write_file("list.csv", invoices)
    for (option, file) in [
      ("--decisions", "more.csv"),
      ("--invoices", "list.csv"),
      ("--out", "to"),
    ] {
      for line in ["{deciding} {option} {file}", "{option}={file} {deciding}"] {
        refused = run_command(line)
        expect (line, refused.exit_code) == (line, 2)
        expect refused.stderr.contains("{option} was given twice")
        expect has_no_results() and read_file("to/allocations.csv") is none
      }
    }
  })
}

test "an input is never overwritten" with scenarios {
  with_tool(() => {
    write_file("allocations.csv", invoices)
    expect run_command("bank.sta --invoices allocations.csv --out .")
      == refusal(2, "allocations.csv is an input, and the output would replace it")
    expect run_command("bank.sta --invoices open.csv --out bank.sta").exit_code == 3
    expect read_file("allocations.csv") == invoices and read_file("bank.sta") == statement
  })
}

test "new allocations are never left beside an old list of doubts" with scenarios {
  with_tool(() => {
    write_file("out/doubts.txt/in_the_way", "")
    expect run_command(command).exit_code == 3
    expect read_file("out/allocations.csv") is none
  })
}

test "new allocations are never left beside an old list of what's open" with scenarios {
  with_tool(() => {
    write_file("out/remaining.csv/in_the_way", "")
    expect run_command(command).exit_code == 3
    expect read_file("out/allocations.csv") is none
  })
}
