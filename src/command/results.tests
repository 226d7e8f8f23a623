// What the three result files hold.
import server/scenarios { CommandResult, read_file, run_command, write_file }
import ../main { command, invoices, refusal, run_on, saved_shares, summary, with_tool }

// The CSV writer quotes a row that has a cell with a leading sign.
test "writes the allocations in the statement's order" with scenarios {
  with_tool(() => {
    expect run_command(command)
      == CommandResult { stdout: "Payments: 3. Fully allocated: 2. Doubtful cases: 1.\n" }
    expect read_file("out/allocations.csv") == """
      date,source,payer,payment,basis,document,customer,amount,still_open
      2027-01-05,bank.sta:2,Vila,80.00,amount,F-103,Vila,80.00,0.00
      "2027-01-06","bank.sta:4","Bar Sol","120.50","reference","R-1","Bar Sol","-30.00","0.00"
      2027-01-06,bank.sta:4,Bar Sol,120.50,reference,F-101,Bar Sol,100.00,0.00
      2027-01-06,bank.sta:4,Bar Sol,120.50,reference,F-102,Bar Sol,50.50,0.00
      2027-01-07,bank.sta:7,,9.00,unassigned,,,9.00,

      """
  })
}

test "a list with semicolons gets semicolons and decimal commas back" with scenarios {
  with_tool(() => {
    write_file("open.csv", invoices.replace(",", ";").replace(".", ","))
    expect run_command(command).exit_code == 0
    sheet = read_file("out/allocations.csv") else panic("it was written")
    expect sheet.starts_with("\u{feff}date;source;")
    expect sheet.lines()[2].replace("\"", "")
      == "2027-01-06;bank.sta:4;Bar Sol;120,50;reference;R-1;Bar Sol;-30,00;0,00"
  })
}

test "a Spanish list's credit notes are used by number and by amount" with scenarios {
  list = """
    number;customer;date;amount
    F-3;Bar Sol;01/11/2026;50,00
    F-12;Bar Sol;01/12/2026;121,00
    R-3;Bar Sol;04/12/2026;-36,30
    F-21;Forn Gracia;01/12/2026;1.363,00
    F-22;Forn Gracia;02/12/2026;84,70
    R-7;Forn Gracia;04/12/2026;-20,00
    F-30;Taller Vila;01/12/2026;25,00
    """

  with_tool(() => {
    expect run_on(list, [
      ("84,70", "BAR SOL FRA 12 MENOS ABONO 3"),
      ("1427,70", "FORN GRACIA"),
      ("75,00", "BAR SOL F-3, F-30"),
    ]) == summary(3, 2, 1)
    expect saved_shares(';') == [
      "reference R-3 -36,30",
      "reference F-12 121,00",
      "amount R-7 -20,00",
      "amount F-21 1363,00",
      "amount F-22 84,70",
      "unassigned  75,00",
    ]
  })
}

test "a name can't run as a formula" with scenarios {
  with_tool(() => {
    write_file("open.csv", invoices.replace("Vila", "=Vila"))
    expect run_command(command).exit_code == 0
    expect read_file("out/allocations.csv")?.count("'=Vila") == 2
  })
}

test "says so when nothing is doubtful" with scenarios {
  with_tool(() => {
    write_file("bank.sta", ":20:EMPTY\n")
    expect run_command(command).exit_code == 0
    expect read_file("out/doubts.txt") == "No doubtful cases.\n"
  })
}

test "what's still open is the next run's list, which that run can't replace" with scenarios {
  list = "number,customer,date,amount\n1043,Forn Gr\u{e0}cia,2026-12-01,100\n"
  with_tool(() => {
    write_file("open.csv", list.chars.map(char => u8(Int(char))))  // in Latin-1
    write_file("bank.sta", ":20:A\n:61:270105C60,NTRFNONREF\n:86:FRA 1043\n")
    expect run_command(command) == summary(1, 1, 0)
    expect read_file("out/remaining.csv") == list.replace(",100", ",40.00")

    before = read_file("out/doubts.txt")
    expect run_command("bank.sta --invoices out/remaining.csv --out out")
      == refusal(2, "out/remaining.csv is an input, and the output would replace it")
    expect read_file("out/doubts.txt") == before

    expect run_command("bank.sta --invoices out/remaining.csv --out next") == summary(1, 0, 1)
    expect read_file("next/remaining.csv") == "number,customer,date,amount\n"
  })
}
