// Runs that depend on a statement's pages, reversals or encoding.
import server/scenarios { read_file, run_command, write_file }
import ../main {
  command, credit, download, invoices, reversal, saved_shares, summary, two_pages, with_tool,
}

test "a returned payment pays nothing, whichever statement is named first" with scenarios {
  with_tool(() => {
    write_file("gener.sta", ":20:A\n:61:2701290129C80,NTRFNONREF\n:86:VILA F-103\n")
    write_file("febrer.sta", ":20:B\n:61:2701290202RC80,NRTINONREF\n:86:VILA\n")
    for files in ["gener.sta febrer.sta", "febrer.sta gener.sta"] {
      expect run_command("{files} --invoices open.csv --out out").stdout
        == "Payments: 1. Fully allocated: 0. Doubtful cases: 2.\n"
    }
  })
}

test "a reversal holds back only its own payer's payment" with scenarios {
  list = """
    number,customer,date,amount
    201,Anna Serra,2026-12-01,45.00
    202,Joan Puig,2026-12-01,45.00
    """

  with_tool(() => {
    write_file("open.csv", list)
    write_file("bank.sta", download([
      credit("270105", 45, "ANNA SERRA QUOTA"),
      credit("270105", 45, "JOAN PUIG QUOTA"),
      reversal("270107", 45, "DEVOLUCIO ANNA SERRA"),
    ]))

    expect run_command(command) == summary(2, 1, 2)
    expect saved_shares() == ["unassigned  45.00", "amount 202 45.00"]
  })
}

test "equal installments on two pages of one statement both count" with scenarios {
  installment = credit("270105", 100, "ANNA SERRA FRA 1043")
  with_tool(() => {
    write_file("open.csv", "number,customer,date,amount\n1043,Anna Serra,2026-12-01,300.00")
    write_file("bank.sta", two_pages(installment, installment, 500))
    expect run_command(command) == summary(2, 2, 0)
    expect saved_shares() == ["reference 1043 100.00", "reference 1043 100.00"]
  })
}

test "one chopped accent doesn't spoil the other payments of a statement" with scenarios {
  with_tool(() => {
    write_file("open.csv", "{invoices}\nF-12,Vila,2026-12-05,200.00")
    write_file("bank.sta", concat([
      ":20:A\n:61:270105C80,NTRFNONREF\n:86:VILA FRA Nº 12\n",
      ":61:270105C9,NTRFNONREF\n:86:166?32FORN GR",
      [0xc3],
      "?33",
      [0x80],
      "CIA\n",
    ]))
    expect run_command(command).exit_code == 0
    expect read_file("out/allocations.csv")?.contains("reference,F-12,Vila,80.00") == true
  })
}
