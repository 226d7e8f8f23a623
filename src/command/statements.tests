// Runs that depend on a statement's pages, reversals or encoding.
import server/scenarios { read_file, run_command, write_file }
import ../main { command, invoices, with_tool }

test "a returned payment pays nothing, whichever statement is named first" with scenarios {
  with_tool(() => {
    write_file("gener.sta", ":20:A\n:61:2701290129C80,NTRFNONREF\n:86:VILA F-103\n")
    write_file("febrer.sta", ":20:B\n:61:2701290202RC80,NRTINONREF\n:86:VILA\n")
    for files in ["gener.sta febrer.sta", "febrer.sta gener.sta"] {
      expect run_command("{files} --invoices open.csv --out out").stdout
        == "Payments: 1. Fully allocated: 0. Doubtful cases: 2.\n"
    }
  })
}

test "one chopped accent doesn't spoil the other payments of a statement" with scenarios {
  with_tool(() => {
    write_file("open.csv", "{invoices}\nF-12,Vila,2026-12-05,200.00")
    write_file("bank.sta", concat([
      ":20:A\n:61:270105C80,NTRFNONREF\n:86:VILA FRA Nº 12\n",
      ":61:270105C9,NTRFNONREF\n:86:166?32FORN GR",
      [0xc3],
      "?33",
      [0x80],
      "CIA\n",
    ]))
    expect run_command(command).exit_code == 0
    expect read_file("out/allocations.csv")?.contains("reference,F-12,Vila,80.00") == true
  })
}
