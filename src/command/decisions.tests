// Runs with the bookkeeper's decisions. Those that are refused are in refusals.tests.
import server/scenarios { read_file, run_command, write_file }
import ../main {
  command, credit, decided_summary, deciding, download, refusal, results, reversal, saved_doubts,
  saved_shares, summary, with_tool,
}

test "deciding one tie settles another, and an IBAN is carried to the next month" with scenarios {
  with_tool(() => {
    write_file(
      "open.csv",
      """
        number,customer,date,amount,iban
        F2026-0125,Escola El Tiller,2026-12-01,300.00,ES9121000418450200051332
        F2026-0127,Llibreria Proleg,2026-12-09,60.50,
        F2026-0128,Llibreria Proleg,2026-12-16,60.50,
        F2026-0129,Escola El Tiller,2026-12-18,302.50,
        F2026-0130,Taller Vila,2026-12-21,175.45,
        """,
    )

    write_file("bank.sta", download([
      credit("270105", 60.50, "LLIBRERIA PROLEG PAGAMENT"),
      credit("270107", 60.50, "LLIBRERIA PROLEG PAGAMENT"),
      credit("270108", 175.45, "INGRES JOAN PUIG"),
      credit("270108", 300.00, "ESCOLA EL TILLER F2026-0125"),
      credit("270109", 100.00, "ESCOLA EL TILLER F2026-0129"),
    ]))

    write_file(
      "decisions.csv",
      """
        date,source,payer,payment,basis,document,customer,amount,still_open
        2027-01-08,bank.sta:8,,175.45,unassigned,f2026/130,,175.45,
        2027-01-07,bank.sta:6,Llibreria Proleg,60.50,unassigned,F2026-0128,,60.50,
        """,
    )

    expect run_command(deciding) == decided_summary(5, 5, 0, 2)
    expect saved_shares() == [
      "amount F2026-0127 60.50",
      "decision F2026-0128 60.50",
      "decision F2026-0130 175.45",
      "reference F2026-0125 300.00",
      "reference F2026-0129 100.00",
    ]

    expect read_file("out/remaining.csv") == """
      number,customer,date,amount,iban
      F2026-0125,Escola El Tiller,2026-12-01,0.00,ES9121000418450200051332
      F2026-0129,Escola El Tiller,2026-12-18,202.50,

      """

    write_file("february.sta", download([
      credit("270203", 202.50, "AFA ES9121000418450200051332 RESTA"),
      credit("270204", 60.50, "LLIBRERIA PROLEG F2026-0127"),
    ]))

    expect run_command("february.sta --invoices out/remaining.csv --out next") == summary(2, 1, 1)
    expect read_file("next/remaining.csv") == "number,customer,date,amount,iban\n"
  })
}

test "a decision outranks the message, or holds a payment back" with scenarios {
  with_tool(() => {
    write_file(
      "open.csv",
      """
        number,customer,date,amount
        1043,Bar Sol,2026-12-01,300.00
        1044,Bar Sol,2026-12-02,150.00
        1045,Bar Sol,2026-12-03,80.00
        """,
    )

    write_file("bank.sta", download([
      credit("270105", 150.00, "BAR SOL FRA 1044"),
      credit("270108", 150.00, "PERE FONT FRA 1043"),
      credit("270108", 95.00, "BAR SOL FRA 1045"),
      credit("270109", 80.00, "BAR SOL"),
    ]))

    write_file(
      "decisions.csv",
      """
        source;document;amount;date;payment
        bank.sta:6;1044;150,00;08/01/2027;150,00
        bank.sta:8;;;08/01/2027;95,00
        """,
    )

    expect run_command(deciding) == decided_summary(4, 2, 2, 2)
    expect saved_shares()
      == ["unassigned  150.00", "decision 1044 150.00", "unassigned  95.00", "amount 1045 80.00"]
    expect saved_doubts().contains("Nothing was left open on 1044.")
    expect saved_doubts().ends_with("Left unassigned.\n  The decision left it unassigned.\n")
  })
}

test "a decision outranks a reversal, and pays documents of any date or customer" with scenarios {
  with_tool(() => {
    write_file(
      "open.csv",
      """
        number,customer,date,amount
        201,Joan Vila Mas,2026-12-01,45.00
        202,Laia Serra Pons,2026-12-01,45.00
        203,Pere Font Sala,2026-12-01,60.50
        204,Anna Font Costa,2027-02-01,45.00
        R-7,Pere Font Sala,2026-12-10,-15.50
        """,
    )

    write_file("bank.sta", download([
      credit("270105", 45.00, "JOAN VILA MAS"),
      credit("270105", 45.00, "LAIA SERRA PONS"),
      reversal("270107", 45.00, "DEVOLUCIO"),
      credit("270108", 90.00, "PERE FONT SALA QUOTES"),
    ]))

    write_file(
      "decisions.csv",
      """
        date,source,payment,document,amount
        2027-01-08,bank.sta:10,90.00,203,60.50
        2027-01-05,bank.sta:4,45.00,201,45.00
        2027-01-08,bank.sta:10,90.00,204,45.00
        2027-01-08,bank.sta:10,90.00,R-7,-15.50
        """,
    )

    expect run_command(deciding) == decided_summary(3, 2, 2, 2)
    expect saved_shares() == [
      "decision 201 45.00",
      "unassigned  45.00",
      "decision 203 60.50",
      "decision 204 45.00",
      "decision R-7 -15.50",
    ]

    expect saved_doubts().contains("45.00 reversed")
  })
}

test "a heading alone changes only the summary, and no result replaces it" with scenarios {
  heading = "date,source,payment,document,amount\n"
  with_tool(() => {
    for result in results {
      write_file(result, heading)
      expect run_command("bank.sta --invoices open.csv --decisions {result} --out .")
        == refusal(2, "{result} is an input, and the output would replace it")
    }

    expect run_command(command) == summary(3, 2, 1)
    expect run_command("bank.sta --invoices open.csv --decisions doubts.txt --out same")
      == decided_summary(3, 2, 1, 0)
    for result in results {
      expect read_file(result) == heading
      expect read_file("same/{result}") == read_file("out/{result}")
    }
  })
}
