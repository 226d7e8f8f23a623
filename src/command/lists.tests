// Runs whose messages state several numbers, in a list, in shorthand or as a range.
import server/scenarios { run_command, write_file }
import ../main {
  credit, download, no_doubts, results_of, run_on, saved_doubts, saved_shares, summary, with_tool,
}

const bar_sol = """
  1043,Bar Sol,2026-12-02,121.00
  1044,Bar Sol,2026-12-03,96.80
  R-0012,Bar Sol,2026-12-04,-36.30
  R-0013,Bar Sol,2026-12-05,-10.00
  """

test "an invoice is paid whether it's stated before a credit note or after it" with scenarios {
  with_tool(() => {
    shares: List<Text> = [
      "reference R-0012 -36.30",
      "reference 1043 121.00",
      "reference 1044 96.80",
    ]
    for stated in ["1043, 1044, R-0012", "1043, R-0012, 1044", "1043, R-0012, 10\n44"] {
      expect results_of(bar_sol, "181,50", "BAR SOL FRAS {stated}") == (shares, no_doubts)
    }
  })
}

test "an invoice is paid after a credit note with the same serial, as it is before" with scenarios {
  rows = "12,Bar Sol,2026-12-01,121.00\nR-0012,Bar Sol,2026-12-04,-36.30"
  with_tool(() => {
    for stated in ["12, R-0012", "R-0012, 12"] {
      expect results_of(rows, "84,70", "BAR SOL FRAS {stated}")
        == (["reference R-0012 -36.30", "reference 12 121.00"], no_doubts)
    }
  })
}

test "a long invoice number is found after a credit note's" with scenarios {
  rows = """
    20260139,Bar Sol,2026-12-02,121.00
    20260140,Bar Sol,2026-12-03,84.70
    R20260007,Bar Sol,2026-12-04,-36.30
    """

  with_tool(() => {
    expect results_of(rows, "84,70", "BAR SOL FRA R20260007 I 20260139")
      == (["reference R20260007 -36.30", "reference 20260139 121.00"], no_doubts)
  })
}

test "a plain number that begins a list is paid as it would be further on" with scenarios {
  rows = "{bar_sol}\n98,Bar Sol,2026-12-06,96.80"
  with_tool(() => {
    for message in ["PERE FONT R-0012, 1044", "PERE FONT 1044, R-0012"] {
      expect results_of(rows, "60,50", message)
        == (["reference R-0012 -36.30", "reference 1044 96.80"], no_doubts)
    }

    for message in ["BAR SOL 1043 I 98", "BAR SOL 98 I 1043"] {
      expect results_of(rows, "217,80", message)
        == (["reference 1043 121.00", "reference 98 96.80"], no_doubts)
    }
  })
}

test "shorthand after a credit note is another credit note, even beside an invoice 13"
    with scenarios {
  with_tool(() => {
    shares: List<Text> = [
      "reference R-0012 -36.30",
      "reference R-0013 -10.00",
      "reference 1043 121.00",
    ]
    for rows in [bar_sol, "{bar_sol}\n13,Bar Sol,2026-12-01,5.00"] {
      expect results_of(rows, "74,70", "BAR SOL FRA 1043, R-0012/13") == (shares, no_doubts)
    }
  })
}

test "digits after a serial that could be two invoices pay neither" with scenarios {
  with_tool(() => {
    write_file(
      "open.csv",
      """
        number,customer,date,amount
        F2026-0123,Anna Serra,2026-12-01,121.00
        F2026-0125,Anna Serra,2026-12-01,121.00
        F2026-0133,Bar Sol,2026-12-01,80.00
        F2026-0134,Bar Sol,2026-12-01,70.00
        F2026-0150,Joan Puig,2026-12-01,300.00
        F2027-0003,Anna Serra,2027-01-02,50.00
        F2027-0034,Bar Sol,2027-01-02,20.00
        """,
    )
    write_file(
      "bank.sta",
      download(
        [
          credit("270105", 171.00, "ANNA SERRA FRAS 125 I 3"),
          credit("270105", 100.00, "JOAN PUIG FRA F2026-0150"),
        ],
        opening: 500,
      ),
    )
    write_file(
      "later.sta",
      download(
        [
          credit("270105", 100.00, "JOAN PUIG FRA F2026-0150"),
          credit("270105", 150.00, "BAR SOL F2026-0133/34"),
        ],
        opening: 771,
      ),
    )
    expect run_command("bank.sta later.sta --invoices open.csv --out out") == summary(4, 3, 1)
    expect saved_shares() == [
      "reference F2026-0125 121.00",
      "unassigned  50.00",
      "reference F2026-0150 100.00",
      "reference F2026-0150 100.00",
      "reference F2026-0133 80.00",
      "reference F2026-0134 70.00",
    ]
    expect saved_doubts().contains("3, which could be F2026-0123 (Anna Serra) or F2027-0003")
  })
}

test "invoice 26 of 2026 is found by its serial, and in a range" with scenarios {
  rows = [25, 26, 27].map(n => "{n}/2026,Bar Sol,2026-03-01,{n}")[..].join("\n")
  with_tool(() => {
    expect results_of(rows, "26,00", "BAR SOL FRA 26") == (["reference 26/2026 26.00"], no_doubts)
    expect results_of(rows, "78,00", "BAR SOL FRAS 25/2026 A 27/2026").1 == no_doubts
  })
}

test "a payment for five of ten equal invoices stays unassigned, unlike an odd one for nine"
    with scenarios {
  var list = "number,customer,date,amount\n"
  for number in 101..=110 { list.add("{number},Bar Sol,2026-12-01,30.00\n") }
  for number in 201..=209 { list.add("{number},Forn Nou,2026-12-01,30.00\n") }
  with_tool(() => {
    expect run_on(list, [
      ("150,00", "BAR SOL FRAS 101 A 110"),
      ("160,00", "FORN NOU FRAS 201 A 209"),
    ]) == summary(2, 1, 2)
    expect saved_shares() == [
      "unassigned  150.00",
      "reference 201 30.00",
      "reference 202 30.00",
      "reference 203 30.00",
      "reference 204 30.00",
      "reference 205 30.00",
      "reference 206 10.00",
    ]

    expect saved_doubts().count("states too many to choose among") == 1
  })
}
