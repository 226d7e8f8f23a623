// Runs that depend on whether a message states a number.
import server/scenarios { run_command, write_file }
import ../main {
  Booking, command, credit, download, no_doubts, results_of, run_on, saved_doubts, saved_shares,
  summary, with_tool,
}

const members = """
  F2026-0124,Joan Vila Mas,2026-12-01,45.00
  F2026-0131,Maria Puig Soler,2026-12-01,45.00
  F2026-0140,Taller Roca,2026-12-01,175.45
  """

const two_invoices = "1043,Bar Sol,2026-12-02,300.00\n1044,Bar Sol,2026-12-03,150.00"

const fees = """
  F2026-0012,Joan Vila Mas,2026-12-01,45.00
  F2026-0013,Laia Serra Pons,2026-12-01,45.00
  F2026-0014,Taller Roca,2026-12-01,175.45
  F2026-0131,Maria Puig Soler,2026-12-01,45.00
  """

// Plain numbers and serials

test "a member's number doesn't pay another member's invoice for the same fee" with scenarios {
  with_tool(() => {
    (shares, listed) = results_of(members, "45,00", "TRANSF DE PUIG SOLER MARIA QUOTA SOCI 124")
    expect shares == ["unassigned  45.00"]
    expect listed.contains("It states no number.")
  })
}

test "a member's number doesn't keep a known payer from her own invoice" with scenarios {
  with_tool(() => {
    plain = members.replace("F2026-0", "")
    expect results_of(plain, "45,00", "TRANSF DE MARIA PUIG SOLER QUOTA SOCI 124")
      == (["amount 131 45.00"], no_doubts)
  })
}

test "an amount that only one customer owes, or a word for invoice, is enough" with scenarios {
  with_tool(() => {
    expect results_of(members, "175,45", "TRANSF DE PERE FONT 140")
      == (["reference F2026-0140 175.45"], no_doubts)
    expect results_of(members, "45,00", "TRANSF DE VILA MAS JOAN FRA 124")
      == (["reference F2026-0124 45.00"], no_doubts)
  })
}

test "a stranger's month or address is listed if it pays one of several equal fees" with scenarios {
  with_tool(() => {
    for said in ["FACTURA 12/2026", "FACTURA 12 DE DICIEMBRE", "FRA 12 DEL 2025", "ESCALA F 12"] {
      (shares, listed) = results_of(fees, "45,00", "PERE FONT {said}")
      expect shares == ["reference F2026-0012 45.00"]
      expect listed.contains("may be a month") and listed.contains("F2026-0013 (Laia Serra Pons)")
    }
  })
}

test "a stranger's longer serial, or an amount that nobody else owes, isn't listed" with scenarios {
  with_tool(() => {
    expect run_on("number,customer,date,amount\n{fees}", [
      ("45,00", "PERE FONT FACTURA 12/2026"),
      ("45,00", "PAU RIERA F2026-0013"),
      ("175,45", "ANNA BOSCH FRA 14"),
    ]) == summary(3, 3, 1)
    expect saved_doubts().contains("(bank.sta:2)")
    expect results_of(fees, "45,00", "PERE FONT FRA 131")
      == (["reference F2026-0131 45.00"], no_doubts)
  })
}

test "an invoice of 2026 that's dated in January is found by its serial" with scenarios {
  with_tool(() => {
    expect results_of("125/2026,Bar Sol,2027-01-02,50", "50,00", "BAR SOL FRA 125")
      == (["reference 125/2026 50.00"], no_doubts)
  })
}

test "a number of another series doesn't pay the invoice with the same digits" with scenarios {
  with_tool(() => {
    (shares, listed) = results_of(members, "45,00", "PERE FONT B2026-0124")
    expect shares == ["unassigned  45.00"] and listed.contains("It states B2026-0124, which isn't")

    rows = "20260007,Bar Sol,2026-01-05,121.00\n20260139,Bar Sol,2026-12-02,121.00"
    expect results_of(rows, "84,70", "BAR SOL FRA 20260139 MENOS R20260007").0
      == ["reference 20260139 84.70"]
  })
}

// Labels

test "a number that's joined to a label outranks a matching amount" with scenarios {
  list = "number,customer,date,amount\n{two_invoices}"
  with_tool(() => {
    for stated in ["F/1043", "F1043", "REF.1043", "N1043", "FRA F/1043"] {
      expect run_on(list, [("150,00", "BAR SOL {stated}")]) == summary(1, 1, 1)
      expect saved_shares() == ["reference 1043 150.00"]
    }
  })
}

test "a labeled number settles a tie, and another code doesn't" with scenarios {
  list = """
    number,customer,date,amount
    1043,Bar Sol,2026-12-01,150.00
    1044,Bar Sol,2026-12-02,150.00
    1050,Forn Nou,2026-12-03,70.00
    1051,Forn Nou,2026-12-04,70.00
    """

  with_tool(() => {
    expect run_on(list, [("150,00", "BAR SOL REF.10\n44"), ("70,00", "FORN NOU PED-1050")])
      == summary(2, 1, 1)
    expect saved_shares() == ["reference 1044 150.00", "unassigned  70.00"]
  })
}

test "a number after a dot and a line break, or joined to PAGAMENT, outranks a matching amount"
    with scenarios {
  list = """
    number,customer,date,amount
    1043,Forn Gràcia,2026-12-01,300.00
    1044,Forn Gràcia,2026-12-01,100.00
    1051,Bar Sol,2026-12-01,300.00
    1052,Bar Sol,2026-12-01,100.00
    1061,Anna Serra,2026-12-01,300.00
    1062,Anna Serra,2026-12-01,100.00
    """

  with_tool(() => {
    expect run_on(list, [
      ("100,00", "FORN GRACIA S.L.\n1043"),
      ("100,00", "BAR SOL PAGAMENT-1051"),
      ("100,00", "ANNA SERRA PED-1061"),
    ]) == summary(3, 3, 2)
    expect saved_shares()
      == ["reference 1043 100.00", "reference 1051 100.00", "amount 1062 100.00"]
  })
}

// Amounts, quarters, years and codes

test "a stated invoice is paid though the amount comes right after it" with scenarios {
  with_tool(() => {
    for stated in ["1043 € 150,00", "1043 EUROS 150", "1043,150,00 EUR", "1043\n150,00 EUR"] {
      expect (stated, results_of(two_invoices, "150,00", "BAR SOL FRA {stated}").0)
        == (stated, ["reference 1043 150.00"])
    }
  })
}

test "the amount in a message doesn't pay the invoice with that number" with scenarios {
  rows = "150,Bar Sol,2026-12-02,300.00\n151,Bar Sol,2026-12-03,150.00"
  with_tool(() => {
    for amount in ["EUR 150", "150,0 EUR", "150'00"] {
      expect results_of(rows, "150,00", "BAR SOL {amount}") == (["amount 151 150.00"], no_doubts)
    }
  })
}

test "a payment for the fourth quarter doesn't pay invoice 4" with scenarios {
  rows = "4,Vila,2027-01-02,300.00\n5,Bar Sol,2027-01-02,150.00"
  with_tool(() => {
    expect results_of(rows, "150,00", "PERE FONT FACTURA 4T 2026").0 == ["unassigned  150.00"]
    expect results_of(rows, "150,00", "BAR SOL FACTURA 4º TRIMESTRE")
      == (["amount 5 150.00"], no_doubts)
  })
}

test "a plain number from 2000 to 2099 is paid, unless it's a year near the payment's"
    with scenarios {
  list = """
    number,customer,date,amount
    2027,Joan Puig,2026-12-01,300.00
    2043,Anna Serra,2026-12-01,300.00
    2044,Bar Sol,2026-12-01,45.00
    2045,Bar Sol,2026-12-01,45.00
    2046,Bar Sol,2026-12-01,45.00
    2110,Anna Serra,2026-12-01,100.00
    2111,Joan Puig,2026-12-01,60.00
    """

  with_tool(() => {
    expect run_on(list, [
      ("100,00", "ANNA SERRA PAGAMENT 2043"),
      ("90,00", "BAR SOL PAGAMENT 2044 I 2046"),
      ("60,00", "JOAN PUIG QUOTA 2027"),
    ]) == summary(3, 3, 1)
    expect saved_shares() == [
      "reference 2043 100.00",
      "reference 2044 45.00",
      "reference 2046 45.00",
      "amount 2111 60.00",
    ]
  })
}

test "one run tells a list, a season and a month's year apart" with scenarios {
  list = """
    number,customer,date,amount
    202,Laia Font,2026-05-01,45.00
    203,Laia Font,2026-10-01,45.00
    301,Joan Puig,2026-05-01,45.00
    302,Joan Puig,2026-10-01,45.00
    2026,Anna Serra,2026-12-01,300.00
    2043,Bar Sol,2026-12-01,45.00
    2044,Bar Sol,2026-12-01,45.00
    2045,Bar Sol,2026-12-01,45.00
    2110,Anna Serra,2026-12-01,100.00
    """

  with_tool(() => {
    expect run_on(list, [
      ("90,00", "BAR SOL 2043/44"),
      ("100,00", "ANNA SERRA CURS 2026/27"),
      ("45,00", "JOAN PUIG QUOTA MAIG 1999"),
      ("45,00", "LAIA FONT QUOTA OCTUBRE DE 202\n6"),
    ]) == summary(4, 3, 1)
    expect saved_shares() == [
      "reference 2043 45.00",
      "reference 2044 45.00",
      "amount 2110 100.00",
      "unassigned  45.00",
      "amount 203 45.00",
    ]
  })
}

test "a piece of a code or a tax id pays nothing, and doesn't keep a member from her fee"
    with scenarios {
  list = """
    number,customer,date,amount
    F2026-0081,Joan Puig,2026-12-01,45.00
    F2026-0101,Anna Serra,2026-12-01,45.00
    F2026-0102,Laia Font,2026-12-01,45.00
    F2026-0103,Laia Font,2026-12-01,45.00
    F2026-0266,Joan Puig,2026-12-01,45.00
    """

  with_tool(() => {
    expect run_on(list, [
      ("45,00", "/NAME/PERE MAS/REMI/QUOTA/EREF/7C3F0266A1D8"),
      ("45,00", "/NAME/ANNA SERRA/REMI/QUOTA/EREF/9b1f02\n66c4e7"),
      ("45,00", "PERE MAS CIF F081\n23456"),
      ("45,00", "/NAME/LAIA FONT/REMI/QUOTA/EREF/F2026-0103"),
    ]) == summary(4, 2, 2)
    expect saved_shares() == [
      "unassigned  45.00",
      "amount F2026-0101 45.00",
      "unassigned  45.00",
      "reference F2026-0103 45.00",
    ]
  })
}

test "one run tells a code, a tax id and numbers on their own lines apart" with scenarios {
  list = """
    number,customer,date,amount
    1043,Anna Serra,2026-12-01,300.00
    1044,Anna Serra,2026-12-01,100.00
    F2026-0812,Bar Sol,2026-12-01,300.00
    F2026-0813,Bar Sol,2026-12-01,100.00
    A-101,Joan Puig,2026-12-01,10.00
    A-102,Joan Puig,2026-12-01,20.00
    A-103,Joan Puig,2026-12-01,30.00
    A-104,Joan Puig,2026-12-01,60.00
    """

  with_tool(() => {
    expect run_on(list, [
      ("100,00", "ANNA SERRA FRA 1043\n7C3F0266A1D8"),
      ("100,00", "BAR SOL C.I.F.: F-0812\n3456"),
      ("60,00", "JOAN PUIG\nA-101\nA-102\nA-103"),
    ]) == summary(3, 3, 1)
    expect saved_shares() == [
      "reference 1043 100.00",
      "amount F2026-0813 100.00",
      "reference A-101 10.00",
      "reference A-102 20.00",
      "reference A-103 30.00",
    ]
  })
}

// The fields and lines that a message comes in

test "a message that's chopped inside a time of day keeps its number" with scenarios {
  with_tool(() => {
    expect results_of(two_invoices, "150,00", "BAR SOL CAIXER 10\n:25:13 FRA 1043").0
      == ["reference 1043 150.00"]
  })
}

test "the payer's own reference isn't read as the rest of the message" with scenarios {
  with_tool(() => {
    expect results_of(two_invoices, "150,00", "/NAME/BAR SOL/REMI/FRA 1043/EREF/44").0
      == ["reference 1043 150.00"]
    expect results_of(members, "45,00", "/NAME/PERE FONT/REMI/PAGO FACTURA/EREF/124").0
      == ["unassigned  45.00"]
  })
}

test "an installment is listed if its number may have been cut off in :61:" with scenarios {
  with_tool(() => {
    write_file("open.csv", "number,customer,date,amount\n104,Vila,2026-01-09,700\n{two_invoices}")
    write_file("bank.sta", ":20:A\n:61:270105C90,NTRFPAGO FACTURA 104//B1\n")
    expect run_command(command).stdout == "Payments: 1. Fully allocated: 1. Doubtful cases: 1.\n"
  })
}

test "a number is found across subfields, or else in :61:" with scenarios {
  list = """
    number,customer,date,amount
    104,Taller Vila,2026-12-01,700.00
    F2026-0121,Forn Gracia,2026-12-01,121.00
    F2026-0122,Forn Gracia,2026-12-01,121.00
    F2026-0123,Bar Sol,2026-12-01,80.00
    F2026-0124,Bar Sol,2026-12-01,80.00
    """

  with_tool(() => {
    write_file("open.csv", list)
    write_file("bank.sta", download([
      credit("270105", 121, "166?00TRANSFERENCIA?20FRA F2026-01?2122?32FORN GRA?33CIA"),
      Booking { ..credit("270105", 80, "BAR SOL GRACIES"), reference: "F2026-0124//B2" },
      Booking { ..credit("270105", 90, "TALLER VILA"), reference: "PAGO FACTURA 104//B3" },
    ]))

    expect run_command(command) == summary(3, 3, 1)
    expect saved_shares()
      == ["reference F2026-0122 121.00", "reference F2026-0124 80.00", "reference 104 90.00"]
  })
}
