// Runs in which the months of a message pick among equal fees.
import server/scenarios { read_file }
import ../helpers { choppings }
import ../main { no_doubts, results_of, run_on, saved_rows, saved_shares, summary, with_tool }

const autumn_fees = """
  number,customer,date,amount
  F2026-0101,Maria Puig Soler,2026-10-01,45.00
  F2026-0102,Maria Puig Soler,2026-11-01,45.00
  F2026-0103,Maria Puig Soler,2026-12-01,45.00
  """

const spring_fees = """
  number,customer,date,amount
  201,Marc Vila Roca,2026-02-01,45.00
  202,Marc Vila Roca,2026-03-01,45.00
  203,Marc Vila Roca,2026-04-01,45.00
  204,Maria Puig Soler,2026-02-01,45.00
  205,Maria Puig Soler,2026-03-01,45.00
  206,Maria Puig Soler,2026-04-01,45.00
  """

test "a month picks its fee, and the others are carried forward" with scenarios {
  with_tool(() => {
    expect run_on(autumn_fees, [("45,00", "TRANSF DE MARIA PUIG SOLER QUOTA NOVEMBRE")])
      == summary(1, 1, 0)
    expect saved_shares() == ["amount F2026-0102 45.00"]

    carried = read_file("out/remaining.csv") else panic("it was written")
    expect run_on(carried, [("90,00", "MARIA PUIG SOLER FRAS F2026-0101, F2026-0103")])
      == summary(1, 1, 0)
    expect saved_shares() == ["reference F2026-0101 45.00", "reference F2026-0103 45.00"]
  })
}

test "two months pick two fees, though one is chopped" with scenarios {
  with_tool(() => {
    expect run_on(autumn_fees, [("90,00", "Maria Puig Soler cuotas diciem\nbre y octubre")])
      == summary(1, 1, 0)
    expect saved_shares() == ["amount F2026-0101 45.00", "amount F2026-0103 45.00"]
  })
}

test "a month picks nothing without its fee, its amount, its payer or its full name"
    with scenarios {
  with_tool(() => {
    expect run_on(autumn_fees, [
      ("45,00", "MARIA PUIG SOLER QUOTA SETEMBRE"),
      ("90,00", "MARIA PUIG SOLER QUOTA NOVEMBRE"),
      ("45,00", "JOAN SERRA QUOTA NOVEMBRE"),
      ("45,00", "MARIA PUIG SOLER QUOTA NOV"),
    ]) == summary(4, 0, 4)
    expect saved_rows().all(row => row[4] == "unassigned")
  })
}

test "a single fit, or a stated number, outranks a month" with scenarios {
  rows = "F2026-0101,Maria Puig Soler,2026-10-01,45.00\nF2026-0102,Maria Puig Soler,2026-11-01,"
  with_tool(() => {
    expect results_of("{rows}50.00", "45,00", "MARIA PUIG SOLER QUOTA NOVEMBRE")
      == (["amount F2026-0101 45.00"], no_doubts)
    expect results_of("{rows}45.00", "45,00", "MARIA PUIG SOLER FRA 101 NOVEMBRE")
      == (["reference F2026-0101 45.00"], no_doubts)
    expect results_of("{rows}45.00", "45,00", "MARIA PUIG SOLER FRAS 101, 102 NOVEMBRE").0
      == ["unassigned  45.00"]
  })
}

test "Marc doesn't name March, and Maria does" with scenarios {
  with_tool(() => {
    expect run_on(spring_fees, [
      ("45,00", "MARC VILA ROCA QUOTA"),
      ("45,00", "MARC VILA ROCA QUOTA D'ABRIL"),
      ("45,00", "MARIA PUIG SOLER QUOTA MARÇ"),
    ]) == summary(3, 2, 1)
    expect saved_shares() == ["unassigned  45.00", "amount 203 45.00", "amount 205 45.00"]
  })
}

test "a month's year has to be the invoice's" with scenarios {
  with_tool(() => {
    expect run_on(autumn_fees, [
      ("45,00", "MARIA PUIG SOLER QUOTA NOVEMBRE 2025"),
      ("45,00", "MARIA PUIG SOLER QUOTA DESEMBRE DE 2026"),
    ]) == summary(2, 1, 1)
    expect saved_shares() == ["unassigned  45.00", "amount F2026-0103 45.00"]
  })
}

test "a month and its year pick their fee wherever they're chopped" with scenarios {
  with_tool(() => {
    for message in choppings("MARC VILA ROCA QUOTA ABRIL DE 2026 GRACIES") {
      expect run_on(spring_fees, [("45,00", message)]) == summary(1, 1, 0)
      expect (message, saved_shares()) == (message, ["amount 203 45.00"])
    }
  })
}
