// Runs that depend on who the payer is, by name, IBAN or customer id.
import server/scenarios { read_file, run_command, write_file }
import ../main { command, results_of, run_on, saved_rows, saved_shares, summary, with_tool }

const namesakes = """
  number,customer,date,amount,iban,customer_id
  201,Maria Garcia Lopez,2026-12-01,45.00,ES9121000418450200051332,17
  202,Maria Garcia Lopez,2026-12-01,60.50,ES6000491500051234567892,88
  """

// Few ids, names and fees, so that they often coincide. The last id is the first with spaces.
const ids = ["7", "07", "a", "A", " 7 "]
const names = ["Maria Garcia", "MARIA GARCÍA", "Bar Sol", "Forn Nou"]

type IdChoice = Size where it < 5
type NameChoice = Size where it < 4
type Fee = Int where 1 <= it <= 3
data Billed { id: IdChoice, name: NameChoice, fee: Fee }

fn Billed.owner(self) -> Size { @id % 4 }

fn Billed.iban(self) -> Text { "ES912100041845020005133{@owner()}" }

fn Billed.has_name_of(self, other: Billed) -> Bool { max(@name, 1) == max(other.name, 1) }

// The invoices are numbered from F-100.
fn list_with_ids(billed: [Billed]) -> Text {
  var list = "number,customer,date,amount,iban,customer_id\n"
  for at, row in billed {
    list.add("F-{100 + at},{names[row.name]},2026-12-01,{row.fee},{row.iban()},{ids[row.id]}\n")
  }

  list
}

test "an everyday word doesn't make a customer the payer" with scenarios {
  rows = "F-1,La Sal,2026-12-01,45.00\nF-2,Bar Sol,2026-12-01,45.00"
  with_tool(() => {
    expect results_of(rows, "45,00", "PERE FONT PAGAMENT DE LA QUOTA").0 == ["unassigned  45.00"]
    expect results_of(rows, "45,00", "BAR SOL PAGAMENT DE LA QUOTA").0 == ["amount F-2 45.00"]
  })
}

test "a word in the iban column doesn't outrank the payer's name" with scenarios {
  with_tool(() => {
    write_file(
      "open.csv",
      """
        number,customer,date,amount,iban
        F-1,Vila,2026-12-01,45.00,no
        F-2,Bar Sol,2026-12-01,45.00,
        """,
    )
    write_file("bank.sta", ":20:A\n:61:270105C45,00NTRFNONREF\n:86:BAR SOL SOCI NO 7\n")
    expect run_command(command).exit_code == 0
    expect read_file("out/allocations.csv")?.contains("amount,F-2,Bar Sol,45.00") == true
  })
}

test "a member doesn't pay her namesake's invoice" with scenarios {
  second = "MARIA GARCIA LOPEZ ES6000491500051234567892 QUOTA"
  with_tool(() => {
    expect run_on(namesakes, [
      ("45,00", second),
      ("105,50", "MARIA GARCIA LOPEZ QUOTA"),
      ("60,50", second),
    ]) == summary(3, 1, 2)
    expect saved_shares() == ["unassigned  45.00", "unassigned  105.50", "amount 202 60.50"]
  })
}

test "rows with one id are one customer's, who's shown by the first name" with scenarios {
  list = """
    number,customer,date,amount,customer_id
    301,Bar Sol,2026-11-02,121.00,7
    302,Hostaleria Lluna SL,2026-12-02,96.80, 7
    """

  with_tool(() => {
    expect run_on(list, [("217,80", "HOSTALERIA LLUNA SL PAGAMENT")]) == summary(1, 1, 0)
    expect saved_rows().map(row => "{row[2]}: {row[5]} of {row[6]}")
      == ["Bar Sol: 301 of Bar Sol", "Bar Sol: 302 of Bar Sol"]
  })
}

test "an amount pays the invoices with the payer's id, if her name or IBAN shows which that is" (
  payer: Billed,
  rest: List<Billed>,
) with scenarios {
  billed = rest.first_items(3) + [payer]
  own = List.filled_by(billed.size, at => at).filter(at => billed[at].owner() == payer.owner())
  has_namesake = billed.any(row => row.has_name_of(payer) and row.owner() != payer.owner())
  paid = own.sum(at => billed[at].fee)
  name = names[payer.name]
  messages = [
    name,
    "{name} {payer.iban()}",
    "/NAME/{name}/IBAN/{payer.iban()}",
    "/NAME/{name}/REMI/{payer.iban()}",
  ]

  with_tool(() => {
    for message in messages {
      expect run_on(list_with_ids(billed), [("{paid},", message)]).exit_code == 0
      shown = saved_rows().map(row => "{row[2]}: {row[5]}")
      if has_namesake and message == name {
        expect shown == [": "]
      } else {
        expect shown == own.map(at => "{names[billed[own[0]].name]}: F-{100 + at}")
      }
    }
  })
}

test "a payment for two stated invoices pays them just when they have one id" (
  one: Billed,
  other: Billed,
) with scenarios {
  paid = "{one.fee + other.fee},"
  message = "{names[one.name]} F-100, F-101"
  with_tool(() => {
    expect run_on(list_with_ids([one, other]), [(paid, message)]).exit_code == 0
    expect saved_rows().map(row => row[5]).join(" ")
      == if one.owner() == other.owner() { "F-100 F-101" } else { "" }
  })
}
