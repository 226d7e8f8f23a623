const customers: List<Customer> = [
  Customer { name: "Forn Gràcia, S.C.C.L.", ibans: ["es9121000418450200051332"] },
  Customer { name: "Bar Sol", ibans: ["es11"] },
  Customer { name: "Bar Sol Nou", ibans: ["es11"] },
  Customer { name: "Vila SL", ibans: [] },
  Customer { name: "Vila SA", ibans: [] },
]

fn payer(texts: [Str]) -> Text {
  id = Payers(customers).recognize(texts) else return "nobody"
  customers[id].name
}

const everyday = "QUOTA DE LA FLOR DE MAIG I MAR I EL PA, NO 0, N/A, SENSE REBUT, CAN PERE 1332"

test "a name is found however it's written or chopped" {
  text = each("TRANSF FORN GRACIA SCCL", "de forn gràcia.", "FORN GR\nACIA", "DE\nFORN\nGRACIA\nPA")
  expect payer([text]) == "Forn Gràcia, S.C.C.L."
}

test "part of a word isn't a name" {
  expect payer([each("BAR SOLER", "MINIBAR SOL", "FORN", "")]) == "nobody"
}

test "the longer name wins" {
  expect payer(["BAR SOL NOU"]) == "Bar Sol Nou"
  expect payer(["VILA S.A."]) == "Vila SA"
}

test "when two customers fit, neither is the payer" {
  expect payer([each("VILA", "BAR SOL I FORN GRACIA", "ES11", "ES11 VILA SL")]) == "nobody"
}

test "an IBAN outranks a name, and a name settles a shared IBAN" {
  expect payer(["BAR SOL ES91 2100 04\n18 4502 0005 1332"]) == "Forn Gràcia, S.C.C.L."
  expect payer(["ES11 BAR SOL"]) == "Bar Sol"
}

test "a later text counts only if the earlier ones name nobody" {
  expect payer(["BAR SOL", "VILA SL"]) == "Bar Sol"
  expect payer(["JOAN PUIG", "VILA SL"]) == "Vila SL"
}

test "a name at the end of a longer one isn't a second payer" {
  named = ["Bar Sol", "Sol"].map(name => Customer { name, ibans: [] })
  expect Payers(named).recognize(["DE BAR SOL"]) == 0
  expect Payers(named).recognize(["DE SOL"]) == 1
}

test "everyday words point to nobody, whatever the list has for a name or an IBAN" {
  name =
    each("La Sal", "La Coop", "Flor de Sal", "Mar i Sal", "Can Sal", "La Sal, S.L.", "Roca SAL")
  iban = each("", "no", "N/A", "0", "sense rebut", "**** 1332")
  items = documents.parse("number;customer;date;amount;iban\n1;{name};2026-12-01;5;{iban}")
  payers = Payers(items.customers)
  expect payers.recognize([everyday]) is none
  expect payers.recognize(["{name} {everyday}"]) == 0
}

test "a legal form that's also a word may still be left off a name" {
  named = [Customer { name: each("Roca SAL", "Roca Coop.", "Roca, S.A.L."), ibans: [] }]
  expect Payers(named).recognize(["DE ROCA"]) == 0
}

test "with ids, a later IBAN tells namesakes apart, but only if it's one of theirs" {
  members = [("Vila", "es11"), ("Vila", "es22"), ("Sol", "es33")].map(((name, iban)) => Customer {
    name,
    ibans: [iban],
  })

  payers = Payers(members, has_ids: true)
  expect payers.recognize(["VILA", "QUOTA", "ES22"]) == 1
  expect payers.recognize(["VILA", each("ES33", "SOL", "ES11 ES22")]) is none
  expect Payers(members).recognize(["VILA", "ES22"]) is none
}
