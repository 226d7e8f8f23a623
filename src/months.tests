import ./helpers { chop, choppings }

fn named_by(payer: Customer, text: Str) -> Text {
  find(text, payer, 2000)
    .map(month => if month.year is some(year) { "{month.number}/{year}" } else { "{month.number}" })
    .sorted()
    .join(" ")
}

fn named(text: Str, name: Str = "Maria Puig") -> Text {
  named_by(Customer { name, ibans: [] }, text)
}

fn expect_however_chopped(text: Str, expected: Str, name: Str = "Maria Puig") {
  for chopped in choppings(text) {
    expect (chopped, named(chopped, name)) == (chopped, expected)
  }
}

const catalan = "gener febrer març abril maig juny juliol agost setembre octubre novembre desembre"

const spanish =
  "Enero Febrero Marzo Abril Mayo Junio Julio Agosto Septiembre Octubre Noviembre " + "Diciembre"

test "each month is found in both languages, wherever it's chopped" {
  link = each("I", "Y")
  for at, name in each(catalan, spanish).words().list() {
    expect_however_chopped("MARIA PUIG QUOTA {name} GRACIES", "{at + 1}")
    expect_however_chopped("QUOTA {name} {link} MATERIAL", "{at + 1}")
    expect_however_chopped("QUOTA {name} DEL 2026 GRACIES", "{at + 1}/2026")
  }
}

test "several months are found in lines of any width" {
  text = chop("QUOTES JULIOL, AGOSTO DE 2026 I D'OCTUBRE", each(0..9), each(1..9))
  expect named(text) == "10 7 8/2026"
  expect_however_chopped("GENER FEBRER I MARÇ", "1 2 3")
}

test "case, accents and punctuation don't matter" {
  expect named(each("MARÇ", "marc", "Marc\u{327}", "(Márzo)", "quota/març.")) == "3"
  expect named("setiembre") == "9"
}

test "an abbreviation or a part of a word isn't a month, and a range is just its ends" {
  expect named(each("", "NOV", "SET. 2026", "11/2026", "NOVEMBRES", "DABRIL", "NOV EMBRE")) == ""
  expect named(each("D'OCTUBRE A DESEMBRE", "OCTUBRE-DESEMBRE")) == "10 12"
}

test "chopping a common word or the payer's name doesn't make a month" {
  expect_however_chopped(each("CALLE MAYOR 3", "QUOTA GENERAL", "GENERO", "MARCOS", "JUNIOR"), "")
  expect_however_chopped("MARCELINA ALDOMAYO QUOTA JUNY", "6", "Marcelina Aldomayo")
}

test "a year is that of the month right before it" {
  expect_however_chopped(each("MAIG 2025", "MAIG DE 2025", "MAIG/2025", "MAIG2025"), "5/2025")
  expect_however_chopped("MAIG 2025 45,00 EUR", "5/2025")
  expect named("MAIG 1999") == "5/1999"
  expect named("MAIG I JUNY 2025") == "5 6/2025"
  expect named(each("2025 MAIG", "MAIG ANY 2025", "MAIG{divider}2025", "MAIG DE")) == "5"
}

test "another number after a month isn't its year" {
  expect named("MAIG {each("25", "1043", "20251", "02025", "2000 EUR", "2000,00")}") == "5"
}

test "a month that's named twice is one, unless its years differ" {
  expect named("MAIG MAYO{divider}MAIG") == "5"
  expect named(each("MAIG, MAIG 2026", "MAIG 2026, MAIG", "MAIG 2026 MAYO 2026")) == "5/2026"
  expect named("MAIG, MAIG 2025, MAIG 2026") == "5/2025 5/2026"
}

test "a month in the customer's name doesn't count" {
  expect_however_chopped("MARC VILA QUOTA {each("", "MARÇ", "MARZO 2026")}", "", "Marc Vila")
  expect_however_chopped("MARC VILA QUOTA D'ABRIL", "4", "Marc Vila")
  expect named("MARCEL VILA QUOTA MARÇ", "Marcel Vila") == "3"

  payer = Customer { name: "Bar Sol", other_names: Set.of(["Julio Roca-Abril"]), ibans: [] }
  expect named_by(payer, "JULIO ROCA ABRIL QUOTA MAYO") == "5"
}
