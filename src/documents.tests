import ./input { Mistake }

fn refusal(rows: Str) -> Text {
  _ = parse("number,customer,date,amount,currency\n{rows}") catch e {
    return "{e.line}: {e.message}"
  }

  "accepted"
}

test "reads a Spanish spreadsheet, with its columns in any order" {
  items = parse("""
    Customer;Number;Note;Amount;Date;IBAN
    Forn Gràcia, S.L.;F-1;bread;1.234,50;5/12/2026;ES91 2100 0418 4502 0005 1332
    ;;;;;
    Bar Sol;F-2;;80;2026-12-06;
    FORN GRACIA SL;R-1;;-30,00;07/12/2026;
    """)

  expect items.customers == [
    Customer { name: "Forn Gràcia, S.L.", ibans: ["es9121000418450200051332"] },
    Customer { name: "Bar Sol", ibans: [] },
  ]

  expect items.documents.map(d => "{d.number} {d.customer} {d.date} {d.amount}")
    == ["F-1 0 2026-12-05 1234.50", "F-2 1 2026-12-06 80.00", "R-1 0 2026-12-07 -30.00"]
}

test "a mistake is refused with its line" {
  expect refusal("") == "accepted"
  expect refusal("F-1,Sol,2026-12-01,5,eur\nf01,Mar,2026-12-01,6,")
    == "3: the number f01 is already on line 2"
  expect refusal("F,Sol,2026-12-01,5,") == `2: the number "F" has no digit`
  expect refusal("F-1, ,2026-12-01,5,") == "2: the customer has no name"
  expect refusal("F-1,Sol,31/11/2026,5,")
    == `2: "31/11/2026" isn't a date like 2026-12-31 or 31/12/2026`
  expect refusal("F-1,Sol,2026-12-01,1.234,")
    == `2: "1.234" isn't an amount like 1234.50 or 1.234,50`
  expect refusal("F-1,Sol,2026-12-01,5,USD") == "2: the currency is USD, and only EUR is supported"
  expect refusal("F-1,Sol,2026-12-01,999999999999,\nF-2,Sol,2026-12-01,-1,")
    == "3: the amounts pass 999999999999.99 in all"
  expect refusal("F-1,Sol,2026-12-01,5,50,EUR").starts_with("2: ")
  expect parse("number,customer,amount\n") fails Mistake {
    line: 1,
    message: "there's no column called date",
  }
}

test "a year needs its century, and the amounts may come to just the limit" {
  expect refusal("F-1,Sol,01/12/26,5,")
    == `2: "01/12/26" isn't a date like 2026-12-31 or 31/12/2026`
  expect refusal("F-1,Sol,2026-12-01,999999999999,\nF-2,Sol,2026-12-01,-0.99,") == "accepted"
}

test "an id of nothing but spaces is blank, and a row with an id still needs a name" {
  start = "number,customer,date,amount, Customer_ID\n1,Sol,2026-12-01,5,7\n"
  expect parse("{start}2,Sol,2026-12-01,5,{each("", "  ", "\u{a0}")}") fails Mistake {
    line: 3,
    message: "the customer has no id",
  }

  expect parse("{start}2,,2026-12-01,5,7") fails Mistake { line: 3, .. }
}

test "a heading with many commas doesn't hide that the separator is a semicolon" {
  heading = "number;customer;date;amount;street, number, floor, door, code, town\n"
  expect parse(
    heading + each("", "1;Sol;2026-12-01;5;\n", "1;Sol, SL;2026-12-01;5,00;\n")
  ).separator == ';'
}
