// Years are tried on whole entries, since the payment's date decides which numbers are one.
import ./helpers { choppings, read_inputs }

// What Sol's payment of 100.00 in `year` states, if her invoices are `first` and the next two.
// They're given as 0 to 2, and a number that's none of them as -1.
fn stated_in_year(year: Int, first: Int, message: Str, other: Str = "X-1") -> List<Int> {
  rows = List.filled_by(3, at => "{first + at},Sol,2001-12-01,300\n").join("")
  written = message
    .replace("#", "{first}")
    .replace("$", "{first + 1}")
    .replace("*", ((first + 1) % 100).zero_pad(2))
  entry = ":61:{(year % 100).zero_pad(2)}0105C100,NTRF\n:86:SOL {written}"
  references = read_inputs("{rows}{other},Mar,2001-12-01,5", entry).payments[0].references
  references.documents.map(id => Int(id)) + references.unresolved.map(_ => -1)
}

// In these, # is a number, $ the next one and * that one's last two digits.
const numbered_messages = [
  "#", "REF.#", "PAGO # GRACIES", "# I $", "# $", "#/$", "#/*", "#-*", "# A $", "#, *", "FRAS #/*",
  "# 100 EUR", "FRA # 100,00", "FRA X-1, #/*", "PED-#", "# EUR", "GENER 2027, #",
]

test "a plain number is a year just from five years before the payment's to one after" {
  year = each(2006, 2027, 2043, 2099)
  for number in 1995..2105 {
    is_year = year - 5 <= number <= year + 1 and number < 2100
    expected: List<Int> = if is_year { [] } else { [0] }
    expect (number, stated_in_year(year, number, "PAGAMENT #")) == (number, expected)
    expect (number, stated_in_year(year, number, "FRA #")) == (number, [0])
  }
}

test "a number that's far from the payment's year is read like any other" {
  message = each(numbered_messages)
  other = each("X-1", "F2026-0777")
  expected = stated_in_year(2027, 2143, message, other)
  for number in [2000, 2019, 2029, 2043, 2097] {
    expect (number, stated_in_year(2027, number, message, other)) == (number, expected)
  }
}

test "the year of a date or a month isn't a number, however far off it is or it's chopped" {
  number = each(2003, 2026, 2043)
  message = each("QUOTA GENER {number}", "5 DE MAIG DEL {number}", "5/1/{number}", "{number}-01-05")
  for text in choppings(message) {
    expect (text, stated_in_year(2027, number, text)) == (text, [])
  }
}

test "a season states nothing if it's near the payment's year, or isn't the payer's number" {
  other = each("X-1", "F2026-0777")
  expect stated_in_year(2027, 2026, each("CURS #/$", "CURS #-*"), other) == []
  expect stated_in_year(2027, 1043, each("CURS 2019/2020", "CURS 2019-20"), other) == []
}
