// Codes are tried on whole entries, since they mustn't show in the payer or the months either.
import random
import ./helpers { Inputs, chop, choppings, read_inputs }

// The last customer's name is made of the letters A to F.
const rows = """
  F2026-0081,Sol,2026-12-01,45
  F2026-0101,Sol,2026-12-01,45
  1043,Sol,2026-12-01,45
  1044,Sol,2026-12-01,45
  A-101,Sol,2026-12-01,45
  A-102,Sol,2026-12-01,45
  123/2026,Sol,2026-12-01,45
  20260139,Mar,2026-12-01,45
  1A2B-3C4D-5E6F,Sol,2026-12-01,45
  F2026-0266,Cafè,2026-12-01,45
  """

fn read_entries(entries: Str) -> Inputs { read_inputs(rows, "{entries}\n:62F:C270105EUR0,") }

fn entry(details: Str) -> Text { ":61:270105C45,NTRF\n:86:{details}" }

// Expects each of Sol's messages to state these numbers. An unlisted one has a ? before it.
pub fn expect_stated(messages: [Text], expected: Str) {
  inputs = read_entries(messages.map(message => entry("SOL {message}")).join("\n"))
  for at, payment in inputs.payments {
    stated = payment.references.documents.map(id => inputs.items.documents[id].number)
      + payment.references.unresolved.map(number => "?{number.written}")
    expect (messages[at], stated.join(" ")) == (messages[at], expected)
  }
}

// Random digits seldom look like a number, so codes are built from pieces that do.
const pieces = ["F0266", "f81", "1043", "A-101", "2026", "CAFE", "DE", "fac", "-", "7", "0", "e"]

fn draw_code(edit rng: random.Rng) -> Text {
  var code = ""
  for part in 0..3 {
    if part > 0 { code.add(["3A", "9c", "5B"][rng.below(3)]) }
    for _ in 0..rng.below(4) { code.add(pieces[rng.below(pieces.size)]) }
  }

  code.pad_end(12, 'b')
}

// Each # is where a code goes.
const coded_entries = [
  "\n:86:#",
  "\n:86:PERE MAS QUOTA #",
  "\n:86:SOL QUOTA MAIG # GRACIES",
  "\n:86:SOL QUOTA\n#\nGRACIES",
  "\n:86:SOL REF-#",
  "\n:86:SOL PAGO.#, #",
  "\n:86:SOL FRA 1043 # 1044",
  "\n:86:SOL # F2026-0999",
  "\n:86:/NAME/SOL/REMI/QUOTA/EREF/#",
  "\n:86:/NAME/#/REMI/SOL 1044",
  "\n:86:166?20QUOTA #?32SOL",
  "A 102\n:86:SOL #",
  "\nSOL #",
  "\n:86:SOL\n:61:270106RC45,NRTI\n:86:#",
]

test "an entry with a code is read as if it weren't there, wherever it's chopped" (seed: u64) {
  var rng = random.new(seed)
  code = draw_code(edit rng)
  for template in coded_entries {
    plain = ":61:270105C45,NTRF{template}"
    chopped = chop(code, 1 + rng.below(code.size - 1), 1 + rng.below(code.size))
    for text in [plain.replace("#", code), plain.replace("#", chopped)] {
      expect (text, read_entries(text).payments)
        == (text, read_entries(plain.replace("#", " ")).payments)
    }
  }
}

test "a code in :61: is read as if it weren't there, even if the bank cut it off" {
  code = each("7C3F0266A1D8", "7C3F0266A1D8B2E4")
  rest = each("", "\nSOL FRA 1043")
  expect read_entries(":61:270105C45,NTRF{code}{rest}").payments
    == read_entries(":61:270105C45,NTRF{rest}").payments
}

test "a code's last hyphen doesn't end the statement, though it's on a line of its own" {
  plain = ":61:270105C45,NTRF\n{each("SOL #", "SOL #\n:86:GRACIES", ":86:SOL #")}"
  expect read_entries(plain.replace("#", "1043DE3A03A\n-")).payments
    == read_entries(plain.replace("#", "")).payments
}

test "a code has twelve characters, only of its kinds, and a letter after a digit twice" {
  expect_stated(choppings(each("7C3F0266-1-8", "7c3f0266----", "7F0266A00000")), "")
  no_code = each("7C3F0081ABC", "7F0081-ABCDE", "7C3F0081ABCG", "Ç7C3F0081ABCD")
  expect_stated([no_code], "F2026-0081")
}

test "a code states just the long numbers that it contains, wherever it's chopped" {
  (code, number) = each(
    ("7C3F2026-0101A1F0266", "F2026-0101"),
    ("f20260101-7c3f0266", "F2026-0101"),
    ("A1B2C320260139", "20260139"),
    ("F2026-0081F2026-0101F0266", "F2026-0081 F2026-0101"),
    ("20260101-7C3F0266", ""),
    ("7C3F2026-0999A1", ""),
    ("7C3A-101B1043C", ""),
  )

  expect_stated(choppings("QUOTA {code} GRACIES"), number)
}

test "a code that's a listed number states it, wherever it's chopped" {
  expect_stated(choppings(each("1A2B-3C4D-5E6F", "FRA 1a2b3c4d5e6f DE 1999")), "1A2B-3C4D-5E6F")
  expect_stated(choppings("1A2B-3C4D-5E7F"), "")
}

test "a long or announced number is found, though just a line break parts it from a code" {
  code = "7C3F0266A1D8"
  number = each("F2026-0101", "F2026/0101", "F2026-101")
  expect_stated(choppings("{number} {code}") + choppings("{code} {number}"), "F2026-0101")
  expect_stated(choppings("123/2026 {code}") + choppings("{code} 123/2026"), "123/2026")
  expect_stated(choppings("FRA {each("81", "NUM 0081")} {code}"), "F2026-0081")
  expect_stated(choppings("FRA 1043 {code}") + choppings("{code} FRA 1043"), "1043")
  expect_stated(choppings("FRA {code}") + choppings("QUOTA 1043A{code}B1044"), "")
}

test "a FAC inside a chopped code announces nothing" {
  expect_stated(["FAC\n1043\n7C3F0266A1D8", "7C3\nFAC\nF81\n7C3F0266A1D8"], "")
  expect_stated(["7C3F0266A1D8\nFAC, 1043\n7C3F0266A1D8"], "")
}

test "numbers on lines of their own aren't a code" {
  expect_stated(["A-101\nA-102\nA-103"], "A-101 A-102 ?A-103")
  expect_stated(["F2026-0997\nF2026-0998\nF2026-0999"], "?F2026-0997 ?F2026-0998 ?F2026-0999")
}

test "a list on several lines may have an amount or a shorter number, but not just any piece" {
  expect_stated(["A-7\nA-101\nA-102\n45 EUR"], "A-101 A-102 ?A-7")
  expect_stated(["10433\nA3\nA2\n02\n6", "1043\nA10433\nA2026"], "")
}
