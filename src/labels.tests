// Labels, and words that end in a dot, before a number. The books and their `find` are in
// references.tests.
import ./helpers { chop, choppings }

const label_words = ["F", "N", "NO", "NUM", "REF", "Ref", "PAGO", "PAGAMENT"]
const label_joints = ["", ".", "/", "-"]

const dotted_words = ["S.L.", "S.A.", "TRANSF.", "PED.", "FRA.", "REF.", "FRA 7 GRACIES.", "Nº."]

// Each @ is where a label goes.
const labeled_messages = [
  "@1043",
  "PAGO @1043 GRACIES",
  "FRA @7",
  "FRA.@1046",
  "FRA @999",
  "FRAS @1043, @7 I @13",
  "@1043/44",
  "@1043/@1044",
  "@1043@1044",
  "FRAS @7 A @1043",
  "@7",
  "@1046",
  "@1043ml",
  "@150,00",
  "FRA @7 MENOS ABONO @12",
  "FRA @R-0012",
]

fn each_label() -> Text { "{each(label_words)}{each(label_joints)}" }

test "a label reads as a space, whoever pays and whatever is around the number" {
  label = each_label()
  payer: CustomerId? = each(0, 1, none)
  paid: Euros = each(1, 100)
  book = Book { ..mixed, others: each("", "1046") }

  // Joined directly to a series letter, a label would make another series.
  for message in labeled_messages.filter(m => not m.contains("@R") or not label_words.has(label)) {
    text = message.replace("@", label)
    expect (text, book.find(text, payer, paid))
      == (text, book.find(message.replace("@", " "), payer, paid))
  }
}

test "a labeled number is found wherever it's chopped" {
  label = each_label()
  for text in choppings("BAR SOL {label}1043 GRACIES") + choppings("FRA {label}1043") {
    expect (text, mixed.find(text)) == (text, "1043")
  }
}

test "a label's letters are a series where the list has one, whoever's it is" {
  series = each(label_words)
  number = "{series}{each(label_joints)}1043"
  for text in choppings(number) {
    expect (text, Book { own: "1043 {series}-1043" }.find(text)) == (text, "{series}-1043")
    expect (text, Book { own: "1043", others: "{series}-7777" }.find(text))
      == (text, "?{number.upper_ascii()}")
  }

  expect Book { own: "12 2026-{series}-12" }.find("FRA 2026-{series}-12") == "2026-{series}-12"
}

test "a label or a word before a number isn't a series" {
  start =
    each("REF", "REF-", "N", "Nº", "NUM-", "F", "F/", "PAGO", "PAGO-", "/CUR/", "SOL S.L ", "A ")
  for text in choppings("{start}20260123") {
    expect (text, Book { own: "20260123" }.find(text)) == (text, "20260123")
  }
}

test "the end of a series, a word or a code isn't a label, wherever it's chopped" {
  book = Book { own: "12 1043 20260123 NF-12 R-3" }
  (written, found) = each(
    ("NF-12", "NF-12"),
    ("FRA CN-12", "?CN-12"),
    ("CN-20260123", "?CN-20260123"),
    ("FRA 12 MENOS ABONO-3", "12 R-3"),
  )

  for at in 0..written.size {
    text = chop(written, at, 65)
    expect (text, book.find(text)) == (text, found)
  }

  expect book.find(each("PDF-1043", "7C3F1043", "NR.1043")) == ""
}

test "a line break after a word's dot reads as a space, whatever comes next" {
  word = each(dotted_words)
  payer: CustomerId? = each(0, 1, none)
  paid: Euros = each(1, 100)
  book = Book { ..mixed, others: each("", "1046", "A-5") }
  for message in labeled_messages {
    for label in ["", "REF-"] {
      rest = message.replace("@", label)
      expect (rest, book.find("SOL {word}\n{rest}", payer, paid))
        == (rest, book.find("SOL {word} {rest}", payer, paid))
    }
  }
}

test "a dot inside a number or a code still joins it, wherever it's chopped" {
  for text in choppings("SOL A.12") { expect (text, unpadded.find(text)) == (text, "A-12") }
  for text in choppings(each("PED-1043", "PED/1043", "99.1043")) {
    expect (text, mixed.find(text)) == (text, "")
  }

  expect mixed.find(each("PED.1043", "PED\n.1043")) == ""
}
