const numbered = "166?00SEPA?101043?20FRA F2026-00?2112 GRÀCIES?30CAIX?31ES91?32FORN GRA?33CIA"
const coded = "/TRTP/SEPA/IBAN/ES91/NAME/FORN GRACIA/REMI/FRA 12/13/EREF/99"

const pieces = ["1", "20", "?", "/", "REMI", "\n", " ", "à", "€", "😀"]

test "free text is all message" {
  expect parse("QUE TAL?20 EUR\nF/12") == Details { message: "QUE TAL?20 EUR\nF/12" }
  expect parse("") == Details {}
}

test "numbered subfields are joined by seams" {
  expect parse(each(numbered, numbered[3..]))
    == Details { message: "FRA F2026-00\n12 GRÀCIES", payer: "ES91{divider}FORN GRA\nCIA" }
}

test "coded subfields are kept apart" {
  expect parse(coded)
    == Details { message: "FRA 12/13{divider}99", payer: "ES91{divider}FORN GRACIA" }
}

test "a line may be chopped anywhere, even in a marker" {
  field = each(numbered, coded)
  chars = field.char_list()
  width = each(1..70)
  chopped = parse(chars.chunks(width).map(line => line.map(c => "{c}").join("")).join("\n"))
  expect chopped.message.replace("\n", "") == parse(field).message.replace("\n", "")
  expect chopped.payer.replace("\n", "") == parse(field).payer.replace("\n", "")
}

test "only a whole marker starts a subfield, and one that's ignored adds nothing" {
  expect parse("?32SOL?30CAIX?20FRA 12?2") == Details { message: "FRA 12?2", payer: "SOL" }
}

test "a message may begin with digits and then a sign or an accent" {
  message = each("50€ QUOTA", "5€ DE MÉS", "12ª FRA", "8\u{fffd},8")
  expect parse(message) == Details { message }
}

test "no mix of markers and wide characters makes it panic" (choices: List<u8>) {
  _ = parse(choices.map(choice => pieces[Int(choice) % pieces.size]).join(""))
}
