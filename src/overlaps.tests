import random
import ./helpers { any_spelling, chop }
import ./intake { Intake }

fn statement(opening: Int, payment_count: Int) -> Text {
  entries = ":61:270105C10,NTRF\n:86:SOL\n".repeat(payment_count)
  ":20:X\n:60F:C270105EUR{opening},\n{entries}:62F:C270105EUR{opening + 10 * payment_count},\n"
}

// There are few amounts and payers, so that entries often look alike.
type Fee = Int where 1 <= it <= 3
data Transfer { fee: Fee, is_debit: Bool, is_sol: Bool }

fn Transfer.change(self) -> Int {
  if @is_debit { -@fee } else { @fee }
}

// A complete statement as a bank might write it, in any order and on any number of pages.
fn download(
  transfers: [Transfer],
  edit rng: random.Rng,
  account: Str = "ES79",
  day: Int = 4,
  opening: Int = 5_000,
) -> Text {
  var shuffled = copy transfers, balance = opening
  rng.shuffle(edit shuffled)
  heading = ":20:X\n:25:{any_spelling(account, edit rng)}\n"
  var text = "{heading}:60F:C27010{day}EUR{balance},\n"
  for transfer in shuffled {
    if rng.chance(0.3) {
      text.add(":62M:C270105EUR{balance},\n-\n{heading}:60M:C270105EUR{balance},\n")
    }

    message = chop(if transfer.is_sol { "SOL F-11" } else { "MAR F-12" }, 1 + rng.below(8), 65)
    mark = if transfer.is_debit { "D" } else { "C" }
    text.add(":61:270105{mark}{transfer.fee},NTRF\n:86:{message}\n")
    balance += transfer.change()
  }

  "{text}:62F:C270105EUR{balance},\n-\n"
}

// Returns none if the files are refused.
fn payment_count(files: [Text]) -> Int? {
  var intake = Intake()
  for at, text in files {
    intake.add("{at}", text) catch _ { return none }
  }

  intake.postings.count(posting => posting.entry.is_payment())
}

test "overlapping statements are refused, and payments that only look alike aren't" {
  var intake = Intake()
  intake.add("a", statement(0, 2))
  intake.add("b", statement(20, 1))
  expect intake.add("c", statement(10, 3)) fails Mistake {
    line: 3,
    message: "this payment was already read at a:5",
  }
}

test "a payment that's read again is refused, however the statements are joined and chopped" {
  first = ":20:X\n:25:ES79\n:60F:C270105EUR0,\n:61:270105C10,NTRF\n:86:SOL F-11\n:62F:C270105EUR10,"
  again = first.replace("SOL F-11", each("SOL F-11", "SOL F-\n11", "SOL\nF-11", "SOL F-11  "))
  joint = each("\n", "", "\n-", "\n-\n", "\n-\n\u{feff}", "\n-\u{3}\n\u{1}", "\n$")
  var intake = Intake()
  expect intake.add("a", first + joint + again) fails Mistake { .. }
}

test "two downloads of one statement never count a payment twice" (
  drawn: List<Transfer>,
  seed: u64,
) {
  var rng = random.new(seed)
  transfers = drawn.first_items(each(2, 8))
  (one, other) = (download(transfers, edit rng), download(transfers, edit rng))
  expected: Int? = if transfers.all(transfer => transfer.is_debit) { 0 } else { none }
  expect payment_count([one, other]) == expected
  expect payment_count([one + other]) == expected
}

test "payments that look alike all count, on another page, account or opening balance" (
  drawn: List<Transfer>,
  seed: u64,
) {
  var rng = random.new(seed)
  transfers = drawn.first_items(8).filter(transfer => not transfer.is_debit)
  files: List<Text> = [
    download(transfers, edit rng),
    download(transfers, edit rng, account: "ES80"),
    download(transfers, edit rng, opening: 5_000 + transfers.sum(transfer => transfer.fee)),
  ]

  expect payment_count(files) == 3 * transfers.size
}

test "an opening balance shows an overlap only with its date, and a payment in common" {
  day = ":20:X\n:60F:C270104EUR9,\n:61:270105C10,NTRFA\n:86:SOL\n:62F:C270105EUR19,\n"
  later = ":20:X\n:60F:C270104EUR9,\n:61:270105D1,NTRF\n:61:270105C10,NTRFA\n:86:SOL\n"
    + ":62F:C270105EUR18,\n"
  expect payment_count([day, later]) is none
  expect payment_count([day.replace("F:", "M:"), later.replace("F:", each("F:", "M:"))]) is none

  other = each(
    later.replace("270104", "270105"),
    later.replace("270105C", "270106C"),
    later.replace("C10,", "C11,").replace("18,", "19,"),
    later.replace("NTRFA", "NTRFB"),
    later.replace("SOL", "MAR"),
  )

  expect payment_count([day, other]) == 2
}
