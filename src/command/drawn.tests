// Drawn runs go from chopped statements to the saved files, which are compared with what the plain
// version in model.tests gives.
import csv
import random
import server/scenarios { read_file, run_command, write_file }
import ../helpers { chop }
import ../main { command, deciding, with_tool }
import ../model { World }
import ../money { Euros }
import ../plans { Payment }

type Layout = free_text | numbered | coded

const autumn_months = [
  ["SETEMBRE", "SEPTIEMBRE"],
  ["OCTUBRE", "Octubre"],
  ["NOVEMBRE", "NOVIEMBRE"],
  ["DESEMBRE", "diciembre"],
]

const scales = [1, 1_001, 100_000_000_003]

// These statements have no reversals, and no number that could be two documents.
fn draw_plain_world(edit rng: random.Rng, has_months: Bool = false) -> World {
  var world = if has_months { model.draw_fees(edit rng) } else { model.draw_world(edit rng) }
  for edit payment in world.payments {
    payment.may_be_returned = false
    for edit number in payment.references.unresolved { number.candidates = [] }
  }

  world
}

// The :86: field of a payment that states its documents and months in full, chopped at any width.
fn details_of(world: World, payment: Payment, edit rng: random.Rng) -> Text {
  name = if payment.payer is some(id) { world.items.customers[id].name } else { "PERE FONT" }
  numbers = payment.references.documents.map(id => world.items.documents[id].number)
    + payment.references.unresolved.map(number => number.written)
  named = payment.months.map(month => {
    word = autumn_months[month.number - 9][rng.below(2)]
    if month.year is some(year) { "{word} {["", "DE ", "DEL "][rng.below(3)]}{year}" } else { word }
  })

  var message = if numbers.is_empty() { "GRACIES" } else { "FRAS {numbers.join(", ")}" }
  if not named.is_empty() { message = "QUOTA {named.join(" I ")} {message}" }
  field = match Layout.all[rng.below(3)] {
    :free_text => "TRANSF DE {name} {message}"
    :numbered => {
      pieces = chop(message, 1 + rng.below(27), 27).lines()
      "166{List.filled_by(pieces.size, at => "?2{at}{pieces[at]}").join("")}?32{name}"
    }
    :coded => "/NAME/{name}/REMI/{message}"
  }

  chop(field, 1 + rng.below(65), 1 + rng.below(65))
}

// Writes the world's files, with each amount multiplied by `scale`. Returns each payment's source.
fn write_world(world: World, scale: Int, separator: Str, edit rng: random.Rng) -> List<Text> {
  var list = "number,customer,date,amount\n"
  for document in world.items.documents {
    name = world.items.customers[document.customer].name
    list.add("{document.number},{name},{document.date},{document.amount * scale}\n")
  }

  var entries = ":20:A\n", sources = List<Text>()
  for payment in world.payments {
    sources.push("bank.sta:{entries.count("\n") + 1}")
    amount = "{payment.amount * scale}".replace(".", ",")
    entries.add(":61:2612{payment.date.day.zero_pad(2)}C{amount}NTRFNONREF\n")
    entries.add(":86:{details_of(world, payment, edit rng)}\n")
  }

  write_file("open.csv", list.replace(",", separator))
  write_file("bank.sta", entries)
  sources
}

fn write_decisions(world: World, scale: Int, sources: [Text], edit rng: random.Rng) {
  var rows = List<Text>()
  for at, payment in world.payments {
    allocations = payment.decision else continue
    start = "{payment.date},{sources[at]},{payment.amount * scale}"
    if allocations.is_empty() or rng.below(2) == 0 { rows.push("{start},,1") }
    for allocation in allocations {
      number = world.items.documents[allocation.document].number
      rows.push("{start},{number},{allocation.amount * scale}")
    }
  }

  rng.shuffle(edit rows)
  write_file("decisions.csv", "date,source,payment,document,amount\n{rows.join("\n")}")
}

// It doesn't use the program's own reader of amounts.
fn cents_in(cell: Str, decimal_mark: Str) -> Euros {
  expect cell.last_bytes(3).starts_with(decimal_mark)
  Euros.units(cell.replace(decimal_mark, "").to_int() else panic("it's an amount"))
}

fn expect_plain_files(world: World, scale: Int, sources: [Text], is_spanish: Bool) {
  shares = world.shares().map(row => row.map(share => share * scale))
  sheet = read_file("out/allocations.csv") else panic("it was written")
  rows = csv.rows(sheet, if is_spanish { ';' } else { ',' })[1..]
  listed = read_file("out/doubts.txt") else panic("it was written")
  mark = if is_spanish { "," } else { "." }
  expect rows.all(row => sources.has(row[1]))

  var expected = List<(Text, Euros)>()
  for id, document in world.items.documents {
    still_open = document.amount * scale - shares.sum(row => row[id])
    if still_open != 0 { expected.push((document.number, still_open)) }
  }

  next_list = read_file("out/remaining.csv") else panic("it was written")
  carried = csv.rows(next_list, if is_spanish { ';' } else { ',' })[1..]
  expect carried.map(row => (row[0], cents_in(row[3], mark))) == expected

  for at, payment in world.payments {
    own = rows.filter(row => row[1] == sources[at])
    expect own.sum(row => cents_in(row[7], mark)) == payment.amount * scale
    expect own.all(row => cents_in(row[3], mark) == payment.amount * scale)
    if own.any(row => row[4] == "unassigned") { expect listed.count("({sources[at]})") == 1 }

    for id, document in world.items.documents {
      paid = own.filter(row => row[5] == document.number)
      expect paid.sum(row => cents_in(row[7], mark)) == shares[at][id]
      still_open = document.amount * scale - shares.sum(row => row[id])
      expect paid.all(row => cents_in(row[8], mark) == still_open)
    }
  }
}

test "the files of a drawn run say what a plain version does, and list all that's unassigned" (
  seed: u64,
  is_spanish: Bool,
) with scenarios {
  var rng = random.new(seed)
  world = draw_plain_world(edit rng)
  scale = scales[rng.below(3)]
  with_tool(() => {
    sources = write_world(world, scale, if is_spanish { ";" } else { "," }, edit rng)
    expect run_command(command).exit_code == 0
    expect_plain_files(world, scale, sources, is_spanish)
  })
}

test "the files of a drawn run that names months say what a plain version does" (seed: u64)
    with scenarios {
  var rng = random.new(seed)
  world = draw_plain_world(edit rng, has_months: true)
  with_tool(() => {
    sources = write_world(world, 1_001, ",", edit rng)
    expect run_command(command).exit_code == 0
    expect_plain_files(world, 1_001, sources, false)
  })
}

test "the files of a drawn run with shuffled decisions say what a plain version does" (
  seed: u64,
  is_spanish: Bool,
) with scenarios {
  var rng = random.new(seed)
  var world = draw_plain_world(edit rng)
  world.draw_decisions(edit rng)
  scale = scales[rng.below(3)]
  decided = world.payments.count(payment => payment.decision is not none)
  with_tool(() => {
    sources = write_world(world, scale, if is_spanish { ";" } else { "," }, edit rng)
    write_decisions(world, scale, sources, edit rng)
    expect run_command(deciding).stdout.ends_with(" Decided: {decided}.\n")
    expect_plain_files(world, scale, sources, is_spanish)

    // A run's own allocations are a decision on every payment, which changes no amount.
    write_file("decisions.csv", read_file("out/allocations.csv") else panic("it was written"))
    expect run_command(deciding).stdout.ends_with(" Decided: {world.payments.size}.\n")
    expect_plain_files(world, scale, sources, is_spanish)
  })
}
