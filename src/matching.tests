import random
import ./documents { Customer, CustomerId, Document }
import ./helpers { december, document }
import ./ledger { Allocation }
import ./model
import ./references { References, Unresolved }

fn items_of(documents: [Document]) -> OpenItems {
  OpenItems { documents, customers: ["Sol", "Mar"].map(name => Customer { name, ibans: [] }) }
}

fn paying(amount: Euros, day: Int, stated: [DocumentId] = [], payer: CustomerId? = 0) -> Payment {
  date = december.plus_days(day) else panic("the day is small")
  Payment { position: day, date, amount, payer, references: References { documents: stated } }
}

// Shows each payment in the order of its position, with what it paid and what's left of it.
fn outcome(documents: [Document], payments: [Payment]) -> List<Text> {
  matching = match_all(items_of(documents), payments)
  List
    .filled_by(payments.size, at => at)
    .sorted_by(at => matching.payments[at].position)
    .map(at => {
      settlement = matching.ledger.settlements[at]
      shares = settlement.allocations.map(a => "{documents[a.document].number}={a.amount} ")
      "{shares.join("")}left={settlement.unassigned}"
    })
}

// Few customers and amounts, so that payments often compete and combinations often tie.
type Small = Int where -3 <= it <= 8
type Positive = Int where 1 <= it <= 12
data Drawn { amount: Positive, day: u8, stated: List<u8>, payer: Bool?, has_unlisted: Bool }

fn expect_plain_result(world: model.World) {
  matching = match_all(world.items, world.payments)
  var shares = List.filled(world.payments.size, List.filled(world.items.documents.size, Euros(0)))
  for at, payment in matching.payments {
    for allocation in matching.ledger.settlements[at].allocations {
      shares[payment.position][allocation.document] += allocation.amount
    }
  }

  expect shares == world.shares()
}

fn decided(payment: Payment, shares: [(DocumentId, Euros)]) -> Payment {
  Payment {
    ..payment,
    decision: shares.map(((document, amount)) => Allocation { document, amount }),
  }
}

test "a later payment that states a number outranks an earlier one that only matches its amount" {
  expect outcome([document("F-1", 0)], [paying(100, day: 1), paying(100, day: 2, stated: [0])])
    == ["left=100.00", "F-1=100.00 left=0.00"]
}

test "a stated number settles what would have been a tie" {
  documents = [document("F-1", 0), document("F-2", 0)]
  expect outcome(documents, [paying(100, day: 1), paying(100, day: 2, stated: [0])])
    == ["F-2=100.00 left=0.00", "F-1=100.00 left=0.00"]
}

test "installments are taken by date, and the rest of an invoice can match by amount" {
  payments = [paying(70, day: 2, stated: [0]), paying(60, day: 1, stated: [0])]
  expect outcome([document("F-1", 0)], payments) == ["F-1=60.00 left=0.00", "F-1=40.00 left=30.00"]
  expect outcome([document("F-1", 0)], [payments[0], paying(30, day: 3)])
    == ["F-1=70.00 left=0.00", "F-1=30.00 left=0.00"]
}

test "the invoices of an unassigned payment aren't given to another by amount" {
  documents = [document("F-1", 0, 100), document("F-2", 0, 100), document("F-3", 0, 5)]
  expect outcome(documents, [paying(100, day: 1, stated: [0, 1]), paying(200, day: 2)])
    == ["left=100.00", "left=200.00"]
}

test "an unknown payer gets suggestions, and no allocation" {
  documents = List.filled_by(5, n => document("F-{n}", 0))
  payments = [paying(100, day: 1, stated: [0]), paying(100, day: 2, payer: none)]
  matching = match_all(items_of(documents), payments)
  expect matching.doubts == [[], [:unknown_payer([1, 2, 3])]]
  expect matching.ledger.settlements[1].unassigned == 100
}

test "the rules hold for any payments" (listed: List<(Bool, Small)>, drawn: List<Drawn>) {
  documents = [document("F-0", 0, 4)]
    + listed.map(((customer, amount)) => document("F", Int(customer), Euros(amount)))
  payments = drawn.map(each_drawn => {
    stated = Set.of(each_drawn.stated.first_items(3).map(n => Size(Int(n) % documents.size))).keys()
    var payment = paying(
      Euros(each_drawn.amount),
      each_drawn.day,
      stated,
      each_drawn.payer.map(p => Size(Int(p))),
    )
    if each_drawn.has_unlisted {
      payment.references.unresolved = [Unresolved { written: "X", candidates: [] }]
    }

    payment
  })

  matching = match_all(items_of(documents), payments)
  for at, payment in matching.payments {
    settlement = matching.ledger.settlements[at]
    paid = settlement.allocations.map(allocation => allocation.document)
    expect settlement.unassigned == 0 or not matching.doubts[at].is_empty()
    expect settlement.unassigned <= payment.amount
    expect paid.all(id => documents[id].customer == documents[paid[0]].customer)
    if not payment.references.is_empty() {
      expect paid.all(id => payment.references.documents.has(id))
    } else if not paid.is_empty() {
      // A match by amount is exact, and leaves nothing open on what it pays.
      expect settlement.unassigned == 0 and payment.payer == documents[paid[0]].customer
      expect paid.all(id => matching.ledger.open[id] == 0)
    }
  }
}

test "a run gives each document what a plain version does" (seed: u64) {
  var rng = random.new(seed)
  for _ in 0..20 { expect_plain_result(model.draw_world(edit rng)) }
}

test "a run with decisions gives each document what a plain version does" (seed: u64) {
  var rng = random.new(seed)
  for _ in 0..20 {
    var world = model.draw_world(edit rng)
    world.draw_decisions(edit rng)
    expect_plain_result(world)
  }
}

test "a run that names months gives each document what a plain version does" (seed: u64) {
  var rng = random.new(seed)
  for _ in 0..20 {
    var world = model.draw_fees(edit rng)
    if rng.below(4) == 0 { world.draw_decisions(edit rng) }
    expect_plain_result(world)
  }
}

test "the months make a difference in many of the drawn runs that name them" {
  var rng = random.new(1), settled = 0
  for _ in 0..200 {
    world = model.draw_fees(edit rng)
    payments = world.payments.map(payment => Payment { ..payment, months: [] })
    if world.shares() != model.World { ..world, payments }.shares() { settled += 1 }
  }

  expect settled >= 20
}

test "a decided payment goes before an earlier one that states its invoice" {
  payments = [paying(100, day: 1, stated: [0]), decided(paying(70, day: 2), [(0, 70)])]
  expect outcome([document("F-1", 0)], payments) == ["F-1=30.00 left=70.00", "F-1=70.00 left=0.00"]
}

test "a payment that's held back doesn't keep what it states from a matching amount" {
  payments = [decided(paying(95, day: 1, stated: [0]), []), paying(100, day: 2)]
  expect outcome([document("F-1", 0)], payments) == ["left=95.00", "F-1=100.00 left=0.00"]
}

test "a decided payment is doubtful just when money stays unassigned" {
  var payment = paying(100, day: 1, stated: [0], payer: none)
  payment.references.short_serials = [0]
  payment.may_be_returned = true
  items = items_of([document("F-1", 0), document("F-2", 1)])
  expect match_all(items, [decided(payment, [(0, 60), (1, 40)])]).doubts == [[]]
  expect match_all(items, [decided(payment, [(0, 99.99)])]).doubts == [[:left_by_decision]]
}
