// A slow, plain version of a run, written from NOTES.md. It tries every subset, and calls none of
// the code that it checks.
import random
import time
import ./documents { Customer, Document, OpenItems }
import ./helpers { december }
import ./ledger { Allocation }
import ./money { Euros }
import ./months { Month }
import ./plans { Payment }
import ./references { References, Unresolved }

type Ids = List<Size>

pub data World { items: OpenItems, payments: List<Payment> }

// Has few customers, days and amounts, so that payments often compete and combinations often tie.
// Some worlds have a list that's too long for every choice to be looked for. Each payment's
// position is its index.
pub fn draw_world(edit rng: random.Rng) -> World {
  customers = ["Sol", "Mar"].map(name => Customer { name, ibans: [] })
  largest = if rng.below(2) == 0 { 5 } else { 40 }
  is_long = rng.below(4) == 0
  var documents = List<Document>(), payments = List<Payment>()
  for id in 0..if is_long { 9 + rng.below(4) } else { 1 + rng.below(9) } {
    is_credit_note = rng.below(5) == 0
    amount = Euros.units(rng.below(largest))
    documents.push(Document {
      number: "F2026-{(101 + id).zero_pad(4)}",
      customer: Int(rng.below(if is_long { 30 } else { 6 }) == 0),
      date: december.plus_days(rng.below(3)) else panic("the day is small"),
      amount: if is_credit_note { -amount } else { amount },
    })
  }

  for position in 0..rng.below(5) { payments.push(draw_payment(edit rng, documents, position)) }
  World { items: OpenItems { documents, customers }, payments }
}

fn draw_payment(edit rng: random.Rng, documents: [Document], position: Size) -> Payment {
  var ids = List.filled_by(documents.size, id => Size(id))
  rng.shuffle(edit ids)
  if rng.below(4) > 0 { ids.retain(id => documents[id].customer == 0) }
  meant = ids.first_items(rng.below(7))
  slip = if rng.below(3) == 0 { rng.below(7) - 3 } else { 0 }
  amount = meant.sum(id => documents[id].amount) + Euros.units(slip)

  var references = References {}
  if rng.below(2) == 0 {
    states_all = ids.size >= 9 and rng.below(2) == 0
    references.documents = if states_all { ids } else { ids.first_items(meant.size + rng.below(4)) }
  }

  if rng.below(10) == 0 {
    references.unresolved = [Unresolved { written: "F2026-0999", candidates: ids.last_items(2) }]
  }

  Payment {
    position,
    date: december.plus_days(1 + rng.below(3)) else panic("the day is small"),
    amount: max(amount, 0.01),
    payer: if rng.below(8) == 0 { none } else { Size(Int(rng.below(8) == 0)) },
    references,
    may_be_returned: rng.below(12) == 0,
  }
}

// Like that, but with a few equal fees in the autumns of two years, some not yet due, and with
// payments that mostly name months.
pub fn draw_fees(edit rng: random.Rng) -> World {
  var world = draw_world(edit rng)
  for edit document in world.items.documents {
    year = if rng.below(5) == 0 { 2025 } else { 2026 }
    document.date = time.Date { year, month: 9 + rng.below(4), day: 1 + rng.below(3) }
    if rng.below(4) > 0 { document.amount = Euros.units(2 + rng.below(2)) }
  }

  documents = world.items.documents
  for edit payment in world.payments {
    if rng.below(4) == 0 { continue }
    var amount = Euros(0)
    for _ in 0..1 + rng.below(5) {
      meant = documents[rng.below(documents.size)]
      (number, year) = (meant.date.month, meant.date.year)
      if payment.months.any(month => month.number == number and (month.year else year) == year) {
        continue
      }

      has_year = rng.below(2) == 0 or payment.months.any(month => month.number == number)
      payment.months.push(Month { number, year: if has_year { year } else { none } })
      amount += meant.amount
    }

    if rng.below(5) > 0 { payment.amount = max(amount, 0.01) }
    if rng.below(5) > 0 { payment.references = References {} }
  }

  world
}

// Decides about half of the payments, in any way that's allowed.
pub fn World.draw_decisions(edit self, edit rng: random.Rng) {
  var open = @items.documents.map(document => Euros(document.amount))
  for edit payment in @payments {
    if rng.below(2) == 0 { continue }
    var allocations = List<Allocation>()
    for document, left in open {
      if left == 0 or rng.below(3) > 0 { continue }
      cents = if rng.below(2) == 0 { left.units.abs() } else { 1 + rng.below(left.units.abs()) }
      allocations.push(Allocation { document, amount: Euros.units(cents * left.units.sign()) })
    }

    while not 0 <= allocations.sum(allocation => allocation.amount) <= payment.amount {
      _ = allocations.remove(rng.below(allocations.size))
    }

    for allocation in allocations { open[allocation.document] -= allocation.amount }
    payment.decision = allocations
  }
}

// Returns what each payment gives to each document.
pub fn World.shares(self) -> List<List<Euros>> {
  documents = @items.documents
  var open = documents.map(document => Euros(document.amount)), reserved = Ids()
  var shares = List.filled(@payments.size, List.filled(documents.size, Euros(0)))
  for payment in @payments {
    for allocation in (payment.decision else []) {
      shares[payment.position][allocation.document] = allocation.amount
      open[allocation.document] -= allocation.amount
    }
  }

  by_date = @payments.filter(p => p.decision is none).sorted_by(p => (p.date, p.position))
  for payment in by_date.filter(p => is_stating(p)) + by_date.filter(p => not is_stating(p)) {
    before = copy open
    if not payment.may_be_returned {
      if is_stating(payment) {
        pay_stated(documents, edit open, payment)
      } else {
        pay_by_amount(documents, edit open, payment, reserved)
      }
    }

    shares[payment.position] = List.filled_by(open.size, id => before[id] - open[id])
    if shares[payment.position].sum() < payment.amount {
      reserved += payment.references.documents
      for number in payment.references.unresolved { reserved += number.candidates }
    }
  }

  shares
}

fn is_stating(payment: Payment) -> Bool {
  payment.references.documents.size + payment.references.unresolved.size > 0
}

fn pay_by_amount(documents: [Document], edit open: List<Euros>, payment: Payment, reserved: Ids) {
  own = List
    .filled_by(documents.size, id => Size(id))
    .filter(id => payment.payer == documents[id].customer and documents[id].date <= payment.date)
  var fitting =
    subsets(own).filter(ids => total(ids, open) == payment.amount and is_small(ids, open))
  if fitting.size > 1 {
    fitting.retain(ids => {
      ids.size == payment.months.size
        and ids.all(id => documents[id].amount > 0)
        and payment.months.all(month => ids.count(id => is_of(documents[id], month)) == 1)
    })
  }

  [only] = fitting else return
  if not only.any(id => reserved.has(id)) { settle(only, edit open) }
}

fn is_of(document: Document, month: Month) -> Bool {
  (document.date.month, document.date.year) == (month.number, month.year else document.date.year)
}

fn pay_stated(documents: [Document], edit open: List<Euros>, payment: Payment) {
  stated = payment.references.documents
    .filter(id => open[id] != 0)
    .sorted_by(id => (documents[id].date, id))
  if stated.any(id => documents[id].customer != documents[stated[0]].customer) { return }

  if total(stated, open) == payment.amount { return settle(stated, edit open) }
  choices = subsets(stated).filter(ids => {
    total(ids, open) == payment.amount and (ids.size <= 4 or stated.size - ids.size <= 4)
  })

  if choices.is_empty() {
    invoices = stated.filter(id => open[id] > 0)
    if stated.size >= 10 and payment.amount < total(invoices, open) { return }
    return pay_oldest_first(stated, edit open, payment.amount)
  }

  // One that has all of another differs only by documents that cancel each other. Those are left
  // out of a small choice, and kept in a large one.
  only = if choices.any(ids => ids.size <= 4) {
    choices.first_where(ids => choices.all(other => is_part(ids, other)))
  } else {
    choices.first_where(ids => choices.all(other => is_part(other, ids)))
  }

  settle(only else [], edit open)
}

fn is_part(ids: Ids, whole: Ids) -> Bool { ids.all(id => whole.has(id)) }

fn settle(ids: Ids, edit open: List<Euros>) {
  for id in ids { open[id] = 0 }
}

// Moves one cent at a time: first the payment's, and then those of the credit notes.
fn pay_oldest_first(stated: Ids, edit open: List<Euros>, amount: Euros) {
  var left = amount
  while stated.find_where(id => open[id] > 0) is some(invoice) {
    if left > 0 {
      left -= 0.01
    } else {
      note = stated.find_where(id => open[id] < 0) else return
      open[stated[note]] += 0.01
    }

    open[stated[invoice]] -= 0.01
  }
}

fn is_small(ids: Ids, open: [Euros]) -> Bool {
  1 <= ids.size <= 4 and subsets(ids)[1..].all(part => total(part, open) != 0)
}

fn total(ids: Ids, open: [Euros]) -> Euros { ids.sum(id => open[id]) }

// The empty one is first.
fn subsets(ids: [Size]) -> List<Ids> {
  last = ids.last() else return [[]]
  without = subsets(ids[..ids.size - 1])
  without + without.map(subset => subset + [last])
}
