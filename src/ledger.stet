// What's still open on each invoice and credit note, and where each payment went. This is the only
// module that moves money, so its claims hold however the documents were chosen.
import ./money { Euros }

// A position in the list of invoices and credit notes.
pub type DocumentId = Size

// The amount is negative for a credit note.
pub data Allocation { document: DocumentId, amount: Euros }

pub type Settlement {
  pub readonly paid: Euros,
  pub readonly allocations: List<Allocation>,
  pub readonly unassigned: Euros,
}
  // Every cent of the payment is accounted for, and no more is handed out than came in.
  claim @allocations.sum(allocation => allocation.amount) + @unassigned == @paid
  claim @unassigned >= 0

pub spec fn share(allocations: [Allocation], document: Int) -> Euros {
  allocations.sum(allocation => if allocation.document == document { allocation.amount } else { 0 })
}

pub spec fn received(settlements: [Settlement], document: Int) -> Euros {
  settlements.sum(settlement => share(settlement.allocations, document))
}

// What's open on each document after these settlements.
pub spec fn open_after(listed: [Euros], settlements: [Settlement]) -> [Euros] {
  range_list(0, listed.size).map(id => open_on(listed, id) - received(settlements, id))
}

pub spec fn is_within(part: Euros, whole: Euros) -> Bool {
  0 <= part <= whole or whole <= part <= 0
}

pub spec fn is_distinct(documents: [DocumentId]) -> Bool { documents.all_distinct(id => id) }

pub spec fn open_on(open: [Euros], id: Int) -> Euros { open.get(id) else 0 }

// What's open on the documents, with the credit notes taken off.
pub spec fn total(documents: [DocumentId], open: [Euros]) -> Euros {
  documents.sum(id => open_on(open, id))
}

// What's open on the invoices alone.
pub spec fn owed(documents: [DocumentId], open: [Euros]) -> Euros {
  documents.sum(id => max(open_on(open, id), 0))
}

spec fn credit_on(documents: [DocumentId], open: [Euros]) -> Euros {
  documents.sum(id => max(-open_on(open, id), 0))
}

// Whether the settlement takes all that was open on the document.
pub spec fn clears(settlement: Settlement, id: Int, open: [Euros]) -> Bool {
  share(settlement.allocations, id) == open_on(open, id)
}

// The payment goes to these documents and no others, settles each in full, and leaves nothing over.
pub spec fn pays_exactly(settlement: Settlement, documents: [DocumentId], open: [Euros]) -> Bool {
  settlement.unassigned == 0
    and (every id in documents { clears(settlement, id, open) })
    and every allocation in settlement.allocations { documents.has(allocation.document) }
}

// Only what's beyond all the invoices stays unassigned, none of them stays unpaid if the payment
// covers them, and none gets a cent until those before it are paid in full.
pub spec fn pays_in_order(settlement: Settlement, documents: [DocumentId], open: [Euros]) -> Bool {
  settlement.unassigned == max(settlement.paid - owed(documents, open), 0)
    and every at, id in documents {
      if open_on(open, id) > 0 and not clears(settlement, id, open) {
        settlement.paid < owed(documents, open) and every later in at + 1..documents.size {
          share(settlement.allocations, documents[later]) <= 0
        }
      }
    }
}

spec fn credit_used(allocations: [Allocation]) -> Euros {
  allocations.sum(allocation => max(-allocation.amount, 0))
}

// The credit notes make up what the payment lacks, as far as they go, and no more.
pub spec fn uses_credit_as_needed(
  settlement: Settlement,
  documents: [DocumentId],
  open: [Euros],
) -> Bool {
  lacking = max(owed(documents, open) - settlement.paid, 0)
  credit_used(settlement.allocations) == min(lacking, credit_on(documents, open))
}

pub spec fn is_spread_over(settlement: Settlement, documents: [DocumentId], open: [Euros]) -> Bool {
  (every allocation in settlement.allocations { documents.has(allocation.document) })
    and pays_in_order(settlement, documents, open)
    and uses_credit_as_needed(settlement, documents, open)
    and if total(documents, open) == settlement.paid { pays_exactly(settlement, documents, open) }
}

pub type Ledger {
  pub readonly listed: List<Euros>,
  pub readonly open: List<Euros>,
  pub readonly settlements: List<Settlement>,
}
  claim @open.size == @listed.size
  claim every id in 0..@listed.size { @open[id] == @listed[id] - received(@settlements, id) }
  // No invoice is overpaid, and no credit note is used for more than it's worth.
  claim every id in 0..@listed.size { is_within(@open[id], @listed[id]) }

pub fn Ledger.new(listed: [Euros]) -> Ledger {
  claim result.listed == listed and result.settlements.is_empty()

  Ledger { listed, open: listed, settlements: [] }
}

// Pays the invoices among `documents` in the order given, as far as the money goes. The credit
// notes among them are used only for what the payment leaves uncovered.
pub fn Ledger.settle(edit self, paid: Euros, documents: [DocumentId]) {
  require paid >= 0
  proved require is_distinct(documents)
  claim @listed == old @listed
  claim @settlements.size == (old @settlements).size + 1
  claim @settlements[..@settlements.size - 1] == old @settlements
  claim @settlements[@settlements.size - 1].paid == paid
  claim every allocation in @settlements[@settlements.size - 1].allocations {
    documents.has(allocation.document)
  }

  claim is_spread_over(@settlements[@settlements.size - 1], documents, old @open)
  claim if paid <= total(documents, old @open) {
    @settlements[@settlements.size - 1].unassigned == 0
  }

  @settlements.push(spread(edit @open, paid, documents))
}

// Makes just these allocations. The caller has to refuse any that the payment or a document can't
// cover.
pub fn Ledger.allocate(edit self, paid: Euros, allocations: [Allocation]) {
  require 0 <= allocations.sum(allocation => allocation.amount) <= paid
  claim @listed == old @listed
  claim @settlements.size == (old @settlements).size + 1
  claim @settlements[..@settlements.size - 1] == old @settlements
  claim @settlements[@settlements.size - 1].paid == paid
  claim @settlements[@settlements.size - 1].allocations == allocations

  take_off(edit @open, allocations)
  unassigned = paid - allocations.sum(allocation => allocation.amount)
  @settlements.push(Settlement { paid, allocations, unassigned })
}

fn take_off(edit open: List<Euros>, allocations: [Allocation]) {
  claim open.size == (old open).size
  claim every id in 0..open.size { open[id] == (old open)[id] - share(allocations, id) }
  claim every id in 0..open.size { is_within(open[id], (old open)[id]) }

  for allocation in allocations {
    edit left = open[allocation.document]
    if not min(left, 0) <= allocation.amount <= max(left, 0) { panic("the document has that open") }
    left -= allocation.amount
  }
}

fn spread(edit open: List<Euros>, paid: Euros, documents: [DocumentId]) -> Settlement {
  require paid >= 0
  proved require is_distinct(documents)
  claim result.paid == paid and open.size == (old open).size
  claim every id in 0..open.size { open[id] == (old open)[id] - share(result.allocations, id) }
  claim every id in 0..open.size { is_within(open[id], (old open)[id]) }
  claim every allocation in result.allocations { documents.has(allocation.document) }
  claim is_spread_over(result, documents, old open)

  due = documents.sum(id => max(open[id], 0))
  prove due == owed(documents, old open)
  var allocations = List<Allocation>(), available = paid
  for at, document in documents {
    invariant every id in 0..open.size { is_within(open[id], (old open)[id]) }
    invariant every id in 0..open.size {
      if (old open)[id] >= 0 { open[id] == (old open)[id] }
    }

    invariant available == paid + credit_used(allocations)
    invariant every later in at..documents.size {
      open_on(open, documents[later]) == open_on(old open, documents[later])
    }

    invariant available == paid + min(max(due - paid, 0), credit_on(documents[..at], old open))

    invariant if paid + credit_on(documents[..at], old open) <= due {
      every done in 0..at { open_on(open, documents[done]) >= 0 }
    }

    credit = min(-open[document], due - available)
    if credit <= 0 { continue }
    allocations.push(Allocation { document, amount: -credit })
    open[document] += credit
    available += credit
  }

  spec funds = available
  spec credited = open
  for at, document in documents {
    invariant every id in 0..open.size { is_within(open[id], credited[id]) }

    invariant every later in at..documents.size {
      open_on(open, documents[later]) == open_on(credited, documents[later])
    }

    invariant available == max(funds - owed(documents[..at], old open), 0)

    invariant if funds >= owed(documents[..at], old open) {
      every done in 0..at { open_on(open, documents[done]) <= 0 }
    }

    invariant every done in 0..at {
      if open_on(open, documents[done]) > 0 {
        available == 0 and every later in done + 1..documents.size {
          open_on(open, documents[later]) == open_on(credited, documents[later])
        }
      }
    }

    amount = min(open[document], available)
    if amount <= 0 { continue }
    allocations.push(Allocation { document, amount })
    open[document] -= amount
    available -= amount
  }

  prove total(documents, old open) == due - credit_on(documents, old open)
  Settlement { paid, allocations, unassigned: available }
}
