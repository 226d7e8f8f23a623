// What's still open on each invoice and credit note, and where each payment went. This is the only
// module that moves money, so its claims hold however the documents were chosen.
import ./money { Euros }

// A position in the list of invoices and credit notes.
pub type DocumentId = Size

// The amount is negative for a credit note.
pub data Allocation { document: DocumentId, amount: Euros }

pub type Settlement {
  pub readonly paid: Euros,
  pub readonly allocations: List<Allocation>,
  pub readonly unassigned: Euros,
}
  // Every cent of the payment is accounted for, and no more is handed out than came in.
  claim @allocations.sum(allocation => allocation.amount) + @unassigned == @paid
  claim @unassigned >= 0

spec fn share(allocations: [Allocation], document: Int) -> Euros {
  allocations.sum(allocation => if allocation.document == document { allocation.amount } else { 0 })
}

pub spec fn received(settlements: [Settlement], document: Int) -> Euros {
  settlements.sum(settlement => share(settlement.allocations, document))
}

pub spec fn is_within(part: Euros, whole: Euros) -> Bool {
  0 <= part <= whole or whole <= part <= 0
}

pub type Ledger {
  pub readonly listed: List<Euros>,
  pub readonly open: List<Euros>,
  pub readonly settlements: List<Settlement>,
}
  claim @open.size == @listed.size
  claim every id in 0..@listed.size { @open[id] == @listed[id] - received(@settlements, id) }
  // No invoice is overpaid, and no credit note is used for more than it's worth.
  claim every id in 0..@listed.size { is_within(@open[id], @listed[id]) }

pub fn Ledger.new(listed: [Euros]) -> Ledger {
  claim result.listed == listed and result.settlements.is_empty()

  Ledger { listed, open: listed, settlements: [] }
}

// Pays the invoices among `documents` in the order given, as far as the money goes. The credit
// notes among them are used only for what the payment leaves uncovered.
pub fn Ledger.settle(edit self, paid: Euros, documents: [DocumentId]) {
  require paid >= 0
  claim @listed == old @listed
  claim @settlements.size == (old @settlements).size + 1
  claim @settlements[..@settlements.size - 1] == old @settlements
  claim @settlements[@settlements.size - 1].paid == paid
  claim every allocation in @settlements[@settlements.size - 1].allocations {
    documents.has(allocation.document)
  }

  @settlements.push(spread(edit @open, paid, documents))
}

fn spread(edit open: List<Euros>, paid: Euros, documents: [DocumentId]) -> Settlement {
  require paid >= 0
  claim result.paid == paid and open.size == (old open).size
  claim every id in 0..open.size { open[id] == (old open)[id] - share(result.allocations, id) }
  claim every id in 0..open.size { is_within(open[id], (old open)[id]) }
  claim every allocation in result.allocations { documents.has(allocation.document) }

  owed = documents.sum(id => max(open[id], 0))
  var allocations = List<Allocation>(), available = paid
  for document in documents {
    credit = min(-open[document], owed - available)
    if credit <= 0 { continue }
    allocations.push(Allocation { document, amount: -credit })
    open[document] += credit
    available += credit
  }

  for document in documents {
    amount = min(open[document], available)
    if amount <= 0 { continue }
    allocations.push(Allocation { document, amount })
    open[document] -= amount
    available -= amount
  }

  Settlement { paid, allocations, unassigned: available }
}
