// The rules for where one payment goes, as claims use them. None of this runs. In each, `open` is
// what's open on the documents when that payment's turn comes.
import ./combinations { Combination, adds_up }
import ./documents { Document }
import ./ledger { DocumentId, Settlement, pays_exactly }
import ./money { Euros }
import ./plans { Payment }

// A small combination of the payer's own documents, issued by the day of the payment, adds up to
// it.
pub spec fn fits(
  ids: [DocumentId],
  payment: Payment,
  documents: [Document],
  open: [Euros],
) -> Bool {
  adds_up(ids, open, payment.amount) and every id in ids {
    documents.get(id) is some(document)
      and payment.payer == document.customer
      and document.date <= payment.date
  }
}

pub spec fn is_only_fit(
  ids: [DocumentId],
  payment: Payment,
  documents: [Document],
  open: [Euros],
) -> Bool {
  fits(ids, payment, documents, open) and every rival: Combination {
    if fits(rival, payment, documents, open) { rival == ids }
  }
}

// The payment settles the only combination that fits, unless some of that is `reserved`. If there's
// no such combination, it pays nothing.
pub spec fn is_matched_by_amount(
  settlement: Settlement,
  payment: Payment,
  documents: [Document],
  open: [Euros],
  reserved: [DocumentId],
) -> Bool {
  (every ids: Combination {
    if is_only_fit(ids, payment, documents, open) and is_free(ids, reserved) {
      pays_exactly(settlement, ids, open)
    }
  })
    and if not settlement.allocations.is_empty() {
      any ids: Combination {
        is_only_fit(ids, payment, documents, open) and is_free(ids, reserved)
      }
    }
}

spec fn is_free(ids: [DocumentId], reserved: [DocumentId]) -> Bool {
  every id in ids { not reserved.has(id) }
}

// The documents that a payment's numbers stand for, or could.
pub spec fn mentioned(payment: Payment) -> [DocumentId] {
  payment.references.documents + payment.references.unresolved.flat_map(number => number.candidates)
}

// What's mentioned by the payments that were settled with money left unassigned.
pub spec fn reserved_by(payments: [Payment], settlements: [Settlement]) -> [DocumentId] {
  last = settlements.last() else return []
  before = reserved_by(payments, settlements[..settlements.size - 1])
  payment = payments.get(settlements.size - 1) else return before
  if last.unassigned > 0 { before + mentioned(payment) } else { before }
}
