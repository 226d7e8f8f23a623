// The rules for where one payment goes, as claims use them. None of this runs. In each, `open` is
// what's open on the documents when that payment's turn comes.
import ./combinations { Combination, adds_up }
import ./documents { Document }
import ./ledger { DocumentId, Settlement, pays_exactly }
import ./money { Euros }
import ./plans { Payment }

// A small combination of the payer's own documents, issued by the day of the payment, adds up to
// it.
pub spec fn fits(
  ids: [DocumentId],
  payment: Payment,
  documents: [Document],
  open: [Euros],
) -> Bool {
  adds_up(ids, open, payment.amount) and every id in ids {
    documents.get(id) is some(document)
      and payment.payer == document.customer
      and document.date <= payment.date
  }
}

pub spec fn is_only_fit(
  ids: [DocumentId],
  payment: Payment,
  documents: [Document],
  open: [Euros],
) -> Bool {
  fits(ids, payment, documents, open) and every rival: Combination {
    if fits(rival, payment, documents, open) { rival == ids }
  }
}
