// The rules for where one payment goes, as claims use them. None of this runs. In each, `open` is
// what's open on the documents when that payment's turn comes.
import ./combinations { Combination, adds_up, comes_to, is_among, is_ascending, overlaps }
import ./documents { Document }
import ./ledger { DocumentId, Settlement, is_spread_over, open_on, owed, pays_exactly, total }
import ./money { Euros }
import ./months { Month }
import ./plans { Payment }

pub spec fn is_decided(payment: Payment) -> Bool { payment.decision is not none }

// A small combination of the payer's own documents, issued by the day of the payment, adds up to
// it.
pub spec fn fits(
  ids: [DocumentId],
  payment: Payment,
  documents: [Document],
  open: [Euros],
) -> Bool {
  adds_up(ids, open, payment.amount) and every id in ids {
    documents.get(id) is some(document)
      and payment.payer == document.customer
      and document.date <= payment.date
  }
}

pub spec fn is_only_fit(
  ids: [DocumentId],
  payment: Payment,
  documents: [Document],
  open: [Euros],
) -> Bool {
  fits(ids, payment, documents, open) and every rival: Combination {
    if fits(rival, payment, documents, open) { rival == ids }
  }
}

pub spec fn is_issued_in(id: DocumentId, month: Month, documents: [Document]) -> Bool {
  documents.get(id) is some(document)
    and document.date.month == month.number
    and if month.year is some(year) { document.date.year == year }
}

// They're one invoice issued in each of the months, and no other document.
pub spec fn has_months(
  ids: [DocumentId],
  months: [Month],
  documents: [Document],
  open: [Euros],
) -> Bool {
  (every id in ids {
    open_on(open, id) > 0 and any month in months { is_issued_in(id, month, documents) }
  })
    and every month in months {
      any id in ids {
        is_issued_in(id, month, documents) and every other in ids {
          if is_issued_in(other, month, documents) { other == id }
        }
      }
    }
}

// It's the only combination that fits, or the only one that has the months that the payment names.
pub spec fn is_best_fit(
  ids: [DocumentId],
  payment: Payment,
  documents: [Document],
  open: [Euros],
) -> Bool {
  is_only_fit(ids, payment, documents, open)
    or (fits(ids, payment, documents, open)
      and has_months(ids, payment.months, documents, open)
      and every rival: Combination {
        if fits(rival, payment, documents, open)
            and has_months(rival, payment.months, documents, open) {
          rival == ids
        }
      })
}

// The payment settles the combination that fits best, unless some of that is `reserved`. If there's
// no such combination, it pays nothing.
pub spec fn is_matched_by_amount(
  settlement: Settlement,
  payment: Payment,
  documents: [Document],
  open: [Euros],
  reserved: [DocumentId],
) -> Bool {
  (every ids: Combination {
    if is_best_fit(ids, payment, documents, open) and is_free(ids, reserved) {
      pays_exactly(settlement, ids, open)
    }
  })
    and if not settlement.allocations.is_empty() {
      any ids: Combination {
        is_best_fit(ids, payment, documents, open) and is_free(ids, reserved)
      }
    }
}

spec fn is_free(ids: [DocumentId], reserved: [DocumentId]) -> Bool {
  every id in ids { not reserved.has(id) }
}

// The documents that a payment's numbers stand for, or could.
pub spec fn mentioned(payment: Payment) -> [DocumentId] {
  payment.references.documents + payment.references.unresolved.flat_map(number => number.candidates)
}

// What's mentioned by the undecided payments that were settled with money left unassigned.
pub spec fn reserved_by(payments: [Payment], settlements: [Settlement]) -> [DocumentId] {
  last = settlements.last() else return []
  before = reserved_by(payments, settlements[..settlements.size - 1])
  payment = payments.get(settlements.size - 1) else return before
  if last.unassigned > 0 and not is_decided(payment) { before + mentioned(payment) } else { before }
}

pub spec fn is_one_customers(ids: [DocumentId], documents: [Document]) -> Bool {
  every one in ids {
    every other in ids {
      documents.get(one)?.customer == documents.get(other)?.customer
    }
  }
}

// By date, and then as they're listed.
pub spec fn is_oldest_first(ids: [DocumentId], documents: [Document]) -> Bool {
  every later in 0..ids.size {
    every earlier in 0..later {
      documents.get(ids[earlier]) is some(one)
        and documents.get(ids[later]) is some(other)
        and (one.date < other.date or (one.date == other.date and ids[earlier] < ids[later]))
    }
  }
}

pub spec fn is_rest_of(ids: [DocumentId], omitted: [DocumentId], stated: [DocumentId]) -> Bool {
  is_among(omitted, stated) and every id in stated { ids.has(id) != omitted.has(id) }
}

// The amount is exactly that of these stated documents, which are a few of them or all but a few.
pub spec fn is_choice(
  ids: [DocumentId],
  stated: [DocumentId],
  open: [Euros],
  amount: Euros,
) -> Bool {
  is_ascending(ids)
    and is_among(ids, stated)
    and (adds_up(ids, open, amount) or any omitted: Combination {
      is_rest_of(ids, omitted, stated) and adds_up(omitted, open, total(stated, open) - amount)
    })
}

// Any other choice has all of this one, and so only adds documents that cancel each other. A small
// one also mustn't be among the few that could be left out, even with documents that cancel it.
pub spec fn is_only_choice(
  ids: [DocumentId],
  stated: [DocumentId],
  open: [Euros],
  amount: Euros,
) -> Bool {
  is_choice(ids, stated, open, amount)
    and (every other: Combination {
      if is_choice(other, stated, open, amount) { is_among(ids, other) }
    })
    and if adds_up(ids, open, amount) {
      every omitted: Combination {
        if is_among(omitted, stated) and comes_to(omitted, open, total(stated, open) - amount) {
          not overlaps(omitted, ids)
        }
      }
    }
}

// How a payment is shared among one customer's stated documents, which are oldest first.
pub spec fn is_shared_among(settlement: Settlement, stated: [DocumentId], open: [Euros]) -> Bool {
  amount = settlement.paid
  if every id in stated { open_on(open, id) < 0 } { return settlement.allocations.is_empty() }
  if total(stated, open) == amount { return pays_exactly(settlement, stated, open) }
  if every ids: Combination { not is_choice(ids, stated, open, amount) } {
    if stated.size >= 10 and amount < owed(stated, open) {
      return settlement.allocations.is_empty()
    }

    return is_spread_over(settlement, stated, open)
  }

  if every ids: Combination { not is_only_choice(ids, stated, open, amount) } {
    return settlement.allocations.is_empty()
  }

  any ids: Combination {
    is_only_choice(ids, stated, open, amount) and pays_exactly(settlement, ids, open)
  }
}

// The payment is shared among the open documents that it states, if they're all one customer's.
pub spec fn is_matched_by_reference(
  settlement: Settlement,
  payment: Payment,
  documents: [Document],
  open: [Euros],
) -> Bool {
  stated = payment.references.documents.filter(id => open_on(open, id) != 0)
  if not is_one_customers(stated, documents) { return settlement.allocations.is_empty() }
  any in_order: List<DocumentId> {
    is_permutation(in_order, stated)
      and is_oldest_first(in_order, documents)
      and is_shared_among(settlement, in_order, open)
  }
}
