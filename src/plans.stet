// Decides which documents one payment goes to, and what a person should know about that choice.
part proofs/choices

import time
import ./combinations {
  Combination, Fit, adds_up, comes_to, is_sought, is_among, is_ascending, part_totals,
}
import ./documents { CustomerId, Document }
import ./fees
import ./ledger {
  Allocation, DocumentId, Settlement, is_distinct, is_spread_over, open_on, pays_exactly, total,
}
import ./money { Euros }
import ./months { Months }
import ./references { References, Unresolved }
import ./rules {
  fits, has_months, is_best_fit, is_choice, is_only_choice, is_only_fit, is_rest_of,
  is_shared_among, is_matched_by_reference, is_oldest_first, is_one_customers,
}

// Among this many documents, every choice is a few of them or all but a few.
const max_fully_searched = 2 * combinations.max_size + 1

const max_suggestions = 3

pub data Payment {
  position: Size,  // among the entries of all the statements
  date: time.Date,
  amount: Euros,
  payer: CustomerId?,
  references: References,
  months: Months = [],                 // those that its message names, if it's matched by amount
  may_be_returned: Bool = false,       // whether a later reversal could be of this payment
  decision: List<Allocation>? = none,  // the bookkeeper's, which outranks all of the above
} where amount > 0

// What a payment is matched by. Payments take their turns in this order.
pub type Basis = decision | reference | amount

pub fn Payment.basis(self) -> Basis {
  if @decision is not none { return :decision }
  if @references.is_empty() { :amount } else { :reference }
}

pub type Doubt =
  | left_by_decision
  | may_be_returned
  | unresolved(Unresolved)
  | already_settled(List<DocumentId>)
  | several_customers(List<DocumentId>)
  | other_customer(CustomerId)  // the stated documents are this customer's, who isn't the payer
  | only_credit_notes
  | left_out(List<DocumentId>)      // stated, but the others add up to the payment without them
  | too_many_stated                 // to be sure that no choice of them fits
  | different_total(Euros)          // what's open on the stated documents
  | inferred_number                 // and the amount doesn't confirm it
  | amount_matches(DocumentId)      // not stated, and open for just what was paid
  | difference_matches(DocumentId)  // not stated, and would make up the difference
  | tie(Combination, Combination)
  | stated_elsewhere(List<DocumentId>)  // they fit, but an unassigned payment states one of them
  | no_combination
  | unknown_payer(List<DocumentId>)       // a few invoices of the same amount
  | short_serial(DocumentId, DocumentId)  // what's stated, and another customer's for the amount

// With no documents, the whole payment stays unassigned.
pub data Plan { documents: List<DocumentId> = [], doubts: List<Doubt> = [] }

// The documents, and what's open on them at the moment.
pub data Books {
  documents: [Document],
  open: [Euros],
  by_customer: [List<DocumentId>],
  with_amount: read Map<Euros, List<DocumentId>>,  // the documents that are listed for each amount
}

// Each customer's group has all of that customer's documents, once each, and no others.
pub spec fn is_grouped(groups: [List<DocumentId>], documents: [Document]) -> Bool {
  (every id, document in documents {
    groups.get(document.customer) is some(group) and group.has(id)
  })
    and every customer, group in groups {
      is_distinct(group) and every id in group { documents.get(id)?.customer == customer }
    }
}

// Whether this is what the ledger makes of the plan.
pub spec fn Plan.leads_to(self, settlement: Settlement, payment: Payment, open: [Euros]) -> Bool {
  settlement.paid == payment.amount and is_spread_over(settlement, @documents, open)
}

// The plan has a doubt, unless its invoices take the whole payment.
pub spec fn Plan.explains_remainder(self, payment: Payment, open: [Euros]) -> Bool {
  not @doubts.is_empty() or payment.amount <= total(@documents, open)
}

// The plan for a payment that the bookkeeper hasn't decided.
pub fn choose(books: Books, payment: Payment, reserved: Set<DocumentId>) -> Plan {
  proved require is_distinct(payment.references.documents)
  proved require is_grouped(books.by_customer, books.documents)

  var plan = if payment.may_be_returned {
    Plan { doubts: [:may_be_returned] }
  } else if not payment.references.is_empty() {
    by_reference(books, payment)
  } else if payment.payer is some(payer) {
    by_amount(books, payment, payer, reserved)
  } else {
    Plan { doubts: [:unknown_payer(suggestions(books, payment.amount))] }
  }

  if short_serial_doubt(books, payment) is some(doubt) { plan.doubts.push(doubt) }
  plan
}

// The first few invoices for just this amount that are still wholly unpaid.
fn suggestions(books: Books, amount: Euros) -> List<DocumentId> {
  var unpaid = List<DocumentId>()
  for id in (books.with_amount.get(amount) else return unpaid) {
    if books.open[id] == amount { unpaid.push(id) }
    if unpaid.size == max_suggestions { break }
  }

  unpaid
}

// An unknown payer's "FACTURA 12/2026" may be for December, and the amount doesn't confirm invoice
// 12 if another customer was billed the same.
fn short_serial_doubt(books: Books, payment: Payment) -> Doubt? {
  if payment.payer is not none { return none }
  documents = books.documents
  [id] = payment.references.documents.filter(id => documents[id].amount >= 0) else return none
  if not payment.references.short_serials.has(id) { return none }

  same_amount = try books.with_amount.get(payment.amount)
  rival = try same_amount.first_where(other => documents[other].customer != documents[id].customer)
  :short_serial(id, rival)
}

// The plan for a payment that states numbers. It never falls back on a matching amount, even if
// none of those numbers is open, since the payer may be paying an old invoice twice.
fn by_reference(books: Books, payment: Payment) -> Plan {
  proved require is_distinct(payment.references.documents)
  claim is_distinct(result.documents)
  claim every id in result.documents { payment.references.documents.has(id) }
  claim every id in result.documents {
    books.documents.get(id)?.customer == books.documents.get(result.documents[0])?.customer
  }

  claim every settlement: Settlement {
    if result.leads_to(settlement, payment, books.open) {
      is_matched_by_reference(settlement, payment, books.documents, books.open)
    }
  }

  claim if not payment.references.is_empty() { result.explains_remainder(payment, books.open) }

  stated = payment.references.documents
  var doubts = payment.references.unresolved.map(unresolved => Doubt.unresolved(unresolved))
  settled = stated.filter(id => books.open[id] == 0)
  if not settled.is_empty() { doubts.push(:already_settled(settled)) }

  unsettled =
    stated.filter(id => books.open[id] != 0).sorted_by(id => (books.documents[id].date, id))
  prove is_permutation(unsettled, stated.filter(id => open_on(books.open, id) != 0))
  prove is_distinct(unsettled)
  prove is_oldest_first(unsettled, books.documents)
  oldest = unsettled.first() else return Plan { doubts }
  customer = books.documents[oldest].customer
  if unsettled.any(id => books.documents[id].customer != customer) {
    return Plan { doubts: doubts + [:several_customers(unsettled)] }
  }

  if payment.payer is some(payer) and payer != customer { doubts.push(:other_customer(customer)) }
  plan = among_stated(books, payment, unsettled, customer)
  Plan { documents: plan.documents, doubts: doubts + plan.doubts }
}

fn among_stated(
  books: Books,
  payment: Payment,
  stated: [DocumentId],
  customer: CustomerId,
) -> Plan {
  proved require is_distinct(stated)
  claim is_distinct(result.documents)
  claim every id in result.documents { stated.has(id) }

  claim every settlement: Settlement {
    if result.leads_to(settlement, payment, books.open) {
      is_shared_among(settlement, stated, books.open)
    }
  }

  claim result.explains_remainder(payment, books.open)

  if stated.all(id => books.open[id] < 0) { return Plan { doubts: [:only_credit_notes] } }
  due = stated.sum(id => books.open[id])
  prove due == total(stated, books.open)
  if due == payment.amount { return Plan { documents: stated } }

  match choose_among(stated, books.open, payment.amount) {
    :one(chosen) => {
      proof pays_choice(chosen, stated, books.open, payment.amount)
      Plan {
        documents: stated.filter(id => chosen.has(id)),
        doubts: [:left_out(without(stated, chosen))],
      }
    }
    :tie(first, second) => Plan { doubts: [:tie(first, second)] }
    :nothing => {
      doubts = mismatch(books, payment, stated, customer)
      invoiced = stated.sum(id => max(books.open[id], 0))
      if stated.size > max_fully_searched and payment.amount < invoiced {
        Plan { doubts: [Doubt.too_many_stated] + doubts }
      } else {
        Plan { documents: stated, doubts }
      }
    }
  }
}

// The payment may be for a few of the stated documents, or for all but a few.
fn choose_among(stated: [DocumentId], open: [Euros], amount: Euros) -> Fit {
  proved require is_distinct(stated)
  claim (result is :nothing) == every ids: Combination { not is_choice(ids, stated, open, amount) }
  claim if result is :one(chosen) { is_only_choice(chosen, stated, open, amount) }
  claim if result is :tie(_, _) {
    every ids: Combination { not is_only_choice(ids, stated, open, amount) }
  }

  // A choice that keeps all of those few is no rival to them, since it only adds documents that
  // cancel each other.
  few = combinations.find(stated, open, amount)
  excess = stated.sum(id => open[id]) - amount
  omissions = combinations.find(stated, open, excess, few.first())
  all_but_few = omissions.map(omitted => without(stated, omitted).sorted())
  prove every at, ids in all_but_few {
    is_ascending(ids) and is_among(ids, stated) and is_rest_of(ids, omissions[at], stated)
  }

  proof decides(stated, open, amount, few, omissions, all_but_few)
  Fit.of(few + all_but_few)
}

// An installment of one clearly stated invoice isn't doubtful, unless another document explains it.
fn mismatch(
  books: Books,
  payment: Payment,
  stated: [DocumentId],
  customer: CustomerId,
) -> List<Doubt> {
  due = stated.sum(id => books.open[id])
  var hints = List<Doubt>()
  if books.unstated_with(customer, stated, payment.amount) is some(id) {
    hints.push(:amount_matches(id))
  }

  if books.unstated_with(customer, stated, payment.amount - due) is some(id) {
    hints.push(:difference_matches(id))
  }

  is_installment = stated.size == 1 and payment.amount < due
  if is_installment and payment.references.is_inferred { hints.push(:inferred_number) }
  if is_installment and hints.is_empty() { return [] }
  [Doubt.different_total(due)] + hints
}

fn Books.unstated_with(
  self,
  customer: CustomerId,
  stated: [DocumentId],
  open: Euros,
) -> DocumentId? {
  @by_customer[customer].first_where(id => @open[id] == open and not stated.has(id))
}

fn without(ids: [DocumentId], omitted: [DocumentId]) -> List<DocumentId> {
  ids.filter(id => not omitted.has(id))
}

// The plan for a known customer's payment that states no number. The `reserved` documents are
// stated by payments that are still unassigned. They stay in the search, so that they can't hide a
// tie.
fn by_amount(books: Books, payment: Payment, payer: CustomerId, reserved: Set<DocumentId>) -> Plan {
  proved require is_grouped(books.by_customer, books.documents) and payment.payer == payer
  claim result.explains_remainder(payment, books.open)
  claim every id in result.documents { books.by_customer[payer].has(id) }
  claim if not result.documents.is_empty() {
    is_best_fit(result.documents, payment, books.documents, books.open)
      and every id in result.documents { not reserved.has(id) }
  }

  claim every ids: Combination {
    if is_best_fit(ids, payment, books.documents, books.open)
        and every id in ids { not reserved.has(id) } {
      result.documents == ids
    }
  }

  candidates = books.by_customer[payer].filter(
    id => books.open[id] != 0 and books.documents[id].date <= payment.date
  )

  prove every ids: Combination {
    fits(ids, payment, books.documents, books.open)
      == (is_among(ids, candidates) and adds_up(ids, books.open, payment.amount))
  }

  found = combinations.find(candidates, books.open, payment.amount)
  fit = Fit.of(found)

  // The search stops only at two different combinations, so a single one has no rival.
  prove if fit is :one(chosen) {
    found.size == 1 and is_only_fit(chosen, payment, books.documents, books.open)
  } by {
    prove if found.size >= 2 { found[0] != found[1] }
  }

  match by_months(books, payment, candidates, fit) {
    :one(chosen) if chosen.any(id => reserved.has(id)) => Plan {
      doubts: [:stated_elsewhere(chosen)],
    }
    :one(chosen) => Plan { documents: chosen }
    :tie(first, second) => Plan { doubts: [:tie(first, second)] }
    :nothing => Plan { doubts: [:no_combination] }
  }
}

// The months that a message names settle a tie, if just one combination has them.
fn by_months(books: Books, payment: Payment, candidates: [DocumentId], take fit: Fit) -> Fit {
  proved require is_distinct(candidates)

  if fit is not :tie(_, _) { return fit }
  chosen = fees.find(candidates, books.documents, books.open, payment.amount, payment.months)
  :one(chosen else return fit)
}
