// Matches all the payments of a run, in an order that lets decisions go first, and then stated
// numbers.
part harms, proofs/rivals

import ./combinations { Combination, adds_up, comes_to, is_among, is_ascending, part_totals }
import ./documents { Document, OpenItems }
import ./ledger {
  DocumentId, Ledger, Settlement, clears, is_distinct, open_after, open_on, pays_exactly, share,
  total,
}
import ./money { Euros }
import ./plans { Books, Doubt, Payment }
import ./rules {
  fits, has_months, is_choice, is_decided, is_only_choice, is_rest_of, is_shared_among,
  is_matched_by_amount, is_matched_by_reference, mentioned, reserved_by,
}

// The payments, their doubts and the ledger's settlements are in the same order.
pub type Matching {
  pub readonly payments: List<Payment>,
  pub readonly doubts: List<List<Doubt>>,
  pub readonly ledger: Ledger,
}
  claim @ledger.settlements.size == @payments.size
  claim every at, payment in @payments { @ledger.settlements[at].paid == payment.amount }
  // There's a reason for any money that's left unassigned.
  claim @doubts.size == @payments.size
  claim every at, settlement in @ledger.settlements {
    if settlement.unassigned > 0 { not @doubts[at].is_empty() }
  }

// Indexes into `payments`, in the order that the statements have them.
pub fn Matching.in_statement_order(self) -> List<Int> {
  claim is_permutation(result, range_list(0, @payments.size))

  List.filled_by(@payments.size, at => at).sorted_by(at => @payments[at].position)
}

spec fn states_numbers(payment: Payment) -> Bool {
  payment.references.documents.size + payment.references.unresolved.size > 0
}

spec fn are_stated_once(payments: [Payment]) -> Bool {
  every payment in payments { is_distinct(payment.references.documents) }
}

// Decided payments go first, and then those that state numbers.
spec fn rank(payment: Payment) -> Int {
  if is_decided(payment) { 0 } else if states_numbers(payment) { 1 } else { 2 }
}

spec fn are_ranked(payments: [Payment]) -> Bool {
  every later, payment in payments {
    every earlier in 0..later { rank(payments[earlier]) <= rank(payment) }
  }
}

spec fn keeps_to_references(payment: Payment, settlement: Settlement) -> Bool {
  if states_numbers(payment) {
    every allocation in settlement.allocations {
      payment.references.documents.has(allocation.document)
    }
  }
}

spec fn has_one_customer(items: OpenItems, settlement: Settlement) -> Bool {
  every one in settlement.allocations {
    every other in settlement.allocations {
      items.documents.get(one.document)?.customer == items.documents.get(other.document)?.customer
    }
  }
}

// Whether the payment whose turn comes after the `earlier` settlements got what the rules give it.
spec fn follows_rules(
  documents: [Document],
  payments: [Payment],
  earlier: [Settlement],
  settlement: Settlement,
) -> Bool {
  opaque
  payment = payments.get(earlier.size) else return false
  open = open_after(documents.map(document => document.amount), earlier)
  if payment.decision is some(allocations) {
    settlement.allocations == allocations and settlement.unassigned <= payment.amount
  } else if payment.may_be_returned {
    settlement.allocations.is_empty()
  } else if states_numbers(payment) {
    is_matched_by_reference(settlement, payment, documents, open)
  } else {
    is_matched_by_amount(settlement, payment, documents, open, reserved_by(payments, earlier))
  }
}

// Each payment goes where the rules say, given what the earlier ones left open.
spec fn Matching.keeps_rules(self, documents: [Document]) -> Bool {
  @ledger.listed == documents.map(document => document.amount)
    and (every at, settlement in @ledger.settlements {
      follows_rules(documents, @payments, @ledger.settlements[..at], settlement)
    })
    and are_ranked(@payments)
    and are_stated_once(@payments)
}

pub fn match_all(items: OpenItems, received: [Payment]) -> Matching {
  proved require are_stated_once(received)

  // The ledger's claims are about these very documents and payments, each taken once.
  claim result.ledger.listed.size == items.documents.size
  claim every id, document in items.documents { result.ledger.listed[id] == document.amount }
  claim is_permutation(result.payments, received)

  // A decided payment gets just its decision, and is doubtful just when that leaves money over.
  claim every at, payment in result.payments {
    if payment.decision is some(allocations) {
      result.ledger.settlements[at].allocations == allocations
        and result.doubts[at].is_empty() == (result.ledger.settlements[at].unassigned == 0)
    }
  }

  // Any other that states numbers goes to nothing else, and comes before any that states none.
  claim every at, payment in result.payments {
    is_decided(payment) or keeps_to_references(payment, result.ledger.settlements[at])
  }

  claim are_ranked(result.payments)

  // Within each of the three kinds, they're settled by date.
  claim every later, payment in result.payments {
    every earlier in result.payments[..later] {
      if rank(earlier) == rank(payment) { earlier.date <= payment.date }
    }
  }

  // Only a decision spreads a payment over two customers.
  claim every at, settlement in result.ledger.settlements {
    is_decided(result.payments[at]) or has_one_customer(items, settlement)
  }

  claim result.keeps_rules(items.documents)

  payments = received.sorted_by(payment => (Int(payment.basis()), payment.date))
  groups = Groups { by_customer: group_by_customer(items), with_amount: group_by_amount(items) }
  var ledger = Ledger(items.documents.map(document => document.amount))
  var doubts = List<List<Doubt>>(), reserved = Set<DocumentId>()
  for at, payment in payments {
    // Each turn so far kept the rules, which is what most of the claims above rest on.
    invariant every done, settlement in ledger.settlements {
      follows_rules(items.documents, payments, ledger.settlements[..done], settlement)
    }

    invariant every id: DocumentId {
      reserved.has(id) == reserved_by(payments, ledger.settlements).has(id)
    }

    doubts.push(take_turn(edit ledger, items, groups, payments, at, reserved))
    if payment.decision is none and ledger.settlements[at].unassigned > 0 {
      reserve(edit reserved, payment)
    }
  }

  Matching { payments, doubts, ledger }
}

// Settles the payment at `at`, by its decision or else by a plan, and returns its doubts.
fn take_turn(
  edit ledger: Ledger,
  items: OpenItems,
  groups: Groups,
  payments: [Payment],
  at: Size,
  reserved: Set<DocumentId>,
) -> List<Doubt> {
  spec earlier = (old ledger).settlements

  proved require ledger.settlements.size == at < payments.size and are_stated_once(payments)
  proved require ledger.listed == items.documents.map(document => document.amount)
  proved require plans.is_grouped(groups.by_customer, items.documents)
  proved require every id: DocumentId {
    reserved.has(id) == reserved_by(payments, ledger.settlements).has(id)
  }

  // It adds one settlement, which keeps the rules.
  claim ledger.listed == old ledger.listed
  claim ledger.settlements.size == at + 1 and ledger.settlements[..at] == earlier
  claim ledger.settlements[at].paid == payments[at].amount
  claim follows_rules(items.documents, payments, earlier, ledger.settlements[at])
  claim is_decided(payments[at])
    or (keeps_to_references(payments[at], ledger.settlements[at])
      and has_one_customer(items, ledger.settlements[at]))

  // Money that's left over has a reason, and a decision has no other doubt.
  claim if ledger.settlements[at].unassigned > 0 { not result.is_empty() }
  claim if is_decided(payments[at]) and ledger.settlements[at].unassigned == 0 { result.is_empty() }

  payment = payments[at]
  if payment.decision is some(allocations) {
    // allow(slow-guard): It adds up just this decision, which the ledger goes through anyway.
    ledger.allocate(payment.amount, allocations)
    return if ledger.settlements[at].unassigned > 0 { [:left_by_decision] } else { [] }
  }

  books = Books {
    documents: items.documents,
    open: ledger.open,
    by_customer: groups.by_customer,
    with_amount: groups.with_amount,
  }

  plan = plans.choose(books, payment, reserved)
  ledger.settle(payment.amount, plan.documents)
  plan.doubts
}

// What a payment with money left over states is kept from those that are matched by amount.
fn reserve(edit reserved: Set<DocumentId>, payment: Payment) {
  claim every id: DocumentId {
    reserved.has(id) == ((old reserved).has(id) or mentioned(payment).has(id))
  }

  reserved.extend(payment.references.documents)
  for unresolved in payment.references.unresolved { reserved.extend(unresolved.candidates) }
}

// The documents' ids, grouped once for the whole run.
data Groups { by_customer: List<List<DocumentId>>, with_amount: Map<Euros, List<DocumentId>> }

fn group_by_customer(items: OpenItems) -> List<List<DocumentId>> {
  claim plans.is_grouped(result, items.documents)

  var groups = List.filled(items.customers.size, List<DocumentId>())
  for id, document in items.documents { groups[document.customer].push(id) }
  groups
}

fn group_by_amount(items: OpenItems) -> Map<Euros, List<DocumentId>> {
  var groups = Map<Euros, List<DocumentId>>()
  for id, document in items.documents { groups.get_or_insert(document.amount, []).push(id) }
  groups
}
