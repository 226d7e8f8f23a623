// What a bookkeeper relies on in a whole run, worded apart from the rules in rules.stet. Each
// holds of any run that `keeps_rules`, which `match_all` claims of its result. The bookkeeper
// may decide a payment otherwise, so most are about the undecided ones.
part of matching

spec fn Matching.open_before(self, at: Size) -> [Euros] {
  open_after(@ledger.listed, @ledger.settlements[..min(at, @ledger.settlements.size)])
}

spec fn is_left_to_amount(payment: Payment) -> Bool {
  not is_decided(payment) and not states_numbers(payment)
}

// All that it went to are invoices of months that the payment names.
spec fn keeps_to_months(
  payment: Payment,
  settlement: Settlement,
  documents: [Document],
  open: [Euros],
) -> Bool {
  every allocation in settlement.allocations {
    open_on(open, allocation.document) > 0
      and documents.get(allocation.document) is some(invoice)
      and any month in payment.months {
        month.number == invoice.date.month
          and (month.year is none or month.year == invoice.date.year)
      }
  }
}

// When two combinations fit a payment that states no number, neither gets a cent, unless its months
// tell one combination from all the others.
pub proof fn no_tie_is_paid(run: Matching, documents: [Document], at: Size) {
  require run.keeps_rules(documents), at < run.payments.size, is_left_to_amount(run.payments[at])

  spec payment = run.payments[at]
  spec open = run.open_before(at)
  spec none_has_months = every ids: Combination {
    not (fits(ids, payment, documents, open) and has_months(ids, payment.months, documents, open))
  }

  claim every one: Combination {
    every other: Combination {
      if one != other
          and fits(one, payment, documents, open)
          and fits(other, payment, documents, open)
          and (payment.months.is_empty()
            or none_has_months
            or (has_months(one, payment.months, documents, open)
              and has_months(other, payment.months, documents, open))) {
        run.ledger.settlements[at].allocations.is_empty()
      }
    }
  }
}

// The same without the rule about documents that cancel each other: any few of the payer's that
// come to the amount include all that it paid, unless it paid only invoices of the months it names.
pub proof fn no_fit_is_passed_over(
  run: Matching,
  documents: [Document],
  at: Size,
  few: Combination,
) {
  require run.keeps_rules(documents), at < run.payments.size, is_left_to_amount(run.payments[at])

  spec payment = run.payments[at]

  require comes_to(few, run.open_before(at), payment.amount)
  require every id in few {
    documents.get(id) is some(document)
      and payment.payer == document.customer
      and document.date <= payment.date
  }

  spec settlement = run.ledger.settlements[at]
  claim (every allocation in settlement.allocations { few.has(allocation.document) })
    or keeps_to_months(payment, settlement, documents, run.open_before(at))

  turn(run, documents, at)
  has_core(few, run.open_before(at), payment.amount)
  prove every core: Combination {
    if is_among(core, few) and adds_up(core, run.open_before(at), payment.amount) {
      fits(core, payment, documents, run.open_before(at))
    }
  }
}

// The payment went to none but these documents, or else it settled them all.
spec fn is_no_rival(ids: [DocumentId], settlement: Settlement, open: [Euros]) -> Bool {
  (every allocation in settlement.allocations { ids.has(allocation.document) })
    or every id in ids { clears(settlement, id, open) }
}

// If a payment is exactly for a few of the documents that it states, or for all but a few, it isn't
// given to a rival of those.
pub proof fn no_stated_fit_is_passed_over(
  run: Matching,
  documents: [Document],
  at: Size,
  few: Combination,
) {
  require run.keeps_rules(documents), at < run.payments.size, not is_decided(run.payments[at])

  spec payment = run.payments[at]
  spec settlement = run.ledger.settlements[at]
  spec open = run.open_before(at)
  spec stated = payment.references.documents.filter(id => open_on(open, id) != 0)

  require is_among(few, stated)

  claim if comes_to(few, open, payment.amount) { is_no_rival(few, settlement, open) }
  claim if comes_to(few, open, total(stated, open) - payment.amount) {
    is_no_rival(stated.filter(id => not few.has(id)), settlement, open)
  }

  turn(run, documents, at)
  prove every in_order: List<DocumentId> {
    if is_permutation(in_order, stated)
        and is_shared_among(settlement, in_order, open)
        and comes_to(few, open, payment.amount) {
      is_no_rival(few, settlement, open)
    }
  } by {
    keeps_within(settlement, in_order, open, few)
  }

  prove every in_order: List<DocumentId> {
    if is_permutation(in_order, stated)
        and is_shared_among(settlement, in_order, open)
        and comes_to(few, open, total(stated, open) - payment.amount) {
      is_no_rival(stated.filter(id => not few.has(id)), settlement, open)
    }
  } by {
    prove total(in_order, open) == total(stated, open)
    prove is_distinct(stated)
    permutation_distinct(in_order, stated, id => id)
    prove is_among(few, in_order)
    keeps_without(settlement, in_order, open, few)
    same_but_for_order(in_order, stated, few, settlement, open)
  }
}

// The payment settles just a few of these documents, or all but a few.
spec fn settles_small_choice(settlement: Settlement, stated: [DocumentId], open: [Euros]) -> Bool {
  any few: Combination {
    few.size <= 4
      and (pays_exactly(settlement, few, open)
        or pays_exactly(settlement, stated.filter(id => not few.has(id)), open))
  }
}

// If some of the stated documents add up to a payment, however many, it doesn't go to the oldest
// and leave others unpaid. It pays nothing, or every invoice, or a choice as in the claim above.
pub proof fn no_fit_is_left_to_age(
  run: Matching,
  documents: [Document],
  at: Size,
  fitting: Combination,
) {
  require run.keeps_rules(documents), at < run.payments.size, not is_decided(run.payments[at])

  spec payment = run.payments[at]
  spec settlement = run.ledger.settlements[at]
  spec open = run.open_before(at)
  spec stated = payment.references.documents.filter(id => open_on(open, id) != 0)

  require is_ascending(fitting), is_among(fitting, stated), total(fitting, open) == payment.amount

  claim settlement.allocations.is_empty()
    or (every id in stated {
      if open_on(open, id) > 0 { clears(settlement, id, open) }
    })
    or settles_small_choice(settlement, stated, open)

  prove every in_order: List<DocumentId> {
    if is_permutation(in_order, stated) and is_shared_among(settlement, in_order, open) {
      settlement.allocations.is_empty()
        or (every id in stated {
          if open_on(open, id) > 0 { clears(settlement, id, open) }
        })
        or settles_small_choice(settlement, stated, open)
    }
  } by {
    prove is_distinct(stated)
    permutation_distinct(in_order, stated, id => id)
    short_list_has_choice(fitting, in_order, open, payment.amount)
    choice_is_small(settlement, in_order, stated, open)
  }
}

// An amount alone pays only the payer's own documents, and none in part or before it's issued.
pub proof fn amounts_stay_with_the_payer(run: Matching, documents: [Document], at: Size) {
  require run.keeps_rules(documents), at < run.payments.size, is_left_to_amount(run.payments[at])

  spec payment = run.payments[at]
  spec settlement = run.ledger.settlements[at]
  claim every allocation in settlement.allocations {
    documents.get(allocation.document) is some(document)
      and payment.payer == document.customer
      and document.date <= payment.date
      and clears(settlement, allocation.document, run.open_before(at))
      and settlement.unassigned == 0
  }

  turn(run, documents, at)
}

// An amount never takes a document from an undecided payment that states it and has money left.
pub proof fn amounts_yield_to_numbers(run: Matching, documents: [Document], at: Size, other: Size) {
  require run.keeps_rules(documents), at < run.payments.size, is_left_to_amount(run.payments[at])
  require other < run.payments.size, run.ledger.settlements[other].unassigned > 0
  require not is_decided(run.payments[other])
  claim every id in run.payments[other].references.documents {
    every allocation in run.ledger.settlements[at].allocations { allocation.document != id }
  } by {
    turn(run, documents, at)
    is_reserved(run.payments, run.ledger.settlements[..at], other, id)
  }
}

// A payment that states one open invoice pays it as far as the money goes, whatever else would fit.
pub proof fn a_stated_invoice_is_paid(
  run: Matching,
  documents: [Document],
  at: Size,
  id: DocumentId,
) {
  require run.keeps_rules(documents), at < run.payments.size, not is_decided(run.payments[at])

  spec payment = run.payments[at]
  spec open = open_on(run.open_before(at), id)

  require payment.references.documents == [id], open > 0, not payment.may_be_returned

  claim share(run.ledger.settlements[at].allocations, id) == min(payment.amount, open)

  shared_by_one(run.ledger.settlements[at], id, run.open_before(at))
}

// A credit note is never turned into unassigned money, and only a decision lets a returned payment
// pay anything.
pub proof fn no_money_is_made_up(run: Matching, documents: [Document], at: Size) {
  require run.keeps_rules(documents), at < run.payments.size

  spec settlement = run.ledger.settlements[at]
  claim settlement.unassigned <= run.payments[at].amount
  claim if run.payments[at].may_be_returned and not is_decided(run.payments[at]) {
    settlement.allocations.is_empty()
  }
}

// No payment that the program matches takes a document before every decision has had its share.
pub proof fn decisions_are_served_first(
  run: Matching,
  documents: [Document],
  at: Size,
  other: Size,
) {
  require run.keeps_rules(documents), at < run.payments.size, not is_decided(run.payments[at])
  require other < run.payments.size, is_decided(run.payments[other])
  claim other < at and run.payments[other].decision == run.ledger.settlements[other].allocations
}

proof fn shared_by_one(settlement: Settlement, id: DocumentId, open: [Euros]) {
  require is_shared_among(settlement, [id], open), open_on(open, id) > 0, settlement.paid > 0
  claim share(settlement.allocations, id) == min(settlement.paid, open_on(open, id))

  if open_on(open, id) != settlement.paid {
    prove every ids: Combination {
      if is_ascending(ids) and is_among(ids, [id]) { ids == [] or ids == [id] }
    }
  }
}

// What `follows_rules` says of one undecided payment.
proof fn turn(run: Matching, documents: [Document], at: Size) {
  require run.keeps_rules(documents), at < run.payments.size, not is_decided(run.payments[at])

  spec payment = run.payments[at]
  spec settlement = run.ledger.settlements[at]
  spec earlier = run.ledger.settlements[..at]
  claim if payment.may_be_returned {
    settlement.allocations.is_empty()
  } else if states_numbers(payment) {
    is_matched_by_reference(settlement, payment, documents, run.open_before(at))
  } else {
    is_matched_by_amount(
      settlement,
      payment,
      documents,
      run.open_before(at),
      reserved_by(run.payments, earlier),
    )
  }
}

proof fn is_reserved(payments: [Payment], settlements: [Settlement], at: Size, id: DocumentId) {
  require at < settlements.size <= payments.size, settlements[at].unassigned > 0
  require payments[at].references.documents.has(id), not is_decided(payments[at])
  claim reserved_by(payments, settlements).has(id)

  if at < settlements.size - 1 {
    is_reserved(payments, settlements[..settlements.size - 1], at, id)
  }
}
