// Why passing over documents that cancel each other hides no rival.
part of matching

// Leaving out a part of the documents takes its total off theirs.
proof fn can_leave_out(ids: [DocumentId], open: [Euros], at: Int) {
  require is_ascending(ids), ids.size <= 4, 0 <= at < part_totals(ids, open).size
  claim any rest: Combination {
    is_less(rest, ids) and total(rest, open) == total(ids, open) - part_totals(ids, open)[at]
  }

  last = ids[ids.size - 1]
  before = ids[..ids.size - 1]
  count = part_totals(before, open).size
  if at < count {
    can_leave_out(before, open, at)
    prove every rest: Combination {
      if is_less(rest, before) {
        is_less(rest + [last], ids)
          and total(rest + [last], open) == total(rest, open) + open_on(open, last)
      }
    }
  } else if at < 2 * count {
    can_leave_out(before, open, at - count)
  }
}

spec fn is_less(rest: [DocumentId], ids: [DocumentId]) -> Bool {
  rest.size < ids.size and is_ascending(rest) and is_among(rest, ids)
}

// Without those that cancel each other, documents that come to an amount are a combination.
proof fn has_core(ids: [DocumentId], open: [Euros], target: Euros) {
  require comes_to(ids, open, target), target != 0
  claim any core: Combination { is_among(core, ids) and adds_up(core, open, target) }
  decreases ids.size

  if part_totals(ids, open).find_where(sum => sum == 0) is some(at) {
    can_leave_out(ids, open, at)
    prove every rest: Combination {
      if is_less(rest, ids) and total(rest, open) == target {
        any core: Combination { is_among(core, ids) and adds_up(core, open, target) }
      }
    } by {
      has_core(rest, open, target)
    }
  }
}

proof fn keeps_within(
  settlement: Settlement,
  stated: [DocumentId],
  open: [Euros],
  few: Combination,
) {
  require is_shared_among(settlement, stated, open), settlement.paid > 0
  require is_among(few, stated), comes_to(few, open, settlement.paid)
  claim is_no_rival(few, settlement, open)

  has_core(few, open, settlement.paid)
  prove every core: Combination {
    if is_among(core, few) and adds_up(core, open, settlement.paid) {
      is_choice(core, stated, open, settlement.paid)
    }
  }
}

proof fn keeps_without(
  settlement: Settlement,
  stated: List<DocumentId>,
  open: [Euros],
  few: Combination,
) {
  require is_shared_among(settlement, stated, open),
    is_distinct(stated),
    stated.size <= Size.max_items()

  spec excess = total(stated, open) - settlement.paid

  require is_among(few, stated), comes_to(few, open, excess)

  claim is_no_rival(stated.filter(id => not few.has(id)), settlement, open)

  if excess != 0 {
    has_core(few, open, excess)
    prove every core: Combination {
      if is_among(core, few) and adds_up(core, open, excess) {
        is_no_rival(stated.filter(id => not few.has(id)), settlement, open)
      }
    } by {
      rest = stated.filter(id => not core.has(id)).sorted()
      prove is_ascending(rest) and is_among(rest, stated) and is_rest_of(rest, core, stated)
      plans.only_omits(rest, core, stated, open, settlement.paid)
      prove every only: Combination {
        if is_only_choice(only, stated, open, settlement.paid) {
          is_among(only, stated.filter(id => not few.has(id)))
            or is_among(stated.filter(id => not few.has(id)), only)
        }
      }
    }
  }
}

proof fn same_but_for_order(
  ids: [DocumentId],
  others: [DocumentId],
  few: [DocumentId],
  settlement: Settlement,
  open: [Euros],
) {
  require is_among(ids, others), is_among(others, ids)
  require is_no_rival(ids.filter(id => not few.has(id)), settlement, open)
  claim is_no_rival(others.filter(id => not few.has(id)), settlement, open)

  prove is_among(ids.filter(id => not few.has(id)), others.filter(id => not few.has(id)))
}

// Among nine documents or fewer, any that fit are a few of them or all but a few.
proof fn short_list_has_choice(
  fitting: Combination,
  stated: List<DocumentId>,
  open: [Euros],
  amount: Euros,
) {
  require is_distinct(stated), is_ascending(fitting), is_among(fitting, stated)
  require total(fitting, open) == amount, amount > 0
  claim if stated.size <= 9 and total(stated, open) != amount {
    any ids: Combination { is_choice(ids, stated, open, amount) }
  }

  excess = total(stated, open) - amount
  if stated.size > 9 or excess == 0 { return }
  if fitting.size <= 4 {
    has_core(fitting, open, amount)
  } else {
    omitted = stated.filter(id => not fitting.has(id)).sorted()
    plans.total_without(stated, fitting, open)
    plans.size_without(stated, fitting)

    // With five or more of nine taken, at most four are left out.
    prove comes_to(omitted, open, excess)
    has_core(omitted, open, excess)
    prove every core: Combination {
      if is_among(core, omitted) and adds_up(core, open, excess) {
        any ids: Combination { is_choice(ids, stated, open, amount) }
      }
    } by {
      rest = stated.filter(id => not core.has(id)).sorted()
      prove is_ascending(rest) and is_among(rest, stated) and is_rest_of(rest, core, stated)
    }
  }
}

proof fn choice_is_small(
  settlement: Settlement,
  in_order: [DocumentId],
  stated: [DocumentId],
  open: [Euros],
) {
  require is_among(in_order, stated), is_among(stated, in_order)
  claim every ids: Combination {
    if is_choice(ids, in_order, open, settlement.paid) and pays_exactly(settlement, ids, open) {
      settles_small_choice(settlement, stated, open)
    }
  } by {
    prove every omitted: Combination {
      if is_rest_of(ids, omitted, in_order) {
        pays_exactly(settlement, stated.filter(id => not omitted.has(id)), open)
      }
    }
  }
}
