// Why the two searches among the stated documents settle which choice a payment is for.
part of plans

// Documents that are the same but for their order have the same total.
pub proof fn same_total(ids: [DocumentId], others: [DocumentId], open: [Euros]) {
  require is_distinct(ids), is_distinct(others), is_among(ids, others), is_among(others, ids)
  claim total(ids, open) == total(others, open)

  if ids.last() is some(last) and others.find_where(id => id == last) is some(at) {
    same_total(ids[..ids.size - 1], others.without(at), open)
  }
}

pub proof fn total_without(ids: [DocumentId], omitted: [DocumentId], open: [Euros]) {
  require is_distinct(ids), is_distinct(omitted), is_among(omitted, ids)
  claim total(ids.filter(id => omitted.has(id)), open) == total(omitted, open)
  claim total(ids.filter(id => not omitted.has(id)), open)
    == total(ids, open) - total(omitted, open)

  same_total(ids.filter(id => omitted.has(id)), omitted, open)
}

pub proof fn size_without(ids: [DocumentId], omitted: [DocumentId]) {
  require is_distinct(ids), is_distinct(omitted), is_among(omitted, ids)
  claim ids.filter(id => not omitted.has(id)).size <= ids.size - omitted.size

  pigeonhole(omitted, id => id, ids.filter(id => omitted.has(id)))
}

proof fn part_is_counted(ids: [DocumentId], omitted: [DocumentId], open: [Euros]) {
  claim ids.filter(id => not omitted.has(id)).size == 0
    or part_totals(ids, open).has(total(ids.filter(id => not omitted.has(id)), open))

  if ids.size > 0 { part_is_counted(ids[..ids.size - 1], omitted, open) }
}

// If less than all of a combination came to its total, the rest would cancel each other.
proof fn has_nothing_spare(
  ids: [DocumentId],
  some_ids: [DocumentId],
  open: [Euros],
  target: Euros,
) {
  require adds_up(ids, open, target),
    is_ascending(some_ids),
    is_among(some_ids, ids),
    total(some_ids, open) == target
  claim some_ids == ids

  total_without(ids, some_ids, open)
  part_is_counted(ids, some_ids, open)
  same_members_sorted(some_ids, ids, (a, b) => a < b)
}

proof fn choice_adds_up(ids: [DocumentId], stated: [DocumentId], open: [Euros], amount: Euros) {
  require is_distinct(stated), is_choice(ids, stated, open, amount)
  claim total(ids, open) == amount

  prove every omitted: Combination {
    if is_rest_of(ids, omitted, stated) and is_ascending(omitted) {
      total(ids, open) == total(stated, open) - total(omitted, open)
    }
  } by {
    total_without(stated, omitted, open)
    same_total(ids, stated.filter(id => not omitted.has(id)), open)
  }
}

// A payment that's spread over the only choice, in any order, settles just those documents.
proof fn pays_choice(chosen: Combination, stated: [DocumentId], open: [Euros], amount: Euros) {
  require is_distinct(stated), is_only_choice(chosen, stated, open, amount)
  claim every settlement: Settlement {
    if settlement.paid == amount
        and is_spread_over(settlement, stated.filter(id => chosen.has(id)), open) {
      pays_exactly(settlement, chosen, open)
    }
  }

  choice_adds_up(chosen, stated, open, amount)
  total_without(stated, chosen, open)
}

// What `combinations.find` returns.
spec fn is_found(
  found: [Combination],
  stated: [DocumentId],
  open: [Euros],
  target: Euros,
  overlapping: Combination?,
) -> Bool {
  found.all_distinct(ids => ids)
    and (every ids in found {
      is_among(ids, stated) and comes_to(ids, open, target) and is_sought(ids, open, overlapping)
    })
    and every ids: Combination {
      if is_among(ids, stated)
          and comes_to(ids, open, target)
          and is_sought(ids, open, overlapping) {
        found.has(ids) or found.size >= 2
      }
    }
}

// The only choice is any small one that there is.
proof fn only_is_small(ids: Combination, stated: [DocumentId], open: [Euros], amount: Euros) {
  require is_distinct(stated), is_among(ids, stated), adds_up(ids, open, amount)
  claim every only: Combination {
    if is_only_choice(only, stated, open, amount) { only == ids }
  } by {
    choice_adds_up(only, stated, open, amount)
    has_nothing_spare(ids, only, open, amount)
  }
}

// If the only choice leaves out a few, then every choice that does leaves out the same.
pub proof fn only_omits(
  ids: Combination,
  omitted: Combination,
  stated: [DocumentId],
  open: [Euros],
  amount: Euros,
) {
  require is_choice(ids, stated, open, amount), is_rest_of(ids, omitted, stated)
  require adds_up(omitted, open, total(stated, open) - amount)
  claim every only: Combination {
    every own: Combination {
      if is_among(only, ids)
          and is_rest_of(only, own, stated)
          and adds_up(own, open, total(stated, open) - amount) {
        omitted == own
      }
    }
  } by {
    has_nothing_spare(own, omitted, open, total(stated, open) - amount)
  }
}

proof fn decides(
  stated: [DocumentId],
  open: [Euros],
  amount: Euros,
  few: [Combination],
  omissions: [Combination],
  all_but_few: [Combination],
) {
  require is_distinct(stated), is_found(few, stated, open, amount, none)
  require is_found(omissions, stated, open, total(stated, open) - amount, few.first())
  require all_but_few.size == omissions.size
  require every at, ids in all_but_few {
    is_ascending(ids) and is_among(ids, stated) and is_rest_of(ids, omissions[at], stated)
  }

  spec found = few + all_but_few
  claim if found.size >= 1 { is_choice(found[0], stated, open, amount) }
  claim if found.size == 0 {
    every ids: Combination { not is_choice(ids, stated, open, amount) }
  }

  claim if found.size == 1 { is_only_choice(found[0], stated, open, amount) }
  claim if found.size >= 2 {
    found[0] != found[1]
      and every ids: Combination { not is_only_choice(ids, stated, open, amount) }
  }

  if few.size >= 2 {
    only_is_small(few[0], stated, open, amount)
    only_is_small(few[1], stated, open, amount)
  } else if few.size == 1 and omissions.size >= 1 {
    only_is_small(few[0], stated, open, amount)
    prove not is_among(few[0], all_but_few[0])
  } else if omissions.size >= 2 {
    only_omits(all_but_few[0], omissions[0], stated, open, amount)
    only_omits(all_but_few[1], omissions[1], stated, open, amount)
  }
}
