// Why there's one pick for each combination that has the months, and no other.
part of fees

// The documents can be picked from: each group has open invoices, once each.
spec fn are_groups(
  groups: [List<DocumentId>],
  last: Map<Euros, List<DocumentId>>,
  open: [Euros],
) -> Bool {
  (every group in groups {
    is_distinct(group) and every id in group { open_on(open, id) > 0 }
  })
    and every amount, group in last {
      is_distinct(group) and every id in group { open_on(open, id) == amount and amount > 0 }
    }
}

spec fn is_pick(
  pick: [DocumentId],
  groups: [List<DocumentId>],
  last: Map<Euros, List<DocumentId>>,
  open: [Euros],
  target: Euros,
) -> Bool {
  pick.size == groups.size + 1
    and (every at, group in groups { group.has(pick[at]) })
    and last.get(open_on(open, pick[groups.size])) is some(same_amount)
    and same_amount.has(pick[groups.size])
    and total(pick, open) == target
}

// What follows a pick's first invoice is a pick from the other groups.
proof fn rest_is_pick(
  groups: [List<DocumentId>],
  last: Map<Euros, List<DocumentId>>,
  open: [Euros],
  target: Euros,
) {
  require are_groups(groups, last, open), groups.size > 0
  claim every pick: Pick {
    if is_pick(pick, groups, last, open, target) {
      open_on(open, pick[0]) < target
        and is_pick(pick[1..], groups[1..], last, open, target - open_on(open, pick[0]))
    }
  }
}

// One invoice for each month, in the months' order.
spec fn is_month_by_month(
  pick: [DocumentId],
  months: [Month],
  documents: [Document],
  open: [Euros],
) -> Bool {
  pick.size == months.size and every at, id in pick {
    open_on(open, id) > 0 and is_issued_in(id, months[at], documents)
  }
}

proof fn none_cancel(ids: [DocumentId], open: [Euros]) {
  require every id in ids { open_on(open, id) > 0 }
  claim every sum in part_totals(ids, open) { sum > 0 }

  if ids.size > 0 { none_cancel(ids[..ids.size - 1], open) }
}

proof fn pick_is_combination(pick: Pick, months: Months, documents: [Document], open: [Euros]) {
  require is_month_by_month(pick, months, documents, open), 1 <= months.size <= 4
  claim adds_up(pick.sorted(), open, total(pick, open))
  claim has_months(pick.sorted(), months, documents, open)

  none_cancel(pick.sorted(), open)
}

spec fn pick_of(ids: [DocumentId], months: [Month], documents: [Document]) -> [DocumentId] {
  months.map(month => ids.first_where(id => is_issued_in(id, month, documents)) else 0)
}

proof fn combination_is_pick(
  ids: Combination,
  months: Months,
  documents: [Document],
  open: [Euros],
) {
  require is_ascending(ids), has_months(ids, months, documents, open)

  spec pick = pick_of(ids, months, documents)
  claim is_month_by_month(pick, months, documents, open)
  claim is_among(pick, ids) and is_among(ids, pick)
  claim pick.size <= ids.size and total(pick, open) == total(ids, open)

  pigeonhole(pick, id => id, ids)
  plans.same_total(pick, ids, open)
}

proof fn same_pick(
  one: [DocumentId],
  other: [DocumentId],
  months: Months,
  documents: [Document],
  open: [Euros],
) {
  require is_month_by_month(one, months, documents, open)
  require is_month_by_month(other, months, documents, open)
  claim if is_among(one, other) { one == other }
}

// Up to four of the candidates that come to the target, and have the months.
pub spec fn is_fit_by_month(
  ids: [DocumentId],
  candidates: [DocumentId],
  documents: [Document],
  open: [Euros],
  target: Euros,
  months: [Month],
) -> Bool {
  is_among(ids, candidates)
    and adds_up(ids, open, target)
    and has_months(ids, months, documents, open)
}

// `found` has the picks, or at least two of them.
proof fn decides(
  found: [Pick],
  candidates: [DocumentId],
  documents: [Document],
  open: [Euros],
  target: Euros,
  months: Months,
) {
  require 1 <= months.size <= 4, found.all_distinct(pick => pick)
  require every pick in found {
    is_among(pick, candidates)
      and is_month_by_month(pick, months, documents, open)
      and total(pick, open) == target
  }

  require every pick: Pick {
    if is_among(pick, candidates)
        and is_month_by_month(pick, months, documents, open)
        and total(pick, open) == target {
      found.has(pick) or found.size >= 2
    }
  }

  claim if found.size >= 1 {
    is_fit_by_month(found[0].sorted(), candidates, documents, open, target, months)
  }

  claim if found.size >= 2 {
    is_fit_by_month(found[1].sorted(), candidates, documents, open, target, months)
      and found[0].sorted() != found[1].sorted()
  }

  claim every ids: Combination {
    if found.size < 2 and is_fit_by_month(ids, candidates, documents, open, target, months) {
      found.size == 1 and ids == found[0].sorted()
    }
  } by {
    combination_is_pick(ids, months, documents, open)
    prove found == [pick_of(ids, months, documents)]
    same_members_sorted(ids, found[0].sorted(), (a, b) => a < b)
  }

  if found.size >= 1 { pick_is_combination(found[0], months, documents, open) }
  if found.size >= 2 {
    pick_is_combination(found[1], months, documents, open)
    same_pick(found[0], found[1], months, documents, open)
  }
}
