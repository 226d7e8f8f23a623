// Searches for invoices that add up to a payment, one from each month that its message names.
part proofs/picks

import ./combinations { Combination, adds_up, is_among, is_ascending, max_size, part_totals }
import ./documents { Document }
import ./ledger { DocumentId, is_distinct, open_on, total }
import ./money { Euros }
import ./months { Month, Months }
import ./plans
import ./rules { has_months, is_issued_in }

// One document from each of several groups, in the groups' order.
type Pick = List<DocumentId>

// Returns the combination of `candidates` that has one invoice issued in each of the months, and no
// other document, and that comes to `target`. Returns none unless there's exactly one.
pub fn find(
  candidates: [DocumentId],
  documents: [Document],
  open: [Euros],
  target: Euros,
  months: Months,
) -> Combination? {
  proved require is_distinct(candidates)
  claim if result is some(chosen) {
    is_fit_by_month(chosen, candidates, documents, open, target, months)
      and every rival: Combination {
        if is_fit_by_month(rival, candidates, documents, open, target, months) { rival == chosen }
      }
  }

  claim every ids: Combination {
    if result is none and is_fit_by_month(ids, candidates, documents, open, target, months) {
      any rival: Combination {
        rival != ids and is_fit_by_month(rival, candidates, documents, open, target, months)
      }
    }
  }

  prove every ids: Combination {
    if is_fit_by_month(ids, candidates, documents, open, target, months) { 1 <= months.size <= 4 }
  } by {
    combination_is_pick(ids, months, documents, open)
  }

  if not 1 <= months.size <= max_size { return none }
  groups =
    months.map(month => candidates.filter(id => open[id] > 0 and month.has(documents[id].date)))
  last = groups[groups.size - 1].group_by(id => open[id])
  prove every at, month in months {
    every id: DocumentId {
      groups[at].has(id)
        == (candidates.has(id) and open_on(open, id) > 0 and is_issued_in(id, month, documents))
    }
  }

  prove every pick: Pick {
    is_pick(pick, groups[..groups.size - 1], last, open, target)
      == (is_among(pick, candidates)
        and is_month_by_month(pick, months, documents, open)
        and total(pick, open) == target)
  }

  found = picks(groups[..groups.size - 1], last, open, target)
  proof decides(found, candidates, documents, open, target, months)
  [only] = found else return none
  only.sorted()
}

// The ways to take one from each group, and then one from `last`, that come to `target`. It stops
// once it has a tie. `last` is by amount, which keeps four months from taking a fourth loop.
fn picks(
  groups: [List<DocumentId>],
  last: Map<Euros, List<DocumentId>>,
  open: [Euros],
  target: Euros,
) -> List<Pick> {
  proved require are_groups(groups, last, open)
  claim result.all_distinct(pick => pick)
  claim every pick in result { is_pick(pick, groups, last, open, target) }
  claim every pick: Pick {
    if is_pick(pick, groups, last, open, target) { result.has(pick) or result.size >= 2 }
  }

  group = groups.first() else return (last.get(target) else return []).map(id => [id])
  proof rest_is_pick(groups, last, open, target)
  var found = List<Pick>()
  for at, id in group {
    invariant every pick in found {
      is_pick(pick, groups, last, open, target) and group[..at].has(pick[0])
    }

    invariant every pick: Pick {
      if is_pick(pick, groups, last, open, target) and group[..at].has(pick[0]) {
        found.has(pick) or found.size >= 2
      }
    }

    if found.size >= 2 { break }
    if open[id] >= target { continue }
    found += picks(groups[1..], last, open, target - open[id]).map(rest => [id] + rest)
  }

  found
}
