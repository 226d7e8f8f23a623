// Searches for invoices that add up to a payment, one from each month that its message names.
import ./combinations { Combination, max_size }
import ./documents { Document }
import ./ledger { DocumentId }
import ./money { Euros }
import ./months { Months }

// One document from each of several groups, in the groups' order.
type Pick = List<DocumentId>

// Returns the combination of `candidates` that has one invoice issued in each of the months, and no
// other document, and that comes to `target`. Returns none unless there's exactly one.
pub fn find(
  candidates: [DocumentId],
  documents: [Document],
  open: [Euros],
  target: Euros,
  months: Months,
) -> Combination? {
  if not 1 <= months.size <= max_size { return none }
  groups =
    months.map(month => candidates.filter(id => open[id] > 0 and month.has(documents[id].date)))
  last = groups[groups.size - 1].group_by(id => open[id])
  [only] = picks(groups[..groups.size - 1], last, open, target) else return none
  only.sorted()
}

// The ways to take one from each group, and then one from `last`, that come to `target`. It stops
// once it has a tie. `last` is by amount, which keeps four months from taking a fourth loop.
fn picks(
  groups: [List<DocumentId>],
  last: Map<Euros, List<DocumentId>>,
  open: [Euros],
  target: Euros,
) -> List<Pick> {
  group = groups.first() else return (last.get(target) else return []).map(id => [id])
  var found = List<Pick>()
  for id in group {
    if found.size >= 2 { break }
    if open[id] >= target { continue }
    for rest in picks(groups[1..], last, open, target - open[id]) { found.push([id] + rest) }
  }

  found
}
