// Searches for a few invoices and credit notes that add up to a payment.
import ./ledger { DocumentId }
import ./money { Euros }

// Larger combinations would mostly fit by chance.
pub const max_size = 4

// Its documents are in ascending order.
pub type Combination = List<DocumentId>

pub type Fit = nothing | one(Combination) | tie(Combination, Combination)

pub fn Fit.of(found: [Combination]) -> Fit {
  // A combination is chosen only if it has no rival.
  claim (result is :one(_)) == (found.size > 0 and found.all(other => other == found[0]))
  claim if result is :one(chosen) { chosen == found[0] }

  first = found.first() else return :nothing
  rival = found.first_where(other => other != first) else return :one(first)
  :tie(first, rival)
}

data Item { id: DocumentId, amount: Euros }

// The items are sorted by amount.
type Search {
  items: List<Item>,
  overlapping: Combination?,
  chosen: List<Item> = [],
  found: List<Combination> = [],
}

// Returns the combinations of `candidates` whose open amounts add up to `target`, but stops at two,
// which is enough to show a tie. Documents that cancel each other out don't make a new combination.
// With `overlapping`, only those that share a document with it count.
pub fn find(
  candidates: [DocumentId],
  open: [Euros],
  target: Euros,
  overlapping: Combination? = none,
) -> List<Combination> {
  claim every combination in result {
    every id in combination { candidates.has(id) }
  }

  items = candidates.map(id => Item { id, amount: open[id] }).sorted_by(item => item.amount)
  var search = Search { items, overlapping }
  for size in 1..=max_size { search.add_items(0, size, target) }
  search.found
}

spec fn Search.keeps_to_items(self) -> Bool {
  (every item in @chosen { @items.has(item) }) and every combination in @found {
    every id in combination {
      any item in @items { item.id == id }
    }
  }
}

fn Search.has_tie(self) -> Bool { @found.size >= 2 }

// Tries each way of adding `count` more items, from position `start` on, that come to `target`.
fn Search.add_items(edit self, start: Size, count: Int, target: Euros) {
  claim @items == old @items and @chosen == old @chosen
  claim if (old self).keeps_to_items() { @keeps_to_items() }

  if count == 2 { return @add_pair(start, target) }
  for at in start..@items.size {
    item = @items[at]
    if @has_tie() or item.amount * count > target { return }
    if item.amount + @items[@items.size - 1].amount * (count - 1) < target { continue }
    if count == 1 {
      @record([item])
    } else {
      @chosen.push(item)
      @add_items(at + 1, count - 1, target - item.amount)
      _ = @chosen.pop()
    }
  }
}

// Walks inward from both ends, which takes one pass where a third loop would take one for each
// item.
fn Search.add_pair(edit self, start: Size, target: Euros) {
  var high = @items.size - 1
  for low in start..@items.size {
    needed = target - @items[low].amount
    while high > low and @items[high].amount > needed { high -= 1 }
    if high <= low { return }

    var partner = high
    while partner > low and @items[partner].amount == needed {
      if @has_tie() { return }
      @record([@items[low], @items[partner]])
      partner -= 1
    }
  }
}

fn Search.record(edit self, last_items: [Item]) {
  items = @chosen + last_items
  if @overlapping is some(other) and not items.any(item => other.has(item.id)) { return }
  if not has_canceling_part(items) { @found.push(items.map(item => item.id).sorted()) }
}

fn has_canceling_part(items: [Item]) -> Bool {
  var sums = List<Euros>()
  for item in items { sums += sums.map(sum => sum + item.amount) + [item.amount] }
  sums.has(0)
}
