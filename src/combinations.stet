// Searches for a few invoices and credit notes that add up to a payment.
part proofs/search

import ./ledger { DocumentId, is_distinct, open_on, total }
import ./money { Euros }

// Larger combinations would mostly fit by chance.
pub const max_size = 4

// Its documents are in ascending order.
pub type Combination = List<DocumentId>

pub spec fn is_ascending(ids: [Size]) -> Bool {
  every later in 0..ids.size {
    every earlier in 0..later { ids[earlier] < ids[later] }
  }
}

// What each nonempty part of the documents adds up to.
pub spec fn part_totals(ids: [DocumentId], open: [Euros]) -> [Euros] {
  claim every id in ids { result.has(open_on(open, id)) }

  last = ids.last() else return []
  without = part_totals(ids[..ids.size - 1], open)
  without + (without.map(sum => sum + open_on(open, last)) + [open_on(open, last)])
}

// Up to four different documents that come to `target`.
pub spec fn comes_to(ids: [DocumentId], open: [Euros], target: Euros) -> Bool {
  1 <= ids.size <= 4 and is_ascending(ids) and total(ids, open) == target
}

// The same, and none of them cancel each other.
pub spec fn adds_up(ids: [DocumentId], open: [Euros], target: Euros) -> Bool {
  comes_to(ids, open, target) and not part_totals(ids, open).has(0)
}

pub spec fn is_among(ids: [DocumentId], others: [DocumentId]) -> Bool {
  every id in ids { others.has(id) }
}

pub spec fn overlaps(ids: [DocumentId], others: [DocumentId]) -> Bool {
  any id in ids { others.has(id) }
}

// Whether a search looks for these documents, if they come to its target.
pub spec fn is_sought(ids: [DocumentId], open: [Euros], overlapping: Combination?) -> Bool {
  if overlapping is some(others) {
    overlaps(ids, others)
  } else {
    not part_totals(ids, open).has(0)
  }
}

pub type Fit = nothing | one(Combination) | tie(Combination, Combination)

pub fn Fit.of(found: [Combination]) -> Fit {
  // A combination is chosen only if it has no rival.
  claim (result is :one(_)) == (found.size > 0 and found.all(other => other == found[0]))
  claim if result is :one(chosen) { chosen == found[0] }

  first = found.first() else return :nothing
  rival = found.first_where(other => other != first) else return :one(first)
  :tie(first, rival)
}

data Item { id: DocumentId, amount: Euros }

type Search {
  items: List<Item>,
  open: [Euros],
  target: ProofOnly<Euros>,
  overlapping: Combination?,
  chosen: List<DocumentId> = [],
  found: List<Combination> = [],
}
  claim @items.all_distinct(item => item.id)
  claim every item in @items { item.amount == open_on(@open, item.id) }
  claim is_by_amount(@items)
  claim @found.all_distinct(ids => ids)
  claim every ids in @found {
    comes_to(ids, @open, @target)
      and is_sought(ids, @open, @overlapping)
      and is_drawn_from(ids, @items, @items.size)
  }

// Returns the combinations of `candidates` whose open amounts add up to `target`, but stops at two,
// which is enough to show a tie. Documents that cancel each other out don't make a new combination.
// With `overlapping`, it returns those that share a document with that, even if some cancel.
pub fn find(
  candidates: [DocumentId],
  open: [Euros],
  target: Euros,
  overlapping: Combination? = none,
) -> List<Combination> {
  proved require is_distinct(candidates)
  claim result.all_distinct(ids => ids)
  claim every ids in result {
    is_among(ids, candidates) and comes_to(ids, open, target) and is_sought(ids, open, overlapping)
  }

  // None is missed, unless two were found.
  claim every ids: Combination {
    if is_among(ids, candidates)
        and comes_to(ids, open, target)
        and is_sought(ids, open, overlapping) {
      result.has(ids) or result.size >= 2
    }
  }

  items = candidates.map(id => Item { id, amount: open[id] }).sorted_by(item => item.amount)
  var search = Search { items, open, target: proof_only(target), overlapping }
  for size in 1..=max_size { search.add_items(0, size, target) }

  proof done_with_all(search)
  search.found
}

fn Search.has_tie(self) -> Bool { @found.size >= 2 }

// Tries each way of adding `count` more items, from position `start` on, that come to `rest`.
fn Search.add_items(edit self, start: Size, count: Int, rest: Euros) {
  proved require @needs(start, count, rest)
  claim @only_adds_to(old self)
  claim every picks: Picks {
    if is_pick(picks, @items, start, count, rest) { @has_tried(picks) }
  }

  if count == 2 { return @add_pair(start, rest) }
  for at in start..@items.size {
    invariant @only_adds_to(old self)
    invariant every picks: Picks {
      if is_pick(picks, @items, start, count, rest) and picks[0] < at { @has_tried(picks) }
    }

    item = @items[at]
    proof bounds_of_picks(@items, start, count, rest, at)
    if @has_tie() or item.amount * count > rest { return }
    if item.amount + @items[@items.size - 1].amount * (count - 1) < rest { continue }
    spec before = self
    if count == 1 {
      @record([item.id])
    } else {
      @chosen.push(item.id)
      @add_items(at + 1, count - 1, rest - item.amount)
      spec inner = self
      _ = @chosen.pop()
      proof tried_with_first(inner, self, start, count, rest, at)
    }

    proof stays_tried(before, self)
  }
}

// Walks inward from both ends, which takes one pass where a third loop would take one for each
// item.
fn Search.add_pair(edit self, start: Size, rest: Euros) {
  proved require @needs(start, 2, rest)
  claim @only_adds_to(old self)
  claim every first in start..@items.size {
    every second in first + 1..@items.size { @has_tried_pair(first, second, rest) }
  }

  var high = @items.size - 1
  for low in start..@items.size {
    invariant every first in low..@items.size {
      every second in max(high + 1, 0)..@items.size {
        @items[first].amount + @items[second].amount > rest
      }
    }

    needed = rest - @items[low].amount
    while high > low and @items[high].amount > needed {
      invariant high < @items.size

      high -= 1
    }

    if high <= low { return }

    var partner = high
    while partner > low and @items[partner].amount == needed {
      invariant every second in partner + 1..@items.size { @has_tried_pair(low, second, rest) }

      if @has_tie() { return }
      @record([@items[low].id, @items[partner].id])
      partner -= 1
    }
  }
}

fn Search.record(edit self, last_ids: [DocumentId]) {
  proved require is_distinct(@chosen + last_ids) and 1 <= @chosen.size + last_ids.size <= 4
  proved require is_drawn_from(@chosen + last_ids, @items, @items.size)
  proved require total(@chosen + last_ids, @open) == @target
  claim @only_adds_to(old self)
  claim @has_seen(@chosen + last_ids)

  ids = (@chosen + last_ids).sorted()
  prove every other: Combination {
    if is_ascending(other) and is_permutation(other, @chosen + last_ids) { other == ids }
  }

  counts = if @overlapping is some(others) {
    ids.any(id => others.has(id))
  } else {
    not has_canceling_part(ids, @open)
  }

  if counts { @found.push_unique(ids) }
}

fn has_canceling_part(ids: [DocumentId], open: [Euros]) -> Bool {
  claim result == part_totals(ids, open).has(0)

  var sums = List<Euros>()
  for at, id in ids {
    invariant sums == part_totals(ids[..at], open)

    amount = open[id]
    sums += sums.map(sum => sum + amount) + [amount]
  }

  sums.has(0)
}
