// Why the search misses no combination. Each one is a list of positions among the sorted items, and
// the search tries every such list that its bounds don't rule out.
part of combinations

// Ascending positions among the items.
type Picks = List<Size>

// Whether they're all among the items before `end`.
spec fn is_drawn_from(ids: [DocumentId], items: [Item], end: Int) -> Bool {
  every id in ids {
    any at, item in items { at < end and item.id == id }
  }
}

spec fn is_by_amount(items: [Item]) -> Bool {
  every later in 0..items.size {
    every earlier in 0..later { items[earlier].amount <= items[later].amount }
  }
}

// Whether `count` more items from `start` on, which come to `rest`, would complete what's chosen.
spec fn Search.needs(self, start: Int, count: Int, rest: Euros) -> Bool {
  is_distinct(@chosen)
    and is_drawn_from(@chosen, @items, start)
    and 1 <= count <= 4 - @chosen.size
    and total(@chosen, @open) + rest == @target
}

spec fn Search.only_adds_to(self, before: Search) -> Bool {
  @items == before.items
    and @open == before.open
    and @target == before.target
    and @overlapping == before.overlapping
    and @chosen == before.chosen
    and before.found.is_prefix_of(@found)
}

spec fn amount_at(items: [Item], at: Int) -> Euros { items.get(at)?.amount else 0 }

spec fn id_at(items: [Item], at: Int) -> DocumentId { items.get(at)?.id else 0 }

spec fn is_pick(picks: [Size], items: [Item], start: Int, count: Int, rest: Euros) -> Bool {
  picks.size == count
    and count >= 1
    and is_ascending(picks)
    and (every at in picks { start <= at < items.size })
    and picks.sum(at => amount_at(items, at)) == rest
}

// The search is done with a combination once it has it, or a tie, or if that one doesn't count.
spec fn Search.is_done_with(self, ids: [DocumentId]) -> Bool {
  @found.size >= 2
    or (any other in @found { other == ids })
    or not is_sought(ids, @open, @overlapping)
}

// The same, for documents that are in any order.
spec fn Search.has_seen(self, unsorted: [DocumentId]) -> Bool {
  every ids: Combination {
    if is_ascending(ids) and is_permutation(ids, unsorted) { @is_done_with(ids) }
  }
}

spec fn Search.has_tried(self, picks: [Size]) -> Bool {
  @has_seen(@chosen + picks.map(at => id_at(@items, at)))
}

spec fn Search.has_tried_pair(self, first: Int, second: Int, rest: Euros) -> Bool {
  if amount_at(@items, first) + amount_at(@items, second) == rest {
    @has_seen(@chosen + [id_at(@items, first), id_at(@items, second)])
  }
}

proof fn stays_tried(before: Search, after: Search) {
  require after.only_adds_to(before)
  claim every picks: Picks {
    if before.has_tried(picks) { after.has_tried(picks) }
  }
}

// The items that are picked from `at` on are no smaller than that one, and no larger than the last.
proof fn bounds_of_picks(items: [Item], start: Int, count: Int, rest: Euros, at: Int) {
  require is_by_amount(items), 0 <= at < items.size, count <= 4
  claim every picks: Picks {
    if is_pick(picks, items, start, count, rest) and picks[0] >= at {
      items[at].amount * count <= rest
        and if picks[0] == at {
          rest <= items[at].amount + items[items.size - 1].amount * (count - 1)
        }
    }
  }
}

// `inner` has chosen the item at `at` as well, and has tried all that can follow it.
proof fn tried_with_first(
  inner: Search,
  outer: Search,
  start: Int,
  count: Int,
  rest: Euros,
  at: Int,
) {
  require count >= 2,
    inner.items == outer.items,
    inner.open == outer.open,
    inner.found == outer.found
  require inner.overlapping == outer.overlapping,
    inner.chosen == outer.chosen + [id_at(outer.items, at)]
  require every picks: Picks {
    if is_pick(picks, inner.items, at + 1, count - 1, rest - amount_at(inner.items, at)) {
      inner.has_tried(picks)
    }
  }

  claim every picks: Picks {
    if is_pick(picks, outer.items, start, count, rest) and picks[0] == at { outer.has_tried(picks) }
  } by {
    prove outer.chosen + picks.map(each => id_at(outer.items, each))
      == inner.chosen + picks[1..].map(each => id_at(inner.items, each))
  }
}

spec fn position_of(items: [Item], id: Int) -> Size {
  min(items.find_where(item => item.id == id) else 0, Size.max_items())
}

// Once every pick is tried, the search is done with each combination of its items.
proof fn done_with(search: Search, ids: Combination) {
  require search.chosen.is_empty(), comes_to(ids, search.open, search.target)
  require is_drawn_from(ids, search.items, search.items.size)
  require every picks: Picks {
    if is_pick(picks, search.items, 0, ids.size, search.target) { search.has_tried(picks) }
  }

  claim search.is_done_with(ids)

  items = search.items
  positions = ids.map(id => position_of(items, id))
  picks = positions.sorted()
  prove positions.map(at => id_at(items, at)) == ids
  permutation_map(picks, positions, at => id_at(items, at))
  prove positions.sum(at => amount_at(items, at)) == search.target
  prove is_ascending(picks)
  prove is_pick(picks, items, 0, ids.size, search.target)
  prove search.has_tried(picks)
}

proof fn done_with_all(search: Search) {
  require search.chosen.is_empty()
  require every picks: Picks {
    if picks.size <= 4 and is_pick(picks, search.items, 0, picks.size, search.target) {
      search.has_tried(picks)
    }
  }

  claim every ids: Combination {
    if comes_to(ids, search.open, search.target)
        and is_drawn_from(ids, search.items, search.items.size) {
      search.is_done_with(ids)
    }
  } by {
    done_with(search, ids)
  }
}
