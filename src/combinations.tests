fn fit(open: [Euros], target: Euros) -> Fit {
  Fit.of(find(List.filled_by(open.size, id => id), open, target))
}

// The model tries every subset.
fn subsets(ids: [DocumentId]) -> List<Combination> {
  last = ids.last() else return [[]]
  without = subsets(ids[..ids.size - 1])
  without + without.map(subset => subset + [last])
}

fn expect_same_as_model(open: [Euros], target: Euros) {
  exact = subsets(List.filled_by(open.size, id => id))
    .filter(subset => 1 <= subset.size <= 4 and subset.sum(id => open[id]) == target)
    .filter(subset => subsets(subset)[1..].all(part => part.sum(id => open[id]) != 0))

  match fit(open, target) {
    :nothing => expect exact.is_empty()
    :one(chosen) => expect exact == [chosen]
    :tie(first, second) => expect first != second and exact.has(first) and exact.has(second)
  }
}

type Small = Int where -12 <= it <= 40
type Few = List<Small> where it.size <= 8

test "finds up to four documents that add up to the cent" {
  open: List<Euros> = [800, 100, 400.01, 200, 1600]
  expect fit(open, 200) == :one([3])
  expect fit(open, 1500.01) == :one([0, 1, 2, 3])
  expect fit(open, each(1500, 3100.01, 0, -100)) == :nothing
  expect fit([], 1) == :nothing
}

test "a credit note can be part of a combination" { expect fit([100, 45, -30], 70) == :one([0, 2]) }

test "two combinations tie, whatever their sizes" {
  expect fit([100, 100], 100) == :tie([0], [1])
  expect fit([60, 40, 100], 100) == :tie([2], [0, 1])
  expect fit([60, 40, 40], 100) is :tie(_, _)
}

test "an invoice and the credit note that cancels it don't make a tie" {
  expect fit([100, 50, -50], 100) == :one([0])
}

test "agrees with trying every subset" (amounts: Few, target: Small) {
  expect_same_as_model(amounts.map(cents => Euros.units(cents)), Euros.units(target))
}

test "agrees with trying every subset, on every list of five from a few amounts" {
  set_time_limit(120s)
  choices: List<Euros> = [-2, 1, 2, 5]
  for code in 0..1024 {
    open = List.filled_by(5, at => choices[(code >> (2 * at)) & 3])
    for target in -3..=12 { expect_same_as_model(open, Euros(target)) }
  }
}
