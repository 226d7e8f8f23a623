// Returns what's open after one payment to all of these documents, and what's left unassigned.
fn after(listed: [Euros], paid: Euros) -> (List<Euros>, Euros) {
  var ledger = Ledger(listed)
  ledger.settle(paid, List.filled_by(listed.size, id => id))
  (ledger.open, ledger.settlements[0].unassigned)
}

test "invoices are paid in order, as far as the money goes" {
  expect after([100, 50], 150) == ([0, 0], 0)
  expect after([100, 50], 120.01) == ([0, 29.99], 0)
  expect after([100, 50], 150.01) == ([0, 0], 0.01)
  expect after([], 10) == ([], 10)
}

test "a credit note covers only what the payment doesn't" {
  expect after([100, -30], 70) == ([0, 0], 0)
  expect after([100, -30], 50) == ([20, 0], 0)
  expect after([100, -30], 90) == ([0, -20], 0)
  expect after([100, -30], 110) == ([0, -30], 10)
  expect after([-30], 10) == ([-30], 10)
}

test "a second payment gets only what the first left open" {
  var ledger = Ledger([100])
  ledger.settle(60, [0])
  ledger.settle(60, [0])
  expect ledger.settlements[1].allocations == [Allocation { document: 0, amount: 40 }]
  expect ledger.settlements[1].unassigned == 20
}

test "a credit note is never turned into unassigned money" (listed: List<i8>, paid: u8) {
  (_, unassigned) = after(listed.map(cents => Euros.units(cents)), Euros.units(paid))
  expect unassigned <= Euros.units(paid)
}

test "given allocations are made as they are, even if they leave money and use a credit note" {
  var ledger = Ledger([100, -30, 50])
  allocations = [Allocation { document: 0, amount: 60 }, Allocation { document: 1, amount: -10 }]
  ledger.allocate(90, allocations)
  expect ledger.settlements[0].allocations == allocations
  expect (ledger.open, ledger.settlements[0].unassigned) == ([40, -20, 50], 40)
}
