test "closing gives every node that's left an entry" {
  var ledger = Ledger.new(4)
  ledger.record([1, 3], :name)
  expect ledger.open_nodes() == [0, 2]
  ledger.close()
  expect ledger.entries.map(entry => entry.members) == [[1, 3], [0], [2]]
  expect ledger.entry_of == [1, 0, 2, 0]
}

test "filtering opens the nodes of the entries that it drops" {
  var ledger = Ledger.new(5)
  ledger.record([0, 3], :shape)
  ledger.record([1, 4], :name)
  ledger.close()
  kept = ledger.filter(entry => entry.basis is not :shape)
  expect kept.open_nodes() == [0, 3] and kept.entry_of == [none, 0, 1, none, 0]
  expect kept.pairs() == [Pair { before: 1, after: 4 }]
}
