test "closing gives every node that's left an entry" {
  var ledger = Ledger.new(4)
  ledger.record([1, 3], :name)
  expect ledger.open_nodes() == [0, 2]
  ledger.close()
  expect ledger.entries.map(entry => entry.members) == [[1, 3], [0], [2]]
  expect ledger.entry_of == [1, 0, 2, 0]
}
