fn linking_to(targets: [u32]) -> Node {
  Node { code: 0, shape: 0, links: targets.map(target => Link { target, lead_in: 0 }) }
}

test "the new side is numbered after the old, and links can be followed back" {
  graph = Graph.new([linking_to([1, 1]), linking_to([])], [linking_to([]), linking_to([0])], (0, 1))
  expect graph.roots == Pair { before: 0, after: 3 } and graph.side(1) == 0 and graph.side(2) == 1
  expect graph.callers(1) == [Caller { node: 0, slot: 0 }, Caller { node: 0, slot: 1 }]
  expect graph.callers(2) == [Caller { node: 3, slot: 0 }]
  expect graph.callers(0).is_empty() and graph.callers(3).is_empty()
}
