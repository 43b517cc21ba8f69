import ./nodes { Link, Node }
import ./resemblance { Sketch }
import ./stages

// A node's shape is the tens of its code, so 11 and 12 differ only in a constant.
fn node(code: u64, targets: [u32] = [], name: u64? = none) -> Node {
  Node { name, code, shape: code / 10, links: targets.map(target => Link { target, lead_in: 0 }) }
}

// Nodes with different codes have nothing in common, even if they have a neighbor or two.
data CodeSketcher { nodes: [Node] }

CodeSketcher is Sketcher {
  fn sketch_of(self, node: Size) -> Sketch {
    var sketch = Sketch.new()
    for feature in 0..8 { sketch.add(combine(@nodes[node].code, u64(feature))) }
    sketch
  }
}

// Each side starts at its first node. Each entry is written with its nodes' positions on their own
// sides, as in "0 1|2 conflict".
fn matched(take before: List<Node>, take after: List<Node>) -> List<Text> {
  graph = Graph.new(before, after, (0, 0))
  stages.match_builds(graph, CodeSketcher { nodes: graph.nodes }).entries
    .sorted_by(entry => entry.members[0])
    .map(entry => {
      olds = entry.members.filter(n => n < graph.old_count).map(n => "{n}")
      news = entry.members.filter(n => n >= graph.old_count).map(n => "{n - graph.old_count}")
      "{olds.join(" ")}|{news.join(" ")} {entry.basis.name}"
    })
}

test "distinctive nodes are paired wherever they are, and the rest are left alone" {
  expect matched([node(10), node(20), node(30)], [node(10), node(40), node(20)])
    == ["0|0 fingerprint", "1|2 fingerprint", "2| nothing", "|1 nothing"]
}

test "a name outweighs a fingerprint" {
  expect matched([node(10, name: 1), node(20, name: 2)], [node(20, name: 1), node(10, name: 2)])
    == ["0|0 name", "1|1 name"]
}

test "a changed constant is paired once its lookalikes are out of the way" {
  expect matched([node(90), node(11), node(12)], [node(90), node(13), node(11)])
    == ["0|0 fingerprint", "1|2 code", "2|1 shape"]
}

test "twins are told apart by where they're called, and so are their callees" {
  before = [node(10, [1, 2]), node(20, [3]), node(20, [4]), node(30), node(30)]
  after = [node(10, [2, 1]), node(20, [3]), node(20, [4]), node(30), node(30)]
  expect matched(before, after) == [
    "0|0 fingerprint",
    "1|2 site_and_code",
    "2|1 site_and_code",
    "3|4 site_and_code",
    "4|3 site_and_code",
  ]
}

test "twins are told apart by what they call" {
  before = [node(10), node(20), node(30, [0]), node(30, [1])]
  after = [node(10), node(20), node(30, [1]), node(30, [0])]
  expect matched(before, after)[2..] == ["2|3 callees_and_code", "3|2 callees_and_code"]
}

test "a constant that's changed to a neighbor's doesn't steal its partner" {
  expect matched([node(10, [1, 2]), node(21), node(22)], [node(10, [1, 2]), node(22), node(23)])
    == ["0|0 fingerprint", "1|1 site_and_shape", "2|2 site_and_shape"]
}

test "a caller that gained a call still vouches for its callees" {
  before = [node(10, [1], name: 1), node(20), node(20)]
  after = [node(30, [3, 2], name: 1), node(20), node(20), node(40)]
  expect matched(before, after) == ["0|0 name", "1|2 site_and_code", "2|1 code", "|3 nothing"]
}

test "a rewritten function is paired by its caller or its callee, unless the names differ" {
  expect matched([node(10, [1]), node(20)], [node(10, [1]), node(30)])[1] == "1|1 site"
  expect matched([node(10), node(20, [0])], [node(10), node(30, [0])])[1] == "1|1 sole_caller"
  expect matched([node(10, [1]), node(20, name: 1)], [node(10, [1]), node(30, name: 2)])[1..]
    == ["1| nothing", "|1 nothing"]
}

test "most call sites win, and an even split is ambiguous" {
  expect matched([node(10, [1, 1, 1]), node(20)], [node(10, [2, 1, 2]), node(20), node(20)])[1..]
    == ["1|2 site_and_code", "|1 nothing"]
  expect matched([node(10, [1, 1]), node(20)], [node(10, [2, 1]), node(20), node(20)])[1..]
    == ["1|1 2 conflict"]
}

test "a pair that wins a tie in a recount is put down to its code, and not to a majority" {
  // Node 1 is paired too late for its site to give a clue about node 2.
  before = [node(10, [2]), node(21, [2]), node(31), node(22)]
  after = [node(10, [4]), node(21, [2]), node(31), node(22), node(32)]
  expect matched(before, after)[2..] == ["2|2 site_and_code", "3|3 code", "|4 nothing"]
}

test "twins that nothing tells apart are ambiguous, and so is a copy of one" {
  expect matched([node(10), node(20), node(20)], [node(10), node(20), node(20)])[1..]
    == ["1 2|1 2 twins"]
  expect matched([node(10), node(20)], [node(10), node(20), node(20)])[1..] == ["1|1 2 shape"]
}

test "callers are told apart by which twins they call, and then tell those apart" {
  side = [node(10), node(20, [3]), node(20, [5]), node(30), node(30), node(40), node(40)]
  expect matched(side, side)[1..4] == ["1|1 twins", "2|2 twins", "3|3 site_and_code"]
}

test "twins don't keep their edited lookalike from its partner" {
  expect matched([node(10), node(21), node(21), node(22)], [node(10), node(23), node(21), node(21)])
    == ["0|0 fingerprint", "1 2|2 3 twins", "3|1 shape"]
}
