import ./nodes { Link, Node }

// A node's shape is the tens of its code, so 11 and 12 differ only in a constant.
fn node(code: u64, targets: [u32] = [], name: u64? = none) -> Node {
  Node { name, code, shape: code / 10, links: targets.map(target => Link { target, lead_in: 0 }) }
}

// Each side starts at its first node. Each entry is written with its nodes' positions on their own
// sides, as in "0 1|2 conflict".
fn matched(take before: List<Node>, take after: List<Node>) -> List<Text> {
  graph = Graph.new(before, after, (0, 0))
  match_up(graph).entries.sorted_by(entry => entry.members[0]).map(entry => {
    olds = entry.members.filter(n => n < graph.old_count).map(n => "{n}")
    news = entry.members.filter(n => n >= graph.old_count).map(n => "{n - graph.old_count}")
    "{olds.join(" ")}|{news.join(" ")} {entry.basis.name}"
  })
}

test "distinctive nodes are paired wherever they are, and the rest are left alone" {
  expect matched([node(10), node(20), node(30)], [node(10), node(40), node(20)])
    == ["0|0 fingerprint", "1|2 fingerprint", "2| nothing", "|1 nothing"]
}

test "a name outweighs a fingerprint" {
  expect matched([node(10, name: 1), node(20, name: 2)], [node(20, name: 1), node(10, name: 2)])
    == ["0|0 name", "1|1 name"]
}

test "a changed constant is paired once its lookalikes are out of the way" {
  expect matched([node(90), node(11), node(12)], [node(90), node(13), node(11)])
    == ["0|0 fingerprint", "1|2 code", "2|1 shape"]
}
