// Pairs old nodes with new ones, always by the strongest evidence at hand.
//
// Nothing here may depend on a node's number, which comes from its address. Evidence is gathered
// for a whole round before any of it is used, and a tie is never broken. So if one side is the
// other rearranged, no node can get the wrong partner.

import ./clues { Clues }
import ./ledger { Basis, Ledger }
import ./nodes { Graph }
import ./proposals

type Matcher { ledger: Ledger, clues: Clues }

pub fn match_up(graph: Graph) -> Ledger {
  claim result.entry_of.size == graph.nodes.size
  claim every place in result.entry_of { place is not none }

  var matcher = Matcher {
    ledger: Ledger.new(graph.nodes.size),
    clues: Clues.new(graph.nodes.size, graph.old_count),
  }

  matcher.give_own_clues(graph)
  matcher.follow_clues(:shape)
  matcher.ledger.close()
  matcher.ledger
}

fn Matcher.give_own_clues(edit self, graph: Graph) {
  var shape_counts = Map<u64, [u32; 2]>()
  for number, node in graph.nodes {
    shape_counts.get_or_insert(node.shape, [0, 0])[graph.side(number)] += 1
  }

  for number, node in graph.nodes {
    if node.name is some(name) { @clues.give(number, :name, name) }

    // Among nodes that differ only in their constants, equal code proves little, since an edit can
    // turn one into another.
    if shape_counts[node.shape] == [1, 1] { @clues.give(number, :fingerprint, node.code) }
    @clues.give(number, :code, node.code)
    @clues.give(number, :shape, node.shape)
  }
}

// Goes on until no clue that's at least as strong as `weakest` points anywhere.
fn Matcher.follow_clues(edit self, weakest: Basis) {
  while @clues.strongest() is some(basis) and Int(basis) <= Int(weakest) {
    first_entry = @ledger.entries.size
    proposals.decide(edit @ledger, @clues.propose(basis), basis)
    for entry in @ledger.entries[first_entry..] {
      for member in entry.members { @clues.retire(member) }
    }
  }
}
