// Finds the area of some named functions and data: those, and the unnamed helpers that are theirs
// alone. Nothing in one build uses anything in the other, so one search serves both.

import graph { Graph }
import ./comparison { Comparison }

// Each node's uses of the nodes that could be helpers.
pub type Uses { graph: Graph }

pub fn Uses.new(found: Comparison) -> Uses {
  graph = Graph.filled_by(found.items.size, (edges, node) => {
    for slot in 0..found.items[node].body.references.size {
      used = found.target(node, slot)
      if could_help(found, used) { edges.add(used) }
    }
  })

  Uses { graph }
}

fn could_help(found: Comparison, node: Size) -> Bool {
  found.items[node].symbol.name.is_empty() and node != found.roots.0 and node != found.roots.1
}

// For each node, whether it's in the area of these named ones. What they don't lead to is outside,
// and so is all that it leads to. The way to any other node only passes through others, so those
// are the helpers.
pub fn Uses.area(self, named: [Int]) -> List<Bool> {
  // allow(slow-guard): checking the few named nodes costs far less than the search.
  is_unreached = @graph.reached(named).map(is_reached => not is_reached)
  @graph.descendants(is_unreached).map(is_outside => not is_outside)
}
