// Finds the areas of groups of named functions and data: those, and the unnamed helpers that are
// theirs alone. Nothing in one build uses anything in the other, so one search serves both. Any
// area may take a search of everything, so 64 are found at once, with a bit for each.

import graph { Components, Graph }
import parallel
import ./comparison { Comparison }

const batch_size = 64

// Each batch has a mask for each node, or none at all if its groups are empty.
pub type Areas { batches: List<List<u64>> }

// Each group lists named nodes, and its area has the same number.
pub fn Areas.new(found: Comparison, groups: [List<Size>]) -> Areas {
  could_help = List.filled_by(found.items.size, node => {
    found.items[node].symbol.name.is_empty() and node != found.roots.0 and node != found.roots.1
  })

  uses = Graph.filled_by(found.items.size, (edges, node) => {
    for slot in 0..found.items[node].body.references.size {
      used = found.target(node, slot)
      if could_help[used] { edges.add(used) }
    }
  })

  users = uses.reversed()
  cycles = users.strongly_connected_components()
  batches = parallel.filled_by(groups.size.ceil_div(batch_size), number => {
    batch = groups[number * batch_size..].first_items(batch_size)
    if batch.all(group => group.is_empty()) { return List<u64>() }
    with_helpers(users, cycles, masks_of(batch, found.items.size))
  })

  Areas { batches }
}

pub fn Areas.has(self, area: Size, node: Size) -> Bool {
  @batches[area / batch_size].get(node) is some(mask) and ((mask >> (area % batch_size)) & 1) == 1
}

fn masks_of(batch: [List<Size>], node_count: Size) -> List<u64> {
  var masks = List.filled(node_count, u64(0))
  for bit, group in batch {
    for node in group { masks[node] |= u64(1) << bit }
  }

  masks
}

// `users` leads from each node that could be a helper to those that use it. What the named nodes
// don't lead to is outside, and so is all that it leads to. The way to any other node only passes
// through others, so those are the helpers.
fn with_helpers(users: Graph, cycles: Components, named: [u64]) -> List<u64> {
  unreached = users.gather_bits(cycles, copy named).map(reached => ~reached)
  users.gather_bits(cycles, unreached).map(outside => ~outside)
}
