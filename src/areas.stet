// Finds the areas of groups of named functions and data: those, and the unnamed helpers that are
// theirs alone. Nothing in one build uses anything in the other, so one search serves both. Any
// area may take a search of everything, so 64 are found at once, with a bit for each.

import graph { Components, Graph }
import parallel
import ./comparison { Comparison }

const batch_size = 64

// Each batch has a mask for each node, or none at all if its groups are empty.
pub type Areas { batches: List<List<u64>> }

// `users` leads from each node that could be a helper to those that use it.
type Search { could_help: List<Bool>, users: Graph, cycles: Components }

// Each group lists named nodes, and its area has the same number.
pub fn Areas.new(found: Comparison, groups: [List<Size>]) -> Areas {
  claim every area, named in groups { result.is_sealed(found, area, named) }

  search = Search.new(found)
  batches = parallel.filled_by(groups.size.ceil_div(batch_size), number => {
    batch = groups[number * batch_size..].first_items(batch_size)
    search.masks_for(found, batch)
  })

  Areas { batches }
}

pub fn Areas.has(self, area: Size, node: Size) -> Bool {
  claim result == @holds(area, node)

  @batches[area / batch_size].get(node) is some(mask) and ((mask >> (area % batch_size)) & 1) == 1
}

fn Search.new(found: Comparison) -> Search {
  claim result.is_for(found)

  could_help = List.filled_by(found.items.size, node => {
    found.items[node].symbol.name.is_empty()
      and node != found.roots.before
      and node != found.roots.after
  })

  uses = Graph.filled_by(found.items.size, (edges, node) => {
    for slot in 0..found.items[node].body.references.size {
      used = found.target(node, slot)
      if could_help[used] { edges.add(used) }
    }
  })

  users = uses.reversed()
  cycles = users.strongly_connected_components()
  Search { could_help, users, cycles }
}

fn Search.masks_for(self, found: Comparison, batch: [List<Size>]) -> List<u64> {
  proved require @is_for(found) and batch.size <= 64

  claim every bit, group in batch { is_sealed_at(found, result, bit, group) }

  if batch.all(group => group.is_empty()) { return [] }
  named = masks_of(batch, found.items.size)

  // What the named nodes don't lead to is outside, and so is all that it leads to. The way to any
  // other node only passes through others, so those are the helpers.
  unreached = @users.gather_bits(@cycles, named).map(reached => ~reached)
  masks = @users.gather_bits(@cycles, unreached).map(outside => ~outside)
  if not @are_sealed(found, named, masks) { panic("only an area's own helpers are added to it") }
  masks
}

fn masks_of(batch: [List<Size>], node_count: Size) -> List<u64> {
  proved require batch.size <= 64

  claim result.size == node_count
  claim every node, mask in result {
    every bit, group in batch { has_bit(mask, bit) == group.has(node) }
  }

  var masks = List.filled(node_count, u64(0))
  for bit, group in batch {
    for at, member in group {
      invariant every node, mask in masks {
        every k in 0..64 {
          has_bit(mask, k)
            == ((k < bit and batch[k].has(node)) or (k == bit and group[..at].has(node)))
        }
      }

      masks[member] |= u64(1) << bit
    }
  }

  masks
}

// Checks that only helpers were added to the named nodes, and that all their users are inside.
fn Search.are_sealed(self, found: Comparison, named: [u64], masks: [u64]) -> Bool {
  proved require @is_for(found) and named.size == found.items.size

  claim if result {
    masks.size == found.items.size and every node, item in found.items {
      (may_be_helper(found, node) or masks[node] == named[node])
        and every reference in item.body.references {
          used = found.referent(node, reference)
          if may_be_helper(found, used) { is_subset(masks[used], masks[node]) }
        }
    }
  }

  masks.size == found.items.size and every node, item in found.items {
    (@could_help[node] or masks[node] == named[node])
      and every slot in 0..item.body.references.size {
        used = found.target(node, slot)
        not @could_help[used] or has_all_bits(masks[node], masks[used])
      }
  }
}

fn has_all_bits(whole: u64, part: u64) -> Bool {
  claim result == is_subset(part, whole)

  (part & ~whole) == 0
}

// The terms that the claims use.

pub spec fn Areas.holds(self, area: Int, node: Int) -> Bool {
  area >= 0 and @batches.get(area / 64) is some(masks) and is_marked(masks, area % 64, node)
}

spec fn is_marked(masks: [u64], bit: Int, node: Int) -> Bool {
  0 <= bit < 64 and masks.get(node) is some(mask) and has_bit(mask, bit)
}

spec fn is_subset(part: u64, whole: u64) -> Bool {
  every bit in 0..64 {
    if has_bit(part, bit) { has_bit(whole, bit) }
  }
}

spec fn may_be_helper(found: Comparison, node: Int) -> Bool {
  found.items.get(node) is some(item)
    and item.symbol.name.size == 0
    and node != found.roots.before
    and node != found.roots.after
}

spec fn Search.is_for(self, found: Comparison) -> Bool {
  @could_help.size == found.items.size
    and every node, could in @could_help { could == may_be_helper(found, node) }
}

// Whether the area has just these of the named nodes and the entry points, and whatever else it has
// is only used from inside it.
pub spec fn Areas.is_sealed(self, found: Comparison, area: Int, named: [Size]) -> Bool {
  area >= 0
    and @batches.get(area / 64) is some(masks)
    and is_sealed_at(found, masks, area % 64, named)
}

spec fn is_sealed_at(found: Comparison, masks: [u64], bit: Int, named: [Size]) -> Bool {
  every node, item in found.items {
    (may_be_helper(found, node) or is_marked(masks, bit, node) == named.has(node))
      and every reference in item.body.references {
        used = found.referent(node, reference)
        if may_be_helper(found, used) and is_marked(masks, bit, used) {
          is_marked(masks, bit, node)
        }
      }
  }
}
