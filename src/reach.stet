// Finds what can run. A node is live if some chain of calls and addresses leads to it from its
// build's entry point.

import ./comparison { Comparison }

// For each node, whether it's live.
pub fn live_nodes(found: Comparison) -> List<Bool> {
  claim covers_runs(found, result)

  var is_reached = List.filled(found.items.size, false)
  var pending: List<Size> = [found.roots.before, found.roots.after]
  is_reached[found.roots.before] = true
  is_reached[found.roots.after] = true
  while pending.pop() is some(node) {
    invariant is_reached.size == found.items.size
      and is_reached[found.roots.before]
      and is_reached[found.roots.after]

    // Whatever has been reached is either still pending, or has had all that it uses marked.
    invariant every other, is_marked in is_reached {
      if is_marked { pending.has(other) or marks_uses(found, is_reached, other) }
    }

    for slot in 0..found.items[node].body.references.size {
      invariant every other, is_marked in is_reached {
        if is_marked {
          other == node or pending.has(other) or marks_uses(found, is_reached, other)
        }
      }

      invariant every done in 0..slot {
        is_reached.get(found.referent(node, found.items[node].body.references[done])) == true
      }

      used = found.target(node, slot)
      if not is_reached[used] { pending.push(used) }
      is_reached[used] = true
    }
  }

  is_reached
}

// The terms that the claims use.

// Whether both entry points are marked, and so is all that anything marked calls or addresses.
pub spec fn covers_runs(found: Comparison, marks: [Bool]) -> Bool {
  marks.get(found.roots.before) == true
    and marks.get(found.roots.after) == true
    and every node in 0..found.items.size {
      if marks.get(node) == true { marks_uses(found, marks, node) }
    }
}

pub spec fn marks_uses(found: Comparison, marks: [Bool], node: Int) -> Bool {
  found.items.get(node) is some(item) and every reference in item.body.references {
    marks.get(found.referent(node, reference)) == true
  }
}
