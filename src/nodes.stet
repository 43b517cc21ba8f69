// What the matcher sees: nodes with fingerprints, and links between them. The nodes are either the
// symbols of two builds or the blocks of two functions. Fingerprints only suggest matches, so one
// that collides can't hide a change.

import splitmix

// A call, a taken address or a branch. `lead_in` and `lead_out` are hashes of the steps before and
// after it, as far as another link or the edge of its `block`.
pub data Link { target: u32, block: u32 = 0, lead_in: u32, lead_out: u32 = 0 }

pub data Node {
  is_data: Bool = false,
  name: u64? = none,
  code: u64,   // a hash of everything but where its links lead
  shape: u64,  // the same, without its constants
  links: List<Link> = [],
}

pub fn Node.is_named_unlike(self, other: Node) -> Bool {
  @name is some(mine) and other.name is some(theirs) and mine != theirs
}

// A node's link number `slot`, seen from its other end.
pub data Caller { node: u32, slot: u32 }

// An old node and a new one.
pub data Pair { before: Size, after: Size }

pub fn Pair.members(self) -> [Size; 2] { [@before, @after] }

pub fn Pair.involves(self, nodes: Set<Size>) -> Bool { nodes.has(@before) or nodes.has(@after) }

// The old nodes come first. `roots` is where the old and the new side start.
pub type Graph {
  pub readonly nodes: List<Node>,
  pub readonly old_count: Size,
  pub readonly roots: Pair,
  all_callers: List<Caller>,
  caller_starts: List<u32>,  // where each node's callers begin, and then where the last one's end
}

// Each side's root and links count from its own first node.
pub fn Graph.new(take before: List<Node>, take after: List<Node>, roots: (Size, Size)) -> Graph {
  old_count = before.size
  for edit node in after {
    for edit link in node.links { link.target += u32(old_count) }
  }

  before.append(after)
  var starts = List.filled(before.size + 1, u32(0))
  for node in before {
    for link in node.links { starts[link.target] += 1 }
  }

  // Each start is first its node's end, and moves down as the callers are filled in.
  for at in 1..starts.size { starts[at] += starts[at - 1] }
  var all_callers = List.filled(starts[before.size], Caller { node: 0, slot: 0 })
  for number, node in reverse before {
    for slot, link in reverse node.links {
      starts[link.target] -= 1
      all_callers[starts[link.target]] = Caller { node: u32(number), slot: u32(slot) }
    }
  }

  Graph {
    nodes: before,
    old_count,
    roots: Pair { before: roots.0, after: old_count + roots.1 },
    all_callers,
    caller_starts: starts,
  }
}

pub fn Graph.callers(self, node: Size) -> [Caller] {
  @all_callers[@caller_starts[node]..@caller_starts[node + 1]]
}

// 0 for an old node, and 1 for a new one.
pub fn Graph.side(self, node: Size) -> Size { Int(node >= @old_count) }

// How many more of these nodes are old than new.
pub fn Graph.surplus(self, nodes: [Size]) -> Int { nodes.sum(node => 1 - 2 * @side(node)) }

// Adds a number to a hash.
pub fn combine(hash: u64, number: u64) -> u64 {
  splitmix.mix((hash +% 1) *% splitmix.increment +% number)
}
