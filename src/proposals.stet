// Turns suggested pairs into entries, without ever breaking a tie by their order.

import graph { UnionFind }
import ./ledger { Basis, Ledger }

// Suggests that an old node and a new one are partners. `likeness` is only above 0 where it has the
// same code on both sides, and its call sites tie with a rival's. It's above 1 if they're twins
// too.
pub data Proposal { before: Size, after: Size, score: Int, likeness: Int = 0 }

pub fn Proposal.pair(self) -> (Size, Size) { (@before, @after) }

pub fn Proposal.involves(self, nodes: Set<Size>) -> Bool { nodes.has(@before) or nodes.has(@after) }

// Accepts the best proposals first, by score and then by likeness. Those that are level in both and
// share a node become one ambiguous entry. So the order of the list doesn't matter. It mustn't have
// a pair twice.
pub fn decide(edit ledger: Ledger, take proposals: List<Proposal>, basis: Basis) {
  proposals.sort_by(proposal => (-proposal.score, -proposal.likeness))
  for level in proposals.chunks_by(proposal => (proposal.score, proposal.likeness)) {
    reason = if level[0].likeness > 0 { Basis.site_and_code } else { basis }
    live = level.filter(each => ledger.is_open(each.before) and ledger.is_open(each.after))
    for members in take connected_groups(live) {
      ledger.record(members, if members.size == 2 { reason } else { :conflict })
    }
  }
}

fn connected_groups(proposals: [Proposal]) -> List<List<Size>> {
  var nodes = Map<Size, Size>(), joined = UnionFind.new()
  for proposal in proposals {
    first = nodes.get_or_insert(proposal.before, nodes.size)
    second = nodes.get_or_insert(proposal.after, nodes.size)
    _ = joined.union(first, second)
  }

  var groups = List.filled(nodes.size, List<Size>())
  for node, number in nodes { groups[joined.find(number)].push(node) }
  groups.retain(group => not group.is_empty())
  for edit group in groups { group.sort() }
  groups
}
