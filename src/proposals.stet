// Turns suggested pairs into entries, without ever breaking a tie by their order.

import graph { UnionFind }
import ./ledger { Basis, Ledger }
import ./nodes { Pair }

// Suggests that an old node and a new one are partners. `likeness` is only above 0 where it has the
// same code on both sides, and its call sites tie with a rival's. It's above 1 if they're twins
// too.
pub data Proposal { pair: Pair, score: Int, likeness: Int = 0 }

// Accepts the best proposals first, by score and then by likeness. Those that are level in both and
// share a node become one ambiguous entry. So the order of the list doesn't matter. It mustn't have
// a pair twice.
pub fn decide(edit ledger: Ledger, take proposals: List<Proposal>, basis: Basis) {
  proposals.sort_by(proposal => (-proposal.score, -proposal.likeness))
  for level in proposals.chunks_by(proposal => (proposal.score, proposal.likeness)) {
    reason = if level[0].likeness > 0 { Basis.site_and_code } else { basis }
    record_level(edit ledger, level.map(proposal => proposal.pair), reason)
  }
}

// Accepts pairs that the evidence ranks equally, except for those with a node that's taken. Pairs
// that share a node become one ambiguous entry.
pub fn record_level(edit ledger: Ledger, take pairs: List<Pair>, basis: Basis) {
  pairs.retain(pair => ledger.are_open(pair))
  for members in take connected_groups(pairs) {
    ledger.record(members, if members.size == 2 { basis } else { :conflict })
  }
}

fn connected_groups(pairs: [Pair]) -> List<List<Size>> {
  var nodes = Map<Size, Size>(), joined = UnionFind.new()
  for pair in pairs {
    first = nodes.get_or_insert(pair.before, nodes.size)
    second = nodes.get_or_insert(pair.after, nodes.size)
    _ = joined.union(first, second)
  }

  var groups = List.filled(nodes.size, List<Size>())
  for node, number in nodes { groups[joined.find(number)].push(node) }
  groups.retain(group => not group.is_empty())
  for edit group in groups { group.sort() }
  groups
}
