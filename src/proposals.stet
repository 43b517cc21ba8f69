// Turns suggested pairs into entries, without ever breaking a tie by their order.

import graph { UnionFind }
import ./ledger { Basis, Ledger }
import ./nodes { Pair }

// Suggests that an old node and a new one are partners.
pub data Proposal { pair: Pair, score: Int }

// Accepts the proposals with the highest score first. So the order of the list doesn't matter. It
// mustn't have a pair twice.
pub fn decide(edit ledger: Ledger, take proposals: List<Proposal>, basis: Basis) {
  proposals.sort_by(proposal => -proposal.score)
  for level in proposals.chunks_by(proposal => proposal.score) {
    record_level(edit ledger, level.map(proposal => proposal.pair), basis)
  }
}

// Accepts pairs that the evidence ranks equally, except for those with a node that's taken. Pairs
// that share a node become one ambiguous entry.
pub fn record_level(edit ledger: Ledger, take pairs: List<Pair>, basis: Basis) {
  pairs.retain(pair => ledger.are_open(pair))
  for members in take connected_groups(pairs) {
    ledger.record(members, if members.size == 2 { basis } else { :conflict })
  }
}

fn connected_groups(pairs: [Pair]) -> List<List<Size>> {
  var nodes = Map<Size, Size>(), joined = UnionFind.new()
  for pair in pairs {
    first = nodes.get_or_insert(pair.before, nodes.size)
    second = nodes.get_or_insert(pair.after, nodes.size)
    _ = joined.union(first, second)
  }

  var groups = List.filled(nodes.size, List<Size>())
  for node, number in nodes { groups[joined.find(number)].push(node) }
  groups.retain(group => not group.is_empty())
  for edit group in groups { group.sort() }
  groups
}
