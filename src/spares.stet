// A conflict only has the nodes that some clue pointed to. If one of those has a twin in the other
// build that nothing pointed to, that twin is left over, though it could well be the partner.

import graph { UnionFind }
import ./ledger { Entry, Ledger }
import ./majority
import ./nodes { Graph }
import ./sites { Sites }
import ./twins { Twins }

// Twins that are left over, and the numbers of the conflicts that lack them.
type Shortage { spares: List<Size>, conflicts: List<Size> } where conflicts.size > 0

// Adds such twins to the conflicts that lack them. Conflicts that lack the same ones become one.
pub fn join_conflicts(sites: Sites, take ledger: Ledger) -> Ledger {
  proved require ledger.entry_of.size == sites.graph.nodes.size
  proved require every place in ledger.entry_of { place is not none }

  claim result.entry_of.size == sites.graph.nodes.size
  claim every place in result.entry_of { place is not none }

  is_loose = loose_nodes(sites.graph, ledger)
  if not is_loose.has(true) { return ledger }
  groups = grown_conflicts(ledger, find_shortages(sites, ledger, is_loose))

  // A spare leaves its entry, and so any partner that it had is left alone.
  var is_taken = List.filled(is_loose.size, false)
  for group in groups {
    for node in group { is_taken[node] = true }
  }

  var joined = ledger.filter(entry => not entry.members.any(node => is_taken[node]))
  for group in take groups { joined.record(group, :conflict) }
  joined.close()
  joined
}

// For each node, whether its entry may have a spare: it's left over, and has the code of something
// on the other side of a conflict.
fn loose_nodes(graph: Graph, ledger: Ledger) -> List<Bool> {
  var wanted = Set<(u64, Size)>(), is_loose = List.filled(graph.nodes.size, false)
  for entry in ledger.entries {
    if entry.basis is not :conflict { continue }
    for node in entry.members { wanted.add((graph.nodes[node].code, 1 - graph.side(node))) }
  }

  for entry in ledger.entries {
    if is_left_over(entry)
        and entry.members.any(node => wanted.has((graph.nodes[node].code, graph.side(node)))) {
      for node in entry.members { is_loose[node] = true }
    }
  }

  is_loose
}

// Whether it's a node that has no partner, or a pair that only looks alike.
fn is_left_over(entry: Entry) -> Bool {
  entry.members.size <= 2
    and entry.basis is :nothing | :callees_and_shape | :caller_and_shape | :shape | :resemblance
}

// Sorts the loose nodes and those in conflicts into twins. A conflict lacks a class's loose nodes
// if it has more of that class on one side, and they have more on the other.
fn find_shortages(sites: Sites, ledger: Ledger, is_loose: [Bool]) -> List<Shortage> {
  graph = sites.graph
  settled = ledger.filter(entry => entry.basis is not :conflict and not is_loose[entry.members[0]])
  found = twins.find(graph, settled)
  tied = tied_across(sites, ledger, settled, found)
  found.classes().filter_map(class => {
    spares = class.filter(node => is_loose[node] and not tied.has(node))
    extra = graph.surplus(spares)
    conflicts = class
      .filter(node => not is_loose[node])
      .group_by(node => entry_number(ledger, node))
      .filter_map((number, part) => if graph.surplus(part) * extra < 0 { number } else { none })
    if conflicts.is_empty() { none } else { Shortage { spares, conflicts } }
  })
}

// The open nodes that some site ties to one that isn't their twin. As spares, they'd be parted from
// the partner that the site bears out, or hide that its call was sent to different code.
fn tied_across(sites: Sites, ledger: Ledger, settled: Ledger, found: Twins) -> Set<Size> {
  is_open = settled.entry_of.map(place => place is none)
  var tied = Set<Size>()
  for voter in ledger.pairs() {
    for vote in majority.votes_of(sites, voter, is_open) {
      if not found.has(vote) and vote.before != voter.before { tied.extend(vote.members()) }
    }
  }

  tied
}

// Returns the nodes of each conflict with its spares, in ascending order.
fn grown_conflicts(ledger: Ledger, shortages: [Shortage]) -> List<List<Size>> {
  // A node's home is the number of a conflict that it goes in, and `links` joins those numbers.
  var homes = Map<Size, Size>(), links = UnionFind.new()
  for number, entry in ledger.entries {
    if entry.basis is not :conflict { continue }
    for node in entry.members { homes[node] = number }
  }

  for shortage in shortages {
    home = shortage.conflicts[0]
    for node in shortage.spares { homes[node] = home }
    for number in shortage.conflicts { _ = links.union(home, number) }
  }

  homes.keys().sorted().group_by(node => links.find(homes[node])).values()
}

fn entry_number(ledger: Ledger, node: Size) -> Size {
  ledger.entry_of[node] else panic("every node has an entry")
}
