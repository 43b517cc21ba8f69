// A conflict only has the nodes that some clue pointed to. If one of those has a twin in the other
// build that nothing pointed to, that twin is left over, though it could well be the partner.

import graph { UnionFind }
import ./ledger { Entry, Ledger }
import ./majority
import ./nodes { Graph }
import ./sites { Sites }
import ./twins { Twins }

// Adds such twins to the conflicts that lack them. Conflicts that lack the same ones become one.
pub fn join_conflicts(sites: Sites, take ledger: Ledger) -> Ledger {
  proved require ledger.entry_of.size == sites.graph.nodes.size
  proved require every place in ledger.entry_of { place is not none }

  claim result.entry_of.size == sites.graph.nodes.size
  claim every place in result.entry_of { place is not none }

  groups = grown_conflicts(sites, ledger)
  if groups.is_empty() { return ledger }
  var joined = Ledger.new(sites.graph.nodes.size)
  for group in take groups { joined.record(group, :conflict) }
  for entry in ledger.entries {
    is_whole = entry.members.all(node => joined.is_open(node))
    if is_whole { joined.record(entry.members, entry.basis) }
  }

  joined.close()
  joined
}

// Returns each conflict with its spares, in ascending order, or nothing if there can be no spares.
fn grown_conflicts(sites: Sites, ledger: Ledger) -> List<List<Size>> {
  graph = sites.graph
  conflicts = ledger.entries.filter(entry => entry.basis is :conflict)
  wanted = Set.of(conflicts.flat_map(entry => {
    entry.members.map(node => (graph.nodes[node].code, 1 - graph.side(node)))
  }))

  has_spare = ledger.entries.map(entry => {
    entry.members.any(node => wanted.has((graph.nodes[node].code, graph.side(node))))
      and is_left_over(entry)
  })

  if not has_spare.has(true) { return [] }
  var settled = Ledger.new(graph.nodes.size)
  for number, entry in ledger.entries {
    if entry.basis is not :conflict and not has_spare[number] {
      settled.record(entry.members, entry.basis)
    }
  }

  found = twins.find(graph, settled)
  tied = tied_across(sites, ledger, settled, found)

  // The entries' numbers are joined, and each spare goes with one of the conflicts that lack it.
  var links = UnionFind.new(), homes = Map<Size, Size>()
  for class in found.classes() {
    spares = class.filter(node => has_spare[entry_number(ledger, node)] and not tied.has(node))
    extra = surplus(graph, spares)
    lacking = class.group_by(node => entry_number(ledger, node)).filter_map((number, part) => {
      if not has_spare[number] and surplus(graph, part) * extra < 0 { number } else { none }
    })

    home = lacking.first() else continue
    for number in lacking { _ = links.union(home, number) }
    for node in spares { homes[node] = home }
  }

  for entry in conflicts {
    for node in entry.members { homes[node] = entry_number(ledger, node) }
  }

  homes.keys().sorted().group_by(node => links.find(homes[node])).values()
}

// Whether it's a node that has no partner, or a pair that only looks alike.
fn is_left_over(entry: Entry) -> Bool {
  entry.members.size <= 2
    and entry.basis is :nothing | :callees_and_shape | :caller_and_shape | :shape | :resemblance
}

// The nodes that some site ties to one in another of these classes. As spares, they'd be parted
// from the partner that the site bears out, or hide that its call was sent to different code.
fn tied_across(sites: Sites, ledger: Ledger, settled: Ledger, found: Twins) -> Set<Size> {
  is_open = settled.entry_of.map(place => place is none)
  var tied = Set<Size>()
  for voter in ledger.pairs() {
    for vote in majority.votes_of(sites, voter, is_open) {
      if not found.has(vote) and vote.before != voter.before { tied.extend(vote.members()) }
    }
  }

  tied
}

fn entry_number(ledger: Ledger, node: Size) -> Size {
  ledger.entry_of[node] else panic("every node has an entry")
}

// How many more of these nodes are old than new.
fn surplus(graph: Graph, nodes: [Size]) -> Int { nodes.sum(node => 1 - 2 * graph.side(node)) }
