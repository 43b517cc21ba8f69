// Counts the call sites of a finished match, to find the partners that they disagree about. The
// matcher can't do that as it goes, since it acts on the first and strongest clue, and the sites
// that would outvote it may have a weaker one, or be in callers that aren't paired yet.

part agreement

import ./ledger { Entry, Ledger }
import ./nodes { Graph, Link, Pair }
import ./proposals { Proposal }
import ./sites { Sites }
import ./tallies { Likeness, Tally }
import ./twins

// Counts the votes for each pair that shares a node with another. If the ledger was matched with
// some pairs `suspended`, each of those keeps at least one vote, since its voters may have been
// suspended too.
pub fn disputes(sites: Sites, ledger: Ledger, suspended: [Tally] = []) -> List<Tally> {
  graph = sites.graph

  // What the sites agreed on is only reopened by `against_looks`.
  is_eligible = ledger.entry_of.map(place => {
    place is some(number)
      and not is_sure(ledger.entries[number])
      and ledger.entries[number].basis is not :agreement
  })

  var counts = count_votes(sites, ledger, is_eligible)
  for tally in suspended { _ = counts.get_or_insert(tally.pair, 1) }
  rivals = with_rivals(counts.keys())
  if rivals.is_empty() { return [] }

  // Equal code keeps its vote if its rivals have none, since the matcher may have followed one.
  surplus = surplus_by_code(graph)
  valid = rivals.filter(pair => is_valid(graph, surplus, pair))
  contested = Set.of(with_rivals(valid))
  kept = valid.filter(pair => contested.has(pair) or keeps_code(graph, pair))
  counted = kept.map(pair => Tally { pair, votes: counts[pair] })
  with_likeness(graph, ledger, rivals, counted)
}

// How many more old nodes than new ones have each code.
fn surplus_by_code(graph: Graph) -> Map<u64, Int> {
  var surplus = Map<u64, Int>()
  for number, node in graph.nodes {
    surplus.get_or_insert(node.code, 0) += graph.surplus([number])
  }

  surplus
}

fn is_valid(graph: Graph, surplus: Map<u64, Int>, pair: Pair) -> Bool {
  (before, after) = (graph.nodes[pair.before], graph.nodes[pair.after])

  // If both callees are in both builds, it's the caller that was edited.
  is_redirected =
    before.code != after.code and surplus[before.code] == 0 and surplus[after.code] == 0
  not is_redirected
    and before.is_data == after.is_data
    and (before.shape == after.shape or not before.is_named_unlike(after))
}

// Gives a likeness to each pair that has the very same code, and ties with a rival.
fn with_likeness(
  graph: Graph,
  ledger: Ledger,
  rivals: [Pair],
  take counted: List<Tally>,
) -> List<Tally> {
  var level = Map<(Size, Int), Int>()  // how many of a node's pairs have that many votes
  for tally in counted {
    for node in tally.pair.members() { level.increment((node, tally.votes)) }
  }

  has_likeness = counted.map(tally => {
    keeps_code(graph, tally.pair)
      and tally.pair.members().any(node => level[(node, tally.votes)] > 1)
  })

  if not has_likeness.has(true) { return counted }
  disputed = nodes_of(rivals)
  by_sure = twins.find(graph, ledger.filter(is_sure))
  by_undisputed = twins.find(graph, ledger.filter(entry => {
    entry.pair() is some(pair) and not pair.involves(disputed)
  }))

  for at, edit tally in counted {
    if has_likeness[at] {
      tally.likeness = likeness_of_same_code(by_sure.has(tally.pair), by_undisputed.has(tally.pair))
    }
  }

  counted
}

table likeness_of_same_code(is_twins_by_sure: Bool, is_twins_by_undisputed: Bool) -> Likeness {
  true  | true  => :twins_by_both
  true  | false => :twins_by_sure
  false | true  => :twins_by_undisputed
  false | false => :same_code
}

// A name or a distinctive fingerprint outweighs any number of sites.
fn is_sure(entry: Entry) -> Bool { entry.basis is :name | :fingerprint }

fn nodes_of(pairs: [Pair]) -> Set<Size> { Set.of(pairs.flat_map(pair => pair.members())) }

fn keeps_code(graph: Graph, pair: Pair) -> Bool {
  graph.nodes[pair.before].code == graph.nodes[pair.after].code
}

// Returns the contested pairs of equal code and their rivals. Each is left with just one vote, so
// that none of them wins.
pub fn suspend(graph: Graph, counted: [Tally]) -> List<Tally> {
  pairs = counted.map(tally => tally.pair)
  kept = nodes_of(with_rivals(pairs).filter(pair => keeps_code(graph, pair)))
  pairs.filter(pair => pair.involves(kept)).map(pair => Tally { pair, votes: 1 })
}

// Whether the ledger already has the entries that these votes would make.
pub fn is_followed(ledger: Ledger, counted: [Tally]) -> Bool {
  counted.is_empty()
    or outcome(ledger.entry_of.size, counted).entries.all(entry => ledger.lists(entry.members))
}

// The pairs that win their ties by being twins.
pub fn won_by_twins(graph: Graph, counted: [Tally]) -> List<Tally> {
  elected = outcome(graph.nodes.size, counted)
  counted.filter(tally => tally.likeness.is_twins and elected.has_pair(tally.pair))
}

// The entries that these votes make by themselves.
fn outcome(node_count: Size, counted: [Tally]) -> Ledger {
  var elected = Ledger.new(node_count)
  tallies.elect(edit elected, counted)
  elected
}

// The two entry points are one more site, which belongs to no pair.
fn root_votes(graph: Graph, is_eligible: [Bool]) -> Map<Pair, Int> {
  var counts = Map<Pair, Int>()
  if graph.roots.members().all(root => is_eligible[root]) { counts.increment(graph.roots) }
  counts
}

fn count_votes(sites: Sites, ledger: Ledger, is_eligible: [Bool]) -> Map<Pair, Int> {
  var counts = root_votes(sites.graph, is_eligible)
  for voter in ledger.pairs() {
    for vote in votes_of(sites, voter, is_eligible) { counts.increment(vote) }
  }

  counts
}

// The old and the new node of each of a pair's sites that has one of each.
pub fn votes_of(sites: Sites, voter: Pair, is_eligible: [Bool]) -> List<Pair> {
  var uses = sites.of_pair(voter), votes = List<Pair>()
  uses.retain(used => is_eligible[used.target])
  for site in uses.chunks_by(used => used.site) {
    if site is [was, now] and sites.graph.side(was.target) < sites.graph.side(now.target) {
      votes.push(Pair { before: was.target, after: now.target })
    }
  }

  votes
}

// The pairs that share a node with another.
fn with_rivals(pairs: [Pair]) -> List<Pair> {
  var counts = Map<Size, Int>()
  for pair in pairs {
    counts.increment(pair.before)
    counts.increment(pair.after)
  }

  pairs.filter(pair => counts[pair.before] > 1 or counts[pair.after] > 1)
}
