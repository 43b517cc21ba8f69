// Counts the call sites of a finished match, to find the partners that they disagree about. The
// matcher can't do that as it goes, since it acts on the first and strongest clue, and the sites
// that would outvote it may have a weaker one, or be in callers that aren't paired yet.

part agreement

import ./ledger { Entry, Ledger }
import ./nodes { Graph, Pair }
import ./proposals { Proposal }
import ./sites { Sites }
import ./twins

// Proposes each pair that shares a node with another, scored by the number of sites that vote for
// it. If the ledger was matched with some votes `suspended`, each of those keeps at least one site,
// since its voters may have been suspended too.
pub fn disputes(sites: Sites, ledger: Ledger, suspended: [Proposal] = []) -> List<Proposal> {
  graph = sites.graph

  // What the sites agreed on is only reopened by `against_looks`.
  is_eligible = ledger.entry_of.map(place => {
    place is some(number)
      and not is_sure(ledger.entries[number])
      and ledger.entries[number].basis is not :agreement
  })

  var counts = count_votes(sites, ledger, is_eligible)
  for vote in suspended { _ = counts.get_or_insert(vote.pair, 1) }
  rivals = with_rivals(counts.keys())
  if rivals.is_empty() { return [] }

  // Equal code keeps its vote if its rivals have none, since the matcher may have followed one.
  surplus = surplus_of(graph)
  valid = rivals.filter(pair => is_valid(graph, surplus, pair))
  contested = Set.of(with_rivals(valid))
  kept = valid.filter(pair => contested.has(pair) or keeps_code(graph, pair))
  var ranked = with_likeness(graph, kept.map(pair => Proposal { pair, score: counts[pair] }))

  // Code leaves out where calls lead, so twins rank higher. Being twins by the sure pairs alone
  // counts for most, since any other pair in the ledger may be wrong.
  if ranked.any(vote => vote.likeness > 0) {
    disputed = nodes_of(rivals)
    sure = pairs_where(ledger, is_sure)
    undisputed = pairs_where(ledger, entry => not entry.members.any(node => disputed.has(node)))
    favor_twins(graph, sure, 2, edit ranked)
    favor_twins(graph, undisputed, 1, edit ranked)
  }

  ranked
}

// How many more old nodes than new ones have each code.
fn surplus_of(graph: Graph) -> Map<u64, Int> {
  var surplus = Map<u64, Int>()
  for number, node in graph.nodes {
    surplus.get_or_insert(node.code, 0) += 1 - 2 * graph.side(number)
  }

  surplus
}

fn is_valid(graph: Graph, surplus: Map<u64, Int>, pair: Pair) -> Bool {
  (before, after) = (graph.nodes[pair.before], graph.nodes[pair.after])

  // If both callees are in both builds, it's the caller that was edited.
  is_redirected =
    before.code != after.code and surplus[before.code] == 0 and surplus[after.code] == 0
  not is_redirected
    and before.is_data == after.is_data
    and (before.shape == after.shape or not before.is_named_unlike(after))
}

// Among tied votes, those that lead to the very same code beat the rest.
fn with_likeness(graph: Graph, take votes: List<Proposal>) -> List<Proposal> {
  var counts = Map<(Size, Int), Int>()
  for vote in votes {
    counts.increment((vote.pair.before, vote.score))
    counts.increment((vote.pair.after, vote.score))
  }

  for edit vote in votes {
    is_tied =
      counts[(vote.pair.before, vote.score)] > 1 or counts[(vote.pair.after, vote.score)] > 1
    if is_tied and keeps_code(graph, vote.pair) { vote.likeness = 1 }
  }

  votes
}

// Raises the likeness of equal code that's a pair of twins, given the `settled` pairs.
fn favor_twins(graph: Graph, settled: Ledger, bonus: Int, edit votes: List<Proposal>) {
  var class_of = Map<Size, Size>()
  for number, class in twins.classes(graph, settled) {
    for node in class { class_of[node] = number }
  }

  for edit vote in votes {
    if vote.likeness > 0 and class_of[vote.pair.before] == class_of[vote.pair.after] {
      vote.likeness += bonus
    }
  }
}

// A name or a distinctive fingerprint outweighs any number of sites.
fn is_sure(entry: Entry) -> Bool { entry.basis is :name | :fingerprint }

fn pairs_where(ledger: Ledger, is_wanted: fn(Entry) -> Bool) -> Ledger {
  var pairs = Ledger.new(ledger.entry_of.size)
  for entry in ledger.entries {
    if entry.members.size == 2 and is_wanted(entry) { pairs.record(entry.members, entry.basis) }
  }

  pairs
}

fn nodes_of(pairs: [Pair]) -> Set<Size> { Set.of(pairs.flat_map(pair => pair.members())) }

fn keeps_code(graph: Graph, pair: Pair) -> Bool {
  graph.nodes[pair.before].code == graph.nodes[pair.after].code
}

// Returns the contested votes for equal code and their rivals, all level, so that none of them
// wins.
pub fn suspend(graph: Graph, votes: [Proposal]) -> List<Proposal> {
  pairs = votes.map(vote => vote.pair)
  kept = nodes_of(with_rivals(pairs).filter(pair => keeps_code(graph, pair)))
  pairs.filter(pair => pair.involves(kept)).map(pair => Proposal { pair, score: 1 })
}

// Whether the ledger already has the entries that these votes would make.
pub fn is_followed(ledger: Ledger, votes: [Proposal]) -> Bool {
  votes.is_empty()
    or elect(ledger.entry_of.size, votes).entries.all(entry => ledger.lists(entry.members))
}

// The votes that win their ties by being twins.
pub fn won_by_twins(graph: Graph, votes: [Proposal]) -> List<Proposal> {
  elected = elect(graph.nodes.size, votes)
  votes.filter(vote => vote.likeness > 1 and elected.has_pair(vote.pair))
}

fn elect(node_count: Size, votes: [Proposal]) -> Ledger {
  var elected = Ledger.new(node_count)
  proposals.decide(edit elected, votes, :majority)
  elected
}

fn count_votes(sites: Sites, ledger: Ledger, is_eligible: [Bool]) -> Map<Pair, Int> {
  var counts = Map<Pair, Int>()
  roots = sites.graph.roots
  if is_eligible[roots.before] and is_eligible[roots.after] { counts.increment(roots) }
  for voter in ledger.pairs() {
    for vote in votes_of(sites, voter, is_eligible) { counts.increment(vote) }
  }

  counts
}

// The old and the new node of each of a pair's sites that has one of each.
pub fn votes_of(sites: Sites, voter: Pair, is_eligible: [Bool]) -> List<Pair> {
  var uses = sites.of_pair(voter), votes = List<Pair>()
  uses.retain(used => is_eligible[used.target])
  for site in uses.chunks_by(used => used.site) {
    if site is [was, now] and sites.graph.side(was.target) < sites.graph.side(now.target) {
      votes.push(Pair { before: was.target, after: now.target })
    }
  }

  votes
}

// The pairs that share a node with another.
fn with_rivals(pairs: [Pair]) -> List<Pair> {
  var counts = Map<Size, Int>()
  for pair in pairs {
    counts.increment(pair.before)
    counts.increment(pair.after)
  }

  pairs.filter(pair => counts[pair.before] > 1 or counts[pair.after] > 1)
}
