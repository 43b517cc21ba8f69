// Counts the call sites of a finished match, to find the partners that they disagree about. The
// matcher can't do that as it goes, since it acts on the first and strongest clue, and the sites
// that would outvote it may have a weaker one, or be in callers that aren't paired yet.

import ./ledger { Ledger }
import ./nodes { Graph }
import ./proposals { Proposal }
import ./sites
import ./twins

// Proposes each pair that shares a node with another, scored by the number of sites that vote for
// it. If the ledger was matched with some votes `suspended`, each of those keeps at least one site,
// since its voters may have been suspended too.
pub fn disputes(graph: Graph, ledger: Ledger, suspended: [Proposal] = []) -> List<Proposal> {
  var counts = count_votes(graph, ledger)
  for vote in suspended { _ = counts.get_or_insert(vote.pair(), 1) }
  votes =
    with_rivals(counts.map((pair, score) => Proposal { before: pair.0, after: pair.1, score }))
  if votes.is_empty() { return [] }

  // Equal code keeps its vote if its rivals have none, since the matcher may have followed one.
  valid = valid_votes(graph, votes)
  contested = Set.of(with_rivals(valid).map(vote => vote.pair()))
  var ranked = with_likeness(
    graph,
    valid.filter(vote => contested.has(vote.pair()) or keeps_code(graph, vote)),
  )

  // Code leaves out where calls lead, so that decides among several that have the same. Twins all
  // the way down come first, since a pair in the ledger may be wrong.
  if not with_rivals(ranked.filter(vote => vote.likeness > 0)).is_empty() {
    favor_twins(graph, Ledger.new(graph.nodes.size), edit ranked)
    favor_twins(graph, undisputed_pairs(ledger, votes), edit ranked)
  }

  ranked
}

fn valid_votes(graph: Graph, votes: [Proposal]) -> List<Proposal> {
  // How many more old nodes than new ones have each code.
  var surplus = Map<u64, Int>()
  for number, node in graph.nodes {
    surplus.get_or_insert(node.code, 0) += 1 - 2 * graph.side(number)
  }

  votes.filter(vote => {
    (before, after) = (graph.nodes[vote.before], graph.nodes[vote.after])

    // If both callees are in both builds, it's the caller that was edited.
    is_redirected =
      before.code != after.code and surplus[before.code] == 0 and surplus[after.code] == 0
    not is_redirected
      and before.is_data == after.is_data
      and (before.shape == after.shape or not before.is_named_unlike(after))
  })
}

// Among tied votes, those that lead to the very same code beat the rest.
fn with_likeness(graph: Graph, take votes: List<Proposal>) -> List<Proposal> {
  var counts = Map<(Size, Int), Int>()
  for vote in votes {
    counts.increment((vote.before, vote.score))
    counts.increment((vote.after, vote.score))
  }

  for edit vote in votes {
    is_tied = counts[(vote.before, vote.score)] > 1 or counts[(vote.after, vote.score)] > 1
    if is_tied and keeps_code(graph, vote) { vote.likeness = 1 }
  }

  votes
}

// Splits each likeness in two, with the higher for those that are twins, given the `settled` pairs.
fn favor_twins(graph: Graph, settled: Ledger, edit votes: List<Proposal>) {
  var class_of = Map<Size, Size>()
  for number, class in twins.classes(graph, settled) {
    for node in class { class_of[node] = number }
  }

  for edit vote in votes {
    if vote.likeness > 0 {
      vote.likeness = 2 * vote.likeness + Int(class_of[vote.before] == class_of[vote.after])
    }
  }
}

fn undisputed_pairs(ledger: Ledger, votes: [Proposal]) -> Ledger {
  disputed = nodes_of(votes)
  var pairs = Ledger.new(ledger.entry_of.size)
  for entry in ledger.entries {
    if entry.members.size == 2 and not entry.members.any(member => disputed.has(member)) {
      pairs.record(entry.members, entry.basis)
    }
  }

  pairs
}

fn nodes_of(votes: [Proposal]) -> Set<Size> {
  Set.of(votes.flat_map(vote => [vote.before, vote.after]))
}

fn keeps_code(graph: Graph, vote: Proposal) -> Bool {
  graph.nodes[vote.before].code == graph.nodes[vote.after].code
}

// Returns the contested votes for equal code and their rivals, all level, so that none of them
// wins.
pub fn suspend(graph: Graph, votes: [Proposal]) -> List<Proposal> {
  kept = nodes_of(with_rivals(votes).filter(vote => keeps_code(graph, vote)))
  votes
    .filter(vote => kept.has(vote.before) or kept.has(vote.after))
    .map(vote => Proposal { ..vote, score: 1, likeness: 0 })
}

// Whether the ledger already has the entries that these votes would make.
pub fn is_followed(ledger: Ledger, votes: [Proposal]) -> Bool {
  if votes.is_empty() { return true }
  var elected = Ledger.new(ledger.entry_of.size)
  proposals.decide(edit elected, votes, :majority)
  elected.entries.all(entry => {
    ledger.entry_of[entry.members[0]] is some(number)
      and ledger.entries[number].members == entry.members
  })
}

fn count_votes(graph: Graph, ledger: Ledger) -> Map<(Size, Size), Int> {
  // A name or a distinctive fingerprint outweighs any number of sites.
  is_eligible = ledger.entry_of.map(place => {
    place is some(number) and ledger.entries[number].basis is not :name | :fingerprint
  })

  var votes = Map<(Size, Size), Int>()
  if is_eligible[graph.roots.0] and is_eligible[graph.roots.1] { votes.increment(graph.roots) }
  for entry in ledger.entries {
    [before, after] = entry.members else continue
    var uses = sites.of_pair(graph, before, after)
    uses.retain(used => is_eligible[used.target])
    for site in uses.chunks_by(used => used.site) {
      if site is [was, now] and graph.side(was.target) < graph.side(now.target) {
        votes.increment((was.target, now.target))
      }
    }
  }

  votes
}

fn with_rivals(votes: [Proposal]) -> List<Proposal> {
  var counts = Map<Size, Int>()
  for vote in votes {
    counts.increment(vote.before)
    counts.increment(vote.after)
  }

  votes.filter(vote => counts[vote.before] > 1 or counts[vote.after] > 1)
}
