// Finds the call sites that agree on a pair, where a finished match went by looks instead: by
// shape, size or resemblance. The matcher tries those before a site alone, so that a call which was
// sent elsewhere can't take a function from its equal, and the site's own function may be paired
// later still.

part of majority

// What keeps a node in its entry. It's `code` if the entry's other side has the very same code.
type Hold = sure | code | looks | other

type Standing { holds: List<Hold>, is_eligible: List<Bool>, surplus: Map<u64, Int> }

// Returns the pairs that a match should make in spite of their looks, in ascending order. That
// includes any that this ledger made for that reason, for as long as the sites agree on them.
pub fn against_looks(sites: Sites, ledger: Ledger) -> List<Pair> {
  graph = sites.graph
  holds = holds_in(graph, ledger)
  if not holds.has(:looks) and not ledger.entries.any(entry => entry.basis is :agreement) {
    return []
  }

  is_eligible = holds.map(hold => hold is not :sure)
  cast = count_votes(sites, ledger, is_eligible)
  if not cast.any((vote, _) => overrules(graph, ledger, holds, vote)) { return [] }

  // Where sites turn out to disagree, the ledger has followed their majority, and so must all that
  // comes after.
  standing = Standing { holds, is_eligible, surplus: surplus_of(graph) }
  var (elected, disputed) = follow_sites(sites, ledger, standing, Set())
  if not disputed.is_empty() {
    (again, more) = follow_sites(sites, ledger, standing, disputed)
    elected = again
    disputed.add_all(more)
  }

  // Once a site's own function is paired, the matcher needs no help to pair nodes of one shape.
  elected.retain(vote => {
    not vote.involves(disputed)
      and overrules(graph, ledger, holds, vote)
      and (cast.has(vote) or graph.nodes[vote.before].shape != graph.nodes[vote.after].shape)
  })

  elected.sorted_by(vote => vote.before)
}

// Pairs nodes by their sites alone, from the top down, so that a wrong pair is replaced before it
// can vote, and a chain of calls doesn't take a match for each link. It leaves the `frozen` nodes
// as the ledger has them. Returns the pairs, and the nodes that got votes for more than one
// partner.
fn follow_sites(
  sites: Sites,
  ledger: Ledger,
  standing: Standing,
  frozen: Set<Size>,
) -> (List<Pair>, Set<Size>) {
  graph = sites.graph
  pairs = ledger.pairs()
  var elected = Ledger.new(graph.nodes.size), voted = Set<Pair>()
  var all = Set<Pair>(), counts = Map<Pair, Int>()
  if standing.is_eligible[graph.roots.before] and standing.is_eligible[graph.roots.after] {
    counts.increment(graph.roots)
  }

  // A pair that only its looks hold doesn't vote unless sites lead to it, or have passed it by.
  for is_last in [false, true] {
    var voters = pairs.filter(pair => {
      if is_last { elected.are_open(pair) } else { standing.holds[pair.before] is :sure | :code }
    })

    while not voters.is_empty() or not counts.is_empty() {
      for pair in voters {
        if voted.has(pair) { continue }
        voted.add(pair)
        for vote in firm_votes(sites, ledger, pair, standing.is_eligible) { counts.increment(vote) }
      }

      var votes = counts.map((pair, score) => Proposal { pair, score })
      votes.retain(vote => is_valid(graph, standing.surplus, vote.pair))
      counts = Map()
      for vote in votes { all.add(vote.pair) }
      votes.retain(vote => {
        ledger.has_pair(vote.pair)
          or (not vote.pair.involves(frozen) and could_move(graph, standing.holds, vote.pair))
      })

      first_entry = elected.entries.size
      proposals.decide(edit elected, votes, :agreement)
      voters = elected.pairs(first_entry)
    }
  }

  (elected.pairs(), nodes_of(with_rivals(all.keys())))
}

// Those of a pair's votes that can stand against looks. A recursive pair's votes for itself only
// repeat what put it there. And where a call was added or dropped, one beside it can be mistaken
// for it. So a node has no vote if its partner is used beside the same steps, and has none of its
// own.
fn firm_votes(sites: Sites, ledger: Ledger, pair: Pair, is_eligible: [Bool]) -> List<Pair> {
  graph = sites.graph
  votes = votes_of(sites, pair, is_eligible).filter(vote => vote != pair)
  if votes.all(vote => ledger.has_pair(vote)) { return votes }
  voting = nodes_of(votes)
  links = graph.nodes[pair.before].links + graph.nodes[pair.after].links
  var silent = Set<(Size?, Size, u32)>(), mistakable = Set<Size>()
  for link in links {
    if voting.has(link.target) { continue }
    for steps in [link.lead_in, ~link.lead_out] {
      silent.add((ledger.entry_of[link.target], graph.side(link.target), steps))
    }
  }

  for link in links {
    (entry, other_side) = (ledger.entry_of[link.target], 1 - graph.side(link.target))
    if [link.lead_in, ~link.lead_out].any(steps => silent.has((entry, other_side, steps))) {
      mistakable.add(link.target)
    }
  }

  votes.filter(vote => not vote.involves(mistakable))
}

fn holds_in(graph: Graph, ledger: Ledger) -> List<Hold> {
  var holds = List.filled(graph.nodes.size, Hold.other)
  for entry in ledger.entries {
    if is_sure(entry) {
      for node in entry.members { holds[node] = :sure }
    } else if entry.basis is not :site | :sole_caller | :nothing {
      codes = Set.of(entry.members.map(node => (graph.nodes[node].code, graph.side(node))))
      for node in entry.members {
        has_copy = codes.has((graph.nodes[node].code, 1 - graph.side(node)))
        holds[node] = if has_copy { :code } else { :looks }
      }
    }
  }

  holds
}

fn overrules(graph: Graph, ledger: Ledger, holds: [Hold], vote: Pair) -> Bool {
  if ledger.has_pair(vote) {
    ledger.entry_of[vote.before] is some(number) and ledger.entries[number].basis is :agreement
  } else {
    (holds[vote.before] is :looks or holds[vote.after] is :looks) and could_move(graph, holds, vote)
  }
}

// It takes equal code to part a node from equal code.
fn could_move(graph: Graph, holds: [Hold], vote: Pair) -> Bool {
  keeps_code(graph, vote) or (holds[vote.before] is not :code and holds[vote.after] is not :code)
}
