// Finds the call sites that agree on a pair, where a finished match went by looks instead: by
// shape, size or resemblance. The matcher tries those before a site alone, so that a call which was
// sent elsewhere can't take a function from its equal, and the site's own function may be paired
// later still.

part of majority

// What keeps a node in its entry. It's `code` if the entry's other side has the very same code.
type Hold = sure | code | looks | other

// A finished match, and how firmly it holds each node. Only a sure one can't be voted for.
type Standing { sites: read Sites, ledger: read Ledger, holds: List<Hold>, is_eligible: List<Bool> }

// Returns the pairs that a match should make in spite of their looks, in ascending order. That
// includes any that this ledger made for that reason, for as long as the sites agree on them.
pub fn against_looks(sites: Sites, ledger: Ledger) -> List<Pair> {
  graph = sites.graph
  holds = holds_in(graph, ledger)
  if not holds.has(:looks) and not ledger.entries.any(entry => entry.basis is :agreement) {
    return []
  }

  is_eligible = holds.map(hold => hold is not :sure)
  standing = Standing { sites, ledger, holds, is_eligible }
  cast = count_votes(sites, ledger, standing.is_eligible)
  if not cast.any((vote, _) => standing.is_overruled_by(vote)) { return [] }

  // Once a site's own function is paired, the matcher needs no help to pair nodes of one shape.
  undisputed_pairs(standing)
    .filter(pair => {
      standing.is_overruled_by(pair)
        and (cast.has(pair) or graph.nodes[pair.before].shape != graph.nodes[pair.after].shape)
    })
    .sorted_by(pair => pair.before)
}

// The pairs that the sites alone lead to, without any node that they disagree about.
fn undisputed_pairs(standing: Standing) -> List<Pair> {
  surplus = surplus_by_code(standing.sites.graph)
  var (pairs, disputed) = follow_sites(standing, surplus, Set())

  // Where sites turn out to disagree, the ledger has followed their majority, and so must all that
  // comes after.
  if not disputed.is_empty() {
    (again, more) = follow_sites(standing, surplus, disputed)
    pairs = again
    disputed.add_all(more)
  }

  pairs.filter(pair => not pair.involves(disputed))
}

// A pairing by sites alone, while it's being made.
type Walk {
  standing: read Standing,
  surplus: read Map<u64, Int>,
  frozen: read Set<Size>,
  elected: Ledger,
  voters: Set<Pair> = Set(),      // the pairs that have voted
  candidates: Set<Pair> = Set(),  // the pairs that got a valid vote
}

// Pairs nodes by their sites alone, from the top down, so that a wrong pair is replaced before it
// can vote, and a chain of calls doesn't take a match for each link. It leaves the `frozen` nodes
// as the ledger has them. Returns the pairs, and the nodes that got votes for more than one
// partner.
fn follow_sites(
  standing: Standing,
  surplus: Map<u64, Int>,
  frozen: Set<Size>,
) -> (List<Pair>, Set<Size>) {
  graph = standing.sites.graph
  pairs = standing.ledger.pairs()
  var walk = Walk { standing, surplus, frozen, elected: Ledger.new(graph.nodes.size) }

  // The walk starts from the entry points, and from the pairs that more than looks hold.
  firm = pairs.filter(pair => standing.holds[pair.before] is :sure | :code)
  walk.descend(firm, root_votes(graph, standing.is_eligible))

  // Any other pair could be the wrong one, so it only votes now that the sites have passed it by.
  walk.descend(pairs.filter(pair => walk.elected.are_open(pair)))

  (walk.elected.pairs(), nodes_of(with_rivals(walk.candidates.keys())))
}

// Adds the votes of these pairs to `counts`, and elects the winners. Those then vote in turn.
fn Walk.descend(edit self, voters: [Pair], take counts: Map<Pair, Int> = Map()) {
  @cast_votes(voters, edit counts)
  while not counts.is_empty() {
    winners = @elect(counts)
    counts = Map()
    @cast_votes(winners, edit counts)
  }
}

// A pair only votes once, however often it's met.
fn Walk.cast_votes(edit self, voters: [Pair], edit counts: Map<Pair, Int>) {
  for voter in voters {
    if @voters.has(voter) { continue }
    @voters.add(voter)
    for vote in @standing.firm_votes(voter) { counts.increment(vote) }
  }
}

// Decides one round of votes, and returns the pairs that it made.
fn Walk.elect(edit self, counts: Map<Pair, Int>) -> List<Pair> {
  var proposed = List<Proposal>()
  for pair, score in counts {
    if not is_valid(@standing.sites.graph, @surplus, pair) { continue }
    @candidates.add(pair)
    if @standing.ledger.has_pair(pair)
        or (not pair.involves(@frozen) and @standing.could_move(pair)) {
      proposed.push(Proposal { pair, score })
    }
  }

  first_entry = @elected.entries.size
  proposals.decide(edit @elected, proposed, :agreement)
  @elected.pairs(first_entry)
}

// Those of a pair's votes that can stand against looks. A recursive pair's votes for itself only
// repeat what put it there, and a vote may come from mistaking one call for another.
fn Standing.firm_votes(self, voter: Pair) -> List<Pair> {
  votes = votes_of(@sites, voter, @is_eligible).filter(vote => vote != voter)
  if votes.all(vote => @ledger.has_pair(vote)) { return votes }
  mistakable = @mistakable_callees(voter, nodes_of(votes))
  votes.filter(vote => not vote.involves(mistakable))
}

// A hash of the steps next to a call. The same steps before one call and after another don't make
// the two alike.
type Beside = before(u32) | after(u32)

fn steps_beside(link: Link) -> [Beside; 2] { [:before(link.lead_in), :after(link.lead_out)] }

// Where a call was added or dropped, one beside it can be mistaken for it. That's feared for a node
// if its partner is used beside the same steps, and isn't among those that the pair is `voting` on.
fn Standing.mistakable_callees(self, voter: Pair, voting: Set<Size>) -> Set<Size> {
  graph = @sites.graph
  links = graph.nodes[voter.before].links + graph.nodes[voter.after].links
  var silent = Set<(Size?, Size, Beside)>(), mistakable = Set<Size>()
  for link in links {
    if voting.has(link.target) { continue }
    for steps in steps_beside(link) {
      silent.add((@ledger.entry_of[link.target], graph.side(link.target), steps))
    }
  }

  for link in links {
    (entry, other_side) = (@ledger.entry_of[link.target], 1 - graph.side(link.target))
    if steps_beside(link).any(steps => silent.has((entry, other_side, steps))) {
      mistakable.add(link.target)
    }
  }

  mistakable
}

fn holds_in(graph: Graph, ledger: Ledger) -> List<Hold> {
  var holds = List.filled(graph.nodes.size, Hold.other)
  for entry in ledger.entries {
    if is_sure(entry) {
      for node in entry.members { holds[node] = :sure }
    } else if entry.basis is not :site | :sole_caller | :nothing {
      codes = Set.of(entry.members.map(node => (graph.nodes[node].code, graph.side(node))))
      for node in entry.members {
        has_copy = codes.has((graph.nodes[node].code, 1 - graph.side(node)))
        holds[node] = if has_copy { :code } else { :looks }
      }
    }
  }

  holds
}

// Whether the pair would part a node from its looks, or is in the ledger for having done so.
fn Standing.is_overruled_by(self, pair: Pair) -> Bool {
  if @ledger.has_pair(pair) {
    @ledger.entry_of[pair.before] is some(number) and @ledger.entries[number].basis is :agreement
  } else {
    pair.members().any(node => @holds[node] is :looks) and @could_move(pair)
  }
}

// It takes equal code to part a node from equal code.
fn Standing.could_move(self, pair: Pair) -> Bool {
  keeps_code(@sites.graph, pair) or pair.members().all(node => @holds[node] is not :code)
}
