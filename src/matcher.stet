// Makes one match. It pairs old nodes with new ones, always by the strongest evidence at hand, and
// never takes a pair back. Two builds may need several matches, which stages.stet asks for.
//
// Nothing here may depend on a node's number, which comes from its address. Evidence is gathered
// for a whole round before any of it is used, and only evidence breaks a tie. So if one side is
// the other rearranged, no node can get the wrong partner.

import ./clues { Clues }
import ./ledger { Basis, Ledger }
import ./nodes { Graph, Pair, combine }
import ./proposals { Proposal }
import ./resemblance { Sketcher }
import ./sites { Sites }
import ./tallies { Tally }
import ./twins

// What a match goes by. The `agreed` pairs are those that call sites agreed on in an earlier match.
pub data Evidence<S> { sites: Sites, sketcher: S, agreed: List<Pair> = [] }

type Matcher {
  ledger: Ledger,
  clues: Clues,
  callees: List<u64>,  // for each node, a hash of its links that lead to paired nodes
}

// Each side's root is treated as if it were called from here.
const root_site: u64 = 0

// A search looks at everything that's left, so their number has to be limited. Few are needed,
// since each pair that one finds spreads by clues without another.
const max_searches = 4

// Only names and distinctive fingerprints come before the agreed pairs, and then come the
// winners of the `disputes` in an earlier match.
pub fn match_up<S: Sketcher>(evidence: Evidence<S>, disputes: [Tally] = []) -> Ledger {
  claim result.entry_of.size == evidence.sites.graph.nodes.size
  claim every place in result.entry_of { place is not none }

  sites = evidence.sites
  graph = sites.graph
  var matcher = Matcher {
    ledger: Ledger.new(graph.nodes.size),
    clues: Clues.new(graph.nodes.size, graph.old_count),
    callees: List.filled(graph.nodes.size, u64(0)),
  }

  matcher.give_own_clues(graph)
  matcher.follow_clues(sites, :fingerprint)
  matcher.accept_all(sites, evidence.agreed, :agreement)
  matcher.elect(sites, disputes)
  matcher.follow_clues(sites, :shape)
  for _ in 0..max_searches {
    entry_count = matcher.ledger.entries.size
    matcher.accept_all(sites, lone_twins(graph, matcher.ledger), :twins)
    matcher.follow_clues(sites, :shape)
    similar = resemblance.propose(graph, matcher.ledger, evidence.sketcher)
    matcher.accept(sites, similar, :resemblance)
    matcher.follow_clues(sites, :shape)
    if matcher.ledger.entries.size == entry_count { break }
  }

  matcher.follow_clues(sites, :sole_caller)
  group_candidates(graph, edit matcher.ledger)
  matcher.ledger.close()
  matcher.ledger
}

fn Matcher.give_own_clues(edit self, graph: Graph) {
  var shape_counts = Map<u64, [u32; 2]>()
  for number, node in graph.nodes {
    shape_counts.get_or_insert(node.shape, [0, 0])[graph.side(number)] += 1
  }

  for number, node in graph.nodes {
    if node.name is some(name) { @clues.give(number, :name, name) }

    // Among nodes that differ only in their constants, equal code proves little, since an edit can
    // turn one into another.
    if shape_counts[node.shape] == [1, 1] { @clues.give(number, :fingerprint, node.code) }
    @clues.give(number, :code, node.code)
    @clues.give(number, :shape, node.shape)
  }

  @give_site_clues(graph, graph.roots.before, root_site)
  @give_site_clues(graph, graph.roots.after, root_site)
}

// Goes on until no clue that's at least as strong as `weakest` points anywhere.
fn Matcher.follow_clues(edit self, sites: Sites, weakest: Basis) {
  while @clues.strongest() is some(basis) and Int(basis) <= Int(weakest) {
    @accept(sites, @clues.propose(basis), basis)
  }
}

// Decides one round, best proposals first.
fn Matcher.accept(edit self, sites: Sites, take proposed: List<Proposal>, basis: Basis) {
  nodes = sites.graph.nodes

  // It takes the same code, or at least its shape, to overrule two different names.
  if basis is :resemblance | :site | :sole_caller {
    proposed.retain(each => not nodes[each.pair.before].is_named_unlike(nodes[each.pair.after]))
  }

  first_entry = @ledger.entries.size
  proposals.decide(edit @ledger, proposed, basis)
  @spread(sites, first_entry)
}

// A round of pairs that don't compete with one another.
fn Matcher.accept_all(edit self, sites: Sites, take pairs: List<Pair>, basis: Basis) {
  first_entry = @ledger.entries.size
  proposals.record_level(edit @ledger, pairs, basis)
  @spread(sites, first_entry)
}

// A round that the votes of call sites decide.
fn Matcher.elect(edit self, sites: Sites, take disputes: List<Tally>) {
  first_entry = @ledger.entries.size
  tallies.elect(edit @ledger, disputes)
  @spread(sites, first_entry)
}

// Spreads the pairs of a round, which began at `first_entry`, to their callers and callees.
fn Matcher.spread(edit self, sites: Sites, first_entry: Size) {
  graph = sites.graph
  var callers = List<Size>()
  for number in first_entry..@ledger.entries.size {
    for member in @ledger.entries[number].members { @clues.retire(member) }
    pair = @ledger.entries[number].pair() else continue
    for used in sites.of_pair(pair) {
      if not @ledger.is_open(used.target) { continue }
      @give_site_clues(graph, used.target, combine(u64(number), u64(used.site)))
    }

    for node in pair.members() {
      @tell_callees(graph, node, u64(number))
      @tell_callers(graph, node, u64(number), edit callers)
    }
  }

  // A caller's hash is only used once the whole round is in it.
  callers.sort()
  callers.dedup()
  for caller in callers {
    @clues.give(caller, :callees_and_code, combine(@callees[caller], graph.nodes[caller].code))
    @clues.give(caller, :callees_and_shape, combine(@callees[caller], graph.nodes[caller].shape))
  }
}

fn Matcher.tell_callees(edit self, graph: Graph, node: Size, pair: u64) {
  var callees = graph.nodes[node].links.map(link => link.target)
  callees.retain(callee => @ledger.is_open(callee))
  callees.sort()
  callees.dedup()
  for callee in callees {
    @clues.give(callee, :caller_and_code, combine(pair, graph.nodes[callee].code))
    @clues.give(callee, :caller_and_shape, combine(pair, graph.nodes[callee].shape))
  }
}

fn Matcher.give_site_clues(edit self, graph: Graph, node: Size, site: u64) {
  @clues.give(node, :site_and_code, combine(site, graph.nodes[node].code))
  @clues.give(node, :site_and_shape, combine(site, graph.nodes[node].shape))
  @clues.give(node, :site, combine(site, u64(Int(graph.nodes[node].is_data))))
}

// Adds the callers that are still open to `told`.
fn Matcher.tell_callers(edit self, graph: Graph, node: Size, pair: u64, edit told: List<Size>) {
  callers = graph.callers(node)
  for caller in callers {
    if not @ledger.is_open(caller.node) { continue }
    @callees[caller.node] +%= combine(pair, caller.slot)
    told.push(caller.node)
  }

  if callers.first() is some(first)
      and @ledger.is_open(first.node)
      and callers.all(caller => caller.node == first.node) {
    @clues.give(first.node, :sole_caller, pair)
  }
}

// The classes of twins that have just one node on each side.
fn lone_twins(graph: Graph, ledger: Ledger) -> List<Pair> {
  twins.find(graph, ledger).classes().filter_map(class => {
    [before, after] = class else return none
    if graph.side(before) < graph.side(after) { Pair { before, after } } else { none }
  })
}

// Gives one entry to each set of nodes that could be one another's partners. Twins that are as many
// as before come first, so that a change among their lookalikes doesn't cast doubt on them.
fn group_candidates(graph: Graph, edit ledger: Ledger) {
  claim ledger.entry_of.size == old ledger.entry_of.size

  for class in take twins.find(graph, ledger).classes() {
    if graph.surplus(class) == 0 { ledger.record(class, :twins) }
  }

  for _, group in ledger.open_nodes().group_by(node => graph.nodes[node].shape) {
    if graph.side(group[0]) < graph.side(group[group.size - 1]) { ledger.record(group, :shape) }
  }
}
