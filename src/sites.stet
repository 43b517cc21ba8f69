// Says which call or address in an old function is which in its partner. An edit can add some, drop
// some, or change their order, as inverting a test does.

import ./ledger { Ledger }
import ./nodes { Graph, Link, Node, Pair, combine }

// A site is a place in a pair of functions, and this is a node that one of them uses there.
pub data Use { site: Int, target: Size }

// Finds the sites of a graph's pairs.
pub type Sites { pub readonly graph: read Graph, equal_callees: EqualCallees }

// In a caller whose calls were added, dropped or moved, a call is known by its callee's code. This
// says what to do when several of its callees have the same code, as wrappers do.
type EqualCallees =
  | guess                              // take their calls in order
  | leave_out                          // give them no sites
  | tell_apart(entry_of: List<Size?>)  // go by their entries in an earlier match, before guessing

pub fn Sites.guessing(graph: Graph) -> Sites { Sites { graph, equal_callees: :guess } }

pub fn Sites.without_guesses(graph: Graph) -> Sites { Sites { graph, equal_callees: :leave_out } }

pub fn Sites.told_apart(graph: Graph, earlier: Ledger) -> Sites {
  from graph

  Sites { graph, equal_callees: :tell_apart(earlier.entry_of) }
}

// The uses of each site are together, with the old function's first. A site has one of each, unless
// the edit left nothing but the steps before it to know it by.
pub fn Sites.of_pair(self, pair: Pair) -> List<Use> {
  (one, other) = (@graph.nodes[pair.before], @graph.nodes[pair.after])
  var uses = List<Use>()
  if are_in_order(one, other) {
    add_in_order(edit uses, one.links, other.links)
    return uses
  }

  // The edit may have changed the steps on either side of a call, so the callee's code helps here.
  // Wrappers all have the same code, so what else is known about them comes first.
  var rest = Unmatched { olds: one.links, news: other.links }
  rest.match_by(edit uses, link => combine(@identity(link.target), link.lead_in))
  rest.match_by(edit uses, link => combine(@identity(link.target), link.lead_out))
  rest.match_by(edit uses, link => combine(@graph.nodes[link.target].code, link.lead_in))
  rest.match_by(edit uses, link => combine(@graph.nodes[link.target].code, link.lead_out))

  // The callees that are left were edited, or their calls were dropped or added. Taking them in
  // order would tie a dropped call to an added one.
  rest.match_by(edit uses, link => combine(link.lead_in, link.lead_out))
  var unsure =
    (rest.olds + rest.news).map(link => Use { site: uses.size + link.lead_in, target: link.target })
  unsure.sort_by(each => (each.site, each.target))
  unsure.dedup()
  uses.append(unsure)

  if @equal_callees is :leave_out {
    guessed = guessed_codes(@graph, pair)
    uses.retain(used => not guessed.has(@graph.nodes[used.target].code))
  }

  uses
}

fn Sites.identity(self, node: Size) -> u64 {
  code = @graph.nodes[node].code
  if @equal_callees is :tell_apart(entry_of) and entry_of[node] is some(entry) {
    combine(code, u64(entry))
  } else {
    code
  }
}

// Whether some of the sites in this ledger's pairs can't be told apart by their callees' code.
pub fn Sites.needs_guesses(self, ledger: Ledger) -> Bool {
  ledger.pairs().any(pair => {
    not are_in_order(@graph.nodes[pair.before], @graph.nodes[pair.after])
      and not guessed_codes(@graph, pair).is_empty()
  })
}

// Each of these codes is that of several nodes that one of the two functions uses.
fn guessed_codes(graph: Graph, pair: Pair) -> Set<u64> {
  var codes = Set<u64>()
  for user in pair.members() {
    for code, links in graph.nodes[user].links.group_by(link => graph.nodes[link.target].code) {
      if links.any(link => link.target != links[0].target) { codes.add(code) }
    }
  }

  codes
}

fn are_in_order(one: Node, other: Node) -> Bool {
  one.links.size == other.links.size
    and (one.shape == other.shape or not have_moved(one.links, other.links))
}

// Whether the links can't be taken in order, since one is in another block, or steps that were next
// to one are now next to another.
fn have_moved(olds: [Link], news: [Link]) -> Bool {
  var gone = Set<u32>(), come = Set<u32>()
  for slot, link in olds {
    if link.block != news[slot].block { return true }
    for (was, now) in [(link.lead_in, news[slot].lead_in), (link.lead_out, news[slot].lead_out)] {
      if was == now { continue }
      gone.add(was)
      come.add(now)
    }
  }

  gone.has_any(come)
}

fn add_in_order(edit uses: List<Use>, olds: [Link], news: [Link]) {
  for at, link in olds {
    site = uses.size
    uses.push(Use { site, target: link.target })
    uses.push(Use { site, target: news[at].target })
  }
}

type Unmatched { olds: List<Link>, news: List<Link> }

// Makes sites of the links whose key both functions have equally often.
fn Unmatched.match_by(edit self, edit uses: List<Use>, key: fn(Link) -> u64) {
  var matched = Set<u64>()
  new_groups = @news.group_by(key)
  for shared, olds in @olds.group_by(key) {
    if new_groups.get(shared) is some(news) and news.size == olds.size {
      add_in_order(edit uses, olds, news)
      matched.add(shared)
    }
  }

  @olds.retain(link => not matched.has(key(link)))
  @news.retain(link => not matched.has(key(link)))
}
