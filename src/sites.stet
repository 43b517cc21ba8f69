// Says which call or address in an old function is which in its partner. An edit can add some, drop
// some, or change their order, as inverting a test does.

import ./nodes { Graph, Link, Node, combine }

// A site is a place in a pair of functions, and this is a node that one of them uses there.
pub data Use { site: Int, target: Size }

// The uses of each site are together, with the old function's first. A site has one of each, unless
// the edit left nothing but the steps before it to know it by.
pub fn of_pair(graph: Graph, before: Size, after: Size) -> List<Use> {
  (one, other) = (graph.nodes[before], graph.nodes[after])
  var uses = List<Use>()
  if are_in_order(one, other) {
    add_in_order(edit uses, one.links, other.links)
    return uses
  }

  // The edit may have changed the steps on either side of a call, so the callee's code helps here.
  // Wrappers all have the same code, so what else is known about them comes first.
  var rest = Unmatched { olds: one.links, news: other.links }
  rest.match_by(edit uses, link => combine(identity(graph, link.target), link.lead_in))
  rest.match_by(edit uses, link => combine(identity(graph, link.target), link.lead_out))
  rest.match_by(edit uses, link => combine(graph.nodes[link.target].code, link.lead_in))
  rest.match_by(edit uses, link => combine(graph.nodes[link.target].code, link.lead_out))

  // The callees that are left were edited, or their calls were dropped or added. Taking them in
  // order would tie a dropped call to an added one.
  rest.match_by(edit uses, link => combine(link.lead_in, link.lead_out))
  var unsure =
    (rest.olds + rest.news).map(link => Use { site: uses.size + link.lead_in, target: link.target })
  unsure.sort_by(each => (each.site, each.target))
  unsure.dedup()
  uses + unsure
}

// The codes whose sites `of_pair` can only guess at, until the nodes' kin is known. Each is that of
// several nodes that one of these functions uses.
pub fn guessed_codes(graph: Graph, before: Size, after: Size) -> Set<u64> {
  var codes = Set<u64>()
  if are_in_order(graph.nodes[before], graph.nodes[after]) { return codes }
  for user in [before, after] {
    for code, links in graph.nodes[user].links.group_by(link => graph.nodes[link.target].code) {
      if links.any(link => link.target != links[0].target) { codes.add(code) }
    }
  }

  codes
}

fn identity(graph: Graph, node: Size) -> u64 {
  code = graph.nodes[node].code
  if graph.kin[node] is some(entry) { combine(code, u64(entry)) } else { code }
}

fn are_in_order(one: Node, other: Node) -> Bool {
  one.links.size == other.links.size
    and (one.shape == other.shape or not have_moved(one.links, other.links))
}

// Whether the links can't be taken in order, since one is in another block, or steps that were next
// to one are now next to another.
fn have_moved(olds: [Link], news: [Link]) -> Bool {
  var gone = Set<u32>(), come = Set<u32>()
  for slot, link in olds {
    if link.block != news[slot].block { return true }
    for (was, now) in [(link.lead_in, news[slot].lead_in), (link.lead_out, news[slot].lead_out)] {
      if was == now { continue }
      gone.add(was)
      come.add(now)
    }
  }

  gone.has_any(come)
}

fn add_in_order(edit uses: List<Use>, olds: [Link], news: [Link]) {
  for at, link in olds {
    site = uses.size
    uses.push(Use { site, target: link.target })
    uses.push(Use { site, target: news[at].target })
  }
}

type Unmatched { olds: List<Link>, news: List<Link> }

// Makes sites of the links whose key both functions have equally often.
fn Unmatched.match_by(edit self, edit uses: List<Use>, key: fn(Link) -> u64) {
  var matched = Set<u64>()
  new_groups = @news.group_by(key)
  for shared, olds in @olds.group_by(key) {
    if new_groups.get(shared) is some(news) and news.size == olds.size {
      add_in_order(edit uses, olds, news)
      matched.add(shared)
    }
  }

  @olds.retain(link => not matched.has(key(link)))
  @news.retain(link => not matched.has(key(link)))
}
