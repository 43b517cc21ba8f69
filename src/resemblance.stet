// Proposes partners for nodes whose structure was edited. Two nodes are only compared if they share
// a rare feature, and then only by a sample of fixed size, so the work grows with the code's
// length.

import parallel
import ./ledger { Ledger }
import ./nodes { Graph, Pair, combine }
import ./proposals { Proposal }

const sketch_size = 32

// A feature is rare if at most this many of the candidates on each side have it.
const rare = 4

// A similarity is in thousandths.
const least_similarity = 500

// The smallest hashes of a node's features, in ascending order. Similar nodes keep mostly the same
// ones, however many features they have.
pub type Sketch { hashes: [u32; sketch_size] = [0; sketch_size], size: Size = 0 }
  where size <= sketch_size

pub fn Sketch.new() -> Sketch { Sketch {} }

pub fn Sketch.add(edit self, feature: u64) {
  hash = u32.wrap(combine(0, feature))
  if @size == sketch_size and hash >= @hashes[sketch_size - 1] { return }
  at = @hashes[..@size].count(other => other < hash)
  if at < @size and @hashes[at] == hash { return }
  @size = min(@size + 1, sketch_size)
  @hashes.copy_items(at, at + 1, @size - at - 1)
  @hashes[at] = hash
}

fn Sketch.similarity(self, other: Sketch) -> Int {
  var i = 0, j = 0, shared = 0
  while i < @size and j < other.size {
    (mine, theirs) = (@hashes[i], other.hashes[j])
    shared += Int(mine == theirs)
    i += Int(mine <= theirs)
    j += Int(theirs <= mine)
  }

  if shared == 0 { 0 } else { 2000 * shared / (@size + other.size) }
}

// Knows what a graph's nodes were made from. Most nodes are paired without a sketch, so each is
// only made when it's needed.
pub trait Sketcher { sketch_of(self, node: Size) -> Sketch }

pub fn propose(graph: Graph, ledger: Ledger, sketcher: any Sketcher) -> List<Proposal> {
  candidates = strangers(graph, ledger)
  old_count = candidates.count(node => graph.side(node) == 0)
  if old_count == 0 or old_count == candidates.size { return [] }
  sketches =
    parallel.map(candidates, node => with_neighbors(sketcher.sketch_of(node), node, graph, ledger))

  var proposed = List<Proposal>()
  for (first, second) in sharing_rare_features(sketches, old_count) {
    (before, after) = (candidates[first], candidates[second])
    score = sketches[first].similarity(sketches[second])
    if score >= least_similarity and graph.nodes[before].is_data == graph.nodes[after].is_data {
      proposed.push(Proposal { pair: Pair { before, after }, score })
    }
  }

  proposed
}

// The open nodes that have no open node of the same shape on the other side.
fn strangers(graph: Graph, ledger: Ledger) -> List<Size> {
  open = ledger.open_nodes()
  shapes = Set.of(open.map(node => (graph.nodes[node].shape, graph.side(node))))
  open.filter(node => not shapes.has((graph.nodes[node].shape, 1 - graph.side(node))))
}

// Adds a feature for each paired callee and caller.
fn with_neighbors(take sketch: Sketch, node: Size, graph: Graph, ledger: Ledger) -> Sketch {
  for link in graph.nodes[node].links {
    if pair_label(link.target, graph, ledger) is some(label) { sketch.add(label) }
  }

  for caller in graph.callers(node) {
    if pair_label(caller.node, graph, ledger) is some(label) { sketch.add(~label) }
  }

  sketch
}

// The entry's number wouldn't do. It depends on addresses, and so would what a sketch keeps.
fn pair_label(node: Size, graph: Graph, ledger: Ledger) -> u64? {
  pair = try ledger.entries[try ledger.entry_of[node]].pair()
  graph.nodes[pair.before].code +% graph.nodes[pair.after].code
}

// Returns pairs of positions in `sketches`, whose first `old_count` are old.
fn sharing_rare_features(sketches: [Sketch], old_count: Size) -> List<(u32, u32)> {
  var holdings = List<(u32, u32)>()
  for at, sketch in sketches {
    for hash in sketch.hashes[..sketch.size] { holdings.push((hash, u32(at))) }
  }

  // The sort is stable, so a feature's old holders come before its new ones.
  holdings.sort_by_int(((hash, _)) => Int(hash))
  var pairs = List<(u32, u32)>()
  for holders in holdings.chunks_by(((hash, _)) => hash) {
    split = holders.partition_point(((_, at)) => at < old_count)
    if split > rare or holders.size - split > rare { continue }
    for (_, first) in holders[..split] {
      for (_, second) in holders[split..] { pairs.push((first, second)) }
    }
  }

  pairs.sort_by_int(((first, second)) => Int(first) * sketches.size + second)
  pairs.dedup()
  pairs
}
