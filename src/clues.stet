// An index of what's known about the nodes that have no entry yet. A clue is a hash of some fact,
// such as "has this name". It points to a pair when just one old node and one new node hold it.
// Giving a clue or taking it back costs the same however many nodes share it, which is why no step
// has to try every pairing.

import ./ledger { Basis }
import ./nodes { Pair, combine }
import ./proposals { Proposal }

// The open nodes that hold one clue, on each side. The xor of a single node is that node.
type Holders {
  basis: Basis,
  counts: [u32; 2] = [0, 0],
  xors: [u32; 2] = [0, 0],
  is_queued: Bool = false,
}

fn Holders.is_pointing(self) -> Bool { @counts[0] == 1 and @counts[1] == 1 }

pub type Clues {
  old_count: Size,
  holders: Map<u64, Holders>,
  held: List<List<u32>>,    // each node's clues, as positions in `holders`
  queues: List<List<u32>>,  // for each Basis, the clues that have come to point
}

pub fn Clues.new(node_count: Size, old_count: Size) -> Clues {
  Clues {
    old_count,
    holders: Map(),
    held: List.filled(node_count, List<u32>()),
    queues: List.filled(Basis.all.size, List<u32>()),
  }
}

// The node mustn't hold this clue already.
pub fn Clues.give(edit self, node: Size, basis: Basis, fact: u64) {
  clue = @holders.position_or_insert(combine(fact, u64(Int(basis))), Holders { basis })
  @held[node].push(u32(clue))
  @adjust(clue, node, 1)
}

// Takes back all of a node's clues, which may leave some pointing to the nodes that remain.
pub fn Clues.retire(edit self, node: Size) {
  for clue in @held[node].take() { @adjust(clue, node, -1) }
}

fn Clues.adjust(edit self, clue: Size, node: Size, change: Int) {
  side = Int(node >= @old_count)
  edit holders = @holders.value_at(clue)
  holders.counts[side] = u32(holders.counts[side] + change)
  holders.xors[side] ^= u32(node)
  if holders.is_pointing() and not holders.is_queued {
    holders.is_queued = true
    @queues[Int(holders.basis)].push(u32(clue))
  }
}

// The strongest kind of clue that may have something new to propose.
pub fn Clues.strongest(self) -> Basis? {
  Basis.all[try @queues.find_where(queue => not queue.is_empty())]
}

// Returns each pair that new clues of this kind point to, scored by how many of them do.
pub fn Clues.propose(edit self, basis: Basis) -> List<Proposal> {
  var votes = Map<Pair, Int>()
  for clue in @queues[Int(basis)].take() {
    edit holders = @holders.value_at(clue)
    holders.is_queued = false
    if holders.is_pointing() {
      votes.increment(Pair { before: holders.xors[0], after: holders.xors[1] })
    }
  }

  votes.map((pair, score) => Proposal { pair, score })
}
