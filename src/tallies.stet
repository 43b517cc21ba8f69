// Ranks the pairs that call sites disagree about, once majority.stet has counted their votes.

import ./ledger { Basis, Ledger }
import ./nodes { Pair }
import ./proposals

// What breaks a tie between pairs that have as many votes, weakest first. A pair that has no tie to
// break has no likeness. One that's elected with some is put down to its code, and not to a
// majority.
//
// Code leaves out where calls lead, so twins rank higher than the same code. Whether two nodes are
// twins depends on which pairs are taken as given: the sure ones, or all that are undisputed. The
// sure ones count for more, since any other may be wrong.
pub table Likeness    | basis: Basis   | is_twins: Bool {
  nothing             | :majority      | false
  same_code           | :site_and_code | false
  twins_by_undisputed | :site_and_code | true
  twins_by_sure       | :site_and_code | true
  twins_by_both       | :site_and_code | true
}

// The number of call sites that vote for a pair.
pub data Tally { pair: Pair, votes: Int, likeness: Likeness = :nothing }

fn Tally.rank(self) -> (Int, Int) { (-@votes, -Int(@likeness)) }

// Accepts the pairs with the most votes first, and then goes by likeness. Those that are level in
// both and share a node become one ambiguous entry.
pub fn elect(edit ledger: Ledger, take tallies: List<Tally>) {
  tallies.sort_by(tally => tally.rank())
  for level in tallies.chunks_by(tally => tally.rank()) {
    proposals.record_level(edit ledger, level.map(tally => tally.pair), level[0].likeness.basis)
  }
}
