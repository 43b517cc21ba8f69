// Judges a whole comparison. It has a verdict on each entry, and decides whether nothing changed.

import parallel
import ./comparison { Comparison }
import ./doubts { Doubts }
import ./reach { covers_runs }
import ./verdicts { Verdict, is_intact, verdict_on }

pub type Judgment {
  pub readonly found: read Comparison,
  pub readonly verdicts: List<Verdict>,  // one for each of the ledger's entries
  doubts: Doubts,
}
  claim @verdicts.size == @found.ledger.entries.size
  claim every number, entry in @found.ledger.entries {
    @verdicts[number].is_change == not is_intact(@found, @doubts, entry)
  }

pub fn judge(found: Comparison) -> Judgment {
  claim identical(result.found, found)
  claim every number, entry in found.ledger.entries {
    result.verdicts[number] == verdict_on(found, result.doubts, entry)
  }

  // Code that either build can get to, and that isn't a change, never uses twins that pass as
  // identical. It could be using the wrong one.
  claim covers_runs(found, result.doubts.is_live) and result.avoids_identical_twins()

  doubts = Doubts.new(found)
  verdicts = parallel.map(found.ledger.entries, entry => verdict_on(found, doubts, entry))
  Judgment { found, verdicts, doubts }
}

pub fn Judgment.has_changes(self) -> Bool {
  claim result == not @is_same_program()

  @verdicts.any(verdict => verdict.is_change) or not @reaches_only_pairs()
}

// The second guard on twins, which only matters when no entry is a change. To say that nothing
// changed, the program mustn't get to any twins at all, since it could use them in a new pattern.
//
// The guard in doubts.stet isn't enough for that. It only looks at calls and addresses, so it
// passes builds that start in twins, or in functions that aren't partners. And this one can't
// replace it, since it names no entry, and would stop every release whose edited code calls
// harmless twins.
fn Judgment.reaches_only_pairs(self) -> Bool {
  claim result == @runs_in_step()

  @is_live_pair(@found.roots.before, @found.roots.after) and @found.ledger.entries.all(entry => {
    if entry.members is [first, second] and @doubts.is_live[first] {
      @refers_to_pairs(first, second)
    } else {
      true
    }
  })
}

fn Judgment.refers_to_pairs(self, first: Size, second: Size) -> Bool {
  claim result == @leads_to_partners(first, second)

  (olds, news) = (@found.items[first].body.references, @found.items[second].body.references)
  olds.size == news.size and every slot in 0..olds.size {
    @is_live_pair(olds[slot].symbol, @found.old_count + news[slot].symbol)
  }
}

fn Judgment.is_live_pair(self, first: Size, second: Size) -> Bool {
  claim result == @are_live_partners(first, second)

  first < @found.old_count <= second
    and @doubts.is_live[first]
    and @found.ledger.entry_of[first] is some(number)
    and @found.ledger.entries[number].members == [first, second]
}

// The terms that the claims use.

spec fn Judgment.are_live_partners(self, first: Int, second: Int) -> Bool {
  first < @found.old_count <= second
    and @doubts.is_live.get(first) == true
    and any entry in @found.ledger.entries {
      entry.members is [a, b] and a == first and b == second
    }
}

// What "Nothing changed." means: everything has a copy in the other build, and all that a run can
// reach is matched one to one.
pub spec fn Judgment.is_same_program(self) -> Bool {
  (every entry in @found.ledger.entries { is_intact(@found, @doubts, entry) }) and @runs_in_step()
}

// The builds start in live partners, and wherever two of those call something or take its address,
// they get to live partners again. So a run can't leave them, even if `is_live` were wrong.
spec fn Judgment.runs_in_step(self) -> Bool {
  @are_live_partners(@found.roots.before, @found.roots.after)
    and every entry in @found.ledger.entries {
      if entry.members is [a, b] and @doubts.is_live.get(a) == true { @leads_to_partners(a, b) }
    }
}

spec fn Judgment.leads_to_partners(self, first: Int, second: Int) -> Bool {
  one = @found.items.get(first) else return false
  other = @found.items.get(second) else return false
  (olds, news) = (one.body.references, other.body.references)
  olds.size == news.size and every slot, mine in olds {
    @are_live_partners(mine.symbol, @found.old_count + news[slot].symbol)
  }
}

spec fn Judgment.avoids_identical_twins(self) -> Bool {
  every entry in @found.ledger.entries {
    every node in entry.members {
      if @doubts.is_live.get(node) == true and is_intact(@found, @doubts, entry) {
        every reference in @found.items[node].body.references {
          not @is_identical_twin(@found.referent(node, reference))
        }
      }
    }
  }
}

spec fn Judgment.is_identical_twin(self, node: Int) -> Bool {
  any entry in @found.ledger.entries {
    entry.members.any(n => n == node)
      and entry.members.size > 2
      and is_intact(@found, @doubts, entry)
  }
}

// When nothing is said to have changed, no function or data is missing from the other build.
pub proof fn nothing_is_missing(judged: Judgment, node: Size) {
  require judged.is_same_program(), node < judged.found.items.size

  spec found = judged.found
  claim any other in 0..found.items.size {
    (other < found.old_count) != (node < found.old_count)
      and found.items[other].body.steps == found.items[node].body.steps
      and found.items[other].body.blocks == found.items[node].body.blocks
      and found.items[other].symbol.kind == found.items[node].symbol.kind
      and if found.items[node].symbol.kind is :data {
        found.items[other].symbol.bytes == found.items[node].symbol.bytes
      }
  }
}
