// Matches two builds, and judges each entry. The judging compares the code itself and trusts no
// hash, so a poor match can make the report longer, but can't pass an edit off as unchanged.

import parallel
import ./body { Reference }
import ./build { Build, Item }
import ./fingerprint
import ./ledger { Entry, Ledger }
import ./matcher
import ./nodes { Graph }

pub table Verdict     | is_change: Bool {
  edited              | true
  removed             | true
  added               | true
  ambiguous_changed   | true
  ambiguous_identical | false
  unchanged           | false
}

// `items` is the old build's and then the new one's, and the ledger's nodes are positions in it.
pub type Comparison {
  pub readonly items: List<Item>,
  pub readonly old_count: Size,
  pub readonly roots: (Size, Size),
  pub readonly ledger: Ledger,
  is_live: List<Bool>,  // for each node, whether the old build can get to it from its entry point
}
  // Every function and all the data of both builds have an entry.
  claim @ledger.entry_of.size == @items.size
  claim every place in @ledger.entry_of { place is not none }

pub fn compare(take before: Build, take after: Build) -> Comparison {
  claim result.items == (old before).items + (old after).items
  claim result.old_count == (old before).items.size
  claim result.roots == ((old before).entry, result.old_count + (old after).entry)

  // Code that either build can get to, and that isn't a change, never uses twins that pass as
  // identical. It could be using the wrong one.
  claim result.marks_all_that_runs() and result.avoids_identical_twins()

  graph = Graph.new(
    parallel.map(before.items, item => fingerprint.of_item(item)),
    parallel.map(after.items, item => fingerprint.of_item(item)),
    (before.entry, after.entry),
  )
  var items = take before.items
  items.append(take after.items)
  ledger = matcher.match_with_recounts(graph, node => fingerprint.sketch_of_item(items[node]))
  Comparison {
    items,
    old_count: graph.old_count,
    roots: graph.roots,
    ledger,
    is_live: graph.reach_of(graph.roots.0),
  }
}

// The node that one of this node's references leads to.
pub fn Comparison.target(self, node: Size, slot: Size) -> Size {
  @items[node].body.references[slot].symbol + if node < @old_count { 0 } else { @old_count }
}

// The entry of that node.
pub fn Comparison.destination(self, node: Size, slot: Size) -> Size? {
  @ledger.entry_of[@target(node, slot)]
}

// Whether two nodes have the same contents, and refer to the same entries in the same order.
fn Comparison.are_alike(self, first: Size, second: Size) -> Bool {
  claim result == @is_copy(first, second)

  one = @items[first]
  other = @items[second]
  one.symbol.kind == other.symbol.kind
    and (one.symbol.kind is :function or one.symbol.bytes == other.symbol.bytes)
    and one.body.has_same_code(other.body)
    and one.body.references.size == other.body.references.size
    and every slot, reference in one.body.references {
      reference.step == other.body.references[slot].step
        and @destination(first, slot) == @destination(second, slot)
    }
}

pub fn Comparison.verdict(self, entry: Entry) -> Verdict {
  // A pair is called edited just when it differs.
  claim if entry.members is [a, b] and a < @old_count <= b {
    result == if @is_copy(a, b) { Verdict.unchanged } else { :edited }
  }

  // Partners are one old node and one new one. Any more candidates than that are ambiguous.
  claim if result is :unchanged | :edited { entry.members.size == 2 and @spans_both(entry) }
  claim (result is :ambiguous_changed | :ambiguous_identical)
    == (entry.members.size > 2 and @spans_both(entry))

  // What's in just one build was removed or added.
  claim (result is :removed) == entry.members.all(member => member < @old_count)
  claim (result is :added) == (result is not :removed and not @spans_both(entry))

  // Nothing passes as unchanged if any step, constant, branch, target or byte of data differs, or
  // if one build has more copies than the other. Nothing else is a change, except for a conflict.
  claim result.is_change == not @is_intact(entry)

  members = entry.members
  olds = members.count(member => member < @old_count)
  news = members.size - olds
  if news == 0 { return :removed }
  if olds == 0 { return :added }
  all_alike = members[1..].all(member => @are_alike(members[0], member))
  if members.size == 2 {
    return if all_alike { :unchanged } else { :edited }
  }

  // Equal candidates that are in conflict are used in different ways by the two builds.
  if all_alike and olds == news and entry.basis is not :conflict {
    :ambiguous_identical
  } else {
    :ambiguous_changed
  }
}

// The verdict on each of the ledger's entries.
pub fn Comparison.verdicts(self) -> List<Verdict> {
  claim @is_judged_by(result)
  claim every number, entry in @ledger.entries { result[number] == @verdict(entry) }

  parallel.map(@ledger.entries, entry => @verdict(entry))
}

pub fn Comparison.starts_alike(self) -> Bool {
  @ledger.entry_of[@roots.0] == @ledger.entry_of[@roots.1]
}

pub fn Comparison.has_changes(self, verdicts: [Verdict]) -> Bool {
  proved require @is_judged_by(verdicts)

  claim result == not @is_same_program()

  verdicts.any(verdict => verdict.is_change) or not @reaches_only_pairs()
}

// Twins can only pass as identical if the program can't get to them, since it could use them in a
// new pattern. The matcher pairs any others by their sites, or finds a conflict, but it goes by
// hashes, so that's checked here.
fn Comparison.reaches_only_pairs(self) -> Bool {
  claim result == @runs_in_step()

  @is_live_pair(@roots.0, @roots.1) and @ledger.entries.all(entry => {
    if entry.members is [first, second] and @is_live[first] {
      @refers_to_pairs(first, second)
    } else {
      true
    }
  })
}

fn Comparison.refers_to_pairs(self, first: Size, second: Size) -> Bool {
  claim result == @leads_to_partners(first, second)

  (olds, news) = (@items[first].body.references, @items[second].body.references)
  olds.size == news.size and every slot in 0..olds.size {
    @is_live_pair(olds[slot].symbol, @old_count + news[slot].symbol)
  }
}

fn Comparison.is_live_pair(self, first: Size, second: Size) -> Bool {
  claim result == @are_live_partners(first, second)

  first < @old_count <= second
    and @is_live[first]
    and @ledger.entry_of[first] is some(number)
    and @ledger.entries[number].members == [first, second]
}

// The terms that the claims use. They call none of the code that they judge, so that one slip can't
// change both.

// A reference counts from the first item of its own build.
pub spec fn Comparison.referent(self, node: Int, reference: Reference) -> Int {
  if node >= @old_count { @old_count + reference.symbol } else { reference.symbol }
}

pub spec fn Comparison.share_entry(self, first: Int, second: Int) -> Bool {
  any entry in @ledger.entries {
    entry.members.any(n => n == first) and entry.members.any(n => n == second)
  }
}

// Whether two nodes have the same normal form or bytes, and each call and address in one leads to
// the same entry as that step's in the other.
spec fn Comparison.is_copy(self, first: Int, second: Int) -> Bool {
  one = @items.get(first) else return false
  other = @items.get(second) else return false
  one.symbol.kind == other.symbol.kind
    and (if one.symbol.kind is :data { one.symbol.bytes == other.symbol.bytes })
    and one.body.steps == other.body.steps
    and one.body.blocks == other.body.blocks
    and one.body.references.size == other.body.references.size
    and every slot, mine in one.body.references {
      theirs = other.body.references[slot]
      mine.step == theirs.step and @share_entry(@referent(first, mine), @referent(second, theirs))
    }
}

// Whether the entry has as many new nodes as old ones, all copies of its first, and isn't a
// conflict.
spec fn Comparison.is_intact(self, entry: Entry) -> Bool {
  entry.members.size > 0
    and entry.members.count(member => member < @old_count)
      == entry.members.count(member => member >= @old_count)
    and (every at in 1..entry.members.size { @is_copy(entry.members[0], entry.members[at]) })
    and (entry.members.size == 2 or entry.basis is not :conflict)
}

spec fn Comparison.spans_both(self, entry: Entry) -> Bool {
  entry.members.any(member => member < @old_count)
    and entry.members.any(member => member >= @old_count)
}

pub spec fn Comparison.is_judged_by(self, verdicts: [Verdict]) -> Bool {
  verdicts.size == @ledger.entries.size and every number, entry in @ledger.entries {
    verdicts[number].is_change == not @is_intact(entry)
  }
}

spec fn Comparison.are_live_partners(self, first: Int, second: Int) -> Bool {
  first < @old_count <= second
    and @is_live.get(first) == true
    and any entry in @ledger.entries { entry.members is [a, b] and a == first and b == second }
}

// What "Nothing changed." means: everything has a copy in the other build, and all that a run can
// reach is matched one to one.
pub spec fn Comparison.is_same_program(self) -> Bool {
  (every entry in @ledger.entries { @is_intact(entry) }) and @runs_in_step()
}

// The builds start in live partners, and wherever two of those call something or take its address,
// they get to live partners again. So a run can't leave them, even if `is_live` were wrong.
spec fn Comparison.runs_in_step(self) -> Bool {
  @are_live_partners(@roots.0, @roots.1) and every entry in @ledger.entries {
    if entry.members is [a, b] and @is_live.get(a) == true { @leads_to_partners(a, b) }
  }
}

spec fn Comparison.leads_to_partners(self, first: Int, second: Int) -> Bool {
  one = @items.get(first) else return false
  other = @items.get(second) else return false
  (olds, news) = (one.body.references, other.body.references)
  olds.size == news.size and every slot, mine in olds {
    @are_live_partners(mine.symbol, @old_count + news[slot].symbol)
  }
}

// Whether both entry points are live, and so is all that anything live calls or addresses.
spec fn Comparison.marks_all_that_runs(self) -> Bool {
  @is_live.get(@roots.0) == true and @is_live.get(@roots.1) == true and every node, item in @items {
    if @is_live.get(node) == true {
      every reference in item.body.references { @is_live.get(@referent(node, reference)) == true }
    }
  }
}

spec fn Comparison.avoids_identical_twins(self) -> Bool {
  every entry in @ledger.entries {
    every node in entry.members {
      if @is_live.get(node) == true and @is_intact(entry) {
        every reference in @items[node].body.references {
          not @is_identical_twin(@referent(node, reference))
        }
      }
    }
  }
}

spec fn Comparison.is_identical_twin(self, node: Int) -> Bool {
  any entry in @ledger.entries {
    entry.members.any(n => n == node) and entry.members.size > 2 and @is_intact(entry)
  }
}

// When nothing is said to have changed, no function or data is missing from the other build.
pub proof fn nothing_is_missing(found: Comparison, node: Size) {
  require found.is_same_program(), node < found.items.size

  claim any other in 0..found.items.size {
    (other < found.old_count) != (node < found.old_count)
      and found.items[other].body.steps == found.items[node].body.steps
      and found.items[other].body.blocks == found.items[node].body.blocks
      and found.items[other].symbol.kind == found.items[node].symbol.kind
      and if found.items[node].symbol.kind is :data {
        found.items[other].symbol.bytes == found.items[node].symbol.bytes
      }
  }
}
