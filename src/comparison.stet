// Matches two builds, and judges each entry. The judging compares the code itself and trusts no
// hash, so a poor match can make the report longer, but can't pass an edit off as unchanged.

import parallel
import ./body { Reference }
import ./build { Build, Item }
import ./fingerprint { ItemSketcher }
import ./ledger { Entry, Ledger }
import ./nodes { Graph, Pair }
import ./stages

pub table Verdict     | is_change: Bool {
  edited              | true
  removed             | true
  added               | true
  ambiguous_changed   | true
  ambiguous_identical | false
  unchanged           | false
}

// `items` is the old build's and then the new one's, and the ledger's nodes are positions in it.
pub type Comparison {
  pub readonly items: List<Item>,
  pub readonly old_count: Size,
  pub readonly roots: Pair,
  pub readonly ledger: Ledger,
  is_live: List<Bool>,       // for each node, whether its build can get to it from its entry point
  is_relied_on: List<Bool>,  // for each ambiguous node, whether a live, unchanged pair uses it
}
  // Every function and all the data of both builds have an entry.
  claim @ledger.entry_of.size == @items.size
  claim every place in @ledger.entry_of { place is not none }

pub fn compare(take before: Build, take after: Build) -> Comparison {
  claim result.items == (old before).items + (old after).items
  claim result.old_count == (old before).items.size
  claim result.roots.before == (old before).entry
  claim result.roots.after == result.old_count + (old after).entry

  // Code that either build can get to, and that isn't a change, never uses twins that pass as
  // identical. It could be using the wrong one.
  claim result.marks_all_that_runs() and result.avoids_identical_twins()

  graph = Graph.new(
    parallel.map(before.items, item => fingerprint.of_item(item)),
    parallel.map(after.items, item => fingerprint.of_item(item)),
    (before.entry, after.entry),
  )
  (old_count, roots) = (graph.old_count, graph.roots)
  var items = take before.items
  items.append(take after.items)
  ledger = stages.match_builds(graph, ItemSketcher { items })
  judge(items, old_count, roots, ledger)
}

fn judge(take items: List<Item>, old_count: Size, roots: Pair, take ledger: Ledger) -> Comparison {
  proved require ledger.entry_of.size == items.size
  proved require every place in ledger.entry_of { place is not none }

  claim result.items == old items and result.old_count == old_count and result.roots == roots
  claim result.marks_all_that_runs() and result.covers_pairs(result.is_relied_on)

  var found = Comparison { items, old_count, roots, ledger, is_live: [], is_relied_on: [] }
  found.is_live = found.reached()
  found.is_relied_on = found.relied_on()
  found
}

// For each node, whether some chain of calls and addresses leads to it from an entry point.
fn Comparison.reached(self) -> List<Bool> {
  claim @covers_runs(result)

  var is_reached = List.filled(@items.size, false)
  var pending: List<Size> = [@roots.before, @roots.after]
  is_reached[@roots.before] = true
  is_reached[@roots.after] = true
  while pending.pop() is some(node) {
    invariant is_reached.size == @items.size
      and is_reached[@roots.before]
      and is_reached[@roots.after]

    // Whatever has been reached is either still pending, or has had all that it uses marked.
    invariant every other, is_marked in is_reached {
      if is_marked { pending.has(other) or @marks_uses(is_reached, other) }
    }

    for slot in 0..@items[node].body.references.size {
      invariant every other, is_marked in is_reached {
        if is_marked {
          other == node or pending.has(other) or @marks_uses(is_reached, other)
        }
      }

      invariant every done in 0..slot {
        is_reached.get(@referent(node, @items[node].body.references[done])) == true
      }

      used = @target(node, slot)
      if not is_reached[used] { pending.push(used) }
      is_reached[used] = true
    }
  }

  is_reached
}

// The matcher tells twins apart by their sites in a pair, but not in one of the last that it makes.
fn Comparison.relied_on(self) -> List<Bool> {
  claim @covers_pairs(result)

  var is_used = List.filled(@items.size, false)
  for entry in @ledger.entries {
    [first, second] = entry.members else continue
    is_live = @is_live[first] or @is_live[second]
    if not (is_live and @uses_ambiguous(first) and @are_alike(first, second)) { continue }
    @mark_uses(first, edit is_used)
  }

  is_used
}

fn Comparison.mark_uses(self, node: Size, edit marks: List<Bool>) {
  claim @marks_uses(marks, node)
  claim marks.size == old marks.size and every other, was_marked in old marks {
    if was_marked { marks[other] }
  }

  for slot in 0..@items[node].body.references.size { marks[@target(node, slot)] = true }
}

// The node that one of this node's references leads to.
pub fn Comparison.target(self, node: Size, slot: Size) -> Size {
  @items[node].body.references[slot].symbol + if node < @old_count { 0 } else { @old_count }
}

// The entry of that node.
pub fn Comparison.destination(self, node: Size, slot: Size) -> Size? {
  @ledger.entry_of[@target(node, slot)]
}

// Whether two nodes have the same contents, and refer to the same entries in the same order.
fn Comparison.are_alike(self, first: Size, second: Size) -> Bool {
  claim result == @is_copy(first, second)

  one = @items[first]
  other = @items[second]
  one.symbol.kind == other.symbol.kind
    and (one.symbol.kind is :function or one.symbol.bytes == other.symbol.bytes)
    and one.body.has_same_code(other.body)
    and one.body.references.size == other.body.references.size
    and every slot, reference in one.body.references {
      reference.step == other.body.references[slot].step
        and @destination(first, slot) == @destination(second, slot)
    }
}

// Whether the node calls or addresses anything that's ambiguous.
fn Comparison.uses_ambiguous(self, node: Size) -> Bool {
  claim result == @leads_to_ambiguity(node)

  any slot in 0..@items[node].body.references.size {
    @destination(node, slot) is some(number) and @ledger.entries[number].members.size > 2
  }
}

// Twins that use something ambiguous look the same whichever candidate each of them uses, and so
// does a pair that uses twins. That only matters if the program can get there.
fn Comparison.could_be_rewired(self, twins: [Size]) -> Bool {
  claim result == @are_in_doubt(twins)

  twins.any(twin => @is_relied_on[twin])
    or (twins.any(twin => @is_live[twin]) and twins.any(twin => @uses_ambiguous(twin)))
}

pub fn Comparison.verdict(self, entry: Entry) -> Verdict {
  // A pair is called edited just when it differs.
  claim if entry.members is [a, b] and a < @old_count <= b {
    result == if @is_copy(a, b) { Verdict.unchanged } else { :edited }
  }

  // Partners are one old node and one new one. Any more candidates than that are ambiguous.
  claim if result is :unchanged | :edited { entry.members.size == 2 and @spans_both(entry) }
  claim (result is :ambiguous_changed | :ambiguous_identical)
    == (entry.members.size > 2 and @spans_both(entry))

  // What's in just one build was removed or added.
  claim (result is :removed) == entry.members.all(member => member < @old_count)
  claim (result is :added) == (result is not :removed and not @spans_both(entry))

  // Nothing passes as unchanged if any step, constant, branch, target or byte of data differs, or
  // if one build has more copies than the other. Nothing else is a change, except for a conflict,
  // or twins that are in doubt.
  claim result.is_change == not @is_intact(entry)

  members = entry.members
  olds = members.count(member => member < @old_count)
  news = members.size - olds
  if news == 0 { return :removed }
  if olds == 0 { return :added }
  all_alike = members[1..].all(member => @are_alike(members[0], member))
  if members.size == 2 {
    return if all_alike { :unchanged } else { :edited }
  }

  // Equal candidates that are in conflict are used in different ways by the two builds.
  if all_alike
      and olds == news
      and entry.basis is not :conflict
      and not @could_be_rewired(members) {
    :ambiguous_identical
  } else {
    :ambiguous_changed
  }
}

// The verdict on each of the ledger's entries.
pub fn Comparison.verdicts(self) -> List<Verdict> {
  claim @is_judged_by(result)
  claim every number, entry in @ledger.entries { result[number] == @verdict(entry) }

  parallel.map(@ledger.entries, entry => @verdict(entry))
}

pub fn Comparison.starts_alike(self) -> Bool {
  @ledger.entry_of[@roots.before] == @ledger.entry_of[@roots.after]
}

pub fn Comparison.has_changes(self, verdicts: [Verdict]) -> Bool {
  proved require @is_judged_by(verdicts)

  claim result == not @is_same_program()

  verdicts.any(verdict => verdict.is_change) or not @reaches_only_pairs()
}

// Twins can only pass as identical if the program can't get to them, since it could use them in a
// new pattern. The matcher pairs any others by their sites, or finds a conflict, but it goes by
// hashes, so that's checked here.
fn Comparison.reaches_only_pairs(self) -> Bool {
  claim result == @runs_in_step()

  @is_live_pair(@roots.before, @roots.after) and @ledger.entries.all(entry => {
    if entry.members is [first, second] and @is_live[first] {
      @refers_to_pairs(first, second)
    } else {
      true
    }
  })
}

fn Comparison.refers_to_pairs(self, first: Size, second: Size) -> Bool {
  claim result == @leads_to_partners(first, second)

  (olds, news) = (@items[first].body.references, @items[second].body.references)
  olds.size == news.size and every slot in 0..olds.size {
    @is_live_pair(olds[slot].symbol, @old_count + news[slot].symbol)
  }
}

fn Comparison.is_live_pair(self, first: Size, second: Size) -> Bool {
  claim result == @are_live_partners(first, second)

  first < @old_count <= second
    and @is_live[first]
    and @ledger.entry_of[first] is some(number)
    and @ledger.entries[number].members == [first, second]
}

// The terms that the claims use. They call none of the code that they judge, so that one slip can't
// change both.

// A reference counts from the first item of its own build.
pub spec fn Comparison.referent(self, node: Int, reference: Reference) -> Int {
  if node >= @old_count { @old_count + reference.symbol } else { reference.symbol }
}

pub spec fn Comparison.share_entry(self, first: Int, second: Int) -> Bool {
  any entry in @ledger.entries {
    entry.members.any(n => n == first) and entry.members.any(n => n == second)
  }
}

// Whether two nodes have the same normal form or bytes, and each call and address in one leads to
// the same entry as that step's in the other.
spec fn Comparison.is_copy(self, first: Int, second: Int) -> Bool {
  one = @items.get(first) else return false
  other = @items.get(second) else return false
  one.symbol.kind == other.symbol.kind
    and (if one.symbol.kind is :data { one.symbol.bytes == other.symbol.bytes })
    and one.body.steps == other.body.steps
    and one.body.blocks == other.body.blocks
    and one.body.references.size == other.body.references.size
    and every slot, mine in one.body.references {
      theirs = other.body.references[slot]
      mine.step == theirs.step and @share_entry(@referent(first, mine), @referent(second, theirs))
    }
}

// Whether the entry has as many new nodes as old ones, all copies of its first, and is neither
// a conflict nor twins that are in doubt.
spec fn Comparison.is_intact(self, entry: Entry) -> Bool {
  entry.members.size > 0
    and entry.members.count(member => member < @old_count)
      == entry.members.count(member => member >= @old_count)
    and (every at in 1..entry.members.size { @is_copy(entry.members[0], entry.members[at]) })
    and (entry.members.size == 2
      or (entry.basis is not :conflict and not @are_in_doubt(entry.members)))
}

spec fn Comparison.are_in_doubt(self, twins: [Size]) -> Bool {
  twins.any(twin => @is_relied_on.get(twin) == true)
    or (twins.any(twin => @is_live.get(twin) == true)
      and twins.any(twin => @leads_to_ambiguity(twin)))
}

spec fn Comparison.leads_to_ambiguity(self, node: Int) -> Bool {
  @items.get(node) is some(item) and any reference in item.body.references {
    any entry in @ledger.entries {
      entry.members.size > 2 and entry.members.any(n => n == @referent(node, reference))
    }
  }
}

spec fn Comparison.spans_both(self, entry: Entry) -> Bool {
  entry.members.any(member => member < @old_count)
    and entry.members.any(member => member >= @old_count)
}

pub spec fn Comparison.is_judged_by(self, verdicts: [Verdict]) -> Bool {
  verdicts.size == @ledger.entries.size and every number, entry in @ledger.entries {
    verdicts[number].is_change == not @is_intact(entry)
  }
}

spec fn Comparison.are_live_partners(self, first: Int, second: Int) -> Bool {
  first < @old_count <= second
    and @is_live.get(first) == true
    and any entry in @ledger.entries { entry.members is [a, b] and a == first and b == second }
}

// What "Nothing changed." means: everything has a copy in the other build, and all that a run can
// reach is matched one to one.
pub spec fn Comparison.is_same_program(self) -> Bool {
  (every entry in @ledger.entries { @is_intact(entry) }) and @runs_in_step()
}

// The builds start in live partners, and wherever two of those call something or take its address,
// they get to live partners again. So a run can't leave them, even if `is_live` were wrong.
spec fn Comparison.runs_in_step(self) -> Bool {
  @are_live_partners(@roots.before, @roots.after) and every entry in @ledger.entries {
    if entry.members is [a, b] and @is_live.get(a) == true { @leads_to_partners(a, b) }
  }
}

spec fn Comparison.leads_to_partners(self, first: Int, second: Int) -> Bool {
  one = @items.get(first) else return false
  other = @items.get(second) else return false
  (olds, news) = (one.body.references, other.body.references)
  olds.size == news.size and every slot, mine in olds {
    @are_live_partners(mine.symbol, @old_count + news[slot].symbol)
  }
}

spec fn Comparison.marks_all_that_runs(self) -> Bool { @covers_runs(@is_live) }

// Whether both entry points are marked, and so is all that anything marked calls or addresses.
spec fn Comparison.covers_runs(self, marks: [Bool]) -> Bool {
  marks.get(@roots.before) == true
    and marks.get(@roots.after) == true
    and every node in 0..@items.size {
      if marks.get(node) == true { @marks_uses(marks, node) }
    }
}

spec fn Comparison.marks_uses(self, marks: [Bool], node: Int) -> Bool {
  @items.get(node) is some(item)
    and every reference in item.body.references { marks.get(@referent(node, reference)) == true }
}

// Whether the marks include what's used by each live, unchanged pair that uses anything ambiguous.
spec fn Comparison.covers_pairs(self, marks: [Bool]) -> Bool {
  every entry in @ledger.entries { @covers_pair(marks, entry) }
}

spec fn Comparison.covers_pair(self, marks: [Bool], entry: Entry) -> Bool {
  [a, b] = entry.members else return true
  is_live = @is_live.get(a) == true or @is_live.get(b) == true
  if is_live and @leads_to_ambiguity(a) and @is_copy(a, b) { @marks_uses(marks, a) }
}

spec fn Comparison.avoids_identical_twins(self) -> Bool {
  every entry in @ledger.entries {
    every node in entry.members {
      if @is_live.get(node) == true and @is_intact(entry) {
        every reference in @items[node].body.references {
          not @is_identical_twin(@referent(node, reference))
        }
      }
    }
  }
}

spec fn Comparison.is_identical_twin(self, node: Int) -> Bool {
  any entry in @ledger.entries {
    entry.members.any(n => n == node) and entry.members.size > 2 and @is_intact(entry)
  }
}

// When nothing is said to have changed, no function or data is missing from the other build.
pub proof fn nothing_is_missing(found: Comparison, node: Size) {
  require found.is_same_program(), node < found.items.size

  claim any other in 0..found.items.size {
    (other < found.old_count) != (node < found.old_count)
      and found.items[other].body.steps == found.items[node].body.steps
      and found.items[other].body.blocks == found.items[node].body.blocks
      and found.items[other].symbol.kind == found.items[node].symbol.kind
      and if found.items[node].symbol.kind is :data {
        found.items[other].symbol.bytes == found.items[node].symbol.bytes
      }
  }
}
