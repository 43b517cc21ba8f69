// Finds the twins that can't pass as identical, although they're all alike and as many as before.
//
// A call of any of the twins counts as a call of the same entry. So code that now uses another of
// them, such as another function's zero byte, looks just as it did. If that code can run, something
// has to be listed as a change. An edited caller is listed anyway, so the twins that only it uses
// may still pass, though the program can get to them.
//
// This guard decides the verdict on twins, whatever else has changed, so it's the one that stops a
// release under --expect. judgment.stet has a second, stricter one for "Nothing changed."

import ./comparison { Comparison }
import ./ledger { Entry }
import ./reach { covers_runs, marks_uses }

pub type Doubts {
  pub readonly is_live: List<Bool>,  // for each node, whether its build can get to it
  is_relied_on: List<Bool>,  // for each ambiguous node, whether a live, unchanged pair uses it
}

pub fn Doubts.new(found: Comparison) -> Doubts {
  claim result.is_complete(found)

  is_live = reach.live_nodes(found)
  is_relied_on = relied_on(found, is_live)
  Doubts { is_live, is_relied_on }
}

// The matcher tells twins apart by their sites in a pair, but not in one of the last that it makes.
fn relied_on(found: Comparison, is_live: [Bool]) -> List<Bool> {
  claim covers_pairs(found, is_live, result)

  var is_used = List.filled(found.items.size, false)
  for entry in found.ledger.entries {
    [first, second] = entry.members else continue
    can_run = is_live[first] or is_live[second]
    if not (can_run and found.uses_ambiguous(first) and found.are_alike(first, second)) { continue }
    mark_uses(found, first, edit is_used)
  }

  is_used
}

fn mark_uses(found: Comparison, node: Size, edit marks: List<Bool>) {
  claim marks_uses(found, marks, node)
  claim marks.size == old marks.size and every other, was_marked in old marks {
    if was_marked { marks[other] }
  }

  for slot in 0..found.items[node].body.references.size { marks[found.target(node, slot)] = true }
}

// Twins that use something ambiguous look the same whichever candidate each of them uses, and so
// does a pair that uses twins. That only matters if the program can get there.
pub fn Doubts.could_be_rewired(self, found: Comparison, twins: [Size]) -> Bool {
  claim result == @are_in_doubt(found, twins)

  twins.any(twin => @is_relied_on[twin])
    or (twins.any(twin => @is_live[twin]) and twins.any(twin => found.uses_ambiguous(twin)))
}

// The terms that the claims use.

pub spec fn Doubts.are_in_doubt(self, found: Comparison, twins: [Size]) -> Bool {
  twins.any(twin => @is_relied_on.get(twin) == true)
    or (twins.any(twin => @is_live.get(twin) == true)
      and twins.any(twin => found.leads_to_ambiguity(twin)))
}

// Whether nothing that's live or relied on was left unmarked.
pub spec fn Doubts.is_complete(self, found: Comparison) -> Bool {
  covers_runs(found, @is_live) and covers_pairs(found, @is_live, @is_relied_on)
}

// Whether the marks include what's used by each live, unchanged pair that uses anything ambiguous.
spec fn covers_pairs(found: Comparison, is_live: [Bool], marks: [Bool]) -> Bool {
  every entry in found.ledger.entries { covers_pair(found, is_live, marks, entry) }
}

spec fn covers_pair(found: Comparison, is_live: [Bool], marks: [Bool], entry: Entry) -> Bool {
  [a, b] = entry.members else return true
  can_run = is_live.get(a) == true or is_live.get(b) == true
  if can_run and found.leads_to_ambiguity(a) and found.is_copy(a, b) { marks_uses(found, marks, a) }
}
