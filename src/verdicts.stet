// Gives the verdict on one entry of a comparison.

import ./comparison { Comparison }
import ./doubts { Doubts }
import ./ledger { Entry }

pub table Verdict     | is_change: Bool {
  edited              | true
  removed             | true
  added               | true
  ambiguous_changed   | true
  ambiguous_identical | false
  unchanged           | false
}

pub fn verdict_on(found: Comparison, doubts: Doubts, entry: Entry) -> Verdict {
  // A pair is called edited just when it differs.
  claim if entry.members is [a, b] and a < found.old_count <= b {
    result == if found.is_copy(a, b) { Verdict.unchanged } else { :edited }
  }

  // Partners are one old node and one new one. Any more candidates than that are ambiguous.
  claim if result is :unchanged | :edited { entry.members.size == 2 and spans_both(found, entry) }
  claim (result is :ambiguous_changed | :ambiguous_identical)
    == (entry.members.size > 2 and spans_both(found, entry))

  // What's in just one build was removed or added.
  claim (result is :removed) == entry.members.all(member => member < found.old_count)
  claim (result is :added) == (result is not :removed and not spans_both(found, entry))

  // Nothing passes as unchanged if any step, constant, branch, target or byte of data differs, or
  // if one build has more copies than the other. Nothing else is a change, except for a conflict,
  // or twins that are in doubt.
  claim result.is_change == not is_intact(found, doubts, entry)

  members = entry.members
  olds = members.count(member => member < found.old_count)
  news = members.size - olds
  if news == 0 { return :removed }
  if olds == 0 { return :added }
  all_alike = members[1..].all(member => found.are_alike(members[0], member))
  if members.size == 2 {
    return if all_alike { :unchanged } else { :edited }
  }

  // Equal candidates that are in conflict are used in different ways by the two builds.
  if all_alike
      and olds == news
      and entry.basis is not :conflict
      and not doubts.could_be_rewired(found, members) {
    :ambiguous_identical
  } else {
    :ambiguous_changed
  }
}

// The terms that the claims use.

// Whether the entry has as many new nodes as old ones, all copies of its first, and is neither
// a conflict nor twins that are in doubt.
pub spec fn is_intact(found: Comparison, doubts: Doubts, entry: Entry) -> Bool {
  entry.members.size > 0
    and entry.members.count(member => member < found.old_count)
      == entry.members.count(member => member >= found.old_count)
    and (every at in 1..entry.members.size { found.is_copy(entry.members[0], entry.members[at]) })
    and (entry.members.size == 2
      or (entry.basis is not :conflict and not doubts.are_in_doubt(found, entry.members)))
}

spec fn spans_both(found: Comparison, entry: Entry) -> Bool {
  entry.members.any(member => member < found.old_count)
    and entry.members.any(member => member >= found.old_count)
}
