// Checks a finished comparison against the changes that were meant.

import parallel
import ./areas { Areas }
import ./judgment { Judgment }
import ./permits { Permit }
import ./verdicts { Verdict }

// A change that isn't an entry's verdict, and that no line allows.
pub type Upset = entry_point | reachable_twins

pub data Audit {
  allowed_by: List<Size?>,  // for each entry, the position of the first permit that allows it
  is_used: List<Bool>,      // for each permit, whether it allows some change
  upset: Upset?,
  areas: Areas,  // numbered like the permits
}

pub fn check(judged: Judgment, permits: [Permit]) -> Audit {
  // Each change goes to the first line that allows it, and a line is used if it allows any.
  claim result.allowed_by.size == judged.verdicts.size and result.is_used.size == permits.size
  claim every number, first in result.allowed_by {
    if first is some(position) {
      position < permits.size and allows(judged, permits[position], result.areas, position, number)
    }
  }

  claim every number, first in result.allowed_by {
    every position, permit in permits {
      if allows(judged, permit, result.areas, position, number) {
        first is some(earliest) and earliest <= position
      }
    }
  }

  claim every position, permit in permits {
    result.is_used[position] == any number in 0..judged.verdicts.size {
      allows(judged, permit, result.areas, position, number)
    }
  }

  claim result.passes(judged.verdicts) == is_as_expected(judged, permits, result.areas)
  claim every position, permit in permits {
    if permit is :inside(named) { result.areas.is_sealed(judged.found, position, named) }
  }

  // With no lines, it passes just when the comparison says that nothing changed.
  claim if permits.is_empty() { result.passes(judged.verdicts) == judged.is_same_program() }

  areas = Areas.new(judged.found, permits.map(permit => permit.named()))
  allowed = parallel.filled_by(permits.size, position => {
    allowed_entries(judged, permits[position], areas, position)
  })

  Audit {
    allowed_by: first_lists(allowed, judged.verdicts.size),
    is_used: allowed.map(numbers => not numbers.is_empty()),
    upset: find_upset(judged),
    areas,
  }
}

fn allowed_entries(judged: Judgment, permit: Permit, areas: Areas, area: Size) -> List<u32> {
  claim every number in result { allows(judged, permit, areas, area, number) }
  claim every number in 0..judged.verdicts.size {
    if allows(judged, permit, areas, area, number) { result.any(each => each == number) }
  }

  var numbers = List<u32>()
  match permit {
    :just(_, none) => {}
    :just(verdict, some(node)) => {
      number = judged.found.ledger.entry_of[node] else panic("every node has an entry")
      if judged.verdicts[number] == verdict { numbers.push(u32(number)) }
    }
    :inside(_) => {
      for number, entry in judged.found.ledger.entries {
        if judged.verdicts[number].is_change
            and entry.members.all(member => areas.has(area, member)) {
          numbers.push(u32(number))
        }
      }
    }
  }

  numbers
}

// For each number below `count`, the position of the first list that has it.
fn first_lists(lists: [List<u32>], count: Size) -> List<Size?> {
  claim result.size == count
  claim every number, first in result { is_first(lists, number, first) }

  var firsts = List<Size?>.filled(count, none)
  for position, numbers in lists {
    spec before = firsts
    for at, listed in numbers {
      invariant every number, first in firsts {
        first
          == if before[number] is none and numbers[..at].any(each => each == number) {
            position
          } else {
            before[number]
          }
      }

      if firsts[listed] is none { firsts[listed] = position }
    }
  }

  firsts
}

spec fn is_first(lists: [List<u32>], number: Int, first: Size?) -> Bool {
  (if first is some(position) {
    position < lists.size and lists[position].any(each => each == number)
  })
    and every position, numbers in lists {
      if numbers.any(each => each == number) { first is some(earliest) and earliest <= position }
    }
}

// Builds can differ with no change in any entry, if the program can get to twins that passed as
// identical. That mustn't be taken for a release with no changes.
fn find_upset(judged: Judgment) -> Upset? {
  if not judged.found.starts_alike() { return :entry_point }
  has_changed_entry = judged.verdicts.any(verdict => verdict.is_change)
  if judged.has_changes() and not has_changed_entry { :reachable_twins } else { none }
}

pub fn Audit.passes(self, verdicts: [Verdict]) -> Bool {
  @upset is none and @is_used.all(is_used => is_used) and every number, verdict in verdicts {
    not verdict.is_change or @allowed_by[number] is not none
  }
}

// The terms that the claims use.

// Whether the entry is a change that this permit allows.
spec fn allows(judged: Judgment, permit: Permit, areas: Areas, area: Int, number: Int) -> Bool {
  entry = judged.found.ledger.entries.get(number) else return false
  verdict = judged.verdicts.get(number) else return false
  verdict.is_change and match permit {
    :just(meant, subject) => verdict == meant and subject is some(node) and entry.members.has(node)
    :inside(_) => every member in entry.members { areas.holds(area, member) }
  }
}

// Whether every change is allowed by some line, and every line allows some change. No line allows a
// different entry point, or builds that differ though no entry does.
spec fn is_as_expected(judged: Judgment, permits: [Permit], areas: Areas) -> Bool {
  judged.found.share_entry(judged.found.roots.before, judged.found.roots.after)
    and (judged.verdicts.any(verdict => verdict.is_change) or judged.is_same_program())
    and (every number, verdict in judged.verdicts {
      if verdict.is_change {
        any position, permit in permits { allows(judged, permit, areas, position, number) }
      }
    })
    and every position, permit in permits {
      any number in 0..judged.verdicts.size { allows(judged, permit, areas, position, number) }
    }
}
