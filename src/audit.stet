// Checks a finished comparison against the changes that were meant.

import parallel
import ./areas { Areas }
import ./comparison { Comparison, Verdict }
import ./permits { Permit }

// A change that isn't an entry's verdict, and that no line allows.
pub type Upset = entry_point | reachable_twins

pub data Audit {
  allowed_by: List<Size?>,  // for each entry, the position of the first permit that allows it
  is_used: List<Bool>,      // for each permit, whether it allows some change
  upset: Upset?,
}

// `verdicts` has one for each entry.
pub fn check(found: Comparison, verdicts: [Verdict], permits: [Permit]) -> Audit {
  areas = Areas.new(found, permits.map(permit => permit.named()))
  allowed = parallel.filled_by(permits.size, position => {
    allowed_entries(found, verdicts, permits[position], areas, position)
  })

  var allowed_by = List<Size?>.filled(verdicts.size, none)
  for position, numbers in allowed {
    for number in numbers {
      if allowed_by[number] is none { allowed_by[number] = position }
    }
  }

  Audit {
    allowed_by,
    is_used: allowed.map(numbers => not numbers.is_empty()),
    upset: find_upset(found, verdicts),
  }
}

fn allowed_entries(
  found: Comparison,
  verdicts: [Verdict],
  permit: Permit,
  areas: Areas,
  area: Size,
) -> List<u32> {
  var numbers = List<u32>()
  match permit {
    :just(_, none) => {}
    :just(verdict, some(node)) => {
      number = found.ledger.entry_of[node] else panic("every node has an entry")
      if verdicts[number] == verdict { numbers.push(u32(number)) }
    }
    :inside(_) => {
      for number, entry in found.ledger.entries {
        if verdicts[number].is_change and entry.members.all(member => areas.has(area, member)) {
          numbers.push(u32(number))
        }
      }
    }
  }

  numbers
}

// Builds can differ with no change in any entry, if the program can get to twins that passed as
// identical. That mustn't be taken for a release with no changes.
fn find_upset(found: Comparison, verdicts: [Verdict]) -> Upset? {
  if not found.starts_alike() { return :entry_point }
  has_changed_entry = verdicts.any(verdict => verdict.is_change)
  if found.has_changes(verdicts) and not has_changed_entry { :reachable_twins } else { none }
}

pub fn Audit.passes(self, verdicts: [Verdict]) -> Bool {
  @upset is none and @is_used.all(is_used => is_used) and every number, verdict in verdicts {
    not verdict.is_change or @allowed_by[number] is not none
  }
}
