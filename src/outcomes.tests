// Compares two layouts of random programs, for tests that know which symbol became which.
import ./judgment { judge }
import ./programs { Layout }
import ./samples { compare_files }
import ./verdicts { Verdict }

// An entry, in terms of the programs and not their layouts.
pub data Outcome { verdict: Verdict, olds: List<Size>, news: List<Size> }

pub fn outcomes(before: Layout, after: Layout) -> List<Outcome> {
  found = compare_files(before.file, after.file)
  count = before.symbols.size
  verdicts = judge(found).verdicts
  all = List.filled_by(verdicts.size, number => {
    members = found.ledger.entries[number].members
    Outcome {
      verdict: verdicts[number],
      olds: members.filter(n => n < count).map(n => before.symbols[n]).sorted(),
      news: members.filter(n => n >= count).map(n => after.symbols[n - count]).sorted(),
    }
  })

  all.sorted_by(outcome => (outcome.olds, outcome.news))
}
