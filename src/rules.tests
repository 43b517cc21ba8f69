// The rules in NOTES.md, tried on random programs.
import random
import ./build
import ./comparison { Comparison, Verdict }
import ./programs { Layout, lay_out, random_program }

// An entry, in terms of the programs and not their layouts.
data Outcome { verdict: Verdict, olds: List<Size>, news: List<Size> }

fn compared(before: Layout, after: Layout) -> Comparison {
  comparison.compare(build.load(before.file), build.load(after.file))
}

fn outcomes(before: Layout, after: Layout) -> List<Outcome> {
  found = compared(before, after)
  count = before.symbols.size
  found.ledger.entries
    .map(entry => Outcome {
      verdict: found.verdict(entry),
      olds: entry.members.filter(n => n < count).map(n => before.symbols[n]).sorted(),
      news: entry.members.filter(n => n >= count).map(n => after.symbols[n - count]).sorted(),
    })
    .sorted_by(outcome => (outcome.olds, outcome.news))
}

test "moving and renaming is never an edit, and no function gets the wrong partner" (seed: u32) {
  var rng = random.new(seed)
  program = random_program(edit rng)
  (before, after) = (lay_out(edit rng, program), lay_out(edit rng, program))
  found = compared(before, after)
  expect not found.has_changes(found.verdicts())
  expect outcomes(before, after).all(outcome => outcome.olds == outcome.news)
}

test "a changed constant is always an edit, to that function alone" (seed: u32) {
  var rng = random.new(seed)
  var program = random_program(edit rng)
  edited = rng.below(program.functions.size)
  block = rng.below(program.functions[edited].blocks.size)
  if not program.functions[edited].blocks[block].lines.any(line => line.text.has('#')) {
    program.functions[edited].blocks[block].lines.push(programs.Line { text: "set r0, #" })
  }

  before = lay_out(edit rng, program)
  edit line = program.functions[edited].blocks[block].lines.first_where(line => line.text.has('#'))
    else panic("one was added")

  // It's either a number that other functions have, or a new one.
  is_new = rng.chance(0.5)
  line.constant = if is_new { 1000 } else { line.constant ^ 1 }
  found = outcomes(before, lay_out(edit rng, program))
  expect found.any(outcome => outcome.verdict is :edited | :ambiguous_changed)
  expect not found.any(outcome => outcome.verdict is :added | :removed)
  if not is_new { return }
  for outcome in found {
    expect outcome.olds == outcome.news
    if outcome.news.has(edited) {
      expect outcome.verdict is :edited | :ambiguous_changed
    } else {
      expect outcome.verdict is not :edited
    }
  }
}
