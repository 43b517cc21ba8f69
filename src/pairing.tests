// What may decide a pair: a name does, and by rule 3 in NOTES.md an address never does.
import random
import ./outcomes { Outcome, outcomes }
import ./programs { lay_out, two_versions }
import ./samples { compare_files }
import ./verdicts { Verdict }

test "addresses never decide a match, and nor does which build is the old one" (seed: u32) {
  var rng = random.new(seed)
  (before, after) = two_versions(edit rng)
  expected = outcomes(lay_out(edit rng, before), lay_out(edit rng, after))
  expect outcomes(lay_out(edit rng, before), lay_out(edit rng, after)) == expected

  mirrored = outcomes(lay_out(edit rng, after), lay_out(edit rng, before)).map(outcome => {
    verdict = match outcome.verdict {
      :added => Verdict.removed
      :removed => :added
      else => outcome.verdict
    }

    Outcome { verdict, olds: outcome.news, news: outcome.olds }
  })

  expect mirrored.sorted_by(outcome => (outcome.olds, outcome.news)) == expected
}

test "a name makes a pair, and different names are only paired if they have the same shape" (
  seed: u32,
) {
  var rng = random.new(seed)
  var (before, after) = two_versions(edit rng)
  for edit function in before.functions { function.is_named = rng.chance(0.5) }
  for edit function in after.functions { function.is_named = rng.chance(0.5) }
  (old_layout, new_layout) = (lay_out(edit rng, before), lay_out(edit rng, after))
  found = compare_files(old_layout.file, new_layout.file)
  for entry in found.ledger.entries {
    [old_node, new_node] = entry.members else continue
    (one, other) = (found.items[old_node], found.items[new_node])
    if one.symbol.name.is_empty() or other.symbol.name.is_empty() { continue }
    expect one.symbol.name == other.symbol.name or one.body.has_same_shape(other.body)
  }

  pairs = outcomes(old_layout, new_layout).map(outcome => (outcome.olds, outcome.news))
  for number, function in before.functions {
    if function.is_named and after.functions.get(number)?.is_named == true {
      expect pairs.has(([number], [number]))
    }
  }
}
