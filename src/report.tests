// Rules 1 and 2 in NOTES.md, as the report shows them: everything is accounted for exactly once.
import random
import ./build
import ./judgment { judge }
import ./outcomes { outcomes }
import ./programs { lay_out, two_versions }
import ./samples { compare_files }

test "the short report lists every change, and its totals are those of the entries" (seed: u32) {
  var rng = random.new(seed)
  (before, after) = two_versions(edit rng)
  (old_layout, new_layout) = (lay_out(edit rng, before), lay_out(edit rng, after))
  found = compare_files(old_layout.file, new_layout.file)
  judged = judge(found)
  verdicts = judged.verdicts
  text = write(judged, false)
  for word in ["edited", "removed", "added", "ambiguous"] {
    expect text.lines().count(line => line.starts_with(word))
      == verdicts.count(verdict => verdict.name.starts_with(word))
  }

  // If the builds differ, it says where.
  expect judged.has_changes()
    == (verdicts.any(verdict => verdict.is_change) or text.contains("the entry point was"))

  all = outcomes(old_layout, new_layout)
  for (side, unpaired, count) in [
    ("old", "removed", before.functions.size),
    ("new", "added", after.functions.size),
  ] {
    parts = ["unchanged", "edited", unpaired, "ambiguous"].map(word => {
      total = all
        .filter(outcome => outcome.verdict.name.starts_with(word))
        .sum(
          outcome => (if side == "old" { outcome.olds } else { outcome.news }).count(n => n < count)
        )
      "{total} {word}"
    })

    expect text.contains("{side} functions: {count} = {parts.join(" + ")}\n")
  }
}

test "the full report names everything in both builds exactly once" (seed: u32) {
  var rng = random.new(seed)
  (before, after) = two_versions(edit rng)
  found = compare_files(lay_out(edit rng, before).file, lay_out(edit rng, after).file)
  text = write(judge(found), true)
  var olds = List<Str>(), news = List<Str>()
  for line in text.lines() {
    match line.words()
        .map(word => word.trim_suffix(","))
        .filter(word => not word.starts_with("<")) {
      ["unchanged" | "edited", "function" | "data", from, "->", to, ..] => {
        olds.push(from)
        news.push(to)
      }
      ["removed", "function" | "data", address] | ["old", address] => olds.push(address)
      ["added", "function" | "data", address] | ["new", address] => news.push(address)
      else => {}
    }
  }

  addresses = found.items.map(item => build.address_text(item.symbol.address))
  expect olds.sorted().join(" ") == addresses[..found.old_count].join(" ")
  expect news.sorted().join(" ") == addresses[found.old_count..].join(" ")
}
