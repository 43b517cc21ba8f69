// Writes a comparison for a person to read.

import parallel
import ./build { address_text }
import ./comparison { Comparison, Verdict }
import ./executable { Kind }
import ./ledger { Entry }
import ./listing

// `verdicts` has one for each entry. What's unchanged is only counted, unless `lists_all` is set.
pub fn write(comparison: Comparison, verdicts: [Verdict], lists_all: Bool) -> Text {
  proved require comparison.is_judged_by(verdicts)

  claim result.ends_with(
    if comparison.is_same_program() { "Nothing changed.\n" } else { "The builds differ.\n" }
  )

  entries = comparison.ledger.entries
  var listed = List.filled_by(entries.size, number => number)
  listed.retain(number => lists_all or verdicts[number] is not :unchanged)
  listed.sort_by(number => (Int(verdicts[number]), entries[number].members[0]))
  sections = parallel.map(
    listed,
    number => section(comparison, entries[number], verdicts[number], lists_all),
  )

  var text = sections.join("")
  if not comparison.starts_alike() {
    (before, after) = comparison.roots
    text.add("the entry point was {label(comparison, before)}, and is {label(comparison, after)}\n")
  }

  if not text.is_empty() { text.add("\n") }
  for kind in Kind.all { text.add(totals(comparison, verdicts, kind)) }
  text.add(
    if comparison.has_changes(verdicts) { "The builds differ.\n" } else { "Nothing changed.\n" }
  )
  text
}

fn section(comparison: Comparison, entry: Entry, verdict: Verdict, lists_all: Bool) -> Text {
  first = entry.members[0]
  kind = comparison.items[first].symbol.kind
  match verdict {
    :removed | :added => "{verdict.name} {kind.name} {label(comparison, first)}\n"
    :edited | :unchanged => {
      pair = "{label(comparison, first)} -> {label(comparison, entry.members[1])}"
      "{verdict.name} {kind.name} {pair}, paired by {entry.basis.description}\n"
        + listing.of_pair(comparison, first, entry.members[1], lists_all)
    }
    :ambiguous_changed | :ambiguous_identical => {
      outcome = if verdict.is_change { "with a change among them" } else { "all identical" }
      var text = "ambiguous {kind.name} candidates, {outcome}\n"
      for member in entry.members {
        side = if member < comparison.old_count { "old" } else { "new" }
        text.add("  {side} {label(comparison, member)}\n")
      }

      text
    }
  }
}

fn label(comparison: Comparison, node: Size) -> Text {
  symbol = comparison.items[node].symbol
  address = address_text(symbol.address)
  if symbol.name.is_empty() { address } else { "{address} <{symbol.name}>" }
}

// Returns a line for each build, in which the parts add up to the whole.
fn totals(comparison: Comparison, verdicts: [Verdict], kind: Kind) -> Text {
  var counts = [[0; Verdict.all.size]; 2]
  for number, entry in comparison.ledger.entries {
    for member in entry.members {
      if comparison.items[member].symbol.kind == kind {
        counts[Int(member >= comparison.old_count)][Int(verdicts[number])] += 1
      }
    }
  }

  if counts[0].sum() + counts[1].sum() == 0 { return "" }
  noun = if kind is :function { "functions" } else { "data" }
  totals_line("old {noun}", counts[0], :removed) + totals_line("new {noun}", counts[1], :added)
}

fn totals_line(title: Str, counts: [Int], unpaired: Verdict) -> Text {
  ambiguous = counts[Int(Verdict.ambiguous_changed)] + counts[Int(Verdict.ambiguous_identical)]
  parts =
    [Verdict.unchanged, :edited, unpaired].map(verdict => "{counts[Int(verdict)]} {verdict.name}")
  "{title}: {counts.sum()} = {parts.join(" + ")} + {ambiguous} ambiguous\n"
}
