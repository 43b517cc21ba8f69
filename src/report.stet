// Writes a comparison for a person to read.

import parallel
import ./audit { Audit, Upset }
import ./build { address_text }
import ./comparison { Comparison }
import ./executable { Kind }
import ./expectations { Line }
import ./judgment { Judgment }
import ./listing
import ./verdicts { Verdict }

// What's unchanged is only counted, unless `lists_all` is set.
pub fn write(judged: Judgment, lists_all: Bool) -> Text {
  claim result.ends_with(
    if judged.is_same_program() { "Nothing changed.\n" } else { "The builds differ.\n" }
  )

  comparison = judged.found
  verdicts = judged.verdicts
  listed = in_order(comparison, verdicts, verdict => lists_all or verdict is not :unchanged)
  sections =
    parallel.map(listed, number => section(comparison, number, verdicts[number], lists_all))
  var text = sections.join("")
  if not comparison.starts_alike() { text.add(entry_point_line(comparison)) }
  add_totals(edit text, comparison, verdicts)
  text.add(if judged.has_changes() { "The builds differ.\n" } else { "Nothing changed.\n" })
  text
}

// The same, with the changes sorted by whether some line allows them. Identical twins are only
// counted too, unless `lists_all` is set.
pub fn write_audit(judged: Judgment, lines: [Line], audit: Audit, lists_all: Bool) -> Text {
  claim result.ends_with(
    if audit.passes(judged.verdicts) {
      "Everything is as expected.\n"
    } else {
      "The builds aren't as expected.\n"
    }
  )

  comparison = judged.found
  verdicts = judged.verdicts
  var unexpected = List<Text>(), allowed = List<Text>(), rest = List<Text>()
  listed = in_order(comparison, verdicts, verdict => lists_all or verdict.is_change)
  sections =
    parallel.map(listed, number => section(comparison, number, verdicts[number], lists_all))
  for at, shown in take sections {
    if not verdicts[listed[at]].is_change {
      rest.push(shown)
    } else if audit.allowed_by[listed[at]] is some(position) {
      allowed.push("line {lines[position].number} allows: {shown}")
    } else {
      unexpected.push("unexpected: {shown}")
    }
  }

  if audit.upset is some(upset) {
    unexpected.push("unexpected: {upset_line(comparison, upset)}")
  }

  var text = unexpected.join("") + allowed.join("") + rest.join("")
  for position, line in lines {
    if not audit.is_used[position] {
      text.add("line {line.number} matched nothing: {line.text}\n")
    }
  }

  add_totals(edit text, comparison, verdicts)
  count = allowed.size + unexpected.size
  text.add("changes: {count} = {allowed.size} allowed + {unexpected.size} unexpected\n")
  text.add(
    if audit.passes(verdicts) {
      "Everything is as expected.\n"
    } else {
      "The builds aren't as expected.\n"
    }
  )
  text
}

// The numbers of the entries to list, by verdict and then by address.
fn in_order(
  comparison: Comparison,
  verdicts: [Verdict],
  is_listed: fn(Verdict) -> Bool,
) -> List<Int> {
  entries = comparison.ledger.entries
  var listed = List.filled_by(entries.size, number => number)
  listed.retain(number => is_listed(verdicts[number]))
  listed.sort_by(number => (Int(verdicts[number]), entries[number].members[0]))
  listed
}

fn section(comparison: Comparison, number: Size, verdict: Verdict, lists_all: Bool) -> Text {
  entry = comparison.ledger.entries[number]
  first = entry.members[0]
  kind = comparison.items[first].symbol.kind
  match verdict {
    :removed | :added => "{verdict.name} {kind.name} {label(comparison, first)}\n"
    :edited | :unchanged => {
      pair = "{label(comparison, first)} -> {label(comparison, entry.members[1])}"
      "{verdict.name} {kind.name} {pair}, paired by {entry.basis.description}\n"
        + listing.of_pair(comparison, first, entry.members[1], lists_all)
    }
    :ambiguous_changed | :ambiguous_identical => {
      outcome = if verdict.is_change { "with a change among them" } else { "all identical" }
      var text = "ambiguous {kind.name} candidates, {outcome}\n"
      for member in entry.members {
        side = if member < comparison.old_count { "old" } else { "new" }
        text.add("  {side} {label(comparison, member)}\n")
      }

      text
    }
  }
}

fn entry_point_line(comparison: Comparison) -> Text {
  (before, after) = (comparison.roots.before, comparison.roots.after)
  "the entry point was {label(comparison, before)}, and is {label(comparison, after)}\n"
}

fn upset_line(comparison: Comparison, upset: Upset) -> Text {
  match upset {
    :entry_point => entry_point_line(comparison)
    :reachable_twins => "the program can get to identical twins, and may use them differently\n"
  }
}

fn label(comparison: Comparison, node: Size) -> Text {
  symbol = comparison.items[node].symbol
  address = address_text(symbol.address)
  if symbol.name.is_empty() { address } else { "{address} <{symbol.name}>" }
}

fn add_totals(edit text: Text, comparison: Comparison, verdicts: [Verdict]) {
  if not text.is_empty() { text.add("\n") }
  for kind in Kind.all { text.add(totals(comparison, verdicts, kind)) }
}

// Returns a line for each build, in which the parts add up to the whole.
fn totals(comparison: Comparison, verdicts: [Verdict], kind: Kind) -> Text {
  var counts = [[0; Verdict.all.size]; 2]
  for number, entry in comparison.ledger.entries {
    for member in entry.members {
      if comparison.items[member].symbol.kind == kind {
        counts[Int(member >= comparison.old_count)][Int(verdicts[number])] += 1
      }
    }
  }

  if counts[0].sum() + counts[1].sum() == 0 { return "" }
  noun = if kind is :function { "functions" } else { "data" }
  totals_line("old {noun}", counts[0], :removed) + totals_line("new {noun}", counts[1], :added)
}

fn totals_line(title: Str, counts: [Int], unpaired: Verdict) -> Text {
  ambiguous = counts[Int(Verdict.ambiguous_changed)] + counts[Int(Verdict.ambiguous_identical)]
  parts =
    [Verdict.unchanged, :edited, unpaired].map(verdict => "{counts[Int(verdict)]} {verdict.name}")
  "{title}: {counts.sum()} = {parts.join(" + ")} + {ambiguous} ambiguous\n"
}
