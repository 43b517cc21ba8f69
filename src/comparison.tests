import ./judgment { judge }
import ./samples { compare_files, file_of }
import ./verdicts { Verdict }

fn verdicts_of(before: Str, after: Str) -> List<Verdict> {
  judge(compare_files(file_of(before), file_of(after))).verdicts.sorted_by(verdict => Int(verdict))
}

const main = "function main/call .f/addr r0, .d/ret"
const f = "function .f/addi r8, r0, 1/mov r0, r8/ret"
const d = "data .d 1 2"

test "moving and renaming change nothing" {
  expect verdicts_of("{main}/{f}/{d}", "{d}/pad 40/{f.replace("r8", "r20")}/{main}")
    == [:unchanged, :unchanged, :unchanged]
}

test "a changed constant or byte is an edit, and its caller is unchanged" {
  after = each("{main}/{f.replace("r0, 1", "r0, 2")}/{d}", "{main}/{f}/data .d 1 3")
  expect verdicts_of("{main}/{f}/{d}", after) == [:edited, :unchanged, :unchanged]
}

test "calling a different function is an edit" {
  rest = "{f}/{d}/function .g/ret"
  expect verdicts_of("{main}/{rest}", "{main.replace(".f", ".g")}/{rest}")
    == [:edited, :unchanged, :unchanged, :unchanged]
}

test "what has no partner was removed or added" {
  expect verdicts_of("function main/ret/{f}", "function main/ret/{d}")
    == [:removed, :added, :unchanged]
}

test "starting in a different function is a change" {
  lines = "function main/ret/function .f/set r0, 1/ret"
  judged = judge(compare_files(file_of(lines), file_of("entry .f/{lines}")))
  expect judged.verdicts == [:unchanged, :unchanged]
  expect judged.has_changes()
}

test "using the other of two equal variables is a change" {
  data = "data .x 0/data .y 0"
  before = "function main/addr r0, .x/addr r1, .x/addr r2, .y/addr r3, .y/ret/{data}"
  after = "function main/addr r0, .x/addr r1, .y/addr r2, .x/addr r3, .y/ret/{data}"
  expect verdicts_of(before, after) == [:ambiguous_changed, :unchanged]
}

const sum = "set r8, 7/muli r9, r0, 31/add r8, r8, r9/shli r9, r1, 3/xor r0, r8, r9/ret"

test "a function that nothing calls is still paired after it gains an instruction" {
  expect verdicts_of(
    "function main/ret/function .f/{sum}",
    "function main/ret/function .f/mov r1, r2/{sum}",
  ) == [:edited, :unchanged]
}

test "two equally close edits of one function are ambiguous" {
  after = "function main/ret/function .f/mov r1, r2/{sum}/function .g/mov r1, r3/{sum}"
  expect verdicts_of("function main/ret/function .f/{sum}", after)
    == [:ambiguous_changed, :unchanged]
}

test "data that grew is paired by its bytes" {
  expect verdicts_of(
    "function main/ret/data .d 1 2 3 4 5 6",
    "function main/ret/data .d 0 1 2 3 4 5 6",
  ) == [:edited, :unchanged]
}

// A comparison with these entries, in place of the matcher's.
pub fn mismatched(
  old_file: [u8],
  new_file: [u8],
  entries: [(List<Size>, ledger.Basis)],
) -> Comparison {
  found = compare_files(old_file, new_file)
  var careless = Ledger.new(found.items.size)
  for (members, basis) in entries { careless.record(members, basis) }
  Comparison { ..found, ledger: careless }
}
