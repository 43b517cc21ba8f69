import ./audit
import ./judgment { judge }
import ./reach
import ./samples { compare_files, file_of }
import ./verdicts { Verdict }

fn verdicts_of(before: Str, after: Str) -> List<Verdict> {
  judge(compare_files(file_of(before), file_of(after))).verdicts.sorted_by(verdict => Int(verdict))
}

const main = "function main/call .f/addr r0, .d/ret"
const f = "function .f/addi r8, r0, 1/mov r0, r8/ret"
const d = "data .d 1 2"

test "moving and renaming change nothing" {
  expect verdicts_of("{main}/{f}/{d}", "{d}/pad 40/{f.replace("r8", "r20")}/{main}")
    == [:unchanged, :unchanged, :unchanged]
}

test "a changed constant or byte is an edit, and its caller is unchanged" {
  after = each("{main}/{f.replace("r0, 1", "r0, 2")}/{d}", "{main}/{f}/data .d 1 3")
  expect verdicts_of("{main}/{f}/{d}", after) == [:edited, :unchanged, :unchanged]
}

test "calling a different function is an edit" {
  rest = "{f}/{d}/function .g/ret"
  expect verdicts_of("{main}/{rest}", "{main.replace(".f", ".g")}/{rest}")
    == [:edited, :unchanged, :unchanged, :unchanged]
}

test "what has no partner was removed or added" {
  expect verdicts_of("function main/ret/{f}", "function main/ret/{d}")
    == [:removed, :added, :unchanged]
}

test "starting in a different function is a change" {
  lines = "function main/ret/function .f/set r0, 1/ret"
  judged = judge(compare_files(file_of(lines), file_of("entry .f/{lines}")))
  expect judged.verdicts == [:unchanged, :unchanged]
  expect judged.has_changes()
}

test "using the other of two equal variables is a change" {
  data = "data .x 0/data .y 0"
  before = "function main/addr r0, .x/addr r1, .x/addr r2, .y/addr r3, .y/ret/{data}"
  after = "function main/addr r0, .x/addr r1, .y/addr r2, .x/addr r3, .y/ret/{data}"
  expect verdicts_of(before, after) == [:ambiguous_changed, :unchanged]
}

const sum = "set r8, 7/muli r9, r0, 31/add r8, r8, r9/shli r9, r1, 3/xor r0, r8, r9/ret"

test "a function that nothing calls is still paired after it gains an instruction" {
  expect verdicts_of(
    "function main/ret/function .f/{sum}",
    "function main/ret/function .f/mov r1, r2/{sum}",
  ) == [:edited, :unchanged]
}

test "two equally close edits of one function are ambiguous" {
  after = "function main/ret/function .f/mov r1, r2/{sum}/function .g/mov r1, r3/{sum}"
  expect verdicts_of("function main/ret/function .f/{sum}", after)
    == [:ambiguous_changed, :unchanged]
}

test "data that grew is paired by its bytes" {
  expect verdicts_of(
    "function main/ret/data .d 1 2 3 4 5 6",
    "function main/ret/data .d 0 1 2 3 4 5 6",
  ) == [:edited, :unchanged]
}

// At each level, .a and .b can only be told apart by a search for twins, and only once the level
// before has been. The matcher gives up on that, and the last pairs it makes call ambiguous twins.
test "a tower of twins that nothing calls is the same as itself" {
  var text = "function main/ret/function first/call .t0/ret"
  for level in 0..each(1..9) {
    for (top, twin, user) in [(".a", ".t", ".u"), (".b", ".s", ".v")] {
      text.add("/function {twin}{level}/set r0, {level}/ret")
      for copy_name in ["", "x"] {
        text.add("/function {user}{copy_name}{level}/call {twin}{level}/ret")
      }

      if level > 0 {
        text.add("/function {top}{level}/call {user}{level - 1}/call {twin}{level}/ret")
      }
    }
  }

  file = file_of(text)
  found = compare_files(file, file)
  expect not judge(found).has_changes()
}

test "a build gets to all that its entry point leads to, around loops too" {
  file = file_of(
    "function main/call .b/ret/function .a/call main/ret/function .b/call main/addr r0, .d/ret/{d}"
  )
  expect reach.live_nodes(compare_files(file, file))
    == [true, false, true, true, true, false, true, true]
}

// A comparison with these entries, in place of the matcher's.
fn mismatched(old_file: [u8], new_file: [u8], entries: [(List<Size>, ledger.Basis)]) -> Comparison {
  found = compare_files(old_file, new_file)
  var careless = Ledger.new(found.items.size)
  for (members, basis) in entries { careless.record(members, basis) }
  Comparison { ..found, ledger: careless }
}

// The matcher would find a conflict here, unless its hashes collided.
test "twins that an unchanged function uses aren't passed as identical, whatever the matcher says" {
  before = "function main/addr r0, .x/addr r1, .x/ret/data .x 0/data .y 0"
  (old_file, new_file) = (file_of(before), file_of(before.replace("r1, .x", "r1, .y")))
  found = mismatched(old_file, new_file, [([0, 3], :name), ([1, 2, 4, 5], :twins)])
  expect judge(found).verdicts == [:unchanged, :ambiguous_changed]
}

test "builds that start in twins aren't the same, whatever the matcher says" {
  twins = file_of("function main/ret/function .twin/ret")
  found = mismatched(twins, twins, [([0, 1, 2, 3], :twins)])
  expect judge(found).verdicts == [:ambiguous_identical]
  expect judge(found).has_changes()

  // Nor do they pass for a release with no changes.
  checked = audit.check(judge(found), [])
  expect checked.upset == :reachable_twins and not checked.passes(judge(found).verdicts)
}

test "constants that trade places in code that never runs are an edit" {
  dead = each(
    "addi r0, r0, A/muli r0, r0, 3/addi r0, r0, B/ret",
    "addi r8, r8, A/addi r9, r10, B/ret",
    "beq r0, r1, a/set r0, A/ret/a:/set r0, B/ret",
    "a:/addi r0, r0, A/addi r0, r0, B/blt r0, r1, a/ret",
  )
  (before, after) =
    (dead.replace("A", "1").replace("B", "2"), dead.replace("A", "2").replace("B", "1"))
  expect verdicts_of("function main/ret/{before}", "function main/ret/{after}") == [:edited]
}
