// Rule 14 in NOTES.md: when twins pass as identical, and when they count as a change.
import random { Rng }
import server/scenarios { CommandResult }
import ./audit
import ./comparison { mismatched }
import ./judgment { judge }
import ./main { run_compare }
import ./outcomes { Outcome, outcomes }
import ./programs { Program, lay_out }
import ./samples { compare_files, file_of }

test "twins are listed as ambiguous, and only count as a change if one of them changed"
    with scenarios {
  twins = "function main/ret/function .a/set r0, 1/ret/function .b/set r0, 1/ret"
  (constant, outcome, exit_code, ending) = each(
    ("1", "all identical", 0, "Nothing changed."),
    ("2", "with a change among them", 1, "The builds differ."),
  )
  expect run_compare(twins, twins.replace_first("r0, 1", "r0, {constant}")) == CommandResult {
    exit_code,
    stdout: """
      ambiguous function candidates, {outcome}
        old 0x0008
        old 0x0018
        new 0x0008
        new 0x0018

      old functions: 3 = 1 unchanged + 0 edited + 0 removed + 2 ambiguous
      new functions: 3 = 1 unchanged + 0 edited + 0 added + 2 ambiguous
      {ending}

      """,
  }
}

const calls_neither = "function main/ret"
const calls_twins = "function main/call .a/call .b/ret"

test "a twin that starts to use the other's byte stops the release" with scenarios {
  rest = "function .a/addr r0, .x/ret/function .b/addr r0, .y/ret/data .x 0/data .y 0"
  before = "{calls_neither}/{rest}"
  after = "{calls_twins}/{rest.replace("r0, .y", "r0, .x")}"
  expect run_compare(before, after, meant: "edited main\n") == CommandResult {
    exit_code: 1,
    stdout: """
      unexpected: ambiguous function candidates, with a change among them
        old 0x0008
        old 0x0018
        new 0x0018
        new 0x0028
      line 1 allows: edited function 0x0000 <main> -> 0x0000 <main>, paired by its name
        edited block 0x0000 -> 0x0000
          + 0x0000  call 0x0018
          + 0x0008  call 0x0028
            0x0010  ret

      old functions: 3 = 0 unchanged + 1 edited + 0 removed + 2 ambiguous
      new functions: 3 = 0 unchanged + 1 edited + 0 added + 2 ambiguous
      old data: 2 = 0 unchanged + 0 edited + 0 removed + 2 ambiguous
      new data: 2 = 0 unchanged + 0 edited + 0 added + 2 ambiguous
      changes: 2 = 1 allowed + 1 unexpected
      The builds aren't as expected.

      """,
  }
}

test "twins that use nothing ambiguous don't stop a release" with scenarios {
  rest = "function .a/addr r0, count/ret/function .b/addr r0, count/ret/data count 0"
  before = "{calls_neither}/{rest}"
  after = "{calls_twins}/{rest}"
  expect run_compare(before, after, meant: "edited main\n") == CommandResult {
    stdout: """
      line 1 allows: edited function 0x0000 <main> -> 0x0000 <main>, paired by its name
        edited block 0x0000 -> 0x0000
          + 0x0000  call 0x0018
          + 0x0008  call 0x0028
            0x0010  ret

      old functions: 3 = 0 unchanged + 1 edited + 0 removed + 2 ambiguous
      new functions: 3 = 0 unchanged + 1 edited + 0 added + 2 ambiguous
      old data: 1 = 1 unchanged + 0 edited + 0 removed + 0 ambiguous
      new data: 1 = 1 unchanged + 0 edited + 0 added + 0 ambiguous
      changes: 1 = 1 allowed + 0 unexpected
      Everything is as expected.

      """,
  }
}

test "inside allows untouched twins that are in doubt" with scenarios {
  before = "function main/call .a/call .b/ret"
    + "/function .a/addr r0, .x/ret/function .b/addr r0, .y/ret/data .x 0/data .y 0"
  after = before.replace(
    "call .a/call .b",
    "set r0, 1/call .a/set r0, 2/call .b/set r0, 3/call .a/set r0, 4",
  )
  expect run_compare(before, after, meant: "inside main\n") == CommandResult {
    stdout: """
      line 1 allows: edited function 0x0000 <main> -> 0x0000 <main>, paired by its name
        edited block 0x0000 -> 0x0000
          + 0x0000  set r0, 1
            0x0008  call 0x0040
          + 0x0010  set r0, 2
            0x0018  call 0x0050
          + 0x0020  set r0, 3
          + 0x0028  call 0x0040
          + 0x0030  set r0, 4
            0x0038  ret
      line 1 allows: ambiguous function candidates, with a change among them
        old 0x0018
        old 0x0028
        new 0x0040
        new 0x0050

      old functions: 3 = 0 unchanged + 1 edited + 0 removed + 2 ambiguous
      new functions: 3 = 0 unchanged + 1 edited + 0 added + 2 ambiguous
      old data: 2 = 0 unchanged + 0 edited + 0 removed + 2 ambiguous
      new data: 2 = 0 unchanged + 0 edited + 0 added + 2 ambiguous
      changes: 2 = 2 allowed + 0 unexpected
      Everything is as expected.

      """,
  }
}

// At each level, .a and .b can only be told apart by a search for twins, and only once the level
// before has been. The matcher gives up on that, and the last pairs it makes call ambiguous twins.
test "a tower of twins that nothing calls is the same as itself" {
  var text = "function main/ret/function first/call .t0/ret"
  for level in 0..each(1..9) {
    for (top, twin, user) in [(".a", ".t", ".u"), (".b", ".s", ".v")] {
      text.add("/function {twin}{level}/set r0, {level}/ret")
      for copy_name in ["", "x"] {
        text.add("/function {user}{copy_name}{level}/call {twin}{level}/ret")
      }

      if level > 0 {
        text.add("/function {top}{level}/call {user}{level - 1}/call {twin}{level}/ret")
      }
    }
  }

  file = file_of(text)
  found = compare_files(file, file)
  expect not judge(found).has_changes()
}

// The matcher would find a conflict here, unless its hashes collided.
test "twins that an unchanged function uses aren't passed as identical, whatever the matcher says" {
  before = "function main/addr r0, .x/addr r1, .x/ret/data .x 0/data .y 0"
  (old_file, new_file) = (file_of(before), file_of(before.replace("r1, .x", "r1, .y")))
  found = mismatched(old_file, new_file, [([0, 3], :name), ([1, 2, 4, 5], :twins)])
  expect judge(found).verdicts == [:unchanged, :ambiguous_changed]
}

test "builds that start in twins aren't the same, whatever the matcher says" {
  twins = file_of("function main/ret/function .twin/ret")
  found = mismatched(twins, twins, [([0, 1, 2, 3], :twins)])
  expect judge(found).verdicts == [:ambiguous_identical]
  expect judge(found).has_changes()

  // Nor do they pass for a release with no changes.
  checked = audit.check(judge(found), [])
  expect checked.upset == :reachable_twins and not checked.passes(judge(found).verdicts)
}

// The symbols that a function calls or addresses. These programs have no code that never runs.
fn used_by(program: Program, symbol: Size) -> List<Size> {
  function = program.functions.get(symbol) else return []
  count = program.functions.size
  all: List<Size> = List.filled_by(count + program.variables.size, number => number)
  all.filter(number => {
    label = if number < count { "$f{number}$" } else { ".d{number - count}" }
    function.blocks[0].lines.any(line => line.text.contains(label))
  })
}

fn reachable(program: Program) -> Set<Size> {
  var found = Set<Size>(), pending: List<Size> = [0]
  while pending.pop() is some(symbol) {
    if not found.has(symbol) { pending.append(used_by(program, symbol)) }
    found.add(symbol)
  }

  found
}

// Copies of two functions, which the entry point starts to call, or stops calling.
fn twins_that_come_into_use(edit rng: Rng) -> [Program; 2] {
  var busy = programs.program_of_twins(edit rng)
  busy.functions[0].is_named = true
  var idle = busy
  idle.functions[0].blocks[0].lines.clear()
  if rng.chance(0.5) { programs.rewire(edit rng, edit busy) }
  if rng.chance(0.5) { [idle, busy] } else { [busy, idle] }
}

test "twins pass as identical just when no run could use them in a new pattern" (seed: u32) {
  var rng = random.new(seed)
  versions = twins_that_come_into_use(edit rng)
  layouts = versions.map(version => lay_out(edit rng, version))
  all = outcomes(layouts[0], layouts[1])
  found = compare_files(layouts[0].file, layouts[1].file)
  var at_risk = List<Outcome>()
  for side, version in versions {
    members = all.map(outcome => if side == 0 { outcome.olds } else { outcome.news })
    for symbol in reachable(version) {
      user = all[members.find_where(each => each.has(symbol)) else panic("it has an entry")]
      for target in used_by(version, symbol) {
        used = all[members.find_where(each => each.has(target)) else panic("it has an entry")]
        if used.verdict is not :ambiguous_changed | :ambiguous_identical { continue }
        expect user.verdict is not :ambiguous_identical
        expect user.verdict.is_change or used.verdict.is_change
        at_risk.push(user)
        if user.verdict is :unchanged { at_risk.push(used) }
      }
    }
  }

  verdicts = judge(found).verdicts
  for number, entry in found.ledger.entries {
    if entry.basis is :twins and verdicts[number] is :ambiguous_changed {
      expect at_risk.any(outcome => outcome.olds.has(layouts[0].symbols[entry.members[0]]))
    }
  }
}
