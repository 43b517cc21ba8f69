// Rule 14 in NOTES.md: when twins pass as identical, and when they count as a change.
import server/scenarios { CommandResult }
import ./main { run_compare }

test "twins are listed as ambiguous, and only count as a change if one of them changed"
    with scenarios {
  twins = "function main/ret/function .a/set r0, 1/ret/function .b/set r0, 1/ret"
  (constant, outcome, exit_code, ending) = each(
    ("1", "all identical", 0, "Nothing changed."),
    ("2", "with a change among them", 1, "The builds differ."),
  )
  expect run_compare(twins, twins.replace_first("r0, 1", "r0, {constant}")) == CommandResult {
    exit_code,
    stdout: """
      ambiguous function candidates, {outcome}
        old 0x0008
        old 0x0018
        new 0x0008
        new 0x0018

      old functions: 3 = 1 unchanged + 0 edited + 0 removed + 2 ambiguous
      new functions: 3 = 1 unchanged + 0 edited + 0 added + 2 ambiguous
      {ending}

      """,
  }
}

const calls_neither = "function main/ret"
const calls_twins = "function main/call .a/call .b/ret"

test "a twin that starts to use the other's byte stops the release" with scenarios {
  rest = "function .a/addr r0, .x/ret/function .b/addr r0, .y/ret/data .x 0/data .y 0"
  before = "{calls_neither}/{rest}"
  after = "{calls_twins}/{rest.replace("r0, .y", "r0, .x")}"
  expect run_compare(before, after, meant: "edited main\n") == CommandResult {
    exit_code: 1,
    stdout: """
      unexpected: ambiguous function candidates, with a change among them
        old 0x0008
        old 0x0018
        new 0x0018
        new 0x0028
      line 1 allows: edited function 0x0000 <main> -> 0x0000 <main>, paired by its name
        edited block 0x0000 -> 0x0000
          + 0x0000  call 0x0018
          + 0x0008  call 0x0028
            0x0010  ret

      old functions: 3 = 0 unchanged + 1 edited + 0 removed + 2 ambiguous
      new functions: 3 = 0 unchanged + 1 edited + 0 added + 2 ambiguous
      old data: 2 = 0 unchanged + 0 edited + 0 removed + 2 ambiguous
      new data: 2 = 0 unchanged + 0 edited + 0 added + 2 ambiguous
      changes: 2 = 1 allowed + 1 unexpected
      The builds aren't as expected.

      """,
  }
}

test "twins that use nothing ambiguous don't stop a release" with scenarios {
  rest = "function .a/addr r0, count/ret/function .b/addr r0, count/ret/data count 0"
  before = "{calls_neither}/{rest}"
  after = "{calls_twins}/{rest}"
  expect run_compare(before, after, meant: "edited main\n") == CommandResult {
    stdout: """
      line 1 allows: edited function 0x0000 <main> -> 0x0000 <main>, paired by its name
        edited block 0x0000 -> 0x0000
          + 0x0000  call 0x0018
          + 0x0008  call 0x0028
            0x0010  ret

      old functions: 3 = 0 unchanged + 1 edited + 0 removed + 2 ambiguous
      new functions: 3 = 0 unchanged + 1 edited + 0 added + 2 ambiguous
      old data: 1 = 1 unchanged + 0 edited + 0 removed + 0 ambiguous
      new data: 1 = 1 unchanged + 0 edited + 0 added + 0 ambiguous
      changes: 1 = 1 allowed + 0 unexpected
      Everything is as expected.

      """,
  }
}

test "inside allows untouched twins that are in doubt" with scenarios {
  before = "function main/call .a/call .b/ret"
    + "/function .a/addr r0, .x/ret/function .b/addr r0, .y/ret/data .x 0/data .y 0"
  after = before.replace(
    "call .a/call .b",
    "set r0, 1/call .a/set r0, 2/call .b/set r0, 3/call .a/set r0, 4",
  )
  expect run_compare(before, after, meant: "inside main\n") == CommandResult {
    stdout: """
      line 1 allows: edited function 0x0000 <main> -> 0x0000 <main>, paired by its name
        edited block 0x0000 -> 0x0000
          + 0x0000  set r0, 1
            0x0008  call 0x0040
          + 0x0010  set r0, 2
            0x0018  call 0x0050
          + 0x0020  set r0, 3
          + 0x0028  call 0x0040
          + 0x0030  set r0, 4
            0x0038  ret
      line 1 allows: ambiguous function candidates, with a change among them
        old 0x0018
        old 0x0028
        new 0x0040
        new 0x0050

      old functions: 3 = 0 unchanged + 1 edited + 0 removed + 2 ambiguous
      new functions: 3 = 0 unchanged + 1 edited + 0 added + 2 ambiguous
      old data: 2 = 0 unchanged + 0 edited + 0 removed + 2 ambiguous
      new data: 2 = 0 unchanged + 0 edited + 0 added + 2 ambiguous
      changes: 2 = 2 allowed + 0 unexpected
      Everything is as expected.

      """,
  }
}
