// Rule 10 in NOTES.md: what an `inside` line allows, from end to end. areas.tests tries the areas
// themselves.
import server/scenarios { CommandResult }
import ./main { run_compare }

test "inside allows changes to helpers, whatever dead code calls them" with scenarios {
  top = "function main/call parse/ret/call .f/function parse/call .f/ret"
  helper = "function .g/addr r1, .f/addr r2, .d/shli r0, r0, 1/ret"
  before = "{top}/function .f/call .g/ret/{helper}/data .d 1 2"
  after = "{top}/function .f/call .g/call .h/ret/{helper.replace("r0, 1", "r0, 2")}"
    + "/function .h/xor r0, r0, r1/ret/data .d 1 3"
  meant = "inside parse\n"
  expect run_compare(before, after, meant) == CommandResult {
    stdout: """
      line 1 allows: edited function 0x0028 -> 0x0028, paired by resemblance
        edited block 0x0028 -> 0x0028
            0x0028  call 0x0040
          + 0x0030  call 0x0060
            0x0038  ret
      line 1 allows: edited function 0x0038 -> 0x0040, paired by its shape
        edited block 0x0038 -> 0x0040
            0x0040  addr r1, 0x0028
            0x0048  addr r2, 0x0070
          - 0x0048  shli r0, r0, 1
          + 0x0050  shli r0, r0, 2
            0x0058  ret
      line 1 allows: edited data 0x0058 -> 0x0070, paired by its shape
          - 1 byte at offset 1: 02
          + 1 byte at offset 1: 03
      line 1 allows: added function 0x0060

      old functions: 4 = 2 unchanged + 2 edited + 0 removed + 0 ambiguous
      new functions: 5 = 2 unchanged + 2 edited + 1 added + 0 ambiguous
      old data: 1 = 0 unchanged + 1 edited + 0 removed + 0 ambiguous
      new data: 1 = 0 unchanged + 1 edited + 0 added + 0 ambiguous
      changes: 4 = 4 allowed + 0 unexpected
      Everything is as expected.

      """,
  }
}

const sharers =
  "function main/call a/call b/ret/function a/call .f/ret" + "/function b/set r0, 1/call .f/ret"

pub const old_shared = sharers + "/function .f/addi r0, r0, 1/ret"
pub const new_shared = sharers + "/function .f/addi r0, r0, 2/ret"

test "a helper that two lines' areas share is in neither" with scenarios {
  meant = "inside a\ninside b\ninside main\n"
  expect run_compare(old_shared, new_shared, meant) == CommandResult {
    exit_code: 1,
    stdout: """
      unexpected: edited function 0x0040 -> 0x0040, paired by its shape and where it's used
        edited block 0x0040 -> 0x0040
          - 0x0040  addi r0, r0, 1
          + 0x0040  addi r0, r0, 2
            0x0048  ret
      line 1 matched nothing: inside a
      line 2 matched nothing: inside b
      line 3 matched nothing: inside main

      old functions: 4 = 3 unchanged + 1 edited + 0 removed + 0 ambiguous
      new functions: 4 = 3 unchanged + 1 edited + 0 added + 0 ambiguous
      changes: 1 = 0 allowed + 1 unexpected
      The builds aren't as expected.

      """,
  }
}

test "one line can name all that share a helper, and --all lists the rest" with scenarios {
  meant = "inside a b gone\nedited 0x0040\n"
  expect run_compare(old_shared, new_shared, meant, lists_all: true) == CommandResult {
    stdout: """
      line 1 allows: edited function 0x0040 -> 0x0040, paired by its shape and where it's used
        edited block 0x0040 -> 0x0040
          - 0x0040  addi r0, r0, 1
          + 0x0040  addi r0, r0, 2
            0x0048  ret
      unchanged function 0x0000 <main> -> 0x0000 <main>, paired by its name
        unchanged block 0x0000 -> 0x0000
      unchanged function 0x0018 <a> -> 0x0018 <a>, paired by its name
        unchanged block 0x0018 -> 0x0018
      unchanged function 0x0028 <b> -> 0x0028 <b>, paired by its name
        unchanged block 0x0028 -> 0x0028

      old functions: 4 = 3 unchanged + 1 edited + 0 removed + 0 ambiguous
      new functions: 4 = 3 unchanged + 1 edited + 0 added + 0 ambiguous
      changes: 1 = 1 allowed + 0 unexpected
      Everything is as expected.

      """,
  }
}

test "a new use from outside is unexpected, and so is a new entry point" with scenarios {
  top = "function a/call .f/ret/function b/set r0, 1"
  before = "entry a/{top}/ret/function .f/load r0, r0, 0/addi r0, r0, 1/ret"
  after = "entry b/{top}/addr r1, .f/ret/function .f/load r0, r0, 0/addi r0, r0, 2/ret"
  meant = "inside a\nedited b\n"
  expect run_compare(before, after, meant) == CommandResult {
    exit_code: 1,
    stdout: """
      unexpected: edited function 0x0020 -> 0x0028, paired by its shape and where it's used
        edited block 0x0020 -> 0x0028
            0x0028  load r0, r0, 0
          - 0x0028  addi r0, r0, 1
          + 0x0030  addi r0, r0, 2
            0x0038  ret
      unexpected: the entry point was 0x0000 <a>, and is 0x0010 <b>
      line 2 allows: edited function 0x0010 <b> -> 0x0010 <b>, paired by its name
        edited block 0x0010 -> 0x0010
            0x0010  set r0, 1
          + 0x0018  addr r1, 0x0028
            0x0020  ret
      line 1 matched nothing: inside a

      old functions: 3 = 1 unchanged + 2 edited + 0 removed + 0 ambiguous
      new functions: 3 = 1 unchanged + 2 edited + 0 added + 0 ambiguous
      changes: 3 = 1 allowed + 2 unexpected
      The builds aren't as expected.

      """,
  }
}

test "only inside allows an ambiguous change" with scenarios {
  before = "function main/call .f/call .f/ret/function .f/load r0, r0, 4/ret"
  after = "function main/call .f/call .g/ret/function .f/load r0, r0, 8/ret"
    + "/function .g/load r0, r0, 12/ret"
  meant = "edited 0x0018\ninside main\n"
  expect run_compare(before, after, meant) == CommandResult {
    exit_code: 1,
    stdout: """
      line 2 allows: ambiguous function candidates, with a change among them
        old 0x0018
        new 0x0018
        new 0x0028
      line 1 matched nothing: edited 0x0018

      old functions: 2 = 1 unchanged + 0 edited + 0 removed + 1 ambiguous
      new functions: 3 = 1 unchanged + 0 edited + 0 added + 2 ambiguous
      changes: 1 = 1 allowed + 0 unexpected
      The builds aren't as expected.

      """,
  }
}
