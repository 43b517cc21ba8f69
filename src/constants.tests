// Rules 5 and 15 in NOTES.md: a changed constant is always an edit, and is all that's marked.
import server/scenarios { CommandResult }
import ./main { run_compare }

test "of two similar loads, only the one whose offset changed is marked" with scenarios {
  before = "function main/addi r8, r0, 1/addi r9, r1, 2/load r10, r8, 0/load r11, r9, 0"
    + "/sub r0, r10, r11/ret"
  expect run_compare(before, before.replace("r8, 0", "r8, 4")) == CommandResult {
    exit_code: 1,
    stdout: """
      edited function 0x0000 <main> -> 0x0000 <main>, paired by its name
        edited block 0x0000 -> 0x0000
            0x0000  addi r8, r0, 1
            0x0008  addi r9, r1, 2
          - 0x0010  load r10, r8, 0
          + 0x0010  load r10, r8, 4
            0x0018  load r11, r9, 0
            0x0020  sub r0, r10, r11

      old functions: 1 = 0 unchanged + 1 edited + 0 removed + 0 ambiguous
      new functions: 1 = 0 unchanged + 1 edited + 0 added + 0 ambiguous
      The builds differ.

      """,
  }
}
