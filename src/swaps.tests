// Rules 12 and 13 in NOTES.md: the order of two registers only matters where the instruction
// doesn't commute. body.tests tries that on normal forms.
import server/scenarios { CommandResult }
import ./main { run_compare }

test "swapping the registers of every instruction that commutes changes nothing" with scenarios {
  before = "function main/add r0, r1, r2/mul r3, r3, r0/call .f/beq r0, r4, a/bne r5, r0, a"
    + "/set r0, 1/a:/ret/function .f/and r0, r0, r1/or r2, r4, r3/xor r0, r2, r0/ret"
  after = "function main/add r0, r2, r1/mul r3, r0, r3/call .f/beq r4, r0, a/bne r0, r5, a"
    + "/set r0, 1/a:/ret/function .f/and r0, r1, r0/or r2, r3, r4/xor r0, r0, r2/ret"
  expect run_compare(before, after) == CommandResult {
    stdout: """
      old functions: 2 = 2 unchanged + 0 edited + 0 removed + 0 ambiguous
      new functions: 2 = 2 unchanged + 0 edited + 0 added + 0 ambiguous
      Nothing changed.

      """,
  }
}

test "the order of registers matters in an instruction that doesn't commute" with scenarios {
  before = "entry a/function a/sub r0, r1, r2/ret/function b/store r1, r2, 0/ret"
    + "/function c/blt r1, r2, x/set r0, 1/x:/ret/function d/bge r1, r2, y/set r0, 2/y:/ret"
  expect run_compare(before, before.replace("r1, r2", "r2, r1")) == CommandResult {
    exit_code: 1,
    stdout: """
      edited function 0x0000 <a> -> 0x0000 <a>, paired by its name
        edited block 0x0000 -> 0x0000
          - 0x0000  sub r0, r1, r2
          + 0x0000  sub r0, r2, r1
            0x0008  ret
      edited function 0x0010 <b> -> 0x0010 <b>, paired by its name
        edited block 0x0010 -> 0x0010
          - 0x0010  store r1, r2, 0
          + 0x0010  store r2, r1, 0
            0x0018  ret
      edited function 0x0020 <c> -> 0x0020 <c>, paired by its name
        edited block 0x0020 -> 0x0020
          - 0x0020  blt r1, r2, 0x0030
          + 0x0020  blt r2, r1, 0x0030
      edited function 0x0038 <d> -> 0x0038 <d>, paired by its name
        edited block 0x0038 -> 0x0038
          - 0x0038  bge r1, r2, 0x0048
          + 0x0038  bge r2, r1, 0x0048

      old functions: 4 = 0 unchanged + 4 edited + 0 removed + 0 ambiguous
      new functions: 4 = 0 unchanged + 4 edited + 0 added + 0 ambiguous
      The builds differ.

      """,
  }
}

test "beside a real edit, a swapped instruction is unmarked, as the new build has it"
    with scenarios {
  before = "entry tax/function tax/add r0, r1, r2/muli r3, r0, 19/xor r0, r3, r0/ret"
  after = "entry tax/function tax/add r0, r2, r1/muli r3, r0, 20/xor r0, r0, r3/ret"
  expect run_compare(before, after) == CommandResult {
    exit_code: 1,
    stdout: """
      edited function 0x0000 <tax> -> 0x0000 <tax>, paired by its name
        edited block 0x0000 -> 0x0000
            0x0000  add r0, r2, r1
          - 0x0008  muli r3, r0, 19
          + 0x0008  muli r3, r0, 20
            0x0010  xor r0, r0, r3
            0x0018  ret

      old functions: 1 = 0 unchanged + 1 edited + 0 removed + 0 ambiguous
      new functions: 1 = 0 unchanged + 1 edited + 0 added + 0 ambiguous
      The builds differ.

      """,
  }
}

test "a swap doesn't hide another register, target or operation" with scenarios {
  before = "entry a/function a/add r0, r2, r1/ret/function b/mul r0, r1, r2/ret"
    + "/function c/and r0, r1, r2/ret"
  after = "entry a/function a/add r0, r1, r3/ret/function b/mul r1, r0, r2/ret"
    + "/function c/or r0, r2, r1/ret"
  expect run_compare(before, after) == CommandResult {
    exit_code: 1,
    stdout: """
      edited function 0x0000 <a> -> 0x0000 <a>, paired by its name
        edited block 0x0000 -> 0x0000
          - 0x0000  add r0, r2, r1
          + 0x0000  add r0, r1, r3
            0x0008  ret
      edited function 0x0010 <b> -> 0x0010 <b>, paired by its name
        edited block 0x0010 -> 0x0010
          - 0x0010  mul r0, r1, r2
          + 0x0010  mul r1, r0, r2
            0x0018  ret
      edited function 0x0020 <c> -> 0x0020 <c>, paired by its name
        edited block 0x0020 -> 0x0020
          - 0x0020  and r0, r1, r2
          + 0x0020  or r0, r2, r1
            0x0028  ret

      old functions: 3 = 0 unchanged + 3 edited + 0 removed + 0 ambiguous
      new functions: 3 = 0 unchanged + 3 edited + 0 added + 0 ambiguous
      The builds differ.

      """,
  }
}

test "swaps don't count among twins, or in code that never runs" with scenarios {
  before = "function main/ret/mul r0, r1, r2/function .a/add r0, r1, r2/ret"
    + "/function .b/add r0, r2, r1/ret"
  after = "function main/ret/mul r0, r2, r1/function .a/add r0, r1, r2/ret"
    + "/function .b/add r0, r1, r2/ret"
  expect run_compare(before, after) == CommandResult {
    stdout: """
      ambiguous function candidates, all identical
        old 0x0010
        old 0x0020
        new 0x0010
        new 0x0020

      old functions: 3 = 1 unchanged + 0 edited + 0 removed + 2 ambiguous
      new functions: 3 = 1 unchanged + 0 edited + 0 added + 2 ambiguous
      Nothing changed.

      """,
  }
}

test "a line that expects a swap matches nothing, and is shown without its comment" with scenarios {
  before = "function main/add r0, r0, r1/call tax/ret/function tax/muli r0, r0, 19/ret"
  after = "function main/add r0, r1, r0/call tax/ret/function tax/muli r0, r0, 20/ret"
  meant = "edited tax ; the new rate\nedited  main;the rounding\n"
  expect run_compare(before, after, meant) == CommandResult {
    exit_code: 1,
    stdout: """
      line 1 allows: edited function 0x0018 <tax> -> 0x0018 <tax>, paired by its name
        edited block 0x0018 -> 0x0018
          - 0x0018  muli r0, r0, 19
          + 0x0018  muli r0, r0, 20
            0x0020  ret
      line 2 matched nothing: edited main

      old functions: 2 = 1 unchanged + 1 edited + 0 removed + 0 ambiguous
      new functions: 2 = 1 unchanged + 1 edited + 0 added + 0 ambiguous
      changes: 1 = 1 allowed + 0 unexpected
      The builds aren't as expected.

      """,
  }
}
