// Rule 4 in NOTES.md: moving code and renaming registers is never an edit.
import random
import server/scenarios { CommandResult }
import ./judgment { judge }
import ./main { run_compare }
import ./outcomes { outcomes }
import ./programs { lay_out, random_program }
import ./samples { compare_files }

test "--all shows where each moved block went" with scenarios {
  before = "function main/set r8, 5/blt r0, r8, a/call .f/ret/a:/set r0, 1/ret"
    + "/function .f/addi r0, r0, 1/ret"
  after = "function main/set r20, 5/bge r0, r20, a/set r0, 1/ret/nop/a:/call .f/ret/pad 8"
    + "/function .f/addi r0, r0, 1/ret"
  expect run_compare(before, after, lists_all: true) == CommandResult {
    stdout: """
      unchanged function 0x0000 <main> -> 0x0000 <main>, paired by its name
        unchanged block 0x0000 -> 0x0000
        unchanged block 0x0020 -> 0x0010
        unchanged block 0x0010 -> 0x0028
      unchanged function 0x0030 -> 0x0040, paired by its fingerprint
        unchanged block 0x0030 -> 0x0040

      old functions: 2 = 2 unchanged + 0 edited + 0 removed + 0 ambiguous
      new functions: 2 = 2 unchanged + 0 edited + 0 added + 0 ambiguous
      Nothing changed.

      """,
  }
}

test "moving and renaming is never an edit, and no function gets the wrong partner" (seed: u32) {
  var rng = random.new(seed)
  program = random_program(edit rng)
  (before, after) = (lay_out(edit rng, program), lay_out(edit rng, program))
  found = compare_files(before.file, after.file)
  expect not judge(found).has_changes()
  expect outcomes(before, after).all(outcome => outcome.olds == outcome.news)
}
