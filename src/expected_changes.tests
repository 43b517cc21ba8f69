// Rules 9 and 11 in NOTES.md: how --expect checks a release, and which files it refuses, from end
// to end. releases.tests tries it on random releases.
import server/scenarios { CommandResult, run_command }
import ./inside { new_shared, old_shared }
import ./main { refusal, run_compare, with_files }
import ./samples { file_of }

const old_rate = "function main/call tax/call debug/ret/function tax/muli r0, r0, 19/ret"
  + "/function debug/store r0, r1, 0/ret/function .x/ret/function .y/ret"

const new_rate = "function main/call tax/ret/function .x/ret"
  + "/function tax/muli r0, r0, 20/ret/function .y/ret/data limit 9"

test "a release with just the changes that were meant exits with 0" with scenarios {
  meant = "; the new rate\nedited tax\n\nremoved debug\n  edited\t0x0\nadded limit\n"
  expect run_compare(old_rate, new_rate, meant) == CommandResult {
    stdout: """
      line 5 allows: edited function 0x0000 <main> -> 0x0000 <main>, paired by its name
        edited block 0x0000 -> 0x0000
            0x0000  call 0x0018 <tax>
          - 0x0008  call 0x0028 <debug>
            0x0008  ret
      line 2 allows: edited function 0x0018 <tax> -> 0x0018 <tax>, paired by its name
        edited block 0x0018 -> 0x0018
          - 0x0018  muli r0, r0, 19
          + 0x0018  muli r0, r0, 20
            0x0020  ret
      line 4 allows: removed function 0x0028 <debug>
      line 6 allows: added data 0x0030 <limit>

      old functions: 5 = 0 unchanged + 2 edited + 1 removed + 2 ambiguous
      new functions: 4 = 0 unchanged + 2 edited + 0 added + 2 ambiguous
      old data: 0 = 0 unchanged + 0 edited + 0 removed + 0 ambiguous
      new data: 1 = 0 unchanged + 0 edited + 1 added + 0 ambiguous
      changes: 4 = 4 allowed + 0 unexpected
      Everything is as expected.

      """,
  }
}

test "unexpected changes come first, and lines that matched nothing last" with scenarios {
  meant =
    "edited main\nremoved 0x0028\nedited   limit\nadded 0x0030\nedited 0x0020\nedited rounding\n"
  expect run_compare(old_rate, new_rate, meant) == CommandResult {
    exit_code: 1,
    stdout: """
      unexpected: edited function 0x0018 <tax> -> 0x0018 <tax>, paired by its name
        edited block 0x0018 -> 0x0018
          - 0x0018  muli r0, r0, 19
          + 0x0018  muli r0, r0, 20
            0x0020  ret
      line 1 allows: edited function 0x0000 <main> -> 0x0000 <main>, paired by its name
        edited block 0x0000 -> 0x0000
            0x0000  call 0x0018 <tax>
          - 0x0008  call 0x0028 <debug>
            0x0008  ret
      line 2 allows: removed function 0x0028 <debug>
      line 4 allows: added data 0x0030 <limit>
      line 3 matched nothing: edited limit
      line 5 matched nothing: edited 0x0020
      line 6 matched nothing: edited rounding

      old functions: 5 = 0 unchanged + 2 edited + 1 removed + 2 ambiguous
      new functions: 4 = 0 unchanged + 2 edited + 0 added + 2 ambiguous
      old data: 0 = 0 unchanged + 0 edited + 0 removed + 0 ambiguous
      new data: 1 = 0 unchanged + 0 edited + 1 added + 0 ambiguous
      changes: 4 = 3 allowed + 1 unexpected
      The builds aren't as expected.

      """,
  }
}

test "an empty file expects no changes" with scenarios {
  expect run_compare(old_rate, new_rate, meant: "").exit_code == 1
  expect run_compare(old_rate, old_rate, meant: "") == CommandResult {
    stdout: """
      old functions: 5 = 3 unchanged + 0 edited + 0 removed + 2 ambiguous
      new functions: 5 = 3 unchanged + 0 edited + 0 added + 2 ambiguous
      changes: 0 = 0 allowed + 0 unexpected
      Everything is as expected.

      """,
  }
}

const calls_both = "function main/call a/call b/ret"
const old_leaves = calls_both + "/function a/addi r0, r0, 1/ret/function b/shli r0, r0, 2/ret"
const new_leaves = calls_both + "/function a/addi r0, r0, 3/ret/function b/shli r0, r0, 4/ret"

test "a name in a comment allows nothing" with scenarios {
  expect run_compare(old_leaves, new_leaves, meant: "inside a ; but not b\n") == CommandResult {
    exit_code: 1,
    stdout: """
      unexpected: edited function 0x0028 <b> -> 0x0028 <b>, paired by its name
        edited block 0x0028 -> 0x0028
          - 0x0028  shli r0, r0, 2
          + 0x0028  shli r0, r0, 4
            0x0030  ret
      line 1 allows: edited function 0x0018 <a> -> 0x0018 <a>, paired by its name
        edited block 0x0018 -> 0x0018
          - 0x0018  addi r0, r0, 1
          + 0x0018  addi r0, r0, 3
            0x0020  ret

      old functions: 3 = 1 unchanged + 2 edited + 0 removed + 0 ambiguous
      new functions: 3 = 1 unchanged + 2 edited + 0 added + 0 ambiguous
      changes: 2 = 1 allowed + 1 unexpected
      The builds aren't as expected.

      """,
  }
}

test "a line whose names are all in its comment exits with 2" with scenarios {
  expect run_compare(old_leaves, new_leaves, meant: "inside a b; both\ninside ; a\n")
    == refusal("meant: line 2: expected a name after inside")
}

test "a file of expected changes that can't be used exits with 2, and no report" with scenarios {
  expect run_compare(old_shared, new_shared, meant: "; the fix\ninside a b\nchanged a\n")
    == refusal("meant: line 3: expected edited, removed, added or inside")

  (old_file, new_file) = (file_of(old_shared), file_of(new_shared))
  with_files([("old", old_file), ("new", new_file)], () => {
    expect run_command("compare old new --expect lost") == refusal("lost: no such file or folder")
  })
}

test "a second --expect exits with 2" with scenarios {
  file = file_of("function main/ret")
  with_files([("build", file), ("meant", "edited main\n"), ("more", "; nothing else\n")], () => {
    for second in ["--expect more", "--expect meant", "--all --expect=more"] {
      expect run_command("compare build build --expect meant {second}")
        == refusal("--expect was given twice (see --help)")
    }

    expect run_command("compare build build --all --expect more --all").exit_code == 0
  })
}

test "a name that several things have exits with 2" with scenarios {
  file = file_of("function main/ret/data twin1 1/data twin2 2").replace("twin2", "twin1")
  with_files([("build", file), ("meant", "edited main\ninside twin1")], () => {
    expect run_command("compare build build --expect meant")
      == refusal("meant: line 2: 2 things in the old build are named twin1")
  })
}
