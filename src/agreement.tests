// Call sites that agree beat shape, size and resemblance. lookalikes.tests tries that on random
// fixes.
import server/scenarios { CommandResult }
import ./main { run_compare }
import ./majority { callers, f, g, longer_f }
import ./samples { changes }

test "data that grows is paired by its sites, though it's now the size or the like of another" {
  (x, y) = each(("1 2 3", "4 5 6 7"), ("1", "2"), ("1 2 3 4 5", "1 2 3 4 5"))
  user = "function main/addr r0, .x/addr r1, .y/ret"
  expect changes("{user}/data .x {x}/data .y {y}", "{user}/data .x {x} 0/data .y {y} 0")
    == ["edited .x|.x", "edited .y|.y"]
}

test "call sites win though a function resembles two others equally" {
  before = "function main/call .f/call .h/ret/{f}/function .h/load r0, r0, 8/ret"
  expect changes(before, "function main/call .f/call .h/ret/{longer_f}/function .h/ret")
    == ["edited .f|.f", "edited .h|.h"]
}

test "a function can't keep a partner of its old shape by voting for itself" {
  calls = each("call .f", "call .f/call .f")
  before = "function .f/load r0, r0, 4/{calls}/ret"
  other = before.replace(".f", ".h").replace("r0, 4", "r0, 8")
  after = "{before.replace("r0, 4", "r0, 4/andi r0, r0, 127")}/{other}"
  expect changes("{callers("f")}/{before}", "{callers("f")}/{after}")
    == ["added |.h", "edited .f|.f"]
}

test "equal code outweighs call sites that agree" {
  rest = "function .lookalike/load r0, r0, 8/ret"
  expect changes("{callers("ff")}/{f}/{rest}", "{callers("ff")}/{longer_f}/{g}/{rest}")
    == ["added |.f", "edited a|a", "edited b|b"]
}

test "a longer function is paired by its callers, and not with a new one of its old shape"
    with scenarios {
  callers = "function a/call .f/ret/function b/call .f/ret"
  before = "function main/call a/call b/ret/{callers}/function .f/load r0, r0, 4/ret"
  after = "function main/call a/call b/call .g/ret/{callers}"
    + "/function .f/load r0, r0, 4/addi r0, r0, 1/ret/function .g/load r0, r0, 64/ret"
  meant = "edited main\nedited 0x38\nadded 0x58\n"
  expect run_compare(before, after, meant) == CommandResult {
    stdout: """
      line 1 allows: edited function 0x0000 <main> -> 0x0000 <main>, paired by its name
        edited block 0x0000 -> 0x0000
            0x0000  call 0x0020 <a>
            0x0008  call 0x0030 <b>
          + 0x0010  call 0x0058
            0x0018  ret
      line 2 allows: edited function 0x0038 -> 0x0040, paired by most of its call sites
        edited block 0x0038 -> 0x0040
            0x0040  load r0, r0, 4
          + 0x0048  addi r0, r0, 1
            0x0050  ret
      line 3 allows: added function 0x0058

      old functions: 4 = 2 unchanged + 2 edited + 0 removed + 0 ambiguous
      new functions: 5 = 2 unchanged + 2 edited + 1 added + 0 ambiguous
      changes: 3 = 3 allowed + 0 unexpected
      Everything is as expected.

      """,
  }
}

test "the same fix in two copies is two edits" with scenarios {
  before = "function main/call a/call b/ret/function a/call .f/ret/function b/call .g/ret"
    + "/function .f/load r0, r0, 4/ret/function .g/load r0, r0, 4/ret"
  after = before.replace("r0, 4", "r0, 4/andi r0, r0, 127")
  expect run_compare(before, after, meant: "inside a\ninside b\n") == CommandResult {
    stdout: """
      line 1 allows: edited function 0x0038 -> 0x0038, paired by most of its call sites
        edited block 0x0038 -> 0x0038
            0x0038  load r0, r0, 4
          + 0x0040  andi r0, r0, 127
            0x0048  ret
      line 2 allows: edited function 0x0048 -> 0x0050, paired by most of its call sites
        edited block 0x0048 -> 0x0050
            0x0050  load r0, r0, 4
          + 0x0058  andi r0, r0, 127
            0x0060  ret

      old functions: 5 = 3 unchanged + 2 edited + 0 removed + 0 ambiguous
      new functions: 5 = 3 unchanged + 2 edited + 0 added + 0 ambiguous
      changes: 2 = 2 allowed + 0 unexpected
      Everything is as expected.

      """,
  }
}

test "a new wrapper that takes over an edited function's only call is paired with it"
    with scenarios {
  before = "function main/call .f/ret/function .f/set r8, 7/muli r9, r0, 31/add r0, r8, r9/ret"
  after = "function main/call .w/ret/function .w/set r1, 4/call .f/ret"
    + "/function .f/mov r1, r2/set r8, 7/muli r9, r0, 31/add r0, r8, r9/ret"
  expect run_compare(before, after) == CommandResult {
    exit_code: 1,
    stdout: """
      edited function 0x0010 -> 0x0010, paired by most of its call sites
        edited block 0x0010 -> 0x0010
          - 0x0010  set r8, 7
          - 0x0018  muli r9, r0, 31
          - 0x0020  add r0, r8, r9
          + 0x0010  set r1, 4
          + 0x0018  call 0x0028
            0x0020  ret
      added function 0x0028

      old functions: 2 = 1 unchanged + 1 edited + 0 removed + 0 ambiguous
      new functions: 3 = 1 unchanged + 1 edited + 1 added + 0 ambiguous
      The builds differ.

      """,
  }
}

test "a new wrapper takes the place of the function that it wraps, unless that's untouched" {
  sum = "set r8, 7/muli r9, r0, 31/add r8, r8, r9/shli r9, r1, 3/xor r0, r8, r9/ret"
  after = "function main/call .w/ret/function .w/set r1, 4/call .f/ret/function .f/mov r1, r2/{sum}"
  before = "function main/call .f/ret/function .f/{sum}"
  expect changes(before, after) == ["added |.f", "edited .f|.w"]
  expect changes(before, after.replace("mov r1, r2/", "")) == ["added |.w", "edited main|main"]
}
