// These tests run the real main on a simulated machine, to try its commands and exit codes. The
// tests of each rule are in a file for its subject, and share the helpers here.
import codec
import server/scenarios { CommandResult, run_command }
import ./samples { file_of }

pub fn with_files(files: [(Str, [u8])], scene: fn()) {
  scenarios.run(main, autostart: false, files: files, scene)
}

// Runs `compare` on two builds, which are written as `file_of` takes them. If there's a `meant`,
// it's the text of the file for --expect.
pub fn run_compare(
  before: Str,
  after: Str,
  meant: Str? = none,
  lists_all: Bool = false,
) -> CommandResult {
  (old_file, new_file) = (file_of(before), file_of(after))
  var files: List<(Str, [u8])> = [("old", old_file), ("new", new_file)]
  var command = "compare old new"
  if lists_all { command.add(" --all") }
  if meant is some(text) {
    files.push(("meant", text))
    command.add(" --expect meant")
  }

  var outcome = CommandResult {}
  with_files(files, () => outcome = run_command(command))
  outcome
}

pub fn refusal(message: Str) -> CommandResult {
  CommandResult { exit_code: 2, stderr: "builddiff: {message}\n" }
}

test "assemble prints an executable, or says what's wrong" with scenarios {
  with_files([("good.s", "entry f\nfunction f\nret"), ("bad.s", "entry f\nret")], () => {
    expect run_command("assemble good.s").stdout.starts_with("WCB1")
    expect run_command("assemble bad.s") == refusal("bad.s: line 2: this isn't inside a function")
    expect run_command("assemble lost.s") == refusal("lost.s: no such file or folder")
    expect run_command("--help").stdout.contains("usage")
  })
}

test "builds that only differ in layout exit with 0" with scenarios {
  before = "function main/call .f/ret/function .f/ret"
  after = "function .f/ret/function main/call .f/ret"
  expect run_compare(before, after, lists_all: true) == CommandResult {
    stdout: """
      unchanged function 0x0000 <main> -> 0x0008 <main>, paired by its name
        unchanged block 0x0000 -> 0x0008
      unchanged function 0x0010 -> 0x0000, paired by its fingerprint
        unchanged block 0x0010 -> 0x0000

      old functions: 2 = 2 unchanged + 0 edited + 0 removed + 0 ambiguous
      new functions: 2 = 2 unchanged + 0 edited + 0 added + 0 ambiguous
      Nothing changed.

      """,
  }
}

test "changes are listed, and exit with 1" with scenarios {
  before = "function main/ret/function .f/set r0, 1/ret/function gone/mov r0, r1/ret"
  after = "data table 1/function main/ret/function .f/set r0, 2/ret"
  expect run_compare(before, after) == CommandResult {
    exit_code: 1,
    stdout: """
      edited function 0x0008 -> 0x0009, paired by its shape
        edited block 0x0008 -> 0x0009
          - 0x0008  set r0, 1
          + 0x0009  set r0, 2
            0x0011  ret
      removed function 0x0018 <gone>
      added data 0x0000 <table>

      old functions: 3 = 1 unchanged + 1 edited + 1 removed + 0 ambiguous
      new functions: 2 = 1 unchanged + 1 edited + 0 added + 0 ambiguous
      old data: 0 = 0 unchanged + 0 edited + 0 removed + 0 ambiguous
      new data: 1 = 0 unchanged + 0 edited + 1 added + 0 ambiguous
      The builds differ.

      """,
  }
}

test "a file that can't be compared exits with 2" with scenarios {
  (old_file, new_file) = (file_of("function main/ret"), file_of("function main/nop"))
  with_files([("old", old_file), ("new", new_file), ("text", "hello")], () => {
    expect run_command("compare old lost") == refusal("lost: no such file or folder")
    expect run_command("compare text old")
      == refusal("text isn't a valid executable: it doesn't begin with WCB1")
    expect run_command("compare old new") == refusal(
      "new isn't a valid executable: the code at 0x0000 runs off the end of its function"
    )
    expect run_command("compare old").exit_code == 2
  })
}

test "twins are listed as ambiguous, and only count as a change if one of them changed"
    with scenarios {
  twins = "function main/ret/function .a/set r0, 1/ret/function .b/set r0, 1/ret"
  (constant, outcome, exit_code, ending) = each(
    ("1", "all identical", 0, "Nothing changed."),
    ("2", "with a change among them", 1, "The builds differ."),
  )
  expect run_compare(twins, twins.replace_first("r0, 1", "r0, {constant}")) == CommandResult {
    exit_code,
    stdout: """
      ambiguous function candidates, {outcome}
        old 0x0008
        old 0x0018
        new 0x0008
        new 0x0018

      old functions: 3 = 1 unchanged + 0 edited + 0 removed + 2 ambiguous
      new functions: 3 = 1 unchanged + 0 edited + 0 added + 2 ambiguous
      {ending}

      """,
  }
}

const old_example: [u8] = embed "../examples/old.s"
const new_example: [u8] = embed "../examples/new.s"
const example_report: [u8] = embed "../examples/report.txt"

test "the example in the README" with scenarios {
  old_file = assembler.assemble(old_example.utf8_lossy())
  new_file = assembler.assemble(new_example.utf8_lossy())
  with_files([("old", old_file), ("new", new_file)], () => {
    expect run_command("compare old new")
      == CommandResult { exit_code: 1, stdout: example_report.utf8_lossy() }
  })
}

const both_call_f = "function a/call .f/ret/function b/call .f/ret"
const b_calls_h = "function a/call .f/ret/function b/call .h/ret"
const getters = "function .f/load r0, r0, 4/ret/function .g/load r0, r0, 8/ret"
const triple = "function .h/muli r0, r0, 3/ret"

test "one of a getter's two calls is sent to a new function" with scenarios {
  before = "entry a/{both_call_f}/{getters}"
  after = "entry a/{b_calls_h}/{getters}/{triple}"
  expect run_compare(before, after) == CommandResult {
    exit_code: 1,
    stdout: """
      edited function 0x0010 <b> -> 0x0010 <b>, paired by its name
        edited block 0x0010 -> 0x0010
          - 0x0010  call 0x0020
          + 0x0010  call 0x0040
            0x0018  ret
      added function 0x0040

      old functions: 4 = 3 unchanged + 1 edited + 0 removed + 0 ambiguous
      new functions: 5 = 3 unchanged + 1 edited + 1 added + 0 ambiguous
      The builds differ.

      """,
  }
}

test "the same fix, with the new build given first" with scenarios {
  before = "entry a/{b_calls_h}/{getters}/{triple}"
  after = "entry a/{both_call_f}/{getters}"
  expect run_compare(before, after) == CommandResult {
    exit_code: 1,
    stdout: """
      edited function 0x0010 <b> -> 0x0010 <b>, paired by its name
        edited block 0x0010 -> 0x0010
          - 0x0010  call 0x0040
          + 0x0010  call 0x0020
            0x0018  ret
      removed function 0x0040

      old functions: 5 = 3 unchanged + 1 edited + 1 removed + 0 ambiguous
      new functions: 4 = 3 unchanged + 1 edited + 0 added + 0 ambiguous
      The builds differ.

      """,
  }
}

test "the new function takes the getter's address" with scenarios {
  a_calls_h = "function a/call .h/ret/function b/call .f/ret"
  moved = "function .g/load r0, r0, 8/ret/function .f/load r0, r0, 4/ret"
  before = "entry a/{both_call_f}/{getters}"
  after = "entry a/{a_calls_h}/{triple}/{moved}"
  expect run_compare(before, after) == CommandResult {
    exit_code: 1,
    stdout: """
      edited function 0x0000 <a> -> 0x0000 <a>, paired by its name
        edited block 0x0000 -> 0x0000
          - 0x0000  call 0x0020
          + 0x0000  call 0x0020
            0x0008  ret
      added function 0x0020

      old functions: 4 = 3 unchanged + 1 edited + 0 removed + 0 ambiguous
      new functions: 5 = 3 unchanged + 1 edited + 1 added + 0 ambiguous
      The builds differ.

      """,
  }
}

test "a call is sent to a getter that has a caller, and a copy of it is edited" with scenarios {
  leaves = "{triple}/function .i/muli r0, r0, 5/ret/function .f/load r0, r0, 4/ret"
  before =
    "entry a/function a/call .h/ret/function b/call .f/ret/{leaves}/function k/load r0, r0, 4/ret"
  after = "entry a/{both_call_f}/{leaves}/function k/load r0, r0, 8/ret"
  expect run_compare(before, after) == CommandResult {
    exit_code: 1,
    stdout: """
      edited function 0x0000 <a> -> 0x0000 <a>, paired by its name
        edited block 0x0000 -> 0x0000
          - 0x0000  call 0x0020
          + 0x0000  call 0x0040
            0x0008  ret
      edited function 0x0050 <k> -> 0x0050 <k>, paired by its name
        edited block 0x0050 -> 0x0050
          - 0x0050  load r0, r0, 4
          + 0x0050  load r0, r0, 8
            0x0058  ret

      old functions: 6 = 4 unchanged + 2 edited + 0 removed + 0 ambiguous
      new functions: 6 = 4 unchanged + 2 edited + 0 added + 0 ambiguous
      The builds differ.

      """,
  }
}

test "one of two uses of some data is sent to new data" with scenarios {
  before = "entry a/{both_call_f}/data .f 1/data .g 2".replace("call", "addr r0,")
  after = "entry a/{b_calls_h}/data .f 1/data .g 2/data .h 3".replace("call", "addr r0,")
  expect run_compare(before, after) == CommandResult {
    exit_code: 1,
    stdout: """
      edited function 0x0010 <b> -> 0x0010 <b>, paired by its name
        edited block 0x0010 -> 0x0010
          - 0x0010  addr r0, 0x0020
          + 0x0010  addr r0, 0x0022
            0x0018  ret
      added data 0x0022

      old functions: 2 = 1 unchanged + 1 edited + 0 removed + 0 ambiguous
      new functions: 2 = 1 unchanged + 1 edited + 0 added + 0 ambiguous
      old data: 2 = 2 unchanged + 0 edited + 0 removed + 0 ambiguous
      new data: 3 = 2 unchanged + 0 edited + 1 added + 0 ambiguous
      The builds differ.

      """,
  }
}

test "a tie is ambiguous if neither candidate has the same code, or both have" with scenarios {
  (first, second) = each((12, 16), (4, 4))
  leaves = getters.replace("r0, 4", "r0, {first}") + "/function .h/load r0, r0, {second}/ret"
  before = "entry a/{both_call_f}/{getters}"
  after = "entry a/{b_calls_h}/{leaves}"
  expect run_compare(before, after) == CommandResult {
    exit_code: 1,
    stdout: """
      ambiguous function candidates, with a change among them
        old 0x0020
        new 0x0020
        new 0x0040

      old functions: 4 = 3 unchanged + 0 edited + 0 removed + 1 ambiguous
      new functions: 5 = 3 unchanged + 0 edited + 0 added + 2 ambiguous
      The builds differ.

      """,
  }
}

test "a real majority wins against equal code" with scenarios {
  (c, twin) = ("function c/call .f/ret", "function .g/load r0, r0, 4/ret")
  before = "entry a/{both_call_f}/{c}/function .f/load r0, r0, 4/ret/{twin}"
  longer = "function .f/load r0, r0, 4/andi r0, r0, 127/ret"
  after = "entry a/{both_call_f.replace_first(".f", ".g")}/{c}/{longer}/{twin}"
  expect run_compare(before, after) == CommandResult {
    exit_code: 1,
    stdout: """
      edited function 0x0000 <a> -> 0x0000 <a>, paired by its name
        edited block 0x0000 -> 0x0000
          - 0x0000  call 0x0030
          + 0x0000  call 0x0048
            0x0008  ret
      edited function 0x0030 -> 0x0030, paired by most of its call sites
        edited block 0x0030 -> 0x0030
            0x0030  load r0, r0, 4
          + 0x0038  andi r0, r0, 127
            0x0040  ret

      old functions: 5 = 3 unchanged + 2 edited + 0 removed + 0 ambiguous
      new functions: 5 = 3 unchanged + 2 edited + 0 added + 0 ambiguous
      The builds differ.

      """,
  }
}

test "registers that commute are swapped in every such instruction" with scenarios {
  before = "function main/add r0, r1, r2/mul r3, r3, r0/call .f/beq r0, r4, a/bne r5, r0, a"
    + "/set r0, 1/a:/ret/function .f/and r0, r0, r1/or r2, r4, r3/xor r0, r2, r0/ret"
  after = "function main/add r0, r2, r1/mul r3, r0, r3/call .f/beq r4, r0, a/bne r0, r5, a"
    + "/set r0, 1/a:/ret/function .f/and r0, r1, r0/or r2, r3, r4/xor r0, r0, r2/ret"
  expect run_compare(before, after) == CommandResult {
    stdout: """
      old functions: 2 = 2 unchanged + 0 edited + 0 removed + 0 ambiguous
      new functions: 2 = 2 unchanged + 0 edited + 0 added + 0 ambiguous
      Nothing changed.

      """,
  }
}

test "the order of other registers still matters" with scenarios {
  before = "entry a/function a/sub r0, r1, r2/ret/function b/store r1, r2, 0/ret"
    + "/function c/blt r1, r2, x/set r0, 1/x:/ret/function d/bge r1, r2, y/set r0, 2/y:/ret"
  expect run_compare(before, before.replace("r1, r2", "r2, r1")) == CommandResult {
    exit_code: 1,
    stdout: """
      edited function 0x0000 <a> -> 0x0000 <a>, paired by its name
        edited block 0x0000 -> 0x0000
          - 0x0000  sub r0, r1, r2
          + 0x0000  sub r0, r2, r1
            0x0008  ret
      edited function 0x0010 <b> -> 0x0010 <b>, paired by its name
        edited block 0x0010 -> 0x0010
          - 0x0010  store r1, r2, 0
          + 0x0010  store r2, r1, 0
            0x0018  ret
      edited function 0x0020 <c> -> 0x0020 <c>, paired by its name
        edited block 0x0020 -> 0x0020
          - 0x0020  blt r1, r2, 0x0030
          + 0x0020  blt r2, r1, 0x0030
      edited function 0x0038 <d> -> 0x0038 <d>, paired by its name
        edited block 0x0038 -> 0x0038
          - 0x0038  bge r1, r2, 0x0048
          + 0x0038  bge r2, r1, 0x0048

      old functions: 4 = 0 unchanged + 4 edited + 0 removed + 0 ambiguous
      new functions: 4 = 0 unchanged + 4 edited + 0 added + 0 ambiguous
      The builds differ.

      """,
  }
}

test "beside a real edit, a swapped instruction is unmarked, as the new build has it"
    with scenarios {
  before = "entry tax/function tax/add r0, r1, r2/muli r3, r0, 19/xor r0, r3, r0/ret"
  after = "entry tax/function tax/add r0, r2, r1/muli r3, r0, 20/xor r0, r0, r3/ret"
  expect run_compare(before, after) == CommandResult {
    exit_code: 1,
    stdout: """
      edited function 0x0000 <tax> -> 0x0000 <tax>, paired by its name
        edited block 0x0000 -> 0x0000
            0x0000  add r0, r2, r1
          - 0x0008  muli r3, r0, 19
          + 0x0008  muli r3, r0, 20
            0x0010  xor r0, r0, r3
            0x0018  ret

      old functions: 1 = 0 unchanged + 1 edited + 0 removed + 0 ambiguous
      new functions: 1 = 0 unchanged + 1 edited + 0 added + 0 ambiguous
      The builds differ.

      """,
  }
}

test "a swap doesn't hide another register, target or operation" with scenarios {
  before = "entry a/function a/add r0, r2, r1/ret/function b/mul r0, r1, r2/ret"
    + "/function c/and r0, r1, r2/ret"
  after = "entry a/function a/add r0, r1, r3/ret/function b/mul r1, r0, r2/ret"
    + "/function c/or r0, r2, r1/ret"
  expect run_compare(before, after) == CommandResult {
    exit_code: 1,
    stdout: """
      edited function 0x0000 <a> -> 0x0000 <a>, paired by its name
        edited block 0x0000 -> 0x0000
          - 0x0000  add r0, r2, r1
          + 0x0000  add r0, r1, r3
            0x0008  ret
      edited function 0x0010 <b> -> 0x0010 <b>, paired by its name
        edited block 0x0010 -> 0x0010
          - 0x0010  mul r0, r1, r2
          + 0x0010  mul r1, r0, r2
            0x0018  ret
      edited function 0x0020 <c> -> 0x0020 <c>, paired by its name
        edited block 0x0020 -> 0x0020
          - 0x0020  and r0, r1, r2
          + 0x0020  or r0, r2, r1
            0x0028  ret

      old functions: 3 = 0 unchanged + 3 edited + 0 removed + 0 ambiguous
      new functions: 3 = 0 unchanged + 3 edited + 0 added + 0 ambiguous
      The builds differ.

      """,
  }
}

test "swaps don't count among twins, or in code that never runs" with scenarios {
  before = "function main/ret/mul r0, r1, r2/function .a/add r0, r1, r2/ret"
    + "/function .b/add r0, r2, r1/ret"
  after = "function main/ret/mul r0, r2, r1/function .a/add r0, r1, r2/ret"
    + "/function .b/add r0, r1, r2/ret"
  expect run_compare(before, after) == CommandResult {
    stdout: """
      ambiguous function candidates, all identical
        old 0x0010
        old 0x0020
        new 0x0010
        new 0x0020

      old functions: 3 = 1 unchanged + 0 edited + 0 removed + 2 ambiguous
      new functions: 3 = 1 unchanged + 0 edited + 0 added + 2 ambiguous
      Nothing changed.

      """,
  }
}

test "a line that expects a swap matches nothing, and is shown without its comment" with scenarios {
  before = "function main/add r0, r0, r1/call tax/ret/function tax/muli r0, r0, 19/ret"
  after = "function main/add r0, r1, r0/call tax/ret/function tax/muli r0, r0, 20/ret"
  meant = "edited tax ; the new rate\nedited  main;the rounding\n"
  expect run_compare(before, after, meant) == CommandResult {
    exit_code: 1,
    stdout: """
      line 1 allows: edited function 0x0018 <tax> -> 0x0018 <tax>, paired by its name
        edited block 0x0018 -> 0x0018
          - 0x0018  muli r0, r0, 19
          + 0x0018  muli r0, r0, 20
            0x0020  ret
      line 2 matched nothing: edited main

      old functions: 2 = 1 unchanged + 1 edited + 0 removed + 0 ambiguous
      new functions: 2 = 1 unchanged + 1 edited + 0 added + 0 ambiguous
      changes: 1 = 1 allowed + 0 unexpected
      The builds aren't as expected.

      """,
  }
}

const calls_neither = "function main/ret"
const calls_twins = "function main/call .a/call .b/ret"

test "a twin that starts to use the other's byte stops the release" with scenarios {
  rest = "function .a/addr r0, .x/ret/function .b/addr r0, .y/ret/data .x 0/data .y 0"
  before = "{calls_neither}/{rest}"
  after = "{calls_twins}/{rest.replace("r0, .y", "r0, .x")}"
  expect run_compare(before, after, meant: "edited main\n") == CommandResult {
    exit_code: 1,
    stdout: """
      unexpected: ambiguous function candidates, with a change among them
        old 0x0008
        old 0x0018
        new 0x0018
        new 0x0028
      line 1 allows: edited function 0x0000 <main> -> 0x0000 <main>, paired by its name
        edited block 0x0000 -> 0x0000
          + 0x0000  call 0x0018
          + 0x0008  call 0x0028
            0x0010  ret

      old functions: 3 = 0 unchanged + 1 edited + 0 removed + 2 ambiguous
      new functions: 3 = 0 unchanged + 1 edited + 0 added + 2 ambiguous
      old data: 2 = 0 unchanged + 0 edited + 0 removed + 2 ambiguous
      new data: 2 = 0 unchanged + 0 edited + 0 added + 2 ambiguous
      changes: 2 = 1 allowed + 1 unexpected
      The builds aren't as expected.

      """,
  }
}

test "twins that use nothing ambiguous don't stop it" with scenarios {
  rest = "function .a/addr r0, count/ret/function .b/addr r0, count/ret/data count 0"
  before = "{calls_neither}/{rest}"
  after = "{calls_twins}/{rest}"
  expect run_compare(before, after, meant: "edited main\n") == CommandResult {
    stdout: """
      line 1 allows: edited function 0x0000 <main> -> 0x0000 <main>, paired by its name
        edited block 0x0000 -> 0x0000
          + 0x0000  call 0x0018
          + 0x0008  call 0x0028
            0x0010  ret

      old functions: 3 = 0 unchanged + 1 edited + 0 removed + 2 ambiguous
      new functions: 3 = 0 unchanged + 1 edited + 0 added + 2 ambiguous
      old data: 1 = 1 unchanged + 0 edited + 0 removed + 0 ambiguous
      new data: 1 = 1 unchanged + 0 edited + 0 added + 0 ambiguous
      changes: 1 = 1 allowed + 0 unexpected
      Everything is as expected.

      """,
  }
}

test "a longer function is paired by its callers, and not with a new one of its old shape"
    with scenarios {
  callers = "function a/call .f/ret/function b/call .f/ret"
  before = "function main/call a/call b/ret/{callers}/function .f/load r0, r0, 4/ret"
  after = "function main/call a/call b/call .g/ret/{callers}"
    + "/function .f/load r0, r0, 4/addi r0, r0, 1/ret/function .g/load r0, r0, 64/ret"
  meant = "edited main\nedited 0x38\nadded 0x58\n"
  expect run_compare(before, after, meant) == CommandResult {
    stdout: """
      line 1 allows: edited function 0x0000 <main> -> 0x0000 <main>, paired by its name
        edited block 0x0000 -> 0x0000
            0x0000  call 0x0020 <a>
            0x0008  call 0x0030 <b>
          + 0x0010  call 0x0058
            0x0018  ret
      line 2 allows: edited function 0x0038 -> 0x0040, paired by most of its call sites
        edited block 0x0038 -> 0x0040
            0x0040  load r0, r0, 4
          + 0x0048  addi r0, r0, 1
            0x0050  ret
      line 3 allows: added function 0x0058

      old functions: 4 = 2 unchanged + 2 edited + 0 removed + 0 ambiguous
      new functions: 5 = 2 unchanged + 2 edited + 1 added + 0 ambiguous
      changes: 3 = 3 allowed + 0 unexpected
      Everything is as expected.

      """,
  }
}

test "the same fix in two copies is two edits" with scenarios {
  before = "function main/call a/call b/ret/function a/call .f/ret/function b/call .g/ret"
    + "/function .f/load r0, r0, 4/ret/function .g/load r0, r0, 4/ret"
  after = before.replace("r0, 4", "r0, 4/andi r0, r0, 127")
  expect run_compare(before, after, meant: "inside a\ninside b\n") == CommandResult {
    stdout: """
      line 1 allows: edited function 0x0038 -> 0x0038, paired by most of its call sites
        edited block 0x0038 -> 0x0038
            0x0038  load r0, r0, 4
          + 0x0040  andi r0, r0, 127
            0x0048  ret
      line 2 allows: edited function 0x0048 -> 0x0050, paired by most of its call sites
        edited block 0x0048 -> 0x0050
            0x0050  load r0, r0, 4
          + 0x0058  andi r0, r0, 127
            0x0060  ret

      old functions: 5 = 3 unchanged + 2 edited + 0 removed + 0 ambiguous
      new functions: 5 = 3 unchanged + 2 edited + 0 added + 0 ambiguous
      changes: 2 = 2 allowed + 0 unexpected
      Everything is as expected.

      """,
  }
}

test "one more call of a wrapper is the only edit" with scenarios {
  before = "{calls_twins}/function .a/call lock/ret/function .b/call unlock/ret"
    + "/function lock/set r0, 1/ret/function unlock/set r0, 0/ret"
  after = before.replace("call .b", "call .b/call .a")
  meant = "edited main\n"
  expect run_compare(before, after, meant) == CommandResult {
    stdout: """
      line 1 allows: edited function 0x0000 <main> -> 0x0000 <main>, paired by its name
        edited block 0x0000 -> 0x0000
            0x0000  call 0x0020
            0x0008  call 0x0030
          + 0x0010  call 0x0020
            0x0018  ret

      old functions: 5 = 4 unchanged + 1 edited + 0 removed + 0 ambiguous
      new functions: 5 = 4 unchanged + 1 edited + 0 added + 0 ambiguous
      changes: 1 = 1 allowed + 0 unexpected
      Everything is as expected.

      """,
  }
}

test "of two similar loads, only the one whose offset changed is marked" with scenarios {
  before = "function main/addi r8, r0, 1/addi r9, r1, 2/load r10, r8, 0/load r11, r9, 0"
    + "/sub r0, r10, r11/ret"
  expect run_compare(before, before.replace("r8, 0", "r8, 4")) == CommandResult {
    exit_code: 1,
    stdout: """
      edited function 0x0000 <main> -> 0x0000 <main>, paired by its name
        edited block 0x0000 -> 0x0000
            0x0000  addi r8, r0, 1
            0x0008  addi r9, r1, 2
          - 0x0010  load r10, r8, 0
          + 0x0010  load r10, r8, 4
            0x0018  load r11, r9, 0
            0x0020  sub r0, r10, r11

      old functions: 1 = 0 unchanged + 1 edited + 0 removed + 0 ambiguous
      new functions: 1 = 0 unchanged + 1 edited + 0 added + 0 ambiguous
      The builds differ.

      """,
  }
}

test "equal data that's no longer addressed is a candidate too" with scenarios {
  before = "function main/addr r0, .x/addr r1, .y/ret/data .x 1/data .y 1"
  after = before.replace("r1, .y", "r1, .x")
  (first, second) = each((before, after), (after, before))
  expect run_compare(first, second) == CommandResult {
    exit_code: 1,
    stdout: """
      ambiguous data candidates, with a change among them
        old 0x0018
        old 0x0019
        new 0x0018
        new 0x0019

      old functions: 1 = 1 unchanged + 0 edited + 0 removed + 0 ambiguous
      new functions: 1 = 1 unchanged + 0 edited + 0 added + 0 ambiguous
      old data: 2 = 0 unchanged + 0 edited + 0 removed + 2 ambiguous
      new data: 2 = 0 unchanged + 0 edited + 0 added + 2 ambiguous
      The builds differ.

      """,
  }
}

test "a new wrapper that takes over an edited function's only call is paired with it"
    with scenarios {
  before = "function main/call .f/ret/function .f/set r8, 7/muli r9, r0, 31/add r0, r8, r9/ret"
  after = "function main/call .w/ret/function .w/set r1, 4/call .f/ret"
    + "/function .f/mov r1, r2/set r8, 7/muli r9, r0, 31/add r0, r8, r9/ret"
  expect run_compare(before, after) == CommandResult {
    exit_code: 1,
    stdout: """
      edited function 0x0010 -> 0x0010, paired by most of its call sites
        edited block 0x0010 -> 0x0010
          - 0x0010  set r8, 7
          - 0x0018  muli r9, r0, 31
          - 0x0020  add r0, r8, r9
          + 0x0010  set r1, 4
          + 0x0018  call 0x0028
            0x0020  ret
      added function 0x0028

      old functions: 2 = 1 unchanged + 1 edited + 0 removed + 0 ambiguous
      new functions: 3 = 1 unchanged + 1 edited + 1 added + 0 ambiguous
      The builds differ.

      """,
  }
}

test "a new check at a function's start is listed as added blocks" with scenarios {
  before = "function main/muli r0, r0, 3/ret"
  after = "function main/beq r0, r1, a/muli r0, r0, 3/ret/a:/set r0, 0/ret"
  expect run_compare(before, after) == CommandResult {
    exit_code: 1,
    stdout: """
      edited function 0x0000 <main> -> 0x0000 <main>, paired by its name
        now starts in another block, at 0x0000
        added block 0x0000
          + 0x0000  beq r0, r1, 0x0018
          + goes to 0x0018 if equal, or else 0x0008
        added block 0x0018
          + 0x0018  set r0, 0
          + 0x0020  ret

      old functions: 1 = 0 unchanged + 1 edited + 0 removed + 0 ambiguous
      new functions: 1 = 0 unchanged + 1 edited + 0 added + 0 ambiguous
      The builds differ.

      """,
  }
}

test "--all shows where each moved block went" with scenarios {
  before = "function main/set r8, 5/blt r0, r8, a/call .f/ret/a:/set r0, 1/ret"
    + "/function .f/addi r0, r0, 1/ret"
  after = "function main/set r20, 5/bge r0, r20, a/set r0, 1/ret/nop/a:/call .f/ret/pad 8"
    + "/function .f/addi r0, r0, 1/ret"
  expect run_compare(before, after, lists_all: true) == CommandResult {
    stdout: """
      unchanged function 0x0000 <main> -> 0x0000 <main>, paired by its name
        unchanged block 0x0000 -> 0x0000
        unchanged block 0x0020 -> 0x0010
        unchanged block 0x0010 -> 0x0028
      unchanged function 0x0030 -> 0x0040, paired by its fingerprint
        unchanged block 0x0030 -> 0x0040

      old functions: 2 = 2 unchanged + 0 edited + 0 removed + 0 ambiguous
      new functions: 2 = 2 unchanged + 0 edited + 0 added + 0 ambiguous
      Nothing changed.

      """,
  }
}

test "an inverted test and an edit to code that never runs are both listed" with scenarios {
  before = "function main/blt r0, r1, a/set r0, 1/ret/a:/ret/function f/ret/set r2, 8"
  after = before.replace("blt", "bge").replace("r2, 8", "r2, 9")
  expect run_compare(before, after) == CommandResult {
    exit_code: 1,
    stdout: """
      edited function 0x0000 <main> -> 0x0000 <main>, paired by its name
        edited block 0x0000 -> 0x0000
          - goes to 0x0018 if less, or else 0x0008
          + goes to 0x0008 if less, or else 0x0018
      edited function 0x0020 <f> -> 0x0020 <f>, paired by its name
        edited block (never runs) -> (never runs)
          - 0x0028  set r2, 8
          + 0x0028  set r2, 9

      old functions: 2 = 0 unchanged + 2 edited + 0 removed + 0 ambiguous
      new functions: 2 = 0 unchanged + 2 edited + 0 added + 0 ambiguous
      The builds differ.

      """,
  }
}

test "a new offset into data is listed, and a long change of bytes is cut short" with scenarios {
  before = "function main/addr r0, rates/ret"
    + "/data rates 0 1 2 3 4 5 6 7 8 9 10 11 12 13 14 15 16 17 18 19"
  after = "function main/addr r0, rates+2/ret"
    + "/data rates 0 33 2 3 4 5 6 7 8 9 10 11 12 13 14 15 16 17 34 19"
  expect run_compare(before, after) == CommandResult {
    exit_code: 1,
    stdout: """
      edited function 0x0000 <main> -> 0x0000 <main>, paired by its name
        edited block 0x0000 -> 0x0000
          - 0x0000  addr r0, 0x0010 <rates>
          + 0x0000  addr r0, 0x0012 <rates+2>
            0x0008  ret
      edited data 0x0010 <rates> -> 0x0010 <rates>, paired by its name
          - 18 bytes at offset 1: 0102030405060708090a0b0c0d0e0f10...
          + 18 bytes at offset 1: 2102030405060708090a0b0c0d0e0f10...

      old functions: 1 = 0 unchanged + 1 edited + 0 removed + 0 ambiguous
      new functions: 1 = 0 unchanged + 1 edited + 0 added + 0 ambiguous
      old data: 1 = 0 unchanged + 1 edited + 0 removed + 0 ambiguous
      new data: 1 = 0 unchanged + 1 edited + 0 added + 0 ambiguous
      The builds differ.

      """,
  }
}

test "inside allows untouched twins that are in doubt" with scenarios {
  before = "function main/call .a/call .b/ret"
    + "/function .a/addr r0, .x/ret/function .b/addr r0, .y/ret/data .x 0/data .y 0"
  after = before.replace(
    "call .a/call .b",
    "set r0, 1/call .a/set r0, 2/call .b/set r0, 3/call .a/set r0, 4",
  )
  expect run_compare(before, after, meant: "inside main\n") == CommandResult {
    stdout: """
      line 1 allows: edited function 0x0000 <main> -> 0x0000 <main>, paired by its name
        edited block 0x0000 -> 0x0000
          + 0x0000  set r0, 1
            0x0008  call 0x0040
          + 0x0010  set r0, 2
            0x0018  call 0x0050
          + 0x0020  set r0, 3
          + 0x0028  call 0x0040
          + 0x0030  set r0, 4
            0x0038  ret
      line 1 allows: ambiguous function candidates, with a change among them
        old 0x0018
        old 0x0028
        new 0x0040
        new 0x0050

      old functions: 3 = 0 unchanged + 1 edited + 0 removed + 2 ambiguous
      new functions: 3 = 0 unchanged + 1 edited + 0 added + 2 ambiguous
      old data: 2 = 0 unchanged + 0 edited + 0 removed + 2 ambiguous
      new data: 2 = 0 unchanged + 0 edited + 0 added + 2 ambiguous
      changes: 2 = 2 allowed + 0 unexpected
      Everything is as expected.

      """,
  }
}

test "a build whose code runs off the end of a function exits with 2" with scenarios {
  before = "function main/set r0, 1/ret"
  after = "function main/set r0, 1"
  expect run_compare(before, after)
    == refusal("new isn't a valid executable: the code at 0x0000 runs off the end of its function")
}

test "assemble leaves out comments and dotted names, and adds an offset to an address"
    with scenarios {
  source =
    "entry main\nfunction main\n  addr r1, .pair+1 ; its second byte\n  ret\ndata .pair 7 9\n"
  header = "57434231 00000000 02000000 12000000"
  symbols = "00000000 10000000 00 0400 6d61696e 10000000 02000000 01 0000"
  image = "11010000 11000000 01000000 00000000 0709"
  with_files([("main.s", source)], () => {
    assembled = run_command("assemble main.s")
    expect assembled.exit_code == 0
    expect codec.hex(assembled.stdout) == "{header}{symbols}{image}".replace(" ", "")
  })
}
