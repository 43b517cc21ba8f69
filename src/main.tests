// These tests run the real main on a simulated machine.
import server/scenarios { CommandResult, run_command }
import ./samples { file_of }

fn with_files(files: [(Str, [u8])], scene: fn()) {
  scenarios.run(main, autostart: false, files: files, scene)
}

fn refusal(message: Str) -> CommandResult {
  CommandResult { exit_code: 2, stderr: "builddiff: {message}\n" }
}

test "assemble prints an executable, or says what's wrong" with scenarios {
  with_files([("good.s", "entry f\nfunction f\nret"), ("bad.s", "entry f\nret")], () => {
    expect run_command("assemble good.s").stdout.starts_with("WCB1")
    expect run_command("assemble bad.s") == refusal("bad.s: line 2: this isn't inside a function")
    expect run_command("assemble lost.s") == refusal("lost.s: no such file or folder")
    expect run_command("--help").stdout.contains("usage")
  })
}

fn with_builds(before: Str, after: Str, scene: fn()) {
  (old_file, new_file) = (file_of(before), file_of(after))
  with_files([("old", old_file), ("new", new_file), ("text", "hello")], scene)
}

test "builds that only differ in layout exit with 0" with scenarios {
  with_builds(
    "function main/call .f/ret/function .f/ret",
    "function .f/ret/function main/call .f/ret",
    () => {
      expect run_command("compare old new --all") == CommandResult {
        stdout: """
          unchanged function 0x0000 <main> -> 0x0008 <main>, paired by its name
            unchanged block 0x0000 -> 0x0008
          unchanged function 0x0010 -> 0x0000, paired by its fingerprint
            unchanged block 0x0010 -> 0x0000

          old functions: 2 = 2 unchanged + 0 edited + 0 removed + 0 ambiguous
          new functions: 2 = 2 unchanged + 0 edited + 0 added + 0 ambiguous
          Nothing changed.

          """,
      }
    },
  )
}

test "changes are listed, and exit with 1" with scenarios {
  before = "function main/ret/function .f/set r0, 1/ret/function gone/mov r0, r1/ret"
  after = "data table 1/function main/ret/function .f/set r0, 2/ret"
  with_builds(before, after, () => {
    expect run_command("compare old new") == CommandResult {
      exit_code: 1,
      stdout: """
        edited function 0x0008 -> 0x0009, paired by its shape
          edited block 0x0008 -> 0x0009
            - 0x0008  set r0, 1
            + 0x0009  set r0, 2
              0x0011  ret
        removed function 0x0018 <gone>
        added data 0x0000 <table>

        old functions: 3 = 1 unchanged + 1 edited + 1 removed + 0 ambiguous
        new functions: 2 = 1 unchanged + 1 edited + 0 added + 0 ambiguous
        old data: 0 = 0 unchanged + 0 edited + 0 removed + 0 ambiguous
        new data: 1 = 0 unchanged + 0 edited + 1 added + 0 ambiguous
        The builds differ.

        """,
    }
  })
}

test "a file that can't be compared exits with 2" with scenarios {
  with_builds("function main/ret", "function main/nop", () => {
    expect run_command("compare old lost") == refusal("lost: no such file or folder")
    expect run_command("compare text old")
      == refusal("text isn't a valid executable: it doesn't begin with WCB1")
    expect run_command("compare old new") == refusal(
      "new isn't a valid executable: the code at 0x0000 runs off the end of its function"
    )
    expect run_command("compare old").exit_code == 2
  })
}

test "twins are listed as ambiguous, and only count as a change if one of them changed"
    with scenarios {
  twins = "function main/ret/function .a/set r0, 1/ret/function .b/set r0, 1/ret"
  (constant, outcome, exit_code, ending) = each(
    ("1", "all identical", 0, "Nothing changed."),
    ("2", "with a change among them", 1, "The builds differ."),
  )
  with_builds(twins, twins.replace_first("r0, 1", "r0, {constant}"), () => {
    expect run_command("compare old new") == CommandResult {
      exit_code,
      stdout: """
        ambiguous function candidates, {outcome}
          old 0x0008
          old 0x0018
          new 0x0008
          new 0x0018

        old functions: 3 = 1 unchanged + 0 edited + 0 removed + 2 ambiguous
        new functions: 3 = 1 unchanged + 0 edited + 0 added + 2 ambiguous
        {ending}

        """,
    }
  })
}

const old_example: [u8] = embed "../examples/old.s"
const new_example: [u8] = embed "../examples/new.s"
const example_report: [u8] = embed "../examples/report.txt"

test "the example in the README" with scenarios {
  old_file = assembler.assemble(old_example.utf8_lossy())
  new_file = assembler.assemble(new_example.utf8_lossy())
  with_files([("old", old_file), ("new", new_file)], () => {
    expect run_command("compare old new")
      == CommandResult { exit_code: 1, stdout: example_report.utf8_lossy() }
  })
}
