// These tests run the real main on a simulated machine, to try its commands and exit codes. The
// tests of each rule are in a file for its subject, and share the helpers here.
import codec
import server/scenarios { CommandResult, run_command }
import ./samples { file_of }

pub fn with_files(files: [(Str, [u8])], scene: fn()) {
  scenarios.run(main, autostart: false, files: files, scene)
}

// Runs `compare` on two builds, which are written as `file_of` takes them. If there's a `meant`,
// it's the text of the file for --expect.
pub fn run_compare(
  before: Str,
  after: Str,
  meant: Str? = none,
  lists_all: Bool = false,
) -> CommandResult {
  (old_file, new_file) = (file_of(before), file_of(after))
  var files: List<(Str, [u8])> = [("old", old_file), ("new", new_file)]
  var command = "compare old new"
  if lists_all { command.add(" --all") }
  if meant is some(text) {
    files.push(("meant", text))
    command.add(" --expect meant")
  }

  var outcome = CommandResult {}
  with_files(files, () => outcome = run_command(command))
  outcome
}

pub fn refusal(message: Str) -> CommandResult {
  CommandResult { exit_code: 2, stderr: "builddiff: {message}\n" }
}

test "assemble prints an executable, or says what's wrong" with scenarios {
  with_files([("good.s", "entry f\nfunction f\nret"), ("bad.s", "entry f\nret")], () => {
    expect run_command("assemble good.s").stdout.starts_with("WCB1")
    expect run_command("assemble bad.s") == refusal("bad.s: line 2: this isn't inside a function")
    expect run_command("assemble lost.s") == refusal("lost.s: no such file or folder")
    expect run_command("--help").stdout.contains("usage")
  })
}

test "assemble leaves out comments and dotted names, and adds an offset to an address"
    with scenarios {
  source =
    "entry main\nfunction main\n  addr r1, .pair+1 ; its second byte\n  ret\ndata .pair 7 9\n"
  header = "57434231 00000000 02000000 12000000"
  symbols = "00000000 10000000 00 0400 6d61696e 10000000 02000000 01 0000"
  image = "11010000 11000000 01000000 00000000 0709"
  with_files([("main.s", source)], () => {
    assembled = run_command("assemble main.s")
    expect assembled.exit_code == 0
    expect codec.hex(assembled.stdout) == "{header}{symbols}{image}".replace(" ", "")
  })
}

test "builds that only differ in layout exit with 0" with scenarios {
  before = "function main/call .f/ret/function .f/ret"
  after = "function .f/ret/function main/call .f/ret"
  expect run_compare(before, after, lists_all: true) == CommandResult {
    stdout: """
      unchanged function 0x0000 <main> -> 0x0008 <main>, paired by its name
        unchanged block 0x0000 -> 0x0008
      unchanged function 0x0010 -> 0x0000, paired by its fingerprint
        unchanged block 0x0010 -> 0x0000

      old functions: 2 = 2 unchanged + 0 edited + 0 removed + 0 ambiguous
      new functions: 2 = 2 unchanged + 0 edited + 0 added + 0 ambiguous
      Nothing changed.

      """,
  }
}

test "changes are listed, and exit with 1" with scenarios {
  before = "function main/ret/function .f/set r0, 1/ret/function gone/mov r0, r1/ret"
  after = "data table 1/function main/ret/function .f/set r0, 2/ret"
  expect run_compare(before, after) == CommandResult {
    exit_code: 1,
    stdout: """
      edited function 0x0008 -> 0x0009, paired by its shape
        edited block 0x0008 -> 0x0009
          - 0x0008  set r0, 1
          + 0x0009  set r0, 2
            0x0011  ret
      removed function 0x0018 <gone>
      added data 0x0000 <table>

      old functions: 3 = 1 unchanged + 1 edited + 1 removed + 0 ambiguous
      new functions: 2 = 1 unchanged + 1 edited + 0 added + 0 ambiguous
      old data: 0 = 0 unchanged + 0 edited + 0 removed + 0 ambiguous
      new data: 1 = 0 unchanged + 0 edited + 1 added + 0 ambiguous
      The builds differ.

      """,
  }
}

test "a file that can't be compared exits with 2" with scenarios {
  (old_file, new_file) = (file_of("function main/ret"), file_of("function main/nop"))
  with_files([("old", old_file), ("new", new_file), ("text", "hello")], () => {
    expect run_command("compare old lost") == refusal("lost: no such file or folder")
    expect run_command("compare text old")
      == refusal("text isn't a valid executable: it doesn't begin with WCB1")
    expect run_command("compare old new") == refusal(
      "new isn't a valid executable: the code at 0x0000 runs off the end of its function"
    )
    expect run_command("compare old").exit_code == 2
  })
}

test "a build whose code runs off the end of a function exits with 2" with scenarios {
  before = "function main/set r0, 1/ret"
  after = "function main/set r0, 1"
  expect run_compare(before, after)
    == refusal("new isn't a valid executable: the code at 0x0000 runs off the end of its function")
}

const old_example: [u8] = embed "../examples/old.s"
const new_example: [u8] = embed "../examples/new.s"
const example_meant: [u8] = embed "../examples/meant.txt"
const readme: [u8] = embed "../README.md"
const example_report: [u8] = embed "../examples/report.txt"

// As README.md shows it, with each line indented.
fn as_sample(lines: [Str]) -> Text {
  "\n\n" + lines.map(line => if line.is_empty() { "\n" } else { "    {line}\n" }).join("") + "\n"
}

test "the example in the README" with scenarios {
  old_file = assembler.assemble(old_example.utf8_lossy())
  new_file = assembler.assemble(new_example.utf8_lossy())
  with_files([("old", old_file), ("new", new_file), ("meant", example_meant)], () => {
    report_text = example_report.utf8_lossy()
    expect run_command("compare old new") == CommandResult { exit_code: 1, stdout: report_text }
    expect readme.contains(as_sample(report_text.lines()))

    checked = run_command("compare old new --expect meant").stdout
    expect readme.contains(as_sample(checked.lines().filter(line => not line.starts_with(" "))))
  })
}
