// Rules 12 and 13 in NOTES.md: the order of two registers only matters where the instruction
// doesn't commute. body.tests tries that on normal forms.
import random { Rng }
import server/scenarios { CommandResult }
import ./judgment { judge }
import ./listing
import ./main { run_compare }
import ./programs { Program, lay_out, two_versions, with_swaps }
import ./report
import ./samples { compare_files }

test "swapping the registers of every instruction that commutes changes nothing" with scenarios {
  before = "function main/add r0, r1, r2/mul r3, r3, r0/call .f/beq r0, r4, a/bne r5, r0, a"
    + "/set r0, 1/a:/ret/function .f/and r0, r0, r1/or r2, r4, r3/xor r0, r2, r0/ret"
  after = "function main/add r0, r2, r1/mul r3, r0, r3/call .f/beq r4, r0, a/bne r0, r5, a"
    + "/set r0, 1/a:/ret/function .f/and r0, r1, r0/or r2, r3, r4/xor r0, r0, r2/ret"
  expect run_compare(before, after) == CommandResult {
    stdout: """
      old functions: 2 = 2 unchanged + 0 edited + 0 removed + 0 ambiguous
      new functions: 2 = 2 unchanged + 0 edited + 0 added + 0 ambiguous
      Nothing changed.

      """,
  }
}

test "the order of registers matters in an instruction that doesn't commute" with scenarios {
  before = "entry a/function a/sub r0, r1, r2/ret/function b/store r1, r2, 0/ret"
    + "/function c/blt r1, r2, x/set r0, 1/x:/ret/function d/bge r1, r2, y/set r0, 2/y:/ret"
  expect run_compare(before, before.replace("r1, r2", "r2, r1")) == CommandResult {
    exit_code: 1,
    stdout: """
      edited function 0x0000 <a> -> 0x0000 <a>, paired by its name
        edited block 0x0000 -> 0x0000
          - 0x0000  sub r0, r1, r2
          + 0x0000  sub r0, r2, r1
            0x0008  ret
      edited function 0x0010 <b> -> 0x0010 <b>, paired by its name
        edited block 0x0010 -> 0x0010
          - 0x0010  store r1, r2, 0
          + 0x0010  store r2, r1, 0
            0x0018  ret
      edited function 0x0020 <c> -> 0x0020 <c>, paired by its name
        edited block 0x0020 -> 0x0020
          - 0x0020  blt r1, r2, 0x0030
          + 0x0020  blt r2, r1, 0x0030
      edited function 0x0038 <d> -> 0x0038 <d>, paired by its name
        edited block 0x0038 -> 0x0038
          - 0x0038  bge r1, r2, 0x0048
          + 0x0038  bge r2, r1, 0x0048

      old functions: 4 = 0 unchanged + 4 edited + 0 removed + 0 ambiguous
      new functions: 4 = 0 unchanged + 4 edited + 0 added + 0 ambiguous
      The builds differ.

      """,
  }
}

test "beside a real edit, a swapped instruction is unmarked, as the new build has it"
    with scenarios {
  before = "entry tax/function tax/add r0, r1, r2/muli r3, r0, 19/xor r0, r3, r0/ret"
  after = "entry tax/function tax/add r0, r2, r1/muli r3, r0, 20/xor r0, r0, r3/ret"
  expect run_compare(before, after) == CommandResult {
    exit_code: 1,
    stdout: """
      edited function 0x0000 <tax> -> 0x0000 <tax>, paired by its name
        edited block 0x0000 -> 0x0000
            0x0000  add r0, r2, r1
          - 0x0008  muli r3, r0, 19
          + 0x0008  muli r3, r0, 20
            0x0010  xor r0, r0, r3
            0x0018  ret

      old functions: 1 = 0 unchanged + 1 edited + 0 removed + 0 ambiguous
      new functions: 1 = 0 unchanged + 1 edited + 0 added + 0 ambiguous
      The builds differ.

      """,
  }
}

test "a swap doesn't hide another register, target or operation" with scenarios {
  before = "entry a/function a/add r0, r2, r1/ret/function b/mul r0, r1, r2/ret"
    + "/function c/and r0, r1, r2/ret"
  after = "entry a/function a/add r0, r1, r3/ret/function b/mul r1, r0, r2/ret"
    + "/function c/or r0, r2, r1/ret"
  expect run_compare(before, after) == CommandResult {
    exit_code: 1,
    stdout: """
      edited function 0x0000 <a> -> 0x0000 <a>, paired by its name
        edited block 0x0000 -> 0x0000
          - 0x0000  add r0, r2, r1
          + 0x0000  add r0, r1, r3
            0x0008  ret
      edited function 0x0010 <b> -> 0x0010 <b>, paired by its name
        edited block 0x0010 -> 0x0010
          - 0x0010  mul r0, r1, r2
          + 0x0010  mul r1, r0, r2
            0x0018  ret
      edited function 0x0020 <c> -> 0x0020 <c>, paired by its name
        edited block 0x0020 -> 0x0020
          - 0x0020  and r0, r1, r2
          + 0x0020  or r0, r2, r1
            0x0028  ret

      old functions: 3 = 0 unchanged + 3 edited + 0 removed + 0 ambiguous
      new functions: 3 = 0 unchanged + 3 edited + 0 added + 0 ambiguous
      The builds differ.

      """,
  }
}

test "swaps don't count among twins, or in code that never runs" with scenarios {
  before = "function main/ret/mul r0, r1, r2/function .a/add r0, r1, r2/ret"
    + "/function .b/add r0, r2, r1/ret"
  after = "function main/ret/mul r0, r2, r1/function .a/add r0, r1, r2/ret"
    + "/function .b/add r0, r1, r2/ret"
  expect run_compare(before, after) == CommandResult {
    stdout: """
      ambiguous function candidates, all identical
        old 0x0010
        old 0x0020
        new 0x0010
        new 0x0020

      old functions: 3 = 1 unchanged + 0 edited + 0 removed + 2 ambiguous
      new functions: 3 = 1 unchanged + 0 edited + 0 added + 2 ambiguous
      Nothing changed.

      """,
  }
}

test "a line that expects a swap matches nothing, and is shown without its comment" with scenarios {
  before = "function main/add r0, r0, r1/call tax/ret/function tax/muli r0, r0, 19/ret"
  after = "function main/add r0, r1, r0/call tax/ret/function tax/muli r0, r0, 20/ret"
  meant = "edited tax ; the new rate\nedited  main;the rounding\n"
  expect run_compare(before, after, meant) == CommandResult {
    exit_code: 1,
    stdout: """
      line 1 allows: edited function 0x0018 <tax> -> 0x0018 <tax>, paired by its name
        edited block 0x0018 -> 0x0018
          - 0x0018  muli r0, r0, 19
          + 0x0018  muli r0, r0, 20
            0x0020  ret
      line 2 matched nothing: edited main

      old functions: 2 = 1 unchanged + 1 edited + 0 removed + 0 ambiguous
      new functions: 2 = 1 unchanged + 1 edited + 0 added + 0 ambiguous
      changes: 1 = 1 allowed + 0 unexpected
      The builds aren't as expected.

      """,
  }
}

// Makes sums far commoner, and some of them read registers that nothing has written.
fn with_more_sums(take program: Program) -> Program {
  for edit function in program.functions {
    for edit block in function.blocks {
      for edit line in block.lines {
        if line.text.starts_with("addi") and line.constant == 0 {
          line.text = line.text.replace("addi", "add").replace("#", "%2")
        }

        line.text = line.text.replace("sub", "mul")
      }
    }
  }

  program
}

// The report with --all, with the words of each instruction that commutes in a fixed order.
fn report_without_order(before: [u8], after: [u8]) -> List<Text> {
  found = compare_files(before, after)
  text = report.write(judge(found), true)
  text.lines().map(line => {
    var words = line.words().map(word => "{word.trim_suffix(",")}")
    if words.any(word => word is "add" | "mul" | "and" | "or" | "xor")
        and line.starts_with("    ") {
      words[words.size - 2..].sort()
    } else if words.any(word => word is "beq" | "bne") {
      words[words.size - 3..words.size - 1].sort()
    }

    words.join(" ")
  })
}

test "swaps change nothing in a report but how those instructions are printed" (seed: u32) {
  var rng = random.new(seed)
  (before, after) = two_versions(edit rng)
  old_file = lay_out(edit rng, with_more_sums(before)).file
  new_file = lay_out(edit rng, with_more_sums(after)).file
  expect report_without_order(with_swaps(edit rng, old_file), with_swaps(edit rng, new_file))
    == report_without_order(old_file, new_file)
}

// A loop of sums and differences, so that variables are often read before they're written.
fn loop_of_sums(edit rng: Rng) -> Program {
  lines = List.filled_by(rng.between(2, 8), _ => {
    op = ["add", "add", "mul", "sub"][rng.below(4)]
    target = if rng.chance(0.5) { "r0" } else { "%{rng.below(3)}" }
    programs.Line { text: "{op} {target}, %{rng.below(3)}, %{rng.below(3)}" }
  })

  blocks: List<programs.Block> = [
    programs.Block { lines: [programs.Line { text: "set r6, 0" }], ending: :goes(1) },
    programs.Block { lines, ending: :forks(false, "%0, %1", 1, 2) },
    programs.Block { lines: [], ending: :returns },
  ]

  Program { functions: [programs.Function { is_named: true, blocks }], variables: [] }
}

test "among swaps, a new read that renumbers the variables is the only step marked" (seed: u32) {
  var rng = random.new(seed)
  var program = loop_of_sums(edit rng)
  before = lay_out(edit rng, program)
  program.functions[0].blocks[0].lines.push(programs.Line { text: "store %{rng.below(3)}, r6, 0" })
  found = compare_files(before.file, lay_out(edit rng, program).file)
  text = listing.of_pair(found, 0, 1, false)
  marked = text.lines().filter(line => line.starts_with("    -") or line.starts_with("    +"))
  expect marked is [line] and line.contains("store")
  expect text.count("edited block") == 1
}
