// Rules 5 and 15 in NOTES.md: a changed constant is always an edit, and is all that's marked.
import random { Rng }
import server/scenarios { CommandResult }
import ./listing
import ./main { run_compare }
import ./outcomes { outcomes }
import ./programs { lay_out, random_program }
import ./samples { compare_files }

test "of two similar loads, only the one whose offset changed is marked" with scenarios {
  before = "function main/addi r8, r0, 1/addi r9, r1, 2/load r10, r8, 0/load r11, r9, 0"
    + "/sub r0, r10, r11/ret"
  expect run_compare(before, before.replace("r8, 0", "r8, 4")) == CommandResult {
    exit_code: 1,
    stdout: """
      edited function 0x0000 <main> -> 0x0000 <main>, paired by its name
        edited block 0x0000 -> 0x0000
            0x0000  addi r8, r0, 1
            0x0008  addi r9, r1, 2
          - 0x0010  load r10, r8, 0
          + 0x0010  load r10, r8, 4
            0x0018  load r11, r9, 0
            0x0020  sub r0, r10, r11

      old functions: 1 = 0 unchanged + 1 edited + 0 removed + 0 ambiguous
      new functions: 1 = 0 unchanged + 1 edited + 0 added + 0 ambiguous
      The builds differ.

      """,
  }
}

test "a changed constant is always an edit, to that function alone" (seed: u32) {
  var rng = random.new(seed)
  var program = random_program(edit rng)
  edited = rng.below(program.functions.size)
  block = rng.below(program.functions[edited].blocks.size)
  if not program.functions[edited].blocks[block].lines.any(line => line.text.has('#')) {
    program.functions[edited].blocks[block].lines.push(programs.Line { text: "set r0, #" })
  }

  before = lay_out(edit rng, program)
  lines = program.functions[edited].blocks[block].lines
  at = rng.choice(List.filled_by(lines.size, n => n).filter(n => lines[n].text.has('#')))
    else panic("one was added")

  // It's either a number that other functions have, or a new one.
  constant = programs.with_bit_flipped(edit rng, lines[at].constant)
  is_new = not program.functions.any(function => {
    function.blocks.any(each => each.lines.any(line => line.constant == constant))
  })

  program.functions[edited].blocks[block].lines[at].constant = constant
  found = outcomes(before, lay_out(edit rng, program))
  expect found.any(outcome => outcome.verdict is :edited | :ambiguous_changed)
  expect not found.any(outcome => outcome.verdict is :added | :removed)
  if not is_new { return }
  for outcome in found {
    expect outcome.olds == outcome.news
    if outcome.news.has(edited) {
      expect outcome.verdict is :edited | :ambiguous_changed
    } else {
      expect outcome.verdict is not :edited
    }
  }
}

// The blocks that a run can get to.
fn live_blocks(function: programs.Function) -> List<Size> {
  var found = List<Size>(), pending: List<Size> = [0]
  while pending.pop() is some(block) {
    if found.has(block) { continue }
    found.push(block)
    match function.blocks[block].ending {
      :returns => {}
      :goes(next) => pending.push(next)
      :forks(_, _, then, otherwise) => pending.extend([then, otherwise])
    }
  }

  found
}

// A step that's like the next few, and reads what they write.
fn similar_line(edit rng: Rng) -> programs.Line {
  op = ["load", "load", "addi"][rng.below(3)]
  programs.Line { text: "{op} %{rng.below(3)}, %{rng.below(3)}, #", constant: i32(rng.below(2)) }
}

test "one changed constant in code that can run is all that its listing marks" (seed: u32) {
  var rng = random.new(seed)
  var program = random_program(edit rng)
  for edit function in program.functions { function.is_named = true }
  block = rng.choice(live_blocks(program.functions[0])) else panic("the first block is live")
  at = rng.below(program.functions[0].blocks[block].lines.size + 1)
  count = rng.between(1, 5)
  for _ in 0..count {
    program.functions[0].blocks[block].lines.insert(at, similar_line(edit rng))
  }

  before = lay_out(edit rng, program)

  edit line = program.functions[0].blocks[block].lines[at + rng.below(count)]
  (was, now) = (line.constant, programs.with_bit_flipped(edit rng, line.constant))
  line.constant = now
  after = lay_out(edit rng, program)
  found = compare_files(before.file, after.file)
  text = listing.of_pair(found, found.roots.before, found.roots.after, false)
  marked = text.lines().filter(each => each.starts_with("    -") or each.starts_with("    +"))
  expect marked.map(each => "{Char(each[4])}{each.cut_last(',').1 else ""}")
    == ["- {was}", "+ {now}"]
  expect text.count("edited block") == 1 and not text.contains("now starts")
}
