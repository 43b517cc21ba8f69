// Code that never runs can be moved, but its constants can't trade places unnoticed.
import random { Rng }
import ./outcomes { outcomes }
import ./programs { Program, lay_out }
import ./samples { changes }

test "constants that trade places in code that never runs are an edit" {
  dead = each(
    "addi r0, r0, A/muli r0, r0, 3/addi r0, r0, B/ret",
    "addi r8, r8, A/addi r9, r10, B/ret",
    "beq r0, r1, a/set r0, A/ret/a:/set r0, B/ret",
    "a:/addi r0, r0, A/addi r0, r0, B/blt r0, r1, a/ret",
  )
  (before, after) =
    (dead.replace("A", "1").replace("B", "2"), dead.replace("A", "2").replace("B", "1"))
  expect changes("function main/ret/{before}", "function main/ret/{after}") == ["edited main|main"]
}

// One piece of code that nothing leads to. It's full of lookalikes, and may begin with a loop.
fn with_dead_code(edit rng: Rng) -> Program {
  count = rng.between(1, 6)
  var blocks: List<programs.Block> = [programs.Block { lines: [], ending: :returns }]
  for number in 1..=count {
    lines = List.filled_by(rng.between(2, 4), at => programs.Line {
      text: if rng.chance(0.8) { "addi %0, %1, #" } else { "set r0, #" },
      constant: i32(10 * number + at),
    })

    ending: programs.Ending = if number == count {
      :returns
    } else {
      :forks(true, if number == 1 { "r0, r1" } else { "%0, %1" }, number + 1, rng.between(1, count))
    }

    blocks.push(programs.Block { lines, ending })
  }

  Program { functions: [programs.Function { is_named: false, blocks }], variables: [] }
}

test "in code that never runs, moving is no edit, but trading two constants is" (seed: u32) {
  var rng = random.new(seed)
  var program = with_dead_code(edit rng)
  before = lay_out(edit rng, program)
  expect outcomes(before, lay_out(edit rng, program)).map(each => each.verdict) == [:unchanged]

  edit blocks = program.functions[0].blocks
  (one, other) = (rng.between(1, blocks.size - 1), rng.between(1, blocks.size - 1))
  (first, second) = (rng.below(blocks[one].lines.size), rng.below(blocks[other].lines.size))
  if (one, first) == (other, second) { return }
  constant = blocks[one].lines[first].constant
  blocks[one].lines[first].constant = blocks[other].lines[second].constant
  blocks[other].lines[second].constant = constant
  expect outcomes(before, lay_out(edit rng, program)).map(each => each.verdict) == [:edited]
}
