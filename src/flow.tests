import ./samples { code_of }

// Each block's operations and exit.
fn outline(lines: Str) -> List<(List<Op>, Exit)> {
  code = code_of(lines)
  flow = follow(code)
  flow.blocks.map(block => {
    (flow.order[block.start..block.end].map(at => positive(code[at].op)), block.exit)
  })
}

test "a diamond has the same blocks however it's laid out" {
  lines = each(
    "beq r0, r1, t/mov r0, r2/jump end/t:/set r0, 1/end:/ret",
    "bne r0, r1, e/set r0, 1/jump end/e:/mov r0, r2/end:/ret",
    "jump top/end:/ret/t:/nop/set r0, 1/jump end/top:/beq r0, r1, t/mov r0, r2/nop/jump end/nop",
  )
  expect outline(lines)
    == [([:beq], :forks(1, 2)), ([:set], :goes(3)), ([:mov], :goes(3)), ([:ret], :stops)]
}

test "a block that was cut in two by a jump is still one block" {
  expect outline("set r0, 1/jump b/c:/ret/b:/mov r1, r0/jump c") == [([:set, :mov, :ret], :stops)]
}

test "a loop may go back to the entry" {
  expect outline("a:/addi r0, r0, 1/bge r0, r1, a/ret")
    == [([:addi, :blt], :forks(1, 0)), ([:ret], :stops)]
}

test "an endless loop of jumps is one block" {
  lines = each("a:/jump a", "nop/a:/nop/jump b/b:/jump a", "jump c/a:/nop/c:/nop/jump a")
  expect outline(lines) == [([:jump], :goes(0))]
}

test "code that never runs is set aside, without its padding" {
  expect follow(code_of("ret/nop/a:/set r0, 1/jump a")).unreachable == [2]
}

test "control can't leave a function except by returning" {
  expect outline("nop") fails Flaw { at: 0, problem: :runs_off_end }
  expect outline("set r0, 1/nop") fails Flaw { at: 0, problem: :runs_off_end }
  expect outline("a:/nop/beq r0, r1, a") fails Flaw { at: 1, problem: :runs_off_end }
  expect outline("ret/jump a/a:") fails Flaw { at: 1, problem: :jumps_out }
  expect follow([Instruction { op: :jump, value: -1 }]) fails Flaw { at: 0, problem: :jumps_out }
}
