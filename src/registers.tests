import ./samples { code_of }

fn named(lines: Str) -> List<Operands> {
  code = code_of(lines)
  name_variables(code, flow.follow(code))
}

test "private registers are numbered as they appear, and shared ones are kept" {
  expect named("set r20, 1/set r9, 2/sub r7, r9, r20/ret")
    == [[8, 0, 0], [9, 0, 0], [7, 9, 8], [0, 0, 0]]
}

test "reusing a register is the same as taking a new one" {
  expect named("set r8, 1/addi r8, r8, 2/mov r0, r8/ret")
    == named("set r8, 1/addi r9, r8, 2/mov r0, r9/ret")
}

test "reading another value is a difference" {
  expect named("set r8, 1/set r9, 2/sub r0, r8, r9/ret")
    != named("set r8, 1/set r9, 2/sub r0, r9, r8/ret")
  expect named("sub r0, r0, r1/ret") != named("sub r0, r1, r0/ret")
}

test "writes that reach the same read are one variable" {
  expect named("set r9, 1/beq r0, r1, a/set r9, 2/a:/mov r0, r9/ret")
    == [[8, 0, 0], [0, 1, 0], [0, 8, 0], [0, 0, 0], [8, 0, 0]]
}

test "a value is followed around a loop, through blocks that don't mention it" {
  expect named("a:/mov r0, r9/beq r0, r1, b/set r9, 2/blt r0, r1, a/b:/ret")
    != named("a:/mov r0, r9/beq r0, r1, b/set r10, 2/blt r0, r1, a/b:/ret")
}
