// What follows from `is_faithful` for whole runs, by induction on their length.
part of flow

// No run of a function leaves its code, or does anything that isn't in one of its blocks.
pub proof fn no_run_escapes(code: [Instruction], order: [u32], blocks: [Block], tests: [Bool]) {
  require is_faithful(code, order, blocks)

  claim does_nothing(code, control.position_after(code, tests))
    or order.any(at => at == control.position_after(code, tests) and at < code.size)

  stays_on_course(code, order, blocks, tests)
}

spec fn is_on_course(code: [Instruction], order: [u32], blocks: [Block], at: Int) -> Bool {
  any block in blocks {
    any step in block.start..block.end { order.get(step) is some(to) and slides(code, at, to) }
  }
}

proof fn stays_on_course(code: [Instruction], order: [u32], blocks: [Block], tests: [Bool]) {
  require is_faithful(code, order, blocks)

  claim is_on_course(code, order, blocks, control.position_after(code, tests))

  // One more instruction either slides on toward the same step, or follows an edge to the next.
  if tests.size > 0 {
    stays_on_course(code, order, blocks, tests[..tests.size - 1])
  }
}
