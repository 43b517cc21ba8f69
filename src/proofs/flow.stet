// What follows from `is_faithful` for whole runs, by induction on their length.
part of flow

// No run of a function leaves its code, or does anything that isn't in one of its blocks.
pub proof fn no_run_escapes(code: [Instruction], order: [u32], blocks: [Block], tests: [Bool]) {
  require is_faithful(code, order, blocks)

  claim does_nothing(code, control.position_after(code, tests))
    or order.any(at => at == control.position_after(code, tests) and at < code.size)

  stays_on_course(code, order, blocks, tests)
  at = control.position_after(code, tests)
  prove every to in order {
    if slides(code, at, to) and at != to { does_nothing(code, at) }
  } by {
    control.slides_on(code, at, to)
  }
}

spec fn is_on_course(code: [Instruction], order: [u32], blocks: [Block], at: Int) -> Bool {
  any block in blocks {
    any step in block.start..block.end { order.get(step) is some(to) and slides(code, at, to) }
  }
}

proof fn stays_on_course(code: [Instruction], order: [u32], blocks: [Block], tests: [Bool]) {
  require is_faithful(code, order, blocks)

  claim is_on_course(code, order, blocks, control.position_after(code, tests))

  if tests.last() is some(holds) {
    stays_on_course(code, order, blocks, tests[..tests.size - 1])
    at = control.position_after(code, tests[..tests.size - 1])
    if not is_return(code, at) {
      prove every block in blocks {
        every step in block.start..block.end {
          if slides(code, at, order[step]) {
            is_on_course(code, order, blocks, control.next(code, at, holds))
          }
        }
      } by {
        one_step(code, order, blocks, block, step, at, holds)
      }
    }
  } else {
    enters_block(code, order, blocks, 0, 0)
  }
}

proof fn enters_block(code: [Instruction], order: [u32], blocks: [Block], at: Int, number: Int) {
  require is_faithful(code, order, blocks)
  require slides_to_block(code, at, number, blocks.map(block => order.get(block.start) else 0))

  claim is_on_course(code, order, blocks, at)

  prove slides(code, at, order[blocks[number].start])
}

proof fn one_step(
  code: [Instruction],
  order: [u32],
  blocks: [Block],
  block: Block,
  step: Int,
  at: Int,
  holds: Bool,
) {
  require is_faithful(code, order, blocks), blocks.has(block), block.start <= step < block.end
  require slides(code, at, order[step]), not is_return(code, at)

  claim is_on_course(code, order, blocks, control.next(code, at, holds))

  to = control.next(code, at, holds)
  if at != order[step] {
    control.slides_on(code, at, order[step])
    prove slides(code, to, order[step])
  } else if step + 1 < block.end {
    prove slides(code, to, order[step + 1])
  } else {
    match block.exit {
      :stops => {}
      :goes(next) => enters_block(code, order, blocks, to, next)
      :forks(then, otherwise) =>
        enters_block(code, order, blocks, to, if holds { then } else { otherwise })
    }
  }
}
