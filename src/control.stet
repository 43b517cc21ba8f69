// How control moves through a function on the machine itself, for claims to compare the normal form
// with. It's written from README.md, and shares no code with what it judges.

import ./machine { Instruction }

pub spec fn does_nothing(code: [Instruction], at: Int) -> Bool {
  code.get(at) is some(instruction) and instruction.op is :nop | :jump
}

pub spec fn is_branch(code: [Instruction], at: Int) -> Bool {
  code.get(at) is some(instruction) and instruction.op is :beq | :bne | :blt | :bge
}

pub spec fn is_return(code: [Instruction], at: Int) -> Bool {
  code.get(at) is some(instruction) and instruction.op is :ret
}

// The position after an instruction that doesn't return. `holds` is whether a = b, for beq and bne,
// or whether a < b, for blt and bge.
pub spec fn next(code: [Instruction], at: Int, holds: Bool) -> Int {
  instruction = code.get(at) else return at
  is_taken = match instruction.op {
    :jump => true
    :beq | :blt => holds
    :bne | :bge => not holds
    else => false
  }

  if is_taken { at + instruction.value } else { at + 1 }
}

// Where a call is after as many instructions as there are tests, if they turn out like that. Once
// it gets to a return, it stays there.
pub spec fn position_after(code: [Instruction], tests: [Bool]) -> Int {
  holds = tests.last() else return 0
  at = position_after(code, tests[..tests.size - 1])
  if is_return(code, at) { at } else { next(code, at, holds) }
}

// A number of instructions, with no limit.
spec data Count { value: Int }

// Where control is after it has passed at most this many nops and jumps.
spec fn skip(code: [Instruction], at: Int, count: Int) -> Int {
  decreases count

  if count > 0 and does_nothing(code, at) {
    skip(code, next(code, at, true), count - 1)
  } else {
    at
  }
}

// Whether control gets from one position to the other through nops and jumps alone.
pub spec fn slides(code: [Instruction], from: Int, to: Int) -> Bool {
  opaque
  any count: Count { count.value >= 0 and skip(code, from, count.value) == to }
}

proof fn slides_by(code: [Instruction], from: Int, count: Count) {
  require count.value >= 0

  claim slides(code, from, skip(code, from, count.value))
}

pub proof fn slides_to_itself(code: [Instruction], at: Int) { claim slides(code, at, at) }

pub proof fn slides_back(code: [Instruction], from: Int, to: Int) {
  require does_nothing(code, from), slides(code, next(code, from, true), to)

  claim slides(code, from, to)

  prove every count: Count {
    if count.value >= 0 and skip(code, next(code, from, true), count.value) == to {
      slides(code, from, to)
    }
  } by {
    slides_by(code, from, Count { value: count.value + 1 })
  }
}
