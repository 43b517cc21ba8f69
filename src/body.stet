// A function's normal form, which is all that's left of it once its layout, its addresses and its
// choice of registers are taken out.

import ./executable { Symbol }
import ./flow { Block, Flaw }
import ./machine { Instruction, Op, first_private, instruction_size }
import ./registers { Operands }

// `value` is a constant, or the offset into the data whose address is taken, or else 0.
pub data Step { op: Op, operands: Operands, value: i32 }

// A step that calls a symbol or takes its address, and that symbol's position in its build.
pub data Reference { step: u32, symbol: u32 }

pub data Body {
  steps: List<Step>,
  blocks: List<Block>,  // Code that never runs is one more block at the end, which none leads to.
  references: List<Reference>,
  origins: List<u32>,     // each step's position in the function's code
  reachable_count: Size,  // The steps after these never run.
}

// Whether two bodies are equal apart from which symbols they refer to.
pub fn Body.has_same_code(self, other: Body) -> Bool {
  @steps == other.steps and @blocks == other.blocks
}

// The same, apart from their constants too.
pub fn Body.has_same_shape(self, other: Body) -> Bool {
  @blocks == other.blocks
    and @steps.size == other.steps.size
    and every at, step in @steps { step == Step { ..other.steps[at], value: step.value } }
}

pub fn Body.steps_of(self, block: Size) -> [Step] {
  @steps[@blocks[block].start..@blocks[block].end]
}

pub fn Body.can_run(self, step: Size) -> Bool { step < @reachable_count }

pub fn normalize(function: Symbol, symbols: [Symbol]) -> Body fails Flaw {
  code = decode_all(function.bytes)
  var course = flow.follow(code)
  operands = registers.name_variables(code, course)
  var steps = List<Step>(), references = List<Reference>()
  steps.reserve_exact(course.order.size + course.unreachable.size)
  for number, at in course.order {
    var step = step_for(code[at], operands[number])
    if referent(code[at], function.address, at, symbols) is some((symbol, offset)) {
      references.push(Reference { step: u32(number), symbol: u32(symbol) })
      step.value = offset
    }

    steps.push(step)
  }

  reachable_count = steps.size
  var body = Body {
    steps,
    blocks: take course.blocks,
    references,
    origins: take course.order,
    reachable_count,
  }

  if not course.unreachable.is_empty() { body.add_unreachable(code, course.unreachable) }
  body
}

fn decode_all(bytes: [u8]) -> List<Instruction> {
  List.filled_by(bytes.size / instruction_size, at => {
    word = bytes.load_le64(at * instruction_size)
    machine.decode(word) else fail Flaw { at, problem: :bad_instruction }
  })
}

fn step_for(instruction: Instruction, operands: Operands) -> Step {
  // A constant is kept whole, even if it looks like an address.
  claim if instruction.op.value is :constant {
    result.op == instruction.op and result.value == instruction.value
  }

  // No distance or address is kept.
  claim if instruction.op.value is not :constant { result.value == 0 }

  value = if instruction.op.value is :constant { instruction.value } else { 0 }
  Step { op: flow.positive(instruction.op), operands, value }
}

// Returns the symbol that the instruction refers to, and the offset into it.
fn referent(instruction: Instruction, start: Int, at: Size, symbols: [Symbol]) -> (Size, i32)? {
  match instruction.op.value {
    :call_distance => {
      address = start + at * instruction_size + instruction.value
      (executable.function_at(symbols, address) else fail Flaw { at, problem: :bad_call }, 0)
    }
    :address => {
      symbol = executable.symbol_around(symbols, instruction.value)
        else fail Flaw { at, problem: :bad_address }
      offset = i32(instruction.value - symbols[symbol].address)
      if symbols[symbol].kind is :function and offset != 0 {
        fail Flaw { at, problem: :bad_address }
      }

      (symbol, offset)
    }
    :unused | :constant | :jump_distance => none
  }
}

// Code that never runs has no order that would survive a move, so it's sorted.
fn Body.add_unreachable(edit self, code: [Instruction], positions: [u32]) {
  var found = positions.map(at => {
    operands: Operands = [u32(code[at].registers[0]), code[at].registers[1], code[at].registers[2]]
    (step_for(code[at], operands).without_variables(), at)
  })

  found.sort_by(((step, _)) => {
    (Int(step.op), step.operands[0], step.operands[1], step.operands[2], step.value)
  })

  start = u32(@steps.size)
  for (step, at) in found {
    @steps.push(step)
    @origins.push(at)
  }

  @blocks.push(Block { start, end: u32(@steps.size), exit: :stops })
}

// An edit renumbers all the variables after it, so this is what's left to recognize a step by.
pub fn Step.without_variables(self) -> Step {
  [a, b, c] = @operands
  Step { ..self, operands: [min(a, first_private), min(b, first_private), min(c, first_private)] }
}
