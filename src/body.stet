// A function's normal form, which is all that's left of it once its layout, its addresses, its
// choice of registers and the order of operands that commute are taken out.

import graph { Graph }
import ./control
import ./dead_code
import ./executable { Symbol }
import ./flow { Block, Flaw }
import ./machine { Instruction, Op, first_private, instruction_size }
import ./registers { Operands }

// `value` is a constant, or the offset into the data whose address is taken, or else 0.
pub data Step { op: Op, operands: Operands, value: i32 }

// A step that calls a symbol or takes its address, and that symbol's position in its build.
pub data Reference { step: u32, symbol: u32 }

pub data Body {
  steps: List<Step>,
  blocks: List<Block>,  // Code that never runs is one more block at the end, which none leads to.
  references: List<Reference>,
  origins: List<u32>,     // each step's position in the function's code
  swapped: List<u32>,     // the steps that can run whose operands aren't in the instruction's order
  reachable_count: Size,  // The steps after these never run.
}

// Whether two bodies are equal apart from which symbols they refer to.
pub fn Body.has_same_code(self, other: Body) -> Bool {
  @steps == other.steps and @blocks == other.blocks
}

// The same, apart from their constants too.
pub fn Body.has_same_shape(self, other: Body) -> Bool {
  @blocks == other.blocks
    and @steps.size == other.steps.size
    and every at, step in @steps { step == Step { ..other.steps[at], value: step.value } }
}

pub fn Body.steps_of(self, block: Size) -> [Step] {
  @steps[@blocks[block].start..@blocks[block].end]
}

pub fn Body.can_run(self, step: Size) -> Bool { step < @reachable_count }

// A step that can run has these variables in its instruction's a, b and c.
pub fn Body.operands_as_written(self, number: Size) -> Operands {
  step = @steps[number]
  is_swapped = @swapped.get(@swapped.partition_point(other => other < number)) == u32(number)
  if is_swapped { with_last_two_swapped(step.op, step.operands) } else { step.operands }
}

pub fn normalize(function: Symbol, symbols: [Symbol]) -> Body fails Flaw {
  claim if succeeds {
    result.is_form_of(code_in(function.bytes), function.address, symbols)
  }

  code = decode_all(function.bytes)
  var course = flow.follow(code)
  operands = registers.name_variables(code, course)
  var steps = List<Step>(), references = List<Reference>(), swapped = List<u32>()
  steps.reserve_exact(course.order.size + course.unreachable.size)
  for number, at in course.order {
    invariant steps.size == number
    invariant every done, step in steps { step.stands_for(code[course.order[done]]) }
    invariant are_references(references, steps, course.order, code, function.address, symbols)

    var step = step_for(code[at], operands[number])
    if step.operands != operands[number] { swapped.push(u32(number)) }
    if referent(code[at], function.address, at, symbols) is some((symbol, offset)) {
      references.push(Reference { step: u32(number), symbol: u32(symbol) })
      step.value = offset
    }

    steps.push(step)
  }

  reachable_count = steps.size
  var body = Body {
    steps,
    blocks: take course.blocks,
    references,
    origins: take course.order,
    swapped,
    reachable_count,
  }

  if not course.unreachable.is_empty() {
    body.add_unreachable(code, course.unreachable, flow.edges_among(code, course.unreachable))
  }

  body
}

fn decode_all(bytes: [u8]) -> List<Instruction> {
  claim if succeeds { result == code_in(bytes) }

  List.filled_by(bytes.size / instruction_size, at => {
    word = bytes.load_le64(at * instruction_size)
    machine.decode(word) else fail Flaw { at, problem: :bad_instruction }
  })
}

fn step_for(instruction: Instruction, operands: Operands) -> Step {
  // A constant is kept whole, even if it looks like an address.
  claim if instruction.op.value is :constant {
    result.op == instruction.op and result.value == instruction.value
  }

  // No distance or address is kept.
  claim if instruction.op.value is not :constant { result.value == 0 }

  value = if instruction.op.value is :constant { instruction.value } else { 0 }
  Step { op: flow.positive(instruction.op), operands: in_order(instruction.op, operands), value }
}

// Of two operands that commute, the lower comes first. That still holds without their variables.
fn in_order(op: Op, operands: Operands) -> Operands {
  is_backward = op.commutes and operands[op.registers - 2] > operands[op.registers - 1]
  if is_backward { with_last_two_swapped(op, operands) } else { operands }
}

fn with_last_two_swapped(op: Op, operands: Operands) -> Operands {
  [a, b, c] = operands
  if op.registers == 3 { [a, c, b] } else { [b, a, c] }
}

// Returns the symbol that the instruction refers to, and the offset into it.
fn referent(instruction: Instruction, start: Int, at: Size, symbols: [Symbol]) -> (Size, i32)? {
  match instruction.op.value {
    :call_distance => {
      address = start + at * instruction_size + instruction.value
      (executable.function_at(symbols, address) else fail Flaw { at, problem: :bad_call }, 0)
    }
    :address => {
      symbol = executable.symbol_around(symbols, instruction.value)
        else fail Flaw { at, problem: :bad_address }
      offset = i32(instruction.value - symbols[symbol].address)
      if symbols[symbol].kind is :function and offset != 0 {
        fail Flaw { at, problem: :bad_address }
      }

      (symbol, offset)
    }
    :unused | :constant | :jump_distance => none
  }
}

fn Body.add_unreachable(edit self, code: [Instruction], positions: [u32], edges: Graph) {
  proved require @steps.size == @origins.size

  claim @steps.size == @origins.size and @reachable_count == old @reachable_count
  claim (old @steps).is_prefix_of(@steps) and (old @origins).is_prefix_of(@origins)
  claim @references == old @references
  claim @blocks.size == old @blocks.size + 1 and (old @blocks).is_prefix_of(@blocks)
  claim @steps.size == old @steps.size + positions.size
  claim every at in positions { @origins.has(at) }
  claim every step in old @steps.size..@steps.size {
    code.get(@origins[step]) is some(instruction) and @steps[step].stands_for(instruction)
  }

  steps = positions.map(at => {
    operands: Operands = [u32(code[at].registers[0]), code[at].registers[1], code[at].registers[2]]
    step_for(code[at], operands).without_variables()
  })

  ranks = dead_code.ranks(steps, edges)
  var found =
    List.filled_by(steps.size, number => (steps[number], positions[number], ranks[number]))
  found.sort_by(((_, _, rank)) => rank)
  start = u32(@steps.size)
  for (step, at, _) in found {
    @steps.push(step)
    @origins.push(at)
  }

  @blocks.push(Block { start, end: u32(@steps.size), exit: :stops })
}

// An edit renumbers all the variables after it, so this is what's left to recognize a step by.
pub fn Step.without_variables(self) -> Step {
  [a, b, c] = @operands
  Step { ..self, operands: [min(a, first_private), min(b, first_private), min(c, first_private)] }
}

// Two lists of operands make the same step just when they're equal, or differ by a swap that's
// allowed. So no other order is ever ignored, and no register that's written trades places.
pub proof fn only_allowed_swaps_are_ignored(
  instruction: Instruction,
  one: Operands,
  other: Operands,
) {
  claim (step_for(instruction, one) == step_for(instruction, other))
    == (other == one or other == other_way_around(instruction.op, one))
}

// The terms that the claims use. They name the operations themselves, so that a slip in the table
// Op can't change both them and the code.

pub spec fn code_in(bytes: [u8]) -> [Instruction] {
  range_list(0, bytes.size / 8)
    .map(at => machine.decode(bytes.load_le64(at * 8)) else Instruction { op: :nop })
}

// Whether this body has all that matters of the code, which begins at the address `start`.
pub spec fn Body.is_form_of(self, code: [Instruction], start: Int, symbols: [Symbol]) -> Bool {
  live = @reachable_count
  live_blocks = @blocks.size - Int(live < @steps.size)
  live <= @steps.size == @origins.size
    and live_blocks >= 0
    and (every at in 0..code.size {
      control.does_nothing(code, at) or @origins.any(origin => origin == at)
    })
    and (every number, step in @steps {
      code.get(@origins[number]) is some(instruction) and step.stands_for(instruction)
    })
    and flow.is_faithful(code, @origins[..live], @blocks[..live_blocks])
    and are_references(@references, @steps[..live], @origins[..live], code, start, symbols)
}

// The other order that these operands may come in, or else the same one.
spec fn other_way_around(op: Op, operands: Operands) -> Operands {
  [a, b, c] = operands
  match op {
    :add | :mul | :bit_and | :bit_or | :bit_xor => [a, c, b]
    :beq | :bne => [b, a, c]
    else => operands
  }
}

// Whether the step has the instruction's operation, its constant and its shared registers.
spec fn Step.stands_for(self, instruction: Instruction) -> Bool {
  keeps_registers = registers.keeps_shared_registers(instruction, @operands)
    or registers.keeps_shared_registers(instruction, other_way_around(instruction.op, @operands))
  keeps_registers and match instruction.op {
    :set | :addi | :muli | :andi | :shli | :shri | :load | :store =>
      @op == instruction.op and @value == instruction.value
    :beq | :bne => @op is :beq and @value == 0
    :blt | :bge => @op is :blt and @value == 0
    :addr => @op is :addr
    else => @op == instruction.op and @value == 0
  }
}

// Whether each step that calls or takes an address has a reference, and each reference is to the
// symbol that its instruction names.
spec fn are_references(
  references: [Reference],
  steps: [Step],
  origins: [u32],
  code: [Instruction],
  start: Int,
  symbols: [Symbol],
) -> Bool {
  (every number, step in steps {
    if step.op is :call | :addr { references.any(reference => reference.step == number) }
  })
    and every reference in references {
      steps.get(reference.step) is some(step)
        and origins.get(reference.step) is some(at)
        and code.get(at) is some(instruction)
        and symbols.get(reference.symbol) is some(symbol)
        and 0 <= step.value < symbol.bytes.size
        and symbol.address + step.value
          == (if instruction.op is :call {
            start + 8 * at + instruction.value
          } else {
            instruction.value
          })
    }
}
