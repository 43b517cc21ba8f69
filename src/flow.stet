// Finds a function's blocks, in a form that doesn't depend on how they were laid out. Jumps and
// nops are followed and dropped, a block goes on until control forks or joins, and blocks are
// numbered in the order that a search from the entry meets them.

import ./machine { Instruction, Op }

// Where control goes after a block. A fork's `then` is for when its `positive` test holds.
pub type Exit = stops | goes(u32) | forks(then: u32, otherwise: u32)

// A block's instructions are `order[start..end]`.
pub data Block { start: u32, end: u32, exit: Exit }

// `order` and `unreachable` hold positions in the function's code.
pub data Flow { order: List<u32>, blocks: List<Block>, unreachable: List<u32> }

pub table Problem | message: Str {
  bad_instruction | "isn't a valid instruction"
  jumps_out       | "jumps out of its function"
  runs_off_end    | "runs off the end of its function"
  bad_call        | "calls an address where no function starts"
  bad_address     | "takes an address that's neither a function's start nor in any data"
}

// What's wrong with a function's code, and the position of the instruction at fault.
pub data Flaw { at: Size, problem: Problem }

pub fn Exit.each_target(self, visit: fn(u32)) {
  match self {
    :stops => {}
    :goes(next) => visit(next)
    :forks(then, otherwise) => {
      visit(then)
      visit(otherwise)
    }
  }
}

// Putting a fork's other arm first inverts its test, so each test and its inverse count as one.
pub table positive(op: Op) -> Op {
  :bne => :beq
  :bge => :blt
  else => op
}

fn is_filler(op: Op) -> Bool { op is :nop | :jump }

// Marks in the tables below. A function has fewer than 2^28 instructions.
const unknown: u32 = 0xffff_ffff
const on_path: u32 = 0xffff_fffe

pub fn follow(code: [Instruction]) -> Flow fails Flaw {
  require not code.is_empty()

  landings = find_landings(code)
  if landings[0] == code.size { fail Flaw { at: code.size - 1, problem: :runs_off_end } }
  arrivals = count_arrivals(code, landings)
  var flow = Flow { order: [], blocks: [], unreachable: [] }
  flow.order.reserve(code.size)
  var heads = Heads { queue: [], block_at: List.filled(code.size, unknown) }
  _ = heads.block_for(landings[0])
  while flow.blocks.size < heads.queue.size {
    start = u32(flow.order.size)
    var at = heads.queue[flow.blocks.size]
    flow.order.push(at)
    while exit_from(code, landings, at) is :goes(next) and arrivals[next] == 1 {
      at = next
      flow.order.push(at)
    }

    exit: Exit = match exit_from(code, landings, at) {
      :stops => :stops
      :goes(next) => :goes(heads.block_for(next))
      :forks(then, otherwise) => :forks(heads.block_for(then), heads.block_for(otherwise))
    }

    flow.blocks.push(Block { start, end: u32(flow.order.size), exit })
  }

  for at, count in arrivals {
    if count == 0 and not is_filler(code[at].op) { flow.unreachable.push(u32(at)) }
  }

  flow
}

// The first instructions of the blocks that have been met so far.
type Heads { queue: List<u32>, block_at: List<u32> }

fn Heads.block_for(edit self, head: u32) -> u32 {
  if @block_at[head] == unknown {
    @block_at[head] = u32(@queue.size)
    @queue.push(head)
  }

  @block_at[head]
}

// Returns, for each position, the first instruction from there that does something, or the code's
// size if control runs off the end. In an endless loop of jumps, one jump is kept to stand for it.
fn find_landings(code: [Instruction]) -> List<u32> {
  var landings = List.filled(code.size + 1, u32(code.size))
  for at, instruction in code {
    if instruction.op.value is :jump_distance and not 0 <= at + instruction.value < code.size {
      fail Flaw { at, problem: :jumps_out }
    }

    landings[at] = if is_filler(instruction.op) { unknown } else { u32(at) }
  }

  for start in 0..code.size {
    if landings[start] != unknown { continue }
    var at = start
    while landings[at] == unknown {
      landings[at] = on_path
      at = after_filler(code, at)
    }

    var landing = landings[at]
    if landing == on_path {
      while code[at].op is :nop { at += 1 }
      landing = u32(at)
    }

    at = start
    while landings[at] == on_path {
      landings[at] = landing
      at = after_filler(code, at)
    }
  }

  landings
}

fn after_filler(code: [Instruction], at: Int) -> Int {
  if code[at].op is :jump { at + code[at].value } else { at + 1 }
}

// Where control goes after one instruction, as positions in the code.
inline fn exit_from(code: [Instruction], landings: [u32], at: Int) -> Exit {
  match code[at].op {
    :ret => :stops
    :jump => :goes(landings[at])
    :beq | :blt => :forks(landings[at + code[at].value], landings[at + 1])
    :bne | :bge => :forks(landings[at + 1], landings[at + code[at].value])
    else => :goes(landings[at + 1])
  }
}

// Returns 0 for each instruction that never runs, 1 for one that can only follow a single other
// one, and 2 for one that has to start a block.
fn count_arrivals(code: [Instruction], landings: [u32]) -> List<u8> {
  var arrivals = List.filled(code.size, u8(0)), pending: List<u32> = [landings[0]]
  arrivals[landings[0]] = 2
  while pending.pop() is some(at) {
    exit = exit_from(code, landings, at)
    if exit == :goes(u32(code.size))
        or (exit is :forks(then, otherwise) and max(then, otherwise) == code.size) {
      fail Flaw { at, problem: :runs_off_end }
    }

    exit.each_target(next => {
      if arrivals[next] == 0 { pending.push(next) }
      arrivals[next] = if arrivals[next] == 0 and exit is :goes(_) { 1 } else { 2 }
    })
  }

  arrivals
}
