// Finds a function's blocks, in a form that doesn't depend on how they were laid out. Jumps and
// nops are followed and dropped, a block goes on until control forks or joins, and blocks are
// numbered in the order that a search from the entry meets them.

part proofs/flow

import graph { Graph }
import ./control { does_nothing, is_branch, is_return, slides }
import ./machine { Instruction, Op }

// Where control goes after a block. A fork's `then` is for when its `positive` test holds.
pub type Exit = stops | goes(u32) | forks(then: u32, otherwise: u32)

// A block's instructions are `order[start..end]`.
pub data Block { start: u32, end: u32, exit: Exit }

// `order` and `unreachable` hold positions in the function's code.
pub data Flow { order: List<u32>, blocks: List<Block>, unreachable: List<u32> }

pub table Problem | message: Str {
  bad_instruction | "isn't a valid instruction"
  jumps_out       | "jumps out of its function"
  runs_off_end    | "runs off the end of its function"
  bad_call        | "calls an address where no function starts"
  bad_address     | "takes an address that's neither a function's start nor in any data"
}

// What's wrong with a function's code, and the position of the instruction at fault.
pub data Flaw { at: Size, problem: Problem }

pub fn Exit.each_target(self, visit: fn(u32)) {
  match self {
    :stops => {}
    :goes(next) => visit(next)
    :forks(then, otherwise) => {
      visit(then)
      visit(otherwise)
    }
  }
}

// Putting a fork's other arm first inverts its test, so each test and its inverse count as one.
pub table positive(op: Op) -> Op {
  :bne => :beq
  :bge => :blt
  else => op
}

fn is_filler(op: Op) -> Bool { op is :nop | :jump }

// Marks in the tables below. A function has fewer than 2^28 instructions.
const unknown: u32 = 0xffff_ffff
const on_path: u32 = 0xffff_fffe

// A mark in the table of arrivals, for an instruction that has been put in a block.
const placed: u8 = 3

pub fn follow(code: [Instruction]) -> Flow fails Flaw {
  require 0 < code.size < 1 << 28

  // The blocks lead where the code does.
  claim if succeeds { is_faithful(code, result.order, result.blocks) }

  // Only nops and jumps are left out.
  claim if succeeds {
    every at in 0..code.size {
      does_nothing(code, at) or result.order.has(u32(at)) or result.unreachable.has(u32(at))
    }
  }

  landings = find_landings(code)
  if landings[0] == code.size { fail Flaw { at: code.size - 1, problem: :runs_off_end } }
  var arrivals = count_arrivals(code, landings)
  var order = List<u32>(), blocks = List<Block>()
  order.reserve(code.size)
  var heads = Heads { queue: [], block_at: List.filled(code.size, unknown) }
  _ = heads.block_for(landings[0])
  while blocks.size < heads.queue.size {
    invariant blocks.size <= heads.queue.size
    invariant heads.queue.size > 0 and heads.queue[0] == landings[0]
    invariant every at, count in arrivals {
      if count == placed { order.has(u32(at)) }
    }

    // Each finished block is right, though the blocks that it leads to may only be in the queue.
    invariant every number, block in blocks {
      runs_straight(code, order, block.start, block.end)
        and order[block.start] == heads.queue[number]
        and leaves_for(code, order[block.end - 1], block.exit, heads.queue)
    }

    start = u32(order.size)
    last = place_block(code, landings, heads.queue[blocks.size], edit arrivals, edit order)
    exit = heads.exit_for(code, landings, last)
    blocks.push(Block { start, end: u32(order.size), exit })
  }

  var unreachable = List<u32>()
  for at, count in arrivals {
    if count != placed and not is_filler(code[at].op) { unreachable.push(u32(at)) }
  }

  Flow { order, blocks, unreachable }
}

// Which of these instructions leads to which, through nops and jumps. Their positions are in
// ascending order, and a fork's `then` comes first.
pub fn edges_among(code: [Instruction], positions: [u32]) -> Graph fails Flaw {
  landings = find_landings(code)
  Graph.of(positions, (edges, at) => {
    exit_from(code, landings, at).each_target(next => {
      node = positions.partition_point(position => position < next)
      if positions.get(node) == next { edges.add(node) }
    })
  })
}

// Adds instructions to `order`, from `head` until control forks or joins, and returns the last.
fn place_block(
  code: [Instruction],
  landings: [u32],
  head: u32,
  edit arrivals: List<u8>,
  edit order: List<u32>,
) -> u32 {
  proved require are_landings(code, landings) and arrivals.size == code.size

  claim (old order).is_prefix_of(order)
  claim runs_straight(code, order, old order.size, order.size)
  claim order[old order.size] == head and order[order.size - 1] == result
  claim arrivals.size == old arrivals.size
  claim every at, count in arrivals {
    if count == placed { (old arrivals)[at] == placed or order.has(u32(at)) }
  }

  var at = head
  order.push(at)
  arrivals[at] = placed
  while exit_from(code, landings, at) is :goes(next) and arrivals[next] == 1 {
    invariant order[old order.size] == head and order[order.size - 1] == at

    at = next
    order.push(at)
    arrivals[at] = placed
  }

  at
}

// The first instructions of the blocks that have been met so far.
type Heads { queue: List<u32>, block_at: List<u32> }
  claim every head, number in @block_at {
    number == unknown or (number < @queue.size and @queue[number] == head)
  }

fn Heads.block_for(edit self, head: u32) -> u32 {
  claim (old @queue).is_prefix_of(@queue)
  claim result < @queue.size and @queue[result] == head
  claim @queue.size <= old @queue.size + 1

  if @block_at[head] == unknown {
    @block_at[head] = u32(@queue.size)
    @queue.push(head)
  }

  @block_at[head]
}

// The exit of a block that ends with this instruction.
fn Heads.exit_for(edit self, code: [Instruction], landings: [u32], at: u32) -> Exit {
  proved require are_landings(code, landings)

  claim (old @queue).is_prefix_of(@queue)
  claim leaves_for(code, at, result, @queue)

  match exit_from(code, landings, at) {
    :stops => :stops
    :goes(next) => :goes(@block_for(next))
    :forks(then, otherwise) => :forks(@block_for(then), @block_for(otherwise))
  }
}

// Returns, for each position, the first instruction from there that does something, or the code's
// size if control runs off the end. In an endless loop of jumps, one jump is kept to stand for it.
fn find_landings(code: [Instruction]) -> List<u32> {
  require code.size < 1 << 28

  claim if succeeds { are_landings(code, result) }

  var landings = List.filled(code.size + 1, u32(code.size))
  for at, instruction in code {
    if instruction.op.value is :jump_distance and not 0 <= at + instruction.value < code.size {
      fail Flaw { at, problem: :jumps_out }
    }

    landings[at] = if is_filler(instruction.op) { unknown } else { u32(at) }
  }

  for start in 0..code.size {
    invariant every at, landing in landings {
      lands(code, at, landing) or (at >= start and landing == unknown and does_nothing(code, at))
    }

    if landings[start] == unknown { land(code, start, edit landings) }
  }

  landings
}

// Finds the landing of a filler, and of all those that it passes on the way.
fn land(code: [Instruction], start: Size, edit landings: List<u32>) {
  require code.size < 1 << 28
  proved require every at, landing in landings {
    lands(code, at, landing) or (landing == unknown and does_nothing(code, at))
  }

  claim landings.size == old landings.size
  claim lands(code, start, landings[start])
  claim every at, landing in landings { lands(code, at, landing) or landing == (old landings)[at] }

  var path = List<Size>(), at = start
  while landings[at] == unknown {
    invariant is_path(code, path, at) and (at == start or path.has(start))
    invariant every other, landing in landings {
      landing == (old landings)[other] or (landing == on_path and path.has(other))
    }

    landings[at] = on_path
    path.push(at)
    at = after_filler(code, at)
  }

  var landing = landings[at]
  if landing == on_path {
    while code[at].op is :nop {
      path.push(at)
      at += 1
    }

    landing = u32(at)
    proof control.slides_to_itself(code, at)
  }

  // Going backward, each filler leads to one that's known to get to the landing.
  while path.pop() is some(filler) {
    invariant is_path(code, path, at) and lands(code, at, landing)
    invariant path.has(start) or lands(code, start, landings[start])
    invariant every other, found in landings {
      lands(code, other, found) or found == (old landings)[other] or path.has(other)
    }

    proof control.slides_back(code, filler, landing)
    landings[filler] = landing
    at = filler
  }
}

fn after_filler(code: [Instruction], at: Int) -> Int {
  if code[at].op is :jump { at + code[at].value } else { at + 1 }
}

// Where control goes after one instruction, as positions in the code.
inline fn exit_from(code: [Instruction], landings: [u32], at: Int) -> Exit {
  match code[at].op {
    :ret => :stops
    :jump => :goes(landings[at + code[at].value])
    :beq | :blt => :forks(landings[at + code[at].value], landings[at + 1])
    :bne | :bge => :forks(landings[at + 1], landings[at + code[at].value])
    else => :goes(landings[at + 1])
  }
}

// Returns 0 for each instruction that never runs, 1 for one that can only follow a single other
// one, and 2 for one that has to start a block.
fn count_arrivals(code: [Instruction], landings: [u32]) -> List<u8> {
  claim if succeeds { result.size == code.size and not result.has(placed) }

  var arrivals = List.filled(code.size, u8(0)), pending: List<u32> = [landings[0]]
  arrivals[landings[0]] = 2
  while pending.pop() is some(at) {
    exit = exit_from(code, landings, at)
    if exit == :goes(u32(code.size))
        or (exit is :forks(then, otherwise) and max(then, otherwise) == code.size) {
      fail Flaw { at, problem: :runs_off_end }
    }

    exit.each_target(next => {
      if arrivals[next] == 0 { pending.push(next) }
      arrivals[next] = if arrivals[next] == 0 and exit is :goes(_) { 1 } else { 2 }
    })
  }

  arrivals
}

// Whether a walk through the blocks meets the same instructions as the machine does, apart from
// nops and jumps, whichever way each test turns out.
pub spec fn is_faithful(code: [Instruction], order: [u32], blocks: [Block]) -> Bool {
  heads = blocks.map(block => order.get(block.start) else 0)
  slides_to_block(code, 0, 0, heads) and every block in blocks {
    runs_straight(code, order, block.start, block.end)
      and leaves_for(code, order[block.end - 1], block.exit, heads)
  }
}

// Whether each of these steps is always followed by the next.
spec fn runs_straight(code: [Instruction], order: [u32], start: Int, end: Int) -> Bool {
  0 <= start < end <= order.size
    and (every step in start..end { order[step] < code.size })
    and every step in start + 1..end {
      goes_on(code, order[step - 1])
        and slides(code, control.next(code, order[step - 1], true), order[step])
    }
}

spec fn goes_on(code: [Instruction], at: Int) -> Bool {
  not is_return(code, at) and not is_branch(code, at)
}

// Whether this is where the instruction leads. `heads` has each block's first instruction.
spec fn leaves_for(code: [Instruction], at: Int, exit: Exit, heads: [u32]) -> Bool {
  match exit {
    :stops => is_return(code, at)
    :goes(next) =>
      goes_on(code, at) and slides_to_block(code, control.next(code, at, true), next, heads)
    :forks(then, otherwise) => is_branch(code, at)
      and slides_to_block(code, control.next(code, at, true), then, heads)
      and slides_to_block(code, control.next(code, at, false), otherwise, heads)
  }
}

spec fn slides_to_block(code: [Instruction], from: Int, block: Int, heads: [u32]) -> Bool {
  heads.get(block) is some(head) and slides(code, from, head)
}

spec fn lands(code: [Instruction], at: Int, landing: Int) -> Bool {
  landing <= code.size and slides(code, at, landing)
}

spec fn are_landings(code: [Instruction], landings: [u32]) -> Bool {
  landings.size == code.size + 1 and every at, landing in landings { lands(code, at, landing) }
}

// Whether each of these fillers leads straight to the next, and the last to `end`.
spec fn is_path(code: [Instruction], path: [Size], end: Int) -> Bool {
  every k, at in path {
    does_nothing(code, at)
      and control.next(code, at, true) == (if k + 1 < path.size { path[k + 1] } else { end })
  }
}
