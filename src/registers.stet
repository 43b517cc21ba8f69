// Replaces a function's private registers by variables. A variable is a set of writes together with
// the reads that they can reach. So it makes no difference which register a compiler chose for
// each, or which of them it made share one.

import graph { UnionFind }
import ./flow { Flow }
import ./machine { Instruction, first_private, register_count }

// An instruction's a, b and c. One below `first_private` is that register. The rest are variables,
// numbered in the order that they first appear, but never by the order of operands that commute.
pub type Operands = [u32; 3]

const private_count = register_count - first_private

// A value is what a register holds as a block begins, or what an instruction writes. The first kind
// are numbered by their `slot`, and the second come after those.
fn slot(block: Int, private: Int) -> Int { block * private_count + private }

// Returns the operands of each instruction in `flow.order`.
pub fn name_variables(code: [Instruction], flow: Flow) -> List<Operands> {
  claim result.size == flow.order.size
  claim every step, at in flow.order { keeps_shared_registers(code[at], result[step]) }

  slot_count = slot(flow.blocks.size, 0)
  var operands = List.filled(flow.order.size, [u32(0); 3])
  var inputs = Inputs { is_read: List.filled(slot_count, false), pending: [] }

  // The value that each register has at the end of each block.
  var outputs = List.filled_by(slot_count, value => u32(value))
  for number, block in flow.blocks {
    for step in block.start..block.end {
      instruction = code[flow.order[step]]

      // Going backward puts the reads before the write, which can only be of a.
      for k in reverse 0..instruction.op.registers {
        register = instruction.registers[k]
        if register < first_private { continue }
        edit value = outputs[slot(number, register - first_private)]
        if k == 0 and instruction.op.writes { value = u32(slot_count + step) }
        inputs.note_read(value)
        operands[step][k] = value
      }
    }
  }

  var same = join_across_blocks(flow, outputs, edit inputs)
  var names = List.filled(slot_count + operands.size, u32(0)), next_name: u32 = first_private
  var may_tie = false
  for step, at in flow.order {
    first_name = next_name
    for k, register in code[at].registers {
      invariant operands.size == flow.order.size and next_name >= first_private
      invariant every name in names { name == 0 or name >= first_private }
      invariant every done in 0..step {
        keeps_shared_registers(code[flow.order[done]], operands[done])
      }

      invariant every done in 0..k {
        keeps_register(code[at].registers[done], operands[step][done])
      }

      if register < first_private {
        operands[step][k] = register
        continue
      }

      edit name = names[same.find(operands[step][k])]
      if name == 0 {
        name = next_name
        next_name += 1
      }

      operands[step][k] = name
    }

    if next_name - first_name >= 2 and code[at].op.commutes { may_tie = true }
  }

  if not may_tie { return operands }

  trades = break_ties(code, flow.order, operands)
  operands.map(([a, b, c]) => [trades.get(a) else a, trades.get(b) else b, trades.get(c) else c])
}

// Two variables tie if they first appear together, as operands that commute. The lower number
// belongs to the first that appears in some other way. If neither does, it makes no difference.
// Returns the right number for each variable that has the wrong one.
fn break_ties(code: [Instruction], order: [u32], operands: [Operands]) -> Map<u32, u32> {
  claim has_only_variables(result)

  var rivals = Map<u32, u32>(), trades = Map<u32, u32>(), unseen: u32 = first_private
  for step, at in order {
    invariant unseen >= first_private and has_only_variables(rivals) and has_only_variables(trades)

    for k, name in operands[step] {
      invariant unseen >= first_private
        and has_only_variables(rivals)
        and has_only_variables(trades)

      beside = operands[step][code[at].op.counterpart(k)]
      if name == unseen {
        unseen += 1
        if beside == unseen {
          rivals[name] = beside
          rivals[beside] = name
        }
      } else if rivals.get(name) is some(rival) and rival != beside {
        _ = rivals.swap_remove(name)
        _ = rivals.swap_remove(rival)
        if name > rival {
          trades[name] = rival
          trades[rival] = name
        }
      }
    }
  }

  trades
}

spec fn has_only_variables(names: Map<u32, u32>) -> Bool {
  every name, other in names { name >= 8 and other >= 8 }
}

// Whether r0 to r7 stand for themselves, and nothing else stands for one of them.
pub spec fn keeps_shared_registers(instruction: Instruction, operands: Operands) -> Bool {
  every k, register in instruction.registers { keeps_register(register, operands[k]) }
}

spec fn keeps_register(register: Int, operand: Int) -> Bool {
  if register < 8 { operand == register } else { operand >= 8 }
}

// The values from before a block that are read in it or after it.
type Inputs { is_read: List<Bool>, pending: List<u32> }

fn Inputs.note_read(edit self, value: u32) {
  if value < @is_read.size and not @is_read[value] {
    @is_read[value] = true
    @pending.push(value)
  }
}

// Joins each input to what the register held at the end of every block that leads there. Each slot
// is visited at most once, so tangled loops take no longer than straight code.
fn join_across_blocks(flow: Flow, outputs: [u32], edit inputs: Inputs) -> UnionFind {
  // The edges into each block are a linked list of (source, next), where `next` counts from 1.
  var first_edge = List.filled(flow.blocks.size, u32(0)), edges = List<(u32, u32)>()
  for source, block in flow.blocks {
    block.exit.each_target(target => {
      edges.push((u32(source), first_edge[target]))
      first_edge[target] = u32(edges.size)
    })
  }

  var same = UnionFind.new()
  while inputs.pending.pop() is some(input) {
    var edge = first_edge[input / private_count]
    while edge != 0 {
      (source, next) = edges[edge - 1]
      output = outputs[slot(source, input % private_count)]
      _ = same.union(input, output)
      inputs.note_read(output)
      edge = next
    }
  }

  same
}
