// A plain account of what a function does, which knows nothing of blocks or normal forms. It runs
// the bytes with hashes in place of arithmetic, so that any change in how a value is made shows.
import splitmix
import ./executable { Symbol }
import ./machine

const max_steps = 200

fn hash(parts: [u64]) -> u64 {
  var total: u64 = 1
  for part in parts { total = splitmix.mix(total +% part) }
  total
}

// Returns a hash for each thing that the function does which its callers or callees could notice.
// `identify` gives a number for what's at an address. The seed decides the inputs and the branches.
pub fn run(function: Symbol, seed: u64, identify: fn(Int) -> u64) -> List<u64> {
  var registers = List.filled_by(32, r => if r < 8 { hash([seed, u64(r)]) } else { 0 })
  var events = List<u64>(), at = 0, steps = 0, idle = 0
  while steps < max_steps and idle <= function.bytes.size {
    instruction = machine.decode(function.bytes.load_le64(at)) else panic("it was assembled")
    [a, b, c] = instruction.registers
    (op, value) = (instruction.op, Int(instruction.value))
    var next = at + 8
    match op {
      :nop => {}
      :jump => next = at + 8 * value
      :beq | :bne | :blt | :bge => {
        holds = hash([seed, u64(Int(op is :blt | :bge)), registers[a], registers[b]]) % 2 == 0
        if holds == (op is :beq | :blt) { next = at + 8 * value }
      }
      :ret => return events + [hash(registers[..8])]
      :call | :callr => {
        callee = if op is :call { identify(function.address + at + value) } else { registers[a] }
        event = hash([callee, hash(registers[..8])])
        events.push(event)
        for r in 0..8 { registers[r] = hash([event, u64(r)]) }
      }
      :addr => registers[a] = identify(value)
      :store => events.push(hash([registers[a], registers[b], u64.wrap(value)]))
      else => registers[a] = hash([u64(Int(op)), registers[b], registers[c], u64.wrap(value)])
    }

    if op is :nop | :jump { idle += 1 } else { (steps, idle) = (steps + 1, 0) }
    at = next
  }

  events
}
