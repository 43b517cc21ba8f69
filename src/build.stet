// A build that's been checked, with each function in its normal form.

import parallel
import ./body { Body }
import ./executable { Symbol }
import ./machine { Instruction, instruction_size }

// A function or some data. The body of data is empty.
pub data Item { symbol: Symbol, body: Body }

// The instruction that a step came from.
pub fn Item.instruction(self, step: Size) -> Instruction {
  word = @symbol.bytes.load_le64(Int(@body.origins[step]) * instruction_size)
  machine.decode(word) else panic("it was decoded when the build was loaded")
}

pub data Build { items: List<Item>, entry: Size }

pub data Invalid { reason: Text }

pub fn load(file: [u8]) -> Build fails Invalid {
  parsed = executable.parse(file) catch problem { fail Invalid { reason: problem.message } }
  symbols = parsed.symbols
  bodies = parallel.map(symbols, symbol => body_of(symbol, symbols))
  var items = List<Item>()
  for at, body in take bodies { items.push(Item { symbol: symbols[at], body }) }
  Build { items, entry: parsed.entry }
}

fn body_of(symbol: Symbol, symbols: [Symbol]) -> Body {
  if symbol.kind is :data {
    return Body { steps: [], blocks: [], references: [], origins: [], reachable_count: 0 }
  }

  body.normalize(symbol, symbols) catch flaw {
    address = symbol.address + flaw.at * instruction_size
    fail Invalid { reason: "the code at {address_text(address)} {flaw.problem.message}" }
  }
}

pub fn address_text(address: Int) -> Text { "0x{address.hex(4)}" }
