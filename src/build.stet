// A build that's been checked, with each function in its normal form.

import parallel
import ./body { Body }
import ./executable { Symbol }
import ./machine { Instruction, instruction_size }

// A function or some data. The body of data is empty.
pub data Item { symbol: Symbol, body: Body }

// The instruction that a step came from.
pub fn Item.instruction(self, step: Size) -> Instruction {
  word = @symbol.bytes.load_le64(Int(@body.origins[step]) * instruction_size)
  machine.decode(word) else panic("it was decoded when the build was loaded")
}

pub data Build { items: List<Item>, entry: Size }

pub data Invalid { reason: Text }

pub fn load(file: [u8]) -> Build fails Invalid {
  // Each of the file's symbols is an item, and each function has its own normal form.
  claim if succeeds {
    executable.parse(file) returns parsed
      and result.entry == parsed.entry
      and result.items.size == parsed.symbols.size
      and every at, item in result.items {
        item.symbol == parsed.symbols[at] and is_body_of(item.body, item.symbol, parsed.symbols)
      }
  }

  parsed = executable.parse(file) catch problem { fail Invalid { reason: problem.message } }
  symbols = parsed.symbols
  bodies = parallel.map(symbols, symbol => body_of(symbol, symbols))
  var items = List<Item>()
  for at, body in take bodies { items.push(Item { symbol: symbols[at], body }) }
  Build { items, entry: parsed.entry }
}

fn body_of(symbol: Symbol, symbols: [Symbol]) -> Body {
  claim if succeeds { is_body_of(result, symbol, symbols) }

  if symbol.kind is :data {
    return Body {
      steps: [],
      blocks: [],
      references: [],
      origins: [],
      swapped: [],
      reachable_count: 0,
    }
  }

  body.normalize(symbol, symbols) catch flaw {
    address = symbol.address + flaw.at * instruction_size
    fail Invalid { reason: "the code at {address_text(address)} {flaw.problem.message}" }
  }
}

spec fn is_body_of(form: Body, symbol: Symbol, symbols: [Symbol]) -> Bool {
  symbol.kind is :data or form.is_form_of(body.code_in(symbol.bytes), symbol.address, symbols)
}

pub fn address_text(address: Int) -> Text { "0x{address.hex(4)}" }
