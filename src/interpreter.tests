// A plain account of what a function or a whole build does, which knows nothing of blocks, normal
// forms or matches. It runs the bytes with hashes in place of arithmetic, so that any change in how
// a value is made shows.
import splitmix
import ./executable { Symbol }
import ./machine { Instruction, Op }
import ./samples { file_of }

const max_steps = 200

fn hash(parts: [u64]) -> u64 {
  var total: u64 = 1
  for part in parts { total = splitmix.mix(total +% part) }
  total
}

// A hash of the two values that an operation reads. For these, their order can't be noticed.
fn inputs(op: Op, first: u64, second: u64) -> u64 {
  if op is :add | :mul | :bit_and | :bit_or | :bit_xor | :beq | :bne {
    hash([min(first, second), max(first, second)])
  } else {
    hash([first, second])
  }
}

// Returns a hash for each thing that the function does which its callers or callees could notice.
// `identify` gives a number for what's at an address. The seed decides the inputs and the branches.
pub fn run(function: Symbol, seed: u64, identify: fn(Int) -> u64) -> List<u64> {
  var registers = List.filled_by(32, r => if r < 8 { hash([seed, u64(r)]) } else { 0 })
  var events = List<u64>(), at = 0, steps = 0, idle = 0
  while steps < max_steps and idle <= function.bytes.size {
    instruction = machine.decode(function.bytes.load_le64(at)) else panic("it was assembled")
    [a, b, c] = instruction.registers
    (op, value) = (instruction.op, Int(instruction.value))
    var next = at + 8
    match op {
      :nop => {}
      :jump => next = at + 8 * value
      :beq | :bne | :blt | :bge => {
        holds =
          hash([seed, u64(Int(op is :blt | :bge)), inputs(op, registers[a], registers[b])]) % 2 == 0
        if holds == (op is :beq | :blt) { next = at + 8 * value }
      }
      :ret => return events + [hash(registers[..8])]
      :call | :callr => {
        callee = if op is :call { identify(function.address + at + value) } else { registers[a] }
        event = hash([callee, hash(registers[..8])])
        events.push(event)
        for r in 0..8 { registers[r] = hash([event, u64(r)]) }
      }
      :addr => registers[a] = identify(value)
      :store => events.push(hash([registers[a], registers[b], u64.wrap(value)]))
      else =>
        registers[a] = hash([u64(Int(op)), inputs(op, registers[b], registers[c]), u64.wrap(value)])
    }

    if op is :nop | :jump { idle += 1 } else { (steps, idle) = (steps + 1, 0) }
    at = next
  }

  events
}

// An address is known by the order in which the run came upon its symbol, so that a run doesn't
// depend on the layout, but does on whether two addresses are in the same symbol.
type Value = number(u64) | address(symbol: Size, rank: Size, offset: Int)

fn Value.bits(self) -> u64 {
  match self {
    :number(bits) => bits
    :address(_, rank, offset) => hash([u64(rank), u64.wrap(offset)])
  }
}

// A call that hasn't returned. `at` is an offset in its function.
data Frame { function: Size, at: Int = 0, privates: [Value; 24] = [:number(0); 24] }

type Machine {
  seed: u64,
  shared_registers: List<Value>,
  frames: List<Frame>,
  memory: List<List<Value>>,  // what each byte of data holds, by symbol
  met: List<Size> = [],       // the symbols whose addresses have been taken, in that order
  events: List<u64> = [],
}

// Runs a build from its entry point, through its calls and with its data. Returns a hash for each
// store, call and return.
pub fn run_build(file: [u8], seed: u64) -> List<u64> {
  build = executable.parse(file) catch _ { panic("it was assembled") }
  var state = Machine {
    seed,
    shared_registers: List.filled_by(8, r => Value.number(hash([seed, u64(r)]))),
    frames: [Frame { function: build.entry }],
    memory: build.symbols.map(symbol => {
      if symbol.kind is :data { symbol.bytes.map(byte => Value.number(byte)) } else { [] }
    }),
  }

  var steps = 0, idle = 0
  while steps < max_steps and idle <= file.size and state.frames.last() is some(frame) {
    word = build.symbols[frame.function].bytes.load_le64(frame.at)
    instruction = machine.decode(word) else panic("it was assembled")
    state.execute(instruction, build.symbols)
    if instruction.op is :nop | :jump { idle += 1 } else { (steps, idle) = (steps + 1, 0) }
  }

  state.events
}

fn Machine.execute(edit self, instruction: Instruction, symbols: [Symbol]) {
  top = @frames.size - 1
  (op, value, at) = (instruction.op, Int(instruction.value), @frames[top].at)
  [target, second, third] = instruction.registers
  (a, b, c) = (@get(target), @get(second), @get(third))
  @frames[top].at = at + 8
  match op {
    :nop => {}
    :jump => @frames[top].at = at + 8 * value
    :beq | :bne | :blt | :bge => {
      holds = hash([@seed, u64(Int(op is :blt | :bge)), inputs(op, a.bits(), b.bits())]) % 2 == 0
      if holds == (op is :beq | :blt) { @frames[top].at = at + 8 * value }
    }
    :ret => {
      @note_registers()
      @frames.truncate(top)
    }
    :call => @enter(symbol_at(symbols, symbols[@frames[top].function].address + at + value))
    :callr => if a is :address(symbol, _, 0) and symbols[symbol].kind is :function {
      @enter(symbol)
    } else {
      @events.push(a.bits())
    }
    :addr => {
      symbol = symbol_at(symbols, value)
      @met.push_unique(symbol)
      rank = @met.find(symbol) else panic("it was just added")
      @set(target, :address(symbol, rank, value - symbols[symbol].address))
    }
    :mov => @set(target, b)
    :load if @byte_at(b, value) is some((symbol, offset)) => @set(target, @memory[symbol][offset])
    :store => {
      @events.push(hash([a.bits(), b.bits(), u64.wrap(value)]))
      if @byte_at(b, value) is some((symbol, offset)) { @memory[symbol][offset] = a }
    }
    else =>
      @set(target, :number(hash([u64(Int(op)), inputs(op, b.bits(), c.bits()), u64.wrap(value)])))
  }
}

fn symbol_at(symbols: [Symbol], address: Int) -> Size {
  symbols.find_last_where(symbol => symbol.address <= address) else panic("it was assembled")
}

fn Machine.get(self, register: u8) -> Value {
  if register < 8 { return @shared_registers[register] }
  @frames[@frames.size - 1].privates[register - 8]
}

fn Machine.set(edit self, register: u8, value: Value) {
  if register < 8 {
    @shared_registers[register] = value
  } else {
    @frames[@frames.size - 1].privates[register - 8] = value
  }
}

// None if the address isn't in the data that it was made from.
fn Machine.byte_at(self, base: Value, distance: Int) -> (Size, Size)? {
  :address(symbol, _, offset) = base else return none
  if 0 <= offset + distance < @memory[symbol].size { (symbol, offset + distance) } else { none }
}

fn Machine.enter(edit self, function: Size) {
  @note_registers()
  @frames.push(Frame { function })
}

fn Machine.note_registers(edit self) {
  @events.push(hash(@shared_registers.map(value => value.bits())))
}

fn run_alike(first: Str, second: Str) -> Bool {
  rest = "ret/function .f/set r0, 1/ret/function .g/set r0, 2/ret/data .x 0 1/data .y 0 1"
  run_build(file_of("function main/{first}/{rest}"), 0)
    == run_build(file_of("pad 3/function main/{second}/{rest}"), 0)
}

test run_alike {
  "call .f", "nop/call .f"                                     => true
  "call .f", "call .g"                                         => false
  "add r0, r1, r2", "add r0, r2, r1"                           => true
  "sub r0, r1, r2", "sub r0, r2, r1"                           => false
  "addr r8, .f/callr r8", "addr r9, .f/callr r9"               => true
  "addr r8, .f/callr r8", "addr r8, .g/callr r8"               => false
  "addr r0, .x/addr r1, .y", "addr r0, .y/addr r1, .x"         => true
  "addr r0, .x/addr r1, .y", "addr r0, .x/addr r1, .x"         => false
  "addr r8, .x+1/load r0, r8, 0", "addr r8, .y/load r0, r8, 1" => true
  "addr r8, .x+1/load r0, r8, 0", "addr r8, .x/load r0, r8, 0" => false
  "addr r8, .x/store r1, r8, 0/load r0, r8, 0", "addr r8, .x/store r1, r8, 0/mov r0, r1" => true
}
