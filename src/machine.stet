// The invented machine's instructions. Each is eight bytes, read as one little-endian word:
//
//   byte 0      the operation's position in the table Op
//   bytes 1-3   the registers a, b and c
//   bytes 4-7   a signed value
//
// A field that the operation doesn't use is zero, so every bit of an instruction means something.

must not panic

pub const instruction_size = 8
pub const register_count = 32

// The registers below this carry arguments and results. The rest are private to each call and start
// at zero, so they're the only ones that a compiler is free to rename.
pub const first_private = 8

pub type Register = u8 where it < register_count

// What an instruction's value stands for.
pub type Meaning =
  | unused
  | constant
  | jump_distance  // in instructions, from this one
  | call_distance  // in bytes, from this instruction
  | address

// An operation uses the first `registers` of a, b and c. It reads them all, unless it writes a. If
// it `commutes`, the order of its last two makes no difference.
pub table Op | mnemonic: Str | registers: Size | writes: Bool | commutes: Bool | value: Meaning {
  nop        | "nop"         | 0               | false        | false          | :unused
  ret        | "ret"         | 0               | false        | false          | :unused
  set        | "set"         | 1               | true         | false          | :constant
  mov        | "mov"         | 2               | true         | false          | :unused
  add        | "add"         | 3               | true         | true           | :unused
  sub        | "sub"         | 3               | true         | false          | :unused
  mul        | "mul"         | 3               | true         | true           | :unused
  bit_and    | "and"         | 3               | true         | true           | :unused
  bit_or     | "or"          | 3               | true         | true           | :unused
  bit_xor    | "xor"         | 3               | true         | true           | :unused
  addi       | "addi"        | 2               | true         | false          | :constant
  muli       | "muli"        | 2               | true         | false          | :constant
  andi       | "andi"        | 2               | true         | false          | :constant
  shli       | "shli"        | 2               | true         | false          | :constant
  shri       | "shri"        | 2               | true         | false          | :constant
  load       | "load"        | 2               | true         | false          | :constant
  store      | "store"       | 2               | false        | false          | :constant
  addr       | "addr"        | 1               | true         | false          | :address
  call       | "call"        | 0               | false        | false          | :call_distance
  callr      | "callr"       | 1               | false        | false          | :unused
  jump       | "jump"        | 0               | false        | false          | :jump_distance
  beq        | "beq"         | 2               | false        | true           | :jump_distance
  bne        | "bne"         | 2               | false        | true           | :jump_distance
  blt        | "blt"         | 2               | false        | false          | :jump_distance
  bge        | "bge"         | 2               | false        | false          | :jump_distance
}

// Which of a, b and c this one can trade places with, or else the same one. They count from 0.
pub fn Op.counterpart(self, k: Size) -> Size {
  if not @commutes { return k }
  if k == @registers - 2 { k + 1 } else if k > 0 and k == @registers - 1 { k - 1 } else { k }
}

pub data Instruction { op: Op, registers: [Register; 3] = [0, 0, 0], value: i32 = 0 }

pub fn Instruction.has_stray_fields(self) -> Bool {
  (@op.registers < 1 and @registers[0] != 0)
    or (@op.registers < 2 and @registers[1] != 0)
    or (@op.registers < 3 and @registers[2] != 0)
    or (@op.value is :unused and @value != 0)
}

pub fn Instruction.word(self) -> u64 {
  u64(Int(@op))
    | (u64(@registers[0]) << 8)
    | (u64(@registers[1]) << 16)
    | (u64(@registers[2]) << 24)
    | (u64(u32.wrap(@value)) << 32)
}

pub fn decode(word: u64) -> Instruction? {
  claim never panics

  // No bit is dropped, so two different words are never taken for the same instruction.
  claim if result is some(instruction) { instruction.word() == word }

  instruction = Instruction {
    op: try Op.all.get(Int(word & 0xff)),
    registers: [
      try Register.of(u8.wrap(word >> 8)),
      try Register.of(u8.wrap(word >> 16)),
      try Register.of(u8.wrap(word >> 24)),
    ],
    value: i32.wrap(word >> 32),
  }

  if instruction.has_stray_fields() { none } else { instruction }
}

pub proof fn every_instruction_decodes(instruction: Instruction) {
  require not instruction.has_stray_fields()

  claim decode(instruction.word()) == instruction
}
