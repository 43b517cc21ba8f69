// Turns assembly text into an executable, since nothing else targets this machine. README.md has
// the syntax.

import ./executable { Address, Kind, Symbol }
import ./machine { Instruction, Op, Register, instruction_size }

pub data Error { line: Int, message: Text }

Error is Shown {
  fn text(self) -> Text { "line {@line}: {@message}" }
}

data Line { number: Int, words: List<Str> }

// A symbol whose place is known, but whose instructions haven't been encoded yet.
data Draft {
  kind: Kind,
  label: Str,
  line: Int,
  address: Address,
  bytes: List<u8> = [],
  code: List<Line> = [],
  places: Map<Str, Size> = Map(),  // the instruction that each local label marks
}

type Outline { drafts: Map<Str, Draft> = Map(), end: Address = 0, entry: Line? = none }

const separators = ascii_set(" \t,")

pub fn assemble(source: Str) -> List<u8> fails Error {
  var outline = Outline {}
  for index, text in source.lines() {
    words = text.cut(';').0.split_in(separators).filter(word => not word.is_empty())
    outline.add(Line { number: index + 1, words })
  }

  drafts = outline.drafts
  entry = outline.entry else fail Error { line: 1, message: "expected a line such as: entry main" }
  entry_address = function_address(drafts, entry, entry.words[1])
  contents = drafts.map((_, draft) => encode(drafts, draft))
  var symbols = List<Symbol>()
  for at, bytes in contents {
    draft = drafts.value_at(at)
    name = if draft.label.starts_with(".") { "" } else { draft.label }
    symbols.push(Symbol { kind: draft.kind, name, address: draft.address, bytes })
  }

  executable.write(symbols, entry_address) catch problem {
    panic("the outline was checked, but {problem.message}")
  }
}

fn Line.error(self, message: Str) -> Error { Error { line: @number, message } }

fn Outline.add(edit self, take line: Line) {
  match line.words {
    [] => {}
    ["entry", _] if @entry is none => @entry = line
    ["entry", ..] => fail line.error("expected one entry line, with one name")
    ["pad", size] => @advance(line, Address.of(number(line, size)) else fail line.error("bad size"))
    ["function", label] =>
      @begin(line, Draft { kind: :function, label, line: line.number, address: @end })
    ["data", label, _, ..] => {
      bytes = line.words[2..].map(
        word => u8.of(number(line, word)) else fail line.error("{word} isn't a byte")
      )
      size = bytes.size
      @begin(line, Draft { kind: :data, label, line: line.number, address: @end, bytes })
      @advance(line, size)
    }
    else => @add_code(line)
  }
}

fn Outline.begin(edit self, line: Line, take draft: Draft) {
  label = draft.label
  if not executable.is_valid_name(label) or label.has('+') {
    fail line.error("a name is printable ASCII, without +")
  }

  if @drafts.has(label) { fail line.error("{label} is defined twice") }
  @drafts[label] = draft
}

fn Outline.advance(edit self, line: Line, size: Size) {
  @end = Address.of(@end + size) else fail line.error("the image would be 2 GiB or more")
}

fn Outline.add_code(edit self, take line: Line) {
  if @drafts.is_empty() { fail line.error("this isn't inside a function") }
  edit draft = @drafts.value_at(@drafts.size - 1)
  if draft.kind is :data or draft.address + draft.code.size * instruction_size != @end {
    fail line.error("this isn't inside a function")
  }

  if line.words is [word] and word.strip_suffix(":") is some(label) {
    if draft.places.has(label) { fail line.error("{label} is defined twice") }
    draft.places[label] = draft.code.size
  } else {
    draft.code.push(line)
    @advance(line, instruction_size)
  }
}

fn encode(drafts: Map<Str, Draft>, draft: Draft) -> List<u8> {
  var bytes = copy draft.bytes
  for at, line in draft.code { bytes.put_le64(instruction(drafts, draft, at, line).word()) }
  if bytes.is_empty() {
    fail Error { line: draft.line, message: "{draft.label} has no code" }
  }

  bytes
}

fn instruction(drafts: Map<Str, Draft>, draft: Draft, at: Size, line: Line) -> Instruction {
  op = Op.all.first_where(op => op.mnemonic == line.words[0])
    else fail line.error("{line.words[0]} isn't an instruction")
  operands = line.words[1..]
  expected = op.registers + Int(op.value is not :unused)
  if operands.size != expected {
    fail line.error("{op.mnemonic} takes {expected.with_noun("operand", "operands")}")
  }

  var registers: [Register; 3] = [0, 0, 0]
  for k in 0..op.registers {
    registers[k] = register(operands[k]) else fail line.error("{operands[k]} isn't a register")
  }

  word = line.words[line.words.size - 1]
  value = match op.value {
    :unused => 0
    :constant => number(line, word)
    :jump_distance => (draft.places.get(word) else fail line.error("there's no label {word}")) - at
    :call_distance => function_address(drafts, line, word) - draft.address - at * instruction_size
    :address => address_of(drafts, line, word)
  }

  Instruction { op, registers, value: i32.of(value) else fail line.error("{word} is too large") }
}

fn register(word: Str) -> Register? {
  Register.of(try u8.of(try (try word.strip_prefix("r")).parse_digits(10)))
}

fn number(line: Line, word: Str) -> Int {
  value = if word.strip_prefix("0x") is some(hex) { hex.parse_digits(16) } else { word.to_int() }
  value else fail line.error("{word} isn't a number")
}

fn function_address(drafts: Map<Str, Draft>, line: Line, label: Str) -> Address {
  if drafts.get(label) is some(draft) and draft.kind is :function { return draft.address }
  fail line.error("there's no function {label}")
}

// Reads a function's name, or that of some data with an optional offset, as in table+4.
fn address_of(drafts: Map<Str, Draft>, line: Line, word: Str) -> Int {
  (label, digits) = word.cut('+')
  draft = drafts.get(label) else fail line.error("there's no function or data {label}")
  offset = number(line, digits else return draft.address)
  if not 0 <= offset < draft.bytes.size { fail line.error("{word} isn't inside some data") }
  draft.address + offset
}
