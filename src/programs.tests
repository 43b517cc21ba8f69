// Random programs, and random layouts of them. They use every operation, but mostly the same few,
// so that twins, lookalikes and code that never runs are all common.
import random { Rng }
import ./assembler
import ./executable
import ./machine { Op }

// In a line's text, %0 to %2 are private registers, and # is its constant. It may hold two
// instructions, so that one can use the address that the other takes.
pub data Line { text: Text, constant: i32 = 0 }

pub type Ending =
  | returns
  | goes(Size)
  | forks(is_less: Bool, operands: Text, then: Size, otherwise: Size)

pub data Block { lines: List<Line>, ending: Ending }
pub data Function { is_named: Bool, blocks: List<Block> }

// It starts in function 0. Its symbols are numbered with the functions first.
pub data Program { functions: List<Function>, variables: List<List<u8>> }

// `symbols` has the program's number for each symbol in the file.
pub data Layout { file: List<u8>, symbols: List<Size> }

pub fn random_program(edit rng: Rng) -> Program {
  count = rng.between(1, 9)
  var program = Program { functions: [], variables: List.filled_by(3, _ => random_data(edit rng)) }
  for _ in 0..count {
    copied = if rng.chance(0.4) { rng.choice(program.functions) } else { none }
    var function = copied else random_function(edit rng, count)
    function.is_named = rng.chance(0.1)
    if rng.chance(0.3) { edit_function(edit rng, edit function, count) }
    program.functions.push(function)
  }

  program
}

pub fn random_function(edit rng: Rng, function_count: Size) -> Function {
  count = if rng.chance(0.5) { 1 } else { rng.between(2, 5) }
  blocks = List.filled_by(count, _ => Block {
    lines: List.filled_by(rng.below(4), _ => random_line(edit rng, function_count)),
    ending: if count == 1 { :returns } else { random_ending(edit rng, count) },
  })

  Function { is_named: false, blocks }
}

// It has at least two bytes, so 0 and 1 are always offsets into it.
fn random_data(edit rng: Rng) -> List<u8> {
  if rng.chance(0.8) { [u8(rng.below(2)), 0] } else { rng.bytes(rng.between(2, 9)) }
}

fn random_line(edit rng: Rng, function_count: Size) -> Line {
  (a, b, c) = (random_register(edit rng), random_register(edit rng), random_register(edit rng))
  function = "$f{rng.below(function_count)}$"
  variable = ".d{rng.below(3)}" + if rng.chance(0.3) { "+1" } else { "" }
  text = match rng.below(if rng.chance(0.5) { 8 } else { 20 }) {
    0 => "set {a}, #"
    1 | 2 => "addi {a}, {b}, #"
    3 => "sub {a}, {b}, {c}"
    4 => "store {a}, {b}, #"
    5 => "addr {a}, {variable}"
    6 | 7 => "call {function}"
    8 => "addr {a}, {function}"
    9 => "callr {a}"
    10 => "addr {a}, {function}\ncallr {a}"
    11 => "addr {b}, {variable}\nload {a}, {b}, #"
    12 => "addr {b}, {variable}\nstore {a}, {b}, #"
    else => random_arithmetic(edit rng, [a, b, c])
  }

  Line { text, constant: random_constant(edit rng) }
}

fn random_arithmetic(edit rng: Rng, registers: [Text]) -> Text {
  op = rng.choice(Op.all.filter(op => op.writes and op is not :addr)) else panic("there are some")
  "{op.mnemonic} {registers[..op.registers].join(", ")}"
    + if op.value is :constant { ", #" } else { "" }
}

// Multiples of 8 look like addresses and distances.
fn random_constant(edit rng: Rng) -> i32 {
  match rng.below(12) {
    0 => i32(8 * rng.between(-4, 20))
    1 => i32.wrap(rng.next())
    2 => if rng.chance(0.5) { i32.min_value() } else { i32.max_value() }
    3 => -1
    else => i32(rng.below(2))
  }
}

// r7 is the last of those that can't be renamed.
fn random_register(edit rng: Rng) -> Text {
  if rng.chance(0.3) { "r{[0, 0, 1, 1, 7][rng.below(5)]}" } else { "%{rng.below(3)}" }
}

fn random_ending(edit rng: Rng, count: Size) -> Ending {
  match rng.below(4) {
    0 => :returns
    1 => :goes(rng.below(count))
    else => {
      operands = "{random_register(edit rng)}, {random_register(edit rng)}"
      :forks(rng.chance(0.5), operands, rng.below(count), rng.below(count))
    }
  }
}

// Makes one small edit, which may happen to change nothing.
pub fn edit_function(edit rng: Rng, edit function: Function, function_count: Size) {
  count = function.blocks.size
  edit block = function.blocks[rng.below(count)]
  at = rng.below(block.lines.size + 1)
  match if at == block.lines.size { rng.below(2) } else { rng.below(9) } {
    0 => block.ending = random_ending(edit rng, count)
    1 => block.lines.insert(at, random_line(edit rng, function_count))
    2 => block.lines[at] = random_line(edit rng, function_count)
    3 => block.lines[at].constant = with_bit_flipped(edit rng, block.lines[at].constant)
    4 => block.lines[at].text =
      block.lines[at].text.replace_first("%{rng.below(3)}", "%{rng.below(3)}")
    5 => block.lines.remove(at)
    else => block.lines[at].text = with_near_miss(block.lines[at].text)
  }
}

// Changes just an offset into data or an operation, if the line has one of these.
fn with_near_miss(text: Str) -> Text {
  if text.contains("+1") { return text.replace("+1", "") }
  for (from, to) in [(".d0", ".d0+1"), (".d1", ".d1+1"), ("addi", "muli"), ("sub", "xor")] {
    if text.contains(from) { return text.replace(from, to) }
  }

  text
}

// Half of the time it's the lowest, which is likely to give a constant that some other line has.
pub fn with_bit_flipped(edit rng: Rng, constant: i32) -> i32 {
  bit = if rng.chance(0.5) { 0 } else { rng.below(32) }
  i32.wrap(u32.wrap(constant) ^ (u32(1) << bit))
}

// Each function after the first is one of two templates, and differs from its twins only in what it
// refers to. All the data is equal.
pub fn program_of_twins(edit rng: Rng) -> Program {
  count = rng.between(3, 7)
  templates = List.filled_by(3, _ => List.filled_by(rng.between(1, 3), _ => rng.below(5)))
  functions = List.filled_by(count, number => {
    kinds = if number == 0 { templates[0] + [0, 1] } else { templates[rng.between(1, 2)] }
    lines = kinds.map(kind => referring_line(edit rng, kind, count))
    Function { is_named: false, blocks: [Block { lines, ending: :returns }] }
  })

  Program { functions, variables: [[0, 0], [0, 0], [0, 0]] }
}

fn referring_line(edit rng: Rng, kind: Int, function_count: Size) -> Line {
  (function, variable) = ("$f{rng.between(1, function_count - 1)}$", ".d{rng.below(3)}")
  text = match kind {
    0 => "call {function}"
    1 => "addr %0, {function}\ncallr %0"
    2 => "addr r1, {function}"
    3 => "addr %1, {variable}\nstore r0, %1, 0"
    else => "addr %1, {variable}\nload r0, %1, 0\naddi r0, r0, 1"
  }

  Line { text }
}

// Makes some of the references to one of two twins lead to the other.
pub fn rewire(edit rng: Rng, edit program: Program) {
  last = program.functions.size - 1
  (one, other) = if rng.chance(0.5) {
    ("$f{rng.between(1, last)}$", "$f{rng.between(1, last)}$")
  } else {
    (".d{rng.below(3)}", ".d{rng.below(3)}")
  }

  share = if rng.chance(0.5) { 0.3 } else { 0.9 }
  for edit function in program.functions {
    for edit line in function.blocks[0].lines {
      if not rng.chance(share) { continue }
      line.text = line.text.replace(one, "?").replace(other, one).replace("?", other)
    }
  }
}

// Two versions of a program with a few edits between them, or now and then two unrelated
// programs.
pub fn two_versions(edit rng: Rng) -> (Program, Program) {
  has_twins = rng.chance(0.3)
  before = if has_twins { program_of_twins(edit rng) } else { random_program(edit rng) }
  if rng.chance(0.1) { return (before, random_program(edit rng)) }
  var after = before
  if has_twins { rewire(edit rng, edit after) }
  if rng.chance(0.2) {
    after.functions.push(random_function(edit rng, after.functions.size))
  }

  if rng.chance(0.2) {
    edit bytes = after.variables[rng.below(3)]
    if rng.chance(0.5) { bytes.push(0) } else { bytes[rng.below(bytes.size)] ^= 1 }
  }

  count = after.functions.size
  for _ in 0..rng.between(1, 3) {
    edited = rng.below(count)
    edit_function(edit rng, edit after.functions[edited], count)
  }

  (before, after)
}

// Shuffles symbols, blocks, registers and operands that commute, inverts branches, and scatters
// padding and jumps.
pub fn lay_out(edit rng: Rng, program: Program) -> Layout {
  count = program.functions.size
  symbols = shuffled(edit rng, count + program.variables.size)
  var text = "entry $f0$\n"
  for symbol in symbols {
    text.add("pad {rng.below(20)}\n")
    if symbol < count {
      text.add("function $f{symbol}$\n" + function_text(edit rng, program.functions[symbol]))
    } else {
      bytes = program.variables[symbol - count].map(byte => "{byte}")
      text.add("data .d{symbol - count} {bytes.join(" ")}\n")
    }
  }

  for number, function in program.functions {
    text = text.replace("$f{number}$", if function.is_named { "f{number}" } else { ".f{number}" })
  }

  file = assembler.assemble(text) catch e { panic("{e}") }
  Layout { file: with_swaps(edit rng, file), symbols }
}

// Swaps the registers of about half of the instructions that allow it, and changes no other byte.
pub fn with_swaps(edit rng: Rng, file: [u8]) -> List<u8> {
  var swapped = copy file
  image = file.size - Int(file.load_le32(12))
  build = executable.parse(file) catch _ { panic("it was assembled") }
  for symbol in build.symbols {
    if symbol.kind is :data { continue }
    start = image + symbol.address
    for at in start..start + symbol.bytes.size by 8 {
      first = match Op.all[file[at]].mnemonic {
        "add" | "mul" | "and" | "or" | "xor" => at + 2
        "beq" | "bne" => at + 1
        else => continue
      }

      if rng.chance(0.5) { swapped.swap(first, first + 1) }
    }
  }

  swapped
}

fn shuffled(edit rng: Rng, count: Size) -> List<Size> {
  var numbers: List<Size> = List.filled_by(count, number => number)
  rng.shuffle(edit numbers)
  numbers
}

fn function_text(edit rng: Rng, function: Function) -> Text {
  // Each piece starts with a label, and ends with a return or a jump.
  var pieces = List<Text>()
  for number, block in function.blocks {
    var piece = "b{number}:\n"
    for at, line in block.lines {
      if rng.chance(0.2) { piece.add("nop\n") }
      if rng.chance(0.2) {
        pieces.push("{piece}jump b{number}_{at}\n")
        piece = "b{number}_{at}:\n"
      }

      piece.add(line.text.replace("#", "{line.constant}") + "\n")
    }

    pieces.push(piece + ending_text(block.ending, rng.chance(0.5)))
  }

  rng.shuffle(edit pieces)
  var text = "jump b0\n"
  for piece in pieces {
    // A jump to the very next piece is usually left out.
    if rng.chance(0.8) { text = text.trim_suffix("jump {piece.cut(':').0}\n") }
    text.add(piece)
  }

  for at, register in shuffled(edit rng, 24)[..3] {
    text = text.replace("%{at}", "r{8 + register}")
  }

  text
}

fn ending_text(ending: Ending, is_inverted: Bool) -> Text {
  match ending {
    :returns => "ret\n"
    :goes(next) => "jump b{next}\n"
    :forks(is_less, operands, then, otherwise) if is_inverted =>
      "{if is_less { "bge" } else { "bne" }} {operands}, b{otherwise}\njump b{then}\n"
    :forks(is_less, operands, then, otherwise) =>
      "{if is_less { "blt" } else { "beq" }} {operands}, b{then}\njump b{otherwise}\n"
  }
}

test "the programs use every operation" {
  var rng = random.new(1), seen = Set<Op>()
  for _ in 0..50 {
    layout = lay_out(edit rng, random_program(edit rng))
    for symbol in executable.parse(layout.file).symbols {
      if symbol.kind is :data { continue }
      seen.extend(symbol.bytes.load_le64s(word => Op.all[Int(word & 0xff)]))
    }
  }

  expect seen == Set.of(Op.all)
}
