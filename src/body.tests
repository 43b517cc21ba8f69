import ./samples { file_of }

fn body_of(lines: Str) -> Body {
  file = file_of(lines)
  build = executable.parse(file)
  normalize(build.symbols[build.entry], build.symbols)
}

fn is_same(first: Str, second: Str) -> Bool {
  body_of("function main/{first}").has_same_code(body_of("function main/{second}"))
}

test "calls and addresses become references, wherever their symbols are" {
  main = "function main/call f/addr r8, d+1/addr r0, f/ret"
  near = body_of("{main}/function f/ret/data d 1 2")
  far = body_of("data d 1 2/pad 99/function f/ret/{main}")
  expect near.has_same_code(far)
  expect near.references.map(reference => reference.symbol) == [1, 2, 1]
  expect far.references.map(reference => reference.symbol) == [1, 0, 1]
}

test is_same {
  "set r8, 1/mov r0, r8/ret", "nop/set r30, 1/mov r0, r30/ret"       => true
  "addi r0, r0, 1/ret", "addi r0, r0, 2/ret"                         => false
  "addr r0, d/ret/data d 1 2", "addr r0, d+1/ret/data d 1 2"         => false
  "blt r0, r1, a/set r0, 1/a:/ret", "bge r0, r1, a/set r0, 1/a:/ret" => false
  "ret/set r8, 1/mov r0, r8", "ret/mov r0, r9/nop/set r9, 1"         => true
  "ret/set r8, 1", "ret/set r8, 2"                                   => false
}

test "only a sum, a product, a bit operation or a test for equality can be swapped" {
  op = each(Op.all.filter(op => op.registers >= 2))
  (x, y) = each(("r1", "r2"), ("r7", "r8"), ("r8", "r9"))
  start = each("set r8, 1/set r9, 2", "ret")
  target = if op.registers == 3 { " r0," } else { "" }
  value = match op.value {
    :constant => ", 0"
    :jump_distance => ", a"
    else => ""
  }

  code = "{start}/{op.mnemonic}{target} X, Y{value}/set r0, 1/a:/ret"
  is_ignored = op.mnemonic is "add" | "mul" | "and" | "or" | "xor" | "beq" | "bne"
    or (start, x) == ("ret", "r8")  // Private registers aren't compared in code that never runs.
  expect is_same(code.replace("X", x).replace("Y", y), code.replace("X", y).replace("Y", x))
    == is_ignored
}

test "nothing else about a sum is simplified" {
  expect not is_same("add r0, r1, r2/ret", "add r1, r0, r2/ret")
  expect not is_same("add r0, r1, r2/ret", "add r2, r1, r0/ret")
  expect not is_same("add r0, r1, r2/ret", "add r0, r1, r1/ret")
  expect not is_same("add r8, r1, r2/add r0, r8, r3/ret", "add r8, r2, r3/add r0, r1, r8/ret")
}

test "a constant that shifts along with an address is still a change" {
  expect not is_same("set r0, 16/ret/function f/ret", "set r0, 24/ret/pad 8/function f/ret")
}

fn flaw_in(first: Instruction) -> Flaw? {
  bytes = concat([first.word().le_bytes(), Instruction { op: :ret }.word().le_bytes()])
  symbol = Symbol { kind: :function, name: "", address: 8, bytes }
  _ = normalize(symbol, [symbol]) catch flaw { return flaw }
  none
}

test flaw_in {
  Instruction { op: :call, value: 0 }  => none
  Instruction { op: :call, value: 8 }  => Flaw { at: 0, problem: :bad_call }
  Instruction { op: :addr, value: 0 }  => Flaw { at: 0, problem: :bad_address }
  Instruction { op: :addr, value: 16 } => Flaw { at: 0, problem: :bad_address }
  Instruction { op: :ret, value: 1 }   => Flaw { at: 0, problem: :bad_instruction }
}

test "a swap is no edit where both variables first appear, and are only written later" {
  first = each("add r0, X, Y", "beq X, Y, b", "xor r0, X, Y/mul r1, r9, r8")
  code = "a:/{first}/b:/set r8, 1/set r9, 2/blt r0, r1, a/ret"
  before = code.replace("X, Y", "r8, r9")
  after = code.replace("X, Y", "r9, r8")
  expect is_same(before, after)
  expect not is_same(before.replace("r0, r1", "r8, r9"), after.replace("r0, r1", "r9, r8"))
}

// An add or a sub that reads two of r8 to r11. Nothing writes those, so only reads tell them apart.
data Read { is_sum: Bool, first: Int, second: Int }

fn steps_of_reads(reads: [Read]) -> List<Operands> {
  code = reads.map(each => Instruction {
    op: if each.is_sum { :add } else { :sub },
    registers: [0, u8(8 + each.first), u8(8 + each.second)],
  })

  bytes = (code + [Instruction { op: :ret }]).flat_map(each => copy each.word().le_bytes()[..])
  symbol = Symbol { kind: :function, name: "", address: 0, bytes }
  normalize(symbol, [symbol]).steps.map(step => step.operands)
}

// Tries every renaming, and returns the least number that stands for the reads.
fn least_spelling(reads: [Read], renamings: [[Int; 4]]) -> Int {
  spellings = renamings.map(names => {
    var number = 0
    for each in reads {
      (x, y) = (names[each.first], names[each.second])
      number = 16 * number + if each.is_sum { 4 * min(x, y) + max(x, y) } else { 4 * x + y }
    }

    number
  })

  spellings.min() else panic("there's a renaming")
}

test "any three reads have the same form just when renaming and swapping makes them equal" {
  kinds = each(0..8)
  renamings = List
    .filled_by(256, n => [n & 3, (n >> 2) & 3, (n >> 4) & 3, n >> 6])
    .filter(names => Set.of(names).size == 4)
  var forms = Map<Int, List<Operands>>()
  for bits in 0..4096 {
    reads = List.filled_by(3, at => Read {
      is_sum: ((kinds >> at) & 1) == 1,
      first: (bits >> (4 * at)) & 3,
      second: (bits >> (4 * at + 2)) & 3,
    })

    form = steps_of_reads(reads)
    expect forms.get_or_insert(least_spelling(reads, renamings), form) == form
  }

  expect Set.of(forms.values()).size == forms.size
}
