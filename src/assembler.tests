test "each kind of operand is encoded" {
  file = assemble("""
    entry main
    data .table 1 2 0xff  ; It has no name in the executable.
    pad 5
    function main
    again:
      addr r8, .table+2
      call helper
      bne r0, r31, again
      ret
    function helper
      addi r0, r1, -7
      ret
    """)
  build = executable.parse(file)
  expect build.entry == 1
  expect build.symbols.map(symbol => (symbol.name, symbol.address))
    == [("", 0), ("main", 8), ("helper", 40)]
  expect build.symbols[0].bytes == [1, 2, 255]
  expect build.symbols[1..].flat_map(symbol => symbol.bytes.load_le64s(machine.decode)) == [
    Instruction { op: :addr, registers: [8, 0, 0], value: 2 },
    Instruction { op: :call, value: 24 },
    Instruction { op: :bne, registers: [0, 31, 0], value: -2 },
    Instruction { op: :ret },
    Instruction { op: :addi, registers: [0, 1, 0], value: -7 },
    Instruction { op: :ret },
  ]
}

// Assembles these lines, which are separated by slashes, after a whole function.
fn mistake_in(lines: Str) -> Text {
  _ = assemble("entry f\nfunction f\nret\n" + lines.replace("/", "\n")) catch e { return "{e}" }
  "none"
}

test mistake_in {
  "fly"                   => "line 4: fly isn't an instruction"
  "add r0, r1"            => "line 4: add takes 3 operands"
  "mov r0, r32"           => "line 4: r32 isn't a register"
  "set r0, x"             => "line 4: x isn't a number"
  "set r0, 2147483648"    => "line 4: 2147483648 is too large"
  "jump away"             => "line 4: there's no label away"
  "a:/a:"                 => "line 5: a is defined twice"
  "call d/data d 1"       => "line 4: there's no function d"
  "addr r0, g"            => "line 4: there's no function or data g"
  "addr r0, d+1/data d 1" => "line 4: d+1 isn't inside some data"
  "data d 256"            => "line 4: 256 isn't a byte"
  "data d 1/ret"          => "line 5: this isn't inside a function"
  "pad 8/ret"             => "line 5: this isn't inside a function"
  "pad -1"                => "line 4: bad size"
  "pad 0x7fffffff"        => "line 4: the image would be 2 GiB or more"
  "function f"            => "line 4: f is defined twice"
  "function g"            => "line 4: g has no code"
  "function é"            => "line 4: a name is printable ASCII, without +"
  "entry f"               => "line 4: expected one entry line, with one name"
}

expect assemble("") fails Error { line: 1, .. }
