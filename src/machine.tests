test "the encoding, worked by hand" {
  expect decode(0) == Instruction { op: :nop }
  expect decode(0x0000_0000_1f09_0805) == Instruction { op: :sub, registers: [8, 9, 31] }
  expect decode(0xffff_fffe_0001_020a) == Instruction { op: :addi, registers: [2, 1, 0], value: -2 }
}

test "an unknown operation or register, or a stray field, isn't an instruction" {
  expect decode(25) is none
  expect decode(0x2002) is none
  expect decode(0x0101) is none
  expect decode(0x0000_0001_0000_0003) is none
}
