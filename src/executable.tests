import codec

// A function named f at address 8, which only returns, and two bytes of data at address 17.
fn sample() -> List<u8> {
  header = "57434231 08000000 02000000 13000000"
  symbols = "08000000 08000000 00 0100 66 11000000 02000000 01 0000"
  image = "0000000000000000 0100000000000000 00 abcd"
  codec.from_hex((header + symbols + image).replace(" ", "")) else panic("it's hex")
}

fn problem_with_byte(at: Size, byte: u8) -> Problem? {
  var file = sample()
  file[at] = byte
  _ = parse(file) catch problem { return problem }
  none
}

test "a file that was written by hand is read, and written back the same" {
  file = sample()
  build = parse(file)
  expect build.entry == 0 and build.symbols.size == 2
  expect build.symbols[0].name == "f" and build.symbols[0].kind == :function
  expect build.symbols[1] == Symbol { kind: :data, name: "", address: 17, bytes: [0xab, 0xcd] }
  expect write(build.symbols, 8) == file
}

test "an address belongs to the symbol that holds it" {
  file = sample()
  symbols = parse(file).symbols
  expect [7, 16, 19, -1].all(address => symbol_around(symbols, address) is none)
  expect symbol_around(symbols, 15) == 0 and symbol_around(symbols, 18) == 1
  expect function_at(symbols, 8) == 0
  expect function_at(symbols, 9) is none and function_at(symbols, 17) is none
}

test problem_with_byte {
  0, 'X'   => :not_executable
  4, 17    => :bad_entry
  8, 1     => :trailing_bytes
  11, 0xff => :truncated
  15, 0x80 => :too_large
  20, 0    => :bad_size
  20, 7    => :bad_size
  24, 2    => :bad_kind
  27, ' '  => :bad_name
  28, 15   => :out_of_order
  32, 3    => :outside_image
  32, 1    => :unclaimed
  39, 1    => :unclaimed
}

test "a file that's cut short anywhere, or has more after it, is refused" {
  file = sample()
  for size in 0..file.size { expect parse(file[..size]) fails _ }
  expect parse(file + [0]) fails _
}
