// The file that holds a build. Numbers are little-endian, and an address is an offset in the image.
//
//   4 bytes   "WCB1"
//   4 bytes   the address of the function that the program starts in
//   4 bytes   the number of symbols
//   4 bytes   the size of the image, below 2^31
//   symbols   in order of address, and not overlapping. Each is
//               4 bytes   its address
//               4 bytes   its size, above 0. A function's is a multiple of 8
//               1 byte    0 for a function, or 1 for data
//               2 bytes   the size of its name, or 0 if it has none
//               the name, in printable ASCII with no spaces
//   the image Bytes outside every symbol are zero, so that no change can hide there.

must not panic

import cursor
import ./machine

const magic = "WCB1"

// These fit in an instruction's value, and so does the distance between any two.
pub type Address = Int where 0 <= it < 1 << 31

pub type Kind = function | data

pub data Symbol { kind: Kind, name: Str, address: Address, bytes: [u8] }

// `entry` is the position in `symbols` of the function that the program starts in.
pub data Executable { symbols: List<Symbol>, entry: Size }

pub table Problem | message: Str {
  not_executable  | "it doesn't begin with WCB1"
  truncated       | "it's cut short"
  trailing_bytes  | "there's more after the end of the image"
  too_large       | "its image is 2 GiB or more"
  bad_kind        | "a symbol is neither a function nor data"
  bad_name        | "a name isn't printable ASCII without spaces"
  bad_size        | "a symbol is empty, or a function isn't a whole number of instructions"
  out_of_order    | "its symbols overlap or are out of order"
  outside_image   | "a symbol lies outside the image"
  unclaimed       | "there are bytes other than zero outside every symbol"
  bad_entry       | "its entry point isn't the start of a function"
}

pub fn is_valid_name(name: [u8]) -> Bool {
  name.size <= 0xffff and name.all(byte => byte is '!'..='~')
}

pub fn parse(file: [u8]) -> Executable fails Problem {
  claim never panics

  // There are as many symbols as the header says, and the program starts where it says.
  claim if succeeds {
    file.size >= 16
      and result.symbols.size == file.load_le32(8)
      and result.symbols.get(result.entry) is some(first)
      and first.kind is :function
      and first.address == file.load_le32(4)
  }

  // No change can hide outside the symbols.
  claim if succeeds {
    file.size >= 16 + file.load_le32(12)
      and cover(result.symbols, file[file.size - file.load_le32(12)..])
  }

  rest = file.strip_prefix(magic) else fail Problem.not_executable
  if rest.size < 12 { fail Problem.truncated }
  entry_address = rest.load_le32(0)
  symbol_count = rest.load_le32(4)
  image_size = Address.of(rest.load_le32(8)) else fail Problem.too_large
  if image_size > rest.size - 12 { fail Problem.truncated }

  image = rest[rest.size - image_size..]
  var table = cursor.new(rest[12..rest.size - image_size])
  var symbols = List<Symbol>(), end: Size = 0
  for count in 0..symbol_count {
    invariant symbols.size == count and end <= image.size and cover(symbols, image[..end])

    symbol = parse_symbol(edit table, image) catch cursor.Error(_) { fail Problem.truncated }
    check_gap(image.slice(end, symbol.address) else fail Problem.out_of_order)
    end = symbol.address + symbol.bytes.size
    symbols.push(symbol)
  }

  if not table.is_at_end() { fail Problem.trailing_bytes }
  check_gap(image[end..])
  entry = function_at(symbols, entry_address) else fail Problem.bad_entry
  Executable { symbols, entry }
}

// Whether the symbols hold their own parts of the image, without overlapping, and the rest is zero.
spec fn cover(symbols: [Symbol], image: [u8]) -> Bool {
  (every symbol in symbols { appears_at(image, symbol.bytes, symbol.address) })
    and (every at in 1..symbols.size {
      symbols[at - 1].address + symbols[at - 1].bytes.size <= symbols[at].address
    })
    and every address, byte in image {
      byte == 0 or symbols.any(symbol => 0 <= address - symbol.address < symbol.bytes.size)
    }
}

fn parse_symbol(edit table: cursor.Cursor, image: [u8]) -> Symbol {
  claim if succeeds { result.address + result.bytes.size <= image.size }
  claim if succeeds {
    result.bytes == image[result.address..result.address + result.bytes.size]
  }

  address = Address.of(table.le32()) else fail Problem.outside_image
  size = table.le32()
  kind = Kind.all.get(table.u8()) else fail Problem.bad_kind
  name_size = table.le16()
  name = table.bytes(name_size).utf8() else fail Problem.bad_name
  if not is_valid_name(name) { fail Problem.bad_name }
  if size == 0 or (kind is :function and size % machine.instruction_size != 0) {
    fail Problem.bad_size
  }

  bytes = image.slice(address, address + size) else fail Problem.outside_image
  Symbol { kind, name, address, bytes }
}

fn check_gap(gap: [u8]) {
  if gap.any(byte => byte != 0) { fail Problem.unclaimed }
}

// Returns the position of the symbol that holds this address.
pub fn symbol_around(symbols: [Symbol], address: Int) -> Size? {
  claim if result is some(at) {
    at < symbols.size
      and symbols[at].address <= address < symbols[at].address + symbols[at].bytes.size
  }

  at = try Size.of(symbols.partition_point(symbol => symbol.address <= address) - 1)
  if 0 <= address - symbols[at].address < symbols[at].bytes.size { at } else { none }
}

// Returns the position of the function that starts at this address.
pub fn function_at(symbols: [Symbol], address: Int) -> Size? {
  at = try symbol_around(symbols, address)
  if symbols[at].kind is :function and symbols[at].address == address { at } else { none }
}

// Writes symbols that are in order of address, with zeros between them.
pub fn write(symbols: [Symbol], entry_address: Address) -> List<u8> fails Problem {
  var table = List<u8>(), image = List<u8>()
  for symbol in symbols {
    if symbol.address < image.size { fail Problem.out_of_order }
    if not is_valid_name(symbol.name) { fail Problem.bad_name }
    table.put_le32(u32(symbol.address))
    table.put_le32(u32.of(symbol.bytes.size) else fail Problem.too_large)
    table.push(u8(Int(symbol.kind)))
    table.put_le16(u16(symbol.name.size))
    table.extend(symbol.name)
    image.grow_to(symbol.address, 0)
    image.extend(symbol.bytes)
  }

  var file = copy magic.bytes
  file.put_le32(u32(entry_address))
  file.put_le32(u32.of(symbols.size) else fail Problem.too_large)
  file.put_le32(u32(Address.of(image.size) else fail Problem.too_large))
  file.append(table)
  file.append(image)
  file
}
