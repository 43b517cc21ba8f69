// Short ways to write builds in tests. A slash separates lines of assembly.
import ./assembler
import ./executable
import ./machine { Instruction }

// The program starts in the function `main`.
pub fn file_of(lines: Str) -> List<u8> {
  assembler.assemble("entry main\n" + lines.replace("/", "\n")) catch e { panic("{e}") }
}

pub fn code_of(lines: Str) -> List<Instruction> {
  file = file_of("function main/{lines}")
  build = executable.parse(file) catch _ { panic("the assembler's files are valid") }
  build.symbols[0].bytes.load_le64s(word => machine.decode(word) else panic("it was assembled"))
}
