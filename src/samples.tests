// Short ways to write builds in tests. A slash separates lines of assembly.
import ./assembler
import ./build
import ./comparison
import ./executable
import ./judgment { judge }
import ./machine { Instruction }

// The program starts in the function `main`.
pub fn file_of(lines: Str) -> List<u8> {
  assembler.assemble("entry main\n" + lines.replace("/", "\n")) catch e { panic("{e}") }
}

pub fn code_of(lines: Str) -> List<Instruction> {
  file = file_of("function main/{lines}")
  build = executable.parse(file) catch _ { panic("the assembler's files are valid") }
  build.symbols[0].bytes.load_le64s(word => machine.decode(word) else panic("it was assembled"))
}

// Each entry that isn't unchanged, as in "edited f|f". A symbol is known by its label.
pub fn changes(before: Str, after: Str) -> List<Text> {
  (old_file, new_file) = (file_of(before), file_of(after))
  labels = "{before}/{after}".split('/').filter_map(line => {
    if line.words().list() is ["function" | "data", label, ..] { "{label}" } else { none }
  })

  found = comparison.compare(build.load(old_file), build.load(new_file))
  var lines = List<Text>()
  for number, verdict in judge(found).verdicts {
    entry = found.ledger.entries[number]
    if verdict is :unchanged { continue }
    olds = entry.members.filter(node => node < found.old_count).map(node => labels[node])
    news = entry.members.filter(node => node >= found.old_count).map(node => labels[node])
    lines.push("{verdict.name} {olds.join(" ")}|{news.join(" ")}")
  }

  lines.sorted()
}
