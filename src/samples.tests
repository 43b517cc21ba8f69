// Short ways to write builds in tests. A slash separates lines of assembly.
import ./assembler
import ./build
import ./comparison { Comparison }
import ./executable
import ./judgment { judge }
import ./machine { Instruction }

// The program starts in the function `main`, unless the first line gives another entry.
pub fn file_of(lines: Str) -> List<u8> {
  entry = if lines.starts_with("entry ") { "" } else { "entry main\n" }
  assembler.assemble(entry + lines.replace("/", "\n")) catch e { panic("{e}") }
}

// The comparison borrows the files. That's why no helper can assemble them too.
pub fn compare_files(before: [u8], after: [u8]) -> Comparison {
  comparison.compare(build.load(before), build.load(after))
}

// The label of each function and piece of data, in the order of their nodes.
pub fn labels_in(lines: Str) -> List<Text> {
  lines.split('/').filter_map(line => {
    if line.words().list() is ["function" | "data", label, ..] { "{label}" } else { none }
  })
}

pub fn code_of(lines: Str) -> List<Instruction> {
  file = file_of("function main/{lines}")
  build = executable.parse(file) catch _ { panic("the assembler's files are valid") }
  build.symbols[0].bytes.load_le64s(word => machine.decode(word) else panic("it was assembled"))
}

// Each entry that isn't unchanged, as in "edited f|f". A symbol is known by its label.
pub fn changes(before: Str, after: Str) -> List<Text> {
  found = compare_files(file_of(before), file_of(after))
  labels = labels_in(before) + labels_in(after)
  var lines = List<Text>()
  for number, verdict in judge(found).verdicts {
    entry = found.ledger.entries[number]
    if verdict is :unchanged { continue }
    olds = entry.members.filter(node => node < found.old_count).map(node => labels[node])
    news = entry.members.filter(node => node >= found.old_count).map(node => labels[node])
    lines.push("{verdict.name} {olds.join(" ")}|{news.join(" ")}")
  }

  lines.sorted()
}
