// The command line. Only this module reads files or prints.
import cli
import io
import system
import ./assembler
import ./build { Build }
import ./comparison
import ./report

// Compares two builds by their structure. Exits with 0 if nothing changed, 1 if something did, and
// 2 if there was trouble.
type Command =
  | compare(before: cli.File, after: cli.File, Listing)  // list what changed between two builds
  | assemble(source: cli.File)  // write the executable for some assembly text to standard output

data Listing {
  all: Bool,  // list unchanged functions, blocks and data too
}

Command is cli.Cli
Listing is cli.Cli

const trouble: u8 = 2

data Trouble { message: Text }

fn compare(before: cli.File, after: cli.File, listing: Listing) -> u8 {
  old_bytes = read_file(before)
  new_bytes = read_file(after)
  found = comparison.compare(load(before, old_bytes), load(after, new_bytes))
  verdicts = found.verdicts()
  print(report.write(found, verdicts, listing.all))
  if found.has_changes(verdicts) { 1 } else { 0 }
}

fn read_file(file: cli.File) -> List<u8> {
  io.read(file.path()) catch e { fail Trouble { message: e.unquoted() } }
}

fn load(file: cli.File, bytes: [u8]) -> Build {
  build.load(bytes) catch e {
    fail Trouble { message: "{file.text()} isn't a valid executable: {e.reason}" }
  }
}

fn assemble(source: cli.File) -> u8 {
  text = io.read_text(source.path()) catch e { fail Trouble { message: e.unquoted() } }
  print(assembler.assemble(text) catch e { fail Trouble { message: "{source.text()}: {e}" } })
  0
}

fn print(output: [u8]) {
  io.with_stdout(add => add(output)) catch e {
    fail Trouble { message: "the output is incomplete: {e.text()}" }
  }
}

fn main() -> u8 {
  command = cli.read<Command>("builddiff") catch e { return cli.report(e) }
  match command {
    :compare(before, after, listing) => compare(before, after, listing)
    :assemble(source) => assemble(source)
  } catch e {
    io.report(trouble, "builddiff: {system.unquoted_line(e.message)}")
  }
}
