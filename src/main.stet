// The command line. Only this module reads files or prints.
import cli
import io
import system
import ./assembler

// Compares two builds by their structure.
type Command =
  | assemble(source: cli.File)  // write the executable for some assembly text to standard output

Command is cli.Cli

const trouble: u8 = 2

data Trouble { message: Text }

fn assemble(source: cli.File) -> u8 {
  text = io.read_text(source.path()) catch e { fail Trouble { message: e.unquoted() } }
  print(assembler.assemble(text) catch e { fail Trouble { message: "{source.text()}: {e}" } })
  0
}

fn print(output: [u8]) {
  io.with_stdout(add => add(output)) catch e {
    fail Trouble { message: "the output is incomplete: {e.text()}" }
  }
}

fn main() -> u8 {
  command = cli.read<Command>("builddiff") catch e { return cli.report(e) }
  match command {
    :assemble(source) => assemble(source)
  } catch e {
    io.report(trouble, "builddiff: {system.unquoted_line(e.message)}")
  }
}
