// The command line. Only this module reads files or prints.
import cli
import io
import system
import ./assembler
import ./audit
import ./build { Build }
import ./comparison { Comparison }
import ./expectations
import ./judgment { judge }
import ./permits
import ./report

// Compares two builds by their structure. Exits with 0 if nothing changed, 1 if something did, and
// 2 if there was trouble. With --expect, 0 means that just what was meant changed.
type Command =
  | compare(before: cli.File, after: cli.File, Listing)  // list what changed between two builds
  | assemble(source: cli.File)  // write the executable for some assembly text to standard output

data Listing {
  all: Bool,         // list unchanged functions, blocks and data too
  meant: cli.File?,  // check the changes against those that FILE lists
}

Command is cli.Cli
Listing is cli.Cli { meant as "--expect FILE" }

const trouble: u8 = 2

data Trouble { message: Text }

fn compare(before: cli.File, after: cli.File, listing: Listing) -> u8 {
  // It compares what it read from the two files, the right way around.
  claim before comparison.compare(old_build, _) {
    any read_file(file) returned bytes {
      identical(file, before) and load(_, bytes) returned old_build
    }
  }

  claim before comparison.compare(_, new_build) {
    any read_file(file) returned bytes {
      identical(file, after) and load(_, bytes) returned new_build
    }
  }

  // The last line that it prints and its exit code both say whether they're the same program.
  claim if succeeds and listing.meant is none {
    any judge(found) returned judged {
      comparison.compare(_, _) returned found
        and result == (if judged.is_same_program() { 0 } else { 1 })
        and io.printed() is some(text)
        and text.ends_with(if result == 0 { "Nothing changed.\n" } else { "The builds differ.\n" })
    }
  }

  // With --expect, the answer is the check's, and that only gets the finished comparison.
  claim if succeeds and listing.meant is some(meant) {
    any check(found, file, _) returned code {
      result == code and identical(file, meant) and comparison.compare(_, _) returned found
    }
  }

  old_bytes = read_file(before)
  new_bytes = read_file(after)
  found = comparison.compare(load(before, old_bytes), load(after, new_bytes))
  if listing.meant is some(file) { return check(found, file, listing.all) }
  judged = judge(found)
  print(report.write(judged, listing.all))
  if judged.has_changes() { 1 } else { 0 }
}

fn check(found: Comparison, file: cli.File, lists_all: Bool) -> u8 {
  // It checks this comparison's own verdicts against the lines of this file.
  claim before audit.check(judged, granted) {
    judge(found) returned judged and any read_file(source) returned bytes {
      identical(source, file) and any expectations.parse(parsed) returned lines {
        parsed == bytes and permits.look_up(found, lines) returned granted
      }
    }
  }

  // The last line that it prints and its exit code both say whether that passed.
  claim if succeeds {
    any audit.check(judged, _) returned checked {
      result == (if checked.passes(judged.verdicts) { 0 } else { 1 })
        and io.printed() is some(text)
        and text.ends_with(
          if result == 0 {
            "Everything is as expected.\n"
          } else {
            "The builds aren't as expected.\n"
          }
        )
    }
  }

  bytes = read_file(file)
  lines = expectations.parse(bytes) catch e { fail Trouble { message: "{file.text()}: {e}" } }
  granted = permits.look_up(found, lines) catch e { fail Trouble { message: "{file.text()}: {e}" } }
  judged = judge(found)
  checked = audit.check(judged, granted)
  print(report.write_audit(judged, lines, checked, lists_all))
  if checked.passes(judged.verdicts) { 0 } else { 1 }
}

fn read_file(file: cli.File) -> List<u8> {
  claim if succeeds {
    any io.read(path, _) returned bytes { identical(path, file.path()) and bytes == result }
  }

  io.read(file.path()) catch e { fail Trouble { message: e.unquoted() } }
}

fn load(file: cli.File, bytes: [u8]) -> Build {
  claim if succeeds { build.load(bytes) returned result }

  build.load(bytes) catch e {
    fail Trouble { message: "{file.text()} isn't a valid executable: {e.reason}" }
  }
}

fn assemble(source: cli.File) -> u8 {
  text = io.read_text(source.path()) catch e { fail Trouble { message: e.unquoted() } }
  print(assembler.assemble(text) catch e { fail Trouble { message: "{source.text()}: {e}" } })
  0
}

fn print(output: [u8]) {
  io.with_stdout(add => add(output)) catch e {
    fail Trouble { message: "the output is incomplete: {e.text()}" }
  }
}

fn main() -> u8 {
  // A comparison's exit code is the program's, and trouble is never taken for an answer.
  claim every compare(_, _, _) returned code { result == code }
  claim if compare failed _ { result == 2 }

  command = cli.read<Command>("builddiff", reject_repeats: true) catch e { return cli.report(e) }
  match command {
    :compare(before, after, listing) => compare(before, after, listing)
    :assemble(source) => assemble(source)
  } catch e {
    io.report(trouble, "builddiff: {system.unquoted_line(e.message)}")
  }
}
