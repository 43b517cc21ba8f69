// Rule 6 in NOTES.md, tried on whole builds: if nothing is said to have changed, they run alike
// from their entry points. The runs don't use the matcher's pairs, so they'd show twins that it
// mixed up.
import random
import ./comparison { Comparison }
import ./interpreter { run_build }
import ./judgment { judge }
import ./programs { lay_out, program_of_twins, rewire, two_versions }
import ./samples { compare_files, file_of }

fn is_said_to_differ(before: [u8], after: [u8]) -> Bool {
  found = compare_files(before, after)
  judge(found).has_changes()
}

fn run_alike(before: [u8], after: [u8]) -> Bool {
  [0, 1, 2].all(seed => run_build(before, u64(seed)) == run_build(after, u64(seed)))
}

// Two twin functions each count in one of two twin variables. The bits of `wiring` choose which,
// and also main's three calls and the variable that it reads.
fn wired(wiring: Int) -> List<u8> {
  calls = [0, 1, 2].map(bit => "call .f{(wiring >> bit) & 1}").join("/")
  reads = [3, 4, 5].map(bit => "addr r8, .d{(wiring >> bit) & 1}/load r0, r8, 0")
  count = "addi r0, r0, 1/store r0, r8, 0/ret"
  functions = "function .f0/{reads[0]}/{count}/function .f1/{reads[1]}/{count}"
  file_of("function main/{calls}/{reads[2]}/ret/{functions}/data .d0 0/data .d1 0")
}

// The same program, with the two functions' labels exchanged.
fn with_functions_swapped(wiring: Int) -> Int {
  ((wiring ^ 0b111) & 0b100_111) | ((wiring & 0b1000) << 1) | ((wiring & 0b10_000) >> 1)
}

test "of all the ways to wire up twins, only those that just swap labels are the same" {
  files = List.filled_by(64, wiring => wired(wiring))
  for before in 0..64 {
    swapped = with_functions_swapped(before)
    relabelings = [before, before ^ 0b111_000, swapped, swapped ^ 0b111_000]
    for after in 0..64 {
      expect is_said_to_differ(files[before], files[after]) == not relabelings.has(after)
      if relabelings.has(after) { expect run_alike(files[before], files[after]) }
    }
  }
}

test "builds whose twins were rewired run alike, or are said to differ" (seed: u32) {
  var rng = random.new(seed)
  var program = program_of_twins(edit rng)
  before = lay_out(edit rng, program).file
  for _ in 0..4 {
    rewire(edit rng, edit program)
    after = lay_out(edit rng, program).file
    expect is_said_to_differ(before, after) or run_alike(before, after)
  }
}

test "edited builds run alike, or are said to differ" (seed: u32) {
  var rng = random.new(seed)
  (before, after) = two_versions(edit rng)
  (old_file, new_file) = (lay_out(edit rng, before).file, lay_out(edit rng, after).file)
  expect is_said_to_differ(old_file, new_file) or run_alike(old_file, new_file)
}

// This one has every kind of damage that no compiler would make.
test "a build with one bit flipped is refused, runs alike, or is said to differ" (seed: u32) {
  var rng = random.new(seed)
  before = lay_out(edit rng, programs.random_program(edit rng)).file
  for _ in 0..8 {
    var after = copy before
    after[rng.below(after.size)] ^= u8(1) << rng.below(8)
    differs = is_said_to_differ(before, after) catch _ { continue }
    expect differs or run_alike(before, after)
  }
}

test "two layouts of a program are said to be the same, and do run alike" (seed: u32) {
  var rng = random.new(seed)
  program = if rng.chance(0.5) {
    program_of_twins(edit rng)
  } else {
    programs.random_program(edit rng)
  }

  (before, after) = (lay_out(edit rng, program).file, lay_out(edit rng, program).file)
  expect not is_said_to_differ(before, after) and run_alike(before, after)
}

// What a function does, where whatever it uses is known only by its entry.
fn behavior(found: Comparison, node: Size, seed: u64) -> List<u64> {
  (first, end) = if node < found.old_count {
    (0, found.old_count)
  } else {
    (found.old_count, found.items.size)
  }

  interpreter.run(found.items[node].symbol, seed, address => {
    at = found.items[first..end].find_last_where(item => item.symbol.address <= address)
      else panic("these programs only refer to their symbols")
    entry = found.ledger.entry_of[first + at] else panic("each node has an entry")
    u64((entry << 32) + address - found.items[first + at].symbol.address)
  })
}

test "functions that are reported as the same behave alike" (seed: u32) {
  var rng = random.new(seed)
  (before, after) = two_versions(edit rng)
  found = compare_files(lay_out(edit rng, before).file, lay_out(edit rng, after).file)
  verdicts = judge(found).verdicts
  for number, entry in found.ledger.entries {
    first = entry.members[0]
    if verdicts[number].is_change or found.items[first].symbol.kind is :data { continue }
    for member in entry.members[1..] {
      for input in 0..4 {
        expect behavior(found, member, u64(input)) == behavior(found, first, u64(input))
      }
    }
  }
}
