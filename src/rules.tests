// The rules in NOTES.md, tried on random programs.
import random { Rng }
import ./blocks
import ./build
import ./comparison { Comparison }
import ./interpreter
import ./judgment { judge }
import ./listing
import ./programs { Layout, Program, lay_out, random_program, two_versions, with_swaps }
import ./report
import ./samples { compare_files }
import ./verdicts { Verdict }

// An entry, in terms of the programs and not their layouts.
data Outcome { verdict: Verdict, olds: List<Size>, news: List<Size> }

fn outcomes(before: Layout, after: Layout) -> List<Outcome> {
  found = compare_files(before.file, after.file)
  count = before.symbols.size
  verdicts = judge(found).verdicts
  all = List.filled_by(verdicts.size, number => {
    members = found.ledger.entries[number].members
    Outcome {
      verdict: verdicts[number],
      olds: members.filter(n => n < count).map(n => before.symbols[n]).sorted(),
      news: members.filter(n => n >= count).map(n => after.symbols[n - count]).sorted(),
    }
  })

  all.sorted_by(outcome => (outcome.olds, outcome.news))
}

test "moving and renaming is never an edit, and no function gets the wrong partner" (seed: u32) {
  var rng = random.new(seed)
  program = random_program(edit rng)
  (before, after) = (lay_out(edit rng, program), lay_out(edit rng, program))
  found = compare_files(before.file, after.file)
  expect not judge(found).has_changes()
  expect outcomes(before, after).all(outcome => outcome.olds == outcome.news)
}

test "a changed constant is always an edit, to that function alone" (seed: u32) {
  var rng = random.new(seed)
  var program = random_program(edit rng)
  edited = rng.below(program.functions.size)
  block = rng.below(program.functions[edited].blocks.size)
  if not program.functions[edited].blocks[block].lines.any(line => line.text.has('#')) {
    program.functions[edited].blocks[block].lines.push(programs.Line { text: "set r0, #" })
  }

  before = lay_out(edit rng, program)
  lines = program.functions[edited].blocks[block].lines
  at = rng.choice(List.filled_by(lines.size, n => n).filter(n => lines[n].text.has('#')))
    else panic("one was added")

  // It's either a number that other functions have, or a new one.
  constant = programs.with_bit_flipped(edit rng, lines[at].constant)
  is_new = not program.functions.any(function => {
    function.blocks.any(each => each.lines.any(line => line.constant == constant))
  })

  program.functions[edited].blocks[block].lines[at].constant = constant
  found = outcomes(before, lay_out(edit rng, program))
  expect found.any(outcome => outcome.verdict is :edited | :ambiguous_changed)
  expect not found.any(outcome => outcome.verdict is :added | :removed)
  if not is_new { return }
  for outcome in found {
    expect outcome.olds == outcome.news
    if outcome.news.has(edited) {
      expect outcome.verdict is :edited | :ambiguous_changed
    } else {
      expect outcome.verdict is not :edited
    }
  }
}

test "addresses never decide a match, and nor does which build is the old one" (seed: u32) {
  var rng = random.new(seed)
  (before, after) = two_versions(edit rng)
  expected = outcomes(lay_out(edit rng, before), lay_out(edit rng, after))
  expect outcomes(lay_out(edit rng, before), lay_out(edit rng, after)) == expected

  mirrored = outcomes(lay_out(edit rng, after), lay_out(edit rng, before)).map(outcome => {
    verdict = match outcome.verdict {
      :added => Verdict.removed
      :removed => :added
      else => outcome.verdict
    }

    Outcome { verdict, olds: outcome.news, news: outcome.olds }
  })

  expect mirrored.sorted_by(outcome => (outcome.olds, outcome.news)) == expected
}

test "a name makes a pair, and different names are only paired if they have the same shape" (
  seed: u32,
) {
  var rng = random.new(seed)
  var (before, after) = two_versions(edit rng)
  for edit function in before.functions { function.is_named = rng.chance(0.5) }
  for edit function in after.functions { function.is_named = rng.chance(0.5) }
  (old_layout, new_layout) = (lay_out(edit rng, before), lay_out(edit rng, after))
  found = compare_files(old_layout.file, new_layout.file)
  for entry in found.ledger.entries {
    [old_node, new_node] = entry.members else continue
    (one, other) = (found.items[old_node], found.items[new_node])
    if one.symbol.name.is_empty() or other.symbol.name.is_empty() { continue }
    expect one.symbol.name == other.symbol.name or one.body.has_same_shape(other.body)
  }

  pairs = outcomes(old_layout, new_layout).map(outcome => (outcome.olds, outcome.news))
  for number, function in before.functions {
    if function.is_named and after.functions.get(number)?.is_named == true {
      expect pairs.has(([number], [number]))
    }
  }
}

// What a function does, where whatever it uses is known only by its entry.
fn behavior(found: Comparison, node: Size, seed: u64) -> List<u64> {
  (first, end) = if node < found.old_count {
    (0, found.old_count)
  } else {
    (found.old_count, found.items.size)
  }

  interpreter.run(found.items[node].symbol, seed, address => {
    at = found.items[first..end].find_last_where(item => item.symbol.address <= address)
      else panic("these programs only refer to their symbols")
    entry = found.ledger.entry_of[first + at] else panic("each node has an entry")
    u64((entry << 32) + address - found.items[first + at].symbol.address)
  })
}

test "functions that are reported as the same behave alike" (seed: u32) {
  var rng = random.new(seed)
  (before, after) = two_versions(edit rng)
  found = compare_files(lay_out(edit rng, before).file, lay_out(edit rng, after).file)
  verdicts = judge(found).verdicts
  for number, entry in found.ledger.entries {
    first = entry.members[0]
    if verdicts[number].is_change or found.items[first].symbol.kind is :data { continue }
    for member in entry.members[1..] {
      for input in 0..4 {
        expect behavior(found, member, u64(input)) == behavior(found, first, u64(input))
      }
    }
  }
}

test "a pair's listing shows a difference just when it was edited, and has every block" (
  seed: u32,
) {
  var rng = random.new(seed)
  (before, after) = two_versions(edit rng)
  found = compare_files(lay_out(edit rng, before).file, lay_out(edit rng, after).file)
  verdicts = judge(found).verdicts
  for number, entry in found.ledger.entries {
    [old_node, new_node] = entry.members else continue
    expect listing.of_pair(found, old_node, new_node, false).is_empty()
      == (verdicts[number] is :unchanged)

    (old_body, new_body) = (found.items[old_node].body, found.items[new_node].body)
    pairs = blocks.pair_up(old_body, new_body)
    expect pairs.filter_map(pair => pair.before).sorted()
      == List.filled_by(old_body.blocks.size, n => n)
    expect pairs.filter_map(pair => pair.after) == List.filled_by(new_body.blocks.size, n => n)
  }
}

test "the short report lists every change, and its totals are those of the entries" (seed: u32) {
  var rng = random.new(seed)
  (before, after) = two_versions(edit rng)
  (old_layout, new_layout) = (lay_out(edit rng, before), lay_out(edit rng, after))
  found = compare_files(old_layout.file, new_layout.file)
  judged = judge(found)
  verdicts = judged.verdicts
  text = report.write(judged, false)
  for word in ["edited", "removed", "added", "ambiguous"] {
    expect text.lines().count(line => line.starts_with(word))
      == verdicts.count(verdict => verdict.name.starts_with(word))
  }

  // If the builds differ, it says where.
  expect judged.has_changes()
    == (verdicts.any(verdict => verdict.is_change) or text.contains("the entry point was"))

  all = outcomes(old_layout, new_layout)
  for (side, unpaired, count) in [
    ("old", "removed", before.functions.size),
    ("new", "added", after.functions.size),
  ] {
    parts = ["unchanged", "edited", unpaired, "ambiguous"].map(word => {
      total = all
        .filter(outcome => outcome.verdict.name.starts_with(word))
        .sum(
          outcome => (if side == "old" { outcome.olds } else { outcome.news }).count(n => n < count)
        )
      "{total} {word}"
    })

    expect text.contains("{side} functions: {count} = {parts.join(" + ")}\n")
  }
}

test "the full report names everything in both builds exactly once" (seed: u32) {
  var rng = random.new(seed)
  (before, after) = two_versions(edit rng)
  found = compare_files(lay_out(edit rng, before).file, lay_out(edit rng, after).file)
  text = report.write(judge(found), true)
  var olds = List<Str>(), news = List<Str>()
  for line in text.lines() {
    match line.words()
        .map(word => word.trim_suffix(","))
        .filter(word => not word.starts_with("<")) {
      ["unchanged" | "edited", "function" | "data", from, "->", to, ..] => {
        olds.push(from)
        news.push(to)
      }
      ["removed", "function" | "data", address] | ["old", address] => olds.push(address)
      ["added", "function" | "data", address] | ["new", address] => news.push(address)
      else => {}
    }
  }

  addresses = found.items.map(item => build.address_text(item.symbol.address))
  expect olds.sorted().join(" ") == addresses[..found.old_count].join(" ")
  expect news.sorted().join(" ") == addresses[found.old_count..].join(" ")
}

// Makes sums far commoner, and some of them read registers that nothing has written.
fn with_more_sums(take program: Program) -> Program {
  for edit function in program.functions {
    for edit block in function.blocks {
      for edit line in block.lines {
        if line.text.starts_with("addi") and line.constant == 0 {
          line.text = line.text.replace("addi", "add").replace("#", "%2")
        }

        line.text = line.text.replace("sub", "mul")
      }
    }
  }

  program
}

// The report with --all, with the words of each instruction that commutes in a fixed order.
fn report_without_order(before: [u8], after: [u8]) -> List<Text> {
  found = compare_files(before, after)
  text = report.write(judge(found), true)
  text.lines().map(line => {
    var words = line.words().map(word => "{word.trim_suffix(",")}")
    if words.any(word => word is "add" | "mul" | "and" | "or" | "xor")
        and line.starts_with("    ") {
      words[words.size - 2..].sort()
    } else if words.any(word => word is "beq" | "bne") {
      words[words.size - 3..words.size - 1].sort()
    }

    words.join(" ")
  })
}

test "swaps change nothing in a report but how those instructions are printed" (seed: u32) {
  var rng = random.new(seed)
  (before, after) = two_versions(edit rng)
  old_file = lay_out(edit rng, with_more_sums(before)).file
  new_file = lay_out(edit rng, with_more_sums(after)).file
  expect report_without_order(with_swaps(edit rng, old_file), with_swaps(edit rng, new_file))
    == report_without_order(old_file, new_file)
}

// A loop of sums and differences, so that variables are often read before they're written.
fn loop_of_sums(edit rng: Rng) -> Program {
  lines = List.filled_by(rng.between(2, 8), _ => {
    op = ["add", "add", "mul", "sub"][rng.below(4)]
    target = if rng.chance(0.5) { "r0" } else { "%{rng.below(3)}" }
    programs.Line { text: "{op} {target}, %{rng.below(3)}, %{rng.below(3)}" }
  })

  blocks: List<programs.Block> = [
    programs.Block { lines: [programs.Line { text: "set r6, 0" }], ending: :goes(1) },
    programs.Block { lines, ending: :forks(false, "%0, %1", 1, 2) },
    programs.Block { lines: [], ending: :returns },
  ]

  Program { functions: [programs.Function { is_named: true, blocks }], variables: [] }
}

test "among swaps, a new read that renumbers the variables is the only step marked" (seed: u32) {
  var rng = random.new(seed)
  var program = loop_of_sums(edit rng)
  before = lay_out(edit rng, program)
  program.functions[0].blocks[0].lines.push(programs.Line { text: "store %{rng.below(3)}, r6, 0" })
  found = compare_files(before.file, lay_out(edit rng, program).file)
  text = listing.of_pair(found, 0, 1, false)
  marked = text.lines().filter(line => line.starts_with("    -") or line.starts_with("    +"))
  expect marked is [line] and line.contains("store")
  expect text.count("edited block") == 1
}

// One piece of code that nothing leads to. It's full of lookalikes, and may begin with a loop.
fn with_dead_code(edit rng: Rng) -> Program {
  count = rng.between(1, 6)
  var blocks: List<programs.Block> = [programs.Block { lines: [], ending: :returns }]
  for number in 1..=count {
    lines = List.filled_by(rng.between(2, 4), at => programs.Line {
      text: if rng.chance(0.8) { "addi %0, %1, #" } else { "set r0, #" },
      constant: i32(10 * number + at),
    })

    ending: programs.Ending = if number == count {
      :returns
    } else {
      :forks(true, if number == 1 { "r0, r1" } else { "%0, %1" }, number + 1, rng.between(1, count))
    }

    blocks.push(programs.Block { lines, ending })
  }

  Program { functions: [programs.Function { is_named: false, blocks }], variables: [] }
}

test "in code that never runs, moving is no edit, but trading two constants is" (seed: u32) {
  var rng = random.new(seed)
  var program = with_dead_code(edit rng)
  before = lay_out(edit rng, program)
  expect outcomes(before, lay_out(edit rng, program)).map(each => each.verdict) == [:unchanged]

  edit blocks = program.functions[0].blocks
  (one, other) = (rng.between(1, blocks.size - 1), rng.between(1, blocks.size - 1))
  (first, second) = (rng.below(blocks[one].lines.size), rng.below(blocks[other].lines.size))
  if (one, first) == (other, second) { return }
  constant = blocks[one].lines[first].constant
  blocks[one].lines[first].constant = blocks[other].lines[second].constant
  blocks[other].lines[second].constant = constant
  expect outcomes(before, lay_out(edit rng, program)).map(each => each.verdict) == [:edited]
}

// The symbols that a function calls or addresses. These programs have no code that never runs.
fn used_by(program: Program, symbol: Size) -> List<Size> {
  function = program.functions.get(symbol) else return []
  count = program.functions.size
  all: List<Size> = List.filled_by(count + program.variables.size, number => number)
  all.filter(number => {
    label = if number < count { "$f{number}$" } else { ".d{number - count}" }
    function.blocks[0].lines.any(line => line.text.contains(label))
  })
}

fn reachable(program: Program) -> Set<Size> {
  var found = Set<Size>(), pending: List<Size> = [0]
  while pending.pop() is some(symbol) {
    if not found.has(symbol) { pending.append(used_by(program, symbol)) }
    found.add(symbol)
  }

  found
}

// Copies of two functions, which the entry point starts to call, or stops calling.
fn twins_that_come_into_use(edit rng: Rng) -> [Program; 2] {
  var busy = programs.program_of_twins(edit rng)
  busy.functions[0].is_named = true
  var idle = busy
  idle.functions[0].blocks[0].lines.clear()
  if rng.chance(0.5) { programs.rewire(edit rng, edit busy) }
  if rng.chance(0.5) { [idle, busy] } else { [busy, idle] }
}

test "twins pass as identical just when no run could use them in a new pattern" (seed: u32) {
  var rng = random.new(seed)
  versions = twins_that_come_into_use(edit rng)
  layouts = versions.map(version => lay_out(edit rng, version))
  all = outcomes(layouts[0], layouts[1])
  found = compare_files(layouts[0].file, layouts[1].file)
  var at_risk = List<Outcome>()
  for side, version in versions {
    members = all.map(outcome => if side == 0 { outcome.olds } else { outcome.news })
    for symbol in reachable(version) {
      user = all[members.find_where(each => each.has(symbol)) else panic("it has an entry")]
      for target in used_by(version, symbol) {
        used = all[members.find_where(each => each.has(target)) else panic("it has an entry")]
        if used.verdict is not :ambiguous_changed | :ambiguous_identical { continue }
        expect user.verdict is not :ambiguous_identical
        expect user.verdict.is_change or used.verdict.is_change
        at_risk.push(user)
        if user.verdict is :unchanged { at_risk.push(used) }
      }
    }
  }

  verdicts = judge(found).verdicts
  for number, entry in found.ledger.entries {
    if entry.basis is :twins and verdicts[number] is :ambiguous_changed {
      expect at_risk.any(outcome => outcome.olds.has(layouts[0].symbols[entry.members[0]]))
    }
  }
}

// The blocks that a run can get to.
fn live_blocks(function: programs.Function) -> List<Size> {
  var found = List<Size>(), pending: List<Size> = [0]
  while pending.pop() is some(block) {
    if found.has(block) { continue }
    found.push(block)
    match function.blocks[block].ending {
      :returns => {}
      :goes(next) => pending.push(next)
      :forks(_, _, then, otherwise) => pending.extend([then, otherwise])
    }
  }

  found
}

// A step that's like the next few, and reads what they write.
fn similar_line(edit rng: Rng) -> programs.Line {
  op = ["load", "load", "addi"][rng.below(3)]
  programs.Line { text: "{op} %{rng.below(3)}, %{rng.below(3)}, #", constant: i32(rng.below(2)) }
}

test "one changed constant in code that can run is all that its listing marks" (seed: u32) {
  var rng = random.new(seed)
  var program = random_program(edit rng)
  for edit function in program.functions { function.is_named = true }
  block = rng.choice(live_blocks(program.functions[0])) else panic("the first block is live")
  at = rng.below(program.functions[0].blocks[block].lines.size + 1)
  count = rng.between(1, 5)
  for _ in 0..count {
    program.functions[0].blocks[block].lines.insert(at, similar_line(edit rng))
  }

  before = lay_out(edit rng, program)

  edit line = program.functions[0].blocks[block].lines[at + rng.below(count)]
  (was, now) = (line.constant, programs.with_bit_flipped(edit rng, line.constant))
  line.constant = now
  after = lay_out(edit rng, program)
  found = compare_files(before.file, after.file)
  text = listing.of_pair(found, found.roots.before, found.roots.after, false)
  marked = text.lines().filter(each => each.starts_with("    -") or each.starts_with("    +"))
  expect marked.map(each => "{Char(each[4])}{each.cut_last(',').1 else ""}")
    == ["- {was}", "+ {now}"]
  expect text.count("edited block") == 1 and not text.contains("now starts")
}
