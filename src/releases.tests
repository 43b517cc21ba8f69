// Tries --expect on random releases, against a slow model that's written from README.md. The model
// takes its changes from the report without --expect, and its uses from the source of the builds.
import random { Rng }
import ./assembler
import ./audit
import ./expectations
import ./judgment { judge }
import ./permits
import ./report
import ./samples { compare_files }

// A function uses some symbols, returns, and then has a use that never runs. Data only has a value.
data Source { is_data: Bool, name: Text?, value: Int, uses: List<Size>, dead_use: Size }
data Version { sources: List<Source>, entry: Size }

// One part of a report, with the positions of the sources that it lists in each build.
data Part { text: Text, verdict: Text, members: [List<Size>; 2] }

const names: List<Text> = ["a", "b", "c", "d"]
const symbol_size = 64

fn random_source(edit rng: Rng, position: Size, count: Size) -> Source {
  is_data = position > 1 and rng.chance(0.2)
  Source {
    is_data,
    name: if rng.chance(0.6) { names.get(position) } else { none },
    value: rng.below(3),
    uses: List.filled_by(if is_data { 0 } else { rng.below(3) }, _ => rng.below(count)),
    dead_use: rng.below(count),
  }
}

fn random_versions(edit rng: Rng) -> [Version; 2] {
  count = rng.between(3, 7)
  var before = Version {
    sources: List.filled_by(count, at => random_source(edit rng, at, count)),
    entry: 0,
  }

  var after = before
  if rng.chance(0.1) { after.entry = 1 }
  if rng.chance(0.3) { after.sources.push(random_source(edit rng, count, count)) }
  for _ in 0..rng.below(3) {
    at = rng.below(count)
    after.sources[at].value += 1
    if rng.chance(0.4) {
      after.sources[at] = random_source(edit rng, at, after.sources.size)
    }
  }

  // Two uses of one symbol are sent to two new versions of it, which is ambiguous.
  if rng.chance(0.2) {
    last = count - 1
    before.sources[1].uses = [last, last]
    after.sources[1].uses = [last, after.sources.size]
    after.sources[last].value = 8
    after.sources.push(Source { ..after.sources[last], name: none, value: 9 })
  }

  if rng.chance(0.5) { [before, after] } else { [after, before] }
}

fn Version.label(self, at: Size) -> Text { @sources[at].name else ".s{at}" }

// Each symbol is padded to the same size, so that its address gives its position.
fn Version.file(self) -> List<u8> {
  var text = "entry {@label(@entry)}\n"
  for at, source in @sources {
    if source.is_data {
      text.add("data {@label(at)} {source.value}\npad {symbol_size - 1}\n")
      continue
    }

    text.add("function {@label(at)}\nset r0, {source.value}\n")
    for slot, used in source.uses {
      op = if @sources[used].is_data or slot == 1 { "addr r1," } else { "call" }
      text.add("{op} {@label(used)}\n")
    }

    text.add("ret\naddr r1, {@label(source.dead_use)}\n")
    text.add("pad {symbol_size - 8 * (3 + source.uses.size)}\n")
  }

  assembler.assemble(text) catch e { panic("{e}") }
}

// Tries every set of helpers, and keeps the largest.
fn Version.area(self, wanted: [Text]) -> List<Size> {
  all: List<Size> = List.filled_by(@sources.size, at => at)
  named = all.filter(at => @sources[at].name is some(name) and wanted.has(name))
  var largest = named
  for bits in 0..(1 << all.size) {
    helpers = all.filter(at => ((bits >> at) & 1) == 1)
    if helpers.any(at => @sources[at].name is not none or at == @entry) { continue }
    area = named + helpers
    if area.size <= largest.size { continue }
    if all.any(at => not area.has(at) and @sources[at].uses.any(used => helpers.has(used))) {
      continue
    }

    var led_to = named
    for _ in helpers {
      led_to = named + helpers.filter(helper => led_to.any(at => @sources[at].uses.has(helper)))
    }

    if led_to.size == area.size { largest = area }
  }

  largest
}

fn parts_of(listing: Str) -> List<Part> {
  var parts = List<Part>()
  for line in listing.lines() {
    words = line.words().map(word => word.trim_suffix(","))
    if not line.starts_with(" ") {
      verdict = if line.ends_with("all identical") { "identical" } else { words[0] }
      parts.push(Part { text: "", verdict, members: [[], []] })
    }

    edit part = parts[parts.size - 1]
    part.text.add("{line}\n")
    positions = words.filter_map(word => {
      Size.of((try (try word.strip_prefix("0x")).parse_digits(16)) / symbol_size)
    })

    match words[..2] {
      ["edited", "function" | "data"] => part.members = [[positions[0]], [positions[1]]]
      ["removed", "function" | "data"] | ["old", _] => part.members[0].push(positions[0])
      ["added", "function" | "data"] | ["new", _] => part.members[1].push(positions[0])
      else => {}
    }
  }

  parts
}

fn allows(words: [Text], part: Part, versions: [Version; 2]) -> Bool {
  if part.verdict is "the" | "identical" | "unchanged" { return false }
  if words[0] == "inside" {
    return every side in 0..2 {
      area = versions[side].area(words[1..])
      part.members[side].all(at => area.has(at))
    }
  }

  side = Int(words[0] == "added")
  part.verdict == words[0] and part.members[side].any(at => {
    versions[side].sources[at].name == words[1] or words[1] == "0x{(at * symbol_size).hex(1)}"
  })
}

// Mostly a line that has a chance of allowing one of these parts.
fn random_line(edit rng: Rng, parts: [Part], versions: [Version; 2]) -> List<Text> {
  if rng.chance(0.5) {
    var words: List<Text> = ["inside"]
    for _ in 0..rng.between(1, 5) { words.push(names[rng.below(names.size)]) }
    return words
  }

  var verdict: Text = ["edited", "removed", "added"][rng.below(3)], at: Size = rng.below(3)
  if rng.chance(0.9) and rng.choice(parts) is some(part) {
    if part.verdict is "edited" | "removed" | "added" { verdict = part.verdict }
    at = part.members[Int(verdict == "added")].first() else at
  }

  name = if rng.chance(0.5) { versions[Int(verdict == "added")].sources[at].name } else { none }
  [verdict, name else "0x{(at * symbol_size).hex(1)}"]
}

fn expected_report(
  parts: [Part],
  totals: Str,
  lines: [List<Text>],
  versions: [Version; 2],
  lists_all: Bool,
) -> Text {
  var unexpected = List<Text>(), allowed = List<Text>(), rest = ""
  for part in parts {
    if part.verdict is "identical" | "unchanged" {
      if lists_all { rest.add(part.text) }
    } else if lines.find_where(words => allows(words, part, versions)) is some(at) {
      allowed.push("line {at + 1} allows: {part.text}")
    } else {
      unexpected.push("unexpected: {part.text}")
    }
  }

  var idle = ""
  for at, words in lines {
    if not parts.any(part => allows(words, part, versions)) {
      idle.add("line {at + 1} matched nothing: {words.join(" ")}\n")
    }
  }

  listing = unexpected.join("") + allowed.join("") + rest + idle
  passes = unexpected.is_empty() and idle.is_empty()
  listing
    + (if listing.is_empty() { "" } else { "\n" })
    + totals
    + "changes: {allowed.size + unexpected.size} = {allowed.size} allowed + {unexpected.size} unexpected\n"
    + if passes { "Everything is as expected.\n" } else { "The builds aren't as expected.\n" }
}

fn try_release(edit rng: Rng) -> Text {
  versions = random_versions(edit rng)
  found = compare_files(versions[0].file(), versions[1].file())
  judged = judge(found)
  lists_all = rng.chance(0.3)
  plain = report.write(judged, lists_all)
  totals_at = plain.find_bytes("old functions:") else panic("each build has a function")
  parts = parts_of(plain[..totals_at].trim_end())
  totals = plain[totals_at..].trim_end().cut_last('\n').0 + "\n"

  meant = List.filled_by(rng.below(4), _ => random_line(edit rng, parts, versions))
  comment = ["", "", ";a", " ; but not b c d"][rng.below(4)]
  lines = expectations.parse(meant.map(words => words.join(" ") + comment).join("\n"))
  checked = audit.check(judged, permits.look_up(found, lines))
  text = report.write_audit(judged, lines, checked, lists_all)
  expect text == expected_report(parts, totals, meant, versions, lists_all)
  text
}

test "the report on a release is the model's" (seed: u32) {
  var rng = random.new(seed)
  for _ in 0..10 { _ = try_release(edit rng) }
}

test "the random releases have every kind of outcome" {
  var rng = random.new(1)
  reports = List.filled_by(500, _ => try_release(edit rng))
  for kind in ["edited function", "edited data", "removed", "added", "ambiguous"] {
    expect reports.any(text => text.contains("allows: {kind}"))
    expect reports.any(text => text.contains("unexpected: {kind}"))
  }

  expect reports.any(text => text.contains("unexpected: the entry point"))
  expect reports.any(text => text.contains("allows") and text.ends_with("is as expected.\n"))
}
