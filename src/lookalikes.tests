// Known fixes to builds that are full of lookalikes. Each report has to list just what was done.
import random { Rng }
import ./samples { changes }

// A function of some steps and then its uses of other pieces, or else some bytes of data.
data Piece {
  is_data: Bool = false,
  is_named: Bool = false,
  steps: List<Int>,
  uses: List<Size> = [],
}

// The first piece is the entry point.
fn label(pieces: [Piece], number: Size) -> Text {
  if number == 0 { "main" } else if pieces[number].is_named { "p{number}" } else { ".p{number}" }
}

fn text_of(pieces: [Piece]) -> Text {
  var lines = List<Text>()
  for number, piece in pieces {
    if piece.is_data {
      lines.push("data {label(pieces, number)} {piece.steps.map(byte => "{byte}").join(" ")}")
      continue
    }

    lines.push("function {label(pieces, number)}")
    for step in piece.steps { lines.push("load r0, r0, {step}") }
    for used in piece.uses {
      lines.push("{if pieces[used].is_data { "addr r1," } else { "call" }} {label(pieces, used)}")
    }

    lines.push("ret")
  }

  lines.join("/")
}

// Each piece is used by an earlier one, often the one just before, so that there are long chains.
fn random_pieces(edit rng: Rng) -> List<Piece> {
  var pieces: List<Piece> = [Piece { steps: [] }], functions: List<Size> = [0]
  for number in 1..rng.between(3, 14) {
    for _ in 0..if rng.chance(0.2) { 2 } else { 1 } {
      user = functions[if rng.chance(0.5) { functions.size - 1 } else { rng.below(functions.size) }]
      pieces[user].uses.push(number)
    }

    is_data = rng.chance(0.25)
    steps = List.filled_by(rng.between(1, 3), _ => rng.below(2))
    pieces.push(Piece { is_data, is_named: rng.chance(0.1), steps })
    if not is_data { functions.push(number) }
  }

  pieces
}

// Equal code would outweigh the sites. So a fix gives its piece a constant that the old build
// lacks, and a piece that's new or untouched has one of its own.
test "what's used at the same sites is paired, whatever else has its shape or is like it" (
  seed: u32,
) {
  var rng = random.new(seed)
  var before = random_pieces(edit rng)
  var after = copy before, expected = List<Text>()
  for number in 1..before.size {
    if rng.chance(0.4) {
      before[number].steps[0] = 40 + number
      after[number].steps[0] = 40 + number
      continue
    }

    expected.push("edited {label(before, number)}|{label(before, number)}")
    if rng.chance(0.8) { after[number].steps.push(7) } else { after[number].steps[0] = 8 }
    if rng.chance(0.7) { continue }
    var stranger = Piece { ..before[number], is_named: false }
    stranger.steps[0] = 10 + number
    for edit used in stranger.uses {
      if rng.chance(0.5) { used = rng.between(1, after.size - 1) }
    }

    after.push(stranger)
    expected.push("added |{label(after, after.size - 1)}")
  }

  expect changes(text_of(before), text_of(after)) == expected.sorted()
}

test "the same fix is found all the way down two equal chains" {
  var before: List<Piece> = [Piece { steps: [], uses: [1, 2] }]
  for number in 1..=40 {
    uses: List<Size> = if number <= 38 { [number + 2] } else { [] }
    level = (number + 1) / 2
    before.push(Piece { steps: List.filled_by(2 * level, at => 100 * level + at), uses })
  }

  var after = copy before, expected = List<Text>()
  for number in 1..=40 {
    if number % 6 is 3 | 4 { continue }
    after[number].steps.push(7)
    expected.push("edited .p{number}|.p{number}")
  }

  expect changes(text_of(before), text_of(after)) == expected.sorted()
}

// Adds something that's unlike what any other call adds, and wrappers around it. Returns the last.
fn add_wrapped(edit rng: Rng, edit pieces: List<Piece>) -> Size {
  number = pieces.size
  match rng.below(3) {
    0 => pieces.push(Piece { is_data: rng.chance(0.5), is_named: true, steps: [0] })
    1 => pieces.push(Piece { is_data: rng.chance(0.5), steps: [number] })
    else => {
      // Only its named user tells this data from the rest.
      pieces.push(Piece { is_data: true, steps: [0, 0] })
      pieces.push(Piece { is_named: true, steps: [1], uses: [number] })
    }
  }

  var wrapped = number
  for _ in 0..rng.between(1, 3) {
    pieces.push(Piece { steps: [], uses: [wrapped] })
    wrapped = pieces.size - 1
  }

  wrapped
}

test "a call that's added or dropped is the only edit, whatever its neighbors wrap" (seed: u32) {
  var rng = random.new(seed), before: List<Piece> = [Piece { steps: [] }]
  wrappers = List.filled_by(rng.between(2, 4), _ => add_wrapped(edit rng, edit before))
  before[0].uses = List.filled_by(rng.between(1, 6), _ => wrappers[rng.below(wrappers.size)])
  var after = copy before
  after[0].uses.insert(rng.below(before[0].uses.size + 1), wrappers[rng.below(wrappers.size)])
  expect changes(text_of(before), text_of(after)) == ["edited main|main"]
  expect changes(text_of(after), text_of(before)) == ["edited main|main"]
}

// Adds two to four equal copies of something, and returns them. Those that have data of their own
// get a shape of their own too, for the limit on spare copies in NOTES.md.
fn add_copies(edit rng: Rng, edit pieces: List<Piece>) -> List<Size> {
  (kind, constant) = (rng.below(5), pieces.size)
  steps = List.filled(if kind == 4 { constant } else { 1 }, Int(constant))
  List.filled_by(rng.between(2, 4), _ => {
    if kind == 4 { pieces.push(Piece { is_data: true, steps: [constant] }) }
    number = pieces.size
    uses: List<Size> = match kind {
      2 => [0]
      3 => [number]
      4 => [number - 1]
      else => []
    }

    pieces.push(Piece { is_data: kind == 0, steps, uses })
    number
  })
}

test "when uses move among equal copies, none of those is added, removed or edited" (seed: u32) {
  var rng = random.new(seed), before: List<Piece> = [Piece { steps: [] }]
  families = List.filled_by(rng.between(1, 3), _ => add_copies(edit rng, edit before))
  var after = copy before
  for _ in 0..rng.between(2, 6) {
    copies = families[rng.below(families.size)]
    (was, now) = (copies[rng.below(copies.size)], copies[rng.below(copies.size)])
    before.push(Piece { is_named: true, steps: [], uses: [was] })
    after.push(Piece { is_named: true, steps: [], uses: [now] })
  }

  for change in changes(text_of(before), text_of(after)) {
    expect change.starts_with("ambiguous") or change.starts_with("edited p")
  }
}

// Nothing tells piece 1 from its lookalikes until piece 7 is paired by its site. So it's
// one of the matcher's last pairs, and the data that it addresses is left ambiguous.
test "twins aren't passed as identical once an unchanged function that uses them can run" {
  before: List<Piece> = [
    Piece { steps: [] },
    Piece { steps: [0], uses: [12] },
    Piece { is_data: true, steps: [0] },
    Piece { steps: [0], uses: [5] },
    Piece { steps: [1], uses: [11] },
    Piece { is_data: true, steps: [0] },
    Piece { steps: [0], uses: [9, 7] },
    Piece { steps: [0], uses: [5] },
    Piece { steps: [0] },
    Piece { steps: [1], uses: [7] },
    Piece { steps: [1], uses: [1] },
    Piece { steps: [0], uses: [5] },
    Piece { is_data: true, steps: [0] },
  ]

  var after = copy before
  for edited in [7, 8] { after[edited].steps.insert(0, 7) }
  expect changes(text_of(before), text_of(after)).has("ambiguous_identical .p2 .p12|.p2 .p12")
  after[0].uses = [1, 6, 2]
  expect changes(text_of(before), text_of(after)).has("ambiguous_changed .p2 .p12|.p2 .p12")
}
