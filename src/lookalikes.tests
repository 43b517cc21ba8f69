// Known fixes to builds that are full of lookalikes. Each report has to list just what was done.
import random { Rng }
import ./pieces { Kind, Piece, label, text_of }
import ./samples { changes }

fn empty_main() -> Piece { Piece { is_named: true, constants: [] } }

fn random_kind(edit rng: Rng, data_chance: F64) -> Kind {
  if rng.chance(data_chance) { :data } else { :load }
}

// Each piece is used by an earlier one, often the one just before, so that there are long chains.
fn random_pieces(edit rng: Rng) -> List<Piece> {
  var pieces: List<Piece> = [empty_main()], functions: List<Size> = [0]
  for number in 1..rng.between(3, 14) {
    for _ in 0..if rng.chance(0.2) { 2 } else { 1 } {
      user = functions[if rng.chance(0.5) { functions.size - 1 } else { rng.below(functions.size) }]
      pieces[user].uses.push(number)
    }

    kind = random_kind(edit rng, 0.25)
    constants = List.filled_by(rng.between(1, 3), _ => rng.below(2))
    pieces.push(Piece { kind, is_named: rng.chance(0.1), constants })
    if kind is not :data { functions.push(number) }
  }

  pieces
}

// Equal code would outweigh the sites. So a fix gives its piece a constant that the old build
// lacks, and a piece that's new or untouched has one of its own.
test "what's used at the same sites is paired, whatever else has its shape or is like it" (
  seed: u32,
) {
  var rng = random.new(seed)
  var before = random_pieces(edit rng)
  var after = copy before, expected = List<Text>()
  for number in 1..before.size {
    if rng.chance(0.4) {
      before[number].constants[0] = 40 + number
      after[number].constants[0] = 40 + number
      continue
    }

    expected.push("edited {label(before, number)}|{label(before, number)}")
    if rng.chance(0.8) { after[number].constants.push(7) } else { after[number].constants[0] = 8 }
    if rng.chance(0.7) { continue }
    var stranger = Piece { ..before[number], is_named: false }
    stranger.constants[0] = 10 + number
    for edit used in stranger.uses {
      if rng.chance(0.5) { used = rng.between(1, after.size - 1) }
    }

    after.push(stranger)
    expected.push("added |{label(after, after.size - 1)}")
  }

  expect changes(text_of(before), text_of(after)) == expected.sorted()
}

test "the same fix is found all the way down two equal chains" {
  var before: List<Piece> = [Piece { ..empty_main(), uses: [1, 2] }]
  for number in 1..=40 {
    uses: List<Size> = if number <= 38 { [number + 2] } else { [] }
    level = (number + 1) / 2
    before.push(Piece { constants: List.filled_by(2 * level, at => 100 * level + at), uses })
  }

  var after = copy before, expected = List<Text>()
  for number in 1..=40 {
    if number % 6 is 3 | 4 { continue }
    after[number].constants.push(7)
    expected.push("edited .p{number}|.p{number}")
  }

  expect changes(text_of(before), text_of(after)) == expected.sorted()
}

// Adds something that's unlike what any other call adds, and wrappers around it. Returns the last.
fn add_wrapped(edit rng: Rng, edit pieces: List<Piece>) -> Size {
  number = pieces.size
  match rng.below(3) {
    0 => pieces.push(Piece { kind: random_kind(edit rng, 0.5), is_named: true, constants: [0] })
    1 => pieces.push(Piece { kind: random_kind(edit rng, 0.5), constants: [number] })
    else => {
      // Only its named user tells this data from the rest.
      pieces.push(Piece { kind: :data, constants: [0, 0] })
      pieces.push(Piece { is_named: true, constants: [1], uses: [number] })
    }
  }

  var wrapped = number
  for _ in 0..rng.between(1, 3) {
    pieces.push(Piece { constants: [], uses: [wrapped] })
    wrapped = pieces.size - 1
  }

  wrapped
}

test "a call that's added or dropped is the only edit, whatever its neighbors wrap" (seed: u32) {
  var rng = random.new(seed), before: List<Piece> = [empty_main()]
  wrappers = List.filled_by(rng.between(2, 4), _ => add_wrapped(edit rng, edit before))
  before[0].uses = List.filled_by(rng.between(1, 6), _ => wrappers[rng.below(wrappers.size)])
  var after = copy before
  after[0].uses.insert(rng.below(before[0].uses.size + 1), wrappers[rng.below(wrappers.size)])
  expect changes(text_of(before), text_of(after)) == ["edited main|main"]
  expect changes(text_of(after), text_of(before)) == ["edited main|main"]
}

// Adds two to four equal copies of something, and returns them. Those that have data of their own
// get a shape of their own too, for the limit on spare copies in NOTES.md.
fn add_copies(edit rng: Rng, edit pieces: List<Piece>) -> List<Size> {
  (sort, constant) = (rng.below(5), pieces.size)
  constants = List.filled(if sort == 4 { constant } else { 1 }, Int(constant))
  List.filled_by(rng.between(2, 4), _ => {
    if sort == 4 { pieces.push(Piece { kind: :data, constants: [constant] }) }
    number = pieces.size
    uses: List<Size> = match sort {
      2 => [0]
      3 => [number]
      4 => [number - 1]
      else => []
    }

    pieces.push(Piece { kind: if sort == 0 { :data } else { :load }, constants, uses })
    number
  })
}

test "when uses move among equal copies, none of those is added, removed or edited" (seed: u32) {
  var rng = random.new(seed), before: List<Piece> = [empty_main()]
  families = List.filled_by(rng.between(1, 3), _ => add_copies(edit rng, edit before))
  var after = copy before
  for _ in 0..rng.between(2, 6) {
    copies = families[rng.below(families.size)]
    (was, now) = (copies[rng.below(copies.size)], copies[rng.below(copies.size)])
    before.push(Piece { is_named: true, constants: [], uses: [was] })
    after.push(Piece { is_named: true, constants: [], uses: [now] })
  }

  for change in changes(text_of(before), text_of(after)) {
    expect change.starts_with("ambiguous") or change.starts_with("edited p")
  }
}

// Nothing tells piece 1 from its lookalikes until piece 7 is paired by its site. So it's
// one of the matcher's last pairs, and the data that it addresses is left ambiguous.
test "twins aren't passed as identical once an unchanged function that uses them can run" {
  before: List<Piece> = [
    empty_main(),
    Piece { constants: [0], uses: [12] },
    Piece { kind: :data, constants: [0] },
    Piece { constants: [0], uses: [5] },
    Piece { constants: [1], uses: [11] },
    Piece { kind: :data, constants: [0] },
    Piece { constants: [0], uses: [9, 7] },
    Piece { constants: [0], uses: [5] },
    Piece { constants: [0] },
    Piece { constants: [1], uses: [7] },
    Piece { constants: [1], uses: [1] },
    Piece { constants: [0], uses: [5] },
    Piece { kind: :data, constants: [0] },
  ]

  var after = copy before
  for edited in [7, 8] { after[edited].constants.insert(0, 7) }
  expect changes(text_of(before), text_of(after)).has("ambiguous_identical .p2 .p12|.p2 .p12")
  after[0].uses = [1, 6, 2]
  expect changes(text_of(before), text_of(after)).has("ambiguous_changed .p2 .p12|.p2 .p12")
}
