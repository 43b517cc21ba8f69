// Builds made of small pieces that are much alike, for tests that make a known fix to one.

pub type Kind = load | muli | data

// A function has a step of its kind for each constant, and then uses other pieces. Data has a byte
// for each constant.
pub data Piece {
  kind: Kind = :load,
  is_named: Bool = false,
  constants: List<Int>,
  uses: List<Size> = [],
}

// How a function uses another. Data can't be called, so only `by_address` lets a use be sent from a
// function to data without changing the user's code.
pub type Calling = direct | by_address

// The first piece is the entry point.
pub fn label(pieces: [Piece], number: Size) -> Text {
  if not pieces[number].is_named { return ".p{number}" }
  if number == 0 { "main" } else { "p{number}" }
}

// Writes a build for `file_of`, with the pieces in this order.
pub fn text_in_order(pieces: [Piece], order: [Size], calling: Calling) -> Text {
  var lines: List<Text> = ["entry {label(pieces, 0)}"]
  for number in order {
    piece = pieces[number]
    if piece.kind is :data {
      lines.push("data {label(pieces, number)} {piece.constants.map(byte => "{byte}").join(" ")}")
      continue
    }

    lines.push("function {label(pieces, number)}")
    for constant in piece.constants { lines.push("{piece.kind.name} r0, r0, {constant}") }
    for used in piece.uses {
      target = label(pieces, used)
      lines.push(match (calling, pieces[used].kind) {
        (:by_address, _) => "addr r1, {target}/callr r1"
        (:direct, :data) => "addr r1, {target}"
        (:direct, _) => "call {target}"
      })
    }

    lines.push("ret")
  }

  lines.join("/")
}

// The same, with direct calls and each piece in its own place.
pub fn text_of(pieces: [Piece]) -> Text {
  text_in_order(pieces, List.filled_by(pieces.size, number => number), :direct)
}
