// Rule 8 in NOTES.md: fixes that only send one call to different code. The random builds are full
// of lookalikes, so that few functions have a distinctive fingerprint.
import random { Rng }
import server/scenarios { CommandResult }
import ./judgment { judge }
import ./main { run_compare }
import ./pieces { Kind, Piece, text_in_order }
import ./samples { compare_files, file_of }

pub const both_call_f = "function a/call .f/ret/function b/call .f/ret"
pub const b_calls_h = "function a/call .f/ret/function b/call .h/ret"
pub const getters = "function .f/load r0, r0, 4/ret/function .g/load r0, r0, 8/ret"
const triple = "function .h/muli r0, r0, 3/ret"

test "a caller is edited when one of a getter's two calls is sent to a new function"
    with scenarios {
  before = "entry a/{both_call_f}/{getters}"
  after = "entry a/{b_calls_h}/{getters}/{triple}"
  expect run_compare(before, after) == CommandResult {
    exit_code: 1,
    stdout: """
      edited function 0x0010 <b> -> 0x0010 <b>, paired by its name
        edited block 0x0010 -> 0x0010
          - 0x0010  call 0x0020
          + 0x0010  call 0x0040
            0x0018  ret
      added function 0x0040

      old functions: 4 = 3 unchanged + 1 edited + 0 removed + 0 ambiguous
      new functions: 5 = 3 unchanged + 1 edited + 1 added + 0 ambiguous
      The builds differ.

      """,
  }
}

test "a caller is edited when its call is sent from a removed function to a getter" with scenarios {
  before = "entry a/{b_calls_h}/{getters}/{triple}"
  after = "entry a/{both_call_f}/{getters}"
  expect run_compare(before, after) == CommandResult {
    exit_code: 1,
    stdout: """
      edited function 0x0010 <b> -> 0x0010 <b>, paired by its name
        edited block 0x0010 -> 0x0010
          - 0x0010  call 0x0040
          + 0x0010  call 0x0020
            0x0018  ret
      removed function 0x0040

      old functions: 5 = 3 unchanged + 1 edited + 1 removed + 0 ambiguous
      new functions: 4 = 3 unchanged + 1 edited + 0 added + 0 ambiguous
      The builds differ.

      """,
  }
}

test "a redirected call is an edit, though its new callee has the old one's address"
    with scenarios {
  a_calls_h = "function a/call .h/ret/function b/call .f/ret"
  moved = "function .g/load r0, r0, 8/ret/function .f/load r0, r0, 4/ret"
  before = "entry a/{both_call_f}/{getters}"
  after = "entry a/{a_calls_h}/{triple}/{moved}"
  expect run_compare(before, after) == CommandResult {
    exit_code: 1,
    stdout: """
      edited function 0x0000 <a> -> 0x0000 <a>, paired by its name
        edited block 0x0000 -> 0x0000
          - 0x0000  call 0x0020
          + 0x0000  call 0x0020
            0x0008  ret
      added function 0x0020

      old functions: 4 = 3 unchanged + 1 edited + 0 removed + 0 ambiguous
      new functions: 5 = 3 unchanged + 1 edited + 1 added + 0 ambiguous
      The builds differ.

      """,
  }
}

test "a call that's sent to a getter with a caller is an edit, though the getter's copy changed"
    with scenarios {
  leaves = "{triple}/function .i/muli r0, r0, 5/ret/function .f/load r0, r0, 4/ret"
  before =
    "entry a/function a/call .h/ret/function b/call .f/ret/{leaves}/function k/load r0, r0, 4/ret"
  after = "entry a/{both_call_f}/{leaves}/function k/load r0, r0, 8/ret"
  expect run_compare(before, after) == CommandResult {
    exit_code: 1,
    stdout: """
      edited function 0x0000 <a> -> 0x0000 <a>, paired by its name
        edited block 0x0000 -> 0x0000
          - 0x0000  call 0x0020
          + 0x0000  call 0x0040
            0x0008  ret
      edited function 0x0050 <k> -> 0x0050 <k>, paired by its name
        edited block 0x0050 -> 0x0050
          - 0x0050  load r0, r0, 4
          + 0x0050  load r0, r0, 8
            0x0058  ret

      old functions: 6 = 4 unchanged + 2 edited + 0 removed + 0 ambiguous
      new functions: 6 = 4 unchanged + 2 edited + 0 added + 0 ambiguous
      The builds differ.

      """,
  }
}

test "a function is edited when one of two uses of some data is sent to new data" with scenarios {
  before = "entry a/{both_call_f}/data .f 1/data .g 2".replace("call", "addr r0,")
  after = "entry a/{b_calls_h}/data .f 1/data .g 2/data .h 3".replace("call", "addr r0,")
  expect run_compare(before, after) == CommandResult {
    exit_code: 1,
    stdout: """
      edited function 0x0010 <b> -> 0x0010 <b>, paired by its name
        edited block 0x0010 -> 0x0010
          - 0x0010  addr r0, 0x0020
          + 0x0010  addr r0, 0x0022
            0x0018  ret
      added data 0x0022

      old functions: 2 = 1 unchanged + 1 edited + 0 removed + 0 ambiguous
      new functions: 2 = 1 unchanged + 1 edited + 0 added + 0 ambiguous
      old data: 2 = 2 unchanged + 0 edited + 0 removed + 0 ambiguous
      new data: 3 = 2 unchanged + 0 edited + 1 added + 0 ambiguous
      The builds differ.

      """,
  }
}

// `after` is `before` with one of `caller`'s callees replaced, and perhaps some new pieces.
// `keepers` are the functions that still call the old callee.
data Fix { before: List<Piece>, after: List<Piece>, caller: Size, keepers: List<Int> }

// A function of one instruction and then its calls, or else one byte of data.
fn random_piece(edit rng: Rng, count: Size) -> Piece {
  kind = [Kind.load, :load, :load, :muli, :data][rng.below(5)]
  call_count = if kind is :data { 0 } else { [0, 0, 1, 1, 1, 2][rng.below(6)] }
  Piece { kind, constants: [rng.below(3)], uses: List.filled_by(call_count, _ => rng.below(count)) }
}

// Returns a piece that's there already, or adds one: an unrelated one, or a variant of `original`
// with another constant or other callees.
fn pick_new_callee(edit rng: Rng, edit pieces: List<Piece>, original: Size) -> Size {
  count = pieces.size
  var variant = Piece { ..pieces[original], is_named: false }
  match rng.below(4) {
    0 => return rng.below(count)
    1 => variant = random_piece(edit rng, count + 1)
    2 => for edit callee in variant.uses { callee = rng.below(count + 1) }
    else => {
      variant.constants = [rng.below(4)]
      for edit callee in variant.uses {
        if callee == original { callee = count }
      }
    }
  }

  pieces.push(variant)
  count
}

// Whether two pieces have the same code, and so has all that they lead to.
fn is_same_code(pieces: [Piece], first: Size, second: Size) -> Bool {
  var seen = Set<(Size, Size)>(), pending: List<(Size, Size)> = [(first, second)]
  while pending.pop() is some(pair) {
    if seen.has(pair) { continue }
    seen.add(pair)
    (one, other) = (pieces[pair.0], pieces[pair.1])
    if one.kind != other.kind or one.constants != other.constants { return false }
    if one.uses.size != other.uses.size { return false }
    for slot, callee in one.uses { pending.push((callee, other.uses[slot])) }
  }

  true
}

fn random_fix(edit rng: Rng) -> Fix? {
  count = rng.between(3, 10)
  var before = List.filled_by(count, _ => random_piece(edit rng, count))
  before[0].kind = :load  // The program starts here, so it can't be data.
  for edit piece in before { piece.is_named = rng.chance(0.3) }

  caller = rng.below(count)
  if before[caller].uses.is_empty() { return none }
  slot = rng.below(before[caller].uses.size)
  old_callee = before[caller].uses[slot]
  var after = before
  new_callee = pick_new_callee(edit rng, edit after, old_callee)
  if old_callee == caller or is_same_code(after, old_callee, new_callee) { return none }
  after[caller].uses[slot] = new_callee

  // The callees may lead back to the caller, and then the fix can make them the same.
  if is_same_code(after, old_callee, new_callee) { return none }

  keepers =
    List.filled_by(count, number => number).filter(number => after[number].uses.has(old_callee))
  Fix { before, after, caller, keepers }
}

// Returns the file, which has the pieces in a random order, and each piece's position in it.
fn shuffled_file(edit rng: Rng, pieces: [Piece]) -> (List<u8>, List<Size>) {
  var order: List<Size> = List.filled_by(pieces.size, number => number)
  rng.shuffle(edit order)
  var positions: List<Size> = List.filled(pieces.size, 0)
  for position, number in order { positions[number] = position }
  (file_of(text_in_order(pieces, order, :by_address)), positions)
}

fn expect_edit_is_kept(edit rng: Rng, first: [Piece], second: [Piece], fix: Fix) {
  (old_file, old_positions) = shuffled_file(edit rng, first)
  (new_file, new_positions) = shuffled_file(edit rng, second)
  found = compare_files(old_file, new_file)
  verdicts = judge(found).verdicts
  own_pairs = List.filled_by(fix.before.size, number => {
    members = [old_positions[number], found.old_count + new_positions[number]]
    found.ledger.entries.find_where(entry => entry.members == members)
  })

  if fix.keepers.any(keeper => own_pairs[keeper] is not none) {
    if own_pairs[fix.caller] is some(number) { expect verdicts[number] is :edited }
  }
}

test "a redirected call is an edit, if a paired function still calls the old callee" (seed: u32) {
  var rng = random.new(seed)
  for _ in 0..30 {
    fix = random_fix(edit rng) else continue
    expect_edit_is_kept(edit rng, fix.before, fix.after, fix)
    expect_edit_is_kept(edit rng, fix.after, fix.before, fix)
  }
}

// The wrong pair of 7 and 9 votes for 1 and 6, whose only rival is a site that has no vote.
test "a wrong pair's vote for equal code isn't taken on trust" {
  before = [
    Piece { constants: [2], uses: [7] },
    Piece { kind: :muli, constants: [1], uses: [8] },
    Piece { kind: :muli, constants: [2] },
    Piece { constants: [2], uses: [4] },
    Piece { constants: [1], uses: [7, 5] },
    Piece { kind: :muli, constants: [0] },
    Piece { kind: :muli, constants: [1], uses: [6] },
    Piece { constants: [0], uses: [1] },
    Piece { kind: :muli, constants: [2], uses: [4] },
  ].list()
  var after = before + [Piece { constants: [0], uses: [6] }], rng = random.new(1)
  after[4].uses[0] = 9
  expect_edit_is_kept(edit rng, before, after, Fix { before, after, caller: 4, keepers: [0] })
}

// The wrong pair of 2 and 4 loses to 2's twin, but has voted for 1 and 4. If that pair is made, it
// votes for 2 and 4 again.
test "a wrong pair's vote doesn't outlive it" {
  before = [
    Piece { is_named: true, constants: [2], uses: [2] },
    Piece { constants: [2], uses: [2] },
    Piece { constants: [0], uses: [1] },
    Piece { constants: [0], uses: [2] },
  ].list()
  var after = before + [Piece { constants: [2], uses: [4] }], rng = random.new(1)
  after[0].uses[0] = 4
  expect_edit_is_kept(edit rng, before, after, Fix { before, after, caller: 0, keepers: [1, 3] })
}

// The call skips a wrapper. The wrong pairs down the rest of the chain make 3 look like a twin
// of 6.
test "a shorter chain of wrappers isn't taken for the old one" {
  before = [
    Piece { constants: [2], uses: [5] },
    Piece { constants: [0], uses: [0] },
    Piece { constants: [0], uses: [1] },
    Piece { constants: [0], uses: [2] },
    Piece { constants: [1], uses: [3] },
    Piece { is_named: true, constants: [0], uses: [3] },
  ].list()
  var after = before + [Piece { constants: [0], uses: [1] }], rng = random.new(1)
  after[5].uses[0] = 6
  expect_edit_is_kept(edit rng, before, after, Fix { before, after, caller: 5, keepers: [4] })
}

// The named piece 0 is sent from 1 to the new piece 4. Any of them may call any other, or itself.
test "no redirected call is lost, in any small build of wrappers" {
  var rng = random.new(1)
  wiring = each(0..64)
  for constants in 0..16 {
    var before: List<Piece> = [Piece { is_named: true, constants: [0], uses: [1] }]
    for at in 0..3 {
      callee = (wiring >> (2 * at)) & 3
      before.push(Piece { constants: [(constants >> at) & 1], uses: [callee] })
    }

    keepers = [1, 2, 3].filter(number => before[number].uses == [1])
    if keepers.is_empty() { continue }
    for callee in 0..5 {
      var after = before + [Piece { constants: [constants >> 3], uses: [callee] }]
      if is_same_code(after, 1, 4) { continue }
      after[0].uses[0] = 4
      if is_same_code(after, 1, 4) { continue }
      expect_edit_is_kept(edit rng, before, after, Fix { before, after, caller: 0, keepers })
    }
  }
}
