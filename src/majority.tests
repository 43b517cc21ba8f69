// Where call sites disagree, the majority wins, and equal code breaks a tie.
import random { Rng }
import server/scenarios { CommandResult }
import ./main { run_compare }
import ./redirects { b_calls_h, both_call_f, getters }
import ./samples { changes, compare_files, file_of }

// Named functions a, b, c and so on, each of which calls the function with that letter.
pub fn callers(callees: Str) -> Text {
  var text = "function main/ret"
  for at, callee in callees.bytes {
    text.add("/function {Char(u8('a' + at))}/call .{Char(callee)}/ret")
  }

  text
}

pub const f = "function .f/load r0, r0, 4/ret"
pub const g = "function .g/load r0, r0, 4/ret"
pub const longer_f = "function .f/load r0, r0, 4/andi r0, r0, 127/ret"

test "most call sites win, though the others lead to the very same code" {
  edited_f = each(longer_f, "function .f/load r0, r0, 8/ret", "function .f/set r1, 9/ret")
  (before, after) = ("{callers("ffff")}/{f}/{g}", "{callers("gfff")}/{edited_f}/{g}")
  expect changes(before, after) == ["edited .f|.f", "edited a|a"]
  expect changes(after, before) == ["edited .f|.f", "edited a|a"]
}

test "equal code wins a tie between call sites, even if it's a twin's" {
  expect changes("{callers("ff")}/{f}/{g}", "{callers("gf")}/{longer_f}/{g}")
    == ["added |.f", "edited b|b", "removed .g|"]
}

test "equal code wins a tie, though its shape isn't distinctive" {
  rest = "{f}/function .lookalike/load r0, r0, 8/ret"
  expect changes("{callers("ff")}/{rest}", "{callers("fh")}/{rest}/function .h/set r1, 9/ret")
    == ["added |.h", "edited b|b"]
}

test "several with equal code are still ambiguous, but they beat the rest" {
  expect changes("{callers("fff")}/{f}", "{callers("fgh")}/{f}/{g}/function .h/set r1, 9/ret")
    == ["added |.h", "ambiguous_changed .f|.f .g", "edited c|c"]
}

test "of two wrappers that tie, the one that still calls the same function wins" {
  rest = "function .f/call .x/ret/function .x/set r0, 1/ret/function .y/set r0, 2/ret"
  (before, after) = ("{callers("ff")}/{rest}", "{callers("fh")}/{rest}/function .h/call .y/ret")
  expect changes(before, after) == ["added |.h", "edited b|b"]
  expect changes(after, before) == ["edited b|b", "removed .h|"]
}

test "a wrapper wins that tie though the function that it calls was edited" {
  rest = "function .f/call x/ret/function x/set r0, 1/ret/function y/set r0, 2/ret"
  after = "{callers("fh")}/{rest.replace("r0, 1", "r0, 3")}/function .h/call y/ret"
  expect changes("{callers("ff")}/{rest}", after) == ["added |.h", "edited b|b", "edited x|x"]
}

test "two wrappers of the same function are still ambiguous" {
  rest = "function .f/call .x/ret/function .x/set r0, 1/ret"
  expect changes("{callers("ff")}/{rest}", "{callers("fh")}/{rest}/function .h/call .x/ret")
    == ["ambiguous_changed .f|.f .h"]
}

test "the sites of callers that are paired later count too" {
  // b and c are twins that only their sites in main tell apart, and main has the first vote on f.
  rest = "call .b/call .c/ret/function .b/call .f/ret/function .c/call .f/ret/{g}"
  edited_f = each(f, longer_f)
  expect changes("function main/call .f/{rest}/{f}", "function main/call .g/{rest}/{edited_f}")
    == if edited_f == f { ["edited main|main"] } else { ["edited .f|.f", "edited main|main"] }
}

test "the sites of a function that a recount paired vote in the next" {
  // The same happens to .p and .q as to .f and .g, and most of .p's sites are in .f.
  rest = "function .g/call .q/call .q/ret/function .q/set r0, 1/ret"
  before = "{callers("fffp")}/function .f/call .p/call .p/ret/function .p/set r0, 1/ret/{rest}"
  edited = "function .f/call .p/call .p/mov r0, r1/ret/function .p/set r0, 2/ret"
  expect changes(before, "{callers("gffq")}/{edited}/{rest}")
    == ["edited .f|.f", "edited .p|.p", "edited a|a", "edited d|d"]
}

test "a caller that gained a call still votes" {
  after = callers("gff").replace("call .f/", "call .f/set r0, 1/call main/")
  expect changes("{callers("fff")}/{f}/{g}", "{after}/{longer_f}/{g}")
    == ["edited .f|.f", "edited a|a", "edited b|b", "edited c|c"]
}

test "a distinctive fingerprint outweighs most call sites" {
  other = "function .h/set r1, 9/ret"
  expect changes("{callers("fff")}/{f}", "{callers("fhh")}/{f}/{other}")
    == ["added |.h", "edited b|b", "edited c|c"]
}

test "calls that move between two functions which both builds have are edits to their callers" {
  both = "{f}/function .h/load r0, r0, 8/ret"
  expect changes("{callers("hff")}/{both}", "{callers("hhh")}/{both}")
    == ["edited b|b", "edited c|c"]
}

// Nothing calls .k or its lookalike, so it's only paired after a has suggested a partner for .f.
const late_caller =
  "function .k/muli r0, r0, 1/call .f/ret/function .l/muli r0, r0, 2/call main/ret"

test "a late caller keeps its callee's partner, though the rival's site has no vote" {
  rest = "{late_caller}/{f}/function .h/load r0, r0, 8/ret"
  expect changes("{callers("f")}/{rest}", "{callers("h")}/{rest}") == ["edited a|a"]
}

const recursive_f = "function .f/load r0, r0, 4/call .f/ret"
const recursive_h = "function .h/load r0, r0, 8/call .h/ret"

test "a recursive lookalike can't make a majority by voting for itself" {
  rest = "{late_caller}/{recursive_f}"
  expect changes("{callers("f")}/{rest}", "{callers("h")}/{rest}/{recursive_h}")
    == ["added |.h", "edited a|a"]
}

test "recursive equal code can't tie with a majority by voting for itself" {
  expect changes("{callers("fff")}/{recursive_f}", "{callers("fhh")}/{recursive_f}/{recursive_h}")
    == ["added |.f", "edited .f|.h", "edited a|a"]
}

test "most call sites can't pair different names that have different shapes" {
  before = "{callers("fff")}/{f}/{g}".replace(".f", "was")
  after = "{callers("gff")}/{longer_f}/{g}".replace(".f", "now")
  expect not changes(before, after).has("edited was|now")
}

test "most call sites can't pair a function with data" {
  (before, after) = ("{callers("fff")}/{f}/{g}", "{callers("gff")}/data .f 1/{g}")
  expect changes(before.replace("call", "addr r0,"), after.replace("call", "addr r0,"))
    == ["added |.f", "edited b|b", "edited c|c", "removed .g|"]
}

// Six named callers of .f, .g and .h. Each leaf has the shape of .x or .y as well, so none has a
// distinctive fingerprint.
data Election { callees: Text, bodies: List<Size> }

const leaves: List<Text> = ["load r0, r0, 4", "load r0, r0, 8", "set r1, 9"]

fn random_election(edit rng: Rng) -> Election {
  callees = List.filled_by(6, _ => ["f", "f", "f", "g", "g", "h"][rng.below(6)]).join("")
  Election { callees, bodies: List.filled_by(3, _ => rng.below(3)) }
}

fn Election.file(self) -> List<u8> {
  var text = "function .f/{leaves[@bodies[0]]}/ret/function .g/{leaves[@bodies[1]]}/ret"
  text.add("/function .h/{leaves[@bodies[2]]}/ret/{callers(@callees)}")
  file_of("{text}/function .x/load r0, r0, 1/ret/function .y/set r1, 1/ret")
}

// The number of callers that went from the old build's leaf `was` to the new one's `now`.
fn plain_votes(before: Election, after: Election, was: Size, now: Size) -> Int {
  (one, other) = (before.bodies[was], after.bodies[now])
  if one != other and [one, other].all(body => {
    before.bodies.count(each => each == body) == after.bodies.count(each => each == body)
  }) {
    return 0
  }

  List
    .filled_by(6, at => (before.callees[at] - 'f', after.callees[at] - 'f'))
    .count(((from, to)) => from == was and to == now)
}

// More votes win, and of as many, the very same code.
fn plain_rank(before: Election, after: Election, was: Size, now: Size) -> (Int, Bool) {
  (plain_votes(before, after, was, now), before.bodies[was] == after.bodies[now])
}

test "where sites disagree, the best pair is made, and those that are level are one entry" (
  seed: u32,
) {
  var rng = random.new(seed)
  before = random_election(edit rng)
  after = random_election(edit rng)
  found = compare_files(before.file(), after.file())
  for was in 0..3 {
    for now in 0..3 {
      var rivals = List<(Int, Bool)>()
      for other in 0..3 {
        if other != now { rivals.push(plain_rank(before, after, was, other)) }
        if other != was { rivals.push(plain_rank(before, after, other, now)) }
      }

      rank = plain_rank(before, after, was, now)
      best_rival = rivals.max() else panic("there are four")
      if best_rival.0 == 0 or rank < best_rival { continue }
      entry = found.ledger.entries[found.ledger.entry_of[was] else panic("each node has an entry")]
      expect entry.members.has(found.old_count + now)
      if rank > best_rival { expect entry.members.size == 2 }
    }
  }
}

test "a tie is ambiguous if neither candidate has the same code, or both have" with scenarios {
  (first, second) = each((12, 16), (4, 4))
  callees = getters.replace("r0, 4", "r0, {first}") + "/function .h/load r0, r0, {second}/ret"
  before = "entry a/{both_call_f}/{getters}"
  after = "entry a/{b_calls_h}/{callees}"
  expect run_compare(before, after) == CommandResult {
    exit_code: 1,
    stdout: """
      ambiguous function candidates, with a change among them
        old 0x0020
        new 0x0020
        new 0x0040

      old functions: 4 = 3 unchanged + 0 edited + 0 removed + 1 ambiguous
      new functions: 5 = 3 unchanged + 0 edited + 0 added + 2 ambiguous
      The builds differ.

      """,
  }
}

test "a real majority wins against equal code" with scenarios {
  (c, twin) = ("function c/call .f/ret", "function .g/load r0, r0, 4/ret")
  before = "entry a/{both_call_f}/{c}/function .f/load r0, r0, 4/ret/{twin}"
  longer = "function .f/load r0, r0, 4/andi r0, r0, 127/ret"
  after = "entry a/{both_call_f.replace_first(".f", ".g")}/{c}/{longer}/{twin}"
  expect run_compare(before, after) == CommandResult {
    exit_code: 1,
    stdout: """
      edited function 0x0000 <a> -> 0x0000 <a>, paired by its name
        edited block 0x0000 -> 0x0000
          - 0x0000  call 0x0030
          + 0x0000  call 0x0048
            0x0008  ret
      edited function 0x0030 -> 0x0030, paired by most of its call sites
        edited block 0x0030 -> 0x0030
            0x0030  load r0, r0, 4
          + 0x0038  andi r0, r0, 127
            0x0040  ret

      old functions: 5 = 3 unchanged + 2 edited + 0 removed + 0 ambiguous
      new functions: 5 = 3 unchanged + 2 edited + 0 added + 0 ambiguous
      The builds differ.

      """,
  }
}
