import random { Rng }
import ./samples { changes, compare_files, file_of }

// Named functions a, b, c and so on, each of which calls the function with that letter.
fn callers(callees: Str) -> Text {
  var text = "function main/ret"
  for at, callee in callees.bytes {
    text.add("/function {Char(u8('a' + at))}/call .{Char(callee)}/ret")
  }

  text
}

const f = "function .f/load r0, r0, 4/ret"
const g = "function .g/load r0, r0, 4/ret"
const longer_f = "function .f/load r0, r0, 4/andi r0, r0, 127/ret"

test "most call sites win, though the others lead to the very same code" {
  edited_f = each(longer_f, "function .f/load r0, r0, 8/ret", "function .f/set r1, 9/ret")
  (before, after) = ("{callers("ffff")}/{f}/{g}", "{callers("gfff")}/{edited_f}/{g}")
  expect changes(before, after) == ["edited .f|.f", "edited a|a"]
  expect changes(after, before) == ["edited .f|.f", "edited a|a"]
}

test "equal code wins a tie between call sites, even if it's a twin's" {
  expect changes("{callers("ff")}/{f}/{g}", "{callers("gf")}/{longer_f}/{g}")
    == ["added |.f", "edited b|b", "removed .g|"]
}

test "equal code wins a tie, though its shape isn't distinctive" {
  rest = "{f}/function .lookalike/load r0, r0, 8/ret"
  expect changes("{callers("ff")}/{rest}", "{callers("fh")}/{rest}/function .h/set r1, 9/ret")
    == ["added |.h", "edited b|b"]
}

test "several with equal code are still ambiguous, but they beat the rest" {
  expect changes("{callers("fff")}/{f}", "{callers("fgh")}/{f}/{g}/function .h/set r1, 9/ret")
    == ["added |.h", "ambiguous_changed .f|.f .g", "edited c|c"]
}

test "of two wrappers that tie, the one that still calls the same function wins" {
  rest = "function .f/call .x/ret/function .x/set r0, 1/ret/function .y/set r0, 2/ret"
  (before, after) = ("{callers("ff")}/{rest}", "{callers("fh")}/{rest}/function .h/call .y/ret")
  expect changes(before, after) == ["added |.h", "edited b|b"]
  expect changes(after, before) == ["edited b|b", "removed .h|"]
}

test "a wrapper wins that tie though the function that it calls was edited" {
  rest = "function .f/call x/ret/function x/set r0, 1/ret/function y/set r0, 2/ret"
  after = "{callers("fh")}/{rest.replace("r0, 1", "r0, 3")}/function .h/call y/ret"
  expect changes("{callers("ff")}/{rest}", after) == ["added |.h", "edited b|b", "edited x|x"]
}

test "two wrappers of the same function are still ambiguous" {
  rest = "function .f/call .x/ret/function .x/set r0, 1/ret"
  expect changes("{callers("ff")}/{rest}", "{callers("fh")}/{rest}/function .h/call .x/ret")
    == ["ambiguous_changed .f|.f .h"]
}

test "the sites of callers that are paired later count too" {
  // b and c are twins that only their sites in main tell apart, and main has the first vote on f.
  rest = "call .b/call .c/ret/function .b/call .f/ret/function .c/call .f/ret/{g}"
  edited_f = each(f, longer_f)
  expect changes("function main/call .f/{rest}/{f}", "function main/call .g/{rest}/{edited_f}")
    == if edited_f == f { ["edited main|main"] } else { ["edited .f|.f", "edited main|main"] }
}

test "the sites of a function that a recount paired vote in the next" {
  // The same happens to .p and .q as to .f and .g, and most of .p's sites are in .f.
  rest = "function .g/call .q/call .q/ret/function .q/set r0, 1/ret"
  before = "{callers("fffp")}/function .f/call .p/call .p/ret/function .p/set r0, 1/ret/{rest}"
  edited = "function .f/call .p/call .p/mov r0, r1/ret/function .p/set r0, 2/ret"
  expect changes(before, "{callers("gffq")}/{edited}/{rest}")
    == ["edited .f|.f", "edited .p|.p", "edited a|a", "edited d|d"]
}

test "a caller that gained a call still votes" {
  after = callers("gff").replace("call .f/", "call .f/set r0, 1/call main/")
  expect changes("{callers("fff")}/{f}/{g}", "{after}/{longer_f}/{g}")
    == ["edited .f|.f", "edited a|a", "edited b|b", "edited c|c"]
}

test "a distinctive fingerprint outweighs most call sites" {
  other = "function .h/set r1, 9/ret"
  expect changes("{callers("fff")}/{f}", "{callers("fhh")}/{f}/{other}")
    == ["added |.h", "edited b|b", "edited c|c"]
}

test "calls that move between two functions which both builds have are edits to their callers" {
  both = "{f}/function .h/load r0, r0, 8/ret"
  expect changes("{callers("hff")}/{both}", "{callers("hhh")}/{both}")
    == ["edited b|b", "edited c|c"]
}

// Nothing calls .k or its lookalike, so it's only paired after a has suggested a partner for .f.
const late_caller =
  "function .k/muli r0, r0, 1/call .f/ret/function .l/muli r0, r0, 2/call main/ret"

test "a late caller keeps its callee's partner, though the rival's site has no vote" {
  rest = "{late_caller}/{f}/function .h/load r0, r0, 8/ret"
  expect changes("{callers("f")}/{rest}", "{callers("h")}/{rest}") == ["edited a|a"]
}

const recursive_f = "function .f/load r0, r0, 4/call .f/ret"
const recursive_h = "function .h/load r0, r0, 8/call .h/ret"

test "a recursive lookalike can't make a majority by voting for itself" {
  rest = "{late_caller}/{recursive_f}"
  expect changes("{callers("f")}/{rest}", "{callers("h")}/{rest}/{recursive_h}")
    == ["added |.h", "edited a|a"]
}

test "recursive equal code can't tie with a majority by voting for itself" {
  expect changes("{callers("fff")}/{recursive_f}", "{callers("fhh")}/{recursive_f}/{recursive_h}")
    == ["added |.f", "edited .f|.h", "edited a|a"]
}

test "most call sites can't pair different names that have different shapes" {
  before = "{callers("fff")}/{f}/{g}".replace(".f", "was")
  after = "{callers("gff")}/{longer_f}/{g}".replace(".f", "now")
  expect not changes(before, after).has("edited was|now")
}

test "most call sites can't pair a function with data" {
  (before, after) = ("{callers("fff")}/{f}/{g}", "{callers("gff")}/data .f 1/{g}")
  expect changes(before.replace("call", "addr r0,"), after.replace("call", "addr r0,"))
    == ["added |.f", "edited b|b", "edited c|c", "removed .g|"]
}

test "data that grows is paired by its sites, though it's now the size or the like of another" {
  (x, y) = each(("1 2 3", "4 5 6 7"), ("1", "2"), ("1 2 3 4 5", "1 2 3 4 5"))
  user = "function main/addr r0, .x/addr r1, .y/ret"
  expect changes("{user}/data .x {x}/data .y {y}", "{user}/data .x {x} 0/data .y {y} 0")
    == ["edited .x|.x", "edited .y|.y"]
}

test "call sites win though a function resembles two others equally" {
  before = "function main/call .f/call .h/ret/{f}/function .h/load r0, r0, 8/ret"
  expect changes(before, "function main/call .f/call .h/ret/{longer_f}/function .h/ret")
    == ["edited .f|.f", "edited .h|.h"]
}

test "a function can't keep a partner of its old shape by voting for itself" {
  calls = each("call .f", "call .f/call .f")
  before = "function .f/load r0, r0, 4/{calls}/ret"
  other = before.replace(".f", ".h").replace("r0, 4", "r0, 8")
  after = "{before.replace("r0, 4", "r0, 4/andi r0, r0, 127")}/{other}"
  expect changes("{callers("f")}/{before}", "{callers("f")}/{after}")
    == ["added |.h", "edited .f|.f"]
}

test "equal code outweighs call sites that agree" {
  rest = "function .lookalike/load r0, r0, 8/ret"
  expect changes("{callers("ff")}/{f}/{rest}", "{callers("ff")}/{longer_f}/{g}/{rest}")
    == ["added |.f", "edited a|a", "edited b|b"]
}

test "a copy that lost its calls joins the tie, though something else has its shape" {
  other = each("", "/function .h/load r0, r0, 8/ret")
  expect changes("{callers("fg")}/{f}/{g}{other}", "{callers("ff")}/{f}/{g}")
    == if other == "" {
      ["ambiguous_changed .f .g|.f .g"]
    } else {
      ["ambiguous_changed .f .g|.f .g", "removed .h|"]
    }
}

test "what the tie doesn't lack is still added" {
  expect changes("{callers("ff")}/{f}", "{callers("fg")}/{f}/{g}/{f.replace(".f", ".h")}")
    == ["added |.h", "ambiguous_changed .f|.f .g"]

  // This wrapper has the instructions of the one that's gone, but calls something else.
  rest = "function .f/call a/ret"
  expect changes(
    "{callers("fg")}/{rest}/function .g/call a/ret",
    "{callers("ff")}/{rest}/function .h/call b/ret",
  ) == ["added |.h", "ambiguous_changed .f .g|.f"]
}

// Six named callers of .f, .g and .h. Each leaf has the shape of .x or .y as well, so none has a
// distinctive fingerprint.
data Election { callees: Text, bodies: List<Size> }

const leaves: List<Text> = ["load r0, r0, 4", "load r0, r0, 8", "set r1, 9"]

fn random_election(edit rng: Rng) -> Election {
  callees = List.filled_by(6, _ => ["f", "f", "f", "g", "g", "h"][rng.below(6)]).join("")
  Election { callees, bodies: List.filled_by(3, _ => rng.below(3)) }
}

fn Election.file(self) -> List<u8> {
  var text = "function .f/{leaves[@bodies[0]]}/ret/function .g/{leaves[@bodies[1]]}/ret"
  text.add("/function .h/{leaves[@bodies[2]]}/ret/{callers(@callees)}")
  file_of("{text}/function .x/load r0, r0, 1/ret/function .y/set r1, 1/ret")
}

// The number of callers that went from the old build's leaf `was` to the new one's `now`.
fn plain_votes(before: Election, after: Election, was: Size, now: Size) -> Int {
  (one, other) = (before.bodies[was], after.bodies[now])
  if one != other and [one, other].all(body => {
    before.bodies.count(each => each == body) == after.bodies.count(each => each == body)
  }) {
    return 0
  }

  List
    .filled_by(6, at => (before.callees[at] - 'f', after.callees[at] - 'f'))
    .count(((from, to)) => from == was and to == now)
}

// More votes win, and of as many, the very same code.
fn plain_rank(before: Election, after: Election, was: Size, now: Size) -> (Int, Bool) {
  (plain_votes(before, after, was, now), before.bodies[was] == after.bodies[now])
}

test "where sites disagree, the best pair is made, and those that are level are one entry" (
  seed: u32,
) {
  var rng = random.new(seed)
  before = random_election(edit rng)
  after = random_election(edit rng)
  found = compare_files(before.file(), after.file())
  for was in 0..3 {
    for now in 0..3 {
      var rivals = List<(Int, Bool)>()
      for other in 0..3 {
        if other != now { rivals.push(plain_rank(before, after, was, other)) }
        if other != was { rivals.push(plain_rank(before, after, other, now)) }
      }

      rank = plain_rank(before, after, was, now)
      best_rival = rivals.max() else panic("there are four")
      if best_rival.0 == 0 or rank < best_rival { continue }
      entry = found.ledger.entries[found.ledger.entry_of[was] else panic("each node has an entry")]
      expect entry.members.has(found.old_count + now)
      if rank > best_rival { expect entry.members.size == 2 }
    }
  }
}
