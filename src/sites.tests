// An edit to a caller mustn't make its untouched callees look changed, or hide a change to them.
import random { Rng }
import server/scenarios { CommandResult }
import ./main { run_compare }
import ./samples { changes }

const getters = "function .f/load r0, r0, 4/ret/function .g/load r0, r0, 8/ret"

fn changes_to_main(before: Str, after: Str) -> List<Text> {
  changes("function main/{before}/{getters}", "function main/{after}/{getters}")
}

test "inverting a test doesn't edit the getters that its arms call" {
  choice = "blt r0, r1, a/set r0, 1/call .f/ret/a:/muli r0, r0, 3/call .g/ret"
  expect changes_to_main(choice, choice.replace("blt", "bge")) == ["edited main|main"]
}

test "dropping a call doesn't edit the getter that's called next" {
  expect changes_to_main("set r0, 1/call .f/call .g/ret", "set r0, 1/call .g/ret")
    == ["edited main|main"]
}

test "a call of a new getter doesn't edit the one that's called next" {
  after = "set r0, 1/call .h/call .f/ret/function .h/load r0, r0, 12/ret"
  expect changes_to_main("set r0, 1/call .f/ret", after) == ["added |.h", "edited main|main"]
}

test "moving a call past another doesn't edit either getter" {
  expect changes_to_main("call .f/set r0, 1/call .g/ret", "set r0, 1/call .g/call .f/ret")
    == ["edited main|main"]
}

test "moving a call to another block doesn't edit the getters that it joins" {
  before = "beq r0, r1, a/call .g/ret/a:/call .f/set r1, 2/ret"
  after = "beq r0, r1, a/call .g/call .f/ret/a:/set r1, 2/ret"
  expect changes_to_main(before, after) == ["edited main|main"]
}

test "a caller that gained a call doesn't hide that its getters' constants shifted" {
  before = "function main/set r0, 1/call .f/set r0, 2/call .g/ret/{getters}"
  shifted = before.replace("r0, 8", "r0, 12").replace("r0, 4", "r0, 8")
  expect changes(before, shifted.replace("call .g", "call .g/call main"))
    == ["edited .f|.f", "edited .g|.g", "edited main|main"]
}

test "a rewritten callee is paired by its site, though the caller gained another like it" {
  before = "function main/call .f/ret/function .f/set r0, 1/ret/function .h/mov r1, r2/ret"
  after = before.replace("call .f", "call .f/call .h").replace("set r0, 1", "add r3, r3, r3")
  expect changes(before, after) == ["edited .f|.f", "edited main|main"]
}

test "a dropped call and one that was added elsewhere aren't taken for one site" {
  rest = "function b/call .h/ret/function .h/muli r0, r0, 3/ret/{getters}"
  before = "function main/set r0, 1/call .f/set r0, 2/call b/ret/{rest}"
  after = "function main/set r0, 2/call b/set r1, 3/call .h/ret/{rest.replace("r0, 3", "r0, 5")}"
  expect changes(before, after) == ["edited .h|.h", "edited main|main"]
}

test "a call that's added beside that of an edited getter isn't taken for it" {
  calls = each("call .f/call .h", "call .h/call .f")
  (start, edited) = (each("", "set r0, 1/"), each("load r0, r0, 8", "load r0, r0, 4/mov r1, r0"))
  before = "function main/{start}call .f/ret/function .f/load r0, r0, 4/ret"
  after = "function main/{start}{calls}/ret/function .f/{edited}/ret/function .h/set r1, 9/ret"
  expect changes(before, after) == ["added |.h", "edited .f|.f", "edited main|main"]
  expect changes(after, before) == ["edited .f|.f", "edited main|main", "removed .h|"]
}

test "a caller that gained a call elsewhere still beats its callee's old shape" {
  before = "function main/set r0, 1/call .f/set r0, 2/call main/ret/function .f/load r0, r0, 4/ret"
  after = before.replace("call main", "call main/call .h").replace("r0, 4", "r0, 4/mov r1, r0")
  expect changes(before, "{after}/function .h/load r0, r0, 8/ret")
    == ["added |.h", "edited .f|.f", "edited main|main"]
}

test "a call that's added beside another doesn't make a tie with the callee's other site" {
  before = "function main/call .f/ret/function a/call .f/ret/function .f/load r0, r0, 4/ret"
  after = before.replace_first("call .f", "call .f/call .h").replace("r0, 4", "r0, 4/mov r1, r0")
  expect changes(before, "{after}/function .h/load r0, r0, 8/ret")
    == ["added |.h", "edited .f|.f", "edited main|main"]
}

test "adding or dropping a call doesn't edit the data that two wrappers address" {
  rest = "ret/function .a/addr r0, .x/ret/function .b/addr r0, .y/ret/data .x 1/data .y 2"
  two = "function main/call .a/call .b/{rest}"
  three = "function main/call .a/call .b/call .a/{rest}"
  expect changes(two, three) == ["edited main|main"] and changes(three, two) == ["edited main|main"]
}

// A chain of tests, each of which may skip the next block. Each call is of a getter of its own, and
// each other line is unlike the rest.
data Caller { blocks: List<List<Text>>, is_inverted: List<Bool>, getter_count: Size }

fn random_caller(edit rng: Rng) -> Caller {
  var blocks = List<List<Text>>(), getter_count: Size = 0
  for block in 0..rng.between(2, 5) {
    var lines = List<Text>()
    for at in 0..rng.between(1, 5) {
      if rng.chance(0.4) {
        lines.push("addi r{block}, r{at}, 1")
      } else {
        lines.push("call .g{getter_count}")
        getter_count += 1
      }
    }

    blocks.push(lines)
  }

  Caller { blocks, is_inverted: blocks.map(_ => false), getter_count }
}

// The getter .gN loads at `offsets[N]`.
fn Caller.text(self, offsets: [Int]) -> Text {
  var text = "function main"
  for number, lines in @blocks {
    test = if @is_inverted[number] { "bge" } else { "blt" }
    text.add("/{test} r{number}, r7, b{number}")
    for line in lines { text.add("/{line}") }
    text.add("/store r{number}, r7, 0/ret/b{number}:")
  }

  text.add("/ret")
  for number, offset in offsets { text.add("/function .g{number}/load r0, r0, {offset}/ret") }
  text
}

// One edit that keeps the calls in their order.
fn edit_around_calls(edit rng: Rng, edit caller: Caller) {
  edit lines = caller.blocks[rng.below(caller.blocks.size)]
  at = rng.below(lines.size)
  if lines[at].starts_with("addi") and rng.chance(0.5) {
    lines.remove(at)
  } else {
    lines.insert(at + rng.below(2), "set r0, 9")
  }
}

// Inverts a test, drops a line or moves it to another block, or calls one more getter.
fn edit_calls(edit rng: Rng, edit caller: Caller) {
  count = caller.blocks.size
  from = rng.below(count)
  to = (from + rng.between(1, count - 1)) % count
  (at, place) = (rng.below(caller.blocks[from].size), rng.below(caller.blocks[to].size + 1))
  match rng.below(4) {
    0 => caller.is_inverted[from] = true
    1 => caller.blocks[from].remove(at)
    2 => caller.blocks[to].insert(place, caller.blocks[from].remove(at))
    else => {
      caller.blocks[to].insert(place, "call .g{caller.getter_count}")
      caller.getter_count += 1
    }
  }
}

fn in_order(count: Size) -> List<Int> { List.filled_by(count, number => 4 * number) }

test "one edit to a caller is all that's listed, whatever it does to its calls" (seed: u32) {
  var rng = random.new(seed)
  before = random_caller(edit rng)
  var after = copy before
  if rng.chance(0.2) {
    edit_around_calls(edit rng, edit after)
  } else {
    edit_calls(edit rng, edit after)
  }

  (old_text, new_text) =
    (before.text(in_order(before.getter_count)), after.text(in_order(after.getter_count)))
  is_added = after.getter_count > before.getter_count
  added = ".g{before.getter_count}"
  expect changes(old_text, new_text)
    == if is_added { ["added |{added}", "edited main|main"] } else { ["edited main|main"] }
  expect changes(new_text, old_text)
    == if is_added { ["edited main|main", "removed {added}|"] } else { ["edited main|main"] }
}

test "an edit around a caller's calls doesn't hide that its getters traded constants" (seed: u32) {
  var rng = random.new(seed)
  before = random_caller(edit rng)
  var after = copy before, offsets = in_order(before.getter_count)
  edit_around_calls(edit rng, edit after)
  rng.shuffle(edit offsets)
  var expected: List<Text> = ["edited main|main"]
  for number, offset in offsets {
    if offset != 4 * number { expected.push("edited .g{number}|.g{number}") }
  }

  expect changes(before.text(in_order(offsets.size)), after.text(offsets)) == expected.sorted()
}

test "a call that's dropped isn't tied to one that's added in another block" (seed: u32) {
  var rng = random.new(seed)
  before = random_caller(edit rng)
  var after = copy before
  count = after.blocks.size
  from = rng.below(count)
  to = (from + rng.between(1, count - 1)) % count
  after.blocks[from].remove(rng.below(after.blocks[from].size))
  after.blocks[to].insert(rng.below(after.blocks[to].size + 1), "set r1, 3/call .h")
  offsets = in_order(before.getter_count)
  rest = "function b/call .h/ret/function .h/muli r0, r0"
  expect changes("{before.text(offsets)}/{rest}, 3/ret", "{after.text(offsets)}/{rest}, 5/ret")
    == ["edited .h|.h", "edited main|main"]
}

test "one more call of a wrapper is the only edit" with scenarios {
  before = "function main/call .a/call .b/ret/function .a/call lock/ret/function .b/call unlock/ret"
    + "/function lock/set r0, 1/ret/function unlock/set r0, 0/ret"
  after = before.replace("call .b", "call .b/call .a")
  meant = "edited main\n"
  expect run_compare(before, after, meant) == CommandResult {
    stdout: """
      line 1 allows: edited function 0x0000 <main> -> 0x0000 <main>, paired by its name
        edited block 0x0000 -> 0x0000
            0x0000  call 0x0020
            0x0008  call 0x0030
          + 0x0010  call 0x0020
            0x0018  ret

      old functions: 5 = 4 unchanged + 1 edited + 0 removed + 0 ambiguous
      new functions: 5 = 4 unchanged + 1 edited + 0 added + 0 ambiguous
      changes: 1 = 1 allowed + 0 unexpected
      Everything is as expected.

      """,
  }
}
