import random
import server/scenarios { CommandResult }
import ./blocks
import ./judgment { judge }
import ./main { run_compare }
import ./programs { lay_out, two_versions }
import ./samples { compare_files, file_of }

// Lists the edit to the first symbol.
fn listed(before: Str, after: Str) -> List<Text> {
  found = compare_files(file_of(before), file_of(after))
  of_pair(found, 0, found.old_count, false).lines().map(line => "{line}")
}

test "added blocks, and a new start" {
  expect listed("function main/ret", "function main/a:/bne r0, r1, a/ret") == [
    "  now starts in another block, at 0x0000",
    "  added block 0x0000",
    "    + 0x0000  bne r0, r1, 0x0000",
    "    + goes to 0x0008 if equal, or else 0x0000",
  ]
}

test "a change of exits alone" {
  choice = "function main/blt r0, r1, a/set r0, 1/ret/a:/ret"
  expect listed(choice, choice.replace("blt", "bge")) == [
    "  edited block 0x0000 -> 0x0000",
    "    - goes to 0x0018 if less, or else 0x0008",
    "    + goes to 0x0008 if less, or else 0x0018",
  ]
}

test "an address is shown with its name and offset" {
  before = "function main/addr r0, d/ret/data d 1 2"
  expect listed(before, before.replace("r0, d", "r0, d+1"))[1..3]
    == ["    - 0x0000  addr r0, 0x0010 <d>", "    + 0x0000  addr r0, 0x0011 <d+1>"]
}

test "an edit to code that never runs" {
  expect listed("function main/ret/call main/set r0, 1", "function main/ret/call main/set r0, 2")
    == [
      "  edited block (never runs) -> (never runs)",
      "    - 0x0010  set r0, 1",
      "    + 0x0010  set r0, 2",
      "      0x0008  call 0x0000",
    ]
}

test "data is shown from its first difference to its last" {
  expect of_bytes([1, 2, 3, 4], [1, 9, 4])
    == "    - 2 bytes at offset 1: 0203\n    + 1 byte at offset 1: 09\n"
  expect of_bytes([7], List.filled(18, u8(7)))
    == "    + 17 bytes at offset 1: {"07".repeat(16)}...\n"
}

test "a new check at a function's start is listed as added blocks" with scenarios {
  before = "function main/muli r0, r0, 3/ret"
  after = "function main/beq r0, r1, a/muli r0, r0, 3/ret/a:/set r0, 0/ret"
  expect run_compare(before, after) == CommandResult {
    exit_code: 1,
    stdout: """
      edited function 0x0000 <main> -> 0x0000 <main>, paired by its name
        now starts in another block, at 0x0000
        added block 0x0000
          + 0x0000  beq r0, r1, 0x0018
          + goes to 0x0018 if equal, or else 0x0008
        added block 0x0018
          + 0x0018  set r0, 0
          + 0x0020  ret

      old functions: 1 = 0 unchanged + 1 edited + 0 removed + 0 ambiguous
      new functions: 1 = 0 unchanged + 1 edited + 0 added + 0 ambiguous
      The builds differ.

      """,
  }
}

test "an inverted test and an edit to code that never runs are both listed" with scenarios {
  before = "function main/blt r0, r1, a/set r0, 1/ret/a:/ret/function f/ret/set r2, 8"
  after = before.replace("blt", "bge").replace("r2, 8", "r2, 9")
  expect run_compare(before, after) == CommandResult {
    exit_code: 1,
    stdout: """
      edited function 0x0000 <main> -> 0x0000 <main>, paired by its name
        edited block 0x0000 -> 0x0000
          - goes to 0x0018 if less, or else 0x0008
          + goes to 0x0008 if less, or else 0x0018
      edited function 0x0020 <f> -> 0x0020 <f>, paired by its name
        edited block (never runs) -> (never runs)
          - 0x0028  set r2, 8
          + 0x0028  set r2, 9

      old functions: 2 = 0 unchanged + 2 edited + 0 removed + 0 ambiguous
      new functions: 2 = 0 unchanged + 2 edited + 0 added + 0 ambiguous
      The builds differ.

      """,
  }
}

test "a new offset into data is listed, and a long change of bytes is cut short" with scenarios {
  before = "function main/addr r0, rates/ret"
    + "/data rates 0 1 2 3 4 5 6 7 8 9 10 11 12 13 14 15 16 17 18 19"
  after = "function main/addr r0, rates+2/ret"
    + "/data rates 0 33 2 3 4 5 6 7 8 9 10 11 12 13 14 15 16 17 34 19"
  expect run_compare(before, after) == CommandResult {
    exit_code: 1,
    stdout: """
      edited function 0x0000 <main> -> 0x0000 <main>, paired by its name
        edited block 0x0000 -> 0x0000
          - 0x0000  addr r0, 0x0010 <rates>
          + 0x0000  addr r0, 0x0012 <rates+2>
            0x0008  ret
      edited data 0x0010 <rates> -> 0x0010 <rates>, paired by its name
          - 18 bytes at offset 1: 0102030405060708090a0b0c0d0e0f10...
          + 18 bytes at offset 1: 2102030405060708090a0b0c0d0e0f10...

      old functions: 1 = 0 unchanged + 1 edited + 0 removed + 0 ambiguous
      new functions: 1 = 0 unchanged + 1 edited + 0 added + 0 ambiguous
      old data: 1 = 0 unchanged + 1 edited + 0 removed + 0 ambiguous
      new data: 1 = 0 unchanged + 1 edited + 0 added + 0 ambiguous
      The builds differ.

      """,
  }
}

test "a pair's listing shows a difference just when it was edited, and has every block" (
  seed: u32,
) {
  var rng = random.new(seed)
  (before, after) = two_versions(edit rng)
  found = compare_files(lay_out(edit rng, before).file, lay_out(edit rng, after).file)
  verdicts = judge(found).verdicts
  for number, entry in found.ledger.entries {
    [old_node, new_node] = entry.members else continue
    expect of_pair(found, old_node, new_node, false).is_empty() == (verdicts[number] is :unchanged)

    (old_body, new_body) = (found.items[old_node].body, found.items[new_node].body)
    pairs = blocks.pair_up(old_body, new_body)
    expect pairs.filter_map(pair => pair.before).sorted()
      == List.filled_by(old_body.blocks.size, n => n)
    expect pairs.filter_map(pair => pair.after) == List.filled_by(new_body.blocks.size, n => n)
  }
}
