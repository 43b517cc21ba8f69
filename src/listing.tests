import ./samples { compare_files, file_of }

// Lists the edit to the first symbol.
fn listed(before: Str, after: Str) -> List<Text> {
  found = compare_files(file_of(before), file_of(after))
  of_pair(found, 0, found.old_count, false).lines().map(line => "{line}")
}

test "added blocks, and a new start" {
  expect listed("function main/ret", "function main/a:/bne r0, r1, a/ret") == [
    "  now starts in another block, at 0x0000",
    "  added block 0x0000",
    "    + 0x0000  bne r0, r1, 0x0000",
    "    + goes to 0x0008 if equal, or else 0x0000",
  ]
}

test "a change of exits alone" {
  choice = "function main/blt r0, r1, a/set r0, 1/ret/a:/ret"
  expect listed(choice, choice.replace("blt", "bge")) == [
    "  edited block 0x0000 -> 0x0000",
    "    - goes to 0x0018 if less, or else 0x0008",
    "    + goes to 0x0008 if less, or else 0x0018",
  ]
}

test "an address is shown with its name and offset" {
  before = "function main/addr r0, d/ret/data d 1 2"
  expect listed(before, before.replace("r0, d", "r0, d+1"))[1..3]
    == ["    - 0x0000  addr r0, 0x0010 <d>", "    + 0x0000  addr r0, 0x0011 <d+1>"]
}

test "an edit to code that never runs" {
  expect listed("function main/ret/call main/set r0, 1", "function main/ret/call main/set r0, 2")
    == [
      "  edited block (never runs) -> (never runs)",
      "    - 0x0010  set r0, 1",
      "    + 0x0010  set r0, 2",
      "      0x0008  call 0x0000",
    ]
}

test "data is shown from its first difference to its last" {
  expect of_bytes([1, 2, 3, 4], [1, 9, 4])
    == "    - 2 bytes at offset 1: 0203\n    + 1 byte at offset 1: 09\n"
  expect of_bytes([7], List.filled(18, u8(7)))
    == "    + 17 bytes at offset 1: {"07".repeat(16)}...\n"
}
