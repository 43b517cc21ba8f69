import ./samples { compare_files, file_of }

// The assembler refuses a label that's used twice, so `twin2` is renamed in the file.
fn permits_for(text: Str, before: Str, after: Str) -> List<Permit> fails Error {
  (old_file, new_file) =
    (file_of(before).replace("twin2", "twin1"), file_of(after).replace("twin2", "twin1"))
  found = compare_files(old_file, new_file) catch e { panic("{e.reason}") }
  look_up(found, expectations.parse(text))
}

// The old nodes are 0 to 2, and the new ones 3 to 5.
const old_build = "function main/nop/ret/function gone/ret/data .d 1 2"
const new_build = "data fresh 1/function main/ret/function .f/ret"

test "each form looks in its own build, and what that lacks stands for nothing" {
  (text, permit) = each(
    ("edited main", Permit.just(:edited, 0)),
    ("removed gone", Permit.just(:removed, 1)),
    ("added main", Permit.just(:added, 4)),
    ("added gone", Permit.just(:added, none)),
    ("edited fresh", Permit.just(:edited, none)),
    ("edited .d", Permit.just(:edited, none)),
    ("removed 0x18", Permit.just(:removed, 2)),
    ("added 0x0", Permit.just(:added, 3)),
    ("removed 0x19", Permit.just(:removed, none)),
    ("edited 0x8", Permit.just(:edited, none)),
    ("edited 0x100000000", Permit.just(:edited, none)),
    ("edited 0x10000000000000000", Permit.just(:edited, none)),
    ("inside main gone fresh lost", Permit.inside([0, 4, 1, 3])),
  )
  expect permits_for(text, old_build, new_build) == [permit]
}

test "a name that several things have is refused, but only where it's looked up" {
  (one, two) =
    ("function main/ret/data twin1 1", "function main/ret/data twin1 1/function twin2/ret")
  expect permits_for("\n{each("edited", "removed", "inside main")} twin1", two, one) fails Error {
    line: 2,
    message: "2 things in the old build are named twin1",
  }

  expect permits_for("\n{each("added", "inside main")} twin1", one, two) fails Error {
    line: 2,
    message: "2 things in the new build are named twin1",
  }

  expect permits_for("added twin1\nedited 0x8\ninside main", two, one)
    == [:just(:added, 4), :just(:edited, 1), :inside([0, 3])]
  expect permits_for("edited twin1", one, two) == [:just(:edited, 1)]
}
