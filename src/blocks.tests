import ./build
import ./samples { file_of }

fn pairs_of(before: Str, after: Str) -> List<(Size?, Size?)> {
  (old_file, new_file) = (file_of("function main/{before}"), file_of("function main/{after}"))
  pair_up(build.load(old_file).items[0].body, build.load(new_file).items[0].body)
    .map(pair => (pair.before, pair.after))
}

const choice = "blt r0, r1, a/muli r0, r0, 3/ret/a:/addi r0, r0, 4/ret"

test "blocks keep their partners when constants change" {
  expect pairs_of(choice, choice.replace("3", "5")) == [(0, 0), (1, 1), (2, 2)]
}

test "a new check at the start doesn't shift the other blocks' partners" {
  checked = "beq r0, r2, out/{choice}/out:/set r0, -1/ret"
  expect pairs_of(choice, checked) == [(none, 0), (none, 1), (0, 2), (1, 3), (2, 4)]
  expect pairs_of(checked, choice) == [(2, 0), (3, 1), (4, 2), (0, none), (1, none)]
}

test "a rewritten block is paired by the branch that leads to it" {
  expect pairs_of(choice, choice.replace("muli r0, r0, 3", "mov r0, r2/mov r1, r2"))
    == [(0, 0), (1, 1), (2, 2)]
}
