import ./samples { compare_files, file_of }

fn aligned(before: Str, after: Str) -> Alignment {
  found = compare_files(file_of("function main/{before}"), file_of("function main/{after}"))
  align(found, 0, found.old_count)
}

// A mark for each step, and a ! after each block that has new exits.
fn marks(before: Str, after: Str) -> Text {
  aligned(before, after).blocks
    .map(block => {
      steps = block.changes.map(change => match change {
        :same(_, _) => "="
        :removed(_) => "-"
        :added(_) => "+"
      })

      steps.join("") + if block.exits_alike { "" } else { "!" }
    })
    .join(" ")
}

const difference = "set r8, 1/set r9, 2/sub r0, r8, r9/ret"

test "a changed constant is the only step marked, though the registers were renamed" {
  expect marks(difference, "set r20, 1/set r8, 3/sub r0, r20, r8/ret") == "=-+=="
}

test "so is one whose step now writes another register" {
  rest = "beq r1, r2, a/add r0, r8, r1/a:/ret"
  expect marks(
    "mov r8, r0/addi r8, r8, 1/{rest}",
    "mov r8, r0/addi r9, r8, 2/{rest.replace("r8", "r9")}",
  ) == "=-+= = ="
}

test "a step with a new constant or callee isn't mistaken for the next, beside other edits" {
  loads = "addi r8, r0, 1/addi r9, r1, 2/load r10, r8, 0/load r11, r9, 0/sub r0, r10, r11/ret"
  expect marks(loads, "set r5, 7/{loads.replace("r8, 0", "r8, 4")}") == "+==-+==="
  rest = "ret/function f/ret/function g/ret"
  expect marks("call f/call f/{rest}", "call g/call f/{rest}") == "-+=="
}

test "steps that only trade places or shift aren't each marked" {
  expect marks("set r0, 1/set r0, 2/set r0, 3/ret", "set r0, 2/set r0, 3/set r0, 4/ret") == "-==+="
}

test "swapped operands are marked" {
  expect marks(difference, difference.replace("r8, r9", "r9, r8")) == "==-+="
}

test "an inserted step doesn't make those after it look edited" {
  expect marks(difference, "set r10, 0/{difference}") == "+===="
  expect marks(difference, difference.replace("sub", "addi r8, r8, 1/sub")) == "==+=="
}

test "nor does an inserted sum, whichever operand it adds to" {
  sum = each("r8, r8, r9", "r8, r9, r8", "r9, r8, r9", "r9, r9, r8", "r8, r8, r1", "r8, r1, r8")
  longer = difference.replace("sub", "add {sum}/sub")
  expect marks(difference, longer) == "==+==" and marks(longer, difference) == "==-=="
}

test "a sum isn't marked when an edit numbers its variables the other way around" {
  operands = each("r8, r9", "r9, r8")
  expect marks(
    "set r8, 1/set r9, 2/mov r1, r1/add r0, r8, r9/ret",
    "set r9, 2/mov r1, r1/set r8, 1/add r0, {operands}/ret",
  ) == "-==+=="
}

test "a sum of two edited variables leaves it to later steps to say which is which" {
  before = "set r8, 1/set r9, 2/add r0, r8, r9/sub r1, r8, r9/sub r2, r8, r9/ret"
  start = each("set r8, 3/set r9, 4", "set r9, 4/set r8, 3")
  sum = each("add r0, r8, r9", "add r0, r9, r8")
  expect marks(before, "{start}/{sum}/sub r1, r8, r9/sub r2, r8, r9/ret") == "--++===="
  expect marks(before, "{start}/{sum}/sub r1, r8, r9/sub r2, r9, r8/ret") == "--++==-+="
  expect marks(before, "{start}/{sum}/sub r1, r8, r10/sub r2, r8, r9/ret") == "--++=-+=="
}

test "a sum of other variables is marked" {
  operands = each("r8, r10", "r10, r9", "r8, r8", "r9, r9")
  start = "set r8, 1/set r9, 2/set r10, 3"
  expect marks("{start}/add r0, r8, r9/ret", "{start}/add r0, {operands}/ret") == "===-+="
  expect marks("add r0, r8, r9/ret", "add r0, r8, r8/ret") == "-+="
}

test "a swapped test for equality isn't marked, and has the same exits" {
  branch = each("beq r8, r9", "beq r9, r8")
  rest = "a/set r0, 1/a:/ret"
  expect marks(
    "set r8, 1/set r9, 2/mov r1, r1/beq r8, r9, {rest}",
    "set r9, 2/mov r1, r1/set r8, 1/{branch}, {rest}",
  ) == "-==+= = ="
}

test "a call of another function is marked" {
  rest = "ret/function f/ret/function g/ret"
  expect marks("call f/call f/{rest}", "call f/call g/{rest}") == "=-+="
}

test "an inverted test is a change of exits" {
  choice = "blt r0, r1, a/muli r0, r0, 3/ret/a:/addi r0, r0, 4/ret"
  expect marks(choice, choice.replace("blt", "bge")) == "=! == =="
}

test "entering a loop at another block is a change of start" {
  cycle = "a:/addi r0, r0, 1/beq r0, r1, out/b:/muli r0, r0, 2/blt r0, r2, a/out:/ret"
  alignment = aligned(cycle, "jump b/{cycle}")
  expect not alignment.starts_alike and alignment.blocks.all(block => block.is_same())
}
