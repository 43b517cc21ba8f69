// An edit to a caller mustn't make its untouched callees look changed, or hide a change to them.
import ./samples { changes }

const getters = "function .f/load r0, r0, 4/ret/function .g/load r0, r0, 8/ret"

fn changes_to_main(before: Str, after: Str) -> List<Text> {
  changes("function main/{before}/{getters}", "function main/{after}/{getters}")
}

test "inverting a test doesn't edit the getters that its arms call" {
  choice = "blt r0, r1, a/set r0, 1/call .f/ret/a:/muli r0, r0, 3/call .g/ret"
  expect changes_to_main(choice, choice.replace("blt", "bge")) == ["edited main|main"]
}

test "dropping a call doesn't edit the getter that's called next" {
  expect changes_to_main("set r0, 1/call .f/call .g/ret", "set r0, 1/call .g/ret")
    == ["edited main|main"]
}

test "a call of a new getter doesn't edit the one that's called next" {
  after = "set r0, 1/call .h/call .f/ret/function .h/load r0, r0, 12/ret"
  expect changes_to_main("set r0, 1/call .f/ret", after) == ["added |.h", "edited main|main"]
}

test "moving a call past another doesn't edit either getter" {
  expect changes_to_main("call .f/set r0, 1/call .g/ret", "set r0, 1/call .g/call .f/ret")
    == ["edited main|main"]
}
