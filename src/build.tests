import ./samples { file_of }

test "a build has an item for each symbol" {
  file = file_of("data d 1/function main/call main/ret")
  build = load(file)
  expect build.entry == 1 and build.items.map(item => item.body.steps.size) == [0, 2]
}

test "a fault is reported with its address" {
  expect load("MZ") fails Invalid { reason: "it doesn't begin with WCB1" }
  expect load(file_of("function main/ret/function f/nop/set r0, 1/function g/nop")) fails Invalid {
    reason: "the code at 0x0010 runs off the end of its function",
  }
}
