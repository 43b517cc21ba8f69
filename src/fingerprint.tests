import ./samples { file_of }

fn node_of(lines: Str) -> Node {
  file = file_of("function main/{lines}")
  of_item(build.load(file).items[0])
}

test "the code's hash sees constants, and the shape's doesn't" {
  first = node_of("set r8, 1/mov r0, r8/ret")
  second = node_of("set r8, 2/mov r0, r8/ret")
  expect first == node_of("nop/set r9, 1/mov r0, r9/ret")
  expect first.code != second.code and first.shape == second.shape
  expect first.shape != node_of("set r8, 1/mov r1, r8/ret").shape
}

test "a link's lead-in is the steps since the link before" {
  links = node_of("set r0, 1/call f/set r0, 2/call f/set r0, 1/call main/ret/function f/ret").links
  expect links.map(link => link.target) == [1, 1, 0]
  expect links[0].lead_in == links[2].lead_in and links[0].lead_in != links[1].lead_in
}
