import ./samples { compare_files, file_of }

test "a build gets to all that its entry point leads to, around loops too" {
  functions =
    "function main/call .b/ret/function .a/call main/ret" + "/function .b/call main/addr r0, .d/ret"
  file = file_of("{functions}/data .d 1 2")
  expect live_nodes(compare_files(file, file)) == [true, false, true, true, true, false, true, true]
}
