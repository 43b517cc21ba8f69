import ./samples { compare_files, file_of, labels_in }

// The labels of what's in the area of these names, in a build that's compared with itself.
fn area_of(names: Str, lines: Str) -> Text {
  (file, labels) = (file_of(lines), labels_in(lines))
  found = compare_files(file, file)
  nodes: List<Size> = List.filled_by(found.items.size, node => node)
  named = nodes.filter(node => names.words().has(found.items[node].symbol.name))
  areas = Areas.new(found, [named])
  expect every node in 0..labels.size { areas.has(0, node) == areas.has(0, labels.size + node) }
  nodes[..labels.size].filter(node => areas.has(0, node)).map(node => labels[node]).join(" ")
}

const main = "function main/call a/ret"

test "helpers are found through calls and addresses, and may form a cycle" {
  helpers = "function .f/addr r0, .g/ret/function .g/call .f/call .g/addr r0, .d+1/ret/data .d 1 2"
  expect area_of("a", "{main}/function a/call .f/ret/{helpers}") == "a .f .g .d"
}

test "an area stops at another name" {
  lines = "{main}/function a/call .f/ret/function .f/ret"
  expect area_of("main", lines) == "main"
  expect area_of("main a", lines) == "main a .f"
  expect area_of("gone", lines) == ""
}

test "what's used from outside is no helper, and nor is what that uses" {
  use = each("call .f", "addr r0, .f")
  user = each("b", ".b")
  lines = "{main}/function a/call .f/call .g/call .h/ret/function {user}/{use}/ret"
    + "/function .f/call .g/ret/function .g/ret/function .h/ret"
  expect area_of("a", lines) == "a .h"
  if user == "b" { expect area_of("a b", lines) == "a b .f .g .h" }
}

test "a cycle that the names don't lead to is outside" {
  lines = "{main}/function a/call .f/ret/function .f/ret"
    + "/function .x/call .y/ret/function .y/call .x/call .f/ret"
  expect area_of("a", lines) == "a"
}

test "code that never runs uses nothing" {
  lines =
    "{main}/function a/call .f/ret/call .g/function b/ret/call .f/function .f/ret/function .g/ret"
  expect area_of("a", lines) == "a .f"
}

test "the entry point is never a helper, and what it uses isn't either" {
  lines = "entry .s/function .s/call a/call .f/ret/function a/call .s/call .f/call .g/ret"
    + "/function .f/ret/function .g/ret"
  expect area_of("a", lines) == "a .g"
}

test "each of several batches of groups gets its own areas" {
  var text = "entry f0\n"
  for n in 0..200 {
    text.add("function f{n}\ncall .h{n}\nret\nfunction .h{n}\nret\n")
  }

  file = file_of(text)
  found = compare_files(file, file)

  // The second batch is empty.
  groups: List<List<Size>> = List.filled_by(200, n => if n / 64 == 1 { [] } else { [2 * n] })
  areas = Areas.new(found, groups)
  for n in 0..200 {
    expect every node in 0..800 { areas.has(n, node) == (node / 2 == n and n / 64 != 1) }
  }
}
