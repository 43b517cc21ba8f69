import ./expectations
import ./judgment { judge }
import ./samples { compare_files, file_of }

// Each change's verdict and the line that allows it, then the idle lines, and then the answer.
fn outcome(before: Str, after: Str, lines: Str) -> Text {
  found = compare_files(file_of(before), file_of(after))
  judged = judge(found)
  audit = check(judged, permits.look_up(found, expectations.parse(lines.replace("/", "\n"))))
  var parts = List<Text>()
  for number, verdict in judged.verdicts {
    line = if audit.allowed_by[number] is some(position) { "{position + 1}" } else { "unexpected" }
    if verdict.is_change { parts.push("{verdict.name} {line}") }
  }

  parts.sort()
  for position, is_used in audit.is_used {
    if not is_used { parts.push("idle {position + 1}") }
  }

  parts.push(if audit.passes(judged.verdicts) { "passes" } else { "fails" })
  parts.join(", ")
}

const calls_f = "function main/call a/ret/function a/call .f/ret/function .f/set r0, 1/ret"

test "a change goes to the first line that allows it, and each line has to allow one" {
  (lines, expected) = each(
    ("", "edited unexpected, fails"),
    ("edited 0x20", "edited 1, passes"),
    ("inside a/edited 0x20/inside main a", "edited 1, passes"),
    ("removed 0x20/added 0x20/inside a", "edited 3, idle 1, idle 2, fails"),
    ("edited a/inside main", "edited unexpected, idle 1, idle 2, fails"),
  )
  expect outcome(calls_f, calls_f.replace("r0, 1", "r0, 2"), lines) == expected
}

test "builds that are the same only pass with no lines" {
  expect outcome(calls_f, calls_f, "") == "passes"
  expect outcome(calls_f, calls_f, "inside a") == "idle 1, fails"
}

test "a helper that's shared in just one build is outside the area" {
  shared = calls_f.replace("r0, 1", "r0, 2").replace("call a", "call a/addr r0, .f")
  (before, after) = each((calls_f, shared), (shared, calls_f))
  expect outcome(before, after, "edited main/inside a")
    == "edited 1, edited unexpected, idle 2, fails"
  expect outcome(before, after, "inside main a") == "edited 1, edited 1, passes"
}

test "identical twins aren't a change, even if an edit stops calling them" {
  twins = "function .x/set r0, 1/ret/function .y/set r0, 1/ret"
  before = "function main/call .x/call .y/ret/{twins}"
  expect outcome(before, "function main/ret/{twins}", "edited main") == "edited 1, passes"
}

test "twins that run and use something ambiguous are a change, which only inside allows" {
  rest = "function .a/addr r0, .x/ret/function .b/addr r0, .y/ret/data .x 0/data .y 0"
  before = "function main/call .a/call .b/ret/{rest}"
  after = "function main/set r0, 1/call .a/set r0, 2/call .b/set r0, 3/call .a/set r0, 4/ret/{rest}"
  expect outcome(before, after, "edited main") == "ambiguous_changed unexpected, edited 1, fails"
  expect outcome(before, after, "inside main") == "ambiguous_changed 1, edited 1, passes"
}
