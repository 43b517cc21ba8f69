// Spare copies join the ties that lack them. lookalikes.tests tries that on random fixes.
import server/scenarios { CommandResult }
import ./main { run_compare }
import ./majority { callers, f, g }
import ./samples { changes }

test "a copy that lost its calls joins the tie, though something else has its shape" {
  other = each("", "/function .h/load r0, r0, 8/ret")
  expect changes("{callers("fg")}/{f}/{g}{other}", "{callers("ff")}/{f}/{g}")
    == if other == "" {
      ["ambiguous_changed .f .g|.f .g"]
    } else {
      ["ambiguous_changed .f .g|.f .g", "removed .h|"]
    }
}

test "a copy that a tie doesn't lack is still added" {
  expect changes("{callers("ff")}/{f}", "{callers("fg")}/{f}/{g}/{f.replace(".f", ".h")}")
    == ["added |.h", "ambiguous_changed .f|.f .g"]

  // This wrapper has the instructions of the one that's gone, but calls something else.
  rest = "function .f/call a/ret"
  expect changes(
    "{callers("fg")}/{rest}/function .g/call a/ret",
    "{callers("ff")}/{rest}/function .h/call b/ret",
  ) == ["added |.h", "ambiguous_changed .f .g|.f"]
}

test "equal data that's no longer addressed is a candidate in the tie that lacks it"
    with scenarios {
  before = "function main/addr r0, .x/addr r1, .y/ret/data .x 1/data .y 1"
  after = before.replace("r1, .y", "r1, .x")
  (first, second) = each((before, after), (after, before))
  expect run_compare(first, second) == CommandResult {
    exit_code: 1,
    stdout: """
      ambiguous data candidates, with a change among them
        old 0x0018
        old 0x0019
        new 0x0018
        new 0x0019

      old functions: 1 = 1 unchanged + 0 edited + 0 removed + 0 ambiguous
      new functions: 1 = 1 unchanged + 0 edited + 0 added + 0 ambiguous
      old data: 2 = 0 unchanged + 0 edited + 0 removed + 2 ambiguous
      new data: 2 = 0 unchanged + 0 edited + 0 added + 2 ambiguous
      The builds differ.

      """,
  }
}
