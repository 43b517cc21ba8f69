test "lines count from 1, and blank ones and comments are skipped" {
  expect parse("; the fix\nedited tax\n \t\n  ;added x\n  removed\t0x28 \ninside a  b\nadded limit")
    == [
      Line { number: 2, text: "edited tax", form: :just(:edited, :name("tax")) },
      Line { number: 5, text: "removed 0x28", form: :just(:removed, :address(0x28)) },
      Line { number: 6, text: "inside a b", form: :inside(["a", "b"]) },
      Line { number: 7, text: "added limit", form: :just(:added, :name("limit")) },
    ]
  expect parse("") == []
}

test "a ; anywhere begins a comment, which ends with its line" {
  line = each("edited a", "added 0x10", "inside a b", "")
  comment = each(" ; why", ";why", ";", "\t;; c ; 0x10", "; why\r")
  expect parse("{line}{comment}\nremoved z") == parse("{line}\nremoved z")
}

test "a broken character doesn't hide the ; after it" {
  expect parse(concat(["inside caf", [0xe9], "; b"])) == parse("inside caf\u{fffd}")
}

test "a file from another system's editor reads the same" {
  expect parse("\u{feff}edited a\r\n\r\ninside\u{a0}b\u{b}c\r\n") == parse("edited a\n\ninside b c")
  expect parse(concat(["; caf", [0xe9], "\nedited a"])) == parse("\nedited a")
}

test subject_of {
  "0x0"                        => :address(0)
  "0x00aB"                     => :address(0xab)
  "0x000000000000000000000010" => :address(0x10)
  "0x10000000000000000"        => :address(none)
  "0x"                         => :name("0x")
  "0X10"                       => :name("0X10")
  "0x1g"                       => :name("0x1g")
  "0x-1"                       => :name("0x-1")
  "16"                         => :name("16")
}

test "a line with none of the forms is refused, by its number" {
  (text, message) = each(
    ("changed a", "expected edited, removed, added or inside"),
    ("unchanged a", "expected edited, removed, added or inside"),
    ("Edited a", "expected edited, removed, added or inside"),
    ("edited", "expected one name or address after edited"),
    ("removed a b", "expected one name or address after removed"),
    ("added a b ; why", "expected one name or address after added"),
    ("added ;a", "expected one name or address after added"),
    ("inside; a", "expected a name after inside"),
    ("inside", "expected a name after inside"),
    ("inside a 0x10", "inside takes names, and 0x10 is an address"),
    ("inside 0x10000000000000000", "inside takes names, and 0x10000000000000000 is an address"),
  )
  expect parse("; the fix\nedited a\n{text}\nwrong too") fails Error { line: 3, message }
}
