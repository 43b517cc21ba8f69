// Reads the file that says which changes were meant. README.md has the syntax.

import unicode
import ./verdicts { Verdict }

// An address is none if it's too large for an Int, and so for any build.
pub type Subject = name(Text) | address(Int?)

pub type Meant = Verdict where it is :edited | :removed | :added

pub type Form = just(Meant, Subject) | inside(List<Text>)

// `text` is its words, one space apart, without any comment.
pub data Line { number: Int, text: Text, form: Form }

pub data Error { line: Int, message: Text }

Error is Shown {
  fn text(self) -> Text { "line {@line}: {@message}" }
}

pub fn parse(file: [u8]) -> List<Line> fails Error {
  source = file.utf8_lossy()
  var lines = List<Line>()
  for index, text in source.lines() {
    words = unicode.words(text.cut(';').0)
    if words.is_empty() { continue }
    number = index + 1
    lines.push(Line { number, text: words.join(" "), form: form_of(words, number) })
  }

  lines
}

fn form_of(words: [Str], line: Int) -> Form {
  match words {
    ["edited", word] => :just(:edited, subject_of(word))
    ["removed", word] => :just(:removed, subject_of(word))
    ["added", word] => :just(:added, subject_of(word))
    ["edited" | "removed" | "added", ..] => fail Error {
      line,
      message: "expected one name or address after {words[0]}",
    }
    ["inside"] => fail Error { line, message: "expected a name after inside" }
    ["inside", ..] => :inside(words[1..].map(word => {
      :name(name) = subject_of(word)
        else fail Error { line, message: "inside takes names, and {word} is an address" }
      name
    }))
    else => fail Error { line, message: "expected edited, removed, added or inside" }
  }
}

fn subject_of(word: Str) -> Subject {
  if word.strip_prefix("0x") is some(digits)
      and not digits.is_empty()
      and digits.bytes.all(byte => byte.to_digit(16) is not none) {
    :address(digits.parse_digits(16))
  } else {
    :name(word)
  }
}
