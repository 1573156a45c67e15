// Lines end in LF or CRLF. An editor may show other characters as new lines too, and then what
// looks like two lines is read as one.
import unicode
import ./mistake { Mistake }

pub fn is_unusual(c: Char) -> Bool {
  c is '\r' | '\u{b}' | '\u{c}' | '\u{85}' | '\u{2028}' | '\u{2029}'
}

// Whether the line has an unusual break between its first and last visible characters.
pub fn is_split(line: Str) -> Bool { unicode.trim_where(line, is_invisible).chars.any(is_unusual) }

pub fn mistake_on(line: Int) -> Mistake {
  message = "this line has an unusual line break (type it again, with plain new lines)"
  Mistake { line, message }
}

fn is_invisible(c: Char) -> Bool {
  c.is_space() or unicode.category(c) == :control or unicode.is_default_ignorable(c)
}

test "a break splits a line only if there's something to see on both sides of it" {
  expect is_split(each("a\rb", "# \u{2028} b", "a\u{200b}\u{c}\u{200b}b"))
  expect not is_split(each("", "a\tb", " \u{c}a\r", "a\u{2028}\u{200b}", "a\r\u{1a}"))
}
