// Finds a quote that was typed to mean "the same as above". To CSV it opens a cell, which takes in
// every row as far as the next quote.
import csv
import unicode
import ./line_breaks
import ./mistake { Mistake }

// A ditto mark's position in the text, and its line.
pub data Mark { at: Size, line: Int }

// Returns the first one. It returns none if a lone quote comes first in the middle of a cell, as in
// 12", since CSV refuses that by itself.
pub fn find(text: Str, separator: csv.Separator) -> Mark? {
  at = try first_lone_quote(text, separator)
  before = text[..at].trim_prefix("\u{feff}")
  opens_a_cell = before.bytes.last() is not some(byte) or byte == separator or byte == '\n'
  if opens_a_cell { Mark { at, line: before.count("\n") + 1 } } else { none }
}

pub fn Mark.mistake(self) -> Mistake {
  Mistake { line: @line, message: "a cell has a ditto mark (write the words out)" }
}

// Returns none if the text has no lone quote.
pub fn without_first_lone_quote(text: Str, separator: csv.Separator) -> Text? {
  at = try first_lone_quote(text, separator)
  "{text[..at]}{text[at + 1..]}"
}

// It takes the quotes before that one to be valid CSV.
fn first_lone_quote(text: Str, separator: csv.Separator) -> Size? {
  var is_quoted = false
  for at, byte in text.bytes {
    if byte != '"' { continue }

    // The second half of a doubled quote only carries its cell on.
    is_opening = not is_quoted and not text[..at].ends_with("\"")
    if is_opening and is_lone(text[at + 1..], separator) { return at }
    is_quoted = not is_quoted
  }

  none
}

// Takes the text after an opening quote. It's lone if it isn't closed on its line, and only spaces
// lie between it and the next separator or the line's end.
fn is_lone(after: Str, separator: csv.Separator) -> Bool {
  (line, _) = unicode.split_prefix_where(after, c => c != '\n' and not line_breaks.is_unusual(c))
  is_closed = line.replace("\"\"", "").has('"')
  not is_closed and line.cut(separator).0.chars.all(c => unicode.category(c) == :space_separator)
}
