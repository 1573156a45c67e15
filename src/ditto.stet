// Finds a quote that was typed to mean "the same as above". To CSV it opens a cell, which takes in
// every row as far as the next quote.
import csv
import unicode
import ./line_breaks

// Returns the position of the first one. It takes the quotes before that to be valid CSV.
pub fn find(text: Str, separator: csv.Separator) -> Size? {
  var is_quoted = false
  for at, byte in text.bytes {
    if byte != '"' { continue }

    // The second half of a doubled quote only carries its cell on.
    is_opening = not is_quoted and not text[..at].ends_with("\"")
    if is_opening and is_ditto(text[at + 1..], separator) { return at }
    is_quoted = not is_quoted
  }

  none
}

// Takes the text after a cell's opening quote.
fn is_ditto(after: Str, separator: csv.Separator) -> Bool {
  (line, _) = unicode.split_prefix_where(after, c => c != '\n' and not line_breaks.is_unusual(c))
  is_closed = line.replace("\"\"", "").has('"')
  not is_closed and line.cut(separator).0.chars.all(c => unicode.category(c) == :space_separator)
}
