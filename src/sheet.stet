// Reads a CSV file that a person keeps, as a header and rows, and refuses one that's damaged. It
// knows nothing of what the cells mean.
import csv
import unicode
import ./ditto
import ./line_breaks
import ./mistake { Mistake }

const separators: [csv.Separator; 4] = [',', ';', '\t', '|']

// A column's heading as it was typed, and its name, which ignores case and the spaces around it.
pub data Column { heading: Text, name: Text }

pub data Header { line: Int, columns: List<Column> }

pub type Row { line: Int, header: read Header, cells: [Text] }

pub type Sheet { pub readonly header: Header, source: Source }

// The rows that are left to read, with any header.
data Source { reader: csv.Reader, ditto_line: Int? = none }

// Reads the header, which has to have each needed column once. The others can be called anything.
pub fn open(text: Str, needed: [Str]) -> Sheet {
  separator = separator_of(text, needed)

  // Reading stops at a ditto mark, with its quote open, so a mistake above it still comes first.
  var source = match ditto.find(text, separator) {
    some(at) => Source {
      reader: csv.reader(text[..at + 1], separator),
      ditto_line: text[..at].count("\n") + 1,
    }
    none => Source { reader: csv.reader(text, separator) }
  }

  header = source.read_header(needed)
  if header.has_swallowed_a_row(needed.size) { fail line_breaks.mistake_on(header.line) }
  Sheet { header, source }
}

// Rows are read one at a time, so that a mistake in one comes before any damage below it.
pub fn Sheet.map_rows<T: Owned>(edit self, read_row: fn(Row) -> T fails Mistake) -> List<T> {
  var items = List<T>()
  while @source.next() {
    row = Row { line: @source.reader.line, header: @header, cells: @source.reader.row }

    // A stray separator would otherwise move the cells after it into other columns.
    if row.cells.size != @header.columns.size {
      fail row.mistake("a row has a different number of cells than the header")
    }

    items.push(read_row(row))
  }

  items
}

// Takes the name of a column that the header has.
pub fn Row.cell(self, name: Str) -> Str {
  at = @header.columns.find_where(column => column.name == name) else panic("it has that column")
  unicode.trim(@cells[at])
}

pub fn Row.mistake(self, message: Str) -> Mistake { Mistake { line: @line, message } }

pub fn Header.has(self, name: Str) -> Bool { @columns.any(column => column.name == name) }

pub fn Header.check_is_not_repeated(self, name: Str) {
  if @columns.count(column => column.name == name) > 1 {
    fail @mistake("two columns have the same name, `{name}`")
  }
}

pub fn Header.mistake(self, message: Str) -> Mistake { Mistake { line: @line, message } }

// Two rows that are joined have too many cells, but a header would take a row's for more columns.
// The break then has all of the needed columns before it, and at least as many cells after it.
fn Header.has_swallowed_a_row(self, needed_count: Size) -> Bool {
  for at in needed_count..@columns.size.ceil_div(2) {
    if @columns[at].heading.chars.any(line_breaks.is_unusual) { return true }
  }

  false
}

// It's the one that gives a header. If none does, a guess decides which mistake is reported.
fn separator_of(text: Str, needed: [Str]) -> csv.Separator {
  for separator in separators {
    if has_header(text, separator, needed) { return separator }

    // A ditto mark in the header hides the columns after it.
    at = ditto.find(text, separator) else continue
    if has_header("{text[..at]}{text[at + 1..]}", separator, needed) { return separator }
  }

  csv.guess_separator(text)
}

fn has_header(text: Str, separator: csv.Separator, needed: [Str]) -> Bool {
  var source = Source { reader: csv.reader(text, separator) }
  _ = source.read_header(needed) catch _ { return false }
  true
}

fn Source.read_header(edit self, needed: [Str]) -> Header {
  columns: List<Column> = if @next() {
    @reader.row.map(heading => Column { heading, name: unicode.name_key(heading) })
  } else {
    []
  }

  header = Header { line: @reader.line, columns }
  for name in needed {
    if not header.has(name) {
      fail header.mistake("no `{name}` column (expected {needed.join(", ")})")
    }

    header.check_is_not_repeated(name)
  }

  header
}

// Skips empty rows, which a spreadsheet saves as lines of commas. Returns false at the end.
fn Source.next(edit self) -> Bool {
  loop {
    has_row = @reader.next() catch e {
      if @ditto_line is some(line) and e.kind == :unclosed_quote {
        fail Mistake { line, message: "a cell has a ditto mark (write the words out)" }
      }

      fail Mistake { line: e.line, message: "{e.kind.message()}" }
    }

    if not has_row { return false }
    if not @reader.row.all(cell => cell.is_blank()) { return true }
  }
}
