// Reads a CSV file that a person keeps, as a header and rows, and refuses one that's damaged. It
// knows nothing of what the cells mean.
import csv
import unicode
import ./ditto
import ./line_breaks
import ./mistake { Mistake }

const separators: [csv.Separator; 4] = [',', ';', '\t', '|']

// A column's heading as it was typed, and its name, which ignores case and the spaces around it.
pub data Column { heading: Text, name: Text }

pub data Header { line: Int, columns: List<Column> }

pub type Row { line: Int, header: read Header, cells: [Text] }

pub type Sheet { pub readonly header: Header, source: Source }

// Reads the lines of cells. If the file has a ditto mark, the reader has only the text before it,
// since CSV would misread the rest.
data Source { reader: csv.Reader, ditto_mark: ditto.Mark? = none }

// Reads the header, which has to have each needed column once. The others can be called anything.
pub fn open(text: Str, needed: [Str]) -> Sheet {
  separator = separator_of(text, needed)
  ditto_mark = ditto.find(text, separator)
  readable = text[..(ditto_mark?.at else text.size)]
  var source = Source { reader: csv.reader(readable, separator), ditto_mark }
  header = source.read_header(needed)
  if header.has_swallowed_a_row(needed.size) { fail line_breaks.mistake_on(header.line) }
  Sheet { header, source }
}

// Rows are read one at a time, so that a mistake in one comes before any damage below it.
pub fn Sheet.map_rows<T: Owned>(edit self, read_row: fn(Row) -> T fails Mistake) -> List<T> {
  var items = List<T>()
  while @source.next() {
    row = Row { line: @source.reader.line, header: @header, cells: @source.reader.row }

    // A stray separator would otherwise move the cells after it into other columns.
    if row.cells.size != @header.columns.size {
      fail row.mistake("a row has a different number of cells than the header")
    }

    items.push(read_row(row))
  }

  items
}

// Takes the name of a column that the header has.
pub fn Row.cell(self, name: Str) -> Str {
  at = @header.columns.find_where(column => column.name == name) else panic("it has that column")
  unicode.trim(@cells[at])
}

pub fn Row.mistake(self, message: Str) -> Mistake { Mistake { line: @line, message } }

pub fn Header.has(self, name: Str) -> Bool { @columns.any(column => column.name == name) }

pub fn Header.check_is_not_repeated(self, name: Str) {
  if @columns.count(column => column.name == name) > 1 {
    fail @mistake("two columns have the same name, `{name}`")
  }
}

pub fn Header.mistake(self, message: Str) -> Mistake { Mistake { line: @line, message } }

// Two rows that are joined have too many cells, but a header would take a row's for more columns.
// The break then has all of the needed columns before it, and at least as many cells after it.
fn Header.has_swallowed_a_row(self, needed_count: Size) -> Bool {
  for at in needed_count..@columns.size.ceil_div(2) {
    if @columns[at].heading.chars.any(line_breaks.is_unusual) { return true }
  }

  false
}

// It's the one that gives a header. If none does, a guess decides which mistake is reported.
fn separator_of(text: Str, needed: [Str]) -> csv.Separator {
  separators.first_where(separator => gives_header(text, separator, needed))
    else csv.guess_separator(text)
}

// A lone quote in the header would hide the columns after it, so the text is also tried without it.
fn gives_header(text: Str, separator: csv.Separator, needed: [Str]) -> Bool {
  if starts_with_header(text, separator, needed) { return true }
  mended = ditto.without_first_lone_quote(text, separator) else return false
  starts_with_header(mended, separator, needed)
}

fn starts_with_header(text: Str, separator: csv.Separator, needed: [Str]) -> Bool {
  var source = Source { reader: csv.reader(text, separator) }
  _ = source.read_header(needed) catch _ { return false }
  true
}

fn Source.read_header(edit self, needed: [Str]) -> Header {
  columns: List<Column> = if @next() {
    @reader.row.map(heading => Column { heading, name: unicode.name_key(heading) })
  } else {
    []
  }

  header = Header { line: @reader.line, columns }
  for name in needed {
    if not header.has(name) {
      fail header.mistake("no `{name}` column (expected {needed.join(", ")})")
    }

    header.check_is_not_repeated(name)
  }

  header
}

// Skips empty rows, which a spreadsheet saves as lines of commas. Returns false at the end.
fn Source.next(edit self) -> Bool {
  while @next_whole_row() {
    if not @reader.row.all(cell => cell.is_blank()) { return true }
  }

  false
}

// Fails when it comes to a ditto mark's row, so any mistake above that comes first.
fn Source.next_whole_row(edit self) -> Bool {
  has_row = @reader.next() catch e { fail Mistake { line: e.line, message: "{e.kind.message()}" } }
  mark = @ditto_mark else return has_row

  // The reader's text ends inside the mark's row, or just before it if the mark starts the row.
  last_line = @reader.line + @reader.row.sum(cell => cell.count("\n"))
  if not has_row or last_line == mark.line { fail mark.mistake() }
  true
}
