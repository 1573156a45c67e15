// Reads the scene list, which is a CSV file, and matches each scene to a site's cameras.
import csv
import unicode
import ./ditto
import ./line_breaks
import ./mistake { Mistake }
import ./site { Camera, Site, is_same_name }
import ./windows { Length, Light, Request }

pub type Minutes = Int where it >= 0

// A row of the list. If it names no camera, it has each one at its site, in the survey's order.
pub data Scene {
  name: Text,
  site: Text,
  cameras: List<Camera>,
  light: Light,
  minutes: Length,
  prep: Minutes = 0,  // The setting up just before it, which needs no light.
}

// A scene, as seen from one camera.
pub data Shot { scene: Text, site: Text, camera: Text, request: Request }

pub fn Scene.shot(self, camera: Camera) -> Shot {
  request = Request { light: @light, facing: camera.facing, minutes: @minutes }
  Shot { scene: @name, site: @site, camera: camera.name, request }
}

pub fn shots_of(scenes: [Scene]) -> List<Shot> {
  scenes.flat_map(scene => scene.cameras.map(camera => scene.shot(camera)))
}

const columns: [Str; 5] = ["scene", "site", "camera", "light", "minutes"]
const separators: [csv.Separator; 4] = [',', ';', '\t', '|']

data Row { line: Int, header: [Text], cells: [Text] }

// Returns the scenes in the list's order. Unless it's wanted, `prep` is like any other column.
pub fn read(text: Str, sites: [Site], wants_prep: Bool = false) -> List<Scene> {
  separator = separator_of(text)

  // Reading stops at a ditto mark, with its quote open, so a mistake above it still comes first.
  ditto_at = ditto.find(text, separator)
  readable = if ditto_at is some(at) { text[..at + 1] } else { text }
  read_rows(readable, separator, sites, wants_prep) catch csv.ParseError(e) {
    if ditto_at is not none and e.kind == :unclosed_quote {
      message = "a cell has a ditto mark (write the words out)"
      fail Mistake { line: readable.count("\n") + 1, message }
    }

    fail Mistake { line: e.line, message: "{e.kind.message()}" }
  }
}

fn read_rows(text: Str, separator: csv.Separator, sites: [Site], wants_prep: Bool) -> List<Scene> {
  var reader = csv.reader(text, separator)
  header = read_header(edit reader)
  if has_swallowed_a_row(reader.row) { fail line_breaks.mistake_on(reader.line) }

  has_prep = wants_prep and has_column(header, "prep", reader.line)
  if wants_prep and not has_prep { check_no_prep_is_ignored(reader.row, reader.line) }

  var scenes = List<Scene>()
  while next_row(edit reader) {
    row = Row { line: reader.line, header, cells: reader.row }

    // A stray separator would otherwise move the cells after it into other columns.
    if row.cells.size != header.size {
      fail mistake_in(row, "a row has a different number of cells than the header")
    }

    scenes.push(read_scene(row, sites, has_prep))
  }

  scenes
}

// It's the one that gives a header. If none does, a guess decides which mistake is reported.
fn separator_of(text: Str) -> csv.Separator {
  for separator in separators {
    if has_header(text, separator) { return separator }

    // A ditto mark in the header hides the columns after it.
    at = ditto.find(text, separator) else continue
    if has_header("{text[..at]}{text[at + 1..]}", separator) { return separator }
  }

  csv.guess_separator(text)
}

fn has_header(text: Str, separator: csv.Separator) -> Bool {
  var reader = csv.reader(text, separator)
  _ = read_header(edit reader) catch _ { return false }
  true
}

// Returns each column's name. The ones that are ignored can be called anything.
fn read_header(edit reader: csv.Reader) -> List<Text> {
  names: List<Text> = if next_row(edit reader) {
    reader.row.map(name => unicode.name_key(name))
  } else {
    []
  }

  for column in columns {
    if not has_column(names, column, reader.line) {
      message = "no `{column}` column (expected {columns.join(", ")})"
      fail Mistake { line: reader.line, message }
    }
  }

  names
}

// Two rows that are joined have too many cells, but a header would take a row's for more columns.
// The break then has all of the needed columns before it, and at least as many cells after it.
fn has_swallowed_a_row(headings: [Text]) -> Bool {
  for at in columns.size..headings.size.ceil_div(2) {
    if headings[at].chars.any(line_breaks.is_unusual) { return true }
  }

  false
}

// Takes the headings, as they were typed, of a list that has no `prep` column.
fn check_no_prep_is_ignored(headings: [Text], line: Int) {
  near = headings.first_where(heading => unicode.name_key(heading).starts_with("prep")) else return
  advice = "call it `prep`, or add a `prep` column"
  fail Mistake { line, message: "the column `{unicode.trim(near)}` isn't read as prep ({advice})" }
}

fn has_column(header: [Text], column: Str, line: Int) -> Bool {
  match header.count(name => name == column) {
    0 => false
    1 => true
    else => fail Mistake { line, message: "two columns have the same name, `{column}`" }
  }
}

// Skips empty rows, which a spreadsheet saves as lines of commas. Returns false at the end.
fn next_row(edit reader: csv.Reader) -> Bool {
  while reader.next() {
    if not reader.row.all(cell => cell.is_blank()) { return true }
  }

  false
}

fn read_scene(row: Row, sites: [Site], has_prep: Bool) -> Scene {
  scene = cell(row, "scene")
  if scene.is_empty() { fail mistake_in(row, "the scene needs a name or a number") }

  site = sites.first_where(site => is_same_name(site.name, cell(row, "site")))
    else fail mistake_in(row, "no survey has a site called `{cell(row, "site")}`")
  light = light_named(unicode.name_key(cell(row, "light"))) else fail mistake_in(
    row,
    "the light has to be behind, side or shade, not `{cell(row, "light")}`",
  )
  minutes = read_length(cell(row, "minutes")) else fail mistake_in(
    row,
    "minutes has to be a whole number above 0, not `{cell(row, "minutes")}`",
  )

  prep = if has_prep { read_prep(row) } else { 0 }
  Scene { name: scene, site: site.name, cameras: cameras_for(row, site), light, minutes, prep }
}

fn read_prep(row: Row) -> Minutes {
  text = cell(row, "prep")
  if text.is_empty() { return 0 }
  if text.to_int() is some(minutes) and minutes >= 0 { return minutes }
  fail mistake_in(row, "prep has to be a whole number of minutes, 0 or more, not `{text}`")
}

fn cameras_for(row: Row, site: Site) -> List<Camera> {
  if site.cameras.is_empty() {
    fail mistake_in(row, "{site.name} has no cameras in its survey")
  }

  name = cell(row, "camera")
  if name.is_empty() { return site.cameras }
  camera = site.cameras.first_where(camera => is_same_name(camera.name, name)) else {
    known = site.cameras.map(camera => camera.name).join(", ")
    fail mistake_in(row, "{site.name} has no camera called `{name}` (it has {known})")
  }

  [camera]
}

table light_named(word: Str) -> Light? {
  "behind" or "back" or "backlight" => :behind
  "side" or "sidelight"             => :side
  "shade" or "open shade"           => :shade
  else                              => none
}

fn read_length(text: Str) -> Length? { Length.of(try text.to_int()) }

fn cell(row: Row, column: Str) -> Str {
  at = row.header.find_where(name => name == column) else panic("the header was checked")
  unicode.trim(row.cells[at])
}

fn mistake_in(row: Row, message: Str) -> Mistake { Mistake { line: row.line, message } }
