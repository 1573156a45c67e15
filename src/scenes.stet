// Reads the scene list, which is a CSV file, and matches each scene to a site's cameras.
import csv
import unicode
import ./mistake { Mistake }
import ./site { Camera, Site, is_same_name }
import ./windows { Length, Light, Request }

// A scene, as seen from one camera.
pub data Shot { scene: Text, site: Text, camera: Text, request: Request }

const columns: [Str; 5] = ["scene", "site", "camera", "light", "minutes"]
const separators: [csv.Separator; 4] = [',', ';', '\t', '|']

data Row { line: Int, header: [Text], cells: [Text] }

// Returns the shots in the list's order. A scene that names no camera has one for each at its site.
pub fn read(text: Str, sites: [Site]) -> List<Shot> {
  read_rows(text, sites) catch csv.ParseError(e) {
    fail Mistake { line: e.line, message: "{e.kind.message()}" }
  }
}

fn read_rows(text: Str, sites: [Site]) -> List<Shot> {
  var reader = csv.reader(text, separator_of(text))
  header = read_header(edit reader)
  var shots = List<Shot>()
  while next_row(edit reader) {
    row = Row { line: reader.line, header, cells: reader.row }

    // A stray separator would otherwise move the cells after it into other columns.
    if row.cells.size != header.size {
      fail mistake_in(row, "a row has a different number of cells than the header")
    }

    shots.append(read_scene(row, sites))
  }

  shots
}

// It's the one that gives a header. If none does, a guess decides which mistake is reported.
fn separator_of(text: Str) -> csv.Separator {
  for separator in separators {
    var reader = csv.reader(text, separator)
    _ = read_header(edit reader) catch _ { continue }
    return separator
  }

  csv.guess_separator(text)
}

// Returns each column's name. The ones that are ignored can be called anything.
fn read_header(edit reader: csv.Reader) -> List<Text> {
  names: List<Text> = if next_row(edit reader) {
    reader.row.map(name => unicode.name_key(name))
  } else {
    []
  }

  for column in columns {
    message: Text = match names.count(name => name == column) {
      0 => "no `{column}` column (expected {columns.join(", ")})"
      1 => continue
      else => "two columns have the same name, `{column}`"
    }

    fail Mistake { line: reader.line, message }
  }

  names
}

// Skips empty rows, which a spreadsheet saves as lines of commas. Returns false at the end.
fn next_row(edit reader: csv.Reader) -> Bool {
  while reader.next() {
    if not reader.row.all(cell => cell.is_blank()) { return true }
  }

  false
}

fn read_scene(row: Row, sites: [Site]) -> List<Shot> {
  scene = cell(row, "scene")
  if scene.is_empty() { fail mistake_in(row, "the scene needs a name or a number") }

  site = sites.first_where(site => is_same_name(site.name, cell(row, "site")))
    else fail mistake_in(row, "no survey has a site called `{cell(row, "site")}`")
  light = light_named(unicode.name_key(cell(row, "light"))) else fail mistake_in(
    row,
    "the light has to be behind, side or shade, not `{cell(row, "light")}`",
  )
  minutes = read_length(cell(row, "minutes")) else fail mistake_in(
    row,
    "minutes has to be a whole number above 0, not `{cell(row, "minutes")}`",
  )

  cameras_for(row, site).map(camera => Shot {
    scene,
    site: site.name,
    camera: camera.name,
    request: Request { light, facing: camera.facing, minutes },
  })
}

fn cameras_for(row: Row, site: Site) -> List<Camera> {
  if site.cameras.is_empty() {
    fail mistake_in(row, "{site.name} has no cameras in its survey")
  }

  name = cell(row, "camera")
  if name.is_empty() { return site.cameras }
  camera = site.cameras.first_where(camera => is_same_name(camera.name, name)) else {
    known = site.cameras.map(camera => camera.name).join(", ")
    fail mistake_in(row, "{site.name} has no camera called `{name}` (it has {known})")
  }

  [camera]
}

table light_named(word: Str) -> Light? {
  "behind" or "back" or "backlight" => :behind
  "side" or "sidelight"             => :side
  "shade" or "open shade"           => :shade
  else                              => none
}

fn read_length(text: Str) -> Length? { Length.of(try text.to_int()) }

fn cell(row: Row, column: Str) -> Str {
  at = row.header.find_where(name => name == column) else panic("the header was checked")
  unicode.trim(row.cells[at])
}

fn mistake_in(row: Row, message: Str) -> Mistake { Mistake { line: row.line, message } }
