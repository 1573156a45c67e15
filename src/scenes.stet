// Reads the scene list, which is a CSV file, and matches each scene to a site's cameras.
import csv
import unicode
import ./mistake { Mistake }
import ./site { Camera, Site, is_same_name }
import ./windows { Length, Light, Request }

// A scene, as seen from one camera.
pub data Shot { scene: Text, site: Text, camera: Text, request: Request }

const columns: [Str; 5] = ["scene", "site", "camera", "light", "minutes"]

// Returns the shots in the list's order. A scene that names no camera has one for each at its site.
pub fn read(text: Str, sites: [Site]) -> List<Shot> {
  read_rows(text, sites) catch csv.ParseError(e) {
    fail Mistake { line: e.line, message: "{e.kind.message()}" }
  }
}

fn read_rows(text: Str, sites: [Site]) -> List<Shot> {
  var rows = csv.named_reader(text, csv.guess_separator(text))
  rows.rename_columns(name => unicode.name_key(name))
  if columns.first_where(column => not rows.names.has(column)) is some(missing) {
    fail mistake_in(rows, "no `{missing}` column (expected {columns.join(", ")})")
  }

  var shots = List<Shot>()
  while rows.next() {
    // A spreadsheet saves an empty row as a line of commas.
    if not rows.row.all(cell => cell.is_blank()) { shots.append(read_scene(rows, sites)) }
  }

  shots
}

fn read_scene(row: csv.Reader, sites: [Site]) -> List<Shot> {
  scene = cell(row, "scene")
  if scene.is_empty() { fail mistake_in(row, "the scene needs a name or a number") }

  site = sites.first_where(site => is_same_name(site.name, cell(row, "site")))
    else fail mistake_in(row, "no survey has a site called `{cell(row, "site")}`")
  light = light_named(unicode.name_key(cell(row, "light"))) else fail mistake_in(
    row,
    "the light has to be behind, side or shade, not `{cell(row, "light")}`",
  )
  minutes = read_length(cell(row, "minutes")) else fail mistake_in(
    row,
    "minutes has to be a whole number above 0, not `{cell(row, "minutes")}`",
  )

  cameras_for(row, site).map(camera => Shot {
    scene,
    site: site.name,
    camera: camera.name,
    request: Request { light, facing: camera.facing, minutes },
  })
}

fn cameras_for(row: csv.Reader, site: Site) -> List<Camera> {
  if site.cameras.is_empty() {
    fail mistake_in(row, "{site.name} has no cameras in its survey")
  }

  name = cell(row, "camera")
  if name.is_empty() { return site.cameras }
  camera = site.cameras.first_where(camera => is_same_name(camera.name, name)) else {
    known = site.cameras.map(camera => camera.name).join(", ")
    fail mistake_in(row, "{site.name} has no camera called `{name}` (it has {known})")
  }

  [camera]
}

table light_named(word: Str) -> Light? {
  "behind" or "back" or "backlight" => :behind
  "side" or "sidelight"             => :side
  "shade" or "open shade"           => :shade
  else                              => none
}

fn read_length(text: Str) -> Length? { Length.of(try text.to_int()) }

fn cell(row: csv.Reader, column: Str) -> Str {
  unicode.trim(row.get(column) else panic("the header was checked"))
}

fn mistake_in(row: csv.Reader, message: Str) -> Mistake { Mistake { line: row.line, message } }
