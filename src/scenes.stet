// Reads the scenes from the scene list's rows, and matches each to a site's cameras.
import unicode
import ./sheet { Header, Row }
import ./site { Camera, Site, is_same_name }
import ./windows { Length, Light, Request }

pub type Minutes = Int where it >= 0

// A row of the list. If it names no camera, it has each one at its site, in the survey's order.
pub data Scene {
  name: Text,
  site: Text,
  cameras: List<Camera>,
  light: Light,
  minutes: Length,
  prep: Minutes = 0,  // The setting up just before it, which needs no light.
}

// A scene, as seen from one camera.
pub data Shot { scene: Text, site: Text, camera: Text, request: Request }

pub fn Scene.request(self, camera: Camera) -> Request {
  Request { light: @light, facing: camera.facing, minutes: @minutes }
}

fn Scene.shot(self, camera: Camera) -> Shot {
  Shot { scene: @name, site: @site, camera: camera.name, request: @request(camera) }
}

pub fn shots_of(scenes: [Scene]) -> List<Shot> {
  scenes.flat_map(scene => scene.cameras.map(camera => scene.shot(camera)))
}

const needed_columns: [Str; 5] = ["scene", "site", "camera", "light", "minutes"]

// Returns the scenes in the list's order. Unless it's wanted, `prep` is like any other column.
pub fn read(text: Str, sites: [Site], wants_prep: Bool = false) -> List<Scene> {
  var list = sheet.open(text, needed_columns)
  if wants_prep { check_no_prep_is_ignored(list.header) }

  has_prep = wants_prep and list.header.has("prep")
  list.map_rows(row => read_scene(row, sites, has_prep))
}

// Refuses a second `prep` column, or one with a longer name if none is called `prep`.
fn check_no_prep_is_ignored(header: Header) {
  header.check_is_not_repeated("prep")
  if header.has("prep") { return }

  near = header.columns.first_where(column => column.name.starts_with("prep")) else return
  advice = "call it `prep`, or add a `prep` column"
  fail header.mistake("the column `{unicode.trim(near.heading)}` isn't read as prep ({advice})")
}

fn read_scene(row: Row, sites: [Site], has_prep: Bool) -> Scene {
  scene = row.cell("scene")
  if scene.is_empty() { fail row.mistake("the scene needs a name or a number") }

  site = sites.first_where(site => is_same_name(site.name, row.cell("site")))
    else fail row.mistake("no survey has a site called `{row.cell("site")}`")
  light = light_named(unicode.name_key(row.cell("light")))
    else fail row.mistake("the light has to be behind, side or shade, not `{row.cell("light")}`")
  minutes = read_length(row.cell("minutes"))
    else fail row.mistake("minutes has to be a whole number above 0, not `{row.cell("minutes")}`")

  prep = if has_prep { read_prep(row) } else { 0 }
  Scene { name: scene, site: site.name, cameras: cameras_for(row, site), light, minutes, prep }
}

fn read_prep(row: Row) -> Minutes {
  text = row.cell("prep")
  if text.is_empty() { return 0 }
  if text.to_int() is some(minutes) and minutes >= 0 { return minutes }
  fail row.mistake("prep has to be a whole number of minutes, 0 or more, not `{text}`")
}

fn cameras_for(row: Row, site: Site) -> List<Camera> {
  if site.cameras.is_empty() { fail row.mistake("{site.name} has no cameras in its survey") }

  name = row.cell("camera")
  if name.is_empty() { return site.cameras }
  camera = site.cameras.first_where(camera => is_same_name(camera.name, name)) else {
    known = site.cameras.map(camera => camera.name).join(", ")
    fail row.mistake("{site.name} has no camera called `{name}` (it has {known})")
  }

  [camera]
}

table light_named(word: Str) -> Light? {
  "behind" or "back" or "backlight" => :behind
  "side" or "sidelight"             => :side
  "shade" or "open shade"           => :shade
  else                              => none
}

fn read_length(text: Str) -> Length? { Length.of(try text.to_int()) }
