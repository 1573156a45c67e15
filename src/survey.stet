// Reads a scout's survey, in which each line is "field: value". README.md describes the fields.
import time { Date }
import tzdata
import unicode
import zone { Zone }
import ./angles { Bearing, degree }
import ./dates { read_range }
import ./hours { Hours, Permit }
import ./line_breaks
import ./mistake { Mistake }
import ./site { Camera, Site, is_same_name, max_hours_from_sun }
import ./skyline { Reading, Skyline }
import ./sun { Place }

// It's enough for readings at the eight points of the compass to cover the whole skyline.
const default_max_gap = 45 * degree

table Field   | label: Str {
  site        | "site"
  position    | "position"
  time_zone   | "time zone"
  declination | "declination"
  max_gap     | "max gap"
  camera      | "camera"
  skyline     | "skyline"
  permit      | "permit"
}

data Entry { line: Int, field: Field, value: Text }

// A `site` line, and the lines from there to the next one.
data Section { heading: Entry, entries: List<Entry> = [] }

// Returns each site, with the line on which it starts. Zones are judged on the first shooting date.
pub fn read(text: Str, first_date: Date) -> List<(Int, Site)> {
  claim if succeeds {
    every found in result { found.1.has_fitting_zone(first_date) }
  }

  var sections = List<Section>()
  for index, line in text.trim_prefix("\u{feff}").lines() {
    if line_breaks.is_split(line) { fail line_breaks.mistake_on(index + 1) }

    content = unicode.trim(line)
    if content.is_empty() or content.starts_with("#") { continue }

    entry = read_entry(index + 1, content)
    if entry.field == :site {
      sections.push(Section { heading: entry })
    } else {
      edit section = sections.last() else fail entry.mistake("a `site:` line has to come first")
      section.entries.push(entry)
    }
  }

  if sections.is_empty() {
    fail Mistake { line: 1, message: "this survey has no `site:` line" }
  }

  sections.map(section => (section.heading.line, section.site(first_date)))
}

fn read_entry(line: Int, content: Str) -> Entry {
  (name, rest) = content.cut(':')
  value = rest else fail Mistake { line, message: "expected a line such as `skyline: 90, 12`" }
  field = Field.all.first_where(field => is_same_name(field.label, name)) else {
    known = Field.all.map(field => field.label).join(", ")
    fail Mistake { line, message: "`{name}` isn't one of these fields: {known}" }
  }

  Entry { line, field, value: unicode.trim(value) }
}

fn Section.site(self, first_date: Date) -> Site {
  claim if succeeds { result.has_fitting_zone(first_date) }

  if @heading.value.is_empty() { fail @heading.mistake("the site needs a name") }

  declination = match @optional(:declination) {
    some(entry) => entry.angle(entry.value, "the declination", -180, 180)
    none => 0
  }

  site = Site {
    name: @heading.value,
    place: @required(:position).place(),
    zone: @required(:time_zone).time_zone(),
    declination,
    cameras: @cameras(declination),
    skyline: @skyline(declination),
    permits: @all(:permit).map(entry => entry.permit()),
  }

  if not site.has_fitting_zone(first_date) {
    entry = @required(:time_zone)
    fail entry.mistake(
      "{entry.value} is more than {max_hours_from_sun} hours from the sun's time at longitude"
        + " {site.place.longitude.without_exponent()} (west is negative)"
    )
  }

  site
}

fn Section.all(self, field: Field) -> List<Entry> { @entries.filter(entry => entry.field == field) }

fn Section.optional(self, field: Field) -> Entry? {
  match @all(field) {
    [] => none
    [only] => only
    [first, second, ..] => fail second.mistake("line {first.line} already gives the {field.label}")
  }
}

fn Section.required(self, field: Field) -> Entry {
  @optional(field) else fail @heading.mistake("{@heading.value} has no `{field.label}:` line")
}

fn Section.cameras(self, declination: Int) -> List<Camera> {
  var cameras = List<Camera>()
  for entry in @all(:camera) {
    (name, bearing) = entry.pair("camera: NAME, BEARING")
    if cameras.any(camera => is_same_name(camera.name, name)) {
      fail entry.mistake("this site already has a camera called {name}")
    }

    cameras.push(Camera { name, facing: entry.bearing(bearing, declination) })
  }

  cameras
}

fn Section.skyline(self, declination: Int) -> Skyline {
  max_gap = match @optional(:max_gap) {
    some(entry) => entry.angle(entry.value, "the max gap", 0, 179)
    none => default_max_gap
  }

  var skyline = Skyline(max_gap)
  for entry in @all(:skyline) {
    (bearing, height) = entry.pair("skyline: BEARING, HEIGHT")
    reading = Reading {
      bearing: entry.bearing(bearing, declination),
      height: entry.angle(height, "a height", -90, 90),
    }

    if not skyline.add(reading) {
      fail entry.mistake(
        "bearing {bearing} already has another height (for a wall's edge, use two close bearings)"
      )
    }
  }

  skyline
}

fn Entry.mistake(self, message: Str) -> Mistake { Mistake { line: @line, message } }

// It takes exactly one comma, so that a decimal comma is never read as another value.
fn Entry.pair(self, form: Str) -> (Text, Text) {
  parts = @value.split(',').map(part => Text(unicode.trim(part)))
  if parts is [first, second] and not first.is_empty() { return (first, second) }
  fail @mistake("expected `{form}`, with one comma")
}

fn Entry.place(self) -> Place {
  (latitude, longitude) = @pair("position: LATITUDE, LONGITUDE")
  Place {
    latitude: @degrees(latitude, "the latitude", -90, 90),
    longitude: @degrees(longitude, "the longitude", -180, 180),
  }
}

fn Entry.time_zone(self) -> Zone {
  tzdata.load(@value) else fail @mistake("`{@value}` isn't a time zone, such as Europe/London")
}

fn Entry.permit(self) -> Permit {
  (dates, times) = @pair("permit: DATES, HH:MM-HH:MM")
  (first, last) = read_range(dates) else fail @mistake(
    "a permit has to have one date or range, such as 2027-06-14..2027-06-18, not `{dates}`"
  )
  hours = Hours.read(times) else fail @mistake(
    "a permit has to have two times in order, up to 24:00, such as 09:00-17:00, not `{times}`"
  )
  Permit { first, last, hours }
}

fn Entry.bearing(self, text: Str, declination: Int) -> Bearing {
  angles.bearing_of(@angle(text, "a bearing", 0, 360) + declination)
}

fn Entry.angle(self, text: Str, what: Str, low: Int, high: Int) -> Int {
  angles.from_degrees(@degrees(text, what, low, high))
}

fn Entry.degrees(self, text: Str, what: Str, low: Int, high: Int) -> F64 {
  if text.trim_suffix("°").to_float() is some(number) and F64(low) <= number <= F64(high) {
    return number
  }

  fail @mistake("{what} has to be a number of degrees from {low} to {high}, not `{text}`")
}
