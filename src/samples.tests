// Sites, plans and readers of markup that several modules' tests share.
import time
import ./angles { to_radians }
import ./dates { Dates }
import ./period { Period }
import ./plan { Plan }
import ./scenes { Scene }
import ./survey

// On the equator at the equinox, the sun rises due east by 06:08 and climbs 15° an hour. This site
// has a wall in the east, 30° high at its ends and 31.57° in its middle. Nothing else is measured.
pub const wall = "position: 0, 0\ntime zone: UTC\nskyline: 70, 30\nskyline: 110, 30\n"
pub const equinox = "2027-03-20"
pub const first_date = time.Date { year: 2027, month: 3, day: 20 }

// Everything that an editor may show as a new line.
pub table LineEnd     | chars: Str | is_usual: Bool {
  lf                  | "\n"       | true
  crlf                | "\r\n"     | true
  cr                  | "\r"       | false
  vertical_tab        | "\u{b}"    | false
  form_feed           | "\u{c}"    | false
  next_line           | "\u{85}"   | false
  line_separator      | "\u{2028}" | false
  paragraph_separator | "\u{2029}" | false
}

// These are the first lines of scene lists.
pub const header = "scene,site,camera,light,minutes\n"
pub const prep_header = "scene,site,camera,light,minutes,prep\n"

pub fn at(timestamp: Str) -> Moment { time.parse(timestamp) else panic("that's a timestamp") }

// Takes the lines of a survey for a site called S, and the rows of a scene list.
pub fn plan_of(lines: Str, dates: Str = equinox, rows: Str = "") -> Plan {
  shoot_from("site: S\n{lines}", dates, header + rows).plans[0]
}

// Returns the survey of a site whose skyline is level all around.
pub fn ringed_site(
  name: Str,
  position: Str,
  zone: Str,
  height: Int,
  more: Str = "camera: East, 90\ncamera: West, 270\n",
) -> Text {
  var lines = "site: {name}\nposition: {position}\ntime zone: {zone}\n{more}"
  for bearing in 0..360 by 45 { lines.add("skyline: {bearing}, {height}\n") }
  lines
}

// In mid-June, the sun is behind the subject for 228 minutes from each of its two cameras.
pub fn yard(permits: Str = "") -> Text {
  ringed_site("Yard", "51.5, -0.1", "Europe/London", 20) + permits
}

// It's in shade at every minute of the southern summer.
pub fn pole(name: Str = "Pole", zone: Str = "UTC") -> Text { ringed_site(name, "-89, 0", zone, 60) }

pub data Shoot { plans: List<Plan>, scenes: List<Scene> }

// Takes a whole survey, and the rows of a scene list whose last column is prep.
pub fn shoot_of(survey_text: Str, dates: Str, rows: Str) -> Shoot {
  shoot_from(survey_text, dates, prep_header + rows)
}

// Takes a whole survey and a whole scene list.
pub fn shoot_from(survey_text: Str, dates: Str, scene_list: Str) -> Shoot {
  shooting = Dates.read(dates) else panic("those are dates")
  sites = survey.read(survey_text, shooting.earliest()).map(((_, site)) => site)
  list = scenes.read(scene_list, sites, wants_prep: true)
  plans = sites.map(site => plan.for_site(site, scenes.shots_of(list), shooting))
  Shoot { plans, scenes: list }
}

// Takes hours from the start of the equinox, in UTC.
pub fn hours(start: Int, end: Int) -> Period {
  midnight = at("{equinox}T00:00:00Z")
  Period { start: midnight + 1h * start, end: midnight + 1h * end }
}

// Searches along a straight edge for its greatest height, by README.md's formula, and rounds that
// up. Takes the heights of its ends, and the angle between their bearings.
pub fn plain_top(left: Int, right: Int, gap: Int) -> Int {
  if left.abs() == 90_00 or right.abs() == 90_00 { return max(left, right) }

  var from = 0.0, to = to_radians(gap)
  for _ in 0..50 {
    (a, b) = (from + (to - from) / 3.0, to - (to - from) / 3.0)
    if edge_height(left, right, gap, a) < edge_height(left, right, gap, b) {
      from = a
    } else {
      to = b
    }
  }

  // An edge that's level at its higher end mustn't be rounded up for the floats' own error.
  peak = edge_height(left, right, gap, from).to_degrees() * 100.0 - 1e-10
  max(max(left, right), peak.ceil().to_int() else panic("that's a height"))
}

fn edge_height(left: Int, right: Int, gap: Int, turn: F64) -> F64 {
  sum = to_radians(left).tan() * (to_radians(gap) - turn).sin()
    + to_radians(right).tan() * turn.sin()
  (sum / to_radians(gap).sin()).atan()
}

// Returns each piece of the text that comes between these two.
pub fn between(text: Str, open: Str, close: Str) -> List<Text> {
  text.split_text(open).list()[1..].map(rest => Text(rest.cut_text(close).0))
}

// Takes the inside of a tag whose values are in single quotes.
pub fn attribute(tag: Str, name: Str) -> Text { between(tag, " {name}='", "'")[0] }

pub fn number(text: Str) -> F64 { text.to_float() else panic("that's a number") }
