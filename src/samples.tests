// Sites, plans and readers of markup that several modules' tests share.
import time
import ./angles { to_radians }
import ./dates { Dates }
import ./plan { Plan }
import ./scenes { Scene }
import ./survey
import ./track { Period }

// On the equator at the equinox, the sun rises due east by 06:08 and climbs 15° an hour. This site
// has a wall in the east, 30° high at its ends and 31.57° in its middle. Nothing else is measured.
pub const wall = "position: 0, 0\ntime zone: UTC\nskyline: 70, 30\nskyline: 110, 30\n"
pub const equinox = "2027-03-20"
pub const first_date = time.Date { year: 2027, month: 3, day: 20 }

// Everything that an editor may show as a new line.
pub table LineEnd     | chars: Str | is_usual: Bool {
  lf                  | "\n"       | true
  crlf                | "\r\n"     | true
  cr                  | "\r"       | false
  vertical_tab        | "\u{b}"    | false
  form_feed           | "\u{c}"    | false
  next_line           | "\u{85}"   | false
  line_separator      | "\u{2028}" | false
  paragraph_separator | "\u{2029}" | false
}

// Takes the lines of a survey for a site called S, and the rows of a scene list.
pub fn plan_of(lines: Str, dates: Str = equinox, rows: Str = "") -> Plan {
  shooting = Dates.read(dates) else panic("those are dates")
  site = survey.read("site: S\n{lines}", shooting.earliest())[0].1
  list = scenes.read("scene,site,camera,light,minutes\n{rows}", [site])
  plan.for_site(site, scenes.shots_of(list), shooting)
}

// Returns the survey of a site whose skyline is level all around.
pub fn ringed_site(
  name: Str,
  position: Str,
  zone: Str,
  height: Int,
  more: Str = "camera: East, 90\ncamera: West, 270\n",
) -> Text {
  var lines = "site: {name}\nposition: {position}\ntime zone: {zone}\n{more}"
  for bearing in 0..360 by 45 { lines.add("skyline: {bearing}, {height}\n") }
  lines
}

pub data Shoot { plans: List<Plan>, scenes: List<Scene> }

// Takes a whole survey, and the rows of a scene list whose last column is prep.
pub fn shoot_of(survey_text: Str, dates: Str, rows: Str) -> Shoot {
  shooting = Dates.read(dates) else panic("those are dates")
  sites = survey.read(survey_text, shooting.earliest()).map(((_, site)) => site)
  list = scenes.read("scene,site,camera,light,minutes,prep\n{rows}", sites, wants_prep: true)
  plans = sites.map(site => plan.for_site(site, scenes.shots_of(list), shooting))
  Shoot { plans, scenes: list }
}

// Takes hours from the start of the equinox, in UTC.
pub fn hours(start: Int, end: Int) -> Period {
  midnight = time.parse("{equinox}T00:00:00Z") else panic("that's a time")
  Period { start: midnight + 1h * start, end: midnight + 1h * end }
}

// Searches along a straight edge for its greatest height, by README.md's formula, and rounds that
// up. Takes the heights of its ends, and the angle between their bearings.
pub fn plain_top(left: Int, right: Int, gap: Int) -> Int {
  if left.abs() == 90_00 or right.abs() == 90_00 { return max(left, right) }

  var from = 0.0, to = to_radians(gap)
  for _ in 0..50 {
    (a, b) = (from + (to - from) / 3.0, to - (to - from) / 3.0)
    if edge_height(left, right, gap, a) < edge_height(left, right, gap, b) {
      from = a
    } else {
      to = b
    }
  }

  // An edge that's level at its higher end mustn't be rounded up for the floats' own error.
  peak = edge_height(left, right, gap, from).to_degrees() * 100.0 - 1e-10
  max(max(left, right), peak.ceil().to_int() else panic("that's a height"))
}

fn edge_height(left: Int, right: Int, gap: Int, turn: F64) -> F64 {
  sum = to_radians(left).tan() * (to_radians(gap) - turn).sin()
    + to_radians(right).tan() * turn.sin()
  (sum / to_radians(gap).sin()).atan()
}

// Returns each piece of the text that comes between these two.
pub fn between(text: Str, open: Str, close: Str) -> List<Text> {
  text.split_text(open).list()[1..].map(rest => Text(rest.cut_text(close).0))
}
