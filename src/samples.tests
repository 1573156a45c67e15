// Sites, plans and readers of markup that several modules' tests share.
import time
import ./dates { Dates }
import ./plan { Plan }
import ./scenes
import ./survey
import ./track { Period }

// On the equator at the equinox, the sun rises due east by 06:08 and climbs 15° an hour. This site
// has a wall 30° high in the east, and nothing else is measured.
pub const wall = "position: 0, 0\ntime zone: UTC\nskyline: 70, 30\nskyline: 110, 30\n"
pub const equinox = "2027-03-20"

// Takes the lines of a survey for a site called S, and the rows of a scene list.
pub fn plan_of(lines: Str, dates: Str = equinox, rows: Str = "") -> Plan {
  site = survey.read("site: S\n{lines}")[0].1
  shots = scenes.read("scene,site,camera,light,minutes\n{rows}", [site])
  plan.for_site(site, shots, Dates.read(dates) else panic("those are dates"))
}

// Takes hours from the start of the equinox, in UTC.
pub fn hours(start: Int, end: Int) -> Period {
  midnight = time.parse("{equinox}T00:00:00Z") else panic("that's a time")
  Period { start: midnight + 1h * start, end: midnight + 1h * end }
}

// Returns each piece of the text that comes between these two.
pub fn between(text: Str, open: Str, close: Str) -> List<Text> {
  text.split_text(open).list()[1..].map(rest => Text(rest.cut_text(close).0))
}
