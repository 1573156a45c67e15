// What a scout found out about one site.
import time { Date }
import unicode
import zone { Zone }
import ./angles { Bearing }
import ./hours { Permit }
import ./skyline { Skyline }
import ./sun { Place }

pub data Camera { name: Text, facing: Bearing }

// The bearings of its cameras and its skyline are true ones.
pub data Site {
  name: Text,
  place: Place,
  zone: Zone,
  declination: Int,  // What was added to the scout's compass bearings to make them true.
  cameras: List<Camera>,
  skyline: Skyline,
  permits: List<Permit> = [],  // A site with none is always open.
}

// How far a site's clocks may be from the sun's time.
pub const max_hours_from_sun = 4

// Whether its clocks could be those of its longitude, judged at 12:00 UTC on this date.
pub fn Site.has_fitting_zone(self, date: Date) -> Bool {
  // Antarctic camps keep distant zones.
  if @place.latitude < -60.0 { return true }

  // The sun crosses a degree in 240 seconds, and 15° in an hour.
  zone_longitude = F64(@zone.offset_at(date.start_of_day() + 12h).seconds) / 240.0
  apart = (@place.longitude - zone_longitude).abs().floor_mod(360.0)
  limit = F64(15 * max_hours_from_sun)
  apart <= limit or apart >= 360.0 - limit
}

pub fn is_same_name(a: Str, b: Str) -> Bool { unicode.name_key(a) == unicode.name_key(b) }
