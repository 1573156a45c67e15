// Where the sun is. The formulas are the low-accuracy ones in Meeus's "Astronomical Algorithms"
// (chapters 12, 13, 16 and 25), which are good to about 0.01°.
import ./angles { Arc, Bearing, Height, full_turn, half_turn, right_angle }

// A place on the earth, in degrees north and east.
pub data Place { latitude: F64, longitude: F64 }

// Where the sun's center appears, after the air has bent its light.
pub data Position { bearing: Bearing, height: Height }

// The part of the sky that the sun's disc may cover during one minute.
pub data Patch { arc: Arc, bottom: Height, top: Height } where bottom <= top

// The disc's radius is 0.27°, and it moves up to 0.13° in half a minute. The rest allows for the
// formulas' error.
const patch_radius = 50

// Noon on 1 January 2000, from which the formulas count time.
const epoch_seconds = 946_728_000

pub fn position(place: Place, moment: Moment) -> Position {
  (declination, greenwich_hour_angle) = among_the_stars(days_since_epoch(moment))
  hour_angle = greenwich_hour_angle + place.longitude.to_radians()
  latitude = place.latitude.to_radians()

  toward_meridian = declination.cos() * hour_angle.cos()
  east = -declination.cos() * hour_angle.sin()
  north = declination.sin() * latitude.cos() - toward_meridian * latitude.sin()
  up = declination.sin() * latitude.sin() + toward_meridian * latitude.cos()

  height = up.atan2(east.hypot(north)).to_degrees()
  Position {
    bearing: angles.bearing_of(angles.from_degrees(east.atan2(north).to_degrees())),
    height: angles.from_degrees(height + refraction(height)),
  }
}

// Returns how many degrees north of the equator the sun is.
pub fn degrees_north(moment: Moment) -> F64 {
  among_the_stars(days_since_epoch(moment)).0.to_degrees()
}

fn days_since_epoch(moment: Moment) -> F64 { F64(moment.seconds() - epoch_seconds) / 86_400.0 }

// Returns the sun's declination and its hour angle at Greenwich, in radians.
fn among_the_stars(days: F64) -> (F64, F64) {
  centuries = days / 36_525.0
  anomaly = radians(357.52911 + 35_999.05029 * centuries)
  center = (1.914602 - 0.004817 * centuries) * anomaly.sin()
    + (0.019993 - 0.000101 * centuries) * (2.0 * anomaly).sin()
    + 0.000289 * (3.0 * anomaly).sin()
  node = radians(125.04 - 1_934.136 * centuries)
  nutation = -0.00478 * node.sin()
  longitude = radians(280.46646 + 36_000.76983 * centuries + center - 0.00569 + nutation)
  tilt = radians(23.439291 - 0.0130042 * centuries + 0.00256 * node.cos())

  right_ascension = (tilt.cos() * longitude.sin()).atan2(longitude.cos())
  sidereal_time = radians(280.46061837 + 360.98564736629 * days + nutation * tilt.cos())
  ((tilt.sin() * longitude.sin()).asin(), sidereal_time - right_ascension)
}

fn radians(degrees: F64) -> F64 { degrees.floor_mod(360.0).to_radians() }

// Returns how many degrees the air lifts the sun. The formula only holds down to about a degree
// below the horizon. From there the lift fades to nothing at the nadir.
fn refraction(true_height: F64) -> F64 {
  height = true_height.max_ignoring_nan(-1.0)
  fade = if true_height < -1.0 { (90.0 + true_height) / 89.0 } else { 1.0 }
  fade * 0.017 / (height + 10.3 / (height + 5.11)).to_radians().tan()
}

// Returns the patch for the minute that has this position at its middle.
pub fn Position.patch(self) -> Patch {
  bottom = max(@height - patch_radius, -right_angle)
  top = min(@height + patch_radius, right_angle)

  // Bearings crowd together overhead, and a patch that reaches the zenith covers them all.
  if top == right_angle or bottom == -right_angle {
    return Patch { arc: Arc { start: 0, width: full_turn }, bottom, top }
  }

  sine = angles.to_degrees(patch_radius).to_radians().sin()
    / angles.to_degrees(@height).to_radians().cos()
  spread = angles.from_degrees(sine.asin().to_degrees())
  Patch { arc: Arc { start: angles.bearing_of(@bearing - spread), width: 2 * spread }, bottom, top }
}
