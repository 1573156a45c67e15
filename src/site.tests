import tzdata
import ./sun

fn site_at(latitude: F64, longitude: F64, zone_name: Str) -> Site {
  zone = tzdata.load(zone_name) else panic("that's a zone")
  place = Place { latitude, longitude }
  Site { name: "S", place, zone, declination: 0, cameras: [], skyline: Skyline(0) }
}

fn date_of(text: Str) -> Date { Date.parse(text) else panic("that's a date") }

test "a zone fits up to 4 hours from the longitude, the shorter way around the clock" {
  (zone_name, fitting, too_far) = each(
    ("UTC", 60.0, 60.001),
    ("UTC", -60.0, -60.001),
    ("Asia/Kathmandu", 26.25, 26.249),       // It's 5 h 45 min ahead.
    ("Pacific/Kiritimati", 150.0, 149.999),  // It's 14 h ahead.
    ("Pacific/Kiritimati", -90.0, -89.999),
    ("Pacific/Pago_Pago", 135.0, 134.999),     // It's 11 h behind.
    ("America/Los_Angeles", -180.0, 179.999),  // It's 8 h behind.
    ("America/Los_Angeles", 180.0, 179.999),
  )
  expect site_at(0.0, fitting, zone_name).has_fitting_zone(date_of("2027-01-14"))
  expect not site_at(0.0, too_far, zone_name).has_fitting_zone(date_of("2027-01-14"))
}

test "only sites south of 60° S may keep any zone" {
  (latitude, fits) = each((-90.0, true), (-60.001, true), (-60.0, false), (90.0, false))
  expect site_at(latitude, 180.0, "UTC").has_fitting_zone(date_of("2027-01-14")) == fits
}

test "the clocks are read at 12:00 UTC" {
  // Los Angeles goes forward at 10:00 UTC on 14 March, and Sydney at 16:00 UTC on 2 October.
  (longitude, zone_name, before, after) = each(
    (-50.0, "America/Los_Angeles", "2027-03-13", "2027-03-14"),
    (-140.0, "Australia/Sydney", "2027-10-02", "2027-10-03"),
  )
  site = site_at(0.0, longitude, zone_name)
  expect not site.has_fitting_zone(date_of(before)) and site.has_fitting_zone(date_of(after))
}

type Longitude = Int where -180 <= it <= 180
type DayOfYear = Int where 0 <= it < 365

test "a zone fits if its noon has a high sun on the equator, and not if it has a low one" (
  zone_number: u16,
  longitude: Longitude,
  day: DayOfYear,
) {
  names = tzdata.names()
  site = site_at(0.0, F64(longitude), names[Int(zone_number) % names.size])
  date = Date.from_day_number(date_of("2027-01-01").day_number() + day)
  midday = date.start_of_day() + 12h
  noon = midday - 1s * site.zone.offset_at(midday).seconds

  // Four hours from its highest, the sun is about 30° up. The seasons move that by a few degrees.
  height = sun.position(site.place, noon).height
  expect if site.has_fitting_zone(date) { height > 24_00 } else { height < 34_00 }
}
