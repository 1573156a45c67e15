import ./samples { at, equinox, hours }
import ./skyline { Reading }

// On the equator at the equinox, the sun rises due east by 06:08 and climbs 15° an hour. This site
// has a wall in the east, 30° high at its ends and 31.57° in its middle. Nothing else is measured.
fn beside_a_wall() -> Track {
  var skyline = Skyline(45_00)
  for bearing in [70_00, 110_00] { _ = skyline.add(Reading { bearing, height: 30_00 }) }
  Track(Place { latitude: 0.0, longitude: 0.0 }, skyline, hours(0, 24))
}

fn period(start: Str, end: Str) -> Period {
  Period { start: at("{equinox}T{start}:00Z"), end: at("{equinox}T{end}:00Z") }
}

test "the sun rises behind a wall, and clears it two hours later" {
  track = beside_a_wall()
  expect track.spells(period("05:00", "10:00")) == [
    Spell { period: period("05:00", "06:08"), sunlight: :down },
    Spell { period: period("06:08", "08:05"), sunlight: :blocked },
    Spell { period: period("08:05", "08:16"), sunlight: :uncertain },
    Spell { period: period("08:16", "10:00"), sunlight: :direct },
  ]
  expect track.spells(period("08:15", "08:17")).map(spell => spell.sunlight)
    == [:uncertain, :direct]
  expect track.spells(period("13:00", "17:00")).map(spell => spell.sunlight) == [:unknown]
}

test "the wall gives shade and then backlight, and the unmeasured west gives nothing" {
  track = beside_a_wall()
  (light, facing, expected) = each<(windows.Light, Int, List<Period>)>(
    (:shade, 0, [period("06:08", "08:05")]),
    (:behind, 90_00, [period("08:16", "10:06")]),
    (:side, 0, [period("08:16", "10:06")]),
    (:behind, 270_00, []),
  )
  expect track.find_windows(Request { light, facing, minutes: 30 }) == expected
}

test "the longest run is measured even if it's too short to be a window" {
  track = beside_a_wall()
  request = Request { light: :behind, facing: 90_00, minutes: 111 }
  expect track.find_windows(request).is_empty() and track.longest_run(request) == 110
  expect track.longest_run(Request { ..request, facing: 270_00 }) == 0
}
