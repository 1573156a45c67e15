import ./samples { at }

test "the worked example in NREL's Solar Position Algorithm" {
  golden = Place { latitude: 39.742476, longitude: -105.1786 }
  found = position(golden, at("2003-10-17T12:30:30-07:00"))

  // The report has an azimuth of 194.34024° and a zenith angle of 50.11162°.
  expect found == Position { bearing: 194_34, height: 39_89 }
}

test "Meeus's example 25.a, of the sun's declination" {
  (declination, _) = among_the_stars(2_448_908.5 - 2_451_545.0)
  expect declination.to_degrees().is_near(-7.78507, 0.0001)
}

test "the sun's upper edge is on the horizon at London's midsummer sunrise and sunset" {
  london = Place { latitude: 51.5074, longitude: -0.1278 }
  (timestamp, bearing) =
    each(("2027-06-21T04:43:00+01:00", 49_00), ("2027-06-21T21:21:30+01:00", 311_00))
  found = position(london, at(timestamp))
  expect (found.height + 27).abs() <= 10
  expect angles.between(found.bearing, bearing) <= 50
}

test "Sydney's midwinter noon sun is in the north" {
  found = position(Place { latitude: -33.87, longitude: 151.21 }, at("2027-06-21T11:57:00+10:00"))
  expect angles.between(found.bearing, 0) <= 20
  expect (found.height - (90_00 - 33_87 - 23_44)).abs() <= 5
}

test "the midsummer sun circles the pole at one height" {
  found = position(
    Place { latitude: 90.0, longitude: 0.0 },
    at("2027-06-21T00:00:00Z") + 1h * each(0..24),
  )
  expect (found.height - 23_47).abs() <= 2
}

fn expect_patch_holds_the_sun(place: Place, start: Moment) {
  patch = position(place, start + 30s).patch()
  for second in 0..=60 by 10 {
    center = position(place, start + 1s * second)
    expect patch.arc.has(center.bearing)
    expect patch.bottom <= max(center.height - 27, -right_angle)
    expect patch.top >= min(center.height + 27, right_angle)
  }
}

type Latitude = Int where -90 <= it <= 90
type Longitude = Int where -180 <= it <= 180
type MinuteOfCentury = Int where 0 <= it < 36_525 * 24 * 60

test "a patch holds the sun all through its minute" (
  latitude: Latitude,
  longitude: Longitude,
  minute: MinuteOfCentury,
) {
  place = Place { latitude: F64(latitude), longitude: F64(longitude) }
  expect_patch_holds_the_sun(place, at("2000-01-01T00:00:00Z") + 1m * minute)
}

test "a patch holds a sun that's straight underfoot" {
  expect_patch_holds_the_sun(Place { latitude: 23.0, longitude: 1.0 }, at("2099-12-31T23:59:00Z"))
}

// Bearings change fastest there, and a generated place and time hardly ever get close.
test "a patch holds the sun as it passes overhead or underfoot" {
  latitude = each(23.44, 23.3, 23.0, 22.9, 22.0, 24.0) * each(1.0, -1.0)
  place = Place { latitude, longitude: each(0.0, 0.1) }
  for minute in 0..1_440 {
    expect_patch_holds_the_sun(place, at("2027-06-21T00:00:00Z") + 1m * minute)
  }
}

// Returns the angle in degrees across the sky between two points, which are in hundredths.
fn apart(a: (Int, Int), b: (Int, Int)) -> F64 {
  turn = angles.to_degrees(a.0 - b.0).to_radians()
  (from, to) = (angles.to_degrees(a.1).to_radians(), angles.to_degrees(b.1).to_radians())
  (from.sin() * to.sin() + from.cos() * to.cos() * turn.cos()).clamp(-1.0, 1.0).acos().to_degrees()
}

test "at every height, a patch reaches half a degree from the sun on all four sides" {
  for height in -right_angle..=right_angle {
    patch = Position { bearing: 10, height }.patch()
    expect patch.bottom == max(height - 50, -right_angle)
    expect patch.top == min(height + 50, right_angle)
    if height.abs() >= 89_50 {
      expect patch.arc.width == full_turn
      continue
    }

    // Look along each side for its nearest point.
    expect patch.arc.has(10)
    for side in [patch.arc.start, patch.arc.end()] {
      var nearest = 180.0
      for level in patch.bottom..=patch.top by 2 {
        nearest = nearest.min_ignoring_nan(apart((10, height), (side, level)))
      }

      expect nearest.is_near(0.5, 0.006)
    }
  }
}

test "the air lifts a sun that's on the horizon by half a degree, and a high one hardly at all" {
  // Meeus's example 16.a has a true height of 0.5541°, which is lifted by 24.618 minutes of arc.
  expect (60.0 * refraction(0.5541)).is_near(24.618, 0.001)
  expect (60.0 * refraction(45.0)).is_near(1.0, 0.05)

  // At the pole, the sun's true height is its declination, which is 0 at the equinox.
  expect position(Place { latitude: 90.0, longitude: 0.0 }, at("2027-03-20T20:25:00Z")).height == 48
}
