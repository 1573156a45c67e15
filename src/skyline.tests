import ./samples { plain_top }

// Takes bearings and heights in whole degrees.
fn skyline_of(readings: [(Int, Int)], max_gap: Int = 45) -> Skyline {
  var skyline = Skyline(max_gap * 100)
  for (bearing, height) in readings {
    _ = skyline.add(Reading { bearing: bearing * 100, height: height * 100 })
  }

  skyline
}

// A patch that's one degree wide and one high.
fn sun_at(bearing: Int, height: Int) -> Patch {
  Patch {
    arc: Arc { start: angles.bearing_of(bearing * 100 - 50), width: 100 },
    bottom: height * 100 - 50,
    top: height * 100 + 50,
  }
}

test "the sun is direct above both readings, blocked below both, and uncertain between" {
  skyline = skyline_of([(120, 30), (90, 10)])
  expect skyline.sunlight(sun_at(100, 31)) == :direct
  expect skyline.sunlight(sun_at(100, each(10, 20, 30))) == :uncertain
  expect skyline.sunlight(sun_at(100, 9)) == :blocked
  expect skyline.sunlight(sun_at(100, 0)) == :down
}

test "the top is the higher reading, unless an edge peaks between the two" {
  (left, right, gap, top) = each(
    (30_00, 30_00, 44_00, 31_92),
    (10_00, 30_00, 42_00, 30_00),
    (0, 0, 45_00, 0),
    (-5_00, -5_00, 45_00, -5_00),
    (0, 40_00, 90_00, 40_00),      // It's level as it reaches the higher end.
    (45_00, 89_00, 89_00, 89_01),  // It peaks just short of that end.
    (1, 1, 1, 2),
    (-10_00, 20_00, 170_00, 47_99),
    (89_99, 89_99, 179_00, 90_00),
    (90_00, 10_00, 45_00, 90_00),
    (-90_00, 10_00, 170_00, 10_00),
  )
  for (first, second) in [(left, right), (right, left)] {
    start = Reading { bearing: 350_00, height: first }
    end = Reading { bearing: angles.bearing_of(350_00 + gap), height: second }
    expect top_between(start, end) == top
  }
}

test "a gap that's too wide is unknown, however high or low the sun is" {
  height = each(1, 80)
  expect skyline_of([(90, 10), (136, 10)]).sunlight(sun_at(100, height)) == :unknown
  expect skyline_of([(90, 10), (135, 10)]).sunlight(sun_at(100, height)) != :unknown
  expect skyline_of([(90, 10), (120, 10)], max_gap: 29).sunlight(sun_at(100, height)) == :unknown

  // Half of this sun is past the last reading.
  expect skyline_of([(90, 10), (120, 10)]).sunlight(sun_at(120, height)) == :unknown
}

test "opposite readings aren't joined, though an edge between them would pass overhead" {
  height = each(-89, 0, 1, 89)
  skyline = skyline_of([(0, height), (180, height)], max_gap: 179)
  expect skyline.sunlight(sun_at(each(90, 270), 40)) == :unknown
}

test "no readings, or just one, measure nothing" {
  expect skyline_of([]).sunlight(sun_at(90, 40)) == :unknown
  expect skyline_of([(90, 10)]).sunlight(sun_at(each(90, 270), 40)) == :unknown
}

test "readings are joined across north" {
  skyline = skyline_of([(350, 20), (10, 20)])
  expect skyline.sunlight(sun_at(each(355, 0, 5), 21)) == :direct
  expect skyline.sunlight(sun_at(0, 19)) == :blocked
  expect skyline.sunlight(sun_at(180, 21)) == :unknown
}

test "a mast that's narrower than the sun still counts" {
  var skyline = skyline_of([(90, 5), (120, 5)])
  for (bearing, height) in [(100_10, 5_00), (100_11, 50_00), (100_12, 5_00)] {
    expect skyline.add(Reading { bearing, height })
  }

  expect skyline.sunlight(sun_at(100, 30)) == :uncertain
  expect skyline.sunlight(sun_at(101, 30)) == :direct
}

test "a bearing can be repeated, but not with another height" {
  var skyline = skyline_of([(90, 10)])
  expect skyline.add(Reading { bearing: 90_00, height: 10_00 })
  expect not skyline.add(Reading { bearing: 90_00, height: 11_00 })
  expect skyline.readings == [Reading { bearing: 90_00, height: 10_00 }]
}

// Looks at each hundredth of a degree that touches the patch, and at the readings nearest to it.
fn plain_sunlight(readings: [Reading], max_gap: Int, sun: Patch) -> Sunlight {
  if sun.bottom < 0 { return :down }

  var heights = List<Int>()
  for bearing in sun.arc.start - 1..=sun.arc.start + sun.arc.width {
    left = readings.min_by(r => (bearing - r.bearing).floor_mod(360_00)) else return :unknown
    right = readings.min_by(r => (r.bearing - bearing - 1).floor_mod(360_00)) else return :unknown
    gap = (right.bearing - left.bearing).floor_mod(360_00)
    if gap == 0 or gap > max_gap { return :unknown }
    heights.extend([left.height, right.height, plain_top(left.height, right.height, gap)])
  }

  if heights.all(height => height < sun.bottom) { return :direct }
  if heights.all(height => height > sun.top) { :blocked } else { :uncertain }
}

// Few values, so that edges often tie.
type Point = Int where 0 <= it < 12
type Level = Int where -1 <= it <= 3

test "agrees with a plain version" (points: List<(Point, Level)>, max_gap: Point) {
  var skyline = Skyline(max_gap * 15_00), kept = List<Reading>()
  for (point, level) in points {
    reading = Reading { bearing: point * 30_00, height: level * 10_00 }
    if skyline.add(reading) { kept.push(reading) }
  }

  for point in 0..12 {
    for (offset, bottom) in [(-10, 10_00), (-5, 10_01), (0, 9_90), (1, 9_89), (15_00, 25_00)] {
      arc = Arc { start: angles.bearing_of(point * 30_00 + offset), width: 10 }
      sun = Patch { arc, bottom, top: bottom + 10 }
      expect skyline.sunlight(sun) == plain_sunlight(kept, max_gap * 15_00, sun)
    }
  }
}

// Returns the light for a sun whose lowest point is here, between two joined readings.
fn light_between(left: Reading, right: Reading, bearing: Bearing, bottom: Height) -> Sunlight {
  var skyline = Skyline(179_00)
  for reading in [left, right] { _ = skyline.add(reading) }
  skyline.sunlight(Patch { arc: Arc { start: bearing, width: 0 }, bottom, top: bottom })
}

// Returns how far east, north and up a point is from the scout.
fn in_space(seen: Reading, distance: Int) -> [F64; 3] {
  (bearing, height) = (angles.to_radians(seen.bearing), angles.to_radians(seen.height))
  level = F64(distance) * height.cos()
  [level * bearing.sin(), level * bearing.cos(), F64(distance) * height.sin()]
}

type Gap = Int where 1 <= it <= 179_00
type Meters = Int where 1 <= it <= 100

test "no part of a direct sun is behind a beam between two joined readings" (
  left: Reading,
  gap: Gap,
  height: Height,
  distances: (Meters, Meters),
) {
  right = Reading { bearing: angles.bearing_of(left.bearing + gap), height }
  (start, end) = (in_space(left, distances.0), in_space(right, distances.1))
  for percent in 0..=100 {
    point = List.filled_by(3, i => start[i] + (end[i] - start[i]) * F64(percent) / 100.0)
    bearing = angles.bearing_of(angles.from_degrees(point[0].atan2(point[1]).to_degrees()))
    seen = angles.from_degrees(point[2].atan2(point[0].hypot(point[1])).to_degrees())
    expect light_between(left, right, bearing, seen) != :direct
  }
}

type WholeGap = Int where 1 <= it <= 179
type WholeHeight = Int where -90 <= it <= 90

test "all the way between two readings, the sun is direct just above their top and no lower" (
  start: Bearing,
  gap: WholeGap,
  heights: (WholeHeight, WholeHeight),
) {
  left = Reading { bearing: start, height: heights.0 * 100 }
  right = Reading { bearing: angles.bearing_of(start + gap * 100), height: heights.1 * 100 }
  top = plain_top(left.height, right.height, gap * 100)
  for turn in [1, gap * 50, gap * 100 - 1] {
    bearing = angles.bearing_of(start + turn)
    expect light_between(left, right, bearing, top) == if top < 0 { :down } else { :uncertain }
    if 0 <= top < 90_00 {
      expect light_between(left, right, bearing, top + 1) == :direct
    }
  }
}
