// Angles are whole hundredths of a degree, so that the rules about them are exact.

pub const degree = 100
pub const right_angle = 90 * degree
pub const half_turn = 180 * degree
pub const full_turn = 360 * degree

// A direction, clockwise from true north.
pub type Bearing = Int where 0 <= it < full_turn

// An angle above the level horizon, or below it if it's negative.
pub type Height = Int where -right_angle <= it <= right_angle

// A part of the compass. It runs clockwise from `start`, and includes both of its ends.
pub data Arc { start: Bearing, width: Width }
pub type Width = Int where 0 <= it <= full_turn

pub fn bearing_of(angle: Int) -> Bearing { angle.floor_mod(full_turn) }

// Returns how far you turn clockwise to get from one bearing to the other.
pub fn clockwise(from: Bearing, to: Bearing) -> Bearing {
  claim bearing_of(from + result) == to

  if from <= to { to - from } else { to - from + full_turn }
}

// Returns the angle between two bearings, the short way around.
pub fn between(a: Bearing, b: Bearing) -> Int {
  claim result == min((a - b).abs(), full_turn - (a - b).abs())

  min(clockwise(a, b), clockwise(b, a))
}

pub fn Arc.has(self, bearing: Bearing) -> Bool {
  claim result == ((bearing - @start).floor_mod(full_turn) <= @width)

  clockwise(@start, bearing) <= @width
}

pub fn Arc.end(self) -> Bearing { bearing_of(@start + @width) }

pub fn Arc.overlaps(self, other: Arc) -> Bool {
  claim every bearing: Bearing {
    if @has(bearing) and other.has(bearing) { result }
  }

  claim if result {
    any bearing: Bearing { @has(bearing) and other.has(bearing) }
  }

  @has(other.start) or other.has(@start)
}

pub fn from_degrees(degrees: F64) -> Int {
  (degrees * F64(degree)).round().to_int() else panic("an angle is a small, finite number")
}

// The same, but it rounds up.
pub fn from_degrees_up(degrees: F64) -> Int {
  (degrees * F64(degree)).ceil().to_int() else panic("an angle is a small, finite number")
}

pub fn to_degrees(angle: Int) -> F64 { F64(angle) / F64(degree) }

pub fn to_radians(angle: Int) -> F64 { to_degrees(angle).to_radians() }

// Returns an angle as people write it, such as 12.5°.
pub fn label(angle: Int) -> Text { "{to_degrees(angle)}°" }

test "angles are measured across north" {
  expect clockwise(350_00, 10_00) == 20_00
  expect clockwise(10_00, 350_00) == 340_00
  expect between(10_00, 350_00) == 20_00
  expect bearing_of(-1_50) == 358_50

  north = Arc { start: 350_00, width: 20_00 }
  expect north.has(each(350_00, 0, 10_00))
  expect not north.has(each(349_99, 10_01))
  expect north.overlaps(Arc { start: 10_00, width: 5_00 })
  expect not north.overlaps(Arc { start: 10_01, width: 5_00 })
}

expect label(12_50) == "12.5°" and label(-3_00) == "-3°"
