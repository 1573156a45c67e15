// What a scout's readings say about the skyline, and whether it hides the sun.
import ./angles { Arc, Bearing, Height, clockwise, full_turn, half_turn, right_angle }
import ./sun { Patch }

pub data Reading { bearing: Bearing, height: Height }

// The widest angle between two neighboring readings that still counts as measured.
pub type MaxGap = Int where 0 <= it < half_turn

pub type Skyline {
  pub readonly readings: List<Reading> = [],
  pub readonly max_gap: MaxGap,
  tops: List<Height> = [],  // From each reading to the next. They're too slow to find every minute.
}
  claim every i in 0..@readings.size {
    every j in 0..i { @readings[j].bearing < @readings[i].bearing }
  }
  claim @tops.size == @readings.size
  claim every i in 0..@readings.size {
    @tops[i] == top_between(@readings[i], next_reading(@readings, i))
  }
  claim every i in 0..@readings.size {
    @tops[i] >= max(@readings[i].height, next_reading(@readings, i).height)
  }

// The skyline from one reading to the next, clockwise. If it's measured, it's taken to stay between
// `low` and `top`. A sloping line would be a guess, since a wall's edge could be anywhere in it.
pub data Stretch { arc: Arc, low: Height, top: Height, is_measured: Bool }

pub table Sunlight | label: Str {
  direct           | "direct sun"
  blocked          | "shade"
  uncertain        | "too close to call"
  unknown          | "unknown"
  down             | "sun down"
}

pub fn Skyline.new(max_gap: MaxGap) -> Skyline {
  claim result.readings.is_empty() and result.max_gap == max_gap

  Skyline { max_gap }
}

// Returns false, and changes nothing, if the bearing already has another height.
pub fn Skyline.add(edit self, reading: Reading) -> Bool {
  claim result == every earlier in old @readings {
    earlier.bearing != reading.bearing or earlier.height == reading.height
  }

  claim result == @readings.has(reading)
  claim every earlier in old @readings { @readings.has(earlier) }

  // No direction comes to count as measured, except by this reading.
  claim every kept in @readings { kept == reading or (old @readings).has(kept) }
  claim @max_gap == old @max_gap

  at = @readings.find_where(other => other.bearing >= reading.bearing) else @readings.size
  if at < @readings.size and @readings[at].bearing == reading.bearing {
    return @readings[at] == reading
  }

  @readings.insert(at, reading)
  @tops.insert(at, top_between(reading, next_reading(@readings, at)))
  before = if at > 0 { at - 1 } else { @readings.size - 1 }
  @tops[before] = top_between(@readings[before], reading)
  true
}

// Returns the stretches in order, all the way around.
pub fn Skyline.stretches(self) -> List<Stretch> {
  // The cards show these, so an unmeasured direction has to be in one that says so, and in no
  // other.
  claim every bearing: Bearing {
    any stretch in result { stretch.arc.has(bearing) }
  }

  claim every stretch in result {
    every bearing: Bearing {
      if stretch.is_measured and stretch.arc.has(bearing) { @measures(bearing) }
    }
  }

  if @readings.is_empty() {
    return [Stretch { arc: Arc { start: 0, width: full_turn }, low: 0, top: 0, is_measured: false }]
  }

  stretches = List.filled_by(@readings.size, i => @stretch_after(i))
  prove every bearing: Bearing { stretches[@reading_before(bearing)].arc.has(bearing) }
  stretches
}

// Returns the next reading, clockwise.
fn next_reading(readings: [Reading], i: Size) -> Reading {
  readings[if i + 1 < readings.size { i + 1 } else { 0 }]
}

fn Skyline.stretch_after(self, i: Size) -> Stretch {
  left = @readings[i]
  right = next_reading(@readings, i)
  width = if @readings.size == 1 { full_turn } else { clockwise(left.bearing, right.bearing) }
  Stretch {
    arc: Arc { start: left.bearing, width },
    low: min(left.height, right.height),
    top: @tops[i],
    is_measured: width <= @max_gap,
  }
}

// Returns the greatest height at which a straight edge between two readings appears, rounded up.
// Even a level edge looks higher in its middle, which is nearer. It only means anything if they're
// joined.
pub fn top_between(left: Reading, right: Reading) -> Height {
  claim result >= max(left.height, right.height)

  higher = max(left.height, right.height)
  if left.height.abs() == right_angle or right.height.abs() == right_angle { return higher }

  gap = angles.to_radians(clockwise(left.bearing, right.bearing))
  left_slope = angles.to_radians(left.height).tan()
  right_slope = angles.to_radians(right.height).tan()

  // It only peaks between its ends if it climbs away from both.
  left_climb = right_slope - left_slope * gap.cos()
  right_climb = left_slope - right_slope * gap.cos()
  if left_climb <= 0.0 or right_climb <= 0.0 { return higher }

  // At a turn t from the left, tan h = left_slope · cos t + left_climb / sin gap · sin t.
  peak = left_slope.hypot(left_climb / gap.sin()).atan().to_degrees()

  // The peak is above both ends, even if it's by less than a float can tell.
  max(angles.from_degrees_up(peak), higher + 1)
}

// Says what light there is during a minute in which the sun stays inside this patch.
pub fn Skyline.sunlight(self, sun: Patch) -> Sunlight {
  claim (result == :down) == (sun.bottom < 0)

  // The sun is only direct above every top that it passes, and only blocked below every reading.
  claim if result == :direct { @is_cleared_by(sun) }
  claim if result == :blocked { @hides(sun) }

  // Whatever the gaps are, no part of a direct sun is behind a point that the scout recorded.
  claim every reading in @readings {
    if result == :direct and sun.arc.has(reading.bearing) { reading.height < sun.bottom }
  }

  // A sun that's in an unmeasured direction is unknown, and not just too close to call.
  claim every bearing: Bearing {
    if sun.bottom >= 0 and sun.arc.has(bearing) and not @measures(bearing) { result == :unknown }
  }

  // Nothing is left in doubt that the readings settle.
  claim if sun.bottom >= 0 and @stays_within(sun.arc, -right_angle, right_angle) {
    result != :unknown
  }

  claim if sun.bottom >= 0 and @stays_within(sun.arc, -right_angle, sun.bottom - 1) {
    result == :direct
  }

  claim if sun.bottom >= 0 and @stays_within(sun.arc, sun.top + 1, right_angle) {
    result == :blocked
  }

  if sun.bottom < 0 { return :down }
  if @readings.is_empty() { return :unknown }

  var is_above = true, is_below = true
  for i in 0..@readings.size {
    invariant if is_above { @stretches_are_below(sun, i) }
    invariant if is_below { @stretches_are_above(sun, i) }
    invariant @stretches_are_measured(sun, i)
    invariant if @stays_within(sun.arc, -right_angle, sun.bottom - 1) { is_above }
    invariant if @stays_within(sun.arc, sun.top + 1, right_angle) { is_below }

    stretch = @stretch_after(i)
    if not stretch.arc.overlaps(sun.arc) { continue }
    proof stretch_is_within(self, sun.arc, i)
    if not stretch.is_measured { return :unknown }
    if sun.bottom <= stretch.top { is_above = false }
    if sun.top >= stretch.low { is_below = false }
  }

  proof stretches_cover_the_sun(self, sun)
  if is_above { :direct } else if is_below { :blocked } else { :uncertain }
}

// The rest says what "direct" and "blocked" mean, in terms of the readings alone.

pub spec fn gap_between(left: Reading, right: Reading) -> Int {
  (right.bearing - left.bearing).floor_mod(full_turn)
}

// Whether these are two readings on either side of the bearing, with no other between them.
pub spec fn Skyline.is_flanked_by(self, bearing: Bearing, left: Reading, right: Reading) -> Bool {
  gap = gap_between(left, right)
  gap > 0
    and (bearing - left.bearing).floor_mod(full_turn) <= gap
    and every other in @readings { not (0 < gap_between(left, other) < gap) }
}

// Whether they're also close enough together for the bearing to count as measured.
pub spec fn Skyline.is_measured_by(self, bearing: Bearing, left: Reading, right: Reading) -> Bool {
  @is_flanked_by(bearing, left, right) and gap_between(left, right) <= @max_gap
}

pub spec fn Skyline.measures(self, bearing: Bearing) -> Bool {
  any left in @readings {
    any right in @readings { @is_measured_by(bearing, left, right) }
  }
}

// Whether the readings that flank any part of the arc are joined, with neither below `low`, and
// their top no higher than `high`.
pub spec fn Skyline.stays_within(self, arc: Arc, low: Int, high: Int) -> Bool {
  @readings.size >= 2 and every bearing: Bearing {
    every left in @readings {
      every right in @readings {
        if arc.has(bearing) and @is_flanked_by(bearing, left, right) {
          gap_between(left, right) <= @max_gap
            and low <= min(left.height, right.height)
            and top_between(left, right) <= high
        }
      }
    }
  }
}

pub spec fn Skyline.is_cleared_by(self, sun: Patch) -> Bool {
  every bearing: Bearing {
    if sun.arc.has(bearing) {
      any left in @readings {
        any right in @readings {
          @is_measured_by(bearing, left, right) and top_between(left, right) < sun.bottom
        }
      }
    }
  }
}

pub spec fn Skyline.hides(self, sun: Patch) -> Bool {
  every bearing: Bearing {
    if sun.arc.has(bearing) {
      any left in @readings {
        any right in @readings {
          @is_measured_by(bearing, left, right) and sun.top < min(left.height, right.height)
        }
      }
    }
  }
}

// Whether, of the first `count` stretches, each one that the sun passes is measured and below it.
spec fn Skyline.stretches_are_below(self, sun: Patch, count: Int) -> Bool {
  every i in 0..min(count, @readings.size) {
    stretch = @stretch_after(i)
    if stretch.arc.overlaps(sun.arc) { stretch.is_measured and stretch.top < sun.bottom }
  }
}

spec fn Skyline.stretches_are_above(self, sun: Patch, count: Int) -> Bool {
  every i in 0..min(count, @readings.size) {
    stretch = @stretch_after(i)
    if stretch.arc.overlaps(sun.arc) { stretch.is_measured and sun.top < stretch.low }
  }
}

spec fn Skyline.stretches_are_measured(self, sun: Patch, count: Int) -> Bool {
  every i in 0..min(count, @readings.size) {
    stretch = @stretch_after(i)
    if stretch.arc.overlaps(sun.arc) { stretch.is_measured }
  }
}

// A stretch that touches an arc is between two readings that flank a part of it.
proof fn stretch_is_within(skyline: Skyline, arc: Arc, i: Size) {
  require i < skyline.readings.size and skyline.stretch_after(i).arc.overlaps(arc)

  spec stretch = skyline.stretch_after(i)
  claim every low: Int {
    every high: Int {
      if skyline.stays_within(arc, low, high) {
        stretch.is_measured and low <= stretch.low and stretch.top <= high
      }
    }
  }
}

// What holds for each stretch holds for each bearing, since every bearing is in a stretch.
proof fn stretches_cover_the_sun(skyline: Skyline, sun: Patch) {
  require not skyline.readings.is_empty()

  spec count = skyline.readings.size
  claim if skyline.stretches_are_below(sun, count) { skyline.is_cleared_by(sun) }
  claim if skyline.stretches_are_above(sun, count) { skyline.hides(sun) }
  claim if skyline.stretches_are_measured(sun, count) {
    every bearing: Bearing {
      if sun.arc.has(bearing) { skyline.measures(bearing) }
    }
  }

  prove every bearing: Bearing {
    spec i = skyline.reading_before(bearing)
    0 <= i < count
      and (if sun.arc.has(bearing) { skyline.stretch_after(i).arc.overlaps(sun.arc) })
      and if skyline.stretch_after(i).is_measured {
        skyline.is_measured_by(bearing, skyline.readings[i], next_reading(skyline.readings, i))
      }
  }
}

spec fn Skyline.reading_before(self, bearing: Bearing) -> Int {
  @readings.find_last_where(reading => reading.bearing <= bearing) else (@readings.size - 1)
}
