// Finds a clear place on a diagram for each gap's "unknown" sign.
part of sky

// A narrower gap has no room for a sign, and is left to its color.
const narrowest_gap = 30 * degree

const usual_height = 48 * degree
const height_step = degree / 4  // It's less than a pixel on either diagram.

// These are in pixels.
const sign_half_width = 33.0
const sign_half_height = 9.0
const clearance = 1.0

// A sign at one of these just fits over the panorama's horizon, or under its top.
const lowest_sign = angles.from_degrees(sign_half_height / down_per_degree)
const highest_sign = right_angle - lowest_sign

// Something that a sign mustn't touch.
type Obstacle =
  | circle(center: Point, radius: F64)
  | box(center: Point, half_width: F64, half_height: F64)
  | line(from: Point, to: Point)

// The compass points' names aren't among them, since they're well outside the sky.
fn Layout.obstacles(self) -> List<Obstacle> {
  var obstacles = List<Obstacle>()
  for hour in @hours { obstacles.push(:circle(hour.at, F64(hour_radius))) }
  for marker in @markers { obstacles.push(:circle(marker.at, F64(marker_radius))) }
  for line in @grid {
    if line.label_at is some(at) {
      obstacles.push(:box(at, label_half_width, label_half_height))
    }
  }

  for path in @paths {
    for i, point in path.points {
      if point.is_joined { obstacles.push(:line(path.points[i - 1].at, point.at)) }
    }
  }

  obstacles
}

// Returns a place for each wide gap that has a clear height. All of the gaps try a height before
// any tries the next, so a sign that has to move never pushes another from its usual place.
fn View.sign_places(self, stretches: [Stretch], take obstacles: List<Obstacle>) -> List<Point> {
  gaps = stretches.filter(stretch => not stretch.is_measured and stretch.arc.width >= narrowest_gap)
  var places = List<Point?>.filled(gaps.size, none)
  for height in sign_heights() {
    for index, gap in gaps {
      if places[index] is not none { continue }

      at = @sign_place(gap.arc, height) else continue
      if obstacles.any(obstacle => obstacle.touches_sign(at)) { continue }

      places[index] = at
      obstacles.push(:box(at, sign_half_width, sign_half_height))
    }
  }

  places.filter_map(place => place)
}

// The nearest to the usual one come first.
fn sign_heights() -> List<Int> {
  count = (highest_sign - lowest_sign) / height_step + 1
  heights = List.filled_by(count, i => highest_sign - i * height_step)
  heights.sorted_by(height => (height - usual_height).abs())
}

// Returns the middle of the gap at this height, or none if a sign there would stick out of the sky.
fn View.sign_place(self, gap: Arc, height: Int) -> Point? {
  at = @point(angles.bearing_of(gap.start + gap.width / 2), height)
  match self {
    // Near a panorama's edge, it moves in until all of it is over the sky.
    :panorama(_) => {
      (left, right) = (@point_after_seam(0, 0).x, @point_after_seam(full_turn, 0).x)
      Point { ..at, x: at.x.clamp(left + sign_half_width, right - sign_half_width) }
    }
    :overhead => {
      zenith = @point(0, right_angle)
      (across, down) = at.offsets(zenith)
      farthest = (across + sign_half_width).hypot(down + sign_half_height)
      if farthest <= zenith.distance(@point(0, 0)) { at } else { none }
    }
  }
}

fn Obstacle.touches_sign(self, at: Point) -> Bool {
  match self {
    :circle(center, radius) => {
      (across, down) = at.offsets(center)
      (past_side, past_top) = (across - sign_half_width, down - sign_half_height)
      past_side.max_ignoring_nan(0.0).hypot(past_top.max_ignoring_nan(0.0)) < radius + clearance
    }
    :box(center, half_width, half_height) => {
      (across, down) = at.offsets(center)
      across < sign_half_width + half_width + clearance
        and down < sign_half_height + half_height + clearance
    }
    :line(from, to) => {
      reach = clearance + F64(path_width) / 2.0
      (width, height) = (sign_half_width + reach, sign_half_height + reach)
      middle = Point { x: (from.x + to.x) / 2.0, y: (from.y + to.y) / 2.0 }
      (across, down) = at.offsets(middle)
      (run, rise) = (to.x - middle.x, to.y - middle.y)

      // It misses only if it's all to one side, all above or below, or passes by a corner.
      aside = (run * (at.y - middle.y) - rise * (at.x - middle.x)).abs()
      across < width + run.abs()
        and down < height + rise.abs()
        and aside <= width * rise.abs() + height * run.abs()
    }
  }
}
