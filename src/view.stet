// The page's geometry: each diagram's size, and where a place in the sky is on it. Lengths are in
// pixels, unless they're written in degrees.
part of sky

// A panorama unrolls the sky, starting at a bearing. An overhead view is a map with north at the
// top, the horizon around its rim and the zenith at its center.
type View = panorama(left_edge: Int) | overhead

data Point { x: F64, y: F64 }

// The margin past the horizon has rows, for the markers and then the compass points' names.
const first_row = -4 * degree
const row_height = 9 * degree

// It's from the center of a marker or a name to the diagram's edge.
const padding = 11

// The panorama's sky has every bearing across it, and runs down from the zenith to the horizon.
const sky_width = 900
const sky_height = 270
const left_margin = 35  // It holds the heights' labels.
const top_margin = 15
const right_margin = 15
const across_per_degree = F64(sky_width) / 360.0
const down_per_degree = F64(sky_height) / 90.0

// The map is a square, of a round size, around the horizon's circle.
const horizon_radius = 198
const map_center = (horizon_radius + horizon_margin(horizon_radius)).round_up(10)
const out_per_degree = F64(horizon_radius) / 90.0

// Takes the distance from the zenith to the horizon, and returns the room past it for two rows.
fn horizon_margin(to_horizon: Int) -> Int {
  to_horizon * (row_height - first_row) / right_angle + padding
}

// Returns its width and height, when its markers need only the first row.
fn View.usual_size(self) -> (Int, Int) {
  match self {
    :panorama(_) =>
      (left_margin + sky_width + right_margin, top_margin + sky_height + horizon_margin(sky_height))
    :overhead => (2 * map_center, 2 * map_center)
  }
}

// The bearing at which drawing starts and ends.
fn View.seam(self) -> Int {
  match self {
    :panorama(left_edge) => left_edge
    :overhead => 0
  }
}

fn View.point(self, bearing: Int, height: Int) -> Point {
  @point_after_seam(angles.clockwise(@seam(), bearing), height)
}

// A negative height is in the margin, where the labels go.
fn View.point_after_seam(self, turn: Int, height: Int) -> Point {
  across = angles.to_degrees(turn)
  down = angles.to_degrees(right_angle - height)
  match self {
    :panorama(_) => Point {
      x: F64(left_margin) + across_per_degree * across,
      y: F64(top_margin) + down_per_degree * down,
    }
    :overhead => Point {
      x: F64(map_center) + out_per_degree * down * across.to_radians().sin(),
      y: F64(map_center) - out_per_degree * down * across.to_radians().cos(),
    }
  }
}

// Returns a line of one height, between two turns from the seam.
fn View.contour(self, from: Int, to: Int, height: Int) -> List<Point> {
  steps = if self is :overhead { (to - from).ceil_div(3 * degree) } else { 1 }
  List.filled_by(steps + 1, i => @point_after_seam(from + (to - from) * i / steps, height))
}

fn Point.distance(self, other: Point) -> F64 { (@x - other.x).hypot(@y - other.y) }

// Returns how far apart they are, across the page and down it.
fn Point.offsets(self, other: Point) -> (F64, F64) { ((@x - other.x).abs(), (@y - other.y).abs()) }

fn pixel(coordinate: F64) -> Int {
  coordinate.round().to_int() else panic("a point is on the page")
}
