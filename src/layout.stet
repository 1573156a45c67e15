// Finds a place for each thing on a diagram, before anything is drawn.
part of sky

data Layout {
  grid: List<GridLine>,
  paths: List<SunPath>,
  hours: List<HourMark>,
  markers: List<Marker>,
  compass_places: List<Point>,  // These are in the order of `compass_points`.
  signs: List<Point> = [],
}

// A line of one height, and the place for its label if it has one.
data GridLine { height: Int, label_at: Point? }

// A camera's numbered circle, in the margin.
data Marker { facing: Int, height: Int, at: Point }

data HourMark { at: Point, hour: Text, is_open: Bool }

// A line runs to each joined point from the one before it.
data SunPath { points: List<PathPoint> }
data PathPoint { at: Point, is_joined: Bool }

// The part of the page that's shown.
data Frame { left: Int, top: Int, width: Int, height: Int }

const grid_step = 15 * degree
const marker_radius = 9
const hour_radius = 10

// These are between the circles' centers. A marker stays clear of an hour, which is the larger
// circle, even once both are rounded for the page. Two hours may overlap by a pixel.
const marker_spacing = F64(marker_radius + hour_radius) + 0.5
const hour_spacing = F64(2 * hour_radius - 1)

// A marker that's farther to the side than this is clear of even the longest compass point's name.
const name_spacing = 40.0

// This holds a height's label, such as 60°, even in a wide font. On the panorama, it's just to the
// left of the sky.
const label_half_width = 14.5
const label_half_height = 6.0
const label_offset = label_half_width + 1.5

const path_width = 2

// The markers keep clear of the hours, the compass points' names of the markers, and the signs of
// all that's over the sky. So they're placed in that order.
fn View.layout(self, plan: Plan, stretches: [Stretch]) -> Layout {
  days = outermost_days(plan)
  hours = @hours(plan.site, days)
  markers = @markers(plan.site.cameras, hours)
  compass_places = @compass_places(markers)
  paths = days.map(day => @sun_path(plan.site, day))

  var layout = Layout { grid: @grid_lines(), paths, hours, markers, compass_places }
  layout.signs = @sign_places(stretches, layout.obstacles())
  layout
}

// It's larger than its usual size wherever its margin needs more rows.
fn View.frame(self, layout: Layout) -> Frame {
  (width, height) = @usual_size()
  var left = 0, top = 0, right = width, bottom = height
  for at in layout.markers.map(marker => marker.at) + layout.compass_places {
    (x, y) = (pixel(at.x), pixel(at.y))
    left = min(left, x - padding)
    top = min(top, y - padding)
    right = max(right, x + padding)
    bottom = max(bottom, y + padding)
  }

  Frame { left, top, width: right - left, height: bottom - top }
}

fn View.grid_lines(self) -> List<GridLine> {
  List.filled_by(right_angle / grid_step, i => {
    height = i * grid_step
    GridLine { height, label_at: @label_place(height) }
  })
}

// Returns where the number for one of the grid's heights goes, if it has one.
fn View.label_place(self, height: Int) -> Point? {
  start = @point_after_seam(0, height)
  if self is :panorama(_) { return Point { ..start, x: start.x - label_offset } }
  if height > 0 and height % (30 * degree) == 0 { start } else { none }
}

// Returns where each compass point's name goes, which is in the row past any markers that are near.
fn View.compass_places(self, markers: [Marker]) -> List<Point> {
  List.filled_by(compass_points.size, index => {
    bearing = index * 45 * degree
    near =
      markers.filter(marker => @point(marker.facing, 0).distance(@point(bearing, 0)) < name_spacing)
    @point(bearing, (near.map(marker => marker.height).min() else first_row) - row_height)
  })
}

// Each marker stands in the direction that its camera faces, in the first row that has room.
fn View.markers(self, cameras: [Camera], hours: [HourMark]) -> List<Marker> {
  var markers = List<Marker>(), taken = hours.map(hour => hour.at)
  for camera in cameras {
    var height = first_row, at = @point(camera.facing, height)
    while taken.any(other => at.distance(other) < marker_spacing) {
      height -= row_height
      at = @point(camera.facing, height)
    }

    markers.push(Marker { facing: camera.facing, height, at })
    taken.push(at)
  }

  markers
}

fn View.sun_path(self, site: Site, day: Day) -> SunPath {
  var points = List<PathPoint>(), previous: Point? = none
  for minute in 0..=day.period.minutes() by 3 {
    position = sun.position(site.place, day.period.start + 1m * minute)
    if position.height < 0 {
      previous = none
      continue
    }

    // A jump of over half the panorama's width means that the sun has crossed the seam.
    point = @point(position.bearing, position.height)
    is_joined = previous is some(before) and (point.x - before.x).abs() < F64(sky_width) / 2.0
    points.push(PathPoint { at: point, is_joined })
    previous = point
  }

  SunPath { points }
}

// Marks the sun at each hour, except where that would crowd an earlier mark. Two paths can lie on
// each other while their clocks differ, so the second day's circles are open.
fn View.hours(self, site: Site, days: [Day]) -> List<HourMark> {
  var marks = List<HourMark>()
  for index, day in days {
    for minute in 0..day.period.minutes() {
      // Clocks can change by half an hour, so hours can't be counted from midnight.
      moment = day.period.start + 1m * minute
      if site.zone.to_local(moment).time.minute != 0 { continue }

      position = sun.position(site.place, moment)
      point = @point(position.bearing, position.height)
      is_crowded = marks.any(other => point.distance(other.at) < hour_spacing)
      if position.height < 0 or is_crowded { continue }

      marks.push(HourMark { at: point, hour: site.zone.format("%-H", moment), is_open: index > 0 })
    }
  }

  marks
}
