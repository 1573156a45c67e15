// Draws a site's skyline, its cameras and the sun's paths.
part signs, view

import markup
import ./angles { Arc, degree, full_turn, half_turn, right_angle }
import ./plan { Day, Plan }
import ./site { Camera, Site }
import ./skyline { Stretch }
import ./sun
import ./timeline { color, ink }

// A camera's numbered circle, in the margin.
data Marker { facing: Int, height: Int, at: Point }

data HourMark { at: Point, hour: Text, is_open: Bool }

// A line runs to each joined point from the one before it.
data SunPath { points: List<PathPoint> }
data PathPoint { at: Point, is_joined: Bool }

const grid_step = 15 * degree
const marker_radius = 9
const hour_radius = 10

// These are between the circles' centers. A marker stays clear of an hour, which is the larger
// circle, even once both are rounded for the page. Two hours may overlap by a pixel.
const marker_spacing = F64(marker_radius + hour_radius) + 0.5
const hour_spacing = F64(2 * hour_radius - 1)

// A marker that's farther to the side than this is clear of even the longest compass point's name.
const name_spacing = 40.0

// This holds a height's label, such as 60°, even in a wide font. On the panorama, it's just to the
// left of the sky.
const label_half_width = 14.5
const label_half_height = 6.0
const label_offset = label_half_width + 1.5

const path_width = 2

const sky_color = "#fff8e1"
pub const sun_color = "#c75b00"
pub const camera_color = "#14579c"
const compass_points: [Str; 8] = ["N", "NE", "E", "SE", "S", "SW", "W", "NW"]

// The noon sun is near the middle, in either hemisphere.
pub fn panorama(plan: Plan) -> Html {
  view: View = :panorama(if plan.site.place.latitude < 0.0 { half_turn } else { 0 })
  view.diagram(plan, "The skyline, unrolled")
}

pub fn overhead(plan: Plan) -> Html { View.overhead.diagram(plan, "The sky as a map") }

// Returns the days on which the sun is farthest north and south. Every other path is between
// theirs.
pub fn outermost_days(plan: Plan) -> List<Day> {
  northward = plan.days.sorted_by(day => sun.degrees_north(day.period.start + 12h))
  match northward {
    [south, .., north] => [north, south]
    else => northward
  }
}

// It's larger than its usual size wherever its margin needs more rows.
fn View.diagram(self, plan: Plan, description: Str) -> Html {
  hours = @hours(plan.site, outermost_days(plan))
  markers = @markers(plan.site.cameras, hours)

  (width, height) = @usual_size()
  var left = 0, top = 0, right = width, bottom = height
  for at in markers.map(marker => marker.at) + @compass_places(markers) {
    (x, y) = (pixel(at.x), pixel(at.y))
    left = min(left, x - padding)
    top = min(top, y - padding)
    right = max(right, x + padding)
    bottom = max(bottom, y + padding)
  }

  """
    <svg viewBox="{left} {top} {right - left} {bottom - top}" width="{right - left}"
      height="{bottom - top}" font-family="sans-serif" font-size="12" text-anchor="middle"
      role="img" aria-label="{description}">{@shapes(plan, hours, markers)}</svg>
    """
}

fn View.shapes(self, plan: Plan, hours: [HourMark], markers: [Marker]) -> List<Html> {
  site = plan.site
  stretches = site.skyline.stretches()
  var shapes = @band(Arc { start: @seam(), width: full_turn }, 0, right_angle, sky_color)
  for stretch in stretches { shapes.append(@stretch(stretch)) }
  shapes.append(@grid(markers))
  for reading in site.skyline.readings {
    shapes.push(dot(@point(reading.bearing, max(reading.height, 0)), 2, ink))
  }

  for marker in markers { shapes.push(@line_of_sight(marker)) }

  paths = outermost_days(plan).map(day => @sun_path(site, day))
  for at in @sign_places(stretches, @obstacles(paths, hours, markers)) {
    shapes.append(unknown_sign(at))
  }

  for index, path in paths { shapes.push(path.shape(is_dashed: index > 0)) }
  for hour in hours { shapes.append(hour.shapes()) }
  for index, marker in markers {
    shapes.append([
      dot(marker.at, marker_radius, camera_color),
      label(marker.at, "{index + 1}", "#fff"),
    ])
  }

  shapes
}

fn View.stretch(self, stretch: Stretch) -> List<Html> {
  if not stretch.is_measured { return @band(stretch.arc, 0, right_angle, color(:unknown)) }

  // The diagrams end at the horizon.
  low = max(stretch.low, 0)
  top = max(stretch.top, 0)
  @band(stretch.arc, low, top, color(:uncertain)) + @band(stretch.arc, 0, low, color(:blocked))
}

// Fills an arc of the sky between two heights. It's in two pieces if it crosses the seam.
fn View.band(self, arc: Arc, low: Int, high: Int, fill: Str) -> List<Html> {
  start = angles.clockwise(@seam(), arc.start)
  end = start + arc.width
  var shapes = List<Html>()
  for (from, to) in [(start, min(end, full_turn)), (0, end - full_turn)] {
    if from >= to or low == high { continue }
    outline = points_text(@contour(from, to, low) + @contour(from, to, high).reversed())
    shapes.push("<polygon points='{outline}' fill='{fill}' stroke='{fill}' stroke-width='0.5'/>")
  }

  shapes
}

fn View.grid(self, markers: [Marker]) -> List<Html> {
  var shapes = List<Html>()
  for height in 0..right_angle by grid_step {
    shapes.push(faint_line(@contour(0, full_turn, height)))
    if @label_place(height) is some(at) { shapes.push(label(at, angles.label(height), ink)) }
  }

  places = @compass_places(markers)
  for index, name in compass_points {
    bearing = index * 45 * degree
    shapes.push(faint_line([@point(bearing, 0), @point(bearing, right_angle)]))
    text: Text = if self is :overhead { name } else { "{name} {angles.label(bearing)}" }
    shapes.push(label(places[index], text, ink))
  }

  shapes
}

// Returns where the number for one of the grid's heights goes, if it has one.
fn View.label_place(self, height: Int) -> Point? {
  start = @point_after_seam(0, height)
  if self is :panorama(_) { return Point { ..start, x: start.x - label_offset } }
  if height > 0 and height % (30 * degree) == 0 { start } else { none }
}

// Returns where each compass point's name goes, which is in the row past any markers that are near.
fn View.compass_places(self, markers: [Marker]) -> List<Point> {
  List.filled_by(compass_points.size, index => {
    bearing = index * 45 * degree
    near =
      markers.filter(marker => @point(marker.facing, 0).distance(@point(bearing, 0)) < name_spacing)
    @point(bearing, (near.map(marker => marker.height).min() else first_row) - row_height)
  })
}

// Each marker stands in the direction that its camera faces, in the first row that has room.
fn View.markers(self, cameras: [Camera], hours: [HourMark]) -> List<Marker> {
  var markers = List<Marker>(), taken = hours.map(hour => hour.at)
  for camera in cameras {
    var height = first_row, at = @point(camera.facing, height)
    while taken.any(other => at.distance(other) < marker_spacing) {
      height -= row_height
      at = @point(camera.facing, height)
    }

    markers.push(Marker { facing: camera.facing, height, at })
    taken.push(at)
  }

  markers
}

fn View.line_of_sight(self, marker: Marker) -> Html {
  sight = points_text([@point(marker.facing, right_angle), marker.at])
  "<polyline points='{sight}' stroke='{camera_color}' stroke-width='1.5'/>"
}

fn View.sun_path(self, site: Site, day: Day) -> SunPath {
  var points = List<PathPoint>(), previous: Point? = none
  for minute in 0..=day.period.minutes() by 3 {
    position = sun.position(site.place, day.period.start + 1m * minute)
    if position.height < 0 {
      previous = none
      continue
    }

    // A jump of over half the panorama's width means that the sun has crossed the seam.
    point = @point(position.bearing, position.height)
    is_joined = previous is some(before) and (point.x - before.x).abs() < F64(sky_width) / 2.0
    points.push(PathPoint { at: point, is_joined })
    previous = point
  }

  SunPath { points }
}

fn SunPath.shape(self, is_dashed: Bool) -> Html {
  var path = ""
  for point in @points {
    path.add("{if point.is_joined { "L" } else { "M" }}{points_text([point.at])}")
  }

  dashes = if is_dashed { "6 4" } else { "none" }
  "<path d='{path}' fill='none' stroke='{sun_color}' stroke-width='{path_width}' stroke-dasharray='{dashes}'/>"
}

// Marks the sun at each hour, except where that would crowd an earlier mark. Two paths can lie on
// each other while their clocks differ, so the second day's circles are open.
fn View.hours(self, site: Site, days: [Day]) -> List<HourMark> {
  var marks = List<HourMark>()
  for index, day in days {
    for minute in 0..day.period.minutes() {
      // Clocks can change by half an hour, so hours can't be counted from midnight.
      moment = day.period.start + 1m * minute
      if site.zone.to_local(moment).time.minute != 0 { continue }

      position = sun.position(site.place, moment)
      point = @point(position.bearing, position.height)
      is_crowded = marks.any(other => point.distance(other.at) < hour_spacing)
      if position.height < 0 or is_crowded { continue }

      marks.push(HourMark { at: point, hour: site.zone.format("%-H", moment), is_open: index > 0 })
    }
  }

  marks
}

fn HourMark.shapes(self) -> List<Html> {
  if @is_open {
    [
      dot(@at, hour_radius, sun_color),
      dot(@at, hour_radius - 1, "#fff"),
      label(@at, @hour, sun_color),
    ]
  } else {
    [dot(@at, hour_radius, sun_color), label(@at, @hour, "#fff")]
  }
}

fn points_text(points: [Point]) -> Text {
  points.map(point => "{point.x.to_fixed(1)},{point.y.to_fixed(1)}").join(" ")
}

fn faint_line(points: [Point]) -> Html {
  "<polyline points='{points_text(points)}' fill='none' stroke='{ink}' stroke-opacity='0.2'/>"
}

fn dot(at: Point, radius: Int, fill: Str) -> Html {
  "<circle cx='{at.x.to_fixed(1)}' cy='{at.y.to_fixed(1)}' r='{radius}' fill='{fill}'/>"
}

// The text is centered on the point.
fn label(at: Point, text: Str, fill: Str) -> Html {
  "<text x='{at.x.to_fixed(1)}' y='{(at.y + 4.0).to_fixed(1)}' fill='{fill}'>{text}</text>"
}
