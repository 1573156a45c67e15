// Draws a site's skyline, its cameras and the sun's paths.
part layout, signs, view

import markup
import ./angles { Arc, degree, full_turn, half_turn, right_angle }
import ./plan { Day, Plan }
import ./site { Camera, Site }
import ./skyline { Stretch }
import ./sun
import ./timeline { color, ink }

const sky_color = "#fff8e1"
pub const sun_color = "#c75b00"
pub const camera_color = "#14579c"
const compass_points: [Str; 8] = ["N", "NE", "E", "SE", "S", "SW", "W", "NW"]

// The noon sun is near the middle, in either hemisphere.
pub fn panorama(plan: Plan) -> Html {
  view: View = :panorama(if plan.site.place.latitude < 0.0 { half_turn } else { 0 })
  view.diagram(plan, "The skyline, unrolled")
}

pub fn overhead(plan: Plan) -> Html { View.overhead.diagram(plan, "The sky as a map") }

// Returns the days on which the sun is farthest north and south. Every other path is between
// theirs.
pub fn outermost_days(plan: Plan) -> List<Day> {
  northward = plan.days.sorted_by(day => sun.degrees_north(day.period.start + 12h))
  match northward {
    [south, .., north] => [north, south]
    else => northward
  }
}

fn View.diagram(self, plan: Plan, description: Str) -> Html {
  stretches = plan.site.skyline.stretches()
  layout = @layout(plan, stretches)
  frame = @frame(layout)
  """
    <svg viewBox="{frame.left} {frame.top} {frame.width} {frame.height}" width="{frame.width}"
      height="{frame.height}" font-family="sans-serif" font-size="12" text-anchor="middle"
      role="img" aria-label="{description}">{@shapes(plan.site, stretches, layout)}</svg>
    """
}

// Each shape is drawn over the ones before it.
fn View.shapes(self, site: Site, stretches: [Stretch], layout: Layout) -> List<Html> {
  var shapes = @band(Arc { start: @seam(), width: full_turn }, 0, right_angle, sky_color)
  for stretch in stretches { shapes.append(@stretch(stretch)) }
  shapes.append(@grid(layout))
  for reading in site.skyline.readings {
    shapes.push(dot(@point(reading.bearing, max(reading.height, 0)), 2, ink))
  }

  for marker in layout.markers { shapes.push(@line_of_sight(marker)) }
  for at in layout.signs { shapes.append(unknown_sign(at)) }
  for index, path in layout.paths { shapes.push(path.shape(is_dashed: index > 0)) }
  for hour in layout.hours { shapes.append(hour.shapes()) }
  for index, marker in layout.markers {
    shapes.append([
      dot(marker.at, marker_radius, camera_color),
      label(marker.at, "{index + 1}", "#fff"),
    ])
  }

  shapes
}

fn View.stretch(self, stretch: Stretch) -> List<Html> {
  if not stretch.is_measured { return @band(stretch.arc, 0, right_angle, color(:unknown)) }

  // The diagrams end at the horizon.
  low = max(stretch.low, 0)
  top = max(stretch.top, 0)
  @band(stretch.arc, low, top, color(:uncertain)) + @band(stretch.arc, 0, low, color(:blocked))
}

// Fills an arc of the sky between two heights. It's in two pieces if it crosses the seam.
fn View.band(self, arc: Arc, low: Int, high: Int, fill: Str) -> List<Html> {
  start = angles.clockwise(@seam(), arc.start)
  end = start + arc.width
  var shapes = List<Html>()
  for (from, to) in [(start, min(end, full_turn)), (0, end - full_turn)] {
    if from >= to or low == high { continue }
    outline = points_text(@contour(from, to, low) + @contour(from, to, high).reversed())
    shapes.push("<polygon points='{outline}' fill='{fill}' stroke='{fill}' stroke-width='0.5'/>")
  }

  shapes
}

fn View.grid(self, layout: Layout) -> List<Html> {
  var shapes = List<Html>()
  for line in layout.grid {
    shapes.push(faint_line(@contour(0, full_turn, line.height)))
    if line.label_at is some(at) { shapes.push(label(at, angles.label(line.height), ink)) }
  }

  for index, name in compass_points {
    bearing = index * 45 * degree
    shapes.push(faint_line([@point(bearing, 0), @point(bearing, right_angle)]))
    text: Text = if self is :overhead { name } else { "{name} {angles.label(bearing)}" }
    shapes.push(label(layout.compass_places[index], text, ink))
  }

  shapes
}

fn View.line_of_sight(self, marker: Marker) -> Html {
  sight = points_text([@point(marker.facing, right_angle), marker.at])
  "<polyline points='{sight}' stroke='{camera_color}' stroke-width='1.5'/>"
}

fn SunPath.shape(self, is_dashed: Bool) -> Html {
  var path = ""
  for point in @points {
    path.add("{if point.is_joined { "L" } else { "M" }}{points_text([point.at])}")
  }

  dashes = if is_dashed { "6 4" } else { "none" }
  "<path d='{path}' fill='none' stroke='{sun_color}' stroke-width='{path_width}' stroke-dasharray='{dashes}'/>"
}

fn HourMark.shapes(self) -> List<Html> {
  if @is_open {
    [
      dot(@at, hour_radius, sun_color),
      dot(@at, hour_radius - 1, "#fff"),
      label(@at, @hour, sun_color),
    ]
  } else {
    [dot(@at, hour_radius, sun_color), label(@at, @hour, "#fff")]
  }
}

fn unknown_sign(at: Point) -> List<Html> {
  (left, top) = ((at.x - sign_half_width).to_fixed(1), (at.y - sign_half_height).to_fixed(1))
  (width, height) = (2.0 * sign_half_width, 2.0 * sign_half_height)
  [
    "<rect x='{left}' y='{top}' width='{width}' height='{height}' rx='4' fill='#8a2a6b'/>",
    label(at, "unknown", "#fff"),
  ]
}

fn points_text(points: [Point]) -> Text {
  points.map(point => "{point.x.to_fixed(1)},{point.y.to_fixed(1)}").join(" ")
}

fn faint_line(points: [Point]) -> Html {
  "<polyline points='{points_text(points)}' fill='none' stroke='{ink}' stroke-opacity='0.2'/>"
}

fn dot(at: Point, radius: Int, fill: Str) -> Html {
  "<circle cx='{at.x.to_fixed(1)}' cy='{at.y.to_fixed(1)}' r='{radius}' fill='{fill}'/>"
}

// The text is centered on the point.
fn label(at: Point, text: Str, fill: Str) -> Html {
  "<text x='{at.x.to_fixed(1)}' y='{(at.y + 4.0).to_fixed(1)}' fill='{fill}'>{text}</text>"
}
