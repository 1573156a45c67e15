import time
import zone { LocalTime }
import ./diagram_reader { Diagram, Room, Spot, color_at, diagrams_of, positions_in }
import ./samples { attribute, between, plain_top, plan_of }

const london = "position: 51.5, 0\ntime zone: Europe/London\n"
const sydney = "position: -33.87, 151.21\ntime zone: Australia/Sydney\n"
const svalbard = "position: 78.2, 15.6\ntime zone: Arctic/Longyearbyen\n"

type DayOfYear = Int where 0 <= it < 365
type Degrees = Int where 0 <= it < 360

fn date_in_2027(day: DayOfYear) -> Text {
  new_year = time.Date.parse("2027-01-01") else panic("that's a date")
  "{time.Date.from_day_number(new_year.day_number() + day)}"
}

fn cameras_at(bearings: [Int]) -> Text {
  var lines = ""
  for index, bearing in bearings {
    lines.add("camera: C{index}, {angles.to_degrees(angles.bearing_of(bearing))}\n")
  }

  lines
}

fn readings_at(bearings: [Int]) -> Text {
  bearings.map(bearing => "skyline: {bearing}, 5\n").join("")
}

fn plan_with(lines: Str, dates: Str = "2027-06-21") -> Plan {
  plan_of("position: 51.5, 0\ntime zone: UTC\n{lines}", dates)
}

test "the overhead view is a map, with east on the right" {
  expect points_text([View.overhead.point(0, 0)]) == "240.0,42.0"
  expect points_text([View.overhead.point(90_00, 0)]) == "438.0,240.0"
  expect points_text([View.overhead.point(123_00, 90_00)]) == "240.0,240.0"
}

test "the diagrams have their usual sizes, and a sign may be from 3° to 87° up" {
  expect View.panorama(0).usual_size() == (950, 335) and View.overhead.usual_size() == (480, 480)
  expect (lowest_sign, highest_sign) == (3_00, 87_00)
}

test "a stretch that crosses the panorama's edge is drawn at both ends" {
  pieces = View.panorama(0).band(Arc { start: 350_00, width: 30_00 }, 0, 10_00, "red")
  expect pieces.size == 2
  expect pieces[0].text().contains("910.0,285.0 935.0,285.0 935.0,255.0 910.0,255.0")
  expect pieces[1].text().contains("35.0,285.0 85.0,285.0 85.0,255.0 35.0,255.0")
}

test "only what wasn't measured is drawn as unknown" {
  (last_bearing, has_unknown) = each((-45, true), (0, true), (270, true), (315, false))
  var lines = ""
  for bearing in 0..=last_bearing by 45 { lines.add("skyline: {bearing}, 10\n") }

  plan = plan_with(lines)
  for diagram in [panorama(plan), overhead(plan)] {
    expect diagram.text().contains(color(:unknown)) == has_unknown
    expect diagram.text().contains(">unknown<") == has_unknown
    expect diagram.text().contains(color(:blocked)) == (last_bearing > 0)
  }
}

test "the paths that are drawn are the outermost ones" {
  year = plan_with("", "2027-01-01..2027-12-31")
  expect outermost_days(year).map(day => "{day.date}") == ["2027-06-21", "2027-12-22"]
  expect outermost_days(plan_with("")).size == 1
}

// The rest reads the diagrams back from finished cards.

test "the compass points and the heights are labeled where they are" {
  for diagram in diagrams_of(plan_of(each(london, sydney))) {
    labels = diagram.labels(ink)
    for index, name in ["N", "NE", "E", "SE", "S", "SW", "W", "NW"] {
      text: Text = if diagram.kind is :overhead { name } else { "{name} {45 * index}°" }
      expect labels.any(((shown, spot)) => shown == text and spot.is_at(45_00 * index, -13_00))
    }

    for height in [30, 60] {
      expect diagram.has_line(if diagram.kind is :panorama(edge) { edge } else { 0 }, height * 100)
      expect labels.any(
        ((shown, spot)) => shown == "{height}°" and spot.height.round() == F64(height)
      )
    }
  }
}

test "each reading and each camera is drawn at its own bearing" {
  lines = "declination: 10\nskyline: 90, 25\nskyline: 240, 40\nskyline: 290, -2\n"
    + "camera: A, 280\ncamera: B, 10"
  for diagram in diagrams_of(plan_of(each(london, sydney) + lines, "2027-06-21")) {
    dots = diagram.dots(ink)
    expect dots.size == 3
    expect dots[0].is_at(100_00, 25_00)
      and dots[1].is_at(250_00, 40_00)
      and dots[2].is_at(300_00, 0)

    labels = diagram.labels("#fff")
    expect labels.any(((shown, spot)) => shown == "1" and spot.is_at(290_00, -4_00))
    expect labels.any(((shown, spot)) => shown == "2" and spot.is_at(20_00, -4_00))
    expect diagram.has_line(290_00, -4_00) and diagram.has_line(20_00, -4_00)
  }
}

// The sun's paths and hours.

test "a path follows the sun for as long as it's up, and December's is the dashed one" {
  plan = plan_of(each(london, sydney, svalbard), "2027-06-21,2027-12-21")
  for diagram in diagrams_of(plan) {
    paths = between(diagram.svg, "<path", "/>")
    expect paths.map(path => attribute(path, "stroke-dasharray")) == ["none", "6 4"]
    for index, day in plan.days {
      suns = List.filled_by(481, i => sun.position(plan.site.place, day.period.start + 3m * i))
      risen = suns.filter(position => position.height >= 0)
      drawn = positions_in(attribute(paths[index], "d"))
      expect drawn.size == risen.size
      for i, point in drawn {
        expect diagram.spot(point).is_at(risen[i].bearing, risen[i].height)
      }
    }
  }
}

test "a path is one line, except where it crosses the panorama's edge" {
  (place, expected) = each((london, [1, 1]), (sydney, [1, 1]), (svalbard, [2, 1]))
  diagrams = diagrams_of(plan_of(place, "2027-06-21"))
  expect diagrams.map(diagram => between(diagram.svg, "<path d='", "'")[0].count("M")) == expected
}

test "an hour is marked where the sun is when the site's clocks show it" {
  (place, offset, first, last) = each((london, "+01:00", 5, 21), (sydney, "+10:00", 8, 16))
  plan = plan_of(place, "2027-06-21")
  for diagram in diagrams_of(plan) {
    marks = diagram.labels("#fff").filter(((shown, _)) => shown != "unknown")
    expect marks.size == last - first + 1
    for index, (shown, spot) in marks {
      moment =
        time.parse("2027-06-21T{(first + index).zero_pad(2)}:00:00{offset}") else panic("a time")
      position = sun.position(plan.site.place, moment)
      expect shown == "{first + index}" and spot.is_at(position.bearing, position.height)
    }
  }
}

test "noon is marked at noon on a day when the clocks go back by half an hour" {
  plan = plan_of("position: -31.55, 159.08\ntime zone: Australia/Lord_Howe", "2027-04-04")
  noon = sun.position(plan.site.place, time.parse("2027-04-04T12:00:00+10:30") else panic("a time"))
  for diagram in diagrams_of(plan) {
    marks = diagram.labels("#fff")
    expect marks.any(((shown, spot)) => shown == "12" and spot.is_at(noon.bearing, noon.height))
  }
}

// Whether the sun is at this spot when the site's clocks show this hour on this date.
fn is_hour(site: Site, day: Day, shown: Str, spot: Spot) -> Bool {
  hour = shown.to_int() else panic("that's an hour")
  clock = LocalTime.read("{day.date}T{hour.zero_pad(2)}:00:00") else panic("that's a time")
  moments: List<Moment> = match site.zone.to_moment(clock) {
    :unique(moment) => [moment]
    :ambiguous(first, second) => [first, second]
    :skipped(_, _) => []
  }

  moments.any(moment => {
    position = sun.position(site.place, moment)
    spot.is_at(position.bearing, position.height)
  })
}

test "however the clocks change, each number is where the sun is at that hour" {
  (name, longitude, date) = each(
    ("Europe/London", 0, "2027-03-28"),
    ("Europe/London", 0, "2027-10-31"),
    ("America/Santiago", -71, "2027-09-05"),     // It has no midnight.
    ("America/Nuuk", -52, "2027-03-27"),         // It has no 23:00.
    ("Antarctica/Troll", 3, "2027-10-31"),       // The change is two hours.
    ("Pacific/Chatham", -177, "2027-09-26"),     // The change is at 02:45.
    ("Australia/Lord_Howe", 159, "2027-04-04"),  // These are half an hour.
    ("Australia/Lord_Howe", 159, "2027-10-03"),
    ("America/Caracas", -67, "2016-05-01"),
  )

  // The sun circles a pole, so it's up at every hour at one of them.
  var count = 0
  for latitude in [-90, 90] {
    plan = plan_of("position: {latitude}, {longitude}\ntime zone: {name}", date)
    for diagram in diagrams_of(plan) {
      for (shown, spot) in diagram.labels("#fff") {
        if shown == "unknown" { continue }
        expect is_hour(plan.site, plan.days[0], shown, spot)
        count += 1
      }
    }
  }

  expect count >= 2 * 23
}

test "a filled circle has an hour of the solid path's date, and an open one of the dashed's" (
  first: DayOfYear,
  second: DayOfYear,
) {
  dates = [first, second].map(day => date_in_2027(day))
  plan = plan_of(each(london, sydney), dates.join(","))
  days = outermost_days(plan)
  for diagram in diagrams_of(plan) {
    filled = diagram.labels("#fff").filter(((shown, _)) => shown != "unknown")
    expect filled.size >= 7
    for (shown, spot) in filled { expect is_hour(plan.site, days[0], shown, spot) }

    open = diagram.labels(sun_color)
    expect diagram.dots("#fff").size == open.size
    for (shown, spot) in open { expect is_hour(plan.site, days[1], shown, spot) }
  }
}

test "both paths have their hours, unless one's would cover the other's" {
  (dates, open_noons) = each(("2027-06-21,2027-12-21", 1), ("2027-06-21,2027-06-22", 0))
  for diagram in diagrams_of(plan_of(london, dates)) {
    expect diagram.labels("#fff").count(((shown, _)) => shown == "12") == 1
    expect diagram.labels(sun_color).count(((shown, _)) => shown == "12") == open_noons
  }
}

// The sky's colors.

type Sector = Int where 0 <= it < 12
type Level = Int where -1 <= it <= 4

test "all over the sky, the color is what the readings on either side say" (
  survey_lines: List<(Sector, Level)>,
  max_gap: Sector,
  is_south: Bool,
) {
  // No reading is on a panorama's edge, so a stretch always crosses it.
  heights = Map.of(survey_lines, ((sector, level)) => (30 * sector + 10, 20 * level))
  lines = heights.map((bearing, height) => "skyline: {bearing}, {height}\n").join("")
  plan = plan_of("{if is_south { sydney } else { london }}max gap: {15 * max_gap}\n{lines}")
  for diagram in diagrams_of(plan) {
    areas = diagram.areas()
    for bearing in 5..360 by 10 {
      for height in 5..90 by 20 {
        expect color_at(areas, diagram.position(bearing * 100, height * 100))
          == plain_color(heights, 15 * max_gap, bearing, height)
      }
    }
  }
}

// Takes whole degrees, and a bearing that has no reading.
fn plain_color(heights: Map<Int, Int>, max_gap: Int, bearing: Int, height: Int) -> Text {
  bearings = heights.keys()
  left = bearings.min_by(other => (bearing - other).floor_mod(360)) else return color(:unknown)
  right = bearings.min_by(other => (other - bearing).floor_mod(360)) else return color(:unknown)
  gap = (right - left).floor_mod(360)
  if gap == 0 or gap > max_gap { return color(:unknown) }
  top = plain_top(heights[left] * 100, heights[right] * 100, gap * 100)
  if height * 100 > top { return sky_color }
  color(if height < min(heights[left], heights[right]) { :blocked } else { :uncertain })
}

test "a flat roof is too close to call from its corners' height up to its top" {
  for diagram in diagrams_of(plan_of(each(london, sydney) + "skyline: 158, 30\nskyline: 202, 30")) {
    bands = diagram.areas().filter(((_, fill)) => fill == color(:uncertain))
    corners = bands.flat_map(((outline, _)) => outline)
    for (bearing, height) in [(158_00, 30_00), (158_00, 31_92), (202_00, 30_00), (202_00, 31_92)] {
      expect corners.any(corner => diagram.spot(corner).is_at(bearing, height))
    }
  }
}

// The cameras' markers.

test "two cameras that face the same way each have a marker that can be seen" {
  for diagram in diagrams_of(plan_of(london + "camera: Wide, 180\ncamera: Close, 180")) {
    markers = diagram.markers()
    expect markers.size == 2 and not markers[0].overlaps(markers[1])
  }
}

// Checks that each camera's number is in view on its own line of sight, and that it neither covers
// another mark nor is covered.
fn check_markers(plan: Plan) {
  for diagram in diagrams_of(plan) {
    (markers, sights, writing) = (diagram.markers(), diagram.sights(), diagram.writing())
    others = diagram.circles(sun_color) + diagram.signs()
    expect markers.size == plan.site.cameras.size
    for index, camera in plan.site.cameras {
      marker = markers[index]
      expect diagram.shows(marker)
      expect Spot { ..diagram.spot(marker.center), height: 0.0 }.is_at(camera.facing, 0)
      expect sights[index] == [diagram.position(camera.facing, 90_00).rounded(), marker.center]

      expect markers.count(other => other.overlaps(marker)) == 1
      expect not others.any(other => other.overlaps(marker))
      expect writing.filter(((_, room)) => room.overlaps(marker)).map(((shown, _)) => shown)
        == ["{index + 1}"]
    }

    // No line is drawn over a marker, or through the name of a compass point.
    after_a_marker = diagram.svg.cut_text("fill='{camera_color}'").1 else ""
    expect not ["<polyline", "<path", "<polygon"].any(tag => after_a_marker.contains(tag))
    for (shown, room) in writing {
      expect diagram.shows(room)
      if shown[0] is not 'N' | 'E' | 'S' | 'W' { continue }
      for sight in sights {
        expect not any percent in 0..=100 {
          room.overlaps(Room { center: sight[0].toward(sight[1], F64(percent) / 100.0) })
        }
      }
    }
  }
}

type Nudge = Int where -6_00 <= it <= 6_00
type Nudges = List<Nudge> where 1 <= it.size <= 6
type Groups = List<(angles.Bearing, Nudges)> where 1 <= it.size <= 4

test "however cameras are grouped, each number can be read, and is on its own line of sight" (
  groups: Groups,
  days: (DayOfYear, DayOfYear),
) {
  bearings = groups.flat_map(((bearing, nudges)) => nudges.map(nudge => bearing + nudge))
  dates = "{date_in_2027(days.0)},{date_in_2027(days.1)}"
  check_markers(plan_of(each(london, sydney, svalbard) + cameras_at(bearings), dates))
}

test "one camera, or six that face the same way, can be read all around the compass" {
  // At the equinox, Svalbard's hours are marked all along the horizon.
  (place, count) = (each(london, sydney, svalbard), each(1, 6))
  for bearing in 0..360_00 by 5_00 {
    check_markers(plan_of(place + cameras_at(List.filled(count, bearing))))
  }
}

test "a marker that's only just clear of an hour's circle can be read" {
  check_markers(plan_of(sydney + cameras_at([286_83]), "2027-01-01,2027-04-18"))
}

// The "unknown" signs.

test "each wide gap has a sign in its middle" {
  lines = "skyline: 10, 5\nskyline: 50, 5\nskyline: 200, 5\nskyline: 230, 5"

  // In midwinter, the sun is too low to be in their way.
  (place, date) = each((london, "2027-12-21"), (sydney, "2027-06-21"))
  for diagram in diagrams_of(plan_of(place + lines, date)) {
    signs = diagram.labels("#fff").filter(((shown, _)) => shown == "unknown")
    expect signs.size == 2 and signs[0].1.is_at(125_00, 48_00) and signs[1].1.is_at(300_00, 48_00)
  }

  // At the equinox, Sydney's sun passes over one of those places.
  check_signs(plan_of(place + lines))
}

test "the sign for a gap whose middle is at the panorama's edge is in view" {
  for diagram in diagrams_of(plan_of(london + "skyline: 158, 10\nskyline: 200, 30")) {
    signs = diagram.signs()
    expect signs.size == 1 and diagram.shows(signs[0])
  }
}

type GapWidth = Int where 30 <= it < 360

test "a wide gap's sign is in view, over that gap, and clear of the panorama's labels" (
  middle: Degrees,
  width: GapWidth,
) {
  // The rest of the sky has a reading at each degree.
  var lines = "max gap: 1\n"
  start = middle - width / 2
  for bearing in start + width..=start + 360 { lines.add("skyline: {bearing.floor_mod(360)}, 5\n") }

  gap = Arc { start: angles.bearing_of(start * 100), width: width * 100 }
  for diagram in diagrams_of(plan_of(each(london, sydney) + lines)) {
    [sign] = diagram.signs() else panic("one gap has one sign")
    expect diagram.shows(sign)
    expect gap.has(angles.bearing_of(angles.from_degrees(diagram.spot(sign.center).bearing)))
    under =
      diagram.writing().filter(((shown, room)) => shown.ends_with("°") and room.overlaps(sign))
    expect diagram.kind is :overhead or under.is_empty()
  }
}

test "the sun's hours don't cover the sign for a gap to the south" {
  place = "position: 51.5, -0.1\ntime zone: Europe/London\n"
  plan = plan_of(place + readings_at([120, 150, 210, 240]), "2027-04-15")
  for diagram in diagrams_of(plan) {
    signs = diagram.signs()
    expect signs.size == 2
    expect not signs.any(sign => diagram.circles(sun_color).any(hour => hour.overlaps(sign)))
  }
}

test "the signs for a ring of narrow gaps don't cover each other" {
  readings = readings_at(List.filled_by(12, i => 30 * i))
  for diagram in diagrams_of(plan_of("{london}max gap: 20\n{readings}", "2027-04-15")) {
    signs = diagram.signs()
    expect signs.size == 12
    for sign in signs { expect signs.count(other => other.overlaps(sign)) == 1 }
  }
}

test "a gap is left to its color if the sun's path runs all the way up its middle" {
  // On the equator at the equinox, the sun climbs due east. The gap is from 45° to 135°.
  lines = "position: 0, 0\ntime zone: UTC\n" + readings_at([135, 180, 225, 270, 315, 0, 45])
  map = diagrams_of(plan_of(lines))[1]
  expect map.signs().is_empty() and map.svg.contains(color(:unknown))
}

// Returns where a sign for this bearing would be at a height, with 3 pixels to spare all around.
fn roomy_sign(diagram: Diagram, bearing: Int, height: Int) -> Room {
  var center = diagram.position(bearing, height)
  if diagram.kind is :panorama(_) { center.x = center.x.clamp(68.0, 902.0) }
  Room { center, half_width: 36.0, half_height: 12.0 }
}

// Checks that each sign is clear and on its gap's bearing, and that it moves from its usual height,
// or is left off, only if it has to.
fn check_signs(plan: Plan) {
  gaps = plan.site.skyline.stretches().filter(gap => not gap.is_measured and gap.arc.width >= 30_00)
  for diagram in diagrams_of(plan) {
    (signs, others) = (diagram.signs(), diagram.all_but_signs())
    for sign in signs {
      expect diagram.is_over_sky(sign)
      expect not others.any(other => other.overlaps(sign))
      expect signs.count(other => other.overlaps(sign)) == 1
    }

    var count = 0
    for gap in gaps {
      middle = angles.bearing_of(gap.arc.start + gap.arc.width / 2)
      own = signs.first_where(sign => {
        height = angles.from_degrees(diagram.spot(sign.center).height)
        sign.center.distance(roomy_sign(diagram, middle, height).center) < 0.2
      })

      taken = others + signs.filter(sign => own != sign)
      clear = List
        .filled_by(88, height => roomy_sign(diagram, middle, 100 * height))
        .filter(room => {
          diagram.is_over_sky(Room { ..room, half_width: 33.0, half_height: 9.0 })
            and not taken.any(other => other.overlaps(room))
        })

      if own is some(sign) {
        usual = roomy_sign(diagram, middle, 48_00).center
        expect clear.all(room => sign.center.distance(usual) < room.center.distance(usual) + 0.2)
        count += 1
      } else {
        expect clear.is_empty()
      }
    }

    expect signs.size == count
  }
}

type Latitude = Int where -90 <= it <= 90
type Bearings = List<Degrees> where it.size <= 12

test "wherever the sun and the gaps are, each sign is clear, and as near its place as it can be" (
  latitude: Latitude,
  days: (DayOfYear, DayOfYear),
  readings: Bearings,
  cameras: Bearings,
) {
  lines = readings_at(readings) + cameras_at(cameras.map(bearing => 100 * bearing))
  dates = "{date_in_2027(days.0)},{date_in_2027(days.1)}"
  check_signs(plan_of("position: {latitude}, 0\ntime zone: UTC\nmax gap: 20\n{lines}", dates))
}

// Near the equator, the sun's path leaps across the top of the panorama.
test "a ring of narrow gaps has clear signs at every latitude" {
  (latitude, first) = (each(-34, 0, 1, 23, 52, 78, 90), each(0, 15))
  readings = readings_at(List.filled_by(12, i => first + 30 * i))
  dates = each("2027-03-20", "2027-04-15", "2027-06-21,2027-12-21")
  check_signs(plan_of("position: {latitude}, 0\ntime zone: UTC\nmax gap: 20\n{readings}", dates))
}
