// Reads the diagrams back from a finished card, and works from the page to the sky. Its geometry is
// written apart from the program's, so that one slip can't change both.
import ./card
import ./plan { Plan }
import ./samples { attribute, between, number }
import ./sky { camera_color, sun_color }

// A panorama has the bearing at its left edge.
pub type Kind = panorama(Int) | overhead

pub data Diagram { kind: Kind, svg: Text }

// A place on the page, in pixels.
pub data Position { x: F64, y: F64 }

// A place in the sky, in degrees.
pub data Spot { bearing: F64, height: F64 }

// The room that a shape takes on the page. A circle's has no width or height but its radius.
pub data Room { center: Position, half_width: F64 = 0.0, half_height: F64 = 0.0, radius: F64 = 0.0 }

// The panorama starts at north, or at south in the southern hemisphere.
pub fn diagrams_of(plan: Plan) -> List<Diagram> {
  svgs = between(card.page(plan).text(), "<svg", "</svg>").filter(svg => svg.contains(`role="img"`))
  left_edge = if plan.site.place.latitude < 0.0 { 180_00 } else { 0 }
  [Diagram { kind: :panorama(left_edge), svg: svgs[0] }, Diagram { kind: :overhead, svg: svgs[1] }]
}

// Between the page and the sky.

pub fn Diagram.spot(self, at: Position) -> Spot {
  match @kind {
    :panorama(edge) => Spot {
      bearing: F64(edge / 100) + (at.x - 35.0) / 2.5,
      height: (285.0 - at.y) / 3.0,
    }
    :overhead => Spot {
      bearing: (at.x - 240.0).atan2(240.0 - at.y).to_degrees(),
      height: 90.0 - (at.x - 240.0).hypot(at.y - 240.0) / 2.2,
    }
  }
}

// Takes hundredths of a degree.
pub fn Diagram.position(self, bearing: Int, height: Int) -> Position {
  down = F64(90_00 - height) / 100.0
  match @kind {
    :panorama(edge) => {
      across = F64((bearing - edge).floor_mod(360_00)) / 100.0
      Position { x: 35.0 + 2.5 * across, y: 15.0 + 3.0 * down }
    }
    :overhead => {
      turn = (F64(bearing) / 100.0).to_radians()
      Position { x: 240.0 + 2.2 * down * turn.sin(), y: 240.0 - 2.2 * down * turn.cos() }
    }
  }
}

// The page has tenths of a pixel, which are a few hundredths of a degree. On the map, bearings
// crowd together toward the center.
pub fn Spot.is_at(self, bearing: Int, height: Int) -> Bool {
  turn = (@bearing - F64(bearing) / 100.0 + 180.0).floor_mod(360.0) - 180.0
  turn.abs() * (1.0 - @height / 90.0) < 0.1 and (@height - F64(height) / 100.0).abs() < 0.1
}

pub fn Position.distance(self, other: Position) -> F64 { (@x - other.x).hypot(@y - other.y) }

// Returns it as the page has it, to a tenth of a pixel.
pub fn Position.rounded(self) -> Position { position_of(@x.to_fixed(1), @y.to_fixed(1)) }

// Takes a part of the way to the other, from 0 to 1.
pub fn Position.toward(self, other: Position, part: F64) -> Position {
  Position { x: @x + (other.x - @x) * part, y: @y + (other.y - @y) * part }
}

pub fn Room.overlaps(self, other: Room) -> Bool {
  across = (@center.x - other.center.x).abs() - @half_width - other.half_width
  down = (@center.y - other.center.y).abs() - @half_height - other.half_height
  distance = across.max_ignoring_nan(0.0).hypot(down.max_ignoring_nan(0.0))
  (across < 0.0 and down < 0.0) or distance < @radius + other.radius
}

// Whether all of it is in view.
pub fn Diagram.shows(self, room: Room) -> Bool {
  frame = between(@svg, `viewBox="`, `"`)[0].words().map(word => number(word))
  (across, down) = (room.half_width + room.radius, room.half_height + room.radius)
  frame[0] + across <= room.center.x <= frame[0] + frame[2] - across
    and frame[1] + down <= room.center.y <= frame[1] + frame[3] - down
}

// Whether all of a box is over the sky, to the page's tenth of a pixel.
pub fn Diagram.is_over_sky(self, room: Room) -> Bool {
  (across, down) = (room.half_width - 0.1, room.half_height - 0.1)
  [(-across, -down), (-across, down), (across, -down), (across, down)].all(((x, y)) => {
    corner = Position { x: room.center.x + x, y: room.center.y + y }
    0.0 <= @spot(corner).height <= 90.0 and (@kind is :overhead or 35.0 <= corner.x <= 935.0)
  })
}

// What is drawn.

// Returns the words that are written in this color, and where each is centered.
pub fn Diagram.labels(self, fill: Str) -> List<(Text, Spot)> {
  between(@svg, "<text", "</text>").filter(tag => attribute(tag, "fill") == fill).map(tag => {
    at = position_of(attribute(tag, "x"), attribute(tag, "y"))
    (Text(tag.cut('>').1 else ""), @spot(Position { ..at, y: at.y - 4.0 }))
  })
}

// Returns every piece of writing, with as much room as a wide font needs for it.
pub fn Diagram.writing(self) -> List<(Text, Room)> {
  between(@svg, "<text", "</text>").map(tag => {
    shown = Text(tag.cut('>').1 else "")
    center = Position { x: number(attribute(tag, "x")), y: number(attribute(tag, "y")) - 4.0 }

    // A digit is under 8 pixels wide, and capitals need more.
    for_capitals = if shown.to_int() is none { 2.5 } else { 0.0 }
    half_width = 4.0 * F64(shown.char_count()) + for_capitals
    (shown, Room { center, half_width, half_height: 4.5 })
  })
}

pub fn Diagram.circles(self, fill: Str) -> List<Room> {
  between(@svg, "<circle", "/>").filter(tag => attribute(tag, "fill") == fill).map(tag => Room {
    center: position_of(attribute(tag, "cx"), attribute(tag, "cy")),
    radius: number(attribute(tag, "r")),
  })
}

pub fn Diagram.dots(self, fill: Str) -> List<Spot> {
  @circles(fill).map(circle => @spot(circle.center))
}

pub fn Diagram.markers(self) -> List<Room> { @circles(camera_color) }

pub fn Diagram.signs(self) -> List<Room> {
  between(@svg, "<rect", "/>").map(tag => {
    corner = position_of(attribute(tag, "x"), attribute(tag, "y"))
    half_width = number(attribute(tag, "width")) / 2.0
    half_height = number(attribute(tag, "height")) / 2.0
    center = Position { x: corner.x + half_width, y: corner.y + half_height }
    Room { center, half_width, half_height }
  })
}

// Whether a line has a corner or an end at this place in the sky.
pub fn Diagram.has_line(self, bearing: Int, height: Int) -> Bool {
  between(@svg, "<polyline", "/>").any(tag => {
    positions_in(attribute(tag, "points")).any(point => @spot(point).is_at(bearing, height))
  })
}

// Returns the cameras' lines of sight, each from its start to its end.
pub fn Diagram.sights(self) -> List<List<Position>> {
  lines = between(@svg, "<polyline", "/>").filter(tag => attribute(tag, "stroke") == camera_color)
  lines.map(tag => positions_in(attribute(tag, "points")))
}

// Returns the room that's taken by the numbers and names, and by each pixel of the sun's paths.
pub fn Diagram.all_but_signs(self) -> List<Room> {
  var rooms = @circles(sun_color) + @markers()
  for (shown, room) in @writing() {
    if shown != "unknown" { rooms.push(room) }
  }

  for line in between(@svg, "<path d='", "'")
      .flat_map(path => path.split('M').map(part => Text(part))) {
    points = positions_in(line)
    for i in 1..points.size {
      (a, b) = (points[i - 1], points[i])
      steps = (a.distance(b).round().to_int() else panic("that's a length")) + 1
      for step in 0..=steps {
        rooms.push(Room { center: a.toward(b, F64(step) / F64(steps)), radius: 1.0 })
      }
    }
  }

  rooms
}

// Returns each filled area's outline and color, from the lowest to the uppermost.
pub fn Diagram.areas(self) -> List<(List<Position>, Text)> {
  between(@svg, "<polygon", "/>").map(tag => {
    (positions_in(attribute(tag, "points")), attribute(tag, "fill"))
  })
}

// Returns the color of the uppermost area that a point is in.
pub fn color_at(areas: [(List<Position>, Text)], at: Position) -> Text? {
  found = areas.last_where(((outline, _)) => {
    var is_inside = false
    for i, a in outline {
      b = outline[(i + 1) % outline.size]
      is_level = (a.y > at.y) != (b.y > at.y)
      if is_level and at.x < a.x + (b.x - a.x) * (at.y - a.y) / (b.y - a.y) {
        is_inside = not is_inside
      }
    }

    is_inside
  })

  found.map(((_, fill)) => fill)
}

pub fn positions_in(text: Str) -> List<Position> {
  text.replace("M", " ").replace("L", " ").words().map(pair => {
    (x, y) = pair.cut(',')
    position_of(x, y else "")
  })
}

fn position_of(x: Str, y: Str) -> Position { Position { x: number(x), y: number(y) } }
