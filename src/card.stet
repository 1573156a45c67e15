// Writes a site's card, which is one web page that needs no other file.
import markup
import unicode
import zone { Zone }
import ./angles
import ./day_order { Booking }
import ./plan { Day, Offer, Plan }
import ./running_order { RunningOrder }
import ./site { Site }
import ./sky
import ./skyline { Sunlight }
import ./timeline
import ./windows
import ./wording

const style: Html = embed "style.html"

// File systems allow a name 255 bytes, and saving goes through a longer, temporary one.
const max_name_bytes = 200

// Returns a name such as mill-yard.html. Two sites may get the same one.
pub fn file_name(site_name: Str) -> Text {
  key = unicode.name_key(site_name)
  words = unicode.split_where(key, c => {
    c.is_space() or unicode.is_punctuation_or_symbol(c) or not unicode.is_printable(c)
  })

  stem = words.filter(word => not word.is_empty()).join("-")
  if stem.is_empty() { "site.html" } else { "{stem.first_bytes(max_name_bytes)}.html" }
}

pub fn page(plan: Plan, order: read RunningOrder? = none) -> Html {
  site = plan.site
  no_scenes: Html = if plan.offers.is_empty() { "<p>No scene is set here.</p>" } else { "" }
  bookings: Html = if order is some(made) { order_section(site, made) } else { "" }
  """
    <!doctype html>
    <html lang="en">
    <meta charset="utf-8">
    <meta name="viewport" content="width=device-width, initial-scale=1">
    <title>{site.name}: sunlight card</title>
    {style}
    <h1>{site.name}</h1>
    {facts(site)}
    {timeline.key()}
    {diagrams(plan)}
    {bookings}<h2>Usable windows</h2>
    {no_scenes}{plan.offers.map(offer => offer_section(plan, offer))}
    <h2>The sun, day by day</h2>
    <table>{plan.days.map(day => day_row(site.zone, day))}</table>
    {footer(site)}
    </html>

    """
}

fn facts(site: Site) -> Html {
  latitude = coordinate(site.place.latitude, "N", "S")
  longitude = coordinate(site.place.longitude, "E", "W")
  zone_name = site.zone.name() else panic("a survey gives its zone by name")
  correction = if site.declination == 0 {
    ""
  } else {
    " The scout's were corrected for a declination of {coordinate(angles.to_degrees(site.declination), "E", "W")}."
  }

  """
    <p>{latitude}, {longitude}. Times are local ({zone_name}).
    Bearings are from true north.{correction}</p>
    """
}

fn coordinate(degrees: F64, positive: Str, negative: Str) -> Text {
  "{degrees.abs().without_exponent()}° {if degrees < 0.0 { negative } else { positive }}"
}

fn diagrams(plan: Plan) -> Html {
  var cameras = List<Html>()
  for camera in plan.site.cameras {
    cameras.push("<li>{camera.name}, facing {angles.label(camera.facing)}</li>")
  }

  dates = sky.outermost_days(plan).map(day => wording.date(day.date))
  circles: Text = match dates {
    [solid, dashed] => ", in filled circles for {solid}, and open ones for {dashed}"
    else => ""
  }

  """
    <figure>{sky.panorama(plan)}</figure>
    <figure class="beside">{sky.overhead(plan)}<figcaption>
    <h3>Cameras</h3><ol>{cameras}</ol>
    <h3>Sun</h3><p>Its path is drawn for {dates.join(", and dashed for ")}.
    The numbers are hours{circles}.</p>
    <h3>Skyline</h3><p>Each small dot is a reading. {unmeasured(plan.site)}</p>
    <p><small>The round diagram is a map, with the horizon at its rim and the sky overhead at its
    center.</small></p>
    </figcaption></figure>
    """
}

fn unmeasured(site: Site) -> Text {
  if site.skyline.readings.size < 2 { return "There are too few, so every direction is unknown." }

  gaps = site.skyline.stretches().filter(stretch => not stretch.is_measured)
  if gaps.is_empty() { return "They go all the way around." }
  arcs = gaps.map(gap => "{angles.label(gap.arc.start)} to {angles.label(gap.arc.end())}")
  "It's unknown clockwise from {arcs.join(", and from ")}."
}

fn order_section(site: Site, order: RunningOrder) -> Html {
  booked = order.bookings.filter(booking => booking.scene.site == site.name)
  bookings: Html = if booked.is_empty() {
    "<p>Nothing is booked here.</p>"
  } else {
    "<table>{booked.map(booking_row)}</table>"
  }

  var left_out = List<Html>()
  for left in order.left_out.filter(left => left.scene.site == site.name) {
    left_out.push("<p class='refused'>{left.scene.name}: {left.reason.label}</p>\n")
  }

  heading: Html = if left_out.is_empty() { "" } else { "<h3>Left out</h3>\n" }
  "<h2>Running order</h2>\n{bookings}\n{heading}{left_out}"
}

fn booking_row(booking: Booking) -> Html {
  call = wording.time_in(booking.zone, booking.day, booking.call)
  times = wording.times(booking.zone, booking.day, booking.period)
  """
    <tr><th>{wording.date(booking.date)}</th><td>{booking.scene.name} — {booking.camera.name}</td>
    <td>call {call}, shoot <b>{times}</b></td></tr>

    """
}

fn offer_section(plan: Plan, offer: Offer) -> Html {
  shot = offer.shot
  request = shot.request
  body: Html = if offer.windows.is_empty() {
    "<p class='refused'>There's {wording.verdict(offer)}.</p>"
  } else {
    "<table>{plan.days.map(day => window_row(plan.site.zone, day, offer))}</table>"
  }

  """
    <h3>{shot.scene} — {shot.camera}</h3>
    <p>Needs {request.light.label} for {wording.length(request.minutes)}.
    The camera faces {angles.label(request.facing)}.</p>
    {body}{doubts(offer)}

    """
}

// Tells the scout how much more time another visit might find.
fn doubts(offer: Offer) -> List<Html> {
  reasons = [
    (offer.unknown, "in a direction that wasn't measured"),
    (offer.uncertain, "too close to the skyline to call"),
  ]
  reasons.filter(((minutes, _)) => minutes > 0).map(((minutes, reason)) => {
    line: Html = "<p><small>Left out over all dates: {wording.length(minutes)} with the sun {reason}.</small></p>"
    line
  })
}

fn window_row(zone: Zone, day: Day, offer: Offer) -> Html {
  found = offer.windows_in(day)
  var lines = List<Html>()
  for window in found {
    times = wording.times(zone, day.period, window)
    lines.push("<div><b>{times}</b> ({wording.length(window.minutes())})</div>")
  }

  if lines.is_empty() { lines.push("no window") }
  row(day, timeline.bar(zone, day, found), lines)
}

fn day_row(zone: Zone, day: Day) -> Html {
  var lines = List<Html>()
  for sunlight in Sunlight.all.filter(sunlight => sunlight != :down) {
    spells = day.spells.filter(spell => spell.sunlight == sunlight)
    times = spells.map(spell => wording.times(zone, day.period, spell.period)).join(", ")
    if not spells.is_empty() {
      lines.push("<div><small>{sunlight.label}</small> {times}</div>")
    }
  }

  if day.period.is_empty() { lines.push("the clocks skip this date") }
  if lines.is_empty() { lines.push("the sun doesn't clear the horizon") }
  row(day, timeline.bar(zone, day, []), lines)
}

fn row(day: Day, bar: Html, lines: [Html]) -> Html {
  "<tr><th>{wording.date(day.date)}</th><td>{bar}</td><td>{lines}</td></tr>\n"
}

fn footer(site: Site) -> Html {
  """
    <footer>Light from behind is direct sun within 45° of where the camera faces, and light from the
    side is 45° to 135° from it. Both need a sun below {angles.label(windows.highest_sun)}. In open
    shade, the sun is up but behind the skyline. Between readings up to
    {angles.label(site.skyline.max_gap)} apart, the sun is direct only above their top, which is the
    greatest height at which a straight edge from one to the other appears. It's blocked below the
    lower reading, and otherwise too close to call. A wider gap is unknown. Clouds aren't
    forecast.</footer>
    """
}

test "a file's name keeps only the site's letters and digits" {
  expect file_name("St. Mary's Yard (2)") == "st-mary-s-yard-2.html"
  expect file_name("../../etc/passwd") == "etc-passwd.html"
  expect file_name("Café 東京\u{0}") == "café-東京.html"
  expect file_name("?") == "site.html"
  expect file_name("é".repeat(500)).size == 205
}
